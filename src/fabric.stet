// A fabric repeats one square tile forever. The rules and the drawing both work from the tile's
// list of marks.
import ./dye { Colorway, Dye, Shade }
import ./geometry { Point, Rect, mm }

// Marks are measured in threads, so a thicker thread weaves the same motif with a longer repeat.
pub const threads_per_tile = 24

pub type Threads = Int where 0 <= it <= threads_per_tile
pub type ThreadWidth = Int where 1 <= it <= 10 * mm

// How far a place on the fabric is from its origin, in one direction.
type Position = Int where -100_000 * mm <= it <= 100_000 * mm

pub type Figure =
  | block(left: Threads, top: Threads, right: Threads, bottom: Threads)
  | dot(x: Threads, y: Threads, radius: Threads)

pub data Mark { shade: Shade, figure: Figure }

pub type Pattern = striped | checked | spotted

pub table Motif | pattern: Pattern | ground: Shade {
  awning        | :striped         | :light
  candy         | :striped         | :light
  ribbon        | :striped         | :light
  gingham       | :checked         | :light
  checkerboard  | :checked         | :light
  tartan        | :checked         | :light
  polka         | :spotted         | :medium
  two_tone      | :spotted         | :light
  bubbles       | :spotted         | :light
}

// Later marks cover earlier ones.
pub fn Motif.marks(self) -> [Mark] {
  match self {
    :awning => awning
    :candy => candy
    :ribbon => ribbon
    :gingham => gingham
    :checkerboard => checkerboard
    :tartan => tartan
    :polka => polka
    :two_tone => two_tone
    :bubbles => bubbles
  }
}

const awning = [warp(:medium, 0, 12)]
const candy = [warp(:medium, 0, 9), warp(:dark, 9, 14)]
const ribbon = [warp(:medium, 0, 10), warp(:dark, 15, 19)]
const gingham = [warp(:medium, 0, 12), weft(:medium, 0, 12), square(:dark, 0, 12)]
const checkerboard = [square(:medium, 0, 12), square(:medium, 12, 24)]

const tartan = [
  warp(:medium, 0, 12),
  weft(:medium, 0, 7),
  Mark { shade: :dark, figure: :block(0, 0, 12, 7) },
  warp(:dark, 17, 19),
]

const polka = [dot(:light, 6, 6, 6), dot(:light, 18, 18, 6)]
const two_tone = [dot(:medium, 6, 6, 6), dot(:dark, 18, 18, 6)]
const bubbles = [dot(:medium, 7, 7, 7), dot(:dark, 19, 16, 4)]

fn warp(shade: Shade, from: Threads, to: Threads) -> Mark {
  Mark { shade, figure: :block(from, 0, to, threads_per_tile) }
}

fn weft(shade: Shade, from: Threads, to: Threads) -> Mark {
  Mark { shade, figure: :block(0, from, threads_per_tile, to) }
}

fn square(shade: Shade, from: Threads, to: Threads) -> Mark {
  Mark { shade, figure: :block(from, from, to, to) }
}

fn dot(shade: Shade, x: Threads, y: Threads, radius: Threads) -> Mark {
  Mark { shade, figure: :dot(x, y, radius) }
}

// How the weave lies on the page. On the bias it's diagonal, and smaller by a factor of √2.
pub type Grain = upright | sideways | bias

fn Grain.in_weave(self, x: Position, y: Position) -> (Int, Int) {
  match self {
    :upright => (x, y)
    :sideways => (y, -x)
    :bias => (x + y, y - x)
  }
}

pub data Fabric { motif: Motif, colorway: Colorway, grain: Grain, thread: ThreadWidth }

pub fn Fabric.repeat(self) -> Int { threads_per_tile * @thread }

pub fn Fabric.dye_at(self, x: Position, y: Position) -> Dye {
  claim never panics

  (across, down) = @grain.in_weave(x, y)
  (tile_x, tile_y) = (across.floor_mod(@repeat()), down.floor_mod(@repeat()))
  top_mark = @motif.marks().last_where(mark => mark.figure.covers(tile_x, tile_y, @thread))

  Dye { colorway: @colorway, shade: top_mark?.shade else @motif.ground }
}

// The top left corner, in the weave, of each tile that may be seen in `area`.
pub fn Fabric.tiles_over(self, area: Rect) -> List<Point> {
  bounds = Rect.enclosing(area.corners().map(corner => {
    (x, y) = @grain.in_weave(corner.x, corner.y)
    Point { x, y }
  }))

  var tiles = List<Point>()
  for row in bounds.top.floor_div(@repeat())..=bounds.bottom.floor_div(@repeat()) {
    for column in bounds.left.floor_div(@repeat())..=bounds.right.floor_div(@repeat()) {
      tiles.push(Point { x: column * @repeat(), y: row * @repeat() })
    }
  }

  tiles
}

// How far along a level or upright line its color may change, in no order. It changes nowhere else.
pub fn Fabric.borders(self, from: Point, to: Point) -> List<Int> {
  require from.x == to.x or from.y == to.y

  length = (to.x - from.x + to.y - from.y).abs()
  (x, y) = @grain.in_weave(from.x, from.y)
  heading = @grain.in_weave((to.x - from.x).sign(), (to.y - from.y).sign())
  var distances = List<Int>()
  for tile in @tiles_over(Rect.enclosing([from, to])) {
    for mark in @motif.marks() {
      mark.figure.for_each_crossing((x - tile.x, y - tile.y), heading, @thread, distance => {
        if 0 < distance < length { distances.push(distance) }
      })
    }
  }

  distances
}

// Reports after how many steps of `heading` a line meets a dot's rim, or comes even with a side of
// a block. The line runs both ways from `start`, so that may be negative. Each part of `heading` is
// -1, 0 or 1.
fn Figure.for_each_crossing(
  self,
  start: (Int, Int),
  heading: (Int, Int),
  thread: ThreadWidth,
  report: fn(Int),
) {
  (dx, dy) = heading
  match self {
    :block(left, top, right, bottom) => {
      // A line never crosses the sides that it's parallel to.
      if dx != 0 {
        for side in [left, right] { report((side * thread - start.0) * dx) }
      }

      if dy != 0 {
        for side in [top, bottom] { report((side * thread - start.1) * dy) }
      }
    }
    :dot(x, y, radius) => {
      // These are the roots of a quadratic, a·n² − 2b·n + c.
      (across, down) = (x * thread - start.0, y * thread - start.1)
      (a, b) = (dx * dx + dy * dy, across * dx + down * dy)
      c = across.pow(2) + down.pow(2) - (radius * thread).pow(2)
      if b * b > a * c {
        root = (b * b - a * c).isqrt()
        report((b - root) / a)
        report((b + root) / a)
      }
    }
  }
}

// A distance from a tile's left or top edge.
type InTile = Int where 0 <= it <= threads_per_tile * 10 * mm

fn Figure.covers(self, across: InTile, down: InTile, thread: ThreadWidth) -> Bool {
  match self {
    :block(left, top, right, bottom) => {
      left * thread <= across < right * thread and top * thread <= down < bottom * thread
    }
    :dot(x, y, radius) => {
      (across - x * thread).pow(2) + (down - y * thread).pow(2) < (radius * thread).pow(2)
    }
  }
}
