// A swatch is a square of fabric: either a patch, or what was cut out to make a hole.
import ./dye { Dye }
import ./fabric { Fabric }
import ./geometry { Point, Rect, Turn, mm, origin, undo }

pub const half_side = 12 * mm
pub const square = Rect.around(origin, half_side)

// The square of `fabric` around `center`, which may be mirrored left to right, and is then turned.
pub data Swatch { fabric: Fabric, center: Point, is_mirrored: Bool = false, turn: Turn = 0 }

// `point` is measured from the swatch's middle. Beyond its edge, this is the fabric that it was cut
// from.
pub fn Swatch.dye_at(self, point: Point) -> Dye {
  claim never panics

  cut = @as_cut(point)
  @fabric.dye_at(@center.x + cut.x, @center.y + cut.y)
}

// How far along a level or upright line its color may change, in no order.
pub fn Swatch.borders(self, from: Point, to: Point) -> List<Int> {
  @fabric.borders(@center.plus(@as_cut(from)), @center.plus(@as_cut(to)))
}

// Where the point was before the swatch was mirrored and turned.
fn Swatch.as_cut(self, point: Point) -> Point {
  upright = point.turned(undo(@turn))
  Point { x: if @is_mirrored { -upright.x } else { upright.x }, y: upright.y }
}

pub fn Swatch.turned(self, turn: Turn) -> Swatch {
  claim every point: Point { result.dye_at(point.turned(turn)) == @dye_at(point) }

  Swatch { ..self, turn: (@turn + turn) % 4 }
}

// The same pattern, at twice the size.
pub fn Swatch.doubled(self) -> Swatch {
  fabric = Fabric { ..@fabric, thread: 2 * @fabric.thread }
  Swatch { ..self, fabric, center: @center.doubled() }
}

// Laid in the hole, the patch has the color of the missing fabric at every point.
pub spec fn Swatch.continues(self, missing: Swatch) -> Bool {
  every point: Point {
    if square.contains(point) { @dye_at(point) == missing.dye_at(point) }
  }
}

// If this is the very square that's missing, returns the turn that puts it back.
pub fn Swatch.turn_to_mend(self, missing: Swatch) -> Turn? {
  claim every turn in 0..4 { (result == turn) == (@turned(turn) == missing) }

  turn = (missing.turn + undo(@turn)) % 4
  if @turned(turn) == missing { turn } else { none }
}
