// Points and boxes on the page. Every length in the program is a whole number of micrometers, so
// the rules are decided without rounding. As in SVG, y grows downward.

pub const mm = 1000

// Ten meters either way is far more than a page, and keeps products of lengths from overflowing.
pub type Coordinate = Int where -10_000 * mm <= it <= 10_000 * mm

pub data Point { x: Coordinate, y: Coordinate }

pub const origin = Point { x: 0, y: 0 }

// A point that's given in millimeters.
pub fn at(x: Int, y: Int) -> Point { Point { x: x * mm, y: y * mm } }

pub fn Point.plus(self, other: Point) -> Point { Point { x: @x + other.x, y: @y + other.y } }

pub fn Point.doubled(self) -> Point { @plus(self) }

// An upright rectangle, which includes its border.
pub data Rect { left: Coordinate, top: Coordinate, right: Coordinate, bottom: Coordinate }

pub fn Rect.around(center: Point, reach: Int) -> Rect {
  Rect { left: center.x, top: center.y, right: center.x, bottom: center.y }.grown(reach)
}

pub fn Rect.grown(self, reach: Int) -> Rect {
  Rect { left: @left - reach, top: @top - reach, right: @right + reach, bottom: @bottom + reach }
}

pub fn Rect.enclosing(points: [Point]) -> Rect {
  require not points.is_empty()

  var bounds = Rect.around(points[0], 0)
  for point in points {
    bounds.left = min(bounds.left, point.x)
    bounds.top = min(bounds.top, point.y)
    bounds.right = max(bounds.right, point.x)
    bounds.bottom = max(bounds.bottom, point.y)
  }

  bounds
}

pub fn Rect.contains(self, point: Point) -> Bool {
  @left <= point.x <= @right and @top <= point.y <= @bottom
}

pub fn Rect.corners(self) -> [Point; 4] {
  [
    Point { x: @left, y: @top },
    Point { x: @right, y: @top },
    Point { x: @right, y: @bottom },
    Point { x: @left, y: @bottom },
  ]
}

// A number of quarter turns, clockwise.
pub type Turn = Int where 0 <= it < 4

pub fn undo(turn: Turn) -> Turn { (4 - turn) % 4 }

pub fn Point.turned(self, turn: Turn) -> Point {
  match turn {
    0 => self
    1 => Point { x: -@y, y: @x }
    2 => Point { x: -@x, y: -@y }
    3 => Point { x: @y, y: -@x }
  }
}
