// The outline of a piece of cloth. It's a convex polygon, with so many corners that it looks round.
// The page shows that same polygon, so the seams that holes avoid are the ones that are drawn.
import math { tau }
import ./geometry { Coordinate, Point, Rect }

const oval_corners = 96

// The corners run clockwise, so the inside is to the right of every edge.
pub type Outline { pub readonly corners: List<Point>, edges: List<Edge> }
  // The rules go by the edges, and the page by the corners.
  claim @edges.size == @corners.size and every i in 0..@edges.size {
    @edges[i] == Edge { from: @corners[i], to: @corners[(i + 1) % @corners.size] }
  }

type Edge { from: Point, to: Point }

pub fn Outline.new(corners: [Point]) -> Outline {
  require corners.size >= 3

  edges = List.filled_by(corners.size, i => Edge {
    from: corners[i],
    to: corners[(i + 1) % corners.size],
  })

  outline = Outline { corners, edges }
  if not corners.all(corner => outline.contains(corner)) {
    panic("an outline has to be convex and run clockwise")
  }

  outline
}

// An oval that's turned clockwise by `tilt` degrees. A `fullness` of 2 makes an ellipse, and a
// higher one fills out its shoulders, as stuffing does.
pub fn Outline.oval(
  center: Point,
  width: Int,
  height: Int,
  tilt: Int = 0,
  fullness: F64 = 2.0,
) -> Outline {
  lean = F64(tilt).to_radians()
  Outline.new(List.filled_by(oval_corners, i => {
    angle = tau * F64(i) / F64(oval_corners)
    reach = (angle.cos().abs().pow(fullness) + angle.sin().abs().pow(fullness)).pow(-1.0 / fullness)
    x = reach * angle.cos() * F64(width) / 2.0
    y = reach * angle.sin() * F64(height) / 2.0
    Point {
      x: center.x + nearest(x * lean.cos() - y * lean.sin()),
      y: center.y + nearest(x * lean.sin() + y * lean.cos()),
    }
  }))
}

fn nearest(length: F64) -> Coordinate { length.round().to_int() else panic("an oval is finite") }

pub fn Outline.bounds(self) -> Rect { Rect.enclosing(@corners) }

pub fn Outline.contains(self, point: Point) -> Bool { @edges.all(edge => edge.has_inside(point)) }

pub fn Outline.surrounds(self, rect: Rect) -> Bool {
  claim if result {
    every point: Point {
      if rect.contains(point) { @contains(point) }
    }
  }

  @edges.all(edge => edge.has_all_inside(rect))
}

// This errs on the safe side: it may be false for a rectangle that's just beyond a sharp corner.
pub fn Outline.is_clear_of(self, rect: Rect) -> Bool {
  claim if result {
    every point: Point {
      if rect.contains(point) { not @contains(point) }
    }
  }

  @edges.any(edge => edge.has_all_outside(rect))
}

fn Edge.has_inside(self, point: Point) -> Bool {
  (@to.x - @from.x) * (point.y - @from.y) >= (@to.y - @from.y) * (point.x - @from.x)
}

fn Edge.has_all_inside(self, rect: Rect) -> Bool {
  claim if result {
    every point: Point {
      if rect.contains(point) { @has_inside(point) }
    }
  }

  outermost = Point {
    x: if @to.y > @from.y { rect.right } else { rect.left },
    y: if @to.x > @from.x { rect.top } else { rect.bottom },
  }

  @has_inside(outermost)
}

fn Edge.has_all_outside(self, rect: Rect) -> Bool {
  claim if result {
    every point: Point {
      if rect.contains(point) { not @has_inside(point) }
    }
  }

  innermost = Point {
    x: if @to.y > @from.y { rect.left } else { rect.right },
    y: if @to.x > @from.x { rect.bottom } else { rect.top },
  }

  not @has_inside(innermost)
}
