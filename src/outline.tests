import ./geometry { mm, origin }

type Near = Int where -15 <= it <= 15
type Reach = Int where 0 <= it <= 6

fn diamond() -> Outline {
  Outline.new([(0, -10), (10, 0), (0, 10), (-10, 0)].map(((x, y)) => Point { x, y }))
}

test "a diamond holds just the points and squares that are within its reach" (
  x: Near,
  y: Near,
  reach: Reach,
) {
  center = Point { x, y }
  expect diamond().contains(center) == (x.abs() + y.abs() <= 10)
  expect diamond().surrounds(Rect.around(center, reach)) == (x.abs() + y.abs() + 2 * reach <= 10)
}

test "a square that touches an outline or swallows it isn't clear of it" {
  expect diamond().is_clear_of(Rect.around(Point { x: 8, y: 7 }, 2))
  expect not diamond().is_clear_of(Rect.around(Point { x: 7, y: 7 }, 2))
  expect not diamond().is_clear_of(Rect.around(origin, 50))
}

test "an oval has the size and the tilt that were asked for" {
  oval = Outline.oval(origin, 40 * mm, 20 * mm, tilt: 90, fullness: each(2.0, 2.8))
  expect oval.bounds() == Rect { left: -10 * mm, top: -20 * mm, right: 10 * mm, bottom: 20 * mm }
}
