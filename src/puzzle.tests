// Each test spoils a good draft in one way.
import ./bear { Piece }
import ./geometry { origin }
import ./outline { Outline }

const stripes = Fabric { motif: :awning, colorway: :sky, grain: :upright, thread: mm }
const tear = Hole { piece: 0, fabric: stripes, center: Point { x: 6 * mm, y: 0 } }

// A striped square that reaches 100 mm from the origin, with a button from 59 to 61 mm below that.
fn cushion() -> Bear {
  cover = Outline.new(Rect.around(origin, 100 * mm).corners())
  button = Outline.new(Rect.around(Point { x: 0, y: 60 * mm }, mm).corners())
  Bear {
    pieces: [
      Piece { outline: cover, material: :fabric(stripes) },
      Piece { outline: button, material: :button(0) },
    ],
    smile: origin,
  }
}

fn tear_at(y: Int) -> Hole { Hole { ..tear, center: Point { ..tear.center, y } } }

fn true_patch(hole: Hole, turn: Turn = 0) -> Patch {
  Patch { swatch: hole.missing().turned(turn), hole: 0, flaw: none }
}

fn shifted(hole: Hole, shift: Int) -> Patch {
  center = Point { ..hole.center, x: hole.center.x + shift }
  Patch { swatch: Swatch { ..hole.missing(), center }, hole: 0, flaw: :shifted }
}

fn passes(hole: Hole, more: [Patch] = [], level: Level = 5) -> Bool {
  var patches: List<Patch> = [true_patch(hole), shifted(hole, 3 * mm)]
  patches.extend(more)
  Puzzle.checked(level, cushion(), [hole], patches) is not none
}

test "the answer is the true patch, turned back" {
  (offered, back) = each((0, 0), (1, 3), (2, 2), (3, 1))
  puzzle = Puzzle.checked(5, cushion(), [tear], [shifted(tear, 3 * mm), true_patch(tear, offered)])
  expect puzzle?.answer(0) == Answer { patch: 1, turn: back }
}

test "a hole needs its true patch, and a near miss" {
  expect Puzzle.checked(5, cushion(), [tear], []) is none
  expect Puzzle.checked(5, cushion(), [tear], [each(shifted(tear, 3 * mm), true_patch(tear))])
    is none
}

test "a second patch that fits is refused, however it was made" {
  mirrored = Patch {
    swatch: Swatch { ..tear.missing(), is_mirrored: true, turn: 1 },
    hole: 0,
    flaw: :mirrored,
  }

  expect not passes(tear, [each(true_patch(tear, 1), shifted(tear, 24 * mm), mirrored)])
}

test "a difference that's too small to see is refused" {
  expect passes(tear, [shifted(tear, 2250)])
  expect not passes(tear, [shifted(tear, 2000)])
}

test "a draft only passes at its own level" {
  level = each(1..=5)
  expect passes(tear, level: level) == (level == 5)
}

test "a hole keeps its margin from a seam, and from what's sewn on top" {
  expect passes(tear_at(-85_500))
  expect not passes(tear_at(-85_501))
  expect passes(tear_at(44_499))
  expect not passes(tear_at(each(44_500, 60_000)))
}

test "a hole has to be in a piece of its own fabric" {
  expect not passes(Hole { ..tear, piece: each(1, 2) })
  expect not passes(Hole { ..tear, fabric: Fabric { ..stripes, colorway: :plum } })
}

test "two holes keep their margins apart" {
  expect are_apart([tear, tear_at(29_001)])
  expect not are_apart([tear, tear_at(-60_000), tear_at(29_000)])
}
