// Gives each child in a class a puzzle for the week, whose answers are no use to a neighbor.
import ./level { Level }
import ./maker { make_puzzle }
import ./puzzle { Puzzle }
import ./roster { Child }

// A week's seed ends in the week's two digits, and this keeps them.
const seed_step = 100

pub type Seat { pub readonly name: Text, pub readonly seed: u64, pub readonly puzzle: Puzzle }
  // So `key` can make the puzzle again, from the seed and the level that its sheet shows.
  claim @puzzle == make_puzzle(@seed, @puzzle.level)

fn Seat.new(child: Child, seed: u64, weeks_level: Level) -> Seat {
  Seat { name: child.name, seed, puzzle: make_puzzle(seed, child.level_in(weeks_level)) }
}

pub fn seat_class(children: [Child], weeks_seed: u64, weeks_level: Level) -> List<Seat> {
  claim result.size == children.size and every i in 0..result.size {
    result[i].name == children[i].name
      and result[i].puzzle.level == children[i].level_in(weeks_level)
  }

  claim if result.size > 0 { result[0].seed == weeks_seed }
  claim every seat in result { seat.seed % 100 == weeks_seed % 100 }
  claim every i in 1..result.size {
    result[i - 1].seed < result[i].seed and share_no_answer(result[i - 1].puzzle, result[i].puzzle)
  }

  var seats = List<Seat>()
  for child in children {
    seat = match seats.last() {
      some(neighbor) => seat_beside(neighbor, child, weeks_level)
      none => Seat(child, weeks_seed, weeks_level)
    }

    seats.push(seat)
  }

  seats
}

// About two seeds in three will do, so this soon finds one.
fn seat_beside(neighbor: Seat, child: Child, weeks_level: Level) -> Seat {
  var seed = neighbor.seed
  loop {
    seed += seed_step
    seat = Seat(child, seed, weeks_level)
    if answers_differ(neighbor.puzzle, seat.puzzle) { return seat }
  }
}

fn answers_differ(a: Puzzle, b: Puzzle) -> Bool {
  claim result == share_no_answer(a, b)

  for hole in 0..min(a.holes.size, b.holes.size) {
    if a.answer(hole).patch == b.answer(hole).patch { return false }
  }

  true
}

spec fn share_no_answer(a: Puzzle, b: Puzzle) -> Bool {
  every hole in 0..a.holes.size {
    hole >= b.holes.size or a.answer(hole).patch != b.answer(hole).patch
  }
}

// The harm to rule out: a child who copies a neighbor's answer picks a patch that fits.
pub proof fn copying_never_works(mine: Puzzle, theirs: Puzzle, hole: Size) {
  require share_no_answer(theirs, mine) and hole < mine.holes.size and hole < theirs.holes.size

  spec copied = theirs.answer(hole).patch
  claim copied >= mine.patches.size or every turn in 0..4 {
    not mine.patches[copied].swatch.turned(turn).continues(mine.holes[hole].missing())
  }
}
