// A sheet is graded by the widest break that a wrong patch leaves along a hole's edge, when it's
// turned to make that as narrow as it can be.
import ./geometry { mm }

pub type Level = Int where 1 <= it <= hardest

pub const hardest = 5

// No wrong patch leaves a smaller break than this.
pub table min_break(level: Level) -> Int {
  1 => 6 * mm
  2 => 5 * mm
  3 => 4 * mm
  4 => 3 * mm
  5 => 2 * mm
}

// A near miss leaves a smaller break than this, so it would be too hard for the level before.
pub fn break_limit(level: Level) -> Int {
  if level == 1 { 25 * mm } else { min_break(level - 1) }
}

// The puzzles' claims take their limits from the two functions above, so this ties those to the
// ranges in README.md. A hole's side is 24 mm, so level 1 has no upper limit.
pub proof fn ranges_are_as_documented(level: Level) {
  claim min_break(level) == 1000 * (7 - level)
  claim if level == 1 {
    break_limit(level) > 24_000
  } else {
    break_limit(level) == 1000 * (8 - level)
  }
}

pub table hole_count(level: Level) -> Size {
  1      => 2
  2 or 3 => 3
  4      => 4
  5      => 5
}

// On the first levels, each true patch is offered the right way up.
pub fn turns_patches(level: Level) -> Bool { level >= 3 }

// A mirrored patch is seldom wrong enough for the first levels, so their sheets may have none.
pub fn needs_every_flaw(level: Level) -> Bool { level >= 3 }
