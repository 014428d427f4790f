// A puzzle, and the rules that every puzzle keeps. The only way to get one is to have a draft pass
// the check here, so these rules hold whatever the search proposes. What more the search promises
// is in offer.stet.
part puzzle_lemmas

import ./bear { Bear }
import ./edge { Stretch, is_break, widest_break }
import ./fabric { Fabric }
import ./geometry { Point, Rect, Turn, mm }
import ./level { Level, break_limit, min_break }
import ./swatch { Swatch, half_side }

// This much fabric is left around a hole, which is more than a seam's stitches and a break need.
const margin = 2500

pub data Hole { piece: Size, fabric: Fabric, center: Point }

pub fn Hole.missing(self) -> Swatch { Swatch { fabric: @fabric, center: @center } }

// Whether the point is in the hole, or within 2.5 mm of it.
pub spec fn Hole.is_near(self, point: Point) -> Bool {
  (point.x - @center.x).abs() <= 14_500 and (point.y - @center.y).abs() <= 14_500
}

pub type Flaw = shifted | mirrored | rewoven

// A patch that's offered for the hole with this index. The true patch has no flaw. The key's
// remarks and the search's claims rest on `hole` and `flaw`. The check here doesn't, since it
// tries every patch in every hole.
pub data Patch { swatch: Swatch, hole: Size, flaw: Flaw? }

pub type Puzzle {
  pub readonly level: Level,
  pub readonly bear: Bear,
  pub readonly holes: List<Hole>,
  pub readonly patches: List<Patch>,
}
  // No hole crosses a seam, and no two holes touch.
  claim every hole in @holes { is_in_one_fabric(@bear, hole) }
  claim every i in 0..@holes.size {
    every j in 0..i { never_meet(@holes[i], @holes[j]) }
  }
  // Each hole has its patch, and all the others are seen to be wrong.
  claim every hole in @holes { has_one_answer(hole.missing(), @patches, min_break(@level)) }
  // No hole is easy enough for a lower level.
  claim every hole in @holes {
    any patch in @patches { is_near_miss(hole.missing(), patch.swatch, @level) }
  }

spec fn is_in_one_fabric(teddy: Bear, hole: Hole) -> Bool {
  hole.piece < teddy.pieces.size
    and teddy.pieces[hole.piece].material is :fabric(fabric)
    and fabric == hole.fabric
    and every point: Point {
      if hole.is_near(point) { teddy.shows(hole.piece, point) }
    }
}

spec fn never_meet(a: Hole, b: Hole) -> Bool {
  every point: Point { not (a.is_near(point) and b.is_near(point)) }
}

spec fn has_one_answer(missing: Swatch, patches: [Patch], width: Int) -> Bool {
  any answer in 0..patches.size {
    patches[answer].swatch.turn_to_mend(missing) is not none and every other in 0..patches.size {
      other == answer or always_breaks(missing, patches[other].swatch, width)
    }
  }
}

// However the patch is turned, it leaves a break at least this wide.
pub spec fn always_breaks(missing: Swatch, patch: Swatch, width: Int) -> Bool {
  every turn in 0..4 { breaks(missing, patch.turned(turn), width) }
}

spec fn breaks(missing: Swatch, patch: Swatch, width: Int) -> Bool {
  any stretch: Stretch {
    is_break(missing, patch, stretch) and stretch.width() >= width
  }
}

pub spec fn is_near_miss(missing: Swatch, patch: Swatch, level: Level) -> Bool {
  always_breaks(missing, patch, min_break(level))
    and not always_breaks(missing, patch, break_limit(level))
}

// Returns none if the draft breaks a rule.
pub fn Puzzle.checked(
  level: Level,
  take bear: Bear,
  take holes: List<Hole>,
  take patches: List<Patch>,
) -> Puzzle? {
  is_valid = are_apart(holes)
    and holes.all(hole => hole.fits_in(bear))
    and holes.all(hole => is_unambiguous(hole.missing(), patches, level))
    and holes.all(hole => patches.any(patch => suits_level(hole.missing(), patch.swatch, level)))
  if is_valid { Puzzle { level, bear, holes, patches } } else { none }
}

pub fn Hole.fits_in(self, teddy: Bear) -> Bool {
  claim if result { is_in_one_fabric(teddy, self) }

  teddy.is_seamless(@piece, Rect.around(@center, half_side + margin))
    and teddy.pieces[@piece].material == :fabric(@fabric)
}

fn are_apart(holes: [Hole]) -> Bool {
  claim if result {
    every i in 0..holes.size {
      every j in 0..i { never_meet(holes[i], holes[j]) }
    }
  }

  for i, hole in holes {
    for other in holes[..i] {
      distance = max((hole.center.x - other.center.x).abs(), (hole.center.y - other.center.y).abs())
      if distance <= 2 * (half_side + margin) { return false }
    }
  }

  true
}

fn is_unambiguous(missing: Swatch, patches: [Patch], level: Level) -> Bool {
  claim if result { has_one_answer(missing, patches, min_break(level)) }

  answer = find_true_patch(missing, patches) else return false
  for other, patch in patches {
    if other != answer and difference(missing, patch.swatch) < min_break(level) { return false }
  }

  true
}

fn find_true_patch(missing: Swatch, patches: [Patch]) -> Size? {
  patches.find_where(patch => patch.swatch.turn_to_mend(missing) is not none)
}

pub fn suits_level(missing: Swatch, patch: Swatch, level: Level) -> Bool {
  claim result == is_near_miss(missing, patch, level)

  // The search calls this often, so it stops at the first turn that fits too well.
  var is_near = false
  for turn in 0..4 {
    width = break_width(missing, patch.turned(turn))
    if width < min_break(level) { return false }
    if width < break_limit(level) { is_near = true }
  }

  is_near
}

// How wide a break the patch leaves however it's turned, or 0 if some turn leaves none.
pub fn difference(missing: Swatch, patch: Swatch) -> Int {
  claim every width: Int {
    if width > 0 { always_breaks(missing, patch, width) == (result >= width) }
  }

  min(
    min(break_width(missing, patch.turned(0)), break_width(missing, patch.turned(1))),
    min(break_width(missing, patch.turned(2)), break_width(missing, patch.turned(3))),
  )
}

fn break_width(missing: Swatch, patch: Swatch) -> Int {
  claim every width: Int {
    if width > 0 { breaks(missing, patch, width) == (result >= width) }
  }

  widest_break(missing, patch)?.width() else 0
}

// The smallest break that any wrong patch can be turned to leave in any hole.
pub fn Puzzle.smallest_difference(self) -> Int {
  require not @holes.is_empty()

  claim min_break(@level) <= result < break_limit(@level)
  claim any hole in @holes {
    any patch in @patches { difference(hole.missing(), patch.swatch) == result }
  }

  claim every hole in @holes {
    every patch in @patches {
      patch.swatch.turn_to_mend(hole.missing()) is not none
        or difference(hole.missing(), patch.swatch) >= result
    }
  }

  differences =
    @holes.flat_map(hole => @patches.map(patch => difference(hole.missing(), patch.swatch)))
  prove every hole in @holes {
    every patch in @patches { differences.has(difference(hole.missing(), patch.swatch)) }
  }

  prove every width in differences {
    any hole in @holes {
      any patch in @patches { difference(hole.missing(), patch.swatch) == width }
    }
  }

  prove every hole in @holes { are_graded(hole.missing(), @patches, @level) } by {
    valid_patches_are_graded(hole.missing(), @patches, @level)
  }

  // The first hole has a near miss, which is why the smallest is below the level's limit.
  prove any patch in @patches {
    0 < difference(@holes[0].missing(), patch.swatch) < break_limit(@level)
  }

  least_above_zero(differences) else panic("every hole has a near miss")
}

fn least_above_zero(widths: [Int]) -> Int? {
  claim if result is some(least) {
    least > 0 and widths.has(least) and every width in widths { width <= 0 or least <= width }
  }

  widths.filter(width => width > 0).min()
}

// The index of a hole's true patch, and how to turn that from the way it's offered.
pub data Answer { patch: Size, turn: Turn }

pub fn Puzzle.answer(self, hole: Size) -> Answer {
  require hole < @holes.size

  // This patch continues the pattern.
  claim result.patch < @patches.size
    and @patches[result.patch].swatch.turned(result.turn).continues(@holes[hole].missing())

  claim every other in 0..@patches.size {
    other == result.patch or is_visibly_wrong(@holes[hole].missing(), @patches[other].swatch)
  }

  claim never panics

  missing = @holes[hole].missing()
  patch = find_true_patch(missing, @patches) else panic("every hole has a true patch")
  turn = @patches[patch].swatch.turn_to_mend(missing) else panic("a true patch mends its hole")
  proof only_one_fits(missing, @patches, min_break(@level), Answer { patch, turn })
  Answer { patch, turn }
}

// However the patch is turned, it doesn't continue the pattern, and 2 mm of the edge show that.
spec fn is_visibly_wrong(missing: Swatch, patch: Swatch) -> Bool {
  always_breaks(missing, patch, 2 * mm)
    and every turn in 0..4 { not patch.turned(turn).continues(missing) }
}

// Every hole has a wrong patch that's closer than any wrong patch of any sheet of a lower level.
pub proof fn is_harder_than_any_lower_level(harder: Puzzle, easier: Puzzle) {
  require easier.level < harder.level
  claim every hole in harder.holes {
    any near in harder.patches {
      gap = difference(hole.missing(), near.swatch)
      gap > 0 and every easy_hole in easier.holes {
        every patch in easier.patches {
          patch.swatch.turn_to_mend(easy_hole.missing()) is not none
            or gap < difference(easy_hole.missing(), patch.swatch)
        }
      }
    }
  }
}
