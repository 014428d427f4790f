// Searches for a puzzle: sews a bear, cuts its holes, and tries wrong patches until each one is
// wrong by the right amount for the level.
import random { Rng }
import ./bear { Bear }
import ./edge
import ./fabric { Fabric }
import ./geometry { Point, mm }
import ./level { Level, hole_count, min_break, needs_every_flaw, turns_patches }
import ./offer { are_offered, belongs_to, can_pair, has_only, is_offer_for, is_well_made, unturned }
import ./puzzle { Flaw, Hole, Patch, Puzzle, difference, is_near_miss, suits_level }
import ./sewing
import ./swatch { Swatch, half_side }

// When these run out, the search tries another place, and then another bear.
const tries_per_patch = 20
const places_per_hole = 80

// At the pickiest level about one bear in twelve works, so only a bug could use these up.
const max_bears = 1000

pub fn make_puzzle(seed: u64, level: Level) -> Puzzle uses nothing {
  claim result.level == level and is_well_made(result)

  var rng = random.stream(seed, level)
  for _ in 0..max_bears {
    if try_bear(sewing.sew_bear(edit rng), level, edit rng) is some(made) { return made }
  }

  panic("no bear could be made into a puzzle")
}

fn try_bear(take teddy: Bear, level: Level, edit rng: Rng) -> Puzzle? {
  claim if result is some(made) { made.level == level and is_well_made(made) }

  var holes = List<Hole>(), patches = List<Patch>()
  for index, panel in choose_panels(teddy, hole_count(level), edit rng) {
    invariant holes.size == index and are_offered(holes, patches, level)
    invariant every patch in patches { patch.swatch.turn == 0 }

    (hole, offered) = try cut_hole(teddy, panel, index, level, edit rng)
    holes.push(hole)
    patches += offered
  }

  has_every_flaw = Flaw.all.all(flaw => patches.any(patch => patch.flaw == flaw))
  if needs_every_flaw(level) and not has_every_flaw { return none }

  mix(edit patches, level, edit rng)
  Puzzle.checked(level, teddy, holes, patches)
}

fn mix(edit patches: List<Patch>, level: Level, edit rng: Rng) {
  claim patches.size == (old patches).size
  claim every patch in patches {
    any cut in old patches { unturned(patch) == unturned(cut) }
  }

  claim every cut in old patches {
    any patch in patches { unturned(patch) == unturned(cut) }
  }

  claim if level < 3 {
    every patch in patches { (old patches).has(patch) }
  }

  rng.shuffle(edit patches)
  if turns_patches(level) {
    for edit patch in patches { patch.swatch = patch.swatch.turned(rng.below(4)) }
  }
}

// A piece of fabric that's large enough for a hole.
type Panel { piece: Size, fabric: Fabric }

// Takes a panel of each pattern before a second of any, and lists them from the top of the bear.
fn choose_panels(teddy: Bear, count: Size, edit rng: Rng) -> List<Panel> {
  claim result.size == count

  var panels = List<Panel>()
  for index, piece in teddy.pieces {
    bounds = piece.outline.bounds()
    if piece.material is :fabric(fabric) and bounds.right - bounds.left > 3 * half_side {
      panels.push(Panel { piece: index, fabric })
    }
  }

  rng.shuffle(edit panels)
  var chosen = List<Panel>(), spare = List<Panel>()
  for panel in panels {
    is_repeat = chosen.any(other => other.fabric.motif.pattern == panel.fabric.motif.pattern)
    if is_repeat { spare.push(panel) } else { chosen.push(panel) }
  }

  chosen += spare
  chosen[..count].sorted_by(panel => teddy.pieces[panel.piece].outline.bounds().top)
}

// Finds a fair place for a hole, and the patches to offer for it.
fn cut_hole(
  teddy: Bear,
  panel: Panel,
  index: Size,
  level: Level,
  edit rng: Rng,
) -> (Hole, List<Patch>)? {
  claim if result is some((hole, patches)) {
    edge.is_fair(hole.missing()) and is_offer_for(patches, hole, index, level)
  }

  holes = rng.sample(possible_holes(teddy, panel), places_per_hole)
  for flaws in flaw_choices(panel.fabric, edit rng) {
    for hole in holes {
      if not edge.is_fair(hole.missing()) { continue }
      if patches_for(hole, index, flaws, level, edit rng) is some(patches) {
        return (hole, patches)
      }
    }
  }

  none
}

// The flaws that a hole's two wrong patches might have, best first. A mirrored patch often fits too
// well once it's turned, and a striped one always fits exactly.
fn flaw_choices(fabric: Fabric, edit rng: Rng) -> List<[Flaw; 2]> {
  claim every flaws in result { can_pair(flaws, fabric) }

  unmirrored: [Flaw; 2] = [:shifted, :rewoven]
  if fabric.motif.pattern is :striped { return [unmirrored] }
  [[:mirrored, unmirrored[rng.below(2)]], unmirrored]
}

fn possible_holes(teddy: Bear, panel: Panel) -> List<Hole> {
  claim every hole in result { hole.fabric == panel.fabric }

  bounds = teddy.pieces[panel.piece].outline.bounds()
  var holes = List<Hole>()
  for y in bounds.top + half_side..bounds.bottom - half_side by mm {
    for x in bounds.left + half_side..bounds.right - half_side by mm {
      hole = Hole { piece: panel.piece, fabric: panel.fabric, center: Point { x, y } }
      if hole.fits_in(teddy) { holes.push(hole) }
    }
  }

  holes
}

// The true patch and two wrong ones, which can also be told from each other.
fn patches_for(
  hole: Hole,
  index: Size,
  flaws: [Flaw; 2],
  level: Level,
  edit rng: Rng,
) -> List<Patch>? {
  claim if result is some(patches) and can_pair(flaws, hole.fabric) {
    is_offer_for(patches, hole, index, level)
  }

  missing = hole.missing()
  var patches: List<Patch> = [Patch { swatch: missing, hole: index, flaw: none }]
  for flaw in flaws {
    invariant if can_pair(flaws, hole.fabric) {
      every patch in patches { belongs_to(patch, hole, index, level) }
    }

    patches.push(Patch { swatch: try near_miss(missing, flaw, level, edit rng), hole: index, flaw })
  }

  if difference(patches[1].swatch, patches[2].swatch) >= 2 * mm { patches } else { none }
}

fn near_miss(missing: Swatch, flaw: Flaw, level: Level, edit rng: Rng) -> Swatch? {
  require not missing.is_mirrored and missing.turn == 0
  claim if result is some(cut) {
    cut.turn == 0 and has_only(flaw, cut, missing) and is_near_miss(missing, cut, level)
  }

  tries = if flaw is :mirrored { 1 } else { tries_per_patch }
  for _ in 0..tries {
    distance = rng.between(min_break(level), min_break(level) + 3 * mm)
    candidate = match flaw {
      :mirrored => Swatch { ..missing, is_mirrored: true }
      :shifted => shifted(missing, distance, edit rng)
      :rewoven => rewoven(missing, distance, edit rng)
    }

    // If a new repeat rounds to the fabric's own, the candidate is the true patch, and is refused.
    prove not is_near_miss(missing, missing, level) by {
      puzzle.no_near_miss_of_itself(missing, level)
    }

    if suits_level(missing, candidate, level) { return candidate }
  }

  none
}

fn shifted(missing: Swatch, distance: Int, edit rng: Rng) -> Swatch {
  shift = Point { x: distance, y: rng.between(-distance, distance) }.turned(rng.below(4))
  Swatch { ..missing, center: missing.center.plus(shift) }
}

// Changes the repeat so that the pattern drifts by `distance` from one side of the patch to the
// other. It's still in step at one point, the anchor, so the patch isn't shifted as well.
fn rewoven(missing: Swatch, distance: Int, edit rng: Rng) -> Swatch {
  claim if result.fabric.thread == missing.fabric.thread { result.center == missing.center }

  old_thread = missing.fabric.thread
  drift = if rng.below(2) == 0 { distance } else { -distance }
  thread = old_thread + old_thread * drift / (2 * half_side)
  anchor = Point { x: rng.between(-half_side, half_side), y: rng.between(-half_side, half_side) }
  Swatch {
    fabric: Fabric { ..missing.fabric, thread },
    center: Point {
      x: (missing.center.x + anchor.x) * thread / old_thread - anchor.x,
      y: (missing.center.y + anchor.y) * thread / old_thread - anchor.y,
    },
  }
}
