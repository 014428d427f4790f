// Finds the turn at which a wrong patch looks best, by the area that it gets wrong along the edge.
// That's only for the key. Puzzles are checked and graded by their breaks, in edge.stet, whose
// probes won't do here: a stripe that ends between two of them can be miscounted all along a side.
import ./geometry { Point, Turn, mm }
import ./swatch { Swatch, half_side }

// A misfit is measured in at least this many strips of a side's first millimeter.
const min_strips = 50

// The turn that a teacher would pick by eye. The turn that grades the patch may have many narrow
// breaks, and look far worse.
pub fn best_turn(missing: Swatch, patch: Swatch) -> Turn {
  claim every turn in 0..4 {
    misfit(missing, patch.turned(result)) <= misfit(missing, patch.turned(turn))
  }

  [0, 1, 2, 3].min_by(turn => misfit(missing, patch.turned(turn)))
    else panic("there are four turns")
}

// How badly the patch fits as a whole: how much of the edge has the wrong shade, averaged over the
// depth of its first millimeter.
fn misfit(missing: Swatch, patch: Swatch) -> Int {
  // This works at twice the size, so that there's a point between any two borders.
  (large_missing, large_patch) = (missing.doubled(), patch.doubled())
  large_area =
    [0, 1, 2, 3].sum(turn => wrong_at_top(large_missing.turned(turn), large_patch.turned(turn)))

  // Twice the size is four times the area. Dividing that by its depth leaves a length of edge.
  area = large_area / 4
  area / mm
}

// The area that has the wrong shade in the top side's first millimeter, for doubled swatches.
// That's cut into level strips, and each strip wherever a border crosses its middle. So the area is
// exact for level and upright borders, and the strips are thin enough to follow the others closely.
fn wrong_at_top(missing: Swatch, patch: Swatch) -> Int {
  (reach, depth) = (2 * half_side, 2 * mm)
  (corner, below) = (Point { x: -reach, y: -reach }, Point { x: -reach, y: depth - reach })
  even_cuts = List.filled_by(min_strips, i => i * depth / min_strips)
  level_cuts = missing.borders(corner, below) + patch.borders(corner, below)

  var area = 0
  for strip in spans(even_cuts + level_cuts, depth) {
    y = strip.middle - reach
    (left, right) = (Point { x: -reach, y }, Point { x: reach, y })
    for part in spans(missing.borders(left, right) + patch.borders(left, right), 2 * reach) {
      point = Point { x: part.middle - reach, y }
      if patch.dye_at(point).shade != missing.dye_at(point).shade { area += part.size * strip.size }
    }
  }

  area
}

type Span { middle: Int, size: Int }

// The parts that the cuts divide a length into.
fn spans(take cuts: List<Int>, length: Int) -> List<Span> {
  cuts.extend([0, length])
  cuts.sort()
  cuts.dedup()
  List.filled_by(cuts.size - 1, i => Span {
    middle: (cuts[i] + cuts[i + 1]) / 2,
    size: cuts[i + 1] - cuts[i],
  })
}
