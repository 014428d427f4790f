import random { Rng }
import ./edge { cut }
import ./fabric { Fabric, Grain, Motif }

fn any_swatch(motif: Motif, grain: Grain, edit rng: Rng) -> Swatch {
  Swatch {
    fabric: Fabric { motif, colorway: :plum, grain, thread: rng.between(400, 1700) },
    center: Point { x: rng.between(-99 * mm, 99 * mm), y: rng.between(-99 * mm, 99 * mm) },
    is_mirrored: rng.below(2) == 0,
    turn: rng.below(4),
  }
}

// Looks at every micrometer of depth, in 12 places on each side. Each stands for 2 µm of the edge.
fn plain_misfit(missing: Swatch, patch: Swatch) -> Int {
  var wrong = 0
  for side in 0..4 {
    for i in 0..12_000 {
      point = Point { x: 2 * i - 11_999, y: i * 617 % 1000 - 12_000 }.turned(side)
      if patch.dye_at(point).shade != missing.dye_at(point).shade { wrong += 2 }
    }
  }

  wrong
}

test "a misfit counts all that's wrong, however narrow the breaks" {
  missing = cut(:awning, 6 * mm)
  expect misfit(missing, missing) == 0
  expect misfit(missing, cut(:awning, 18 * mm)) == 4 * 24 * mm

  // Two borders move by a millimeter, on two sides.
  expect misfit(missing, cut(:awning, 7 * mm)) == 2 * 2 * mm
}

test "a stripe that ends near the edge counts the same, whichever way round it's woven" {
  offset = each(0, 250, 500, 750, 1000) * each(-1, 1) + each(-1, 0, 1)

  // Awning is the same again when it's flipped about the middle of a stripe.
  (missing, patch) = (cut(:awning, 6 * mm), cut(:awning, offset))
  flipped = Swatch { ..cut(:awning, 12 * mm - offset), is_mirrored: true }

  expect misfit(missing, patch) == misfit(missing, flipped)
}

test "a stripe that ends within the first millimeter counts for just its depth" {
  depth = each(1, 49, 50, 51, 125, 500, 999)

  // Two borders move. Both cross the top and the bottom, and one runs all down the right side.
  expect misfit(cut(:awning, 0), cut(:awning, depth)) == 24 * depth + 2 * 2 * depth
}

test "a misfit is the average over the whole first millimeter, for any fabric" (seed: u64) {
  set_time_limit(120s)
  var rng = random.new(seed)
  for motif in Motif.all {
    grain = Grain.all[rng.below(Grain.all.size)]
    (missing, patch) = (any_swatch(motif, grain, edit rng), any_swatch(motif, grain, edit rng))
    expect (misfit(missing, patch) - plain_misfit(missing, patch)).abs() <= mm / 4
  }
}
