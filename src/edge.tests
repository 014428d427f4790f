import random { Rng }
import ./fabric { Fabric, Grain, Motif }

// In these fabrics a thread is a millimeter. So awning is medium from 0 to 12 mm, and then light.
fn cut(motif: Motif, x: Int, y: Int = 0, grain: Grain = :upright) -> Swatch {
  Swatch { fabric: Fabric { motif, colorway: :sky, grain, thread: mm }, center: Point { x, y } }
}

test "the missing square leaves no break" (missing: Swatch) {
  expect widest_break(missing, missing) is none
}

test "shifted stripes leave a break as wide as the shift, less a step" {
  shift = each(1..=5) * mm
  expect widest_break(cut(:awning, 6 * mm), cut(:awning, 6 * mm + shift))?.width() == shift - step
}

test "a break is found where the stripes part" {
  expect widest_break(cut(:awning, 6 * mm), cut(:awning, 9 * mm))
    == Stretch { side: 2, from: 25, to: 36 }
}

test "swapped stripes break a whole side, and crosswise ones a whole stripe" {
  missing = cut(:awning, 6 * mm)
  expect widest_break(missing, cut(:awning, 18 * mm))?.width() == 24 * mm
  expect widest_break(missing, missing.turned(1))?.width() == 12 * mm - step
}

test "a sliver along the edge isn't a break" {
  // The hole's right side is in a light stripe, and the patch's last half millimeter is medium.
  missing = cut(:awning, 10 * mm)
  finer = Swatch { ..cut(:awning, 10_100), fabric: Fabric { ..missing.fabric, thread: 900 } }
  expect finer.dye_at(Point { x: half_side, y: 0 }).shade == :medium
  expect widest_break(missing, finer)?.width() == mm
}

test "another hue of the same shade isn't a break" {
  missing = cut(:gingham, 6 * mm, 6 * mm)
  red = Swatch { ..missing, fabric: Fabric { ..missing.fabric, colorway: :cherry } }
  expect widest_break(missing, red) is none
}

test "mirrored stripes fit again once they're turned" {
  (grain, turn) = each((Grain.upright, 2), (Grain.bias, 3))
  missing = cut(:candy, 3100, grain: grain)
  mirrored = Swatch { ..missing, is_mirrored: true }
  expect widest_break(missing, mirrored) is not none
  expect widest_break(missing, mirrored.turned(turn)) is none
}

test "a misfit counts all that's wrong, however narrow the breaks" {
  missing = cut(:awning, 6 * mm)
  expect misfit(missing, missing) == 0
  expect misfit(missing, cut(:awning, 18 * mm)) == 4 * 24 * mm

  // Two borders move by a millimeter, on two sides.
  expect misfit(missing, cut(:awning, 7 * mm)) == 2 * 2 * mm
}

test "a stripe that ends at a probe's depth counts the same, whichever way round it's woven" {
  offset = each(0..=4) * step * each(-1, 1) + each(-1, 0, 1)

  // Awning is the same again when it's flipped about the middle of a stripe.
  (missing, patch) = (cut(:awning, 6 * mm), cut(:awning, offset))
  flipped = Swatch { ..cut(:awning, 12 * mm - offset), is_mirrored: true }

  expect misfit(missing, patch) == misfit(missing, flipped)
}

test "a stripe that ends within the first millimeter counts for just its depth" {
  depth = each(1, 49, 50, 51, 125, 500, 999)

  // Two borders move. Both cross the top and the bottom, and one runs all down the right side.
  expect misfit(cut(:awning, 0), cut(:awning, depth)) == 24 * depth + 2 * 2 * depth
}

fn any_swatch(motif: Motif, grain: Grain, edit rng: Rng) -> Swatch {
  Swatch {
    fabric: Fabric { motif, colorway: :plum, grain, thread: rng.between(400, 1700) },
    center: Point { x: rng.between(-99 * mm, 99 * mm), y: rng.between(-99 * mm, 99 * mm) },
    is_mirrored: rng.below(2) == 0,
    turn: rng.below(4),
  }
}

// Looks at every micrometer of depth, in 12 places on each side. Each stands for 2 µm of the edge.
fn plain_misfit(missing: Swatch, patch: Swatch) -> Int {
  var wrong = 0
  for side in 0..4 {
    for i in 0..12_000 {
      point = Point { x: 2 * i - 11_999, y: i * 617 % 1000 - 12_000 }.turned(side)
      if patch.dye_at(point).shade != missing.dye_at(point).shade { wrong += 2 }
    }
  }

  wrong
}

test "a misfit is the average over the whole first millimeter, for any fabric" (seed: u64) {
  set_time_limit(120s)
  var rng = random.new(seed)
  for motif in Motif.all {
    grain = Grain.all[rng.below(Grain.all.size)]
    (missing, patch) = (any_swatch(motif, grain, edit rng), any_swatch(motif, grain, edit rng))
    expect (misfit(missing, patch) - plain_misfit(missing, patch)).abs() <= mm / 4
  }
}

test "a hole isn't fair if a stripe ends along its edge, or no pattern crosses it" {
  expect is_fair(cut(:awning, 6 * mm))
  expect not is_fair(cut(:awning, each(-500, 0, 500)))
  expect is_fair(cut(:polka, 6 * mm, 6 * mm))
  expect not is_fair(cut(:polka, 12 * mm, 12 * mm))
}

test "two narrow breaks side by side aren't one wide one" {
  // On the top side, the fabric's thin line and the patch's overlap by less than a step.
  tartan = Fabric { motif: :tartan, colorway: :plum, grain: :upright, thread: 650 }
  missing = Swatch { fabric: tartan, center: Point { x: 36_690, y: 82_669 } }
  patch = Swatch {
    fabric: Fabric { ..tartan, thread: 713 },
    center: Point { x: 39_374, y: 91_515 },
  }

  expect widest_break(missing, patch) is some(widest) and widest.width() < 2 * mm
}
