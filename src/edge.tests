import ./fabric { Fabric, Grain, Motif }

// In these fabrics a thread is a millimeter. So awning is medium from 0 to 12 mm, and then light.
pub fn cut(motif: Motif, x: Int, y: Int = 0, grain: Grain = :upright) -> Swatch {
  Swatch { fabric: Fabric { motif, colorway: :sky, grain, thread: mm }, center: Point { x, y } }
}

test "the missing square leaves no break" (missing: Swatch) {
  expect widest_break(missing, missing) is none
}

test "shifted stripes leave a break as wide as the shift, less a step" {
  shift = each(1..=5) * mm
  expect widest_break(cut(:awning, 6 * mm), cut(:awning, 6 * mm + shift))?.width() == shift - step
}

test "a break is found where the stripes part" {
  expect widest_break(cut(:awning, 6 * mm), cut(:awning, 9 * mm))
    == Stretch { side: 2, from: 25, to: 36 }
}

test "swapped stripes break a whole side, and crosswise ones a whole stripe" {
  missing = cut(:awning, 6 * mm)
  expect widest_break(missing, cut(:awning, 18 * mm))?.width() == 24 * mm
  expect widest_break(missing, missing.turned(1))?.width() == 12 * mm - step
}

test "a sliver along the edge isn't a break" {
  // The hole's right side is in a light stripe, and the patch's last half millimeter is medium.
  missing = cut(:awning, 10 * mm)
  finer = Swatch { ..cut(:awning, 10_100), fabric: Fabric { ..missing.fabric, thread: 900 } }
  expect finer.dye_at(Point { x: half_side, y: 0 }).shade == :medium
  expect widest_break(missing, finer)?.width() == mm
}

test "another hue of the same shade isn't a break" {
  missing = cut(:gingham, 6 * mm, 6 * mm)
  red = Swatch { ..missing, fabric: Fabric { ..missing.fabric, colorway: :cherry } }
  expect widest_break(missing, red) is none
}

test "mirrored stripes fit again once they're turned" {
  (grain, turn) = each((Grain.upright, 2), (Grain.bias, 3))
  missing = cut(:candy, 3100, grain: grain)
  mirrored = Swatch { ..missing, is_mirrored: true }
  expect widest_break(missing, mirrored) is not none
  expect widest_break(missing, mirrored.turned(turn)) is none
}

test "a hole isn't fair if a stripe ends along its edge, or no pattern crosses it" {
  expect is_fair(cut(:awning, 6 * mm))
  expect not is_fair(cut(:awning, each(-500, 0, 500)))
  expect is_fair(cut(:polka, 6 * mm, 6 * mm))
  expect not is_fair(cut(:polka, 12 * mm, 12 * mm))
}

test "two narrow breaks side by side aren't one wide one" {
  // On the top side, the fabric's thin line and the patch's overlap by less than a step.
  tartan = Fabric { motif: :tartan, colorway: :plum, grain: :upright, thread: 650 }
  missing = Swatch { fabric: tartan, center: Point { x: 36_690, y: 82_669 } }
  patch = Swatch {
    fabric: Fabric { ..tartan, thread: 713 },
    center: Point { x: 39_374, y: 91_515 },
  }

  expect widest_break(missing, patch) is some(widest) and widest.width() < 2 * mm
}
