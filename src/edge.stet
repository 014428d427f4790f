// What a child sees along a hole's edge: where a patch breaks the pattern, and whether the hole is
// fair. The edge is probed at every quarter of a millimeter, which is called a step.
import ./geometry { Point, Turn, mm }
import ./swatch { Swatch, half_side }

const step = mm / 4
const steps_per_side = 2 * half_side / step

// A difference has to be this many steps deep on both sides of the edge. A thinner sliver would be
// lost in the cutting.
const visible_depth = mm / step

// Steps clockwise along a side, from its corner.
pub type Along = Int where 0 <= it <= steps_per_side

// Steps into the hole, which are negative outside it.
type Depth = Int where -visible_depth <= it <= visible_depth

// Part of a side, including both of its ends. Side 0 is the top, and the others follow clockwise.
pub data Stretch { side: Turn, from: Along, to: Along } where from <= to

pub fn Stretch.width(self) -> Int {
  // This is the distance between its two ends on the paper.
  spec start = probe(@side, @from, 0)
  spec end = probe(@side, @to, 0)
  claim result == (end.x - start.x).abs() + (end.y - start.y).abs()

  (@to - @from) * step
}

// The stretch's two ends, a millimeter outside the edge.
pub fn Stretch.ends_outside(self) -> [Point; 2] {
  [probe(@side, @from, -visible_depth), probe(@side, @to, -visible_depth)]
}

fn probe(side: Turn, along: Along, depth: Depth) -> Point {
  // Every claim about a break rests on this: the probes are 0.25 mm apart, around a 24 mm square.
  claim result == match side {
    0 => Point { x: -12_000 + 250 * along, y: -12_000 + 250 * depth }
    1 => Point { x: 12_000 - 250 * depth, y: -12_000 + 250 * along }
    2 => Point { x: 12_000 - 250 * along, y: 12_000 - 250 * depth }
    3 => Point { x: -12_000 + 250 * depth, y: 12_000 - 250 * along }
  }

  Point { x: along * step - half_side, y: depth * step - half_side }.turned(side)
}

// Whether the fabric keeps one shade as it crosses the edge here.
fn is_steady(missing: Swatch, side: Turn, along: Along) -> Bool {
  claim result == every depth in -visible_depth..=visible_depth {
    missing.dye_at(probe(side, along, depth)).shade == missing.dye_at(probe(side, along, 0)).shade
  }

  shade = missing.dye_at(probe(side, along, 0)).shade
  for depth in -visible_depth..=visible_depth {
    if missing.dye_at(probe(side, along, depth)).shade != shade { return false }
  }

  true
}

// Whether the patch cuts off a shade that should have crossed the edge here.
fn clashes(missing: Swatch, patch: Swatch, side: Turn, along: Along) -> Bool {
  claim result == is_cut_off(missing, patch, side, along)

  shade = missing.dye_at(probe(side, along, 0)).shade
  for depth in 0..visible_depth + 1 {
    // The patch hasn't shown the shade so far.
    invariant every done in 0..depth { patch.dye_at(probe(side, along, done)).shade != shade }

    if patch.dye_at(probe(side, along, depth)).shade == shade { return false }
  }

  // Without this, a thin line that's shifted by its own width would count as one break of twice
  // that, though its two copies may still meet between the probes.
  next = probe(side, min(along + 1, steps_per_side), 0)
  missing.dye_at(next).shade == shade and is_steady(missing, side, along)
}

// A break is a stretch where the fabric would have had one shade throughout, from 1 mm outside the
// hole to 1 mm inside it, and the patch's first millimeter has none of that shade.
pub spec fn is_break(missing: Swatch, patch: Swatch, stretch: Stretch) -> Bool {
  every along in stretch.from..=stretch.to { is_cut_off(missing, patch, stretch.side, along) }
}

spec fn is_cut_off(missing: Swatch, patch: Swatch, side: Turn, along: Along) -> Bool {
  shade = missing.dye_at(probe(side, along, 0)).shade
  (along == steps_per_side or missing.dye_at(probe(side, along + 1, 0)).shade == shade)
    and every depth in -4..=4 {
      point = probe(side, along, depth)
      missing.dye_at(point).shade == shade and (depth < 0 or patch.dye_at(point).shade != shade)
    }
}

pub proof fn a_break_ends_the_pattern(missing: Swatch, patch: Swatch, stretch: Stretch) {
  claim if is_break(missing, patch, stretch) { not patch.continues(missing) }
}

pub fn widest_break(missing: Swatch, patch: Swatch) -> Stretch? {
  claim if result is some(widest) { is_break(missing, patch, widest) }
  claim every other: Stretch {
    if is_break(missing, patch, other) {
      result is some(widest) and other.width() <= widest.width()
    }
  }

  widest_stretch((side, along) => clashes(missing, patch, side, along))
}

// A hole is fair if the pattern crosses at least two of its sides, so that there's something to
// continue, and no stripe or dot ends right along its edge, where the true patch would look wrong.
pub fn is_fair(missing: Swatch) -> Bool {
  claim if result {
    [0, 1, 2, 3].count(side => changes_shade(missing, side)) >= 2
  }

  claim every stretch: Stretch {
    if result and is_grazed(missing, stretch) { stretch.width() <= 4 * mm }
  }

  crossed_sides = [0, 1, 2, 3].count(side => is_crossed(missing, side))
  grazed = widest_stretch((side, along) => not is_steady(missing, side, along))
  crossed_sides >= 2 and (grazed?.width() else 0) <= 4 * mm
}

spec fn changes_shade(missing: Swatch, side: Turn) -> Bool {
  any along in 0..=steps_per_side {
    missing.dye_at(probe(side, along, 0)).shade != missing.dye_at(probe(side, 0, 0)).shade
  }
}

// All along the stretch, the shade changes within 1 mm of the edge.
spec fn is_grazed(missing: Swatch, stretch: Stretch) -> Bool {
  every along in stretch.from..=stretch.to {
    any depth in -4..=4 {
      missing.dye_at(probe(stretch.side, along, depth)).shade
        != missing.dye_at(probe(stretch.side, along, 0)).shade
    }
  }
}

fn is_crossed(missing: Swatch, side: Turn) -> Bool {
  claim result == changes_shade(missing, side)

  shades = List.filled_by(steps_per_side + 1, along => missing.dye_at(probe(side, along, 0)).shade)
  shades.any(shade => shade != shades[0])
}

fn widest_stretch(holds_at: pure fn(Turn, Along) -> Bool) -> Stretch? {
  claim if result is some(found) {
    every along in found.from..=found.to { holds_at(found.side, along) }
  }

  claim every other: Stretch {
    if every along in other.from..=other.to { holds_at(other.side, along) } {
      result is some(found) and other.width() <= found.width()
    }
  }

  top = widest_on_side(0, holds_at)
  right = widest_on_side(1, holds_at)
  bottom = widest_on_side(2, holds_at)
  left = widest_on_side(3, holds_at)
  wider(wider(top, right), wider(bottom, left))
}

fn widest_on_side(side: Turn, holds_at: pure fn(Turn, Along) -> Bool) -> Stretch? {
  claim if result is some(found) {
    found.side == side and every along in found.from..=found.to { holds_at(side, along) }
  }

  claim every other: Stretch {
    if every along in other.from..=other.to { holds_at(side, along) } {
      result is some(found) and other.width() <= found.width()
    }
  }

  var widest: Stretch? = none, from = 0
  for to in 0..steps_per_side + 1 {
    invariant 0 <= from <= to and (from == 0 or not holds_at(side, from - 1))
    invariant every along in from..to { holds_at(side, along) }

    // `widest` is such a stretch, and none that ended earlier is wider.
    invariant if widest is some(found) {
      found.side == side and every along in found.from..=found.to { holds_at(side, along) }
    }

    invariant every other: Stretch {
      if other.to < to and every along in other.from..=other.to { holds_at(side, along) } {
        widest is some(found) and other.width() <= found.width()
      }
    }

    if holds_at(side, to) {
      widest = wider(widest, Stretch { side, from, to })
    } else {
      from = to + 1
    }
  }

  widest
}

fn wider(first: Stretch?, second: Stretch?) -> Stretch? {
  a = first else return second
  b = second else return first
  if b.width() > a.width() { b } else { a }
}
