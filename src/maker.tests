import ./geometry { origin }

// This goes by the cloth itself, and not by the flaw that the search noted for it.
pub fn flaw_of(offered: Swatch, hole: Hole) -> Flaw? {
  if offered.fabric.repeat() != hole.fabric.repeat() { return :rewoven }
  if offered.center != hole.center { return :shifted }
  if offered.is_mirrored { :mirrored } else { none }
}

// Whether there are two wrong patches, with different flaws, that a child can tell apart.
fn is_good_pair(offered: [Patch]) -> Bool {
  [a, b] = offered.filter(patch => patch.flaw is not none) else return false
  a.flaw != b.flaw and max(difference(a.swatch, b.swatch), difference(b.swatch, a.swatch)) >= 2 * mm
}

test "each hole is offered its true patch and two near misses, which are what they're called" {
  set_time_limit(120s)
  level = each(1..=5)
  made = make_puzzle(each(0, 1, 2, u64.max_value()), level)
  expect made.holes.size == [2, 3, 3, 4, 5][level - 1]
  expect Set.of(made.holes.map(hole => hole.fabric.colorway)).size == made.holes.size
  expect Set.of(made.holes.map(hole => hole.fabric.motif.pattern)).size == min(made.holes.size, 3)
  if level >= 3 {
    expect Set.of(made.patches.filter_map(patch => patch.flaw)).size == 3
    expect made.patches.any(patch => patch.swatch.turn != 0)
  } else {
    expect made.patches.all(patch => patch.swatch.turn == 0)
  }

  for index, hole in made.holes {
    expect edge.is_fair(hole.missing())
    offered = made.patches.filter(patch => patch.hole == index)
    expect offered.size == 3 and is_good_pair(offered)
    for at, patch in made.patches {
      if patch.hole != index { continue }
      expect (patch.flaw is none) == (at == made.answer(index).patch)
      expect patch.flaw == flaw_of(patch.swatch, hole)
      expect patch.flaw is none or suits_level(hole.missing(), patch.swatch, level)
    }
  }
}

test "a hole isn't offered two wrong patches that look alike" {
  set_time_limit(120s)

  // In broad stripes, a small shift and a small change of repeat often come to much the same.
  fabric = Fabric { motif: :awning, colorway: :sky, grain: :upright, thread: 800 }
  hole = Hole { piece: 0, fabric, center: Point { x: 5 * mm, y: 0 } }
  var rng = random.new(1), offers = 0
  for _ in 0..40 {
    if patches_for(hole, 0, [:shifted, :rewoven], 5, edit rng) is some(offered) {
      expect is_good_pair(offered)
      offers += 1
    }
  }

  expect offers > 0
}

test "a hole's answer may be any of the letters" {
  set_time_limit(120s)
  expect Set.of(List.filled_by(16, seed => make_puzzle(u64(seed), 1).answer(0).patch)).size == 6
}

test "from level 3, true patches and wrong ones are both offered every way round" {
  set_time_limit(120s)
  patches = List.filled_by(4, seed => make_puzzle(u64(seed), 3).patches).join([])
  expect Set.of(patches.map(patch => (patch.flaw is none, patch.swatch.turn))).size == 8
}

test "holes go in pieces of different colors, and in every pattern before any gets two" (
  seed: u64,
  level: Level,
) {
  var rng = random.new(seed)
  panels = choose_panels(sewing.sew_bear(edit rng), hole_count(level), edit rng)
  expect Set.of(panels.map(panel => panel.fabric.colorway)).size == hole_count(level)
  expect Set.of(panels.map(panel => panel.fabric.motif.pattern)).size == min(hole_count(level), 3)
}

test "a seed gives a different bear at each level" {
  set_time_limit(120s)
  bears = List.filled_by(5, index => make_puzzle(7, index + 1).bear)
  expect bears.all(teddy => bears.count(other => other == teddy) == 1)
}

test "a drift of a quarter of the patch changes the repeat by a quarter" (seed: u64) {
  var rng = random.new(seed)
  fabric = Fabric { motif: :awning, colorway: :sky, grain: :upright, thread: 800 }
  expect rewoven(Swatch { fabric, center: origin }, 6 * mm, edit rng).fabric.thread is 600 | 1000
}
