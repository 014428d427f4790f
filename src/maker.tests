import ./geometry { origin }

test "each hole is offered its true patch and two near misses, which are what they're called" {
  set_time_limit(120s)
  level = each(1..=5)
  made = make_puzzle(each(0, 1, 2, u64.max_value()), level)
  expect made.holes.size == [2, 3, 3, 4, 5][level - 1]
  expect Set.of(made.holes.map(hole => hole.fabric.colorway)).size == made.holes.size
  expect Set.of(made.holes.map(hole => hole.fabric.motif.pattern)).size == min(made.holes.size, 3)
  if level >= 3 {
    expect Set.of(made.patches.filter_map(patch => patch.flaw)).size == 3
    expect made.patches.any(patch => patch.swatch.turn != 0)
  } else {
    expect made.patches.all(patch => patch.swatch.turn == 0)
  }

  for index, hole in made.holes {
    expect edge.is_fair(hole.missing())
    expect made.patches.count(patch => patch.hole == index) == 3
    for at, patch in made.patches {
      if patch.hole != index { continue }
      expect (patch.flaw is none) == (at == made.answer(index).patch)
      expect patch.flaw == flaw_of(patch.swatch, hole)
      expect patch.flaw is none or suits_level(hole.missing(), patch.swatch, level)
    }
  }
}

test "a seed gives a different bear at each level" {
  set_time_limit(120s)
  bears = List.filled_by(5, index => make_puzzle(7, index + 1).bear)
  expect bears.all(teddy => bears.count(other => other == teddy) == 1)
}

fn flaw_of(offered: Swatch, hole: Hole) -> Flaw? {
  if offered.fabric.repeat() != hole.fabric.repeat() { return :rewoven }
  if offered.center != hole.center { return :shifted }
  if offered.is_mirrored { :mirrored } else { none }
}

test "a drift of a quarter of the patch changes the repeat by a quarter" (seed: u64) {
  var rng = random.new(seed)
  fabric = Fabric { motif: :awning, colorway: :sky, grain: :upright, thread: 800 }
  expect rewoven(Swatch { fabric, center: origin }, 6 * mm, edit rng).fabric.thread is 600 | 1000
}
