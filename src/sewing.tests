import ./geometry { Rect }

test "every bear has stripes, checks and spots" (seed: u64) {
  var rng = random.new(seed)
  pieces = sew_bear(edit rng).pieces
  for pattern in Pattern.all {
    expect pieces.any(
      piece => piece.material is :fabric(fabric) and fabric.motif.pattern == pattern
    )
  }
}

test "the tummy is seamless, but not where the bow tie or a leg covers it" (seed: u64) {
  var rng = random.new(seed)
  teddy = sew_bear(edit rng)
  body = 2
  expect teddy.is_seamless(body, Rect.around(at(0, 35), 15 * mm))
  expect not teddy.is_seamless(body, Rect.around(at(12, 14), 3 * mm))
  expect not teddy.is_seamless(body, Rect.around(at(20, 66), 5 * mm))
}
