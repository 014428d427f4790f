fn woven(motif: Motif, grain: Grain = :upright) -> Fabric {
  Fabric { motif, colorway: :sky, grain, thread: mm }
}

// One tile, with a character for every four threads.
fn sketch(fabric: Fabric) -> List<Text> {
  List.filled_by(6, row => {
    List
      .filled_by(6, column => {
        [".", "+", "#"][Int(fabric.dye_at((4 * column + 2) * mm, (4 * row + 2) * mm).shade)]
      })
      .join("")
  })
}

test "stripes follow the grain" {
  expect sketch(woven(:awning)) == ["+++...", "+++...", "+++...", "+++...", "+++...", "+++..."]
  expect sketch(woven(:awning, :sideways))
    == ["++++++", "++++++", "++++++", "......", "......", "......"]
  expect sketch(woven(:awning, :bias))
    == ["++...+", "+...++", "...+++", "..+++.", ".+++..", "+++..."]
}

test "checks are darkest where their bands cross" {
  expect sketch(woven(:gingham)) == ["###+++", "###+++", "###+++", "+++...", "+++...", "+++..."]
}

test "dots are round" {
  (x, y) = (each(0..24), each(0..24))
  is_within = [6, 18].map(center => F64(x - center).hypot(F64(y - center)) < 6.0)
  expected: Shade = if is_within[0] { :medium } else if is_within[1] { :dark } else { :light }
  expect woven(:two_tone).dye_at(x * mm, y * mm).shade == expected
}

test "a fabric repeats in every direction" (fabric: Fabric, x: i16, y: i16, across: i8, down: i8) {
  expect fabric.dye_at(x + across * fabric.repeat(), y + down * fabric.repeat())
    == fabric.dye_at(x, y)
}
