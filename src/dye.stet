// The colors of the fabrics. Each colorway has three shades, and the rules only count a difference
// in shade as one that a child can see. So the puzzles don't depend on telling hues apart, and
// still work when they're copied in gray.

pub type Shade = light | medium | dark

// A color, as 0xRRGGBB.
pub type Color = Int where 0 <= it <= 0xffffff

pub table Colorway | light: Color | medium: Color | dark: Color {
  cherry           | 0xffdcd6     | 0xf0706a      | 0x96202e
  marigold         | 0xffecb0     | 0xe89428      | 0x80400f
  meadow           | 0xdff0bd     | 0x76b556      | 0x245f35
  lagoon           | 0xc8f1e8     | 0x3fb8b0      | 0x0f5a63
  sky              | 0xd3e7ff     | 0x62a0e6      | 0x20408c
  plum             | 0xebdcfa     | 0xab82d9      | 0x55298a
  rose             | 0xffdcef     | 0xee77b3      | 0x8f1d5e
}

pub data Dye { colorway: Colorway, shade: Shade }

pub fn Dye.color(self) -> Color {
  match @shade {
    :light => @colorway.light
    :medium => @colorway.medium
    :dark => @colorway.dark
  }
}

// The gray that a color is copied as, from 0 for black to 255 for white (Rec. 601 luma).
spec fn gray(color: Color) -> Int {
  (299 * (color / 0x10000) + 587 * (color / 0x100 % 0x100) + 114 * (color % 0x100)) / 1000
}

pub proof fn shades_differ_in_gray(a: Dye, b: Dye) {
  claim if a.shade != b.shade { (gray(a.color()) - gray(b.color())).abs() >= 60 }
}
