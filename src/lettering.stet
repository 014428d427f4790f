// Fits a child's name into the room that a page has for it. The browser chooses the fonts, so a
// name's width isn't known here. One that might not fit is given a width, which the browser keeps.
import markup
import unicode
import ./geometry { Point }
import ./svg { Anchor }

// Widths are in thousandths of the font's size.
table Kind   | usual: Int | widest: Int {
  mark       | 50         | 1600
  broad      | 950        | 1100
  capital    | 700        | 1100
  latin      | 570        | 1100
  alphabetic | 620        | 1600
  square     | 1050       | 1600
  phrase     | 3000       | 12_000
  other      | 800        | 3000
}

fn kind_of(c: Char) -> Kind {
  match Int(c) {
    _ if unicode.char_width(c) == 0 => :mark
    _ if unicode.char_width(c) == 2 => :square  // Chinese, Japanese, Korean and emoji
    _ if c is 'M' | 'W' | 'm' | 'w' => :broad
    _ if c is 'A'..='Z' => :capital
    0..=0x17f => :latin
    0x180..=0x7ff | 0x1e00..=0x1fff => :alphabetic  // More Latin, Greek, Cyrillic, Hebrew, Arabic
    // Long dashes, Javanese flourishes, whole Arabic phrases and cuneiform
    0x2e3a..=0x2e3b | 0xa9c1..=0xa9cd | 0xfdf0..=0xfdff | 0x12000..=0x1254f => :phrase
    else => :other
  }
}

// `at` is on the baseline.
pub fn name(typed: Str, at: Point, size: Int, room: Int, anchor: Anchor = :middle) -> Html {
  svg.typed_text(typed, at, size, anchor, forced_width(typed, size, room))
}

// This is none if the name is sure to fit as it is.
fn forced_width(typed: Str, size: Int, room: Int) -> Int? {
  claim if result is some(width) { width <= room }

  kinds = typed.chars.map(c => kind_of(c))
  if size * kinds.sum(kind => kind.widest) / 1000 <= room { return none }
  min(size * kinds.sum(kind => kind.usual) / 1000, room)
}

test "a short name is left alone, and a long one gets a likely width that fits" {
  (typed, width) = each<(Text, Int?)>(
    ("Ana", none),
    ("W".repeat(19), none),
    ("W".repeat(30), 84_000),
    ("Maximiliana Featherstonehaugh", 69_680),
    ("美".repeat(30), 84_000),
    ("\u{fdfd}\u{fdfd}", 24_000),
  )
  expect forced_width(typed, 4000, 84_000) == width
}
