import crc
import ./geometry { Point }
import ./level { Level }
import ./maker { make_puzzle }
import ./swatch { Swatch }
import /test/solver { ring }
import /test/viewer { View }

// The first release's sheets lacked this line, which draws nothing.
const print_setup = "<style>@page \{ size: landscape; margin: 0 }</style>\n"

fn checksum(seed: u64, level: Level) -> u32 {
  (before, some(after)) = picture(make_puzzle(seed, level), seed).cut_text(print_setup)
    else panic("the sheet isn't set up for printing")
  crc.crc32(0, before + after)
}

// Teachers keep printed sheets, and make their keys later. These are the checksums of sheets from
// the first release, so if one changes, mend the code and not the number. Any change to the order
// in which the search draws random numbers is enough to do that. test/run.sh has 53 more.
test checksum {
  7, 1               => 0x43c3abb9
  7, 2               => 0x2fbf1246
  7, 3               => 0xab71886e
  7, 4               => 0x2ca53c74
  7, 5               => 0x934cb0b0
  0, 1               => 0xc2b69ee9
  2027, 3            => 0x512252db
  u64.max_value(), 5 => 0xdaedc3ca
}

// Whether the page has the swatch's colors all around a labeled square, `reach` mm from its middle.
fn shows(view: View, label: Str, reach: F64, fabric: Swatch) -> Bool {
  center = view.labels.get(label) else return false
  ring(view, label, reach).all(spot => {
    // A spot is between whole micrometers, and on a border it may have the color of either side.
    (x, y) = (micrometers(spot.x - center.x), micrometers(spot.y - center.y))
    color = view.color_at(spot)
    [(-1, -1), (-1, 1), (1, -1), (1, 1)].any(((dx, dy)) => {
      fabric.dye_at(Point { x: x + dx, y: y + dy }).color() == color
    })
  })
}

fn micrometers(length: F64) -> Int { (1000.0 * length).round().to_int() else panic("it's finite") }

test "a millimeter on each side of an edge is drawn as the rules see it" {
  set_time_limit(120s)
  made = make_puzzle(15, each(1, 5))
  view = View(picture(made, 15, each(Letters.all)))
  for depth in [0.01, 0.25, 0.5, 0.75, 1.0] {
    for index, hole in made.holes {
      expect shows(view, "{index + 1}", 12.0 + depth, hole.missing())
    }

    for index, patch in made.patches {
      expect shows(view, letter(index), 12.0 - depth, patch.swatch)
    }
  }
}

test "a sheet fits on both A4 and US Letter at full size" {
  size = View(picture(make_puzzle(15, 1), 15)).size
  expect size.x <= 279.4 and size.y <= 210.0
}
