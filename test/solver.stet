// Solves a printed sheet by trying every patch in every hole, and compares the outcome with the
// key. It only looks at the two pages, and takes its numbers from README.md and not from the
// program.
import ./viewer { Spot, View }

pub data Fault { what: Text }

fn ensure(holds: Bool, otherwise: Str) {
  if not holds { fail Fault { what: otherwise } }
}

// Widths are in tenths of a millimeter.
data Grade { holes: Int, least: Int, limit: Int }

const grades = [
  Grade { holes: 2, least: 60, limit: 250 },
  Grade { holes: 3, least: 50, limit: 60 },
  Grade { holes: 3, least: 40, limit: 50 },
  Grade { holes: 4, least: 30, limit: 40 },
  Grade { holes: 5, least: 20, limit: 30 },
]

// How far from a square's middle the two sides of its edge are compared. They're so close together
// that the border of a slanting stripe or a dot doesn't pass between them.
const inside_edge = 12.0 - 1e-9
const outside_edge = 12.0 + 1e-9

const advice = ["", ", turn right", ", half turn", ", turn left"]

pub fn check_pages(sheet_text: Str, key_text: Str, level: Int) {
  grade = grades[level - 1]
  sheet = View(sheet_text)
  letters = "ABCDEFGHIJKLMNOP".char_list().map(c => "{c}").filter(name => sheet.labels.has(name))
  patch_rims = letters.map(name => rim(sheet, name, inside_edge))
  ensure(letters.size == 3 * grade.holes, "there are {letters.size} patches")
  ensure(not sheet.labels.has("{grade.holes + 1}"), "there are too many holes")
  check_ink(sheet, List.filled_by(grade.holes, index => "{index + 1}"), letters)

  for number in 1..=grade.holes {
    is_blank = rim(sheet, "{number}", inside_edge).all(color => color == 0xffffff)
    ensure(is_blank, "hole {number} isn't blank")
    answers = letters.filter(name => key_text.contains("{number} = {name}"))
    ensure(answers.size == 1, "the key gives hole {number} the answers {answers}")

    hole_rim = rim(sheet, "{number}", outside_edge)
    for index, name in letters {
      mismatches = List.filled_by(4, turn => mismatch(hole_rim, patch_rims[index], turn))
      outcome = "{name} leaves {mismatches} in hole {number}"
      if name == answers[0] {
        turn =
          advice.find_where(words => key_text.contains(">{name}</tspan> hole {number}{words}<"))
        ensure(turn is some(advised) and mismatches[advised] == 0, "the true patch {outcome}")
      } else {
        ensure(mismatches.all(width => width >= grade.least), "the wrong patch {outcome}")
      }
    }
  }

  printed = key_text.cut_text("smallest difference ").1?.cut(' ').0.to_float()
  ensure(
    printed is some(width) and F64(grade.least) <= 10.0 * width < F64(grade.limit),
    "the smallest difference isn't in the level's range",
  )
}

// A child compares the millimeter around each hole with the first millimeter of each patch, so no
// line or lettering may cover those. The lines to cut along are on the other side of each edge.
fn check_ink(sheet: View, numbers: [Text], letters: [Text]) {
  for name in numbers + letters {
    inward = if numbers.has(name) { -1.0 } else { 1.0 }
    for depth in [0.001, 0.5, 1.0] {
      is_covered = ring(sheet, name, 12.0 - inward * depth).any(spot => sheet.has_ink_at(spot))
      ensure(not is_covered, "there's ink {depth} mm into the fabric at {name}")
    }

    is_outlined = ring(sheet, name, 12.0 + inward * 0.1).all(spot => sheet.has_ink_at(spot))
    ensure(is_outlined, "{name} has no outline")
  }
}

// The spots around a labeled square, at every 0.2 mm of each side, clockwise from the top left. The
// sides are 24 mm long, and `reach` mm from the middle.
pub fn ring(view: View, label: Str, reach: F64) -> List<Spot> {
  center = view.labels.get(label) else panic("the page lacks a label")
  List.filled_by(4 * 120, i => {
    along = F64(i % 120) * 0.2 - 11.9003
    (x, y) = [(along, -reach), (reach, along), (-along, reach), (-reach, -along)][i / 120]
    Spot { x: center.x + x, y: center.y + y }
  })
}

pub fn rim(view: View, label: Str, reach: F64) -> List<Int> {
  ring(view, label, reach).map(spot => view.color_at(spot))
}

fn gray(color: Int) -> Int {
  (299 * (color >> 16) + 587 * ((color >> 8) & 255) + 114 * (color & 255)) / 1000
}

// The longest stretch of one side, in tenths of a millimeter, where a gray copy shows a mismatch.
fn mismatch(hole_rim: [Int], patch_rim: [Int], turn: Int) -> Int {
  var longest = 0, run = 0
  for i, color in hole_rim {
    if i % 120 == 0 { run = 0 }
    contrast = (gray(color) - gray(patch_rim[(i - 120 * turn).floor_mod(480)])).abs()
    run = if contrast >= 60 { run + 2 } else { 0 }
    longest = max(longest, run)
  }

  longest
}
