// Solves a printed sheet by trying every patch in every hole, and compares the outcome with the
// key. It only looks at the two pages, and takes its numbers from README.md and not from the
// program.
import ./viewer { Spot, View }

pub data Fault { what: Text }

fn ensure(holds: Bool, otherwise: Str) {
  if not holds { fail Fault { what: otherwise } }
}

// Widths are in tenths of a millimeter.
data Grade { holes: Int, least: Int, limit: Int }

const grades = [
  Grade { holes: 2, least: 60, limit: 250 },
  Grade { holes: 3, least: 50, limit: 60 },
  Grade { holes: 3, least: 40, limit: 50 },
  Grade { holes: 4, least: 30, limit: 40 },
  Grade { holes: 5, least: 20, limit: 30 },
]

// How far from a square's middle the two sides of its edge are compared. They're so close together
// that the border of a slanting stripe or a dot doesn't pass between them.
const inside_edge = 12.0 - 1e-9
const outside_edge = 12.0 + 1e-9

// A ring around a square has a spot at every 0.2 mm of each side.
const spots_per_side = 120

const white = 0xffffff
pub const red = 0xe01b24
const advice = ["", ", turn right", ", half turn", ", turn left"]

// The sign for each turn of a wrong patch, and the words that have to explain it on the key.
pub const signs = [("", ""), (" ↱", " right"), (" ↻½", " half turn"), (" ↰", " left")]
const flaws = ["shifted", "mirrored", "other repeat"]

// The patch that mends a hole, and each quarter turn that makes it fit.
data Solution { hole: Text, patch: Text, turns: List<Int> }

pub fn check_pages(sheet_text: Str, key_text: Str, seed: u64, level: Int, has_tags: Bool = false) {
  grade = grades[level - 1]
  (sheet, key) = (View(sheet_text), View(key_text))
  numbers = List.filled_by(grade.holes, index => "{index + 1}")
  letters = "ABCDEFGHIJKLMNO".char_list()[..3 * grade.holes].map(letter => "{letter}")
  labels = sheet.labels.keys().filter(label => label != "Patch the Teddy Bear")
  ensure(labels == numbers + letters, "the holes and patches are {labels}")
  check_ink(sheet, numbers, letters)

  patch_rims = letters.map(name => rim(sheet, name, inside_edge))
  var solutions = List<Solution>()
  for hole in numbers {
    solutions.push(solve(sheet, hole, letters, patch_rims, grade.least))
  }

  answers = solutions.map(found => "{found.hole} = {found.patch}").join(", ")
  ensure(key.says(answers), "the key doesn't say {answers}")
  for found in solutions { check_mend(sheet, key, found, has_tags) }
  mends = numbers.map(hole => first_millimeter(key, center_of(sheet, hole)))
  for name in letters {
    is_true = solutions.any(found => found.patch == name)
    check_offer(sheet, key, name, is_true, has_tags)
    if not is_true { check_bar(key, name, mends) }
  }

  check_footers(sheet, key, seed, level)
}

// One patch has to match all around the hole, and the others have to miss by `least` at every turn.
fn solve(sheet: View, hole: Str, letters: [Text], patch_rims: [List<Int>], least: Int) -> Solution {
  ensure(rim(sheet, hole, inside_edge).all(color => color == white), "hole {hole} isn't blank")

  hole_rim = rim(sheet, hole, outside_edge)
  var found = List<Solution>()
  for index, patch in letters {
    laid = List.filled_by(4, turn => turned(patch_rims[index], turn))
    turns = [0, 1, 2, 3].filter(turn => laid[turn] == hole_rim)
    if not turns.is_empty() {
      found.push(Solution { hole, patch, turns })
    } else {
      mismatches = laid.map(patch_rim => mismatch(hole_rim, patch_rim))
      ensure(mismatches.all(width => width >= least), "{patch} leaves {mismatches} in hole {hole}")
    }
  }

  ensure(found.size == 1, "{found.size} patches fit hole {hole}")
  found[0]
}

// The key has to name the patch that fits on the hole's badge, say how to turn it, and sew it in.
fn check_mend(sheet: View, key: View, found: Solution, has_tags: Bool) {
  Solution { hole, patch, turns } = found
  center = center_of(sheet, hole)
  ensure(key.captions_at(center) == [patch], "hole {hole}'s badge isn't {patch}")

  remarks = key.captions_at(center_of(sheet, patch))
  advised = turns.first_where(turn => remarks == ["{patch} hole {hole}{advice[turn]}"])
  turn = advised else fail Fault { what: "the key says {remarks}, but the turn is one of {turns}" }

  // Neither coordinate of a sample may be a whole micrometer, nor their sum or difference, or it
  // could lie exactly on a stripe's border, where rounding picks the color. The inner ring
  // would cross a patch's tag, so it then passes just inside that.
  for reach in [inside_edge, if has_tags { 4.4001 } else { 6.0001 }] {
    sewn = ring(sheet, hole, reach).map(spot => key.color_at(spot))
    ensure(sewn == turned(rim(sheet, patch, reach), turn), "hole {hole} isn't mended with {patch}")
  }
}

// The key shows the sheet's patch, with a frame if it's true and a red bar if it isn't. The sheet
// has neither, and no remark, which would give the answer away.
fn check_offer(sheet: View, key: View, patch: Str, is_true: Bool, has_tags: Bool) {
  center = center_of(sheet, patch)
  is_same = center_of(key, patch) == center
    and rim(key, patch, inside_edge) == rim(sheet, patch, inside_edge)
  ensure(is_same, "the key's {patch} isn't the sheet's")

  around = ring(sheet, patch, 13.0)
  ensure(around.all(spot => key.has_ink_at(spot)) == is_true, "the frame at {patch} is wrong")
  ensure(around.any(spot => key.color_at(spot) == red) != is_true, "the bar at {patch} is wrong")

  is_unmarked = sheet.captions_at(center) == List.filled(if has_tags { 2 } else { 1 }, "{patch}")
    and around.all(spot => sheet.color_at(spot) == white and not sheet.has_ink_at(spot))
  ensure(is_unmarked, "the sheet marks {patch}")
}

// A teacher turns a wrong patch as the key says, and compares it with the mend of its own color. It
// has to be wrong all along its red bar, and no other turn may look better.
fn check_bar(key: View, patch: Str, mends: [Band]) {
  band = first_millimeter(key, center_of(key, patch))
  mend = mends.first_where(other => other.middle_rim.any(color => band.middle_rim.has(color)))
    else fail Fault { what: "{patch} has no hole's color" }

  // The bar overhangs each end of the break by half a millimeter, which is up to three spots.
  colors = rim(key, patch, 13.0)
  marked = List.filled_by(colors.size, i => i).filter(i => colors[i] == red)
  ensure(marked.size >= 12, "the bar at {patch} is too short")
  bar = marked[3..marked.size - 3]

  turn = named_turn(key, patch)
  ensure(
    bar.all(i => band.middle_rim[i] != mend.middle_rim[(i + spots_per_side * turn) % colors.size]),
    "{patch} fits at its bar after the {turn} quarter turns that the key gives it",
  )

  // Turns within 5 mm of each other count as a tie.
  misfits = List.filled_by(4, other => misfit(mend, band, other))
  ensure(
    misfits.all(other => misfits[turn] <= other + 50),
    "the key gives {patch} {turn} quarter turns, but the turns miss by {misfits}",
  )
}

// How the key says to turn a wrong patch. Its remark has to name a flaw too.
pub fn named_turn(key: View, patch: Str) -> Int {
  remarks = key.captions_at(center_of(key, patch))
  turn = signs.find_where(((sign, _)) => flaws.any(flaw => remarks == ["{patch} {flaw}{sign}"]))
    else fail Fault { what: "the key says {remarks}" }
  (sign, meaning) = signs[turn]
  is_explained = key.captions.any(caption => caption.words.contains("{sign}{meaning}"))
  ensure(is_explained, "the key doesn't explain{sign}")
  turn
}

// A square's first millimeter: 600 colors from each side, and the rim that's halfway in.
type Band { colors: List<Int>, middle_rim: List<Int> }

// No two of a side's spots are equally far along it or equally deep, so that a stripe counts for
// its true width wherever it ends. A stride of 371 in 600, the golden section, spreads them evenly.
fn first_millimeter(view: View, center: Spot) -> Band {
  colors = List.filled_by(4 * 600, i => {
    along = F64(i % 600) * 0.04 - 11.9803
    depth = (F64(i * 371 % 600) + 0.5) / 600.0
    view.color_at(on_side(center, i / 600, along, 12.0 - depth))
  })

  Band { colors, middle_rim: ring_around(center, 11.5001).map(spot => view.color_at(spot)) }
}

// How much of the edge a turned patch gets wrong, in tenths of a millimeter, averaged over the
// first millimeter's depth.
fn misfit(mend: Band, patch: Band, turn: Int) -> Int {
  var wrong = 0
  for i, color in turned(patch.colors, turn) {
    if color != mend.colors[i] { wrong += 1 }
  }

  wrong * 240 / 600
}

// A teacher makes the key from the seed and the level that the sheet shows.
fn check_footers(sheet: View, key: View, seed: u64, level: Int) {
  grade = grades[level - 1]
  start = "Level {level} of 5 · smallest difference "
  footer = sheet.captions.first_where(caption => caption.words.starts_with(start))
    else fail Fault { what: "the sheet doesn't show its level" }
  ensure(key.captions.has(footer), "the key's footer isn't the sheet's")

  printed = footer.words.trim_prefix(start).strip_suffix(" mm · seed {seed}")?.to_float()
  ensure(
    printed is some(width) and F64(grade.least) <= 10.0 * width < F64(grade.limit),
    "the footer is wrong: {footer.words}",
  )
}

// A child compares the millimeter around each hole with the first millimeter of each patch, so no
// line or lettering may cover those. The lines to cut along are on the other side of each edge.
fn check_ink(sheet: View, numbers: [Text], letters: [Text]) {
  for name in numbers + letters {
    inward = if numbers.has(name) { -1.0 } else { 1.0 }
    for depth in [0.001, 0.5, 1.0] {
      is_covered = ring(sheet, name, 12.0 - inward * depth).any(spot => sheet.has_ink_at(spot))
      ensure(not is_covered, "there's ink {depth} mm into the fabric at {name}")
    }

    is_outlined = ring(sheet, name, 12.0 + inward * 0.1).all(spot => sheet.has_ink_at(spot))
    ensure(is_outlined, "{name} has no outline")
  }
}

// The spots around a labeled square, at every 0.2 mm of each side, clockwise from the top left. The
// sides are 24 mm long, and `reach` mm from the middle.
pub fn ring(view: View, label: Str, reach: F64) -> List<Spot> {
  ring_around(center_of(view, label), reach)
}

fn ring_around(center: Spot, reach: F64) -> List<Spot> {
  List.filled_by(4 * spots_per_side, i => {
    on_side(center, i / spots_per_side, F64(i % spots_per_side) * 0.2 - 11.9003, reach)
  })
}

fn on_side(center: Spot, side: Int, along: F64, reach: F64) -> Spot {
  (x, y) = [(along, -reach), (reach, along), (-along, reach), (-reach, -along)][side]
  Spot { x: center.x + x, y: center.y + y }
}

pub fn rim(view: View, label: Str, reach: F64) -> List<Int> {
  ring(view, label, reach).map(spot => view.color_at(spot))
}

fn center_of(view: View, label: Str) -> Spot {
  view.labels.get(label) else panic("the page lacks a label")
}

// The colors around a square, after a number of quarter turns clockwise.
pub fn turned(colors: [Int], turn: Int) -> List<Int> {
  List.filled_by(colors.size, i => colors[(i - colors.size / 4 * turn).floor_mod(colors.size)])
}

fn gray(color: Int) -> Int {
  (299 * (color >> 16) + 587 * ((color >> 8) & 255) + 114 * (color & 255)) / 1000
}

// The longest stretch of one side, in tenths of a millimeter, where a gray copy shows a mismatch.
fn mismatch(hole_rim: [Int], patch_rim: [Int]) -> Int {
  var longest = 0, run = 0
  for i, color in hole_rim {
    if i % spots_per_side == 0 { run = 0 }
    contrast = (gray(color) - gray(patch_rim[i])).abs()
    run = if contrast >= 60 { run + 2 } else { 0 }
    longest = max(longest, run)
  }

  longest
}
