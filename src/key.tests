// The proofs stop at the puzzle. These tests look at the pages that are drawn from it.
import ./fabric { Fabric, Grain, Motif }
import ./maker { make_puzzle }
import ./sheet
import ./swatch { Swatch }
import ./viewer { Spot, View }

test "a patch is drawn in the colors that the rules see" {
  fabric = Fabric { motif: each(Motif.all), colorway: :plum, grain: each(Grain.all), thread: 650 }
  for turn in 0..4 {
    for is_mirrored in [false, true] {
      patch = Swatch { fabric, center: at(-37, 52), is_mirrored, turn }
      view = View(svg.document("", [draw.loose_patch(0, patch)]))
      for y in -11_993..12_000 by 1990 {
        for x in -11_996..12_000 by 1990 {
          spot = Spot { x: F64(x) / 1000.0, y: F64(y) / 1000.0 }
          expect view.color_at(spot) == patch.dye_at(Point { x, y }).color()
        }
      }
    }
  }
}

// The colors around a labeled square, at every 0.2 mm of each side, clockwise from the top left.
// The sides are 24 mm long, and `reach` mm from the middle.
fn rim(view: View, label: Str, reach: F64) -> List<Int> {
  center = view.labels.get(label) else panic("the page lacks a label")
  List.filled_by(4 * 120, i => {
    along = F64(i % 120) * 0.2 - 11.9003
    (x, y) = [(along, -reach), (reach, along), (-along, reach), (-reach, -along)][i / 120]
    view.color_at(Spot { x: center.x + x, y: center.y + y })
  })
}

fn gray(color: Int) -> Int {
  (299 * (color >> 16) + 587 * ((color >> 8) & 255) + 114 * (color & 255)) / 1000
}

// The longest stretch of one side, in tenths of a millimeter, where a gray copy shows a mismatch.
fn mismatch(hole_rim: [Int], patch_rim: [Int], turn: Int) -> Int {
  var longest = 0, run = 0
  for i, color in hole_rim {
    if i % 120 == 0 { run = 0 }
    contrast = (gray(color) - gray(patch_rim[(i - 120 * turn).floor_mod(480)])).abs()
    run = if contrast >= 60 { run + 2 } else { 0 }
    longest = max(longest, run)
  }

  longest
}

test "trying every patch of a printed sheet every way round finds the key's answers, and no others" {
  set_time_limit(120s)
  (seed, level) = (u64(each(11, 12)), each(1..=5))
  made = make_puzzle(seed, level)
  (sheet_view, key_text) = (View(sheet.picture(made, seed)), picture(made, seed))
  letters = "A B C D E F G H I J K L M N O".words().filter(name => sheet_view.labels.has(name))
  patch_rims = letters.map(name => rim(sheet_view, name, 11.999))
  (least, limit) = [(60, 250), (50, 60), (40, 50), (30, 40), (20, 30)][level - 1]
  expect letters.size == made.patches.size

  for number in 1..=made.holes.size {
    expect rim(sheet_view, "{number}", 11.999).all(color => color == 0xffffff)
    hole_rim = rim(sheet_view, "{number}", 12.001)
    expect letters.count(name => key_text.contains("{number} = {name}")) == 1
    for index, name in letters {
      mismatches = List.filled_by(4, turn => mismatch(hole_rim, patch_rims[index], turn))
      if key_text.contains("{number} = {name}") {
        advice = ["", ", turn right", ", half turn", ", turn left"]
        turn =
          advice.find_where(words => key_text.contains(">{name}</tspan> hole {number}{words}<"))

        // One sample may straddle the border of a slanting stripe or a dot.
        expect turn is some(advised) and mismatches[advised] <= 2
      } else {
        expect mismatches.all(width => width >= least)
      }
    }
  }

  printed = key_text.cut_text("smallest difference ").1?.cut(' ').0.to_float()
  expect printed is some(width) and F64(least) <= 10.0 * width < F64(limit)
}

test "the key's bear is the sheet's, with each hole in one fabric and mended" {
  set_time_limit(120s)
  made = make_puzzle(13, each(1, 5))
  (sheet_view, key_view) = (View(sheet.picture(made, 13)), View(picture(made, 13)))
  uncut = View(svg.document("", [svg.moved(at(91, 91), [draw.whole_bear(made.bear)])]))
  centers = made.holes.map(hole => Spot {
    x: 91.0 + F64(hole.center.x) / 1000.0,
    y: 91.0 + F64(hole.center.y) / 1000.0,
  })

  for y in 0..70 {
    for x in 0..58 {
      spot = Spot { x: 3.0 * F64(x) + 0.1234, y: 3.0 * F64(y) + 0.4321 }
      color = uncut.color_at(spot)
      is_in_hole =
        centers.any(center => (spot.x - center.x).abs() < 12.0 and (spot.y - center.y).abs() < 12.0)
      is_on_tag = centers.any(center => (spot.x - center.x).hypot(spot.y - center.y) < 3.5)
      expect sheet_view.color_at(spot) == if is_in_hole { 0xffffff } else { color }
      expect key_view.color_at(spot) == if is_on_tag { 0xffffff } else { color }
    }
  }

  for index, hole in made.holes {
    dyes = [hole.fabric.colorway.light, hole.fabric.colorway.medium, hole.fabric.colorway.dark]
    expect rim(sheet_view, "{index + 1}", 14.4).all(color => dyes.has(color))
  }
}

test "a red bar lies where its patch disagrees, when that's turned to fit best" {
  set_time_limit(120s)
  made = make_puzzle(14, 5)
  (sheet_view, key_view) = (View(sheet.picture(made, 14)), View(picture(made, 14)))
  for index, patch in made.patches {
    if patch.flaw is none { continue }
    missing = made.holes[patch.hole].missing()
    widths =
      List.filled_by(4, turn => widest_break(missing, patch.swatch.turned(turn))?.width() else 0)
    best_turn = widths.find_min_by(width => width) else panic("there are four turns")
    hole_rim = rim(sheet_view, "{patch.hole + 1}", 12.001)
    patch_rim = rim(key_view, letter(index), 11.999)

    // The bar overhangs each end of the break by half a millimeter.
    bar_start = rim(key_view, letter(index), 13.0).find(0xe01b24) else panic("there's no bar")
    for i in bar_start + 3..bar_start + 10 {
      expect patch_rim[i] != hole_rim[(i + 120 * best_turn) % 480]
    }
  }
}
