// The proofs stop at the puzzle. These tests look at the pages that are drawn from it.
import ./fabric { Fabric, Grain, Motif }
import ./level { Level }
import ./maker { flaw_of, make_puzzle }
import ./roster
import ./seating { seat_class }
import ./sheet { Letters }
import /test/solver { check_pages, named_turn, red, rim, signs, turned }
import /test/viewer { Spot, View }

// A puzzle's sheet and its key.
fn pages_for(seed: u64, level: Level, letters: Letters = :underneath) -> (Text, Text) {
  made = make_puzzle(seed, level)
  (sheet.picture(made, seed, letters), picture(made, seed))
}

// Has the solver check a puzzle's two pages, and returns the key.
fn checked_key(seed: u64, level: Level, letters: Letters = :underneath) -> Text {
  (sheet_page, key_page) = pages_for(seed, level, letters)
  check_pages(sheet_page, key_page, seed, level, has_tags: letters is :tagged)
  key_page
}

test "a patch is drawn in the colors that the rules see" {
  fabric = Fabric { motif: each(Motif.all), colorway: :plum, grain: each(Grain.all), thread: 650 }
  for turn in 0..4 {
    for is_mirrored in [false, true] {
      patch = Swatch { fabric, center: at(-37, 52), is_mirrored, turn }
      view = View(svg.standalone("", [draw.loose_patch(:standalone, 0, patch)]))
      for y in -11_993..12_000 by 1990 {
        for x in -11_996..12_000 by 1990 {
          spot = Spot { x: F64(x) / 1000.0, y: F64(y) / 1000.0 }
          expect view.color_at(spot) == patch.dye_at(Point { x, y }).color()
        }
      }
    }
  }
}

// test/many_sheets.stet does this for many more seeds.
test "trying every patch of a printed sheet every way round finds the key's answers, and no others" {
  set_time_limit(120s)
  _ = checked_key(each(11, 12), each(1..=5))
}

test "a sheet with tags has the same answers, and every wrong patch still shows its break" {
  set_time_limit(120s)
  _ = checked_key(11, each(1..=5), :tagged)
}

// In the first two, a pair of borders crosses a hole's edge 0.2 mm apart. In the third, one lay
// exactly on a sample.
test "slanting borders don't mislead the solver" {
  set_time_limit(120s)
  (seed, level) = each((u64(271), 1), (u64(255), 4), (u64(5_074_616), 2))
  _ = checked_key(seed, level)
}

test "the key's bear is the sheet's, with each hole in one fabric and mended" {
  set_time_limit(120s)
  made = make_puzzle(13, each(1, 5))
  (sheet_view, key_view) = (View(sheet.picture(made, 13)), View(picture(made, 13)))
  uncut =
    View(svg.standalone("", [svg.moved(at(91, 91), [draw.whole_bear(:standalone, made.bear)])]))
  centers = made.holes.map(hole => Spot {
    x: 91.0 + F64(hole.center.x) / 1000.0,
    y: 91.0 + F64(hole.center.y) / 1000.0,
  })

  for y in 0..70 {
    for x in 0..58 {
      spot = Spot { x: 3.0 * F64(x) + 0.1234, y: 3.0 * F64(y) + 0.4321 }
      color = uncut.color_at(spot)
      is_in_hole =
        centers.any(center => (spot.x - center.x).abs() < 12.0 and (spot.y - center.y).abs() < 12.0)
      is_on_badge = centers.any(center => (spot.x - center.x).hypot(spot.y - center.y) < 3.5)
      expect sheet_view.color_at(spot) == if is_in_hole { 0xffffff } else { color }
      expect key_view.color_at(spot) == if is_on_badge { 0xffffff } else { color }
    }
  }

  for index, hole in made.holes {
    dyes = [hole.fabric.colorway.light, hole.fabric.colorway.medium, hole.fabric.colorway.dark]
    expect rim(sheet_view, "{index + 1}", 14.4).all(color => dyes.has(color))
  }
}

// In the second, a stripe ends exactly on patch B's edge.
test "a red bar lies where its patch disagrees, when that's turned to fit best" {
  set_time_limit(120s)
  _ = checked_key(each(14, 3_849_049), 5)
}

test "a stripe that ends on a patch's edge doesn't hide its best turn" {
  set_time_limit(120s)
  expect named_turn(View(picture(make_puzzle(3_849_049, 5), 3_849_049)), "B") == 2
}

// At any other turn, each of these gets over 8 mm more of the edge wrong.
test "a wrong patch's turn goes by the whole of its first millimeter" {
  set_time_limit(120s)
  (seed, level, patch, turn) =
    each((910_060, 5, "J", 3), (910_504, 2, "H", 0), (910_228, 2, "A", 2))
  expect named_turn(View(checked_key(u64(seed), level)), patch) == turn
}

// Turned left, A disagrees with 12 mm of hole 2's edge, and any other way with over twice that.
// F gets 48 mm of it wrong as printed. A half turn looks about as good, with 52 mm, but has its
// break on a side that matches as printed.
test "a patch disagrees at its red bar, once it's turned the obvious way, as the key says" {
  set_time_limit(120s)
  (seed, level, patch, turn, wrong_spots, answers) =
    each((29, 4, "A", 3, 7, "1 = J, 2 = K, 3 = F, 4 = I"), (25, 1, "F", 0, 27, "1 = E, 2 = C"))
  (sheet_page, key_page) = pages_for(u64(seed), level)
  key_view = View(key_page)
  expect named_turn(key_view, patch) == turn and key_view.says(answers)

  // The bar is on the patch as it's printed, so this turns the hole the other way.
  hole_rim = turned(rim(View(sheet_page), "2", 12.001), undo(turn))
  patch_rim = rim(key_view, patch, 11.999)

  // The bar overhangs each end of the break by half a millimeter, which is up to three spots.
  bar_start = rim(key_view, patch, 13.0).find(red) else panic("there's no bar")
  break_start = bar_start + 3
  for i in break_start..break_start + wrong_spots { expect patch_rim[i] != hole_rim[i] }
}

test "a wrong patch's turn is named on the fullest level too" {
  set_time_limit(120s)
  expect named_turn(View(picture(make_puzzle(6, 5), 6)), "D") == 2
}

test "the key says what was done to each wrong patch" {
  set_time_limit(120s)
  made = make_puzzle(14, 3)
  view = View(picture(made, 14))
  var seen = Set<Text>()
  for index, patch in made.patches {
    flaw = flaw_of(patch.swatch, made.holes[patch.hole]) else continue

    // The words are written out here, so that a slip in `flaw_words` is caught.
    remark = match flaw {
      :rewoven => "other repeat"
      :shifted => "shifted"
      :mirrored => "mirrored"
    }

    (sign, _) = signs[named_turn(view, letter(index))]
    expect view.labels.get(letter(index)) is some(center)
      and view.captions_at(center) == ["{letter(index)} {remark}{sign}"]
    seen.add(remark)
  }

  expect seen.size == 3
}

test "a child's key solves the child's sheet, and both have the name and the week" {
  set_time_limit(120s)
  (name, level) = each(("Ana", 1), ("W".repeat(30), 5))
  seat = seat_class(roster.parse(name), 1206, level)[0]
  (sheet_page, key_page) = (sheet.named(seat, 6, 1).into_text(), named(seat, 6, 2).into_text())
  check_pages(sheet_page, key_page, 1206, level)
  for view in [View(sheet_page), View(key_page)] {
    for words in [name, "Week 6"] {
      expect view.captions.count(caption => caption.words == words) == 1
    }
  }
}
