import ./roster
import ./seating { seat_class }
import /test/viewer { View, pages_of }

fn ana_and_ben() -> List<Seat> { seat_class(roster.parse("Ana\nBen"), 7_029_201, 1) }

test "the sheets come first, then the answers, and then any keys" {
  set_time_limit(120s)
  has_keys = each(false, true)
  var expected: List<(Str, Str)> = [
    ("Patch the Teddy Bear", "Ana"),
    ("Patch the Teddy Bear", "Ben"),
    ("Answers for Week 1", "Ben"),
  ]
  if has_keys {
    expected.extend([("The Mended Bear", "Ana"), ("The Mended Bear", "Ben")])
  }

  pages = pages_of(document(ana_and_ben(), 1, has_keys))
  expect pages.size == expected.size
  for index, (title, name) in expected {
    view = View(pages[index])
    expect view.says(title) and view.says(name)
  }
}

test "the page of answers has a row for each child" {
  view = View(answer_page(ana_and_ben(), 1).into_text())
  rows = view.captions
    .chunks_by(caption => caption.origin)
    .map(cells => cells.map(cell => cell.words).join(" | "))
  expect rows == [
    "Answers for Week 1",
    "Name | Level | Seed | Letters",
    "Ana | 1 | 7029201 | 1 = B, 2 = F",
    "Ben | 1 | 7029301 | 1 = E, 2 = C",
  ]
}

test "no two clips in a document share an id" {
  set_time_limit(120s)
  source = document(ana_and_ben(), 1, true)
  ids = source.split_text(" id=\"").map(part => "{part.cut('"').0}")
  expect ids.size > 4 and Set.of(ids).size == ids.size
}

test "a name can't add markup" {
  seats = seat_class(roster.parse("</text><script>&amp;"), 1, 1)
  source = document(seats, 1, true)
  expect source.count("&lt;/text&gt;&lt;script&gt;&amp;amp;") == 3
  expect not source.contains("<script")
}
