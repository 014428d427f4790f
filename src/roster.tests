fn names_in(list: Str) -> List<Text> { parse(list).map(child => child.name) }

fn numbered(count: Int) -> Text { List.filled_by(count, i => "Child {i + 1}\n").join("") }

test "what follows a name fixes its level or moves it, stopping at 1 and 5" {
  (line, levels) = each(
    ("Ana", "12345"),
    ("Ana,", "12345"),
    ("Ana,  ", "12345"),
    ("Ana,1", "11111"),
    ("Ana, 2", "22222"),
    ("Ana, 3", "33333"),
    ("Ana, 4", "44444"),
    ("Ana, 5", "55555"),
    ("Ana, +1", "23455"),
    ("Ana, +2", "34555"),
    ("Ana, +3", "45555"),
    ("Ana, +4", "55555"),
    ("Ana, -1", "11234"),
    ("Ana, -2", "11123"),
    ("Ana, -3", "11112"),
    ("Ana, -4", "11111"),
  )
  [child] = parse(line) else panic("that's one child")
  expect child.name == "Ana"
  expect List.filled_by(5, i => "{child.level_in(i + 1)}").join("") == levels
}

test "nothing else may follow a name" {
  part = each("0", "6", "+0", "-0", "+5", "-5", "01", "+01", "+ 1", "+", "1.0", "2,", "2, 3", "\t2")
  expect parse("Ana\nBen, {part}") fails Refusal { line: 2, reason: :bad_level }
}

type Digit = Int where 0 <= it <= 9

table Space   | typed: Str {
  nothing     | ""
  plain       | " "
  several     | "   "
  no_break    | "\u{a0}"
  ideographic | "\u{3000}"
}

test "a level is never taken for part of a name, and no other number is refused" (
  gaps: [Space; 3],
  digit: Digit,
) {
  [before, between, after] = gaps.map(gap => gap.typed) else panic("there are three")
  for start in ["Ben", "Child 2", "Jo-Ann;", "美", ""] {
    for (ending, is_level) in [
      ("+{digit}", 1 <= digit <= 4),
      ("-{digit}", 1 <= digit <= 4),
      (";{between}{digit}", 1 <= digit <= 5),
      ("+ {digit}", false),
      ("-1{digit}", false),
      (";1{between}{digit}", false),
      ("-{digit}b", false),
      ("no.{between}{digit}", false),
    ] {
      line = "{start}{before}{ending}{after}"
      expected = [Child { name: unicode.trim(line), adjustment: :moved(0) }]
      expect parse("{line},") == expected
      if is_level {
        expect parse("Ana\n{line}\r\nCleo") fails Refusal { line: 2, reason: :no_comma }
      } else {
        expect parse(line) == expected
      }
    }
  }
}

test "a missing comma is reported before what it does to the name" {
  expect parse(each("{"W".repeat(30)} +1", "Ben\t+1", "Table-1,\nTable-1")) fails Refusal {
    reason: :no_comma,
    ..,
  }
}

test "a line with two faults is refused for the one that's checked first" {
  (line, reason) = each<(Text, Reason)>(
    ("{"\u{200b}".repeat(31)}, 1", Reason.no_name),
    ("{"W".repeat(30)}\t, 1", Reason.long_name),
    ("A\tna, 6", Reason.control_char),
    ("Child 1, 6", Reason.bad_level),
    ("Child 1", Reason.repeated_name),
  )
  expect parse(numbered(40) + line) fails Refusal { line: 41, reason }
}

test "a tab is blank on a line by itself, but not before a comma" {
  expect names_in("Ana\n\t") == ["Ana"]
  expect parse("Ana\n\t, 2") fails Refusal { line: 2, reason: :control_char }
}

test "blank lines, spaces, Windows line ends and a byte order mark are ignored" {
  expect parse("\u{feff} Ana \r\n\r\n \t \n\u{a0}Ben\u{3000}, +1 \r\nCleo,2\r\n\n")
    == parse("Ana\nBen,+1\nCleo,2")
}

test "a name is kept as it was typed" {
  name = each("Mary  Jo", "Zoë <b> & O'Neil", "Zoe\u{308}", "7", "علی\u{200c}رضا", "é".repeat(30))
  expect names_in("{name}, 1") == [name]
}

test "a bad name is refused" {
  (name, reason) = each(
    (" , 2", Reason.no_name),
    (",", Reason.no_name),
    ("W".repeat(31), Reason.long_name),
    ("A\tna", Reason.control_char),
    ("Ana\t", Reason.control_char),
    ("Ana\rBen", Reason.control_char),
    ("Ana\r, 2", Reason.control_char),
    ("A\u{0}", Reason.control_char),
    ("A\u{7f}", Reason.control_char),
    ("A\u{85}", Reason.control_char),
    (" Zoë , 2", Reason.repeated_name),
    ("Zoe\u{308}", Reason.repeated_name),
  )
  expect parse("Zoë\n\n{name}\nCleo, 6\n") fails Refusal { line: 3, reason }
}

// Each of Unicode's format characters.
fn format_chars() -> List<Text> {
  ranges = unicode.category_ranges("Cf") else panic("that's a category")
  var found = List<Text>()
  for range in ranges.chunks(2) {
    for code in range[0]..=range[1] { found.push("{Char.of(u32(code)) else panic("it's one")}") }
  }

  found
}

test "a format character never changes whether a line is blank, refused or a child" {
  (line, reason) = each<(Text, Reason?)>(
    ("", none),
    (" \t\u{a0}", none),
    (" \u{3000}, 2", Reason.no_name),
    (" Zoë , 2", Reason.repeated_name),
    ("Zoe\u{308} ", Reason.repeated_name),
    ("Ben +1 ", Reason.no_comma),
    ("Ben; 2 ", Reason.no_comma),
  )
  places = unicode.char_indices(line.cut(',').0 + ",").map(((at, _)) => at)
  for unseen in format_chars() {
    for at in places {
      list = "Zoë\n{line[..at]}{unseen}{line[at..]}"
      match reason {
        some(expected) => expect parse(list) fails Refusal { line: 2, reason: expected }
        none => expect names_in(list) == ["Zoë"]
      }
    }
  }
}

test "a name's format characters are kept and counted, and a level can't have any" {
  for unseen in format_chars() {
    for name in ["{unseen} Jo", "J{unseen}o {unseen}", "W".repeat(29) + unseen] {
      expect names_in("Ana\n {name} , 1") == ["Ana", name]
    }

    expect parse("W".repeat(30) + unseen) fails Refusal { line: 1, reason: :long_name }
    expect parse("Ben, 2{unseen}") fails Refusal { line: 1, reason: :bad_level }
    expect names_in("Ana\n{unseen.repeat(31)}") == ["Ana"]
    expect parse("{unseen} Jo {unseen}\nJo") fails Refusal { line: 2, reason: :repeated_name }
  }
}

test "names that differ in case or accents aren't the same" {
  expect names_in("Zoe\nzoe\nZoë").size == 3
}

test "a line that isn't UTF-8 is refused in its turn" {
  latin1: List<u8> = ['Z', 'o', 0xeb]
  expect parse(concat(["Ana\n\n", latin1])) fails Refusal { line: 3, reason: :not_utf8 }
  expect parse(concat(["Ana, 6\n", latin1])) fails Refusal { line: 1, reason: :bad_level }
}

test "a list has 1 to 40 children" {
  expect parse(numbered(40) + "\n\n").size == 40
  expect parse("\n" + numbered(42)) fails Refusal { line: 42, reason: :too_many }
  expect parse(each("", "\u{feff}", " \r\n\n")) fails Refusal { line: 1, reason: :no_children }
}

test "any file is read, or refused at one of its lines" (list: List<u8>) {
  _ = parse(list) catch refusal {
    expect 1 <= refusal.line <= list.count(byte => byte == '\n') + 1
  }
}
