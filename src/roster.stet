// Reads a class's list, which has a child on each line, in seating order.
import unicode
import ./level { Level, hardest }

const max_children = 40
const max_name_chars = 30
const byte_order_mark = "\u{feff}"

// How a child's level comes from the week's.
pub type Adjustment = fixed(Level) | moved(Steps)
pub type Steps = Int where -hardest < it < hardest

pub data Child { name: Text, adjustment: Adjustment }

pub fn Child.level_in(self, weeks_level: Level) -> Level {
  claim match @adjustment {
    :fixed(level) => result == level
    :moved(steps) => result == max(1, min(weeks_level + steps, 5))
  }

  match @adjustment {
    :fixed(level) => level
    :moved(steps) => (weeks_level + steps).clamp(1, hardest)
  }
}

pub table Reason | words: LogLine {
  not_utf8       | "it isn't UTF-8 text"
  no_comma       | "a level needs a comma before it"
  no_name        | "there's no name before the comma"
  long_name      | "the name has more than 30 characters"
  control_char   | "the name has a control character, such as a tab"
  bad_level      | "after the comma there can only be 1 to 5, +1 to +4 or -1 to -4"
  repeated_name  | "that name is already in the list"
  too_many       | "the list has more than 40 children"
  no_children    | "the list has no children"
}

pub data Refusal { line: Int, reason: Reason }

Refusal is Shown {
  fn text(self) -> LogLine { "line {@line}: {@reason.words}" }
}

pub fn parse(list: [u8]) -> List<Child> {
  claim if succeeds { 1 <= result.size <= 40 }
  claim if succeeds { can_be_told_apart(result) }

  var children = List<Child>()
  for index, line in (list.strip_prefix(byte_order_mark) else list).lines() {
    add_line(edit children, line) catch reason { fail Refusal { line: index + 1, reason } }
  }

  if children.is_empty() { fail Refusal { line: 1, reason: :no_children } }
  children
}

// A teacher has to see from the name on a sheet whose it is.
spec fn can_be_told_apart(children: [Child]) -> Bool {
  every i in 0..children.size {
    seen(children[i].name).any(c => unicode.category(c) is not :space_separator)
      and every j in 0..i { seen(children[j].name) != seen(children[i].name) }
  }
}

spec fn seen(name: Str) -> [Char] {
  name.char_list().filter(c => unicode.category(c) is not :format)
}

// A line is refused for the first fault that's found, so the order of the checks chooses the
// message. What's wrong with the line itself comes before how it clashes with the class.
fn add_line(edit children: List<Child>, bytes: [u8]) {
  claim if can_be_told_apart(old children) { can_be_told_apart(children) }

  line = bytes.utf8() else fail Reason.not_utf8

  // Any white space is blank here, though a name or a level can't have a tab beside it.
  if shows_only(line, c => c.is_space()) { return }

  child = read_child(line)
  if children.any(other => look_alike(other.name, child.name)) { fail Reason.repeated_name }
  if children.size >= max_children { fail Reason.too_many }
  children.push(child)
}

fn read_child(line: Str) -> Child {
  // A missing comma comes first, since it can be why the name is too long or has a tab.
  (before, after) = line.cut(',')
  if after is none and ends_in_level(line) { fail Reason.no_comma }

  name = without_spaces(before)
  check_name(name)

  spelling = without_spaces(after else "")
  if spelling.is_empty() { return Child { name, adjustment: :moved(0) } }
  adjustment = adjustment_for(spelling) else fail Reason.bad_level
  Child { name, adjustment }
}

fn check_name(name: Str) {
  if shows_only(name, is_space_separator) { fail Reason.no_name }
  if name.char_count() > max_name_chars { fail Reason.long_name }
  if name.chars.any(c => unicode.category(c) is :control) { fail Reason.control_char }
}

// An accent may be typed with its letter or after it, and the two look the same.
fn look_alike(a: Str, b: Str) -> Bool { unicode.nfc(visible(a)) == unicode.nfc(visible(b)) }

fn adjustment_for(spelling: [u8]) -> Adjustment? {
  match spelling {
    [digit] if digit is '1'..='5' => :fixed(Int(digit) - '0')
    ['+', digit] if digit is '1'..='4' => :moved(Int(digit) - '0')
    ['-', digit] if digit is '1'..='4' => :moved('0' - Int(digit))
    else => none
  }
}

// A number without a sign only counts after a semicolon, since "Child 2" is a name.
fn ends_in_level(line: Str) -> Bool {
  shown = visible(line)
  if adjustment_for(shown.bytes.last_items(2)) is some(:moved(_)) { return true }

  (_, some(ending)) = shown.cut_last(';') else return false
  adjustment_for(without_spaces(ending)) is some(:fixed(_))
}

fn shows_only(part: Str, is_blank: pure fn(Char) -> Bool) -> Bool {
  without_formats(part).all(is_blank)
}

// This is only for judging a line. A name keeps its format characters, as some scripts need them.
fn visible(part: Str) -> Text { without_spaces(Text.from_chars(without_formats(part))) }

// Format characters, such as a zero-width space, show nothing of their own.
fn without_formats(part: Str) -> List<Char> {
  part.char_list().filter(c => unicode.category(c) is not :format)
}

fn without_spaces(part: Str) -> Str { unicode.trim_where(part, is_space_separator) }

// A space of any width, but not a tab or a line's end.
fn is_space_separator(c: Char) -> Bool { unicode.category(c) is :space_separator }
