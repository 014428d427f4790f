// Reads a class's list, which has a child on each line, in seating order.
import unicode
import ./level { Level, hardest }

const max_children = 40
const max_name_chars = 30
const byte_order_mark = "\u{feff}"

// How a child's level comes from the week's.
pub type Adjustment = fixed(Level) | moved(Steps)
pub type Steps = Int where -hardest < it < hardest

pub data Child { name: Text, adjustment: Adjustment }

pub fn Child.level_in(self, weeks_level: Level) -> Level {
  claim match @adjustment {
    :fixed(level) => result == level
    :moved(steps) => result == max(1, min(weeks_level + steps, 5))
  }

  match @adjustment {
    :fixed(level) => level
    :moved(steps) => (weeks_level + steps).clamp(1, hardest)
  }
}

pub table Reason | words: LogLine {
  not_utf8       | "it isn't UTF-8 text"
  no_comma       | "a level needs a comma before it"
  no_name        | "there's no name before the comma"
  long_name      | "the name has more than 30 characters"
  control_char   | "the name has a control character, such as a tab"
  bad_level      | "after the comma there can only be 1 to 5, +1 to +4 or -1 to -4"
  repeated_name  | "that name is already in the list"
  too_many       | "the list has more than 40 children"
  no_children    | "the list has no children"
}

pub data Refusal { line: Int, reason: Reason }

Refusal is Shown {
  fn text(self) -> LogLine { "line {@line}: {@reason.words}" }
}

pub fn parse(list: [u8]) -> List<Child> {
  claim if succeeds { 1 <= result.size <= 40 }
  claim if succeeds { can_be_told_apart(result) }

  var children = List<Child>()
  for index, line in (list.strip_prefix(byte_order_mark) else list).lines() {
    add_line(edit children, line) catch reason { fail Refusal { line: index + 1, reason } }
  }

  if children.is_empty() { fail Refusal { line: 1, reason: :no_children } }
  children
}

// A teacher has to see from the name on a sheet whose it is.
spec fn can_be_told_apart(children: [Child]) -> Bool {
  every i in 0..children.size {
    seen(children[i].name).any(c => unicode.category(c) is not :space_separator)
      and every j in 0..i { seen(children[j].name) != seen(children[i].name) }
  }
}

spec fn seen(name: Str) -> [Char] {
  name.char_list().filter(c => unicode.category(c) is not :format)
}

fn add_line(edit children: List<Child>, bytes: [u8]) {
  claim if can_be_told_apart(old children) { can_be_told_apart(children) }

  line = bytes.utf8() else fail Reason.not_utf8
  if unicode.trim(visible(line)).is_empty() { return }

  (before, after) = line.cut(',')
  if after is none and ends_in_level(line) { fail Reason.no_comma }

  name = without_spaces(before)
  if without_formats(name).all(is_space) { fail Reason.no_name }
  if name.char_count() > max_name_chars { fail Reason.long_name }
  if name.chars.any(c => unicode.category(c) is :control) { fail Reason.control_char }
  adjustment = adjustment_for(without_spaces(after else "")) else fail Reason.bad_level

  // An accent may be typed with its letter or after it, and the two look the same.
  if children.any(child => unicode.nfc(visible(child.name)) == unicode.nfc(visible(name))) {
    fail Reason.repeated_name
  }

  if children.size >= max_children { fail Reason.too_many }
  children.push(Child { name, adjustment })
}

// Leaves out format characters, such as a zero-width space, and then the spaces at either end. This
// is only for judging a line. A name keeps its format characters, since some scripts need them.
fn visible(part: Str) -> Text { without_spaces(Text.from_chars(without_formats(part))) }

fn without_formats(part: Str) -> List<Char> {
  part.char_list().filter(c => unicode.category(c) is not :format)
}

fn is_space(c: Char) -> Bool { unicode.category(c) is :space_separator }

fn without_spaces(part: Str) -> Str { unicode.trim_where(part, is_space) }

// A bare number doesn't count, since "Child 2" is a name.
fn ends_in_level(line: Str) -> Bool {
  trimmed = visible(line)
  if trimmed.bytes.last_items(2) is ['+' | '-', '1'..='4'] { return true }

  (_, some(ending)) = trimmed.cut_last(';') else return false
  without_spaces(ending).bytes is ['1'..='5']
}

fn adjustment_for(part: Str) -> Adjustment? {
  match part.bytes {
    [] => :moved(0)
    [digit] if digit is '1'..='5' => :fixed(Int(digit) - '0')
    ['+', digit] if digit is '1'..='4' => :moved(Int(digit) - '0')
    ['-', digit] if digit is '1'..='4' => :moved('0' - Int(digit))
    else => none
  }
}
