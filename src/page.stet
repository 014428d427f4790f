// The layout that a sheet and its key share: the bear on the left, and the patches on the right.
import markup
import ./draw
import ./geometry { Point, at, mm }
import ./level { hardest }
import ./puzzle { Puzzle }
import ./svg { Place }
import ./year { Week }

const neck = at(91, 91)
const columns = 3

// A child's name is centered under the title, with this much room.
pub const name_room = 84 * mm

// What's drawn at each hole and for each patch is centered on the origin.
pub data Layout {
  place: Place,
  title: Text,
  heading: List<Html>,
  hint: Text,
  holes: List<Html>,
  patches: List<Html>,
}

pub fn Layout.picture(self, made: Puzzle, seed: u64) -> Text {
  svg.standalone("{@title}. {grade(made)}, seed {seed}", @contents(made, seed))
}

pub fn Layout.contents(self, made: Puzzle, seed: u64) -> List<Html> {
  var on_bear: List<Html> = [draw.whole_bear(@place, made.bear)]
  for index, hole in made.holes { on_bear.push(svg.moved(hole.center, [@holes[index]])) }

  var contents: List<Html> = [svg.moved(neck, on_bear)]
  for index, patch in @patches {
    contents.push(svg.moved(patch_point(index, @patches.size), [patch]))
  }

  smallest = "smallest difference {svg.length(made.smallest_difference())} mm"
  contents.extend([
    svg.text(svg.bold(@title), at(224, 15), 6800),
    Html.join(@heading),
    svg.text("{@hint}", at(10, 203), 3 * mm, :start),
    svg.text("{grade(made)} · {smallest} · seed {seed}", at(268, 203), 2600, :end),
  ])
  contents
}

fn grade(made: Puzzle) -> Text { "Level {made.level} of {hardest}" }

pub fn subtitle(words: Str) -> Html { svg.text("{words}", at(224, 26), 4 * mm) }

pub fn week_label(week: Week) -> Html { svg.text("Week {week}", at(10, 15), 4 * mm, :start) }

// The rows are centered beside the bear, and spread out a little when there are few of them.
fn patch_point(index: Int, count: Int) -> Point {
  rows = count.ceil_div(columns)
  pitch = min(166 * mm / rows, 44 * mm)
  Point {
    x: (193 + 31 * (index % columns)) * mm,
    y: 111 * mm + pitch * (index / columns) - pitch * (rows - 1) / 2,
  }
}

pub fn letter(patch: Size) -> Text { "{Char(u8('A' + patch))}" }

// Such as "1 = B, 2 = F".
pub fn answers(made: Puzzle) -> Text {
  List
    .filled_by(made.holes.size, hole => "{hole + 1} = {letter(made.answer(hole).patch)}")
    .join(", ")
}
