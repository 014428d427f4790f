// The layout that a sheet and its key share: the bear on the left, and the patches on the right.
import markup
import ./draw
import ./geometry { Point, at, mm }
import ./lettering
import ./level { hardest }
import ./puzzle { Puzzle }
import ./svg { Place }
import ./year { Week }

const neck = at(91, 91)
const columns = 3
const column_pitch = 31 * mm

// The title and the lines under it are centered here, over the middle column of patches.
const center = 224 * mm

// The widest that a child's name may be.
const name_room = 84 * mm

// What's drawn at each hole and for each patch is centered on the origin.
pub data Layout {
  place: Place,
  title: Text,
  heading: List<Html>,
  hint: Text,
  holes: List<Html>,
  patches: List<Html>,
}

pub fn Layout.picture(self, made: Puzzle, seed: u64) -> Text {
  svg.standalone("{@title}. {grade(made)}, seed {seed}", @contents(made, seed))
}

pub fn Layout.contents(self, made: Puzzle, seed: u64) -> List<Html> {
  var on_bear: List<Html> = [draw.whole_bear(@place, made.bear)]
  for index, hole in made.holes { on_bear.push(svg.moved(hole.center, [@holes[index]])) }

  var contents: List<Html> = [svg.moved(neck, on_bear)]
  for index, patch in @patches {
    contents.push(svg.moved(patch_point(index, @patches.size), [patch]))
  }

  smallest = "smallest difference {svg.length(made.smallest_difference())} mm"
  contents.extend([
    svg.text(svg.bold(@title), centered(15 * mm), 6800),
    Html.join(@heading),
    svg.text("{@hint}", at(10, 203), 3 * mm, :start),
    svg.text("{grade(made)} · {smallest} · seed {seed}", at(268, 203), 2600, :end),
  ])
  contents
}

fn grade(made: Puzzle) -> Text { "Level {made.level} of {hardest}" }

pub fn subtitle(words: Str) -> Html { svg.text("{words}", centered(26 * mm), 4 * mm) }

// A child's name, written on a line in place of a subtitle.
pub fn name_line(name: Str) -> Html {
  ends = [-1, 1].map(side => Point { x: center + side * (name_room / 2 + mm), y: 28 * mm })
  Html.join([
    svg.text("Name", Point { x: ends[0].x - 3 * mm, y: 26 * mm }, 4 * mm, :end),
    lettering.name(name, centered(26 * mm), 4 * mm, name_room),
    svg.stroked(svg.polygon(ends), 200),
  ])
}

// A child's name, which fits between the title and a subtitle.
pub fn small_name(name: Str) -> Html { lettering.name(name, centered(20_800), 3300, name_room) }

pub fn week_label(week: Week) -> Html { svg.text("Week {week}", at(10, 15), 4 * mm, :start) }

fn centered(baseline: Int) -> Point { Point { x: center, y: baseline } }

// The rows are centered beside the bear, and spread out a little when there are few of them.
fn patch_point(index: Int, count: Int) -> Point {
  rows = count.ceil_div(columns)
  pitch = min(166 * mm / rows, 44 * mm)
  Point {
    x: center + column_pitch * (index % columns - 1),
    y: 111 * mm + pitch * (index / columns) - pitch * (rows - 1) / 2,
  }
}

pub fn letter(patch: Size) -> Text { "{Char(u8('A' + patch))}" }

// Such as "1 = B, 2 = F".
pub fn answers(made: Puzzle) -> Text {
  List
    .filled_by(made.holes.size, hole => "{hole + 1} = {letter(made.answer(hole).patch)}")
    .join(", ")
}
