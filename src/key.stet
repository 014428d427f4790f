// The teacher's page: the mended bear, and what's right or wrong with each patch.
import markup
import ./draw
import ./edge { widest_break }
import ./geometry { Point, Rect, Turn, at, mm, origin, undo }
import ./misfit { best_turn }
import ./page { Layout, letter }
import ./puzzle { Flaw, Puzzle }
import ./seating { Seat }
import ./svg { Place }
import ./swatch { Swatch, half_side }
import ./year { Week }

pub fn picture(made: Puzzle, seed: u64) -> Text uses nothing {
  layout(:standalone, made, []).picture(made, seed)
}

// The key to a child's sheet, as the page with this number in the class's document.
pub fn named(seat: Seat, week: Week, number: Int) -> Html uses nothing {
  heading: List<Html> = [page.small_name(seat.name), page.week_label(week)]
  svg.embedded(layout(:embedded(number), seat.puzzle, heading).contents(seat.puzzle, seat.seed))
}

fn layout(place: Place, made: Puzzle, take heading: List<Html>) -> Layout {
  heading.push(page.subtitle(page.answers(made)))
  Layout {
    place,
    title: "The Mended Bear",
    heading,
    hint: "A red bar marks a break, with the patch as printed or turned:"
      + "{turn_sign(1)} right,{turn_sign(2)} half turn,{turn_sign(3)} left.",
    holes: List.filled_by(made.holes.size, hole => mend(place, made, hole)),
    patches: List.filled_by(made.patches.size, index => marked_patch(place, made, index)),
  }
}

// What a key's file holds while its sheet is being saved.
pub fn unfinished() -> Text {
  advice = "Run teddy year again, or run teddy key with the seed and level that the sheet shows."
  svg.standalone("Unfinished key", [
    svg.text(svg.bold("This key wasn't finished"), at(140, 95), 6800),
    svg.text("{advice}", at(140, 110), 4 * mm),
  ])
}

// This sews in the patch that was offered, so the picture itself shows that the answer is right.
// A round badge on it has the patch's letter.
fn mend(place: Place, made: Puzzle, hole: Size) -> Html {
  answer = made.answer(hole)
  badge = svg.circle(origin, 3500)
  Html.join([
    draw.sewn_patch(place, hole, made.patches[answer.patch].swatch.turned(answer.turn)),
    svg.filled(badge, svg.white),
    svg.stroked(badge, 300),
    svg.text(svg.bold(letter(answer.patch)), Point { x: 0, y: 1500 }, 4200),
  ])
}

fn marked_patch(place: Place, made: Puzzle, index: Size) -> Html {
  patch = made.patches[index]
  (mark, remark) = match patch.flaw {
    some(flaw) => {
      missing = made.holes[patch.hole].missing()
      turn = best_turn(missing, patch.swatch)
      (break_bar(missing, patch.swatch, turn), "{flaw_words(flaw)}{turn_sign(turn)}")
    }
    none => (
      svg.stroked(svg.rectangle(Rect.around(origin, half_side + mm)), 800),
      "hole {patch.hole + 1}{turn_words(made.answer(patch.hole).turn)}",
    )
  }

  Html.join([
    draw.loose_patch(place, index, patch.swatch),
    mark,
    svg.text("{svg.bold(letter(index))} {remark}", at(0, 17), 2900),
  ])
}

// Marks, on the patch as it's printed, the widest break that it leaves after this turn.
fn break_bar(missing: Swatch, patch: Swatch, turn: Turn) -> Html {
  widest = widest_break(missing, patch.turned(turn)) else panic("a wrong patch always breaks")
  line = Rect.enclosing(widest.ends_outside().map(end => end.turned(undo(turn))))
  svg.filled(svg.rectangle(line.grown(500)), 0xe01b24)
}

table flaw_words(flaw: Flaw) -> Str {
  :shifted  => "shifted"
  :mirrored => "mirrored"
  :rewoven  => "other repeat"
}

table turn_words(turn: Turn) -> Str {
  0 => ""
  1 => ", turn right"
  2 => ", half turn"
  3 => ", turn left"
}

// Those words don't fit beside a flaw's name, and level 5 has no room for a second line.
table turn_sign(turn: Turn) -> Str {
  0 => ""
  1 => " ↱"
  2 => " ↻½"
  3 => " ↰"
}
