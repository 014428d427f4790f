// The child's page: the bear with its holes, and the patches to choose from.
import markup
import ./draw
import ./geometry { at }
import ./page { Layout, letter }
import ./puzzle { Puzzle }
import ./seating { Seat }
import ./svg { Place }
import ./year { Week }

// With `has_tags`, each patch carries its letter, as well as having it underneath.
pub fn picture(made: Puzzle, seed: u64, has_tags: Bool = false) -> Text uses nothing {
  layout(:standalone, made, [page.subtitle("Name " + "_".repeat(28))], has_tags).picture(made, seed)
}

// A child's own sheet, as the page with this number in the class's document.
pub fn named(seat: Seat, week: Week, number: Int, has_tags: Bool = false) -> Html uses nothing {
  heading: List<Html> = [page.name_line(seat.name), page.week_label(week)]
  svg.embedded(
    layout(:embedded(number), seat.puzzle, heading, has_tags).contents(seat.puzzle, seat.seed)
  )
}

fn layout(place: Place, made: Puzzle, take heading: List<Html>, has_tags: Bool) -> Layout {
  Layout {
    place,
    title: "Patch the Teddy Bear",
    heading,
    hint: "Find the patch that continues the pattern in each hole. You may turn the patches.",
    holes: List.filled_by(made.holes.size, index => draw.hole(index + 1)),
    patches: List.filled_by(
      made.patches.size,
      index => labeled_patch(place, made, index, has_tags),
    ),
  }
}

fn labeled_patch(place: Place, made: Puzzle, index: Size, has_tags: Bool) -> Html {
  Html.join([
    draw.loose_patch(place, index, made.patches[index].swatch),
    if has_tags { draw.letter_tag(letter(index)) } else { "" },
    svg.text(svg.bold(letter(index)), at(0, 17), 4500),
  ])
}
