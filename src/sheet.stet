// The child's page: the bear with its holes, and the patches to choose from.
import markup
import ./draw
import ./geometry { at }
import ./page { Layout, letter }
import ./puzzle { Puzzle }
import ./seating { Seat }
import ./svg { Place }
import ./year { Week }

// Each patch has its letter underneath. If it's tagged, it carries that letter on a tag too.
pub type Letters = underneath | tagged

// What the option --letters asks for.
pub fn Letters.from_option(is_given: Bool) -> Letters {
  if is_given { :tagged } else { :underneath }
}

pub fn picture(made: Puzzle, seed: u64, letters: Letters = :underneath) -> Text uses nothing {
  layout(:standalone, made, [page.subtitle("Name " + "_".repeat(28))], letters).picture(made, seed)
}

// A child's own sheet, as the page with this number in the class's document.
pub fn named(seat: Seat, week: Week, number: Int, letters: Letters = :underneath) -> Html
    uses nothing {
  heading: List<Html> = [page.name_line(seat.name), page.week_label(week)]
  svg.embedded(
    layout(:embedded(number), seat.puzzle, heading, letters).contents(seat.puzzle, seat.seed)
  )
}

fn layout(place: Place, made: Puzzle, take heading: List<Html>, letters: Letters) -> Layout {
  Layout {
    place,
    title: "Patch the Teddy Bear",
    heading,
    hint: "Find the patch that continues the pattern in each hole. You may turn the patches.",
    holes: List.filled_by(made.holes.size, index => draw.hole(index + 1)),
    patches: List.filled_by(made.patches.size, index => labeled_patch(place, made, index, letters)),
  }
}

fn labeled_patch(place: Place, made: Puzzle, index: Size, letters: Letters) -> Html {
  Html.join([
    draw.loose_patch(place, index, made.patches[index].swatch),
    if letters is :tagged { draw.letter_tag(letter(index)) } else { "" },
    svg.text(svg.bold(letter(index)), at(0, 17), 4500),
  ])
}
