// The child's page: the bear with its holes, and the patches to choose from.
import markup
import ./draw
import ./geometry { at, mm }
import ./page { Page, letter }
import ./puzzle { Puzzle }
import ./svg { Place }

pub fn picture(made: Puzzle, seed: u64) -> Text uses nothing {
  Page {
    place: :own_file,
    title: "Patch the Teddy Bear",
    subtitle: "Name " + "_".repeat(28),
    hint: "Find the patch that continues the pattern in each hole. You may turn the patches.",
    holes: List.filled_by(made.holes.size, index => draw.hole(index + 1)),
    patches: List.filled_by(made.patches.size, index => labeled_patch(:own_file, made, index)),
  }.picture(made, seed)
}

fn labeled_patch(place: Place, made: Puzzle, index: Size) -> Html {
  Html.join([
    draw.loose_patch(place, index, made.patches[index].swatch),
    svg.text(svg.bold(letter(index)), at(0, 17), 4500),
  ])
}
