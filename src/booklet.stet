// A class's week as one HTML document: the sheets, a page of answers, and perhaps the keys.
import markup
import ./geometry { Point, at, mm }
import ./key
import ./lettering
import ./page
import ./seating { Seat }
import ./sheet { Letters }
import ./svg
import ./year { Week }

// A page is as tall as A4, so a browser's rounding could push its last sliver onto a blank sheet.
// Each is cut off a millimeter early, where nothing is drawn.
const style: Html = """
  <style>
  body \{ margin: 0 }
  div \{ width: 279mm; height: 209mm; overflow: hidden }
  div + div \{ break-before: page }
  svg \{ display: block }
  </style>
  """

pub fn document(seats: [Seat], week: Week, has_keys: Bool, letters: Letters = :underneath) -> Text
    uses nothing {
  var pages = List<Html>()
  for seat in seats { pages.push(sheet.named(seat, week, pages.size + 1, letters)) }

  pages.push(answer_page(seats, week))
  if has_keys {
    for seat in seats { pages.push(key.named(seat, week, pages.size + 1)) }
  }

  body: List<Html> = pages.map(picture => "<div>{picture}</div>\n")
  whole: Html = """
    <!doctype html>
    <html lang="en">
    <head>
    <meta charset="utf-8">
    <title>Patch the Teddy Bear. Week {week}</title>
    {svg.print_setup}
    {style}
    </head>
    <body>
    {body}</body>
    </html>

    """
  whole.into_text()
}

const row_lettering = 3100

// The names end beside the next column, so that a short one is easy to read across from.
fn answer_page(seats: [Seat], week: Week) -> Html {
  var contents: List<Html> = [
    svg.text(svg.bold("Answers for Week {week}"), at(10, 13), 6 * mm, :start),
    row(19 * mm, svg.text(svg.bold("Name"), at(165, 0), row_lettering, :end), [
      svg.bold("Level"),
      svg.bold("Seed"),
      svg.bold("Letters"),
    ]),
  ]
  pitch = min(183 * mm / seats.size, 8 * mm)
  for index, seat in seats {
    name = lettering.name(seat.name, at(165, 0), row_lettering, 155 * mm, :end)
    cells: List<Html> = ["{seat.puzzle.level}", "{seat.seed}", "{page.answers(seat.puzzle)}"]
    contents.push(row(20 * mm + pitch * (index + 1), name, cells))
  }

  svg.embedded(contents)
}

fn row(baseline: Int, name: Html, cells: [Html]) -> Html {
  var contents: List<Html> = [name]
  for index, left in [172, 186, 210] {
    contents.push(svg.text(cells[index], at(left, 0), row_lettering, :start))
  }

  svg.moved(Point { x: 0, y: baseline }, contents)
}
