// The SVG that the pictures share. One unit in a picture is a millimeter.
import markup
import ./dye { Color }
import ./geometry { Point, Rect, mm }

pub const ink = "#4a3226"
pub const white = 0xffffff

// A landscape page that fits on both A4 and US Letter paper at full size.
const page_width = 279 * mm
const page_height = 210 * mm

// Without this, a browser shrinks the page to fit inside the margins of upright paper. It names no
// size of paper, so that the printer's own is used, and nothing has to be scaled to fit that.
pub const print_setup: Html = `<style>@page { size: landscape; margin: 0 }</style>`

// A whole SVG file.
pub fn standalone(title: Str, contents: [Html]) -> Text {
  picture("<title>{title}</title>\n{print_setup}\n", contents).xml() + "\n"
}

// A picture to put in an HTML document.
pub fn embedded(contents: [Html]) -> Html { picture("", contents) }

fn picture(head: Html, contents: [Html]) -> Html {
  (width, height) = (length(page_width), length(page_height))
  paper = filled(rectangle(Rect { left: 0, top: 0, right: page_width, bottom: page_height }), white)
  """
    <svg xmlns="http://www.w3.org/2000/svg" width="{width}mm" height="{height}mm" viewBox="0 0 {width} {height}" font-family="Verdana, DejaVu Sans, sans-serif">
    {head}{paper}{contents}</svg>
    """
}

pub fn length(micrometers: Int) -> Text { "{F64(micrometers) / F64(mm)}" }

pub fn color(rgb: Color) -> Text { "#{rgb.hex(6)}" }

pub fn moved(to: Point, contents: [Html]) -> Html {
  "<g transform=\"translate({length(to.x)} {length(to.y)})\">{contents}</g>"
}

// A picture is a file by itself, or is embedded in a longer document.
pub type Place = standalone | embedded(page_number: Int)

// The name and the index have to be unique in the picture. The pages of a document share their ids,
// so without the page's number, a browser would cut every bear to the first one's shape.
pub fn clipped(place: Place, name: Literal, index: Int, path: Str, contents: Html) -> Html {
  // Html refuses a Text inside url(), so the opening tag has to spell out the id.
  (id, opening): (Text, Html) = match place {
    :standalone => ("{name}-{index}", "<g clip-path=\"url(#{name}-{index})\">")
    :embedded(number) =>
      ("page-{number}-{name}-{index}", "<g clip-path=\"url(#page-{number}-{name}-{index})\">")
  }

  "<clipPath id=\"{id}\"><path d=\"{path}\"/></clipPath>{opening}{contents}</g>"
}

pub fn filled(path: Str, fill: Color) -> Html { "<path d=\"{path}\" fill=\"{color(fill)}\"/>" }

pub fn stroked(path: Str, width: Int, dashes: Str = "none") -> Html {
  """
    <path d="{path}" fill="none" stroke="{ink}" stroke-width="{length(width)}" stroke-dasharray="{dashes}"/>
    """
}

pub type Anchor = start | middle | end

// `at` is on the baseline.
pub fn text(words: Html, at: Point, size: Int, anchor: Anchor = :middle) -> Html {
  """
    <text x="{length(at.x)}" y="{length(at.y)}" font-size="{length(size)}" text-anchor="{anchor.name}" fill="{ink}">{words}</text>
    """
}

// Text that keeps every space, and runs in its own script's direction. If it's given a width, it's
// narrowed or widened to just that.
pub fn typed_text(words: Str, at: Point, size: Int, anchor: Anchor, width: Int?) -> Html {
  forced = width.map(micrometers => length(micrometers))
  """
    <text x="{length(at.x)}" y="{length(at.y)}" font-size="{length(size)}" text-anchor="{anchor.name}" fill="{ink}" xml:space="preserve" unicode-bidi="plaintext" textLength="{forced}" lengthAdjust="spacingAndGlyphs">{words}</text>
    """
}

pub fn bold(words: Str) -> Html { "<tspan font-weight=\"bold\">{words}</tspan>" }

pub fn polygon(corners: [Point]) -> Text {
  "M" + corners.map(corner => "{length(corner.x)} {length(corner.y)}").join("L") + "Z"
}

pub fn rectangle(rect: Rect) -> Text {
  "M{length(rect.left)} {length(rect.top)}H{length(rect.right)}V{length(rect.bottom)}H{length(rect.left)}Z"
}

pub fn circle(center: Point, radius: Int) -> Text {
  arc = "A{length(radius)} {length(radius)} 0 0 1"
  left = "{length(center.x - radius)} {length(center.y)}"
  right = "{length(center.x + radius)} {length(center.y)}"
  "M{left}{arc} {right}{arc} {left}Z"
}

expect [0, 24 * mm, -250, 12_345].map(n => length(n)) == ["0", "24", "-0.25", "12.345"]

test "a clip has an id of its own on each page, and is used by that id" {
  (place, id) = each((Place.standalone, "piece-3"), (Place.embedded(12), "page-12-piece-3"))
  source = clipped(place, "piece", 3, "M0 0Z", "").into_text()
  expect source.contains(" id=\"{id}\"") and source.contains("url(#{id})")
}
