// A small SVG viewer, so that tests can look at a page as it would be printed. It shares no code
// with the program, and panics at an element or an attribute that it doesn't know, which could hide
// something.

// In millimeters on the paper.
pub data Spot { x: F64, y: F64 }

// A line of text, and the origin of the group that it's in.
pub data Caption { origin: Spot, words: Text }

// `labels` has the origin of the last caption that begins with each bold word. The layers run from
// back to front.
pub type View {
  pub size: Spot = Spot { x: 0.0, y: 0.0 },
  pub labels: Map<Text, Spot> = Map(),
  pub captions: List<Caption> = [],
  layers: List<Layer> = [],
}

// Lines and lettering are ink. A dashed line counts as a solid one, and text or a curve as a box
// around it, so the viewer may see ink where there's none, but doesn't miss any.
type Paint = fill(color: Int) | line(width: F64) | box

type Layer { paint: Paint, area: Area, clip: Area?, bounds: Bounds }
type Bounds { left: F64, top: F64, right: F64, bottom: F64 }
type Area { matrix: Matrix, shapes: List<Shape> }
type Shape = polygon(List<Spot>) | circle(Spot, F64)
type Group { matrix: Matrix = [1.0, 0.0, 0.0, 1.0, 0.0, 0.0], clip: Area? = none }

// The six numbers of SVG's matrix().
type Matrix = [F64; 6]

// Any other style could change what's drawn. test/browser.py checks what this one does.
const print_setup = `@page { size: landscape; margin: 0 }`

pub fn View.new(svg: Str) -> View {
  var view = View {}, groups: List<Group> = [Group {}]
  var clips = Map<Text, List<Shape>>(), open_clip: Text? = none
  var text_tag = "", words = ""
  for element in svg.split('<') {
    (tag, some(text)) = element.cut('>') else continue
    group = groups[groups.size - 1]
    if not is_known(tag) { panic("the viewer doesn't know <{tag}>") }
    match tag.cut(' ').0 {
      "svg" => view.size = paper_size(tag)
      "style" => if text != print_setup { panic("the viewer doesn't know the style {text}") }
      "clipPath" => open_clip = "url(#{attribute(tag, "id")})"
      "g" => {
        matrix = transformed(group.matrix, attribute(tag, "transform"))
        clip = clips.get(attribute(tag, "clip-path")).map(shapes => Area { matrix, shapes })
        if clip is none and tag.contains("clip-path") { panic("a clip isn't on its page") }
        groups.push(Group { matrix, clip: clip else group.clip })
      }
      "/g" => groups.truncate(groups.size - 1)
      "text" => {
        text_tag = tag
        words = text
      }
      "tspan" => {
        view.labels[text] = group.origin()
        words += text
      }
      "/tspan" => words += text
      "/text" => {
        view.captions.push(Caption { origin: group.origin(), words })
        view.add(group, :box, [text_box(text_tag, words)])
      }
      "path" => if open_clip.take() is some(id) {
        if clips.has(id) { panic("two clips share an id") }
        clips[id] = shapes_in(attribute(tag, "d"))
      } else {
        view.add_path(group, tag)
      }
      else => {}
    }
  }

  view
}

// The pictures in an HTML document, in order.
pub fn pages_of(html: Str) -> List<Text> {
  html.split_text("<svg ").map(part => "<svg {part.cut_text("</svg>").0}</svg>")[1..]
}

fn Group.origin(self) -> Spot { Spot { x: @matrix[4], y: @matrix[5] } }

fn View.add(edit self, group: Group, paint: Paint, take shapes: List<Shape>) {
  area = Area { matrix: group.matrix, shapes }
  overhang = if paint is :line(width) { width } else { 0.0 }
  bounds = group.clip?.bounds(0.0) else area.bounds(overhang)
  @layers.push(Layer { paint, area, clip: group.clip, bounds })
}

// A box on the paper that holds the shapes, and `overhang` around them. It only saves time.
fn Area.bounds(self, overhang: F64) -> Bounds {
  [a, b, c, d, e, f] = @matrix
  far = F64.infinity()
  var bounds = Bounds { left: far, top: far, right: -far, bottom: -far }
  for shape in @shapes {
    (spots, radius) = match shape {
      :circle(center, radius) => (List.filled(1, center), radius)
      :polygon(corners) => (copy corners, 0.0)
    }

    reach = (radius + overhang) * (a.abs() + b.abs() + c.abs() + d.abs())
    for spot in spots {
      (x, y) = (a * spot.x + c * spot.y + e, b * spot.x + d * spot.y + f)
      bounds.left = min(bounds.left, x - reach)
      bounds.top = min(bounds.top, y - reach)
      bounds.right = max(bounds.right, x + reach)
      bounds.bottom = max(bounds.bottom, y + reach)
    }
  }

  bounds
}

fn View.add_path(edit self, group: Group, tag: Str) {
  (path, fill) = (attribute(tag, "d"), attribute(tag, "fill"))
  if fill != "none" {
    color = fill.trim_prefix("#").parse_digits(16) else panic("an unknown fill")
    @add(group, :fill(Int(color)), shapes_in(path))
  }

  if attribute(tag, "stroke").is_empty() { return }
  width = number(tag, "stroke-width")
  if path.has('C') {
    farthest = numbers_in(path.replace("-", " ")).max_by(n => n) else panic("an empty curve")
    reach = farthest + width
    @add(group, :box, [rectangle(-reach, -reach, reach, reach)])
  } else {
    @add(group, :line(width), shapes_in(path))
  }
}

fn paper_size(tag: Str) -> Spot {
  (width, height) = (attribute(tag, "width"), attribute(tag, "height"))
  corner = attribute(tag, "viewBox").strip_prefix("0 0 ") else panic("an unknown viewBox")
  [x, y] = numbers_in(corner) else panic("an unknown viewBox")
  if width != "{x}mm" or height != "{y}mm" { panic("a unit has to be a millimeter") }
  Spot { x, y }
}

// No letter is wider than the font's size, or reaches further from the baseline than this.
fn text_box(tag: Str, words: Str) -> Shape {
  (x, y, size) = (number(tag, "x"), number(tag, "y"), number(tag, "font-size"))
  width = attribute(tag, "textLength").to_float() else (size * F64(words.char_count()))
  left = match attribute(tag, "text-anchor") {
    "middle" => x - width / 2.0
    "end" => x - width
    else => x
  }

  rectangle(left, y - 0.8 * size, left + width, y + 0.25 * size)
}

fn is_known(tag: Str) -> Bool {
  (name, attributes) = tag.cut(' ')
  known = known_attributes(name.trim_prefix("/")) else return false

  // The names are in every other part, outside the quotes.
  parts = (attributes else "").split('"').list()
  every i in 0..parts.size / 2 { known.words().has(parts[2 * i].trim().trim_suffix("=")) }
}

table known_attributes(element: Str) -> Str? {
  "svg"      => "xmlns width height viewBox font-family"
  "title"    => ""
  "style"    => ""
  "clipPath" => "id"
  "g"        => "transform clip-path"
  "path"     => "d fill stroke stroke-width stroke-dasharray stroke-linecap"
  "text"     => "x y font-size text-anchor fill xml:space unicode-bidi textLength lengthAdjust"
  "tspan"    => "font-weight"
  else       => none
}

// The color of the top fill, as if there were no ink.
pub fn View.color_at(self, spot: Spot) -> Int {
  for layer in reverse @layers {
    if layer.paint is :fill(color) and layer.covers(spot) { return color }
  }

  panic("that spot is off the page")
}

pub fn View.has_ink_at(self, spot: Spot) -> Bool {
  top = @layers.last_where(layer => layer.covers(spot)) else panic("that spot is off the page")
  top.paint is not :fill(_)
}

// Whether a caption has just these words.
pub fn View.says(self, words: Str) -> Bool { @captions.any(caption => caption.words == words) }

// The words of each caption whose group is centered here.
pub fn View.captions_at(self, center: Spot) -> List<Text> {
  @captions.filter(caption => caption.origin == center).map(caption => caption.words)
}

fn Layer.covers(self, spot: Spot) -> Bool {
  is_near = @bounds.left <= spot.x <= @bounds.right and @bounds.top <= spot.y <= @bounds.bottom
  is_near and (@clip?.contains(spot) else true) and match @paint {
    :fill(_) | :box => @area.contains(spot)
    :line(width) => @area.has_outline_at(spot, width / 2.0)
  }
}

fn Area.untransformed(self, spot: Spot) -> (F64, F64) {
  [a, b, c, d, e, f] = @matrix
  x = (d * (spot.x - e) - c * (spot.y - f)) / (a * d - b * c)
  y = (a * (spot.y - f) - b * (spot.x - e)) / (a * d - b * c)
  (x, y)
}

fn Area.contains(self, spot: Spot) -> Bool {
  (x, y) = @untransformed(spot)
  @shapes.any(shape => match shape {
    :circle(center, radius) => (x - center.x).powi(2) + (y - center.y).powi(2) < radius * radius
    :polygon(corners) => crossings(corners, x, y) % 2 == 1
  })
}

fn Area.has_outline_at(self, spot: Spot, reach: F64) -> Bool {
  (x, y) = @untransformed(spot)
  @shapes.any(shape => match shape {
    :circle(center, radius) => ((x - center.x).hypot(y - center.y) - radius).abs() < reach
    :polygon(corners) => is_near_an_edge(corners, x, y, reach)
  })
}

// Each edge runs on by `reach` at both ends, which fills in a square corner.
fn is_near_an_edge(corners: [Spot], x: F64, y: F64, reach: F64) -> Bool {
  var from = corners[corners.size - 1]
  for to in corners {
    (dx, dy) = (to.x - from.x, to.y - from.y)
    length = (dx * dx + dy * dy).sqrt()
    along = (dx * (x - from.x) + dy * (y - from.y)) / length
    across = (dx * (y - from.y) - dy * (x - from.x)) / length
    if across.abs() < reach and -reach < along < length + reach { return true }
    from = to
  }

  false
}

// How many of a polygon's edges are met by a ray that goes right from (x, y).
fn crossings(corners: [Spot], x: F64, y: F64) -> Int {
  var count = 0, from = corners[corners.size - 1]
  for to in corners {
    if (from.y > y) != (to.y > y)
        and x < from.x + (to.x - from.x) * (y - from.y) / (to.y - from.y) {
      count += 1
    }

    from = to
  }

  count
}

fn shapes_in(path: Str) -> List<Shape> {
  path.trim_suffix("Z").split('Z').map(part => shape_of(part))
}

fn shape_of(path: Str) -> Shape {
  n = numbers_in(path)
  if path.has('A') {
    return :circle(Spot { x: (n[0] + n[7]) / 2.0, y: (n[1] + n[8]) / 2.0 }, n[2])
  }

  if path.has('H') and n[4] == n[0] { return rectangle(n[0], n[1], n[2], n[3]) }
  if path.has('H') { panic("that isn't a rectangle") }
  :polygon(n.chunks(2).map(pair => Spot { x: pair[0], y: pair[1] }))
}

fn rectangle(left: F64, top: F64, right: F64, bottom: F64) -> Shape {
  corners = [(left, top), (right, top), (right, bottom), (left, bottom)]
  :polygon(corners.map(((x, y)) => Spot { x, y }))
}

fn transformed(outer: Matrix, transforms: Str) -> Matrix {
  var matrix = outer
  for transform in transforms.split(')') {
    (name, some(arguments)) = transform.trim().cut('(') else continue
    n = numbers_in(arguments)
    angle = n[0].to_radians()
    matrix = product(matrix, match name {
      "translate" => [1.0, 0.0, 0.0, 1.0, n[0], n[1]]
      "scale" => [n[0], 0.0, 0.0, n[1], 0.0, 0.0]
      "rotate" => [angle.cos(), angle.sin(), -angle.sin(), angle.cos(), 0.0, 0.0]
      "matrix" => [n[0], n[1], n[2], n[3], n[4], n[5]]
      else => panic("an unknown transform")
    })
  }

  matrix
}

fn product(outer: Matrix, inner: Matrix) -> Matrix {
  [a, b, c, d, e, f] = outer
  [g, h, i, j, k, l] = inner
  [a * g + c * h, b * g + d * h, a * i + c * j, b * i + d * j, a * k + c * l + e, b * k + d * l + f]
}

// This is empty if the tag doesn't have the attribute.
fn attribute(tag: Str, name: Str) -> Text {
  (_, some(rest)) = tag.cut_text(" {name}=\"") else return ""
  rest.cut('"').0
}

fn number(tag: Str, name: Str) -> F64 {
  attribute(tag, name).to_float() else panic("an attribute isn't a number")
}

const separators = ascii_set(" MLHVAC")

fn numbers_in(text: Str) -> List<F64> {
  text.split_in(separators).filter_map(word => word.to_float())
}
