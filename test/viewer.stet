// A small SVG viewer, so that tests can look at a page as it would be printed. It knows the filled
// paths, clips and transforms that the pages use, and shares no code with the program.

pub data Spot { x: F64, y: F64 }

// Where each bold label's group has its origin, and the filled shapes from back to front.
pub type View { pub labels: Map<Text, Spot> = Map(), fills: List<Fill> = [] }

type Fill { color: Int, area: Area, clip: Area? }
type Area { matrix: Matrix, shapes: List<Shape> }
type Shape = polygon(List<Spot>) | circle(Spot, F64)
type Group { matrix: Matrix = [1.0, 0.0, 0.0, 1.0, 0.0, 0.0], clip: Area? = none }

// The six numbers of SVG's matrix().
type Matrix = [F64; 6]

pub fn View.new(svg: Str) -> View {
  var view = View {}, groups: List<Group> = [Group {}]
  var clips = Map<Text, List<Shape>>(), open_clip: Text? = none
  for element in svg.split('<') {
    (tag, some(text)) = element.cut('>') else continue
    group = groups[groups.size - 1]
    match tag.cut(' ').0 {
      "clipPath" => open_clip = "url(#{attribute(tag, "id")})"
      "g" => {
        matrix = transformed(group.matrix, attribute(tag, "transform"))
        clip = clips.get(attribute(tag, "clip-path")).map(shapes => Area { matrix, shapes })
        groups.push(Group { matrix, clip: clip else group.clip })
      }
      "/g" => groups.truncate(groups.size - 1)
      "tspan" => view.labels[text] = Spot { x: group.matrix[4], y: group.matrix[5] }
      "path" => if open_clip.take() is some(id) {
        if clips.has(id) { panic("two clips share an id") }
        clips[id] = shapes_in(attribute(tag, "d"))
      } else if attribute(tag, "fill").trim_prefix("#").parse_digits(16) is some(color) {
        area = Area { matrix: group.matrix, shapes: shapes_in(attribute(tag, "d")) }
        view.fills.push(Fill { color: Int(color), area, clip: group.clip })
      }
      else => {}
    }
  }

  view
}

pub fn View.color_at(self, spot: Spot) -> Int {
  top = @fills.last_where(
    fill => (fill.clip?.contains(spot) else true) and fill.area.contains(spot)
  )
  top?.color else panic("that spot is off the page")
}

fn Area.contains(self, spot: Spot) -> Bool {
  [a, b, c, d, e, f] = @matrix
  x = (d * (spot.x - e) - c * (spot.y - f)) / (a * d - b * c)
  y = (a * (spot.y - f) - b * (spot.x - e)) / (a * d - b * c)
  @shapes.any(shape => match shape {
    :circle(center, radius) => (x - center.x).powi(2) + (y - center.y).powi(2) < radius * radius
    :polygon(corners) => crossings(corners, x, y) % 2 == 1
  })
}

// How many of a polygon's edges are met by a ray that goes right from (x, y).
fn crossings(corners: [Spot], x: F64, y: F64) -> Int {
  var count = 0, from = corners[corners.size - 1]
  for to in corners {
    if (from.y > y) != (to.y > y)
        and x < from.x + (to.x - from.x) * (y - from.y) / (to.y - from.y) {
      count += 1
    }

    from = to
  }

  count
}

fn shapes_in(path: Str) -> List<Shape> {
  path.trim_suffix("Z").split('Z').map(part => shape_of(part))
}

fn shape_of(path: Str) -> Shape {
  n = numbers_in(path)
  if path.has('A') {
    return :circle(Spot { x: (n[0] + n[7]) / 2.0, y: (n[1] + n[8]) / 2.0 }, n[2])
  }

  if path.has('H') {
    return :polygon([(0, 1), (2, 1), (2, 3), (4, 3)].map(((x, y)) => Spot { x: n[x], y: n[y] }))
  }

  :polygon(n.chunks(2).map(pair => Spot { x: pair[0], y: pair[1] }))
}

fn transformed(outer: Matrix, transforms: Str) -> Matrix {
  var matrix = outer
  for transform in transforms.split(')') {
    (name, some(arguments)) = transform.trim().cut('(') else continue
    n = numbers_in(arguments)
    angle = n[0].to_radians()
    matrix = product(matrix, match name {
      "translate" => [1.0, 0.0, 0.0, 1.0, n[0], n[1]]
      "scale" => [n[0], 0.0, 0.0, n[1], 0.0, 0.0]
      "rotate" => [angle.cos(), angle.sin(), -angle.sin(), angle.cos(), 0.0, 0.0]
      "matrix" => [n[0], n[1], n[2], n[3], n[4], n[5]]
      else => panic("an unknown transform")
    })
  }

  matrix
}

fn product(outer: Matrix, inner: Matrix) -> Matrix {
  [a, b, c, d, e, f] = outer
  [g, h, i, j, k, l] = inner
  [a * g + c * h, b * g + d * h, a * i + c * j, b * i + d * j, a * k + c * l + e, b * k + d * l + f]
}

// This is empty if the tag doesn't have the attribute.
fn attribute(tag: Str, name: Str) -> Text {
  (_, some(rest)) = tag.cut_text(" {name}=\"") else return ""
  rest.cut('"').0
}

const separators = ascii_set(" MLHVA")

fn numbers_in(text: Str) -> List<F64> {
  text.split_in(separators).filter_map(word => word.to_float())
}
