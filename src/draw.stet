// Draws fabric, and the things that are made of it.
import markup
import ./bear { Bear, Piece }
import ./dye { Dye, Shade }
import ./fabric { Fabric, Figure, Grain }
import ./geometry { Point, Rect, mm, origin }
import ./svg { Place }
import ./swatch { Swatch, half_side, square }

const border = 300

// A patch's tag is set in from the corner, where it could hide the only break that a child can see.
const tag = Rect { left: -10_500, top: -10_500, right: -4500, bottom: -4500 }

// No point of a patch's first millimeter, where breaks are measured, is under its tag. Nor is
// anything that's cut off.
pub proof fn tag_leaves_the_edge_bare(point: Point) {
  claim if tag.contains(point) { point.x.abs() < 11_000 and point.y.abs() < 11_000 }
}

pub fn whole_bear(place: Place, teddy: Bear) -> Html {
  pieces = List.filled_by(teddy.pieces.size, i => sewn_piece(place, i, teddy.pieces[i]))
  smile: Html = """
    <path d="M0-5V1M-8 1C-6 6 0 6 0 1C0 6 6 6 8 1" fill="none" stroke="{svg.ink}" stroke-width="1" stroke-linecap="round"/>
    """
  "{pieces}{svg.moved(teddy.smile, [smile])}"
}

fn sewn_piece(place: Place, index: Int, piece: Piece) -> Html {
  path = svg.polygon(piece.outline.corners)
  match piece.material {
    :fabric(fabric) => Html.join([
      svg.clipped(place, "piece", index, path, cloth(fabric, piece.outline.bounds())),
      svg.stroked(path, 800),
      svg.stroked(path, 2400, dashes: "0.45 3.4"),
    ])
    :felt(color) => Html.join([svg.filled(path, color), svg.stroked(path, 600)])
    :button(color) => svg.filled(path, color)
  }
}

// A hole, around the origin. Its border is drawn inside it and a patch's outside it, so that
// neither covers the fabric that a child has to compare.
pub fn hole(number: Int) -> Html {
  Html.join([
    svg.filled(svg.rectangle(square), svg.white),
    svg.stroked(svg.rectangle(Rect.around(origin, half_side - border / 2)), border),
    svg.text(svg.bold("{number}"), Point { x: 0, y: 3 * mm }, 8 * mm),
  ])
}

// A patch to cut out, around the origin.
pub fn loose_patch(place: Place, index: Int, patch: Swatch) -> Html {
  cutting_line = svg.stroked(svg.rectangle(Rect.around(origin, half_side + border / 2)), border)
  "{patch_cloth(place, "patch", index, patch)}{cutting_line}"
}

// A letter that stays on a loose patch once it's cut out, and shows which way up that was printed.
pub fn letter_tag(letter: Str) -> Html {
  baseline = Point { x: (tag.left + tag.right) / 2, y: tag.bottom - 1350 }
  Html.join([svg.filled(svg.rectangle(tag), svg.white), svg.text(svg.bold(letter), baseline, 4500)])
}

// A patch that's stitched into the hole with this index, around the origin.
pub fn sewn_patch(place: Place, index: Int, patch: Swatch) -> Html {
  edge = svg.rectangle(square)
  stitches = svg.stroked(edge, 2400, dashes: "0 1.75 0.5 1.75")
  Html.join([patch_cloth(place, "mend", index, patch), svg.stroked(edge, border), stitches])
}

fn patch_cloth(place: Place, name: Literal, index: Int, patch: Swatch) -> Html {
  cut = cloth(patch.fabric, Rect.around(patch.center, half_side))
  centered = svg.moved(Point { x: -patch.center.x, y: -patch.center.y }, [cut])
  flip = if patch.is_mirrored { -1 } else { 1 }
  svg.clipped(place, name, index, svg.rectangle(square), """
    <g transform="rotate({90 * patch.turn}) scale({flip} 1)">{centered}</g>
    """)
}

// Draws enough of the fabric to cover `area`. This spells out every tile, since viewers and
// printers round the size of an SVG <pattern>, which would shift the stripes.
fn cloth(fabric: Fabric, area: Rect) -> Html {
  tiles = fabric.tiles_over(area)
  marks = fabric.motif.marks().map(mark => {
    path = tiles.map(tile => figure_path(mark.figure, tile, fabric.thread)).join("")
    dyed(path, fabric, mark.shade)
  })

  ground = dyed(svg.rectangle(area), fabric, fabric.motif.ground)
  "{ground}<g transform=\"matrix({weave_to_page(fabric.grain)} 0 0)\">{marks}</g>"
}

table weave_to_page(grain: Grain) -> Str {
  :upright  => "1 0 0 1"
  :sideways => "0 1 -1 0"
  :bias     => "0.5 0.5 -0.5 0.5"
}

fn dyed(path: Str, fabric: Fabric, shade: Shade) -> Html {
  svg.filled(path, Dye { colorway: fabric.colorway, shade }.color())
}

fn figure_path(figure: Figure, tile: Point, thread: Int) -> Text {
  match figure {
    :block(left, top, right, bottom) => svg.rectangle(Rect {
      left: tile.x + left * thread,
      top: tile.y + top * thread,
      right: tile.x + right * thread,
      bottom: tile.y + bottom * thread,
    })
    :dot(x, y, radius) => {
      svg.circle(Point { x: tile.x + x * thread, y: tile.y + y * thread }, radius * thread)
    }
  }
}
