// A bear is a stack of pieces. This module says where a hole may be cut in one.
import ./dye { Color }
import ./fabric { Fabric }
import ./geometry { Point, Rect }
import ./outline { Outline }

// Holes are only cut in fabric. Felt is plain, and a button isn't stitched around its edge.
pub type Material = fabric(Fabric) | felt(Color) | button(Color)

pub data Piece { outline: Outline, material: Material }

// The pieces are listed from back to front, and the smile is embroidered on the muzzle.
pub data Bear { pieces: List<Piece>, smile: Point }

// Whether this is the piece that's seen at the point.
pub spec fn Bear.shows(self, piece: Int, point: Point) -> Bool {
  0 <= piece < @pieces.size
    and @pieces[piece].outline.contains(point)
    and every front in piece + 1..@pieces.size { not @pieces[front].outline.contains(point) }
}

// Whether the piece is seen all over the rectangle, so that no seam runs through it.
pub fn Bear.is_seamless(self, piece: Size, rect: Rect) -> Bool {
  claim if result {
    every point: Point {
      if rect.contains(point) { @shows(piece, point) }
    }
  }

  piece < @pieces.size
    and @pieces[piece].outline.surrounds(rect)
    and @pieces[piece + 1..].all(front => front.outline.is_clear_of(rect))
}
