// Sews a patchwork bear, whose build, pose and fabrics come from the seed. Its measurements are in
// millimeters, from the middle of its neck.
import random { Rng }
import ./bear { Bear, Material, Piece }
import ./dye { Colorway }
import ./fabric { Fabric, Grain, Motif, Pattern }
import ./geometry { Point, at, mm }
import ./outline { Outline }

const cream = Material.felt(0xfdf0d8)
const black = Material.button(0x33221a)
const glint = Material.button(0xffffff)
const left_and_right = [-1, 1]

pub fn sew_bear(edit rng: Rng) -> Bear {
  var colorways = copy Colorway.all
  rng.shuffle(edit colorways)
  var patterns = Pattern.all.flat_map(pattern => List.filled(2, pattern))
  rng.shuffle(edit patterns)

  // Each of the six large pieces has its own colorway, and the ears and the bow share the last.
  fabrics = List.filled_by(6, i => Material.fabric(weave(patterns[i], colorways[i], edit rng)))
  accent = colorways[6]

  var pieces = List<Piece>()
  pieces.push(arm(-1, fabrics[0], edit rng))
  pieces.push(arm(1, fabrics[1], edit rng))
  pieces.push(stuffed(fabrics[2], at(0, 41), rng.between(68, 74), 94))
  pieces.push(leg(-1, fabrics[3], edit rng))
  pieces.push(leg(1, fabrics[4], edit rng))
  pieces += ears(accent, edit rng)
  pieces.push(stuffed(fabrics[5], at(0, -34), rng.between(84, 92), 76))
  pieces += face(edit rng)
  pieces += bow_tie(accent)
  Bear { pieces, smile: at(0, -15) }
}

// Stripes and dots have to be broad enough to show the large differences of the first level.
fn weave(pattern: Pattern, colorway: Colorway, edit rng: Rng) -> Fabric {
  motifs = Motif.all.filter(motif => motif.pattern == pattern)
  grain = Grain.all[rng.below(Grain.all.size)]
  thread = 25 * if pattern is :spotted { rng.between(30, 35) } else { rng.between(25, 32) }
  Fabric {
    motif: motifs[rng.below(motifs.size)],
    colorway,
    grain,
    thread: if grain is :bias { thread * 7 / 5 } else { thread },
  }
}

fn arm(side: Int, material: Material, edit rng: Rng) -> Piece {
  droop = rng.between(-5, 10)
  stuffed(material, at(side * 46, 22 + droop), 68, 41, tilt: side * droop * 3)
}

fn leg(side: Int, material: Material, edit rng: Rng) -> Piece {
  splay = rng.between(0, 6)
  stuffed(material, at(side * (33 + splay), 80), 43, 56, tilt: -side * (25 + 5 * splay))
}

fn ears(colorway: Colorway, edit rng: Rng) -> List<Piece> {
  width = rng.between(30, 35)
  fabric = weave(Pattern.all[rng.below(Pattern.all.size)], colorway, edit rng)
  fine = Material.fabric(Fabric { ..fabric, thread: fabric.thread / 2 })
  left_and_right.flat_map(side => {
    center = at(side * 37, -63)
    [round(fine, center, width, width), round(cream, center, width / 2, width / 2)]
  })
}

// The face is low on the head, which leaves room for a hole in the forehead.
fn face(edit rng: Rng) -> List<Piece> {
  var pieces: List<Piece> = [
    round(cream, at(0, -17), rng.between(30, 35), 25),
    stuffed(black, at(0, -22), rng.between(10, 13), 7),
  ]
  spread = rng.between(22, 25)
  for side in left_and_right {
    eye = at(side * spread, -30)
    pieces.push(round(cream, eye, 13, 13))
    pieces.push(round(black, eye, 8, 8))
    pieces.push(round(glint, at(side * spread + 1, -31), 2, 2))
  }

  pieces
}

fn bow_tie(colorway: Colorway) -> List<Piece> {
  var pieces = left_and_right.map(side => {
    wing = [(0, -2), (15, -8), (18, -5), (18, 5), (15, 8), (0, 2)]
    outline = Outline.new(wing.map(((x, y)) => at(side * x, 6 + side * y)))
    Piece { outline, material: :felt(colorway.medium) }
  })

  pieces.push(stuffed(:button(colorway.dark), at(0, 6), 9, 9))
  pieces
}

fn stuffed(material: Material, center: Point, width: Int, height: Int, tilt: Int = 0) -> Piece {
  Piece { outline: Outline.oval(center, width * mm, height * mm, tilt, fullness: 2.3), material }
}

fn round(material: Material, center: Point, width: Int, height: Int) -> Piece {
  Piece { outline: Outline.oval(center, width * mm, height * mm), material }
}
