// What the search has to offer for each hole, beyond what makes a puzzle valid. These terms are for
// the claims in maker.stet, which are proved of the search itself.
import ./edge
import ./fabric { Fabric }
import ./geometry { mm }
import ./level { Level }
import ./puzzle { Flaw, Hole, Patch, Puzzle, always_breaks, is_near_miss }
import ./swatch { Swatch }

// The counts and the level 3 are written out here, so that a slip in level.stet is caught.
pub spec fn is_well_made(made: Puzzle) -> Bool {
  made.holes.size == [2, 3, 3, 4, 5][made.level - 1]
    and are_offered(made.holes, made.patches, made.level)
    and if made.level >= 3 {
      every flaw: Flaw {
        any patch in made.patches { patch.flaw == flaw }
      }
    } else {
      every patch in made.patches { patch.swatch.turn == 0 }
    }
}

// Each hole is fair and has its three patches, and there are no others.
pub spec fn are_offered(holes: [Hole], patches: [Patch], level: Level) -> Bool {
  patches.size == 3 * holes.size
    and (every index in 0..holes.size { has_offer(patches, index) })
    and (every hole in holes { edge.is_fair(hole.missing()) })
    and every patch in patches {
      patch.hole < holes.size
        and is_cut_for(patch, holes[patch.hole], level)
        and not is_mirrored_stripes(patch)
    }
}

// The patch as it was cut, before it was turned for the sheet.
pub spec fn unturned(patch: Patch) -> Patch {
  Patch { ..patch, swatch: Swatch { ..patch.swatch, turn: 0 } }
}

// The patch is what the key calls it, and if it's wrong, its difference is in the level's range.
spec fn is_cut_for(patch: Patch, hole: Hole, level: Level) -> Bool {
  cut = unturned(patch).swatch
  flaw = patch.flaw else return cut == hole.missing()
  has_only(flaw, cut, hole.missing()) and is_near_miss(hole.missing(), cut, level)
}

// The swatch differs from the missing one in just this way.
pub spec fn has_only(flaw: Flaw, cut: Swatch, missing: Swatch) -> Bool {
  match flaw {
    :shifted => cut.center != missing.center and cut == Swatch { ..missing, center: cut.center }
    :mirrored => cut == Swatch { ..missing, is_mirrored: true }
    :rewoven => cut.fabric.thread != missing.fabric.thread
      and cut.fabric == Fabric { ..missing.fabric, thread: cut.fabric.thread }
      and not cut.is_mirrored
  }
}

// The hole with this index has its true patch, and two wrong ones.
spec fn has_offer(patches: [Patch], hole: Int) -> Bool {
  (any patch in patches { patch.hole == hole and patch.flaw is none }) and any a in patches {
    any b in patches { is_wrong_pair(a, b, hole) }
  }
}

// They have different flaws, and differ from each other by 2 mm however the second is turned.
spec fn is_wrong_pair(a: Patch, b: Patch, hole: Int) -> Bool {
  a.hole == hole
    and b.hole == hole
    and a.flaw is not none
    and b.flaw is not none
    and a.flaw != b.flaw
    and always_breaks(unturned(a).swatch, unturned(b).swatch, 2 * mm)
}

spec fn is_mirrored_stripes(patch: Patch) -> Bool {
  patch.swatch.is_mirrored and patch.swatch.fabric.motif.pattern is :striped
}

// One hole's patches, before they're mixed with the others.
pub spec fn is_offer_for(patches: [Patch], hole: Hole, index: Int, level: Level) -> Bool {
  patches.size == 3
    and patches[0].flaw is none
    and is_wrong_pair(patches[1], patches[2], index)
    and every patch in patches { belongs_to(patch, hole, index, level) }
}

pub spec fn belongs_to(patch: Patch, hole: Hole, index: Int, level: Level) -> Bool {
  patch.hole == index
    and patch.swatch.turn == 0
    and is_cut_for(patch, hole, level)
    and not is_mirrored_stripes(patch)
}

// A mirrored square of stripes would fit again once it's turned.
pub spec fn can_pair(flaws: [Flaw; 2], fabric: Fabric) -> Bool {
  flaws[0] != flaws[1] and not (fabric.motif.pattern is :striped and flaws.has(:mirrored))
}
