// Steps in the proofs of a puzzle's smallest difference, its answers and the search's near misses.
// None of this runs.
part of puzzle

// Only the true patch has no difference, and no other's is too small for the level.
spec fn are_graded(missing: Swatch, patches: [Patch], level: Level) -> Bool {
  every patch in patches {
    width = difference(missing, patch.swatch)
    if patch.swatch.turn_to_mend(missing) is none { width >= min_break(level) } else { width <= 0 }
  }
}

proof fn valid_patches_are_graded(missing: Swatch, patches: [Patch], level: Level) {
  require has_one_answer(missing, patches, min_break(level))
  claim are_graded(missing, patches, level)

  prove every patch in patches {
    if patch.swatch.turn_to_mend(missing) is not none { difference(missing, patch.swatch) <= 0 }
  } by {
    a_true_patch_has_no_difference(missing, patch.swatch)
  }
}

proof fn a_true_patch_has_no_difference(missing: Swatch, patch: Swatch) {
  claim if patch.turn_to_mend(missing) is not none { difference(missing, patch) <= 0 }

  if patch.turn_to_mend(missing) is some(turn) { prove not breaks(missing, patch.turned(turn), 1) }
}

proof fn only_one_fits(missing: Swatch, patches: [Patch], width: Int, answer: Answer) {
  require width >= 2 * mm and has_one_answer(missing, patches, width)
  require answer.patch < patches.size
    and patches[answer.patch].swatch.turned(answer.turn) == missing
  claim every other in 0..patches.size {
    other == answer.patch or is_visibly_wrong(missing, patches[other].swatch)
  }

  prove every i in 0..patches.size {
    if always_breaks(missing, patches[i].swatch, width) {
      is_visibly_wrong(missing, patches[i].swatch)
    }
  } by {
    wide_breaks_are_visible(missing, patches[i].swatch, width)
  }
}

proof fn wide_breaks_are_visible(missing: Swatch, patch: Swatch, width: Int) {
  require width >= 2 * mm
  claim if always_breaks(missing, patch, width) { is_visibly_wrong(missing, patch) }

  prove every laid: Swatch {
    every stretch: Stretch {
      if is_break(missing, laid, stretch) { not laid.continues(missing) }
    }
  } by {
    // A break's first probe is on the edge, which is part of the square.
    edge.a_break_ends_the_pattern(missing, laid, stretch)
  }
}

pub proof fn no_near_miss_of_itself(missing: Swatch, level: Level) {
  claim not is_near_miss(missing, missing, level)

  wide_breaks_are_visible(missing, missing, min_break(level))
}
