fn seeds_for(list: Str, weeks_seed: u64, weeks_level: Level) -> List<u64> {
  seat_class(roster.parse(list), weeks_seed, weeks_level).map(seat => seat.seed)
}

// Ben's answers are E, C, and those of 7029401 are F, C.
test "a child passes over a seed that has one of a neighbor's answers" {
  set_time_limit(120s)
  expect seeds_for("Ana\nBen\nCleo\nDev", 7_029_201, 1)
    == [7_029_201, 7_029_301, 7_029_501, 7_029_601]
}

test "a child passes over as many seeds as it takes, whatever the two levels are" {
  set_time_limit(120s)
  expect seeds_for("Dev, 1\nEli, +4\nFay, -4", 5_257_718, 3) == [5_257_718, 5_258_018, 5_258_118]
}

test "a child who's alone gets the week's seed" { expect seeds_for("Ana, 2", 53, 1) == [53] }
