// Plans a school year of sheets, which get harder as the weeks go by.
import random
import ./level { Level, hardest }

const max_weeks = 53

// A week's number, or a count of weeks.
pub type Week = Int where 1 <= it <= max_weeks

pub fn level_in(week: Week, weeks: Week) -> Level {
  claim if week == 1 { result == 1 }
  claim if week == weeks and weeks > 1 { result == hardest }

  if weeks == 1 { 1 } else { min(1 + hardest * (week - 1) / (weeks - 1), hardest) }
}

pub proof fn no_week_is_easier(earlier: Week, later: Week, weeks: Week) {
  claim if earlier <= later { level_in(earlier, weeks) <= level_in(later, weeks) }
}

// Each week has its own seed, which is short enough to type. Years whose seeds are neighbors start
// at unrelated numbers, so that they don't share most of their bears.
pub fn seed_in(week: Week, year_seed: u64) -> u64 {
  var rng = random.new(year_seed)
  u64(100 * rng.below(100_000) + week)
}

pub fn sheet_name(week: Week) -> Text { "sheet-{week.zero_pad(2)}.svg" }
pub fn key_name(week: Week) -> Text { "key-{week.zero_pad(2)}.svg" }

// The weeks after a year's last that have a page among these file names, in rising order.
pub fn later_weeks(weeks: Week, names: [Text]) -> List<Week> {
  var later = List<Week>()
  for week in weeks + 1..=max_weeks {
    if names.has(sheet_name(week)) or names.has(key_name(week)) { later.push(week) }
  }

  later
}

test "a folder's later weeks are found in any order" (weeks: Week, pages: List<(Bool, Week)>) {
  names = pages.map(((is_key, week)) => if is_key { key_name(week) } else { sheet_name(week) })
  later = pages.map(((_, week)) => week).filter(week => week > weeks)
  expect later_weeks(weeks, names) == Set.of(later).keys().sorted()
}

test "the levels share a year evenly" {
  levels = List.filled_by(36, index => level_in(index + 1, 36))
  expect [1, 2, 3, 4, 5].map(wanted => levels.count(found => found == wanted)) == [7, 7, 7, 7, 8]
}

test "a year of five weeks or more skips no level" {
  weeks = each(5..=53)
  expect Set.of(List.filled_by(weeks, index => level_in(index + 1, weeks))).size == 5
}

test "two years don't repeat a seed" {
  expect Set.of(List.filled_by(2 * 53, index => seed_in(index % 53 + 1, u64(index / 53)))).size
    == 2 * 53
}

test "a year has the seeds that it had in the first release" {
  expect [seed_in(1, 2027), seed_in(3, 2027)] == [5_257_401, 5_257_403]
}
