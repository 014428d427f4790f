// The `year` command, which saves a sheet and its key for each week in a folder.
import cli
import io
import system { Setting }
import ./key
import ./maker { make_puzzle }
import ./sheet { Letters }
import ./year { Week }

pub data Options {
  seed: u64,         // the number that chooses the year's bears
  weeks: Week = 36,  // how many weeks the year has
  letters: Bool,     // put each patch's letter on it too, for when it's cut out
}

pub Options is cli.Cli { seed as "-s --seed", weeks as "-w --weeks" }

pub fn run(given: cli.File, options: Options) {
  folder: Path = "{without_last_dots(given.setting())}"
  letters = Letters.from_option(options.letters)

  io.make_folders(folder)
  _lock = io.lock("{folder}/")  // Two runs at once could leave one's sheet with the other's key.
  for week in 1..=options.weeks {
    seed = year.seed_in(week, options.seed)
    made = make_puzzle(seed, year.level_in(week, options.weeks))
    key_file: Path = "{folder}/{year.key_name(week)}"

    // An earlier year's key goes first, so that it's never beside the new sheet, even if we stop.
    io.save(key_file, key.unfinished())
    io.save("{folder}/{year.sheet_name(week)}", sheet.picture(made, seed, letters))
    io.save(key_file, key.picture(made, seed))
    Console.print("week {week}: level {made.level}, seed {seed}")
  }

  // A run whose output was lost fails as it exits, and should report only that.
  if Stdout.flush() is :done | :failed(:busy) { point_out_later_weeks(folder, options.weeks) }
}

// The year is saved by now, so nothing here makes it fail.
fn point_out_later_weeks(folder: Path, weeks: Week) {
  names = io.list_names(folder) catch e {
    Log.line("teddy: couldn't look for pages of later weeks: {e}")
    return
  }

  later = year.later_weeks(weeks, names).map(week => "{week}").join(", ")
  if not later.is_empty() {
    io.print_error(
      "teddy: the folder also has pages for later weeks, which were left alone: {later}"
    )
  }
}

// bears/. is the folder bears, but no name can be added to that path, since /./ is a Path's marker.
fn without_last_dots(folder: Setting) -> Setting {
  var names = folder.split_settings("/")
  while names.size > 1 and names[names.size - 1] == "." { _ = names.pop() }

  var shorter = names[0]
  for name in names[1..] { shorter = "{shorter}/{name}" }

  // That leaves nothing of /., which is the root.
  if shorter.is_empty() { "{shorter}/" } else { shorter }
}
