import cli
import io
import ./key
import ./level { Level }
import ./maker { make_puzzle }
import ./puzzle { Puzzle }
import ./sheet
import ./year { Week }

// Makes missing-patch puzzles for preschoolers, as SVG pages.
type Command =
  | sheet(PageOptions)  // make a sheet: a bear with holes, and patches to choose from
  | key(PageOptions)    // make the key to that sheet, which shows the mended bear
  // save a sheet and its key for each week, from easy to hard
  | year(folder: cli.File, YearOptions)

data PageOptions {
  seed: u64,         // the number that chooses the bear
  level: Level = 1,  // from 1, with large differences, to 5, with small ones
  out: cli.File?,    // save the page here, and don't print it
}

data YearOptions {
  seed: u64,         // the number that chooses the year's bears
  weeks: Week = 36,  // how many weeks the year has
}

Command is cli.Cli

PageOptions is cli.Cli {
  seed as "-s --seed", level as "-l --level", out as "-o --out"
}

YearOptions is cli.Cli { seed as "-s --seed", weeks as "-w --weeks" }

fn main() -> u8 {
  // So nothing in a teacher's folder is removed or renamed.
  claim never uses files except [io.save, io.save_or_print, io.make_folders, io.lock, io.list_names]

  command = cli.read<Command>("teddy") catch e { return cli.report(e) }
  run(command) catch e { return io.report(1, "teddy: {e}") }
  0
}

fn run(command: Command) {
  match command {
    :sheet(options) => write_page(options, sheet.picture)
    :key(options) => write_page(options, key.picture)
    :year(folder, options) => save_year(folder.path(), options)
  }
}

fn write_page(options: PageOptions, draw: fn(Puzzle, u64) -> Text) {
  picture = draw(make_puzzle(options.seed, options.level), options.seed)
  io.save_or_print(options.out?.path(), add => add(picture))
}

fn save_year(folder: Path, options: YearOptions) {
  io.make_folders(folder)
  _lock = io.lock("{folder}/")  // Two runs at once could leave one's sheet with the other's key.
  for week in 1..=options.weeks {
    seed = year.seed_in(week, options.seed)
    made = make_puzzle(seed, year.level_in(week, options.weeks))
    key_file: Path = "{folder}/{year.key_name(week)}"

    // An earlier year's key goes first, so that it's never beside the new sheet, even if we stop.
    io.save(key_file, key.unfinished())
    io.save("{folder}/{year.sheet_name(week)}", sheet.picture(made, seed))
    io.save(key_file, key.picture(made, seed))
    Console.print("week {week}: level {made.level}, seed {seed}")
  }

  // A run whose output was lost fails as it exits, and should report only that.
  if Stdout.flush() is :done | :failed(:busy) { point_out_later_weeks(folder, options.weeks) }
}

// The year is saved by now, so nothing here makes it fail.
fn point_out_later_weeks(folder: Path, weeks: Week) {
  names = io.list_names(folder) catch e {
    Log.line("teddy: couldn't look for pages of later weeks: {e}")
    return
  }

  later = year.later_weeks(weeks, names).map(week => "{week}").join(", ")
  if not later.is_empty() {
    io.print_error(
      "teddy: the folder also has pages for later weeks, which were left alone: {later}"
    )
  }
}
