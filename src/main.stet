import cli
import io
import system { Setting }
import ./booklet
import ./key
import ./level { Level }
import ./maker { make_puzzle }
import ./page { answers }
import ./roster
import ./seating { seat_class }
import ./sheet
import ./year { Week }

// Makes missing-patch puzzles for preschoolers, as SVG pages.
// With --letters, sheet, year and class put each patch's letter on it too.
type Command =
  | sheet(SheetOptions)  // make a sheet: a bear with holes, and patches to choose from
  | key(KeyOptions)      // make the key to that sheet, which shows the mended bear
  // save a sheet and its key for each week, from easy to hard
  | year(folder: cli.File, YearOptions)
  // save one week's sheets for a list of children, and their answers, as one HTML file
  // a change to the list can change that child's sheet and every later one
  | class(list: cli.File, ClassOptions)

data SheetOptions {
  seed: u64,         // the number that chooses the bear
  level: Level = 1,  // from 1, with large differences, to 5, with small ones
  letters: Bool,     // put each patch's letter on it too, for when it's cut out
  out: cli.File?,    // save the page here, and don't print it
}

data KeyOptions {
  seed: u64,         // the number that chooses the bear
  level: Level = 1,  // from 1, with large differences, to 5, with small ones
  out: cli.File?,    // save the page here, and don't print it
}

data YearOptions {
  seed: u64,         // the number that chooses the year's bears
  weeks: Week = 36,  // how many weeks the year has
  letters: Bool,     // put each patch's letter on it too, for when it's cut out
}

data ClassOptions {
  seed: u64,         // the number that chooses the year's bears
  week: Week,        // which week to make
  weeks: Week = 36,  // how many weeks the year has
  keys: Bool,        // add each child's key
  letters: Bool,     // put each patch's letter on it too, for when it's cut out
  out: cli.File,     // save the document here
} where week <= weeks, "--week can't be more than --weeks"

Command is cli.Cli

SheetOptions is cli.Cli {
  seed as "-s --seed", level as "-l --level", out as "-o --out"
}

KeyOptions is cli.Cli {
  seed as "-s --seed", level as "-l --level", out as "-o --out"
}

YearOptions is cli.Cli { seed as "-s --seed", weeks as "-w --weeks" }

ClassOptions is cli.Cli {
  seed as "-s --seed", weeks as "-w --weeks", out as "-o --out"
}

fn main() -> u8 {
  // So nothing in a teacher's folder is removed or renamed.
  claim never uses files except [
    io.save,
    io.save_or_print,
    io.make_folders,
    io.lock,
    io.list_names,
    io.read,
    io.is_same_file,
    io.stat,
  ]

  command = cli.read<Command>("teddy") catch e { return cli.report(e) }
  run(command) catch e { return io.report(1, "teddy: {e}") }
  0
}

fn run(command: Command) {
  match command {
    :sheet(options) => write_sheet(options)
    :key(options) => write_key(options)
    :year(folder, options) => save_year("{without_last_dots(folder.setting())}", options)
    :class(list, options) => save_class(list.path(), options)
  }
}

fn write_sheet(options: SheetOptions) {
  picture = sheet.picture(make_puzzle(options.seed, options.level), options.seed, options.letters)
  io.save_or_print(options.out?.path(), add => add(picture))
}

fn write_key(options: KeyOptions) {
  picture = key.picture(make_puzzle(options.seed, options.level), options.seed)
  io.save_or_print(options.out?.path(), add => add(picture))
}

// bears/. is the folder bears, but no name can be added to that path, since /./ is a Path's marker.
fn without_last_dots(folder: Setting) -> Setting {
  var names = folder.split_settings("/")
  while names.size > 1 and names[names.size - 1] == "." { _ = names.pop() }

  var shorter = names[0]
  for name in names[1..] { shorter = "{shorter}/{name}" }

  // That leaves nothing of /., which is the root.
  if shorter.is_empty() { "{shorter}/" } else { shorter }
}

fn save_year(folder: Path, options: YearOptions) {
  io.make_folders(folder)
  _lock = io.lock("{folder}/")  // Two runs at once could leave one's sheet with the other's key.
  for week in 1..=options.weeks {
    seed = year.seed_in(week, options.seed)
    made = make_puzzle(seed, year.level_in(week, options.weeks))
    key_file: Path = "{folder}/{year.key_name(week)}"

    // An earlier year's key goes first, so that it's never beside the new sheet, even if we stop.
    io.save(key_file, key.unfinished())
    io.save("{folder}/{year.sheet_name(week)}", sheet.picture(made, seed, options.letters))
    io.save(key_file, key.picture(made, seed))
    Console.print("week {week}: level {made.level}, seed {seed}")
  }

  // A run whose output was lost fails as it exits, and should report only that.
  if Stdout.flush() is :done | :failed(:busy) { point_out_later_weeks(folder, options.weeks) }
}

// The year is saved by now, so nothing here makes it fail.
fn point_out_later_weeks(folder: Path, weeks: Week) {
  names = io.list_names(folder) catch e {
    Log.line("teddy: couldn't look for pages of later weeks: {e}")
    return
  }

  later = year.later_weeks(weeks, names).map(week => "{week}").join(", ")
  if not later.is_empty() {
    io.print_error(
      "teddy: the folder also has pages for later weeks, which were left alone: {later}"
    )
  }
}

type WouldReplaceList {}

WouldReplaceList is Shown {
  fn text(self) -> LogLine { "--out names the list itself, which would be lost" }
}

fn save_class(list: Path, options: ClassOptions) {
  // Nothing is printed until the file is saved, and nothing is saved for a list that's refused.
  claim before Console.print(_) { save_document returned _ }
  claim before save_document(_, _) { roster.parse returned _ }

  children = roster.parse(io.read(list))
  out = options.out.path()
  if io.is_same_file(list, out) { fail WouldReplaceList {} }

  week = options.week
  seats = seat_class(children, year.seed_in(week, options.seed), year.level_in(week, options.weeks))
  save_document(
    out,
    booklet.document(seats, week, has_keys: options.keys, has_tags: options.letters),
  )
  for seat in seats {
    Console.print(
      "{seat.name}: level {seat.puzzle.level}, seed {seat.seed}: {answers(seat.puzzle)}"
    )
  }
}

// A save's last step, which syncs the folder, can fail when the earlier file is already replaced.
// That counts as saved, since a failure tells the teacher that the earlier file is still there.
fn save_document(out: Path, document: Str) {
  earlier = io.stat(out)
  io.save(out, document) catch e {
    if io.stat(out) == earlier or io.read(out) != document.bytes { fail e }
    Log.line("teddy: the file was saved, but a power cut could undo that: {e}")
  }
}
