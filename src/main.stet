import cli
import io
import ./booklet
import ./key
import ./level { Level }
import ./maker { make_puzzle }
import ./page { answers }
import ./roster
import ./seating { seat_class }
import ./sheet
import ./year { Week }
import ./year_command

// Makes missing-patch puzzles for preschoolers, as SVG pages.
// With --letters, sheet, year and class put each patch's letter on it too.
type Command =
  | sheet(SheetOptions)  // make a sheet: a bear with holes, and patches to choose from
  | key(KeyOptions)      // make the key to that sheet, which shows the mended bear
  // save a sheet and its key for each week, from easy to hard
  | year(folder: cli.File, year_command.Options)
  // save one week's sheets for a list of children, and their answers, as one HTML file
  // a change to the list can change that child's sheet and every later one
  | class(list: cli.File, ClassOptions)

data SheetOptions {
  seed: u64,         // the number that chooses the bear
  level: Level = 1,  // from 1, with large differences, to 5, with small ones
  letters: Bool,     // put each patch's letter on it too, for when it's cut out
  out: cli.File?,    // save the page here, and don't print it
}

data KeyOptions {
  seed: u64,         // the number that chooses the bear
  level: Level = 1,  // from 1, with large differences, to 5, with small ones
  out: cli.File?,    // save the page here, and don't print it
}

data ClassOptions {
  seed: u64,         // the number that chooses the year's bears
  week: Week,        // which week to make
  weeks: Week = 36,  // how many weeks the year has
  keys: Bool,        // add each child's key
  letters: Bool,     // put each patch's letter on it too, for when it's cut out
  out: cli.File,     // save the document here
} where week <= weeks, "--week can't be more than --weeks"

Command is cli.Cli

SheetOptions is cli.Cli {
  seed as "-s --seed", level as "-l --level", out as "-o --out"
}

KeyOptions is cli.Cli {
  seed as "-s --seed", level as "-l --level", out as "-o --out"
}

ClassOptions is cli.Cli {
  seed as "-s --seed", weeks as "-w --weeks", out as "-o --out"
}

fn main() -> u8 {
  // So nothing in a teacher's folder is removed or renamed.
  claim never uses files except [
    io.save,
    io.save_or_print,
    io.make_folders,
    io.lock,
    io.list_names,
    io.read,
    io.is_same_file,
    io.stat,
  ]

  command = cli.read<Command>("teddy") catch e { return cli.report(e) }
  run(command) catch e { return io.report(1, "teddy: {e}") }
  0
}

fn run(command: Command) {
  match command {
    :sheet(options) => write_sheet(options)
    :key(options) => write_key(options)
    :year(folder, options) => year_command.run(folder, options)
    :class(list, options) => save_class(list.path(), options)
  }
}

fn write_sheet(options: SheetOptions) {
  picture = sheet.picture(make_puzzle(options.seed, options.level), options.seed, options.letters)
  io.save_or_print(options.out?.path(), add => add(picture))
}

fn write_key(options: KeyOptions) {
  picture = key.picture(make_puzzle(options.seed, options.level), options.seed)
  io.save_or_print(options.out?.path(), add => add(picture))
}

type WouldReplaceList {}

WouldReplaceList is Shown {
  fn text(self) -> LogLine { "--out names the list itself, which would be lost" }
}

fn save_class(list: Path, options: ClassOptions) {
  // Nothing is printed until the file is saved, and nothing is saved for a list that's refused.
  claim before Console.print(_) { save_document returned _ }
  claim before save_document(_, _) { roster.parse returned _ }

  children = roster.parse(io.read(list))
  out = options.out.path()
  if io.is_same_file(list, out) { fail WouldReplaceList {} }

  week = options.week
  seats = seat_class(children, year.seed_in(week, options.seed), year.level_in(week, options.weeks))
  save_document(
    out,
    booklet.document(seats, week, has_keys: options.keys, has_tags: options.letters),
  )
  for seat in seats {
    Console.print(
      "{seat.name}: level {seat.puzzle.level}, seed {seat.seed}: {answers(seat.puzzle)}"
    )
  }
}

// A save's last step, which syncs the folder, can fail when the earlier file is already replaced.
// That counts as saved, since a failure tells the teacher that the earlier file is still there.
fn save_document(out: Path, document: Str) {
  earlier = io.stat(out)
  io.save(out, document) catch e {
    if io.stat(out) == earlier or io.read(out) != document.bytes { fail e }
    Log.line("teddy: the file was saved, but a power cut could undo that: {e}")
  }
}
