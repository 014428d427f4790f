// The `class` command, which saves one week's sheets for a list of children in one document.
import cli
import io
import ./booklet
import ./page { answers }
import ./roster
import ./seating { seat_class }
import ./sheet { Letters }
import ./year { Week }

pub data Options {
  seed: u64,         // the number that chooses the year's bears
  week: Week,        // which week to make
  weeks: Week = 36,  // how many weeks the year has
  keys: Bool,        // add each child's key
  letters: Bool,     // put each patch's letter on it too, for when it's cut out
  out: cli.File,     // save the document here
} where week <= weeks, "--week can't be more than --weeks"

pub Options is cli.Cli {
  seed as "-s --seed", weeks as "-w --weeks", out as "-o --out"
}

type WouldReplaceList {}

WouldReplaceList is Shown {
  fn text(self) -> LogLine { "--out names the list itself, which would be lost" }
}

pub fn run(list: Path, options: Options) {
  // Nothing is printed until the file is saved, and nothing is saved for a list that's refused.
  claim before Console.print(_) { save_document returned _ }
  claim before save_document(_, _) { roster.parse returned _ }

  children = roster.parse(io.read(list))
  out = options.out.path()
  if io.is_same_file(list, out) { fail WouldReplaceList {} }

  week = options.week
  seats = seat_class(children, year.seed_in(week, options.seed), year.level_in(week, options.weeks))
  letters = Letters.from_option(options.letters)
  save_document(out, booklet.document(seats, week, options.keys, letters))
  for seat in seats {
    Console.print(
      "{seat.name}: level {seat.puzzle.level}, seed {seat.seed}: {answers(seat.puzzle)}"
    )
  }
}

// A save's last step, which syncs the folder, can fail when the earlier file is already replaced.
// That counts as saved, since a failure tells the teacher that the earlier file is still there.
fn save_document(out: Path, document: Str) {
  earlier = io.stat(out)
  io.save(out, document) catch e {
    if io.stat(out) == earlier or io.read(out) != document.bytes { fail e }
    Log.line("teddy: the file was saved, but a power cut could undo that: {e}")
  }
}
