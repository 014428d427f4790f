import cli
import io
import ./class_command
import ./key
import ./level { Level }
import ./maker { make_puzzle }
import ./sheet { Letters }
import ./year_command

// Makes missing-patch puzzles for preschoolers, as SVG pages.
// With --letters, sheet, year and class put each patch's letter on it too.
type Command =
  | sheet(SheetOptions)  // make a sheet: a bear with holes, and patches to choose from
  | key(KeyOptions)      // make the key to that sheet, which shows the mended bear
  // save a sheet and its key for each week, from easy to hard
  | year(folder: cli.File, year_command.Options)
  // save one week's sheets for a list of children, and their answers, as one HTML file
  // a change to the list can change that child's sheet and every later one
  | class(list: cli.File, class_command.Options)

data SheetOptions {
  seed: u64,         // the number that chooses the bear
  level: Level = 1,  // from 1, with large differences, to 5, with small ones
  letters: Bool,     // put each patch's letter on it too, for when it's cut out
  out: cli.File?,    // save the page here, and don't print it
}

data KeyOptions {
  seed: u64,         // the number that chooses the bear
  level: Level = 1,  // from 1, with large differences, to 5, with small ones
  out: cli.File?,    // save the page here, and don't print it
}

Command is cli.Cli

SheetOptions is cli.Cli {
  seed as "-s --seed", level as "-l --level", out as "-o --out"
}

KeyOptions is cli.Cli {
  seed as "-s --seed", level as "-l --level", out as "-o --out"
}

fn main() -> u8 {
  // So nothing in a teacher's folder is removed or renamed.
  claim never uses files except [
    io.save,
    io.save_or_print,
    io.make_folders,
    io.lock,
    io.list_names,
    io.read,
    io.is_same_file,
    io.stat,
  ]

  command = cli.read<Command>("teddy") catch e { return cli.report(e) }
  run(command) catch e { return io.report(1, "teddy: {e}") }
  0
}

fn run(command: Command) {
  match command {
    :sheet(SheetOptions { seed, level, letters, out }) => {
      made = make_puzzle(seed, level)
      save_or_print(out, sheet.picture(made, seed, Letters.from_option(letters)))
    }
    :key(KeyOptions { seed, level, out }) => {
      save_or_print(out, key.picture(make_puzzle(seed, level), seed))
    }
    :year(folder, options) => year_command.run(folder, options)
    :class(list, options) => class_command.run(list.path(), options)
  }
}

fn save_or_print(out: cli.File?, picture: Str) {
  io.save_or_print(out?.path(), add => add(picture))
}
