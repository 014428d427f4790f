import cli
import io
import ./key
import ./level { Level }
import ./maker { make_puzzle }
import ./puzzle { Puzzle }
import ./sheet

// Makes missing-patch puzzles for preschoolers, as SVG pages.
type Command =
  | sheet(PageOptions)  // make a sheet: a bear with holes, and patches to choose from
  | key(PageOptions)    // make the key to that sheet, which shows the mended bear

data PageOptions {
  seed: u64,         // the number that chooses the bear
  level: Level = 1,  // from 1, with large differences, to 5, with small ones
  out: cli.File?,    // save the page here, and don't print it
}

Command is cli.Cli

PageOptions is cli.Cli {
  seed as "-s --seed", level as "-l --level", out as "-o --out"
}

fn main() -> u8 {
  command = cli.read<Command>("teddy") catch e { return cli.report(e) }
  run(command) catch e { return io.report(1, "teddy: {e}") }
  0
}

fn run(command: Command) {
  match command {
    :sheet(options) => write_page(options, sheet.picture)
    :key(options) => write_page(options, key.picture)
  }
}

fn write_page(options: PageOptions, draw: fn(Puzzle, u64) -> Text) {
  picture = draw(make_puzzle(options.seed, options.level), options.seed)
  io.save_or_print(options.out?.path(), add => add(picture))
}
