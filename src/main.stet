import cli
import io
import random
import ./draw
import ./geometry { Point, mm }
import ./sewing
import ./svg

// Draws a patchwork bear as SVG.
data Options {
  seed: u64,  // the number that chooses the bear
}

Options is cli.Cli

fn main() -> u8 {
  options = cli.read<Options>("teddy") catch e { return cli.report(e) }
  var rng = random.new(options.seed)
  teddy = draw.whole_bear(sewing.sew_bear(edit rng))
  picture = svg.document("A bear", [svg.moved(Point { x: 92 * mm, y: 92 * mm }, [teddy])])
  io.with_stdout(add => add(picture)) catch e { return io.report(1, "teddy: {e}") }
  0
}
