// lightning [--seed N]
import cli
import random
import ./land { Land }
import ./maps

// A Century of Lightning: be warden of a dry mountain forest for a hundred years.
data Options {
  seed: Int?,  // the same seed gives the same mountain and the same storms
}

Options is cli.Cli { seed as "--seed N" }

fn main() -> u8 {
  options = cli.read<Options>("lightning") catch e { return cli.report(e) }
  var rng = random.new(options.seed else Random.below(1_000_000))
  for line in maps.forest_map(Land.generate(edit rng)) { Console.print(line) }
  0
}
