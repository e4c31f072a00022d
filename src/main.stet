// lightning [--seed N]
import cli
import io
import ./session { Session }

// A Century of Lightning: be warden of a dry mountain forest for a hundred years.
data Options {
  seed: Int?,  // the same seed gives the same mountain and the same storms
}

Options is cli.Cli { seed as "--seed N" }

fn print(lines: [Text]) {
  for line in lines { Console.print(line) }
}

fn main() -> u8 {
  options = cli.read<Options>("lightning") catch e { return cli.report(e) }
  var session = Session.new(options.seed else Random.below(1_000_000)), input = io.stdin()
  print(session.opening())
  while not session.has_quit {
    line = input.read_line() catch e { return io.report(1, "lightning: {e}") }
    print(session.reply((line else break).utf8_lossy()))
  }

  0
}
