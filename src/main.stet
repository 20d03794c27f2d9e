// thimble
//
// Plays The Growing Thimble, reading a command from each line of standard input.
import cli
import io
import ./journey { Journey }

// A pouring puzzle with vessels that grow. Type help in the game for its commands.
data Options {}

Options is cli.Cli {}

fn play(take start: Journey) {
  var journey = start, input = io.stdin()
  Console.print("{journey.greeting()}\n")
  while not journey.is_over and input.read_line() is some(line) {
    Console.print("{journey.respond(line.utf8_lossy())}\n")
  }
}

fn main() -> u8 {
  _ = cli.read<Options>("thimble") catch e { return cli.report(e) }
  play(Journey(0)) catch e { return io.report(2, "thimble: {e}") }
  0
}
