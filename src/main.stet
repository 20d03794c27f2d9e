// thimble [VILLAGE]
//
// Plays The Growing Thimble, reading a command from each line of standard input.
import cli
import io
import ./journey { Journey }
import ./villages

// A pouring puzzle with vessels that grow. Type help in the game for its commands.
data Options {
  village: villages.Number = 1,  // the number of the village to start in
}

Options is cli.Cli { village as "VILLAGE" }

fn play(take start: Journey) {
  var journey = start, input = io.stdin()
  Console.print("{journey.greeting()}\n")
  while not journey.is_over and input.read_line() is some(line) {
    Console.print("{journey.respond(line.utf8_lossy())}\n")
  }
}

fn main() -> u8 {
  options = cli.read<Options>("thimble") catch e { return cli.report(e) }
  play(Journey(options.village)) catch e { return io.report(2, "thimble: {e}") }
  0
}
