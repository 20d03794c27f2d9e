// thimble [--journal FILE] [VILLAGE]
//
// Plays The Growing Thimble, reading a command from each line of standard input.
import cli
import io
import ./journal_file { JournalFile }
import ./journey { Journey }
import ./progress { Progress }
import ./villages

// A pouring puzzle with vessels that grow. Type help in the game for its commands.
data Options {
  journal: cli.File?,         // keep your games and scores in this file
  village: villages.Number?,  // the number of the village to start in
}

Options is cli.Cli { journal as "--journal FILE", village as "VILLAGE" }

fn play(take journal: JournalFile?, village: villages.Number?) {
  claim never uses Console except [answer]
  claim never uses Stdout except [answer]

  var progress = journal?.saved else Progress(1)
  if village is some(number) { progress.travel(number) }

  var journey = Journey.resumed(progress), input = io.stdin()
  answer(journey.greeting(), journey.progress, edit journal)
  while not journey.is_over and input.read_line() is some(line) {
    reply = journey.respond(line)
    answer(reply, journey.progress, edit journal)
  }
}

fn answer(reply: Str, progress: Progress, edit journal: JournalFile?) {
  // With a journal, nothing is printed until the progress has been kept.
  claim before Console.print(_) {
    old journal is none or any JournalFile.keep(_, kept) returned _ { kept == progress }
  }

  if edit journal is some(file) { file.keep(progress) }
  Console.print("{reply}\n")
}

fn main() -> u8 {
  options = cli.read<Options>("thimble") catch e { return cli.report(e) }
  {
    journal = if options.journal is some(file) { JournalFile.open(file.path()) } else { none }
    play(journal, options.village)
  } catch e {
    return io.report(2, "thimble: {e}")
  }

  0
}
