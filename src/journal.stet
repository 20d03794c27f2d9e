// The journal's text. Each Progress has just one spelling, and nothing else is read.
import ./position { Move }
import ./progress { Progress }
import ./villages

const heading = "The Growing Thimble journal"

// The first line that's wrong or missing, counting from 1.
pub data WrongLine { line: Int }

pub fn encode(progress: Progress) -> Text {
  var text = "{heading}\nat {progress.number}\n"
  for number in 1..=villages.count {
    if progress.bests.get(number) is some(best) { text += "best {number}: {route(number, best)}\n" }

    if progress.games.get(number) is some(moves) {
      text += "game {number}: {route(number, moves)}\n"
    }
  }

  text + "end\n"
}

fn route(number: villages.Number, moves: [Move]) -> Text {
  moves.map(move => villages.numbered(number).spelling(move)).join(", ")
}

pub fn decode(contents: [u8]) -> Progress {
  text = contents.utf8_lossy()
  var lines = text.split('\n').list()
  unfinished = lines.pop()  // Whatever follows the last line break isn't a whole line.

  if lines.get(0) != heading { fail WrongLine { line: 1 } }
  here = read_place(lines.get(1) else "") else fail WrongLine { line: 2 }

  var progress = Progress(here), done = 2
  for number in 1..=villages.count {
    if lines.get(done)?.strip_prefix("best {number}: ") is some(spelled) {
      done += 1
      best = read_route(number, spelled) else fail WrongLine { line: done }
      if not progress.restore_best(number, best) { fail WrongLine { line: done } }
    }

    if lines.get(done)?.strip_prefix("game {number}: ") is some(spelled) {
      done += 1
      moves = read_route(number, spelled) else fail WrongLine { line: done }
      if not progress.restore_game(number, moves) { fail WrongLine { line: done } }
    }
  }

  if lines.get(done) != "end" { fail WrongLine { line: done + 1 } }
  if lines.size > done + 1 or unfinished != "" { fail WrongLine { line: done + 2 } }
  progress
}

fn read_place(line: Str) -> villages.Number? {
  for number in 1..=villages.count {
    if line == "at {number}" { return number }
  }

  none
}

// This doesn't use commands.parse, which also takes words that are cut short or left out.
fn read_route(number: villages.Number, spelled: Str) -> List<Move>? {
  village = villages.numbered(number)
  known = Map.of(village.start.candidate_moves(), move => (village.spelling(move), move))
  var moves = List<Move>()
  for words in spelled.split_text(", ") { moves.push(try known.get(words)) }

  moves
}
