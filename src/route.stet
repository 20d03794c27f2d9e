// Reads the parts of a line as moves, and tries them all before any is made.
import ./commands
import ./position { Move, Position }
import ./screen
import ./solver { played }
import ./villages { Village }

// The first part that isn't understood, can't be made or follows the win, counting from 1.
pub data BadMove { number: Int, message: Text }

// Each part is read in the position that the ones before it lead to.
pub fn read(parts: [Text], village: Village, start: Position) -> List<Move> {
  claim if succeeds {
    is_reading(result, parts, village, start) and is_playable(start, result)
  }

  // A line is only refused for a part that's bad once all those before it have been made.
  claim if fails BadMove { number, .. } {
    1 <= number <= parts.size and any moves: List<Move> {
      is_reading(moves, parts[..number - 1], village, start)
        and is_playable(start, moves)
        and played(start, moves) is some(position)
        and is_bad(parts[number - 1], village, position)
    }
  }

  var moves = List<Move>(), position = copy start
  for at, words in parts {
    invariant is_reading(moves, parts[..at], village, start) and is_playable(start, moves)
    invariant played(start, moves) == position

    number = at + 1
    if at > 0 and position.is_won() { fail BadMove { number, message: screen.would_win(at) } }

    move = commands.parse_move(words, village, position) catch e {
      fail BadMove { number, message: screen.advice(village, position, e) }
    }

    if screen.objection(village, position, move) is some(message) {
      fail BadMove { number, message }
    }

    position = position.after(move) else panic("a move that isn't refused has an outcome")
    moves.push(move)
  }

  moves
}

// True if each move is what its part means, once the moves before it have been made.
pub spec fn is_reading(moves: [Move], parts: [Text], village: Village, start: Position) -> Bool {
  moves.size == parts.size and every at in 0..moves.size {
    played(start, moves[..at]) is some(position)
      and commands.parse_move(parts[at], village, position) returns move
      and move == moves[at]
  }
}

// True if the rules allow each move, and none comes after a win.
pub spec fn is_playable(start: Position, moves: [Move]) -> Bool {
  every at in 0..moves.size {
    played(start, moves[..at]) is some(position)
      and not position.is_won()
      and position.refusal(moves[at]) is none
  }
}

spec fn is_bad(text: Str, village: Village, position: Position) -> Bool {
  if commands.parse_move(text, village, position) returns move {
    position.is_won() or position.refusal(move) is not none
  } else {
    true
  }
}
