// Reads the parts of a line as moves, and tries them all before any is made.
import ./commands
import ./position { Move, Position }
import ./screen
import ./villages { Village }

// The first part that isn't understood or can't be made, counting from 1.
pub data BadMove { number: Int, message: Text }

// Each part is read in the position that the ones before it lead to.
pub fn read(parts: [Text], village: Village, start: Position) -> List<Move> {
  var moves = List<Move>(), position = copy start
  for at, words in parts {
    number = at + 1
    move = commands.parse_move(words, village, position) catch e {
      fail BadMove { number, message: e.message }
    }

    if screen.objection(village, position, move) is some(message) {
      fail BadMove { number, message }
    }

    position = position.after(move) else panic("a move that isn't refused has an outcome")
    moves.push(move)
  }

  moves
}
