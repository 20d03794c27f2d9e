// Why a game's positions are those of a real sequence of moves.
part of game

// The count of pours is honest: that many moves really do lead from the start to that position.
pub proof fn was_played(game: Game, pours: Int) {
  require 0 <= pours <= game.pours()
  claim any moves: List<Move> {
    moves.size == pours and played(game.start(), moves) == game.position_after(pours)
  }

  if pours > 0 {
    was_played(game, pours - 1)
    spec before = game.position_after(pours - 1)
    spec after = game.position_after(pours)
    prove follows(before, after)
    prove every moves: List<Move>, move: Move {
      if moves.size == pours - 1
          and played(game.start(), moves) == before
          and before.after(move) == after {
        any longer: List<Move> {
          longer.size == pours and played(game.start(), longer) == after
        }
      }
    } by {
      prove played(game.start(), moves + [move]) == after
    }
  }
}
