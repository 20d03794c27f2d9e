// How the rules about a village's moves follow from those about a game's positions.
part of progress

proof fn can_stop_at(number: villages.Number, moves: [Move], pours: Int) {
  require 0 <= pours <= moves.size
  claim if can_be_played(number, moves) { can_be_played(number, moves[..pours]) }
}

pub proof fn agrees_with_its_moves(number: villages.Number, game: Game) {
  require game.start() == villages.numbered(number).start
  claim is_win(number, game.moves) == game.position().is_won()
  claim can_be_played(number, game.moves) == stops_at_a_win(game)

  was_played(game, game.pours())
  prove game.moves[..game.pours()] == game.moves
  prove every pours in 0..game.pours() {
    is_win(number, game.moves[..pours]) == game.position_after(pours).is_won()
  } by {
    was_played(game, pours)
  }
}
