// All that the player has done, as moves: the best win and the game in hand in each village.
import ./game { Game, was_played }
import ./position { Move, Position }
import ./solver { played, wins }
import ./villages

part proofs/progress

pub type Progress {
  pub readonly number: villages.Number,  // The village that the player is in.
  pub readonly bests: Map<villages.Number, List<Move>> = Map(),
  pub readonly games: Map<villages.Number, List<Move>> = Map(),  // Only those that have pours.
}
  // Each score is a real win, and each game is one that the rules allow.
  claim every number, best in @bests { can_be_played(number, best) and is_win(number, best) }
  claim every number, moves in @games { moves.size > 0 and can_be_played(number, moves) }

  // A won game has been scored, and lasts only until the player leaves.
  claim every number, moves in @games {
    if is_win(number, moves) {
      number == @number and @bests.get(number) is some(best) and best.size <= moves.size
    }
  }

// True if the rules allow each move in that village, and none comes after a win.
pub spec fn can_be_played(number: villages.Number, moves: [Move]) -> Bool {
  played(villages.numbered(number).start, moves) is not none
    and every pours in 0..moves.size { not is_win(number, moves[..pours]) }
}

pub spec fn is_win(number: villages.Number, moves: [Move]) -> Bool {
  wins(villages.numbered(number).start, moves)
}

pub spec fn stops_at_a_win(game: Game) -> Bool {
  every pours in 0..game.pours() { not game.position_after(pours).is_won() }
}

// Returns where the moves lead, or none if they can't be played.
fn outcome(number: villages.Number, moves: [Move]) -> Position? {
  claim (result is not none) == can_be_played(number, moves)
  claim if result is not none { result == played(villages.numbered(number).start, moves) }

  var position = copy villages.numbered(number).start
  for at, move in moves {
    proof can_stop_at(number, moves, at + 1)
    if position.is_won() { return none }
    position = try position.after(move)
  }

  position
}

pub fn Progress.new(number: villages.Number) -> Progress {
  claim result.number == number and result.bests.is_empty() and result.games.is_empty()

  Progress { number }
}

pub fn Progress.moves_in(self, number: villages.Number) -> [Move] { @games.get(number) else [] }

pub fn Progress.game_in_hand(self) -> Game {
  Game.replayed(villages.numbered(@number).start, @moves_in(@number))
}

pub fn Progress.has_won_game(self, number: villages.Number) -> Bool {
  claim result == is_win(number, @moves_in(number))

  end = outcome(number, @moves_in(number)) else panic("each game can be played")
  end.is_won()
}

// Makes that the game in this village, and scores it if it's won.
pub fn Progress.record(edit self, game: Game) {
  proved require game.start() == villages.numbered(@number).start
  proved require stops_at_a_win(game)

  proof agrees_with_its_moves(@number, game)
  if game.pours() == 0 { _ = @games.swap_remove(@number) } else { @games[@number] = game.moves }
  if game.position().is_won() {
    edit best = @bests.get_or_insert(@number, game.moves)
    if game.pours() < best.size { best = game.moves }
  }
}

// A village that's left won starts afresh. Any other keeps its game.
pub fn Progress.travel(edit self, number: villages.Number) {
  if number != @number and @has_won_game(@number) { _ = @games.swap_remove(@number) }
  @number = number
}

// Gives a village that has no score its best win. Returns false if play couldn't have.
pub fn Progress.restore_best(edit self, number: villages.Number, moves: List<Move>) -> Bool {
  require not @bests.has(number)
  claim result == (can_be_played(number, moves) and is_win(number, moves))

  end = outcome(number, moves) else return false
  if not end.is_won() { return false }
  @bests[number] = moves
  true
}

// Gives a village its game. Returns false if play couldn't have left that game there.
pub fn Progress.restore_game(edit self, number: villages.Number, moves: List<Move>) -> Bool {
  end = outcome(number, moves) else return false
  is_scored = @bests.get(number) is some(best) and best.size <= moves.size
  if moves.is_empty() or (end.is_won() and not (number == @number and is_scored)) { return false }
  @games[number] = moves
  true
}
