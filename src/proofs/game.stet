// Why a game's positions are those of its moves, and why a hopeless game stays so.
part of game

// The moves really do lead from the start to that position.
pub proof fn was_played(game: Game, pours: Int) {
  require 0 <= pours <= game.pours()
  claim played(game.start(), game.moves[..pours]) == game.position_after(pours)

  if pours > 0 { was_played(game, pours - 1) }
}

// So a game that's replayed has the same position, and the same ones to undo to.
pub proof fn moves_decide_positions(first: Game, second: Game, pours: Int) {
  require first.start() == second.start(), first.moves == second.moves, 0 <= pours <= first.pours()
  claim first.position_after(pours) == second.position_after(pours)

  was_played(first, pours)
  was_played(second, pours)
}

spec fn is_trail(positions: [Position], moves: [Move]) -> Bool {
  positions.size == moves.size + 1 and every pours in 1..positions.size {
    positions[pours - 1].after(moves[pours - 1]) == positions[pours]
  }
}

proof fn stays_hopeless(positions: [Position], moves: [Move], earlier: Int, later: Int) {
  require is_trail(positions, moves), 0 <= earlier <= later < positions.size
  require is_lost_for_good(positions[earlier]), moves.size <= Size.max_items()
  claim every rest: List<Move> { not wins(positions[later], rest) } by {
    leads_on(positions, moves, earlier, later)
    goes_on_from(positions[earlier], moves[earlier..later], positions[later], rest)
  }
}

proof fn leads_on(positions: [Position], moves: [Move], earlier: Int, later: Int) {
  require is_trail(positions, moves), 0 <= earlier <= later < positions.size
  claim played(positions[earlier], moves[earlier..later]) == positions[later]
  decreases later - earlier

  if earlier < later { leads_on(positions, moves, earlier, later - 1) }
}

proof fn goes_on_from(before: Position, first: [Move], after: Position, rest: [Move]) {
  require played(before, first) == after
  claim played(before, first + rest) == played(after, rest)

  if rest.size > 0 { goes_on_from(before, first, after, rest[..rest.size - 1]) }
}
