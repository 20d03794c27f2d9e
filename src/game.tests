import ./villages

type Choice = Int where 0 <= it <= 23
type Step = best_move | any_move(Choice)
type Steps = List<Step> where it.size <= 16

fn game_after(start: Position, steps: [Step]) -> Game {
  var game = Game(start)
  for step in steps {
    moves = match step {
      :best_move => copy game.best_route()?.first_items(1) else []
      :any_move(_) =>
        game.position().candidate_moves().filter(move => game.position().refusal(move) is none)
    }

    choice = if step is :any_move(number) { number } else { 0 }
    if moves.size > 0 { game.make(moves[choice % moves.size]) }
  }

  game
}

// Compares the two as they stand, and again after each undo.
fn expect_same_as_replayed(take game: Game) {
  var replayed = Game.replayed(game.start(), game.moves)
  for pours in reverse 0..=game.pours() {
    game.rewind(pours)
    replayed.rewind(pours)
    expect replayed.position() == game.position() and replayed.moves == game.moves
    expect replayed.best_route() == game.best_route() and replayed.par() == game.par()
    expect replayed.pours_to_undo() == game.pours_to_undo()
  }
}

type EarlyVillage = Int where 1 <= it <= 9  // These have the quickest searches.

test "a replayed game is the game that was played" (number: EarlyVillage, steps: Steps) {
  set_time_limit(120s)
  expect_same_as_replayed(game_after(villages.numbered(number).start, steps))
}

test "a replayed game knows which pour lost it" {
  var game = game_after(villages.numbered(1).start, List.filled(each(0..=6), Step.best_move))
  while game.position().spring > 0 {
    game.make(if game.position().vessels[0].water > 0 { :empty(0) } else { :fill(0) })
  }

  expect game.is_hopeless()
  expect_same_as_replayed(game)
}

test "a position that comes round again has its best route, even if its search was put off" {
  start = villages.numbered(5).start
  moves: List<Move> = [:fill(1), :pour(1, 2), :pour(2, 1)]
  var game = Game.replayed(start, moves)
  for move in moves[1..] {
    game.make(move)
    expect game.best_route() is not none and game.best_route() == shortest_win(game.position())
  }
}
