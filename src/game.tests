import ./random_play { QuickVillage, Step, Steps, first_wanted, moves_for }
import ./villages

fn game_after(start: Position, steps: [Step]) -> Game {
  var game = Game(start)
  for step in steps {
    for move in moves_for(step, game.position()) { game.make(move) }
  }

  game
}

// Compares the two as they stand, and again after each undo.
fn expect_same_as_replayed(take game: Game) {
  var replayed = Game.replayed(game.start(), game.moves)
  for pours in reverse 0..=game.pours() {
    game.rewind(pours)
    replayed.rewind(pours)
    expect replayed.position() == game.position() and replayed.moves == game.moves
    expect replayed.best_route() == game.best_route() and replayed.par() == game.par()
    expect replayed.pours_to_undo() == game.pours_to_undo()
  }
}

test "a replayed game is the game that was played" (number: QuickVillage, steps: Steps) {
  set_time_limit(120s)
  allowed = first_wanted(16, steps, step => step is :best_move | :allowed_move(_))
  expect_same_as_replayed(game_after(villages.numbered(number).start, allowed))
}

test "a replayed game knows which pour lost it" {
  var game = game_after(villages.numbered(1).start, List.filled(each(0..=6), Step.best_move))
  while game.position().spring > 0 {
    game.make(if game.position().vessels[0].water > 0 { :empty(0) } else { :fill(0) })
  }

  expect game.is_hopeless()
  expect_same_as_replayed(game)
}

test "a position that comes round again has its best route, even if its search was put off" {
  start = villages.numbered(5).start
  moves: List<Move> = [:fill(1), :pour(1, 2), :pour(2, 1)]
  var game = Game.replayed(start, moves)
  for move in moves[1..] {
    game.make(move)
    expect game.best_route() is not none and game.best_route() == shortest_win(game.position())
  }
}
