// A whole sitting at the game: takes each line that's typed, and returns what to print.
import ./commands { Command }
import ./game { Game }
import ./position { Move }
import ./progress { Progress, agrees_with_its_moves, is_win, stops_at_a_win }
import ./route
import ./screen
import ./solver { played }
import ./villages { Village }

part specs/journey, proofs/journey

pub type Journey { pub readonly progress: Progress, game: Game, pub readonly is_over: Bool = false }
  // The game in hand is the one that's recorded for this village.
  claim @game.start() == villages.numbered(@progress.number).start
  claim @game.moves == @progress.moves_in(@progress.number)

pub fn Journey.resumed(take progress: Progress) -> Journey {
  claim result.progress == old progress and not result.is_over

  Journey { game: progress.game_in_hand(), progress }
}

fn Journey.number(self) -> villages.Number { @progress.number }

fn Journey.village(self) -> read Village {
  from constants

  villages.numbered(@number())
}

pub fn Journey.greeting(self) -> Text { screen.greeting(@number(), @game) }

pub fn Journey.respond(edit self, line: [u8]) -> Text {
  claim terminates

  spec was = old self
  spec typed = commands.parse(line, was.village(), was.game.position()) catch _ { none }

  // A command is obeyed, if there's anything to do. Any other line changes nothing.
  claim if typed is some(command) and not was.is_unmoved_by(command) {
    is_obeyed(was, command, self)
  } else {
    identical(self, was)
  }

  // A line that's long enough to have been cut short on its way changes nothing, whatever it holds.
  claim if line.size > 4000 { identical(self, was) }

  // Asking to travel never changes the game unless it leads to another village.
  claim if typed is some(:next | :visit(_)) and @number() == was.number() { identical(self, was) }

  // Only undo or restart takes pours from an unwon game.
  claim typed is some(:undo(_) | :restart) or keeps_every_pour(was, self)

  // Nothing that's done in one village changes another's game or score.
  claim spares_other_villages(was, self)

  // Each notice that any of the line's moves has earned is in the reply.
  claim if @number() == was.number() { @has_notices_in(result, was.game.pours()) }

  // When the game changes, the reply has the square as it stands afterward. An earlier square could
  // say "Hopeless" of a game that isn't.
  claim if @game != was.game { @is_shown_in(result) }

  command = commands.parse(line, @village(), @game.position()) catch e {
    return screen.advice(@village(), @game.position(), e)
  }

  match command {
    :make(move) => @make(move)
    :make_several(parts) => @make_several(parts)
    :undo(pours) => @undo(pours)
    :restart => @undo(@game.pours())
    :hint => screen.hint(@village(), @game)
    :look => screen.square(@village(), @game)
    :next => @walk_on()
    :list_villages => screen.village_list(@progress)
    :visit(number) if number == @number() => screen.already_here(@village(), @game)
    :visit(number) => @visit(number)
    :help => screen.help()
    :quit => {
      @is_over = true
      screen.goodbye
    }
  }
}

fn Journey.make(edit self, move: Move) -> Text {
  if screen.objection(@village(), @game.position(), move) is some(message) { return message }
  @play([move])
}

fn Journey.make_several(edit self, parts: [Text]) -> Text {
  proved require parts.size > 0

  moves = route.read(parts, @village(), @game.position()) catch e {
    return screen.bad_move(e.number, e.message)
  }

  @play(moves)
}

// Makes moves that are known to be allowed. Tells of each in turn, and then shows the square.
fn Journey.play(edit self, moves: [Move]) -> Text {
  proved require moves.size > 0 and route.is_playable(@game.position(), moves)
  spec was = old self
  claim @game.moves == was.game.moves + moves and is_rewound(@game, moves.size, was.game)
  claim played(was.game.position(), moves) == @game.position()
  claim if @game.position().is_won() {
    is_scored(was, self)
  } else {
    @progress.bests == was.progress.bests
  }

  claim @number() == was.number() and spares_other_villages(was, self)
  claim @is_shown_in(result) and @has_notices_in(result, was.game.pours())

  proof agrees_with_its_moves(@number(), @game)
  village = @village()
  var passages = List<Text>()
  for at, move in moves {
    invariant @game.moves == was.game.moves + moves[..at] and is_rewound(@game, at, was.game)
    invariant played(was.game.position(), moves[..at]) == @game.position()
    invariant stops_at_a_win(@game)  // Only such a game can be recorded.
    invariant every pours in was.game.pours() + 1..=@game.pours() {
      any then: Game {
        is_stage_of(@game, pours, then)
          and every notice in screen.notices(village, then) { passages.has(notice) }
      }
    }

    before = copy @game.position()
    @game.make(move) catch _ { panic("each move is allowed") }
    passages.push(screen.narration(village, move, before, @game.position()))
    passages.append(screen.notices(village, @game))
  }

  @progress.record(@game)
  passages.push(screen.square(village, @game))
  if @game.position().is_won() { passages.push(screen.victory(village, @game, @progress)) }

  proof joined_has_each(passages, "\n")
  passages.join("\n")
}

fn Journey.undo(edit self, pours: Int) -> Text {
  proved require pours > 0 or pours == @game.pours()
  spec was = old self
  claim if pours == 0 or pours > was.game.pours() {
    identical(self, was)
  } else {
    is_rewound(was.game, pours, @game) and @progress.bests == was.progress.bests
  }

  claim @game.pours() <= was.game.pours()
  claim if @game != was.game { @is_shown_in(result) }

  if @game.pours() == 0 { return screen.nothing_to_undo }
  if pours > @game.pours() { return screen.too_few_to_undo(@game) }
  proof agrees_with_its_moves(@number(), @game)
  @game.rewind(@game.pours() - pours)
  @progress.record(@game)
  screen.undone(@village(), @game, pours)
}

fn Journey.walk_on(edit self) -> Text {
  claim @is_shown_in(result)

  next = @next_village()
  if next == @number() { screen.last_thirsty(@village(), @game) } else { @visit(next) }
}

// The road is a ring, and passes by any village that's been served, unless they all have.
fn Journey.next_village(self) -> villages.Number {
  claim every other: villages.Number {
    if not @progress.bests.has(other) {
      not @progress.bests.has(result) and @steps_to(result) <= @steps_to(other)
    }
  }

  claim if every other: villages.Number { @progress.bests.has(other) } { @steps_to(result) == 1 }
  claim (result == @number()) == @is_in_last_thirsty_village()

  ahead = List.filled_by(villages.count, steps => (@number() + steps) % villages.count + 1)
  prove every other: villages.Number { ahead[@steps_to(other) - 1] == other }
  ahead.first_where(number => not @progress.bests.has(number)) else ahead[0]
}

fn Journey.visit(edit self, number: villages.Number) -> Text {
  proved require number != @number()
  claim keeps_unwon_games(old self, self)
  claim @is_shown_in(result)

  @progress.travel(number)
  @game = @progress.game_in_hand()
  screen.arrival(number, @game)
}
