// A whole sitting at the game: takes each line that's typed, and returns what to print.
import ./commands { Command }
import ./game { Game }
import ./position { Move }
import ./progress { Progress, agrees_with_its_moves, is_win, stops_at_a_win }
import ./route
import ./screen
import ./solver { played }
import ./villages { Village }

part proofs/journey

pub type Journey { pub readonly progress: Progress, game: Game, pub readonly is_over: Bool = false }
  // The game in hand is the one that's recorded for this village.
  claim @game.start() == villages.numbered(@progress.number).start
  claim @game.moves == @progress.moves_in(@progress.number)

// No score is below the par that any game in that village gives.
pub proof fn scores_never_beat_par(progress: Progress, number: villages.Number, game: Game) {
  require game.start() == villages.numbered(number).start
  claim if progress.bests.get(number) is some(best) { game.par() is some(par) and par <= best.size }
}

pub fn Journey.new(number: villages.Number) -> Journey {
  claim result.number() == number and result.is_just_arrived()
  claim result.progress.bests.is_empty() and result.progress.games.is_empty() and not result.is_over

  Journey.resumed(Progress(number))
}

pub fn Journey.resumed(take progress: Progress) -> Journey {
  claim result.progress == old progress and not result.is_over

  Journey { game: progress.game_in_hand(), progress }
}

fn Journey.number(self) -> villages.Number { @progress.number }

fn Journey.village(self) -> read Village {
  from constants

  villages.numbered(@number())
}

pub fn Journey.greeting(self) -> Text { "{screen.welcome}\n\n{screen.arrival(@number(), @game)}" }

pub fn Journey.respond(edit self, line: [u8]) -> Text {
  claim terminates

  // A line that isn't understood changes nothing.
  spec was = old self
  claim if commands.parse(line, was.village(), was.game.position()) fails { identical(self, was) }
  claim if commands.parse(line, was.village(), was.game.position()) returns command {
    if was.is_unmoved_by(command) { identical(self, was) } else { is_obeyed(was, command, self) }
  }

  // Nor does one that's long enough to have been cut short on its way.
  claim if line.size > 4000 { identical(self, was) }

  // Asking to travel never changes the game unless it leads to another village.
  claim if commands.parse(line, was.village(), was.game.position()) returns command {
    if command is :next | :visit(_) and @number() == was.number() { identical(self, was) }
  }

  // Nothing that's done in one village changes another's game or score.
  claim spares_other_villages(was, self)

  // Only undo or restart takes pours from an unwon game.
  claim if commands.parse(line, was.village(), was.game.position()) returns command {
    command is :undo(_) | :restart or keeps_every_pour(was, self)
  }

  // Each warning that a move has earned is in the reply.
  claim if @number() == was.number() and @game.pours() > was.game.pours() {
    every warning in screen.warnings(@village(), @game) { result.contains(warning) }
  }

  // So is each that was earned earlier in the line.
  claim if @number() == was.number() { @is_warned_in(result, was.game.pours()) }

  // When the game changes, the reply has the square as it stands afterward. An earlier square could
  // say "Hopeless" of a game that isn't.
  claim if @game != was.game { @is_shown_in(result) }

  command = commands.parse(line, @village(), @game.position()) catch e { return e.message }
  match command {
    :make(move) => @make(move)
    :make_several(parts) => @make_several(parts)
    :undo(pours) => @undo(pours)
    :restart => @undo(@game.pours())
    :hint => screen.hint(@village(), @game)
    :look => screen.square(@village(), @game)
    :next => @walk_on()
    :list_villages => screen.village_list(@progress)
    :visit(number) if number == @number() => screen.already_here(@village(), @game)
    :visit(number) => @visit(number)
    :help => screen.help()
    :quit => {
      @is_over = true
      "Goodbye."
    }
  }
}

spec fn Journey.is_shown_in(self, reply: Str) -> Bool {
  reply.contains(screen.square(@village(), @game))
}

// True if the reply has the warnings of the game as it stood after each pour since those.
spec fn Journey.is_warned_in(self, reply: Str, earlier_pours: Int) -> Bool {
  every pours in earlier_pours + 1..=@game.pours() {
    any then: Game {
      is_stage_of(@game, pours, then)
        and every warning in screen.warnings(@village(), then) { reply.contains(warning) }
    }
  }
}

spec fn is_stage_of(game: Game, pours: Int, then: Game) -> Bool {
  0 < pours <= game.pours() and then.start() == game.start() and then.moves == game.moves[..pours]
}

spec fn spares_other_villages(was: Journey, now: Journey) -> Bool {
  every other: villages.Number {
    if other != was.number() {
      now.progress.moves_in(other) == was.progress.moves_in(other)
        and now.progress.bests.get(other) == was.progress.bests.get(other)
    }
  }
}

spec fn keeps_every_pour(was: Journey, now: Journey) -> Bool {
  every number: villages.Number {
    is_win(number, was.progress.moves_in(number))
      or was.progress.moves_in(number).is_prefix_of(now.progress.moves_in(number))
  }
}

// True if the command is refused, only asks for something, or has nowhere else to go.
spec fn Journey.is_unmoved_by(self, command: Command) -> Bool {
  match command {
    :make(move) => @game.position().is_won() or @game.position().refusal(move) is not none
    :make_several(parts) => route.read(parts, @village(), @game.position()) fails
    :undo(pours) => pours > @game.pours()
    :restart => @game.pours() == 0
    :hint | :look | :list_villages | :help => true
    :next => @is_in_last_thirsty_village()
    :visit(number) => number == @number()
    :quit => false
  }
}

spec fn Journey.is_in_last_thirsty_village(self) -> Bool {
  not @progress.bests.has(@number())
    and every other: villages.Number { other == @number() or @progress.bests.has(other) }
}

// What any other command does, and what it leaves alone.
spec fn is_obeyed(was: Journey, command: Command, now: Journey) -> Bool {
  now.is_over == (was.is_over or command is :quit)
    and (command is :next | :visit(_) or now.number() == was.number())
    and if command is :make(_) | :make_several(_) and now.game.position().is_won() {
      is_scored(was, now)
    } else {
      now.progress.bests == was.progress.bests
    }
    and match command {
      :make(move) => was.game.position().after(move) == now.game.position()
        and now.game.moves == was.game.moves + [move]
        and is_rewound(now.game, 1, was.game)
      :make_several(parts) => route.read(parts, was.village(), was.game.position()) returns moves
        and now.game.moves == was.game.moves + moves
        and is_rewound(now.game, parts.size, was.game)
      :undo(pours) => is_rewound(was.game, pours, now.game)
      :restart => is_rewound(was.game, was.game.pours(), now.game)
      :next => now.number() == was.next_village() and keeps_unwon_games(was, now)
      :visit(number) => now.number() == number and keeps_unwon_games(was, now)
      :quit | :hint | :look | :list_villages | :help => now.game == was.game
    }
}

// A win is kept unless an earlier one was as short, and no other village's score changes.
spec fn is_scored(was: Journey, now: Journey) -> Bool {
  kept = now.progress.bests.get(now.number())
  (if was.progress.bests.get(now.number()) is some(best) and best.size <= now.game.pours() {
    kept == best
  } else {
    kept == now.game.moves
  })
    and every other: villages.Number {
      other == now.number() or now.progress.bests.get(other) == was.progress.bests.get(other)
    }
}

// Each village has the game that it had, unless that was won, and then it starts afresh.
spec fn keeps_unwon_games(was: Journey, now: Journey) -> Bool {
  every number: villages.Number {
    if is_win(number, was.progress.moves_in(number)) {
      now.progress.moves_in(number).is_empty()
    } else {
      now.progress.moves_in(number) == was.progress.moves_in(number)
    }
  }
}

// True if `shorter` is `longer` without that many of its last pours.
spec fn is_rewound(longer: Game, pours: Int, shorter: Game) -> Bool {
  pours >= 0
    and shorter.pours() == longer.pours() - pours
    and shorter.moves == longer.moves[..shorter.pours()]
    and every at in 0..=shorter.pours() { shorter.position_after(at) == longer.position_after(at) }
}

spec fn Journey.is_just_arrived(self) -> Bool {
  @game.pours() == 0 and @game.position() == @village().start
}

fn Journey.make(edit self, move: Move) -> Text {
  spec was = old self
  claim if was.is_unmoved_by(:make(move)) {
    identical(self, was)
  } else {
    is_obeyed(was, :make(move), self) and @is_shown_in(result)
  }

  claim spares_other_villages(was, self) and @is_warned_in(result, was.game.pours())
  claim if @game.pours() > was.game.pours() {
    every warning in screen.warnings(@village(), @game) { result.contains(warning) }
  }

  if screen.objection(@village(), @game.position(), move) is some(message) { return message }
  @play([move])
}

fn Journey.make_several(edit self, parts: [Text]) -> Text {
  proved require parts.size > 0
  spec was = old self
  claim if was.is_unmoved_by(:make_several(parts)) {
    identical(self, was)
  } else {
    is_obeyed(was, :make_several(parts), self) and @is_shown_in(result)
  }

  claim spares_other_villages(was, self) and @is_warned_in(result, was.game.pours())
  claim if @game.pours() > was.game.pours() {
    every warning in screen.warnings(@village(), @game) { result.contains(warning) }
  }

  moves = route.read(parts, @village(), @game.position()) catch e {
    return "Move {e.number}: {e.message}"
  }

  @play(moves)
}

// Makes moves that are known to be allowed. Tells of each in turn, and then shows the square.
fn Journey.play(edit self, moves: [Move]) -> Text {
  proved require moves.size > 0 and route.is_playable(@game.position(), moves)
  spec was = old self
  claim @game.moves == was.game.moves + moves and is_rewound(@game, moves.size, was.game)
  claim played(was.game.position(), moves) == @game.position()
  claim if @game.position().is_won() {
    is_scored(was, self)
  } else {
    @progress.bests == was.progress.bests
  }

  claim @number() == was.number() and spares_other_villages(was, self)
  claim @is_shown_in(result) and @is_warned_in(result, was.game.pours())
  claim every warning in screen.warnings(@village(), @game) { result.contains(warning) }

  proof agrees_with_its_moves(@number(), @game)
  village = @village()
  var parts = List<Text>()
  for at, move in moves {
    invariant @game.moves == was.game.moves + moves[..at] and is_rewound(@game, at, was.game)
    invariant played(was.game.position(), moves[..at]) == @game.position()
    invariant stops_at_a_win(@game)
    invariant if at > 0 {
      every warning in screen.warnings(village, @game) { parts.has(warning) }
    }

    invariant every pours in was.game.pours() + 1..=@game.pours() {
      any then: Game {
        is_stage_of(@game, pours, then)
          and every warning in screen.warnings(village, then) { parts.has(warning) }
      }
    }

    before = copy @game.position()
    @game.make(move) catch _ { panic("each move is allowed") }
    parts.push(screen.narration(village, move, before, @game.position()))
    parts.append(screen.warnings(village, @game))
  }

  @progress.record(@game)
  parts.push(screen.square(village, @game))
  if @game.position().is_won() {
    parts.push("\n{screen.victory(village, @game)}\n{screen.way_onward(@progress)}")
  }

  proof joined_has_each(parts, "\n")
  parts.join("\n")
}

fn Journey.undo(edit self, pours: Int) -> Text {
  proved require pours > 0 or pours == @game.pours()
  spec was = old self
  claim if pours == 0 or pours > was.game.pours() {
    identical(self, was)
  } else {
    is_rewound(was.game, pours, @game) and @progress.bests == was.progress.bests
  }

  claim @game.pours() <= (old self).game.pours()
  claim if @game != (old self).game { @is_shown_in(result) }

  if @game.pours() == 0 { return "You haven't poured anything yet." }
  if pours > @game.pours() { return "You've only made {screen.pours(@game.pours())}." }
  proof agrees_with_its_moves(@number(), @game)
  @game.rewind(@game.pours() - pours)
  @progress.record(@game)
  "You take back {screen.pours(pours)}.\n{screen.square(@village(), @game)}"
}

fn Journey.walk_on(edit self) -> Text {
  claim @is_shown_in(result)

  next = @next_village()
  if next == @number() { screen.last_thirsty(@village(), @game) } else { @visit(next) }
}

// The road is a ring, and passes by any village that's been served, unless they all have.
fn Journey.next_village(self) -> villages.Number {
  claim every other: villages.Number {
    if not @progress.bests.has(other) {
      not @progress.bests.has(result) and @steps_to(result) <= @steps_to(other)
    }
  }

  claim if every other: villages.Number { @progress.bests.has(other) } { @steps_to(result) == 1 }
  claim (result == @number()) == @is_in_last_thirsty_village()

  ahead = List.filled_by(villages.count, steps => (@number() + steps) % villages.count + 1)
  prove every other: villages.Number { ahead[@steps_to(other) - 1] == other }
  ahead.first_where(number => not @progress.bests.has(number)) else ahead[0]
}

// How far along the road a village is. This one is a whole round away.
spec fn Journey.steps_to(self, number: villages.Number) -> Int {
  if number > @number() { number - @number() } else { number + villages.count - @number() }
}

fn Journey.visit(edit self, number: villages.Number) -> Text {
  proved require number != @number()
  claim keeps_unwon_games(old self, self)
  claim @is_shown_in(result)

  @progress.travel(number)
  @game = @progress.game_in_hand()
  screen.arrival(number, @game)
}
