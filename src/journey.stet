// A whole sitting at the game: takes each line that's typed, and returns what to print.
import ./commands { Command }
import ./game { Game, was_played }
import ./position { Move }
import ./screen
import ./solver { wins }
import ./villages { Village }

part proofs/journey

pub type Journey {
  number: villages.Number,
  game: Game,
  scores: Map<villages.Number, Int> = Map(),  // The fewest pours, for each village that's served.
  pub readonly is_over: Bool = false,
}
  // The game is the puzzle of the village that it's scored for.
  claim @game.start() == villages.numbered(@number).start
  // Each score is the length of a real win.
  claim every number, best in @scores { can_be_won_in(number, best) }

spec fn can_be_won_in(number: villages.Number, pours: Int) -> Bool {
  any moves: List<Move> {
    wins(villages.numbered(number).start, moves) and moves.size == pours
  }
}

// No score is below the par that any game in that village gives.
pub proof fn scores_never_beat_par(journey: Journey, number: villages.Number, game: Game) {
  require game.start() == villages.numbered(number).start
  claim if journey.scores.get(number) is some(best) { game.par() is some(par) and par <= best }
}

pub fn Journey.new(number: villages.Number) -> Journey {
  claim result.number == number and result.is_just_arrived()
  claim result.scores.is_empty() and not result.is_over

  Journey { number, game: Game(villages.numbered(number).start) }
}

fn Journey.village(self) -> read Village {
  from constants

  villages.numbered(@number)
}

pub fn Journey.greeting(self) -> Text { "{screen.welcome}\n\n{screen.arrival(@number, @game)}" }

pub fn Journey.respond(edit self, line: Str) -> Text {
  claim terminates

  // A line that isn't understood changes nothing.
  spec was = old self
  claim if commands.parse(line, was.village(), was.game.position()) fails { identical(self, was) }
  claim if commands.parse(line, was.village(), was.game.position()) returns command {
    if was.is_unmoved_by(command) { identical(self, was) } else { is_obeyed(was, command, self) }
  }

  // Asking to travel never changes the game unless it leads to another village.
  claim if commands.parse(line, was.village(), was.game.position()) returns command {
    if command is :next | :visit(_) and @number == was.number { identical(self, was) }
  }

  // Each warning that a move has earned is in the reply.
  claim if @game.pours() > was.game.pours() {
    every warning in screen.warnings(@village(), @game) { result.contains(warning) }
  }

  // When the game changes, the reply has the square as it stands afterward. An earlier square could
  // say "Hopeless" of a game that isn't.
  claim if @game != was.game { @is_shown_in(result) }

  command = commands.parse(line, @village(), @game.position()) catch e { return e.message }
  match command {
    :make(move) => @make(move)
    :undo(pours) => @undo(pours)
    :restart => @undo(@game.pours())
    :hint => screen.hint(@village(), @game)
    :look => screen.square(@village(), @game)
    :next => @walk_on()
    :list_villages => screen.village_list(@number, @scores)
    :visit(number) if number == @number => screen.already_here(@village(), @game)
    :visit(number) => @visit(number)
    :help => screen.help()
    :quit => {
      @is_over = true
      "Goodbye."
    }
  }
}

spec fn Journey.is_shown_in(self, reply: Str) -> Bool {
  reply.contains(screen.square(@village(), @game))
}

// True if the command is refused, only asks for something, or has nowhere else to go.
spec fn Journey.is_unmoved_by(self, command: Command) -> Bool {
  match command {
    :make(move) => @game.position().is_won() or @game.position().refusal(move) is not none
    :undo(pours) => pours > @game.pours()
    :restart => @game.pours() == 0
    :hint | :look | :list_villages | :help => true
    :next => @is_in_last_thirsty_village()
    :visit(number) => number == @number
    :quit => false
  }
}

spec fn Journey.is_in_last_thirsty_village(self) -> Bool {
  not @scores.has(@number)
    and every other: villages.Number { other == @number or @scores.has(other) }
}

// What any other command does, and what it leaves alone.
spec fn is_obeyed(was: Journey, command: Command, now: Journey) -> Bool {
  now.is_over == (was.is_over or command is :quit)
    and (command is :next | :visit(_) or now.number == was.number)
    and if command is :make(_) and now.game.position().is_won() {
      is_scored(was, now)
    } else {
      now.scores == was.scores
    }
    and match command {
      :make(move) => was.game.position().after(move) == now.game.position()
        and now.game.pours() == was.game.pours() + 1
        and is_rewound(now.game, 1, was.game)
      :undo(pours) => is_rewound(was.game, pours, now.game)
      :restart => is_rewound(was.game, was.game.pours(), now.game)
      :next => now.number == was.next_village() and now.is_just_arrived()
      :visit(number) => now.number == number and now.is_just_arrived()
      :quit | :hint | :look | :list_villages | :help => now.game == was.game
    }
}

// A win is kept unless an earlier one was shorter, and no other village's score changes.
spec fn is_scored(was: Journey, now: Journey) -> Bool {
  pours = now.game.pours()
  now.scores.get(now.number) == min(pours, was.scores.get(now.number) else pours)
    and every other: villages.Number {
      other == now.number or now.scores.get(other) == was.scores.get(other)
    }
}

// True if `shorter` is `longer` without that many of its last pours.
spec fn is_rewound(longer: Game, pours: Int, shorter: Game) -> Bool {
  pours >= 0
    and shorter.pours() == longer.pours() - pours
    and every at in 0..=shorter.pours() { shorter.position_after(at) == longer.position_after(at) }
}

spec fn Journey.is_just_arrived(self) -> Bool {
  @game.pours() == 0 and @game.position() == @village().start
}

fn Journey.make(edit self, move: Move) -> Text {
  spec was = old self
  claim if was.is_unmoved_by(:make(move)) {
    identical(self, was)
  } else {
    is_obeyed(was, :make(move), self) and @is_shown_in(result)
  }

  claim if @game.pours() > was.game.pours() {
    every warning in screen.warnings(@village(), @game) { result.contains(warning) }
  }

  village = @village()
  before = copy @game.position()
  if before.is_won() { return screen.already_won }
  @game.make(move) catch reason { return screen.refusal(village, before, reason) }

  after = @game.position()
  var parts: List<Text> = [screen.narration(village, move, before, after)]
  parts.append(screen.warnings(village, @game))
  parts.push(screen.square(village, @game))
  if after.is_won() {
    proof was_played(@game, @game.pours())
    edit best = @scores.get_or_insert(@number, @game.pours())
    best = min(best, @game.pours())
    parts.push("\n{screen.victory(village, @game)}\n{screen.way_onward(@scores)}")
  }

  proof joined_has_each(parts, "\n")
  parts.join("\n")
}

fn Journey.undo(edit self, pours: Int) -> Text {
  claim @game.pours() <= (old self).game.pours()
  claim if @game != (old self).game { @is_shown_in(result) }

  if @game.pours() == 0 { return "You haven't poured anything yet." }
  if pours > @game.pours() { return "You've only made {screen.pours(@game.pours())}." }
  @game.rewind(@game.pours() - pours)
  "You take back {screen.pours(pours)}.\n{screen.square(@village(), @game)}"
}

fn Journey.walk_on(edit self) -> Text {
  claim @is_shown_in(result)

  next = @next_village()
  if next == @number { screen.last_thirsty(@village(), @game) } else { @visit(next) }
}

// The road is a ring, and passes by any village that's been served, unless they all have.
fn Journey.next_village(self) -> villages.Number {
  claim every other: villages.Number {
    if not @scores.has(other) {
      not @scores.has(result) and @steps_to(result) <= @steps_to(other)
    }
  }

  claim if every other: villages.Number { @scores.has(other) } { @steps_to(result) == 1 }
  claim (result == @number) == @is_in_last_thirsty_village()

  ahead = List.filled_by(villages.count, steps => (@number + steps) % villages.count + 1)
  prove every other: villages.Number { ahead[@steps_to(other) - 1] == other }
  ahead.first_where(number => not @scores.has(number)) else ahead[0]
}

// How far along the road a village is. This one is a whole round away.
spec fn Journey.steps_to(self, number: villages.Number) -> Int {
  if number > @number { number - @number } else { number + villages.count - @number }
}

fn Journey.visit(edit self, number: villages.Number) -> Text {
  proved require number != @number
  claim @game.pours() == 0 and @is_shown_in(result)

  @game = Game(villages.numbered(number).start)
  @number = number
  screen.arrival(number, @game)
}
