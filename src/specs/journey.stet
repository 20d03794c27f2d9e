// The terms that journey.stet's claims are written in. None of this runs. Some of it repeats the
// code on purpose, so that one slip can't change both.
part of journey

// True if the command is refused, only asks for something, or has nowhere else to go.
spec fn Journey.is_unmoved_by(self, command: Command) -> Bool {
  match command {
    :make(move) => @game.position().is_won() or @game.position().refusal(move) is not none
    :make_several(parts) => route.read(parts, @village(), @game.position()) fails
    :undo(pours) => pours > @game.pours()
    :restart => @game.pours() == 0
    :hint | :look | :list_villages | :help => true
    :next => @is_in_last_thirsty_village()
    :visit(number) => number == @number()
    :quit => false
  }
}

// What any other command does, and what it leaves alone.
spec fn is_obeyed(was: Journey, command: Command, now: Journey) -> Bool {
  now.is_over == (was.is_over or command is :quit)
    and (command is :next | :visit(_) or now.number() == was.number())
    and if command is :make(_) | :make_several(_) and now.game.position().is_won() {
      is_scored(was, now)
    } else {
      now.progress.bests == was.progress.bests
    }
    and match command {
      :make(move) => was.game.position().after(move) == now.game.position()
        and now.game.moves == was.game.moves + [move]
        and is_rewound(now.game, 1, was.game)
      :make_several(parts) => route.read(parts, was.village(), was.game.position()) returns moves
        and now.game.moves == was.game.moves + moves
        and is_rewound(now.game, parts.size, was.game)
      :undo(pours) => is_rewound(was.game, pours, now.game)
      :restart => is_rewound(was.game, was.game.pours(), now.game)
      :next => now.number() == was.next_village() and keeps_unwon_games(was, now)
      :visit(number) => now.number() == number and keeps_unwon_games(was, now)
      :quit | :hint | :look | :list_villages | :help => now.game == was.game
    }
}

// A win is kept unless an earlier one was as short, and no other village's score changes.
spec fn is_scored(was: Journey, now: Journey) -> Bool {
  kept = now.progress.bests.get(now.number())
  (if was.progress.bests.get(now.number()) is some(best) and best.size <= now.game.pours() {
    kept == best
  } else {
    kept == now.game.moves
  })
    and every other: villages.Number {
      other == now.number() or now.progress.bests.get(other) == was.progress.bests.get(other)
    }
}

// True if `shorter` is `longer` without that many of its last pours.
spec fn is_rewound(longer: Game, pours: Int, shorter: Game) -> Bool {
  pours >= 0
    and shorter.pours() == longer.pours() - pours
    and shorter.moves == longer.moves[..shorter.pours()]
    and every at in 0..=shorter.pours() { shorter.position_after(at) == longer.position_after(at) }
}

// Each village has the game that it had, unless that was won, and then it starts afresh.
spec fn keeps_unwon_games(was: Journey, now: Journey) -> Bool {
  every number: villages.Number {
    if is_win(number, was.progress.moves_in(number)) {
      now.progress.moves_in(number).is_empty()
    } else {
      now.progress.moves_in(number) == was.progress.moves_in(number)
    }
  }
}

spec fn spares_other_villages(was: Journey, now: Journey) -> Bool {
  every other: villages.Number {
    if other != was.number() {
      now.progress.moves_in(other) == was.progress.moves_in(other)
        and now.progress.bests.get(other) == was.progress.bests.get(other)
    }
  }
}

spec fn keeps_every_pour(was: Journey, now: Journey) -> Bool {
  every number: villages.Number {
    is_win(number, was.progress.moves_in(number))
      or was.progress.moves_in(number).is_prefix_of(now.progress.moves_in(number))
  }
}

spec fn Journey.is_in_last_thirsty_village(self) -> Bool {
  not @progress.bests.has(@number())
    and every other: villages.Number { other == @number() or @progress.bests.has(other) }
}

// How far along the road a village is. This one is a whole round away.
spec fn Journey.steps_to(self, number: villages.Number) -> Int {
  if number > @number() { number - @number() } else { number + villages.count - @number() }
}

spec fn Journey.is_shown_in(self, reply: Str) -> Bool {
  reply.contains(screen.square(@village(), @game))
}

// True if the reply has the notices of the game as it stood after each pour since those.
spec fn Journey.has_notices_in(self, reply: Str, earlier_pours: Int) -> Bool {
  every pours in earlier_pours + 1..=@game.pours() {
    any then: Game {
      is_stage_of(@game, pours, then)
        and every notice in screen.notices(@village(), then) { reply.contains(notice) }
    }
  }
}

// True if `then` is the game as it stood after that many pours. The last stage is the game itself.
spec fn is_stage_of(game: Game, pours: Int, then: Game) -> Bool {
  0 < pours <= game.pours()
    and then.start() == game.start()
    and then.moves == game.moves[..pours]
    and (pours < game.pours() or then == game)
}

// No score is below the par that any game in that village gives.
pub proof fn scores_never_beat_par(progress: Progress, number: villages.Number, game: Game) {
  require game.start() == villages.numbered(number).start
  claim if progress.bests.get(number) is some(best) { game.par() is some(par) and par <= best.size }
}
