// A whole sitting at the game: takes each line that's typed, and returns what to print.
import ./commands
import ./game { Game }
import ./position { Move }
import ./screen
import ./villages { Village }

pub type Journey { village_index: Int, game: Game, pub readonly is_over: Bool = false }

pub fn Journey.new(village_index: Int) -> Journey {
  Journey { village_index, game: Game(villages.all[village_index].start) }
}

fn Journey.village(self) -> read Village {
  from constants

  villages.all[@village_index]
}

pub fn Journey.greeting(self) -> Text { "{screen.welcome}\n\n{screen.arrival(@village(), @game)}" }

pub fn Journey.respond(edit self, line: Str) -> Text {
  command = commands.parse(line, @village(), @game.position()) catch e { return e.message }
  match command {
    :make(move) => @make(move)
    :undo(pours) => @undo(pours)
    :restart => @undo(@game.pours())
    :hint => screen.hint(@village(), @game)
    :look => screen.square(@village(), @game)
    :help => screen.help()
    :quit => {
      @is_over = true
      "Goodbye."
    }
  }
}

fn Journey.make(edit self, move: Move) -> Text {
  village = @village()
  before = copy @game.position()
  if before.is_won() { return screen.already_won }
  @game.make(move) catch reason { return screen.refusal(village, before, reason) }

  after = @game.position()
  var parts: List<Text> = [screen.narration(village, move, before, after)]
  parts.append(screen.warnings(village, before, @game))
  parts.push(screen.square(village, @game))
  if after.is_won() { parts.push(screen.victory(village, @game)) }
  parts.join("\n")
}

fn Journey.undo(edit self, pours: Int) -> Text {
  if @game.pours() == 0 { return "You haven't poured anything yet." }
  if pours > @game.pours() { return "You've only made {screen.pours(@game.pours())}." }
  @game.rewind(@game.pours() - pours)
  "You take back {screen.pours(pours)}.\n{screen.square(@village(), @game)}"
}
