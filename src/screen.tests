// Compares what's printed with a plain account of the same game. The account keeps its own history,
// and relies only on the proved rules and search, so it shares nothing with the wording or notices.
import ./helpers { new_journey, reply }
import ./journey { Journey }
import ./position { Vessel }
import ./random_play { Choice, Steps, allowed_moves, first_wanted, moves_for }
import ./solver { shortest_win }

data Account { village: Village, par: Int, history: List<Position> }

fn Account.new(number: villages.Number) -> Account {
  village = villages.numbered(number)
  par = shortest_win(village.start)?.size else panic("every village can be won")
  Account { village, par, history: [village.start] }
}

fn Account.now(self) -> read Position { @history[@history.size - 1] }

fn counted(count: Int, noun: Str) -> Text { "{count} {noun}{if count == 1 { "" } else { "s" }}" }

fn all_cups(position: Position) -> Int {
  position.spring + position.vessels.sum(each => each.water)
}

fn cannot_brim(position: Position, at: Int) -> Bool {
  position.vessels[at].growth > 0 and all_cups(position) < position.vessels[at].capacity
}

fn can_win(position: Position) -> Bool { shortest_win(position) is not none }

// Makes an allowed move, and returns the lines that should be printed, as far as any score.
fn Account.make(edit self, move: Move) -> List<Text> {
  before = copy @now()
  @history.push(before.after(move) else panic("the move is allowed"))
  @story(move, before) + @notices(before) + @square()
}

fn Account.story(self, move: Move, before: Position) -> List<Text> {
  names = @village.vessel_names
  told = match move {
    :fill(at) => "You draw {counted(before.spring - @now().spring, "cup")} into the {names[at]}."
      + if @now().spring == 0 { " The spring runs dry." } else { "" }
    :pour(from, to) => {
      poured = counted(@now().vessels[to].water - before.vessels[to].water, "cup")
      "You pour {poured} from the {names[from]} into the {names[to]}."
    }
    :empty(at) => {
      spilled = counted(@now().spilled - before.spilled, "cup")
      "You tip {spilled} from the {names[at]} onto the cobbles."
    }
    :serve(_, who) => {
      wish = counted(before.villagers[who].wants, "cup")
      "{@village.villager_names[who]} takes exactly {wish}, and thanks you."
    }
  }

  (:fill(at) | :pour(_, at)) = move else return [told]
  was = before.vessels[at]
  if was.growth == 0 or @now().vessels[at].water < was.capacity { return [told] }
  grown = was.capacity + was.growth
  [told, "The {names[at]} brims, shivers, and grows from {was.capacity} to {grown} cups!"]
}

fn Account.notices(self, before: Position) -> List<Text> {
  if @now().is_won() { return [] }

  is_lost = not can_win(@now()) and can_win(before)
  var lines = List<Text>()
  for at, name in @village.vessel_names {
    heading = "Warning: the {name} has outgrown its usefulness."
    if is_lost and @saving_size(at) is some(size) {
      wish = "If only it could shrink back to {counted(size, "cup")}"
      lines += [heading, "{wish}, you could still serve everyone."]
      overflow = @now().vessels[at].water - size
      if overflow > 0 {
        lines.push("That would put {counted(overflow, "cup")} back in the spring.")
      }
    } else if cannot_brim(@now(), at) and not cannot_brim(before, at) {
      left = counted(all_cups(@now()), "cup")
      lines += [
        if can_win(@now()) { "The {name} has stopped growing." } else { heading },
        "With {left} left it can never brim again, though it can still hold water.",
      ]
    }
  }

  lines
}

// Tries the sizes in the history, so it can't come up with one that the vessel never had.
fn Account.saving_size(self, at: Int) -> Int? {
  vessel = @now().vessels[at]
  var sizes = @history.map(earlier => earlier.vessels[at].capacity)
  sizes.dedup()
  sizes.last_where(size => {
    var wished = copy @now()
    overflow = max(vessel.water - size, 0)
    wished.vessels[at] = Vessel { ..vessel, capacity: size, water: vessel.water - overflow }
    wished.spring += overflow
    var unshrunk = copy wished
    unshrunk.vessels[at].capacity = vessel.capacity
    size < vessel.capacity and can_win(wished) and not can_win(unshrunk)
  })
}

fn Account.square(self) -> List<Text> {
  now = @now()
  var lines = List<Text>()
  for at, vessel in now.vessels {
    gauge = "~".repeat(vessel.water).pad_end(vessel.capacity, '.')
    var row = "{@village.vessel_names[at]} {vessel.water} of {vessel.capacity} [{gauge}]"
    if cannot_brim(now, at) and not now.is_won() {
      row += " can't brim again"
    } else if vessel.growth > 0 {
      row += " grows by {vessel.growth}"
    }

    lines.push(row)
  }

  lines.push("Spring: {counted(now.spring, "cup")}. Pours: {@history.size - 1}, par {@par}.")
  var waiting = List<Text>(), wanted = 0
  for at, villager in now.villagers {
    if villager.is_served { continue }
    waiting.push("{@village.villager_names[at]} wants {villager.wants}")
    wanted += villager.wants
  }

  lines.push(if waiting.is_empty() { "Everyone is served." } else { "{waiting.join(", ")}." })
  if can_win(now) { return lines }

  lines.push(
    if all_cups(now) < wanted {
      "Hopeless: the villagers still want {counted(wanted, "cup")}, and you have {all_cups(now)} in all."
    } else {
      "Hopeless: there's enough water, but no way at all to measure it out."
    }
  )

  wasted = @history.reversed().find_where(can_win) else panic("the start can be won")
  lines + ["Undo {counted(wasted, "pour")} to have a chance again, or restart."]
}

// Makes the move in both. The spacing of the columns, and a win's score, are left to other tests.
fn expect_same_move(edit journey: Journey, edit account: Account, move: Move) {
  printed = journey.respond(account.village.spelling(move)).cut_text("\n\n").0.lines()
  expect printed.map(line => line.words().list().join(" ")) == account.make(move)
}

test "every move on or just off a village's best route is told as the account tells it" {
  set_time_limit(120s)
  number = each(1..=villages.count)
  var journey = new_journey(number), account = Account(number)
  for best in shortest_win(account.village.start) else panic("every village can be won") {
    for move in allowed_moves(account.now()) {
      var strayed_journey = copy journey, strayed_account = copy account
      expect_same_move(edit strayed_journey, edit strayed_account, move)
    }

    expect_same_move(edit journey, edit account, best)
  }
}

test "a wandering game is told as the account tells it" (number: villages.Number, steps: Steps) {
  set_time_limit(120s)
  var journey = new_journey(number), account = Account(number)
  for step in first_wanted(24, steps, each => each is :best_move | :allowed_move(_) | :undo) {
    if step is :undo {
      _ = journey.respond("undo")
      account.history.truncate(max(account.history.size - 1, 1))
    } else if not account.now().is_won() {
      for move in moves_for(step, account.now()) {
        expect_same_move(edit journey, edit account, move)
      }
    }
  }
}

// Checks each "the jug holds 4" or "it holds water" against the vessel that was named last.
fn expect_true_contents(said: Str, village: Village, position: Position) {
  words = said.words().map(word => word.trim_chars(ascii_set(".,")))
  var named: Int? = none
  for at, word in words {
    named = village.vessel_names.find_where(name => name == word) else named
    if word == "holds" and named is some(vessel) {
      water = position.vessels[vessel].water
      expect words[at + 1] == "{water}" or (words[at + 1] == "water" and water > 0)
    }
  }
}

type Attempts = List<Choice> where it.size <= 24

// The account has its own copy of each sentence, so it would agree with one that's false.
test "a vessel holds whatever a reply says that it holds" (
  number: villages.Number,
  attempts: Attempts,
) {
  set_time_limit(120s)
  village = villages.numbered(number)
  moves = attempts.flat_map(choice => moves_for(:any_move(choice), village.start))

  // The thimble then bails out the spring, so that every game meets notices as well as refusals.
  round: List<Move> = [:fill(0), :serve(0, 0), :empty(0)]
  bailing = List.filled_by(18, at => round[at % round.size])
  var journey = new_journey(number), position = copy village.start
  for move in moves + bailing {
    position = position.after(move) else position
    expect_true_contents(journey.respond(village.spelling(move)), village, position)
  }
}

test "help has a line for each command" {
  verb = each(Verb.all)
  expect reply(1, ["help"])
    .lines()
    .any(line => line.starts_with("  {usage(verb)}  ") and line.ends_with(purpose(verb)))
}
