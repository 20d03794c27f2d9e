// What the player reads. Each function returns whole lines, without a final line break.
import unicode
import ./commands { Misunderstood, Verb }
import ./game { Game, cannot_be_won }
import ./outgrowing { Notice, is_notice_due, is_too_big_to_brim, notice }
import ./position { Move, Position, Refusal }
import ./progress { Progress }
import ./villages { Village }

const welcome = """
  THE GROWING THIMBLE
  Serve each villager exactly what they ask for, before the spring runs dry.
  Try "fill thimble", or type help.
  """

pub fn greeting(number: villages.Number, game: Game) -> Text {
  "{welcome}\n\n{arrival(number, game)}"
}

pub const goodbye = "Goodbye."

pub fn help() -> Text {
  rules = """
    Serve each villager an exact amount, in any order. The spring is never refilled.
    An enchanted vessel grows each time it's filled to the brim, and never shrinks.
    Every fill, pour, emptying and serving counts as one pour. Par is the fewest.
    """
  rows: List<List<Text>> = Verb.all.map(verb => ["  {usage(verb)}", purpose(verb)])
  """
    {rules}

    {unicode.format_table(rows, []).trim_end()}

    Words can be cut short: "p t j" pours the thimble into the jug.
    Commas join moves: "f j, p j t" fills the jug, then pours it into the thimble.
    To keep your progress, start the game with --journal FILE.
    """
}

table usage(verb: Verb) -> Str {
  :fill     => "fill VESSEL"
  :pour     => "pour VESSEL into VESSEL"
  :empty    => "empty VESSEL"
  :serve    => "serve VESSEL to VILLAGER"
  :undo     => "undo [NUMBER]"
  :restart  => "restart"
  :look     => "look"
  :next     => "next"
  :villages => "village [NUMBER]"
  :help     => "help"
  :hint     => "hint"
  :quit     => "quit"
}

table purpose(verb: Verb) -> Str {
  :fill     => "fill it from the spring"
  :pour     => "pour until one is empty or the other is full"
  :empty    => "tip it out on the ground, for good"
  :serve    => "hand over an exact amount (one name will do)"
  :undo     => "take back the last pour, or several"
  :restart  => "take back all of them"
  :look     => "show the square again"
  :next     => "walk on to the next village"
  :villages => "list the villages, or go to one"
  :help     => "show this"
  :hint     => "show the best pour from here"
  :quit     => "leave the game"
}

pub fn arrival(number: villages.Number, game: Game) -> Text {
  village = villages.numbered(number)
  heading = "== {village.name} (village {number} of {villages.count}) =="
  reminder = if game.pours() > 0 { "You pick up where you left off.\n" } else { "" }
  "{heading}\n{village.tale}\n\n{reminder}{square(village, game)}"
}

pub fn already_here(village: Village, game: Game) -> Text {
  "You're already in {village.name}.\n{square(village, game)}"
}

pub fn last_thirsty(village: Village, game: Game) -> Text {
  "This is the last thirsty village.\n{square(village, game)}"
}

pub fn square(village: Village, game: Game) -> Text {
  claim if cannot_be_won(game.position()) { result.ends_with(hopeless(game)) }

  picture = picture_of_square(village, game)
  if game.is_hopeless() { "{picture}\n{hopeless(game)}" } else { picture }
}

// The player is only ever told this by this function, and each caller has to prove that it's true.
fn hopeless(game: Game) -> Text {
  proved require cannot_be_won(game.position())

  left = game.position().water_left()
  wanted = game.position().water_wanted()
  reason = if left < wanted {
    "the villagers still want {cups(wanted)}, and you have {left} in all"
  } else {
    "there's enough water, but no way at all to measure it out"
  }

  count = game.pours_to_undo() else panic("every village can be won")
  "Hopeless: {reason}.\nUndo {pours(count)} to have a chance again, or restart."
}

fn picture_of_square(village: Village, game: Game) -> Text {
  position = game.position()
  var rows = List<List<Text>>()
  for at, vessel in position.vessels {
    rows.push([
      "  {village.vessel_names[at]}",
      "{vessel.water} of {vessel.capacity}",
      "[{"~".repeat(vessel.water)}{".".repeat(vessel.capacity - vessel.water)}]",
      remark(position, at),
    ])
  }

  var waiting = List<Text>()
  for at, villager in position.villagers {
    if not villager.is_served {
      waiting.push("{village.villager_names[at]} wants {villager.wants}")
    }
  }

  """
    {unicode.format_table(rows, []).trim_end()}
      Spring: {cups(position.spring)}. Pours: {game.pours()}, par {par(game)}.
      {if waiting.is_empty() { "Everyone is served" } else { waiting.join(", ") }}.
    """
}

fn remark(position: Position, at: Int) -> Text {
  vessel = position.vessels[at]
  if is_too_big_to_brim(position, at) and not position.is_won() { return "can't brim again" }
  if vessel.is_enchanted() { "grows by {vessel.growth}" } else { "" }
}

fn par(game: Game) -> Int { game.par() else panic("every village can be won") }

// Tells what a move did, from the positions on either side of it.
pub fn narration(village: Village, move: Move, before: Position, after: Position) -> Text {
  names = village.vessel_names
  shifted = List.filled_by(
    names.size,
    at => cups((after.vessels[at].water - before.vessels[at].water).abs()),
  )
  var text = match move {
    :fill(vessel) => "You draw {shifted[vessel]} into the {names[vessel]}."
    :pour(source, receiver) =>
      "You pour {shifted[source]} from the {names[source]} into the {names[receiver]}."
    :empty(vessel) => "You tip {shifted[vessel]} from the {names[vessel]} onto the cobbles."
    :serve(vessel, villager) =>
      "{village.villager_names[villager]} takes exactly {shifted[vessel]}, and thanks you."
  }

  if before.spring > 0 and after.spring == 0 { text += " The spring runs dry." }
  for at, vessel in after.vessels {
    was = before.vessels[at].capacity
    if vessel.capacity > was {
      text += "\nThe {names[at]} brims, shivers, and grows from {was} to {cups(vessel.capacity)}!"
    }
  }

  text
}

// Tells of each vessel that outgrew its usefulness, or stopped growing, in the last move.
pub fn notices(village: Village, game: Game) -> List<Text> {
  require game.pours() > 0
  claim every at in 0..game.position().vessels.size {
    if notice(game, at) is some(due) { result.has(notice_text(village, game.position(), at, due)) }
  }

  claim result.size
    == range_list(0, game.position().vessels.size).count(at => is_notice_due(game, at))

  var found = List<Text>()
  for at in 0..game.position().vessels.size {
    invariant found.size == range_list(0, at).count(done => is_notice_due(game, done))

    if notice(game, at) is some(due) { found.push(notice_text(village, game.position(), at, due)) }
  }

  found
}

fn notice_text(village: Village, position: Position, vessel: Int, due: Notice) -> Text {
  proved require due is :stopped_growing or cannot_be_won(position)

  name = village.vessel_names[vessel]
  heading = if due is :stopped_growing {
    "The {name} has stopped growing."
  } else {
    warning(name, position)
  }

  reason = match due {
    :should_be_smaller(size, overflow) => {
      wish = "If only it could shrink back to {cups(size)}, you could still serve everyone."
      if overflow == 0 {
        wish
      } else {
        "{wish}\nThat would put {cups(overflow)} back in the spring."
      }
    }
    :outgrown | :stopped_growing => "With {cups(position.water_left())} left it can never brim again, though it can still hold water."
  }

  "{heading}\n{reason}"
}

// The player is only ever told this by this function, and its caller has to prove that there's no
// way to win.
fn warning(name: Str, position: Position) -> Text {
  proved require cannot_be_won(position)

  "Warning: the {name} has outgrown its usefulness."
}

// Says why a line, or a part of one, wasn't understood in that position.
pub fn advice(village: Village, position: Position, reason: Misunderstood) -> Text {
  match reason {
    :too_long => "That line is too long, so nothing was done. Type it in shorter pieces."
    :unknown_verb => "I don't know that command. Type help for the list."
    :wrong_form(verb) => "Say it like this: {usage(verb)}"
    :restart_cut_short => "To take back every pour, type restart in full."
    :not_a_move => "Only moves can share a line."
    :unknown_vessel => "Name a vessel there: {village.vessel_names.join(", ")}."
    :unknown_villager => "Name a villager there: {village.villager_names.join(", ")}."
    :unknown_name => {
      names = village.vessel_names + village.villager_names
      "Name a vessel or a villager there: {names.join(", ")}."
    }
    :unknown_village => "The villages are numbered from 1 to {villages.count}."
    :nobody_wants(vessel) => {
      held = cups(position.vessels[vessel].water)
      "The {village.vessel_names[vessel]} holds {held}, and nobody is waiting for that."
    }
    :already_served(villager) => refusal(village, position, :already_served(villager))
    :no_vessel_for(villager) =>
      "{exact_wish(village, position, villager)}, and no vessel holds that."
    :several_vessels_for(villager) => {
      wanted = cups(position.villagers[villager].wants)
      "More than one vessel holds {wanted}. Say which: {usage(:serve)}"
    }
  }
}

// Says why the move can't be made, or returns none if it can.
pub fn objection(village: Village, position: Position, move: Move) -> Text? {
  claim (result is none) == (not position.is_won() and position.refusal(move) is none)

  if position.is_won() { return already_won }
  refusal(village, position, try position.refusal(move))
}

fn refusal(village: Village, position: Position, reason: Refusal) -> Text {
  match reason {
    :not_here => panic("a command only names the village's own vessels and villagers")
    :spring_is_dry => "The spring is dry."
    :same_vessel => "You can't pour a vessel into itself."
    :is_empty(vessel) => "The {village.vessel_names[vessel]} is empty."
    :is_full(vessel) => "The {village.vessel_names[vessel]} is already full."
    :already_served(villager) => "{village.villager_names[villager]} has already been served."
    :wrong_amount(vessel, villager) => {
      wish = exact_wish(village, position, villager)
      "{wish}, and the {village.vessel_names[vessel]} holds {position.vessels[vessel].water}."
    }
  }
}

fn exact_wish(village: Village, position: Position, villager: Int) -> Text {
  "{village.villager_names[villager]} wants exactly {cups(position.villagers[villager].wants)}"
}

pub const already_won = "Everyone here has been served. Type next to walk on."

// The reply to a line of several moves that's refused.
pub fn bad_move(move_number: Int, message: Str) -> Text { "Move {move_number}: {message}" }

// A refused line wins nothing, so a part that follows its winning move gets this instead.
pub fn would_win(move_number: Int) -> Text {
  "Move {move_number} would win, so end the line there. No move was made."
}

pub const nothing_to_undo = "You haven't poured anything yet."

pub fn too_few_to_undo(game: Game) -> Text { "You've only made {pours(game.pours())}." }

pub fn undone(village: Village, game: Game, count: Int) -> Text {
  "You take back {pours(count)}.\n{square(village, game)}"
}

pub fn hint(village: Village, game: Game) -> Text {
  route = game.best_route() else return hopeless(game)
  move = route.first() else return already_won
  "Try: {village.spelling(move)}. You can finish in {pours(route.size)} from here."
}

// This goes under the square, and begins with a blank line.
pub fn victory(village: Village, game: Game, progress: Progress) -> Text {
  over_par = game.pours() - par(game)
  score = if over_par == 0 {
    "That's par: it can't be done in fewer."
  } else {
    "That's {over_par} over par."
  }

  """

    {village.name} is served, in {game.pours()} pours. {score}
    {thimble_fate(game.position().vessels[0].capacity)}
    {way_onward(progress)}
    """
}

table thimble_fate(capacity: Int) -> Str {
  0..=5   => "You leave the thimble in the square. It could pass for a teapot now."
  6..=9   => "You leave the thimble in the square. The sparrows are bathing in it."
  10..=14 => "You leave the thimble in the square. Someone has tied up a horse beside it."
  15..=19 => "The thimble is too heavy to lift now. A mason is measuring it for a wall."
  else    => "The thimble settles into the ground with a sigh. The village has a well."
}

// Says what there's left to do after a win.
fn way_onward(progress: Progress) -> Text {
  if progress.bests.size < villages.count {
    return "Type next to walk on, or restart to try again."
  }

  "Every village is served, and the tailor mends her pocket at last.\nType villages to see your scores."
}

pub fn village_list(progress: Progress) -> Text {
  var rows = List<List<Text>>()
  for number in 1..=villages.count {
    village = villages.numbered(number)
    rows.push([
      "{if number == progress.number { ">" } else { " " }} {"{number}".pad_start(2)}",
      village.name,
      "par {par(Game(village.start))}",
      standing(progress, number),
    ])
  }

  "{unicode.format_table(rows, []).trim_end()}\nType village and a number to go there."
}

fn standing(progress: Progress, number: villages.Number) -> Text {
  var parts = List<Text>()
  if progress.bests.get(number) is some(best) { parts.push("served in {best.size}") }
  if progress.games.get(number) is some(moves) and not progress.has_won_game(number) {
    parts.push("{pours(moves.size)} so far")
  }

  parts.join(", ")
}

fn cups(count: Int) -> Text { count.with_noun("cup", "cups") }

fn pours(count: Int) -> Text { count.with_noun("pour", "pours") }
