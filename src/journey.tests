import ./helpers { first_win, journey_after, new_journey, one_by_one, reply, second_win }
import ./random_play { Steps, first_wanted, lines_for }

test "a new journey stands at its village's start, with no games or scores" {
  number = each(1..=villages.count)
  journey = new_journey(number)
  expect journey.number() == number and not journey.is_over
  expect journey.game.pours() == 0 and journey.game.position() == villages.numbered(number).start
  expect journey.progress.bests.is_empty() and journey.progress.games.is_empty()
}

test "a move is narrated, and then the square is drawn" {
  expect reply(2, ["fill jug", "pour jug into thimble"]) == """
    You pour 3 cups from the jug into the thimble.
    The thimble brims, shivers, and grows from 3 to 4 cups!
      thimble  3 of 4  [~~~.]  grows by 1
      jug      1 of 4  [~...]
      Spring: 3 cups. Pours: 2, par 6.
      Dunstan wants 1, Edith wants 5.
    """
}

test "each kind of move says how much water it shifted" {
  expect reply(2, ["f j", "f t"])
    .starts_with("You draw 3 cups into the thimble. The spring runs dry.\n")
  expect reply(2, ["f j", "p j t", "e j"])
    .starts_with("You tip 1 cup from the jug onto the cobbles.\n")
  expect reply(2, ["f j", "p j t", "s j"])
    .starts_with("Dunstan takes exactly 1 cup, and thanks you.\n")
}

test "a refused move is explained, and isn't counted" {
  expect reply(2, ["e t"]) == "The thimble is empty."
  expect reply(2, ["f j", "f j"]) == "The jug is already full."
  expect reply(2, ["f j", "p j j"]) == "You can't pour a vessel into itself."
  expect reply(2, ["f j", "f t", "f t"]) == "The spring is dry."
  expect reply(2, ["f j", "s j e"]) == "Edith wants exactly 5 cups, and the jug holds 4."
  expect reply(2, ["f j", "p j t", "s j", "s t d"]) == "Dunstan has already been served."
  expect reply(2, ["f j", "f j", "dance", "look"]) == reply(2, ["f j", "look"])
}

test "a refusal names the vessel and the villager that it's about" {
  expect reply(5, ["f j", each("e p", "p p j", "s p b")]) == "The pail is empty."
  expect reply(5, ["f j", "f p", "p j p"]) == "The pail is already full."
  expect reply(1, ["f t", "s t", "f t", "s t b"]) == "Bram has already been served."
}

test "a win is scored against par, and ends the pouring" {
  expect reply(1, one_by_one(first_win))
    .contains("Little Dripping is served, in 7 pours. That's par")
  expect reply(2, ["f j", "p j t", "s j", "f j", "p j t", "p j t", "s t"])
    .contains("in 7 pours. That's 1 over par.")
  expect reply(1, one_by_one(first_win) + ["f t"]) == screen.already_won
}

test "a win says how far over par it was, what became of the thimble, and what to do next" {
  expect reply(2, ["f j", "p j t", "s j", "p t j", "p j t", "f j", "p j t", "p j t", "s t"])
    .ends_with("""
        Everyone is served.

      Nether Puddle is served, in 9 pours. That's 3 over par.
      You leave the thimble in the square. The sparrows are bathing in it.
      Type next to walk on, or restart to try again.
      """)
}

test "an arrival tells that village's own tale" {
  expect reply(1, ["village 6"]) == """
    == Walnut Bottom (village 6 of 12) ==
    The thimble rolled into a walnut shell, and the enchantment rubbed off.
    There isn't an honest jug in the place, nor a cup to spare.

      thimble  0 of 2  [..]    grows by 1
      walnut   0 of 4  [....]  grows by 2
      Spring: 15 cups. Pours: 0, par 10.
      Clem wants 1, Dot wants 5, Elias wants 9.
    """
}

test "help ends by saying how to join moves, and how to keep a journal" {
  expect reply(1, ["help"]).ends_with("""
    the jug.
    Commas join moves: "f j, p j t" fills the jug, then pours it into the thimble.
    To keep your progress, start the game with --journal FILE.
    """)
}

test "undo and restart turn back the water, the growth and the count" {
  expect reply(2, ["f j", "p j t", "undo"]) == "You take back 1 pour.\n{reply(2, ["f j", "look"])}"
  expect reply(2, ["f j", "p j t", "s j", "restart"])
    == "You take back 3 pours.\n{reply(2, ["look"])}"
  expect reply(1, one_by_one(first_win) + ["undo", "s t"]) == reply(1, one_by_one(first_win))
  expect reply(2, each(["undo"], ["restart"], ["f j", "undo", "undo"]))
    == "You haven't poured anything yet."
}

test "a stray r takes back nothing, whether the game is untouched, under way, lost or won" {
  before: List<Text> = each(["look"], ["f j", "p j t"], ["f t"], one_by_one(second_win))
  expect reply(2, before + ["r"]) == "To take back every pour, type restart in full."
  expect reply(2, before + ["r", "look"]) == reply(2, before + ["look"])
}

test "a hint is the next move of a shortest win" {
  expect reply(1, ["f t", "hint"])
    == "Try: serve thimble to Bram. You can finish in 6 pours from here."
  expect reply(1, one_by_one(first_win) + ["hint"]) == screen.already_won
}

// Returns the reply to the last move. Good play must never earn a warning.
fn follow_hints(edit journey: Journey) -> Text {
  var last = ""
  while journey.respond("hint").strip_prefix("Try: ") is some(advice) {
    last = journey.respond(advice.cut('.').0)
    expect not last.contains("Warning") and not last.contains("outgrown")
  }

  last
}

test "following the hints makes par in every village, and ends the tale" {
  var journey = new_journey(1)
  for number in 1..=villages.count {
    last = follow_hints(edit journey)
    expect last.contains("{villages.numbered(number).name} is served")
      and last.contains("That's par")
    expect last.contains("mends her pocket") == (number == villages.count)
    _ = journey.respond("next")
  }
}

test "a position is called hopeless at once, with the reason and the way back" {
  expect reply(2, ["f j", "e j"]).ends_with("""
    Hopeless: the villagers still want 6 cups, and you have 3 in all.
    Undo 1 pour to have a chance again, or restart.
    """)
  expect reply(1, ["f t", "f t", "s t", each("look", "hint")]).ends_with("""
    Hopeless: there's enough water, but no way at all to measure it out.
    Undo 2 pours to have a chance again, or restart.
    """)
  expect not reply(1, ["f t", "f t", "s t", "undo", "undo"]).contains("Hopeless")
}

test "a spill that can be afforded isn't hopeless" {
  expect reply(11, ["f t", "f t", "p t j", "e t", "hint"]).starts_with("Try: ")
}

test "a vessel whose size has made the puzzle hopeless is warned of, once" {
  expect reply(1, ["f t", "f t"]).contains("""
    Warning: the thimble has outgrown its usefulness.
    If only it could shrink back to 1 cup, you could still serve everyone.
    """)
  expect not reply(1, each(["f t"], ["f t", "f t", "f t"])).contains("Warning")

  // The thimble is too big for Bram here too, but he can have the spring's last cup.
  expect not reply(1, ["f t", "e t"]).contains("Warning")
}

test "a vessel isn't blamed if putting back the overflow would be enough" {
  expect reply(9, ["f t", "f p", "f t"]) == """
    You draw 2 cups into the thimble. The spring runs dry.
      thimble  5 of 7  [~~~~~..]    grows by 4
      jug      0 of 6  [......]
      pail     9 of 9  [~~~~~~~~~]
      Spring: 0 cups. Pours: 3, par 13.
      Cecily wants 1, Davy wants 4, Effie wants 7.
    Hopeless: there's enough water, but no way at all to measure it out.
    Undo 1 pour to have a chance again, or restart.
    """
}

test "a wish to shrink says how much water it would put back, if any" {
  expect reply(1, ["f t", "f t"]) == """
    You draw 1 cup into the thimble.
    The thimble brims, shivers, and grows from 2 to 3 cups!
    Warning: the thimble has outgrown its usefulness.
    If only it could shrink back to 1 cup, you could still serve everyone.
    That would put 1 cup back in the spring.
      thimble  2 of 3  [~~.]  grows by 1
      Spring: 6 cups. Pours: 2, par 7.
      Ada wants 2, Bram wants 1, Cora wants 4.
    Hopeless: there's enough water, but no way at all to measure it out.
    Undo 1 pour to have a chance again, or restart.
    """
  expect reply(2, ["f t"]) == """
    You draw 3 cups into the thimble.
    The thimble brims, shivers, and grows from 3 to 4 cups!
    Warning: the thimble has outgrown its usefulness.
    If only it could shrink back to 3 cups, you could still serve everyone.
      thimble  3 of 4  [~~~.]  grows by 1
      jug      0 of 4  [....]
      Spring: 4 cups. Pours: 1, par 6.
      Dunstan wants 1, Edith wants 5.
    Hopeless: there's enough water, but no way at all to measure it out.
    Undo 1 pour to have a chance again, or restart.
    """
}

// The shell would win at 7 cups too, but so would putting back those 3 cups.
test "a size that doesn't count is passed over for a smaller one that does" {
  expect reply(10, ["f s", "f s", "f s"]) == """
    You draw 3 cups into the shell.
    The shell brims, shivers, and grows from 10 to 13 cups!
    Warning: the shell has outgrown its usefulness.
    If only it could shrink back to 4 cups, you could still serve everyone.
    That would put 6 cups back in the spring.
      thimble  0 of 2    [..]             grows by 2
      shell    10 of 13  [~~~~~~~~~~...]  grows by 3
      pail     0 of 10   [..........]
      Spring: 6 cups. Pours: 3, par 13.
      Finn wants 1, Greta wants 5, Hugh wants 7.
    Hopeless: there's enough water, but no way at all to measure it out.
    Undo 1 pour to have a chance again, or restart.
    """
}

test "a shortage of water isn't blamed on growth" {
  expect not reply(2, ["f t", "e t"]).contains("If only")
}

test "a vessel that can never brim again is warned of once, and marked from then on" {
  outgrown: List<Text> = ["f t", "f t", "f t", "f t", "f t"]
  expect reply(2, outgrown).contains("""
    Warning: the thimble has outgrown its usefulness.
    With 7 cups left it can never brim again, though it can still hold water.
    """)
  expect not reply(2, ["f t", "f t", "f t", "f t"]).contains("brim again")

  later = reply(2, outgrown + ["p t j"])
  expect later.contains("can't brim again") and not later.contains("never brim")
}

test "a vessel that can't brim again has only stopped growing, while there's a way to win" {
  expect reply(8, ["f t", "f t", "f t", "f t", "p t j", "s t Agnes", "f t", "p j t"]) == """
    You pour 2 cups from the jug into the thimble.
    The thimble brims, shivers, and grows from 13 to 16 cups!
    The thimble has stopped growing.
    With 15 cups left it can never brim again, though it can still hold water.
      thimble  13 of 16  [~~~~~~~~~~~~~...]  can't brim again
      jug      2 of 4    [~~..]
      Spring: 0 cups. Pours: 8, par 11.
      Isaac wants 2, Barnaby wants 9.
    """
  expect reply(2, ["f j", "p j t", "f t", "f t", "s t Edith"]) == """
    Edith takes exactly 5 cups, and thanks you.
    The thimble has stopped growing.
    With 2 cups left it can never brim again, though it can still hold water.
      thimble  0 of 6  [......]  can't brim again
      jug      1 of 4  [~...]
      Spring: 1 cup. Pours: 5, par 6.
      Dunstan wants 1.
    """
}

test "a vessel that can't brim again is outgrown, if the same move loses the game" {
  expect reply(11, ["f t", "f t", "e t"]) == """
    You tip 8 cups from the thimble onto the cobbles.
    Warning: the thimble has outgrown its usefulness.
    With 11 cups left it can never brim again, though it can still hold water.
      thimble  0 of 12  [............]  can't brim again
      jug      0 of 7   [.......]
      pail     0 of 8   [........]
      Spring: 11 cups. Pours: 3, par 14.
      Ida wants 2, Alfred wants 5, Bridget wants 10.
    Hopeless: the villagers still want 17 cups, and you have 11 in all.
    Undo 1 pour to have a chance again, or restart.
    """
}

test "a vessel that has just been emptied isn't said to hold water" {
  said = reply(11, ["f t", "f t", "e t"])
  expect said.contains("never brim again") and said.contains("thimble  0 of 12")
  expect not said.contains("still holds water")
}

test "a second enchanted vessel's growth is announced too" {
  expect reply(6, ["f t", "p t w", "f w"]).starts_with("""
    You draw 2 cups into the walnut.
    The walnut brims, shivers, and grows from 4 to 6 cups!
      thimble  0 of 3  [...]     grows by 1
      walnut   4 of 6  [~~~~..]  grows by 2
    """)
  expect reply(10, ["f p", "p p s"]).starts_with("""
    You pour 4 cups from the pail into the shell.
    The shell brims, shivers, and grows from 4 to 7 cups!
    """)
}

test "a second enchanted vessel gets each kind of notice" {
  expect reply(10, ["f s", "f s", "f s"]).contains("""
    Warning: the shell has outgrown its usefulness.
    If only it could shrink back to 4 cups, you could still serve everyone.
    """)
  expect reply(6, ["f w", "f w", "f w", "f w", "e w"]).contains("""
    Warning: the walnut has outgrown its usefulness.
    With 5 cups left it can never brim again, though it can still hold water.
      thimble  0 of 2   [..]            grows by 1
      walnut   0 of 12  [............]  can't brim again
    """)
  expect reply(6, ["f w", "f w", "f w", "f w", "f w", "f w"]).contains("""
    The walnut has stopped growing.
    With 15 cups left it can never brim again, though it can still hold water.
      thimble  0 of 2    [..]                grows by 1
      walnut   14 of 16  [~~~~~~~~~~~~~~..]  can't brim again
    """)
}

test "one spill can leave two vessels too big to brim, and each is warned of" {
  expect reply(6, ["f t", "f t", "p t w", "f w", "f w", "f w", "f w", "f w", "e w"]).contains("""
    Warning: the thimble has outgrown its usefulness.
    With 3 cups left it can never brim again, though it can still hold water.
    Warning: the walnut has outgrown its usefulness.
    With 3 cups left it can never brim again, though it can still hold water.
    """)
}

test "several pours can be undone at once, but no more than were made" {
  expect reply(2, ["f j", "p j t", "s j", each("undo 2", "undo 2 pours", "u 2")])
    == "You take back 2 pours.\n{reply(2, ["f j", "look"])}"
  expect reply(2, ["f j", "undo {each(2, Int.max_value())}"]) == "You've only made 1 pour."
  expect reply(2, ["f j", "undo {each("0", "-1", "all", "99999999999999999999")}"])
    == "Say it like this: undo [NUMBER]"
}

test "next goes round to a village that's still thirsty" {
  expect reply(1, ["next"]).starts_with("== Nether Puddle (village 2 of 12) ==")
  expect reply(12, ["next"]).starts_with("== Little Dripping")
  expect reply(1, one_by_one(first_win) + ["village 12", "next"]).starts_with("== Nether Puddle")
}

test "any village can be visited, and keeps its game" {
  expect reply(2, ["f j", "village 3", "village 2", "look"]) == reply(2, ["f j", "look"])
  expect reply(2, ["village {each("0", "13", "two")}"]) == "The villages are numbered from 1 to 12."
}

test "a game that's picked up says so, just above the square" {
  expect reply(2, ["f j", "p j t", "village 3", "f j", "village 2"]) == """
    == Nether Puddle (village 2 of 12) ==
    Another square, another thimble, and it's already too big for Dunstan.
    But what stays behind in a jug after a pour is a measure too.

    You pick up where you left off.
      thimble  3 of 4  [~~~.]  grows by 1
      jug      1 of 4  [~...]
      Spring: 3 cups. Pours: 2, par 6.
      Dunstan wants 1, Edith wants 5.
    """
  expect reply(3, ["f j", "village 2", "next"])
    .ends_with("\n\nYou pick up where you left off.\n{reply(3, ["f j", "look"])}")
  expect reply(2, ["f j", "undo", "village 3", "village 2"]) == reply(1, ["village 2"])
}

test "a hopeless game is picked up with its way back, but without its old notices" {
  expect reply(1, ["f t", "f t", "next", "village 1"]).ends_with("""
    think who should drink first.

    You pick up where you left off.
      thimble  2 of 3  [~~.]  grows by 1
      Spring: 6 cups. Pours: 2, par 7.
      Ada wants 2, Bram wants 1, Cora wants 4.
    Hopeless: there's enough water, but no way at all to measure it out.
    Undo 1 pour to have a chance again, or restart.
    """)
}

test "a game that's picked up goes on as if it had never been left" {
  before: List<Text> = each(["f j", "p j t", "s j"], ["f j", "p j t", "e j", "f j"], ["f t", "e t"])
  after: List<Text> =
    each(["undo"], ["undo 2"], ["undo", "hint"], ["restart"], ["f t"], ["undo", "f t"], ["hint"])
  expect reply(2, before + ["next", "f j", "village 2"] + after) == reply(2, before + after)
}

test "a village that's left won starts afresh, unless the win was undone" {
  expect reply(1, one_by_one(first_win) + ["next", "village 1"]) == reply(2, ["village 1"])
  expect reply(1, one_by_one(first_win) + ["undo", "next", "village 1", "s t"])
    == reply(1, one_by_one(first_win))
}

test "the list counts the pours of each unwon game, after any score" {
  expect reply(2, ["f j", "p j t", "next", "f j", "villages"]).starts_with("""
       1  Little Dripping  par 7
       2  Nether Puddle    par 6   2 pours so far
    >  3  Twice Brewed     par 7   1 pour so far
       4  Odd Ending       par 8

    """)
  expect reply(1, one_by_one(first_win) + ["next", "village 1", "f t", "villages"])
    .starts_with(">  1  Little Dripping  par 7   served in 7, 1 pour so far\n")
  expect reply(1, one_by_one(first_win) + ["undo", "next", "villages"])
    .starts_with("   1  Little Dripping  par 7   served in 7, 6 pours so far\n")
}

test "a lost game can still be undone after asking for the village that it's in" {
  expect reply(2, ["f t", "village 2"]) == """
    You're already in Nether Puddle.
      thimble  3 of 4  [~~~.]  grows by 1
      jug      0 of 4  [....]
      Spring: 4 cups. Pours: 1, par 6.
      Dunstan wants 1, Edith wants 5.
    Hopeless: there's enough water, but no way at all to measure it out.
    Undo 1 pour to have a chance again, or restart.
    """
  expect reply(2, ["f t", "village 2", "undo"]) == "You take back 1 pour.\n{reply(2, ["look"])}"
}

test "a won game stays won after asking for the village that it's in, until a restart" {
  expect reply(2, one_by_one(second_win) + ["v 2"]) == """
    You're already in Nether Puddle.
      thimble  0 of 6  [......]  grows by 1
      jug      0 of 4  [....]
      Spring: 1 cup. Pours: 6, par 6.
      Everyone is served.
    """
  expect reply(2, one_by_one(second_win) + ["v 2", "restart"])
    == "You take back 6 pours.\n{reply(2, ["look"])}"
}

// The line has to get that answer, with the square under it, and change nothing.
fn expect_to_stay(journey: Journey, line: Str, answer: Str) {
  var asked = copy journey
  said = asked.respond(line)
  expect asked == journey
  expect said == "{answer}\n{asked.respond("look")}"
}

test "asking for this village changes nothing, whether it's untouched, under way, lost or won" {
  journey = journey_after(2, each(["look"], ["f j"], ["f t"], one_by_one(second_win)))
  expect_to_stay(journey, "village 2", "You're already in Nether Puddle.")
}

// Wins in every village but those, and then stands in the first of them.
fn journey_with_thirsty(thirsty: [villages.Number]) -> Journey {
  var journey = new_journey(1)
  for number in 1..=villages.count {
    if thirsty.has(number) { continue }
    _ = journey.respond("village {number}")
    _ = follow_hints(edit journey)
  }

  _ = journey.respond("village {thirsty[0]}")
  journey
}

test "next changes nothing in the last thirsty village, whether it's untouched, under way or lost" {
  set_time_limit(120s)
  var journey = journey_with_thirsty([each(1, 12)])
  for line in ["look", "f t", "e t", "f t", "e t", "f t", "e t"] {
    _ = journey.respond(line)
    expect_to_stay(journey, "next", "This is the last thirsty village.")
  }

  expect journey.game.is_hopeless()
}

test "next walks on while another village is thirsty, and once none is" {
  set_time_limit(120s)
  var journey = journey_with_thirsty([2, 1])
  expect journey.respond("next").starts_with("== Little Dripping")

  _ = follow_hints(edit journey)
  expect journey.respond("next").starts_with("== Nether Puddle")
  expect journey.respond("next").starts_with("This is the last thirsty village.\n")

  // It's the score that counts, and a restart doesn't take that away.
  _ = follow_hints(edit journey)
  _ = journey.respond("restart")
  expect journey.respond("next").starts_with("== Twice Brewed")
}

test "the list keeps each village's best score" {
  over_par = one_by_one("f j, p j t, s j, f j, p j t, p j t, s t")
  at_par = one_by_one("f j, p j t, s j, f t, f t, s t")
  expect reply(2, over_par + ["villages"]).contains(">  2  Nether Puddle    par 6   served in 7\n")
  expect reply(2, over_par + ["restart"] + at_par + ["restart"] + over_par + ["next", "villages"])
    .contains("   2  Nether Puddle    par 6   served in 6\n>  3  Twice Brewed     par 7\n")
}

test "the biggest thimble fits in 80 columns" {
  shown = reply(12, ["f t", "f t", "f t", "f t", "f t", "f t", "f t"])
  expect shown.contains("31 of 36") and shown.lines().all(line => line.size <= 80)
}

// Adds up the spring and the vessels as they're printed.
fn water_shown(square: Str) -> Int {
  square.lines().sum(line => {
    match line.words().list() {
      [_, water, "of", ..] | ["Spring:", water, ..] => water.to_int() else panic("it's a number")
      else => 0
    }
  })
}

test "the water on the screen only changes by what the story says was served or spilled" (
  number: villages.Number,
  steps: Steps,
) {
  set_time_limit(120s)
  var journey = new_journey(number)
  for step in first_wanted(16, steps, each => each is not :restart | :next | :visit(_)) {
    for line in lines_for(step, journey) {
      before = water_shown(journey.respond("look"))
      said = journey.respond(line)
      gone = match said.words().list() {
        ["You", "take", "back", ..] => continue
        ["You", "tip", cups, ..] | [_, "takes", "exactly", cups, ..] =>
          cups.to_int() else panic("it's a number")
        else => 0
      }

      expect water_shown(journey.respond("look")) == before - gone
      expect said.lines().all(printed => printed.size <= 80)
    }
  }
}
