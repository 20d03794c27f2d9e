// Lines with commas in them, as the player types them.
import ./helpers { first_win, journey_after, new_journey, reply }
import ./journal
import ./journey { Journey }
import ./random_play { QuickVillage, Step, Steps, lines_for }

// Returns the reply to a line that has to change nothing.
fn refusal(number: villages.Number, line: Str, earlier: Str = "") -> Text {
  var journey = journey_after(number, [earlier])
  before = copy journey
  said = journey.respond(line)
  expect journey == before
  said
}

test "each move is told, and then the square is drawn once" {
  line = each("fill jug, pour jug into thimble", "f j,p j t", " ,F J ,\t, the,p j t,,")
  expect reply(2, [line]) == "You draw 4 cups into the jug.\n{reply(2, ["f j", "p j t"])}"
}

test "undo takes back only the last move of a line" {
  expect reply(2, ["f j, p j t", "undo"]) == reply(2, ["f j", "p j t", "undo"])
}

test "a serving with one name goes by the water at that point in the line" {
  expect reply(2, ["f j, p j t, s Dunstan, f t, f t, s t"]).contains("is served, in 6 pours.")
  expect refusal(2, "e j, s Dunstan", earlier: "f j, p j t")
    == "Move 2: Dunstan wants exactly 1 cup, and no vessel holds that."
}

test "a line with a bad move makes none of them, and names the first" {
  expect refusal(2, "f j, p j t, p j j, dance") == "Move 3: You can't pour a vessel into itself."
  expect refusal(2, "f j, f j, undo") == "Move 2: The jug is already full."
  expect refusal(2, "f j, dance, f j")
    == "Move 2: I don't know that command. Type help for the list."
  expect refusal(2, ",f j,, the ,fill, jug") == "Move 2: Say it like this: fill VESSEL"
}

test "any part after the win refuses the line, win and all" {
  after = each("f t", "s Ada", "next", "r", "dance", " , the, f t, dance")
  expect refusal(1, "{first_win}, {after}")
    == "Move 8: Move 7 would win, so end the line there. No move was made."
  expect refusal(1, ", s t, {after}", earlier: first_win.cut_last(',').0)
    == "Move 2: Move 1 would win, so end the line there. No move was made."
  expect refusal(1, "e t, {first_win}, {after}") == "Move 1: The thimble is empty."
}

test "in a game that's won already, a line's first part gets its usual refusal" {
  expect refusal(1, "f t, e t", earlier: first_win) == "Move 1: {screen.already_won}"
  expect refusal(1, "next, f t", earlier: first_win) == "Move 1: Only moves can share a line."
  expect refusal(1, "s Ada, f t", earlier: first_win) == "Move 1: Ada has already been served."
}

test "a line that goes on past its win isn't answered as if it had won" {
  expect refusal(2, "f j, p j t, f t, f t, s t, s j, f j")
    == "Move 7: Move 6 would win, so end the line there. No move was made."
}

test "no other command can share a line, whether or not it's well formed" {
  other = each(
    "undo",
    "undo 2",
    "undo all",
    "restart",
    "r",
    "look",
    "next",
    "villages",
    "village 3",
    "village 13",
    "help",
    "help me",
    "hint",
    "quit",
    "q now",
  )
  expect refusal(2, "f j, {other}") == "Move 2: Only moves can share a line."
  expect refusal(2, "{other}, f j") == "Move 1: Only moves can share a line."
}

test "a line with one part or none is answered as it is without its commas" {
  line = each("", "the", "undo", "f t", "f j", "dance", "village 13", "next", "quit")
  var plain = journey_after(2, ["f j"])
  var with_commas = copy plain
  expect with_commas.respond(each("{line},", ",{line}", " , ,{line},, ")) == plain.respond(line)
  expect with_commas == plain
}

test "a notice follows the move that earned it, even in the middle of a line" {
  expect reply(1, ["f t, f t, s t"]) == """
    You draw 1 cup into the thimble.
    The thimble brims, shivers, and grows from 1 to 2 cups!
    You draw 1 cup into the thimble.
    The thimble brims, shivers, and grows from 2 to 3 cups!
    Warning: the thimble has outgrown its usefulness.
    If only it could shrink back to 1 cup, you could still serve everyone.
    That would put 1 cup back in the spring.
    Ada takes exactly 2 cups, and thanks you.
      thimble  0 of 3  [...]  grows by 1
      Spring: 6 cups. Pours: 3, par 7.
      Bram wants 1, Cora wants 4.
    Hopeless: there's enough water, but no way at all to measure it out.
    Undo 2 pours to have a chance again, or restart.
    """
  expect reply(2, ["f j, p j t, f t, f t, s Edith, s Dunstan"]).contains("""
    Edith takes exactly 5 cups, and thanks you.
    The thimble has stopped growing.
    With 2 cups left it can never brim again, though it can still hold water.
    Dunstan takes exactly 1 cup, and thanks you.
    """)
}

type LineSize = Int where 2 <= it <= 5
type LineSizes = List<LineSize> where it.size <= 5

// Shares out the steps that are moves among lines of those sizes, for as long as they last.
fn shared_out(steps: [Step], sizes: [LineSize]) -> List<List<Step>> {
  moves = steps.filter(step => step is not :take_hint | :undo | :restart | :next | :visit(_))
  var lines = List<List<Step>>(), used = 0
  for size in sizes {
    if used + size > moves.size { break }
    lines.push(moves[used..used + size])
    used += size
  }

  lines
}

// Each step gives at least one part, so that a line goes on after a win or a loss.
fn parts_for(step: Step, journey: Journey) -> List<Text> {
  parts = lines_for(step, journey)
  if parts.is_empty() { ["fill thimble"] } else { parts }
}

test "a line does just what its moves do one by one, or else nothing" (
  number: QuickVillage,
  steps: Steps,
  sizes: LineSizes,
) {
  set_time_limit(120s)
  var joined = new_journey(number)
  for line in shared_out(steps, sizes) {
    var single = copy joined, parts = List<Text>(), story = "", ending = ""
    var first_refusal: Text? = none
    for step in line {
      for words in parts_for(step, single) {
        if single.progress.has_won_game(number) and not joined.progress.has_won_game(number) {
          advice = "Move {parts.size} would win, so end the line there. No move was made."
          first_refusal = first_refusal else "Move {parts.size + 1}: {advice}"
        }

        parts.push(words)
        pours = single.progress.moves_in(number).size
        said = single.respond(words)
        if single.progress.moves_in(number).size == pours {
          first_refusal = first_refusal else "Move {parts.size}: {said}"
        } else {
          square_at = said.find_bytes("  thimble  ") else panic("a move's reply has the square")
          story += said[..square_at]
          ending = said[square_at..]
        }
      }
    }

    before = copy joined
    said = joined.respond(parts.join(", "))
    if first_refusal is some(message) {
      expect said == message and joined == before
    } else {
      expect said == story + ending and joined == single
      expect journal.encode(joined.progress) == journal.encode(single.progress)
    }
  }
}

// Plays some of the best route, and then types more of it, up to all, with any other part after it.
test "a refused line never says to walk on while someone is waiting" {
  set_time_limit(120s)
  number = each(1..=5)
  village = villages.numbered(number)
  var journey = new_journey(number)
  best = parts_for(:rest_of_win, journey)
  others = village.start.candidate_moves().map(move => village.spelling(move))
    + (village.vessel_names + village.villager_names).map(name => "serve {name}")
    + commands.Verb.all.map(verb => "{verb.name}")
    + ["r", "dance"]
  for made, next_move in best {
    for end in made + 1..=best.size {
      for other in others {
        var tried = copy journey
        said = tried.respond("{best[made..end].join(", ")}, {other}")
        if tried == journey {
          expect not said.contains("walk on") and not said.contains("Everyone")
        }
      }
    }

    _ = journey.respond(next_move)
  }
}
