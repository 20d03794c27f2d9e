// What the tests of several modules share. A comma only ever joins moves, as it does in the game,
// so several lines are always a list.
import ./journey { Journey }
import ./progress { Progress }
import ./villages

// Wins at par in the first two villages, spelled as the journal spells them.
pub const first_win = "fill thimble, serve thimble to Bram, fill thimble, serve thimble to Ada, "
  + "fill thimble, fill thimble, serve thimble to Cora"

pub const second_win = "fill jug, pour jug into thimble, fill thimble, fill thimble, "
  + "serve thimble to Edith, serve jug to Dunstan"

// The route's moves, each on a line of its own.
pub fn one_by_one(route: Str) -> List<Text> { route.split_text(", ").map(move => "{move}") }

// A sitting that begins in that village, with no games or scores.
pub fn new_journey(number: villages.Number) -> Journey { Journey.resumed(Progress(number)) }

pub fn journey_after(number: villages.Number, lines: [Text]) -> Journey {
  var journey = new_journey(number)
  for line in lines { _ = journey.respond(line) }
  journey
}

// Types the lines, and returns the reply to the last one.
pub fn reply(number: villages.Number, lines: [Text]) -> Text {
  var journey = journey_after(number, lines[..lines.size - 1])
  journey.respond(lines[lines.size - 1])
}

// A journal with those lines between its heading and its end.
pub fn page(lines: [Text]) -> Text { "The Growing Thimble journal\n{lines.join("\n")}\nend\n" }
