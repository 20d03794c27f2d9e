import ./helpers { first_win, journey_after, new_journey, one_by_one, page, second_win }
import ./journey { Journey }
import ./random_play { Steps, lines_for }

// Three ways to win the second village.
const opening = "fill jug, pour jug into thimble"
const at_par = second_win

const also_at_par =
  "{opening}, serve jug to Dunstan, fill thimble, fill thimble, serve thimble to Edith"

const over_par = "{opening}, fill thimble, fill thimble, serve thimble to Edith, fill thimble, "
  + "serve thimble to Dunstan"

// Types the lines, and returns the journal.
fn written(number: villages.Number, lines: [Text]) -> Text {
  journey = journey_after(number, lines)
  text = encode(journey.progress)
  expect decode(text) == journey.progress
  text
}

fn wrong_line(contents: [u8]) -> Int? {
  _ = decode(contents) catch e { return e.line }
  none
}

test "the journal spells out each best win and each game" {
  expect written(1, one_by_one(first_win) + ["next", "f j", "p j t"]) == """
    The Growing Thimble journal
    at 2
    best 1: fill thimble, serve thimble to Bram, fill thimble, serve thimble to Ada, fill thimble, fill thimble, serve thimble to Cora
    game 2: fill jug, pour jug into thimble
    end

    """
}

test "the villages are in order, however they were visited" {
  lines = ["f s", "v 2"] + one_by_one(at_par) + ["restart", "f j", "e j", "v 1", "f t", "v 3"]
  expect written(10, lines) == page([
    "at 3",
    "game 1: fill thimble",
    "best 2: {at_par}",
    "game 2: fill jug, empty jug",
    "game 10: fill shell",
  ])
}

test "refused and undone moves are left out" {
  expect written(2, ["f j", "f j", "f t", "undo", "p j t"]) == page(["at 2", "game 2: {opening}"])
  expect written(2, each(["look"], ["f j", "undo"], ["f j", "p j t", "restart"])) == page(["at 2"])
}

test "a won game is kept only while the player stays" {
  expect written(2, one_by_one(at_par) + ["v 2"])
    == page(["at 2", "best 2: {at_par}", "game 2: {at_par}"])
  expect written(2, one_by_one(at_par) + ["v 3"]) == page(["at 3", "best 2: {at_par}"])
}

test "the best win is the shortest, and the earlier one on a tie" {
  (first, second, best) = each(
    (over_par, at_par, at_par),
    (at_par, over_par, at_par),
    (at_par, also_at_par, at_par),
    (also_at_par, at_par, also_at_par),
  )
  expect written(2, one_by_one(first) + ["restart"] + one_by_one(second))
    == page(["at 2", "best 2: {best}", "game 2: {second}"])
}

test "a journal that's cut off anywhere is refused at the line that was cut" {
  whole = page(["at 2", "best 1: {first_win}", "game 2: {opening}"])
  for size in 0..whole.size {
    expect wrong_line(whole[..size]) == whole[..size].count("\n") + 1
  }
}

test "nothing may come before the heading or after the end" {
  whole = page(["at 1"])
  expect wrong_line(each("\n", " ", "\u{feff}") + whole) == 1
  expect wrong_line(whole.replace("\n", "\r\n")) == 1
  expect wrong_line(whole + each("\n", " ", "end\n", "game 1: fill thimble\n")) == 4
}

test "the second line names a village, in plain digits" {
  line = each("at 0", "at 13", "at 02", "at +2", "at  2", "at 2 ", "at", "", "game 2: fill jug")
  expect wrong_line(page([line])) == 2
}

test "a move has to be spelled as a hint spells it" {
  line = each(
    "game 2: f j",
    "game 2: Fill jug",
    "game 2: fill the jug",
    "game 2: fill jug,pour jug into thimble",
    "game 2: fill jug, pour jug to thimble",
    "game 2: {opening}, serve Dunstan",
    "game 2: fill jug, undo",
    "game 2: fill jug, ",
    "game 2: fill jug ",
    "game 2: ",
    "game 2:",
    "game 02: fill jug",
    "game 13: fill jug",
    "game 1: fill jug",
    "best 2: ",
    "",
  )
  expect wrong_line(page(["at 2", line])) == 3
  expect wrong_line(concat(["{heading}\nat 2\ngame 2: fill jug", [0xff], "\nend\n"])) == 3
}

test "lines can't be repeated or out of order" {
  lines: List<Text> = ["at 2", "best 1: {first_win}", "game 1: fill thimble", "best 2: {at_par}"]
  expect wrong_line(page(lines)) is none

  at = each(0..lines.size)
  expect wrong_line(page(lines[..at + 1] + lines[at..])) == at + 3
  expect wrong_line(page(lines + [lines[at]])) == 6
  expect wrong_line(page([lines[0], lines[2], lines[1]])) == 4
}

test "a move that the rules refuse, or that follows a win, is wrong" {
  expect wrong_line(page(["at 2", "game 2: {each("empty jug", "fill jug, fill jug")}"])) == 3
  expect wrong_line(page(["at 2", "game 2: fill jug, serve jug to Edith"])) == 3
  expect wrong_line(page(["at 2", "best 2: {at_par}, fill jug"])) == 3
  expect wrong_line(page(["at 2", "best 2: {at_par}", "game 2: {at_par}, fill jug"])) == 4
}

test "a best has to win its own village" {
  expect wrong_line(page(["at 1", "best 1: fill thimble, serve thimble to Bram"])) == 3
  expect wrong_line(page(["at 1", "best 3: {at_par}"])) == 3
}

test "a won game has to be in this village, and to have a best that's as short" {
  expect wrong_line(page(["at 1", "best 2: {at_par}", "game 2: {at_par}"])) == 4
  expect wrong_line(page(["at 2", "best 1: {first_win}", "game 2: {at_par}"])) == 4
  expect wrong_line(page(["at 2", "best 2: {over_par}", "game 2: {at_par}"])) == 4
}

test "the first of several wrong lines is named" {
  expect wrong_line("{heading}\nat 2\ngame 1: empty thimble\nnonsense\n") == 3
}

test "every move of every village reads back" {
  number = each(1..=villages.count)
  moves = villages.numbered(number).start.candidate_moves()
  expect read_route(number, route(number, moves)) == moves
}

type Place = Int where 0 <= it <= 499

test "a damaged journal is refused, unless it's just what play would write" (
  at: Place,
  cut: Bool,
  byte: u8?,
) {
  lines: List<Text> = ["best 1: {first_win}", "best 2: {at_par}", "game 2: {over_par}"]
  var contents = page(["at 2"] + lines + ["game 11: fill jug"]).into_bytes()
  place = at % contents.size
  line = contents[..place].count(each => each == '\n') + 1
  if cut { _ = contents.remove(place) }
  if byte is some(added) { contents.insert(place, added) }

  if wrong_line(contents) is some(wrong) {
    expect wrong >= line
  } else {
    expect encode(decode(contents)).bytes == contents
  }
}

test "a player who stops and starts before each line sees just what one who plays on does" (
  steps: Steps,
) {
  set_time_limit(120s)
  var journey = new_journey(1), saved = encode(journey.progress)
  for step in steps[..24] {
    for line in lines_for(step, journey) {
      var resumed = Journey.resumed(decode(saved))
      expect resumed.progress == journey.progress and resumed.greeting() == journey.greeting()
      expect resumed.respond(line) == journey.respond(line)
      saved = encode(resumed.progress)
    }
  }

  expect decode(saved) == journey.progress
}
