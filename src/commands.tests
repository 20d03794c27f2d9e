import ./position { Cups, Vessel }
import ./screen
import ./villages

// Nether Puddle has a thimble of 3 and a jug of 4. Dunstan wants 1 cup, and Edith 5.
fn square(thimble: Cups, jug: Cups, is_dunstan_served: Bool) -> Position {
  var position = villages.all[1].start
  position.vessels[0].water = thimble
  position.vessels[1].water = jug
  position.villagers[0].is_served = is_dunstan_served
  position
}

fn read(line: Str, thimble: Cups = 0, jug: Cups = 0) -> Command {
  parse(line, villages.all[1], square(thimble, jug, is_dunstan_served: false))
}

// What the player is told, if the line isn't understood.
fn advice(line: Str, thimble: Cups = 0, jug: Cups = 0, is_dunstan_served: Bool = false) -> Text? {
  village = villages.all[1]
  position = square(thimble, jug, is_dunstan_served)
  _ = parse(line, village, position) catch e { return screen.advice(village, position, e) }
  none
}

test "a move can be spelled out or cut short, in either case" {
  expect read(each("fill jug", "f j", "  FILL  the Jug ")) == :make(:fill(1))
  expect read(each("pour the jug into the thimble", "pour jug to thimble", "p j t"))
    == :make(:pour(1, 0))
  expect read("empty thim") == :make(:empty(0))
  expect read(each("serve jug to Edith", "s j e")) == :make(:serve(1, 1))
}

test "a blank line looks around" { expect read(each("", "  ", "look")) == :look }

test "one name is enough for a serving" {
  expect read(each("serve jug", "serve dunstan", "serve to dunstan"), thimble: 2, jug: 1)
    == :make(:serve(1, 0))
}

test "either name finds its partner, for any vessel and villager in any village" {
  village = villages.all[each(0..villages.all.size)]
  for vessel, vessel_name in village.vessel_names {
    for villager, villager_name in village.villager_names {
      var position = village.start
      wants = position.villagers[villager].wants
      position.vessels[vessel] = Vessel { capacity: wants, water: wants }
      for name in [vessel_name, villager_name] {
        expect parse("serve {name}", village, position) == :make(:serve(vessel, villager))
      }
    }
  }
}

test "a serving isn't guessed at" {
  expect advice("serve jug", jug: 2) == "The jug holds 2 cups, and nobody is waiting for that."
  expect advice("serve jug", jug: 1, is_dunstan_served: true)
    == "The jug holds 1 cup, and nobody is waiting for that."
  expect advice("serve dunstan", is_dunstan_served: true) == "Dunstan has already been served."
  expect advice("serve edith") == "Edith wants exactly 5 cups, and no vessel holds that."
  expect advice("serve dunstan", thimble: 1, jug: 1)
    == "More than one vessel holds 1 cup. Say which: serve VESSEL to VILLAGER"
}

test "a line that makes no sense gets advice" {
  expect advice("dance") == "I don't know that command. Type help for the list."
  expect advice(each("fill", "fill thimble from jug")) == "Say it like this: fill VESSEL"
  expect advice("pour jug from thimble") == "Say it like this: pour VESSEL into VESSEL"
  expect advice("fill bath") == "Name a vessel there: thimble, jug."
  expect advice("serve jug to zed") == "Name a villager there: Dunstan, Edith."
  expect advice("serve zed") == "Name a vessel or a villager there: thimble, jug, Dunstan, Edith."
}

test "h means help, and a hint takes two letters" {
  expect read("h") == :help and read("hi") == :hint
}

test "every move's spelling reads back as that move" {
  village = villages.all[each(0..villages.all.size)]
  for move in village.start.candidate_moves() {
    expect parse(village.spelling(move), village, village.start) == :make(move)
  }
}

test "an early into doesn't turn a pour around, or spill the vessel that it names" {
  expect advice("pour into the jug the thimble") == "Say it like this: pour VESSEL into VESSEL"
  expect advice("empty into the jug") == "Say it like this: empty VESSEL"
}

// The names that the water leaves and reaches. The spring and the ground have none.
fn ends_of(move: Move, village: Village) -> (Text?, Text?) {
  names = village.vessel_names
  match move {
    :fill(vessel) => (none, names[vessel])
    :pour(source, receiver) => (names[source], names[receiver])
    :empty(vessel) => (names[vessel], none)
    :serve(vessel, villager) => (names[vessel], village.villager_names[villager])
  }
}

// True if the line makes a move, and the name after a "from" isn't where the water comes from, or
// the name after an "into", "in" or "to" isn't where it goes.
fn is_misread(line: Text) -> Bool {
  command = read(line, thimble: 2, jug: 1) catch _ { return false }
  :make(move) = command else return false
  (source, destination) = ends_of(move, villages.all[1])
  words = line.words().filter(word => word != "the")
  for at in 1..words.size {
    name: Text = words[at]
    if name is not "thimble" | "jug" | "Dunstan" { continue }
    if words[at - 1] is "into" | "in" | "to" and destination != name { return true }
    if words[at - 1] == "from" and source != name { return true }
  }

  false
}

// Tries every line of a verb and up to four of these words.
test "in any word order, a move takes water from and to just where the line says" {
  choices: List<Text> = ["", "thimble", "jug", "Dunstan", "the", "into", "in", "to", "from"]
  verb = each("fill", "pour", "empty", "serve")
  var lines: List<Text> = [verb]
  for _ in 0..4 {
    lines = lines.flat_map(line => choices.map(word => "{line} {word}"))
  }

  misread = lines.first_where(is_misread)
  expect misread == none
}

test "into and pours can be cut short, like the other words" {
  expect read("pour jug in thimble") == :make(:pour(1, 0))
  expect read("undo 1 p") == :undo(1)
}

// Every way to type the line with each word cut to one letter or more.
fn shortenings(line: Str) -> List<Text> {
  var lines: List<Text> = [""]
  for word in line.words() {
    lines = lines.flat_map(start => List.filled_by(word.size, at => "{start} {word[..at + 1]}"))
  }

  lines
}

// "hint" is left out, since "h" means help, and so is "restart".
test "cutting any of a line's words short doesn't change what it means" {
  village = villages.all[each(0..villages.all.size)]
  others: List<Text> = ["undo 2 pours", "look", "next", "villages 3", "help", "quit"]
  for line in village.start.candidate_moves().map(move => village.spelling(move)) + others {
    meaning = parse(line, village, village.start)
    misread = shortenings(line).first_where(short => {
      command = parse(short, village, village.start) catch _ { return true }
      command != meaning
    })

    expect misread == none
  }
}

test "restart has to be spelled in full, in capitals or not" {
  expect read(each("restart", "RESTART", " Restart ", "restart,", "the restart")) == :restart

  short = "restart"[..each(1..=6)]
  expect advice(each("{short}", short.upper_ascii(), ", the {short},"))
    == "To take back every pour, type restart in full."
  expect advice("{short} 2") == "Say it like this: restart"
}
