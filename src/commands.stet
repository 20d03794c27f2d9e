// Turns a line that the player typed into a command. Any word but "restart" may be cut short.
import ./position { Move, Position }
import ./villages { Village }

// A terminal drops all but the first 4,095 bytes of a line, and nothing shows that it has.
const max_line_bytes = 4000

pub type Count = Int where it >= 1

pub type Command =
  | make(Move)
  | make_several(parts: List<Text>)  // What each part means depends on the moves before it.
  | undo(pours: Count)
  | restart
  | hint
  | look
  | next
  | list_villages
  | visit(villages.Number)
  | help
  | quit

// Why a line is no command. None holds what was typed, so a message about it is safe to print.
pub type Misunderstood =
  | too_long
  | unknown_verb
  | wrong_form(Verb)
  | restart_cut_short
  | not_a_move  // It's one of a line's several parts.
  | unknown_vessel
  | unknown_villager
  | unknown_name  // It's neither a vessel's nor a villager's.
  | unknown_village
  // These are for a serving with one name, whose other half can't be found.
  | nobody_wants(vessel: Int)
  | already_served(villager: Int)
  | no_vessel_for(villager: Int)
  | several_vessels_for(villager: Int)

// A word that could begin several of these means the first, so "h" never gives away a hint.
pub type Verb =
  | fill
  | pour
  | empty
  | serve
  | undo
  | restart
  | look
  | next
  | villages
  | help
  | hint
  | quit

// Whether a move is allowed is left to the rules. The position only fills in a serving's other
// half.
pub fn parse(line: [u8], village: Village, position: Position) -> Command {
  // A restart can't be undone, so no slip of the finger is taken for one.
  claim if succeeds and result is :restart { is_just("restart", line.utf8_lossy()) }

  if line.size > max_line_bytes { fail Misunderstood.too_long }

  parts = parts_of(line.utf8_lossy())
  if parts.size > 1 { return :make_several(parts) }
  parse_part(parts.first() else "", village, position)
}

// Reads one of a line's several parts.
pub fn parse_move(text: Str, village: Village, position: Position) -> Move {
  // It's accepted just when it would be a move by itself, and as the same move.
  claim if parse_part(text, village, position) returns command {
    if command is :make(move) { succeeds and result == move } else { fails }
  }

  claim if parse_part(text, village, position) fails { fails }

  // The verb comes first, since there's no use in correcting a command that can't be joined.
  if words_of(text).first() is some(first)
      and verb_named(first) is :fill | :pour | :empty | :serve
      and parse_part(text, village, position) is :make(move) {
    return move
  }

  fail Misunderstood.not_a_move
}

// True if that's the line's only word, in capitals or not, apart from commas and "the".
spec fn is_just(word: Str, line: Str) -> Bool {
  parts_of(line) is [part] and words_of(part) is [typed] and typed == word
}

// What stands between the commas, apart from any blanks.
fn parts_of(line: Str) -> List<Text> {
  line.split(',').filter(text => text.words().any(is_meaningful)).map(text => "{text}")
}

fn words_of(text: Str) -> List<Text> {
  text.words().filter(is_meaningful).map(word => word.lower_ascii())
}

// Only "the" can be dropped. Where "into" or "to" stands says which way the water goes.
fn is_meaningful(word: Str) -> Bool { not word.equals_no_case_ascii("the") }

fn verb_named(word: Str) -> Verb {
  Verb.all.first_where(known => known.name.starts_with(word)) else fail Misunderstood.unknown_verb
}

fn parse_part(text: Str, village: Village, position: Position) -> Command {
  words = words_of(text)
  first = words.first() else return :look
  verb = verb_named(first)
  match (verb, words[1..]) {
    (:fill, [name]) => :make(:fill(vessel_named(name, village)))
    (:pour, names) if both_ends(names) is some((source, receiver)) =>
      :make(:pour(vessel_named(source, village), vessel_named(receiver, village)))
    (:empty, [name]) => :make(:empty(vessel_named(name, village)))
    (:serve, [name]) => :make(serving_by_one_name(name, village, position))
    (:serve, ["to", name]) => :make(serving_to(villager_named(name, village), position))
    (:serve, names) if both_ends(names) is some((vessel, villager)) =>
      :make(:serve(vessel_named(vessel, village), villager_named(villager, village)))
    (:undo, []) => :undo(1)
    (:undo, amount) if pours_in(amount) is some(pours) => :undo(pours)
    (:restart, []) if first == "restart" => :restart
    (:restart, []) => fail Misunderstood.restart_cut_short
    (:hint, []) => :hint
    (:look, []) => :look
    (:next, []) => :next
    (:villages, []) => :list_villages
    (:villages, [word]) => :visit(village_numbered(word))
    (:help, _) => :help
    (:quit, []) => :quit
    else => fail Misunderstood.wrong_form(verb)
  }
}

// The two names in "jug into thimble", "jug to Edith" or just "jug thimble".
fn both_ends(words: [Text]) -> (Text, Text)? {
  match words {
    [from, to] => (from, to)
    [from, link, to] if "into".starts_with(link) or "to".starts_with(link) => (from, to)
    else => none
  }
}

// The number in "2 pours", or just "2".
fn pours_in(words: [Text]) -> Count? {
  if words.size == 1 or (words is [_, unit] and "pours".starts_with(unit)) {
    Count.of(try words[0].to_int())
  } else {
    none
  }
}

fn find_name(word: Str, names: [Text]) -> Int? {
  names.find_where(name => name.lower_ascii().starts_with(word))
}

fn vessel_named(word: Str, village: Village) -> Int {
  find_name(word, village.vessel_names) else fail Misunderstood.unknown_vessel
}

fn villager_named(word: Str, village: Village) -> Int {
  find_name(word, village.villager_names) else fail Misunderstood.unknown_villager
}

fn village_numbered(word: Str) -> villages.Number {
  if word.to_int() is some(typed) and villages.Number.of(typed) is some(number) { return number }
  fail Misunderstood.unknown_village
}

fn serving_by_one_name(word: Str, village: Village, position: Position) -> Move {
  if find_name(word, village.vessel_names) is some(vessel) {
    water = position.vessels[vessel].water
    villager = position.villagers.find_where(each => not each.is_served and each.wants == water)
      else fail Misunderstood.nobody_wants(vessel)

    return :serve(vessel, villager)
  }

  villager = find_name(word, village.villager_names) else fail Misunderstood.unknown_name
  serving_to(villager, position)
}

fn serving_to(villager: Int, position: Position) -> Move {
  if position.villagers[villager].is_served { fail Misunderstood.already_served(villager) }

  wants = position.villagers[villager].wants
  vessel = position.vessels.find_where(each => each.water == wants)
    else fail Misunderstood.no_vessel_for(villager)

  if position.vessels.count(each => each.water == wants) > 1 {
    fail Misunderstood.several_vessels_for(villager)
  }

  :serve(vessel, villager)
}
