// The puzzles, easiest first. A tailor with a hole in her pocket drops a new thimble in each
// village.
import ./position { Cups, Move, Position, Vessel, Villager }

// The names are in the same order as the position's vessels and villagers.
pub data Village {
  name: Text,
  tale: Text,
  vessel_names: List<Text>,
  villager_names: List<Text>,
  start: Position,
}

// The line that would make this move. Journals are written in it, so it can't be reworded.
pub fn Village.spelling(self, move: Move) -> Text {
  names = @vessel_names
  match move {
    :fill(vessel) => "fill {names[vessel]}"
    :pour(source, receiver) => "pour {names[source]} into {names[receiver]}"
    :empty(vessel) => "empty {names[vessel]}"
    :serve(vessel, villager) => "serve {names[vessel]} to {@villager_names[villager]}"
  }
}

fn village(
  name: Str,
  tale: Str,
  spring: Cups,
  vessels: List<(Text, Vessel)>,
  villagers: List<(Text, Cups)>,
) -> Village {
  Village {
    name,
    tale,
    vessel_names: vessels.map(((vessel_name, _)) => vessel_name),
    villager_names: villagers.map(((villager_name, _)) => villager_name),
    start: Position {
      spring,
      vessels: vessels.map(((_, vessel)) => vessel),
      villagers: villagers.map(((_, wants)) => Villager { wants }),
    },
  }
}

fn enchanted(name: Str, capacity: Cups, growth: Cups) -> (Text, Vessel) {
  (name, Vessel { capacity, growth })
}

fn ordinary(name: Str, capacity: Cups) -> (Text, Vessel) { (name, Vessel { capacity }) }

// Within a village, every name begins with a different letter, so that one letter picks it.
pub const all: List<Village> = [
  village(
    "Little Dripping",
    """
      A tailor with a hole in her pocket has dropped a thimble in the square.
      It grows each time it's filled to the brim, so think who should drink first.
      """,
    spring: 8,
    vessels: [enchanted("thimble", 1, growth: 1)],
    villagers: [("Ada", 2), ("Bram", 1), ("Cora", 4)],
  ),
  village(
    "Nether Puddle",
    """
      Another square, another thimble, and it's already too big for Dunstan.
      But what stays behind in a jug after a pour is a measure too.
      """,
    spring: 7,
    vessels: [enchanted("thimble", 3, growth: 1), ordinary("jug", 4)],
    villagers: [("Dunstan", 1), ("Edith", 5)],
  ),
  village(
    "Twice Brewed",
    """
      This thimble grows two cups at a time, and skips the sizes in between.
      The brewers won't hear of rounding.
      """,
    spring: 15,
    vessels: [enchanted("thimble", 3, growth: 2), ordinary("jug", 7)],
    villagers: [("Fern", 5), ("Giles", 8)],
  ),
  village(
    "Odd Ending",
    """
      Everything that holds water here comes in odd sizes.
      Everyone who drinks it wants an even amount.
      """,
    spring: 12,
    vessels: [enchanted("thimble", 3, growth: 2), ordinary("pail", 9)],
    villagers: [("Hob", 2), ("Ivy", 8)],
  ),
  village(
    "Market Sopping",
    """
      It's market day, and the potter lends you both of her unsold pieces.
      The baker and the dyer are waiting, with their sleeves rolled up.
      """,
    spring: 16,
    vessels: [enchanted("thimble", 3, growth: 2), ordinary("jug", 5), ordinary("pail", 7)],
    villagers: [("Ansel", 6), ("Bess", 8)],
  ),
  village(
    "Walnut Bottom",
    """
      The thimble rolled into a walnut shell, and the enchantment rubbed off.
      There isn't an honest jug in the place, nor a cup to spare.
      """,
    spring: 15,
    vessels: [enchanted("thimble", 2, growth: 1), enchanted("walnut", 4, growth: 2)],
    villagers: [("Clem", 1), ("Dot", 5), ("Elias", 9)],
  ),
  village(
    "Great Gulping",
    """
      They feed their thimbles well here: three cups at every brimming.
      Each size comes only once, so get all the use from it that you can.
      """,
    spring: 23,
    vessels: [enchanted("thimble", 2, growth: 3), ordinary("pail", 8)],
    villagers: [("Flora", 5), ("Gil", 6), ("Hester", 9)],
  ),
  village(
    "Long Swallow",
    """
      The elders have wanted a well for forty years.
      For once, they say, it may pay to let a thimble have its head.
      """,
    spring: 21,
    vessels: [enchanted("thimble", 1, growth: 3), ordinary("jug", 4)],
    villagers: [("Isaac", 2), ("Agnes", 6), ("Barnaby", 9)],
  ),
  village(
    "Threadbare",
    """
      The weavers count everything in threes, and have the jugs to match.
      Only the thimble is willing to break the pattern.
      """,
    spring: 14,
    vessels: [enchanted("thimble", 3, growth: 4), ordinary("jug", 6), ordinary("pail", 9)],
    villagers: [("Cecily", 1), ("Davy", 4), ("Effie", 7)],
  ),
  village(
    "Snail's Pace",
    """
      A snail has moved out, and its shell has caught the thimble's habit.
      Both are growing faster than anything else here ever has.
      """,
    spring: 16,
    vessels: [
      enchanted("thimble", 2, growth: 2),
      enchanted("shell", 4, growth: 3),
      ordinary("pail", 10),
    ],
    villagers: [("Finn", 1), ("Greta", 5), ("Hugh", 7)],
  ),
  village(
    "Much Spilling",
    """
      The cobbles here are always wet, and nobody minds.
      Sometimes the cup that you throw away is the one that measures the rest.
      """,
    spring: 19,
    vessels: [enchanted("thimble", 4, growth: 4), ordinary("jug", 7), ordinary("pail", 8)],
    villagers: [("Ida", 2), ("Alfred", 5), ("Bridget", 10)],
  ),
  village(
    "Wellsworth",
    """
      The tailor is home, and this is the last thimble that she has.
      The whole family has come out to see what it will amount to.
      """,
    spring: 31,
    vessels: [enchanted("thimble", 1, growth: 5), ordinary("mug", 3), ordinary("jug", 6)],
    villagers: [("Cuthbert", 2), ("Daisy", 5), ("Emery", 8), ("Gran", 14)],
  ),
]

pub const count = all.size

// A village's place in the list, as the player counts.
pub type Number = Int where 1 <= it <= count

pub fn numbered(number: Number) -> read Village { all[number - 1] }
