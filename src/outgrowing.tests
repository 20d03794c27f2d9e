import ./position { Villager }
import ./villages

// A thimble of 4 that grows by 1, a jug of 9, and one villager.
fn square(spring: Cups, thimble: Cups = 0, jug: Cups = 0, wants: Cups = 1) -> Position {
  Position {
    spring,
    vessels: [
      Vessel { capacity: 4, growth: 1, water: thimble },
      Vessel { capacity: 9, water: jug },
    ],
    villagers: [Villager { wants }],
  }
}

test "a vessel is too big to brim just when all the water together falls short of it" {
  expect not is_too_big_to_brim(square(2, thimble: 1, jug: 1), 0)
  expect is_too_big_to_brim(square(1, thimble: 1, jug: 1), 0)
}

test "an ordinary jug is never too big to brim" { expect not is_too_big_to_brim(square(1), 1) }

// Fills a lone thimble of 1, again and again.
fn useful_size_after(fills: Int, wants: [Cups], growth: Cups = 1, spring: Cups = 4) -> Int? {
  start = Position {
    spring,
    vessels: [Vessel { capacity: 1, growth }],
    villagers: wants.map(cups => Villager { wants: cups }),
  }

  var game = Game(start)
  for _ in 0..fills { game.make(:fill(0)) }

  last_useful_size(game, 0)
}

test "the last useful size is the latest earlier one that would win" {
  // Both 2 cups and 1 would do here.
  expect useful_size_after(4, [2, 2], spring: 5) == 2
  expect useful_size_after(3, [1, 2]) == 1
}

test "a size isn't useful if its overflow alone would win" {
  // Each would win at the size that's wanted, but only because that leaves the right amount in it.
  expect useful_size_after(3, [2]) == 1
  expect useful_size_after(3, [4], growth: 3, spring: 7) == 1
}

test "a size that the vessel skipped isn't offered, even if it would win" {
  // This thimble has been 1, 4 and 7 cups. It's now 10, and holds 7.
  expect useful_size_after(3, [4, 4], growth: 3, spring: 9) == 4

  // At 5 or 6 cups it could be served at once, but it never had those sizes.
  expect useful_size_after(3, [5], growth: 3, spring: 7) == 1
  expect useful_size_after(3, [6], growth: 3, spring: 7) is none
  expect useful_size_after(3, [5, 5], growth: 3, spring: 11) is none
}

test "there's none if it hasn't grown, or if no size would help" {
  expect useful_size_after(0, [1]) is none
  expect useful_size_after(3, [2, 3]) is none
}

// Returns every position that a search from any of these could meet, and expects at most 150,000. A
// notice's search begins at a position that play may never reach, so it needs its own limit.
fn search_within_limit(
  starts: [Position],
  neighbors: fn(Position) -> List<Position>,
) -> Set<Position> {
  var seen = Set.of(starts), unexplored = seen.keys()
  while unexplored.pop() is some(position) {
    for next in neighbors(position) {
      if next.water_left() >= next.water_wanted() and seen.add(next) { unexplored.push(next) }
    }

    expect seen.size <= 150_000
  }

  seen
}

fn after_each_move(position: Position) -> List<Position> {
  position.candidate_moves().filter_map(move => position.after(move))
}

test "even if vessels could shrink, no village has more than 150,000 positions to search" {
  set_time_limit(120s)
  start = villages.all[each(0..villages.count)].start
  _ = search_within_limit([start], position => {
    var neighbors = after_each_move(position)
    for at, vessel in position.vessels {
      if vessel.capacity > start.vessels[at].capacity {
        neighbors.push(shrunk(position, at, vessel.capacity - vessel.growth))
      }
    }

    neighbors
  })
}

test "even with an overflow put back, no village has more than 150,000 positions to search" {
  set_time_limit(120s)
  start = villages.all[each(0..villages.count)].start
  var starts = List<Position>()
  for position in search_within_limit([start], after_each_move) {
    for at, vessel in position.vessels {
      if not vessel.is_enchanted() { continue }
      for size in start.vessels[at].capacity..vessel.capacity by vessel.growth {
        starts.push(drained(position, at, size))
      }
    }
  }

  _ = search_within_limit(starts, after_each_move)
}
