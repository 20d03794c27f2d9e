// A thimble of 2 that grows by 3, a jug of 5, and a villager who wants 3.
fn square(spring: Cups, thimble: Cups = 0, jug: Cups = 0) -> Position {
  Position {
    spring,
    vessels: [
      Vessel { capacity: 2, growth: 3, water: thimble },
      Vessel { capacity: 5, water: jug },
    ],
    villagers: [Villager { wants: 3 }],
  }
}

// The spring's water, and then each vessel's water and capacity.
fn outcome(start: Position, moves: [Move]) -> Text {
  var position = start
  for move in moves { position = position.after(move) else return "refused" }
  vessels = position.vessels.map(vessel => "{vessel.water}/{vessel.capacity}")
  "{position.spring} {vessels.join(" ")}"
}

test "a brimming grows an enchanted vessel, and adds no water" {
  expect outcome(square(9), [:fill(0)]) == "7 2/5 0/5"
  expect outcome(square(9), [:fill(1)]) == "4 0/2 5/5"
}

test "topping up is another brimming" {
  expect outcome(square(9), [:fill(0), :fill(0)]) == "4 5/8 0/5"
}

test "a fill stops when the spring runs dry" {
  expect outcome(square(1), [:fill(0)]) == "0 1/2 0/5"
  expect outcome(square(2), [:fill(0)]) == "0 2/5 0/5"
}

test "a pour stops at the old brim, or when its source is empty" {
  expect outcome(square(0, jug: 5), [:pour(1, 0)]) == "0 2/5 3/5"
  expect outcome(square(0, jug: 2), [:pour(1, 0)]) == "0 2/5 0/5"
  expect outcome(square(0, jug: 1), [:pour(1, 0)]) == "0 1/2 0/5"
}

test "an emptied vessel keeps its size, and the water is lost" {
  expect outcome(square(9), [:fill(0), :empty(0)]) == "7 0/5 0/5"
  expect square(0, jug: 4).after(:empty(1))?.spilled == 4
}

test "a villager takes the exact amount, once" {
  expect square(0, jug: 4).refusal(:serve(1, 0)) == :wrong_amount(1, 0)
  expect square(0, jug: 2).refusal(:serve(1, 0)) == :wrong_amount(1, 0)
  expect not square(0, jug: 3).is_won()

  served = square(3, jug: 3).after(:serve(1, 0)) else panic("3 cups are what's wanted")
  expect served.is_won()
  expect served.after(:fill(1))?.refusal(:serve(1, 0)) == :already_served(0)
}

test "a move that shifts no water is refused" {
  expect square(0).refusal(:fill(0)) == :spring_is_dry
  expect square(9, jug: 5).refusal(:fill(1)) == :is_full(1)
  expect square(9).refusal(:pour(0, 1)) == :is_empty(0)
  expect square(9, thimble: 1, jug: 5).refusal(:pour(0, 1)) == :is_full(1)
  expect square(9, jug: 1).refusal(:pour(1, 1)) == :same_vessel
  expect square(9).refusal(:empty(1)) == :is_empty(1)
  expect square(9).refusal(:fill(2)) == :not_here
  expect square(9, jug: 3).refusal(:serve(1, -1)) == :not_here
}
