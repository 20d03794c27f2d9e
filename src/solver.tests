import ./position { Cups, Vessel, Villager }
import ./villages

fn puzzle(spring: Cups, vessels: List<Vessel>, wants: [Cups]) -> Position {
  Position { spring, vessels, villagers: wants.map(cups => Villager { wants: cups }) }
}

fn jugs_of_3_and_5() -> List<Vessel> { [Vessel { capacity: 3 }, Vessel { capacity: 5 }] }

test "the old puzzle of 4 cups from jugs of 3 and 5 takes six pours and a serving" {
  expect shortest_win(puzzle(99, jugs_of_3_and_5(), [4]))?.size == 7
}

test "a spring that runs dry can measure too" {
  expect shortest_win(puzzle(4, jugs_of_3_and_5(), [4])) == [:fill(1), :serve(1, 0)]
}

test "there's no win with too little water, or with jugs that can't make the amount" {
  expect shortest_win(puzzle(3, jugs_of_3_and_5(), [4])) is none
  expect shortest_win(puzzle(20, [Vessel { capacity: 2 }, Vessel { capacity: 4 }], [3])) is none
}

test "the small amount has to be served before the thimble outgrows it" {
  start = puzzle(9, [Vessel { capacity: 1, growth: 1 }], [2, 1])
  expect shortest_win(start) == [:fill(0), :serve(0, 1), :fill(0), :serve(0, 0)]
}

test "with nobody waiting, it takes no moves" { expect shortest_win(puzzle(0, [], []))?.size == 0 }

// The proof that the search ends has a huge limit. This is the one that keeps replies quick, since
// a search from later in a game only meets positions that are counted here.
test "a search that never found a win would still stop within 20,000 positions, in any village" {
  start = villages.all[each(0..villages.count)].start
  var routes: Routes = Map(), unexplored: List<Position> = [start]
  routes[start] = []
  while unexplored.pop() is some(position) {
    explore(position, edit routes, edit unexplored)
    expect routes.size <= 20_000
  }
}

// A plain model, written from the spec. It shares no code with the rules or the search, and skips
// no position. The spring is the vessel at index 0, which has no room.
data Model { water: List<Int>, capacities: List<Int>, wants: List<Int> }

fn model_steps(model: Model, growths: [Int]) -> List<Model> {
  var steps = List<Model>()
  for from in 0..model.water.size {
    for to in 1..model.water.size {
      var next = model
      while from != to and next.water[from] > 0 and next.water[to] < model.capacities[to] {
        next.water[from] -= 1
        next.water[to] += 1
        if next.water[to] == model.capacities[to] { next.capacities[to] += growths[to] }
      }

      steps.push(next)
    }

    if from == 0 { continue }
    var emptied = model
    emptied.water[from] = 0
    steps.push(emptied)
    if model.wants.find(model.water[from]) is some(at) {
      emptied.wants.remove(at)
      steps.push(emptied)
    }
  }

  steps
}

fn model_par(start: Model, growths: [Int]) -> Int? {
  var seen = Set.of([start]), layer: List<Model> = [start], pours = 0
  while layer.size > 0 {
    if layer.any(model => model.wants.is_empty()) { return pours }
    layer = layer.flat_map(model => model_steps(model, growths)).filter(model => seen.add(model))
    pours += 1
  }

  none
}

type Small = Int where 1 <= it <= 6
type Growth = Int where 0 <= it <= 3
type Spring = Int where 0 <= it <= 14

test "par, or the lack of one, matches a plain model's" (
  spring: Spring,
  capacities: [Small; 2],
  growths: [Growth; 2],
  wants: [Small; 2],
) {
  vessels = List.filled_by(2, at => Vessel { capacity: capacities[at], growth: growths[at] })
  model = Model {
    water: [spring, 0, 0],
    capacities: [0, capacities[0], capacities[1]],
    wants: [wants[0], wants[1]],
  }

  expect shortest_win(puzzle(spring, vessels, [wants[0], wants[1]]))?.size
    == model_par(model, [0, growths[0], growths[1]])
}
