// The two ways in which a vessel can outgrow its usefulness.
import ./position { Move, Position, Vessel }
import ./solver { played, shortest_win }

// True if the vessel is enchanted, and bigger than all the water that's left.
pub fn is_outgrown(position: Position, vessel: Int) -> Bool {
  require 0 <= vessel < position.vessels.size

  // Whatever is done next, it's never full, and it never grows.
  claim every moves: List<Move> {
    if result and played(position, moves) is some(end) {
      end.vessels.get(vessel) is some(later)
        and later.water < later.capacity
        and later.capacity == position.vessels[vessel].capacity
    }
  } by {
    if result { stays_too_big(position, vessel, moves) }
  }

  position.vessels[vessel].is_enchanted()
    and position.vessels[vessel].capacity > position.water_left()
}

proof fn stays_too_big(start: Position, vessel: Int, moves: [Move]) {
  require 0 <= vessel < start.vessels.size, start.vessels[vessel].capacity > start.usable_water()
  claim if played(start, moves) is some(end) {
    end.vessels.size == start.vessels.size
      and end.usable_water() <= start.usable_water()
      and end.vessels[vessel].water <= end.usable_water()
      and end.vessels[vessel].capacity == start.vessels[vessel].capacity
  }

  if moves.size > 0 { stays_too_big(start, vessel, moves[..moves.size - 1]) }
}

// Returns the latest of the vessel's earlier sizes at which the puzzle could be won from here, if
// it could shrink back. Any water that no longer fitted would go back to the spring.
pub fn last_useful_size(start: Position, position: Position, vessel: Int) -> Int? {
  var shrunk = position
  while shrunk.vessels[vessel].capacity > start.vessels[vessel].capacity {
    was = shrunk.vessels[vessel]
    capacity = was.capacity - was.growth
    water = min(was.water, capacity)
    shrunk.spring += was.water - water
    shrunk.vessels[vessel] = Vessel { ..was, capacity, water }
    if shortest_win(shrunk) is not none { return capacity }
  }

  none
}
