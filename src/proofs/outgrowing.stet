// Why a vessel that's too big stays so, and which sizes a vessel passes through as it grows.
part of outgrowing

proof fn stays_too_big(start: Position, vessel: Int, moves: [Move]) {
  require 0 <= vessel < start.vessels.size, start.vessels[vessel].capacity > start.usable_water()
  claim if played(start, moves) is some(end) {
    end.vessels.size == start.vessels.size
      and end.usable_water() <= start.usable_water()
      and end.vessels[vessel].water <= end.usable_water()
      and end.vessels[vessel].capacity == start.vessels[vessel].capacity
  }

  if moves.size > 0 { stays_too_big(start, vessel, moves[..moves.size - 1]) }
}

// Keep adding water from wherever there is some. Each move brims the vessel, or leaves less room.
proof fn can_be_filled(start: Position, vessel: Int, moves: [Move], now: Position) {
  require played(start, moves) == now, 0 <= vessel < start.vessels.size, vessel < now.vessels.size
  require now.vessels[vessel].capacity == start.vessels[vessel].capacity,
    now.vessels[vessel].growth > 0
  require now.vessels[vessel].water < now.vessels[vessel].capacity <= now.usable_water()
  require moves.size <= now.vessels[vessel].water
  require now.vessels[vessel].capacity + now.vessels[vessel].growth <= Size.max_items()
  claim can_grow(start, vessel)
  decreases now.vessels[vessel].capacity - now.vessels[vessel].water

  spec move = top_up(now, vessel)
  if now.after(move) is some(next) {
    prove (moves + [move])[..moves.size] == moves
    if next.vessels[vessel].capacity == now.vessels[vessel].capacity {
      can_be_filled(start, vessel, moves + [move], next)
    }
  }
}

spec fn top_up(position: Position, vessel: Int) -> Move {
  source = range_list(0, position.vessels.size)
      .find_where(other => other != vessel and position.vessels[other].water > 0)
    else return :fill(vessel)
  :pour(source, vessel)
}

// True if some number of brimmings, perhaps none, take the vessel to that size.
spec fn grows_to(first: Vessel, size: Int) -> Bool {
  size == first.capacity
    or (first.growth > 0 and size > first.capacity and (size - first.capacity) % first.growth == 0)
}

proof fn sizes_are_a_growth_apart(first: Vessel, size: Int) {
  require grows_to(first, size)
  claim grows_to(first, size + first.growth)
  claim if size > first.capacity { grows_to(first, size - first.growth) }
  claim every other: Int {
    if grows_to(first, other) and other < size { other <= size - first.growth }
  }
}

proof fn has_had_each_size(game: Game, vessel: Int, pours: Int) {
  require 0 <= pours <= game.pours(), 0 <= vessel < game.position_after(pours).vessels.size
  claim game.start().vessels.size == game.position_after(pours).vessels.size
  claim game.start().vessels[vessel].growth == game.position_after(pours).vessels[vessel].growth
  claim grows_to(game.start().vessels[vessel], game.position_after(pours).vessels[vessel].capacity)
  claim every size: Cups {
    had_size(game, vessel, size, pours)
      == (grows_to(game.start().vessels[vessel], size)
        and size <= game.position_after(pours).vessels[vessel].capacity)
  }

  if pours > 0 {
    spec before = game.position_after(pours - 1)
    spec after = game.position_after(pours)
    prove follows(before, after)
    has_had_each_size(game, vessel, pours - 1)

    // A move adds one growth or nothing, so no size is skipped.
    spec was = before.vessels[vessel]
    prove after.vessels[vessel].capacity == was.capacity
      or after.vessels[vessel].capacity == was.capacity + was.growth
  }
}
