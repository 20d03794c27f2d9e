// Why the search's answer is right: everything nearer than the frontier has been explored, so every
// shorter list of moves ends somewhere that's known not to be a win.
part of solver

spec fn has_enough_water(position: Position) -> Bool {
  position.usable_water() >= position.thirst()
}

// Each route leads where it says.
spec fn are_true(start: Position, routes: Routes) -> Bool {
  every reached, route in routes { played(start, route) == reached }
}

spec fn has_outcome(routes: Routes, position: Position, move: Move) -> Bool {
  if position.after(move) is some(next) and has_enough_water(next) {
    routes.has(next)
  } else {
    true
  }
}

// The position isn't a win, and all that's worth reaching from it has a route at most one move
// longer.
spec fn is_explored(routes: Routes, position: Position) -> Bool {
  routes.has(position) and not position.is_won() and every move: Move {
    if position.after(move) is some(next) and has_enough_water(next) {
      routes.has(next) and routes[next].size <= routes[position].size + 1
    }
  }
}

spec fn is_searched(start: Position, routes: Routes, frontier: [Position], depth: Int) -> Bool {
  (routes.get(start) is some(first) and first.size == 0)
    and are_true(start, routes)
    and (every reached in frontier { routes.get(reached) is some(route) and route.size == depth })
    and (every _, route in routes { route.size <= depth })
    and (every reached, _ in routes { is_explored(routes, reached) or frontier.has(reached) })
}

spec fn keeps_routes(before: Routes, after: Routes) -> Bool {
  every reached, route in before { after.get(reached) == route }
}

// The old routes are kept, and each new one is the route to `from` and one more move.
spec fn is_extension(before: Routes, after: Routes, from: Position) -> Bool {
  before.has(from) and keeps_routes(before, after) and every reached, route in after {
    before.has(reached)
      or (route.size > 0
        and route[..route.size - 1] == before[from]
        and from.after(route[route.size - 1]) == reached)
  }
}

proof fn stays_explored(before: Routes, after: Routes) {
  require keeps_routes(before, after)
  claim every reached, _ in before {
    if is_explored(before, reached) { is_explored(after, reached) }
  }
}

proof fn stay_true(start: Position, from: Position, before: Routes, after: Routes) {
  require are_true(start, before), is_extension(before, after, from)
  claim are_true(start, after)
}

spec fn is_explored_within(start: Position, routes: Routes, depth: Int) -> Bool {
  (routes.get(start) is some(first) and first.size == 0) and every reached, route in routes {
    if route.size < depth { is_explored(routes, reached) }
  }
}

proof fn is_reached(start: Position, routes: Routes, depth: Int, moves: [Move]) {
  require is_explored_within(start, routes, depth), moves.size < depth
  claim if played(start, moves) is some(end) and has_enough_water(end) {
    routes.has(end) and routes[end].size <= moves.size
  }

  if moves.size > 0 { is_reached(start, routes, depth, moves[..moves.size - 1]) }
}

proof fn no_shorter_win(start: Position, routes: Routes, depth: Int) {
  require is_explored_within(start, routes, depth)
  claim every moves: List<Move> {
    if moves.size < depth { not wins(start, moves) }
  } by {
    if moves.size < depth and played(start, moves) is some(end) {
      is_reached(start, routes, depth, moves)
    }
  }
}
