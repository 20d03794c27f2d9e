// Finds the shortest way to serve everyone, or shows that there's none.
import ./position { Move, Position }

part proofs/solver, proofs/solver_ends

// The shortest way to each position that has been reached so far.
type Routes = Map<Position, List<Move>>

// Where the moves lead, or none if one of them is refused.
pub spec fn played(start: Position, moves: [Move]) -> Position? {
  last = moves.last() else return start
  before = played(start, moves[..moves.size - 1]) else return none
  before.after(last)
}

pub spec fn wins(start: Position, moves: [Move]) -> Bool {
  played(start, moves) is some(end) and end.is_won()
}

// True if no moves win, even after any others. Saying so of two lists shows that each later
// position is hopeless too, which one list wouldn't, since a list's size is limited.
pub spec fn is_lost_for_good(start: Position) -> Bool {
  every first: List<Move>, rest: List<Move> { not wins(start, first + rest) }
}

// The search is breadth first, and has no limit, so none is never a guess. It ends because the
// water is limited, and a vessel stops growing once it's bigger than all of it.
pub fn shortest_win(start: Position) -> List<Move>? {
  claim terminates
  claim if result is some(route) { wins(start, route) } else { is_lost_for_good(start) }

  // If any moves at all win, then a route is found, and it's no longer than they are.
  claim every moves: List<Move> {
    if wins(start, moves) { result is some(route) and route.size <= moves.size }
  }

  var routes: Routes = Map(), frontier: List<Position> = [start]
  routes[start] = []
  spec var depth = 0
  proof are_few(start, routes)
  while not frontier.is_empty() {
    invariant depth >= 0 and is_searched(start, routes, frontier, depth)
    invariant routes.size <= position_limit(start)
    decreases position_limit(start) - routes.size + frontier.size  // The positions left to explore.

    if frontier.first_where(position => position.is_won()) is some(won) {
      proof no_shorter_win(start, routes, depth)
      return routes[won]
    }

    var next_frontier = List<Position>()
    spec known = routes.size
    for at, position in frontier {
      invariant routes.size == known + next_frontier.size
      invariant routes.get(start) is some(first) and first.size == 0
      invariant are_true(start, routes)
      invariant every reached in frontier {
        routes.get(reached) is some(route) and route.size == depth
      }

      invariant every reached in next_frontier {
        routes.get(reached) is some(route) and route.size == depth + 1
      }

      invariant every _, route in routes { route.size <= depth + 1 }
      invariant every reached, _ in routes {
        is_explored(routes, reached) or frontier[at..].has(reached) or next_frontier.has(reached)
      }

      spec before = routes
      explore(position, edit routes, edit next_frontier)
      proof stays_explored(before, routes)
      proof stay_true(start, position, before, routes)
    }

    proof are_few(start, routes)
    frontier = next_frontier
    spec depth += 1
  }

  prove every moves: List<Move> { not wins(start, moves) } by {
    no_shorter_win(start, routes, moves.size + 1)
  }

  prove every first: List<Move>, rest: List<Move> { not wins(start, first + rest) } by {
    is_reached(start, routes, (first + rest).size + 1, first + rest)
  }

  none
}

// Records the route to each new position that's one move away, and adds it to `found`. A position
// with less water left than is wanted can't be won, and is skipped.
fn explore(position: Position, edit routes: Routes, edit found: List<Position>) {
  require routes.has(position)
  claim is_extension(old routes, routes, position)
  claim routes.size - found.size == (old routes).size - (old found).size
  claim every move: Move { has_outcome(routes, position, move) }
  claim every reached: Position {
    found.has(reached)
      == ((old found).has(reached) or (routes.has(reached) and not (old routes).has(reached)))
  }

  moves = position.candidate_moves()
  for at, move in moves {
    invariant is_extension(old routes, routes, position)
    invariant every tried in moves[..at] { has_outcome(routes, position, tried) }
    invariant every reached: Position {
      found.has(reached)
        == ((old found).has(reached) or (routes.has(reached) and not (old routes).has(reached)))
    }

    next = position.after(move) else continue
    if next.water_left() < next.water_wanted() or routes.has(next) { continue }
    routes[next] = routes[position] + [move]
    found.push(next)
  }
}
