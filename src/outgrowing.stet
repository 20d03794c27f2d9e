// Which notice a move earns a vessel: that it has only stopped growing, or a warning that it has
// outgrown its usefulness. The words "warning" and "outgrown" are kept for a lost game.
import ./game { Game, cannot_be_won, follows }
import ./position { Cups, Move, Position, Vessel }
import ./solver { played, shortest_win }

part proofs/outgrowing

pub type Notice =
  | should_be_smaller(size: Cups, overflow: Cups)  // A warning that its size has lost the game.
  | outgrown  // A warning that it can never brim again, in a position that's hopeless.
  | stopped_growing  // It can never brim again, but the puzzle can still be won.

// Returns the notice that the game's last move has earned the vessel, if any.
pub fn notice(game: Game, vessel: Int) -> Notice? {
  require game.pours() > 0, 0 <= vessel < game.position().vessels.size

  // A notice is given just when one is due.
  claim (result is not none) == is_notice_due(game, vessel)

  // While there's a way to win, a vessel has only stopped growing. Once there's none, it's
  // outgrown.
  claim if result is some(due) {
    (due is :stopped_growing) == not cannot_be_won(game.position())
  }

  // What it says is true, and a size that would have saved the game is always told.
  claim if result is some(:outgrown | :stopped_growing) {
    has_just_become_too_big(game, vessel) and not is_to_blame(game, vessel)
  }

  claim if result is some(:should_be_smaller(size, _)) {
    has_just_become_hopeless(game)
      and was_useful_at(game, vessel, size)
      and every larger: Cups { larger <= size or not was_useful_at(game, vessel, larger) }
  }

  // The wish owns up to all the water that it puts back, and that water alone wouldn't win.
  claim if result is some(:should_be_smaller(size, overflow)) {
    wished = shrunk(game.position(), vessel, size)
    unshrunk = drained(game.position(), vessel, size)
    wished.spring == game.position().spring + overflow
      and unshrunk.spring == wished.spring
      and not cannot_be_won(wished)
      and cannot_be_won(unshrunk)
  }

  if game.position().is_won() { return none }
  if game.pours_to_undo() == 1 and last_useful_size(game, vessel) is some(size) {
    return :should_be_smaller(size, overflow_at(game.position().vessels[vessel], size))
  }

  before = game.position_after(game.pours() - 1)
  if is_too_big_to_brim(game.position(), vessel) and not is_too_big_to_brim(before, vessel) {
    if game.is_hopeless() { :outgrown } else { :stopped_growing }
  } else {
    none
  }
}

pub spec fn is_notice_due(game: Game, vessel: Int) -> Bool {
  not game.position().is_won()
    and (has_just_become_too_big(game, vessel) or is_to_blame(game, vessel))
}

spec fn has_just_become_too_big(game: Game, vessel: Int) -> Bool {
  game.pours() > 0
    and is_too_big(game.position(), vessel)
    and not is_too_big(game.position_after(game.pours() - 1), vessel)
}

spec fn has_just_become_hopeless(game: Game) -> Bool {
  game.pours() > 0
    and cannot_be_won(game.position())
    and not cannot_be_won(game.position_after(game.pours() - 1))
}

spec fn is_to_blame(game: Game, vessel: Int) -> Bool {
  has_just_become_hopeless(game) and any size: Cups { was_useful_at(game, vessel, size) }
}

// True if the vessel is enchanted, and bigger than all the water that's left.
pub fn is_too_big_to_brim(position: Position, vessel: Int) -> Bool {
  require 0 <= vessel < position.vessels.size
  claim result == is_too_big(position, vessel)

  // Whatever is done next, it's never full, and it never grows.
  claim every moves: List<Move> {
    if result and played(position, moves) is some(end) {
      end.vessels.get(vessel) is some(later)
        and later.water < later.capacity
        and later.capacity == position.vessels[vessel].capacity
    }
  } by {
    if result { stays_too_big(position, vessel, moves) }
  }

  // And none is missed: any other enchanted vessel that has room can still be made to grow. The
  // limit only keeps the sums and the list of moves within what the machine can hold.
  spec now = position.vessels[vessel]
  claim if not result
      and now.growth > 0
      and now.water < now.capacity
      and now.capacity + now.growth <= Size.max_items() {
    can_grow(position, vessel)
  } by {
    can_be_filled(position, vessel, [], position)
  }

  position.vessels[vessel].is_enchanted()
    and position.vessels[vessel].capacity > position.water_left()
}

// What the claims mean by too big to brim. It's kept apart from the code above on purpose.
spec fn is_too_big(position: Position, vessel: Int) -> Bool {
  position.vessels.get(vessel) is some(now)
    and now.growth > 0
    and now.capacity > position.usable_water()
}

spec fn can_grow(position: Position, vessel: Int) -> Bool {
  0 <= vessel < position.vessels.size and any moves: List<Move> {
    played(position, moves) is some(end)
      and end.vessels.get(vessel) is some(later)
      and later.capacity > position.vessels[vessel].capacity
  }
}

// The water in the vessel that wouldn't fit at that size.
fn overflow_at(vessel: Vessel, size: Cups) -> Cups { max(vessel.water - size, 0) }

// The position as it would be if that size's overflow went back to the spring, and the vessel
// stayed as big as it is.
fn drained(position: Position, vessel: Int, size: Cups) -> Position {
  require 0 <= vessel < position.vessels.size
  claim result.usable_water() == position.usable_water() and result.villagers == position.villagers
  claim result.vessels.size == position.vessels.size and every at, was in position.vessels {
    now = result.vessels[at]
    now.capacity == was.capacity
      and now.growth == was.growth
      and now.water == (if at == vessel { min(was.water, size) } else { was.water })
  }

  var lower = position
  overflow = overflow_at(position.vessels[vessel], size)
  lower.spring += overflow
  lower.vessels[vessel].water -= overflow
  lower
}

// The position as it would be if the vessel could shrink to that size. Any water that no longer
// fitted would go back to the spring.
fn shrunk(position: Position, vessel: Int, size: Cups) -> Position {
  require 0 <= vessel < position.vessels.size
  claim result.usable_water() == position.usable_water() and result.villagers == position.villagers
  claim result.vessels.size == position.vessels.size and every at, was in position.vessels {
    now = result.vessels[at]
    now.capacity == (if at == vessel { size } else { was.capacity })
      and now.growth == was.growth
      and now.water == min(was.water, now.capacity)
  }

  var smaller = drained(position, vessel, size)
  smaller.vessels[vessel].capacity = size
  smaller
}

// True if the vessel had that size at some point in the game's first `pours` pours.
spec fn had_size(game: Game, vessel: Int, size: Int, pours: Int) -> Bool {
  any earlier in 0..=min(pours, game.pours()) {
    game.position_after(earlier).vessels.get(vessel) is some(was) and was.capacity == size
  }
}

// True if the vessel has grown out of that size in this game, and the puzzle could be won from here
// if it could shrink back, but not by putting back the overflow alone.
spec fn was_useful_at(game: Game, vessel: Int, size: Cups) -> Bool {
  0 <= vessel < game.position().vessels.size
    and size < game.position().vessels[vessel].capacity
    and had_size(game, vessel, size, game.pours())
    and not cannot_be_won(shrunk(game.position(), vessel, size))
    and cannot_be_won(drained(game.position(), vessel, size))
}

// Returns the latest of the vessel's earlier sizes at which the puzzle could be won from here, if
// it could shrink back. A size is passed over if putting back its overflow would be enough.
fn last_useful_size(game: Game, vessel: Int) -> Cups? {
  require 0 <= vessel < game.position().vessels.size
  claim if result is some(size) { was_useful_at(game, vessel, size) }
  claim every size: Cups {
    if was_useful_at(game, vessel, size) { result is some(latest) and size <= latest }
  }

  proof has_had_each_size(game, vessel, game.pours())
  first = game.start().vessels[vessel]
  var size = game.position().vessels[vessel].capacity
  while size > first.capacity {
    invariant every larger: Cups { larger < size or not was_useful_at(game, vessel, larger) }

    proof sizes_are_a_growth_apart(first, size)
    size -= first.growth
    if shortest_win(shrunk(game.position(), vessel, size)) is none { continue }
    if shortest_win(drained(game.position(), vessel, size)) is none { return size }
  }

  none
}
