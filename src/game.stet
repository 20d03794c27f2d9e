// One attempt at one puzzle: each position so far, along with the best way on from it.
import ./position { Move, Position }
import ./solver { is_lost_for_good, played, shortest_win, wins }

part proofs/game

// A search is slow, so a replayed game puts it off for the turns that led to a winnable one.
type Turn { position: Position, best_route: List<Move>?, is_put_off: Bool = false }
  claim if @best_route is some(route) { wins(@position, route) }
  claim every moves: List<Move> {
    if wins(@position, moves) and not @is_put_off {
      @best_route is some(route) and route.size <= moves.size
    }
  }

fn Turn.new(position: Position) -> Turn { Turn { position, best_route: shortest_win(position) } }

pub type Game { turns: List<Turn>, pub readonly moves: List<Move> }
  where turns.size == moves.size + 1
  // Each position comes from the one before it by its move, which the rules allow.
  claim every pours in 1..@turns.size {
    @turns[pours - 1].position.after(@moves[pours - 1]) == @turns[pours].position
  }

  // Par and the hint are always at hand, and so is the last turn that can be won.
  claim not @turns[0].is_put_off and not @turns[@moves.size].is_put_off
  claim every at in 0..@turns.size, later in at + 1..@turns.size {
    if @turns[at].is_put_off and not @turns[later].is_put_off {
      any between in at + 1..=later { @turns[between].best_route is not none }
    }
  }

pub spec fn follows(before: Position, after: Position) -> Bool {
  any move: Move { before.after(move) == after }
}

pub fn Game.new(start: Position) -> Game {
  claim result.start() == start and result.position() == start and result.pours() == 0

  Game { turns: [Turn(start)], moves: [] }
}

// The game that those moves make. It takes only a few searches, however many moves there are.
pub fn Game.replayed(start: Position, moves: [Move]) -> Game {
  proved require played(start, moves) is not none
  claim result.start() == start and result.moves == moves

  var positions: List<Position> = [start]
  for at, move in moves {
    positions.push(positions[at].after(move) else panic("the moves can be played"))
  }

  good_pours = count_good_pours(positions, proof_only(moves))
  turns = List.filled_by(positions.size, pours => {
    if pours > good_pours {
      Turn { position: positions[pours], best_route: none }
    } else if pours == 0 or pours == good_pours {
      Turn(positions[pours])
    } else {
      Turn { position: positions[pours], best_route: none, is_put_off: true }
    }
  })

  Game { turns, moves }
}

// Counts the pours after which the game could still be won. A hopeless game stays hopeless, so a
// binary search finds the one that lost it.
fn count_good_pours(positions: [Position], moves: ProofOnly<[Move]>) -> Int {
  proved require is_trail(positions, moves)
  claim 0 <= result < positions.size and (result == 0 or not cannot_be_won(positions[result]))
  claim every pours in result + 1..positions.size { cannot_be_won(positions[pours]) }

  var good = 0, lost = positions.size
  while lost - good > 1 {
    // The pour that lost the game, if any did, is after `good` and no later than `lost`.
    invariant good == 0 or not cannot_be_won(positions[good])
    invariant lost == positions.size or is_lost_for_good(positions[lost])
    decreases lost - good

    middle = (good + lost) / 2
    if shortest_win(positions[middle]) is none { lost = middle } else { good = middle }
  }

  prove every pours in lost..positions.size { cannot_be_won(positions[pours]) } by {
    stays_hopeless(positions, moves, lost, pours)
  }

  good
}

pub fn Game.start(self) -> read Position { @turns[0].position }

pub fn Game.position(self) -> read Position { @turns[@pours()].position }

pub fn Game.pours(self) -> Int { @turns.size - 1 }

// The position as it stood after that many pours.
pub fn Game.position_after(self, pours: Int) -> read Position {
  require 0 <= pours <= @pours()

  @turns[pours].position
}

// The fewest pours that win from the start, or none if nothing does.
pub fn Game.par(self) -> Int? {
  claim if result is some(par) {
    any moves: List<Move> { wins(@start(), moves) and moves.size == par }
  }

  claim every moves: List<Move> {
    if wins(@start(), moves) { result is some(par) and par <= moves.size }
  }

  // The player never beats it.
  claim if @position().is_won() { result is some(par) and par <= @pours() }

  proof was_played(self, @pours())
  @turns[0].best_route?.size
}

// Fails with the rules' Refusal if the move isn't allowed.
pub fn Game.make(edit self, move: Move) {
  claim fails == ((old self).position().after(move) is none)
  claim if fails { self == old self }
  claim if succeeds {
    (old self).position().after(move) == @position() and @pours() == (old self).pours() + 1
  }

  // No earlier position is changed.
  claim @start() == (old self).start()
  claim (old @turns).is_prefix_of(@turns)
  claim if succeeds { @moves == old @moves + [move] }

  if @position().refusal(move) is some(refusal) { fail refusal }
  next = @position().after(move) else panic("a move that isn't refused has an outcome")

  // A long line of moves mostly pours to and fro, so no position is searched twice.
  searched = @turns.find_last_where(turn => not turn.is_put_off and turn.position == next)
  @turns.push(if searched is some(at) { copy @turns[at] } else { Turn(next) })
  @moves.push(move)
}

// Takes back every pour after the first `pours`. Time is turned back, so growth is undone too.
pub fn Game.rewind(edit self, pours: Int) {
  require 0 <= pours <= @pours()
  claim @moves == (old @moves)[..pours]
  claim every at in 0..=pours { @position_after(at) == (old self).position_after(at) }

  @turns.truncate(pours + 1)
  @moves.truncate(pours)
  if @turns[pours].is_put_off {
    @turns[pours] = Turn(@turns[pours].position)
    if @turns[pours].best_route is none { panic("a turn that led to a winnable one can be won") }
  }
}

// The shortest way to win from here, or none if there's no way.
pub fn Game.best_route(self) -> read List<Move>? {
  claim if result is some(route) { wins(@position(), route) }
  claim every moves: List<Move> {
    if wins(@position(), moves) { result is some(route) and route.size <= moves.size }
  }

  @turns[@pours()].best_route
}

// Returns how many pours have to be taken back before the puzzle can be won. That's 0 unless the
// position is hopeless, and none if even the start is.
pub fn Game.pours_to_undo(self) -> Int? {
  claim if result is none { cannot_be_won(@start()) }
  claim if result is some(count) {
    0 <= count <= @pours()
      and (any moves: List<Move> { wins(@turns[@pours() - count].position, moves) })
      and every turn in @turns[@pours() - count + 1..] { cannot_be_won(turn.position) }
  }

  @pours() - try @turns.find_last_where(turn => turn.best_route is not none)
}

pub fn Game.is_hopeless(self) -> Bool {
  claim result == cannot_be_won(@position())

  @best_route() is none
}

pub spec fn cannot_be_won(position: Position) -> Bool {
  every moves: List<Move> { not wins(position, moves) }
}
