// The rules of pouring: what a position is, which moves it allows, and what each of them does.

pub type Cups = Int where it >= 0

// `growth` is the capacity that a vessel gains at each brimming. An ordinary jug has none.
pub data Vessel { capacity: Cups, growth: Cups = 0, water: Cups = 0 } where water <= capacity

pub data Villager { wants: Cups, is_served: Bool = false }

pub data Position {
  spring: Cups,
  vessels: List<Vessel>,
  villagers: List<Villager>,
  spilled: Cups = 0,
}

// Vessels and villagers are named by their indexes in the position.
pub type Move =
  | fill(vessel: Int)
  | pour(source: Int, receiver: Int)
  | empty(vessel: Int)
  | serve(vessel: Int, villager: Int)

pub type Refusal =
  | not_here
  | spring_is_dry
  | same_vessel
  | is_empty(vessel: Int)
  | is_full(vessel: Int)
  | already_served(villager: Int)
  | wrong_amount(vessel: Int, villager: Int)

pub fn Vessel.is_enchanted(self) -> Bool { @growth > 0 }

// Takes as much of the offered water as fits, and returns how much that was. The vessel grows only
// once the water has stopped.
fn Vessel.receive(edit self, offered: Cups) -> Cups {
  taken = min(offered, @capacity - @water)
  @water += taken
  if @water == @capacity { @capacity += @growth }
  taken
}

pub fn Position.is_won(self) -> Bool {
  // The claims about par and hopeless positions all rest on this meaning of a win.
  claim result == (@villagers.count(villager => not villager.is_served) == 0)

  @villagers.all(villager => villager.is_served)
}

// The water that can still be used: what's in the spring and the vessels.
pub fn Position.water_left(self) -> Int {
  claim result == @usable_water()

  @spring + @vessels.sum(vessel => vessel.water)
}

pub fn Position.water_wanted(self) -> Int {
  claim result == @thirst()

  @villagers.sum(villager => if villager.is_served { 0 } else { villager.wants })
}

pub spec fn Position.usable_water(self) -> Int { @spring + @vessels.sum(vessel => vessel.water) }

pub spec fn Position.thirst(self) -> Int {
  @villagers.sum(villager => if villager.is_served { 0 } else { villager.wants })
}

// Returns why the move can't be made, or none if it can.
pub fn Position.refusal(self, move: Move) -> Refusal? {
  // A move is allowed just when it shifts some water, and a villager only takes what they asked
  // for.
  claim (result is none) == match move {
    :fill(vessel) => @spring > 0 and @has_room(vessel)
    :pour(source, receiver) => source != receiver and @has_water(source) and @has_room(receiver)
    :empty(vessel) => @has_water(vessel)
    :serve(vessel, villager) => @has_water(vessel)
      and @villagers.get(villager) == Villager { wants: @vessels[vessel].water, is_served: false }
  }

  match move {
    :fill(vessel) => @refusal_to_receive(vessel)
      else if @spring == 0 { :spring_is_dry } else { none }
    :pour(source, receiver) if source == receiver => :same_vessel
    :pour(source, receiver) => @refusal_to_give(source) else @refusal_to_receive(receiver)
    :empty(vessel) => @refusal_to_give(vessel)
    :serve(vessel, villager) => @refusal_to_give(vessel) else @refusal_to_drink(vessel, villager)
  }
}

spec fn Position.has_water(self, vessel: Int) -> Bool {
  0 <= vessel < @vessels.size and @vessels[vessel].water > 0
}

spec fn Position.has_room(self, vessel: Int) -> Bool {
  0 <= vessel < @vessels.size and @vessels[vessel].water < @vessels[vessel].capacity
}

fn Position.refusal_to_give(self, vessel: Int) -> Refusal? {
  source = @vessels.get(vessel) else return :not_here
  if source.water == 0 { :is_empty(vessel) } else { none }
}

fn Position.refusal_to_receive(self, vessel: Int) -> Refusal? {
  receiver = @vessels.get(vessel) else return :not_here
  if receiver.water == receiver.capacity { :is_full(vessel) } else { none }
}

fn Position.refusal_to_drink(self, vessel: Int, villager: Int) -> Refusal? {
  drinker = @villagers.get(villager) else return :not_here
  if drinker.is_served { return :already_served(villager) }
  if drinker.wants != @vessels[vessel].water { :wrong_amount(vessel, villager) } else { none }
}

// Lists every move that's allowed, along with some that may be refused.
pub fn Position.candidate_moves(self) -> List<Move> {
  claim every move: Move {
    if @refusal(move) is none { result.has(move) }
  }

  var moves = List<Move>()
  for vessel in 0..@vessels.size {
    invariant every move: Move {
      if @refusal(move) is none and first_vessel(move) < vessel { moves.has(move) }
    }

    moves.append(@candidate_moves_of(vessel))
  }

  moves
}

fn Position.candidate_moves_of(self, vessel: Int) -> List<Move> {
  claim every move: Move {
    if @refusal(move) is none and first_vessel(move) == vessel { result.has(move) }
  } by {
    match move {
      :fill(_) => prove if first_vessel(move) == vessel { result.has(Move.fill(vessel)) }
      :empty(_) => prove if first_vessel(move) == vessel { result.has(Move.empty(vessel)) }
      :pour(_, receiver) => prove if 0 <= receiver < @vessels.size {
        result.has(Move.pour(vessel, receiver))
      }
      :serve(_, villager) => prove if 0 <= villager < @villagers.size {
        result.has(Move.serve(vessel, villager))
      }
    }
  }

  var moves: List<Move> = [:fill(vessel), :empty(vessel)]
  for villager in 0..@villagers.size { moves.push(:serve(vessel, villager)) }

  for receiver in 0..@vessels.size { moves.push(:pour(vessel, receiver)) }

  moves
}

spec fn first_vessel(move: Move) -> Int {
  match move {
    :fill(vessel) | :pour(vessel, _) | :empty(vessel) | :serve(vessel, _) => vessel
  }
}

// Every cup, wherever it has got to.
pub spec fn Position.all_water(self) -> Int {
  @spring
    + @vessels.sum(vessel => vessel.water)
    + @villagers.sum(villager => if villager.is_served { villager.wants } else { 0 })
    + @spilled
}

// Returns the position that the move leads to, or none if the move is refused.
pub fn Position.after(self, move: Move) -> Position? {
  claim (result is none) == (@refusal(move) is not none)

  // No water appears or vanishes.
  claim if result is some(next) { next.all_water() == @all_water() }

  // Water that's served or spilled never comes back, so a shortage is for good.
  claim if result is some(next) {
    next.usable_water() <= @usable_water()
      and next.usable_water() - next.thirst() <= @usable_water() - @thirst()
  }

  // A vessel grows just when water comes in and reaches its brim, so none ever shrinks.
  claim if result is some(next) {
    next.vessels.size == @vessels.size and every at, was in @vessels {
      now = next.vessels[at]
      brimmed = was.water < now.water and now.water == was.capacity
      now.growth == was.growth
        and now.capacity == was.capacity + if brimmed { was.growth } else { 0 }
    }
  }

  // Water goes only where the move says, and stops exactly at an empty source or a full receiver.
  claim if result is some(next) {
    match move {
      :fill(vessel) => stops_exactly(next.spring, @vessels[vessel], next.vessels[vessel])
        and next.spilled == @spilled
        and @keeps_other_vessels(next, vessel, vessel)
      :pour(source, receiver) => next.spring == @spring
        and stops_exactly(next.vessels[source].water, @vessels[receiver], next.vessels[receiver])
        and next.spilled == @spilled
        and @keeps_other_vessels(next, source, receiver)
      :empty(vessel) | :serve(vessel, _) => next.spring == @spring
        and next.vessels[vessel].water == 0
        and @keeps_other_vessels(next, vessel, vessel)
    }
  }

  // Only a serving changes a villager, and then only the one who is served.
  claim if result is some(next) {
    next.villagers.size == @villagers.size and every at, was in @villagers {
      drinks = move is :serve(_, villager) and villager == at
      next.villagers[at] == Villager { ..was, is_served: was.is_served or drinks }
    }
  }

  if @refusal(move) is not none { return none }

  var next = copy self
  match move {
    :fill(vessel) => next.spring -= next.vessels[vessel].receive(@spring)
    :pour(source, receiver) => {
      taken = next.vessels[receiver].receive(@vessels[source].water)
      next.vessels[source].water -= taken
    }
    :empty(vessel) => {
      next.spilled += @vessels[vessel].water
      next.vessels[vessel].water = 0
    }
    :serve(vessel, villager) => {
      next.villagers[villager].is_served = true
      next.vessels[vessel].water = 0
    }
  }

  next
}

// The brim that counts is the one that the receiver had when the water began to flow.
spec fn stops_exactly(left_in_source: Int, was: Vessel, now: Vessel) -> Bool {
  was.water < now.water <= was.capacity and (left_in_source == 0 or now.water == was.capacity)
}

spec fn Position.keeps_other_vessels(self, next: Position, first: Int, second: Int) -> Bool {
  every at, was in @vessels { at == first or at == second or next.vessels.get(at) == was }
}
