// Why the search ends. Every amount in a position that can be reached is below a fixed base, so the
// amounts are the digits of a number. No two positions have the same number, and there are only so
// many numbers with that many digits.
part of solver

// There are at most this many positions that any moves lead to.
spec fn position_limit(start: Position) -> Int { numbers_below(base(start), digits(start).size) }

spec fn numbers_below(base: Int, places: Int) -> Int {
  if places <= 0 { 1 } else { numbers_below(base, places - 1) * base }
}

spec fn base(start: Position) -> Int {
  2 + start.all_water() + start.vessels.sum(vessel => vessel.capacity + vessel.growth)
}

// All that a move can change.
spec fn digits(position: Position) -> [Int] {
  [position.spring, position.spilled]
    + position.vessels.map(vessel => Int(vessel.water))
    + position.vessels.map(vessel => Int(vessel.capacity))
    + position.villagers.map(villager => if villager.is_served { 1 } else { 0 })
}

spec fn number(places: [Int], base: Int) -> Int {
  last = places.last() else return 0
  number(places[..places.size - 1], base) * base + last
}

// A vessel only grows from a size that the water can fill, so it's never more than one growth
// beyond all the water, unless it began so.
spec fn is_within_reach(start: Position, position: Position) -> Bool {
  position.all_water() == start.all_water()
    and position.vessels.size == start.vessels.size
    and position.villagers.size == start.villagers.size
    and (every at, first in start.vessels {
      now = position.vessels[at]
      now.growth == first.growth
        and now.capacity <= max(first.capacity, start.all_water() + first.growth)
    })
    and every at, first in start.villagers { position.villagers[at].wants == first.wants }
}

proof fn stays_within_reach(start: Position, moves: [Move]) {
  claim if played(start, moves) is some(end) { is_within_reach(start, end) }

  if moves.size > 0 and played(start, moves) is some(end) {
    stays_within_reach(start, moves[..moves.size - 1])
  }
}

spec fn are_digits(places: [Int], base: Int) -> Bool {
  every digit in places { 0 <= digit < base }
}

proof fn has_digits(start: Position, position: Position) {
  require is_within_reach(start, position)
  claim digits(position).size == digits(start).size and are_digits(digits(position), base(start))
}

proof fn digits_differ(start: Position, a: Position, b: Position) {
  require is_within_reach(start, a), is_within_reach(start, b), digits(a) == digits(b)
  claim a == b
}

proof fn number_is_in_range(places: [Int], base: Int) {
  require are_digits(places, base)
  claim 0 <= number(places, base) < numbers_below(base, places.size)

  if places.size > 0 { number_is_in_range(places[..places.size - 1], base) }
}

proof fn numbers_differ(a: [Int], b: [Int], base: Int) {
  require a.size == b.size, are_digits(a, base), are_digits(b, base)
  require number(a, base) == number(b, base)
  claim a == b

  if a.size > 0 { numbers_differ(a[..a.size - 1], b[..b.size - 1], base) }
}

spec fn serial_number(start: Position, position: Position) -> Int {
  number(digits(position), base(start))
}

proof fn are_few(start: Position, routes: Routes) {
  require are_true(start, routes)
  claim routes.size <= position_limit(start)

  prove every reached, route in routes { is_within_reach(start, reached) } by {
    stays_within_reach(start, route)
  }

  spec keys = routes.keys()
  prove every reached in keys { 0 <= serial_number(start, reached) < position_limit(start) } by {
    // A number with that many digits is below the limit.
    has_digits(start, reached)
    number_is_in_range(digits(reached), base(start))
  }

  prove every a in keys, b in keys {
    if serial_number(start, a) == serial_number(start, b) { a == b }
  } by {
    numbers_differ(digits(a), digits(b), base(start))
    digits_differ(start, a, b)
  }

  number_is_in_range(digits(start), base(start))
  pigeonhole_in_range(keys, reached => serial_number(start, reached), 0, position_limit(start))
}
