import ./outgrowing
import ./solver

// These pars were worked out by a separate program, when the villages were chosen.
const pars = [7, 6, 7, 8, 9, 10, 10, 11, 13, 13, 14, 18]

test "every village can be won, in the expected par" {
  expect all.size == pars.size
  at = each(0..pars.size)
  expect solver.shortest_win(all[at].start)?.size == pars[at]
}

test "no village can be won without the enchantment" {
  var position = all[each(0..all.size)].start
  for edit vessel in position.vessels { vessel.growth = 0 }
  expect solver.shortest_win(position) is none
}

test "one letter picks any name in a village, and an amount picks a villager" {
  place = all[each(0..all.size)]
  names = place.vessel_names + place.villager_names
  expect Set.of(names.map(name => name[0].lower_ascii())).size == names.size
  expect Set.of(place.start.villagers.map(villager => villager.wants)).size
    == place.villager_names.size
}

test "every village's first vessel is an enchanted thimble" {
  place = all[each(0..all.size)]
  expect place.vessel_names[0] == "thimble" and place.start.vessels[0].is_enchanted()
}

// A notice only comes with a move, and an enchanted vessel that began full might never brim.
test "every vessel starts with room, and none starts too big to brim" {
  start = all[each(0..all.size)].start
  for at, vessel in start.vessels {
    expect vessel.water < vessel.capacity and not outgrowing.is_too_big_to_brim(start, at)
  }
}
