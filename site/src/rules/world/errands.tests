import ../../helpers/worlds { carried_pan, strikes_in }

test "the villagers move pans, but not one that the visitor has taken from them" {
  set_time_limit(120s)
  var world = World(each(1, 2, 3))
  at_first = world.water.pans.map(pan => pan.at)
  while world.held is none {
    _ = world.step()
    if world.villagers.first_where(v => v.errand is :carry(_, _))?.errand is some(:carry(pan, _)) {
      world.hold(pan, Cell { x: 0, y: 0 })
    }
  }

  taken = world.held else panic("the loop ends with a pan held")
  world.put_down()
  placed_at = world.water.pans[taken].at
  _ = strikes_in(edit world, 20 * sun.ticks_per_day)
  expect world.water.pans[taken].at == placed_at
  expect world.water.pans.count(pan => pan.at != at_first[pan.id]) > 10
}

test "the villagers leave a pan alone while it's in the hand, though it isn't the visitor's" {
  set_time_limit(120s)
  var world = World(each(1, 2, 3))
  while carried_pan(world) is none { _ = world.step() }

  pan = carried_pan(world) else panic("the loop ends with a pan carried")
  world.take_in_hand(pan.id)
  _ = strikes_in(edit world, 10 * sun.ticks_per_day)
  expect world.water.pans[pan.id].at == pan.at

  world.take_in_hand((pan.id + 1) % world.water.pans.size)
  expect world.placed.is_empty()
  expect world.village.streets.any(street => street.has(world.water.pans[pan.id].at))
}

// Villagers carry pans after dusk, when hardly a drop falls, so this test adds its own.
test "a pan that a villager is carrying catches a drop in the air" {
  var world = World(1)
  while carried_pan(world) is none { _ = world.step() }

  pan = carried_pan(world) else panic("the loop ends with a pan carried")
  tip = Cell.near(pan.at.x, pan.at.y - pan.kind.depth - 1)
  world.drops = [Drop { tip, floor: land.height - 1, falls_at: world.tick - 8 }]
  expect world.step().map(strike => (strike.note.pan, strike.at))
    == [(pan.id, Cell.near(tip.x, tip.y + 1))]
  expect world.drops.is_empty()
}
