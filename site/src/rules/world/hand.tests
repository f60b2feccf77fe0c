import ../../helpers/worlds { strikes_in }

// It's after dusk, and beyond the end of the streets, so nothing else drips or catches here. The
// empty stockpot has been in the hand for a tick, and the drop has been falling for `age` ticks.
fn one_drop_and_a_pot(age: Int, mouth: Cell) -> World {
  var world = World { ..World(1), tick: sun.dusk }
  world.hold(0, Cell.near(mouth.x, mouth.y + Kind.stockpot.depth))
  _ = world.step()
  world.drops = [Drop { tip: Cell { x: 790, y: 100 }, floor: 499, falls_at: world.tick - age }]
  world
}

fn swing_pot(edit world: World, dx: Int, dy: Int) -> List<Strike> {
  at = world.water.pans[0].at
  world.hold(0, Cell.near(at.x + dx, at.y + dy))
  world.step()
}

fn is_under(pan: Pan, cell: Cell) -> Bool { (cell.x - pan.at.x).abs() <= pan.kind.radius }

// Where a drop splashes in this tick, if it does, as the pans go from `before` to where they are.
fn expected_splash(drop: Drop, before: [Pan], world: World) -> Cell? {
  (from, to) = (drop.place_at(world.tick - 1), drop.place_at(world.tick))
  var scooped: Cell? = none
  for pan in world.water.pans.filter(pan => is_under(pan, to)) {
    falls_in = from.y < pan.rim() <= to.y
    if world.held != pan.id {
      if falls_in { return to }
      continue
    }

    mouth = Cell.near(to.x, pan.rim())
    if not is_under(before[pan.id], from) {
      if falls_in { return mouth }
    } else if drop.falls_at < world.tick and from.y < before[pan.id].rim() and to.y >= pan.rim() {
      if falls_in { return mouth }
      scooped = mouth
    }
  }

  scooped
}

test "a pan that's picked up and let go again stays where it stood" {
  var world = World.after(each(1, 2, 3), 10 * sun.ticks_per_day + 600)
  for pan in copy world.water.pans {
    world.hold(pan.id, pan.at)
    world.put_down()
    expect world.water.pans[pan.id] == pan
  }
}

test "any pan that's let go anywhere under a promising drip stays under one, if there's room" {
  set_time_limit(120s)
  var rng = random.new(each(1, 2, 3)), tried = 0
  var world = World.after(rng.below(1_000_000), rng.between(8, 27) * sun.ticks_per_day)
  lines = world.promising_drips().map(drip => (drip.tip(), world.landing_of(drip)))
  for (tip, landing) in lines {
    spot = world.village.nearest_spot(landing)
    for id, kind in Kind.all {
      if world.water.pans.any(pan => pan.id != id and pan.at.steps_to(spot) < 17) { continue }
      home = world.water.pans[id].at
      rim = rng.between(tip.y + 1, max(landing.y - kind.depth, tip.y + 1))
      world.hold(id, Cell.near(tip.x + rng.between(-kind.radius, kind.radius), rim + kind.depth))
      caught = lines.filter(((from, to)) => world.water.pans[id].catches(from, to.y))
      world.put_down()

      pan = world.water.pans[id]
      expect caught.any(((from, to)) => pan.catches(from, to.y))
      expect world.village.streets.any(street => street.has(pan.at))
      tried += 1
      world.water.move_pan(id, home)
    }
  }

  expect tried > 200
}

test "a pan that's held still above another plays on the beat" {
  var world = World(1)
  lower =
    world.water.pans.first_where(pan => pan.kind == :milk_pan) else panic("there's no milk pan")
  upper = lower.id + Kind.all.size
  world.hold(upper, Cell.near(lower.at.x, lower.at.y - 8))
  notes = strikes_in(edit world, sun.ticks_per_day)
    .map(strike => strike.note)
    .filter(note => note.pan == upper)
  expect notes.size >= 3 and notes.all(note => note.tick % sun.ticks_per_beat == 0)
}

test "a stockpot that's lifted past a falling drop catches it once, at its mouth" {
  set_time_limit(120s)
  speed = each(1, 3, 8, 40)
  var world = one_drop_and_a_pot(1, Cell.near(each(782, 790, 798), each(200, 201)))
  var strikes = List<Strike>()
  while strikes.is_empty() and not world.drops.is_empty() {
    strikes = swing_pot(edit world, 0, -speed)
  }

  pot = world.water.pans[0]
  expect strikes.map(strike => (strike.note.pitch, strike.at)) == [(:d4, Cell.near(790, pot.rim()))]
  expect world.drops.is_empty() and pot.water.size == 1
  expect swing_pot(edit world, 0, -speed).is_empty()
}

test "a pan that's slid over a drop, or lifted just beside one, doesn't ring" {
  (mouth, dx, dy) = each(
    (Cell { x: 770, y: 100 }, 4, 0),
    (Cell { x: 781, y: 130 }, 0, -8),
    (Cell { x: 799, y: 130 }, 0, -8),
  )
  var world = one_drop_and_a_pot(10, mouth)
  for _ in 0..6 { expect swing_pot(edit world, dx, dy).is_empty() }
  expect world.drops.map(drop => drop.place_at(world.tick)) == [Cell { x: 790, y: 103 }]
}

test "a pan that's lowered past a drop doesn't ring through its base" {
  set_time_limit(120s)
  speed = each(3, 8, 40)
  var world = one_drop_and_a_pot(20, Cell.near(790, each(80, 81, 82)))
  while world.water.pans[0].rim() < 140 { expect swing_pot(edit world, 0, speed).is_empty() }
  expect world.drops.size == 1 and world.drops[0].place_at(world.tick).y < 140
}

test "a drop that still clings to its icicle isn't scooped off" {
  var world = one_drop_and_a_pot(-10, Cell { x: 790, y: 110 })
  for _ in 0..10 { expect swing_pot(edit world, 0, -3).is_empty() }
  expect world.water.pans[0].rim() == 80 and world.drops.size == 1
}

test "a drop that falls into a standing pan rings just that one, though another is lifted past it" {
  var world = one_drop_and_a_pot(8, Cell { x: 790, y: 130 })
  world.water.move_pan(1, Cell.near(790, 101 + world.water.pans[1].kind.depth))
  expect swing_pot(edit world, 0, -40).map(strike => strike.note.pan) == [1]
  expect world.drops.is_empty() and world.water.pans[0].water.is_empty()
}

test "however a pan is swung among the drops, just those that cross a mouth from above ring" {
  set_time_limit(120s)
  var world = World(each(1, 2, 3)), rng = random.new(each(1, 2)), scooped = 0, id = 0
  for _ in 0..3 * sun.ticks_per_day {
    (drops, before) = (copy world.drops, copy world.water.pans)
    if rng.chance(0.01) { id = rng.below(before.size) }

    // The hand can move several times between two ticks, or not at all.
    for _ in 0..rng.below(3) {
      at = world.water.pans[id].at
      near = if rng.chance(0.1) { rng.choice(drops)?.place_at(world.tick) else at } else { at }
      world.hold(id, Cell.near(near.x + rng.between(-4, 4), near.y + rng.between(-20, 20)))
      if rng.chance(0.005) { world.put_down() }
    }

    strikes = world.step()
    expect strikes.map(strike => strike.at)
      == drops.filter_map(drop => expected_splash(drop, before, world))
    for drop in drops.filter(drop => expected_splash(drop, before, world) is not none) {
      expect not world.drops.has(drop)
      if expected_splash(drop, before, world) != drop.place_at(world.tick) { scooped += 1 }
    }
  }

  expect scooped > 50
}
