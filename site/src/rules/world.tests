import ../helpers/worlds { in_order, notes_until, strikes_in }
import ./ice { Ice }
import ./slope { glazed_cells }

test "every note of a day is a drop that was in the air, landing in its pan on a beat" {
  var world = World(each(1, 2, 3)), heard = 0
  for _ in 0..sun.ticks_per_day {
    in_the_air = copy world.drops
    for strike in world.step() {
      pan = world.water.pans[strike.note.pan]
      expect in_the_air.any(drop => drop.place_at(world.tick) == strike.at)
      expect (strike.at.x - pan.at.x).abs() <= pan.kind.radius
        and pan.rim() <= strike.at.y <= pan.at.y
      expect world.tick % sun.ticks_per_beat == 0
      heard += 1
    }
  }

  expect heard > 150
}

test "the music crosses the village with the sun, and the night is silent" {
  var world = World(1)
  strikes = strikes_in(edit world, sun.ticks_per_day)
  morning = strikes.filter(strike => strike.note.tick < 400)
  evening = strikes.filter(strike => strike.note.tick > 1200)
  expect morning.size > 10 and morning.all(strike => strike.at.x < 300)
  expect evening.size > 10 and evening.all(strike => strike.at.x > 500)
  expect strikes.all(strike => strike.note.tick < sun.dusk + 100)
}

test "ice lies only where a trickle was seen to run" {
  var world = World(each(1, 2)), wetted = Set<Cell>()
  for _ in 0..3 * sun.ticks_per_day {
    _ = world.step()
    for trickle in world.water.trickles {
      for course in trickle.courses { wetted.add(course.after(trickle.steps)) }
    }
  }

  cells = List.filled_by(land.cell_count, k => Cell.from_index(k))
  frozen = cells.filter(cell => world.water.ice.covers(cell))
  expect frozen.size > 3000 and frozen.all(cell => wetted.has(cell))
}

test "after two weeks, the ice shades some eaves and feeds icicles of its own" {
  set_time_limit(120s)
  var world = World(1)
  _ = strikes_in(edit world, 14 * sun.ticks_per_day)
  (noon, ice, no_ice) = (sun.beam_at(sun.dusk / 2), world.water.ice, Ice())
  lit_at_first = world.eave_icicles.count(icicle => noon.warms(icicle.tip(), no_ice))
  lit_now = world.eave_icicles.count(icicle => noon.warms(icicle.tip(), ice))
  expect lit_at_first / 2 < lit_now < lit_at_first

  expect world.fed_icicles.size > 50
  expect world.fed_icicles.all(icicle => ice.covers(icicle.root))
  for _ in 0..sun.dusk / 2 { _ = world.step() }
  expect world.drops.any(drop => world.fed_icicles.any(icicle => icicle.tip() == drop.tip))
}

fn frozen_cells(world: World) -> List<Cell> {
  world.water.ice.layers.flat_map(layer => layer.puddle.cells)
}

test "each spring plays every note of its winter once, newest band first, and leaves no ice" {
  set_time_limit(120s)
  var world = World(each(1, 2, 3))
  for _year in 0..2 {
    began = world.tick
    winter = notes_until(edit world, season => season is :spring(_, _))
    expect winter.size > 4000 and (world.tick - began) / sun.ticks_per_day == 27

    // With no pan touched, there's room for every stripe, and again the next year.
    expect Set.of(frozen_cells(world)).size == winter.size * 12

    // The slope keeps its own record of which ground is dry.
    expect glazed_cells(world.slope) == Set.of(frozen_cells(world))

    record = world.water.ice.layers.map(layer => layer.puddle.note)
    spring = notes_until(edit world, season => season is :summer(_))
    expect spring == record.reversed() and in_order(spring) == in_order(winter)
    expect world.water.ice.layers.is_empty() and world.fed_icicles.is_empty()
    expect notes_until(edit world, season => season is :winter(_)).is_empty()
  }
}

test "ice is only added at night" {
  var world = World(1)
  for _ in 0..4 * sun.ticks_per_day {
    layers = world.water.ice.layers.size
    _ = world.step()
    expect world.water.ice.layers.size == layers or sun.time_of_day(world.tick) > sun.dusk
  }
}

test "the villagers move pans, but not one that the visitor has taken from them" {
  set_time_limit(120s)
  var world = World(each(1, 2, 3))
  at_first = world.water.pans.map(pan => pan.at)
  while world.held is none {
    _ = world.step()
    if world.villagers.first_where(v => v.errand is :carry(_, _))?.errand is some(:carry(pan, _)) {
      world.hold(pan, Cell { x: 0, y: 0 })
    }
  }

  taken = world.held else panic("the loop ends with a pan held")
  world.put_down()
  placed_at = world.water.pans[taken].at
  _ = strikes_in(edit world, 20 * sun.ticks_per_day)
  expect world.water.pans[taken].at == placed_at
  expect world.water.pans.count(pan => pan.at != at_first[pan.id]) > 10
}

test "however the pans are waved about, spring gives back exactly the winter's notes" {
  set_time_limit(120s)
  var rng = random.new(each(1, 2, 3)), winter = List<Note>(), spring = List<Note>()
  var world = World(rng.below(1000))
  while world.season is not :summer(_) {
    if rng.chance(0.004) {
      world.hold(rng.below(world.water.pans.size), Cell.from_index(rng.below(land.cell_count)))
    }

    notes = world.step().map(strike => strike.note)
    if world.season is :spring(_, _) { spring.append(notes) } else { winter.append(notes) }
  }

  expect winter.size > 1000 and in_order(spring) == in_order(winter)
}

// A keen visitor keeps one pan just under the lowest of the falling drops.
fn chase_drops(edit world: World) {
  falling = world.drops.filter(drop => drop.falls_at < world.tick)
  lowest = falling.map(drop => drop.place_at(world.tick)).max_by(cell => cell.y) else return
  world.hold(4, Cell.near(lowest.x, lowest.y + 8))
}

// A pan in the hand splashes at its mouth, if the drop has got that far.
fn splashes_at(drop: Drop, pan: Pan, world: World) -> Cell {
  at = drop.place_at(world.tick)
  if world.held == pan.id { Cell.near(at.x, min(at.y, pan.rim())) } else { at }
}

type Catch = held | from_the_ice | melted

test "all year, every note is a drop in a pan, even one that's held" {
  set_time_limit(120s)
  var world = World(each(1, 5)), seen = Set<Catch>()
  eave_tips = Set.of(world.eave_icicles.map(icicle => icicle.tip()))
  while world.season is not :summer(_) {
    if world.tick % 20 == 0 { chase_drops(edit world) }
    (drops, echoes) = (copy world.drops, copy world.water.echoes)
    strikes = world.step()
    landing = echoes.filter(echo => echo.lands_at == world.tick).map(echo => echo.note)
    if world.season is :spring(_, _) { expect strikes.map(strike => strike.note) == landing }

    for strike in strikes {
      pan = world.water.pans[strike.note.pan]
      expect (strike.at.x - pan.at.x).abs() <= pan.kind.radius
      expect pan.at.y - pan.kind.depth <= strike.at.y <= pan.at.y
      if world.held == pan.id { seen.add(:held) }
      if drops.first_where(drop => splashes_at(drop, pan, world) == strike.at) is some(drop) {
        if not eave_tips.has(drop.tip) { seen.add(:from_the_ice) }
      } else {
        expect landing.has(strike.note)
        seen.add(:melted)
      }
    }
  }

  expect seen == Set.of(Catch.all)
}

fn carried_pan(world: World) -> Pan? {
  for villager in world.villagers {
    if villager.errand is :carry(pan, _) and world.water.pans[pan].at.y < villager.street.y {
      return world.water.pans[pan]
    }
  }

  none
}

// Villagers carry pans after dusk, when hardly a drop falls, so this test adds its own.
test "a pan that a villager is carrying catches a drop in the air" {
  var world = World(1)
  while carried_pan(world) is none { _ = world.step() }

  pan = carried_pan(world) else panic("the loop ends with a pan carried")
  tip = Cell.near(pan.at.x, pan.at.y - pan.kind.depth - 1)
  world.drops = [Drop { tip, floor: land.height - 1, falls_at: world.tick - 8 }]
  expect world.step().map(strike => (strike.note.pan, strike.at))
    == [(pan.id, Cell.near(tip.x, tip.y + 1))]
  expect world.drops.is_empty()
}

test "a pan that's held still above another plays on the beat" {
  var world = World(1)
  lower =
    world.water.pans.first_where(pan => pan.kind == :milk_pan) else panic("there's no milk pan")
  upper = lower.id + Kind.all.size
  world.hold(upper, Cell.near(lower.at.x, lower.at.y - 8))
  notes = strikes_in(edit world, sun.ticks_per_day)
    .map(strike => strike.note)
    .filter(note => note.pan == upper)
  expect notes.size >= 3 and notes.all(note => note.tick % sun.ticks_per_beat == 0)
}

test "a note can wait 15 days in a quiet pan, but freezes on the night that it's spilled" {
  set_time_limit(120s)
  var world = World(179), spilled_at = Map<Note, Int>(), most_days_late = 0
  _ = notes_until(edit world, season => season is :summer(_))
  while world.season is not :spring(_, _) {
    older = world.water.ice.layers.size
    _ = world.step()
    for trickle in world.water.trickles { _ = spilled_at.get_or_insert(trickle.note, world.tick) }
    for layer in world.water.ice.layers[older..] {
      note = layer.puddle.note
      expect spilled_at.get(note) is some(tick) and world.tick < sun.next_dawn(tick)
      most_days_late = max(most_days_late, (world.tick - note.tick) / sun.ticks_per_day)
    }
  }

  expect most_days_late == 15
}

test "when a visitor crowds the hillside, each note still runs from its pan and leaves a stripe" {
  set_time_limit(120s)
  var world = World(1), played = 0, wetted = Set<Cell>()
  while world.season is not :spring(_, _) {
    if world.tick % 3 == 0 { chase_drops(edit world) }
    running = world.water.trickles.map(trickle => trickle.note)
    played += world.step().size
    for trickle in world.water.trickles {
      pan = world.water.pans[trickle.note.pan]
      expect running.has(trickle.note) or trickle.lip.steps_to(pan.at) <= pan.kind.radius
      for course in trickle.courses { wetted.add(course.after(trickle.steps)) }
    }
  }

  cells = frozen_cells(world)
  expect cells.size == played * 12 and Set.of(cells).size < cells.size
  expect cells.all(cell => wetted.has(cell) and world.village.is_hillside(cell))
}

test "late in the winter, just the icicles in the sun drip, and none that the ice shades" {
  set_time_limit(120s)
  var world = World.after(1, 20 * sun.ticks_per_day), shaded = 0
  for _ in 0..sun.ticks_per_day / sun.ticks_per_beat {
    for _ in 1..sun.ticks_per_beat { _ = world.step() }
    older = copy world.drops
    _ = world.step()

    (beam, beat) = (sun.beam_at(world.tick), world.tick / sun.ticks_per_beat)
    var tips = List<Cell>()
    for k, icicle in world.eave_icicles + world.fed_icicles {
      if not icicle.is_due(beat) or not beam.reaches(icicle.tip()) { continue }
      sunward = Cell.under(beam.sunward_of(icicle.tip().center()))
      is_shaded = k < world.eave_icicles.size and world.water.ice.covers(sunward)
      if is_shaded { shaded += 1 } else { tips.push(icicle.tip()) }
    }

    // A drop that starts at the foot of the land is gone at once.
    tips.retain(tip => tip.y < land.height - 1)
    expect world.drops.filter(drop => not older.has(drop)).map(drop => drop.tip) == tips
  }

  expect shaded > 20
}

test "village 158's overflow freezes that night, though it has a long way to run" {
  set_time_limit(120s)
  var world = World(158)
  for _ in 1..seasons.winter_days {
    _ = strikes_in(edit world, sun.ticks_per_day)
    expect (world.water.trickles.size, world.water.ice.puddles.size) == (0, 0)
  }
}

test "village 64's last night is over by dawn" {
  set_time_limit(120s)
  season = World.after(64, seasons.winter_days * sun.ticks_per_day).season
  expect season is :spring(_, _)
}

test "wherever and however late a pan overflows, it's ice by dawn, and spring comes on time" {
  set_time_limit(120s)
  (untouched, day) = (World(1), each(1, seasons.winter_days))
  var rng = random.new(day)
  for _ in 0..30 {
    var world = World { ..untouched, tick: (day - 1) * sun.ticks_per_day + sun.dusk - 1 }
    world.hold(0, Cell.near(rng.below(land.width), rng.between(40, land.height)))

    // The day's last drops can be in the air for three seconds after dusk.
    mouth = world.water.pans[0].mouth()
    (tip, falls_at) = (Cell.near(mouth.x, mouth.y - 1), world.tick + rng.below(180))
    world.drops = List.filled(pans.capacity + 1, Drop { tip, floor: land.height - 1, falls_at })
    while sun.time_of_day(world.tick) != sun.end_of_night { _ = world.step() }

    is_last = day == seasons.winter_days
    expect world.water.ice.layers.size == if is_last { 16 } else { 15 }
    expect (world.season is :spring(_, _)) == is_last
  }
}

test "any pan that's let go anywhere under a promising drip stays under one, if there's room" {
  set_time_limit(120s)
  var rng = random.new(each(1, 2, 3)), tried = 0
  var world = World.after(rng.below(1_000_000), rng.between(8, 27) * sun.ticks_per_day)
  lines = world.promising_drips().map(drip => (drip.tip(), world.landing_of(drip)))
  for (tip, landing) in lines {
    spot = world.village.nearest_spot(landing)
    for id, kind in Kind.all {
      if world.water.pans.any(pan => pan.id != id and pan.at.steps_to(spot) < 17) { continue }
      home = world.water.pans[id].at
      rim = rng.between(tip.y + 1, max(landing.y - kind.depth, tip.y + 1))
      world.hold(id, Cell.near(tip.x + rng.between(-kind.radius, kind.radius), rim + kind.depth))
      caught = lines.filter(((from, to)) => world.water.pans[id].catches(from, to.y))
      world.put_down()

      pan = world.water.pans[id]
      expect caught.any(((from, to)) => pan.catches(from, to.y))
      expect world.village.streets.any(street => street.has(pan.at))
      tried += 1
      world.water.move_pan(id, home)
    }
  }

  expect tried > 200
}

test "a pan that's picked up and let go again stays where it stood" {
  var world = World.after(each(1, 2, 3), 10 * sun.ticks_per_day + 600)
  for pan in copy world.water.pans {
    world.hold(pan.id, pan.at)
    world.put_down()
    expect world.water.pans[pan.id] == pan
  }
}

// It's after dusk, and beyond the end of the streets, so nothing else drips or catches here. The
// empty stockpot has been in the hand for a tick, and the drop has been falling for `age` ticks.
fn one_drop_and_a_pot(age: Int, mouth: Cell) -> World {
  var world = World { ..World(1), tick: sun.dusk }
  world.hold(0, Cell.near(mouth.x, mouth.y + Kind.stockpot.depth))
  _ = world.step()
  world.drops = [Drop { tip: Cell { x: 790, y: 100 }, floor: 499, falls_at: world.tick - age }]
  world
}

fn swing_pot(edit world: World, dx: Int, dy: Int) -> List<Strike> {
  at = world.water.pans[0].at
  world.hold(0, Cell.near(at.x + dx, at.y + dy))
  world.step()
}

test "a stockpot that's lifted past a falling drop catches it once, at its mouth" {
  set_time_limit(120s)
  speed = each(1, 3, 8, 40)
  var world = one_drop_and_a_pot(1, Cell.near(each(782, 790, 798), each(200, 201)))
  var strikes = List<Strike>()
  while strikes.is_empty() and not world.drops.is_empty() {
    strikes = swing_pot(edit world, 0, -speed)
  }

  pot = world.water.pans[0]
  expect strikes.map(strike => (strike.note.pitch, strike.at)) == [(:d4, Cell.near(790, pot.rim()))]
  expect world.drops.is_empty() and pot.water.size == 1
  expect swing_pot(edit world, 0, -speed).is_empty()
}

test "a pan that's slid over a drop, or lifted just beside one, doesn't ring" {
  (mouth, dx, dy) = each(
    (Cell { x: 770, y: 100 }, 4, 0),
    (Cell { x: 781, y: 130 }, 0, -8),
    (Cell { x: 799, y: 130 }, 0, -8),
  )
  var world = one_drop_and_a_pot(10, mouth)
  for _ in 0..6 { expect swing_pot(edit world, dx, dy).is_empty() }
  expect world.drops.map(drop => drop.place_at(world.tick)) == [Cell { x: 790, y: 103 }]
}

test "a pan that's lowered past a drop doesn't ring through its base" {
  set_time_limit(120s)
  speed = each(3, 8, 40)
  var world = one_drop_and_a_pot(20, Cell.near(790, each(80, 81, 82)))
  while world.water.pans[0].rim() < 140 { expect swing_pot(edit world, 0, speed).is_empty() }
  expect world.drops.size == 1 and world.drops[0].place_at(world.tick).y < 140
}

test "a drop that still clings to its icicle isn't scooped off" {
  var world = one_drop_and_a_pot(-10, Cell { x: 790, y: 110 })
  for _ in 0..10 { expect swing_pot(edit world, 0, -3).is_empty() }
  expect world.water.pans[0].rim() == 80 and world.drops.size == 1
}

test "a drop that falls into a standing pan rings just that one, though another is lifted past it" {
  var world = one_drop_and_a_pot(8, Cell { x: 790, y: 130 })
  world.water.move_pan(1, Cell.near(790, 101 + world.water.pans[1].kind.depth))
  expect swing_pot(edit world, 0, -40).map(strike => strike.note.pan) == [1]
  expect world.drops.is_empty() and world.water.pans[0].water.is_empty()
}

fn is_under(pan: Pan, cell: Cell) -> Bool { (cell.x - pan.at.x).abs() <= pan.kind.radius }

// Where a drop splashes in this tick, if it does, as the pans go from `before` to where they are.
fn expected_splash(drop: Drop, before: [Pan], world: World) -> Cell? {
  (from, to) = (drop.place_at(world.tick - 1), drop.place_at(world.tick))
  var scooped: Cell? = none
  for pan in world.water.pans.filter(pan => is_under(pan, to)) {
    falls_in = from.y < pan.rim() <= to.y
    if world.held != pan.id {
      if falls_in { return to }
      continue
    }

    mouth = Cell.near(to.x, pan.rim())
    if not is_under(before[pan.id], from) {
      if falls_in { return mouth }
    } else if drop.falls_at < world.tick and from.y < before[pan.id].rim() and to.y >= pan.rim() {
      if falls_in { return mouth }
      scooped = mouth
    }
  }

  scooped
}

test "however a pan is swung among the drops, just those that cross a mouth from above ring" {
  set_time_limit(120s)
  var world = World(each(1, 2, 3)), rng = random.new(each(1, 2)), scooped = 0, id = 0
  for _ in 0..3 * sun.ticks_per_day {
    (drops, before) = (copy world.drops, copy world.water.pans)
    if rng.chance(0.01) { id = rng.below(before.size) }

    // The hand can move several times between two ticks, or not at all.
    for _ in 0..rng.below(3) {
      at = world.water.pans[id].at
      near = if rng.chance(0.1) { rng.choice(drops)?.place_at(world.tick) else at } else { at }
      world.hold(id, Cell.near(near.x + rng.between(-4, 4), near.y + rng.between(-20, 20)))
      if rng.chance(0.005) { world.put_down() }
    }

    strikes = world.step()
    expect strikes.map(strike => strike.at)
      == drops.filter_map(drop => expected_splash(drop, before, world))
    for drop in drops.filter(drop => expected_splash(drop, before, world) is not none) {
      expect not world.drops.has(drop)
      if expected_splash(drop, before, world) != drop.place_at(world.tick) { scooped += 1 }
    }
  }

  expect scooped > 50
}

test "the villagers leave a pan alone while it's in the hand, though it isn't the visitor's" {
  set_time_limit(120s)
  var world = World(each(1, 2, 3))
  while carried_pan(world) is none { _ = world.step() }

  pan = carried_pan(world) else panic("the loop ends with a pan carried")
  world.take_in_hand(pan.id)
  _ = strikes_in(edit world, 10 * sun.ticks_per_day)
  expect world.water.pans[pan.id].at == pan.at

  world.take_in_hand((pan.id + 1) % world.water.pans.size)
  expect world.placed.is_empty()
  expect world.village.streets.any(street => street.has(world.water.pans[pan.id].at))
}

test "village 1's winter has 8,601 notes, and its spring plays 8,601 back" {
  set_time_limit(120s)
  var world = World(1), winter = 0, spring = 0
  while world.season is not :spring(_, _) { winter += world.step().size }
  while world.season is not :winter(_) { spring += world.step().size }
  expect (winter, spring) == (8601, 8601)
}
