import ../../helpers/worlds { frozen_cells, in_order, notes_until, strikes_in }
import ../slope { glazed_cells }

test "ice is only added at night" {
  var world = World(1)
  for _ in 0..4 * sun.ticks_per_day {
    layers = world.water.ice.layers.size
    _ = world.step()
    expect world.water.ice.layers.size == layers or sun.time_of_day(world.tick) > sun.dusk
  }
}

test "village 158's overflow freezes that night, though it has a long way to run" {
  set_time_limit(120s)
  var world = World(158)
  for _ in 1..seasons.winter_days {
    _ = strikes_in(edit world, sun.ticks_per_day)
    expect (world.water.trickles.size, world.water.ice.puddles.size) == (0, 0)
  }
}

test "a note can wait 15 days in a quiet pan, but freezes on the night that it's spilled" {
  set_time_limit(120s)
  var world = World(179), spilled_at = Map<Note, Int>(), most_days_late = 0
  _ = notes_until(edit world, season => season is :summer(_))
  while world.season is not :spring(_, _) {
    older = world.water.ice.layers.size
    _ = world.step()
    for trickle in world.water.trickles { _ = spilled_at.get_or_insert(trickle.note, world.tick) }
    for layer in world.water.ice.layers[older..] {
      note = layer.puddle.note
      expect spilled_at.get(note) is some(tick) and world.tick < sun.next_dawn(tick)
      most_days_late = max(most_days_late, (world.tick - note.tick) / sun.ticks_per_day)
    }
  }

  expect most_days_late == 15
}

test "village 64's last night is over by dawn" {
  set_time_limit(120s)
  season = World.after(64, seasons.winter_days * sun.ticks_per_day).season
  expect season is :spring(_, _)
}

test "wherever and however late a pan overflows, it's ice by dawn, and spring comes on time" {
  set_time_limit(120s)
  (untouched, day) = (World(1), each(1, seasons.winter_days))
  var rng = random.new(day)
  for _ in 0..30 {
    var world = World { ..untouched, tick: (day - 1) * sun.ticks_per_day + sun.dusk - 1 }
    world.hold(0, Cell.near(rng.below(land.width), rng.between(40, land.height)))

    // The day's last drops can be in the air for three seconds after dusk.
    mouth = world.water.pans[0].mouth()
    (tip, falls_at) = (Cell.near(mouth.x, mouth.y - 1), world.tick + rng.below(180))
    world.drops = List.filled(pans.capacity + 1, Drop { tip, floor: land.height - 1, falls_at })
    while sun.time_of_day(world.tick) != sun.end_of_night { _ = world.step() }

    is_last = day == seasons.winter_days
    expect world.water.ice.layers.size == if is_last { 16 } else { 15 }
    expect (world.season is :spring(_, _)) == is_last
  }
}

test "each spring plays every note of its winter once, newest band first, and leaves no ice" {
  set_time_limit(120s)
  var world = World(each(1, 2, 3))
  for _year in 0..2 {
    began = world.tick
    winter = notes_until(edit world, season => season is :spring(_, _))
    expect winter.size > 4000 and (world.tick - began) / sun.ticks_per_day == 27

    // With no pan touched, there's room for every stripe, and again the next year.
    expect Set.of(frozen_cells(world)).size == winter.size * 12

    // The slope keeps its own record of which ground is dry.
    expect glazed_cells(world.slope) == Set.of(frozen_cells(world))

    record = world.water.ice.layers.map(layer => layer.puddle.note)
    spring = notes_until(edit world, season => season is :summer(_))
    expect spring == record.reversed() and in_order(spring) == in_order(winter)
    expect world.water.ice.layers.is_empty() and world.fed_icicles.is_empty()
    expect notes_until(edit world, season => season is :winter(_)).is_empty()
  }
}

test "however the pans are waved about, spring gives back exactly the winter's notes" {
  set_time_limit(120s)
  var rng = random.new(each(1, 2, 3)), winter = List<Note>(), spring = List<Note>()
  var world = World(rng.below(1000))
  while world.season is not :summer(_) {
    if rng.chance(0.004) {
      world.hold(rng.below(world.water.pans.size), Cell.from_index(rng.below(land.cell_count)))
    }

    notes = world.step().map(strike => strike.note)
    if world.season is :spring(_, _) { spring.append(notes) } else { winter.append(notes) }
  }

  expect winter.size > 1000 and in_order(spring) == in_order(winter)
}
