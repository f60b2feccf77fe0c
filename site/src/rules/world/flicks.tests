import ../../helpers/worlds { all_icicles, in_order, top_pot, world_on }

fn icicle_at(world: World, x: Int, y: Int) -> Icicle {
  all_icicles(world).first_where(icicle => icicle.root == Cell.near(x, y)) else panic("no icicle")
}

// Flicks an icicle, and returns the notes that this adds to the sun's, which go on as they would.
fn flick_and_listen(edit world: World, icicle: Icicle) -> List<Note> {
  var twin = copy world, added = List<Note>()
  expect world.flick(icicle) is none
  while world.drops != twin.drops {
    (heard, suns) = (world.step(), twin.step())
    expect heard.filter(strike => suns.has(strike)) == suns
    added.append(heard.filter(strike => not suns.has(strike)).map(strike => strike.note))
  }

  expect added.all(note => note.tick % sun.ticks_per_beat == 0)
  added
}

fn flick_the_pots_icicle(edit world: World) -> Text {
  notes = flick_and_listen(edit world, icicle_at(world, 408, 80))
  expect notes.map(note => note.pan) == [top_pot]
  notes[0].pitch.label
}

test "four flicks before the sun comes ring F3, F3, F3 and D4, and the pot tips at the third" {
  var world = world_on(8)
  for (pitch, drops) in [("F3", 13), ("F3", 14), ("F3", 0), ("D4", 1)] {
    expect flick_the_pots_icicle(edit world) == pitch
      and world.water.pans[top_pot].water.size == drops
  }

  expect world.water.pans[top_pot].at == Cell { x: 408, y: 110 } and world.placed.is_empty()
}

test "at dusk the pot holds two, and two flicks that night ring D4 and C4, before the frost or after" {
  var world = world_on(8)
  while sun.time_of_day(world.tick) < sun.dusk { _ = world.step() }
  expect world.water.pans[top_pot].water.size == 2

  for _ in 0..each(0, 250) { _ = world.step() }
  for pitch in ["D4", "C4"] { expect flick_the_pots_icicle(edit world) == pitch }
  expect sun.time_of_day(world.tick) > sun.dusk
}

test "an icicle on the ice rings G5 in the skillet below it" {
  var world = world_on(8)
  icicle = icicle_at(world, 407, 292)
  expect world.fed_icicles.has(icicle)
  notes = flick_and_listen(edit world, icicle)
  expect notes.map(note => (note.pitch, world.water.pans[note.pan].at))
    == [(:g5, Cell { x: 412, y: 341 })]
}

test "a drop that has no pan under it sinks in silence, and the winter still strikes 8,601 notes" {
  set_time_limit(120s)
  var world = world_on(8), untouched = copy world
  expect flick_and_listen(edit world, icicle_at(world, 326, 76)).is_empty()
  while world.season is not :spring(_, _) { _ = world.step() }
  while untouched.season is not :spring(_, _) { _ = untouched.step() }
  expect world.water.ice.layers.size == 8601 and world.water.ice == untouched.water.ice
}

test "an icicle gives no second drop until the first has left it, though its neighbour does" {
  var world = world_on(8)
  icicle = icicle_at(world, 408, 80)
  expect world.flick(icicle) is none
  first = world.drops.last() else panic("the flick made no drop")
  expect world.flick(icicle_at(world, 409, 80)) is none
  while world.tick <= first.falls_at {
    drops = copy world.drops
    expect world.flick(icicle) == :clinging and world.drops == drops
    _ = world.step()
  }

  expect world.flick(icicle) is none and world.drops.count(drop => drop.tip == first.tip) == 2
}

test "a tip takes no flick from a pan's mouth to its base, and one just above its mouth rings it" {
  opened = world_on(8)
  for (x, y, reason) in [
    (408, 95, none),
    (408, 96, some(NoDrop.in_pan)),
    (400, 103, some(:in_pan)),
    (416, 110, some(:in_pan)),
    (399, 103, none),
    (417, 103, none),
    (790, 498, none),
    (790, 499, some(:in_ground)),
  ] {
    var world = copy opened
    icicle = Icicle { root: Cell.near(x, y - 4), length: 4, period: 900, phase: 0 }
    world.fed_icicles.push(icicle)
    expect world.why_no_drop(icicle) == reason
    if reason is none {
      expect flick_and_listen(edit world, icicle).size == Int(y == 95)
    }
  }
}

test "two icicles that end at the same tip each give a drop" {
  var world = world_on(8)
  long = icicle_at(world, 408, 80)
  short = Icicle { ..long, root: Cell { x: 408, y: 85 }, length: 4 }
  world.fed_icicles.push(short)
  expect world.flick(long) is none and world.flick(short) is none
}

test "whenever a sunlit icicle is flicked, its drop rings on the beat, and apart from the sun's" {
  set_time_limit(120s)
  var world = world_on(8)
  icicle = icicle_at(world, 408, 80)
  while not world.drops.any(drop => drop.tip == icicle.tip()) { _ = world.step() }
  for _ in 0..icicle.period * sun.ticks_per_beat {
    var flicked = copy world, twin = copy world, heard = List<Int>(), suns = List<Int>()
    expect flicked.flick(icicle) is none
    for _ in 0..120 {
      heard.append(
        flicked.step().filter(s => s.at.x == 408 and s.note.pan == top_pot).map(s => s.note.tick)
      )
      suns.append(
        twin.step().filter(s => s.at.x == 408 and s.note.pan == top_pot).map(s => s.note.tick)
      )
    }

    expect suns.size > 0 and suns.all(tick => heard.has(tick)) and heard.size == suns.size + 1
    expect Set.of(heard).size == heard.size and heard.all(tick => tick % sun.ticks_per_beat == 0)
    _ = world.step()
  }
}

test "however one tip is flicked and the pan under it moved, each flick falls by itself" {
  set_time_limit(120s)
  var world = world_on(8), rng = random.new(each(1, 2, 3)), flicks = 0, fallen = List<Drop>()
  long = icicle_at(world, 408, 80)
  for length in [2, 4] {
    root = Cell.near(408, long.tip().y - length)
    world.fed_icicles.push(Icicle { root, length, period: 4, phase: rng.below(4) })
  }

  var twin = copy world
  sharing = all_icicles(world).filter(icicle => icicle.tip() == long.tip())
  for _ in 0..1200 {
    // This changes when the next drops leave, since each is timed to reach the pot on a beat.
    if rng.chance(0.1) {
      at = Cell.near(408, rng.between(104, 112))
      world.hold(top_pot, at)
      twin.hold(top_pot, at)
    }

    if rng.chance(0.1) {
      if world.flick(sharing[rng.below(sharing.size)]) is none { flicks += 1 }
    }

    _ = (world.step(), twin.step())
    expect world.drops.filter(drop => drop.flicked_from is none) == twin.drops
    fallen.append(
      world.drops.filter(drop => drop.tip == long.tip() and drop.falls_at == world.tick)
    )
  }

  flicked = fallen.filter(drop => drop.flicked_from is not none)
  waiting = world.drops.count(drop => drop.flicked_from is not none and drop.falls_at > world.tick)
  expect flicked.size + waiting == flicks and flicks > 30 and fallen.size > flicked.size + 10
  for drop in flicked {
    expect fallen.count(other => (other.falls_at - drop.falls_at).abs() < sun.ticks_per_beat) == 1
  }
}

test "an icicle that the frost has covered gives no drop" {
  var world = world_on(8)
  yesterdays = copy world.fed_icicles
  while sun.time_of_day(world.tick) < sun.frost { _ = world.step() }
  covered = yesterdays.filter(icicle => not world.fed_icicles.has(icicle))
  expect covered.size > 10 and covered.all(icicle => world.why_no_drop(icicle) == :gone)
}

test "what a flick spills after the frost lies wet until the next night" {
  var world = world_on(8)
  while sun.time_of_day(world.tick) < sun.frost { _ = world.step() }
  for icicle in world.eave_icicles.filter(
    i => i.drips_into(world.water.pans[top_pot], world.village)
  ) {
    expect world.flick(icicle) is none
  }

  layers = world.water.ice.layers.size
  while sun.time_of_day(world.tick) != 100 { _ = world.step() }
  spilled = world.water.trickles.map(trickle => trickle.note)
    + world.water.ice.puddles.map(puddle => puddle.note)
  expect spilled.size >= 15 and world.water.ice.layers.size == layers

  while sun.time_of_day(world.tick) != sun.frost { _ = world.step() }
  expect spilled.all(note => world.water.ice.layers.any(layer => layer.puddle.note == note))
}

test "however the last night's icicles are flicked, every note is ice by dawn" {
  set_time_limit(120s)
  (seed, flicks_a_tick) = each((1, 1), (1, 60), (5, 8), (64, 8))
  var world = World(seed), rng = random.new(seed), notes = 0, reasons = Set<NoDrop?>()
  while world.season is not :last_night { notes += world.step().size }

  (dawn, hanging) = (sun.next_dawn(world.tick), all_icicles(world))
  lowest = hanging.max_by(icicle => icicle.tip().y) else panic("a village has icicles")
  while world.season is :last_night and world.tick < dawn {
    for _ in 0..flicks_a_tick { reasons.add(world.flick(hanging[rng.below(hanging.size)])) }
    _ = world.flick(lowest)
    notes += world.step().size
  }

  expect reasons.has(none) and reasons.has(:too_late)
  expect world.season == :spring(notes, dawn)
}

test "a flick on the last night rings the pot, though it's been emptied" {
  set_time_limit(120s)
  var world = World.after(1, 27 * sun.ticks_per_day + sun.frost - 20)
  expect world.season == :last_night and world.water.pans[top_pot].water.is_empty()
  pot = world.water.pans[top_pot]
  icicle = world.eave_icicles.filter(icicle => icicle.drips_into(pot, world.village))[0]
  expect flick_and_listen(edit world, icicle).map(note => note.pitch) == [:d4]
}

test "however a winter is flicked, spring plays just its notes, and takes no flick until it's winter" {
  set_time_limit(120s)
  var rng = random.new(each(1, 2, 3)), winter = List<Note>(), spring = List<Note>(), flicked = 0
  var world = World(rng.below(1_000_000))
  while spring.is_empty() or world.season is not :winter(_) {
    is_cold = world.season is :winter(_) | :last_night
    hanging = if rng.chance(0.5) { world.eave_icicles[..] } else { world.fed_icicles[..] }
    if rng.chance(0.1) and rng.choice(hanging) is some(icicle) {
      reason = world.flick(copy icicle)
      expect (reason == :not_winter) == not is_cold
      if reason is none { flicked += 1 }
    }

    notes = world.step().map(strike => strike.note)
    if is_cold { winter.append(notes) } else { spring.append(notes) }
  }

  expect flicked > 4000 and world.flick(world.eave_icicles[0]) is none
  expect in_order(spring) == in_order(winter)
}

test "with every icicle flicked at once, each drop over a pan rings on a beat, and is frozen" {
  set_time_limit(120s)
  var world = World(5), notes = 0, added = 0
  are_pans_at_rest = each(true, false)
  while world.tick < 26 * sun.ticks_per_day + sun.frost + 100 { notes += world.step().size }

  // A pan that a villager carries into a drop's way, or out of it, upsets the count and the beat.
  expect world.villagers.any(villager => villager.errand is :carry(_, _))
  while are_pans_at_rest and world.villagers.any(villager => villager.errand is not :stroll(_)) {
    notes += world.step().size
  }

  var twin = copy world
  hanging = all_icicles(world).filter(
    icicle => icicle.tip().y < land.height - 1
      and not world.water.pans.any(pan => pan.encloses(icicle.tip()))
  )
  over_pans = hanging.count(i => world.water.pans.any(pan => i.drips_into(pan, world.village)))
  for icicle in hanging { expect world.flick(icicle) is none }
  while world.drops != twin.drops {
    strikes = world.step()
    expect strikes.is_empty() or world.tick % sun.ticks_per_beat == 0 or not are_pans_at_rest
    notes += strikes.size
    added += strikes.size - twin.step().size
  }

  if are_pans_at_rest { expect added == over_pans }
  while world.season is not :spring(_, _) { notes += world.step().size }
  expect hanging.size > 3000 and added > 900 and world.water.ice.layers.size == notes
}
