import ../../helpers/worlds { chase_drops, strikes_in }
import ../ice { Ice }

// A pan in the hand splashes at its mouth, if the drop has got that far.
fn splashes_at(drop: Drop, pan: Pan, world: World) -> Cell {
  at = drop.place_at(world.tick)
  if world.held == pan.id { Cell.near(at.x, min(at.y, pan.rim())) } else { at }
}

type Catch = held | from_the_ice | melted

test "every note of a day is a drop that was in the air, landing in its pan on a beat" {
  var world = World(each(1, 2, 3)), heard = 0
  for _ in 0..sun.ticks_per_day {
    in_the_air = copy world.drops
    for strike in world.step() {
      pan = world.water.pans[strike.note.pan]
      expect in_the_air.any(drop => drop.place_at(world.tick) == strike.at)
      expect (strike.at.x - pan.at.x).abs() <= pan.kind.radius
        and pan.rim() <= strike.at.y <= pan.at.y
      expect world.tick % sun.ticks_per_beat == 0
      heard += 1
    }
  }

  expect heard > 150
}

test "all year, every note is a drop in a pan, even one that's held" {
  set_time_limit(120s)
  var world = World(each(1, 5)), seen = Set<Catch>()
  eave_tips = Set.of(world.eave_icicles.map(icicle => icicle.tip()))
  while world.season is not :summer(_) {
    if world.tick % 20 == 0 { chase_drops(edit world) }
    (drops, echoes) = (copy world.drops, copy world.water.echoes)
    strikes = world.step()
    landing = echoes.filter(echo => echo.lands_at == world.tick).map(echo => echo.note)
    if world.season is :spring(_, _) { expect strikes.map(strike => strike.note) == landing }

    for strike in strikes {
      pan = world.water.pans[strike.note.pan]
      expect (strike.at.x - pan.at.x).abs() <= pan.kind.radius
      expect pan.at.y - pan.kind.depth <= strike.at.y <= pan.at.y
      if world.held == pan.id { seen.add(:held) }
      if drops.first_where(drop => splashes_at(drop, pan, world) == strike.at) is some(drop) {
        if not eave_tips.has(drop.tip) { seen.add(:from_the_ice) }
      } else {
        expect landing.has(strike.note)
        seen.add(:melted)
      }
    }
  }

  expect seen == Set.of(Catch.all)
}

test "the music crosses the village with the sun, and the night is silent" {
  var world = World(1)
  strikes = strikes_in(edit world, sun.ticks_per_day)
  morning = strikes.filter(strike => strike.note.tick < 400)
  evening = strikes.filter(strike => strike.note.tick > 1200)
  expect morning.size > 10 and morning.all(strike => strike.at.x < 300)
  expect evening.size > 10 and evening.all(strike => strike.at.x > 500)
  expect strikes.all(strike => strike.note.tick < sun.dusk + 100)
}

test "late in the winter, just the icicles in the sun drip, and none that the ice shades" {
  set_time_limit(120s)
  var world = World.after(1, 20 * sun.ticks_per_day), shaded = 0
  for _ in 0..sun.ticks_per_day / sun.ticks_per_beat {
    for _ in 1..sun.ticks_per_beat { _ = world.step() }
    older = copy world.drops
    _ = world.step()

    (beam, beat) = (sun.beam_at(world.tick), world.tick / sun.ticks_per_beat)
    var tips = List<Cell>()
    for k, icicle in world.eave_icicles + world.fed_icicles {
      if not icicle.is_due(beat) or not beam.reaches(icicle.tip()) { continue }
      sunward = Cell.under(beam.sunward_of(icicle.tip().center()))
      is_shaded = k < world.eave_icicles.size and world.water.ice.covers(sunward)
      if is_shaded { shaded += 1 } else { tips.push(icicle.tip()) }
    }

    // A drop that starts at the foot of the land is gone at once.
    tips.retain(tip => tip.y < land.height - 1)
    expect world.drops.filter(drop => not older.has(drop)).map(drop => drop.tip) == tips
  }

  expect shaded > 20
}

test "after two weeks, the ice shades some eaves and feeds icicles of its own" {
  set_time_limit(120s)
  var world = World(1)
  _ = strikes_in(edit world, 14 * sun.ticks_per_day)
  (noon, ice, no_ice) = (sun.beam_at(sun.dusk / 2), world.water.ice, Ice())
  lit_at_first = world.eave_icicles.count(icicle => noon.warms(icicle.tip(), no_ice))
  lit_now = world.eave_icicles.count(icicle => noon.warms(icicle.tip(), ice))
  expect lit_at_first / 2 < lit_now < lit_at_first

  expect world.fed_icicles.size > 50
  expect world.fed_icicles.all(icicle => ice.covers(icicle.root))
  for _ in 0..sun.dusk / 2 { _ = world.step() }
  expect world.drops.any(drop => world.fed_icicles.any(icicle => icicle.tip() == drop.tip))
}
