// Time passing, at each pace and frame rate. The visitor's input is tested beside each part.
import page { Rect }
import random
import ./helpers/painting { can_be_seen }
import ./helpers/visits { catch_up, visit_on, watch_frame }
import ./helpers/worlds { top_pot }
import ./rules/drops { Drop }
import ./scene/drips

fn hurry_until_day_12_ends(edit visit: Visit, frames_a_second: F64) -> Int {
  var notes = 0
  while visit.world.tick < 12 * sun.ticks_per_day {
    notes += watch_frame(edit visit, 1 / frames_a_second, :weeks).size
  }

  notes
}

fn ticks_in(edit visit: Visit, frames: Int, frames_a_second: F64, pace: Pace) -> Int {
  began = visit.world.tick
  for _ in 0..frames { _ = visit.advance(1 / frames_a_second, pace) }
  visit.world.tick - began
}

test "at 10 frames a second as at 60, five hurried days have 1,475 notes, whose drops were drawn" {
  set_time_limit(120s)
  var visit = visit_on(8)
  expect hurry_until_day_12_ends(edit visit, each(10.0, 60.0)) == 1475
}

test "at 10 frames a second, a hurried drop is drawn even if a pan is just under its icicle" {
  set_time_limit(120s)
  var visit = visit_on(8)
  tip = visit.world.promising_drips().filter(drip => drip.period == 4)[0].tip()
  visit.world.hold(top_pot, Cell.near(tip.x, tip.y + 1 + Kind.stockpot.depth))
  _ = hurry_until_day_12_ends(edit visit, 10.0)
  expect visit.world.water.ice.layers.count(
    layer => layer.puddle.note.pan == top_pot and layer.puddle.note.tick > morning_of(8)
  ) >= 15
}

test "at any pace and frame rate, a year has the same notes and ice, and each drop is drawn first" {
  set_time_limit(120s)
  var rng = random.new(each(1, 2, 3))
  seed = rng.below(1_000_000)
  var visit = visit_on(1, seed: seed), twin = copy visit.world
  while visit.world.season is not :summer(_) {
    strikes = watch_frame(edit visit, F64(rng.between(4, 100)) / 1000, Pace.all[rng.below(4)])
    expect strikes == catch_up(edit twin, visit)
    expect visit.world.water.ice.layers.last() == twin.water.ice.layers.last()
  }
}

test "no pace slows at 60 frames a second, nor the ordinary one at 10, and lost time stays lost" {
  var visit = visit_on(1)
  _ = ticks_in(edit visit, 10, 10.0, :weeks)
  expect Pace.all.map(pace => ticks_in(edit visit, 60, 60.0, pace)) == [0, 60, 240, 900]
  expect ticks_in(edit visit, 10, 10.0, :ordinary) == 60
}

test "however the window changes, village 1's winter has the same 8,601 notes and the same ice" {
  set_time_limit(120s)
  var visit = visit_on(1), twin = World(1), rng = random.new(1)
  var notes = catch_up(edit twin, visit).size
  while visit.world.season is not :spring(_, _) {
    (width, height) = (F64(rng.between(360, 1000)), F64(rng.between(360, 800)))
    among = [0.0, height - 60.0].map(y => Rect { x: 0.0, y, width, height: 60.0 })
    visit.viewport.resize(width, height, among: among)
    strikes = visit.advance(0.1, :weeks)
    expect strikes == catch_up(edit twin, visit)
    notes += strikes.size
  }

  expect notes == 8601 and visit.world.water.ice == twin.water.ice
}

// Two of the sun's drops leave one tip together in village 6.
test "all winter, each note has a drop of its own that's been seen, behind no pan or other drop" {
  set_time_limit(120s)
  var visit = visit_on(1, seed: each(1, 6)), seen = Set<(Drop, Int)>(), notes = 0
  while visit.world.season is :winter(_) {
    (drops, beads) = (copy visit.world.drops, drips.beads_of(visit.world))
    for k, bead in beads {
      id = (drops[k], drops[..k].count(other => other == drops[k]))
      if seen.has(id) or bead.radius < 1 { continue }
      if beads[..k].any(other => (other.at - bead.at).length() < 1) { continue }
      if bead.is_in_front or can_be_seen(bead, visit.drawn_pans.looks) { seen.add(id) }
    }

    strikes = visit.advance(1 / 60.0, :ordinary)
    for strike in strikes {
      own = seen.count(id => drops.has(id.0) and id.0.place_at(strike.note.tick) == strike.at)
      expect own >= strikes.count(other => other.at == strike.at)
      notes += 1
    }

    seen.retain(id => drops.has(id.0))
  }

  expect notes > 8000
}
