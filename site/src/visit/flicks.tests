import random
import ../helpers/painting { can_be_seen, is_painted_near }
import ../helpers/visits {
  catch_up, click, flicked_roots, give, pixel_of, pots_icicle, visit_on, watch_frame,
}
import ../helpers/worlds { all_icicles, top_pot }
import ../rules/land
import ../scene/drips { Bead }
import ../scene/kitchenware { Look }

// The pitches that the stockpot rings until the flicked drops have gone.
fn hear_the_pot(edit visit: Visit, pace: Pace = :ordinary) -> List<Text> {
  var strikes = List<Strike>()
  while not flicked_roots(visit).is_empty() { strikes.append(watch_frame(edit visit, 0.1, pace)) }
  strikes.filter(strike => strike.note.pan == top_pot).map(strike => strike.note.pitch.label)
}

// The notes of the next two seconds from the two icicles that share a tip, over a stockpot.
fn hear_the_shared_tip(edit visit: Visit) -> List<(Pitch, Int)> {
  var strikes = List<Strike>()
  for _ in 0..20 { strikes.append(watch_frame(edit visit, 0.1, :ordinary)) }
  strikes
    .filter(strike => strike.at.x == 554 and 250 < strike.at.y < 266)
    .map(strike => (strike.note.pitch, strike.note.tick))
}

test "a click anywhere down the pot's icicle rings F3 at any pace, and leaves the pot alone" {
  set_time_limit(120s)
  opened = visit_on(8)
  for (row, pace) in [(80.0, Pace.ordinary), (84.5, :days), (89.5, :weeks), (91.0, :ordinary)] {
    var visit = copy opened
    give(edit visit, [:point(408.5, row), :press])
    expect visit.world.held is none and visit.choice().as_pan() is none
    visit.handle(:tap)
    expect flicked_roots(visit) == [pots_icicle] and hear_the_pot(edit visit, pace: pace) == ["F3"]

    pot = visit.world.water.pans[top_pot]
    expect (pot.at, pot.water.size) == (Cell { x: 408, y: 110 }, 13)
    expect visit.world.held is none and visit.world.placed.is_empty()
  }
}

test "four clicks ring F3, F3, F3 and D4, though the pot is tipping at the last" {
  var visit = visit_on(8), row = each(84.0, 89.0)
  for pitch in ["F3", "F3", "F3", "D4"] {
    // The tipping pot covers the end of the icicle.
    click(edit visit, 408.5, if pitch == "D4" { 84.0 } else { row })
    expect hear_the_pot(edit visit) == [pitch]
  }

  expect visit.world.placed.is_empty()
}

test "five clicks in a pause make one drop, which waits at the tip" {
  var visit = visit_on(8)
  for _ in 0..5 {
    click(edit visit, 408.5, 84.0)
    expect visit.advance(1.0, :paused).is_empty()
    waiting = visit.world.drops.filter(drop => drop.flicked_from is not none)
    expect waiting.map(drop => drop.place_at(visit.world.tick)) == [Cell { x: 408, y: 89 }]
  }

  expect hear_the_pot(edit visit) == ["F3"]
}

test "the icicle that's flicked is the one that was pressed, though the view has drifted" {
  var visit = visit_on(8)
  visit.viewport.resize(400.0, land.height)
  give(edit visit, [:point(208.5, 84.0), :press])
  _ = visit.advance(0.1, :ordinary)
  expect visit.choice().as_icicle()?.root != pots_icicle
  visit.handle(:tap)
  expect flicked_roots(visit) == [pots_icicle]
}

test "a press on an icicle that ends as a drag or a pinch flicks nothing, and moves the view" {
  var visit = visit_on(8)
  visit.handle(:magnify(2.0))
  (x, y) = pixel_of(visit, vec2(407.5, 297), land.width, land.height)
  before = visit.viewport.middle()
  give(edit visit, [:touch(x, y), :press, :motion(Motion { x, y, dx: 40.0, pointer_count: 1 })])
  expect visit.pressed?.root == Cell { x: 407, y: 292 }
  give(edit visit, [each(Input.release, :interrupt), :tap])
  expect (visit.viewport.middle() - before + vec2(20, 0)).length() < 0.01
  expect flicked_roots(visit).is_empty() and visit.world.placed.is_empty()
}

test "a pan that the keys pick up during a press is put down by the click, which flicks nothing" {
  var visit = visit_on(8)
  give(edit visit, [:point(408.5, 84.0), :press, :next_pan, :tap])
  expect visit.world.held is none and visit.world.placed.size == 1
  expect flicked_roots(visit).is_empty()
}

test "a visit that points, presses and drags among the icicles has the same notes and ice" {
  set_time_limit(120s)
  var visit = visit_on(8), twin = copy visit.world, rng = random.new(1)
  while visit.world.season is not :spring(_, _) {
    root = twin.eave_icicles[rng.below(twin.eave_icicles.size)].root
    visit.handle(:touch(F64(root.x), F64(root.y)))
    if visit.choice().as_pan() is none { give(edit visit, [:press, :release]) }

    strikes = visit.advance(0.1, :weeks)
    expect strikes == catch_up(edit twin, visit)
  }

  expect visit.world.water.ice == twin.water.ice
}

test "however the pans tip and fade, a flick makes a drop just if it's offered, and that is seen" {
  set_time_limit(120s)
  var visit = visit_on(24, seed: each(1, 5)), rng = random.new(1), unseen = List<Icicle>()
  var made = 0, refused = 0
  for _ in 0..1100 {
    pan = copy visit.world.water.pans[rng.below(visit.world.water.pans.size)]
    if rng.chance(0.01) and pan.is_in_play() {
      visit.world.hold(pan.id, pan.at)
      visit.handle(:put_away)
    }

    _ = visit.advance(1 / 60.0, :ordinary)
    looks =
      visit.drawn_pans.looks.map(look => Look { ..look, opacity: look.opacity.ceil(), level: 0 })
    unseen.retain(icicle => {
      drop = visit.world.drops.last_where(drop => drop.flicked_from == icicle)
      not can_be_seen(Bead.of(drop else panic("a drop went unseen"), visit.world.tick), looks)
    })

    leaning = rng.choice(looks.filter(look => look.tilt > 0.1)) else continue
    near = all_icicles(visit.world)
      .filter(icicle => (leaning.foot - icicle.tip().center()).length() < 21)
    root = rng.choice(near)?.root else continue
    visit.handle(:point(F64(root.x) + 0.5, F64(root.y) + 0.5))
    icicle = visit.choice().as_icicle() else continue
    if visit.world.why_no_drop(icicle) == :clinging { continue }

    (is_offered, drops) = (visit.icicle_to_flick() == icicle, visit.world.drops.size)
    give(edit visit, [:press, :tap])
    expect visit.world.drops.size == drops + Int(is_offered)
    if is_offered {
      unseen.push(icicle)
      made += 1
    } else {
      expect visit.refusal() == :no_drop(icicle, :in_pan)
      expect visit.world.why_no_drop(icicle) == :in_pan
        or looks.any(look => is_painted_near(look, icicle.tip().center()))
      refused += 1
    }
  }

  expect made > 100 and refused > 20
}

test "two icicles that share a tip are flicked in a pause, and ring D4 and then C4 a beat later" {
  var visit = visit_on(8)
  for row in [240.0, 246.0] { click(edit visit, 554.5, row) }
  expect flicked_roots(visit) == [Cell { x: 554, y: 238 }, Cell { x: 554, y: 245 }]

  notes = hear_the_shared_tip(edit visit)
  expect notes == [(:d4, notes[0].1), (:c4, notes[0].1 + sun.ticks_per_beat)]
  expect visit.world.water.pans.any(
    pan => pan.at == Cell { x: 554, y: 266 } and pan.water.size == 4
  )
}

test "a flick rings a beat after the sun's drop from the other icicle at its tip, which is on time" {
  var visit = visit_on(8)
  for _ in 0..39 { _ = visit.advance(0.25, :ordinary) }
  var untouched = copy visit
  click(edit visit, 554.5, 246.0)

  (notes, suns) = (hear_the_shared_tip(edit visit), hear_the_shared_tip(edit untouched))
  expect notes[..2] == [(:c4, suns[0].1), (:c4, suns[0].1 + sun.ticks_per_beat)]
  expect suns[0].0 == :c4 and notes.size == suns.size + 1
}
