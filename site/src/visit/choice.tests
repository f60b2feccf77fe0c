import page { Rect }
import random
import ../helpers/painting { is_painted, is_painted_near, painted_places }
import ../helpers/visits { click, drag, flicked_roots, give, pixel_of, pots_icicle, visit_on }
import ../helpers/worlds { all_icicles, top_pot, top_saucepan }
import ../rules/land
import ../scene/kitchenware { Look }
import ../scene/light { Light }

type Pose = leaning | wobbling | sliding | held | fading

test "a press on the foot of a stockpot takes it, though a skillet's mouth is nearer" {
  var visit = visit_on(1)
  (pot, skillet) = (copy visit.world.water.pans[top_pot], copy visit.world.water.pans[3])
  drag(edit visit, skillet.at, Cell.near(pot.at.x + 17, pot.at.y))
  expect visit.world.water.pans[skillet.id].at == Cell.near(pot.at.x + 17, pot.at.y)

  give(edit visit, [:point(F64(pot.at.x + 6), F64(pot.at.y - 3)), :press])
  expect visit.world.held == pot.id
}

test "in any window, however the pans are crowded, the pointer chooses the one that it's on" {
  set_time_limit(120s)
  var visit = visit_on(1), rng = random.new(each(1, 2, 3)), tried = 0
  heap = Cell.near(rng.below(land.width), rng.below(land.height))
  for pan in copy visit.world.water.pans {
    if rng.chance(0.7) { drag(edit visit, pan.mouth(), heap) }
    _ = visit.advance(1.0, :paused)
  }

  (width, height) = (F64(rng.between(360, 1600)), F64(rng.between(360, 1000)))
  visit.viewport.resize(width, height, among: [Rect { x: 0.0, y: 0.0, width, height: 110.0 }])
  (pans, camera) = (copy visit.world.water.pans, visit.viewport.camera())
  light = Light(0, 0, 0.01, 0)
  for _ in 0..3000 {
    place = pans[rng.below(pans.size)].at.center()
      + vec2(F32(rng.float() * 40.0 - 20.0), F32(rng.float() * -18.0))
    on_top = pans.last_where(pan => Look.of(pan).paint(place, light).a > 0) else continue
    if Look.of(on_top).paint(place, light).a < 1 { continue }

    at = (place - camera.top_left) / camera.size
    visit.handle(:point(F64(at.x) * width, F64(at.y) * height))
    expect visit.choice().as_pan()?.id == on_top.id
    tried += 1
  }

  expect tried > 500
}

test "when the view moves under a pointer that's still, it chooses what's there now" {
  // This window begins with the left half of the land.
  var visit = visit_on(1, window: (400.0, 500.0))
  pot = copy visit.world.water.pans[top_pot]
  visit.handle(:point(F64(pot.at.x - 100), F64(pot.rim())))
  expect visit.choice().as_pan()?.id != pot.id
  visit.handle(:motion(Motion { x: 0.0, y: 0.0, dx: -100.0 }))
  expect visit.choice().as_pan()?.id == pot.id
}

test "while the pot rights itself in a pause, a click on it at 410, 91 takes it and makes no drop" {
  var visit = visit_on(8)
  for frames in [11, 11, 19] {
    click(edit visit, 408.0, 84.0)
    for _ in 0..frames { _ = visit.advance(0.1, :ordinary) }
  }

  _ = visit.advance(1.0, :paused)
  expect is_painted(visit.drawn_pans.looks[top_pot], vec2(410, 91))
  click(edit visit, 410.0, 91.0)
  expect flicked_roots(visit).is_empty() and visit.world.placed.has(top_pot)
}

test "from when the pot begins to tip until it's upright, a press anywhere on it takes it" {
  set_time_limit(120s)
  var visit = visit_on(8), moments = 0
  for clicks in 1..=3 {
    click(edit visit, 408.0, 84.0)
    if clicks < 3 {
      for _ in 0..66 { _ = visit.advance(1 / 60.0, :ordinary) }
    }
  }

  while visit.drawn_pans.looks[top_pot].tilt == 0 { _ = visit.advance(1 / 60.0, :ordinary) }
  while visit.drawn_pans.looks[top_pot].tilt > 0.001 {
    var paused = copy visit
    places = painted_places(visit.drawn_pans.looks[top_pot])
    for place in reverse places {
      paused.handle(:point(F64(place.x), F64(place.y)))
      expect paused.choice().as_pan()?.id == top_pot
    }

    paused.handle(:press)
    expect paused.world.held == top_pot and places.size > 250
    paused.handle(:tap)
    expect paused.world.drops == visit.world.drops
    _ = visit.advance(1 / 60.0, :ordinary)
    moments += 1
  }

  click(edit visit, 408.0, 84.0)
  expect moments > 100 and flicked_roots(visit) == [pots_icicle]
}

test "a press on a tipped pan flicks no icicle behind its handle, and takes the pan within its reach" {
  var visit = visit_on(8), tried = 0
  saucepan = copy visit.world.water.pans[top_saucepan]
  for icicle in copy visit.world.eave_icicles {
    if icicle.drips_into(saucepan, visit.world.village) {
      click(edit visit, F64(icicle.root.x) + 0.5, F64(icicle.root.y))
    }
  }

  while visit.world.water.unpoured(top_saucepan).is_empty() { _ = visit.advance(0.1, :ordinary) }
  (tipped, light) = (Look { ..Look.of(saucepan), tilt: 1 }, Light(0, 0, 0.01, 0))
  for k in 0..40 * 40 {
    place = saucepan.at.center() + vec2(F32(k % 40 - 20), F32(-k / 40))
    if tipped.paint(place, light).a < 1 { continue }
    visit.handle(:touch(F64(place.x), F64(place.y)))
    is_near = (place - saucepan.mouth().center()).length() < 17
    expect visit.choice().as_icicle() is none
      and (visit.choice().as_pan()?.id == top_saucepan) == is_near
    if place.y < 91 { tried += 1 }
  }

  expect tried > 0
}

test "however the pans lean, wobble and slide, a press takes the one that's painted on top" {
  set_time_limit(120s)
  var rng = random.new(each(1, 2, 3)), poses = Set<Pose>(), tried = 0
  seed = rng.below(1_000_000)
  var visit = visit_on(rng.between(8, 20), seed: seed)
  for _ in 0..600 {
    // Some pans are stood as close as they can be, and the keys carry others or put them away.
    mouths = visit.world.water.pans.map(pan => pan.mouth())
    if rng.chance(0.05) {
      drag(edit visit, mouths[rng.below(mouths.size)], mouths[rng.below(mouths.size)])
    }

    if rng.chance(0.05) { give(edit visit, [:next_pan, :nudge(4, -16)]) }
    if rng.chance(0.02) { visit.handle(:put_away) }
    _ = visit.advance(F64(rng.between(4, 100)) / 1000, Pace.all[rng.below(4)])

    (pans, seconds) = (copy visit.world.water.pans, F32(rng.float()))
    solid =
      visit.drawn_pans.looks.map(look => Look { ..look, opacity: look.opacity.ceil(), level: 0 })
    for pan in pans {
      look = solid[pan.id]
      place = look.foot + vec2(F32(rng.float() * 40.0 - 20.0), F32(rng.float() * -26.0))
      if not is_painted(look, place, seconds: seconds) { continue }
      if solid[pan.id + 1..].any(above => is_painted_near(above, place)) { continue }

      visit.handle(:touch(F64(place.x), F64(place.y)))
      expect visit.choice().as_icicle() is none
      if not pan.is_in_play() {
        poses.add(:fading)
        continue
      }

      if 0.1 < look.tilt < 0.9 { poses.add(:leaning) }
      if not is_painted(look, place) { poses.add(:wobbling) }
      if (look.foot - Look.of(pan).foot).length() > 2 { poses.add(:sliding) }
      if visit.world.held == pan.id { poses.add(:held) }
      if visit.world.held is none { expect visit.choice().as_pan()?.id == pan.id }
      tried += 1
      if visit.world.held != pan.id and rng.chance(0.99) { continue }

      visit.handle(:press)
      expect visit.world.held == pan.id
      expect (Look.of(visit.world.water.pans[pan.id]).foot - look.foot).length() < 0.75
      visit.handle(:tap)
      break
    }
  }

  expect poses == Set.of(Pose.all) and tried > 2000 and flicked_roots(visit).is_empty()
}

test "a finger between the pot and its icicles goes to the nearer, and one on the pot takes it" {
  opened = visit_on(8)
  for (row, takes_the_pot) in [(91.0, false), (93.5, true), (96.0, true), (105.0, true)] {
    var visit = copy opened
    give(edit visit, [:touch(408.5, row), :press])
    expect (visit.world.held == top_pot) == takes_the_pot
    visit.handle(:tap)
    expect visit.world.placed.has(top_pot) == takes_the_pot
    expect flicked_roots(visit) == if takes_the_pot { [] } else { [pots_icicle] }
  }
}

test "at any zoom, a finger may miss an icicle by 16 pixels, and a mouse by 4" {
  var visit = visit_on(8)
  visit.handle(:magnify(each(1.0, 4.0)))
  leftmost = visit.world.eave_icicles.filter(icicle => icicle.root.y < 112).min_by(i => i.root.x)
  root = leftmost?.root else panic("the top street has icicles")
  (x, y) = pixel_of(visit, root.center() - vec2(0.6, 0), land.width, land.height)
  for (input, is_flicked) in [
    (Input.touch(x - 15.0, y), true),
    (Input.touch(x - 17.0, y), false),
    (Input.point(x - 3.0, y), true),
    (Input.point(x - 5.0, y), false),
  ] {
    visit.handle(input)
    expect visit.choice().as_icicle()?.root == if is_flicked { root } else { none }
  }
}

test "at any zoom, a tap on any icicle flicks that one, unless it's behind a pan or another" {
  set_time_limit(120s)
  var visit = visit_on(20, seed: each(1, 5), window: (390.0, 780.0)), own = 0
  visit.handle(:magnify(each(1.0, 4.0)))
  (world, light) = (copy visit.world, Light(0, 0, 0.01, 0))
  hanging = all_icicles(world)
  pouring = world.water.pans.filter(pan => not world.water.unpoured(pan.id).is_empty())
  looks = world.water.pans.map(Look.of) + pouring.map(pan => Look { ..Look.of(pan), tilt: 1 })
  for icicle in hanging {
    place = icicle.root.center() + vec2(0, F32(icicle.length) / 2)
    (x, y) = pixel_of(visit, place, 390.0, 780.0)
    visit.handle(:touch(x, y))
    if looks.any(look => look.paint(place, light).a > 0) { continue }

    chosen = visit.choice().as_icicle() else panic("no icicle is chosen")
    expect chosen.root.x == icicle.root.x and Spike.of(chosen).paint(place, light, 0).a > 0
    if chosen != icicle { continue }

    // A tip that's in the ground or behind a pan takes no flick.
    tip = icicle.tip()
    if tip.y == land.height - 1 or visit.icicle_to_flick() is none {
      expect visit.icicle_to_flick() is none
      expect tip.y == land.height - 1 or looks.any(look => is_painted(look, tip.center()))
      continue
    }

    give(edit visit, [:press, :tap])
    expect visit.world.drops.last()?.tip == icicle.tip()
    own += 1
  }

  expect flicked_roots(visit).size == own and own * 100 > hanging.size * 95
  expect visit.world.water.pans == world.water.pans and visit.world.placed.is_empty()
}

test "as an icicle melts, less of it can be pressed, and in summer a press there takes the pan" {
  set_time_limit(120s)
  var visit = visit_on(29)
  visit.handle(:point(326.5, 88.0))
  expect visit.choice().as_icicle()?.root == Cell { x: 326, y: 76 }
  while thaw.progress(visit.world) < 0.6 { _ = visit.advance(0.1, :weeks) }
  expect visit.choice().as_icicle() is none

  while visit.world.season is not :summer(_) { _ = visit.advance(0.1, :weeks) }
  for icicle in copy visit.world.eave_icicles {
    (x, y) = (F64(icicle.root.x), F64(icicle.root.y))
    visit.handle(:touch(x, y))
    expect visit.choice().as_icicle() is none
    expect visit.choice().as_pan() == visit.pan_for(visit.viewport.place_at(x, y))
  }
}

test "with a pan in the hand, a click on an icicle puts it down, and takes any that's near" {
  var visit = visit_on(8)
  (x, y, takes_the_pot) = each((408.5, 84.0, true), (326.5, 80.0, false))
  visit.handle(:take_out(:skillet))
  skillet = visit.world.water.pans.size - 1
  click(edit visit, x, y)
  expect visit.world.placed.has(skillet) and visit.world.placed.has(top_pot) == takes_the_pot
  expect visit.world.held is none and flicked_roots(visit).is_empty()
}
