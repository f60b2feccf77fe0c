import page { Rect }
import random
import ./helpers/visits {
  catch_up, click, drag, give, in_dresser, point_to, visit_on, with_dresser,
}
import ./helpers/worlds { all_icicles, top_saucepan }
import ./rules/drops { Drop }
import ./rules/land
import ./scene/drips { Bead }
import ./scene/kitchenware { Look }
import ./scene/light { Light }

test "a pan that's let go under a promising drip lands below it, and plays there" {
  var visit = visit_on(1)
  pans = copy visit.world.water.pans
  unused = visit.world.promising_drips()
    .filter(drip => drip.root.x > 400 and pans.all(pan => pan.at.steps_to(drip.tip()) > 45))
  tip = unused[0].tip()
  drag(edit visit, pans[0].at, tip)
  expect visit.world.water.pans[0].at == Cell.near(tip.x, visit.world.village.floor_below(tip))
  var strikes = List<Strike>()
  for _ in 0..250 { strikes.append(visit.advance(0.1, :ordinary)) }
  expect strikes.count(strike => strike.note.pan == 0 and strike.at.x == tip.x) >= 2
}

test "a drag that begins away from the pans moves none of them" {
  var visit = visit_on(1)
  pans = copy visit.world.water.pans
  drag(edit visit, Cell { x: 20, y: 20 }, pans[0].at)
  expect visit.world.water.pans == pans
}

test "pans that are all dropped in one place stand apart, on the streets" {
  var visit = visit_on(1)
  heap = Cell.near(each(0, 400, 799), each(0, 250, 499))
  for pan in copy visit.world.water.pans { drag(edit visit, pan.at, heap) }

  pans = visit.world.water.pans
  for pan in pans {
    expect visit.world.village.nearest_spot(pan.at) == pan.at
    expect pans.count(other => other.at.steps_to(pan.at) < 17) == 1
  }
}

test "a press on the foot of a stockpot takes it, though a skillet's mouth is nearer" {
  var visit = visit_on(1)
  (pot, skillet) = (copy visit.world.water.pans[0], copy visit.world.water.pans[3])
  drag(edit visit, skillet.at, Cell.near(pot.at.x + 17, pot.at.y))
  expect visit.world.water.pans[skillet.id].at == Cell.near(pot.at.x + 17, pot.at.y)

  give(edit visit, [:point(F64(pot.at.x + 6), F64(pot.at.y - 3)), :press])
  expect visit.world.held == pot.id
}

test "in any window, however the pans are crowded, the pointer chooses the one that it's on" {
  set_time_limit(120s)
  var visit = visit_on(1), rng = random.new(each(1, 2, 3)), tried = 0
  heap = Cell.near(rng.below(land.width), rng.below(land.height))
  for pan in copy visit.world.water.pans {
    if rng.chance(0.7) { drag(edit visit, pan.mouth(), heap) }
    _ = visit.advance(1.0, :paused)
  }

  (width, height) = (F64(rng.between(360, 1600)), F64(rng.between(360, 1000)))
  visit.viewport.resize(width, height, among: [Rect { x: 0.0, y: 0.0, width, height: 110.0 }])
  (pans, camera) = (copy visit.world.water.pans, visit.viewport.camera())
  light = Light(0, 0, 0.01, 0)
  for _ in 0..3000 {
    place = pans[rng.below(pans.size)].at.center()
      + vec2(F32(rng.float() * 40.0 - 20.0), F32(rng.float() * -18.0))
    on_top = pans.last_where(pan => Look.of(pan).paint(place, light).a > 0) else continue
    if Look.of(on_top).paint(place, light).a < 1 { continue }

    at = (place - camera.top_left) / camera.size
    visit.handle(:point(F64(at.x) * width, F64(at.y) * height))
    expect visit.choice().as_pan()?.id == on_top.id
    tried += 1
  }

  expect tried > 500
}

test "when the view moves under a pointer that's still, it chooses what's there now" {
  // This window begins with the left half of the land.
  var visit = visit_on(1, window: (400.0, 500.0))
  pot = copy visit.world.water.pans[0]
  visit.handle(:point(F64(pot.at.x - 100), F64(pot.rim())))
  expect visit.choice().as_pan()?.id != pot.id
  visit.handle(:motion(Motion { x: 0.0, y: 0.0, dx: -100.0 }))
  expect visit.choice().as_pan()?.id == pot.id
}

test "the keys pick up the second pan from the left, and carry it along its street" {
  var visit = visit_on(1)
  pan = visit.world.water.pans.sorted_by(pan => pan.at.x)[1]
  for input in [Input.next_pan, :next_pan, :nudge(4, 0), :nudge(0, -8), :release] {
    visit.handle(input)
  }

  expect visit.world.water.pans[pan.id].at == Cell.near(pan.at.x + 4, pan.at.y)
}

test "a pan that's dragged to the top of the window can still be seen" {
  var visit = visit_on(1)
  pan = visit.world.water.pans[0]
  visit.handle(point_to(pan.at))
  visit.handle(:press)
  visit.handle(:point(400.0, -30.0))
  expect visit.world.water.pans[0].rim() > 0
}

test "as the page opens, a pan that's let go on a dotted line from the ice stays on it" {
  var visit = visit_on(8)
  world = copy visit.world
  for drip in world.promising_drips().filter(drip => world.fed_icicles.has(drip)) {
    (tip, landing) = (drip.tip(), world.landing_of(drip))
    if world.water.pans.any(pan => pan.at.steps_to(landing) < 30) { continue }
    drag(edit visit, visit.world.water.pans[4].at, Cell.near(tip.x, tip.y + 10))
    expect visit.world.water.pans[4].catches(tip, landing.y)
  }
}

test "a pan that the keys pick up during a drag doesn't jump to the pointer" {
  var visit = visit_on(1)
  [first, second, ..] = visit.world.water.pans.sorted_by(pan => pan.at.x) else panic("too few pans")
  visit.handle(point_to(first.at))
  for input in [Input.press, :next_pan, :point(400.0, 60.0)] { visit.handle(input) }
  expect visit.world.water.pans[second.id].at == second.at
}

test "however keys and pointer are mixed, the pointer moves just the pan that it pressed on" {
  var visit = visit_on(1), rng = random.new(each(1, 2, 3)), pressed: Size? = none
  for _ in 0..1000 {
    pans = copy visit.world.water.pans
    at = pans[rng.below(pans.size)].mouth()
    visit.handle(point_to(at))
    expect pans.all(pan => pressed == pan.id or visit.world.water.pans[pan.id] == pan)
    if pressed is some(id) { expect visit.world.water.pans[id].mouth().steps_to(at) < 25 }

    input = [Input.press, :release, :next_pan, :nudge(4, 8), :leave][rng.below(5)]
    visit.handle(input)
    if input is :press { pressed = visit.world.held }
    if input is :release | :next_pan { pressed = none }
  }
}

test "a pan that's dragged up past a drop in a pause rings only once time goes on" {
  var visit = visit_on(1)
  while visit.world.drops.all(drop => drop.falls_at != visit.world.tick - 2) {
    _ = visit.advance(1 / 60.0, :ordinary)
  }

  tip = visit.world.drops.filter(drop => drop.falls_at == visit.world.tick - 2)[0].tip
  pot = visit.world.water.pans[0].mouth()
  for input in [point_to(pot), :press, :point(F64(tip.x), F64(tip.y + 30))] { visit.handle(input) }

  _ = visit.advance(1 / 60.0, :ordinary)
  for rows in [10, -10, -30] {
    visit.handle(:point(F64(tip.x), F64(tip.y + rows)))
    expect visit.advance(0.1, :paused).is_empty()
  }

  strikes = visit.advance(1 / 60.0, :ordinary).filter(strike => strike.at.x == tip.x)
  expect strikes.map(strike => (strike.note.pan, strike.at))
    == [(0, Cell.near(tip.x, visit.world.water.pans[0].rim()))]
}

// The drops that would be drawn now, at no less than a third of their full size.
fn drops_shown(world: World) -> List<Drop> {
  world.drops.filter(drop => Bead.of(drop, world.tick).radius > 0.5)
}

// Plays one frame, and expects each of its notes to come from a drop that the last frame drew.
fn watch_frame(edit visit: Visit, seconds: F64, pace: Pace) -> List<Strike> {
  (drops, echoes) = (drops_shown(visit.world), copy visit.world.water.echoes)
  strikes = visit.advance(seconds, pace)
  for strike in strikes {
    expect echoes.any(echo => echo.note == strike.note)
      or drops.any(
        drop => drop.tip.x == strike.at.x
          and drop.place_at(strike.note.tick - 1).y < strike.at.y
          and drop.place_at(strike.note.tick).y >= strike.at.y
      )
  }

  strikes
}

fn hurry_until_day_12_ends(edit visit: Visit, frames_a_second: F64) -> Int {
  var notes = 0
  while visit.world.tick < 12 * sun.ticks_per_day {
    notes += watch_frame(edit visit, 1 / frames_a_second, :weeks).size
  }

  notes
}

test "at 10 frames a second as at 60, five hurried days have 1,475 notes, whose drops were drawn" {
  set_time_limit(120s)
  var visit = visit_on(8)
  expect hurry_until_day_12_ends(edit visit, each(10.0, 60.0)) == 1475
}

test "at 10 frames a second, a hurried drop is drawn even if a pan is just under its icicle" {
  set_time_limit(120s)
  var visit = visit_on(8)
  tip = visit.world.promising_drips().filter(drip => drip.period == 4)[0].tip()
  visit.world.hold(0, Cell.near(tip.x, tip.y + 1 + visit.world.water.pans[0].kind.depth))
  _ = hurry_until_day_12_ends(edit visit, 10.0)
  expect visit.world.water.ice.layers.count(
    layer => layer.puddle.note.pan == 0 and layer.puddle.note.tick > morning_of(8)
  ) >= 15
}

test "at any pace and frame rate, a year has the same notes and ice, and each drop is drawn first" {
  set_time_limit(120s)
  var rng = random.new(each(1, 2, 3))
  seed = rng.below(1_000_000)
  var visit = visit_on(1, seed: seed), twin = copy visit.world
  while visit.world.season is not :summer(_) {
    strikes = watch_frame(edit visit, F64(rng.between(4, 100)) / 1000, Pace.all[rng.below(4)])
    expect strikes == catch_up(edit twin, visit)
    expect visit.world.water.ice.layers.last() == twin.water.ice.layers.last()
  }
}

fn ticks_in(edit visit: Visit, frames: Int, frames_a_second: F64, pace: Pace) -> Int {
  began = visit.world.tick
  for _ in 0..frames { _ = visit.advance(1 / frames_a_second, pace) }
  visit.world.tick - began
}

test "no pace slows at 60 frames a second, nor the ordinary one at 10, and lost time stays lost" {
  var visit = visit_on(1)
  _ = ticks_in(edit visit, 10, 10.0, :weeks)
  expect Pace.all.map(pace => ticks_in(edit visit, 60, 60.0, pace)) == [0, 60, 240, 900]
  expect ticks_in(edit visit, 10, 10.0, :ordinary) == 60
}

test "village 1's winter has 8,601 notes, and its spring plays 8,601 back" {
  set_time_limit(120s)
  var world = World(1), winter = 0, spring = 0
  while world.season is not :spring(_, _) { winter += world.step().size }
  while world.season is not :winter(_) { spring += world.step().size }
  expect (winter, spring) == (8601, 8601)
}

test "however the window changes, village 1's winter has the same 8,601 notes and the same ice" {
  set_time_limit(120s)
  var visit = visit_on(1), twin = World(1), rng = random.new(1)
  var notes = catch_up(edit twin, visit).size
  while visit.world.season is not :spring(_, _) {
    (width, height) = (F64(rng.between(360, 1000)), F64(rng.between(360, 800)))
    among = [0.0, height - 60.0].map(y => Rect { x: 0.0, y, width, height: 60.0 })
    visit.viewport.resize(width, height, among: among)
    strikes = visit.advance(0.1, :weeks)
    expect strikes == catch_up(edit twin, visit)
    notes += strikes.size
  }

  expect notes == 8601 and visit.world.water.ice == twin.water.ice
}

test "after P has passed over every pan, the villagers leave alone just the two that were chosen" {
  set_time_limit(120s)
  var visit = visit_on(8)
  home = visit.world.water.pans[0].at
  drag(edit visit, home, Cell.near(home.x + 60, home.y - 20))
  for _ in 0..visit.world.water.pans.size + 3 { visit.handle(:next_pan) }

  escaped = visit.world.held else panic("P leaves a pan in the hand")
  visit.handle(:release)
  left = copy visit.world.water.pans
  expect escaped != 0 and left[0].at != home and visit.world.placed == Set.of([0, escaped])

  var moved = Set<Size>()
  while visit.world.season is not :summer(_) {
    _ = visit.advance(0.1, :weeks)
    for pan in visit.world.water.pans {
      if pan.at != left[pan.id].at { moved.add(pan.id) }
    }
  }

  expect moved.size > 20 and not moved.has(0) and not moved.has(escaped)
}

test "a pan that's let go over the dresser is back where it stood, where P and the pointer pass it by" {
  var visit = with_dresser(visit_on(8)), picked = Set<Size?>()
  pot = copy visit.world.water.pans[0]
  drag(edit visit, pot.mouth(), in_dresser)
  expect visit.world.water.pans[0].at == pot.at and visit.world.water.count_inside(:stockpot) == 4

  for pace in [Pace.paused, :weeks] {
    for _ in 0..5 { _ = visit.advance(0.1, pace) }
    expect visit.world.water.drops_to_pour(0) == if pace == :paused { 12 } else { 0 }
    give(edit visit, [:point(F64(pot.at.x), F64(pot.rim())), :press])
    expect visit.world.held is none
    for _ in 0..45 {
      visit.handle(:next_pan)
      picked.add(visit.world.held)
    }

    expect picked.size == 39 and not picked.has(0)
  }

  expect visit.world.water.count_inside(:stockpot) == 5
}

test "a click takes a pan out in the middle of the view, and the arrows can carry it back" {
  var visit = with_dresser(visit_on(1))
  give(edit visit, [:magnify(2.0), :motion(Motion { x: 0.0, y: 0.0, dx: 100.0, dy: 60.0 })])
  visit.handle(:take_out(:casserole))
  expect visit.choice().as_pan()?.at == Cell { x: 350, y: 225 }
  expect visit.world.water.count_inside(:casserole) == 3

  give(edit visit, List.filled(13, Input.nudge(0, 8)) + [:release])
  expect visit.world.held is none and visit.world.water.count_inside(:casserole) == 4
}

test "a finger can take hold of the pan that a tap took out, and a press elsewhere puts it down" {
  var visit = with_dresser(visit_on(1))
  give(edit visit, [:take_out(:skillet), :point(405.0, 245.0), :press, :point(605.0, 45.0)])
  expect visit.choice().as_pan()?.at == Cell { x: 600, y: 53 }

  give(edit visit, [:take_out(:skillet), :point(20.0, 20.0), :press])
  expect visit.world.held is none and visit.world.water.count_inside(:skillet) == 2
}

test "a pan that's dragged out follows the pointer, and goes back if it's let go over the dresser" {
  var visit = with_dresser(visit_on(1))
  give(edit visit, [:drag_out(:stockpot, 250.0, 460.0), :point(300.0, 100.0)])
  expect visit.choice().as_pan()?.at == Cell { x: 300, y: 107 }
  give(edit visit, [:point(250.0, 460.0), :end_drag])
  expect visit.world.held is none and visit.world.water.count_inside(:stockpot) == 4
}

test "a click or a drag on a kind that has run out leaves the skillet in the hand" {
  var visit = with_dresser(visit_on(1))
  give(edit visit, List.filled(4, Input.take_out(:milk_pan)) + [:take_out(:skillet)])
  (held, pans) = (visit.world.held, copy visit.world.water.pans)
  give(edit visit, [
    :take_out(:milk_pan), :drag_out(:milk_pan, 550.0, 460.0), :point(9.0, 9.0), :end_drag,
  ])
  expect held is not none and visit.world.held == held and visit.world.water.pans == pans
}

test "a pan over the dresser is simply put down by a pinch, by taking another, or in spring" {
  set_time_limit(120s)
  (day, input) = each((1, Input.interrupt), (1, :take_out(:skillet)), (29, :release))
  var visit = with_dresser(visit_on(day))
  mouth = visit.world.water.pans[0].mouth()
  give(edit visit, [point_to(mouth), :press, point_to(in_dresser), input])
  pot = visit.world.water.pans[0]
  expect pot.is_in_play()
    and visit.world.held != 0
    and visit.world.village.nearest_spot(pot.at) == pot.at
}

test "however keys, pointer and dresser are mixed, each kind has twelve pans" {
  set_time_limit(120s)
  var visit = with_dresser(visit_on(1)), rng = random.new(each(1, 2, 3)), poured = Set<Size>()
  for _ in 0..4000 {
    pans = copy visit.world.water.pans
    at = if rng.chance(0.5) { in_dresser } else { pans[rng.below(pans.size)].mouth() }
    (kind, x, y) = (Kind.all[rng.below(5)], F64(at.x), F64(at.y))
    inputs = [
      Input.point(x, y),
      :point(x, y),
      :press,
      :press,
      :release,
      :tap,
      :interrupt,
      :leave,
      :next_pan,
      :nudge(4, 8),
      :take_out(kind),
      :drag_out(kind, x, y),
      :end_drag,
      :put_away,
      :put_away,
    ]
    visit.handle(inputs[rng.below(inputs.size)])
    _ = visit.advance(0.1, Pace.all[rng.below(3)])

    water = visit.world.water
    out = water.pans.count(pan => pan.kind == kind and not pan.is_inside())
    expect out + water.count_inside(kind) == 12
    expect visit.choice().as_pan()?.is_in_play() != false
    for pan in water.pans.filter(pan => pan.whereabouts is :fading(_)) { poured.add(pan.id) }
  }

  expect poured.size > 10
}

// Where the icicles hang from, whose flicked drops are in the air.
fn flicked_roots(visit: Visit) -> List<Cell> {
  visit.world.drops.filter_map(drop => drop.flicked_from?.root)
}

const pots_icicle = Cell { x: 408, y: 80 }

// The pitches that the stockpot rings until the flicked drops have gone.
fn hear_the_pot(edit visit: Visit, pace: Pace = :ordinary) -> List<Text> {
  var strikes = List<Strike>()
  while not flicked_roots(visit).is_empty() { strikes.append(watch_frame(edit visit, 0.1, pace)) }
  strikes.filter(strike => strike.note.pan == 0).map(strike => strike.note.pitch.label)
}

test "a click anywhere down the pot's icicle rings F3 at any pace, and leaves the pot alone" {
  set_time_limit(120s)
  opened = visit_on(8)
  for (row, pace) in [(80.0, Pace.ordinary), (84.5, :days), (89.5, :weeks), (91.0, :ordinary)] {
    var visit = copy opened
    give(edit visit, [:point(408.5, row), :press])
    expect visit.world.held is none and visit.choice().as_pan() is none
    visit.handle(:tap)
    expect flicked_roots(visit) == [pots_icicle] and hear_the_pot(edit visit, pace: pace) == ["F3"]

    pot = visit.world.water.pans[0]
    expect (pot.at, pot.water.size) == (Cell { x: 408, y: 110 }, 13)
    expect visit.world.held is none and visit.world.placed.is_empty()
  }
}

test "four clicks ring F3, F3, F3 and D4, though the pot is tipping at the last" {
  var visit = visit_on(8), row = each(84.0, 89.0)
  for pitch in ["F3", "F3", "F3", "D4"] {
    // The tipping pot covers the end of the icicle.
    click(edit visit, 408.5, if pitch == "D4" { 84.0 } else { row })
    expect hear_the_pot(edit visit) == [pitch]
  }

  expect visit.world.placed.is_empty()
}

test "five clicks in a pause make one drop, which waits at the tip" {
  var visit = visit_on(8)
  for _ in 0..5 {
    click(edit visit, 408.5, 84.0)
    expect visit.advance(1.0, :paused).is_empty()
    waiting = visit.world.drops.filter(drop => drop.flicked_from is not none)
    expect waiting.map(drop => drop.place_at(visit.world.tick)) == [Cell { x: 408, y: 89 }]
  }

  expect hear_the_pot(edit visit) == ["F3"]
}

// Where this place on the land is in a window of this size.
fn pixel_of(visit: Visit, place: Vec2, width: F64, height: F64) -> (F64, F64) {
  camera = visit.viewport.camera()
  at = (place - camera.top_left) / camera.size
  (F64(at.x) * width, F64(at.y) * height)
}

test "at any zoom, a tap on any icicle flicks that one, unless it's behind a pan or another" {
  set_time_limit(120s)
  var visit = visit_on(20, seed: each(1, 5), window: (390.0, 780.0)), own = 0
  visit.handle(:magnify(each(1.0, 4.0)))
  (world, light) = (copy visit.world, Light(0, 0, 0.01, 0))
  hanging = all_icicles(world)
  pouring = world.water.pans.filter(pan => not world.water.unpoured(pan.id).is_empty())
  looks = world.water.pans.map(Look.of) + pouring.map(pan => Look { ..Look.of(pan), tilt: 1 })
  for icicle in hanging {
    place = icicle.root.center() + vec2(0, F32(icicle.length) / 2)
    (x, y) = pixel_of(visit, place, 390.0, 780.0)
    visit.handle(:touch(x, y))
    if looks.any(look => look.paint(place, light).a > 0) { continue }

    chosen = visit.choice().as_icicle() else panic("no icicle is chosen")
    expect chosen.root.x == icicle.root.x and Spike.of(chosen).paint(place, light, 0).a > 0
    if chosen != icicle { continue }

    // A tip that's in the ground or behind a pan takes no flick.
    tip = icicle.tip()
    if tip.y == land.height - 1 or visit.icicle_to_flick() is none {
      expect visit.icicle_to_flick() is none
      expect tip.y == land.height - 1 or looks.any(look => is_painted(look, tip.center()))
      continue
    }

    give(edit visit, [:press, :tap])
    expect visit.world.drops.last()?.tip == icicle.tip()
    own += 1
  }

  expect flicked_roots(visit).size == own and own * 100 > hanging.size * 95
  expect visit.world.water.pans == world.water.pans and visit.world.placed.is_empty()
}

test "at any zoom, a finger may miss an icicle by 16 pixels, and a mouse by 4" {
  var visit = visit_on(8)
  visit.handle(:magnify(each(1.0, 4.0)))
  leftmost = visit.world.eave_icicles.filter(icicle => icicle.root.y < 112).min_by(i => i.root.x)
  root = leftmost?.root else panic("the top street has icicles")
  (x, y) = pixel_of(visit, root.center() - vec2(0.6, 0), land.width, land.height)
  for (input, is_flicked) in [
    (Input.touch(x - 15.0, y), true),
    (Input.touch(x - 17.0, y), false),
    (Input.point(x - 3.0, y), true),
    (Input.point(x - 5.0, y), false),
  ] {
    visit.handle(input)
    expect visit.choice().as_icicle()?.root == if is_flicked { root } else { none }
  }
}

test "a finger between the pot and its icicles goes to the nearer, and one on the pot takes it" {
  opened = visit_on(8)
  for (row, takes_the_pot) in [(91.0, false), (93.5, true), (96.0, true), (105.0, true)] {
    var visit = copy opened
    give(edit visit, [:touch(408.5, row), :press])
    expect (visit.world.held == 0) == takes_the_pot
    visit.handle(:tap)
    expect visit.world.placed.has(0) == takes_the_pot
    expect flicked_roots(visit) == if takes_the_pot { [] } else { [pots_icicle] }
  }
}

test "a press on a tipped pan flicks no icicle behind its handle, and takes the pan as it did" {
  var visit = visit_on(8), tried = 0
  saucepan = copy visit.world.water.pans[top_saucepan]
  for icicle in copy visit.world.eave_icicles {
    if icicle.drips_into(saucepan, visit.world.village) {
      click(edit visit, F64(icicle.root.x) + 0.5, F64(icicle.root.y))
    }
  }

  while visit.world.water.unpoured(top_saucepan).is_empty() { _ = visit.advance(0.1, :ordinary) }
  (tipped, light) = (Look { ..Look.of(saucepan), tilt: 1 }, Light(0, 0, 0.01, 0))
  for k in 0..40 * 40 {
    place = saucepan.at.center() + vec2(F32(k % 40 - 20), F32(-k / 40))
    if tipped.paint(place, light).a < 1 { continue }
    visit.handle(:touch(F64(place.x), F64(place.y)))
    is_near = (place - saucepan.mouth().center()).length() < 17
    expect visit.choice().as_icicle() is none
      and (visit.choice().as_pan()?.id == top_saucepan) == is_near
    if place.y < 91 { tried += 1 }
  }

  expect tried > 0
}

test "a press on an icicle that ends as a drag or a pinch flicks nothing, and moves the view" {
  var visit = visit_on(8)
  visit.handle(:magnify(2.0))
  (x, y) = pixel_of(visit, vec2(407.5, 297), land.width, land.height)
  before = visit.viewport.middle()
  give(edit visit, [:touch(x, y), :press, :motion(Motion { x, y, dx: 40.0, pointer_count: 1 })])
  expect visit.pressed?.root == Cell { x: 407, y: 292 }
  give(edit visit, [each(Input.release, :interrupt), :tap])
  expect (visit.viewport.middle() - before + vec2(20, 0)).length() < 0.01
  expect flicked_roots(visit).is_empty() and visit.world.placed.is_empty()
}

test "the icicle that's flicked is the one that was pressed, though the view has drifted" {
  var visit = visit_on(8)
  visit.viewport.resize(400.0, land.height)
  give(edit visit, [:point(208.5, 84.0), :press])
  _ = visit.advance(0.1, :ordinary)
  expect visit.choice().as_icicle()?.root != pots_icicle
  visit.handle(:tap)
  expect flicked_roots(visit) == [pots_icicle]
}

test "with a pan in the hand, a click on an icicle puts it down, and takes any that's near" {
  var visit = visit_on(8)
  (x, y, takes_the_pot) = each((408.5, 84.0, true), (326.5, 80.0, false))
  visit.handle(:take_out(:skillet))
  skillet = visit.world.water.pans.size - 1
  click(edit visit, x, y)
  expect visit.world.placed.has(skillet) and visit.world.placed.has(0) == takes_the_pot
  expect visit.world.held is none and flicked_roots(visit).is_empty()
}

test "a pan that the keys pick up during a press is put down by the click, which flicks nothing" {
  var visit = visit_on(8)
  give(edit visit, [:point(408.5, 84.0), :press, :next_pan, :tap])
  expect visit.world.held is none and visit.world.placed.size == 1
  expect flicked_roots(visit).is_empty()
}

test "as an icicle melts, less of it can be pressed, and in summer a press there takes the pan" {
  set_time_limit(120s)
  var visit = visit_on(29)
  visit.handle(:point(326.5, 88.0))
  expect visit.choice().as_icicle()?.root == Cell { x: 326, y: 76 }
  while thaw.progress(visit.world) < 0.6 { _ = visit.advance(0.1, :weeks) }
  expect visit.choice().as_icicle() is none

  while visit.world.season is not :summer(_) { _ = visit.advance(0.1, :weeks) }
  for icicle in copy visit.world.eave_icicles {
    (x, y) = (F64(icicle.root.x), F64(icicle.root.y))
    visit.handle(:touch(x, y))
    expect visit.choice().as_icicle() is none
    expect visit.choice().as_pan() == visit.pan_for(visit.viewport.place_at(x, y))
  }
}

test "a visit that points, presses and drags among the icicles has the same notes and ice" {
  set_time_limit(120s)
  var visit = visit_on(8), twin = copy visit.world, rng = random.new(1)
  while visit.world.season is not :spring(_, _) {
    root = twin.eave_icicles[rng.below(twin.eave_icicles.size)].root
    visit.handle(:touch(F64(root.x), F64(root.y)))
    if visit.choice().as_pan() is none { give(edit visit, [:press, :release]) }

    strikes = visit.advance(0.1, :weeks)
    expect strikes == catch_up(edit twin, visit)
  }

  expect visit.world.water.ice == twin.water.ice
}

// A phone that has been dragged until the top street's stockpot is in the middle.
fn on_a_phone() -> Visit {
  var visit = visit_on(8, window: (390.0, 780.0))
  (x, _) = pixel_of(visit, pots_icicle.center(), 390.0, 780.0)
  visit.handle(:motion(Motion { x: 0.0, y: 0.0, dx: 195.0 - x }))
  expect (visit.viewport.middle().x - 408.5).abs() < 0.01
  visit
}

// Lets this many tenths of a second pass, and returns whether the view moved.
fn drifts_in(edit visit: Visit, tenths: Int, pace: Pace) -> Bool {
  before = visit.viewport.middle()
  for _ in 0..tenths { _ = visit.advance(0.1, pace) }
  visit.viewport.middle() != before
}

fn tap_the_pots_icicle(edit visit: Visit) {
  (x, y) = pixel_of(visit, vec2(408.5, 84), 390.0, 780.0)
  give(edit visit, [:touch(x, y), :press, :tap, :leave])
}

test "a phone's view stays on the pot through 40 seconds of flicks, and drifts 15 after the last" {
  var visit = on_a_phone()
  for _ in 0..40 {
    expect not drifts_in(edit visit, 10, :ordinary)
    tap_the_pots_icicle(edit visit)
  }

  expect flicked_roots(visit).has(pots_icicle)
  expect not drifts_in(edit visit, 149, :ordinary) and drifts_in(edit visit, 2, :ordinary)
}

test "a phone's view stays where it is through a pause of 40 seconds, and then drifts again" {
  var visit = on_a_phone()
  expect not drifts_in(edit visit, 400, :paused) and drifts_in(edit visit, 1, :ordinary)
}

test "a phone's view stays put while P holds a pan, and drifts 15 seconds after Escape" {
  var visit = visit_on(8, window: (390.0, 780.0))
  give(edit visit, [:motion(Motion { x: 0.0, y: 0.0, dx: -200.0 }), :next_pan])
  expect not drifts_in(edit visit, 400, :ordinary)
  visit.handle(:release)
  expect not drifts_in(edit visit, 149, :ordinary) and drifts_in(edit visit, 2, :ordinary)
}

test "a flick that makes no drop doesn't keep the view still" {
  var visit = on_a_phone()
  for _ in 0..2 {
    tap_the_pots_icicle(edit visit)
    expect flicked_roots(visit) == [pots_icicle] and not drifts_in(edit visit, 100, :paused)
  }

  expect drifts_in(edit visit, 1, :ordinary)
}

// Whether the pan itself is painted here, and not just its glow, at this moment of its wobble.
fn is_painted(look: Look, place: Vec2, seconds: F32 = 0) -> Bool {
  look.paint(place, Light(0, seconds, 0.01, 0)).a > 0.999
}

// The middle of each cell in which a pan is painted, from the top down.
fn painted_places(look: Look) -> List<Vec2> {
  List
    .filled_by(41 * 30, k => look.foot + vec2(F32(k % 41 - 20), F32(k / 41) - 29.5))
    .filter(place => is_painted(look, place))
}

test "from when the pot begins to tip until it's upright, a press anywhere on it takes it" {
  set_time_limit(120s)
  var visit = visit_on(8), moments = 0
  for clicks in 1..=3 {
    click(edit visit, 408.0, 84.0)
    if clicks < 3 {
      for _ in 0..66 { _ = visit.advance(1 / 60.0, :ordinary) }
    }
  }

  while visit.drawn_pans.looks[0].tilt == 0 { _ = visit.advance(1 / 60.0, :ordinary) }
  while visit.drawn_pans.looks[0].tilt > 0.001 {
    var paused = copy visit
    places = painted_places(visit.drawn_pans.looks[0])
    for place in reverse places {
      paused.handle(:point(F64(place.x), F64(place.y)))
      expect paused.choice().as_pan()?.id == 0
    }

    paused.handle(:press)
    expect paused.world.held == 0 and places.size > 250
    paused.handle(:tap)
    expect paused.world.drops == visit.world.drops
    _ = visit.advance(1 / 60.0, :ordinary)
    moments += 1
  }

  click(edit visit, 408.0, 84.0)
  expect moments > 100 and flicked_roots(visit) == [pots_icicle]
}

test "while the pot rights itself in a pause, a click on it at 410, 91 takes it and makes no drop" {
  var visit = visit_on(8)
  for frames in [11, 11, 19] {
    click(edit visit, 408.0, 84.0)
    for _ in 0..frames { _ = visit.advance(0.1, :ordinary) }
  }

  _ = visit.advance(1.0, :paused)
  expect is_painted(visit.drawn_pans.looks[0], vec2(410, 91))
  click(edit visit, 410.0, 91.0)
  expect flicked_roots(visit).is_empty() and visit.world.placed.has(0)
}

fn is_painted_near(look: Look, place: Vec2) -> Bool {
  [vec2(0, 0), vec2(1, 0), vec2(-1, 0), vec2(0, 1), vec2(0, -1)].any(
    offset => is_painted(look, place + offset)
  )
}

type Pose = leaning | wobbling | sliding | held | fading

test "however the pans lean, wobble and slide, a press takes the one that's painted on top" {
  set_time_limit(120s)
  var rng = random.new(each(1, 2, 3)), poses = Set<Pose>(), tried = 0
  seed = rng.below(1_000_000)
  var visit = visit_on(rng.between(8, 20), seed: seed)
  for _ in 0..600 {
    // Some pans are stood as close as they can be, and the keys carry others or put them away.
    mouths = visit.world.water.pans.map(pan => pan.mouth())
    if rng.chance(0.05) {
      drag(edit visit, mouths[rng.below(mouths.size)], mouths[rng.below(mouths.size)])
    }

    if rng.chance(0.05) { give(edit visit, [:next_pan, :nudge(4, -16)]) }
    if rng.chance(0.02) { visit.handle(:put_away) }
    _ = visit.advance(F64(rng.between(4, 100)) / 1000, Pace.all[rng.below(4)])

    (pans, seconds) = (copy visit.world.water.pans, F32(rng.float()))
    solid =
      visit.drawn_pans.looks.map(look => Look { ..look, opacity: look.opacity.ceil(), level: 0 })
    for pan in pans {
      look = solid[pan.id]
      place = look.foot + vec2(F32(rng.float() * 40.0 - 20.0), F32(rng.float() * -26.0))
      if not is_painted(look, place, seconds: seconds) { continue }
      if solid[pan.id + 1..].any(above => is_painted_near(above, place)) { continue }

      visit.handle(:touch(F64(place.x), F64(place.y)))
      expect visit.choice().as_icicle() is none
      if not pan.is_in_play() {
        poses.add(:fading)
        continue
      }

      if 0.1 < look.tilt < 0.9 { poses.add(:leaning) }
      if not is_painted(look, place) { poses.add(:wobbling) }
      if (look.foot - Look.of(pan).foot).length() > 2 { poses.add(:sliding) }
      if visit.world.held == pan.id { poses.add(:held) }
      if visit.world.held is none { expect visit.choice().as_pan()?.id == pan.id }
      tried += 1
      if visit.world.held != pan.id and rng.chance(0.99) { continue }

      visit.handle(:press)
      expect visit.world.held == pan.id
      expect (Look.of(visit.world.water.pans[pan.id]).foot - look.foot).length() < 0.75
      visit.handle(:tap)
      break
    }
  }

  expect poses == Set.of(Pose.all) and tried > 2000 and flicked_roots(visit).is_empty()
}

// Some of this drop's edge is behind no pan.
fn can_be_seen(bead: Bead, looks: [Look]) -> Bool {
  near = looks.filter(look => (look.foot - bead.at).length() < 30)
  List
    .filled_by(16, k => bead.at + shading.direction(F32(k) * 0.3927) * bead.radius)
    .any(edge => not near.any(look => is_painted(look, edge)))
}

test "however the pans tip and fade, a flick makes a drop just if it's offered, and that is seen" {
  set_time_limit(120s)
  var visit = visit_on(24, seed: each(1, 5)), rng = random.new(1), unseen = List<Icicle>()
  var made = 0, refused = 0
  for _ in 0..1100 {
    pan = copy visit.world.water.pans[rng.below(visit.world.water.pans.size)]
    if rng.chance(0.01) and pan.is_in_play() {
      visit.world.hold(pan.id, pan.at)
      visit.handle(:put_away)
    }

    _ = visit.advance(1 / 60.0, :ordinary)
    looks =
      visit.drawn_pans.looks.map(look => Look { ..look, opacity: look.opacity.ceil(), level: 0 })
    unseen.retain(icicle => {
      drop = visit.world.drops.last_where(drop => drop.flicked_from == icicle)
      not can_be_seen(Bead.of(drop else panic("a drop went unseen"), visit.world.tick), looks)
    })

    leaning = rng.choice(looks.filter(look => look.tilt > 0.1)) else continue
    near = all_icicles(visit.world)
      .filter(icicle => (leaning.foot - icicle.tip().center()).length() < 21)
    root = rng.choice(near)?.root else continue
    visit.handle(:point(F64(root.x) + 0.5, F64(root.y) + 0.5))
    icicle = visit.choice().as_icicle() else continue
    if visit.world.why_no_drop(icicle) == :clinging { continue }

    (is_offered, drops) = (visit.icicle_to_flick() == icicle, visit.world.drops.size)
    give(edit visit, [:press, :tap])
    expect visit.world.drops.size == drops + Int(is_offered)
    if is_offered {
      unseen.push(icicle)
      made += 1
    } else {
      expect visit.refusal() == :no_drop(icicle, :in_pan)
      expect visit.world.why_no_drop(icicle) == :in_pan
        or looks.any(look => is_painted_near(look, icicle.tip().center()))
      refused += 1
    }
  }

  expect made > 100 and refused > 20
}

// The notes of the next two seconds from the two icicles that share a tip, over a stockpot.
fn hear_the_shared_tip(edit visit: Visit) -> List<(Pitch, Int)> {
  var strikes = List<Strike>()
  for _ in 0..20 { strikes.append(watch_frame(edit visit, 0.1, :ordinary)) }
  strikes
    .filter(strike => strike.at.x == 554 and 250 < strike.at.y < 266)
    .map(strike => (strike.note.pitch, strike.note.tick))
}

test "two icicles that share a tip are flicked in a pause, and ring D4 and then C4 a beat later" {
  var visit = visit_on(8)
  for row in [240.0, 246.0] { click(edit visit, 554.5, row) }
  expect flicked_roots(visit) == [Cell { x: 554, y: 238 }, Cell { x: 554, y: 245 }]

  notes = hear_the_shared_tip(edit visit)
  expect notes == [(:d4, notes[0].1), (:c4, notes[0].1 + sun.ticks_per_beat)]
  expect visit.world.water.pans.any(
    pan => pan.at == Cell { x: 554, y: 266 } and pan.water.size == 4
  )
}

test "a flick rings a beat after the sun's drop from the other icicle at its tip, which is on time" {
  var visit = visit_on(8)
  for _ in 0..39 { _ = visit.advance(0.25, :ordinary) }
  var untouched = copy visit
  click(edit visit, 554.5, 246.0)

  (notes, suns) = (hear_the_shared_tip(edit visit), hear_the_shared_tip(edit untouched))
  expect notes[..2] == [(:c4, suns[0].1), (:c4, suns[0].1 + sun.ticks_per_beat)]
  expect suns[0].0 == :c4 and notes.size == suns.size + 1
}

// Two of the sun's drops leave one tip together in village 6.
test "all winter, each note has a drop of its own that's been seen, behind no pan or other drop" {
  set_time_limit(120s)
  var visit = visit_on(1, seed: each(1, 6)), seen = Set<(Drop, Int)>(), notes = 0
  while visit.world.season is :winter(_) {
    (drops, beads) = (copy visit.world.drops, drips.beads_of(visit.world))
    for k, bead in beads {
      id = (drops[k], drops[..k].count(other => other == drops[k]))
      if seen.has(id) or bead.radius < 1 { continue }
      if beads[..k].any(other => (other.at - bead.at).length() < 1) { continue }
      if bead.is_in_front or can_be_seen(bead, visit.drawn_pans.looks) { seen.add(id) }
    }

    strikes = visit.advance(1 / 60.0, :ordinary)
    for strike in strikes {
      own = seen.count(id => drops.has(id.0) and id.0.place_at(strike.note.tick) == strike.at)
      expect own >= strikes.count(other => other.at == strike.at)
      notes += 1
    }

    seen.retain(id => drops.has(id.0))
  }

  expect notes > 8000
}
