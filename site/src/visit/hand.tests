import random
import ../helpers/visits { drag, give, point_to, visit_on }
import ../helpers/worlds { top_pot }

test "a pan that's let go under a promising drip lands below it, and plays there" {
  var visit = visit_on(1)
  pans = copy visit.world.water.pans
  unused = visit.world.promising_drips()
    .filter(drip => drip.root.x > 400 and pans.all(pan => pan.at.steps_to(drip.tip()) > 45))
  tip = unused[0].tip()
  drag(edit visit, pans[top_pot].at, tip)
  expect visit.world.water.pans[top_pot].at
    == Cell.near(tip.x, visit.world.village.floor_below(tip))
  var strikes = List<Strike>()
  for _ in 0..250 { strikes.append(visit.advance(0.1, :ordinary)) }
  expect strikes.count(strike => strike.note.pan == top_pot and strike.at.x == tip.x) >= 2
}

test "as the page opens, a pan that's let go on a dotted line from the ice stays on it" {
  var visit = visit_on(8)
  world = copy visit.world
  for drip in world.promising_drips().filter(drip => world.fed_icicles.has(drip)) {
    (tip, landing) = (drip.tip(), world.landing_of(drip))
    if world.water.pans.any(pan => pan.at.steps_to(landing) < 30) { continue }
    drag(edit visit, visit.world.water.pans[4].at, Cell.near(tip.x, tip.y + 10))
    expect visit.world.water.pans[4].catches(tip, landing.y)
  }
}

test "pans that are all dropped in one place stand apart, on the streets" {
  var visit = visit_on(1)
  heap = Cell.near(each(0, 400, 799), each(0, 250, 499))
  for pan in copy visit.world.water.pans { drag(edit visit, pan.at, heap) }

  pans = visit.world.water.pans
  for pan in pans {
    expect visit.world.village.nearest_spot(pan.at) == pan.at
    expect pans.count(other => other.at.steps_to(pan.at) < 17) == 1
  }
}

test "a drag that begins away from the pans moves none of them" {
  var visit = visit_on(1)
  pans = copy visit.world.water.pans
  drag(edit visit, Cell { x: 20, y: 20 }, pans[top_pot].at)
  expect visit.world.water.pans == pans
}

test "a pan that's dragged to the top of the window can still be seen" {
  var visit = visit_on(1)
  pan = visit.world.water.pans[top_pot]
  visit.handle(point_to(pan.at))
  visit.handle(:press)
  visit.handle(:point(400.0, -30.0))
  expect visit.world.water.pans[top_pot].rim() > 0
}

test "a pan that's dragged up past a drop in a pause rings only once time goes on" {
  var visit = visit_on(1)
  while visit.world.drops.all(drop => drop.falls_at != visit.world.tick - 2) {
    _ = visit.advance(1 / 60.0, :ordinary)
  }

  tip = visit.world.drops.filter(drop => drop.falls_at == visit.world.tick - 2)[0].tip
  pot = visit.world.water.pans[top_pot].mouth()
  give(edit visit, [point_to(pot), :press, :point(F64(tip.x), F64(tip.y + 30))])

  _ = visit.advance(1 / 60.0, :ordinary)
  for rows in [10, -10, -30] {
    visit.handle(:point(F64(tip.x), F64(tip.y + rows)))
    expect visit.advance(0.1, :paused).is_empty()
  }

  strikes = visit.advance(1 / 60.0, :ordinary).filter(strike => strike.at.x == tip.x)
  expect strikes.map(strike => (strike.note.pan, strike.at))
    == [(top_pot, Cell.near(tip.x, visit.world.water.pans[top_pot].rim()))]
}

test "the keys pick up the second pan from the left, and carry it along its street" {
  var visit = visit_on(1)
  pan = visit.world.water.pans.sorted_by(pan => pan.at.x)[1]
  give(edit visit, [:next_pan, :next_pan, :nudge(4, 0), :nudge(0, -8), :release])

  expect visit.world.water.pans[pan.id].at == Cell.near(pan.at.x + 4, pan.at.y)
}

test "a pan that the keys pick up during a drag doesn't jump to the pointer" {
  var visit = visit_on(1)
  [first, second, ..] = visit.world.water.pans.sorted_by(pan => pan.at.x) else panic("too few pans")
  visit.handle(point_to(first.at))
  give(edit visit, [:press, :next_pan, :point(400.0, 60.0)])
  expect visit.world.water.pans[second.id].at == second.at
}

test "however keys and pointer are mixed, the pointer moves just the pan that it pressed on" {
  var visit = visit_on(1), rng = random.new(each(1, 2, 3)), pressed: Size? = none
  for _ in 0..1000 {
    pans = copy visit.world.water.pans
    at = pans[rng.below(pans.size)].mouth()
    visit.handle(point_to(at))
    expect pans.all(pan => pressed == pan.id or visit.world.water.pans[pan.id] == pan)
    if pressed is some(id) { expect visit.world.water.pans[id].mouth().steps_to(at) < 25 }

    input = [Input.press, :release, :next_pan, :nudge(4, 8), :leave][rng.below(5)]
    visit.handle(input)
    if input is :press { pressed = visit.world.held }
    if input is :release | :next_pan { pressed = none }
  }
}

test "after P has passed over every pan, the villagers leave alone just the two that were chosen" {
  set_time_limit(120s)
  var visit = visit_on(8)
  home = visit.world.water.pans[top_pot].at
  drag(edit visit, home, Cell.near(home.x + 60, home.y - 20))
  for _ in 0..visit.world.water.pans.size + 3 { visit.handle(:next_pan) }

  escaped = visit.world.held else panic("P leaves a pan in the hand")
  visit.handle(:release)
  left = copy visit.world.water.pans
  expect escaped != top_pot
    and left[top_pot].at != home
    and visit.world.placed == Set.of([top_pot, escaped])

  var moved = Set<Size>()
  while visit.world.season is not :summer(_) {
    _ = visit.advance(0.1, :weeks)
    for pan in visit.world.water.pans {
      if pan.at != left[pan.id].at { moved.add(pan.id) }
    }
  }

  expect moved.size > 20 and not moved.has(top_pot) and not moved.has(escaped)
}
