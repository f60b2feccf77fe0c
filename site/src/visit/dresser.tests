import random
import ../helpers/visits { drag, give, in_dresser, point_to, visit_on, with_dresser }
import ../helpers/worlds { top_pot }

test "a click takes a pan out in the middle of the view, and the arrows can carry it back" {
  var visit = with_dresser(visit_on(1))
  give(edit visit, [:magnify(2.0), :motion(Motion { x: 0.0, y: 0.0, dx: 100.0, dy: 60.0 })])
  visit.handle(:take_out(:casserole))
  expect visit.choice().as_pan()?.at == Cell { x: 350, y: 225 }
  expect visit.world.water.count_inside(:casserole) == 3

  give(edit visit, List.filled(13, Input.nudge(0, 8)) + [:release])
  expect visit.world.held is none and visit.world.water.count_inside(:casserole) == 4
}

test "a finger can take hold of the pan that a tap took out, and a press elsewhere puts it down" {
  var visit = with_dresser(visit_on(1))
  give(edit visit, [:take_out(:skillet), :point(405.0, 245.0), :press, :point(605.0, 45.0)])
  expect visit.choice().as_pan()?.at == Cell { x: 600, y: 53 }

  give(edit visit, [:take_out(:skillet), :point(20.0, 20.0), :press])
  expect visit.world.held is none and visit.world.water.count_inside(:skillet) == 2
}

test "a pan that's dragged out follows the pointer, and goes back if it's let go over the dresser" {
  var visit = with_dresser(visit_on(1))
  give(edit visit, [:drag_out(:stockpot, 250.0, 460.0), :point(300.0, 100.0)])
  expect visit.choice().as_pan()?.at == Cell { x: 300, y: 107 }
  give(edit visit, [:point(250.0, 460.0), :end_drag])
  expect visit.world.held is none and visit.world.water.count_inside(:stockpot) == 4
}

test "a click or a drag on a kind that has run out leaves the skillet in the hand" {
  var visit = with_dresser(visit_on(1))
  give(edit visit, List.filled(4, Input.take_out(:milk_pan)) + [:take_out(:skillet)])
  (held, pans) = (visit.world.held, copy visit.world.water.pans)
  give(edit visit, [
    :take_out(:milk_pan), :drag_out(:milk_pan, 550.0, 460.0), :point(9.0, 9.0), :end_drag,
  ])
  expect held is not none and visit.world.held == held and visit.world.water.pans == pans
}

test "a pan that's let go over the dresser is back where it stood, where P and the pointer pass it by" {
  var visit = with_dresser(visit_on(8)), picked = Set<Size?>()
  pot = copy visit.world.water.pans[top_pot]
  drag(edit visit, pot.mouth(), in_dresser)
  expect visit.world.water.pans[top_pot].at == pot.at
    and visit.world.water.count_inside(:stockpot) == 4

  for pace in [Pace.paused, :weeks] {
    for _ in 0..5 { _ = visit.advance(0.1, pace) }
    expect visit.world.water.drops_to_pour(top_pot) == if pace == :paused { 12 } else { 0 }
    give(edit visit, [:point(F64(pot.at.x), F64(pot.rim())), :press])
    expect visit.world.held is none
    for _ in 0..45 {
      visit.handle(:next_pan)
      picked.add(visit.world.held)
    }

    expect picked.size == 39 and not picked.has(top_pot)
  }

  expect visit.world.water.count_inside(:stockpot) == 5
}

test "a pan over the dresser is simply put down by a pinch, by taking another, or in spring" {
  set_time_limit(120s)
  (day, input) = each((1, Input.interrupt), (1, :take_out(:skillet)), (29, :release))
  var visit = with_dresser(visit_on(day))
  mouth = visit.world.water.pans[top_pot].mouth()
  give(edit visit, [point_to(mouth), :press, point_to(in_dresser), input])
  pot = visit.world.water.pans[top_pot]
  expect pot.is_in_play()
    and visit.world.held != top_pot
    and visit.world.village.nearest_spot(pot.at) == pot.at
}

test "however keys, pointer and dresser are mixed, each kind has twelve pans" {
  set_time_limit(120s)
  var visit = with_dresser(visit_on(1)), rng = random.new(each(1, 2, 3)), poured = Set<Size>()
  for _ in 0..4000 {
    pans = copy visit.world.water.pans
    at = if rng.chance(0.5) { in_dresser } else { pans[rng.below(pans.size)].mouth() }
    (kind, x, y) = (Kind.all[rng.below(5)], F64(at.x), F64(at.y))
    inputs = [
      Input.point(x, y),
      :point(x, y),
      :press,
      :press,
      :release,
      :tap,
      :interrupt,
      :leave,
      :next_pan,
      :nudge(4, 8),
      :take_out(kind),
      :drag_out(kind, x, y),
      :end_drag,
      :put_away,
      :put_away,
    ]
    visit.handle(inputs[rng.below(inputs.size)])
    _ = visit.advance(0.1, Pace.all[rng.below(3)])

    water = visit.world.water
    out = water.pans.count(pan => pan.kind == kind and not pan.is_inside())
    expect out + water.count_inside(kind) == 12
    expect visit.choice().as_pan()?.is_in_play() != false
    for pan in water.pans.filter(pan => pan.whereabouts is :fading(_)) { poured.add(pan.id) }
  }

  expect poured.size > 10
}
