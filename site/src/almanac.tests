import ./helpers/visits { click, drag, give, in_dresser, point_to, visit_on, with_dresser }
import ./helpers/worlds { casserole_with_one_drop, empty_milk_pan, pouring_skillet, top_pot }
import ./pace { Pace }
import ./rules/land { Cell }
import ./visit { Input }

fn hold_over_dresser(edit visit: Visit, pan: Size) {
  mouth = visit.world.water.pans[pan].mouth()
  give(edit visit, [point_to(mouth), :press, point_to(in_dresser)])
}

test "over the dresser, the hint counts the drops that a pan will pour, even if it's begun to" {
  var visit = with_dresser(visit_on(8))
  (pan, ending) = each(
    (top_pot, "will pour out 12 drops"),
    (casserole_with_one_drop, "will pour out 1 drop"),
    (pouring_skillet, "will pour out 10 drops"),
    (empty_milk_pan, "has no drops to pour out"),
  )
  hold_over_dresser(edit visit, pan)
  expect remark_on(visit) == "Let go to put it away. It {ending}."

  visit.handle(:point(400.0, 430.0))
  expect remark_on(visit).contains(": its next note is ")
}

test "the hint says that no milk pan is left, until the visitor goes on or there is one" {
  var visit = with_dresser(visit_on(1))
  for _ in 0..5 { visit.handle(:take_out(:milk_pan)) }
  visit.handle(:point(10.0, 10.0))
  _ = visit.advance(5.0, :paused)
  expect remark_on(visit) == "No milk pan is left in the dresser."

  var waited = copy visit
  _ = waited.advance(2.0, :paused)
  expect remark_on(waited) == "Milk pan: its next note is F6."
  visit.handle(each(Input.release, :put_away))
  expect remark_on(visit) == "Drag a pan under a promising drip."
}

test "in spring, the hint says that the dresser is shut, however it's asked" {
  set_time_limit(120s)
  spring = with_dresser(visit_on(29))
  expect remark_on(spring) == "The thaw is playing the winter backward."
  var asked = copy spring, deleted = copy spring, held = copy spring
  asked.handle(:take_out(:skillet))
  give(edit deleted, [:next_pan, :put_away])
  hold_over_dresser(edit held, top_pot)
  for visit in [asked, deleted, held] {
    expect remark_on(visit) == "The dresser is shut until next winter."
  }
}

const can_flick = "Click or tap to flick a drop from this icicle."
const still_clinging = "No new drop: your last one was still clinging."

test "the hint offers the pot's icicle, and after a second click in a pause says why there's no drop" {
  var visit = visit_on(8)
  visit.handle(:point(408.5, 100.0))
  expect remark_on(visit) == "Stockpot: its next note is F3."
  visit.handle(:point(408.5, 84.0))
  expect remark_on(visit) == can_flick

  click(edit visit, 408.5, 84.0)
  expect remark_on(visit) == "Your drop is swelling at this icicle's tip."
  for _ in 2..=5 {
    click(edit visit, 408.5, 84.0)
    _ = visit.advance(5.0, :paused)
    expect remark_on(visit) == still_clinging
  }

  // A finger leaves as it's lifted.
  visit.handle(:leave)
  expect remark_on(visit) == still_clinging
  var waited = copy visit
  _ = waited.advance(2.0, :paused)
  expect remark_on(waited) == "Drag a pan under a promising drip."
  visit.handle(:point(326.5, 80.0))
  expect remark_on(visit) == can_flick
}

test "at any pace, there's time to read why a flick made no drop" {
  var visit = visit_on(8)
  pace = each(Pace.ordinary, :weeks)
  for _ in 0..2 { click(edit visit, 408.5, 84.0) }
  for _ in 0..7 { _ = visit.advance(0.25, pace) }
  expect remark_on(visit) == still_clinging
  _ = visit.advance(0.25, pace)
  expect remark_on(visit) == can_flick
}

fn wait_until(edit visit: Visit, time_of_day: Int) {
  while sun.time_of_day(visit.world.tick) < time_of_day { _ = visit.advance(0.1, :ordinary) }
}

test "the hint says if the frost has covered an icicle since it was pressed" {
  var visit = visit_on(8)
  wait_until(edit visit, sun.frost - 12)
  var frosted = copy visit
  wait_until(edit frosted, sun.frost)
  root = visit.world.fed_icicles.filter(icicle => not frosted.world.fed_icicles.has(icicle))[0].root
  give(edit visit, [:point(F64(root.x) + 0.5, F64(root.y) + 1.0), :press])
  wait_until(edit visit, sun.frost)
  visit.handle(:tap)
  expect remark_on(visit) == "No new drop: the ice has grown over that icicle."
  expect visit.world.drops == frosted.world.drops
}

test "at the end of the last night and in spring, no icicle is offered, and the hint says why" {
  set_time_limit(120s)
  var visit = visit_on(28)
  wait_until(edit visit, sun.dusk)

  // Each flick holds back the frost for a little longer.
  while not remark_on(visit).starts_with("No new drop") {
    expect visit.world.season == :last_night
    for _ in 0..7 { _ = visit.advance(0.1, :ordinary) }
    click(edit visit, 326.5, 80.0)
  }

  expect remark_on(visit) == "No new drop: it couldn't freeze before spring."
  for _ in 0..30 { _ = visit.advance(0.1, :ordinary) }
  expect remark_on(visit) == "The thaw is playing the winter backward."
  click(edit visit, 408.5, 84.0)
  expect remark_on(visit) == "No new drop: flicks have to wait for winter."
  expect visit.world.drops.is_empty() and visit.world.placed.is_empty()
}

test "an icicle that hangs into a stockpot isn't offered, and says why, until the pot is moved" {
  set_time_limit(120s)
  var visit = visit_on(24)
  before = copy visit.world
  pot = before.water.pans.filter(pan => (pan.at.x, pan.at.y) == (352, 259))[0]
  visit.handle(:point(352.0, 243.0))
  expect remark_on(visit) == "Drag a pan under a promising drip."

  click(edit visit, 352.0, 243.0)
  expect remark_on(visit) == "No new drop: that icicle's tip is inside a pan."
  expect visit.world.drops == before.drops and visit.world.placed.is_empty()
  expect visit.world.water.pans[pot.id] == pot and pot.water.size == 10

  drag(edit visit, Cell { x: 352, y: 255 }, Cell { x: 452, y: 255 })
  click(edit visit, 352.0, 243.0)
  expect remark_on(visit) == "Your drop is swelling at this icicle's tip."
  expect visit.world.drops.size == before.drops.size + 1
}

test "an icicle that reaches the foot of the land isn't offered, and says why" {
  set_time_limit(120s)
  var visit = visit_on(20)
  visit.viewport.resize(1600.0, 1000.0)
  drops = copy visit.world.drops
  visit.handle(:point(837.0, 985.0))
  expect visit.choice().as_icicle()?.tip().y == 499
  expect remark_on(visit) == "Drag a pan under a promising drip."

  click(edit visit, 837.0, 985.0)
  expect remark_on(visit) == "No new drop: that icicle's tip is in the ground."
  expect visit.world.drops == drops
}
