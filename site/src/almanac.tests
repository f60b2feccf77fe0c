import page { Rect }
import ./rules/land
import ./visit { Input, usual_day }

// A pixel is a cell, and the dresser is below the streets.
fn visit_on(day: Int) -> Visit {
  var visit = Visit(1, day)
  visit.viewport.resize(land.width, land.height)
  visit.viewport.dresser = Rect { x: 200.0, y: 440.0, width: 400.0, height: 50.0 }
  visit
}

fn hold_over_dresser(edit visit: Visit, pan: Size) {
  mouth = visit.world.water.pans[pan].mouth()
  for input in [Input.point(F64(mouth.x), F64(mouth.y)), :press, :point(400.0, 460.0)] {
    visit.handle(input)
  }
}

test "over the dresser, the hint counts the drops that a pan will pour, even if it's begun to" {
  var visit = visit_on(usual_day)
  (pan, ending) = each(
    (0, "will pour out 12 drops"),
    (11, "will pour out 1 drop"),
    (13, "will pour out 10 drops"),
    (34, "has no drops to pour out"),
  )
  hold_over_dresser(edit visit, pan)
  expect remark_on(visit) == "Let go to put it away. It {ending}."

  visit.handle(:point(400.0, 430.0))
  expect remark_on(visit).contains(": its next note is ")
}

test "the hint says that no milk pan is left, until the visitor goes on or there is one" {
  var visit = visit_on(1)
  for _ in 0..5 { visit.handle(:take_out(:milk_pan)) }
  visit.handle(:point(10.0, 10.0))
  _ = visit.advance(5.0, :paused)
  expect remark_on(visit) == "No milk pan is left in the dresser."

  var waited = copy visit
  _ = waited.advance(2.0, :paused)
  expect remark_on(waited) == "Milk pan: its next note is F6."
  visit.handle(each(Input.release, :put_away))
  expect remark_on(visit) == "Drag a pan under a promising drip."
}

test "in spring, the hint says that the dresser is shut, however it's asked" {
  set_time_limit(120s)
  spring = visit_on(29)
  expect remark_on(spring) == "The thaw is playing the winter backward."
  var asked = copy spring, deleted = copy spring, held = copy spring
  asked.handle(:take_out(:skillet))
  for input in [Input.next_pan, :put_away] { deleted.handle(input) }
  hold_over_dresser(edit held, 0)
  for visit in [asked, deleted, held] {
    expect remark_on(visit) == "The dresser is shut until next winter."
  }
}
