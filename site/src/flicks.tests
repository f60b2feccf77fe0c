// Flicks on the page itself, with a mouse and on a phone.
import test_tabs { css, wait }
import ./helpers/pictures { brightness, color_of, look, pitch_shown }
import ./helpers/tabs { Ear, click_at, hint_in, hover_at, open_village, paused, skip_ahead }
import ./helpers/views { Twin, expect_finger_takes }
import ./helpers/worlds { top_pot, world_on }
import ./rules/land { Cell }
import ./rules/scale { Pitch }
import ./speaker { Speaker }

with test_tabs

test "five clicks in a pause show one drop at the tip, which then falls and colours the pot" {
  set_time_limit(10m)
  tab = open_village()
  tab.press("0")
  hover_at(tab, 408.5, 84.0)
  expect hint_in(tab) == "Click or tap to flick a drop from this icicle."
  expect (tab.attribute(css("canvas"), "style") else "").contains("pointer")
  look(tab)
  tip = Cell { x: 408, y: 89 }
  bare = color_of(tab, tip)

  tab.set_gpu_drawing(false)
  for click in 1..=5 {
    click_at(tab, 408.5, 84.0)
    expect (hint_in(tab) == "No new drop: your last one was still clinging.") == (click > 1)
  }

  look(tab)
  expect brightness(color_of(tab, tip)) > brightness(bare) + 40
  tab.set_gpu_drawing(false)
  tab.press("1")
  wait(2s)
  look(tab)
  expect color_of(tab, tip).b < 240 and pitch_shown(color_of(tab, Cell { x: 408, y: 105 })) == :f3

  // It was one drop, since two more leave the pot empty.
  tab.set_gpu_drawing(false)
  for next_note in ["F3", "D4"] {
    click_at(tab, 408.5, 84.0)
    wait(1200ms)
    hover_at(tab, 408.5, 105.0)
    expect hint_in(tab) == "Stockpot: its next note is {next_note}."
  }
}

test "at night, two clicks are heard as D4 and C4, and a drag or a right click as nothing"
    with Speaker = Ear {} {
  set_time_limit(10m)
  tab = open_village()
  skip_ahead(tab, 22s)
  tab.click("Sound")

  // This drag ends where it began.
  tab.point_at(css("canvas"), 408.5, 84.0)
  tab.pointer_down()
  for x in [440.0, 408.5] { hover_at(tab, x, 84.0) }
  tab.pointer_up()
  tab.right_click(css("canvas"))
  wait(1200ms)
  expect Speaker.ring.calls.is_empty()

  for _ in 0..2 {
    click_at(tab, 408.5, 84.0)
    wait(1200ms)
  }

  expect Speaker.ring.calls.map(call => call.args.hertz) == [Pitch.d4.hertz(), Pitch.c4.hertz()]
}

test "a pot that's paused as it rights itself is offered and taken at 410, 91" {
  set_time_limit(10m)
  tab = open_village()
  for rest in [1s, 1s, 1800ms] {
    click_at(tab, 408.0, 84.0)
    wait(rest)
  }

  tab.press("0")
  hover_at(tab, 410.0, 91.0)
  expect hint_in(tab) == "Stockpot: its next note is D4."
  tab.pointer_down()
  hover_at(tab, 410.0, 30.0)
  expect hint_in(tab) == "Stockpot: its next note is D4."
}

test "on day 24, a click on the icicle in a stockpot says why there's no drop, until the pot is moved" {
  set_time_limit(10m)
  tab = open_village(address: "/?day=24")
  tab.press("0")
  click_at(tab, 352.0, 243.0)
  expect hint_in(tab) == "No new drop: that icicle's tip is inside a pan."

  hover_at(tab, 352.0, 255.0)
  tab.pointer_down()
  hover_at(tab, 452.0, 255.0)
  tab.pointer_up()
  click_at(tab, 352.0, 243.0)
  expect hint_in(tab) == "Your drop is swelling at this icicle's tip."
}

test "at 390 by 780, a drag from the pot's icicle moves the view, a press takes the pot, and a tap flicks"
    with Speaker = Ear {} {
  set_time_limit(10m)
  tab = paused(open_village(window: (390, 780), device: :touch_screen))
  tab.tap("Sound")
  var twin = Twin.of(tab)
  for dx in [300.0, -300.0, -100.0] {
    tab.finger_down(css("canvas"), 160.0 - dx / 2.0, 400.0)
    tab.finger_move(css("canvas"), 160.0 + dx / 2.0, 400.0)
    tab.finger_up()
    twin.drag(dx)
  }

  from = twin.box_of(408, 84, 409, 85)
  tab.finger_down(css("canvas"), from.x + from.width / 2.0, from.y)
  tab.finger_move(css("canvas"), from.x + from.width / 2.0 - 60.0, from.y)
  tab.finger_up()
  twin.drag(-60.0)
  expect_finger_takes(tab, twin, world_on(8).water.pans[top_pot])

  // A pinch flicks nothing either, even if neither finger moves.
  at = twin.box_of(408, 84, 409, 85)
  for finger in [1, 2] {
    tab.finger_down(css("canvas"), at.x + F64(finger), at.y, finger: finger)
  }

  for finger in [1, 2] { tab.finger_up(finger: finger) }

  // This is a near miss, below the tips of all the icicles there.
  tab.finger_down(css("canvas"), at.x + at.width / 2.0, twin.box_of(408, 91, 408, 91).y)
  tab.finger_up()
  wait(100ms)
  expect tab.is_visible("Drag a pan under a promising drip.")
  tab.tap("Play")
  wait(2s)
  expect Speaker.ring.calls.map(call => call.args.hertz) == [Pitch.f3.hertz()]
}
