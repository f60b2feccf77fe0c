// What the page sounds: which notes, how loud, and how many at each pace.
import test_tabs { BoundingBox, css, wait }
import ./helpers/tabs { Ear, click_at, open_village, panels_in, paused, skip_ahead, twin_after }
import ./helpers/worlds { church_pot, strikes_in, world_on }
import ./rules/land { Cell }
import ./rules/pans { Kind }
import ./rules/scale { Pitch }
import ./rules/sun
import ./rules/world { World }
import ./visit { morning_of }

with test_tabs

fn hertz_of(strikes: [Strike]) -> List<F64> { strikes.map(strike => strike.note.pitch.hertz()) }

fn is_in(box: BoundingBox, x: F64, y: F64) -> Bool {
  box.x <= x <= box.x + box.width and box.y <= y <= box.y + box.height
}

test "with the sound on, the notes that are heard are the drops that strike in view, and behind no panel"
    with Speaker = Ear {} {
  set_time_limit(10m)
  var twin = twin_after(1s), struck = List<F64>(), hidden = 0
  tab = open_village()
  wait(1s)
  tab.click("Zoom in")
  tab.press("shift+down")
  tab.click("Sound")
  wait(4s)

  panels = panels_in(tab)
  for _ in 0..240 {
    for strike in twin.step() {
      if not (200 <= strike.at.x < 600 and 185 <= strike.at.y < 435) { continue }
      (x, y) = (F64(strike.at.x - 200) * 2.0 + 1.0, F64(strike.at.y - 185) * 2.0 + 1.0)
      if panels.any(panel => is_in(panel, x, y)) {
        hidden += 1
      } else {
        struck.push(strike.note.pitch.hertz())
      }
    }
  }

  expect hidden > 0
  expect struck.size > 3 and Speaker.ring.calls.map(call => call.args.hertz) == struck
}

test "a pan behind the dresser isn't heard until the view moves off it" with Speaker = Ear {} {
  set_time_limit(10m)
  var twin = twin_after(0s), struck = List<F64>(), hidden = Set<Size>(), heard = Set<Size>()
  tab = open_village()
  tab.press("0")
  tab.click("Zoom in")
  tab.click("Sound")

  // This drag brings the fourth street's left end down behind the dresser.
  tab.point_at(css("canvas"), 100.0, 200.0)
  tab.pointer_down()
  tab.point_at(css("canvas"), 500.0, 260.0)
  tab.pointer_up()
  wait(100ms)
  tab.press("1")

  dresser = tab.bounding_box(css(".dresser"))
  panels = panels_in(tab)
  for top in [95, 155] {
    wait(2s)
    for _ in 0..120 {
      for strike in twin.step() {
        (x, y) = (F64(strike.at.x) * 2.0 + 1.0, F64(strike.at.y - top) * 2.0 + 1.0)
        if is_in(dresser, x, y) { hidden.add(strike.note.pan) }
        if x > 800.0 or not 0.0 < y < 500.0 or panels.any(panel => is_in(panel, x, y)) { continue }
        struck.push(strike.note.pitch.hertz())
        heard.add(strike.note.pan)
      }
    }

    expect Speaker.ring.calls.map(call => call.args.hertz) == struck
    tab.press("shift+down")
  }

  expect hidden.any(pan => heard.has(pan))
}

test "the days go on behind the help, and just the notes that nothing hides are heard"
    with Speaker = Ear {} {
  set_time_limit(10m)
  var twin = twin_after(0s)
  tab = open_village()
  for key in ["s", "?"] { tab.press(key) }
  wait(20s)

  panels = panels_in(tab) + [tab.bounding_box(css("dialog"))]
  struck = strikes_in(edit twin, 20 * 60)
  seen = struck.filter(
    strike => not panels.any(panel => is_in(panel, F64(strike.at.x) + 0.5, F64(strike.at.y) + 0.5))
  )
  expect struck.size == 260 and 0 < seen.size < 260
  expect Speaker.ring.calls.map(call => call.args.hertz) == hertz_of(seen)
}

test "a note that's alone is at full loudness, and comes from the side where it's struck"
    with Speaker = Ear {} {
  set_time_limit(10m)
  tab = open_village()
  skip_ahead(tab, 22s)
  tab.click("Sound")
  for (x, y) in [(408.0, 84.0), (554.0, 240.0)] {
    click_at(tab, x, y)
    wait(1100ms)
  }

  heard = Speaker.ring.calls.map(
    call => (call.args.hertz, call.args.loudness, call.args.side.to_fixed(2))
  )
  expect heard == [(Pitch.d4.hertz(), 1.0, "0.02"), (Pitch.g3.hertz(), 1.0, "0.39")]
}

test "at 960 by 600, every note of village 2's eighth day is heard, the church's among them"
    with Speaker = Ear {} {
  set_time_limit(40m)
  var world = world_on(8, seed: 2), struck = List<F64>(), on_top_street = 0
  tab = paused(open_village(address: "/?seed=2", window: (960, 600)))
  tab.click("Sound")
  tab.press("1")
  wait(22s)
  for _ in 0..22 * 60 {
    for strike in world.step() {
      struck.push(strike.note.pitch.hertz())
      if strike.note.pan == church_pot(world).id { on_top_street += 1 }
    }
  }

  expect sun.time_of_day(world.tick) > sun.dusk and on_top_street > 0
  expect Speaker.ring.calls.map(call => call.args.hertz) == struck
}

test "all 14 notes of village 27's largest chord are sounded, and softly" with Speaker = Ear {} {
  set_time_limit(10m)
  var twin = World.after(27, morning_of(20) + 8 * 60 + 24)
  tab = open_village(address: "/?seed=27&day=20")
  wait(8400ms)
  tab.click("Sound")
  wait(100ms)

  chord = strikes_in(edit twin, 6)
  expect chord.size == 14 and Speaker.ring.calls.map(call => call.args.hertz) == hertz_of(chord)
  expect Speaker.ring.calls.all(call => call.args.loudness == 1.0 / 14.0.sqrt())
}

// The foot of the dotted line that's nearest the middle column, of those that have room for a pan.
fn middle_line(world: World) -> Cell {
  feet = world.promising_drips().map(drip => world.landing_of(drip))
  free = feet.filter(foot => world.water.pans.all(pan => pan.at.steps_to(foot) >= 17))
  free.min_by(foot => (foot.x - 400).abs()) else panic("no dotted line is free")
}

test "with 20 spares under the middle drips, a day is all heard, and a hurry only 40 notes a second"
    with Speaker = Ear {} {
  set_time_limit(20m)
  var twin = world_on(8, seed: 5)
  tab = open_village(address: "/?seed=5")
  tab.press("0")
  for k in 0..20 {
    (kind, foot) = (Kind.all[k % 5], middle_line(twin))
    tab.hover("{kind.label}, {4 - k / 5} inside")
    tab.pointer_down()
    tab.point_at(css("canvas"), F64(foot.x) + 0.5, F64(foot.y) + 0.5 - F64(kind.depth) / 2.0)
    tab.pointer_up()
    wait(100ms)
    twin.take_out(kind, foot)
    twin.put_down()
  }

  tab.click("Sound")
  tab.press("1")
  wait(32400ms)
  day = strikes_in(edit twin, sun.ticks_per_day)
  expect Speaker.ring.calls.size == day.size
  expect Speaker.ring.calls.map(call => call.args.hertz) == hertz_of(day)

  var totals: List<Int> = [day.size]
  tab.click("Hurry the weeks")
  for _ in 0..100 {
    wait(100ms)
    totals.push(Speaker.ring.calls.size)
  }

  // Five seconds take in a frame at each end, and each of those frames has 24 ticks.
  in_five_seconds = List.filled_by(50, k => totals[k + 51] - totals[k])
  expect strikes_in(edit twin, 51 * 24).size > 400 and in_five_seconds[0] > 150
  expect in_five_seconds.all(notes => notes <= 212)
}

test "the page is silent until it's asked, and a hurried spring sounds only 40 notes a second"
    with Speaker = Ear {} {
  set_time_limit(10m)
  tab = open_village(address: "/?day=30")
  tab.click("Hurry the weeks")
  wait(300ms)
  expect Speaker.ring.calls.is_empty()

  // The first frame has a full chord, and each of the next twenty has a tenth of a second's notes.
  tab.click("Sound")
  wait(2100ms)
  expect Speaker.ring.calls.size == 12 + 80

  tab.click("Sound")
  wait(300ms)
  expect Speaker.ring.calls.size == 12 + 80
}
