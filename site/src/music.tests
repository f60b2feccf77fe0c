// Which notes the page sounds at each pace. app.tests has those that are out of view.
import test_tabs { css, wait }
import ./helpers/tabs { Ear, open_village }
import ./helpers/worlds { strikes_in, world_on }
import ./rules/land { Cell }
import ./rules/pans { Kind }
import ./rules/sun
import ./rules/world { World }
import ./visit { morning_of, usual_day }

with test_tabs

fn hertz_of(strikes: [Strike]) -> List<F64> { strikes.map(strike => strike.note.pitch.hertz()) }

test "all 14 notes of village 27's largest chord are sounded, and softly" with Speaker = Ear {} {
  set_time_limit(10m)
  var twin = World.after(27, morning_of(20) + 8 * 60 + 24)
  tab = open_village(address: "/?seed=27&day=20")
  wait(8400ms)
  tab.click("Sound")
  wait(100ms)

  chord = strikes_in(edit twin, 6)
  expect chord.size == 14 and Speaker.ring.calls.map(call => call.args.hertz) == hertz_of(chord)
  expect Speaker.ring.calls.all(call => call.args.loudness == 1.0 / 14.0.sqrt())
}

// The foot of the dotted line that's nearest the middle column, of those that have room for a pan.
fn middle_line(world: World) -> Cell {
  feet = world.promising_drips().map(drip => world.landing_of(drip))
  free = feet.filter(foot => world.water.pans.all(pan => pan.at.steps_to(foot) >= 17))
  free.min_by(foot => (foot.x - 400).abs()) else panic("no dotted line is free")
}

test "with 20 spares under the middle drips, a day is all heard, and a hurry only 40 notes a second"
    with Speaker = Ear {} {
  set_time_limit(20m)
  var twin = world_on(8, seed: 5)
  tab = open_village(address: "/?seed=5")
  tab.press("0")
  for k in 0..20 {
    (kind, foot) = (Kind.all[k % 5], middle_line(twin))
    tab.hover("{kind.label}, {4 - k / 5} inside")
    tab.pointer_down()
    tab.point_at(css("canvas"), F64(foot.x) + 0.5, F64(foot.y) + 0.5 - F64(kind.depth) / 2.0)
    tab.pointer_up()
    wait(100ms)
    twin.take_out(kind, foot)
    twin.put_down()
  }

  tab.click("Sound")
  tab.press("1")
  wait(32400ms)
  day = strikes_in(edit twin, sun.ticks_per_day)
  expect Speaker.ring.calls.size == day.size
  expect Speaker.ring.calls.map(call => call.args.hertz) == hertz_of(day)

  var totals: List<Int> = [day.size]
  tab.click("Hurry the weeks")
  for _ in 0..100 {
    wait(100ms)
    totals.push(Speaker.ring.calls.size)
  }

  // Five seconds take in a frame at each end, and each of those frames has 24 ticks.
  in_five_seconds = List.filled_by(50, k => totals[k + 51] - totals[k])
  expect strikes_in(edit twin, 51 * 24).size > 400 and in_five_seconds[0] > 150
  expect in_five_seconds.all(notes => notes <= 212)
}
