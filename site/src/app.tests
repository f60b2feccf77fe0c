// The page as a whole: its address, its date and its help.
import test_tabs { css, wait }
import ./helpers/tabs {
  Ear, click_at, counts_in, date_in, hint_in, open_village, paused, press_all,
}
import ./helpers/worlds { world_on }
import ./rules/scale { Pitch }
import ./rules/world { World }

with test_tabs

test "a day before the first opens the first, and a seed can be negative" {
  set_time_limit(10m)
  expect date_in(paused(open_village(address: "/?day=0"))) == "Winter, day 1 of 28 · 0 notes frozen"

  tab = paused(open_village(address: "/?seed=-3"))
  expect date_in(tab) == "Winter, day 8 of 28 · 1,755 notes frozen"
  tab.click("Help")
  expect tab.texts(css("h2")) == ["Village -3"]
}

test "a day after the fortieth opens the fortieth, which is in spring" {
  set_time_limit(10m)
  date = date_in(paused(open_village(address: "/?day=99")))
  expect date == "Spring · {world_on(40).water.ice.layers.size.with_commas()} notes to melt"
  expect date == date_in(paused(open_village(address: "/?day=40")))
}

test "the date stands still in a pause, and can be hurried on to spring" {
  set_time_limit(40m)
  tab = open_village(address: "/?day=28")
  tab.click("Pause")
  wait(30s)
  frozen = world_on(28).water.ice.layers.size.with_commas()
  expect date_in(tab) == "Winter, day 28 of 28 · {frozen} notes frozen"

  tab.click("Hurry the days")
  wait(5200ms)
  expect date_in(tab) == "The last night of winter · {frozen} notes frozen"

  tab.press("3")
  wait(7500ms)
  expect date_in(tab).starts_with("Spring · ") and tab.count(css("li.lit")) > 0
  expect tab.is_visible("The thaw is playing the winter backward.")
}

test "summer has its own date and hint, keeps the dresser shut, and leads to a new winter" {
  set_time_limit(20m)
  tab = open_village(address: "/?day=40")
  tab.click("Hurry the weeks")
  wait(100ms)
  while date_in(tab).starts_with("Spring") { wait(500ms) }
  expect date_in(tab) == "Summer · every note has been played back"
  expect hint_in(tab) == "The snow will be back soon."

  tab.click("Skillet, 4 inside")
  wait(100ms)
  expect hint_in(tab) == "The dresser is shut until next winter."
  while date_in(tab).starts_with("Summer") { wait(100ms) }
  expect date_in(tab) == "Winter, day 1 of 28 · 0 notes frozen"
}

test "another village has a fresh dresser, hand and view, but keeps the pause and the sound"
    with Speaker = Ear {} {
  set_time_limit(10m)
  tab = paused(open_village())
  for button in ["Sound", "Skillet, 4 inside", "Zoom in"] { tab.click(button) }
  wait(100ms)
  expect counts_in(tab) == "4 4 4 3 4" and hint_in(tab) == "Skillet: its next note is C6."
  expect not tab.is_disabled("Zoom out")

  tab.click("Another village")
  wait(300ms)
  expect date_in(tab).starts_with("Winter, day 8 of 28") and tab.is_disabled("Zoom out")
  expect counts_in(tab) == "4 4 4 4 4" and hint_in(tab) == "Drag a pan under a promising drip."
  for button in ["Pause", "Sound"] { expect tab.attribute(button, "aria-pressed") == "true" }

  wait(3s)
  expect Speaker.ring.calls.is_empty()
  tab.click("Play")
  wait(3s)
  expect not Speaker.ring.calls.is_empty()
}

test "the page names the pitches and the chosen pan, and its help leads to the first day" {
  set_time_limit(10m)
  tab = open_village(address: "/?seed=7")
  expect tab.texts(css("li")).join(" ") == "F3 G3 A3 C4 D4 F4 G4 A4 C5 D5 F5 G5 A5 C6 D6 F6"
  tab.click("Help")
  expect tab.is_visible("Village 7") and tab.has_text(css("dialog"), "The dresser has spare pans.")
  tab.click("Start from the first day")
  wait(300ms)
  expect date_in(tab) == "Winter, day 1 of 28 · 0 notes frozen"
  expect tab.is_visible("Drag a pan under a promising drip.")

  pot = World(7).water.pans.filter(pan => pan.kind == :stockpot and pan.at.x > 350)[0]
  tab.point_at(css("canvas"), F64(pot.at.x), F64(pot.rim()))
  wait(100ms)
  expect tab.is_visible("Stockpot: its next note is D4.")

  tab.click("Another village")
  wait(300ms)
  expect date_in(tab).starts_with("Winter, day 8 of 28") and tab.address() != "/?seed=7"
}

test "the help opens at its title, and a stray key there doesn't throw the winter away" {
  set_time_limit(10m)
  tab = open_village(address: "/?day=2")
  tab.press("?")
  title = tab.bounding_box(css("h2"))
  for key in ["enter", "space", "escape"] { tab.press(key) }
  wait(300ms)
  expect date_in(tab).starts_with("Winter, day 2 of 28")
  expect title.y > 0.0 and tab.count(css("h2")) == 0
}

test "the help tells of flicking" {
  set_time_limit(10m)
  tab = open_village(address: "/?day=1")
  tab.click("Help")
  expect tab.has_text(css("dialog"), "Click or tap an icicle to flick a drop from it")
}

test "the example in README.md runs as it's shown" with Speaker = Ear {} {
  set_time_limit(10m)
  tab = paused(open_village(address: "/?day=1"))
  expect date_in(tab) == "Winter, day 1 of 28 · 0 notes frozen"

  tab.click("Skillet, 4 inside")
  wait(100ms)
  expect hint_in(tab) == "Skillet: its next note is C6."
  press_all(tab, ["escape"])

  click_at(tab, 408.5, 84.0)
  expect hint_in(tab) == "Your drop is swelling at this icicle's tip."

  // The sun is still far to the left.
  press_all(tab, ["s", "1"])
  wait(2s)
  in_the_middle = Speaker.ring.calls.filter(call => call.args.side > 0.0)
  expect in_the_middle.map(call => call.args.hertz) == [Pitch.d4.hertz()]
}
