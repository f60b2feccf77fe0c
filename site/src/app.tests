// The page as a whole: its address, its date and its help.
import test_tabs { css, wait }
import ./helpers/tabs { date_in, open_village }
import ./helpers/worlds { world_on }
import ./rules/world { World }

with test_tabs

test "the date stands still in a pause, and can be hurried on to spring" {
  set_time_limit(40m)
  tab = open_village(address: "/?day=28")
  tab.click("Pause")
  wait(30s)
  frozen = world_on(28).water.ice.layers.size.with_commas()
  expect date_in(tab) == "Winter, day 28 of 28 · {frozen} notes frozen"

  tab.click("Hurry the days")
  wait(5200ms)
  expect date_in(tab) == "The last night of winter · {frozen} notes frozen"

  tab.press("3")
  wait(7500ms)
  expect date_in(tab).starts_with("Spring · ") and tab.count(css("li.lit")) > 0
  expect tab.is_visible("The thaw is playing the winter backward.")
}

test "the page names the pitches and the chosen pan, and its help leads to the first day" {
  set_time_limit(10m)
  tab = open_village(address: "/?seed=7")
  expect tab.texts(css("li")).join(" ") == "F3 G3 A3 C4 D4 F4 G4 A4 C5 D5 F5 G5 A5 C6 D6 F6"
  tab.click("Help")
  expect tab.is_visible("Village 7") and tab.has_text(css("dialog"), "The dresser has spare pans.")
  tab.click("Start from the first day")
  wait(300ms)
  expect date_in(tab) == "Winter, day 1 of 28 · 0 notes frozen"
  expect tab.is_visible("Drag a pan under a promising drip.")

  pot = World(7).water.pans.filter(pan => pan.kind == :stockpot and pan.at.x > 350)[0]
  tab.point_at(css("canvas"), F64(pot.at.x), F64(pot.rim()))
  wait(100ms)
  expect tab.is_visible("Stockpot: its next note is D4.")

  tab.click("Another village")
  wait(300ms)
  expect date_in(tab).starts_with("Winter, day 8 of 28") and tab.address() != "/?seed=7"
}

test "the help opens at its title, and a stray key there doesn't throw the winter away" {
  set_time_limit(10m)
  tab = open_village(address: "/?day=2")
  tab.press("?")
  title = tab.bounding_box(css("h2"))
  for key in ["enter", "space", "escape"] { tab.press(key) }
  wait(300ms)
  expect date_in(tab).starts_with("Winter, day 2 of 28")
  expect title.y > 0.0 and tab.count(css("h2")) == 0
}

test "the help tells of flicking" {
  set_time_limit(10m)
  tab = open_village(address: "/?day=1")
  tab.click("Help")
  expect tab.has_text(css("dialog"), "Click or tap an icicle to flick a drop from it")
}
