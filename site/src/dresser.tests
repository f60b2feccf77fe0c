import test_tabs { BrowserTab, css, open_blank_tab, open_tab, wait }
import ./helpers/pictures { color_of, look, pitch_shown }
import ./helpers/tabs {
  counts_in, date_in, hint_in, hover_at, open_village, paused, press_all, twin_after,
}
import ./helpers/worlds { top_pot }
import ./rules/land { Cell }

with test_tabs

fn point_to(tab: BrowserTab, cell: Cell) { tab.point_at(css("canvas"), F64(cell.x), F64(cell.y)) }

test "the dresser shows each kind with its name, its five colours and its four spares" {
  tab = open_tab("/?day=1")
  expect tab.texts(css(".dresser .name"))
    == ["Stockpot", "Casserole", "Saucepan", "Skillet", "Milk pan"]
  expect tab.count(css(".dresser .pan")) == 5 and counts_in(tab) == "4 4 4 4 4"
  expect Kind.all.map(kind => pitches_of(kind).map(pitch => pitch.label).join(" "))
    == ["D4 C4 A3 G3 F3", "A4 G4 F4 D4 C4", "F5 D5 C5 A4 G4", "C6 A5 G5 F5 D5", "F6 D6 C6 A5 G5"]

  expect tab.count(css(".dresser i")) == 25
  first = tab.attribute(css("button:first-child i:first-child"), "style") else ""
  expect first.replace(",", "").contains("rgb(11 127 196)")
}

test "a mouse drags one stockpot out to a drip, and another in, which is gone once it has poured" {
  set_time_limit(10m)
  (tab, twin) = (open_village(), twin_after(0s))
  pot = twin.water.pans[top_pot]
  tab.press("0")
  tab.hover("Stockpot, 4 inside")
  tab.pointer_down()
  for cell in [Cell { x: 300, y: 400 }, Cell { x: 750, y: 250 }] { point_to(tab, cell) }
  tab.pointer_up()
  wait(100ms)
  expect counts_in(tab) == "3 4 4 4 4" and hint_in(tab) == "Drag a pan under a promising drip."
  point_to(tab, Cell { x: 750, y: 265 })
  wait(100ms)
  expect hint_in(tab) == "Stockpot: its next note is D4."

  point_to(tab, pot.mouth())
  tab.pointer_down()
  point_to(tab, Cell { x: 300, y: 470 })
  wait(100ms)
  expect hint_in(tab) == "Let go to put it away. It will pour out 12 drops."
  expect tab.texts(css(".arriving .name")) == ["Stockpot"]
  tab.pointer_up()
  wait(2s)
  expect counts_in(tab) == "3 4 4 4 4" and tab.count(css(".arriving")) == 0

  look(tab)
  in_the_pot = Cell.near(pot.at.x, pot.at.y - 5)
  before = color_of(tab, in_the_pot)
  tab.set_gpu_drawing(false)
  tab.press("1")
  wait(1500ms)
  look(tab)
  after = color_of(tab, in_the_pot)
  expect counts_in(tab) == "4 4 4 4 4"
  expect pitch_shown(before) == :d4 and pitch_shown(after) is none and after.r > before.r + 40
}

test "the keys take out four milk pans, keep a skillet when there's no fifth, and put pans away" {
  set_time_limit(10m)
  tab = open_village()
  tab.press("0")
  while not tab.is_focused("Milk pan, 4 inside") { tab.press("tab") }
  for _ in 0..4 { press_all(tab, ["enter", "left", "escape"]) }
  expect counts_in(tab) == "4 4 4 4 0"

  while not hint_in(tab).starts_with("Skillet") { press_all(tab, ["p"]) }
  press_all(tab, ["enter"])
  expect hint_in(tab) == "No milk pan is left in the dresser." and counts_in(tab) == "4 4 4 4 0"
  press_all(tab, ["up"])
  expect hint_in(tab).starts_with("Skillet: ")

  for key in ["delete", "backspace"] {
    press_all(tab, ["shift+tab", "enter"])
    expect counts_in(tab).contains("3")
    press_all(tab, [key])
    expect counts_in(tab) == "4 4 4 4 0"
  }
}

test "the hint says for six seconds that no milk pan is left, and only then offers an icicle" {
  set_time_limit(10m)
  tab = paused(open_village())
  for inside in reverse 1..=4 {
    tab.click("Milk pan, {inside} inside")
    press_all(tab, ["escape"])
  }

  tab.click("Milk pan, 0 inside")
  hover_at(tab, 408.0, 84.0)
  for _ in 0..58 {
    expect hint_in(tab) == "No milk pan is left in the dresser."
    wait(100ms)
  }

  wait(200ms)
  expect hint_in(tab) == "Click or tap to flick a drop from this icicle."
}

test "on a phone, a finger drags a pan out, taps another out, and drags that one back" {
  set_time_limit(10m)
  tab = open_village(address: "/?day=1", window: (390, 780), device: :touch_screen)
  tab.tap("Pause")

  tab.finger_down("Skillet, 4 inside", 30.0, 20.0)
  tab.finger_move(css("canvas"), 200.0, 600.0)

  // A second finger on the same shelf draws out no second pan.
  wait(100ms)
  tab.finger_down("Skillet, 3 inside", 30.0, 20.0, finger: 2)
  tab.finger_move(css("canvas"), 200.0, 300.0)
  wait(100ms)
  expect hint_in(tab) == "Skillet: its next note is C6."
  for finger in [1, 2] { tab.finger_up(finger: finger) }
  wait(100ms)
  expect counts_in(tab) == "4 4 4 3 4" and hint_in(tab) == "Drag a pan under a promising drip."

  tab.tap("Skillet, 3 inside")
  wait(100ms)
  expect counts_in(tab) == "4 4 4 2 4"
  tab.finger_down(css("canvas"), 195.0, 390.0)
  tab.finger_move(css("canvas"), 100.0, 705.0)
  wait(100ms)
  expect hint_in(tab) == "Let go to put it away. It has no drops to pour out."
  tab.finger_up()
  wait(100ms)
  expect counts_in(tab) == "4 4 4 3 4"
}

test "on the last night the shutters come down, and the dresser gives nothing" {
  set_time_limit(10m)
  tab = open_village(address: "/?day=28")
  wait(100ms)
  expect not tab.is_visible(css(".door"))

  tab.press("3")
  wait(5200ms)
  tab.press("0")
  tab.click("Skillet, 4 inside")
  wait(600ms)
  expect date_in(tab).starts_with("The last night")
  expect tab.is_visible(css(".door")) and counts_in(tab) == "4 4 4 4 4"
  expect hint_in(tab) == "The dresser is shut until next winter."
}
