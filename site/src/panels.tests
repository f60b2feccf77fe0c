// Where the title, the controls, the zoom buttons and the dresser lie.
import random
import test_tabs { BoundingBox, BrowserTab, css, wait }
import ./helpers/pictures { look, pitch_shown }
import ./helpers/tabs { Device, counts_in, open_village, panels_in, paused }
import ./helpers/views { Twin, expect_finger_takes }
import ./helpers/worlds { church_pot, world_on }
import ./rules/land
import ./rules/village { Ledge, Village }
import ./rules/world { World }

with test_tabs

fn is_inside(inner: BoundingBox, outer: BoundingBox) -> Bool {
  outer.x <= inner.x
    and outer.y <= inner.y
    and inner.x + inner.width <= outer.x + outer.width
    and inner.y + inner.height <= outer.y + outer.height
}

fn expect_panels_apart(tab: BrowserTab) {
  (window, panels) = (tab.bounding_box(css("canvas")), panels_in(tab))
  for k, panel in panels {
    expect is_inside(panel, window)
    for other in panels[..k] { expect not panel.overlaps(other) }
  }
}

test "at 390 by 780 the controls are clear of the dresser, and a finger takes a pot out and back" {
  set_time_limit(10m)
  tab = paused(open_village(address: "/?day=1", window: (390, 780), device: :touch_screen))
  (controls, names) = (tab.bounding_box(css("nav")), tab.bounding_boxes(css(".dresser .name")))
  expect names.size == 5 and not names.any(name => name.overlaps(controls))
  expect not tab.overflows_horizontally(css(".dresser .name"))
  expect_panels_apart(tab)

  tab.finger_down("Stockpot, 4 inside", 30.0, 20.0)
  tab.finger_move(css("canvas"), 200.0, 400.0)
  wait(100ms)
  expect counts_in(tab) == "3 4 4 4 4"
  tab.finger_move(css(".dresser"), 100.0, 30.0)
  tab.finger_up()
  wait(100ms)
  expect counts_in(tab) == "4 4 4 4 4"
}

test "at 360 by 640, Pause and Help are wholly in the window, and a tap on each works" {
  set_time_limit(10m)
  tab = paused(open_village(address: "/?day=1", window: (360, 640), device: :touch_screen))
  for label in ["Play", "Pause", "Help"] {
    expect is_inside(tab.bounding_box(label), tab.bounding_box(css("canvas")))
    tab.tap(label)
    if label != "Help" { expect tab.attribute(label, "aria-pressed") == "true" }
  }

  expect tab.is_visible("Village 1")
}

test "at 780 by 600 and at 640 by 360, the panels are apart and in the window" {
  set_time_limit(10m)
  window = each((780, 600), (640, 360))
  expect_panels_apart(
    paused(open_village(address: "/?day=1", window: window, device: :touch_screen))
  )
}

// Each pan in view that's more than half full shows its colour just where the twin has it.
fn expect_pans_drawn(tab: BrowserTab, twin: Twin, world: World) {
  pans =
    world.water.pans.filter(pan => pan.water.size > 8 and is_inside(twin.pan_box(pan), twin.window))
  expect pans.size >= 3
  for pan in pans {
    at = twin.middle_of(pan)
    expect pitch_shown(tab.color_at(css("canvas"), at.x, at.y)) == pan.water.last()?.pitch
  }
}

test "at 390 by 664, a drag shows each pan clear of the panels, and a finger can take the lowest" {
  set_time_limit(10m)
  tab = paused(open_village(window: (390, 664), device: :touch_screen))
  pans = world_on(8).water.pans
  var twin = Twin.of(tab), seen = Set<Size>()
  for dx in [300.0, -300.0, -300.0, -300.0] {
    // No pan is this high up, and the finger keeps away from the zoom buttons, which would take it.
    tab.finger_down(css("canvas"), 160.0 - dx / 2.0, 20.0)
    tab.finger_move(css("canvas"), 160.0 + dx / 2.0, 20.0)
    tab.finger_up()
    twin.drag(dx)

    for pan in pans {
      expect twin.is_clear(twin.pan_box(pan))
      is_new = is_inside(twin.pan_box(pan), twin.window) and seen.add(pan.id)
      if is_new and pan.at.y > 400 { expect_finger_takes(tab, twin, pan) }
    }
  }

  expect seen.size == 40 and pans.size == 40
}

test "a phone that's turned on its side shows every street, and the church's pot where it's pressed" {
  set_time_limit(10m)
  tab = paused(open_village(address: "/?seed=2", window: (390, 780), device: :touch_screen))
  tab.resize(844, 390)
  look(tab)
  (twin, world) = (Twin.of(tab), world_on(8, seed: 2))
  expect world.village.streets.all(street => twin.is_clear(twin.street_box(street)))
  expect_pans_drawn(tab, twin, world)

  tab.set_gpu_drawing(false)
  expect_finger_takes(tab, twin, church_pot(world))
}

// These are the ends of the range, common screens, each side of where the layout changes, and a few
// sizes at random.
fn windows() -> List<(Int, Int)> {
  widths = [360, 390, 430, 639, 640, 780, 831, 832, 960, 1280, 3440]
  heights = [360, 390, 527, 528, 592, 600, 640, 664, 800, 1440]
  var sizes = widths.flat_map(width => heights.map(height => (width, height))), rng = random.new(1)
  sizes.extend([(390, 780), (800, 500), (1920, 1000)])
  for _ in 0..30 { sizes.push((rng.between(360, 1600), rng.between(360, 1100))) }
  sizes.filter(((width, height)) => max(width, height) >= 640)
}

// Each word and each button is wholly in its own panel, and none lies over another.
fn expect_legible(tab: BrowserTab) {
  for (panel, parts) in [
    ("header", "h1, .date, header li, .remark"),
    ("nav", "nav button"),
    (".dresser", ".dresser .name, .dresser .count"),
    (".dresser", ".dresser button"),
    (".zoom-corner > *", ".zoom-corner button"),
  ] {
    (frame, boxes) = (tab.bounding_box(css(panel)), tab.bounding_boxes(css(parts)))
    expect not tab.overflows_horizontally(css(parts))
    for k, box in boxes {
      expect is_inside(box, frame) and not boxes[..k].any(other => other.overlaps(box))
    }
  }
}

fn expect_sizes(tab: BrowserTab, selector: Str, count: Int, width: F64, height: F64) {
  boxes = tab.bounding_boxes(css(selector))
  expect boxes.size == count and boxes.all(box => box.width >= width and box.height >= height)
}

// Drags a pan from its shelf, and keeps it over the dresser, which gives the longest hint.
fn hold_over_dresser(tab: BrowserTab) {
  tab.point_at(css(".dresser button:first-child"), 10.0, 10.0)
  tab.pointer_down()
  tab.point_at(css(".dresser button:last-child"), 10.0, 10.0)
  wait(100ms)
  expect tab.is_visible("Let go to put it away. It has no drops to pour out.")
}

// No panel covers one of these streets, or a pan on it, anywhere between the two ends of a drag.
fn expect_streets_clear(tab: BrowserTab, streets: [Ledge]) {
  var twin = Twin.of(tab)
  twin.drag(-1e5)
  leftmost = streets.map(street => twin.street_box(street))
  twin.drag(1e5)
  for k, street in streets {
    (from, to) = (leftmost[k], twin.street_box(street))
    expect twin.is_clear(BoundingBox { ..from, width: to.x + to.width - from.x })
  }

  // All of the land's height is in the window, and takes up most of it.
  whole = twin.box_of(0, 0, land.width, land.height)
  expect whole.y > -0.01 and whole.y + whole.height < twin.window.height + 0.01
  expect whole.height > twin.window.height * 0.85
}

// The panels are whole, apart, legible and clear of the streets, and the hint moves none of them.
fn try_every_window(device: Device) {
  streets = List.filled_by(300, seed => Village(seed)).flat_map(village => village.streets)
  tab = paused(open_village(address: "/?day=1", device: device))
  for (width, height) in windows() {
    tab.resize(width, height)
    wait(100ms)
    expect_panels_apart(tab)
    expect_streets_clear(tab, streets)
    expect_sizes(tab, ".zoom-corner button", 3, 32.0, 32.0)
    if device == :touch_screen {
      expect_sizes(tab, ".segmented button", 4, 44.0, 38.0)
      expect_sizes(tab, "nav > button", 3, 44.0, 44.0)
    }

    panels = panels_in(tab)
    hold_over_dresser(tab)
    expect panels_in(tab) == panels
    expect_legible(tab)
    tab.pointer_up()
  }
}

test "at 360 by 640, the longest hint can be read, and the village stays where it's drawn" {
  set_time_limit(10m)
  tab = paused(open_village(window: (360, 640), device: :touch_screen))
  (twin, world) = (Twin.of(tab), world_on(8))
  look(tab)
  expect_pans_drawn(tab, twin, world)

  tab.set_gpu_drawing(false)
  tab.tap("Skillet, 4 inside")
  wait(100ms)
  tab.finger_down(css("canvas"), 180.0, 320.0)
  tab.finger_move(css(".dresser"), 180.0, 30.0)
  look(tab)
  expect tab.is_visible("Let go to put it away. It has no drops to pour out.")
  expect_legible(tab)
  expect_pans_drawn(tab, twin, world)
  expect_streets_clear(tab, world.village.streets)
}

test "what the hint says of an icicle can be read in the narrowest title of each layout" {
  set_time_limit(10m)
  tab = paused(open_village(address: "/?day=1"))
  tab.point_at(css("canvas"), 408.5, 84.0)
  for hint in ["Click or tap to flick", "Your drop is swelling", "No new drop"] {
    wait(100ms)
    expect tab.has_text(css(".remark"), hint)
    expect_legible(tab)
    tab.click(css("canvas"))
  }

  for (width, height) in [(360, 640), (640, 360), (832, 360), (832, 528)] {
    tab.resize(width, height)
    expect tab.has_text(css(".remark"), "No new drop")
    expect_legible(tab)
  }
}

test "turning the sound on, or showing a tooltip, moves no panel" {
  set_time_limit(10m)
  tab = paused(open_village(address: "/?day=1"))
  for (width, height) in [(360, 640), (640, 360), (960, 600)] {
    tab.resize(width, height)
    panels = panels_in(tab)
    tab.click("Sound")
    tab.hover("Help")
    wait(1500ms)
    expect tab.is_visible(css(".floating-panel")) and panels_in(tab) == panels
  }
}

test "the longest date can be read in the narrowest title of each layout" {
  set_time_limit(10m)
  tab = paused(open_village(address: "/?day=28", window: (360, 640), device: :touch_screen))
  tab.press("3")
  while not tab.has_text(css(".date"), "The last night of winter") { wait(100ms) }
  tab.press("0")
  for (width, height) in [(360, 640), (640, 360), (832, 360), (832, 528)] {
    tab.resize(width, height)
    expect_legible(tab)
  }
}

test "the panels lie well in any window, with a mouse" {
  set_time_limit(80m)
  try_every_window(:mouse)
}

test "the panels lie well in any window, with a touch screen" {
  set_time_limit(80m)
  try_every_window(:touch_screen)
}
