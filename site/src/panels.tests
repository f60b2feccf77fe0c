// Where the title, the controls, the zoom buttons and the dresser lie.
import random
import test_tabs { BoundingBox, BrowserTab, css, open_blank_tab, wait }

with test_tabs

type Device = mouse | touch_screen

fn open_paused(device: Device, width: Int, height: Int, address: Str = "/?day=1") -> BrowserTab {
  tab = open_blank_tab()
  tab.add_gpu()
  if device == :touch_screen { tab.add_touch_screen() }
  tab.resize(width, height)
  tab.set_frame_rate(10)
  tab.visit(address)
  tab.set_gpu_drawing(false)
  tab.press("0")
  wait(200ms)
  tab
}

fn panels_in(tab: BrowserTab) -> List<BoundingBox> {
  panels = tab.bounding_boxes(css("header, nav, .dresser, .zoom-corner > *"))
  expect panels.size == 4
  panels
}

fn is_inside(inner: BoundingBox, outer: BoundingBox) -> Bool {
  outer.x <= inner.x
    and outer.y <= inner.y
    and inner.x + inner.width <= outer.x + outer.width
    and inner.y + inner.height <= outer.y + outer.height
}

fn expect_panels_apart(tab: BrowserTab) {
  (window, panels) = (tab.bounding_box(css("canvas")), panels_in(tab))
  for k, panel in panels {
    expect is_inside(panel, window)
    for other in panels[..k] { expect not panel.overlaps(other) }
  }
}

fn counts_in(tab: BrowserTab) -> Text { tab.texts(css(".dresser .count")).join(" ") }

test "at 390 by 780 the controls are clear of the dresser, and a finger takes a pot out and back" {
  set_time_limit(10m)
  tab = open_paused(:touch_screen, 390, 780)
  (controls, names) = (tab.bounding_box(css("nav")), tab.bounding_boxes(css(".dresser .name")))
  expect names.size == 5 and not names.any(name => name.overlaps(controls))
  expect not tab.overflows_horizontally(css(".dresser .name"))
  expect_panels_apart(tab)

  tab.finger_down("Stockpot, 4 inside", 30.0, 20.0)
  tab.finger_move(css("canvas"), 200.0, 400.0)
  wait(100ms)
  expect counts_in(tab) == "3 4 4 4 4"
  tab.finger_move(css(".dresser"), 100.0, 30.0)
  tab.finger_up()
  wait(100ms)
  expect counts_in(tab) == "4 4 4 4 4"
}

test "at 360 by 640, Pause and Help are wholly in the window, and a tap on each works" {
  set_time_limit(10m)
  tab = open_paused(:touch_screen, 360, 640)
  for label in ["Play", "Pause", "Help"] {
    expect is_inside(tab.bounding_box(label), tab.bounding_box(css("canvas")))
    tab.tap(label)
    if label != "Help" { expect tab.attribute(label, "aria-pressed") == "true" }
  }

  expect tab.is_visible("Village 1")
}

test "at 780 by 600 and at 640 by 360, the panels are apart and in the window" {
  set_time_limit(10m)
  (width, height) = each((780, 600), (640, 360))
  expect_panels_apart(open_paused(:touch_screen, width, height))
}

// These are the ends of the range, common screens, each side of where the layout changes, and a few
// sizes at random.
fn windows() -> List<(Int, Int)> {
  widths = [360, 390, 430, 639, 640, 780, 831, 832, 960, 1280, 3440]
  heights = [360, 390, 527, 528, 592, 600, 640, 664, 800, 1440]
  var sizes = widths.flat_map(width => heights.map(height => (width, height))), rng = random.new(1)
  for _ in 0..30 { sizes.push((rng.between(360, 1600), rng.between(360, 1100))) }
  sizes.filter(((width, height)) => max(width, height) >= 640)
}

// Each word and each button is wholly in its own panel, and none lies over another.
fn expect_legible(tab: BrowserTab) {
  for (panel, parts) in [
    ("header", "h1, .date, header li, .remark"),
    ("nav", "nav button"),
    (".dresser", ".dresser .name, .dresser .count"),
    (".dresser", ".dresser button"),
    (".zoom-corner > *", ".zoom-corner button"),
  ] {
    (frame, boxes) = (tab.bounding_box(css(panel)), tab.bounding_boxes(css(parts)))
    expect not tab.overflows_horizontally(css(parts))
    for k, box in boxes {
      expect is_inside(box, frame) and not boxes[..k].any(other => other.overlaps(box))
    }
  }
}

fn expect_sizes(tab: BrowserTab, selector: Str, count: Int, width: F64, height: F64) {
  boxes = tab.bounding_boxes(css(selector))
  expect boxes.size == count and boxes.all(box => box.width >= width and box.height >= height)
}

// Drags a pan from its shelf, and keeps it over the dresser, which gives the longest hint.
fn hold_over_dresser(tab: BrowserTab) {
  tab.point_at(css(".dresser button:first-child"), 10.0, 10.0)
  tab.pointer_down()
  tab.point_at(css(".dresser button:last-child"), 10.0, 10.0)
  wait(100ms)
  expect tab.is_visible("Let go to put it away. It has no drops to pour out.")
}

// The panels are whole, apart and legible, and the hint moves none of them.
fn try_every_window(device: Device) {
  tab = open_paused(device, 800, 500)
  for (width, height) in windows() {
    tab.resize(width, height)
    wait(100ms)
    expect_panels_apart(tab)
    expect_sizes(tab, ".zoom-corner button", 3, 32.0, 32.0)
    if device == :touch_screen {
      expect_sizes(tab, ".segmented button", 4, 44.0, 38.0)
      expect_sizes(tab, "nav > button", 3, 44.0, 44.0)
    }

    panels = panels_in(tab)
    hold_over_dresser(tab)
    expect panels_in(tab) == panels
    expect_legible(tab)
    tab.pointer_up()
  }
}

test "the panels lie well in any window, with a mouse" {
  set_time_limit(20m)
  try_every_window(:mouse)
}

test "the panels lie well in any window, with a touch screen" {
  set_time_limit(20m)
  try_every_window(:touch_screen)
}
