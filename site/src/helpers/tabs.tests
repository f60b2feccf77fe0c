// Helpers for the tests that open the page in a tab.
import test_tabs { BoundingBox, BrowserTab, css, open_blank_tab, wait }
import ../rules/world { World }
import ../speaker { Speaker }
import ../visit { morning_of, usual_day }

pub type Device = mouse | touch_screen

// In a window of the usual size, each pixel shows one cell of the land. Drawing is slow here, so
// it's off until `look` turns it on.
pub fn open_village(
  address: Str = "/",
  window: (Int, Int) = (800, 500),
  device: Device = :mouse,
) -> BrowserTab {
  tab = open_blank_tab()
  tab.add_gpu()
  if device == :touch_screen { tab.add_touch_screen() }
  tab.resize(window.0, window.1)
  tab.set_frame_rate(10)
  tab.visit(address)
  tab.set_gpu_drawing(false)
  tab
}

pub fn paused(tab: BrowserTab) -> BrowserTab {
  tab.press("0")
  wait(200ms)
  tab
}

// Moves the world on as a wait would, but mostly at the fastest pace, since every frame is slow to
// paint here. At that pace, one frame covers 400 ms.
pub fn skip_ahead(tab: BrowserTab, time: Duration) {
  hurried_frames = max(time.ms() / 400 - 1, 0)
  tab.press("3")
  wait(100ms * hurried_frames)
  tab.press("1")
  wait(time - 400ms * hurried_frames)
}

// The same world that the page has after this long, which tells a test where to look.
pub fn twin_after(time: Duration) -> World {
  World.after(1, morning_of(usual_day) + time.ms() * 60 / 1000)
}

pub fn hover_at(tab: BrowserTab, x: F64, y: F64) {
  tab.point_at(css("canvas"), x, y)
  wait(100ms)
}

pub fn click_at(tab: BrowserTab, x: F64, y: F64) {
  tab.point_at(css("canvas"), x, y)
  tab.pointer_down()
  tab.pointer_up()
  wait(100ms)
}

pub fn press_all(tab: BrowserTab, keys: [Str]) {
  for key in keys { tab.press(key) }
  wait(100ms)
}

pub fn date_in(tab: BrowserTab) -> Text { tab.texts(css(".date"))[0] }
pub fn hint_in(tab: BrowserTab) -> Text { tab.texts(css(".remark"))[0] }
pub fn counts_in(tab: BrowserTab) -> Text { tab.texts(css(".dresser .count")).join(" ") }

pub fn panels_in(tab: BrowserTab) -> List<BoundingBox> {
  panels = tab.bounding_boxes(css("header, nav, .dresser, .zoom-corner > *"))
  expect panels.size == 4
  panels
}

// A speaker whose calls a test can read back.
pub data Ear {}

pub Ear is Speaker {
  fn wake(self) {}
  fn ring(self, _hertz: F64, _side: F64, _loudness: F64) {}
}
