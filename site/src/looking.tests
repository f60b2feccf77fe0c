// Helpers for the tests that look at the picture.
import shading { srgb, vec3 }
import test_tabs { BrowserTab, TestColor, css, open_blank_tab, wait }
import ./rules/land { Cell }
import ./rules/scale { Pitch }
import ./rules/trickles { Puddle }
import ./rules/world { World }
import ./speaker { Speaker }
import ./visit { morning_of, usual_day }

// In a window of this size, each pixel shows one cell of the land. Drawing is slow here, so it's
// off until `look` turns it on.
pub fn open_village(address: Str = "/") -> BrowserTab {
  tab = open_blank_tab()
  tab.add_gpu()
  tab.resize(land.width, land.height)
  tab.set_frame_rate(10)
  tab.visit(address)
  tab.set_gpu_drawing(false)
  tab
}

// Moves the world on as a wait would, but mostly at the fastest pace, since every frame is slow to
// paint here. At that pace, one frame covers 400 ms.
pub fn skip_ahead(tab: BrowserTab, time: Duration) {
  hurried_frames = max(time.ms() / 400 - 1, 0)
  tab.press("3")
  wait(100ms * hurried_frames)
  tab.press("1")
  wait(time - 400ms * hurried_frames)
}

pub fn look(tab: BrowserTab) {
  tab.set_gpu_drawing(true)
  wait(100ms)
}

pub fn color_of(tab: BrowserTab, cell: Cell) -> TestColor {
  tab.color_at(css("canvas"), F64(cell.x), F64(cell.y))
}

// The same world that the page has after this long, which tells a test where to look.
pub fn twin_after(time: Duration) -> World {
  World.after(1, morning_of(usual_day) + time.ms() * 60 / 1000)
}

// Looks at the first frame in which the world is as the test needs it.
pub fn look_when(is_ready: fn(World) -> Bool) -> (BrowserTab, World) {
  var twin = twin_after(100ms), waited = 0s
  while not is_ready(twin) {
    for _ in 0..6 { _ = twin.step() }
    waited += 100ms
  }

  tab = open_village()
  skip_ahead(tab, waited)
  look(tab)
  (tab, twin)
}

// The pitch whose colour this is, if it's any's.
pub fn pitch_shown(color: TestColor) -> Pitch? {
  Pitch.all.first_where(pitch => {
    (r, g, b) = (Int(pitch.color >> 16), Int((pitch.color >> 8) & 255), Int(pitch.color & 255))
    (color.r - r).abs() + (color.g - g).abs() + (color.b - b).abs() < 40
  })
}

// Ice is shaded and polished, so this is the pitch whose colour is nearest in hue and richness.
pub fn pitch_resembled(color: TestColor) -> Pitch? {
  seen = vec3(F32(color.r), F32(color.g), F32(color.b)).normalize_or_zero()
  Pitch.all.max_by(pitch => {
    (
      srgb(pitch.color).to_srgb().opaque().xyz().normalize_or_zero().dot(seen) * 1e6
    ).to_int_clamped()
  })
}

// How many of a dozen of these puddles are drawn in their own colour. A cell at the edge of a
// stripe can look like its neighbour, and by chance, one in 16 would match.
pub fn count_shown(tab: BrowserTab, puddles: [Puddle]) -> Int {
  sample = List.filled_by(12, k => puddles[k * puddles.size / 12])
  sample.count(puddle => pitch_resembled(color_of(tab, puddle.cells[6])) == puddle.note.pitch)
}

pub fn brightness(color: TestColor) -> Int { (color.r + color.g + color.b) / 3 }

// A speaker whose calls a test can read back.
pub data Ear {}

pub Ear is Speaker {
  fn wake(self) {}
  fn ring(self, _hertz: F64, _side: F64, _loudness: F64) {}
}
