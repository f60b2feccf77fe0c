// Helpers for the tests that look at the picture.
import shading { srgb, vec3 }
import test_tabs { BrowserTab, TestColor, css, wait }
import ../rules/land { Cell }
import ../rules/scale { Pitch }
import ../rules/trickles { Puddle }
import ../rules/world { World }
import ./tabs { open_village, skip_ahead, twin_after }

pub fn look(tab: BrowserTab) {
  tab.set_gpu_drawing(true)
  wait(100ms)
}

pub fn color_of(tab: BrowserTab, cell: Cell) -> TestColor {
  tab.color_at(css("canvas"), F64(cell.x), F64(cell.y))
}

// Looks at the first frame in which the world is as the test needs it.
pub fn look_when(is_ready: fn(World) -> Bool) -> (BrowserTab, World) {
  var twin = twin_after(100ms), waited = 0s
  while not is_ready(twin) {
    for _ in 0..6 { _ = twin.step() }
    waited += 100ms
  }

  tab = open_village()
  skip_ahead(tab, waited)
  look(tab)
  (tab, twin)
}

// The pitch whose colour this is, if it's any's.
pub fn pitch_shown(color: TestColor) -> Pitch? {
  Pitch.all.first_where(pitch => {
    (r, g, b) = (Int(pitch.color >> 16), Int((pitch.color >> 8) & 255), Int(pitch.color & 255))
    (color.r - r).abs() + (color.g - g).abs() + (color.b - b).abs() < 40
  })
}

// Ice is shaded and polished, so this is the pitch whose colour is nearest in hue and richness.
pub fn pitch_resembled(color: TestColor) -> Pitch? {
  seen = vec3(F32(color.r), F32(color.g), F32(color.b)).normalize_or_zero()
  Pitch.all.max_by(pitch => {
    (
      srgb(pitch.color).to_srgb().opaque().xyz().normalize_or_zero().dot(seen) * 1e6
    ).to_int_clamped()
  })
}

// How many of a dozen of these puddles are drawn in their own colour. A cell at the edge of a
// stripe can look like its neighbour, and by chance, one in 16 would match.
pub fn count_shown(tab: BrowserTab, puddles: [Puddle]) -> Int {
  sample = List.filled_by(12, k => puddles[k * puddles.size / 12])
  sample.count(puddle => pitch_resembled(color_of(tab, puddle.cells[6])) == puddle.note.pitch)
}

pub fn brightness(color: TestColor) -> Int { (color.r + color.g + color.b) / 3 }
