// Fits the land among the panels, so that none of them covers a street or a pan that's on one.
import ./rules/land { Area }
import ./rules/village { street_areas }

// How the land is drawn when the view is zoomed all the way out, in the window's pixels. It's in
// the middle from side to side, unless it's wider than the window, and then it can slide from end
// to end.
pub data Framing { top: Int, height: Int }

// The window's size, and the panels that are always in it, in pixels.
pub data Layout { width: Size, height: Size, panels: List<Area> = [] }

// In a window that's too small for its panels, the village would otherwise shrink to nothing.
fn Layout.least_height(self) -> Int { @height - @height / 3 }

// The largest framing that leaves the streets clear, or the whole window if there's none. It's as
// low as it can be, so that what's left over is sky.
pub fn Layout.fit(self) -> Framing {
  claim @holds(result)
  claim every other: Framing {
    if @holds(other) and @is_clear(other) { @is_clear(result) and result.height >= other.height }
  }

  for height in reverse @least_height()..=@height {
    invariant every other: Framing {
      if @holds(other) and @is_clear(other) { other.height <= height }
    }

    for top in reverse 0..=@height - height {
      invariant every other: Framing {
        if @holds(other) and @is_clear(other) and other.height == height { other.top <= top }
      }

      if @is_clear(Framing { top, height }) { return Framing { top, height } }
    }
  }

  Framing { top: 0, height: @height }
}

// All of the land's height is in the window, and takes up at least two thirds of it.
spec fn Layout.holds(self, framing: Framing) -> Bool {
  0 <= framing.top <= @height - framing.height and framing.height * 3 >= @height * 2
}

// To keep to whole numbers, a pixel is cut into as many parts as the land has rows. A cell is then
// `framing.height` parts across.
const parts = land.height

fn Layout.is_clear(self, framing: Framing) -> Bool {
  (cell, spare) = (framing.height, @width * parts - land.width * framing.height)
  (leftmost, rightmost) = if spare >= 0 { (spare / 2, spare / 2) } else { (spare, 0) }
  @panels.all(
    panel => street_areas.all(
      streets => panel.right * parts <= leftmost + streets.left * cell
        or panel.left * parts >= rightmost + streets.right * cell
        or panel.bottom * parts <= framing.top * parts + streets.top * cell
        or panel.top * parts >= framing.top * parts + streets.bottom * cell
    )
  )
}

// Wherever the land's left edge has slid to, no place on the streets is drawn inside a panel. The
// land is 800 cells by 500, and a pixel has 500 parts.
pub proof fn no_panel_hides(layout: Layout, framing: Framing, left_edge: Int, x: Int, y: Int) {
  require framing.height >= 0 and layout.is_clear(framing)

  spec right_edge = left_edge + 800 * framing.height
  spec is_centred = left_edge >= 0 and left_edge == layout.width * 500 - right_edge

  require is_centred or (left_edge <= 0 and right_edge >= layout.width * 500)
  require street_areas.any(area => area.left <= x <= area.right and area.top <= y <= area.bottom)

  claim every panel in layout.panels {
    not (panel.left * 500 < left_edge + x * framing.height < panel.right * 500
      and panel.top * 500 < framing.top * 500 + y * framing.height < panel.bottom * 500)
  }
}
