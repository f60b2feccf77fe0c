// Which part of the land the window shows. Zoomed out, the land's whole height fits, and its
// streets are clear of the panels.
import page { Rect }
import shading { Camera2d, Vec2, vec2 }
import extra/gestures { Motion }
import extra/zoomable/zoom { Extent, Zoom, point_at }
import ./framing { Framing, Layout }
import ./rules/land { Area, Cell }

pub const most_zoom = 4.0

// How long the view doesn't drift, once the visitor has moved it or flicked a drop.
const still_seconds = 15.0

// `width` and `height` are the window's, in CSS pixels. A window that's too narrow for the village
// drifts after the `music`, which is from 0 to 1 across the land, unless it's to keep `still_for`
// some seconds more. `panels` are the parts of the page that lie over the picture, and the
// `dresser` is one of them. The `framing` is kept until the `layout` changes.
pub type Viewport {
  pub readonly zoom: Zoom,
  pub panels: List<Rect> = [],
  pub dresser: Rect? = none,
  width: F64 = 1.0,
  height: F64 = 1.0,
  layout: Layout = Layout { width: 1, height: 1 },
  framing: Framing = Framing { top: 0, height: 1 },
  music: F64 = 0.2,
  pub readonly still_for: F64 = 0.0,
}

pub fn Viewport.new() -> Viewport { Viewport { zoom: Zoom(x: 0.2) } }

// Fits the land to the window, `among` the panels that have to leave its streets clear.
pub fn Viewport.resize(edit self, width: F64, height: F64, among: [Rect] = []) {
  (@width, @height) = (width, height)
  layout = Layout { width: pixels(width), height: pixels(height), panels: among.map(area_of) }
  if layout != @layout { (@framing, @layout) = (layout.fit(), layout) }
  @keep_in_frame()
}

fn pixels(length: F64) -> Int {
  length.to_int() else panic("the page has a length that isn't a number")
}

// All the pixels that a panel touches.
fn area_of(panel: Rect) -> Area {
  Area {
    left: pixels(panel.x.floor()),
    top: pixels(panel.y.floor()),
    right: pixels((panel.x + panel.width).ceil()),
    bottom: pixels((panel.y + panel.height).ceil()),
  }
}

// A Zoom only learns where the window's edges are when it follows a motion.
fn Viewport.keep_in_frame(edit self) {
  @zoom.follow(Motion { x: 0.0, y: 0.0 }, @across(), @down(), most_zoom)
}

fn Viewport.across(self) -> Extent {
  Extent(@width, F64(@framing.height) * land.width / land.height)
}

// What's zoomed is as high as the window, with any sky above the land and any hillside below it.
fn Viewport.down(self) -> Extent { Extent(@height, @height) }

// The place on the land that's at this pixel of the window.
pub fn Viewport.place_at(self, x: F64, y: F64) -> Vec2 {
  across = point_at(x, @zoom.x, @zoom.scale, @across())
  zoomed_out_y = point_at(y, @zoom.y, @zoom.scale, @down()) * @height
  down = (zoomed_out_y - F64(@framing.top)) / F64(@framing.height)
  vec2(F32(across), F32(down)) * land.size
}

// How many cells of the land are drawn in this many pixels.
pub fn Viewport.cells_in(self, length: F64) -> F32 { @camera().size.y * F32(length / @height) }

pub fn Viewport.middle(self) -> Vec2 { @place_at(@width / 2.0, @height / 2.0) }

pub fn Viewport.camera(self) -> Camera2d {
  top_left = @place_at(0.0, 0.0)
  Camera2d { top_left, size: @place_at(@width, @height) - top_left }
}

// Where a cell is drawn, from (0, 0) at the window's top left to (1, 1) at its bottom right.
pub fn Viewport.in_window(self, cell: Cell) -> Vec2 {
  camera = @camera()
  (cell.center() - camera.top_left) / camera.size
}

pub fn Viewport.shows(self, cell: Cell) -> Bool {
  at = @in_window(cell)
  0 <= at.x <= 1 and 0 <= at.y <= 1
}

fn Viewport.is_behind(self, place: Vec2, panel: Rect) -> Bool {
  top_left = @place_at(panel.x, panel.y)
  bottom_right = @place_at(panel.x + panel.width, panel.y + panel.height)
  top_left.x <= place.x <= bottom_right.x and top_left.y <= place.y <= bottom_right.y
}

pub fn Viewport.is_at_dresser(self, place: Vec2) -> Bool {
  @dresser is some(dresser) and @is_behind(place, dresser)
}

// The cell is in the window, and no panel is in front of it.
pub fn Viewport.shows_clearly(self, cell: Cell) -> Bool {
  @shows(cell) and not @panels.any(panel => @is_behind(cell.center(), panel))
}

pub fn Viewport.steer(edit self, motion: Motion) {
  @zoom.follow(motion, @across(), @down(), most_zoom)
  @keep_still()
}

pub fn Viewport.keep_still(edit self) { @still_for = still_seconds }

pub fn Viewport.magnify(edit self, scale: F64) {
  @steer(Motion { x: @width / 2.0, y: @height / 2.0, scale })
}

pub fn Viewport.drift_after(edit self, notes: [Cell], seconds: F64, is_paused: Bool) {
  claim if is_paused or old @still_for - seconds > 0.0 { identical(@zoom, old @zoom) }

  for note in notes { @music += (F64(note.x) / land.width - @music) * 0.15 }

  @still_for -= seconds
  if is_paused or @still_for > 0.0 or @zoom.scale > 1.0 { return }
  @zoom = Zoom(x: @zoom.x + (@music - @zoom.x) * min(seconds * 1.5, 1.0))
  @keep_in_frame()
}
