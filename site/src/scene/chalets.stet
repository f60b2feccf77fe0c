// The houses, as they'd look in white light. Their colours are quiet, to leave the bright ones to
// the notes. Places are measured from the middle of a house's doorstep.
import shading {
  Quad, Rgb, Rgba, Vec2, abs, clamp, floor, fract, noise, rgb, round, smoothstep, vec2,
}
import ../rules/houses { House, Style, balcony_height }
import ./brush { Brush, box }
import ./hillside { masonry }
import ./light { Light, snow }

const dark_wood = rgb(0.075, 0.04, 0.028)

// A House in the numbers that a GPU is quick with. `hue` runs from 0 to 1.
pub data Facade {
  foot: Vec2,
  half_width: F32,
  reach: F32,
  wall: F32,
  rise: F32,
  style: Style,
  hue: F32,
}

pub fn Facade.of(house: House) -> Facade {
  Facade {
    foot: vec2(F32(house.x) + 0.5, F32(house.ground)),
    half_width: F32(house.half_width),
    reach: F32(house.reach()) + 0.8,
    wall: F32(house.wall),
    rise: F32(house.rise()),
    style: house.style,
    hue: shading.random(house.seed),
  }
}

pub fn Facade.quad(self) -> Quad {
  height = @wall + @rise + (if @style == :chapel { 44 } else { 12 })
  Quad.rectangle(@foot - vec2(0, height / 2), vec2(@reach * 2 + 6, height), 0)
}

// The top of the chimney.
pub fn Facade.chimney(self) -> Vec2 {
  vec2(@half_width * (if fract(@hue * 13) < 0.5 { -0.55 } else { 0.55 }), -@wall - @rise - 5)
}

pub fn Facade.paint(self, place: Vec2, light: Light) -> Rgba {
  (at, melted) = (place - @foot, light.snow_melted(place))
  var brush = Brush { pixel: light.pixel }
  if @style == :chapel {
    @paint_spire(edit brush, at, light)
  } else {
    @paint_chimney(edit brush, at)
  }

  @paint_walls(edit brush, at)
  @paint_windows(edit brush, at, light)
  if @style == :chalet { @paint_balcony(edit brush, at) }
  if @style == :longhouse {
    @paint_long_roof(edit brush, at, melted)
  } else {
    @paint_gable(edit brush, at, melted)
  }

  brush.paint
}

// How far a place is below the eaves.
fn Facade.below_eaves(self, at: Vec2) -> F32 {
  at.y + @wall + (if @style == :longhouse { 0 } else { @rise * (1 - abs(at.x) / @reach) })
}

fn Facade.plaster(self) -> Rgb {
  rgb(0.82, 0.72, 0.56).mix(rgb(0.72, 0.42, 0.33), smoothstep(0.4, 1, fract(@hue * 7)))
}

fn Facade.paint_walls(self, edit brush: Brush, at: Vec2) {
  walls = max(abs(at.x) - @half_width, -@below_eaves(at))
  shadow = 0.35 + smoothstep(0, 11, @below_eaves(at)) * 0.65
  brush.fill(walls, @plaster() * (shadow * (0.92 + noise(at * 0.5) * 0.12)))
  brush.fill(max(walls, -3 - at.y), masonry(at * 1.5) * 1.3)
  if @style == :chapel { return }

  log = at.y / 1.8
  grain =
    0.6 + smoothstep(1, 0.6, fract(log)) * 0.3 + noise(vec2(at.x * 0.15, floor(log) * 3.1)) * 0.3
  timber = rgb(0.36, 0.16, 0.07).mix(rgb(0.2, 0.085, 0.06), @hue)
  brush.fill(max(walls - 0.4, at.y + 14), timber * (grain * shadow))
}

fn Facade.paint_windows(self, edit brush: Brush, at: Vec2, light: Light) {
  bay_width = @half_width * 0.62
  bay = clamp(round(at.x / bay_width), -1, 1)
  is_upstairs = at.y < -14
  upstairs_y: F32 = if @style == :longhouse { -18 } else { -balcony_height - 6.5 }
  from = at - vec2(bay * bay_width, if is_upstairs { upstairs_y } else { -8.5 })
  luck = noise(vec2(bay * 5.3 + @hue * 90, if is_upstairs { 3.1 } else { 8.7 }))

  if is_upstairs and @style != :longhouse and bay != 0 { return }
  if not is_upstairs and bay == (if @style == :chapel { 0 } else { floor(@hue * 3) - 1 }) {
    brush.fill(box(from - vec2(0, 6), vec2(2.9, 8.5), 2.7), dark_wood * 1.8)
    brush.fill((from - vec2(1.5, 3.5)).length() - 0.35, rgb(0.8, 0.6, 0.2))
    return
  }

  shutters = rgb(0.07, 0.17, 0.14).mix(rgb(0.32, 0.06, 0.05), round(fract(@hue * 29)))
  pane = box(from, vec2(1.8, 2.4))
  brush.fill(box(from, vec2(3.8, 2.6)), shutters)
  brush.fill(pane - 0.4, rgb(0.7, 0.65, 0.58))
  brush.fill(
    max(pane, 0.18 - min(abs(from.x), abs(from.y))),
    light.lit_pane(rgb(0.04, 0.06, 0.1), luck * 0.6 - 0.08),
  )
}

fn Facade.paint_balcony(self, edit brush: Brush, at: Vec2) {
  from = at + vec2(0, balcony_height + 1.7)
  gaps = max(abs(fract(at.x / 1.8) - 0.5) * 1.8 - 0.35, abs(from.y + 0.2) - 1.2)
  brush.fill(box(from - vec2(0, 4), vec2(@half_width, 2)), dark_wood, 0.55)
  brush.fill(max(box(from, vec2(@half_width + 1, 2.3)), -gaps), rgb(0.46, 0.27, 0.14))
}

fn Facade.paint_gable(self, edit brush: Brush, at: Vec2, melted: F32) {
  from = vec2(at.x, @below_eaves(at))
  depth = 1.8 + noise(vec2(at.x * 0.16, @hue * 50)) * 0.9 - smoothstep(4, 0, abs(at.x)) * 0.5
  brush.fill(box(from + vec2(0, 0.2), vec2(@reach, 1.5)), dark_wood)
  brush.fill(
    box(from + vec2(0, depth + 0.3), vec2(@reach + 1, depth), 1.4) + melted * 0.4,
    snow * (1 - smoothstep(-2.5, 0, from.y) * 0.2),
  )
}

fn Facade.paint_long_roof(self, edit brush: Brush, at: Vec2, melted: F32) {
  up = -@below_eaves(at)
  from = vec2(abs(at.x) + up * 0.62, up - @rise / 2)
  lumps = noise(vec2(at.x * 0.18, @hue * 50 + up * 0.15))
  brush.fill(box(from, vec2(@reach, @rise / 2 + 0.8)), dark_wood)
  brush.fill(
    box(from - vec2(0, 1), vec2(@reach, @rise / 2)),
    masonry(at * 1.3) * rgb(1.5, 0.7, 0.5),
  )
  brush.fill(
    box(from - vec2(0, 2.4), vec2(@reach + 1.5, @rise / 2 + 1), 2) - lumps + melted,
    snow * (0.76 + smoothstep(0, 4, up) * 0.16 + lumps * 0.08),
  )
}

fn Facade.paint_chimney(self, edit brush: Brush, at: Vec2) {
  from = at - @chimney()
  brush.fill(box(from - vec2(0, 6), vec2(2, 6)), masonry(at * 1.6) * rgb(1.5, 1, 0.85))
  brush.fill(box(from, vec2(2.7, 0.6)), dark_wood)
}

fn Facade.paint_spire(self, edit brush: Brush, at: Vec2, light: Light) {
  from = at + vec2(0, @wall + @rise + 16)
  copper = rgb(0.12, 0.3, 0.27) * (1 - from.x * 0.07)
  brush.fill(box(from - vec2(0, 11), vec2(5.5, 11)), @plaster())
  brush.fill(box(from - vec2(0, 6.5), vec2(2, 3.6), 1.9), light.lit_pane(dark_wood, 0.4))
  brush.fill(((from + vec2(0, 5)) * vec2(0.8, 1)).length() - 5, copper)
  brush.fill(
    max(abs(from.x) - 3.6 * smoothstep(-30, -6, from.y).powi(3) - 0.2, abs(from.y + 16) - 9),
    copper,
  )
  brush.fill(box(from, vec2(6.6, 0.8)), dark_wood)
  brush.fill((from + vec2(0, 25)).length() - 1, rgb(0.9, 0.65, 0.2))
}
