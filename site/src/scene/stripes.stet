// Draws the ice. A chart has one texel for each cell of the land, in the colour of the note that
// lies there, and the shader rounds those cells into smooth, glossy stripes.
import gpu
import graphics { Frame, RenderPass, Sampler, Texture, create_texture_by_drawing }
import shading {
  Quad, Rgb, Rgba, Vec2, black, exp, floor, rgb, saturate, sin, smoothstep, srgb, transparent, vec2,
  white,
}
import ../rules/ice { Ice, Layer }
import ../rules/land
import ../rules/trickles { Puddle }
import ../rules/village { Village }
import ./light { Light }
import ./relief

// `charted` has the layers that `frozen` shows.
pub type Stripes { relief: Texture, frozen: Texture, charted: List<Layer> = [] }

data Dab { at: Vec2, paint: Rgba }

pub fn Stripes.new(village: Village) -> Stripes {
  sampler = Sampler { repeats: false, mipmaps: false }
  Stripes {
    relief: relief.of(village),
    frozen: create_texture_by_drawing(
      land.width,
      land.height,
      transparent,
      (edit _) => {},
      sampler: sampler,
    ),
  }
}

// Ice grows and melts only at its newest end, so only that end has to be redrawn.
pub fn Stripes.follow(edit self, ice: Ice) {
  var dabs = List<Dab>()
  while @charted.last() is some(newest) and ice.layers.get(@charted.size - 1) != newest {
    dabs.append(dabs_of(newest.puddle, 0))
    _ = @charted.pop()
  }

  for layer in ice.layers[@charted.size..] {
    dabs.append(dabs_of(layer.puddle, 1))
    @charted.push(layer)
  }

  if not dabs.is_empty() {
    @frozen.redraw(none, (edit pass) => draw_dabs(edit pass, dabs))
  }
}

fn dabs_of(puddle: Puddle, opacity: F32) -> List<Dab> {
  paint = srgb(puddle.note.pitch.color).opaque() * opacity
  puddle.cells.map(cell => Dab { at: cell.center(), paint })
}

fn draw_dabs(edit pass: RenderPass, dabs: [Dab]) {
  pass.draw_quads(
    gpu.Buffer.of(dabs),
    :replace,
    dab => Quad.square(dab.at, 0.5),
    (_, dab) => dab.paint,
  )
}

// One frame's charts. `sharp` has the day's puddles as well as the ice, and `soft` is a blur of it.
pub data Chart { relief: Texture, frozen: Texture, sharp: Texture, soft: Texture }

pub fn Stripes.chart(self, edit frame: Frame, ice: Ice) -> Chart {
  frozen = @frozen
  sharp = frame.render_to_texture(land.width, land.height, transparent, (edit pass) => {
    pass.fill_with_alpha(:replace, pixel => frozen.load(pixel.column(), pixel.row()))
    draw_dabs(edit pass, ice.puddles.flat_map(puddle => dabs_of(puddle, 1)))
  })

  soft = frame.render_to_texture(land.width, land.height, transparent, (edit pass) => {
    pass.fill_with_alpha(:replace, pixel => blurred(sharp, pixel.position_2d(), vec2(0.8, 0.45)))
  })

  Chart { relief: @relief, frozen, sharp, soft }
}

fn read(chart: Texture, at: Vec2) -> Rgba { chart.sample(at / land.size) }

fn blurred(chart: Texture, at: Vec2, reach: Vec2) -> Rgba {
  mirrored = vec2(reach.x, -reach.y)
  (
    read(chart, at + reach) + read(chart, at - reach) + read(chart, at + mirrored)
      + read(chart, at - mirrored)
  ) / 4
}

// How much of the sun gets past the ice to a place, from 0 to 1.
pub fn Chart.sunshine(self, at: Vec2, light: Light) -> F32 {
  light.sunshine(at) * (1 - blurred(@frozen, light.beam.sunward_of(at), vec2(0.7, 0.7)).a)
}

// The coloured light that the ice throws on what's around it.
pub fn Chart.glow(self, at: Vec2) -> Rgb {
  (blurred(@soft, at, vec2(1.5, 1.5)) + blurred(@soft, at, vec2(3.5, 3.5))).rgb() * 0.2
}

pub fn Chart.paint(self, at: Vec2, light: Light) -> Rgba {
  mean = read(@soft, at)
  contact_shadow = black.opaque() * (read(@soft, at - vec2(0, 1.3)).a * 0.5)
  if mean.a < 0.05 { return contact_shadow }

  stripe = @stripe_at(at, mean.rgb() / mean.a) * light.note_glow()
  frozen = smoothstep(0.2, 0.7, read(@frozen, at).a / mean.a)
  wet = (stripe * (0.8 + sin(at.y * 1.5 + at.x * 0.6 - light.seconds * 5) * 0.2)).opaque() * 0.95
  edge = saturate((mean.a - 0.42) * 2.2 / light.pixel + 0.5)
  contact_shadow.mix(wet.mix(@polish(stripe, at, light).opaque(), frozen), edge)
}

// Of the four nearest cells' colours, this takes the one that's most like their blur. So the
// stripes have smooth edges, without blending two notes into the colour of a third.
fn Chart.stripe_at(self, at: Vec2, blur: Rgb) -> Rgb {
  corner = (at - 0.5).map(floor) + 0.5
  var sum = transparent
  for k in 0..4 {
    cell = read(@sharp, corner + vec2(F32(k % 2), F32(k / 2)))
    unlikeness = (cell.xyz() - blur.opaque().xyz()).length_squared() + 0.003
    sum += cell / unlikeness.powi(3)
  }

  (sum.rgb() + blur * 0.001) / (sum.a + 0.001)
}

// Ice hangs in folds, which catch the light along their ridges and at their edges.
fn Chart.polish(self, stripe: Rgb, at: Vec2, light: Light) -> Rgb {
  shape = read(@relief, at)
  rim = saturate(1 - read(@soft, at + vec2(-1.1, -1.1)).a)
  glaze =
    rgb(0.62, 0.85, 1) * (0.3 + light.day * 0.6) + light.sun_color() * light.sunshine(at) * 0.4
  brightness = shape.r * (0.85 + light.sunshine(at) * light.day * 0.15)
  (stripe * brightness).mix(glaze.min(white), saturate(0.02 + shape.g * 0.9 + rim * 0.6))
}
