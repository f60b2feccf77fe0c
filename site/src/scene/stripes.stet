// Rounds the charted cells of ice into smooth, glossy stripes.
import shading {
  Rgb, Rgba, Vec2, black, floor, rgb, saturate, sin, smoothstep, transparent, vec2, white,
}
import ./chart { Chart, blurred, read }
import ./light { Light }

// How much of the sun gets past the ice to a place, from 0 to 1.
pub fn sunshine(ice: Chart, at: Vec2, light: Light) -> F32 {
  light.sunshine(at) * (1 - blurred(ice.frozen, light.beam.sunward_of(at), vec2(0.7, 0.7)).a)
}

// The coloured light that the ice throws on what's around it.
pub fn glow(ice: Chart, at: Vec2) -> Rgb {
  (blurred(ice.soft, at, vec2(1.5, 1.5)) + blurred(ice.soft, at, vec2(3.5, 3.5))).rgb() * 0.2
}

pub fn paint(ice: Chart, at: Vec2, light: Light) -> Rgba {
  mean = read(ice.soft, at)
  contact_shadow = black.opaque() * (read(ice.soft, at - vec2(0, 1.3)).a * 0.5)
  if mean.a < 0.05 { return contact_shadow }

  stripe = stripe_at(ice, at, mean.rgb() / mean.a) * light.note_glow()
  frozen = smoothstep(0.2, 0.7, read(ice.frozen, at).a / mean.a)
  wet = (stripe * (0.8 + sin(at.y * 1.5 + at.x * 0.6 - light.seconds * 5) * 0.2)).opaque() * 0.95
  edge = saturate((mean.a - 0.42) * 2.2 / light.pixel + 0.5)
  contact_shadow.mix(wet.mix(polish(ice, stripe, at, light).opaque(), frozen), edge)
}

// Of the four nearest cells' colours, this takes the one that's most like their blur. So the
// stripes have smooth edges, without blending two notes into the colour of a third.
fn stripe_at(ice: Chart, at: Vec2, blur: Rgb) -> Rgb {
  corner = (at - 0.5).map(floor) + 0.5
  var sum = transparent
  for k in 0..4 {
    cell = read(ice.sharp, corner + vec2(F32(k % 2), F32(k / 2)))
    unlikeness = (cell.xyz() - blur.opaque().xyz()).length_squared() + 0.003
    sum += cell / unlikeness.powi(3)
  }

  (sum.rgb() + blur * 0.001) / (sum.a + 0.001)
}

// Ice hangs in folds, which catch the light along their ridges and at their edges.
fn polish(ice: Chart, stripe: Rgb, at: Vec2, light: Light) -> Rgb {
  shape = read(ice.relief, at)
  rim = saturate(1 - read(ice.soft, at + vec2(-1.1, -1.1)).a)
  glaze =
    rgb(0.62, 0.85, 1) * (0.3 + light.day * 0.45) + light.sun_color() * light.sunshine(at) * 0.4
  brightness = shape.r * (1 - (1 - light.sunshine(at)) * light.day * 0.34)
  (stripe * brightness).mix(glaze.min(white), saturate(0.02 + shape.g * 0.9 + rim * 0.6))
}
