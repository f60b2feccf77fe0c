// The sky, and the far ranges against it.
import shading { Rgb, Vec2, abs, exp, floor, fract, mix, noise, rgb, sin, smoothstep, vec2, white }
import ./brush { coverage }
import ./light { Light }

pub fn color_at(at: Vec2, light: Light, seed: F32) -> Rgb {
  haze = rgb(0.02, 0.035, 0.1)
    .mix(rgb(0.62, 0.72, 0.85), light.day)
    .mix(rgb(1, 0.42, 0.26), light.twilight * 0.8)
  zenith = rgb(0.003, 0.006, 0.03).mix(rgb(0.13, 0.3, 0.66), light.day)
  var color = zenith.mix(haze, smoothstep(-60, 170, at.y)) + night_sky(at, light)

  wisps = noise(vec2(at.x * 0.007 - light.seconds * 0.01, at.y * 0.05 + seed)) * 0.7
    + noise(vec2(at.x * 0.03 - light.seconds * 0.03, at.y * 0.16)) * 0.3
  color = color.mix(haze * 1.25, smoothstep(0.52, 0.85, wisps) * 0.7)

  for range in 0..3 { color = with_range(color, at, F32(range), haze, light, seed) }
  color
}

fn night_sky(at: Vec2, light: Light) -> Rgb {
  square = (at / 9).map(floor)
  luck = noise(square * 7.3)
  star = (square + 0.15 + vec2(fract(luck * 91), fract(luck * 517)) * 0.7) * 9
  twinkle = smoothstep(0.55, 1, luck) * (1.1 + 0.5 * sin(light.seconds * 2 + luck * 400))
  stars = exp(-(at - star).length_squared() * 5) * twinkle

  from_moon = at - vec2(690, mix(80, 30, (light.beam.progress - 1) * 3.5))
  moon =
    coverage(max(from_moon.length() - 11, 10 - (from_moon + vec2(4.5, 2)).length()), light.pixel)
  halo = exp(-from_moon.length() * 0.05) * 0.1
  rgb(0.95, 0.95, 0.85) * ((stars + moon + halo) * smoothstep(0.35, 0, light.day))
}

// Paints one range over what's behind it. Range 0 is the farthest, and the most lost in haze.
fn with_range(behind: Rgb, at: Vec2, range: F32, haze: Rgb, light: Light, seed: F32) -> Rgb {
  along = at.x * 0.009 + range * 31 + seed
  ridge = 72 + range * 48 + peaks(along) * 62 + peaks(along * 3.3) * 17 + peaks(along * 11) * 4
  depth = at.y - ridge

  // Each spur has a bright side and a dark one, which wander as they run down from the ridge.
  spur = along + (peaks(at.y * 0.09 + along * 2) - 0.4) * min(depth, 25) * 0.008
  facing = smoothstep(0.001, -0.001, peaks(spur + 0.01) - peaks(spur - 0.01))
  lit = light.ambient() * (0.9 - range * 0.18)
    + (light.sun_color() * 0.4 + light.ambient() * 0.7) * (facing * smoothstep(75, 0, depth))
  mist = 0.45 - range * 0.17 + smoothstep(0, 110, depth) * 0.4
  behind.mix(lit.min(white).mix(haze * rgb(0.72, 0.8, 0.95), mist), coverage(-depth, light.pixel))
}

// Noise with sharp summits at 0.
fn peaks(x: F32) -> F32 { abs(noise(vec2(x, 0.5)) * 2 - 1) }
