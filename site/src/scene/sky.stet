// The sky, and the far ranges against it.
import shading { Rgb, Vec2, abs, exp, floor, fract, mix, noise, rgb, sin, smoothstep, vec2, white }
import ./brush { coverage }
import ./light { Light }

pub fn color_at(at: Vec2, light: Light, seed: F32) -> Rgb {
  haze = rgb(0.02, 0.035, 0.1)
    .mix(rgb(0.62, 0.72, 0.85), light.day)
    .mix(rgb(1, 0.42, 0.26), light.twilight * 0.8)
  zenith = rgb(0.003, 0.006, 0.03).mix(rgb(0.13, 0.3, 0.66), light.day)
  var color = zenith.mix(haze, smoothstep(-60, 170, at.y)) + night_sky(at, light)

  wisps = noise(vec2(at.x * 0.007 - light.seconds * 0.01, at.y * 0.05 + seed)) * 0.7
    + noise(vec2(at.x * 0.03 - light.seconds * 0.03, at.y * 0.16)) * 0.3
  color = color.mix(haze * 1.25, smoothstep(0.52, 0.85, wisps) * 0.7)

  for range in 0..3 { color = with_range(color, at, F32(range), haze, light, seed) }
  color
}

fn night_sky(at: Vec2, light: Light) -> Rgb {
  square = (at / 9).map(floor)
  luck = noise(square * 7.3)
  star = (square + 0.15 + vec2(fract(luck * 91), fract(luck * 517)) * 0.7) * 9
  twinkle = smoothstep(0.55, 1, luck) * (1.1 + 0.5 * sin(light.seconds * 2 + luck * 400))
  stars = exp(-(at - star).length_squared() * 5) * twinkle

  from_moon = at - vec2(690, mix(80, 30, (light.beam.progress - 1) * 3.5))
  moon =
    coverage(max(from_moon.length() - 11, 10 - (from_moon + vec2(4.5, 2)).length()), light.pixel)
  halo = exp(-from_moon.length() * 0.05) * 0.1
  rgb(0.95, 0.95, 0.85) * ((stars + moon + halo) * smoothstep(0.35, 0, light.day))
}

// Paints one range over what's behind it. Range 0 is the farthest, and the most lost in haze.
fn with_range(behind: Rgb, at: Vec2, range: F32, haze: Rgb, light: Light, seed: F32) -> Rgb {
  along = at.x * 0.0085 + range * 31.4 + seed
  ridge = 52
    + range * 52
    + abs(across_peak(along)) * 62
    + noise(vec2(along * 0.9, 3)) * 50
    + abs(across_peak(along * 5.3)) * 7
  depth = at.y - ridge

  // Each peak has a bright side and a dark one, which meet in a zigzag below its summit.
  spur = across_peak(along + (abs(across_peak(at.y * 0.05)) - 0.3) * min(depth, 30) * 0.012)
  facing = smoothstep(0.004, -0.004, spur) * smoothstep(-0.5, -0.25, spur)
  shade = light.ambient().min(rgb(0.3, 0.42, 0.68))
  lit = shade * (0.9 - range * 0.18)
    + (light.sun_color() * 0.4 + shade * 0.7) * (facing * smoothstep(75, 0, depth))
  mist = 0.45 - range * 0.12 + smoothstep(0, 110, depth) * 0.55
  behind.mix(lit.min(white).mix(haze * rgb(0.92, 0.95, 1.03), mist), coverage(-depth, light.pixel))
}

// This runs from -0.5 to 0.5 across each of a row of uneven peaks, and is 0 at their summits.
fn across_peak(x: F32) -> F32 { fract(x + noise(vec2(x * 0.8, 0.5)) * 0.5) - 0.5 }
