// A note as it's seen. The drop springs back out of the pan in the note's colour, and turns into a
// quaver as it rises.
import shading { Quad, Rgb, Rgba, Vec2, abs, direction, exp, sin, smoothstep, srgb, vec2 }
import ../rules/world { Strike }
import ./brush { Brush, line }
import ./light { Light }

pub const lifetime: F32 = 1.3

// `age` is in real seconds, so that notes can still be read when the days are hurried.
pub data Splash { at: Vec2, color: Rgb, size: F32, drift: F32, age: F32 = 0 }

// A deeper note makes a larger splash.
pub fn Splash.of(strike: Strike) -> Splash {
  Splash {
    at: strike.at.center(),
    color: srgb(strike.note.pitch.color),
    size: 1.35 - F32(Int(strike.note.pitch)) * 0.028,
    drift: shading.random(strike.note.tick + strike.at.x) * 2 - 1,
  }
}

pub fn Splash.quad(self) -> Quad { Quad.square(@at - vec2(0, 8 * @size), 26 * @size) }

pub fn Splash.paint(self, place: Vec2, light: Light) -> Rgba {
  at = (place - @at) / @size
  var brush = Brush { pixel: light.pixel / @size }

  ring = abs(at.length() - 16 * (1 - exp(-@age * 4))) - 0.45
  brush.fill(ring, @color, smoothstep(0.6, 0, @age))
  for k in 1..=2 {
    spray = vec2(F32(k) * 9 * @age, (70 * @age - 44 + F32(k) * 8) * @age)
    brush.fill((vec2(abs(at.x), at.y) - spray).length() - 0.8, @color, smoothstep(0.5, 0.3, @age))
  }

  head = vec2(@drift * sin(@age * 1.8) * 9, -22 * (1 - exp(-@age * 2.2)))
  quaver = quaver_at(at - head, smoothstep(0.1, 0.35, @age))
  fading = smoothstep(lifetime, lifetime - 0.45, @age)
  brush.fill(quaver - 0.75, @color * 0.04, fading)
  brush.fill(quaver, @color, fading)
  brush.paint
}

// With no `growth`, it's only the drop.
fn quaver_at(at: Vec2, growth: F32) -> F32 {
  head = (at.rotate(direction(0.45)) * vec2(0.8, 1)).length() - 1.9
  top = vec2(1.8, -7.5 * growth)
  stem = line(at, vec2(1.8, -0.5), top) - 0.5
  flag = line(at, top, top + vec2(2.6, 2.4) * growth) - 0.6
  min(head, min(stem, flag))
}
