// The villagers, who carry lanterns at night.
import shading { Quad, Rgba, Vec2, abs, exp, fract, rgb, sin, vec2 }
import ../rules/villagers { Villager }
import ./brush { Brush, box, line }
import ./light { Light, lamplight }

// `hue` runs from 0 to 1.
pub data Figure { foot: Vec2, hue: F32, is_carrying: Bool }

pub fn Figure.of(villager: Villager) -> Figure {
  Figure {
    foot: vec2(F32(villager.x) + 0.5, F32(villager.street.y)),
    hue: shading.random(villager.street.left + villager.street.y),
    is_carrying: villager.errand is :carry(_, _),
  }
}

pub fn Figure.quad(self) -> Quad { Quad.square(@foot - vec2(0, 6), 12) }

pub fn Figure.paint(self, place: Vec2, light: Light) -> Rgba {
  at = place - @foot
  mirrored = vec2(abs(at.x), at.y)
  coat = rgb(0.5, 0.04, 0.04).mix(rgb(0.55, 0.16, 0.03), @hue)
  hand = if @is_carrying { vec2(3, -villagers.height) } else { vec2(2.9, -4.6) }
  stride = 0.7 + abs(sin(@foot.x * 0.7)) * 1.1

  var brush = Brush { pixel: light.pixel }
  brush.fill(line(mirrored, vec2(0.7, -3), vec2(stride, -0.4)) - 0.6, rgb(0.02, 0.02, 0.03))
  brush.fill(box(at + vec2(0, 5), vec2(3 + at.y * 0.2, 2.7), 0.8), coat)
  brush.fill(line(mirrored, vec2(1.4, -7), hand) - 0.6, coat * 0.7)

  head = (at + vec2(0, 9)).length() - 1.6
  brush.fill(head, rgb(0.9, 0.58, 0.42).mix(rgb(0.35, 0.18, 0.1), fract(@hue * 17)))
  brush.fill(min(max(head - 0.25, at.y + 9.3), (at + vec2(0, 11.2)).length() - 0.7), coat * 0.5)
  brush.fill(box(at + vec2(0, 7.4), vec2(1.7, 0.5), 0.4), rgb(0.9, 0.9, 0.85))

  lantern = at - (if @is_carrying { vec2(3, -3.5) } else { hand + vec2(0.5, 1.7) })
  glow = lamplight * (1 - light.day)
  brush.paint = brush.paint * (light.falling_on(place) + glow * 0.7).opaque()
  brush.fill(box(lantern, vec2(0.8, 1.1), 0.3), glow + 0.03)
  brush.paint + (glow * exp(-lantern.length_squared() * 0.12) * 0.35).with_alpha(0)
}
