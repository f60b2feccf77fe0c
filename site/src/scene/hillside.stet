// The mountain, its streets and its shelves of rock, as they'd look in white light.
import shading { Quad, Rgb, Rgba, Vec2, abs, floor, fract, modulo, noise, rgb, smoothstep, vec2 }
import ../rules/village { Ledge, Mountain, wall_depth }
import ./brush { Brush, box }
import ./light { Light, snow }

const slate = rgb(0.17, 0.16, 0.23)

pub fn paint_mountain(mountain: Mountain, at: Vec2, light: Light) -> Rgba {
  depth = at.y - mountain.skyline(at.x)
  place = at + mountain.seed * 7

  // The rock is in tilted beds, cracked into blocks.
  bed = place.y * 0.075 + place.x * 0.012 + noise(place * 0.025) * 1.6 + noise(place * 0.14) * 0.22
  block = floor(place.x * 0.07 + noise(vec2(floor(bed) * 3.7, place.y * 0.05)) * 1.5)
  tone = 0.72 + noise(vec2(block, floor(bed)) * 5.3) * 0.6 - fract(bed) * 0.22

  // Snow lies in long drifts, and covers the summit ridge.
  var drift = noise(place * vec2(0.014, 0.045)) * 0.62
    + noise(place * vec2(0.06, 0.16)) * 0.2
    + (1 - fract(bed)) * 0.12
    + smoothstep(42, 0, depth) * 0.42

  var brush = Brush { pixel: light.pixel }
  brush.fill(0.5 - depth, slate * tone)
  grass = rgb(0.08, 0.22, 0.06).mix(rgb(0.3, 0.46, 0.09), smoothstep(0.3, 0.9, drift))
  brush.fill(max(-depth, (0.46 - light.thaw * 0.16 - drift) * 25), grass)

  drift -= light.thaw * (0.35 + smoothstep(40, 110, at.y) * light.thaw * 0.6)
  brush.fill(max(-depth, (0.41 - drift) * 25), slate * 0.5, 0.4)
  brush.fill(max(-depth, (0.44 - drift) * 25), snow * (0.54 + smoothstep(0.42, 0.9, drift) * 0.38))
  brush.paint
}

pub fn ledge_quad(ledge: Ledge) -> Quad {
  Quad.rectangle(
    middle_of(ledge) + vec2(0, 15),
    vec2(F32(ledge.right) - F32(ledge.left) + 28, 36),
    0,
  )
}

fn middle_of(ledge: Ledge) -> Vec2 {
  vec2((F32(ledge.left) + F32(ledge.right) + 1) / 2, F32(ledge.y))
}

// A street rests on an arcade, whose feet are lost in a bank of snow.
pub fn paint_street(street: Ledge, place: Vec2, light: Light) -> Rgba {
  (at, half) = (place - middle_of(street), (F32(street.right) - F32(street.left)) / 2 + 1)
  span = half * 2 / floor(half / 8)
  arch = vec2(modulo(at.x + half, span) - span / 2, min(at.y - 11.5, 0)).length() - span * 0.34
  wall = max(abs(at.x) - half + 0.8, abs(at.y - 10) - 10)
  bank = wall_depth
    - 1
    + noise(vec2(place.x * 0.09, half)) * 4
    + smoothstep(half - 3, half + 14, abs(at.x)) * 20

  var brush = Brush { pixel: light.pixel }
  brush.fill(wall, masonry(place) * (0.6 + smoothstep(2, 6, at.y) * 0.4))
  brush.fill(max(wall, arch - 1.2), rgb(0.4, 0.37, 0.36))
  brush.fill(max(wall, arch), slate * (0.25 + smoothstep(6, 26, at.y) * 0.6))
  brush.fill(box(at - vec2(0, 1.5), vec2(half, 1.5)), rgb(0.33, 0.3, 0.3))
  brush.fill(
    bank - at.y,
    snow_or_turf(place, light) * 0.7,
    smoothstep(wall_depth + 17, wall_depth + 4, at.y).powi(2),
  )
  cap_with_snow(edit brush, at, half, place, light)
  brush.paint
}

pub fn masonry(at: Vec2) -> Rgb {
  course = at.y / 2.2
  along = at.x / 4 + floor(course) * 0.37
  joint = smoothstep(0, 0.2, min(fract(course), fract(along) * 2))
  rgb(0.3, 0.27, 0.27)
    * (0.55 + joint * 0.25 + noise(vec2(floor(along), floor(course)) * 3.7) * 0.35)
}

pub fn paint_shelf(shelf: Ledge, place: Vec2, light: Light) -> Rgba {
  (at, half) = (place - middle_of(shelf), (F32(shelf.right) - F32(shelf.left)) / 2 + 1)
  crag = noise(vec2(place.x * 0.3, F32(shelf.y)))
  underside = (1 - (at.x / half).powi(2)) * (6 + crag * 5) + 1

  var brush = Brush { pixel: light.pixel }
  brush.fill(max(1 - at.y, at.y - underside), slate * (0.4 + crag * 0.3), 1 - at.y / 14)
  cap_with_snow(edit brush, at, half, place, light)
  brush.paint
}

fn cap_with_snow(edit brush: Brush, at: Vec2, half: F32, place: Vec2, light: Light) {
  lumps = noise(vec2(place.x * 0.22, half)) * 0.9
  cap = box(at - vec2(0, 0.4 + lumps), vec2(half + 0.8, 1.1 + lumps), 1.1)
  brush.fill(cap, snow_or_turf(place, light))
}

fn snow_or_turf(at: Vec2, light: Light) -> Rgb {
  snow.mix(rgb(0.24, 0.44, 0.1), smoothstep(0, 0.5, light.snow_melted(at)))
}
