// The pans. Each is drawn cut away, to show how full it is and the colour of its note.
import shading { Quad, Rgb, Rgba, Vec2, abs, direction, exp, mix, rgb, saturate, sin, srgb, vec2 }
import ../rules/land { Cell }
import ../rules/pans { Kind, Note, Pan }
import ../rules/scale { Pitch }
import ../rules/water { fading_ticks }
import ./brush { Brush, box, line }
import ./light { Light }

const outline = 0.55

// How far a pan that's just been struck rocks to each side, in radians.
const wobble = 0.04

// How far a pan turns when it tips, in radians. It still catches drops, so a shallow one turns less
// and stays as wide as its mouth.
table full_tilt_of(kind: Kind) -> F32 {
  :stockpot or :milk_pan  => 1.45
  :casserole or :saucepan => 1.0
  :skillet                => 0.5
}

// How a pan looks, which follows the pan itself smoothly. `level`, `tilt`, `ringing` and `opacity`
// run from 0 to 1. `glow` is the colour of the note that's ringing.
pub data Look {
  foot: Vec2,
  half_size: Vec2,
  side: F32,
  full_tilt: F32,
  metal: Rgb,
  has_ears: Bool,
  water: Rgb,
  glow: Rgb = shading.black,
  level: F32 = 0,
  tilt: F32 = 0,
  ringing: F32 = 0,
  opacity: F32 = 1,
  is_chosen: Bool = false,
}

pub table metal_of(kind: Kind) -> u32 {
  :stockpot  => 0xb9c2cf
  :casserole => 0xf0e6d2
  :saucepan  => 0xdb8450
  :skillet   => 0x596070
  :milk_pan  => 0xffffff
}

// The other kinds have one long handle.
pub fn has_ears(kind: Kind) -> Bool { kind is :stockpot | :casserole }

pub fn Look.of(pan: Pan) -> Look {
  Look {
    foot: foot_of(pan),
    half_size: vec2(F32(pan.kind.radius) + 0.5, F32(pan.kind.depth) / 2),
    side: F32(pan.pouring_side()),
    full_tilt: full_tilt_of(pan.kind),
    metal: srgb(metal_of(pan.kind)),
    has_ears: has_ears(pan.kind),
    water: srgb(pan.pitch().color),
  }
}

fn foot_of(pan: Pan) -> Vec2 { pan.at.center() - vec2(0, 0.5) }

// Where a pan would have to be, to rest just as this is drawn.
pub fn Look.base(self) -> Cell { Cell.under(@foot + vec2(0, 0.5)) }

// Shows the water that's in the pan, with any that it has still to pour out.
pub fn Look.fill(edit self, pan: Pan, unpoured: [Note]) {
  pitch = unpoured.first()?.pitch else pan.water.last()?.pitch else pan.pitch()
  @water = srgb(pitch.color)
  @level = min(F32(pan.water.size + unpoured.size) / pans.capacity, 1)
}

// Shows the pan as full as it has to be to play this pitch. So in spring it's seen to unfill.
pub fn Look.ring(edit self, pan: Pan, pitch: Pitch) {
  @glow = srgb(pitch.color)
  @water = @glow
  @level = F32(pan.kind.top - Int(pitch) + 1) / pans.pitches_per_pan
  @ringing = 1
}

// `seconds` have passed on the screen, and `ticks` in the world.
pub fn Look.move(edit self, pan: Pan, is_pouring: Bool, seconds: F32, ticks: F32) {
  @tilt = mix(if is_pouring { 1 } else { 0 }, @tilt, exp(-ticks * 0.13))
  @foot = foot_of(pan).mix(@foot, exp(-seconds * 30))
  @ringing *= exp(-seconds * 4)
}

// A pan that's put away pales at once, but can be seen until its last drop has left it.
pub fn Look.fade(edit self, pan: Pan, tick: Int) {
  @opacity = match pan.whereabouts {
    :out | :out_for_spring => 1
    :fading(until) => saturate(F32(until - tick) / fading_ticks).sqrt() * 0.8
    :inside(_) => 0
  }
}

// A tipping pan rests on its lowest corner.
fn Look.center(self) -> Vec2 {
  turn = direction(@tilt * @full_tilt)
  @foot - vec2(0, @half_size.y * turn.x + @half_size.x * turn.y)
}

pub fn Look.quad(self) -> Quad { Quad.square(@center(), 24) }

pub fn Look.paint(self, place: Vec2, light: Light) -> Rgba {
  angle = @tilt * @full_tilt + sin(light.seconds * 40) * @ringing * wobble
  at = ((place - @center()) * vec2(@side, 1)).rotate(direction(-angle))
  gleam = 0.7 + exp(-(at.x * @side / @half_size.x + 0.5).powi(2) * 5) * 0.5
  metal = @metal * gleam * (light.falling_on(place) * 0.7 + 0.1 + light.day * 0.2)
  (body, whole) = (@body(at), @whole(at))
  surface = mix(@half_size.y - 3, 0.8 - @half_size.y, @level)
    + sin(at.x + light.seconds * 14) * @ringing * 0.5

  var brush = Brush { pixel: light.pixel }
  brush.fill(-1000, @glow, exp(-at.length_squared() / 130) * @ringing)
  if @is_chosen { brush.fill(whole - 1.8, rgb(1, 1, 1)) }
  brush.fill(whole - outline, rgb(0.012, 0.012, 0.025))
  brush.fill(whole, metal)
  brush.fill(body + 1.3, metal * 0.2 + @water * 0.14)

  // Water that faded with its pan would look like another pitch.
  brush.paint = brush.paint * @opacity
  water_opacity = if @level > 0 { 1 } else { @opacity }
  brush.fill(max(body + 1.3, surface - at.y), @water * light.note_glow(), water_opacity)
  brush.paint
}

// How far a place is from the pan, if that were at rest where the world has it, at this tilt. It's
// negative on the pan.
pub fn gap_to(pan: Pan, place: Vec2, tilt: F32 = 0) -> F32 {
  Look { ..Look.of(pan), tilt }.gap_to(place)
}

// This counts all that it wobbles through as it rings.
pub fn Look.gap_to(self, place: Vec2) -> F32 {
  at = ((place - @center()) * vec2(@side, 1)).rotate(direction(-@tilt * @full_tilt))
  @whole(at) - outline - at.length() * @ringing * wobble
}

fn Look.whole(self, at: Vec2) -> F32 {
  rim = box(at + vec2(0, @half_size.y), vec2(@half_size.x + 0.8, 0.65), 0.6)
  min(min(@body(at), rim), @handles(at))
}

fn Look.body(self, at: Vec2) -> F32 {
  max(box(at + vec2(0, 3), @half_size + vec2(0, 3), 2.8), -at.y - @half_size.y)
}

fn Look.handles(self, at: Vec2) -> F32 {
  corner = vec2(@half_size.x, 1.8 - @half_size.y)
  if @has_ears {
    return abs(box(vec2(abs(at.x), at.y - 1) - corner, vec2(2.6, 1.3), 1.2)) - 0.45
  }

  line(at * vec2(-1, 1), corner, corner + vec2(@half_size.x + 1, -2.5)) - 0.75
}
