// Icicles, and the clear drops that fall from them.
import shading { Quad, Rgb, Rgba, Vec2, abs, rgb, saturate, sin, smoothstep, srgb, vec2 }
import ../rules/drops { Drop, slowness, swelling_ticks }
import ../rules/icicles { Icicle }
import ../rules/trickles { Trickle }
import ../rules/world { World }
import ./brush { Brush, coverage, line }
import ./light { Light }

pub data Spike { root: Vec2, length: F32 }

pub fn Spike.of(icicle: Icicle) -> Spike {
  Spike { root: icicle.root.center(), length: F32(icicle.length) }
}

// All of an icicle is lit as its tip is, since that's what makes it drip.
pub fn Spike.tip(self) -> Vec2 { @root + vec2(0, @length) }

pub fn Spike.quad(self) -> Quad {
  Quad.rectangle(@root + vec2(0, @length / 2), vec2(3.5, @length), 0)
}

// Half its width, this far below its root. It draws back as `thaw` goes from 0 to 1.
fn Spike.radius_at(self, depth: F32, thaw: F32) -> F32 {
  (0.4 + @length * 0.06) * saturate(1 - thaw - depth / @length)
}

// How far a place is from what's drawn of it. That's negative inside.
pub fn Spike.gap_to(self, place: Vec2, thaw: F32) -> F32 {
  at = place - @root
  depth = min(max(at.y, 0), @length * (1 - thaw))
  (at - vec2(0, depth)).length() - @radius_at(depth, thaw)
}

// `sunshine` is how much of the sun reaches it, from 0 to 1.
pub fn Spike.paint(self, place: Vec2, light: Light, sunshine: F32) -> Rgba {
  at = place - @root
  radius = @radius_at(at.y, light.thaw)
  glint = smoothstep(0.9, 1, sin(light.seconds * 2 + @root.x * 12.9 + @root.y * 7.7))
  shade = light.ambient() * 1.5 + rgb(0.05, 0.12, 0.12)
  color = (shade + light.sun_color() * (sunshine * (0.42 + glint))) * (1 - at.x * 0.4)
  color.opaque()
    * (coverage(abs(at.x) - radius, light.pixel) * saturate(radius * 3 / light.pixel) * 0.92)
}

// `streak` is how far it has fallen in the last moment. One that `is_in_front` is drawn over the
// pans.
pub data Bead { at: Vec2, radius: F32, streak: F32, is_in_front: Bool = false }

pub fn Bead.of(drop: Drop, tick: Int) -> Bead {
  age = F32(tick - drop.falls_at)
  fallen = max(age, 0).powi(2) / slowness

  // A flicked drop shows at once, even in a pause.
  least: F32 = if drop.flicked_from is none { 0 } else { 0.6 }
  Bead {
    at: drop.tip.center() + vec2(0, fallen),
    radius: 1.45 * max(saturate(1.2 + age / swelling_ticks), least),
    streak: min(fallen, max(age, 0) * 0.14),
  }
}

// Twins are drawn this many cells apart, which is just over a drop's width.
const twin_spacing = 3

// They have parted after this many ticks, which is before a drop has fallen its first row.
const parting_ticks = 6

// A drop that's bound for a pan has to be seen, even if that has tipped up over it. If two of the
// sun's leave one tip together, the second veers toward the pan's middle.
pub fn beads_of(world: World) -> List<Bead> {
  var beads = List<Bead>()
  for k, drop in world.drops {
    var bead = Bead.of(drop, world.tick)
    at = drop.place_at(world.tick)
    if world.water.pans.first_where(pan => pan.catches(at, drop.floor)) is some(pan) {
      twins = world.drops[..k].count(other => other == drop)
      spacing = if at.x < pan.at.x { twin_spacing } else { -twin_spacing }
      bead.at.x += F32(twins * spacing) * saturate(F32(world.tick - drop.falls_at) / parting_ticks)
      bead.is_in_front = true
    }

    beads.push(bead)
  }

  beads
}

pub fn Bead.quad(self) -> Quad { Quad.square(@at, @streak + 3) }

pub fn Bead.paint(self, place: Vec2, light: Light) -> Rgba {
  at = place - @at
  body = line(at, Vec2.zero(), vec2(0, -@streak)) - @radius * saturate(1 + at.y / (@streak + 1.5))

  // The dark edge keeps it visible against snow and plaster.
  var brush = Brush { pixel: light.pixel }
  brush.fill(body - 0.45, rgb(0.03, 0.08, 0.2), @radius * 0.7)
  brush.fill(body, rgb(0.95, 0.98, 1), saturate(@radius))
  brush.paint
}

// The last few cells that one thread of a trickle has run through.
pub data Thread { head: Vec2, tail: Vec2, color: Rgb }

pub fn threads_of(trickle: Trickle) -> List<Thread> {
  color = srgb(trickle.note.pitch.color)
  if trickle.delay > 0 { return [] }
  trickle.courses.map(course => Thread {
    head: course.after(trickle.steps).center(),
    tail: course.after(max(trickle.steps - 3, 0)).center(),
    color,
  })
}

pub fn Thread.quad(self) -> Quad { Quad.square(@head, 4.5) }

pub fn Thread.paint(self, place: Vec2, light: Light) -> Rgba {
  var brush = Brush { pixel: light.pixel }
  brush.fill(line(place, @tail, @head) - 0.85, @color)
  if @head != @tail {
    brush.fill((place - @head).length() - 0.4, rgb(1, 1, 1), 0.8)
  }

  brush.paint
}
