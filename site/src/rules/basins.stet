// The hollows that give the ice its shapes. The whole hillside is fluted with gullies: one that
// fills is a column, and several side by side are a curtain. Each shelf of rock holds a terrace.
import shading { Vec2, noise, vec2 }
import ./village { Mountain, Village }

// The whole part of this numbers a gully, and the fraction says how far across it the place is.
pub fn gully_at(mountain: Mountain, at: Vec2) -> F32 {
  place = at + mountain.seed
  at.x / 10.5 + noise(place * vec2(0.04, 0.014)) * 1.1 + noise(place * vec2(0.09, 0.1)) * 0.25
}

// One step of a terrace, which is flat on top and rounded at the shoulders.
pub data Step { center: Vec2, half_size: Vec2 }

pub fn Step.holds(self, at: Vec2) -> Bool {
  from = (at - @center) / @half_size
  from.y < 1 and from.x.powi(8) + ((from.y - 1) / 2).powi(4) < 1
}

pub fn terrace_steps(village: Village) -> List<Step> {
  var steps = List<Step>()
  for shelf in village.rock_shelves {
    half_width = F32(shelf.right - shelf.left) / 2
    center = vec2(F32(shelf.left) + half_width, F32(shelf.y))
    steps.push(Step { center: center - vec2(0, 4), half_size: vec2(half_width * 0.7, 3) })
    steps.push(Step { center: center + vec2(0, 3), half_size: vec2(half_width + 3, 4) })
  }

  steps
}
