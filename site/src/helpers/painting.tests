// Helpers for the tests that ask a pan's own shader where it's painted, with no GPU.
import shading { Vec2, vec2 }
import ../scene/drips { Bead }
import ../scene/kitchenware { Look }
import ../scene/light { Light }

// Whether the pan itself is painted here, and not just its glow, at this moment of its wobble.
pub fn is_painted(look: Look, place: Vec2, seconds: F32 = 0) -> Bool {
  look.paint(place, Light(0, seconds, 0.01, 0)).a > 0.999
}

pub fn is_painted_near(look: Look, place: Vec2) -> Bool {
  [vec2(0, 0), vec2(1, 0), vec2(-1, 0), vec2(0, 1), vec2(0, -1)].any(
    offset => is_painted(look, place + offset)
  )
}

// The middle of each cell in which a pan is painted, from the top down.
pub fn painted_places(look: Look) -> List<Vec2> {
  List
    .filled_by(41 * 30, k => look.foot + vec2(F32(k % 41 - 20), F32(k / 41) - 29.5))
    .filter(place => is_painted(look, place))
}

// Some of this drop's edge is behind no pan.
pub fn can_be_seen(bead: Bead, looks: [Look]) -> Bool {
  near = looks.filter(look => (look.foot - bead.at).length() < 30)
  List
    .filled_by(16, k => bead.at + shading.direction(F32(k) * 0.3927) * bead.radius)
    .any(edge => not near.any(look => is_painted(look, edge)))
}
