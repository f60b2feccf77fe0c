// The pine trees, which are only scenery.
import random
import shading { Quad, Rgba, Vec2, abs, noise, rgb, vec2 }
import ../rules/land { Cell }
import ../rules/village { Village, wall_depth }
import ./brush { Brush, box }
import ./light { Light, snow }

pub data Pine { foot: Vec2, height: F32 }

// They stand along the ridge, which goes on beyond the land in a wide window, and on the shelves.
pub fn plant(village: Village) -> List<Pine> {
  var rng = random.new(village.houses[0].seed), pines = List<Pine>()
  for _ in 0..230 {
    x = F32(rng.between(-300, land.width + 300))
    is_beside_land = x < 0 or x > land.width
    y = village.mountain.skyline(x) + F32(rng.between(3, if is_beside_land { 200 } else { 26 }))
    if y > 95 {
      pines.push(Pine { foot: vec2(x, y), height: F32(rng.between(15, 30)) })
    }
  }

  for shelf in village.rock_shelves {
    for _ in 0..rng.below(3) {
      foot = shelf.spot(rng.between(shelf.left, shelf.right)).center()
      pines.push(Pine { foot, height: F32(rng.between(10, 21)) })
    }
  }

  pines.retain(pine => not is_on_arcade(village, Cell.under(pine.foot)))
  pines.sorted_by(pine => Cell.under(pine.foot).y)
}

fn is_on_arcade(village: Village, cell: Cell) -> Bool {
  village.floor_below(Cell.near(cell.x, cell.y - wall_depth - 4)) < cell.y
}

pub fn Pine.quad(self) -> Quad {
  Quad.rectangle(@foot - vec2(0, @height / 2), vec2(@height * 0.7, @height + 1), 0)
}

pub fn Pine.paint(self, place: Vec2, light: Light) -> Rgba {
  at = (place - @foot) / @height
  ragged = noise(place * vec2(0.9, 0.3)) - 0.5
  var brush = Brush { pixel: light.pixel / @height }
  brush.fill(box(at, vec2(0.025, 0.2)), rgb(0.06, 0.035, 0.025))
  for tier in 0..4 {
    down = at.y + 0.52 + F32(tier) * 0.16
    length = 0.4 - F32(tier) * 0.05
    bough = max(abs(at.x) - down * (0.72 - F32(tier) * 0.07), down - length + ragged * 0.07)
    brush.fill(bough, rgb(0.03, 0.11, 0.08) * (1.5 - down / length))
    brush.fill(max(bough, down - length * 0.72 - ragged * 0.14 + light.thaw * 0.7), snow * 0.75)
  }

  brush.paint
}
