// The icicles, on the eaves and on the ice.
import random { Rng }
import ./ice { Ice }
import ./land { Cell }
import ./pans { Pan }
import ./village { Village }

// In the sun, an icicle drips once every `period` beats.
pub data Icicle { root: Cell, length: Int, period: Int, phase: Int }

// A few long icicles drip at these periods, which weave in and out of step. The rest are slow.
const lively_periods = [4, 6, 6, 8, 12]

// Every tip is at least this far above its street, so that any pan can catch its drops.
const headroom = 16

pub fn Icicle.tip(self) -> Cell { Cell.near(@root.x, @root.y + @length) }
pub fn Icicle.is_lively(self) -> Bool { lively_periods.has(@period) }
pub fn Icicle.is_due(self, beat: Int) -> Bool { (beat + @phase) % @period == 0 }

pub fn Icicle.drips_into(self, pan: Pan, village: Village) -> Bool {
  pan.catches(@tip(), village.floor_below(@tip()))
}

pub spec fn Icicle.ends_at(self, cell: Cell) -> Bool {
  cell.x == @root.x and cell.y == (@root.y + @length).clamp(0, land.height - 1)
}

fn Icicle.random(edit rng: Rng, root: Cell, is_lively: Bool) -> Icicle {
  Icicle {
    root,
    length: if is_lively { rng.between(9, 13) } else { 2 + rng.below(3) * rng.below(4) },
    period: if is_lively { lively_periods[rng.below(5)] } else { rng.between(300, 900) },
    phase: rng.below(900),
  }
}

pub fn hang_from_eaves(village: Village, edit rng: Rng) -> List<Icicle> {
  var icicles = List<Icicle>()
  for house in village.houses {
    for root in house.eaves() {
      room = house.ground - headroom - root.y
      is_lively = room >= 9 and (root.x + house.seed) % 23 == 0
      icicle = Icicle.random(edit rng, root, is_lively)
      icicles.push(Icicle { ..icicle, length: min(icicle.length, room) })
    }
  }

  icicles
}

// The icicles that the ice feeds, which hang from the points of its hem. Each column keeps its own
// rhythm as the ice grows down it. A point has one icicle, however many layers lie on it.
pub fn hang_from_ice(ice: Ice) -> List<Icicle> {
  var icicles = List<Icicle>(), roots = Set<Cell>()
  for layer in ice.layers {
    for cell in layer.puddle.cells {
      if is_point_of(ice, cell) and roots.add(cell) {
        var rng = random.new(cell.x)
        icicles.push(Icicle.random(edit rng, cell, cell.x % 11 == 0))
      }
    }
  }

  icicles
}

fn is_point_of(ice: Ice, cell: Cell) -> Bool {
  [(0, 1), (-1, 1), (1, 1), (0, 4)].all(
    ((dx, dy)) => not ice.covers(Cell.near(cell.x + dx, cell.y + dy))
  ) and ice.covers(Cell.near(cell.x, cell.y - 6))
}
