// Icicles, and the drops that fall from them.
import random { Rng }
import ./ice { Ice }
import ./land { Cell }
import ./pans { Pan, Swing }
import ./sun { ticks_per_beat }
import ./village { Village }

// In the sun, an icicle drips once every `period` beats.
pub data Icicle { root: Cell, length: Int, period: Int, phase: Int }

// A few long icicles drip at these periods, which weave in and out of step. The rest are slow.
const lively_periods = [4, 6, 6, 8, 12]

// Every tip is at least this far above its street, so that any pan can catch its drops.
const headroom = 16

pub fn Icicle.tip(self) -> Cell { Cell.near(@root.x, @root.y + @length) }
pub fn Icicle.is_lively(self) -> Bool { lively_periods.has(@period) }
pub fn Icicle.is_due(self, beat: Int) -> Bool { (beat + @phase) % @period == 0 }

pub fn Icicle.drips_into(self, pan: Pan, village: Village) -> Bool {
  pan.catches(@tip(), village.floor_below(@tip()))
}

pub spec fn Icicle.ends_at(self, cell: Cell) -> Bool {
  cell.x == @root.x and cell.y == (@root.y + @length).clamp(0, land.height - 1)
}

fn Icicle.random(edit rng: Rng, root: Cell, is_lively: Bool) -> Icicle {
  Icicle {
    root,
    length: if is_lively { rng.between(9, 13) } else { 2 + rng.below(3) * rng.below(4) },
    period: if is_lively { lively_periods[rng.below(5)] } else { rng.between(300, 900) },
    phase: rng.below(900),
  }
}

pub fn hang_from_eaves(village: Village, edit rng: Rng) -> List<Icicle> {
  var icicles = List<Icicle>()
  for house in village.houses {
    for root in house.eaves() {
      room = house.ground - headroom - root.y
      is_lively = room >= 9 and (root.x + house.seed) % 23 == 0
      icicle = Icicle.random(edit rng, root, is_lively)
      icicles.push(Icicle { ..icicle, length: min(icicle.length, room) })
    }
  }

  icicles
}

// The icicles that the ice feeds, which hang from the points of its hem. Each column keeps its own
// rhythm as the ice grows down it. A point has one icicle, however many layers lie on it.
pub fn hang_from_ice(ice: Ice) -> List<Icicle> {
  var icicles = List<Icicle>(), roots = Set<Cell>()
  for layer in ice.layers {
    for cell in layer.puddle.cells {
      if is_point_of(ice, cell) and roots.add(cell) {
        var rng = random.new(cell.x)
        icicles.push(Icicle.random(edit rng, cell, cell.x % 11 == 0))
      }
    }
  }

  icicles
}

fn is_point_of(ice: Ice, cell: Cell) -> Bool {
  [(0, 1), (-1, 1), (1, 1), (0, 4)].all(
    ((dx, dy)) => not ice.covers(Cell.near(cell.x + dx, cell.y + dy))
  ) and ice.covers(Cell.near(cell.x, cell.y - 6))
}

// A drop swells at an icicle's tip until `falls_at`. If it meets no pan, it sinks into the snow at
// the row `floor`, in silence. The sun's drops have no `flicked_from`.
pub data Drop { tip: Cell, floor: Int, falls_at: Int, flicked_from: Icicle? = none }

pub const swelling_ticks = 18

// A drop falls (ticks * ticks / this) rows.
pub const slowness = 80

// The drop clings for just long enough to reach the highest pan on a beat.
pub fn Drop.new(tip: Cell, floor: Int, pans: [Pan], tick: Int) -> Drop {
  claim result.tip == tip and result.floor == floor and result.falls_at >= tick + swelling_ticks

  target =
    pans.filter_map(pan => if pan.catches(tip, floor) { pan.rim() } else { none }).min() else floor
  flight = ticks_to_fall(tip, target)
  lands_at = (tick + swelling_ticks + flight).ceil_div(ticks_per_beat) * ticks_per_beat
  Drop { tip, floor, falls_at: lands_at - flight }
}

fn ticks_to_fall(tip: Cell, to: Int) -> Int {
  var flight = 0
  while tip.y + flight * flight / slowness < to { flight += 1 }
  flight
}

fn Drop.falls_with(self, other: Drop) -> Bool {
  @tip == other.tip and (@falls_at - other.falls_at).abs() < ticks_per_beat
}

// The same drop, clinging for as many more beats as it takes to fall with none of the others.
pub fn Drop.on_a_free_beat(self, others: [Drop]) -> Drop {
  claim result == Drop { ..self, falls_at: result.falls_at } and result.falls_at >= @falls_at
  claim every other in others { not result.falls_with(other) }

  // It keeps to the beat, and waits only if it has to.
  claim (result.falls_at - @falls_at) % 9 == 0
  claim result == self or others.any(other => @falls_with(other))

  var drop = copy self
  while others.any(other => drop.falls_with(other)) { drop.falls_at += ticks_per_beat }
  drop
}

// They leave different tips, or a beat or more apart, unless both are the sun's.
spec fn Drop.keeps_apart_from(self, other: Drop) -> Bool {
  @tip != other.tip
    or @falls_at + 9 <= other.falls_at
    or other.falls_at + 9 <= @falls_at
    or (@flicked_from is none and other.flicked_from is none)
}

pub spec fn are_apart(drops: [Drop]) -> Bool {
  every i, drop in drops {
    every j, other in drops { i == j or drop.keeps_apart_from(other) }
  }
}

// This is a flicked drop that was still clinging at `tick`, and now has longer to wait.
pub spec fn Drop.is_put_off_from(self, earlier: Drop, tick: Int) -> Bool {
  (@tip, @floor, @flicked_from) == (earlier.tip, earlier.floor, earlier.flicked_from)
    and @flicked_from is not none
    and tick < earlier.falls_at < @falls_at
}

// The sun's drop keeps its time, so any flicked one that would fall with it waits for a free beat.
pub fn add_suns_drop(edit drops: List<Drop>, suns: Drop) {
  proved require suns.flicked_from is none and are_apart(drops)
  claim are_apart(drops) and drops.size == old drops.size + 1 and drops.last() == suns
  claim every k, drop in old drops {
    drops[k] == drop
      or (drop.tip == suns.tip
        and drops[k].is_put_off_from(drop, suns.falls_at - 9)
        and drops[k].falls_at > suns.falls_at)
  }

  drops.push(suns)
  for k in 0..drops.size {
    if drops[k].flicked_from is not none and drops[k].falls_with(suns) {
      drops[k] = drops[k].on_a_free_beat(drops)
    }
  }
}

// The tick by which the drop has gone, whether or not a pan catches it.
pub fn Drop.sinks_at(self) -> Int { @falls_at + ticks_to_fall(@tip, @floor) }

pub fn Drop.place_at(self, tick: Int) -> Cell {
  claim result.x == @tip.x and result.y == @row_at(tick)

  age = max(tick - @falls_at, 0)
  Cell.near(@tip.x, min(@tip.y + age * age / slowness, @floor))
}

// The pan hasn't been put away, the drop has left its icicle, and in this tick it goes from above
// the pan's mouth to at or below it. A pan that has swung in from one side counts as having been
// where it is now. This doesn't call `Pan.meets`, so that a slip in that is noticed.
pub spec fn Drop.enters(self, pan: Pan, swing: Swing?, tick: Int) -> Bool {
  was_at = if swing is some(swung)
      and swung.pan == pan.id
      and @is_within(pan.kind.radius, swung.from) {
    swung.from
  } else {
    pan.at
  }

  pan.whereabouts is :out | :out_for_spring
    and @falls_at < tick
    and @is_within(pan.kind.radius, pan.at)
    and @row_at(tick - 1) < was_at.y - pan.kind.depth
    and @row_at(tick) >= pan.at.y - pan.kind.depth
}

spec fn Drop.is_within(self, radius: Int, of: Cell) -> Bool {
  of.x - radius <= @tip.x <= of.x + radius
}

pub spec fn Drop.row_at(self, tick: Int) -> Int {
  fallen = if tick <= @falls_at { 0 } else { (tick - @falls_at) * (tick - @falls_at) / slowness }
  max(min(@tip.y + fallen, min(@floor, land.height - 1)), 0)
}
