// A drop, from its swelling at an icicle's tip until it meets a pan or the ground.
import ./icicles { Icicle }
import ./land { Cell }
import ./pans { Pan, Swing }
import ./sun { ticks_per_beat }

part drops/apart

// A drop swells at an icicle's tip until `falls_at`. If it meets no pan, it sinks into the snow at
// the row `floor`, in silence. The sun's drops have no `flicked_from`.
pub data Drop { tip: Cell, floor: Int, falls_at: Int, flicked_from: Icicle? = none }

pub const swelling_ticks = 18

// A drop falls (ticks * ticks / this) rows.
pub const slowness = 80

// The drop clings for just long enough to reach the highest pan on a beat.
pub fn Drop.new(tip: Cell, floor: Int, pans: [Pan], tick: Int) -> Drop {
  claim result.tip == tip and result.floor == floor and result.falls_at >= tick + swelling_ticks

  target =
    pans.filter_map(pan => if pan.catches(tip, floor) { pan.rim() } else { none }).min() else floor
  flight = ticks_to_fall(tip, target)
  lands_at = (tick + swelling_ticks + flight).ceil_div(ticks_per_beat) * ticks_per_beat
  Drop { tip, floor, falls_at: lands_at - flight }
}

fn ticks_to_fall(tip: Cell, to: Int) -> Int {
  var flight = 0
  while tip.y + flight * flight / slowness < to { flight += 1 }
  flight
}

// The tick by which the drop has gone, whether or not a pan catches it.
pub fn Drop.sinks_at(self) -> Int { @falls_at + ticks_to_fall(@tip, @floor) }

pub fn Drop.place_at(self, tick: Int) -> Cell {
  claim result.x == @tip.x and result.y == @row_at(tick)

  age = max(tick - @falls_at, 0)
  Cell.near(@tip.x, min(@tip.y + age * age / slowness, @floor))
}

// The pan hasn't been put away, the drop has left its icicle, and in this tick it goes from above
// the pan's mouth to at or below it. A pan that has swung in from one side counts as having been
// where it is now. This doesn't call `Pan.meets`, so that a slip in that is noticed.
pub spec fn Drop.enters(self, pan: Pan, swing: Swing?, tick: Int) -> Bool {
  was_at = if swing is some(swung)
      and swung.pan == pan.id
      and @is_within(pan.kind.radius, swung.from) {
    swung.from
  } else {
    pan.at
  }

  pan.whereabouts is :out | :out_for_spring
    and @falls_at < tick
    and @is_within(pan.kind.radius, pan.at)
    and @row_at(tick - 1) < was_at.y - pan.kind.depth
    and @row_at(tick) >= pan.at.y - pan.kind.depth
}

spec fn Drop.is_within(self, radius: Int, of: Cell) -> Bool {
  of.x - radius <= @tip.x <= of.x + radius
}

pub spec fn Drop.row_at(self, tick: Int) -> Int {
  fallen = if tick <= @falls_at { 0 } else { (tick - @falls_at) * (tick - @falls_at) / slowness }
  max(min(@tip.y + fallen, min(@floor, land.height - 1)), 0)
}
