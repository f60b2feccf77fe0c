// The clock, and the beam of sunlight that creeps across the village each day. A tick is a
// sixtieth of a second at the ordinary pace, and each day begins at dawn.
import shading { Vec2, abs, mix, vec2 }
import ./ice { Ice }
import ./land { Cell }

pub const ticks_per_beat = 9
pub const ticks_per_day = 1944
pub const dusk = 1512

// The frost comes in the middle of the night.
pub const frost = 1728
pub const end_of_night = ticks_per_day - 1

pub fn time_of_day(tick: Int) -> Int { tick.floor_mod(ticks_per_day) }
pub fn next_dawn(tick: Int) -> Int { tick - time_of_day(tick) + ticks_per_day }

// The winter sun reaches the village only through a gap in the peaks across the valley. The shaders
// draw this same Beam, so the eaves that look lit are the ones that drip. `progress` runs from 0 at
// dawn to 1 at dusk.
pub data Beam { progress: F32 }

const beam_half_width = 105

pub fn beam_at(tick: Int) -> Beam { Beam { progress: F32(time_of_day(tick)) / dusk } }

// The beam at the time of day when its middle crosses this cell.
pub fn beam_on(cell: Cell) -> Beam {
  (dawn, sunset) =
    (Beam { progress: 0 }.across(cell.center()), Beam { progress: 1 }.across(cell.center()))
  Beam { progress: dawn / (dawn - sunset) }
}

// How far a place is to the right of the beam's middle. The beam leans away from the sun.
pub fn Beam.across(self, at: Vec2) -> F32 {
  at.x - mix(-90, land.width + 90, @progress) - (at.y - 380) * mix(0.5, -0.5, @progress)
}

// How far a place is inside the beam. It's negative outside.
pub fn Beam.depth_at(self, at: Vec2) -> F32 { beam_half_width - abs(@across(at)) }

// Where ice has to be to cast its shadow on this place.
pub fn Beam.sunward_of(self, at: Vec2) -> Vec2 { at + vec2(mix(-20, 20, @progress), -14) }

pub fn Beam.reaches(self, cell: Cell) -> Bool { @progress < 1 and @depth_at(cell.center()) > 0 }

pub fn Beam.warms(self, cell: Cell, ice: Ice) -> Bool {
  @reaches(cell) and not ice.covers(Cell.under(@sunward_of(cell.center())))
}
