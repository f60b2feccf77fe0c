// Helpers for the tests that play a World.
import ../rules/icicles { Icicle }
import ../rules/land { Cell }
import ../rules/pans { Note, Pan }
import ../rules/seasons { Season }
import ../rules/world { Strike, World }
import ../visit { morning_of }

// These are pans of village 1, as they are when the page opens on day 8. The first two are on the
// top street.
pub const top_pot = 0
pub const top_saucepan = 17
pub const casserole_with_one_drop = 11
pub const pouring_skillet = 13
pub const empty_milk_pan = 34

// The world that the page opens with on this day.
pub fn world_on(day: Int, seed: Int = 1) -> World { World.after(seed, morning_of(day)) }

pub fn strikes_in(edit world: World, ticks: Int) -> List<Strike> {
  var strikes = List<Strike>()
  for _ in 0..ticks { strikes.append(world.step()) }
  strikes
}

pub fn notes_until(edit world: World, is_done: fn(Season) -> Bool) -> List<Note> {
  var notes = List<Note>()
  while not is_done(world.season) { notes.append(world.step().map(strike => strike.note)) }
  notes
}

pub fn in_order(notes: [Note]) -> List<Note> { notes.sorted_by(n => (n.tick, n.pan, Int(n.pitch))) }

pub fn all_icicles(world: World) -> List<Icicle> { world.eave_icicles + world.fed_icicles }

pub fn church_pot(world: World) -> Pan {
  church = world.village.houses[0]
  pot = world.water.pans.min_by(pan => pan.at.steps_to(Cell.near(church.x, church.ground)))
  expect church.style == :chapel and pot?.kind == :stockpot
  pot else panic("a village has pans")
}

pub fn frozen_cells(world: World) -> List<Cell> {
  world.water.ice.layers.flat_map(layer => layer.puddle.cells)
}

pub fn carried_pan(world: World) -> Pan? {
  for villager in world.villagers {
    if villager.errand is :carry(pan, _) and world.water.pans[pan].at.y < villager.street.y {
      return world.water.pans[pan]
    }
  }

  none
}

// A keen visitor keeps one pan just under the lowest of the falling drops.
pub fn chase_drops(edit world: World) {
  falling = world.drops.filter(drop => drop.falls_at < world.tick)
  lowest = falling.map(drop => drop.place_at(world.tick)).max_by(cell => cell.y) else return
  world.hold(4, Cell.near(lowest.x, lowest.y + 8))
}
