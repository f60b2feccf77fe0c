// Helpers for the tests that give a Visit its input, with no page.
import page { Rect }
import shading { Vec2 }
import ../pace { Pace }
import ../rules/drops { Drop }
import ../rules/land { Cell }
import ../rules/world { Strike, World }
import ../scene/drips { Bead }
import ../visit { Input, Visit }
import ./worlds { strikes_in }

// In a window of the usual size, a pixel is a cell.
pub fn visit_on(day: Int, seed: Int = 1, window: (F64, F64) = (800.0, 500.0)) -> Visit {
  var visit = Visit(seed, day)
  visit.viewport.resize(window.0, window.1)
  visit
}

// The dresser is below the streets.
pub fn with_dresser(take visit: Visit) -> Visit {
  visit.viewport.dresser = Rect { x: 200.0, y: 440.0, width: 400.0, height: 50.0 }
  visit
}

pub const in_dresser = Cell { x: 400, y: 460 }

pub fn give(edit visit: Visit, inputs: [Input]) {
  for input in inputs { visit.handle(input) }
}

pub fn point_to(cell: Cell) -> Input { :point(F64(cell.x), F64(cell.y)) }

pub fn click(edit visit: Visit, x: F64, y: F64) { give(edit visit, [:point(x, y), :press, :tap]) }

pub fn drag(edit visit: Visit, from: Cell, to: Cell) {
  give(edit visit, [point_to(from), :press, point_to(to), :release])
}

// Brings an untouched twin up to the visit's tick, and returns what it struck on the way.
pub fn catch_up(edit twin: World, visit: Visit) -> List<Strike> {
  strikes_in(edit twin, visit.world.tick - twin.tick)
}

// Where this place on the land is in a window of this size.
pub fn pixel_of(visit: Visit, place: Vec2, width: F64, height: F64) -> (F64, F64) {
  camera = visit.viewport.camera()
  at = (place - camera.top_left) / camera.size
  (F64(at.x) * width, F64(at.y) * height)
}

// The root of the long icicle over the top street's stockpot, in village 1.
pub const pots_icicle = Cell { x: 408, y: 80 }

// Where the icicles hang from, whose flicked drops are in the air.
pub fn flicked_roots(visit: Visit) -> List<Cell> {
  visit.world.drops.filter_map(drop => drop.flicked_from?.root)
}

// The drops that would be drawn now, at no less than a third of their full size.
fn drops_shown(world: World) -> List<Drop> {
  world.drops.filter(drop => Bead.of(drop, world.tick).radius > 0.5)
}

// Plays one frame, and expects each of its notes to come from a drop that the last frame drew.
pub fn watch_frame(edit visit: Visit, seconds: F64, pace: Pace) -> List<Strike> {
  (drops, echoes) = (drops_shown(visit.world), copy visit.world.water.echoes)
  strikes = visit.advance(seconds, pace)
  for strike in strikes {
    expect echoes.any(echo => echo.note == strike.note)
      or drops.any(
        drop => drop.tip.x == strike.at.x
          and drop.place_at(strike.note.tick - 1).y < strike.at.y
          and drop.place_at(strike.note.tick).y >= strike.at.y
      )
  }

  strikes
}
