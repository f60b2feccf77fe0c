// Helpers for the tests that give a Visit its input, with no page.
import page { Rect }
import ../rules/land { Cell }
import ../rules/world { Strike, World }
import ../visit { Input, Visit }
import ./worlds { strikes_in }

// In a window of the usual size, a pixel is a cell.
pub fn visit_on(day: Int, seed: Int = 1, window: (F64, F64) = (800.0, 500.0)) -> Visit {
  var visit = Visit(seed, day)
  visit.viewport.resize(window.0, window.1)
  visit
}

// The dresser is below the streets.
pub fn with_dresser(take visit: Visit) -> Visit {
  visit.viewport.dresser = Rect { x: 200.0, y: 440.0, width: 400.0, height: 50.0 }
  visit
}

pub const in_dresser = Cell { x: 400, y: 460 }

pub fn give(edit visit: Visit, inputs: [Input]) {
  for input in inputs { visit.handle(input) }
}

pub fn point_to(cell: Cell) -> Input { :point(F64(cell.x), F64(cell.y)) }

pub fn click(edit visit: Visit, x: F64, y: F64) { give(edit visit, [:point(x, y), :press, :tap]) }

pub fn drag(edit visit: Visit, from: Cell, to: Cell) {
  give(edit visit, [point_to(from), :press, point_to(to), :release])
}

// Brings an untouched twin up to the visit's tick, and returns what it struck on the way.
pub fn catch_up(edit twin: World, visit: Visit) -> List<Strike> {
  strikes_in(edit twin, visit.world.tick - twin.tick)
}
