// The rules see the land as a grid of whole cells, with y running down.
import shading { Vec2, vec2 }

pub const width = 800
pub const height = 500
pub const cell_count = width * height
pub const size = vec2(width, height)

pub type Column = Int where 0 <= it < width
pub type Row = Int where 0 <= it < height
pub data Cell { x: Column, y: Row }

// A rectangle, which stops short of `right` and `bottom`.
pub data Area { left: Int, top: Int, right: Int, bottom: Int }

// The cell at (x, y), or the nearest one if that's off the land.
pub fn Cell.near(x: Int, y: Int) -> Cell {
  Cell { x: x.clamp(0, width - 1), y: y.clamp(0, height - 1) }
}

// The cell's place in a list that has all of them, row by row.
pub fn Cell.index(self) -> Size { @y * width + @x }

pub fn Cell.from_index(index: Size) -> Cell { Cell.near(index % width, index / width) }

// How many steps across and down it takes to reach the other cell.
pub fn Cell.steps_to(self, other: Cell) -> Int { (@x - other.x).abs() + (@y - other.y).abs() }

pub fn Cell.center(self) -> Vec2 { vec2(F32(@x) + 0.5, F32(@y) + 0.5) }

pub fn Cell.under(at: Vec2) -> Cell {
  Cell { x: at.x.to_int_clamped(0, width - 1), y: at.y.to_int_clamped(0, height - 1) }
}
