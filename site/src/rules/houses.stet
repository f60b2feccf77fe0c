// The shapes of the houses, which the icicles hang from and the water has to find its way around.
import random { Rng }
import ./land { Cell }

// A chalet shows its gable, a longhouse shows its side, and a chapel is a chalet with a spire.
pub type Style = chalet | longhouse | chapel

// How far a roof juts out beyond its walls.
const overhang = 5

// How deep the snow lies on a roof.
const snow_depth = 4

// How far a balcony is above the street. Even a stockpot fits beneath it.
pub const balcony_height = 21

// `x` is the middle of the house, and `ground` is the row of its street.
pub data House { x: Int, ground: Int, half_width: Int, wall: Int, style: Style, seed: Int }

pub fn House.random(edit rng: Rng, left: Int, ground: Int) -> House {
  half_width = rng.between(13, 21)
  style: Style = if rng.chance(0.55) { :chalet } else { :longhouse }
  wall = rng.between(25, 30)
  House { x: left + overhang + half_width, ground, half_width, wall, style, seed: rng.below(9999) }
}

pub fn House.reach(self) -> Int { @half_width + overhang }

// How far the ridge is above the ends of the eaves.
pub fn House.rise(self) -> Int {
  match @style {
    :chalet => @reach() * 11 / 20
    :longhouse => 11
    :chapel => @reach() * 4 / 5
  }
}

// The row of the roof's outline in column x.
fn House.roof_at(self, x: Int) -> Int {
  inset = @reach() - (x - @x).abs()
  rise = if @style == :longhouse { min(inset * 3 / 2, @rise()) } else { inset * @rise() / @reach() }
  @ground - @wall - rise
}

// All the cells that the house stands in front of.
pub fn House.cells(self) -> List<Cell> {
  var cells = List<Cell>()
  for x in @x - @reach()..=@x + @reach() {
    bottom = if (x - @x).abs() < @half_width { @ground } else { @ground - @wall }
    for y in @roof_at(x) - snow_depth..bottom { cells.push(Cell.near(x, y)) }
  }

  cells
}

// The cells along the underside of the roof, and of a chalet's balcony.
pub fn House.eaves(self) -> List<Cell> {
  var cells = List<Cell>()
  for x in @x - @reach()..=@x + @reach() {
    cells.push(Cell.near(x, if @style == :longhouse { @ground - @wall } else { @roof_at(x) }))
    if @style == :chalet and (x - @x).abs() <= @half_width {
      cells.push(Cell.near(x, @ground - balcony_height))
    }
  }

  cells
}
