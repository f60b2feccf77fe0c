// Lays out a mountain, its streets and its houses from a seed.
import random { Rng }
import shading { abs, noise, vec2 }
import ./houses { House }
import ./land { Area, Cell }

const street_rows = [112, 190, 268, 346, 422]

// Every village has its streets in these, with any pan that stands, tips or is carried on one. The
// first is the top street's, which the summit keeps narrow, wherever that is.
pub const street_areas = [
  Area { left: 135, top: 76, right: 665, bottom: 125 },
  Area { left: 9, top: 154, right: 792, bottom: 435 },
]

// No two pans stand closer together than this.
pub const pan_room = 17
const margin = 22
const shortest_street = 70
const fewest_eaves = 2000

// How far a street's retaining wall reaches down the hillside.
pub const wall_depth = 16

pub data Mountain { peak: F32, seed: F32 }

// The row at which the mountain meets the sky.
pub fn Mountain.skyline(self, x: F32) -> F32 {
  crags = noise(vec2(x * 0.016, @seed)) * 34 + noise(vec2(x * 0.07, @seed + 9)) * 9
  abs(x - @peak) * 0.62 + crags + 4
}

// A level place on the hillside, which is a street or a shelf of rock.
pub data Ledge { left: Int, right: Int, y: Int }

// The cell of the ledge that's nearest to column x, leaving room for a pan at each end.
pub fn Ledge.spot(self, x: Int) -> Cell { Cell.near(max(min(x, @right - 6), @left + 6), @y) }

pub fn Ledge.has(self, cell: Cell) -> Bool { cell.y == @y and @left <= cell.x <= @right }

pub type Village {
  pub readonly mountain: Mountain,
  pub readonly streets: List<Ledge> = [],
  pub readonly rock_shelves: List<Ledge> = [],
  pub readonly houses: List<House> = [],
}

pub fn Village.new(seed: Int) -> Village {
  // There are eaves for thousands of icicles. This checks `fewest_eaves`.
  claim result.eave_count() >= 2000

  var rng = random.new(seed)
  loop {
    village = Village.random(edit rng)
    if village.eave_count() >= fewest_eaves { return village }
  }
}

fn Village.random(edit rng: Rng) -> Village {
  mountain = Mountain { peak: F32(rng.between(310, 490)), seed: F32(rng.below(500)) }
  var village = Village { mountain }
  for row in street_rows { village.lay_streets(edit rng, row) }
  for street in copy village.streets { village.build_along(edit rng, street) }
  for _ in 0..260 { village.try_shelf(edit rng) }

  village.houses[0].style = :chapel
  village
}

fn Village.eave_count(self) -> Int { @houses.sum(house => house.eaves().size) }

// Each tier is broken into a few streets, a little above and below one another.
fn Village.lay_streets(edit self, edit rng: Rng, row: Int) {
  var left = margin, end = land.width - margin
  while not @is_hillside(Cell.near(left, row - 8)) { left += 1 }
  while not @is_hillside(Cell.near(end, row - 8)) { end -= 1 }

  while end - left >= shortest_street {
    wanted = left + rng.between(shortest_street + 20, 190)
    right = if end - wanted < shortest_street + 30 { end } else { wanted }
    @streets.push(Ledge { left, right, y: row + rng.between(-9, 9) })
    left = right + rng.between(16, 30)
  }
}

fn Village.build_along(edit self, edit rng: Rng, street: Ledge) {
  var left = street.left + rng.between(3, 12)
  loop {
    house = House.random(edit rng, left, street.y)
    if house.x + house.reach() > street.right { return }
    @houses.push(house)
    left = house.x + house.reach() + rng.between(2, 18)
  }
}

// Adds a shelf of rock at a random place, if there's open hillside there.
fn Village.try_shelf(edit self, edit rng: Rng) {
  (left, y) = (rng.between(0, land.width - 50), rng.between(street_rows[0], land.height - 10))
  shelf = Ledge { left, right: left + rng.between(20, 44), y }
  if not @is_hillside(Cell.near(left, y - 6)) or not @is_hillside(Cell.near(shelf.right, y - 6)) {
    return
  }

  if @streets.any(street => shelf.crowds(street, 40, wall_depth + 7)) { return }
  if @rock_shelves.any(other => shelf.crowds(other, 10, 10)) { return }
  @rock_shelves.push(shelf)
}

fn Ledge.crowds(self, other: Ledge, above: Int, below: Int) -> Bool {
  @left <= other.right and other.left <= @right and other.y - above < @y < other.y + below
}

pub fn Village.is_hillside(self, cell: Cell) -> Bool {
  F32(cell.y) > @mountain.skyline(F32(cell.x))
}

// The row at which something that falls from this cell meets a street, or leaves the land.
pub fn Village.floor_below(self, cell: Cell) -> Int {
  below = @streets.filter(street => street.left <= cell.x <= street.right and street.y > cell.y)
  below.map(street => street.y).min() else land.height - 1
}

// The nearest place at which a pan can stand.
pub fn Village.nearest_spot(self, cell: Cell) -> Cell {
  spots = @streets.map(street => street.spot(cell.x))
  spots.min_by(spot => spot.steps_to(cell)) else panic("every village has streets")
}

// Where a pan that's let go can come to rest, clear of those at `taken`, with the easiest place
// first. It would much rather fall than move any other way.
pub fn Village.free_spots(self, from: Cell, taken: [Cell]) -> List<Cell> {
  spots = @streets.flat_map(
    street => List.filled_by(street.right - street.left, k => street.spot(street.left + k))
  )
  free = spots.filter(spot => taken.all(other => other.steps_to(spot) >= pan_room))
  free.sorted_by(spot => (spot.x - from.x).abs() * 8 + max(spot.y - from.y, (from.y - spot.y) * 4))
}
