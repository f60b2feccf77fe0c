import random

fn ends_of(courses: [Course]) -> List<Cell> { courses.map(course => course.end()) }

pub fn glazed_all_over(village: Village) -> Slope {
  var slope = Slope(village)
  for edit patch in slope.patches {
    if patch.surface == :bare { patch.surface = :glazed }
  }

  slope
}

pub fn glazed_cells(slope: Slope) -> Set<Cell> {
  var cells = Set<Cell>()
  for index, patch in slope.patches {
    if patch.surface == :glazed { cells.add(Cell.from_index(index)) }
  }

  cells
}

test "each spill reaches bare cells, over nothing but earlier water and open air" {
  village = Village(1)
  var slope = Slope(village), wet = Set<Cell>(), rng = random.new(each(1, 2, 3, 4))
  houses = Set.of(village.houses.flat_map(house => house.cells()))
  for _ in 0..100 {
    lip = Cell.from_index(rng.below(land.cell_count))
    for course in slope.pour(lip, 40) + slope.pour(lip, 40) {
      end = course.end()
      expect village.is_hillside(end) and not houses.has(end) and not wet.has(end)
      wet.add(end)
      expect course.cells.all(c => wet.has(c) or houses.has(c) or not village.is_hillside(c))
    }
  }
}

test "water that's spilled on a street hangs below it, longer than it's wide" {
  village = Village(1)
  lip = village.nearest_spot(Cell { x: 400, y: 420 })
  var slope = Slope(village)
  ends = ends_of(slope.pour(lip, 1500))
  expect ends.size == 1500
  expect ends.count(end => end.y < lip.y) < 150

  deepest = ends.map(end => end.y - lip.y).max() else 0
  widest = ends.map(end => (end.x - lip.x).abs()).max() else 0
  expect deepest > widest
}

test "there's hillside at the foot of every column, so no spill falls off the land" (seed: Int) {
  slope = Slope(Village(seed))
  for x in 0..land.width {
    expect slope.patches[Cell.near(x, land.height - 1).index()].surface == :bare
  }
}

fn rows_climbed(course: Course) -> Int {
  List.filled_by(course.cells.size, k => max(course.after(k).y - course.after(k + 1).y, 0)).sum()
}

test "water that pools at the foot of the hill rises six rows, and then freezes over itself" {
  var slope = Slope(Village(1)), courses = List<Course>()
  for _ in 0..40 { courses.append(slope.pour(Cell { x: 400, y: 499 }, 180)) }
  expect courses.map(rows_climbed).max() == 6

  ends = ends_of(courses)
  expect Set.of(ends[..7 * 800]).size == 7 * 800 and ends.all(end => end.y >= 493)
}

test "water can cling to all of the hillside, and to no house and none of the sky" {
  village = Village(each(1, 2, 3))
  (slope, houses) = (Slope(village), Set.of(village.houses.flat_map(house => house.cells())))
  for index, patch in slope.patches {
    cell = Cell.from_index(index)
    expect patch.surface
      == if village.is_hillside(cell) and not houses.has(cell) { :bare } else { :open }
  }
}
