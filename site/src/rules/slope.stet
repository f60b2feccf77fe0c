// Finds the ways that spilled water runs. It slides over whatever is already wet or frozen, by the
// easiest way, until it comes to bare ground. There it clings, and fills that basin a hem at a
// time.
import shading { abs, fract }
import ./basins { Step }
import ./land { Cell }
import ./trickles { Course, Direction, most_rows_climbed }
import ./village { Village }

part slope_proofs

// Water can't cling to the sky or to a warm house, so it falls straight past them.
type Surface = open | bare | glazed

// `drag` is the effort of running down into the cell, and `tilt` of running across. A cell with
// more `lag` is wetted later than its neighbours, which draws a hem to a point. A terrace's `basin`
// is negative.
data Patch { surface: Surface, basin: Int, drag: Int, tilt: Int, lag: Int, is_street: Bool = false }

const climbing_effort = 500
const ridge_effort = 2500
const street_effort = 20

// How much more effort a spill spends on its own basin before it turns to another.
const loyalty = 600

// `visits` has the number of the last search that reached each cell, `flows` the direction in
// which it came, and `climbs` how many rows it had climbed. They're kept between searches only to
// save clearing them.
pub type Slope {
  patches: List<Patch>,
  visits: List<Int>,
  flows: List<Direction>,
  climbs: List<u8>,
  searches: Int = 0,
}
  claim @patches.size == land.cell_count and @visits.size == land.cell_count
  claim @flows.size == land.cell_count and @climbs.size == land.cell_count
  claim every visit in @visits { visit <= @searches }

pub fn Slope.new(village: Village) -> Slope {
  var slope = Slope {
    patches: List.filled_by(land.cell_count, k => gully_patch(village, Cell.from_index(k))),
    visits: List.filled(land.cell_count, 0),
    flows: List.filled(land.cell_count, Direction.down),
    climbs: List.filled(land.cell_count, u8(0)),
  }

  for k, step in basins.terrace_steps(village) { slope.carve(step, -1 - k) }
  for street in village.streets {
    for x in street.left..=street.right {
      slope.patches[Cell.near(x, street.y).index()].is_street = true
    }
  }

  for house in village.houses {
    for cell in house.cells() { slope.patches[cell.index()].surface = :open }
  }

  slope
}

fn gully_patch(village: Village, cell: Cell) -> Patch {
  gully = basins.gully_at(village.mountain, cell.center())
  basin = gully.to_int_clamped(0, land.width)
  drag = 5 + shading.random(basin) * 11
  off_center = abs(fract(gully) * 2 - 1)
  Patch {
    surface: if village.is_hillside(cell) { :bare } else { :open },
    basin,
    drag: drag.to_int_clamped(1, 99),
    tilt: 1,
    lag: (off_center * (off_center + 0.6) * drag * 4).to_int_clamped(0, 999),
  }
}

fn Slope.carve(edit self, step: Step, basin: Int) {
  (first, last) =
    (Cell.under(step.center - step.half_size), Cell.under(step.center + step.half_size))
  for y in first.y..=last.y {
    for x in first.x..=last.x {
      cell = Cell.near(x, y)
      edit patch = @patches[cell.index()]
      if step.holds(cell.center()) { patch = Patch { ..patch, basin, drag: 2, tilt: 2, lag: 0 } }
    }
  }
}

spec fn Slope.surface_at(self, cell: Cell) -> Surface { @patches[cell.index()].surface }

// The course crosses no dry ground, and falls straight down past the sky and the houses.
spec fn Slope.can_carry(self, course: Course) -> Bool {
  every k, cell in course.cells {
    match @surface_at(cell) {
      :bare => false
      :glazed => true
      :open => k > 0 and Direction.down.upstream_of(course.cells[k - 1]) == cell
    }
  }
}

// These cells have been glazed since the slope was as it is in `earlier`, and no others.
spec fn Slope.has_glazed(self, ends: [Cell], earlier: Slope) -> Bool {
  every cell: Cell {
    if ends.has(cell) {
      @surface_at(cell) == :glazed and earlier.surface_at(cell) != :open
    } else {
      @surface_at(cell) == earlier.surface_at(cell)
    }
  }
}

spec fn Slope.has_room_below(self, lip: Cell) -> Bool {
  any cell: Cell {
    cell.x == lip.x and cell.y >= lip.y and @surface_at(cell) == :bare
  }
}

spec fn Slope.has_a_place_for_each(self, ends: [Cell]) -> Bool {
  every k, end in ends {
    @surface_at(end) == :bare and every other in 0..k { ends[other] != end }
  }
}

// The courses from `lip` to the next `count` cells that its water wets, in order. Those cells
// aren't bare afterward. If there's too little bare ground in reach, the rest of the water stays
// on top of the first cells that it ran over.
pub fn Slope.pour(edit self, lip: Cell, count: Size) -> List<Course> {
  claim result.size == count
  claim every course in result { course.source() == lip and @can_carry(course) }

  // Water clings only to the hillside, and wets nothing but the ends of its courses.
  claim @has_glazed(result.map(course => course.end()), old self)

  // Each thread has a bare cell to itself, so long as any ground is left straight below the lip.
  claim if @has_room_below(lip) {
    (old self).has_a_place_for_each(result.map(course => course.end()))
  }

  ends = @glaze_nearest(lip, count)
  ends.map(end => @course_between(lip, end))
}

data Reach {
  cell: Cell,
  flow: Direction,
  effort: Int,
  climbed: u8 = 0,
  lag: Int = 0,
  has_waited: Bool = false,
}

fn is_sooner(a: Reach, b: Reach) -> Bool { a.effort + a.lag < b.effort + b.lag }

// This is Dijkstra's search, except that a spill keeps to the first basin that it wets for as long
// as it can. Spread over several, its stripes would be too thin to see.
fn Slope.glaze_nearest(edit self, lip: Cell, count: Size) -> List<Cell> {
  claim result.size == count
  claim @is_traceable(lip) and every end in result { @has_reached(end) }
  claim @has_glazed(result, old self)
  claim if @has_room_below(lip) { (old self).has_a_place_for_each(result) }

  @searches += 1
  var ends = List<Cell>(), wetted = List<Cell>(), frontier = Heap<Reach>(), filling: Int? = none
  frontier.push(Reach { cell: lip, flow: :down, effort: 0 }, is_sooner)
  while ends.size < count and frontier.pop(is_sooner) is some(reach) {
    invariant @is_traceable(lip)
    invariant every next in frontier.items() { @can_enter(lip, next.cell, next.flow, next.climbed) }
    invariant every cell in ends { @has_reached(cell) }
    invariant every cell in wetted { @has_reached(cell) and @surface_at(cell) == :glazed }
    invariant @has_glazed(ends, old self) and (old self).has_a_place_for_each(ends)
    invariant @keeps_falling(lip, frontier.items())

    spec earlier = self
    index = reach.cell.index()
    if @visits[index] == @searches { continue }
    if @patches[index].surface == :bare {
      basin = @patches[index].basin
      if (filling else basin) != basin and not reach.has_waited {
        frontier.push(Reach { ..reach, lag: loyalty, has_waited: true }, is_sooner)
        continue
      }

      filling = basin
      @patches[index].surface = :glazed
      ends.push(reach.cell)
    }

    if wetted.size < count and @patches[index].surface == :glazed { wetted.push(reach.cell) }
    (@visits[index], @flows[index], @climbs[index]) = (@searches, reach.flow, reach.climbed)
    prove every cell: Cell {
      @has_reached(cell) == (cell == reach.cell or earlier.has_reached(cell))
    }

    prove every cell: Cell {
      if earlier.has_reached(cell) { @will_reach(below(cell), frontier.items()) }
    }

    @spread(reach, edit frontier)
  }

  // A search that ran out of cells has been all the way down.
  prove if ends.size < count { not @has_room_below(lip) } by {
    has_fallen_to(self, lip, land.height - 1)
  }

  // Some cell was wetted, since there's hillside at the foot of every column.
  ends + List.filled_by(count - ends.size, k => wetted[k % wetted.size])
}

fn Slope.spread(self, reach: Reach, edit frontier: Heap<Reach>) {
  proved require @has_reached(reach.cell) and @climbs[reach.cell.index()] == reach.climbed
  proved require reach.climbed <= most_rows_climbed
  claim every cell: Cell {
    if @will_reach(cell, old frontier.items()) { @will_reach(cell, frontier.items()) }
  }

  claim @will_reach(below(reach.cell), frontier.items())
  claim every next in frontier.items() {
    (old frontier).items().has(next) or @follows_on(next.cell, next.flow, next.climbed)
  }

  for done, flow in Direction.all {
    invariant done <= Int(Direction.down) or @will_reach(below(reach.cell), frontier.items())

    if @step_from(reach, flow) is some(next) { frontier.push(next, is_sooner) }
  }
}

fn Slope.step_from(self, reach: Reach, flow: Direction) -> Reach? {
  proved require reach.climbed <= most_rows_climbed

  // Nothing stops water from falling.
  claim if flow == :down {
    if result is some(next) {
      next.cell == below(reach.cell)
    } else {
      @has_reached(below(reach.cell))
    }
  }

  cell = Cell.near(reach.cell.x + flow.dx, reach.cell.y + flow.dy)
  (here, there) = (@patches[reach.cell.index()], @patches[cell.index()])
  if @visits[cell.index()] == @searches or (here.surface == :open and flow != :down) { return none }
  climbed = if flow == :up { reach.climbed + 1 } else { reach.climbed }
  if climbed > most_rows_climbed { return none }

  effort = match flow {
    :up => climbing_effort
    :down => if here.has_ridge_to(there) { ridge_effort } else { there.drag }
    :left | :right if there.is_street => street_effort
    :left | :right => if there.basin == here.basin { there.tilt } else { ridge_effort }
  }

  Reach { cell, flow, effort: reach.effort + effort, climbed, lag: there.lag }
}

// A gully winds, and water that's running down it follows the bends.
fn Patch.has_ridge_to(self, other: Patch) -> Bool {
  @surface != :open and @basin != other.basin and min(@basin, other.basin) >= 0
}

fn Slope.course_between(self, lip: Cell, end: Cell) -> Course {
  proved require @is_traceable(lip) and @has_reached(end) and @surface_at(end) == :glazed
  claim result.source() == lip and result.end() == end and @can_carry(result)

  var course = Course.ending_at(end)
  while course.source() != lip {
    invariant @has_reached(course.source()) and course.end() == end and @can_carry(course)
    invariant course.climbed + @climbs[course.source().index()] <= most_rows_climbed

    course.trace_back(@flows[course.source().index()])
  }

  course
}
