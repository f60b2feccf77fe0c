// Finds the ways that spilled water runs. It slides over whatever is already wet or frozen, by the
// easiest way, until it comes to bare ground. There it clings, and fills that basin a hem at a
// time.
import shading { abs, fract }
import ./basins { Step }
import ./land { Cell }
import ./trickles { Course, Direction, most_rows_climbed }
import ./village { Village }

// Water can't cling to the sky or to a warm house, so it falls straight past them.
type Surface = open | bare | glazed

// `drag` is the effort of running down into the cell, and `tilt` of running across. A cell with
// more `lag` is wetted later than its neighbours, which draws a hem to a point. A terrace's `basin`
// is negative.
data Patch { surface: Surface, basin: Int, drag: Int, tilt: Int, lag: Int, is_street: Bool = false }

const climbing_effort = 500
const ridge_effort = 2500
const street_effort = 20

// How much more effort a spill spends on its own basin before it turns to another.
const loyalty = 600

// `visits` has the number of the last search that reached each cell, `flows` the direction in
// which it came, and `climbs` how many rows it had climbed. They're kept between searches only to
// save clearing them.
pub type Slope {
  patches: List<Patch>,
  visits: List<Int>,
  flows: List<Direction>,
  climbs: List<u8>,
  searches: Int = 0,
}
  claim @patches.size == land.cell_count and @visits.size == land.cell_count
  claim @flows.size == land.cell_count and @climbs.size == land.cell_count
  claim every visit in @visits { visit <= @searches }

pub fn Slope.new(village: Village) -> Slope {
  var slope = Slope {
    patches: List.filled_by(land.cell_count, k => gully_patch(village, Cell.from_index(k))),
    visits: List.filled(land.cell_count, 0),
    flows: List.filled(land.cell_count, Direction.down),
    climbs: List.filled(land.cell_count, u8(0)),
  }

  for k, step in basins.terrace_steps(village) { slope.carve(step, -1 - k) }
  for street in village.streets {
    for x in street.left..=street.right {
      slope.patches[Cell.near(x, street.y).index()].is_street = true
    }
  }

  for house in village.houses {
    for cell in house.cells() { slope.patches[cell.index()].surface = :open }
  }

  slope
}

fn gully_patch(village: Village, cell: Cell) -> Patch {
  gully = basins.gully_at(village.mountain, cell.center())
  basin = gully.to_int_clamped(0, land.width)
  drag = 5 + shading.random(basin) * 11
  off_center = abs(fract(gully) * 2 - 1)
  Patch {
    surface: if village.is_hillside(cell) { :bare } else { :open },
    basin,
    drag: drag.to_int_clamped(1, 99),
    tilt: 1,
    lag: (off_center * (off_center + 0.6) * drag * 4).to_int_clamped(0, 999),
  }
}

fn Slope.carve(edit self, step: Step, basin: Int) {
  (first, last) =
    (Cell.under(step.center - step.half_size), Cell.under(step.center + step.half_size))
  for y in first.y..=last.y {
    for x in first.x..=last.x {
      cell = Cell.near(x, y)
      edit patch = @patches[cell.index()]
      if step.holds(cell.center()) { patch = Patch { ..patch, basin, drag: 2, tilt: 2, lag: 0 } }
    }
  }
}

// The courses from `lip` to the next `count` cells that its water wets, in order. Those cells
// aren't bare afterward. If there's too little bare ground in reach, the rest of the water stays
// on top of the first cells that it ran over.
pub fn Slope.pour(edit self, lip: Cell, count: Size) -> List<Course> {
  claim result.size == count
  claim every course in result { course.source() == lip }

  ends = @glaze_nearest(lip, count)
  ends.map(end => @course_between(lip, end))
}

data Reach {
  cell: Cell,
  flow: Direction,
  effort: Int,
  climbed: u8 = 0,
  lag: Int = 0,
  has_waited: Bool = false,
}

spec fn Slope.has_reached(self, cell: Cell) -> Bool { @visits[cell.index()] == @searches }

// Water could run into this cell from one that the search has reached, and not climb too far.
spec fn Slope.can_enter(self, lip: Cell, cell: Cell, flow: Direction, climbed: u8) -> Bool {
  from = flow.upstream_of(cell)
  climbed <= most_rows_climbed
    and if cell != lip {
      @has_reached(from) and climbed == @climbs[from.index()] + (if flow == :up { 1 } else { 0 })
    }
}

// Each cell that the search has reached can be traced a step back toward the lip.
spec fn Slope.is_traceable(self, lip: Cell) -> Bool {
  every cell: Cell {
    if @has_reached(cell) {
      @can_enter(lip, cell, @flows[cell.index()], @climbs[cell.index()])
    }
  }
}

fn is_sooner(a: Reach, b: Reach) -> Bool { a.effort + a.lag < b.effort + b.lag }

// This is Dijkstra's search, except that a spill keeps to the first basin that it wets for as long
// as it can. Spread over several, its stripes would be too thin to see.
fn Slope.glaze_nearest(edit self, lip: Cell, count: Size) -> List<Cell> {
  claim result.size == count
  claim @is_traceable(lip) and every end in result { @has_reached(end) }

  @searches += 1
  var ends = List<Cell>(), wetted = List<Cell>(), frontier = Heap<Reach>(), filling: Int? = none
  frontier.push(Reach { cell: lip, flow: :down, effort: 0 }, is_sooner)
  while ends.size < count and frontier.pop(is_sooner) is some(reach) {
    invariant @is_traceable(lip)
    invariant every next in frontier.items() { @can_enter(lip, next.cell, next.flow, next.climbed) }
    invariant every cell in ends { @has_reached(cell) }
    invariant every cell in wetted { @has_reached(cell) }

    index = reach.cell.index()
    if @visits[index] == @searches { continue }
    if @patches[index].surface == :bare {
      basin = @patches[index].basin
      if (filling else basin) != basin and not reach.has_waited {
        frontier.push(Reach { ..reach, lag: loyalty, has_waited: true }, is_sooner)
        continue
      }

      filling = basin
      @patches[index].surface = :glazed
      ends.push(reach.cell)
    }

    if wetted.size < count and @patches[index].surface == :glazed { wetted.push(reach.cell) }
    (@visits[index], @flows[index], @climbs[index]) = (@searches, reach.flow, reach.climbed)
    for flow in Direction.all {
      invariant every next in frontier.items() {
        @can_enter(lip, next.cell, next.flow, next.climbed)
      }

      if @step_from(reach, flow) is some(next) { frontier.push(next, is_sooner) }
    }
  }

  // Some cell was wetted, since there's hillside at the foot of every column.
  ends + List.filled_by(count - ends.size, k => wetted[k % wetted.size])
}

fn Slope.step_from(self, reach: Reach, flow: Direction) -> Reach? {
  cell = Cell.near(reach.cell.x + flow.dx, reach.cell.y + flow.dy)
  (here, there) = (@patches[reach.cell.index()], @patches[cell.index()])
  if @visits[cell.index()] == @searches or (here.surface == :open and flow != :down) { return none }
  climbed = if flow == :up { reach.climbed + 1 } else { reach.climbed }
  if climbed > most_rows_climbed { return none }

  effort = match flow {
    :up => climbing_effort
    :down => if here.has_ridge_to(there) { ridge_effort } else { there.drag }
    :left | :right if there.is_street => street_effort
    :left | :right => if there.basin == here.basin { there.tilt } else { ridge_effort }
  }

  Reach { cell, flow, effort: reach.effort + effort, climbed, lag: there.lag }
}

// A gully winds, and water that's running down it follows the bends.
fn Patch.has_ridge_to(self, other: Patch) -> Bool {
  @surface != :open and @basin != other.basin and min(@basin, other.basin) >= 0
}

fn Slope.course_between(self, lip: Cell, end: Cell) -> Course {
  proved require @is_traceable(lip) and @has_reached(end)
  claim result.source() == lip

  var course = Course.ending_at(end)
  while course.source() != lip {
    invariant @has_reached(course.source())
    invariant course.climbed + @climbs[course.source().index()] <= most_rows_climbed

    course.trace_back(@flows[course.source().index()])
  }

  course
}
