// Finds the ways that spilled water runs. It slides over whatever is already wet or frozen, and
// clings to the first bare cells that it comes to, taking the easiest ways first. So each spill
// adds a thin hem to the ice. The shapes come from how hard each step is: gullies draw the ice out
// into columns, and ledges spread it into terraces.
import shading { noise, vec2 }
import ./land { Cell }
import ./trickles { Course, Direction }
import ./village { Ledge, Village }

// Water can't cling to the sky or to a warm house, so it falls straight past them.
type Surface = open | bare | glazed

// `drag` is how hard it is to run down into the cell, and `tilt` how hard it is to run across.
data Patch { surface: Surface, drag: Int, tilt: Int }

const steepest_tilt = 6
const climbing_effort = 130

// `visits` has the number of the last search that reached each cell, and `flows` the direction in
// which it came. They're kept between searches only to save clearing them.
pub type Slope {
  patches: List<Patch>,
  visits: List<Int>,
  flows: List<Direction>,
  searches: Int = 0,
}

pub fn Slope.new(village: Village) -> Slope {
  var slope = Slope {
    patches: List.filled_by(
      land.cell_count,
      k => patch_at(village, k % land.width, k / land.width),
    ),
    visits: List.filled(land.cell_count, 0),
    flows: List.filled(land.cell_count, Direction.down),
  }

  for ledge in village.streets + village.shelves { slope.level_out(ledge) }
  for house in village.houses {
    for cell in house.cells() { slope.patches[cell.index()].surface = :open }
  }

  slope
}

fn patch_at(village: Village, x: Int, y: Int) -> Patch {
  seed = village.mountain.seed
  grooves = noise(vec2(F32(x) * 0.24, F32(y) * 0.008 + seed))
  gullies = noise(vec2(F32(x) * 0.06, F32(y) * 0.012 - seed))
  Patch {
    surface: if village.is_hillside(Cell.near(x, y)) { :bare } else { :open },
    drag: (3 + grooves * 12 + gullies * 12).to_int_clamped(1, 99),
    tilt: steepest_tilt,
  }
}

// The ground curves into a ledge, so a column flares at its foot.
fn Slope.level_out(edit self, ledge: Ledge) {
  for x in ledge.left..=ledge.right {
    for above in 0..steepest_tilt {
      edit patch = @patches[Cell.near(x, ledge.y - above).index()]
      patch.tilt = min(patch.tilt, above + 1)
    }
  }
}

data Reach { effort: Int, cell: Cell, flow: Direction }

fn is_easier(a: Reach, b: Reach) -> Bool { a.effort < b.effort }

// The courses from `lip` to the `count` bare cells that are easiest to reach, easiest first. Those
// cells aren't bare afterward. There are fewer only if the hillside has no room left.
pub fn Slope.pour(edit self, lip: Cell, count: Int) -> List<Course> {
  claim every course in result { course.source() == lip }

  ends = @glaze_nearest(lip, count)
  ends.map(end => @course_between(lip, end))
}

// This is Dijkstra's search.
fn Slope.glaze_nearest(edit self, lip: Cell, count: Int) -> List<Cell> {
  @searches += 1
  var ends = List<Cell>(), frontier = Heap<Reach>()
  frontier.push(Reach { effort: 0, cell: lip, flow: :down }, is_easier)
  while ends.size < count and frontier.pop(is_easier) is some(reach) {
    index = reach.cell.index()
    if @visits[index] == @searches { continue }
    (@visits[index], @flows[index]) = (@searches, reach.flow)
    if @patches[index].surface == :bare {
      @patches[index].surface = :glazed
      ends.push(reach.cell)
    }

    for flow in Direction.all {
      if @step_from(reach, flow, lip) is some(next) { frontier.push(next, is_easier) }
    }
  }

  ends
}

fn Slope.step_from(self, reach: Reach, flow: Direction, lip: Cell) -> Reach? {
  cell = Cell.near(reach.cell.x + flow.dx, reach.cell.y + flow.dy)
  if @visits[cell.index()] == @searches { return none }
  if @patches[reach.cell.index()].surface == :open and flow != :down { return none }

  patch = @patches[cell.index()]
  effort = match flow {
    :up => climbing_effort
    :down => if patch.surface == :open { climbing_effort } else { patch.drag }
    // Water is less willing the farther it strays, which rounds the hem of a curtain.
    :left | :right => patch.tilt * (3 + 2 * (cell.x - lip.x).abs())
  }

  Reach { effort: reach.effort + effort, cell, flow }
}

fn Slope.course_between(self, lip: Cell, end: Cell) -> Course {
  claim result.source() == lip

  var course = Course.ending_at(end)
  while course.source() != lip { course.trace_back(@flows[course.source().index()]) }
  course
}
