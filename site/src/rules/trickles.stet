// Spilled water on its way down the hillside. Only a trickle that has run its whole way leaves a
// Puddle, and ice is made of nothing else.
import ./land { Cell }
import ./pans { Note }

pub table Direction | dx: Int | dy: Int {
  up                | 0       | -1
  down              | 0       | 1
  left              | -1      | 0
  right             | 1       | 0
}

// The cell that water has just left, if it ran into `cell` in this direction.
pub fn Direction.upstream_of(self, cell: Cell) -> Cell { Cell.near(cell.x - @dx, cell.y - @dy) }

// Water wells up a little as it fills a hollow, but by no more than the shallowest pan is deep.
pub const most_rows_climbed = 6

// The way that one thread of water runs. It's traced upstream, so its end comes first. `climbed`
// counts its steps uphill.
pub type Course { pub readonly cells: List<Cell>, pub readonly climbed: Size = 0 }
  where cells.size >= 1
  // Water never jumps a cell.
  claim every k in 1..@cells.size { @cells[k].steps_to(@cells[k - 1]) <= 1 }
  // Water is never more than six rows above anywhere that it has been.
  claim @climbed <= 6
  claim every earlier in 0..@cells.size {
    every later in 0..earlier { @cells[earlier].y - @cells[later].y <= @climbed }
  }

pub fn Course.ending_at(end: Cell) -> Course { Course { cells: [end] } }

pub fn Course.source(self) -> Cell { @cells[@cells.size - 1] }
pub fn Course.end(self) -> Cell { @cells[0] }

// Adds the cell that the water came from, given the direction in which it was running.
pub fn Course.trace_back(edit self, flow: Direction) {
  proved require flow != :up or @climbed < most_rows_climbed

  @cells.push(flow.upstream_of(@source()))
  if flow == :up { @climbed += 1 }
}

// Where the water is after this many steps. It waits at the end.
pub fn Course.after(self, steps: Size) -> Cell { @cells[max(@cells.size - 1 - steps, 0)] }

// One spilled drop, which fans out from a pan's lip in several threads.
pub type Trickle {
  pub readonly note: Note,
  pub readonly lip: Cell,
  pub readonly courses: List<Course>,
  pub readonly delay: Size,
  pub readonly steps: Size = 0,
}
  claim @courses.size >= 1
  claim every course in @courses { course.source() == @lip }

// `delay` is how many ticks pass before this drop's turn to leave the pan.
pub fn Trickle.new(note: Note, lip: Cell, take courses: List<Course>, delay: Size) -> Trickle {
  proved require courses.size >= 1
  proved require every course in courses { course.source() == lip }

  Trickle { note, lip, courses, delay }
}

pub fn Trickle.run(edit self) {
  claim identical(self, Trickle { ..old self, delay: @delay, steps: @steps })
  claim @steps <= old @steps + 1

  // It never stalls or runs back.
  claim @steps >= old @steps and @steps - @delay == old (@steps - @delay) + 1

  if @delay > 0 { @delay -= 1 } else { @steps += 1 }
}

// Runs for a tick. That's one step, or as many as it takes to arrive within `ticks_left` more.
pub fn Trickle.run_in_time(edit self, ticks_left: Size) {
  claim identical(self, Trickle { ..old self, delay: @delay, steps: @steps })
  claim if ticks_left == 0 { @has_arrived() }

  // Water that has time to spare doesn't hurry.
  claim @steps <= old @steps + 1
    or @courses.any(course => course.cells.size + old (@delay - @steps) > ticks_left + 1)

  longest = @courses.max_by(course => course.cells.size) else panic("a trickle has a course")
  steps_to_go = @delay + longest.cells.size - @steps
  for done in 0..steps_to_go.ceil_div(ticks_left + 1) {
    invariant @steps - @delay == old (@steps - @delay) + done

    @run()
  }
}

pub fn Trickle.has_arrived(self) -> Bool { @courses.all(course => @steps >= course.cells.size) }

// Where one drop has come to rest.
pub type Puddle { pub readonly note: Note, pub readonly cells: List<Cell> }
  // Every note leaves a stripe.
  claim @cells.size >= 1

pub fn Trickle.settle(self) -> Puddle {
  proved require @has_arrived()

  // The puddle lies just where the threads have run to.
  claim result.cells == @courses.map(course => course.after(@steps))
  claim result.note == @note

  Puddle { note: @note, cells: @courses.map(course => course.end()) }
}
