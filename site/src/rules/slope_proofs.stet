// What stays true during the search for a spill's courses. None of this runs.
part of slope

spec fn below(cell: Cell) -> Cell { Cell.near(cell.x, cell.y + 1) }

spec fn Slope.has_reached(self, cell: Cell) -> Bool { @visits[cell.index()] == @searches }

// Water could run into this cell from one that the search has reached, and not climb too far.
spec fn Slope.follows_on(self, cell: Cell, flow: Direction, climbed: u8) -> Bool {
  from = flow.upstream_of(cell)
  @has_reached(from)
    and (flow == :down or @surface_at(from) != :open)
    and climbed == @climbs[from.index()] + (if flow == :up { 1 } else { 0 })
    and climbed <= most_rows_climbed
}

spec fn Slope.can_enter(self, lip: Cell, cell: Cell, flow: Direction, climbed: u8) -> Bool {
  (cell == lip and climbed == 0) or @follows_on(cell, flow, climbed)
}

// Each cell that the search has reached can be traced a step back toward the lip.
spec fn Slope.is_traceable(self, lip: Cell) -> Bool {
  every cell: Cell {
    if @has_reached(cell) {
      @surface_at(cell) != :bare
        and @can_enter(lip, cell, @flows[cell.index()], @climbs[cell.index()])
    }
  }
}

spec fn Slope.will_reach(self, cell: Cell, frontier: [Reach]) -> Bool {
  @has_reached(cell) or frontier.any(reach => reach.cell == cell)
}

// The search hasn't lost the lip, or the cell below any that it has reached.
spec fn Slope.keeps_falling(self, lip: Cell, frontier: [Reach]) -> Bool {
  @will_reach(lip, frontier) and every cell: Cell {
    if @has_reached(cell) { @will_reach(below(cell), frontier) }
  }
}

proof fn has_fallen_to(slope: Slope, lip: Cell, row: land.Row) {
  require slope.keeps_falling(lip, [])
  claim every cell: Cell {
    if cell.x == lip.x and lip.y <= cell.y <= row { slope.has_reached(cell) }
  }

  if row > lip.y {
    has_fallen_to(slope, lip, row - 1)
    prove slope.has_reached(Cell.near(lip.x, row - 1))
  }
}
