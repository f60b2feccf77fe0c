// A whole winter's notes and ice. Each part's own tests are beside it.
import ../helpers/worlds { chase_drops, frozen_cells }

fn digest(numbers: [Int]) -> Int {
  var sum = 0
  for number in numbers { sum = (sum * 31 + number) % 1_000_000_007 }
  sum
}

test "village 1's winter has 8,601 notes, and its spring plays 8,601 back" {
  set_time_limit(120s)
  var world = World(1), winter = 0, spring = 0
  while world.season is not :spring(_, _) { winter += world.step().size }
  while world.season is not :winter(_) { spring += world.step().size }
  expect (winter, spring) == (8601, 8601)
}

test "village 1's untouched winter has just these notes and this ice, and leaves the spares inside" {
  set_time_limit(120s)
  var world = World(1), strikes = List<Strike>()
  while world.season is not :spring(_, _) { strikes.append(world.step()) }

  notes = strikes.map(s => s.note.tick + s.note.pan * 7 + Int(s.note.pitch) * 1009 + s.at.index())
  cells = frozen_cells(world).map(cell => Int(cell.index()))
  expect (digest(notes), digest(cells)) == (61_140_230, 883_559_708)
  expect Kind.all.map(kind => world.water.count_inside(kind)) == [4, 4, 4, 4, 4]
}

test "ice lies only where a trickle was seen to run" {
  var world = World(each(1, 2)), wetted = Set<Cell>()
  for _ in 0..3 * sun.ticks_per_day {
    _ = world.step()
    for trickle in world.water.trickles {
      for course in trickle.courses { wetted.add(course.after(trickle.steps)) }
    }
  }

  cells = List.filled_by(land.cell_count, k => Cell.from_index(k))
  frozen = cells.filter(cell => world.water.ice.covers(cell))
  expect frozen.size > 3000 and frozen.all(cell => wetted.has(cell))
}

test "when a visitor crowds the hillside, each note still runs from its pan and leaves a stripe" {
  set_time_limit(120s)
  var world = World(1), played = 0, wetted = Set<Cell>()
  while world.season is not :spring(_, _) {
    if world.tick % 3 == 0 { chase_drops(edit world) }
    running = world.water.trickles.map(trickle => trickle.note)
    played += world.step().size
    for trickle in world.water.trickles {
      pan = world.water.pans[trickle.note.pan]
      expect running.has(trickle.note) or trickle.lip.steps_to(pan.at) <= pan.kind.radius
      for course in trickle.courses { wetted.add(course.after(trickle.steps)) }
    }
  }

  cells = frozen_cells(world)
  expect cells.size == played * 12 and Set.of(cells).size < cells.size
  expect cells.all(cell => wetted.has(cell) and world.village.is_hillside(cell))
}
