import ./helpers/visits { give, visit_on }
import ./rules/land { Cell }

test "in any window and at any zoom, holding two keys in turn brings each corner into view" {
  set_time_limit(120s)
  window = each((390.0, 800.0), (800.0, 500.0), (2560.0, 1080.0))
  var visit = visit_on(1, window: window), seen = Set<Cell>()
  visit.handle(:magnify(each(1.0, 2.0, 4.0)))

  corners = [0, land.width].flat_map(x => [0, land.height].map(y => Cell.near(x, y)))
  keys = commands.filter_map(command => if command.id is :send(input) { input } else { none })
  for first in keys {
    for second in keys {
      give(edit visit, List.filled(60, first) + List.filled(60, second))
      for corner in corners.filter(corner => visit.viewport.shows(corner)) { seen.add(corner) }
    }
  }

  expect seen == Set.of(corners)
}
