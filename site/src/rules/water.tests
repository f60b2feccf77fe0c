import ./slope { glazed_all_over }
import ./village { Village }

test "a milk pan's notes overflow, freeze beneath it, and come back in reverse" {
  village = Village(1)
  spot = village.nearest_spot(Cell { x: 400, y: 420 })
  var slope = Slope(village), water = Water(), played = List<Note>()
  water.set_out(:milk_pan, spot)
  expect water.drip(Cell.near(spot.x + 6, spot.y - 20), spot.y, 0, edit slope) is none

  for tick in 0..15 {
    expect water.trickles.is_empty()
    note = water.drip(Cell.near(spot.x, spot.y - 20), spot.y, tick, edit slope)
    played.push(note else panic("the drop missed"))
  }

  // Water that's still running doesn't freeze.
  water.freeze()
  expect water.trickles.size == 15 and not water.ice.covers(spot)

  for _ in 0..200 { water.run(1000) }
  water.freeze()
  expect water.trickles.is_empty() and water.ice.covers(spot)

  for _ in 0..15 { water.melt(1000) }
  expect water.land_echo(1055) is none and not water.is_played_back()

  var echoed = List<Note>()
  while water.land_echo(1056) is some(note) { echoed.push(note) }
  expect echoed == played.reversed()
  expect water.is_played_back() and not water.ice.covers(spot)
}

test "a note leaves a stripe even on a hillside that has no room left" {
  village = Village(1)
  spot = village.nearest_spot(Cell { x: 400, y: 420 })
  var slope = glazed_all_over(village), water = Water()
  water.set_out(:milk_pan, spot)
  for tick in 0..15 {
    _ = water.drip(Cell.near(spot.x, spot.y - 20), spot.y, tick, edit slope)
  }

  for _ in 0..200 { water.run(1000) }
  water.freeze()

  cells = water.ice.layers.flat_map(layer => layer.puddle.cells)
  expect water.ice.layers.size == 15 and Set.of(cells).size == 15 * 12
  expect cells.all(cell => village.is_hillside(cell) and cell.steps_to(spot) < 60)
}
