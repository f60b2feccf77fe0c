import ../rules/scale { Pitch }
import ../rules/sun
import ../rules/world { World }

test "each layer is charted on its own cells, in its pitch's colour" {
  layers = World.after(1, 3 * sun.ticks_per_day).water.ice.layers
  expect Set.of(layers.map(layer => layer.puddle.note.pitch)).size == Pitch.all.size
  for layer in layers {
    dabs = dabs_of(layer.puddle)
    expect dabs.map(dab => land.Cell.under(dab.at)) == layer.puddle.cells
    expect dabs.all(dab => dab.color == srgb(layer.puddle.note.pitch.color))
  }
}
