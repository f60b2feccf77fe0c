// The record of the winter. Puddles freeze into layers at night, and melt in the opposite order.
import ./land { Cell }
import ./scale { Pitch }
import ./trickles { Puddle }

// One frozen drop. The layers that share a night make a band.
pub type Layer { pub readonly puddle: Puddle, pub readonly night: Int }

pub fn Layer.is_no_newer_than(self, other: Layer) -> Bool {
  @night < other.night or (@night == other.night and @puddle.note.tick <= other.puddle.note.tick)
}

// For each cell, `owners` has the position in `layers` of the oldest that covers it, or else -1.
pub type Ice {
  pub readonly puddles: List<Puddle> = [],
  pub readonly layers: List<Layer> = [],
  nights: Int = 0,
  owners: List<Int>,
} where owners.size == land.cell_count
  // There's ice only where a puddle has frozen.
  claim every index, owner in @owners {
    owner < @layers.size
      and if owner >= 0 {
        @layers[owner].puddle.cells.any(cell => cell.index() == index)
      }
  }
  // Every layer still covers all of its cells.
  claim every k, layer in @layers {
    every cell in layer.puddle.cells { 0 <= @owners[cell.index()] <= k }
  }
  // The layers are in order of age.
  claim every later in 0..@layers.size {
    every earlier in 0..later { @layers[earlier].is_no_newer_than(@layers[later]) }
  }
  claim every layer in @layers { layer.night < @nights }

pub fn Ice.new() -> Ice { Ice { owners: List.filled(land.cell_count, -1) } }

pub fn Ice.covers(self, cell: Cell) -> Bool {
  claim result == @layers.any(layer => layer.puddle.cells.has(cell))

  @owners[cell.index()] >= 0
}

// How many notes of this pitch are on the hillside, whether wet or frozen.
pub spec fn Ice.count_of(self, pitch: Pitch) -> Int {
  @puddles.count(puddle => puddle.note.pitch == pitch)
    + @layers.count(layer => layer.puddle.note.pitch == pitch)
}

pub fn Ice.wet(edit self, take puddle: Puddle) { @puddles.push(puddle) }

// Turns all of the puddles into one new band, and leaves the older bands as they were.
pub fn Ice.freeze(edit self) {
  spec older = old @layers.size
  claim @puddles.is_empty()
  claim every layer in @layers[older..] {
    every cell in layer.puddle.cells { @covers(cell) }
  }

  claim @layers.size == older + old @puddles.size and @layers[..older] == old @layers
  claim is_permutation(@layers[older..].map(layer => layer.puddle), old @puddles)
  claim every pitch: Pitch { @count_of(pitch) == (old self).count_of(pitch) }

  band = replace(edit @puddles, []).sorted_by(puddle => puddle.note.tick)

  // Sorting changes no count.
  prove every pitch: Pitch {
    band.count(puddle => puddle.note.pitch == pitch)
      == old @puddles.count(puddle => puddle.note.pitch == pitch)
  }

  for done, puddle in band {
    // Each puddle so far has added one layer of its own pitch.
    invariant every pitch: Pitch {
      @layers.count(layer => layer.puddle.note.pitch == pitch)
        == old @layers.count(layer => layer.puddle.note.pitch == pitch)
          + band[..done].count(frozen => frozen.note.pitch == pitch)
    }

    for cell in puddle.cells {
      if @owners[cell.index()] < 0 { @owners[cell.index()] = @layers.size }
    }

    @layers.push(Layer { puddle, night: @nights })
  }

  // The new layers are the sorted band, which is the puddles in another order.
  prove @layers[older..].map(layer => layer.puddle) == band
  @nights += 1
}

// Melts the newest layer, and no other.
pub fn Ice.melt(edit self) -> Layer? {
  claim (result is none) == old @layers.is_empty()
  claim if result is some(melted) {
    old @layers == @layers + [melted] and @layers.all(layer => layer.is_no_newer_than(melted))
  } else {
    identical(self, old self)
  }

  // The melted cells are bare, unless older ice lay under them, and no other cell changes.
  claim if result is some(melted) {
    every cell: Cell {
      @covers(cell)
        == if melted.puddle.cells.has(cell) {
          @layers.any(older => older.puddle.cells.has(cell))
        } else {
          (old self).covers(cell)
        }
    }
  }

  claim @puddles == old @puddles

  newest = try @layers.pop()
  for cell in newest.puddle.cells {
    if @owners[cell.index()] == @layers.size { @owners[cell.index()] = -1 }
  }

  newest
}
