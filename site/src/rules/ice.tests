import ./icicles
import ./pans { Note, Pan }
import ./trickles { Course, Trickle }

// Ten notes, struck at ticks 0 to 9.
fn ten_notes() -> List<Note> {
  var pan = Pan(0, :milk_pan, Cell { x: 0, y: 0 })
  for tick in 0..10 { _ = pan.strike(tick) }
  pan.tip()
}

fn puddle_at(note: Note, x: Int, y: Int = 10) -> Puddle {
  cell = Cell.near(x, y)
  var trickle = Trickle(note, cell, [Course.ending_at(cell)], 0)
  while not trickle.has_arrived() { trickle.run() }
  trickle.settle()
}

test "a puddle isn't ice until the night, and isn't ice once it melts" {
  var ice = Ice()
  ice.wet(puddle_at(ten_notes()[0], 5))
  expect not ice.covers(Cell { x: 5, y: 10 })

  ice.freeze()
  expect ice.covers(Cell { x: 5, y: 10 }) and not ice.covers(Cell { x: 6, y: 10 })

  expect ice.melt() is not none
  expect not ice.covers(Cell { x: 5, y: 10 })
  expect ice.melt() is none
}

test "the newest band melts first, and each band from its last note to its first" {
  notes = ten_notes()
  var ice = Ice()
  for tick in [4, 7, 2] { ice.wet(puddle_at(notes[tick], tick)) }
  ice.freeze()
  for tick in [9, 1, 8] { ice.wet(puddle_at(notes[tick], tick)) }
  ice.freeze()

  var ticks = List<Int>()
  while ice.melt() is some(layer) { ticks.push(layer.puddle.note.tick) }
  expect ticks == [9, 8, 1, 7, 4, 2]
}

test "melting a layer uncovers the older one beneath it, and leaves its neighbour alone" {
  notes = ten_notes()
  var ice = Ice()
  for tick, x in [5, 6, 5] {
    ice.wet(puddle_at(notes[tick], x))
    ice.freeze()
  }

  for is_covered in [(true, true), (true, false), (false, false)] {
    expect ice.melt() is not none
    expect (ice.covers(Cell { x: 5, y: 10 }), ice.covers(Cell { x: 6, y: 10 })) == is_covered
  }
}

test "a point of the ice feeds one icicle, however many layers lie on it" {
  notes = ten_notes()
  var ice = Ice()
  for tick, y in [4, 10, 10] { ice.wet(puddle_at(notes[tick], 5, y)) }
  ice.freeze()
  expect icicles.hang_from_ice(ice).map(icicle => icicle.root) == [Cell { x: 5, y: 10 }]
}
