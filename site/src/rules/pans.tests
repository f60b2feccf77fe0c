fn saucepan() -> Pan { Pan(0, :saucepan, Cell { x: 100, y: 200 }) }

test "a saucepan slides down five pitches, spills them in order, and starts again" {
  var pan = saucepan()
  for tick in 0..14 { expect pan.strike(tick).1.is_empty() }

  spilled = pan.strike(14).1.map(note => note.pitch.label).join(" ")
  expect spilled == "F5 F5 F5 D5 D5 D5 C5 C5 C5 A4 A4 A4 G4 G4 G4"
  expect pan.water.is_empty() and pan.pitch() == :f5
}

test "a pan catches only a drop that crosses its mouth" {
  pan = saucepan()
  expect pan.catches(Cell { x: 107, y: 190 }, 191)
  expect pan.catches(Cell { x: 93, y: 150 }, 250)
  expect not pan.catches(Cell { x: 108, y: 190 }, 191)
  expect not pan.catches(Cell { x: 100, y: 180 }, 190)
  expect not pan.catches(Cell { x: 100, y: 191 }, 195)
}

test "the kitchen can play every pitch of the scale" (pitch: Pitch) {
  expect Kind.all.any(kind => List.filled_by(capacity, n => kind.pitch_at(n)).has(pitch))
}
