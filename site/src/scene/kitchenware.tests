import ../rules/sun

// With its dark edge, a drop is drawn about two cells in radius.
fn is_touched_by_drop(look: Look, at: Cell) -> Bool {
  noon = Light(sun.dusk / 2, 0, 1, 0)
  List
    .filled_by(8, k => at.center() + direction(F32(k) * 0.785) * 1.9)
    .any(edge => look.paint(edge, noon).a > 0.5)
}

test "a drop that rings the edge of a pouring skillet is seen to touch it" {
  pan = Pan(0, :skillet, Cell { x: 100, y: 200 })
  var look = Look.of(pan)
  look.move(pan, true, 1, 60)
  expect pan.catches(Cell { x: 108, y: 193 }, 194)
  expect is_touched_by_drop(look, Cell { x: 108, y: 194 })
}

test "however far a pan has tipped, any drop is touching it as it rings" {
  pan = Pan(each(0, 1), each(Kind.all), Cell { x: 100, y: 200 })
  var look = Look.of(pan)
  for _ in 0..40 {
    for x in 80..=120 {
      if not pan.catches(Cell.near(x, 0), pan.rim()) { continue }
      expect is_touched_by_drop(look, Cell.near(x, pan.rim()))
    }

    look.move(pan, true, 1 / 60.0, 1)
  }

  expect look.tilt > 0.99
}
