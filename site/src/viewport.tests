fn window_of(width: F64, height: F64) -> Viewport {
  var viewport = Viewport()
  viewport.resize(width, height)
  viewport
}

test "a wide window has the whole land in its middle, unstretched" {
  camera = window_of(2000.0, 1000.0).camera()
  expect (camera.top_left - vec2(-100, 0)).length() < 0.01
  expect (camera.size - vec2(1000, 500)).length() < 0.01
}

test "zooming keeps the place that's under the pointer" {
  var viewport = window_of(1600.0, 1000.0)
  viewport.steer(Motion { x: 400.0, y: 800.0, scale: 2.0 })
  expect (viewport.place_at(400.0, 800.0) - vec2(200, 400)).length() < 0.01
  expect viewport.shows(Cell { x: 200, y: 400 }) and not viewport.shows(Cell { x: 600, y: 400 })
}

test "a phone follows the music, unless it's just been steered" {
  var viewport = window_of(390.0, 800.0)
  note = Cell { x: 700, y: 300 }
  viewport.steer(Motion { x: 0.0, y: 0.0 })
  for _ in 0..100 { viewport.drift_after([note], 0.1, is_paused: false) }
  expect not viewport.shows(note)

  for _ in 0..100 { viewport.drift_after([note], 0.1, is_paused: false) }
  expect viewport.shows(note)
}

test "a panel hides just the cells that are behind it, wherever the view has gone" {
  var viewport = window_of(1600.0, 1000.0)
  viewport.panels = [Rect { x: 100.0, y: 200.0, width: 300.0, height: 100.0 }]
  across = [49, 50, 199, 200].map(x => viewport.shows_clearly(Cell.near(x, 120)))
  down = [99, 100, 149, 150].map(y => viewport.shows_clearly(Cell.near(60, y)))
  expect across == [true, false, false, true] and down == across

  viewport.steer(Motion { x: 0.0, y: 0.0, scale: 2.0 })
  expect viewport.shows_clearly(Cell { x: 60, y: 120 })
  expect not viewport.shows_clearly(Cell { x: 30, y: 60 })
  expect not viewport.shows_clearly(Cell { x: 500, y: 120 })
}

test "the land is fitted again when a panel grows, and zooming still keeps the place under the pointer" {
  var viewport = window_of(1600.0, 1000.0)
  viewport.resize(1600.0, 1000.0, among: [Rect { x: 0.0, y: 0.0, width: 1600.0, height: 363.5 }])
  expect (viewport.place_at(200.0, 250.0) - vec2(0, 0)).length() < 0.01
  expect (viewport.place_at(1400.0, 1000.0) - vec2(800, 500)).length() < 0.01

  viewport.steer(Motion { x: 650.0, y: 700.0, scale: 3.0 })
  expect (viewport.place_at(650.0, 700.0) - vec2(300, 300)).length() < 0.01
}
