import ./helpers/visits { flicked_roots, give, pixel_of, pots_icicle, visit_on }
import ./pace { Pace }
import ./visit { Visit }

fn window_of(width: F64, height: F64) -> Viewport {
  var viewport = Viewport()
  viewport.resize(width, height)
  viewport
}

// A phone that has been dragged until the top street's stockpot is in the middle.
fn on_a_phone() -> Visit {
  var visit = visit_on(8, window: (390.0, 780.0))
  (x, _) = pixel_of(visit, pots_icicle.center(), 390.0, 780.0)
  visit.handle(:motion(Motion { x: 0.0, y: 0.0, dx: 195.0 - x }))
  expect (visit.viewport.middle().x - 408.5).abs() < 0.01
  visit
}

// Lets this many tenths of a second pass, and returns whether the view moved.
fn drifts_in(edit visit: Visit, tenths: Int, pace: Pace) -> Bool {
  before = visit.viewport.middle()
  for _ in 0..tenths { _ = visit.advance(0.1, pace) }
  visit.viewport.middle() != before
}

fn tap_the_pots_icicle(edit visit: Visit) {
  (x, y) = pixel_of(visit, vec2(408.5, 84), 390.0, 780.0)
  give(edit visit, [:touch(x, y), :press, :tap, :leave])
}

test "a wide window has the whole land in its middle, unstretched" {
  camera = window_of(2000.0, 1000.0).camera()
  expect (camera.top_left - vec2(-100, 0)).length() < 0.01
  expect (camera.size - vec2(1000, 500)).length() < 0.01
}

test "zooming keeps the place that's under the pointer" {
  var viewport = window_of(1600.0, 1000.0)
  viewport.steer(Motion { x: 400.0, y: 800.0, scale: 2.0 })
  expect (viewport.place_at(400.0, 800.0) - vec2(200, 400)).length() < 0.01
  expect viewport.shows(Cell { x: 200, y: 400 }) and not viewport.shows(Cell { x: 600, y: 400 })
}

test "a panel hides just the cells that are behind it, wherever the view has gone" {
  var viewport = window_of(1600.0, 1000.0)
  viewport.panels = [Rect { x: 100.0, y: 200.0, width: 300.0, height: 100.0 }]
  across = [49, 50, 199, 200].map(x => viewport.shows_clearly(Cell.near(x, 120)))
  down = [99, 100, 149, 150].map(y => viewport.shows_clearly(Cell.near(60, y)))
  expect across == [true, false, false, true] and down == across

  viewport.steer(Motion { x: 0.0, y: 0.0, scale: 2.0 })
  expect viewport.shows_clearly(Cell { x: 60, y: 120 })
  expect not viewport.shows_clearly(Cell { x: 30, y: 60 })
  expect not viewport.shows_clearly(Cell { x: 500, y: 120 })
}

test "the land is fitted again when a panel grows, and zooming still keeps the place under the pointer" {
  var viewport = window_of(1600.0, 1000.0)
  viewport.resize(1600.0, 1000.0, among: [Rect { x: 0.0, y: 0.0, width: 1600.0, height: 363.5 }])
  expect (viewport.place_at(200.0, 250.0) - vec2(0, 0)).length() < 0.01
  expect (viewport.place_at(1400.0, 1000.0) - vec2(800, 500)).length() < 0.01

  viewport.steer(Motion { x: 650.0, y: 700.0, scale: 3.0 })
  expect (viewport.place_at(650.0, 700.0) - vec2(300, 300)).length() < 0.01
}

test "a phone follows the music, unless it's just been steered" {
  var viewport = window_of(390.0, 800.0)
  note = Cell { x: 700, y: 300 }
  viewport.steer(Motion { x: 0.0, y: 0.0 })
  for _ in 0..100 { viewport.drift_after([note], 0.1, is_paused: false) }
  expect not viewport.shows(note)

  for _ in 0..100 { viewport.drift_after([note], 0.1, is_paused: false) }
  expect viewport.shows(note)
}

test "a phone's view stays on the pot through 40 seconds of flicks, and drifts 15 after the last" {
  var visit = on_a_phone()
  for _ in 0..40 {
    expect not drifts_in(edit visit, 10, :ordinary)
    tap_the_pots_icicle(edit visit)
  }

  expect flicked_roots(visit).has(pots_icicle)
  expect not drifts_in(edit visit, 149, :ordinary) and drifts_in(edit visit, 2, :ordinary)
}

test "a flick that makes no drop doesn't keep the view still" {
  var visit = on_a_phone()
  for _ in 0..2 {
    tap_the_pots_icicle(edit visit)
    expect flicked_roots(visit) == [pots_icicle] and not drifts_in(edit visit, 100, :paused)
  }

  expect drifts_in(edit visit, 1, :ordinary)
}

test "a phone's view stays where it is through a pause of 40 seconds, and then drifts again" {
  var visit = on_a_phone()
  expect not drifts_in(edit visit, 400, :paused) and drifts_in(edit visit, 1, :ordinary)
}

test "a phone's view stays put while P holds a pan, and drifts 15 seconds after Escape" {
  var visit = visit_on(8, window: (390.0, 780.0))
  give(edit visit, [:motion(Motion { x: 0.0, y: 0.0, dx: -200.0 }), :next_pan])
  expect not drifts_in(edit visit, 400, :ordinary)
  visit.handle(:release)
  expect not drifts_in(edit visit, 149, :ordinary) and drifts_in(edit visit, 2, :ordinary)
}
