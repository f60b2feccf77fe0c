import test_tabs { BrowserTab, TestColor, css, open_blank_tab, open_tab, wait }
import ./rules/land { Cell }
import ./rules/scale { Pitch }

with test_tabs

// In a window of this size, each pixel shows one cell of the land. Drawing is slow here, so it's
// off until `look` turns it on.
fn open_village() -> BrowserTab {
  tab = open_blank_tab()
  tab.add_gpu()
  tab.resize(land.width, land.height)
  tab.set_frame_rate(10)
  tab.visit("/")
  tab.set_gpu_drawing(false)
  tab
}

fn look(tab: BrowserTab) {
  tab.set_gpu_drawing(true)
  wait(100ms)
}

fn color_of(tab: BrowserTab, cell: Cell) -> TestColor {
  tab.color_at(css("canvas"), F64(cell.x), F64(cell.y))
}

// The same world that the page has after this long, which tells a test where to look.
fn twin_after(time: Duration) -> World {
  var twin = World(1)
  for _ in 0..time.ms() * 60 / 1000 { _ = twin.step() }
  twin
}

// The pitch whose colour this is, if it's any's.
fn pitch_shown(color: TestColor) -> Pitch? {
  Pitch.all.first_where(pitch => {
    (r, g, b) = (Int(pitch.color >> 16), Int((pitch.color >> 8) & 255), Int(pitch.color & 255))
    (color.r - r).abs() + (color.g - g).abs() + (color.b - b).abs() < 40
  })
}

fn brightness(color: TestColor) -> Int { (color.r + color.g + color.b) / 3 }

test "a browser with no GPU is told what's missing" {
  tab = open_tab("/")
  wait(1s)
  expect tab.is_visible("This page needs WebGPU.")
}

test "the houses stand under a blue sky, and the morning sun is on those at the left" {
  set_time_limit(240s)
  tab = open_village()
  wait(5s)
  look(tab)

  sky = color_of(tab, Cell { x: 400, y: 2 })
  expect sky.b > 180 and sky.b > sky.r + 30

  longhouses = World(1).village.houses.filter(house => house.style == :longhouse)
  for house in longhouses.filter(house => house.ground > 330 and not 150 < house.x < 400) {
    roof = color_of(tab, Cell.near(house.x, house.ground - house.wall - 7))
    expect if house.x < 400 { roof.r > 240 } else { roof.r < 170 and roof.b > 170 }
  }
}

test "icicles and drops are drawn, and each pan shows the colour of its last note" {
  set_time_limit(240s)
  tab = open_village()
  wait(12s)
  look(tab)
  twin = twin_after(12.1s)

  filled = twin.water.pans.filter(pan => pan.at.x < 250 and pan.water.size > 2)
  expect filled.size > 3
  for pan in filled {
    expect pitch_shown(color_of(tab, Cell.near(pan.at.x, pan.at.y - 3))) == pan.water.last()?.pitch
  }

  falling = twin.drops.filter(drop => drop.falls_at < twin.tick)
  expect falling.size > 5
  seen = falling.count(drop => color_of(tab, drop.place_at(twin.tick)).b > 240)
  expect seen * 3 > falling.size * 2  // A few are behind splashes.

  for icicle in twin.eave_icicles.filter(icicle => icicle.is_lively() and icicle.root.x > 700) {
    expect brightness(color_of(tab, Cell.near(icicle.root.x, icicle.root.y + 3))) > 180
  }
}

test "a struck drop springs out of its pan in the colour of its note" {
  set_time_limit(240s)
  var twin = World(1), strikes = List<Strike>()
  while strikes.is_empty() { strikes = twin.step() }

  tab = open_village()
  wait(100ms * (twin.tick.ceil_div(6) - 1))
  look(tab)
  for strike in strikes {
    expect pitch_shown(color_of(tab, Cell.near(strike.at.x, strike.at.y - 1))) == strike.note.pitch
  }
}
