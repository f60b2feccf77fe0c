import test_tabs { BrowserTab, TestColor, css, open_blank_tab, open_tab, wait }
import ./rules/land { Cell }

with test_tabs

// In a window of this size, each pixel shows one cell of the land. Drawing is slow here, so it's
// off until `look` turns it on.
fn open_village() -> BrowserTab {
  tab = open_blank_tab()
  tab.add_gpu()
  tab.resize(land.width, land.height)
  tab.set_frame_rate(10)
  tab.visit("/")
  tab.set_gpu_drawing(false)
  tab
}

fn look(tab: BrowserTab) {
  tab.set_gpu_drawing(true)
  wait(200ms)
}

fn color_of(tab: BrowserTab, cell: Cell) -> TestColor {
  tab.color_at(css("canvas"), F64(cell.x), F64(cell.y))
}

test "a browser with no GPU is told what's missing" {
  tab = open_tab("/")
  wait(1s)
  expect tab.is_visible("This page needs WebGPU.")
}

test "the houses stand under a blue sky, and the morning sun is on those at the left" {
  set_time_limit(240s)
  tab = open_village()
  wait(5s)
  look(tab)

  sky = color_of(tab, Cell { x: 400, y: 2 })
  expect sky.b > 180 and sky.b > sky.r + 30

  longhouses = World(1).village.houses.filter(house => house.style == :longhouse)
  for house in longhouses.filter(house => house.ground > 330 and not 150 < house.x < 400) {
    roof = color_of(tab, Cell.near(house.x, house.ground - house.wall - 7))
    expect if house.x < 400 { roof.r > 240 } else { roof.r < 150 and roof.b > 170 }
  }
}
