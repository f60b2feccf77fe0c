import ./rules/land { Cell }
import ./rules/pans { Kind, Pan }
import ./rules/village { Village }
import ./rules/villagers
import ./rules/world { World }
import ./scene/kitchenware { Look }
import ./scene/light { Light }

fn band(top: Int, bottom: Int) -> Area { Area { left: 0, top, right: 400, bottom } }

fn fit_phone(take panels: List<Area>) -> Framing {
  Layout { width: 400, height: 1000, panels }.fit()
}

test "panels that cover only sky and ice leave the land as high as the window" {
  expect fit_phone([]) == Framing { top: 0, height: 1000 }
  expect fit_phone([band(0, 152), band(870, 1000)]) == Framing { top: 0, height: 1000 }
}

test "the land shrinks just enough, and keeps to the window's bottom if it can" {
  expect fit_phone([band(0, 364)]) == Framing { top: 250, height: 750 }
  expect fit_phone([band(696, 1000)]) == Framing { top: 0, height: 800 }
  expect fit_phone([band(0, 214), band(753, 1000)]) == Framing { top: 100, height: 750 }
}

test "a panel can stand beside the top street, unless the view can drift under it" {
  (width, height) = each((800, 500), (600, 424))
  panels = [Area { left: width - 100, top: 0, right: width, bottom: 140 }]
  expect Layout { width, height: 500, panels }.fit().height == height
}

test "if the panels leave no room, the land fills the window" {
  expect fit_phone([band(0, 400), band(600, 1000)]) == Framing { top: 0, height: 1000 }
}

fn is_among_streets(cell: Cell) -> Bool {
  street_areas.any(area => area.left <= cell.x < area.right and area.top <= cell.y < area.bottom)
}

test "a pan is drawn within 19 columns and 27 rows of its place, even as it tips or is carried" {
  (kind, tenths) = (each(Kind.all), each(0..=10))
  var look = Look.of(Pan(each(0, 1), kind, Cell { x: 400, y: 300 }))
  look.tilt = F32(tenths) / 10
  lift = if tenths == 0 { villagers.height } else { 0 }
  for x in 370..430 {
    for y in 260..310 {
      if look.paint(Cell.near(x, y).center(), Light(0, 0, 0.1, 0)).a == 0 { continue }
      expect (x - 400).abs() <= 19 and -27 <= y - lift - 300 <= 3
    }
  }
}

test "in any village, the streets and all that's drawn of their pans are in the streets' areas" {
  set_time_limit(120s)
  for seed in 0..3000 {
    for street in Village(seed).streets {
      for x in [street.spot(0).x - 19, street.spot(land.width).x + 19] {
        expect [-27, 3].all(down => is_among_streets(Cell.near(x, street.y + down)))
      }
    }
  }
}

test "all year, each note of an untouched village is struck in the streets' areas" {
  set_time_limit(120s)
  var world = World(each(2, 7))
  while world.season is not :summer(_) {
    expect world.step().all(strike => is_among_streets(strike.at))
  }
}
