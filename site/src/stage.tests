// The canvas as it takes the pointer and the keys, and as its GPU comes and goes.
import test_tabs { css, open_tab, wait }
import ./helpers/pictures { brightness, color_of, look, pitch_resembled, pitch_shown }
import ./helpers/tabs { hint_in, open_village, skip_ahead, twin_after }
import ./helpers/worlds { world_on }
import ./rules/land { Cell }
import ./rules/world { World }

with test_tabs

test "a dragged pan follows the pointer, and the promising drips are marked" {
  set_time_limit(10m)
  twin = twin_after(0s)
  pan = twin.water.pans.filter(pan => pan.at.x > 500 and pan.water.size > 3)[0]
  tab = open_village()
  tab.point_at(css("canvas"), F64(pan.at.x), F64(pan.at.y - 3))
  tab.pointer_down()
  tab.point_at(css("canvas"), 700.0, 100.0)
  wait(300ms)
  look(tab)

  expect pitch_shown(color_of(tab, Cell { x: 700, y: 100 })) == pan.water.last()?.pitch
  expect pitch_shown(color_of(tab, Cell.near(pan.at.x, pan.at.y - 3))) is none
  for drip in twin.promising_drips().filter(drip => drip.root.x > 500)[..3] {
    expect brightness(color_of(tab, drip.tip())) > 245
  }
}

test "zoomed in, the keys can reach a pan that's out of view" {
  set_time_limit(10m)
  tab = open_village(address: "/?day=1")
  tab.press("0")
  for _ in 0..2 { tab.click("Zoom in") }
  for _ in 0..12 {
    tab.press("shift+left")
    tab.press("shift+down")
  }

  tab.press("p")
  wait(200ms)
  corner = world_on(1).water.pans.filter(pan => pan.at.y > 375)
  pan = corner.min_by(pan => pan.at.x) else panic("the lowest street has pans")
  expect hint_in(tab) == "{pan.kind.label}: its next note is {pan.pitch().label}."
}

test "a browser with no GPU is told what's missing" {
  tab = open_tab("/")
  wait(1s)
  expect tab.is_visible("This page needs WebGPU.")
}

test "the winter carries on after the GPU is lost, and zooming in enlarges it" {
  set_time_limit(10m)
  tab = open_village()
  skip_ahead(tab, 18s)
  tab.lose_gpu(missing_for: 1s)
  wait(3s)
  tab.click("Zoom in")
  look(tab)

  // The sun has left the middle of the village by now, so these pans have stopped filling.
  middle = twin_after(18s).water.pans.filter(pan => 220 < pan.at.x < 480 and 140 < pan.at.y < 370)
  expect middle.size > 5
  for pan in middle.filter(pan => not pan.water.is_empty()) {
    enlarged = Cell.near(pan.at.x * 2 - 400, (pan.at.y - 3) * 2 - 250)
    expect pitch_resembled(color_of(tab, enlarged)) == pan.water.last()?.pitch
  }
}

test "a pan that's let go while the GPU is away doesn't stick to the pointer" {
  set_time_limit(10m)
  (tab, pan) = (open_village(address: "/?day=1"), World(1).water.pans.filter(p => p.at.y > 300)[0])
  tab.point_at(css("canvas"), F64(pan.at.x), F64(pan.rim()))
  tab.pointer_down()
  wait(300ms)
  expect not tab.is_visible("Drag a pan under a promising drip.")

  tab.lose_gpu(missing_for: 1s)
  wait(500ms)
  tab.pointer_up()
  wait(3s)
  tab.point_at(css("canvas"), 780.0, 120.0)
  wait(300ms)
  expect tab.is_visible("Drag a pan under a promising drip.")
}
