// What the GPU draws, read back from the canvas.
import test_tabs { BrowserTab, css, wait }
import ./helpers/pictures {
  brightness, color_of, count_shown, look, look_when, pitch_resembled, pitch_shown,
}
import ./helpers/tabs { date_in, open_village, paused, skip_ahead, twin_after }
import ./helpers/views { Twin }
import ./helpers/worlds { world_on }
import ./rules/land { Cell }
import ./rules/sun
import ./rules/trickles { Puddle }
import ./rules/world { Strike, World }
import ./scene/kitchenware { Look }
import ./scene/thaw { Leap, is_fertile }
import ./visit { morning_of, usual_day }

with test_tabs

test "the houses stand under a blue sky, and the morning sun is on those at the left" {
  set_time_limit(10m)
  tab = open_village()
  look(tab)

  sky = color_of(tab, Cell { x: 400, y: 2 })
  expect sky.b > 180 and sky.b > sky.r + 30

  longhouses = World(1).village.houses.filter(house => house.style == :longhouse)
  for house in longhouses.filter(house => house.ground > 330 and not 150 < house.x < 400) {
    roof = color_of(tab, Cell.near(house.x, house.ground - house.wall - 7))
    expect if house.x < 400 { roof.r > 240 } else { roof.r < 170 and roof.b > 170 }
  }
}

test "at night the sky is dark, the windows are lit, and the new band sparkles" {
  set_time_limit(10m)
  (tab, twin) = look_when(w => sun.time_of_day(w.tick) >= sun.frost + 72)
  expect [300, 340, 380].any(x => brightness(color_of(tab, Cell.near(x, 2))) < 50)

  longhouses = twin.village.houses.filter(house => house.style == :longhouse and house.ground > 300)
  panes = longhouses.map(house => color_of(tab, Cell.near(house.x + 1, house.ground - 17)))
  expect panes.count(pane => pane.r > 200 and pane.r > pane.b + 60) * 2 > panes.size

  layers = twin.water.ice.layers
  newest = layers[layers.size - 10..].map(layer => color_of(tab, layer.puddle.cells[0]))
  expect newest.count(color => brightness(color) > 210) >= 5
}

test "icicles, drops and villagers are drawn, and each pan shows the colour of its last note" {
  set_time_limit(10m)
  tab = open_village()
  skip_ahead(tab, 7s)
  look(tab)
  twin = twin_after(7.1s)

  filled = twin.water.pans.filter(pan => pan.at.x < 250 and pan.water.size > 2)
  expect filled.size > 3
  for pan in filled {
    expect pitch_shown(color_of(tab, Cell.near(pan.at.x, pan.at.y - 3))) == pan.water.last()?.pitch
  }

  falling = twin.drops.filter(drop => drop.falls_at < twin.tick)
  expect falling.size > 5
  seen = falling.count(drop => color_of(tab, drop.place_at(twin.tick)).b > 240)
  expect seen * 3 > falling.size * 2  // A few are behind splashes.

  for icicle in twin.eave_icicles.filter(icicle => icicle.is_lively() and icicle.root.x > 700) {
    expect brightness(color_of(tab, Cell.near(icicle.root.x, icicle.root.y + 3))) > 180
  }

  coats =
    twin.villagers.map(villager => color_of(tab, Cell.near(villager.x, villager.street.y - 5)))
  expect coats.count(coat => coat.r > coat.b * 3 / 2 and coat.r > coat.g * 4 / 3) * 2 > coats.size
}

// Where a swollen drop is about to ring a stockpot that's fully tipped, and is well inside its
// outline.
fn drop_over_tipped_pot(world: World) -> Cell? {
  for pot in world.water.pans.filter(pan => pan.kind == :stockpot) {
    if not 0 < world.water.unpoured(pot.id).size < 9 { continue }
    for drop in world.drops.filter(drop => drop.falls_at <= world.tick) {
      at = drop.place_at(world.tick)
      tipped = Look { ..Look.of(pot), tilt: 1 }
      if pot.catches(at, drop.floor) and tipped.gap_to(at.center()) < -1.5 { return at }
    }
  }

  none
}

test "a drop that's about to ring a tipped pot isn't hidden by it" {
  set_time_limit(10m)
  (tab, twin) = look_when(world => drop_over_tipped_pot(world) is not none)
  at = drop_over_tipped_pot(twin) else panic("the twin is as it was asked to be")
  expect brightness(color_of(tab, at)) > 240
}

test "a struck drop springs out of its pan in the colour of its note" {
  set_time_limit(10m)
  var twin = twin_after(0s), strikes = List<Strike>()
  while strikes.is_empty() { strikes = twin.step() }

  tab = open_village()
  wait(100ms * ((twin.tick - morning_of(usual_day)).ceil_div(6) - 1))
  look(tab)
  for strike in strikes {
    expect pitch_shown(color_of(tab, Cell.near(strike.at.x, strike.at.y - 1))) == strike.note.pitch
  }
}

test "the ice is striped with the colours of its notes, and so is the water that feeds it" {
  set_time_limit(10m)
  (tab, twin) =
    look_when(w => w.water.ice.puddles.size > 40 and w.water.trickles.count(t => t.steps > 8) > 5)
  water = twin.water

  expect count_shown(tab, water.ice.layers.map(layer => layer.puddle)) >= 6
  expect count_shown(tab, water.ice.puddles) >= 6

  running = water.trickles.filter(trickle => trickle.steps > 8).sorted_by(trickle => -trickle.steps)
  heads = running[..6].map(t => (t.courses[0].after(t.steps - 1), t.note.pitch))
  expect heads.count(((cell, pitch)) => pitch_resembled(color_of(tab, cell)) == pitch) >= 3
}

test "late in the winter, the ice throws shadows on the roofs and is hung with icicles" {
  set_time_limit(10m)
  tab = open_village(address: "/?seed=5&day=27")
  skip_ahead(tab, 7900ms)
  look(tab)
  twin = World.after(5, morning_of(27) + 480)
  (beam, ice) = (sun.beam_at(twin.tick), twin.water.ice)

  roofs = twin.village.houses
    .filter(house => house.style == :longhouse)
    .flat_map(
      house => List.filled_by(
        9,
        k => Cell.near(house.x - 12 + k * 3, house.ground - house.wall - 5),
      )
    )
    .filter(cell => beam.depth_at(cell.center()) > 15)
  shaded = roofs.filter(cell => not beam.warms(cell, ice))
  sunny = roofs.filter(cell => beam.warms(cell, ice))
  expect shaded[..8].count(cell => color_of(tab, cell).r < 210) >= 5
  expect sunny[..8].count(cell => color_of(tab, cell).r > 240) >= 5

  fed = twin.fed_icicles.filter(
    icicle => icicle.is_lively() and icicle.root.x < 250 and icicle.root.y < 450
  )
  expect fed[..8].count(
    icicle => brightness(color_of(tab, Cell.near(icicle.root.x, icicle.root.y + 3))) > 190
  ) >= 6
}

test "the icicles that look sunlit are the ones that drip, even at the edge of a shadow" {
  set_time_limit(10m)
  tab = open_village(address: "/?seed=5&day=27")
  skip_ahead(tab, 7900ms)
  tab.press("0")
  wait(1500ms)  // The splashes fade.
  look(tab)
  twin = World.after(5, morning_of(27) + 474)
  (beam, ice) = (sun.beam_at(twin.tick), twin.water.ice)

  long = twin.eave_icicles.filter(i => i.length >= 6 and beam.depth_at(i.tip().center()) > 20)
  for shade in [(false, false), (true, false), (true, true)] {
    alike = long.filter(i => (not beam.warms(i.root, ice), not beam.warms(i.tip(), ice)) == shade)
    lit = alike[..16].count(i => color_of(tab, Cell.near(i.root.x, i.root.y + 1)).r > 225)

    // A shadow's edge is soft, and a drop or a thinner icicle can be in front.
    (_, is_tip_shaded) = shade
    expect if is_tip_shaded { lit < 4 } else { lit > 12 }
  }
}

test "below the land the hillside goes on, with none of the ice that reaches its edge" {
  set_time_limit(10m)
  tab = paused(open_village(address: "/?seed=5&day=27", window: (630, 640), device: :touch_screen))
  tab.press("shift+left")
  look(tab)
  var twin = Twin.of(tab)
  twin.drag(120.0)
  ice = world_on(27, seed: 5).water.ice
  columns = List.filled_by(500, x => x).filter(x => ice.covers(Cell.near(x, land.height - 1)))
  expect columns.size > 20
  for k in 0..10 {
    x = columns[k * columns.size / 10]
    at = twin.box_of(x, land.height + 30, x, land.height + 30)
    color = tab.color_at(css("canvas"), at.x, at.y)
    expect max(color.r, max(color.g, color.b)) - min(color.r, min(color.g, color.b)) < 70
    expect brightness(color) > 30
  }
}

test "in spring the newest ice goes, its drops leap back, and the hillside turns green" {
  set_time_limit(40m)
  tab = open_village(address: "/?seed=2&day=34")
  skip_ahead(tab, 9900ms)
  look(tab)
  (before, twin) = (world_on(34, seed: 2), World.after(2, morning_of(34) + 600))

  (layers, left) = (before.water.ice.layers, twin.water.ice.layers.size)
  expect count_shown(tab, layers[..left].map(layer => layer.puddle)) >= 6

  // A flower has the colour of the ice that it replaces, and grass is much like C5.
  melted = layers[left + 60..].map(layer => layer.puddle).filter(p => p.note.pitch != :c5)
  sown = melted.filter(puddle => is_fertile(puddle.cells[11]))
  bare = melted.filter(puddle => sown.all(flower => flower.cells[11].steps_to(puddle.cells[6]) > 4))
  expect count_shown(tab, bare) <= 3
  expect sown[sown.size - 8..].count(
    p => pitch_resembled(color_of(tab, Cell.near(p.cells[11].x + 1, p.cells[11].y - 1)))
      == p.note.pitch
  ) >= 4

  // A leaping drop can be hidden by the next one, or by the splashes as it nears its pan.
  leaps =
    twin.water.echoes[15..].map(echo => (Cell.under(Leap.of(echo, twin).head), echo.note.pitch))
  alone = leaps.filter(leap => leaps.count(other => other.0.steps_to(leap.0) < 10) == 1)
  expect alone.size >= 3
  expect alone.count(((at, pitch)) => pitch_shown(color_of(tab, at)) == pitch) * 2 > alone.size

  grass = List.filled_by(8, k => color_of(tab, Cell.near(50 + k * 100, 497)))
  expect grass.count(color => color.g > color.b + 40) >= 3  // The rest is rock.
}

// How many of a dozen of these puddles have a flower of their own colour where they lay.
fn count_flowers(tab: BrowserTab, sown: [Puddle]) -> Int {
  sample = List.filled_by(12, k => sown[k * sown.size / 12])
  sample.count(
    p => pitch_resembled(color_of(tab, Cell.near(p.cells[11].x + 1, p.cells[11].y - 1)))
      == p.note.pitch
  )
}

test "a page that opens late in spring has its flowers, and keeps them whenever its GPU is lost" {
  set_time_limit(40m)
  twin = World.after(1, morning_of(29) - 301)
  puddles = twin.water.ice.layers.map(layer => layer.puddle)
  fertile = puddles.filter(puddle => is_fertile(puddle.cells[11]))

  // Grass is much like C5, and a flower can be hidden by another.
  sown = fertile[fertile.size / 2..].filter(
    p => p.note.pitch != :c5
      and fertile.count(other => other.cells[11].steps_to(p.cells[11]) < 6) == 1
  )

  tab = open_village(address: "/?seed=1&day=40")
  look(tab)
  expect date_in(tab).starts_with("Spring") and count_flowers(tab, sown) >= 8

  for season in ["Spring", "Summer"] {
    tab.set_gpu_drawing(false)
    tab.press("3")
    while not date_in(tab).starts_with(season) { wait(500ms) }
    tab.press("0")
    tab.lose_gpu(missing_for: 1s)
    wait(3s)
    look(tab)
    expect date_in(tab).starts_with(season) and count_flowers(tab, sown) >= 8
  }
}
