import random
import ../helpers/worlds { world_on }
import ../visit { morning_of }

fn sown_at_once(world: World) -> Meadow {
  var meadow = Meadow()
  meadow.follow(world)
  meadow
}

test "village 1 opens on day 40 with the flowers of a visit that has watched since day 28" {
  set_time_limit(120s)
  var world = world_on(28), watched = Meadow()
  while world.tick < morning_of(40) {
    _ = world.step()
    watched.follow(world)
  }

  opened = sown_at_once(world_on(40))
  expect opened.flowers.size == watched.flowers.size
  expect opened.flowers.size > 2000 and opened.flowers == watched.flowers
}

test "whenever a meadow is made, each fertile stripe has its flower there, until the next winter" {
  set_time_limit(120s)
  var rng = random.new(each(1, 2)), springs = 0
  var world = World(rng.below(1_000_000)), watched = Meadow(), stripes = List<(Vec2, Rgb)>()
  while springs < 2 or world.season is not :winter(_) {
    was_last_night = world.season is :last_night
    _ = world.step()
    if world.season is :winter(_) { stripes.clear() }
    if was_last_night and world.season is :spring(_, _) {
      puddles = world.water.ice.layers.map(layer => layer.puddle)
      stripes = puddles
        .filter(puddle => is_fertile(puddle.cells[11]))
        .map(puddle => (puddle.cells[11].center(), srgb(puddle.note.pitch.color)))
      expect stripes.size > 1000
      springs += 1
    }

    if not rng.chance(0.003) { continue }
    watched.follow(world)
    expect watched.flowers.map(flower => (flower.at, flower.color)) == stripes
    expect sown_at_once(world) == watched
  }
}

test "after a silent winter, the snow goes little by little" {
  set_time_limit(120s)
  var world = World(1)
  for pan in copy world.water.pans {
    world.take_in_hand(pan.id)
    world.put_away()
  }

  while world.season is not :summer(_) {
    before = progress(world)
    _ = world.step()
    expect 0 <= progress(world) - before < 0.01
  }

  expect progress(world) == 1
}
