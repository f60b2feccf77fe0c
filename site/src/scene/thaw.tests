import ../visit { morning_of }

fn sown_at_once(world: World) -> Meadow {
  var meadow = Meadow()
  meadow.follow(world)
  meadow
}

test "village 1 opens on day 40 with the flowers of a visit that has watched since day 28" {
  set_time_limit(120s)
  var world = World.after(1, morning_of(28)), watched = Meadow()
  while world.tick < morning_of(40) {
    _ = world.step()
    watched.follow(world)
  }

  opened = sown_at_once(World.after(1, morning_of(40)))
  expect opened.flowers.size == watched.flowers.size
  expect opened.flowers.size > 2000 and opened.flowers == watched.flowers
}
