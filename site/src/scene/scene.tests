// The picture tests can only sample a few pixels, so these check all that the shaders are given.
import shading { srgb }
import ../rules/scale { Pitch }
import ./kitchenware { Look }
import ./splashes { Splash }
import ./thaw { Leap }

test "all year, a pitch has one colour in the pans, splashes, trickles and melted drops" {
  set_time_limit(120s)
  var world = World(1), heard = Set<Pitch>()
  while world.season is not :summer(_) {
    for strike in world.step() {
      (pan, pitch) = (world.water.pans[strike.note.pan], strike.note.pitch)
      var look = Look.of(pan)
      look.ring(pan, pitch)
      expect look.water == srgb(pitch.color) and Splash.of(strike).color == srgb(pitch.color)
      heard.add(pitch)
    }

    for trickle in world.water.trickles {
      if trickle.steps != 1 { continue }
      colors = drips.threads_of(trickle).map(thread => thread.color)
      expect colors == List.filled(12, srgb(trickle.note.pitch.color))
    }

    for echo in world.water.echoes {
      expect Leap.of(echo, world).color == srgb(echo.note.pitch.color)
    }
  }

  expect heard.size == Pitch.all.size
}

test "all year, a drop is drawn beside each splash, just before it" {
  set_time_limit(120s)
  var world = World(1)
  while world.season is not :summer(_) {
    drawn = world.drops.map(drop => Bead.of(drop, world.tick).at)
      + world.water.echoes.map(echo => Leap.of(echo, world).head)
    for strike in world.step() {
      splash = Splash.of(strike).at
      expect drawn.any(at => at.y < splash.y and (at - splash).length() < 7)
    }
  }
}
