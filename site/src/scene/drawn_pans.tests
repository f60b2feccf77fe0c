import shading { srgb, vec2 }
import ../helpers/worlds { top_pot, world_on }
import ../rules/scale { Pitch }
import ../rules/sun

const frame_seconds: F32 = 1 / 60.0

fn noon() -> Light { Light(sun.dusk / 2, 0, 1, 0) }

// Nothing of a pan but its glow is drawn this far below its foot.
fn glows_with(look: Look, pitch: Pitch) -> Bool {
  glow = look.paint(look.foot + vec2(0, 6), noon())
  (glow.xyz() / glow.a - srgb(pitch.color).opaque().xyz()).length() < 0.01
}

test "a pan that overflows goes on glowing in the colour of the note that filled it" {
  var world = World(1), drawn_pans = DrawnPans(world), strikes = List<Strike>()
  while world.water.trickles.is_empty() {
    strikes = world.step()
    drawn_pans.follow(world, strikes, frame_seconds)
  }

  drawn_pans.follow(world, [], frame_seconds)
  for strike in strikes {
    expect glows_with(drawn_pans.looks[strike.note.pan], strike.note.pitch)
  }
}

test "in every frame of a year, a pan that glows has the colour of its last note" {
  set_time_limit(120s)
  var world = World(2), drawn_pans = DrawnPans(world), last_pitches = Map<Size, Pitch>(), glows = 0
  while world.season is not :summer(_) {
    strikes = world.step()
    drawn_pans.follow(world, strikes, frame_seconds)
    for strike in strikes { last_pitches[strike.note.pan] = strike.note.pitch }
    for pan, look in drawn_pans.looks {
      if look.ringing < 0.1 { continue }
      expect last_pitches.get(pan) is some(pitch) and glows_with(look, pitch)
      glows += 1
    }
  }

  expect glows > 100_000
}

test "a pan that's put away is seen to tip and fade where it stood, until it's empty" {
  var world = world_on(8), drawn_pans = DrawnPans(world)
  foot = drawn_pans.looks[top_pot].foot
  world.hold(top_pot, Cell { x: 400, y: 480 })
  drawn_pans.follow(world, [], 1)
  world.put_away()
  drawn_pans.follow(world, [], 1)
  expect (drawn_pans.looks[top_pot].tilt, drawn_pans.looks[top_pot].level) == (0, 0.8)

  while not world.water.pans[top_pot].is_inside() {
    before = copy drawn_pans.looks[top_pot]
    strikes = world.step()
    drawn_pans.follow(world, strikes, frame_seconds)
    look = drawn_pans.looks[top_pot]
    expect look.opacity < before.opacity and look.level <= before.level
    if look.level < before.level {
      expect look.opacity > 0.3 and look.tilt > 0.7 and (look.foot - foot).length() < 0.1
    }
  }

  expect drawn_pans.looks[top_pot].paint(foot - vec2(0, 5), noon()).a == 0

  world.take_out(each(:stockpot, :skillet), Cell { x: 100, y: 100 })
  drawn_pans.follow(world, [], frame_seconds)
  held = drawn_pans.looks[world.held else panic("no pan came out")]
  expect (held.foot, held.opacity, held.tilt, held.level) == (vec2(100.5, 100), 1, 0, 0)
}

test "a tipped stockpot covers the lowest of the eaves' tips, and only sweeps past its own icicle's" {
  world = world_on(8)
  var drawn_pans = DrawnPans(world)
  pot = world.water.pans[top_pot]
  expect not drawn_pans.leans_over(pot, Cell { x: 408, y: 94 })
  for is_pouring in [true, false] {
    for _ in 0..68 {
      drawn_pans.looks[top_pot].move(pot, is_pouring, frame_seconds, 1)
      expect not drawn_pans.leans_over(pot, Cell { x: 408, y: 89 })
    }

    expect drawn_pans.leans_over(pot, Cell { x: 408, y: 94 }) == is_pouring
  }
}
