import shading { srgb, vec2 }
import ../rules/scale { Pitch }
import ../rules/sun

const frame_seconds: F32 = 1 / 60.0

fn noon() -> Light { Light(sun.dusk / 2, 0, 1, 0) }

// Nothing of a pan but its glow is drawn this far below its foot.
fn glows_with(look: Look, pitch: Pitch) -> Bool {
  glow = look.paint(look.foot + vec2(0, 6), noon())
  (glow.xyz() / glow.a - srgb(pitch.color).opaque().xyz()).length() < 0.01
}

test "a pan that overflows goes on glowing in the colour of the note that filled it" {
  var world = World(1), players = Players(world), strikes = List<Strike>()
  while world.water.trickles.is_empty() {
    strikes = world.step()
    players.follow(world, strikes, none, frame_seconds)
  }

  players.follow(world, [], none, frame_seconds)
  for strike in strikes {
    expect glows_with(players.looks[strike.note.pan], strike.note.pitch)
  }
}

test "in every frame of a year, a pan that glows has the colour of its last note" {
  set_time_limit(120s)
  var world = World(2), players = Players(world), last_pitches = Map<Size, Pitch>(), glows = 0
  while world.season is not :summer(_) {
    strikes = world.step()
    players.follow(world, strikes, none, frame_seconds)
    for strike in strikes { last_pitches[strike.note.pan] = strike.note.pitch }
    for pan, look in players.looks {
      if look.ringing < 0.1 { continue }
      expect last_pitches.get(pan) is some(pitch) and glows_with(look, pitch)
      glows += 1
    }
  }

  expect glows > 100_000
}
