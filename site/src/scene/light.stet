// The light of one moment. Everything is drawn by it, which makes the parts look like one place.
import shading { Rgb, Vec2, noise, rgb, smoothstep, vec2 }
import ../rules/sun { Beam }

pub const snow = rgb(0.9, 0.93, 0.98)
pub const lamplight = rgb(1.25, 0.72, 0.25)

// `seconds` is real time, for what flickers and drifts. `day` is 1 in full daylight and 0 at night,
// and `twilight` peaks at dawn and dusk. `pixel` is the width of one of the screen's, in cells.
// `thaw` goes from 0 to 1 as the snow does.
pub data Light { beam: Beam, day: F32, twilight: F32, seconds: F32, pixel: F32, thaw: F32 }

pub fn Light.new(tick: Int, seconds: F32, pixel: F32, thaw: F32) -> Light {
  beam = sun.beam_at(tick)
  next_dawn = F32(sun.ticks_per_day) / sun.dusk

  // This is the time to the nearest dawn or dusk, and is negative at night.
  height = max(min(beam.progress, 1 - beam.progress), beam.progress - next_dawn)
  twilight = smoothstep(-0.09, 0.02, height) * smoothstep(0.2, 0.02, height)
  Light { beam, day: smoothstep(-0.09, 0.13, height), twilight, seconds, pixel, thaw }
}

// The light from the whole sky, which is all that the shade gets. It warms with the spring.
pub fn Light.ambient(self) -> Rgb {
  daylight = rgb(0.33, 0.44, 0.68).mix(rgb(0.75, 0.78, 0.8), @thaw)
  rgb(0.045, 0.075, 0.19).mix(daylight, @day) + rgb(0.08, 0, 0.02) * @twilight
}

pub fn Light.sun_color(self) -> Rgb {
  rgb(1.05, 0.74, 0.25).mix(rgb(1.15, 0.5, 0.16), @twilight)
    * (smoothstep(0.1, 0.45, @day) * (1 - @thaw * 0.45))
}

// How much of the sun's beam falls on a place, from 0 to 1.
pub fn Light.sunshine(self, at: Vec2) -> F32 {
  rising = smoothstep(0, 0.015, @beam.progress)
  smoothstep(-22, 12, @beam.depth_at(at)) * rising
}

pub fn Light.falling_on(self, at: Vec2) -> Rgb { @ambient() + @sun_color() * @sunshine(at) }

// A note's colour is never tinted by the light. It only dims a little at night.
pub fn Light.note_glow(self) -> F32 { 0.6 + @day * 0.4 }

// The beam as it's seen in the air, in shafts.
pub fn Light.shafts(self, at: Vec2) -> Rgb {
  streaks = noise(vec2(@beam.across(at) * 0.06, @seconds * 0.15))
  @sun_color() * (@sunshine(at) * (0.015 + streaks * streaks * 0.05))
}

// How far the edge of a cap of snow has drawn back, in cells. It goes in patches.
pub fn Light.snow_melted(self, at: Vec2) -> F32 {
  max(@thaw - 0.2 - noise(at * 0.11) * 0.35, 0) * 22
}

// The paint that looks like a lit window once the night's light has fallen on it.
pub fn Light.lit_pane(self, unlit: Rgb, lit_below: F32) -> Rgb {
  unlit.mix(lamplight / @ambient(), smoothstep(lit_below, lit_below - 0.08, @day))
}
