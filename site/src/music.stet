// Chooses which of the struck notes are heard.
import ./pace { Pace }
import ./rules/world { Strike }
import ./speaker { Speaker }
import ./viewport { Viewport }
import ./voices { Voices }

pub var is_on = false
var spare_voices = Voices()

pub fn toggle() {
  @is_on = not @is_on
  if @is_on { Speaker.wake() }
}

// A note is only heard if its drop can be seen.
pub fn play(strikes: [Strike], viewport: Viewport, seconds: F64, pace: Pace) {
  claim before Speaker.ring(hertz, _, _) {
    strikes.any(
      strike => viewport.shows_clearly(strike.at) and identical(hertz, strike.note.pitch.hertz())
    )
  }

  // At the ordinary pace, each note that's seen is heard, however many there are.
  claim if old @is_on and pace == :ordinary {
    Speaker.ring.calls.size == strikes.count(strike => viewport.shows_clearly(strike.at))
  }

  if not @is_on { return }
  seen = strikes.filter(strike => viewport.shows_clearly(strike.at))
  micros = (seconds * 1e6).round().to_int_clamped(0, 1_000_000)
  chord = seen[..@spare_voices.admit(seen.size, micros, pace)]
  for strike in chord {
    side = F64(viewport.in_window(strike.at).x) * 2.0 - 1.0
    Speaker.ring(strike.note.pitch.hertz(), side, 1.0 / F64(chord.size).sqrt())
  }
}
