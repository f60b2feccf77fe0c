// Chooses which of the struck notes are heard.
import ./rules/world { Strike }
import ./speaker { Speaker }
import ./viewport { Viewport }

// When the days are hurried, more notes than this would only be noise, so the rest are just seen.
const most_notes_a_second = 40.0
const most_notes_at_once = 12.0

pub var is_on = false
var spare_voices = most_notes_at_once

pub fn toggle() {
  @is_on = not @is_on
  if @is_on { Speaker.wake() }
}

// A note is only heard if its drop can be seen.
pub fn play(strikes: [Strike], viewport: Viewport, seconds: F64) {
  if not @is_on { return }
  @spare_voices = min(@spare_voices + seconds * most_notes_a_second, most_notes_at_once)
  seen = strikes.filter(strike => viewport.shows(strike.at))
  chord = seen[..@spare_voices.to_int_clamped(0, seen.size)]
  @spare_voices -= F64(chord.size)
  for strike in chord {
    side = F64(viewport.in_window(strike.at).x) * 2.0 - 1.0
    Speaker.ring(strike.note.pitch.hertz(), side, 1.0 / F64(chord.size).sqrt())
  }
}
