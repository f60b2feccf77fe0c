// Limits how many notes are sounded while the days are hurried, when more would only be noise.
import ./pace { Pace }
import ./rules/hearing { most_notes_a_second, most_notes_at_once }

const micros_per_note = 1_000_000 / most_notes_a_second
const most_micros_saved = most_notes_at_once * micros_per_note

// Time is saved up as it passes, and each hurried note spends some.
pub type Voices { micros_saved: Int = most_micros_saved }
  claim 0 <= @micros_saved <= most_micros_saved

pub fn Voices.new() -> Voices { Voices {} }

// How many of the notes that were struck in the last `micros` microseconds can be sounded.
pub fn Voices.admit(edit self, struck: Size, micros: Size, pace: Pace) -> Size {
  claim result <= struck

  // The claims here spell out the limits of 12 at once and 40 a second, so that a slip in the
  // constants is noticed.
  claim if pace.is_hurried { result <= 12 } else { result == struck }

  // A note is left out only when there's no time saved up for it. Each takes a fortieth of a
  // second, which is 25,000 microseconds.
  claim result >= min(struck, min((old @micros_saved + micros) / 25_000, 12))

  @micros_saved = min(@micros_saved + micros, most_micros_saved)
  if not pace.is_hurried { return struck }

  admitted = min(struck, @micros_saved / micros_per_note)
  @micros_saved -= admitted * micros_per_note
  admitted
}

pub data Frame { struck: Size, micros: Size, pace: Pace }

// This is here for its claim: however the pace is changed, the hurried frames of any run sound at
// most 12 notes, and 40 more a second.
pub fn sounded_in(frames: [Frame], at_first: Voices) -> Int {
  claim (result - 12) * 1_000_000 <= 40 * frames.sum(frame => frame.micros)

  var voices = at_first, sounded = 0
  for done, frame in frames {
    invariant sounded * micros_per_note + voices.micros_saved
      <= most_micros_saved + frames[..done].sum(earlier => earlier.micros)

    admitted = voices.admit(frame.struck, frame.micros, frame.pace)
    if frame.pace.is_hurried { sounded += admitted }
  }

  sounded
}
