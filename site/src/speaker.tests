import ./rules/scale { Pitch }

// The tone that's both louder and longer than each of the others, which is the pitch that's heard.
fn main_tone(pitch: Pitch, loudness: F64) -> Tone {
  [.., loudest] =
    tones_of(pitch.hertz(), loudness).sorted_by(tone => tone.gain) else panic("it's silent")
  rivals = tones_of(pitch.hertz(), loudness)
    .count(tone => tone.gain >= loudest.gain or tone.seconds >= loudest.seconds)
  expect rivals == 1
  loudest
}

test "the loudest and longest part of A4 settles at 440 Hz" {
  expect main_tone(:a4, 1.0).hertz == 440.0
}

// These are from a tuning chart, for the fourth octave.
table hertz_of(letter: Str) -> F64? {
  "C"  => 261.63
  "D"  => 293.66
  "F"  => 349.23
  "G"  => 392.00
  "A"  => 440.00
  else => none
}

test "each pitch sounds as the name on its colour says, alone or in a chord" {
  pitch = each(Pitch.all)
  in_fourth_octave = hertz_of(pitch.label[..1]) else panic("the scale has no such letter")
  octave = pitch.label[1..].to_int() else panic("a label ends with its octave")
  named = in_fourth_octave * 2.0.pow(F64(octave - 4))
  expect (main_tone(pitch, each(1.0, 0.29)).hertz - named).abs() < 0.05
}
