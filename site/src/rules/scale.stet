// Three octaves of F major pentatonic, in which any notes sound well together. This table is the
// only place that gives a pitch its colour. Neighbours differ in lightness as well as in hue, so
// that thin stripes of them can be told apart.

pub table Pitch | label: Str | midi: Int | color: u32 {
  f3            | "F3"       | 53        | 0x5b2bb5
  g3            | "G3"       | 55        | 0xa678f5
  a3            | "A3"       | 57        | 0x3348d8
  c4            | "C4"       | 60        | 0x66a8ff
  d4            | "D4"       | 62        | 0x0b7fc4
  f4            | "F4"       | 65        | 0x4fe0ee
  g4            | "G4"       | 67        | 0x0aa392
  a4            | "A4"       | 69        | 0x7df0a8
  c5            | "C5"       | 72        | 0x45b53c
  d5            | "D5"       | 74        | 0xd3ee58
  f5            | "F5"       | 77        | 0xffc21f
  g5            | "G5"       | 79        | 0xf9791e
  a5            | "A5"       | 81        | 0xffab8a
  c6            | "C6"       | 84        | 0xf0384e
  d6            | "D6"       | 86        | 0xff8fc4
  f6            | "F6"       | 89        | 0xe22fb0
}

spec fn Pitch.differs_plainly_from(self, other: Pitch) -> Bool {
  [1, 256, 65536].any(place => (@color / place % 256 - other.color / place % 256).abs() >= 40)
}

// A colour names just one pitch, so the music can be read in silence.
claim every a: Pitch {
  every b: Pitch { a == b or a.differs_plainly_from(b) }
}

// The table runs from the deepest pitch to the brightest.
claim every a: Pitch {
  every b: Pitch { (Int(a) < Int(b)) == (a.midi < b.midi) }
}

pub fn Pitch.hertz(self) -> F64 { 440.0 * 2.0.pow(F64(@midi - 69) / 12.0) }

expect Pitch.a4.hertz() == 440.0
expect Pitch.a5.hertz() == 880.0
