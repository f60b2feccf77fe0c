// How fast the days go by.

pub table Pace | label: Str        | ticks_per_second: F64 | is_hurried: Bool {
  paused       | "Pause"           | 0.0                   | false
  ordinary     | "Play"            | 60.0                  | false
  days         | "Hurry the days"  | 240.0                 | true
  weeks        | "Hurry the weeks" | 900.0                 | true
}

// The limit on notes and its claims all go by `is_hurried`, so this guards that column.
claim every pace: Pace { pace.is_hurried == (pace is :days | :weeks) }
