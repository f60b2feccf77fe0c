// The turn of the year.
import ./hearing { most_notes_a_second, most_notes_at_once }

pub const winter_days = 28

// Spring plays the winter back this many times as fast.
const spring_haste = 4
const longest_rest = 6

// Spring is no denser than hurried music may be. A slow frame, of a tenth of a second, can have
// that long's notes beside a chord.
pub const largest_chord = most_notes_at_once - most_notes_a_second / 10
const ticks_per_second = 60

// Each time is a tick. After winter's last dusk comes a `last_night`, in which the pans are emptied
// and that freezes too. Spring began with `layers` of ice, and melts the next at `melts_at`.
pub type Season =
  | winter(began: Int)
  | last_night
  | spring(layers: Int, melts_at: Int)
  | summer(ends_at: Int)

pub spec fn Season.is_cold(self) -> Bool { self is :winter(_) | :last_night }

// How long spring waits between two notes that were played at these ticks. It keeps their rhythm,
// but skips the long silences.
pub fn rest_between(later: Int, earlier: Int) -> Int {
  min((later - earlier).abs() / spring_haste, longest_rest)
}

expect rest_between(90, 90) == 0
expect rest_between(108, 90) == 4
expect rest_between(5000, 90) == 6

pub fn ticks_to_sound(notes: Int) -> Int {
  (notes * ticks_per_second).ceil_div(most_notes_a_second)
}
