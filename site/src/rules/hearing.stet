// How many notes can be told apart, since more would only be noise. The page sounds no more while
// the days are hurried, and spring melts no more.

pub const most_notes_a_second = 40
pub const most_notes_at_once = 12
