// How long jobs take.

// Nobody is asked for more than an afternoon's work in one trade, so no job is longer than that.
pub const max_minutes = 240

pub type Minutes = Int
  where 5 <= it <= max_minutes, "Enter from 5 to 240 minutes. Split a longer job into parts."

pub fn duration(minutes: Int) -> Text {
  match (minutes / 60, minutes % 60) {
    (0, rest) => "{rest} min"
    (hours, 0) => "{hours} h"
    (hours, rest) => "{hours} h {rest} min"
  }
}

expect [0, 59, 60, 135].map(duration) == ["0 min", "59 min", "1 h", "2 h 15 min"]
