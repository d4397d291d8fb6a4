// Simulated time is a count of seconds since the lot opened, at 4 pm.

pub const minute = 60
pub const hour = 3600

// The simulation moves in steps of this many seconds.
pub const tick = 15
pub const closing = 7 * hour

const opening_hour = 4

pub fn time_of_day(time: Int) -> Text {
  "{opening_hour + time / hour}:{(time % hour / minute).zero_pad(2)}"
}

expect time_of_day(0) == "4:00"
expect time_of_day(65 * minute + 59) == "5:05"
expect time_of_day(closing) == "11:00"
