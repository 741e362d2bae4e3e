// The clock. An hour of sledding takes half a minute, and the empty night goes by much faster.

pub const opening_hour: F32 = 8
pub const closing_hour: F32 = 19.5
pub const seconds_per_hour: F32 = 30
const open_seconds: F32 = (closing_hour - opening_hour) * seconds_per_hour
const night_seconds: F32 = 35

// The world moves in steps of this length, which are called ticks.
pub const ticks_per_second = 30
pub const tick_seconds: F32 = 1 / F32(ticks_per_second)
pub const ticks_per_day = (open_seconds + night_seconds).to_int_clamped() * ticks_per_second

// The number of ticks in so many seconds.
pub fn ticks(seconds: F32) -> Size {
  (seconds * F32(ticks_per_second)).to_int_clamped(0, ticks_per_day)
}

// The first day begins an hour after opening time.
const head_start = 30 * ticks_per_second

// Days are counted from 1.
pub fn number(tick: Size) -> Int { (tick + head_start) / ticks_per_day + 1 }

// The hour goes on past 24 through the night, so that it only jumps back at opening time.
pub fn hour(tick: Size) -> F32 {
  seconds = F32((tick + head_start) % ticks_per_day) / F32(ticks_per_second)
  if seconds < open_seconds { return opening_hour + seconds / seconds_per_hour }
  closing_hour + (seconds - open_seconds) / night_seconds * (opening_hour + 24 - closing_hour)
}

// From 18:30 until morning, even those who are on their way up or in line turn back.
pub fn is_home_time(tick: Size) -> Bool { hour(tick) > 18.5 }

// The time as a clock shows it, to the last ten minutes.
pub fn clock(tick: Size) -> Text {
  // The small addition stops rounding from showing an exact time as ten minutes earlier.
  minutes = (hour(tick) * 6 + 0.001).to_int_clamped() * 10
  "{minutes / 60 % 24}:{(minutes % 60).zero_pad(2)}"
}

expect clock(0) == "9:00" and number(0) == 1
expect clock(225 * ticks_per_second) == "16:30"
expect clock(335 * ticks_per_second) == "2:30"
expect not is_home_time(284 * ticks_per_second) and is_home_time(286 * ticks_per_second)
expect is_home_time(349 * ticks_per_second) and not is_home_time(350 * ticks_per_second)
expect clock(ticks_per_day) == "9:00" and number(ticks_per_day) == 2
