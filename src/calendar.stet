// The survey's days and hours, which are counted from the midnight before it begins.

pub const days = 5
pub const dawn = 6 * 60
pub const dusk = 20 * 60
const minutes_per_day = 24 * 60

// The mail coach leaves at dawn after the last day, and her report has to be on it.
pub const deadline = days * minutes_per_day + dawn

// Whatever she begins just before the deadline is finished within the hour.
pub const hour_count = deadline / 60 + 1

pub type Minute = Int where 0 <= it < hour_count * 60
pub type Hour = Int where 0 <= it < hour_count

pub fn hour_of(time: Minute) -> Hour { time / 60 }

pub fn day_of(time: Minute) -> Int { time / minutes_per_day + 1 }

pub fn is_dark(time: Minute) -> Bool { not (dawn <= time % minutes_per_day < dusk) }

// After the last dusk she can't walk again, and sleeping takes her to the deadline.
pub fn is_past_last_dusk(time: Minute) -> Bool { time >= (days - 1) * minutes_per_day + dusk }

pub fn next_dawn(time: Minute) -> Minute {
  require time < deadline
  claim time < result <= deadline

  (time - dawn).floor_div(minutes_per_day) * minutes_per_day + minutes_per_day + dawn
}

// This time if it's day, and otherwise the next dawn. There's none after the last dusk.
pub fn first_light(time: Minute) -> Minute? {
  claim if result is some(light) { light == daylight_from(time) }

  if is_past_last_dusk(time) { return none }
  if is_dark(time) { next_dawn(time) } else { time }
}

// This spells out the hours in NOTES.md, so that changing a constant breaks the claims that use it.
pub spec fn daylight_from(time: Int) -> Int {
  hour = time / 60 % 24
  midnight = time - time % (24 * 60)
  if hour < 6 { midnight + 6 * 60 } else if hour < 20 { time } else { midnight + 30 * 60 }
}

pub fn clock_text(time: Minute) -> Text {
  "{(time % minutes_per_day / 60).zero_pad(2)}:{(time % 60).zero_pad(2)}"
}

expect clock_text(1440 + 425) == "07:05" and day_of(1440 + 425) == 2
expect is_dark(dawn - 1) and not is_dark(dawn) and not is_dark(dusk - 1) and is_dark(dusk)
expect next_dawn(dusk) == 1440 + dawn and next_dawn(1440 + 60) == 1440 + dawn
expect next_dawn(dawn) == 1440 + dawn and next_dawn(deadline - 1) == deadline
