// Time is counted in hours from midnight at the start of Monday, March 1.

// A save can hold any of these. So an hour that's added to is a Size, which leaves room for that.
pub type Hour = Int where it >= 0

const weekdays = ["Mon", "Tue", "Wed", "Thu", "Fri", "Sat", "Sun"]
const days_in_march = 31

// The days run on into April, so March 32 is April 1.
pub fn march(day: Int, o_clock: Int) -> Hour {
  require 1 <= day <= 61 and 0 <= o_clock < 24

  (day - 1) * 24 + o_clock
}

pub fn weekday(hour: Hour) -> Text { weekdays[hour / 24 % 7] }

// No shift lasts until May.
pub fn date(hour: Hour) -> Text {
  day = hour / 24 + 1
  if day <= days_in_march { "Mar {day}" } else { "Apr {day - days_in_march}" }
}

pub fn time_of_day(hour: Hour) -> Text { "{(hour % 24).zero_pad(2)}:00" }

pub fn stamp(hour: Hour) -> Text { "{date(hour)}, {time_of_day(hour)}" }

// A length of time, in hours up to two days, and after that to the nearest day.
pub fn span(hours: Int) -> Text {
  if hours < 48 { hours.with_noun("hour") } else { (hours / 24 + hours % 24 / 12).with_noun("day") }
}

expect stamp(0) == "Mar 1, 00:00" and weekday(0) == "Mon"
expect stamp(march(31, 23)) == "Mar 31, 23:00" and stamp(march(32, 9)) == "Apr 1, 09:00"
expect weekday(march(7, 23)) == "Sun" and weekday(march(8, 0)) == "Mon"
expect [1, 47, 48, 59, 60].map(span) == ["1 hour", "47 hours", "2 days", "2 days", "3 days"]
