// Days on the store's calendar. They're counted from 1970-01-01, so that projections can use plain
// arithmetic, and are dates only in requests and replies.
import error
import settings
import time { Date }
import zone

pub type Day = Int

pub fn date_of(day: Day) -> Date { Date.from_day_number(day) }

// The day on the store's clocks.
pub fn day_at(moment: Moment) -> Day {
  settings.Given<zone.Zone>.get().to_local(moment).date.day_number()
}

// Returns whether the store's clocks have reached noon of `day`. It can't have closed before then.
pub fn is_past_noon(day: Day, moment: Moment) -> Bool {
  local = settings.Given<zone.Zone>.get().to_local(moment)
  (local.date.day_number(), Int(local.time.hour)) >= (day, 12)
}

// Day 4, which was 1970-01-05, was a Monday.
pub spec fn days_since_monday(day: Day) -> Int { (day - 4).floor_mod(7) }

// Returns 0 for a Monday and 6 for a Sunday. Day 0 was a Thursday.
pub fn weekday(day: Day) -> Int {
  claim 0 <= result < 7 and result == days_since_monday(day)

  (day + 3).floor_mod(7)
}

pub fn monday_of(day: Day) -> Day { day - weekday(day) }

// A path names a flyer by its Monday.
pub fn week_named(date: Date) -> Day {
  if date.weekday() != 1 { fail error.not_found("a flyer's week starts on a Monday") }
  date.day_number()
}

test "weekdays agree with the calendar" (day: time.DayNumber) {
  expect weekday(day) + 1 == date_of(day).weekday()
}
