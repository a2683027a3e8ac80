// The edits from which plans and redrafts build a schedule. Each returns a changed copy.
import ./offer { Deals, Schedule, no_days }

// Takes these weekdays from another schedule.
pub fn with_days(schedule: Schedule, weekdays: [Int], from: Schedule) -> Schedule {
  claim every weekday in 0..7 {
    result[weekday] == if weekdays.has(weekday) { from[weekday] } else { schedule[weekday] }
  }

  var changed = schedule
  for weekday in weekdays { changed[weekday] = from[weekday] }
  changed
}

pub fn without_days(schedule: Schedule, weekdays: [Int]) -> Schedule {
  with_days(schedule, weekdays, no_days)
}

pub fn only_days(schedule: Schedule, weekdays: [Int]) -> Schedule {
  with_days(no_days, weekdays, schedule)
}

// Lowers each day that has more deals than `limit`.
pub fn with_limit(schedule: Schedule, limit: Deals) -> Schedule {
  claim every weekday in 0..7 { result[weekday] == schedule[weekday].limited_to(limit) }

  var limited = schedule
  for weekday in 0..7 { limited[weekday] = schedule[weekday].limited_to(limit) }
  limited
}
