// Lemmas for `refit`.
part of rationing

proof fn one_schedule_differs(
  offers: [Offer],
  before: [Schedule],
  after: [Schedule],
  at: Int,
  count: Int,
) {
  require 0 <= at < after.size <= offers.size, 0 <= count <= min(before.size, after.size)
  require every other in 0..count { other == at or before[other] == after[other] }
  claim every sku: Text, day: Day {
    promised(offers, after, count, sku, day)
      == promised(offers, before, count, sku, day)
        + if at < count {
          offers[at].terms.promised_on(after[at], sku, day)
            - offers[at].terms.promised_on(before[at], sku, day)
        } else {
          0
        }
  }

  if count > 0 { one_schedule_differs(offers, before, after, at, count - 1) }
}

// The offer at `at` is booked again with another schedule.
proof fn one_is_rebooked(
  start: Ledger,
  was: Ledger,
  now: Ledger,
  offers: [Offer],
  first: [Schedule],
  before: [Schedule],
  after: [Schedule],
  at: Int,
) {
  require 0 <= at < offers.size, before.size == offers.size, after.size == offers.size
  require every other in 0..offers.size { other == at or before[other] == after[other] }
  require are_rebooked(start, was, offers, first, before)
  require is_rebooked(was, now, offers[at].terms, before[at], after[at])
  claim are_rebooked(start, now, offers, first, after)

  one_schedule_differs(offers, before, after, at, offers.size)
}

// The offers started out with nothing on sale on any day to come.
proof fn all_are_booked(
  start: Ledger,
  now: Ledger,
  offers: [Offer],
  first: [Schedule],
  last: [Schedule],
) {
  require first.size == offers.size, last.size == offers.size
  require are_rebooked(start, now, offers, first, last)
  require every other in 0..offers.size {
    every weekday in 0..7 {
      offers[other].terms.monday + weekday < start.first_day or first[other][weekday] is :off
    }
  }

  claim are_booked(start, now, offers, last)
}
