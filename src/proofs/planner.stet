// Lemmas for `refit`.
part of planner

proof fn one_schedule_differs(
  offers: [Offer],
  before: [Schedule],
  after: [Schedule],
  at: Int,
  count: Int,
) {
  require 0 <= at < after.size <= offers.size, 0 <= count <= min(before.size, after.size)
  require every other in 0..count { other == at or before[other] == after[other] }
  claim every sku: Text, day: Day {
    promised(offers, after, count, sku, day)
      == promised(offers, before, count, sku, day)
        + if at < count {
          offers[at].terms.promised_on(after[at], sku, day)
            - offers[at].terms.promised_on(before[at], sku, day)
        } else {
          0
        }
  }

  if count > 0 { one_schedule_differs(offers, before, after, at, count - 1) }
}

// The offer at `at` is booked for the first time, or again with another schedule.
proof fn one_is_rebooked(
  start: Ledger,
  was: Ledger,
  now: Ledger,
  offers: [Offer],
  before: [Schedule],
  after: [Schedule],
  at: Int,
) {
  require 0 <= at < after.size <= offers.size,
    after.size == max(before.size, at + 1),
    at <= before.size
  require every other in 0..before.size { other == at or before[other] == after[other] }
  require are_booked(start, was, offers, before)
  require is_rebooked(was, now, offers[at].terms, before.get(at) else no_days, after[at])
  claim are_booked(start, now, offers, after)

  one_schedule_differs(offers, before, after, at, before.size)
}
