// A lemma for `Bookings.rebook`.
part of bookings

proof fn one_schedule_differs(
  offers: [Offer],
  before: [Schedule],
  after: [Schedule],
  at: Int,
  count: Int,
) {
  require 0 <= at < after.size <= offers.size, 0 <= count <= min(before.size, after.size)
  require every other in 0..count { other == at or before[other] == after[other] }
  claim every sku: Text, day: Day {
    units_taken(offers, after, count, sku, day)
      == units_taken(offers, before, count, sku, day)
        + if at < count {
          offers[at].terms.promised_on(after[at], sku, day)
            - offers[at].terms.promised_on(before[at], sku, day)
        } else {
          0
        }
  }

  if count > 0 { one_schedule_differs(offers, before, after, at, count - 1) }
}
