// Cuts the deals, or the substitutes, that stock no longer covers. A cut has three steps, and every
// offer takes each in its turn before any takes the next:
//
// 1. `keep_what_fits` gives each offer one run of its days, with one limit.
// 2. `use_leftovers` hands out the stock that such a run leaves over.
// 3. `move_low_days` finds a better day for an offer that's still below half of its demand.
import ./bookings { Bookings }
import ./offer { Schedule, Slot, is_as_good }
import ./schedule { only_days, with_days, without_days }
import ./search { fit }
import ./spare { Part, days_to_fill, in_full, with_highest, with_more }

table is_part(slot: Slot, of: Part) -> Bool {
  :deal(_)       | :deal       => true
  :substitute(_) | :substitute => true
  _              | _           => false
}

// The days to come on which the flyer has this part of an offer. A substitute has given up those on
// which the deal is booked.
fn advertised_days(bookings: Bookings, at: Int, of: Part) -> List<Int> {
  (offer, booked) = (bookings.offers[at], bookings.schedules[at])
  bookings.ledger.open_days(offer.terms).filter(weekday => {
    is_part(offer.schedule()[weekday], of) and (of is :deal or booked[weekday] is not :deal(_))
  })
}

// Books as much as stock covers of what the flyer has of one part.
pub fn keep_what_fits(edit bookings: Bookings, of: Part) {
  for at in 0..bookings.offers.size {
    (offer, booked) = (bookings.offers[at], bookings.schedules[at])
    weekdays = advertised_days(bookings, at, of)
    if weekdays.any(weekday => booked[weekday] is not :off) { panic("a part is kept only once") }
    kept = fit(bookings.ledger, offer.terms, only_days(offer.schedule(), weekdays), :seven_days)
    bookings.rebook(at, with_days(booked, weekdays, kept))
  }
}

// What's left over puts back whole days, earliest first. But no day's limit is lowered so that
// another's can rise, so where that would happen, it goes to the days that were cut instead.
pub fn use_leftovers(edit bookings: Bookings, of: Part) {
  for at in 0..bookings.offers.size {
    (had, weekdays) = (bookings.offers[at].schedule(), advertised_days(bookings, at, of))
    if weekdays.all(weekday => bookings.schedules[at][weekday] == had[weekday]) { continue }
    for weekday in weekdays {
      wanted = with_more(bookings, at, of, weekday) else continue
      if not is_as_good(had[weekday], wanted[weekday]) {
        top_up_to_old_limits(edit bookings, at, weekdays)
        break
      }

      bookings.rebook(at, wanted)
    }
  }
}

// Gives each of these days as much as is covered of what the flyer has.
fn top_up_to_old_limits(edit bookings: Bookings, at: Int, weekdays: [Int]) {
  had = bookings.offers[at].schedule()
  for weekday in weekdays {
    least = bookings.offers[at].terms.least_of(had[weekday])
    wanted = with_highest(bookings, at, bookings.schedules[at], weekday, least, had) else continue
    bookings.rebook(at, wanted)
  }
}

// No limit goes below half of the demand while one day could run at half, even a day that the offer
// had lost. Returns whether any offer moved to such a day, which may have freed some stock.
pub fn move_low_days(edit bookings: Bookings, of: Part) -> Bool {
  var has_moved = false
  for at in 0..bookings.offers.size {
    wanted = with_better_day(bookings, at, of) else continue
    bookings.rebook(at, wanted)
    has_moved = true
  }

  has_moved
}

// Returns an offer's schedule with the first day that can run at half, in place of any that have
// been cut below half.
fn with_better_day(bookings: Bookings, at: Int, of: Part) -> Schedule? {
  claim if result is some(wanted) { bookings.has_room(at, wanted) }

  (offer, booked) = (bookings.offers[at], bookings.schedules[at])
  low_days = advertised_days(bookings, at, of)
    .filter(weekday => booked[weekday].deals() < offer.terms.least_of(offer.schedule()[weekday]))
  (rest, most) = (without_days(booked, low_days), in_full(offer, of))
  if rest == booked { return none }

  for weekday in days_to_fill(bookings, at) {
    if rest[weekday] is not :off { continue }
    least = offer.terms.least_of(most[weekday])
    if with_highest(bookings, at, rest, weekday, least, most) is some(moved) { return moved }
  }

  none
}
