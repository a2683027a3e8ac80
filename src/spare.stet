// Gives offers the stock that nothing is booked for. It takes nothing from any other offer.
import ./bookings { Bookings }
import ./offer { Deals, Offer, Schedule, is_as_good, no_days }
import ./schedule { with_days, with_limit }
import ./search { days_on_sale, highest_limit }

// An offer's deal and its substitute get stock at different times, and are cut apart.
pub type Part = deal | substitute

// The days to come on which the manager wants the offer to run.
pub fn days_to_fill(bookings: Bookings, at: Int) -> List<Int> {
  offer = bookings.offers[at]
  if offer.is_withdrawn() { return [] }
  days_on_sale(bookings.ledger, offer.terms, offer.published)
}

// The most of one part that each day may have.
pub fn in_full(offer: Offer, of: Part) -> Schedule {
  match of {
    :deal => offer.published
    :substitute => [:substitute(offer.terms.substitute?.extra_demand else return no_days); 7]
  }
}

// Returns `rest` with as much of `most` on one day as is covered in place of what's booked, unless
// that's fewer than `least` deals.
pub fn with_highest(
  bookings: Bookings,
  at: Int,
  rest: Schedule,
  weekday: Int,
  least: Deals,
  most: Schedule,
) -> Schedule? {
  claim if result is some(wanted) { bookings.has_room(at, wanted) }

  highest = try highest_limit(least, most[weekday].deals(), limit => {
    bookings.fits(at, with_days(rest, [weekday], with_limit(most, limit)))
  })

  with_days(rest, [weekday], with_limit(most, highest))
}

// Returns an offer's schedule with more of one part on a day, if spare stock allows. It has to
// cover the whole day, or there would be a notice for every few units that turned up. But a
// substitute takes a day that has nothing if it can run at half.
pub fn with_more(bookings: Bookings, at: Int, of: Part, weekday: Int) -> Schedule? {
  claim if result is some(wanted) { bookings.has_room(at, wanted) }

  (offer, booked) = (bookings.offers[at], bookings.schedules[at])
  most = in_full(offer, of)
  if is_as_good(booked[weekday], most[weekday]) { return none }
  is_half_enough = of is :substitute and booked[weekday] is :off
  least = if is_half_enough { offer.terms.least_of(most[weekday]) } else { most[weekday].deals() }
  with_highest(bookings, at, booked, weekday, least, most)
}

// Gives spare stock to one part of an offer, day by day, and returns whether it took any.
fn fill(edit bookings: Bookings, at: Int, of: Part) -> Bool {
  var has_filled = false
  for weekday in days_to_fill(bookings, at) {
    wanted = with_more(bookings, at, of, weekday) else continue
    bookings.rebook(at, wanted)
    has_filled = true
  }

  has_filled
}

// Does the same for each offer in turn.
pub fn fill_each(edit bookings: Bookings, of: Part) -> Bool {
  claim fill(of: Part.deal).calls.size == if of is :deal { bookings.offers.size } else { 0 }

  var has_filled = false
  for at in 0..bookings.offers.size {
    if fill(edit bookings, at, of) { has_filled = true }
  }

  has_filled
}
