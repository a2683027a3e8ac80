// Shares the stock among the published offers, when the flyer is redrafted.
import ./bookings { Bookings, are_booked }
import ./comeback
import ./ledger { Ledger }
import ./offer { Deals, Offer, Schedule, Slot, is_as_good, no_days }
import ./schedule { only_days, with_days, with_limit, without_days }
import ./search { days_on_sale, fit, highest_limit }

// An offer's deal and its substitute get stock at different times, and are cut apart.
type Part = deal | substitute

table is_part(slot: Slot, of: Part) -> Bool {
  :deal(_)       | :deal       => true
  :substitute(_) | :substitute => true
  _              | _           => false
}

// The days to come on which the flyer has this part of an offer. A substitute has given up those on
// which the deal is booked.
fn advertised_days(bookings: Bookings, at: Int, of: Part) -> List<Int> {
  (offer, booked) = (bookings.offers[at], bookings.schedules[at])
  bookings.ledger.open_days(offer.terms).filter(weekday => {
    is_part(offer.schedule()[weekday], of) and (of is :deal or booked[weekday] is not :deal(_))
  })
}

// The days to come on which the manager wants the offer to run.
fn days_to_fill(bookings: Bookings, at: Int) -> List<Int> {
  offer = bookings.offers[at]
  if offer.is_withdrawn() { return [] }
  days_on_sale(bookings.ledger, offer.terms, offer.published)
}

// The most of one part that each day may have.
fn in_full(offer: Offer, of: Part) -> Schedule {
  match of {
    :deal => offer.published
    :substitute => [:substitute(offer.terms.substitute?.extra_demand else return no_days); 7]
  }
}

// Returns `rest` with as much of `most` on one day as is covered in place of what's booked, unless
// that's fewer than `least` deals.
fn with_highest(
  bookings: Bookings,
  at: Int,
  rest: Schedule,
  weekday: Int,
  least: Deals,
  most: Schedule,
) -> Schedule? {
  claim if result is some(wanted) { bookings.has_room(at, wanted) }

  highest = try highest_limit(least, most[weekday].deals(), limit => {
    bookings.fits(at, with_days(rest, [weekday], with_limit(most, limit)))
  })

  with_days(rest, [weekday], with_limit(most, highest))
}

// Returns an offer's schedule with more of one part on a day, if spare stock allows. It has to
// cover the whole day, or there would be a notice for every few units that turned up. But a
// substitute takes a day that has nothing if it can run at half.
fn with_more(bookings: Bookings, at: Int, of: Part, weekday: Int) -> Schedule? {
  claim if result is some(wanted) { bookings.has_room(at, wanted) }

  (offer, booked) = (bookings.offers[at], bookings.schedules[at])
  most = in_full(offer, of)
  if is_as_good(booked[weekday], most[weekday]) { return none }
  is_half_enough = of is :substitute and booked[weekday] is :off
  least = if is_half_enough { offer.terms.least_of(most[weekday]) } else { most[weekday].deals() }
  with_highest(bookings, at, booked, weekday, least, most)
}

// Gives spare stock to one part of an offer, day by day, and returns whether it took any.
fn fill(edit bookings: Bookings, at: Int, of: Part) -> Bool {
  var has_filled = false
  for weekday in days_to_fill(bookings, at) {
    wanted = with_more(bookings, at, of, weekday) else continue
    bookings.rebook(at, wanted)
    has_filled = true
  }

  has_filled
}

// Puts back each of the deal's days that spare stock covers, and returns whether there were any.
fn restore(edit bookings: Bookings, at: Int) -> Bool { fill(edit bookings, at, :deal) }

// Books as much as stock covers of what the flyer has of one part.
fn keep(edit bookings: Bookings, at: Int, of: Part) {
  (offer, booked) = (bookings.offers[at], bookings.schedules[at])
  weekdays = advertised_days(bookings, at, of)
  if weekdays.any(weekday => booked[weekday] is not :off) { panic("a part is kept only once") }
  kept = fit(bookings.ledger, offer.terms, only_days(offer.schedule(), weekdays), :seven_days)
  bookings.rebook(at, with_days(booked, weekdays, kept))
}

// Gives each of these days as much as is covered of what the flyer has.
fn give_back(edit bookings: Bookings, at: Int, weekdays: [Int]) {
  had = bookings.offers[at].schedule()
  for weekday in weekdays {
    least = bookings.offers[at].terms.least_of(had[weekday])
    wanted = with_highest(bookings, at, bookings.schedules[at], weekday, least, had) else continue
    bookings.rebook(at, wanted)
  }
}

// A cut gives one run of days one limit, so it may leave enough to put some of them back. Where
// that would raise a limit above what the flyer has, the stock goes to the days that were cut
// instead.
fn soften_cut(edit bookings: Bookings, at: Int, of: Part) {
  (had, weekdays) = (bookings.offers[at].schedule(), advertised_days(bookings, at, of))
  if weekdays.all(weekday => bookings.schedules[at][weekday] == had[weekday]) { return }
  for weekday in weekdays {
    wanted = with_more(bookings, at, of, weekday) else continue
    if not is_as_good(had[weekday], wanted[weekday]) {
      return give_back(edit bookings, at, weekdays)
    }

    bookings.rebook(at, wanted)
  }
}

// Gives up a part's days that have been cut below half, if it could then run at half on some day,
// even one that it had lost. Returns whether it did.
fn escape_low_limit(edit bookings: Bookings, at: Int, of: Part) -> Bool {
  (offer, booked) = (bookings.offers[at], bookings.schedules[at])
  low_days = advertised_days(bookings, at, of)
    .filter(weekday => booked[weekday].deals() < offer.terms.least_of(offer.schedule()[weekday]))
  (rest, most) = (without_days(booked, low_days), in_full(offer, of))
  if rest == booked { return false }

  for weekday in days_to_fill(bookings, at) {
    if rest[weekday] is not :off { continue }
    least = offer.terms.least_of(most[weekday])
    wanted = with_highest(bookings, at, rest, weekday, least, most) else continue
    bookings.rebook(at, wanted)
    return true
  }

  false
}

type Step = keep(Part) | soften_cut(Part) | escape_low_limit(Part) | restore | substitute

// Has each offer take a step in turn, and returns whether it moved or gained a day for any.
fn take_turns(edit bookings: Bookings, step: Step) -> Bool {
  claim restore.calls.size == if step is :restore { bookings.offers.size } else { 0 }

  var has_changed = false
  for at in 0..bookings.offers.size {
    invariant restore.calls.size == if step is :restore { at } else { 0 }

    match step {
      :keep(of) => keep(edit bookings, at, of)
      :soften_cut(of) => soften_cut(edit bookings, at, of)
      :escape_low_limit(of) => if escape_low_limit(edit bookings, at, of) { has_changed = true }
      :restore => if restore(edit bookings, at) { has_changed = true }
      :substitute => if fill(edit bookings, at, :substitute) { has_changed = true }
    }
  }

  has_changed
}

// This bounds a redraft's time. It allows 5 rounds of four full flyers, or 100 rounds of 20 offers.
const max_restore_tries = 2_000

// Brings back deals that are kept off only by each other's substitutes, and returns whether there
// were any.
fn restore_together(edit bookings: Bookings, edit tries: Int) -> Bool {
  claim restore.calls.size == 0 and comeback.try_days.calls.size == tries - old tries
  claim tries == old tries or tries <= max_restore_tries + bookings.offers.size

  found = comeback.find(bookings, edit tries, max_restore_tries) else return false
  bookings.try_rebook_each(found.cleared)
  bookings.try_rebook_each(found.restored)
  true
}

// Books published offers in an empty ledger, and returns a schedule for each. Deals get stock
// before substitutes, and within each, the earlier in the list get it first. Every offer keeps what
// it can of its days before any is given more, so no offer is cut to restore another.
pub fn refit(take ledger: Ledger, offers: [Offer]) -> Bookings {
  claim result.schedules.size == offers.size
    and are_booked(old ledger, result.ledger, offers, result.schedules)
  claim if succeeds {
    restore.calls.size + comeback.try_days.calls.size <= max_restore_tries + offers.size
  }

  var bookings = Bookings(ledger, offers), tries = 0
  _ = take_turns(edit bookings, :keep(:deal))
  loop {
    _ = take_turns(edit bookings, :soften_cut(:deal))
    if tries >= max_restore_tries { break }
    if not take_turns(edit bookings, :escape_low_limit(:deal)) { break }
    tries += offers.size
  }

  // No substitute has been booked until now, so none has cost a deal anything.
  _ = take_turns(edit bookings, :keep(:substitute))
  _ = take_turns(edit bookings, :soften_cut(:substitute))

  // A deal that comes back frees its substitute's goods, which may be what another was waiting for.
  // If the tries run out, the rest keep their substitutes until the next redraft.
  loop {
    invariant restore.calls.size + comeback.try_days.calls.size <= min(tries, max_restore_tries)

    var has_freed = take_turns(edit bookings, :restore)
    tries += offers.size

    // Those that can come back alone go first, but a long line of them mustn't use all the tries.
    if not has_freed or tries >= max_restore_tries / 2 {
      has_freed = restore_together(edit bookings, edit tries) or has_freed
    }

    if has_freed and tries < max_restore_tries { continue }
    has_freed = take_turns(edit bookings, :escape_low_limit(:substitute))
    if has_freed and tries < max_restore_tries { continue }

    // New days for substitutes can change who wins the stock, which mustn't wait for an idle write.
    has_freed =
      take_turns(edit bookings, :substitute) and restore_together(edit bookings, edit tries)
    if not has_freed or tries >= max_restore_tries { break }
  }

  bookings
}
