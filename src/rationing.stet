// Shares the stock among the published offers, when the flyer is redrafted.
part proofs/rationing

import ./comeback
import ./days { Day }
import ./ledger { Ledger, is_rebooked }
import ./offer { Deals, Offer, Schedule, Slot, Terms, is_as_good, no_days }
import ./schedule { only_days, with_days, with_limit, without_days }
import ./search { days_on_sale, fit, highest_limit }
import ./shelf { horizon }

// An offer's deal and its substitute get stock at different times, and are cut apart.
type Part = deal | substitute

table is_part(slot: Slot, of: Part) -> Bool {
  :deal(_)       | :deal       => true
  :substitute(_) | :substitute => true
  _              | _           => false
}

// The days to come on which the flyer has this part of an offer. A substitute has given up those on
// which `schedule` has the deal.
fn advertised_days(ledger: Ledger, offer: Offer, schedule: Schedule, of: Part) -> List<Int> {
  ledger.open_days(offer.terms).filter(weekday => {
    is_part(offer.schedule()[weekday], of) and (of is :deal or schedule[weekday] is not :deal(_))
  })
}

// The days to come on which the manager wants the offer to run.
fn days_to_fill(ledger: Ledger, offer: Offer) -> List<Int> {
  if offer.is_withdrawn() { [] } else { days_on_sale(ledger, offer.terms, offer.published) }
}

// The most of one part that each day may have.
fn in_full(offer: Offer, of: Part) -> Schedule {
  match of {
    :deal => offer.published
    :substitute => [:substitute(offer.terms.substitute?.extra_demand else return no_days); 7]
  }
}

// Returns `rest` with as much of `most` on one day as is covered in place of `booked`, unless
// that's fewer than `least` deals.
fn with_highest(
  ledger: Ledger,
  terms: Terms,
  booked: Schedule,
  rest: Schedule,
  weekday: Int,
  least: Deals,
  most: Schedule,
) -> Schedule? {
  claim if result is some(wanted) { ledger.has_room(terms, booked, wanted) }

  highest = try highest_limit(least, most[weekday].deals(), limit => {
    wanted = with_days(rest, [weekday], with_limit(most, limit))
    ledger.shortage(terms, booked, wanted, :seven_days) is none
  })

  with_days(rest, [weekday], with_limit(most, highest))
}

// Returns the schedule with more of one part on a day, if spare stock allows. It has to cover the
// whole day, or there would be a notice for every few units that turned up. But a substitute takes
// a day that has nothing if it can run at half.
fn with_more(
  ledger: Ledger,
  offer: Offer,
  schedule: Schedule,
  of: Part,
  weekday: Int,
) -> Schedule? {
  claim if result is some(wanted) { ledger.has_room(offer.terms, schedule, wanted) }

  most = in_full(offer, of)
  if is_as_good(schedule[weekday], most[weekday]) { return none }
  is_half_enough = of is :substitute and schedule[weekday] is :off
  least = if is_half_enough { offer.terms.least_of(most[weekday]) } else { most[weekday].deals() }
  with_highest(ledger, offer.terms, schedule, schedule, weekday, least, most)
}

// Gives spare stock to one part of an offer, day by day, and returns whether it took any.
fn fill(edit ledger: Ledger, offer: Offer, edit schedule: Schedule, of: Part) -> Bool {
  claim is_rebooked(old ledger, ledger, offer.terms, old schedule, schedule)

  var has_filled = false
  for weekday in days_to_fill(ledger, offer) {
    invariant is_rebooked(old ledger, ledger, offer.terms, old schedule, schedule)

    wanted = with_more(ledger, offer, schedule, of, weekday) else continue
    ledger.rebook(offer.terms, replace(edit schedule, wanted), wanted)
    has_filled = true
  }

  has_filled
}

// Puts back each of the deal's days that spare stock covers, and returns whether there were any.
fn restore(edit ledger: Ledger, offer: Offer, edit schedule: Schedule) -> Bool {
  claim is_rebooked(old ledger, ledger, offer.terms, old schedule, schedule)

  fill(edit ledger, offer, edit schedule, :deal)
}

// Adds to `schedule` as much as stock covers of what the flyer has of one part.
fn keep(edit ledger: Ledger, offer: Offer, edit schedule: Schedule, of: Part) {
  require advertised_days(ledger, offer, schedule, of).all(weekday => schedule[weekday] is :off)
  claim is_rebooked(old ledger, ledger, offer.terms, old schedule, schedule)

  weekdays = advertised_days(ledger, offer, schedule, of)
  kept = fit(ledger, offer.terms, only_days(offer.schedule(), weekdays), :seven_days)
  ledger.rebook(offer.terms, no_days, kept)
  schedule = with_days(schedule, weekdays, kept)
}

// Gives each of these days as much as is covered of what the flyer has.
fn give_back(edit ledger: Ledger, offer: Offer, edit schedule: Schedule, weekdays: [Int]) {
  claim is_rebooked(old ledger, ledger, offer.terms, old schedule, schedule)

  terms = offer.terms
  for weekday in weekdays {
    invariant is_rebooked(old ledger, ledger, offer.terms, old schedule, schedule)

    had = offer.schedule()
    least = terms.least_of(had[weekday])
    wanted = with_highest(ledger, terms, schedule, schedule, weekday, least, had) else continue
    ledger.rebook(terms, replace(edit schedule, wanted), wanted)
  }
}

// A cut gives one run of days one limit, so it may leave enough to put some of them back. Where
// that would raise a limit above what the flyer has, the stock goes to the days that were cut
// instead.
fn soften_cut(edit ledger: Ledger, offer: Offer, edit schedule: Schedule, of: Part) {
  claim is_rebooked(old ledger, ledger, offer.terms, old schedule, schedule)

  (had, weekdays) = (offer.schedule(), advertised_days(ledger, offer, schedule, of))
  if weekdays.all(weekday => schedule[weekday] == had[weekday]) { return }
  for weekday in weekdays {
    invariant is_rebooked(old ledger, ledger, offer.terms, old schedule, schedule)

    wanted = with_more(ledger, offer, schedule, of, weekday) else continue
    if not is_as_good(had[weekday], wanted[weekday]) {
      return give_back(edit ledger, offer, edit schedule, weekdays)
    }

    ledger.rebook(offer.terms, replace(edit schedule, wanted), wanted)
  }
}

// Gives up a part's days that have been cut below half, if it could then run at half on some day,
// even one that it had lost. Returns whether it did.
fn escape_low_limit(edit ledger: Ledger, offer: Offer, edit schedule: Schedule, of: Part) -> Bool {
  claim is_rebooked(old ledger, ledger, offer.terms, old schedule, schedule)

  terms = offer.terms
  low_days = advertised_days(ledger, offer, schedule, of)
    .filter(weekday => schedule[weekday].deals() < terms.least_of(offer.schedule()[weekday]))
  (rest, most) = (without_days(schedule, low_days), in_full(offer, of))
  if rest == schedule { return false }
  for weekday in days_to_fill(ledger, offer) {
    if rest[weekday] is not :off { continue }
    least = terms.least_of(most[weekday])
    wanted = with_highest(ledger, terms, schedule, rest, weekday, least, most) else continue
    ledger.rebook(terms, replace(edit schedule, wanted), wanted)
    return true
  }

  false
}

// The units of a product that the first `count` offers promise on a day, if they run by
// `schedules`.
spec fn promised(offers: [Offer], schedules: [Schedule], count: Int, sku: Str, day: Day) -> Int {
  if count <= 0 or count > offers.size or count > schedules.size { return 0 }
  last = offers[count - 1].terms.promised_on(schedules[count - 1], sku, day)
  promised(offers, schedules, count - 1, sku, day) + last
}

// Says that each schedule has been booked once, and that this has left no shelf short.
spec fn are_booked(before: Ledger, after: Ledger, offers: [Offer], schedules: [Schedule]) -> Bool {
  opaque
  after.has_shelves_of(before)
    and (not before.covers_bookings() or after.covers_bookings())
    and every sku: Text {
      every ahead in 0..horizon {
        after.booked(sku)[ahead]
          == before.booked(sku)[ahead]
            + promised(offers, schedules, schedules.size, sku, before.first_day + ahead)
      }
    }
}

// The same, where each offer has gone from one schedule to another.
spec fn are_rebooked(
  before: Ledger,
  after: Ledger,
  offers: [Offer],
  booked: [Schedule],
  wanted: [Schedule],
) -> Bool {
  opaque
  after.has_shelves_of(before)
    and (not before.covers_bookings() or after.covers_bookings())
    and every sku: Text {
      every ahead in 0..horizon {
        after.booked(sku)[ahead]
          == before.booked(sku)[ahead]
            + promised(offers, wanted, offers.size, sku, before.first_day + ahead)
            - promised(offers, booked, offers.size, sku, before.first_day + ahead)
      }
    }
}

type Step =
  | keep(Part)
  | soften_cut(Part)
  | escape_low_limit(Part)
  | restore
  | switch_to(List<Schedule>)
  | substitute

// Has each offer take a step in turn, and returns whether it moved or gained a day for any.
fn take_turns(
  edit ledger: Ledger,
  offers: [Offer],
  edit schedules: List<Schedule>,
  step: Step,
) -> Bool {
  require schedules.size == offers.size
  claim schedules.size == offers.size
  claim are_rebooked(old ledger, ledger, offers, old schedules, schedules)
  claim restore.calls.size == if step is :restore { offers.size } else { 0 }

  var has_changed = false
  for at, offer in offers {
    invariant restore.calls.size == if step is :restore { at } else { 0 }

    spec (was, before) = (ledger, schedules)
    edit schedule = schedules[at]
    match step {
      :keep(of) => keep(edit ledger, offer, edit schedule, of)
      :soften_cut(of) => soften_cut(edit ledger, offer, edit schedule, of)
      :escape_low_limit(of) => if escape_low_limit(edit ledger, offer, edit schedule, of) {
        has_changed = true
      }
      :restore => if restore(edit ledger, offer, edit schedule) { has_changed = true }
      :switch_to(wanted) => if ledger.try_rebook(offer.terms, schedule, wanted[at]) {
        schedule = wanted[at]
      }
      :substitute => if fill(edit ledger, offer, edit schedule, :substitute) { has_changed = true }
    }

    proof one_is_rebooked(old ledger, was, ledger, offers, old schedules, before, schedules, at)
  }

  has_changed
}

// This bounds a redraft's time. It allows 5 rounds of four full flyers, or 100 rounds of 20 offers.
const max_restore_tries = 2_000

// Brings back deals that are kept off only by each other's substitutes, and returns whether there
// were any.
fn restore_together(
  edit ledger: Ledger,
  offers: [Offer],
  edit schedules: List<Schedule>,
  edit tries: Int,
) -> Bool {
  require schedules.size == offers.size
  claim schedules.size == offers.size
  claim are_rebooked(old ledger, ledger, offers, old schedules, schedules)
  claim restore.calls.size == 0 and comeback.try_days.calls.size == tries - old tries
  claim tries == old tries or tries <= max_restore_tries + offers.size

  found = comeback.find(ledger, offers, schedules, edit tries, max_restore_tries) else return false
  _ = take_turns(edit ledger, offers, edit schedules, :switch_to(found.cleared))
  _ = take_turns(edit ledger, offers, edit schedules, :switch_to(found.restored))
  true
}

// Books published offers in an empty ledger, and returns a schedule for each. Deals get stock
// before substitutes, and within each, the earlier in the list get it first. Every offer keeps what
// it can of its days before any is given more, so no offer is cut to restore another.
pub fn refit(edit ledger: Ledger, offers: [Offer]) -> List<Schedule> {
  claim result.size == offers.size and are_booked(old ledger, ledger, offers, result)
  claim if succeeds {
    restore.calls.size + comeback.try_days.calls.size <= max_restore_tries + offers.size
  }

  var schedules = offers.map(offer => offer.changed_from(ledger.first_day, no_days))
  spec settled = schedules
  var tries = 0
  _ = take_turns(edit ledger, offers, edit schedules, :keep(:deal))
  loop {
    invariant are_rebooked(old ledger, ledger, offers, settled, schedules)

    _ = take_turns(edit ledger, offers, edit schedules, :soften_cut(:deal))
    if tries >= max_restore_tries { break }
    if not take_turns(edit ledger, offers, edit schedules, :escape_low_limit(:deal)) { break }
    tries += offers.size
  }

  // No substitute has been booked until now, so none has cost a deal anything.
  _ = take_turns(edit ledger, offers, edit schedules, :keep(:substitute))
  _ = take_turns(edit ledger, offers, edit schedules, :soften_cut(:substitute))

  // A deal that comes back frees its substitute's goods, which may be what another was waiting for.
  // If the tries run out, the rest keep their substitutes until the next redraft.
  loop {
    invariant are_rebooked(old ledger, ledger, offers, settled, schedules)
    invariant restore.calls.size + comeback.try_days.calls.size <= min(tries, max_restore_tries)

    var has_freed = take_turns(edit ledger, offers, edit schedules, :restore)
    tries += offers.size

    // Those that can come back alone go first, but a long line of them mustn't use all the tries.
    if not has_freed or tries >= max_restore_tries / 2 {
      has_freed = restore_together(edit ledger, offers, edit schedules, edit tries) or has_freed
    }

    if has_freed and tries < max_restore_tries { continue }
    has_freed = take_turns(edit ledger, offers, edit schedules, :escape_low_limit(:substitute))
    if has_freed and tries < max_restore_tries { continue }

    // New days for substitutes can change who wins the stock, which mustn't wait for an idle write.
    has_freed = take_turns(edit ledger, offers, edit schedules, :substitute)
      and restore_together(edit ledger, offers, edit schedules, edit tries)
    if not has_freed or tries >= max_restore_tries { break }
  }

  proof all_are_booked(old ledger, ledger, offers, settled, schedules)
  schedules
}
