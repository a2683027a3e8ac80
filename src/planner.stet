// Finds the limits and dates with which stock covers an offer.
part proofs/planner

import ./comeback
import ./days { Day }
import ./ledger { Ledger, Shortage, Watch }
import ./offer { Deals, Offer, Schedule, Slot, Terms, is_as_good, no_days }
import ./schedule { only_days, with_days, with_limit, without_days }
import ./shelf { horizon }

// The days on which a schedule has something on sale, and that can still be changed.
fn days_on_sale(ledger: Ledger, terms: Terms, schedule: Schedule) -> List<Int> {
  claim every weekday: Int {
    result.has(weekday)
      == (0 <= weekday < 7
        and terms.monday + weekday >= ledger.first_day
        and schedule[weekday] is not :off)
  }

  ledger.open_days(terms).filter(weekday => schedule[weekday] is not :off)
}

// Returns the highest limit from `least` to `most` that's covered. A lower limit leaves more on the
// shelf on every day, so this can search by halves.
fn highest_limit(least: Deals, most: Deals, is_covered: fn(Deals) -> Bool) -> Deals? {
  claim if result is some(limit) { is_covered(limit) }
  claim if result is some(limit) { limit >= min(least, most) } else { not is_covered(least) }

  if not is_covered(least) { return none }
  if least == most or is_covered(most) { return most }
  var low = least, high = most
  while low < high {
    middle = (low + high + 1) / 2
    if is_covered(middle) { low = middle } else { high = middle - 1 }
  }

  low
}

fn is_covered(ledger: Ledger, terms: Terms, schedule: Schedule, watch: Watch) -> Bool {
  claim result == ledger.allows(terms, no_days, schedule, watch)

  ledger.shortage(terms, no_days, schedule, watch) is none
}

// Says that this is half of the demand, rounded up, for whatever a schedule has on sale.
spec fn is_half_of(half: Int, terms: Terms, schedule: Schedule) -> Bool {
  every weekday in 0..7 {
    schedule[weekday] is :off
      or (terms.on_sale(schedule[weekday]) is some(deal) and 0 <= 2 * half - deal.extra_demand <= 1)
  }
}

// Says that `alone` is `wanted` with just one of its days to come, and this limit on that.
spec fn is_one_day_of(
  alone: Schedule,
  wanted: Schedule,
  weekdays: [Int],
  chosen: Int,
  limit: Deals,
) -> Bool {
  weekdays.has(chosen) and every weekday in 0..7 {
    alone[weekday]
      == if weekday == chosen {
        wanted[weekday].limited_to(limit)
      } else if weekdays.has(weekday) {
        :off
      } else {
        wanted[weekday]
      }
  }
}

// Returns `wanted` with the longest run of `weekdays` that's covered with a limit of `least`, the
// earliest of equal runs, and then the highest limit.
fn longest_run(
  ledger: Ledger,
  terms: Terms,
  wanted: Schedule,
  watch: Watch,
  weekdays: [Int],
  least: Deals,
  most: Deals,
) -> Schedule? {
  claim if result is some(cut) {
    ledger.allows(terms, no_days, cut, watch) and every weekday in 0..7 {
      is_as_good(wanted[weekday], cut[weekday])
        and (weekdays.has(weekday) or cut[weekday] == wanted[weekday])
        and (cut[weekday] is :off
          or is_as_good(cut[weekday], wanted[weekday].limited_to(min(least, most))))
    }
  }

  claim every alone: Schedule, chosen: Int {
    if result is none and is_one_day_of(alone, wanted, weekdays, chosen, least) {
      not ledger.allows(terms, no_days, alone, watch)
    }
  }

  rest = without_days(wanted, weekdays)
  for length in reverse 1..weekdays.size + 1 {
    invariant every alone: Schedule, chosen: Int {
      if length == 1 and is_one_day_of(alone, wanted, weekdays, chosen, least) {
        not ledger.allows(terms, no_days, alone, watch)
      }
    }

    for start in 0..weekdays.size - length + 1 {
      invariant every alone: Schedule, chosen: Int {
        if length == 1
            and weekdays[..start].has(chosen)
            and is_one_day_of(alone, wanted, weekdays, chosen, least) {
          not ledger.allows(terms, no_days, alone, watch)
        }
      }

      run = weekdays[start..start + length]
      highest = highest_limit(least, most, limit => {
        is_covered(ledger, terms, with_days(rest, run, with_limit(wanted, limit)), watch)
      })

      if highest is some(limit) { return with_days(rest, run, with_limit(wanted, limit)) }
    }
  }

  none
}

// Returns as much of `wanted` as the ledger can cover. A limit that turns most shoppers away wastes
// their trip too, so days are given up before the limit goes below half of the demand.
pub fn fit(ledger: Ledger, terms: Terms, wanted: Schedule, watch: Watch) -> Schedule {
  claim ledger.allows(terms, no_days, result, watch)
  claim if ledger.allows(terms, no_days, wanted, watch) { result == wanted }
  claim every weekday in 0..7 { is_as_good(wanted[weekday], result[weekday]) }
  claim every weekday in 0..7 {
    terms.monday + weekday >= ledger.first_day or result[weekday] == wanted[weekday]
  }

  // No limit goes below half of the demand if any one day fits at half.
  claim every half: Deals, alone: Schedule, chosen: Int {
    if is_half_of(half, terms, wanted)
        and is_one_day_of(alone, wanted, days_on_sale(ledger, terms, wanted), chosen, half)
        and ledger.allows(terms, no_days, alone, watch) {
      every weekday in 0..7 {
        result[weekday] is :off or is_as_good(result[weekday], wanted[weekday].limited_to(half))
      }
    }
  }

  if is_covered(ledger, terms, wanted, watch) { return wanted }

  weekdays = days_on_sale(ledger, terms, wanted)
  busiest = weekdays.max_by(weekday => wanted[weekday].deals())
    else panic("an offer with no days is covered")
  most = wanted[busiest].deals()
  longest_run(ledger, terms, wanted, watch, weekdays, terms.least_of(wanted[busiest]), most)
    else longest_run(ledger, terms, wanted, watch, weekdays, 1, most)
    else without_days(wanted, weekdays)
}

// Why a draft doesn't fit, and the two plain ways to make it: a limit on all of its days, or a
// later start (a weekday) with no new limit.
pub data Advice { shortage: Shortage, daily_limit: Deals?, later_start: Int? }

pub data Proposal { schedule: Schedule, advice: Advice? }

fn advise(ledger: Ledger, terms: Terms, wanted: Schedule) -> Advice? {
  shortage = try ledger.shortage(terms, no_days, wanted, :to_last_flight)
  weekdays = days_on_sale(ledger, terms, wanted)
  most = wanted[weekdays[0]].deals()
  daily_limit = highest_limit(1, most, limit => {
    is_covered(ledger, terms, with_limit(wanted, limit), :to_last_flight)
  })

  later_start = weekdays.first_where(start => {
    later = only_days(wanted, weekdays.filter(weekday => weekday >= start))
    is_covered(ledger, terms, later, :to_last_flight)
  })

  Advice { shortage, daily_limit, later_start }
}

// Says that one offer has gone from `booked` to `wanted`, and that this has left no shelf short.
spec fn is_rebooked(
  before: Ledger,
  after: Ledger,
  terms: Terms,
  booked: Schedule,
  wanted: Schedule,
) -> Bool {
  after.has_shelves_of(before)
    and (not before.covers_bookings() or after.covers_bookings())
    and every sku: Text {
      before.would_book(after.booked(sku), sku, terms, booked, wanted)
    }
}

// Fits a draft to the stock that's left, and books it, so that the next can't count on those units.
pub fn propose(edit ledger: Ledger, terms: Terms, drafted: Schedule) -> Proposal {
  claim is_rebooked(old ledger, ledger, terms, no_days, result.schedule)
  claim (old ledger).can_wait(terms, no_days, result.schedule)
  claim every weekday in 0..7 { is_as_good(drafted[weekday], result.schedule[weekday]) }
  claim every weekday in 0..7 {
    terms.monday + weekday >= ledger.first_day or result.schedule[weekday] is :off
  }

  wanted = only_days(drafted, ledger.open_days(terms))
  proposal = Proposal {
    schedule: fit(ledger, terms, wanted, :to_last_flight),
    advice: advise(ledger, terms, wanted),
  }

  ledger.rebook(terms, no_days, proposal.schedule)
  proposal
}

// An offer's deal and its substitute get stock at different times, and are cut apart.
type Part = deal | substitute

table is_part(slot: Slot, of: Part) -> Bool {
  :deal(_)       | :deal       => true
  :substitute(_) | :substitute => true
  _              | _           => false
}

// The days to come on which the flyer has this part of an offer. A substitute has given up those on
// which `schedule` has the deal.
fn advertised_days(ledger: Ledger, offer: Offer, schedule: Schedule, of: Part) -> List<Int> {
  ledger.open_days(offer.terms).filter(weekday => {
    is_part(offer.schedule()[weekday], of) and (of is :deal or schedule[weekday] is not :deal(_))
  })
}

// The days to come on which the manager wants the offer to run.
fn days_to_fill(ledger: Ledger, offer: Offer) -> List<Int> {
  if offer.is_withdrawn() { [] } else { days_on_sale(ledger, offer.terms, offer.published) }
}

// The most of one part that each day may have.
fn in_full(offer: Offer, of: Part) -> Schedule {
  match of {
    :deal => offer.published
    :substitute => [:substitute(offer.terms.substitute?.extra_demand else return no_days); 7]
  }
}

// Returns `rest` with as much of `most` on one day as is covered in place of `booked`, unless
// that's fewer than `least` deals.
fn with_highest(
  ledger: Ledger,
  terms: Terms,
  booked: Schedule,
  rest: Schedule,
  weekday: Int,
  least: Deals,
  most: Schedule,
) -> Schedule? {
  claim if result is some(wanted) { ledger.has_room(terms, booked, wanted) }

  highest = try highest_limit(least, most[weekday].deals(), limit => {
    wanted = with_days(rest, [weekday], with_limit(most, limit))
    ledger.shortage(terms, booked, wanted, :seven_days) is none
  })

  with_days(rest, [weekday], with_limit(most, highest))
}

// Returns the schedule with more of one part on a day, if spare stock allows. It has to cover the
// whole day, or there would be a notice for every few units that turned up. But a substitute takes
// a day that has nothing if it can run at half.
fn with_more(
  ledger: Ledger,
  offer: Offer,
  schedule: Schedule,
  of: Part,
  weekday: Int,
) -> Schedule? {
  claim if result is some(wanted) { ledger.has_room(offer.terms, schedule, wanted) }

  most = in_full(offer, of)
  if is_as_good(schedule[weekday], most[weekday]) { return none }
  is_half_enough = of is :substitute and schedule[weekday] is :off
  least = if is_half_enough { offer.terms.least_of(most[weekday]) } else { most[weekday].deals() }
  with_highest(ledger, offer.terms, schedule, schedule, weekday, least, most)
}

// Gives spare stock to one part of an offer, day by day, and returns whether it took any.
fn fill(edit ledger: Ledger, offer: Offer, edit schedule: Schedule, of: Part) -> Bool {
  claim is_rebooked(old ledger, ledger, offer.terms, old schedule, schedule)

  var has_filled = false
  for weekday in days_to_fill(ledger, offer) {
    invariant is_rebooked(old ledger, ledger, offer.terms, old schedule, schedule)

    wanted = with_more(ledger, offer, schedule, of, weekday) else continue
    ledger.rebook(offer.terms, replace(edit schedule, wanted), wanted)
    has_filled = true
  }

  has_filled
}

// Puts back each of the deal's days that spare stock covers, and returns whether there were any.
fn restore(edit ledger: Ledger, offer: Offer, edit schedule: Schedule) -> Bool {
  claim is_rebooked(old ledger, ledger, offer.terms, old schedule, schedule)

  fill(edit ledger, offer, edit schedule, :deal)
}

// Adds to `schedule` as much as stock covers of what the flyer has of one part.
fn keep(edit ledger: Ledger, offer: Offer, edit schedule: Schedule, of: Part) {
  require advertised_days(ledger, offer, schedule, of).all(weekday => schedule[weekday] is :off)
  claim is_rebooked(old ledger, ledger, offer.terms, old schedule, schedule)

  weekdays = advertised_days(ledger, offer, schedule, of)
  kept = fit(ledger, offer.terms, only_days(offer.schedule(), weekdays), :seven_days)
  ledger.rebook(offer.terms, no_days, kept)
  schedule = with_days(schedule, weekdays, kept)
}

// Gives each of these days as much as is covered of what the flyer has.
fn give_back(edit ledger: Ledger, offer: Offer, edit schedule: Schedule, weekdays: [Int]) {
  claim is_rebooked(old ledger, ledger, offer.terms, old schedule, schedule)

  terms = offer.terms
  for weekday in weekdays {
    invariant is_rebooked(old ledger, ledger, offer.terms, old schedule, schedule)

    had = offer.schedule()
    least = terms.least_of(had[weekday])
    wanted = with_highest(ledger, terms, schedule, schedule, weekday, least, had) else continue
    ledger.rebook(terms, replace(edit schedule, wanted), wanted)
  }
}

// A cut gives one run of days one limit, so it may leave enough to put some of them back. Where
// that would raise a limit above what the flyer has, the stock goes to the days that were cut
// instead.
fn soften_cut(edit ledger: Ledger, offer: Offer, edit schedule: Schedule, of: Part) {
  claim is_rebooked(old ledger, ledger, offer.terms, old schedule, schedule)

  (had, weekdays) = (offer.schedule(), advertised_days(ledger, offer, schedule, of))
  if weekdays.all(weekday => schedule[weekday] == had[weekday]) { return }
  for weekday in weekdays {
    invariant is_rebooked(old ledger, ledger, offer.terms, old schedule, schedule)

    wanted = with_more(ledger, offer, schedule, of, weekday) else continue
    if not is_as_good(had[weekday], wanted[weekday]) {
      return give_back(edit ledger, offer, edit schedule, weekdays)
    }

    ledger.rebook(offer.terms, replace(edit schedule, wanted), wanted)
  }
}

// Gives up a part's days that have been cut below half, if it could then run at half on some day,
// even one that it had lost. Returns whether it did.
fn escape_low_limit(edit ledger: Ledger, offer: Offer, edit schedule: Schedule, of: Part) -> Bool {
  claim is_rebooked(old ledger, ledger, offer.terms, old schedule, schedule)

  terms = offer.terms
  low_days = advertised_days(ledger, offer, schedule, of)
    .filter(weekday => schedule[weekday].deals() < terms.least_of(offer.schedule()[weekday]))
  (rest, most) = (without_days(schedule, low_days), in_full(offer, of))
  if rest == schedule { return false }
  for weekday in days_to_fill(ledger, offer) {
    if rest[weekday] is not :off { continue }
    least = terms.least_of(most[weekday])
    wanted = with_highest(ledger, terms, schedule, rest, weekday, least, most) else continue
    ledger.rebook(terms, replace(edit schedule, wanted), wanted)
    return true
  }

  false
}

// The units of a product that the first `count` offers promise on a day, if they run by
// `schedules`.
spec fn promised(offers: [Offer], schedules: [Schedule], count: Int, sku: Str, day: Day) -> Int {
  if count <= 0 or count > offers.size or count > schedules.size { return 0 }
  last = offers[count - 1].terms.promised_on(schedules[count - 1], sku, day)
  promised(offers, schedules, count - 1, sku, day) + last
}

// Says that each schedule has been booked once, and that this has left no shelf short.
spec fn are_booked(before: Ledger, after: Ledger, offers: [Offer], schedules: [Schedule]) -> Bool {
  opaque
  after.has_shelves_of(before)
    and (not before.covers_bookings() or after.covers_bookings())
    and every sku: Text {
      every ahead in 0..horizon {
        after.booked(sku)[ahead]
          == before.booked(sku)[ahead]
            + promised(offers, schedules, schedules.size, sku, before.first_day + ahead)
      }
    }
}

// The same, where each offer has gone from one schedule to another.
spec fn are_rebooked(
  before: Ledger,
  after: Ledger,
  offers: [Offer],
  booked: [Schedule],
  wanted: [Schedule],
) -> Bool {
  opaque
  after.has_shelves_of(before)
    and (not before.covers_bookings() or after.covers_bookings())
    and every sku: Text {
      every ahead in 0..horizon {
        after.booked(sku)[ahead]
          == before.booked(sku)[ahead]
            + promised(offers, wanted, offers.size, sku, before.first_day + ahead)
            - promised(offers, booked, offers.size, sku, before.first_day + ahead)
      }
    }
}

type Step =
  | keep(Part)
  | soften_cut(Part)
  | escape_low_limit(Part)
  | restore
  | switch_to(List<Schedule>)
  | substitute

// Has each offer take a step in turn, and returns whether it moved or gained a day for any.
fn take_turns(
  edit ledger: Ledger,
  offers: [Offer],
  edit schedules: List<Schedule>,
  step: Step,
) -> Bool {
  require schedules.size == offers.size
  claim schedules.size == offers.size
  claim are_rebooked(old ledger, ledger, offers, old schedules, schedules)
  claim restore.calls.size == if step is :restore { offers.size } else { 0 }

  var has_changed = false
  for at, offer in offers {
    invariant restore.calls.size == if step is :restore { at } else { 0 }

    spec (was, before) = (ledger, schedules)
    edit schedule = schedules[at]
    match step {
      :keep(of) => keep(edit ledger, offer, edit schedule, of)
      :soften_cut(of) => soften_cut(edit ledger, offer, edit schedule, of)
      :escape_low_limit(of) => if escape_low_limit(edit ledger, offer, edit schedule, of) {
        has_changed = true
      }
      :restore => if restore(edit ledger, offer, edit schedule) { has_changed = true }
      :switch_to(wanted) => if ledger.try_rebook(offer.terms, schedule, wanted[at]) {
        schedule = wanted[at]
      }
      :substitute => if fill(edit ledger, offer, edit schedule, :substitute) { has_changed = true }
    }

    proof one_is_rebooked(old ledger, was, ledger, offers, old schedules, before, schedules, at)
  }

  has_changed
}

// This bounds a redraft's time. It allows 5 rounds of four full flyers, or 100 rounds of 20 offers.
const max_restore_tries = 2_000

// Brings back deals that are kept off only by each other's substitutes, and returns whether there
// were any.
fn restore_together(
  edit ledger: Ledger,
  offers: [Offer],
  edit schedules: List<Schedule>,
  edit tries: Int,
) -> Bool {
  require schedules.size == offers.size
  claim schedules.size == offers.size
  claim are_rebooked(old ledger, ledger, offers, old schedules, schedules)
  claim restore.calls.size == 0 and comeback.try_days.calls.size == tries - old tries
  claim tries == old tries or tries <= max_restore_tries + offers.size

  found = comeback.find(ledger, offers, schedules, edit tries, max_restore_tries) else return false
  _ = take_turns(edit ledger, offers, edit schedules, :switch_to(found.cleared))
  _ = take_turns(edit ledger, offers, edit schedules, :switch_to(found.restored))
  true
}

// Books published offers in an empty ledger, and returns a schedule for each. Deals get stock
// before substitutes, and within each, the earlier in the list get it first. Every offer keeps what
// it can of its days before any is given more, so no offer is cut to restore another.
pub fn refit(edit ledger: Ledger, offers: [Offer]) -> List<Schedule> {
  claim result.size == offers.size and are_booked(old ledger, ledger, offers, result)
  claim if succeeds {
    restore.calls.size + comeback.try_days.calls.size <= max_restore_tries + offers.size
  }

  var schedules = offers.map(offer => offer.changed_from(ledger.first_day, no_days))
  spec settled = schedules
  var tries = 0
  _ = take_turns(edit ledger, offers, edit schedules, :keep(:deal))
  loop {
    invariant are_rebooked(old ledger, ledger, offers, settled, schedules)

    _ = take_turns(edit ledger, offers, edit schedules, :soften_cut(:deal))
    if tries >= max_restore_tries { break }
    if not take_turns(edit ledger, offers, edit schedules, :escape_low_limit(:deal)) { break }
    tries += offers.size
  }

  // No substitute has been booked until now, so none has cost a deal anything.
  _ = take_turns(edit ledger, offers, edit schedules, :keep(:substitute))
  _ = take_turns(edit ledger, offers, edit schedules, :soften_cut(:substitute))

  // A deal that comes back frees its substitute's goods, which may be what another was waiting for.
  // If the tries run out, the rest keep their substitutes until the next redraft.
  loop {
    invariant are_rebooked(old ledger, ledger, offers, settled, schedules)
    invariant restore.calls.size + comeback.try_days.calls.size <= min(tries, max_restore_tries)

    var has_freed = take_turns(edit ledger, offers, edit schedules, :restore)
    tries += offers.size

    // Those that can come back alone go first, but a long line of them mustn't use all the tries.
    if not has_freed or tries >= max_restore_tries / 2 {
      has_freed = restore_together(edit ledger, offers, edit schedules, edit tries) or has_freed
    }

    if has_freed and tries < max_restore_tries { continue }
    has_freed = take_turns(edit ledger, offers, edit schedules, :escape_low_limit(:substitute))
    if has_freed and tries < max_restore_tries { continue }

    // New days for substitutes can change who wins the stock, which mustn't wait for an idle write.
    has_freed = take_turns(edit ledger, offers, edit schedules, :substitute)
      and restore_together(edit ledger, offers, edit schedules, edit tries)
    if not has_freed or tries >= max_restore_tries { break }
  }

  proof all_are_booked(old ledger, ledger, offers, settled, schedules)
  schedules
}
