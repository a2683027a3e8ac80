// Brings the published offers back in line with the stock, and posts a notice for each that
// changes.
import ./days { Day, monday_of }
import ./offer { Cause, Offer, Schedule, no_days }
import ./rationing
import ./state { State, open_week_count }

fn post(edit state: State, id: Str, offer: Offer, schedule: Schedule, cause: Cause, posted: Day) {
  if offer.changed_from(posted, schedule) == offer.schedule() { return }

  // allow(slow-guard): it only compares seven days
  _ = state.offers.update(
    (offer.terms.monday, id),
    stored => stored.revise(schedule, cause, posted),
  )
}

// Returns a new schedule for each offer, in which only the days after today may differ.
fn new_schedules(state: State, offers: [Offer], first_due: Day) -> List<Schedule> {
  ledger = state.empty_ledger(offers.flat_map(offer => offer.terms.skus()), first_due)
  rationing.refit(ledger, offers).schedules
}

// Offers that have started get stock first.
fn by_priority(state: State) -> List<(Text, Offer)> {
  state.open_offers().sorted_by(((_, offer)) => not offer.has_started(state.today))
}

// Call this after any change to stock or flights. Some of today's deals may have been sold already,
// so today's terms stand unless the shelf can't meet what's still to sell, and then they stop.
pub fn after_change(edit state: State, cause: Cause) {
  offers = by_priority(state)
  schedules = new_schedules(state, offers.map(((_, offer)) => offer), first_due: state.today)
  for at, (id, offer) in offers {
    var schedule = copy schedules[at]
    stops = state.is_short_today(id, offer) or state.has_run_out(id, offer)
    if stops { schedule[state.today - offer.terms.monday] = :off }

    // `opening_slot` knows a stop by its cause, and any change may be the first to find a shelf
    // that was emptied under an earlier release.
    why: Cause = if stops { :low_stock } else { cause }
    post(edit state, id, offer, schedule, why, posted: state.today)
  }
}

// Call this as a day ends. A flight that was due and hasn't landed now counts for nothing, so no
// offer opens tomorrow on the strength of its cargo.
pub fn overnight(edit state: State, cause: Cause) {
  tomorrow = state.today + 1
  offers = by_priority(state)
  schedules = new_schedules(state, offers.map(((_, offer)) => offer), first_due: tomorrow)
  for at, (id, offer) in offers {
    post(edit state, id, offer, schedules[at], cause, posted: tomorrow)
  }
}

// Call this when the clock has gone back to `today`. No projection reaches a week that's no longer
// open, so its offers wait until it is. One that was withdrawn mustn't get back its earlier days,
// nor any other its earlier prices.
pub fn after_clock_is_put_right(edit state: State, today: Day) {
  this_week = monday_of(today)
  for ((monday, id), offer) in state.offers.all().from(this_week).to_list() {
    if monday >= this_week + 7 * open_week_count or offer.is_withdrawn() {
      post(edit state, id, offer, no_days, :clock_put_right, posted: today)
    } else {
      _ = state.offers.update((monday, id), stored => stored.reopen(today))
    }
  }
}
