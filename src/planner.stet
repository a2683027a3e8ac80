// Finds the limits and dates with which stock covers an offer.
import ./ledger { Ledger, Shortage }
import ./offer { Deals, Offer, Schedule, Slot, Terms, no_days }

// The days on which a schedule has something on sale, and that can still be changed.
fn days_on_sale(ledger: Ledger, terms: Terms, schedule: Schedule) -> List<Int> {
  ledger.open_days(terms).filter(at => schedule[at] is not :off)
}

// Returns `schedule` with nothing on sale on any of `days`, except for `limit` on those in `kept`.
fn trimmed(schedule: Schedule, days: [Int], kept: [Int], limit: Deals) -> Schedule {
  var shorter = schedule
  for at in days { shorter[at] = :off }
  for at in kept { shorter[at] = schedule[at].limited_to(limit) }
  shorter
}

// Returns the highest limit from `least` to `most` that's covered. A lower limit leaves more on the
// shelf on every day, so this can search by halves.
fn highest_limit(least: Deals, most: Deals, is_covered: fn(Deals) -> Bool) -> Deals? {
  if not is_covered(least) { return none }
  var low = least, high = most
  while low < high {
    middle = (low + high + 1) / 2
    if is_covered(middle) { low = middle } else { high = middle - 1 }
  }

  low
}

fn is_covered(ledger: Ledger, terms: Terms, schedule: Schedule) -> Bool {
  ledger.shortage(terms, no_days, schedule) is none
}

// Returns as much of `wanted` as the ledger can cover: the longest run of days, the earliest of
// equal runs, and then the highest limit. A limit that turns most shoppers away wastes their trip
// too, so days are given up before the limit goes below half.
pub fn fit(ledger: Ledger, terms: Terms, wanted: Schedule) -> Schedule {
  if is_covered(ledger, terms, wanted) { return wanted }

  days = days_on_sale(ledger, terms, wanted)
  most = days.map(at => wanted[at].deals()).max() else panic("an offer with no days is covered")
  for least in [most.ceil_div(2), 1] {
    for length in reverse 1..=days.size {
      for start in 0..=days.size - length {
        run = days[start..start + length]
        highest = highest_limit(least, most, limit => {
          is_covered(ledger, terms, trimmed(wanted, days, run, limit))
        })

        if highest is some(limit) { return trimmed(wanted, days, run, limit) }
      }
    }
  }

  trimmed(wanted, days, [], most)
}

// Why a draft doesn't fit, and the two plain ways to make it: a limit on all of its days, or a
// later start (a weekday) with no new limit.
pub data Advice { shortage: Shortage, daily_limit: Deals?, later_start: Int? }

pub data Proposal { schedule: Schedule, advice: Advice? }

fn advise(ledger: Ledger, terms: Terms, wanted: Schedule) -> Advice? {
  shortage = try ledger.shortage(terms, no_days, wanted)
  days = days_on_sale(ledger, terms, wanted)
  most = wanted[days[0]].deals()
  daily_limit = highest_limit(1, most, limit => {
    is_covered(ledger, terms, trimmed(wanted, days, days, limit))
  })

  later_start = days.first_where(start => {
    is_covered(ledger, terms, trimmed(wanted, days, days.filter(at => at >= start), most))
  })

  Advice { shortage, daily_limit, later_start }
}

// Fits a draft to the stock that's left, and books it, so that the next can't count on those units.
pub fn propose(edit ledger: Ledger, terms: Terms, drafted: Schedule) -> Proposal {
  var wanted = no_days
  for at in ledger.open_days(terms) { wanted[at] = drafted[at] }

  proposal = Proposal {
    schedule: fit(ledger, terms, wanted),
    advice: advise(ledger, terms, wanted),
  }

  ledger.rebook(terms, no_days, proposal.schedule)
  proposal
}

// Books `slot` for one day of an offer if that's covered, and returns whether it was.
fn try_slot(
  edit ledger: Ledger,
  terms: Terms,
  edit schedule: Schedule,
  at: Int,
  slot: Slot,
) -> Bool {
  wanted = with_slot(schedule, at, slot)
  if ledger.shortage(terms, schedule, wanted) is not none { return false }
  ledger.rebook(terms, schedule, wanted)
  schedule = wanted
  true
}

fn with_slot(schedule: Schedule, at: Int, slot: Slot) -> Schedule {
  var changed = schedule
  changed[at] = slot
  changed
}

// The days to come on which the manager wants the offer to run.
fn days_to_fill(ledger: Ledger, offer: Offer) -> List<Int> {
  if offer.is_withdrawn() { [] } else { days_on_sale(ledger, offer.terms, offer.published) }
}

// Puts back each day that spare stock covers just as it was published, and returns whether there
// were any. Putting back part of a day would post a notice for every few units that turned up.
fn restore(edit ledger: Ledger, offer: Offer, edit schedule: Schedule) -> Bool {
  var has_restored = false
  for at in days_to_fill(ledger, offer) {
    published = offer.published[at]
    if schedule[at] != published
        and try_slot(edit ledger, offer.terms, edit schedule, at, published) {
      has_restored = true
    }
  }

  has_restored
}

// Offers the substitute on the days that the deal has lost, with a limit of no less than half.
fn substitute(edit ledger: Ledger, offer: Offer, edit schedule: Schedule) {
  terms = offer.terms
  demand = terms.substitute?.extra_demand else return
  for at in days_to_fill(ledger, offer) {
    if schedule[at] is :deal(_) { continue }
    least = if schedule[at] is :off { demand.ceil_div(2) } else { demand }
    highest = highest_limit(least, demand, limit => {
      ledger.shortage(terms, schedule, with_slot(schedule, at, :substitute(limit))) is none
    })

    if highest is some(limit) {
      _ = try_slot(edit ledger, terms, edit schedule, at, :substitute(limit))
    }
  }
}

// Books published offers in an empty ledger, and returns a schedule for each. The earlier in the
// list get stock first. Every offer keeps what it can of its days before any is given more, so no
// offer is cut to restore another, or to supply a substitute.
pub fn refit(edit ledger: Ledger, offers: [Offer]) -> List<Schedule> {
  var schedules = List<Schedule>()
  for offer in offers {
    schedule = fit(ledger, offer.terms, offer.schedule())
    ledger.rebook(offer.terms, no_days, schedule)
    schedules.push(schedule)
  }

  // A deal that comes back frees its substitute's goods, which may be what another was waiting for.
  var has_restored = true
  while has_restored {
    has_restored = false
    for at, offer in offers {
      if restore(edit ledger, offer, edit schedules[at]) { has_restored = true }
    }
  }

  for at, offer in offers { substitute(edit ledger, offer, edit schedules[at]) }

  schedules
}
