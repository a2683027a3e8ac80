// Finds the limits and dates with which stock covers an offer, for a plan or a redraft.
import ./ledger { Ledger, Watch }
import ./offer { Deals, Schedule, Terms, is_as_good, no_days }
import ./schedule { with_days, with_limit, without_days }

// The days on which a schedule has something on sale, and that can still be changed.
pub fn days_on_sale(ledger: Ledger, terms: Terms, schedule: Schedule) -> List<Int> {
  claim every weekday: Int {
    result.has(weekday)
      == (0 <= weekday < 7
        and terms.monday + weekday >= ledger.first_day
        and schedule[weekday] is not :off)
  }

  ledger.open_days(terms).filter(weekday => schedule[weekday] is not :off)
}

// Returns the highest limit from `least` to `most` that's covered. A lower limit leaves more on the
// shelf on every day, so this can search by halves.
pub fn highest_limit(least: Deals, most: Deals, is_covered: fn(Deals) -> Bool) -> Deals? {
  claim if result is some(limit) { is_covered(limit) }
  claim if result is some(limit) { limit >= min(least, most) } else { not is_covered(least) }

  if not is_covered(least) { return none }
  if least == most or is_covered(most) { return most }
  var low = least, high = most
  while low < high {
    middle = (low + high + 1) / 2
    if is_covered(middle) { low = middle } else { high = middle - 1 }
  }

  low
}

pub fn is_covered(ledger: Ledger, terms: Terms, schedule: Schedule, watch: Watch) -> Bool {
  claim result == ledger.allows(terms, no_days, schedule, watch)

  ledger.shortage(terms, no_days, schedule, watch) is none
}

// Says that this is half of the demand, rounded up, for whatever a schedule has on sale.
spec fn is_half_of(half: Int, terms: Terms, schedule: Schedule) -> Bool {
  every weekday in 0..7 {
    schedule[weekday] is :off
      or (terms.on_sale(schedule[weekday]) is some(deal) and 0 <= 2 * half - deal.extra_demand <= 1)
  }
}

// Says that `alone` is `wanted` with just one of its days to come, and this limit on that.
spec fn is_one_day_of(
  alone: Schedule,
  wanted: Schedule,
  weekdays: [Int],
  chosen: Int,
  limit: Deals,
) -> Bool {
  weekdays.has(chosen) and every weekday in 0..7 {
    alone[weekday]
      == if weekday == chosen {
        wanted[weekday].limited_to(limit)
      } else if weekdays.has(weekday) {
        :off
      } else {
        wanted[weekday]
      }
  }
}

// Returns `wanted` with the longest run of `weekdays` that's covered with a limit of `least`, the
// earliest of equal runs, and then the highest limit.
fn longest_run(
  ledger: Ledger,
  terms: Terms,
  wanted: Schedule,
  watch: Watch,
  weekdays: [Int],
  least: Deals,
  most: Deals,
) -> Schedule? {
  claim if result is some(cut) {
    ledger.allows(terms, no_days, cut, watch) and every weekday in 0..7 {
      is_as_good(wanted[weekday], cut[weekday])
        and (weekdays.has(weekday) or cut[weekday] == wanted[weekday])
        and (cut[weekday] is :off
          or is_as_good(cut[weekday], wanted[weekday].limited_to(min(least, most))))
    }
  }

  claim every alone: Schedule, chosen: Int {
    if result is none and is_one_day_of(alone, wanted, weekdays, chosen, least) {
      not ledger.allows(terms, no_days, alone, watch)
    }
  }

  rest = without_days(wanted, weekdays)
  for length in reverse 1..weekdays.size + 1 {
    invariant every alone: Schedule, chosen: Int {
      if length == 1 and is_one_day_of(alone, wanted, weekdays, chosen, least) {
        not ledger.allows(terms, no_days, alone, watch)
      }
    }

    for start in 0..weekdays.size - length + 1 {
      invariant every alone: Schedule, chosen: Int {
        if length == 1
            and weekdays[..start].has(chosen)
            and is_one_day_of(alone, wanted, weekdays, chosen, least) {
          not ledger.allows(terms, no_days, alone, watch)
        }
      }

      run = weekdays[start..start + length]
      highest = highest_limit(least, most, limit => {
        is_covered(ledger, terms, with_days(rest, run, with_limit(wanted, limit)), watch)
      })

      if highest is some(limit) { return with_days(rest, run, with_limit(wanted, limit)) }
    }
  }

  none
}

// Returns as much of `wanted` as the ledger can cover. A limit that turns most shoppers away wastes
// their trip too, so days are given up before the limit goes below half of the demand.
pub fn fit(ledger: Ledger, terms: Terms, wanted: Schedule, watch: Watch) -> Schedule {
  claim ledger.allows(terms, no_days, result, watch)
  claim if ledger.allows(terms, no_days, wanted, watch) { result == wanted }
  claim every weekday in 0..7 { is_as_good(wanted[weekday], result[weekday]) }
  claim every weekday in 0..7 {
    terms.monday + weekday >= ledger.first_day or result[weekday] == wanted[weekday]
  }

  // No limit goes below half of the demand if any one day fits at half.
  claim every half: Deals, alone: Schedule, chosen: Int {
    if is_half_of(half, terms, wanted)
        and is_one_day_of(alone, wanted, days_on_sale(ledger, terms, wanted), chosen, half)
        and ledger.allows(terms, no_days, alone, watch) {
      every weekday in 0..7 {
        result[weekday] is :off or is_as_good(result[weekday], wanted[weekday].limited_to(half))
      }
    }
  }

  if is_covered(ledger, terms, wanted, watch) { return wanted }

  weekdays = days_on_sale(ledger, terms, wanted)
  busiest = weekdays.max_by(weekday => wanted[weekday].deals())
    else panic("an offer with no days is covered")
  most = wanted[busiest].deals()
  longest_run(ledger, terms, wanted, watch, weekdays, terms.least_of(wanted[busiest]), most)
    else longest_run(ledger, terms, wanted, watch, weekdays, 1, most)
    else without_days(wanted, weekdays)
}
