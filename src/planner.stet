// Proposes what each draft should become, and advises on one that doesn't fit.
import ./ledger { Ledger, Shortage, is_rebooked }
import ./offer { Deals, Schedule, Terms, is_as_good, no_days }
import ./schedule { only_days, with_limit }
import ./search { days_on_sale, fit, highest_limit, is_covered }

// Why a draft doesn't fit, and the two plain ways to make it: a limit on all of its days, or a
// later start (a weekday) with no new limit.
pub data Advice { shortage: Shortage, daily_limit: Deals?, later_start: Int? }

pub data Proposal { schedule: Schedule, advice: Advice? }

fn advise(ledger: Ledger, terms: Terms, wanted: Schedule) -> Advice? {
  shortage = try ledger.shortage(terms, no_days, wanted, :to_last_flight)
  weekdays = days_on_sale(ledger, terms, wanted)
  most = wanted[weekdays[0]].deals()
  daily_limit = highest_limit(1, most, limit => {
    is_covered(ledger, terms, with_limit(wanted, limit), :to_last_flight)
  })

  later_start = weekdays.first_where(start => {
    later = only_days(wanted, weekdays.filter(weekday => weekday >= start))
    is_covered(ledger, terms, later, :to_last_flight)
  })

  Advice { shortage, daily_limit, later_start }
}

// Fits a draft to the stock that's left, and books it, so that the next can't count on those units.
pub fn propose(edit ledger: Ledger, terms: Terms, drafted: Schedule) -> Proposal {
  claim is_rebooked(old ledger, ledger, terms, no_days, result.schedule)
  claim (old ledger).can_wait(terms, no_days, result.schedule)
  claim every weekday in 0..7 { is_as_good(drafted[weekday], result.schedule[weekday]) }
  claim every weekday in 0..7 {
    terms.monday + weekday >= ledger.first_day or result.schedule[weekday] is :off
  }

  wanted = only_days(drafted, ledger.open_days(terms))
  proposal = Proposal {
    schedule: fit(ledger, terms, wanted, :to_last_flight),
    advice: advise(ledger, terms, wanted),
  }

  ledger.rebook(terms, no_days, proposal.schedule)
  proposal
}
