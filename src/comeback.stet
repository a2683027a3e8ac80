// Finds deals that can come back together, though each alone is kept off by another's substitute.
//
// It supposes that every substitute has made way. A day whose deal still doesn't fit gets its
// substitute again, which may rule out others, until all that are left fit.
import ./bookings { Bookings }
import ./ledger { Ledger }
import ./offer { Offer, Schedule }
import ./schedule { with_days, without_days }
import ./tries { Tries, max_tries }

// The days on which the offer at `at` has its substitute, and may yet get its deal.
data Hope { at: Size, weekdays: List<Int> }

// Each offer's schedule once the substitutes have made way, and then once the deals are back.
pub data Comeback { cleared: List<Schedule>, restored: List<Schedule> }

fn Comeback.new(offers: [Offer], schedules: [Schedule], hopes: [Hope]) -> Comeback {
  var comeback = Comeback { cleared: copy schedules, restored: copy schedules }
  for Hope { at, weekdays } in hopes {
    comeback.cleared[at] = without_days(schedules[at], weekdays)
    comeback.restored[at] = with_days(schedules[at], weekdays, offers[at].published)
  }

  comeback
}

fn needs_any(offer: Offer, skus: Set<Text>) -> Bool {
  offer.terms.deal.goods.any(good => skus.has(good.sku))
}

fn substitute_goods(offer: Offer) -> List<Text> {
  substitute = offer.terms.substitute else return []
  substitute.goods.map(good => Text(good.sku))
}

// Books the deal as it was published on those of `weekdays` that spare stock covers, and returns
// them.
pub fn try_days(
  edit spare: Ledger,
  offer: Offer,
  schedule: Schedule,
  weekdays: [Int],
) -> List<Int> {
  // One check is usually enough.
  if spare.try_rebook(offer.terms, schedule, with_days(schedule, weekdays, offer.published)) {
    return copy weekdays
  }

  var covered = List<Int>()
  for weekday in weekdays {
    booked = with_days(schedule, covered, offer.published)
    if spare.try_rebook(offer.terms, booked, with_days(booked, [weekday], offer.published)) {
      covered.push(weekday)
    }
  }

  covered
}

// Tries some offers' deals side by side, and gives each day that doesn't fit back to its
// substitute. Returns the goods of those substitutes.
fn try_together(
  edit spare: Ledger,
  offers: [Offer],
  schedules: [Schedule],
  edit hopes: [Hope],
  edit tries: Tries,
) -> List<Text> {
  claim try_days.calls.size == hopes.size and tries.made == old tries.made + hopes.size

  tries.count_round(hopes.size)
  var covered = List<List<Int>>(), taken = List<Text>()
  for hope in hopes {
    cleared = without_days(schedules[hope.at], hope.weekdays)
    covered.push(try_days(edit spare, offers[hope.at], cleared, hope.weekdays))
  }

  for turn, edit hope in hopes {
    (offer, schedule, weekdays) = (offers[hope.at], schedules[hope.at], covered[turn])
    tried = with_days(without_days(schedule, hope.weekdays), weekdays, offer.published)
    spare.rebook(offer.terms, tried, without_days(schedule, weekdays))
    if weekdays != hope.weekdays { taken.extend(substitute_goods(offer)) }
    hope.weekdays = weekdays
  }

  taken
}

// An offer that frees nothing for the others goes last, or it could take the place of one that they
// depend on, and then none would come back.
fn in_turn(offers: [Offer], hopes: [Hope]) -> List<Hope> {
  helpers = Set.of(hopes.filter_map(hope => {
    goods = Set.of(substitute_goods(offers[hope.at]))
    helps = hopes.any(other => other.at != hope.at and needs_any(offers[other.at], goods))
    if helps { hope.at } else { none }
  }))

  hopes.sorted_by(hope => (not helpers.has(hope.at), hope.at))
}

// Returns none if no deal can come back, or if the tries run out first. A deal that needs
// none of any substitute's goods has nothing to gain from the others, and is left out.
pub fn find(bookings: Bookings, edit tries: Tries) -> Comeback? {
  claim try_days.calls.size == tries.made - old tries.made
  claim tries.made == old tries.made or tries.made <= max_tries + bookings.offers.size

  (ledger, offers, schedules) = (bookings.ledger, bookings.offers, bookings.schedules)
  var in_doubt = Set.of(offers.flat_map(offer => substitute_goods(offer))), hopes = List<Hope>()
  for at, offer in offers {
    weekdays =
      ledger.open_days(offer.terms).filter(weekday => schedules[at][weekday] is :substitute(_))
    if not weekdays.is_empty() and needs_any(offer, in_doubt) { hopes.push(Hope { at, weekdays }) }
  }

  if hopes.is_empty() { return none }
  var spare = copy ledger
  for Hope { at, weekdays } in hopes {
    spare.rebook(offers[at].terms, schedules[at], without_days(schedules[at], weekdays))
  }

  while not hopes.is_empty() and tries.are_left() {
    skus = replace(edit in_doubt, Set())
    if skus.is_empty() {
      hopes = in_turn(offers, hopes)
      in_doubt.extend(try_together(edit spare, offers, schedules, edit hopes, edit tries))
      if in_doubt.is_empty() { return Comeback(offers, schedules, hopes) }
    } else {
      // Each is tried alone first, so that one that can't come back takes nothing from the others.
      for turn in 0..hopes.size {
        if not needs_any(offers[hopes[turn].at], skus) { continue }
        in_doubt.extend(
          try_together(edit spare, offers, schedules, edit hopes[turn..turn + 1], edit tries)
        )
      }
    }

    hopes.retain(hope => not hope.weekdays.is_empty())
  }

  none
}
