// Projects one product's shelf day by day, and decides whether it covers what's on offer.
part proofs/shelf

import time { Date }
import ./days { Day, date_of, days_since_monday, weekday }

pub type Units = Int where 0 <= it <= 1_000_000

// The units sold on each day of an ordinary week, from Monday to Sunday.
pub type UsualSales = [Units; 7]

// How many days are projected.
pub const horizon = 35

// How many days after an offer are checked for the hole that it leaves.
pub const days_watched = 7

// The units that all offers together take on each projected day.
pub type Offered = [Size; horizon]

pub const no_offers: Offered = [0; horizon]

// Units that can be sold from the day `ready` through the day `expires`.
pub data Lot { units: Units, ready: Day, expires: Day }

// The `expires` of goods that keep. It's later than any date.
const no_expiry: Day = 10_000_000

// The last day on which goods with this expiry date may be sold.
pub spec fn last_day(expiry_date: Date?) -> Day {
  claim expiry_date is not none or every day: time.DayNumber { day < result }

  if expiry_date is some(date) { date.day_number() } else { no_expiry }
}

pub fn Lot.new(units: Units, ready: Day, expiry_date: Date?) -> Lot {
  claim result.units == units and result.ready == ready and result.expiry_date() == expiry_date
  claim result.expires == last_day(expiry_date)

  Lot {
    units,
    ready,
    expires: if expiry_date is some(date) { date.day_number() } else { no_expiry },
  }
}

pub fn Lot.expiry_date(self) -> Date? {
  if @expires == no_expiry { none } else { date_of(@expires) }
}

pub fn Lot.units_on(self, day: Day) -> Int {
  if @ready <= day <= @expires { @units } else { 0 }
}

pub fn stock_on(lots: [Lot], day: Day) -> Int {
  claim result == supply(lots, day, day)

  lots.sum(lot => lot.units_on(day))
}

// The units that are fit to sell at some time from `first` through `last`, each counted once.
pub spec fn supply(lots: [Lot], first: Day, last: Day) -> Int {
  lots.sum(lot => if lot.ready <= last and lot.expires >= first { lot.units } else { 0 })
}

// How many of the lots are on flights that are due on `day` or later.
pub spec fn lots_to_come(lots: [Lot], day: Day) -> Int { lots.count(lot => lot.ready > day) }

// The lots once `wanted` units have been taken from the first that can be sold on `day`.
spec fn after_taking(lots: [Lot], day: Day, wanted: Int) -> [Lot] {
  claim result.size == lots.size

  lot = lots.last() else return []
  earlier = lots[..lots.size - 1]
  taken = min(max(wanted - supply(earlier, day, day), 0), supply([lot], day, day))
  after_taking(earlier, day, wanted) + [Lot { ..lot, units: lot.units - taken }]
}

// The lots after a day's sales.
pub spec fn after_sales(lots: [Lot], day: Day, wanted: Int) -> [Lot] {
  left = after_taking(lots, day, wanted)
  missing = wanted - supply(lots, day, day)
  if missing > 0 { after_taking(left, day + 1, missing) } else { left }
}

// Takes units from the first lots that can be sold on `day`, and returns how many were missing.
fn take_units(edit lots: List<Lot>, day: Day, wanted: Size) -> Size {
  claim lots == after_taking(old lots, day, wanted)
  claim every other: Day { lots_to_come(lots, other) == lots_to_come(old lots, other) }
  claim wanted - result == min(wanted, supply(old lots, day, day))
  claim every first: Day, last: Day {
    supply(old lots, first, last) - supply(lots, first, last)
      >= if first <= day <= last { wanted - result } else { 0 }
  }

  var missing = wanted
  for at in 0..lots.size {
    invariant missing == max(wanted - supply((old lots)[..at], day, day), 0)

    taken = min(missing, lots[at].units_on(day))
    lots[at].units -= taken
    missing -= taken
  }

  missing
}

// Takes a day's sales from lots that are in order of expiry. Cargo isn't ready until the day after
// its flight, but if the shelf is bare, shoppers buy it as soon as it's unloaded.
pub fn sell(edit lots: List<Lot>, day: Day, wanted: Size) {
  claim lots == after_sales(old lots, day, wanted)
  claim every other: Day { lots_to_come(lots, other) == lots_to_come(old lots, other) }
  claim every first: Day, last: Day {
    supply(old lots, first, last) - supply(lots, first, last)
      >= if first <= day <= last { min(wanted, supply(old lots, day, day)) } else { 0 }
  }

  missing = take_units(edit lots, day, wanted)
  if missing > 0 { _ = take_units(edit lots, day + 1, missing) }
}

// The lots on the morning that's `at` days after `first_day`.
spec fn lots_at(
  lots: [Lot],
  first_day: Day,
  usual: [Units; horizon],
  offered: Offered,
  at: Int,
) -> [Lot] {
  if at <= 0 or at > horizon { return lots }
  yesterday = lots_at(lots, first_day, usual, offered, at - 1)
  after_sales(yesterday, first_day + at - 1, usual[at - 1] + offered[at - 1])
}

// A product's prospects from the morning of `first_day`, with no offers yet.
pub type Shelf {
  pub readonly first_day: Day,
  pub readonly lots: List<Lot>,  // in order of expiry, including those still to come
  pub readonly usual: [Units; horizon],
  pub readonly reserve: Units,
  stock_without_offers: [Int; horizon],
}
  claim every at in 0..horizon {
    @stock_without_offers[at]
      == supply(lots_at(@lots, @first_day, @usual, no_offers, at), @first_day + at, @first_day + at)
  }

pub fn Shelf.new(first_day: Day, lots: [Lot], usual_sales: UsualSales, reserve: Units) -> Shelf {
  claim is_permutation(result.lots, lots)
    and result.first_day == first_day
    and result.reserve == reserve
  claim every day: Day { lots_to_come(result.lots, day) == lots_to_come(lots, day) }
  claim every at in 1..result.lots.size { result.lots[at - 1].expires <= result.lots[at].expires }
  claim every at in 0..horizon {
    result.usual[at] == usual_sales[days_since_monday(first_day + at)]
  }

  sorted = lots.sorted_by(lot => lot.expires)
  var usual: [Units; horizon] = [0; horizon], stock_without_offers = [0; horizon]
  for at in 0..horizon { usual[at] = usual_sales[weekday(first_day + at)] }

  var left = copy sorted
  for at in 0..horizon {
    invariant left == lots_at(sorted, first_day, usual, no_offers, at)
    invariant every done in 0..at {
      stock_without_offers[done] == supply(
        lots_at(sorted, first_day, usual, no_offers, done),
        first_day + done,
        first_day + done,
      )
    }

    stock_without_offers[at] = stock_on(left, first_day + at)
    sell(edit left, first_day + at, usual[at])
  }

  Shelf { first_day, lots: sorted, usual, reserve, stock_without_offers }
}

// The units that are fit to sell on a morning.
pub spec fn Shelf.morning(self, offered: Offered, at: Int) -> Int {
  claim result >= 0

  supply(lots_at(@lots, @first_day, @usual, offered, at), @first_day + at, @first_day + at)
}

// Says that a day is covered, as README.md puts it.
spec fn Shelf.covers_day(self, offered: Offered, at: Int) -> Bool {
  require 0 <= at < horizon

  needed = @usual[at] + @reserve
  if offered[at] > 0 { return @morning(offered, at) >= needed + offered[at] }
  follows_offer = any earlier in max(at - 7, 0)..at { offered[earlier] > 0 }
  not follows_offer or @morning(offered, at) >= min(needed, @morning(no_offers, at))
}

pub spec fn Shelf.covers(self, offered: Offered) -> Bool {
  opaque
  every at in 0..horizon { @covers_day(offered, at) }
}

// The units that are spoken for from `first` up to, but not including, `end`: all that's on offer,
// and each day's usual sales, unless a day with no offer runs out of them.
pub spec fn Shelf.spoken_for(self, offered: Offered, first: Int, end: Int) -> Int {
  if first >= end or end <= 0 or end > horizon { return 0 }
  at = end - 1
  usual = if offered[at] > 0 { @usual[at] } else { min(@usual[at], @morning(offered, at)) }
  @spoken_for(offered, first, at) + offered[at] + usual
}

// However shoppers pick, nothing is promised twice, too early or too late, or from the reserve.
// Each run of days that ends with an offer has a separate unit, delivered and in date, for all
// that's spoken for in that run, and for the reserve too.
pub proof fn covered_offers_have_separate_units(
  shelf: Shelf,
  offered: Offered,
  first: Int,
  last: Int,
) {
  require shelf.covers(offered), 0 <= first <= last < horizon, offered[last] > 0
  claim shelf.spoken_for(offered, first, last + 1) + shelf.reserve
    <= supply(shelf.lots, shelf.first_day + first, shelf.first_day + last)

  prove shelf.covers_day(offered, last)

  sold_units_are_gone(shelf, offered, first, last, last)
}

// Returns the first day on which the offers aren't covered, or none if they always are.
//
// On a day with offers, the morning's stock has to cover them, the usual sales and the reserve. On
// the days after, usual sales and the reserve have to get all that they'd have had with no offers.
// So milk that would expire anyway may go on offer, even if the shelf will be bare afterward.
pub fn Shelf.first_shortage(self, offered: Offered) -> Day? {
  claim (result is none) == @covers(offered)

  var lots = copy @lots, watched_through = -1
  for at in 0..horizon {
    invariant lots == lots_at(@lots, @first_day, @usual, offered, at)
    invariant every done in 0..at { offered[done] == 0 or done + 7 <= watched_through }
    invariant watched_through == -1
      or (7 <= watched_through < at + 7 and offered[watched_through - 7] > 0)

    day = @first_day + at
    stock = stock_on(lots, day)
    needed = @usual[at] + @reserve
    if offered[at] > 0 {
      if stock < needed + offered[at] { return day }
      watched_through = at + days_watched
    } else if at <= watched_through and stock < min(needed, @stock_without_offers[at]) {
      return day
    }

    sell(edit lots, day, @usual[at] + offered[at])
  }

  none
}

// Says that while cargo is awaited, usual sales and the reserve get as much with `after` on offer
// as they would with `before`.
pub spec fn Shelf.lasts(self, before: Offered, after: Offered) -> Bool {
  opaque
  every at in 0..horizon {
    if lots_to_come(@lots, @first_day + at) > 0 {
      @morning(after, at) >= min(@usual[at] + @reserve, @morning(before, at))
    }
  }
}

// Returns the first day on which usual sales or the reserve would lose by going from `before` to
// `after`. It looks through the due day of the last flight, and so finds none if there's no flight.
pub fn Shelf.first_loss(self, before: Offered, after: Offered) -> Day? {
  claim (result is none) == @lasts(before, after)

  var lots_before = copy @lots, lots_after = copy @lots
  for at in 0..horizon {
    invariant lots_before == lots_at(@lots, @first_day, @usual, before, at)
    invariant lots_after == lots_at(@lots, @first_day, @usual, after, at)

    day = @first_day + at
    if @lots.all(lot => lot.ready <= day) { break }
    needed = @usual[at] + @reserve
    if stock_on(lots_after, day) < min(needed, stock_on(lots_before, day)) { return day }
    sell(edit lots_before, day, @usual[at] + before[at])
    sell(edit lots_after, day, @usual[at] + after[at])
  }

  none
}

// What happens on one day. `opening` includes what's `arrived`, and `left` includes what's
// `expiring` that night.
pub data ShelfDay {
  day: Day,
  arrived: Int,
  opening: Int,
  usual_sales: Int,
  offered: Int,
  left: Int,
  expiring: Int,
}

pub fn Shelf.project(self, offered: Offered) -> List<ShelfDay> {
  var lots = copy @lots, projected = List<ShelfDay>()
  for at in 0..horizon {
    day = @first_day + at
    arrived = lots.sum(lot => if lot.ready == day { lot.units_on(day) } else { 0 })
    opening = stock_on(lots, day)
    sell(edit lots, day, @usual[at] + offered[at])
    projected.push(ShelfDay {
      day,
      arrived,
      opening,
      usual_sales: @usual[at],
      offered: offered[at],
      left: stock_on(lots, day),
      expiring: lots.sum(lot => if lot.expires == day { lot.units_on(day) } else { 0 }),
    })
  }

  projected
}
