// Projects one product's shelf day by day, and decides whether it covers what's on offer.
import time { Date }
import ./days { Day, date_of, weekday }

pub type Units = Int where 0 <= it <= 1_000_000

// The units sold on each day of an ordinary week, from Monday to Sunday.
pub type UsualSales = [Units; 7]

// How many days are projected.
pub const horizon = 35

// How many days after an offer are checked for the hole that it leaves.
pub const days_watched = 7

// The units that all offers together take on each projected day.
pub type Offered = [Size; horizon]

// Units that can be sold from the day `ready` through the day `expires`.
pub data Lot { units: Units, ready: Day, expires: Day }

// The `expires` of goods that keep. It's later than any date.
const no_expiry: Day = 10_000_000

pub fn Lot.new(units: Units, ready: Day, expiry_date: Date?) -> Lot {
  Lot {
    units,
    ready,
    expires: if expiry_date is some(date) { date.day_number() } else { no_expiry },
  }
}

pub fn Lot.expiry_date(self) -> Date? {
  if @expires == no_expiry { none } else { date_of(@expires) }
}

pub fn Lot.units_on(self, day: Day) -> Int {
  if @ready <= day <= @expires { @units } else { 0 }
}

pub fn stock_on(lots: [Lot], day: Day) -> Int {
  claim result == supply(lots, day, day)

  lots.sum(lot => lot.units_on(day))
}

// The units that are fit to sell at some time from `first` through `last`, each counted once.
spec fn supply(lots: [Lot], first: Day, last: Day) -> Int {
  lots.sum(lot => if lot.ready <= last and lot.expires >= first { lot.units } else { 0 })
}

// Takes units from the first lots that can be sold on `day`, and returns how many were missing.
fn take_units(edit lots: List<Lot>, day: Day, wanted: Size) -> Size {
  claim wanted - result == min(wanted, supply(old lots, day, day))
  claim every first: Day, last: Day {
    supply(old lots, first, last) - supply(lots, first, last)
      >= if first <= day <= last { wanted - result } else { 0 }
  }

  var missing = wanted
  for at in 0..lots.size {
    taken = min(missing, lots[at].units_on(day))
    lots[at].units -= taken
    missing -= taken
  }

  missing
}

// Takes a day's sales from lots that are in order of expiry. Cargo isn't ready until the day after
// its flight, but if the shelf is bare, shoppers buy it as soon as it's unloaded.
pub fn sell(edit lots: List<Lot>, day: Day, wanted: Size) {
  claim every first: Day, last: Day {
    supply(old lots, first, last) - supply(lots, first, last)
      >= if first <= day <= last { min(wanted, supply(old lots, day, day)) } else { 0 }
  }

  missing = take_units(edit lots, day, wanted)
  if missing > 0 { _ = take_units(edit lots, day + 1, missing) }
}

// A product's prospects from the morning of `first_day`, with no offers yet.
pub type Shelf {
  pub readonly first_day: Day,
  pub readonly lots: List<Lot>,  // in order of expiry, including those still to come
  pub readonly usual: [Units; horizon],
  pub readonly reserve: Units,
  stock_without_offers: [Int; horizon],
}

pub fn Shelf.new(first_day: Day, lots: [Lot], usual_sales: UsualSales, reserve: Units) -> Shelf {
  claim is_permutation(result.lots, lots)
    and result.first_day == first_day
    and result.reserve == reserve
  claim every at in 0..horizon { result.usual[at] == usual_sales[weekday(first_day + at)] }

  sorted = lots.sorted_by(lot => lot.expires)
  var usual: [Units; horizon] = [0; horizon], stock_without_offers = [0; horizon]
  var left = copy sorted
  for at in 0..horizon {
    usual[at] = usual_sales[weekday(first_day + at)]
    stock_without_offers[at] = stock_on(left, first_day + at)
    sell(edit left, first_day + at, usual[at])
  }

  Shelf { first_day, lots: sorted, usual, reserve, stock_without_offers }
}

// The units on offer from `first` up to, but not including, `end`.
spec fn total(offered: Offered, first: Int, end: Int) -> Int {
  if first < end and 0 < end <= horizon {
    total(offered, first, end - 1) + offered[end - 1]
  } else {
    0
  }
}

// Says that a run of days that ends with an offer has a separate unit, delivered and in date, for
// all that's on offer in that run, and for the last day's usual sales and reserve too.
spec fn Shelf.has_enough(self, offered: Offered, first: Int, last: Int) -> Bool {
  require 0 <= first <= last < horizon

  offered[last] == 0
    or total(offered, first, last + 1) + @usual[last] + @reserve
      <= supply(@lots, @first_day + first, @first_day + last)
}

// Returns the first day on which the offers aren't covered, or none if they always are.
//
// On a day with offers, the morning's stock has to cover them, the usual sales and the reserve. On
// the days after, usual sales and the reserve have to get all that they'd have had with no offers.
// So milk that would expire anyway may go on offer, even if the shelf will be bare afterward.
pub fn Shelf.first_shortage(self, offered: Offered) -> Day? {
  // However shoppers pick, nothing is promised twice, too early or too late, or from the reserve.
  claim if result is none {
    every last in 0..horizon {
      every first in 0..=last { @has_enough(offered, first, last) }
    }
  }

  var lots = copy @lots, watched_through = -1
  for at in 0..horizon {
    invariant every last in 0..at {
      every first in 0..=last { @has_enough(offered, first, last) }
    }

    invariant every first: Day, last: Day {
      if first >= @first_day and last >= @first_day + at {
        supply(lots, first, last) + total(offered, first - @first_day, at)
          <= supply(@lots, first, last)
      }
    }

    day = @first_day + at
    stock = stock_on(lots, day)
    needed = @usual[at] + @reserve
    if offered[at] > 0 {
      if stock < needed + offered[at] { return day }
      watched_through = at + days_watched
    } else if at <= watched_through and stock < min(needed, @stock_without_offers[at]) {
      return day
    }

    sell(edit lots, day, @usual[at] + offered[at])
  }

  none
}

// What happens on one day. `opening` includes what's `arrived`, and `left` includes what's
// `expiring` that night.
pub data ShelfDay {
  day: Day,
  arrived: Int,
  opening: Int,
  usual_sales: Int,
  offered: Int,
  left: Int,
  expiring: Int,
}

pub fn Shelf.project(self, offered: Offered) -> List<ShelfDay> {
  var lots = copy @lots, projected = List<ShelfDay>()
  for at in 0..horizon {
    day = @first_day + at
    arrived = lots.sum(lot => if lot.ready == day { lot.units_on(day) } else { 0 })
    opening = stock_on(lots, day)
    sell(edit lots, day, @usual[at] + offered[at])
    projected.push(ShelfDay {
      day,
      arrived,
      opening,
      usual_sales: @usual[at],
      offered: offered[at],
      left: stock_on(lots, day),
      expiring: lots.sum(lot => if lot.expires == day { lot.units_on(day) } else { 0 }),
    })
  }

  projected
}
