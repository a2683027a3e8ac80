// What the store sells, and how much of it should be on the shelf.
import server/store
import ./days { Day, days_since_monday, weekday }
import ./sales { Reported, no_line }
import ./shelf { Lot, Shelf, Units, UsualSales, horizon, lots_to_come, supply }

pub type Sku = Text
  where 1 <= it.size <= 40 and it.bytes.all(byte => byte is 'a'..='z' | '0'..='9' | '-'),
    "must be 1 to 40 lower-case letters, digits or hyphens"

pub type Name = Text where not it.is_blank() and it.size <= 200, "must be 1 to 200 bytes of text"

// For one count, and for all awaited flights together.
pub const max_lots = 50

// For a count and all that has landed since, less the lots that have sold out or expired.
pub const max_lots_in_store = 200

// The stock is as it stood on the morning of `as_of`. It's only brought up to date when it's used,
// so that a new day doesn't have to rewrite every product. That day's reported sales are kept apart
// from the lots until it's over, so that a correction has nothing to undo.
pub type Product {
  pub name: Name,
  pub usual_sales: UsualSales,
  pub reserve: Units,
  pub readonly lots: List<Lot> = [],  // in order of expiry
  pub readonly as_of: Day,
  pub readonly on_offer: Size = 0,  // the units that offers take on that day
  pub readonly is_counted_after_closing: Bool = false,
  pub readonly reported: Reported? = none,  // on that day
  pub readonly sold: Size = 0,              // the reported units that `lots` doesn't reflect
}

pub Product is store.Row

pub fn Product.new(name: Name, usual_sales: UsualSales, reserve: Units, today: Day) -> Product {
  Product { name, usual_sales, reserve, as_of: today }
}

// The day whose sales a count has said are over, if any.
pub fn Product.closed_day(self) -> Day? {
  if @is_counted_after_closing { @as_of } else { none }
}

// The units that the till says were sold on the day `as_of`, deals included.
pub fn Product.total_reported(self) -> Int { @reported?.total() else 0 }

// The units that offers have yet to take on that day, unless it's over.
pub fn Product.rest_on_offer(self) -> Size { @reported?.in_deals.rest else @on_offer }

// The units that shoppers have yet to buy on that day.
pub spec fn Product.still_wanted(self) -> Int {
  if @is_counted_after_closing { return 0 }
  usual = @usual_sales[days_since_monday(@as_of)]
  if @reported is some(till) {
    till.own.left_of(usual) + till.in_deals.rest
  } else {
    usual + @on_offer
  }
}

// The units that are on the shelf and fit to sell, now that the reported sales have gone.
pub spec fn Product.on_shelf(self) -> Int { max(supply(@lots, @as_of, @as_of) - @sold, 0) }

// The units that the day takes from the lots that are fit to sell, as reported and still wanted.
pub spec fn Product.sold_by_midnight(self) -> Int {
  min(@sold + @still_wanted(), supply(@lots, @as_of, @as_of))
}

// The rest of the sales of `as_of`, which come off at midnight.
pub fn Product.still_to_sell(self) -> Size {
  claim result == @still_wanted()

  if @is_counted_after_closing { return 0 }
  (@reported?.own else no_line).rest(@usual_sales[weekday(@as_of)]) + @rest_on_offer()
}

// Returns the lots as they stand now, one for each of `lots`.
pub fn Product.stock(self) -> List<Lot> {
  claim result == shelf.after_sales(@lots, @as_of, @sold)

  // Whatever was reported, there's no unit that wasn't counted or landed, and no date has moved.
  claim every first: Day, last: Day { supply(result, first, last) <= supply(@lots, first, last) }
  claim supply(result, @as_of, @as_of) <= @on_shelf()

  var lots = copy @lots
  shelf.sell(edit lots, @as_of, @sold)
  lots
}

// Says that nothing has happened yet on the day `as_of`.
pub spec fn Product.is_fresh(self) -> Bool {
  @on_offer == 0 and not @is_counted_after_closing and @reported is none and @sold == 0
}

// Returns the product as it should stand on the morning of `day`. If that's before `as_of`, the
// clock has been put right, and what was taken off the shelf stays off until it's counted again.
pub fn Product.on(take self, day: Day) -> Product {
  claim result.as_of == day
    and result.usual_sales == (old self).usual_sales
    and result.reserve == (old self).reserve
  claim if day == (old self).as_of { result == old self } else { result.is_fresh() }

  // Time adds no unit and moves no date, and the sales of `as_of` come off.
  claim if day > (old self).as_of {
    every first: Day, last: Day {
      supply(result.lots, first, last)
          + (if first <= (old self).as_of <= last { (old self).sold_by_midnight() } else { 0 })
        <= supply((old self).lots, first, last)
    }
  }

  spec start = self
  while @as_of != day {
    invariant self == start or (@as_of != start.as_of and @is_fresh())
    invariant if day == start.as_of { self == start }
    invariant if day > start.as_of { start.as_of <= @as_of <= day }
    invariant if day > start.as_of and @as_of != start.as_of {
      every first: Day, last: Day {
        supply(@lots, first, last)
            + (if first <= start.as_of <= last { start.sold_by_midnight() } else { 0 })
          <= supply(start.lots, first, last)
      }
    }

    wanted = @sold + @still_to_sell()
    shelf.sell(edit @lots, @as_of, wanted)
    next = if @lots.is_empty() or day < @as_of { day } else { @as_of + 1 }
    @lots.retain(lot => lot.units > 0 and lot.expires >= next)
    if next < @as_of {
      for edit lot in @lots { lot.ready = min(lot.ready, next + 1) }  // It's in the store already.
    }

    @as_of = next
    @on_offer = 0
    @is_counted_after_closing = false
    @reported = none
    @sold = 0
  }

  self
}

fn Product.left_on_shelf(self) -> Int { max(shelf.stock_on(@lots, @as_of) - @sold, 0) }

// Returns whether the shelf holds the rest of the day's sales, and the reserve too.
pub fn Product.holds_rest_and_reserve(self) -> Bool {
  claim result == (@still_wanted() + @reserve <= @on_shelf())

  @left_on_shelf() >= @still_to_sell() + @reserve
}

// Returns whether a shopper could still come today for this many units, and not find them.
pub fn Product.is_out_of(self, units: Int) -> Bool {
  claim result == (not @is_counted_after_closing and @on_shelf() < units)

  not @is_counted_after_closing and @left_on_shelf() < units
}

// Counts these units as sold today. They aren't given back if their offer is stopped, since only
// the till knows how many have already gone.
pub fn Product.put_on_offer(edit self, units: Size) { @on_offer += units }

// Replaces what the till has said of today.
pub fn Product.take_report(edit self, reported: Reported) {
  claim self == Product { ..old self, reported, sold: @sold }

  // Only a change in the total moves the stock. Every rise comes off, and a fall puts back no more
  // than has come off since the count.
  claim if not @is_counted_after_closing {
    @sold == max(old @sold + reported.total() - (old self).total_reported(), 0)
  }

  claim if @is_counted_after_closing { @sold == old @sold }

  rise = reported.total() - @total_reported()
  if not @is_counted_after_closing { @sold = max(@sold + rise, 0) }
  @reported = reported
}

// Does the same for sales that have come off already, so the stock stays as it is.
pub fn Product.recall_report(edit self, reported: Reported) {
  claim self == Product { ..old self, reported }

  @reported = reported
}

// Replaces the stock with what a clerk found, which reflects all that has been reported so far.
pub fn Product.count(edit self, lots: [Lot], is_after_closing: Bool) {
  claim is_permutation(@lots, lots) and @on_offer == old @on_offer
  claim @sold == 0 and @reported == old @reported

  @lots = lots.sorted_by(lot => lot.expires)
  @sold = 0
  @is_counted_after_closing = is_after_closing
}

pub fn Product.receive(edit self, lot: Lot) {
  claim is_permutation(@lots, old @lots + [lot])

  @lots.push(lot)
  @lots.sort_by(each => each.expires)
}

// Says that `shelf` is this product's from the morning after `as_of`. It has no unit but the
// product's own and those that are `incoming`, with the same dates, less that day's sales. It
// waits for each of those lots.
pub spec fn Product.leads_to(self, shelf: Shelf, incoming: [Lot]) -> Bool {
  opaque
  shelf.first_day == @as_of + 1
    and shelf.reserve == @reserve
    and every at in 0..horizon {
      shelf.usual[at] == @usual_sales[days_since_monday(shelf.first_day + at)]
    }
    and every first: Day, last: Day {
      supply(shelf.lots, first, last)
          + (if first <= @as_of <= last { @sold_by_midnight() } else { 0 })
        <= supply(@lots, first, last) + supply(incoming, first, last)
    }
    and every day: Day { lots_to_come(shelf.lots, day) >= lots_to_come(incoming, day) }
}

// Returns the shelf from the morning after `as_of`, given the lots that flights will bring.
pub fn Product.shelf_from_tomorrow(self, incoming: [Lot]) -> Shelf {
  claim @leads_to(result, incoming)

  var lots = copy @lots
  lots.extend(incoming)
  lots.sort_by(lot => lot.expires)
  prove every first: Day, last: Day {
    supply(lots, first, last) == supply(@lots, first, last) + supply(incoming, first, last)
  }

  prove every day: Day { lots_to_come(lots, day) >= lots_to_come(incoming, day) }

  shelf.sell(edit lots, @as_of, @sold + @still_to_sell())
  Shelf(@as_of + 1, lots, @usual_sales, @reserve)
}

test "usual sales and expiry wear the stock down between counts" {
  monday = 4
  var milk = Product("Milk", [1, 2, 3, 4, 5, 6, 0], 0, monday)
  milk.count(
    [Lot { units: 30, ready: monday, expires: 99 }, Lot { units: 9, ready: monday, expires: 5 }],
    is_after_closing: false,
  )

  expect shelf.stock_on(milk.on(monday + 1).lots, monday + 1) == 38
  expect shelf.stock_on(milk.on(monday + 7).lots, monday + 7) == 12
  expect milk.on(2_000_000).lots.is_empty()
}
