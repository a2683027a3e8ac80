// The stored data. rules.stet has the rules that every change to it has to pass.
part coverage, rules, till, today

import error
import server/saved_state { Tx }
import server/store
import ./days { Day, day_at, days_since_monday, is_past_noon, monday_of }
import ./flight { CargoLine, Flight, FlightIndexes, cargo_supply }
import ./ledger { Ledger }
import ./offer { Deal, Draft, Offer, Prices, no_days }
import ./product { Product, max_lots, max_lots_in_store }
import ./sales { InDeals, Line, Reported, no_line }
import ./shelf { Lot, Offered, Shelf, horizon, lots_to_come, no_offers, supply }

// A clerk has role 0.
pub const manager_role = 1

pub const open_week_count = 4

pub type State {
  pub today: Day = 0,                                        // books.stet keeps this up to date.
  pub products: store.Table<Text, Product> = store.Table(),  // by SKU
  pub flights: store.Table<Text, Flight, store.InMemory, FlightIndexes> = store.Table(),
  pub drafts: store.Table<(Day, Text), Draft> = store.Table(),  // by Monday and id
  pub offers: store.Table<(Day, Text), Offer> = store.Table(),  // by the same key as its draft

  // The till's lines, by day and then SKU or id. Only the last day that had a report is kept.
  pub product_lines: store.Table<(Day, Text), Line> = store.Table(),
  pub offer_lines: store.Table<(Day, Text), Line> = store.Table(),
}

pub State is store.Tables

pub const database = saved_state.Database<State>.new()

// Returns the product as it stands today.
pub fn State.product(self, sku: Str) -> Product? { (try @products.get(sku)).on(@today) }

pub fn State.known_product(self, sku: Str) -> Product {
  claim @product(sku) == result

  @product(sku) else panic("a SKU is checked when it's entered, and no product is ever removed")
}

// Says that a product is on an awaited flight that's due today or earlier.
spec fn State.may_have_landed(self, sku: Str) -> Bool {
  any id: Text {
    @flights.row(id) is some(flight)
      and flight.status is :expected
      and flight.due <= @today
      and flight.carries(sku)
  }
}

pub data FlightNotLanded { id: Text, name: Text }

// Replaces a product's stock with what a clerk found. package.stet allows no other way to.
pub fn State.count(
  edit self,
  sku: Str,
  lots: [Lot],
  is_after_closing: Bool,
  is_without_cargo: Bool,
) {
  // Otherwise the same goods could be both in the count and still to come.
  claim fails == (not is_without_cargo and (old self).may_have_landed(sku))

  if not is_without_cargo {
    for (id, flight) in @flights.all_by(it => it.expected).to_list() {
      if flight.due <= @today and flight.carries(sku) {
        fail FlightNotLanded { id, name: flight.name }
      }
    }
  }

  var product = @known_product(sku)
  product.count(lots, is_after_closing)
  @products.put(sku, product)
}

pub fn State.correct_prices(edit self, monday: Day, id: Str, prices: Prices) {
  // It moves no stock, and changes no offer's dates, limits, goods or estimates.
  claim identical(self, State { ..old self, offers: @offers })
  claim every key: (Day, Text) {
    @offers.row(key)?.schedule() == (old self).offers.row(key)?.schedule()
      and @offers.row(key)?.terms == (old self).offers.row(key)?.terms
  }

  today = @today
  _ = @offers.update((monday, id), stored => stored.correct_prices(prices, today))
}

// The offers in the open weeks with their ids, by week and then in the order they were drafted.
pub fn State.open_offers(self) -> List<(Text, Offer)> {
  @open_weeks().flat_map(
    monday => @offers.all().under(monday).to_list().map((((_, id), offer)) => (id, offer))
  )
}

// Says that the projection reaches the seventh day after a week's Sunday.
spec fn State.is_projected(self, monday: Day) -> Bool { monday + 6 + 7 <= @today + horizon }

// The Mondays of the flyers that can be worked on, beginning with this week's.
pub fn State.open_weeks(self) -> List<Day> {
  claim every monday in result { @is_projected(monday) }

  List.filled_by(open_week_count, at => monday_of(@today) + 7 * at)
}

pub fn State.check_open(self, monday: Day) {
  claim if succeeds { @is_projected(monday) }

  if not @open_weeks().has(monday) {
    fail error.conflict("only this week's flyer and the next three are open", code: "week_closed")
  }
}

pub State is saved_state.Stored {
  keeps_members = true
  keeps_jobs = true

  fn rules(before: State, after: State, edit tx: Tx) {
    guard_stock(before, after, edit tx)

    // These two are also proved of every route and job, which works only if they're stated here.
    kept_notices = tx.keeps_rule(
      "an offer is never removed, and changes only by a notice, from today on",
      changes_offers_only_by_notices(before, after),
    )
    proved require kept_notices

    kept_flights = tx.keeps_rule(
      "a flight that has landed or been canceled never changes",
      changes_only_awaited_flights(before, after),
    )
    proved require kept_flights

    guard_todays_terms(before, after, edit tx)
    guard_calendar(before, after, edit tx)
    guard_managers_work(before, after, edit tx)
    guard_till(before, after, edit tx)
    guard_quotas(before, after, edit tx)
  }
}
