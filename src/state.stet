// The stored data, and the rules that every change to it has to pass.
part coverage, till

import error
import server/saved_state { Tx }
import server/store
import ./days { Day, day_at, days_since_monday, is_past_noon, monday_of }
import ./flight { CargoLine, Flight, FlightIndexes, cargo_supply }
import ./ledger { Ledger }
import ./offer { Deal, Draft, Offer, Prices, no_days }
import ./product { Product, max_lots, max_lots_in_store }
import ./sales { InDeals, Line, Reported, no_line }
import ./shelf { Lot, Offered, Shelf, horizon, lots_to_come, no_offers, supply }

// A clerk has role 0.
pub const manager_role = 1

const max_products = 20_000
const max_awaited_flights = 50
const max_offers_in_flyer = 100

pub const open_week_count = 4

pub type State {
  pub today: Day = 0,                                        // books.stet keeps this up to date.
  pub products: store.Table<Text, Product> = store.Table(),  // by SKU
  pub flights: store.Table<Text, Flight, store.InMemory, FlightIndexes> = store.Table(),
  pub drafts: store.Table<(Day, Text), Draft> = store.Table(),  // by Monday and id
  pub offers: store.Table<(Day, Text), Offer> = store.Table(),  // by the same key as its draft

  // The till's lines, by day and then SKU or id. Only the last day that had a report is kept.
  pub product_lines: store.Table<(Day, Text), Line> = store.Table(),
  pub offer_lines: store.Table<(Day, Text), Line> = store.Table(),
}

pub State is store.Tables

pub const database = saved_state.Database<State>.new()

// Returns the product as it stands today.
pub fn State.product(self, sku: Str) -> Product? { (try @products.get(sku)).on(@today) }

pub fn State.known_product(self, sku: Str) -> Product {
  claim @product(sku) == result

  @product(sku) else panic("a SKU is checked when it's entered, and no product is ever removed")
}

// Says that a product is on an awaited flight that's due today or earlier.
spec fn State.may_have_landed(self, sku: Str) -> Bool {
  any id: Text {
    @flights.row(id) is some(flight)
      and flight.status is :expected
      and flight.due <= @today
      and flight.carries(sku)
  }
}

pub data FlightNotLanded { id: Text, name: Text }

// Replaces a product's stock with what a clerk found. package.stet allows no other way to.
pub fn State.count(
  edit self,
  sku: Str,
  lots: [Lot],
  is_after_closing: Bool,
  is_without_cargo: Bool,
) {
  // Otherwise the same goods could be both in the count and still to come.
  claim fails == (not is_without_cargo and (old self).may_have_landed(sku))

  if not is_without_cargo {
    for (id, flight) in @flights.all_by(it => it.expected).to_list() {
      if flight.due <= @today and flight.carries(sku) {
        fail FlightNotLanded { id, name: flight.name }
      }
    }
  }

  var product = @known_product(sku)
  product.count(lots, is_after_closing)
  @products.put(sku, product)
}

pub fn State.correct_prices(edit self, monday: Day, id: Str, prices: Prices) {
  // It moves no stock, and changes no offer's dates, limits, goods or estimates.
  claim identical(self, State { ..old self, offers: @offers })
  claim every key: (Day, Text) {
    @offers.row(key)?.schedule() == (old self).offers.row(key)?.schedule()
      and @offers.row(key)?.terms == (old self).offers.row(key)?.terms
  }

  today = @today
  _ = @offers.update((monday, id), stored => stored.correct_prices(prices, today))
}

// The offers in the open weeks with their ids, by week and then in the order they were drafted.
pub fn State.open_offers(self) -> List<(Text, Offer)> {
  @open_weeks().flat_map(
    monday => @offers.all().under(monday).to_list().map((((_, id), offer)) => (id, offer))
  )
}

// Returns whether the store has the goods for whatever the offer may still sell today. Its selling
// is over once its own line is final, and a product's is once that has been counted at closing.
pub fn State.has_stock_today(self, id: Str, offer: Offer) -> Bool {
  claim result == @stocks_rest_of_day(id, offer)

  deal = offer.terms.on_sale(offer.slot_on(@today)) else return true
  @offer_line(id).is_final or deal.goods.all(good => {
    product = @known_product(good.sku)
    product.is_counted_after_closing or product.has_stock_today()
  })
}

// Returns whether the offer has no limit today and may still sell, but today's shelf can't make up
// one more deal.
pub fn State.has_run_out(self, id: Str, offer: Offer) -> Bool {
  claim result
    == (offer.terms.on_sale(offer.slot_on(@today)) is some(deal)
      and offer.slot_on(@today).deals() >= deal.extra_demand
      and not @offer_line(id).is_final
      and any good in deal.goods {
        @product(good.sku) is some(product)
          and not product.is_counted_after_closing
          and product.on_shelf() < deal.units_of(good.sku)
      })

  slot = offer.slot_on(@today)
  deal = offer.terms.on_sale(slot) else return false
  if slot.deals() < deal.extra_demand or @offer_line(id).is_final { return false }

  one_deal = slot.limited_to(1)
  deal.goods.any(good => @known_product(good.sku).is_out_of(offer.terms.units(one_deal, good.sku)))
}

// Says that the projection reaches the seventh day after a week's Sunday.
spec fn State.is_projected(self, monday: Day) -> Bool { monday + 6 + 7 <= @today + horizon }

// The Mondays of the flyers that can be worked on, beginning with this week's.
pub fn State.open_weeks(self) -> List<Day> {
  claim every monday in result { @is_projected(monday) }

  List.filled_by(open_week_count, at => monday_of(@today) + 7 * at)
}

pub fn State.check_open(self, monday: Day) {
  claim if succeeds { @is_projected(monday) }

  if not @open_weeks().has(monday) {
    fail error.conflict("only this week's flyer and the next three are open", code: "week_closed")
  }
}

pub State is saved_state.Stored {
  keeps_members = true
  keeps_jobs = true

  fn rules(before: State, after: State, edit tx: Tx) {
    // A new table won't compile until it's listed here.
    State { today, products, flights, drafts: _, offers, product_lines, offer_lines } = after

    // This projects the shelves afresh, so it holds whatever the planner did, or a route forgot.
    is_unchanged = today == before.today
      and products.all_changes(before.products, (_, _, _) => false)
      and flights.all_changes(before.flights, (_, _, _) => false)
      and offers.all_changes(before.offers, (_, _, _) => false)
      and product_lines.all_changes(before.product_lines, (_, _, _) => false)
      and offer_lines.all_changes(before.offer_lines, (_, _, _) => false)
    is_covered = is_unchanged or after.covers_its_offers()
    tx.guard_rule("stock covers every published offer", is_covered)

    has_notices = offers.all_changes(before.offers, (_, was, now) => {
      earlier = was else return true
      now is some(offer) and offer.follows(earlier, today)
    })

    kept_notices = tx.keeps_rule(
      "an offer is never removed, and changes only by a notice, from today on",
      has_notices,
    )
    proved require kept_notices

    // Otherwise a change could rewrite a day that has passed, by first going back to it.
    is_right_day = today == before.today or today == day_at(tx.now)
    tx.guard_rule("the date changes only to the day on the store's clocks", is_right_day)

    // Otherwise its cargo could be put on the shelf twice.
    only_awaited = flights.all_old_rows(before.flights, flight => flight.status is :expected)
    kept_flights =
      tx.keeps_rule("a flight that has landed or been canceled never changes", only_awaited)
    proved require kept_flights

    adds_no_offer = offers.all_changes(before.offers, (_, was, _) => was is not none)
    tx.guard_rule("only the manager publishes", adds_no_offer or tx.role >= manager_role)
    tx.guard_rule(
      "a new offer leaves the reserve while a flight is awaited",
      adds_no_offer or (is_covered and after.new_offers_can_wait(before)),
    )

    // Shoppers are shown a withdrawal's reason, so a second one is the manager's to give too.
    withdraws_none = offers.all_changes(before.offers, (_, was, now) => {
      (now?.times_withdrawn() else 0) <= (was?.times_withdrawn() else 0)
    })

    tx.guard_rule("only the manager withdraws an offer", withdraws_none or tx.role >= manager_role)

    // Otherwise the books would skip a day's sales, and its offers would stay on with no stock.
    closes_after_noon = products.all_changes(before.products, (_, was, now) => {
      day = now?.closed_day() else return true
      was?.closed_day() == day or is_past_noon(day, tx.now)
    })

    ends_after_noon = product_lines.all_changes(
      before.product_lines,
      ((day, _), _, now) => now?.is_final != true or is_past_noon(day, tx.now),
    )
      and offer_lines.all_changes(
        before.offer_lines,
        ((day, _), _, now) => now?.is_final != true or is_past_noon(day, tx.now),
      )

    tx.guard_rule(
      "a day's sales aren't taken as over before its noon",
      closes_after_noon and ends_after_noon,
    )

    // Otherwise a sale would be missed, or come off again when its total is next sent.
    tx.guard_rule(
      "the products agree with the till",
      is_unchanged or after.agrees_with_till(before),
    )

    // Every redraft pays for each lot. A product from before this rule may keep those that it has.
    has_few_lots = products.all_changes(before.products, (_, was, now) => {
      (now?.lots.size else 0) <= max(max_lots_in_store, was?.lots.size else 0)
    })

    tx.guard_rule("a product's lots in the store are limited", has_few_lots)

    // Otherwise the deals that the till reports could take other goods, or be refused.
    keeps_openings = today != before.today or offers.all_changes(before.offers, (_, was, now) => {
      (now?.opening_slot(today) else :off) == (was?.opening_slot(today) else :off)
    })

    tx.guard_rule("what a day opened with stays as it was", keeps_openings)

    guard_prices(before, after, edit tx)
    guard_quotas(before, after, edit tx)
  }
}

// Without the second rule, a notice could give a day any price and still pass the first.
fn guard_prices(before: State, after: State, edit tx: Tx) {
  keeps_prices = after.offers.all_changes(before.offers, (_, was, now) => {
    was is none or now?.prices() == was?.prices()
  })

  tx.guard_rule(
    "only the manager changes a published price",
    keeps_prices or tx.role >= manager_role,
  )
  tx.guard_rule(
    "today and later days have an offer's latest prices",
    after.offers.all_changes(
      before.offers,
      (_, _, now) => now?.has_prices_from(after.today) != false,
    ),
  )
}

// These bound the work of projecting the shelves. An honest request can break one, and gets 409.
fn guard_quotas(before: State, after: State, edit tx: Tx) {
  tx.guard_rule(
    "the number of products is limited",
    after.products.size() <= max_products,
    message: "The store has too many products.",
  )
  tx.guard_rule(
    "the number of awaited flights is limited",
    after.flights.all_by(it => it.expected).count() <= max_awaited_flights,
    message: "Too many flights are awaited. Mark those that have landed or been canceled.",
  )
  tx.guard_rule(
    "a product's incoming lots are limited",
    after.flights.all_changes(before.flights, (_, _, _) => false)
      or after.incoming(after.today).all((_, lots) => lots.size <= max_lots),
    message: "A product would have too many lots on awaited flights.",
  )
  tx.guard_rule(
    "a flyer's offers are limited",
    after.open_weeks().all(monday => {
      after.drafts.count_under(monday) + after.offers.count_under(monday) <= max_offers_in_flyer
    }),
    message: "That flyer has too many offers.",
  )
}
