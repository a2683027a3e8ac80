// The rules that every change has to pass, by subject. A change that breaks one isn't saved.
part of state

const max_products = 20_000
const max_awaited_flights = 50
const max_offers_in_flyer = 100

// Returns whether the change has left every row of a table as it was. This looks only at the rows
// that were edited, so unlike comparing the two tables, it takes no longer as they grow.
fn is_unchanged<K: store.SavedKey, V: Equal + Copy + Owned, In: store.Place<V>, By: store.Indexes<K, V>>(
  after: store.Table<K, V, In, By>,
  before: store.Table<K, V, In, By>,
) -> Bool {
  after.all_changes(before, (_, _, _) => false)
}

// A draft holds no stock, so a change to drafts alone is spared the slow checks.
fn changes_only_drafts(before: State, after: State) -> Bool {
  // A new table won't compile until it's listed here.
  State { today, products, flights, drafts: _, offers, product_lines, offer_lines } = after
  today == before.today
    and is_unchanged(products, before.products)
    and is_unchanged(flights, before.flights)
    and is_unchanged(offers, before.offers)
    and is_unchanged(product_lines, before.product_lines)
    and is_unchanged(offer_lines, before.offer_lines)
}

fn adds_no_offer(before: State, after: State) -> Bool {
  after.offers.all_changes(before.offers, (_, was, _) => was is not none)
}

fn changes_offers_only_by_notices(before: State, after: State) -> Bool {
  after.offers.all_changes(before.offers, (_, was, now) => {
    earlier = was else return true
    now is some(offer) and offer.follows(earlier, after.today)
  })
}

// Otherwise a flight's cargo could be put on the shelf twice.
fn changes_only_awaited_flights(before: State, after: State) -> Bool {
  after.flights.all_old_rows(before.flights, flight => flight.status is :expected)
}

// These project the shelves afresh, so they hold whatever the planner did, or a route forgot.
fn guard_stock(before: State, after: State, edit tx: Tx) {
  is_covered = changes_only_drafts(before, after) or after.covers_its_offers()
  tx.guard_rule("stock covers every published offer", is_covered)
  tx.guard_rule(
    "a new offer leaves the reserve while a flight is awaited",
    adds_no_offer(before, after) or (is_covered and after.new_offers_can_wait(before)),
  )
}

fn guard_todays_terms(before: State, after: State, edit tx: Tx) {
  (today, offers) = (after.today, after.offers)

  // Otherwise the deals that the till reports could take other goods, or be refused.
  keeps_openings = today != before.today or offers.all_changes(before.offers, (_, was, now) => {
    (now?.opening_slot(today) else :off) == (was?.opening_slot(today) else :off)
  })

  tx.guard_rule("what a day opened with stays as it was", keeps_openings)

  // Otherwise anyone's notice could give a day any price, while the offer kept the manager's.
  tx.guard_rule(
    "today and later days have an offer's latest prices",
    offers.all_changes(before.offers, (_, _, now) => now?.has_prices_from(today) != false),
  )
}

fn guard_calendar(before: State, after: State, edit tx: Tx) {
  // Otherwise a change could rewrite a day that has passed, by first going back to it.
  is_right_day = after.today == before.today or after.today == day_at(tx.now)
  tx.guard_rule("the date changes only to the day on the store's clocks", is_right_day)

  // Otherwise the books would skip a day's sales, and its offers would stay on with no stock.
  closes_after_noon = after.products.all_changes(before.products, (_, was, now) => {
    day = now?.closed_day() else return true
    was?.closed_day() == day or is_past_noon(day, tx.now)
  })

  tx.guard_rule(
    "a day's sales aren't taken as over before its noon",
    closes_after_noon
      and end_after_noon(after.product_lines, before.product_lines, tx.now)
      and end_after_noon(after.offer_lines, before.offer_lines, tx.now),
  )
}

fn end_after_noon(
  lines: store.Table<(Day, Text), Line>,
  before: store.Table<(Day, Text), Line>,
  now: Moment,
) -> Bool {
  lines.all_changes(before, ((day, _), _, line) => line?.is_final != true or is_past_noon(day, now))
}

// All that only the manager may do to the books.
fn guard_managers_work(before: State, after: State, edit tx: Tx) {
  is_manager = tx.role >= manager_role
  tx.guard_rule("only the manager publishes", is_manager or adds_no_offer(before, after))

  // Shoppers are shown a withdrawal's reason, so a second one is the manager's to give too.
  withdraws_none = after.offers.all_changes(before.offers, (_, was, now) => {
    (now?.times_withdrawn() else 0) <= (was?.times_withdrawn() else 0)
  })

  tx.guard_rule("only the manager withdraws an offer", is_manager or withdraws_none)

  keeps_prices = after.offers.all_changes(before.offers, (_, was, now) => {
    was is none or now?.prices() == was?.prices()
  })

  tx.guard_rule("only the manager changes a published price", is_manager or keeps_prices)
}

fn guard_till(before: State, after: State, edit tx: Tx) {
  // Otherwise a sale would be missed, or come off again when its total is next sent.
  tx.guard_rule(
    "the products agree with the till",
    changes_only_drafts(before, after) or after.agrees_with_till(before),
  )
}

// These bound the work of projecting the shelves. An honest request can break one that has a
// message, and gets 409.
fn guard_quotas(before: State, after: State, edit tx: Tx) {
  // Every redraft pays for each lot. A product from before this rule may keep those that it has.
  has_few_lots = after.products.all_changes(before.products, (_, was, now) => {
    (now?.lots.size else 0) <= max(max_lots_in_store, was?.lots.size else 0)
  })

  tx.guard_rule("a product's lots in the store are limited", has_few_lots)
  tx.guard_rule(
    "the number of products is limited",
    after.products.size() <= max_products,
    message: "The store has too many products.",
  )
  tx.guard_rule(
    "the number of awaited flights is limited",
    after.flights.all_by(it => it.expected).count() <= max_awaited_flights,
    message: "Too many flights are awaited. Mark those that have landed or been canceled.",
  )
  tx.guard_rule(
    "a product's incoming lots are limited",
    is_unchanged(after.flights, before.flights)
      or after.incoming(after.today).all((_, lots) => lots.size <= max_lots),
    message: "A product would have too many lots on awaited flights.",
  )
  tx.guard_rule(
    "a flyer's offers are limited",
    after.open_weeks().all(monday => {
      after.drafts.count_under(monday) + after.offers.count_under(monday) <= max_offers_in_flyer
    }),
    message: "That flyer has too many offers.",
  )
}
