// These turn the days of small, generated stores, with no server.
import ./flight { CargoLine, Flight }
import ./offer { Deal, Good, Offer, Prices, Terms }
import ./planner
import ./product { Product }
import ./sales { Line }
import ./shelf { Lot }
import ./state { broken_rule, clerk_role, manager_role }

with settings.Given = settings.give(zone.Zone.new_utc())

const sunday = 20_884  // 2027-03-07

type Item = Int where 0 <= it <= 2
type Few = Int where 1 <= it <= 4
type Soon = Int where 0 <= it <= 6
type Amount = Int where 0 <= it <= 60

data Stocked { units: Amount, usual: Soon, reserve: Soon }
data Meal { items: [Item; 2], demand: Few }
data Freight { item: Item, units: Amount, due_in: Soon }

// Each idea is a deal and its substitute, for the week that starts tomorrow.
data Shop { stocked: [Stocked; 3], ideas: [(Meal, Meal); 3] }

fn Meal.deal(self) -> Deal {
  goods = @items.map(item => Good { sku: "{item}", units: 1 })
  Deal { title: "Meal", price: 5, goods, extra_demand: @demand }
}

// Returns the books on Sunday, with as much of each idea published as stock covers. Nothing
// expires.
fn Shop.books(self, freight: [Freight]) -> State {
  var state = State { today: sunday }
  for item, stocked in @stocked {
    var product = Product("Item", [stocked.usual / 3; 7], stocked.reserve, sunday)
    product.count([Lot(stocked.units, sunday, none)], is_after_closing: true)
    state.products.put("{item}", product)
  }

  for at, load in freight {
    cargo: List<CargoLine> = [CargoLine { sku: "{load.item}", units: load.units, expires: none }]
    state.flights.put("{at}", Flight { name: "Freighter", due: sunday + load.due_in, cargo })
  }

  for at, (meal, substitute) in @ideas {
    terms = Terms { monday: sunday + 1, deal: meal.deal(), substitute: substitute.deal() }
    var ledger = state.ledger(terms.skus())
    proposal = planner.propose(edit ledger, terms, [:deal(meal.demand); 7])
    state.offers.put((terms.monday, "{at}"), Offer(terms, proposal.schedule))
  }

  state
}

// Returns the books as they'd be saved on `today`, which has to break no rule.
fn caught_up(before: State, today: Day) -> State {
  var after = copy before
  catch_up(edit after, today)
  expect broken_rule(before, after, today, 0h, clerk_role) is none
  after
}

fn on_sale_today(state: State, sku: Str) -> Int {
  state.offers.all().values().sum(offer => offer.terms.units(offer.slot_on(state.today), sku))
}

// No flight ever comes, and shoppers buy all that they're shown.
test "whichever days are saved, the books have no unit that shoppers have bought" (
  shop: Shop,
  freight: [Freight; 3],
  saves: [Bool; 8],
) {
  var saved = shop.books(freight), left = shop.stocked.map(stocked => Int(stocked.units))
  for at, is_saved in saves {
    shown = caught_up(saved, sunday + 1 + at)
    for item in 0..3 {
      (product, promised) = (shown.known_product("{item}"), on_sale_today(shown, "{item}"))
      wanted = product.usual_sales[0] + promised
      expect product.lots.sum(lot => lot.units) <= left[item]
      expect promised == 0 or left[item] - wanted >= product.reserve
      left[item] = max(left[item] - wanted, 0)
    }

    if is_saved { saved = shown }
  }
}

type Jump = Int where -9 <= it <= 9

test "whatever the clock does, no notice blames a flight that isn't late" (
  shop: Shop,
  jumps: [Jump; 6],
) {
  var state = shop.books([])
  for days in jumps { state = caught_up(state, state.today + days) }
  for offer in state.offers.all().values() {
    expect offer.notices.all(notice => notice.cause is :clock_put_right | :low_stock | :more_stock)
  }
}

// Returns the books after a report of every item and of every offer that's on sale, which has to
// break no rule.
fn with_report(before: State, line: Line) -> State {
  var after = copy before
  after.take_report(
    Map.of(before.products.keys_in(:all), sku => (sku, line)),
    Map.of(before.opened_offers().keys(), id => (id, line)),
  )

  redraft.after_change(edit after, :low_stock)
  expect broken_rule(before, after, before.today, 18h, clerk_role) is none
  after
}

fn stock_of(state: State) -> List<Int> {
  List.filled_by(3, item => state.known_product("{item}").stock().sum(lot => lot.units))
}

test "whatever the clock does between reports, none of them breaks a rule" (
  shop: Shop,
  freight: [Freight; 3],
  steps: [(Jump, Soon?, Bool); 8],
) {
  var state = shop.books(freight)
  for (days, total, is_final) in steps {
    state = caught_up(state, state.today + days)
    if total is some(sold) { state = with_report(state, Line { total: sold, is_final }) }
  }
}

test "a total that's sent again once the clock is put right doesn't come off again" (
  shop: Shop,
  total: Few,
  days: Soon,
) {
  line = Line { total, is_final: false }
  reported = with_report(caught_up(shop.books([]), sunday + 1), line)
  reopened = caught_up(caught_up(reported, sunday + 3 + days), sunday + 1)
  expect reopened.product_line("0") == line

  // The redrafts in between may have put on sale what the till has yet to report.
  is_same_flyer = reopened.opened_offers().keys().all(id => reported.opened_offers().has(id))
  if is_same_flyer {
    expect stock_of(with_report(reopened, line)) == stock_of(reopened)
  }
}

test "what was reported while the clock was ahead is gone when that day comes" (shop: Shop) {
  ahead = with_report(caught_up(shop.books([]), sunday + 4), Line { total: 1, is_final: true })
  state = caught_up(caught_up(ahead, sunday + 1), sunday + 4)
  expect state.product_lines.size() == 0 and state.offer_lines.size() == 0
  expect state.known_product("0").reported is none
}

test "whatever the clock does between corrections of prices, none of them breaks a rule" (
  shop: Shop,
  freight: [Freight; 3],
  steps: [(Jump, Item, Bool, Bool); 8],
) {
  var state = shop.books(freight)
  for (days, at, is_deal_cheap, is_substitute_cheap) in steps {
    before = caught_up(state, state.today + days)
    prices = Prices {
      deal: if is_deal_cheap { 4 } else { 5 },
      substitute: if is_substitute_cheap { 3 } else { 5 },
    }

    state = copy before
    _ = state.offers.update(
      (sunday + 1, "{at}"),
      offer => offer.correct_prices(prices, before.today),
    )
    expect broken_rule(before, state, before.today, 0h, manager_role) is none
    expect state.offers.all().values().all(offer => offer.has_prices_from(before.today))
  }
}

test "any change can stop an offer that an earlier release left on an empty shelf" {
  (meal, stocked) = (Meal { items: [0, 1], demand: 1 }, Stocked { units: 60, usual: 0, reserve: 0 })
  shop = Shop { stocked: [stocked; 3], ideas: [(meal, meal); 3] }
  var before = caught_up(shop.books([]), sunday + 1)
  ids = before.opened_offers()
  before.take_report(Map(), Map.of(ids.keys(), id => (id, Line { total: 20, is_final: false })))

  var after = copy before
  redraft.after_change(edit after, :flight_delayed)
  expect broken_rule(before, after, sunday + 1, 0h, clerk_role) is none
  expect after.opened_offers() == ids
  expect on_sale_today(before, "0") == 3 and on_sale_today(after, "0") == 0
}

// Each step opens a new day or doesn't, and then counts an item.
test "an offer has started just if some day has opened with it, whatever was counted since" (
  shop: Shop,
  freight: [Freight; 3],
  steps: [(Bool, Item, Amount); 10],
) {
  var state = shop.books(freight), opened = Set<Text>()
  for (is_new_day, item, units) in steps {
    if is_new_day {
      state = caught_up(state, state.today + 1)
      for ((_, id), offer) in state.offers.all().to_list() {
        if offer.slot_on(state.today) is not :off { opened.add(id) }
      }
    }

    lot = Lot(units, state.today, none)
    state.count("{item}", [lot], is_after_closing: false, is_without_cargo: true)
    redraft.after_change(edit state, :low_stock)
    for ((_, id), offer) in state.offers.all().to_list() {
      expect offer.has_started(state.today) == opened.has(id)
    }
  }
}

// From 1900 through 2024.
type LongAgo = Int where -25_567 <= it <= 20_088

test "a spell with a date that can't be right leaves no trace in the books" (
  shop: Shop,
  freight: [Freight; 3],
  wrong_day: LongAgo,
  days: Soon,
) {
  before = caught_up(shop.books(freight), sunday + days)
  after = caught_up(caught_up(before, wrong_day), before.today)
  expect after.offers.all().values() == before.offers.all().values()
  for item in 0..3 {
    expect after.known_product("{item}").lots == before.known_product("{item}").lots
  }
}
