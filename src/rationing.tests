import ./offer { Deal, Good, Schedule, Slot, Terms, is_as_good, no_days }
import ./planner { Stocked, all_week, deal_of, deals, keeps, ledger_of, terms_of }
import ./shelf { Lot }

fn redrafted(stock: [Stocked], offers: [Offer]) -> List<Schedule> {
  refit(ledger_of(stock), offers).schedules
}

// A week of `sku`, for which `other` may stand in.
fn offer_of(sku: Str, other: Str? = none) -> Offer {
  Offer(Terms { ..terms_of([(sku, 1)]), substitute: other.map(it => deal_of([(it, 1)])) }, all_week)
}

test "a limit lasts only until the late cargo comes" {
  stock: List<Stocked> = [("flour", [keeps(12), keeps(99, ready: 2)])]
  expect deals(redrafted(stock, [offer_of("flour")])[0]) == [6, 6, 10, 10, 10, 10, 10]
}

test "a substitute gets only what other offers leave" {
  stock: List<Stocked> = [("flour", []), ("rice", [keeps(86)])]
  schedules = redrafted(stock, [offer_of("flour", "rice"), offer_of("rice")])
  expect schedules[0] == [:substitute(10), :substitute(6), :off, :off, :off, :off, :off]
  expect schedules[1] == all_week
}

test "a deal that comes back frees its substitute's goods for an earlier offer" {
  var rice = offer_of("rice"), flour = offer_of("flour", "rice")
  rice.revise(no_days, :low_stock, 0)
  flour.revise([:substitute(10); 7], :flight_delayed, 0)

  stock: List<Stocked> = [("flour", [keeps(70)]), ("rice", [keeps(70)])]
  expect redrafted(stock, [rice, flour]) == [all_week, all_week]
}

type Item = Int where 0 <= it <= 3
type Demand = Int where 1 <= it <= 10
type Amount = Int where 0 <= it <= 60
type Soon = Int where 0 <= it <= 6

data Batch { units: Amount, ready: Soon?, life: Soon? }
data Meal { item: Item, side: Item?, demand: Demand }

// What earlier redrafts have left of one day, with any limit.
type Left = off | deal(Demand?) | substitute(Demand?)

data Running { meal: Meal, substitute: Meal, limit: Demand?, days: [Left; 7] }

// A few offers that share a few products, which may no longer cover them.
data Shop { batches: [[Batch; 2]; 4], running: [Running; 4] }

fn Batch.lot(self) -> Lot {
  ready = @ready else 0
  Lot { units: @units, ready, expires: ready + (@life else 99) }
}

fn Meal.deal(self) -> Deal {
  var goods: List<Good> = [Good { sku: "{@item}", units: 1 }]
  if @side is some(item) { goods.push(Good { sku: "{item}", units: 1 }) }
  Deal { title: "Meal", price: 5, goods, extra_demand: @demand }
}

fn Running.offer(self) -> Offer {
  published = Slot.deal(@meal.demand).limited_to(@limit else 10)
  terms = Terms { monday: 0, deal: @meal.deal(), substitute: @substitute.deal() }
  var schedule = no_days
  for weekday, left in @days {
    schedule[weekday] = match left {
      :off => :off
      :deal(limit) => published.limited_to(limit else 10)
      :substitute(limit) => Slot.substitute(@substitute.demand).limited_to(limit else 10)
    }
  }

  revised(Offer(terms, [published; 7]), schedule)
}

// Returns the offer as an earlier redraft has left it.
fn revised(take offer: Offer, schedule: Schedule) -> Offer {
  offer.revise(schedule, :low_stock, 0)
  offer
}

fn Shop.offers(self) -> List<Offer> { @running.map(running => running.offer()) }

// `cargo` has any more stock of each item.
fn Shop.stock(self, cargo: [Batch] = []) -> List<Stocked> {
  List.filled_by(4, item => {
    var lots = @batches[item].map(batch => batch.lot())
    if cargo.get(item) is some(batch) { lots.push(batch.lot()) }
    ("{item}", lots)
  })
}

fn Shop.redraft(self, offers: [Offer]) -> List<Schedule> { redrafted(@stock(), offers) }

// Returns whether both are the deal, or both are the substitute.
fn is_same_sale(a: Slot, b: Slot) -> Bool { a is not :off and a.limited_to(1) == b.limited_to(1) }

fn without_sale(take schedule: Schedule, sale: Slot) -> Schedule {
  for edit slot in schedule {
    if is_same_sale(slot, sale) { slot = :off }
  }

  schedule
}

// The same offer, as if it had never had a substitute.
fn deal_alone(offer: Offer) -> Offer {
  days = without_sale(offer.schedule(), :substitute(1))
  revised(Offer(Terms { ..offer.terms, substitute: none }, offer.published), days)
}

test "a deal keeps all that it would if no offer had a substitute" (shop: Shop) {
  offers = shop.offers()
  (schedules, alone) = (shop.redraft(offers), shop.redraft(offers.map(offer => deal_alone(offer))))
  for at, offer in offers {
    for weekday, had in offer.schedule() {
      if had is not :deal(deals) { continue }
      expect is_as_good(schedules[at][weekday], alone[at][weekday].limited_to(deals))
    }
  }
}

// Returns whether the slot serves at least half of those who come for it.
fn serves_half(offer: Offer, slot: Slot) -> Bool {
  offer.terms.on_sale(slot) is some(deal) and 2 * slot.deals() >= deal.extra_demand
}

fn Shop.covers(self, offers: [Offer], schedules: [Schedule]) -> Bool {
  var ledger = ledger_of(@stock())
  for at, offer in offers { ledger.rebook(offer.terms, no_days, schedules[at]) }
  ledger.is_covered()
}

// Returns whether the offer at `at` could serve half on one day, in place of all its days of
// `sale`.
fn Shop.could_serve_half(self, schedules: [Schedule], at: Int, sale: Slot) -> Bool {
  offers = @offers()
  (offer, now) = (offers[at], schedules[at])
  any weekday in 0..7 {
    any deals in 1..=5 {
      slot: Slot = if sale is :deal(_) { :deal(deals) } else { :substitute(deals) }
      var tried = copy schedules
      tried[at] = without_sale(now, sale)
      is_free = tried[at][weekday] is :off
      tried[at][weekday] = slot
      is_free
        and serves_half(offer, slot)
        and is_as_good(offer.published[weekday], slot)
        and @covers(offers, tried)
    }
  }
}

test "no limit is cut below half the demand while one day could run at half" (shop: Shop) {
  offers = shop.offers()
  schedules = shop.redraft(offers)
  for at, offer in offers {
    for weekday, had in offer.schedule() {
      slot = schedules[at][weekday]
      if is_same_sale(slot, had) and slot.deals() < had.deals() and not serves_half(offer, slot) {
        expect not shop.could_serve_half(schedules, at, slot)
      }
    }
  }
}

type Drop = Int where 1 <= it <= 9

test "however stock falls, each day serves half, and no limit falls as another rises" (
  demand: Demand,
  limit: Demand,
  is_substitute: Bool,
  drops: [Drop; 12],
) {
  meal = Deal { ..deal_of([("flour", 1)]), extra_demand: demand }
  terms = if is_substitute {
    Terms { ..terms_of([("tea", 1)]), substitute: meal }
  } else {
    Terms { monday: 0, deal: meal, substitute: none }
  }

  most = if is_substitute { demand } else { min(limit, demand) }
  var offer = Offer(terms, [:deal(most); 7]), units = 7 * most
  for drop in drops {
    stock: List<Stocked> = [("flour", [keeps(units)]), ("tea", [])]
    (had, now) = (deals(offer.schedule()), redrafted(stock, [offer])[0])
    least = min(most, (demand + 1) / 2)
    expect now.all(slot => slot is :off or slot.deals() >= least or units < least)

    is_lowered = any weekday in 0..7 { 0 < now[weekday].deals() < had[weekday] }
    expect not is_lowered or every weekday in 0..7 { now[weekday].deals() <= had[weekday] }

    offer.revise(now, :low_stock, 0)
    units = max(units - drop, 0)
  }
}

test "a deal that would be cut below half moves to a lost day, before a substitute gets that" {
  var first = offer_of("rice"), second = offer_of("rice", "rice")
  first.revise([:off, :deal(10), :off, :off, :off, :off, :off], :low_stock, 0)
  second.revise([:substitute(1), :deal(10), :off, :off, :off, :off, :off], :low_stock, 0)

  stock: List<Stocked> = [("rice", [Lot { units: 10, ready: 0, expires: 0 }, keeps(11, ready: 1)])]
  schedules = redrafted(stock, [first, second])
  expect schedules[0] == first.schedule()
  expect schedules[1] == [:deal(10), :off, :off, :off, :off, :off, :off]
}

test "what a deal frees by moving goes to a deal that was cut, before a substitute gets it" {
  var rice = offer_of("rice"), pilaf = Offer(terms_of([("rice", 1), ("oil", 1)]), all_week)
  var tea = offer_of("tea", "oil")
  rice.revise([:deal(10), :off, :off, :off, :off, :off, :off], :low_stock, 0)
  pilaf.revise([:off, :deal(10), :off, :off, :off, :off, :off], :low_stock, 0)
  tea.revise([:substitute(10), :off, :off, :off, :off, :off, :off], :low_stock, 0)

  rice_lots = [keeps(4), keeps(6, ready: 1), Lot { units: 10, ready: 6, expires: 6 }]
  stock: List<Stocked> = [("rice", rice_lots), ("oil", [keeps(16)]), ("tea", [])]
  expect redrafted(stock, [rice, pilaf, tea])[1] == pilaf.schedule()
}

fn Shop.expect_one_redraft_to_do(self) {
  schedules = @redraft(@offers())
  offers = List.filled_by(4, at => revised(@running[at].offer(), schedules[at]))
  expect @redraft(offers) == schedules
}

test "a redraft leaves nothing for the next to change" (shop: Shop) {
  shop.expect_one_redraft_to_do()
}

fn Running.new(
  meal: (Item, Item?, Demand),
  other: (Item, Item?, Demand),
  days: [Left; 7],
) -> Running {
  Running {
    meal: Meal { item: meal.0, side: meal.1, demand: meal.2 },
    substitute: Meal { item: other.0, side: other.1, demand: other.2 },
    limit: none,
    days,
  }
}

test "a substitute's new days can't leave offers to come back together in the next redraft" {
  (own, other) = (Left.deal(none), Left.substitute(none))
  dry = Batch { units: 11, ready: none, life: none }
  shop = Shop {
    batches: [
      [Batch { ..dry, life: 2 }, Batch { ..dry, life: 4 }],
      [Batch { ..dry, units: 1 }, dry],
      [Batch { ..dry, units: 5 }, dry],
      [dry, dry],
    ],
    running: [
      Running((0, 3, 4), (0, none, 4), [:off, other, other, :off, :off, :off, :off]),
      Running((2, 3, 3), (2, none, 4), [other, other, own, other, :off, :off, :off]),
      Running((0, 0, 6), (1, 3, 6), [:off, other, :off, other, :off, :off, :off]),
      Running((0, 2, 2), (3, 2, 1), [:off, :off, other, :off, :off, :off, :off]),
    ],
  }

  shop.expect_one_redraft_to_do()
}

// An offer that has its substitute all week. One that's short also needs tea, of which there's
// none.
data Waiting { meal: Meal, substitute: Meal, is_short: Bool }

fn Waiting.offer(self) -> Offer {
  var deal = @meal.deal()
  if @is_short { deal.goods = deal.goods + [Good { sku: "tea", units: 1 }] }
  terms = Terms { monday: 0, deal, substitute: @substitute.deal() }
  revised(Offer(terms, [:deal(@meal.demand); 7]), [:substitute(@substitute.demand); 7])
}

// The stock is just enough for the flyer as it is, and for the flyer as it should be.
test "however substitutes hold each other's goods, all the deals that stock covers come back" (
  waiting: [Waiting; 5],
) {
  offers = waiting.map(each => each.offer())
  wanted = List.filled_by(5, at => {
    if waiting[at].is_short { offers[at].schedule() } else { offers[at].published }
  })

  var stock: List<Stocked> = [("tea", [])]
  for item in 0..4 {
    var now = 0, then = 0
    for at, offer in offers {
      now += offer.terms.units(offer.schedule()[0], "{item}")
      then += offer.terms.units(wanted[at][0], "{item}")
    }

    stock.push(("{item}", [keeps(7 * max(now, then))]))
  }

  expect redrafted(stock, offers) == wanted
}

test "while stock covers the flyer, no day gets worse so that another can come back" (
  shop: Shop,
  cargo: [Batch; 4],
) {
  settled = shop.redraft(shop.offers())
  offers = List.filled_by(4, at => revised(shop.running[at].offer(), settled[at]))
  schedules = redrafted(shop.stock(cargo), offers)
  for at in 0..4 {
    expect every weekday in 0..7 { is_as_good(schedules[at][weekday], settled[at][weekday]) }
  }
}

// Just enough for one offer.
const weeks_worth: List<Lot> = [keeps(70)]

// A week of a deal, whose substitute has taken all of its days.
fn replaced(goods: [Str], substitute: Str) -> Offer {
  terms = Terms { ..terms_of(goods.map(sku => (sku, 1))), substitute: deal_of([(substitute, 1)]) }
  revised(Offer(terms, all_week), [:substitute(10); 7])
}

test "offers come back together for as many days as stock covers" {
  stock: List<Stocked> = [("flour", weeks_worth), ("rice", weeks_worth), ("oil", [keeps(35)])]
  schedules = redrafted(stock, [replaced(["rice"], "flour"), replaced(["flour", "oil"], "rice")])
  for schedule in schedules {
    expect every weekday in 0..7 {
      schedule[weekday] == if weekday < 3 { Slot.deal(10) } else { Slot.substitute(10) }
    }
  }
}

test "an earlier offer that wants the same goods doesn't keep a pair from coming back" {
  // It frees nothing that they need, or it also waits for an offer that's still short.
  goods = each<List<Str>>(["rice"], ["rice", "coffee"])
  offers = [
    replaced(goods, "oats"),
    replaced(["flour"], "rice"),
    replaced(["rice"], "flour"),
    replaced(["tea"], "coffee"),
  ]

  stock: List<Stocked> = [
    ("flour", weeks_worth),
    ("rice", weeks_worth),
    ("oats", weeks_worth),
    ("coffee", weeks_worth),
    ("tea", [keeps(0)]),
  ]
  expect redrafted(stock, offers)
    == [offers[0].schedule(), all_week, all_week, offers[3].schedule()]
}

test "of two that wait for the same goods, the earlier gets them, though it has no substitute" {
  offers = [
    revised(offer_of("rice"), no_days),
    replaced(["rice"], "oats"),
    replaced(["flour"], "rice"),
  ]
  stock: List<Stocked> = [("flour", weeks_worth), ("rice", weeks_worth), ("oats", weeks_worth)]
  expect redrafted(stock, offers) == [all_week, offers[1].schedule(), all_week]
}

test "400 offers in a ring or a line come back at once, and a line that's short stops no pair" {
  shape = each("ring", "line", "short line")
  var offers = List.filled_by(398, at => replaced(["{at + 1}"], "{at}"))
  if shape == "ring" { offers[397] = replaced(["0"], "397") }
  offers += [replaced(["flour"], "rice"), replaced(["rice"], "flour")]

  var stock = List<Stocked>()
  for sku in offers.flat_map(offer => offer.terms.skus()) {
    stock.push((sku, [keeps(if sku == "398" and shape == "short line" { 0 } else { 70 })]))
  }

  schedules = redrafted(stock, offers)
  expect schedules[398..] == [all_week, all_week]
  expect schedules[..398].all(schedule => {
    schedule == if shape == "short line" { offers[0].schedule() } else { all_week }
  })
}
