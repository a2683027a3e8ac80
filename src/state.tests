// These tests break each rule in `State.rules` on purpose. The routes never do, so nothing else
// would notice if a rule were weakened or removed.
import settings
import zone
import ./days { date_of }
import ./offer { Cause, Good, Prices, Terms }

pub const clerk_role = 0

const monday = 4

with settings.Given = settings.give(zone.Zone.new_utc())

// Returns the rule that a change breaks, if someone of this role saves it at that time of `day`.
pub fn broken_rule(
  before: State,
  after: State,
  day: Day,
  time_of_day: Duration,
  role: Int,
) -> Text? {
  var tx = saved_state.fake_tx("mary", date_of(day).start_of_day() + time_of_day, role)
  saved_state.run_rules(before, after, edit tx)
  "{try tx.broken_rule}"
}

// Ten bags of flour a day, all week.
fn flour_offer(week: Day) -> Offer {
  deal = Deal {
    title: "Flour",
    price: 5,
    goods: [Good { sku: "flour", units: 1 }],
    extra_demand: 10,
  }

  Offer(Terms { monday: week, deal, substitute: none }, [:deal(10); 7])
}

fn count_flour(edit state: State, units: Int, on_offer: Size = 10) {
  var flour = Product("Flour", [0; 7], 5, monday)
  flour.count([Lot(units, monday, none)], is_after_closing: false)
  flour.put_on_offer(on_offer)
  state.products.put("flour", flour)
}

fn flight_with(units: Int) -> Flight {
  Flight {
    name: "Freighter",
    due: monday,
    cargo: [CargoLine { sku: "flour", units, expires: none }],
  }
}

// Returns the rule that an edit breaks. Before it, an offer has just started, and the shelf and a
// flight hold exactly what that and the reserve need. The clocks have moved on to Tuesday.
fn broken_by(make_edit: fn(edit State), role: Int = manager_role) -> Text? {
  var before = State { today: monday }
  count_flour(edit before, 15)
  before.flights.put("coming", flight_with(60))
  before.flights.put("gone", Flight { ..flight_with(0), status: :landed })
  before.offers.put((monday, "flour"), flour_offer(monday))

  var after = copy before
  make_edit(edit after)
  broken_rule(before, after, monday + 1, 0h, role)
}

fn breaks(rule: Str, make_edit: fn(edit State), role: Int = manager_role) -> Bool {
  broken_by(make_edit, role) is some(broken) and broken.contains(rule)
}

fn add_next_week(edit state: State) {
  state.offers.put((monday + 7, "more"), flour_offer(monday + 7))
}

test "stock covers every published offer" {
  expect broken_by(state => state.flights.put("coming", flight_with(61))) is none
  expect breaks("stock covers", state => state.flights.put("coming", flight_with(59)))
  expect breaks("stock covers", state => state.flights.put("coming", Flight {
    ..flight_with(60),
    due: monday + 1,
  }))

  expect breaks("stock covers", state => state.today += 1)
  expect breaks("stock covers", state => add_next_week(edit state))

  // Tomorrow's cargo can't make up for today's shelf.
  expect breaks("stock covers", state => {
    count_flour(edit state, 14)
    state.flights.put("coming", flight_with(99))
  })
}

test "today's offers are counted as sold" {
  expect breaks("stock covers", state => count_flour(edit state, 999, on_offer: 9))
  expect broken_by(state => count_flour(edit state, 999, on_offer: 10)) is none
}

test "no offer runs too late for the projection to see the seven days after it" {
  for (week, is_refused) in [(monday + 21, false), (monday + 28, true), (monday + 700, true)] {
    expect is_refused == breaks("stock covers", state => {
      count_flour(edit state, 999)
      state.offers.put((week, "late"), flour_offer(week))
    })
  }
}

test "an offer is never removed, and changes only by a notice" {
  key: (Day, Text) = (monday, "flour")
  expect broken_by(state => _ = state.offers.update(key, offer => offer.withdraw("why", monday)))
    is none
  expect breaks("never removed", state => state.offers.remove(key))
  expect breaks(
    "never removed",
    state => state.offers.put(key, Offer(flour_offer(monday).terms, no_days)),
  )
}

test "not even a notice changes a day that has passed" {
  key: (Day, Text) = (monday, "flour")
  posted = each(monday, monday + 1)
  broken = broken_by(state => {
    state.today = monday + 1
    _ = state.offers.update(key, offer => offer.revise(no_days, :low_stock, posted))
  })

  expect if posted == monday { broken?.contains("from today on") == true } else { broken is none }
}

test "the date changes only to the day on the store's clocks" {
  expect breaks("the date changes", state => {
    _ = state.offers.update((monday, "flour"), offer => offer.withdraw("why", monday))
    state.today -= 1
  })

  expect breaks("the date changes", state => state.today += 7)
}

test "a flight that has landed never changes" {
  expect breaks("has landed", state => state.flights.put("gone", flight_with(0)))
}

test "a product's lots in the store are limited" {
  count = each(200, 201)
  expect (count > 200) == breaks("lots in the store", state => {
    var tea = Product("Tea", [0; 7], 0, monday)
    for _ in 0..count { tea.receive(Lot(1, monday, none)) }
    state.products.put("tea", tea)
  })
}

fn counted_after_closing(day: Day) -> Product {
  var tea = Product("Tea", [1; 7], 0, day)
  tea.count([Lot(9, day, none)], is_after_closing: true)
  tea
}

test "a day's sales aren't taken as over before its noon" {
  (hours, was_closed_on) = (each(-1, 0, 11, 12, 23), each(monday - 1, monday))
  var before = State { today: monday }
  before.products.put("tea", counted_after_closing(was_closed_on))

  var after = copy before, tea = counted_after_closing(monday)
  tea.reserve = 1
  after.products.put("tea", tea)
  broken = broken_rule(before, after, monday, 1h * hours, manager_role)

  // A product from before this rule may keep the count that it has.
  expect (broken is none) == (hours >= 12 or was_closed_on == monday)
}

fn stock_and_publish(edit state: State) {
  count_flour(edit state, 85)
  add_next_week(edit state)
}

test "a new offer leaves the reserve while a flight is awaited" {
  // The offer takes 70, and one a day sells, so 25 days leave the reserve of 5.
  days = each(25, 26, 999)
  broken = broken_by(state => {
    var tea = Product("Tea", [1; 7], 5, monday)
    tea.count([Lot(100, monday, none)], is_after_closing: false)
    state.products.put("tea", tea)
    cargo: List<CargoLine> = [CargoLine { sku: "tea", units: 9, expires: none }]
    state.flights.put("late", Flight { name: "Freighter", due: monday + days - 1, cargo })

    var terms = copy flour_offer(monday + 7).terms
    terms.deal.goods = [Good { sku: "tea", units: 1 }]
    state.offers.put((monday + 7, "tea"), Offer(terms, [:deal(10); 7]))
  })

  expect if days == 25 { broken is none } else { broken?.contains("flight is awaited") == true }
}

fn withdraw_flour(edit state: State) {
  _ = state.offers.update((monday, "flour"), offer => offer.withdraw("why", monday))
}

fn cut_flour(edit state: State, cause: Cause) {
  _ = state.offers.update((monday, "flour"), offer => offer.revise(no_days, cause, monday))
}

test "only the manager withdraws an offer" {
  rule = "only the manager withdraws"
  expect broken_by(state => withdraw_flour(edit state)) is none
  expect breaks(rule, state => withdraw_flour(edit state), role: clerk_role)
  expect breaks(rule, state => cut_flour(edit state, :withdrawn("why")), role: clerk_role)

  // A clerk's count may still cut it.
  expect broken_by(state => cut_flour(edit state, :low_stock), role: clerk_role) is none
}

fn correct_flour(edit state: State, from: Day) {
  prices = Prices { deal: 4, substitute: none }
  _ = state.offers.update((monday, "flour"), offer => offer.correct_prices(prices, from))
}

test "only the manager changes a published price" {
  expect broken_by(state => correct_flour(edit state, monday)) is none
  expect breaks(
    "only the manager changes",
    state => correct_flour(edit state, monday),
    role: clerk_role,
  )
}

test "a corrected price starts today, and neither before nor after" {
  expect breaks("latest prices", state => correct_flour(edit state, monday + 1))
  expect breaks("from today on", state => {
    state.today = monday + 1
    correct_flour(edit state, monday)
    _ = state.offers.update((monday, "flour"), offer => offer.withdraw("why", monday + 1))
  })
}

test "only the manager publishes" {
  expect broken_by(state => stock_and_publish(edit state)) is none
  expect breaks("only the manager", state => stock_and_publish(edit state), role: clerk_role)
}

test "what a day opened with stays as it was" {
  rule = "what a day opened with"
  expect breaks(rule, state => cut_flour(edit state, :flight_canceled))
  expect breaks(rule, state => {
    _ = state.offers.update(
      (monday, "flour"),
      offer => offer.revise([:deal(9); 7], :low_stock, monday),
    )
  })
}

fn line_of(total: Int, is_final: Bool = false) -> Map<Text, Line> {
  Map.of_pairs([(Text("flour"), Line { total, is_final })])
}

test "after a report, stock covers the rest of today's deals" {
  expect broken_by(state => state.take_report(Map(), line_of(10))) is none
  expect breaks("stock covers", state => state.take_report(Map(), line_of(11)))
  expect breaks("stock covers", state => state.take_report(line_of(1), Map()))

  // The product goes by a final line that the till has since taken back.
  expect breaks("stock covers", state => {
    state.take_report(Map(), line_of(4, is_final: true))
    state.offer_lines.put((monday, "flour"), Line { total: 4, is_final: false })
  })
}

test "an offer that's still selling needs its stock, though another's line is final" {
  (has_other, is_closed) = (each(false, true), each(false, true))
  var state = State { today: monday }
  count_flour(edit state, 4, on_offer: 20)
  var today_alone = no_days
  today_alone[0] = :deal(10)
  offer = Offer(flour_offer(monday).terms, today_alone)
  state.offers.put((monday, "flour"), offer)
  if has_other { state.offers.put((monday, "other"), offer) }

  state.take_report(Map(), line_of(0, is_final: true))
  if is_closed {
    state.count("flour", [], is_after_closing: true, is_without_cargo: true)
  }

  expect state.covers_its_offers() == (is_closed or not has_other)
}

test "the products agree with the till" {
  rule = "agree with the till"
  line = Line { total: 1, is_final: false }
  expect breaks(rule, state => state.product_lines.put((monday, "flour"), line))
  expect breaks(rule, state => state.offer_lines.put((monday, "flour"), line))
  expect breaks(rule, state => {
    state.take_report(Map(), line_of(4))
    count_flour(edit state, 15)  // This makes the product afresh.
  })
}

test "no line is final before its day's noon" {
  (hours, is_offer) = (each(-1, 11, 12), each(false, true))
  var before = State { today: monday }
  count_flour(edit before, 75)
  before.offers.put((monday, "flour"), flour_offer(monday))

  var after = copy before
  lines = line_of(0, is_final: true)
  if is_offer { after.take_report(Map(), lines) } else { after.take_report(lines, Map()) }
  expect (broken_rule(before, after, monday, 1h * hours, manager_role) is none) == (hours >= 12)
}
