// A model of the town, written from the spec. It keeps the real shelves unit by unit, and knows the
// service only by its API. Each day, shoppers come for all that the flyer promises, and the model
// checks that they find it, in date and without touching the reserve. After each step it also plays
// the next five weeks, to check the offers still to come and the seven days after each, and that a
// new one leaves enough until the last plane.
import json { Json }
import time { Date }
import server/scenarios { TestClient, anonymous, as_user, day, power_loss, start, wait }

pub type Item = Int where 0 <= it <= 2
pub type Few = Int where 1 <= it <= 4
pub type Soon = Int where 0 <= it <= 9
pub type Later = Int where 10 <= it <= 45
pub type Amount = Int where 0 <= it <= 150
pub type Sold = Int where 0 <= it <= 60
pub type Week = Int where 0 <= it <= 3
pub type Weekday = Int where 0 <= it <= 6
pub type Hour = Int where 4 <= it <= 23

type Price = Decimal(2)

pub data Batch { units: Amount, life: Soon? }
pub data Meal { goods: [(Item, Few); 2], demand: Few }

// What a clerk drafts. `week` is counted from this one.
pub data Idea {
  meal: Meal,
  substitute: Meal? = none,
  week: Week = 0,
  days: (Weekday, Weekday)? = none,
  limit: Few? = none,
}

// What the till sends: some items' units, and the deals of the first offers that opened today.
pub data Totals { units: [Sold?; 3], deals: [Soon?; 3], final_at: Hour? }

pub type Step =
  | report(Totals)
  | count(Item, [Batch; 2], closing_count_at: Hour?)
  | unload_and_count(Item)
  | book_flight([(Item, Batch); 2], Soon)
  | book_distant_flight([(Item, Batch); 2], Later)
  | delay(Few)
  | bring_forward(Few)
  | cancel
  | land(Amount?)
  | publish(Idea)
  | withdraw(Soon)
  | correct_prices(Soon, deal: Soon?, substitute: Soon?)
  | pass_days(Few)
  | restart(is_overnight: Bool)

// From Monday to Sunday.
const usual_sales = [[0, 0, 0, 0, 0, 0, 0], [1, 0, 2, 1, 3, 0, 1], [3, 3, 1, 2, 5, 6, 0]]
const reserves = [4, 0, 6]
const days_ahead = 35

// The days on which a unit is fit to sell. A shelf keeps the soonest to expire first.
data Unit { first: Int, last: Int }

data Line { item: Item, units: Int, expires: Int }
data Flight { path: Text, due: Int, lines: List<Line> }

// A deal or a substitute, with its draft's days, and the most that may go on sale on each. A deal
// has its substitute's title.
data Drafted {
  meal: Meal,
  first: Int,
  last: Int,
  most: Int,
  price: Price = 5,
  substitute: Text? = none,
}

data Sale is Json {
  date: Date,
  title: Text,
  price: Price,
  daily_limit: Int?,
  sold_out: Bool? = none,
}

data Listed is Json { id: Text, title: Text, price: Price, today: Sale?, days: List<Sale> }
data Posted is Json { offer: Text, text: Text }
data Flyer is Json { notices: List<Posted>, offers: List<Listed> }
data History is Json { notices: List<Posted> }
data Morning is Json { opening: Int }
data Projection is Json { days: List<Morning> }

data Tally { total: Int = 0, is_final: Bool = false }

// What an offer had on sale this morning, and its deals so far.
data Opened { id: Text, sale: Sale, tally: Tally = Tally {} }

// An offer as shoppers last saw it.
data Seen { path: Text, title: Text, days: List<Sale>, notice_count: Int }

// Days are counted from Monday 2027-03-01, and the first step of each is at 04:00.
pub type Town {
  manager: TestClient,
  today: Int = 0,
  hour: Hour = 4,
  shelves: List<List<Unit>> = [[], [], []],
  taken_today: [Int; 3] = [0; 3],  // by the offers that opened, even if they've since stopped
  opened: List<Opened> = [],
  tallies: [Tally; 3] = [Tally {}; 3],

  // What has gone through the till since midnight or a count, in order. None is a sale that the
  // shelf couldn't account for.
  baskets: List<List<Unit?>> = [[], [], []],
  has_traded: [Bool; 3] = [false; 3],
  flights: List<Flight> = [],
  drafted: Map<Text, Drafted> = Map(),  // by title
  weeks: Set<Text> = Set(),
  seen: List<Seen> = [],
  pub readonly deals_sold: Int = 0,
}

fn date(days: Int) -> Date {
  Date.read("2027-03-01")?.plus_days(days) else panic("that's a date")
}

fn read<T: Json + Owned>(path: Str) -> T { json.decode<T>(anonymous().get(path).body) }

fn log_in() -> TestClient {
  as_user("mary").with_login(anonymous().post("/login", "name=mary&password=mary+password", :form))
}

pub fn Town.new() -> Town {
  town = Town { manager: log_in() }
  for item in 0..3 { town.enter_product(item) }
  town
}

fn Town.enter_product(self, item: Item) {
  form = json.object()
    .put("name", "Item")
    .put("usual_sales", List.filled_by(7, at => usual_sales[item][at]))
    .put("reserve", reserves[item])
  expect @manager.put("/products/{item}", form.finish()).status() == 200
}

data CargoLine is Json { sku: Text, units: Int, expires: Date }
data CountedLot is Json { units: Int, expires: Date }
data Stock is Json { lots: List<CountedLot> }
data UnitsSold is Json { sku: Text, units: Int }
data DealsSold is Json { id: Text, deals: Int }
data Prices is Json { price: Soon?, substitute_price: Soon? }
data Good is Json { sku: Text, units: Int }
data Deal is Json { title: Text, price: Int, goods: List<Good>, extra_demand: Int }
data Draft is Json { deal: Deal, substitute: Deal?, starts: Date?, ends: Date?, daily_limit: Int? }

fn Flight.has(self, item: Item) -> Bool { @lines.any(line => line.item == item) }

fn Flight.cargo(self) -> List<CargoLine> {
  @lines.map(line => CargoLine {
    sku: "{line.item}",
    units: line.units,
    expires: date(line.expires),
  })
}

fn shelve(edit shelf: List<Unit>, units: Int, first: Int, last: Int) {
  if last < first { return }
  shelf.grow_by(units, Unit { first, last })
  shelf.sort_by(unit => unit.last)
}

fn on_hand(shelf: [Unit], on: Int) -> Int { shelf.count(unit => unit.first <= on) }

// Shoppers take the soonest to expire, and cargo that's being unloaded if there's nothing else.
fn pick(edit shelf: List<Unit>, on: Int) -> Unit? {
  found =
    shelf.find_where(unit => unit.first <= on) else shelf.find_where(unit => unit.first == on + 1)
  shelf.remove(try found)
}

// They shop all day, and then what has expired is thrown out.
fn sell(edit shelf: List<Unit>, on: Int, wanted: Int) {
  for _ in 0..wanted {
    if pick(edit shelf, on) is none { break }
  }

  shelf.retain(unit => unit.last > on)
}

// Puts the last unit that went through the till back on the shelf, if there is one.
fn put_back(edit shelf: List<Unit>, edit basket: List<Unit?>) {
  if basket.pop() is some(some(unit)) { shelve(edit shelf, 1, unit.first, unit.last) }
}

// Cargo comes after some of the day's sales, which go as if it had been there all along.
fn add_cargo(edit shelf: List<Unit>, edit basket: List<Unit?>, on: Int, line: Line, due: Int) {
  sold = basket.size
  for _ in 0..sold { put_back(edit shelf, edit basket) }
  shelve(edit shelf, line.units, due + 1, line.expires)
  for _ in 0..sold { basket.push(pick(edit shelf, on)) }
}

fn Tally.rest(self, estimate: Int) -> Int {
  if @is_final { 0 } else { max(estimate - @total, 0) }
}

fn Town.units_per_deal(self, sale: Sale, item: Item) -> Int {
  @meal_of(sale).meal.goods.sum(good => if good.0 == item { good.1 } else { 0 })
}

fn Town.wanted_today(self, item: Item) -> Int {
  if @has_traded[item] { return 0 }
  @tallies[item].rest(usual_sales[item][@today % 7]) + @opened.sum(
    offer => offer.tally.rest(@deals_in(offer.sale)) * @units_per_deal(offer.sale, item)
  )
}

fn Town.reported(self, item: Item) -> Int {
  @tallies[item].total + @opened.sum(offer => offer.tally.total * @units_per_deal(offer.sale, item))
}

fn Town.meal_of(self, sale: Sale) -> Drafted {
  @drafted.get(sale.title) else panic("the flyer has a deal that nobody drafted")
}

fn Town.deals_in(self, sale: Sale) -> Int { sale.daily_limit else @meal_of(sale).meal.demand }

// The units of an item that these sales take on a day.
fn Town.units_in(self, sales: [Sale], item: Item, on: Int) -> Int {
  that_day = date(on)
  sales
    .filter(sale => sale.date == that_day)
    .sum(sale => @deals_in(sale) * @units_per_deal(sale, item))
}

fn Town.advertised(self) -> List<Sale> { @seen.flat_map(offer => offer.days) }

// What shoppers will find on each morning from tomorrow, if the flights come when they're due.
fn Town.mornings(self, item: Item, offered: [Int]) -> List<Int> {
  var shelf = copy @shelves[item], basket = copy @baskets[item], found = List<Int>()
  for flight in @flights.filter(each => each.due >= @today) {
    for line in flight.lines.filter(each => each.item == item) {
      add_cargo(edit shelf, edit basket, @today, line, flight.due)
    }
  }

  sell(edit shelf, @today, @wanted_today(item))
  for ahead, units in offered {
    on = @today + 1 + ahead
    found.push(on_hand(shelf, on))
    sell(edit shelf, on, usual_sales[item][on % 7] + units)
  }

  found
}

fn Town.offered(self, sales: [Sale], item: Item) -> List<Int> {
  List.filled_by(days_ahead, ahead => @units_in(sales, item, @today + 1 + ahead))
}

// Returns whether the sales still to come would leave the usual sales and the reserve whole, or in
// the seven days afterward, no worse off than they'd have been.
fn Town.can_supply(self, sales: [Sale], item: Item) -> Bool {
  offered = @offered(sales, item)
  (found, without) = (@mornings(item, offered), @mornings(item, List.filled(days_ahead, 0)))
  every ahead in 0..days_ahead {
    left = found[ahead] - offered[ahead] - usual_sales[item][(@today + 1 + ahead) % 7]
    is_harmed =
      found[ahead] < without[ahead] and offered[max(ahead - 7, 0)..ahead].any(units => units > 0)
    left >= reserves[item] or (offered[ahead] == 0 and not is_harmed)
  }
}

// Returns whether `added` would leave the usual sales and the reserve whole, or no worse off than
// with `sales` alone, on each day that a flight with the item is still to come or due.
fn Town.can_wait(self, sales: [Sale], added: [Sale], item: Item) -> Bool {
  found = @mornings(item, @offered((copy sales) + added, item))
  without = @mornings(item, @offered(sales, item))
  every ahead in 0..days_ahead {
    on = @today + 1 + ahead
    is_waiting = @flights.any(flight => flight.due >= on and flight.has(item))
    is_short = found[ahead] - usual_sales[item][on % 7] < reserves[item]
    not (is_waiting and is_short and found[ahead] < without[ahead])
  }
}

fn Town.look_ahead(self) {
  sales = @advertised()
  for item in 0..3 {
    expect @can_supply(sales, item)
    projection = json.decode<Projection>(@manager.get("/products/{item}/projection").body)
    expect projection.days.map(morning => morning.opening) == @mornings(item, @offered(sales, item))
  }
}

fn Town.deal_for(edit self, drafted: Drafted) -> Deal {
  title = "Meal {@drafted.size}"
  @drafted[title] = drafted
  goods = drafted.meal.goods.map(good => Good { sku: "{good.0}", units: good.1 })
  Deal { title, price: 5, goods, extra_demand: drafted.meal.demand }
}

fn Town.publish(edit self, idea: Idea) {
  monday = @today - @today % 7 + 7 * idea.week
  week = "/flyers/{date(monday)}"
  (one, other) = idea.days else (0, 6)
  (first, last) = (monday + min(one, other), monday + max(one, other))
  limit: Int? = if idea.limit is some(deals) and deals < idea.meal.demand { deals } else { none }
  var draft = Draft {
    deal: @deal_for(Drafted { meal: idea.meal, first, last, most: limit else idea.meal.demand }),
    substitute: none,
    starts: idea.days.map(_ => date(first)),
    ends: idea.days.map(_ => date(last)),
    daily_limit: limit,
  }

  if idea.substitute is some(meal) {
    draft.substitute = @deal_for(Drafted { meal, first, last, most: meal.demand })
    if edit @drafted.get(draft.deal.title) is some(deal) {
      deal.substitute = draft.substitute?.title
    }
  }

  var wanted = List<Sale>()
  for on in max(first, @today + 1)..=last {
    wanted.push(Sale { date: date(on), title: draft.deal.title, price: 5, daily_limit: limit })
  }

  is_first_in_line = @manager.get("{week}/drafts").int_at("drafts.size") == 0
  sales = @advertised()
  fits = every item in 0..3 {
    @can_supply((copy sales) + wanted, item) and @can_wait(sales, wanted, item)
  }

  expect @manager.post("{week}/drafts", json.encode(draft)).status() == 201

  plan = @manager.get("{week}/plan").text_at("plan")
  reply = @manager.post("{week}/publish", json.object().put("plan", plan).finish())
  expect reply.status() == 200 or reply.text_at("error") == "nothing_to_publish"
  @weeks.add(week)

  released = read<Flyer>(week).offers
    .filter(offer => not @seen.any(earlier => earlier.path.ends_with(offer.id)))
    .flat_map(offer => offer.days)
  for item in 0..3 { expect @can_wait(sales, released, item) }

  // What stock covers goes out just as it was drafted.
  if is_first_in_line and fits and not wanted.is_empty() {
    expect read<Flyer>(week).offers.any(offer => offer.days == wanted)
  }
}

// Returns whether shoppers may still come for an item in this offer today.
fn Town.is_still_selling(self, id: Str, sale: Sale, item: Item) -> Bool {
  @units_per_deal(sale, item) > 0
    and not @has_traded[item]
    and not @opened.any(offer => offer.id == id and offer.tally.is_final)
}

// Shoppers come for all that the flyer promises today, and for their usual goods.
fn Town.serve_shoppers(self, item: Item) {
  offers = read<Flyer>("/flyer").offers
  expect @units_in(offers.filter_map(offer => offer.today), item, @today) <= @taken_today[item]
  if offers.any(offer => offer.today is some(sale) and @is_still_selling(offer.id, sale, item)) {
    expect on_hand(@shelves[item], @today) >= @wanted_today(item) + reserves[item]
  }
}

fn Town.pass_day(edit self, is_server_down_overnight: Bool) {
  is_flight_missed = @flights.any(flight => flight.due == @today)
  @deals_sold += read<Flyer>("/flyer").offers
    .filter_map(offer => offer.today)
    .sum(sale => @deals_in(sale))
  for item in 0..3 {
    @serve_shoppers(item)
    wanted = @wanted_today(item)
    sell(edit @shelves[item], @today, wanted)
  }

  if is_server_down_overnight { power_loss() }
  wait(day - 1h * (@hour - 4))
  @hour = 4
  if is_server_down_overnight { start([]) }
  @today += 1
  if @today % 7 == 0 { @manager = log_in() }  // A session lasts only 30 days.

  // With nothing unforeseen, time alone never cuts an offer.
  expect @read_flyers().all(notice => is_flight_missed or notice.starts_with("We now expect more"))
  @has_traded = [false; 3]
  for item in 0..3 { @taken_today[item] = @units_in(@advertised(), item, @today) }
  @tallies = [Tally {}; 3]
  @baskets = [[], [], []]
  @opened =
    read<Flyer>("/flyer").offers.filter_map(offer => Opened { id: offer.id, sale: try offer.today })
}

fn Town.wait_until(edit self, hour: Hour?) {
  if hour is some(later) and later > @hour {
    wait(1h * (later - @hour))
    @hour = later
  }
}

fn Town.is_short_today(self, id: Str, sale: Sale) -> Bool {
  any item in 0..3 {
    @is_still_selling(id, sale, item)
      and on_hand(@shelves[item], @today) < @wanted_today(item) + reserves[item]
  }
}

// Returns whether the flyer sets no limit, and yet the next shopper couldn't get the deal.
fn Town.would_turn_away(self, id: Str, sale: Sale) -> Bool {
  is_final = @opened.any(offer => offer.id == id and offer.tally.is_final)
  sale.daily_limit is none and not is_final and any item in 0..3 {
    not @has_traded[item] and on_hand(@shelves[item], @today) < @units_per_deal(sale, item)
  }
}

fn Town.report(edit self, totals: Totals) {
  @wait_until(totals.final_at)
  is_final = totals.final_at is not none and @hour >= 12
  earlier = List.filled_by(3, item => @reported(item))
  var products = List<UnitsSold>(), offers = List<DealsSold>()
  for item, units in totals.units {
    total = units else continue
    @tallies[item] = Tally { total, is_final }
    products.push(UnitsSold { sku: "{item}", units: total })
  }

  for at, edit offer in @opened {
    total = totals.deals[at % 3] else continue
    offer.tally = Tally { total, is_final }
    offers.push(DealsSold { id: offer.id, deals: total })
  }

  for item in 0..3 {
    if @has_traded[item] { continue }
    now = @reported(item)
    for _ in earlier[item]..now { @baskets[item].push(pick(edit @shelves[item], @today)) }
    for _ in now..earlier[item] { put_back(edit @shelves[item], edit @baskets[item]) }
  }

  before = read<Flyer>("/flyer").offers
  form = json.object()
    .put("date", date(@today))
    .put("final", is_final)
    .put("products", products)
    .put("offers", offers)
  expect @manager.post("/sales", form.finish()).status() == 200
  @look_for_stops(before)
}

// Today's offers stop just if they're still selling from a shelf that's short or emptied, and none
// comes back.
fn Town.look_for_stops(self, before: [Listed]) {
  for at, offer in read<Flyer>("/flyer").offers {
    stands = before[at].today is some(sale)
      and not @is_short_today(offer.id, sale)
      and not @would_turn_away(offer.id, sale)
    expect (offer.today is not none) == stands
  }
}

// Checks the books' stock, and what shoppers are told has sold out.
fn Town.look_at_today(self) {
  for item in 0..3 {
    // The books also list what came on its last day, which nobody can buy.
    lots = json.decode<Stock>(@manager.get("/products/{item}").body).lots
    dates = lots.flat_map(lot => List.filled(lot.units, lot.expires))
    expect dates.filter(last => last > date(@today))
      == @shelves[item].filter(unit => unit.last > @today).map(unit => date(unit.last))
  }

  for offer in read<Flyer>("/flyer").offers {
    sale = offer.today else continue
    deals = @opened.first_where(each => each.id == offer.id)?.tally.total
      else panic("an offer began after its day had")
    has_reached = sale.daily_limit is some(limit) and deals >= limit
    expect sale.sold_out == if has_reached { some(true) } else { none }
    expect not @would_turn_away(offer.id, sale)
  }
}

fn Town.book_flight(edit self, cargo: [(Item, Batch)], days: Int) {
  due = @today + days
  lines = cargo.map(((item, batch)) => Line {
    item,
    units: batch.units,
    expires: due + (batch.life else 999),
  })

  flight = Flight { path: "", due, lines }
  form = json.object().put("name", "Freighter").put("due", date(due)).put("cargo", flight.cargo())
  id = @manager.post("/flights", form.finish()).text_at("id")
  @flights.push(Flight { ..flight, path: "/flights/{id}" })
}

fn Town.move_flight(edit self, at: Int, due: Int) {
  @flights[at].due = max(due, @today)
  form = json.object().put("due", date(@flights[at].due))
  expect @manager.patch(@flights[at].path, form.finish()).status() == 200
}

fn Flight.may_have_brought(self, item: Item, today: Int) -> Bool { @due <= today and @has(item) }

fn Town.unload(edit self, flight: Flight) {
  for line in flight.lines {
    add_cargo(edit @shelves[line.item], edit @baskets[line.item], @today, line, @today)
  }
}

// The first flight lands, with any other number of units in its first line.
fn Town.land(edit self, units: Amount?) {
  var flight = @flights.remove(0)
  flight.lines[0].units = units else flight.lines[0].units
  @unload(flight)
  form = json.object().put("cargo", flight.cargo())
  expect @manager.post("{flight.path}/land", form.finish()).status() == 200
}

// A clerk finds these batches on the shelf, and none of any cargo that's due.
fn Town.count(edit self, item: Item, batches: [Batch], closing_count_at: Hour?) {
  @wait_until(closing_count_at)

  // A closing count that's sent in the morning is last night's, so shoppers are still to come.
  is_after_closing = closing_count_at is not none
  has_traded = is_after_closing and @hour >= 12
  if has_traded { @serve_shoppers(item) }
  @has_traded[item] = has_traded
  @shelves[item].clear()
  @baskets[item].clear()
  var lots = List<CountedLot>()
  for batch in batches {
    expires = @today + (batch.life else 999)
    shelve(edit @shelves[item], batch.units, @today, expires)
    lots.push(CountedLot { units: batch.units, expires: date(expires) })
  }

  is_cargo_due = @flights.any(flight => flight.may_have_brought(item, @today))
  form = json.object()
    .put("lots", lots)
    .put("after_closing", is_after_closing)
    .put("without_cargo", is_cargo_due)
  before = read<Flyer>("/flyer").offers
  expect @manager.put("/products/{item}/stock", form.finish()).status() == 200
  @look_for_stops(before)
}

// The planes that were due with an item have come. A clerk counts it, cargo and all, before anyone
// has marked them as landed, and counts again afterward only if that was refused.
fn Town.unload_and_count(edit self, item: Item) {
  arrived = @flights.filter(flight => flight.may_have_brought(item, @today))
  @flights.retain(flight => not arrived.has(flight))
  for flight in arrived { @unload(flight) }

  today = @today
  for edit unit in @shelves[item] { unit.first = today }
  @has_traded[item] = false
  @baskets[item].clear()
  lots = @shelves[item]
    .chunks_by(unit => unit.last)
    .map(units => CountedLot { units: units.size, expires: date(units[0].last) })

  form = json.object().put("lots", lots).finish()
  reply = @manager.put("/products/{item}/stock", form)
  for flight in arrived {
    expect @manager.post("{flight.path}/land", `{}`).status() == 200
  }

  if reply.status() != 200 {
    expect reply.text_at("error") == "flight_not_landed" and not arrived.is_empty()
    expect @manager.put("/products/{item}/stock", form).status() == 200
  }
}

// Returns whether that's a change.
fn Town.set_price(edit self, title: Str, price: Soon?) -> Bool {
  edit drafted = @drafted.get(title) else panic("that was drafted")
  corrected = Price(price else return false)
  replace(edit drafted.price, corrected) != corrected
}

fn Town.correct_prices(edit self, offer: Seen, price: Soon?, substitute_price: Soon?) {
  reply = @manager.patch(offer.path, json.encode(Prices { price, substitute_price }))
  if reply.status() == 409 {
    expect reply.text_at("error") == "offer_over"
    expect offer.days.all(sale => sale.date < date(@today))
    return
  }

  substitute = @drafted.get(offer.title)?.substitute
  is_valid = if substitute_price is none { price is not none } else { substitute is not none }
  expect reply.status() == if is_valid { 200 } else { 400 }
  if not is_valid { return }

  var is_news = @set_price(offer.title, price)
  if substitute is some(title) and @set_price(title, substitute_price) {
    is_news = is_news or offer.days.any(sale => sale.title == title and sale.date >= date(@today))
  }

  before = @advertised().map(sale => Sale { ..sale, price: 0 })
  notices = @read_flyers()
  expect notices.size == if is_news { 1 } else { 0 }
  expect notices.all(notice => notice.starts_with("We have corrected a price"))
  expect @advertised().map(sale => Sale { ..sale, price: 0 }) == before
}

fn Town.act(edit self, step: Step) {
  match step {
    :report(totals) => @report(totals)
    :count(item, batches, closing_count_at) => @count(item, batches, closing_count_at)
    :unload_and_count(item) => @unload_and_count(item)
    :book_flight(cargo, days) => @book_flight(cargo, days)
    :book_distant_flight(cargo, days) => @book_flight(cargo, days)
    :delay(days) => if not @flights.is_empty() {
      @move_flight(0, max(@flights[0].due, @today) + days)
    }
    :bring_forward(days) => if @flights.last() is some(flight) {
      @move_flight(@flights.size - 1, flight.due - days)
    }
    :cancel => if @flights.pop() is some(flight) {
      expect @manager.post("{flight.path}/cancel", "").status() == 200
    }
    :land(units) => if not @flights.is_empty() { @land(units) }
    :publish(idea) => @publish(idea)
    :withdraw(at) => if @seen.get(at) is some(offer) {
      reply = @manager.post("{offer.path}/withdraw", `{"reason":"a recall"}`)
      expect reply.status() == 200 or reply.text_at("error") == "offer_over"
    }
    :correct_prices(at, deal, substitute) => if not @seen.is_empty() {
      @correct_prices(@seen[at % @seen.size], deal, substitute)
    }
    :pass_days(days) => for _ in 0..days { @pass_day(is_server_down_overnight: false) }
    :restart(true) => @pass_day(is_server_down_overnight: true)
    :restart(false) => {
      power_loss()
      start([])
    }
  }
}

// Checks that no offer has gone or changed without a notice, and returns the new notices.
fn Town.read_flyers(edit self) -> List<Text> {
  var now = List<Seen>(), new_notices = List<Text>()
  for week in @weeks {
    flyer = read<Flyer>(week)
    for offer in flyer.offers {
      path = "{week}/offers/{offer.id}"
      notices = read<History>("{path}/notices").notices
      now.push(Seen { path, title: offer.title, days: offer.days, notice_count: notices.size })

      expect @drafted.get(offer.title)?.price == offer.price
      for sale in offer.days {
        drafted = @meal_of(sale)
        expect sale.date < date(@today) or sale.price == drafted.price
        expect date(drafted.first) <= sale.date <= date(drafted.last)
          and @deals_in(sale) <= drafted.most
      }

      earlier = @seen.first_where(each => each.path == path) else {
        expect offer.days.all(sale => sale.date > date(@today))
        continue
      }

      new_notices.extend(notices[earlier.notice_count..].map(notice => notice.text))
      if offer.days != earlier.days {
        expect notices.size > earlier.notice_count and flyer.notices.has(notices[notices.size - 1])
      }

      past = date(@today)
      expect offer.days.filter(sale => sale.date < past)
        == earlier.days.filter(sale => sale.date < past)
    }
  }

  expect @seen.all(earlier => now.any(offer => offer.path == earlier.path))
  @seen = now
  new_notices
}

pub fn Town.take_step(edit self, step: Step) {
  @act(step)
  _ = @read_flyers()
  @look_at_today()
  @look_ahead()

  // The redraft is complete, so a write that changes nothing posts no notice.
  @enter_product(0)
  expect @read_flyers().is_empty()
}
