// The steps that the scenes share: what staff do, and what shoppers see.
import json
import time
import server/scenarios { Reply, TestClient, anonymous, as_user, wait }
import ../flyer
import ./forms {
  Amendment, CargoLine, Count, DealsSold, Draft, Lot, Report, UnitsSold, cargo_of, flight_form,
  flour, march,
}

pub fn log_in(name: Str) -> TestClient {
  as_user(name)
    .with_login(anonymous().post("/login", "name={name}&password={name}+password", :form))
}

pub fn hire(manager: TestClient, name: Str) -> TestClient {
  form = json.object().put("name", name).put("password", "{name} password").finish()
  expect manager.post("/clerks", form).status() == 201
  log_in(name)
}

// Waits until this long after the midnight that begins a day of March.
pub fn wait_until(day_of_month: Int, time_of_day: Duration) {
  midnight = time.parse("{march(day_of_month)}T00:00:00-05:00") else panic("that's a time")
  wait(midnight + time_of_day - Clock.now() + 1ms)  // A wait may end up to 1 ms short.
}

// Adds a product that sells `usual` a day, and has `units` on the shelf that never expire.
pub fn stock(clerk: TestClient, sku: Str, units: Int, usual: Int = 0, reserve: Int = 0) {
  product =
    json.object().put("name", sku).put("usual_sales", List.filled(7, usual)).put("reserve", reserve)
  expect clerk.put("/products/{sku}", product.finish()).status() == 200
  recount(clerk, sku, units)
}

pub fn send_count(
  clerk: TestClient,
  sku: Str,
  units: Int,
  after_closing: Bool? = none,
  without_cargo: Bool? = none,
) -> Reply {
  form = Count { lots: [Lot { units }], after_closing, without_cargo }
  clerk.put("/products/{sku}/stock", json.encode(form))
}

pub fn recount(
  clerk: TestClient,
  sku: Str,
  units: Int,
  after_closing: Bool? = none,
  without_cargo: Bool? = none,
) {
  expect send_count(clerk, sku, units, after_closing, without_cargo).status() == 200
}

// On Friday the 5th, counts these products, which have no usual sales or reserve. Returns the
// manager.
pub fn open_store(counts: [(Str, Int)]) -> TestClient {
  wait_until(5, 9h)
  manager = log_in("mary")
  for (sku, units) in counts { stock(manager, sku, units) }
  manager
}

pub fn units_in_store(clerk: TestClient, sku: Str) -> Int {
  product = clerk.get("/products/{sku}")
  List.filled_by(product.int_at("lots.size"), at => product.int_at("lots.{at}.units")).sum()
}

// The projected stock on each of the next five mornings.
pub fn openings(clerk: TestClient, sku: Str) -> List<Int> {
  projection = clerk.get("/products/{sku}/projection")
  List.filled_by(5, at => projection.int_at("days.{at}.opening"))
}

// Returns the new flight's path.
pub fn expect_flight(clerk: TestClient, due: Int, sku: Str, units: Int) -> Text {
  "/flights/{clerk.post("/flights", flight_form(due, cargo_of(sku, units))).text_at("id")}"
}

pub fn move_flight(clerk: TestClient, flight: Str, due: Int, cargo: List<CargoLine>? = none) {
  expect clerk.patch(flight, json.encode(Amendment { due: march(due), cargo })).status() == 200
}

// The store has only its reserve of flour, and a week's offer of it is due on Sunday the 7th.
// Returns the flight's path.
pub fn expect_sundays_flour(clerk: TestClient) -> Text {
  stock(clerk, "flour", 5, reserve: 5)
  expect_flight(clerk, 7, "flour", 70)
}

// The flyer for Monday the 8th to Sunday the 14th.
pub const next_week = "/flyers/2027-03-08"

// Returns the new draft's id, which its offer will keep.
pub fn draft(clerk: TestClient, form: Draft, week: Str = next_week) -> Text {
  reply = clerk.post("{week}/drafts", json.encode(form))
  expect reply.status() == 201
  reply.text_at("id")
}

// The body that publishes a week's plan as it now stands.
pub fn approval(manager: TestClient, week: Str = next_week) -> Text {
  json.object().put("plan", manager.get("{week}/plan").text_at("plan")).finish()
}

pub fn approve_plan(manager: TestClient, week: Str = next_week) {
  expect manager.post("{week}/publish", approval(manager, week)).status() == 200
}

pub fn publish(manager: TestClient, form: Draft, week: Str = next_week) {
  _ = draft(manager, form, week)
  approve_plan(manager, week)
}

// Sums up a list of sale days, as in "8 Flour/5, 9 Flour" for a limit of 5 on the 8th.
pub fn days_at(reply: Reply, path: Str) -> Text {
  days = json.try_decode<List<flyer.SaleDay>>(reply.json_at(path)) else panic("those aren't days")
  days
    .map(sale => {
      limit = if sale.daily_limit is some(deals) { "/{deals}" } else { "" }
      "{sale.date.day} {sale.title}{limit}"
    })
    .join(", ")
}

// The same sale on each of these days of March, as `days_at` puts it.
pub fn days_of(sale: Str, first: Int, last: Int) -> Text {
  List.filled_by(last - first + 1, at => "{first + at} {sale}").join(", ")
}

pub fn flour_days(first: Int, last: Int, limit: Int) -> Text {
  days_of("Flour/{limit}", first, last)
}

pub fn offer_id(at: Int, flyer_path: Str) -> Text {
  anonymous().get(flyer_path).text_at("offers.{at}.id")
}

pub fn offer_path(at: Int) -> Text { "{next_week}/offers/{offer_id(at, next_week)}" }

// The days of one offer, as a shopper sees them.
pub fn on_flyer(at: Int) -> Text { days_at(anonymous().get(next_week), "offers.{at}.days") }

pub fn notice(at: Int) -> Text { anonymous().get(next_week).text_at("notices.{at}.text") }

pub fn notice_count(at: Int = 0) -> Int {
  anonymous().get("{offer_path(at)}/notices").int_at("notices.size")
}

// A clerk, and the offer whose deals they report.
pub data Till { clerk: TestClient, offer: Text }

// For the first offer on this week's flyer.
pub fn Till.new(clerk: TestClient) -> Till { Till { clerk, offer: offer_id(0, "/flyer") } }

// Publishes ten bags of flour a day through next week. On the morning of Monday the 8th, flour is
// counted at 120.
pub fn open_till(daily_limit: Int? = none, time_of_day: Duration = 14h, reserve: Int = 5) -> Till {
  manager = log_in("mary")
  stock(manager, "flour", 200, usual: 2, reserve)
  offer = draft(manager, Draft { deal: flour, daily_limit })
  approve_plan(manager)
  wait_until(8, 8h)
  recount(manager, "flour", 120)
  wait_until(8, time_of_day)
  Till { clerk: hire(manager, "carl"), offer }
}

// A report for Monday the 8th, with any line for flour and any for the offer.
pub fn Till.totals(self, units: Int?, deals: Int?, final: Bool? = none) -> Report {
  var report = Report { date: march(8), final }
  if units is some(total) { report.products = [UnitsSold { sku: "flour", units: total }] }
  if deals is some(total) { report.offers = [DealsSold { id: @offer, deals: total }] }
  report
}

pub fn Till.send(self, report: Report) -> Reply { @clerk.post("/sales", json.encode(report)) }

pub fn Till.report(self, units: Int?, deals: Int?, final: Bool? = none) {
  expect @send(@totals(units, deals, final)).status() == 200
}

// The flour that's in the store, and what tomorrow is projected to open with.
pub fn Till.flour(self) -> (Int, Int) {
  (units_in_store(@clerk, "flour"), openings(@clerk, "flour")[0])
}

// Returns whether the flyer says anything of selling out, which only `today` may.
pub fn is_sold_out() -> Bool {
  shown = anonymous().get("/flyer")
  expect shown.body == anonymous().get(next_week).body
  if not shown.contains("sold_out") { return false }
  expect shown.json_at("offers.0.today.sold_out") == "true" and shown.body.count("sold_out") == 1
  true
}

pub const cheaper_rice = `{"substitute_price":12.50}`
