// Fills the built server to all of its limits, delays the flight that every offer depends on, and
// checks that the notices outlast a kill. The till reports every product, and then a rush. It
// prints how long the heaviest requests took.
import exec
import json { Json }
import tasks
import time { Date }
import web
import ./served {
  CargoLine, Deal, Draft, Good, Lot, call, later, log_in, start, timed, zone_with_midnight_in,
}

const product_count = 20_000
const week_count = 4
const offers_in_week = 100
const flight_count = 50
const lot_count = 50

// Each offer has sixteen products of its own: eight in the deal and eight in its substitute. The
// deal's last is the scarce one, so the planner has to project the other seven before it fails.
const goods_in_deal = 8
const offer_count = week_count * offers_in_week

fn sku(offer: Int, good: Int) -> Text { "p{offer * 2 * goods_in_deal + good}" }

fn count_form(today: Date, units: Int) -> Text {
  json.object()
    .put("lots", List.filled_by(lot_count, at => Lot { units, expires: later(today, 100 - at) }))
    .finish()
}

fn enter_products(api: web.Client, today: Date) {
  product = json.object()
    .put("name", "n".repeat(200))
    .put("usual_sales", List.filled(7, 1))
    .put("reserve", 5)
    .finish()
  _ = tasks.map_index(16, worker => {
    for at in worker..product_count by 16 {
      _ = call(api, "PUT", "/products/p{at}", product)
      if at >= offer_count * 2 * goods_in_deal { continue }
      is_scarce = at % (2 * goods_in_deal) == goods_in_deal - 1
      _ = call(
        api,
        "PUT",
        "/products/p{at}/stock",
        count_form(today, if is_scarce { 1 } else { 1_000_000 }),
      )
    }
  })
}

// Each flight has 2,000 lines. Returns the path of the first, which has nearly all of the units.
fn enter_flights(api: web.Client, today: Date) -> Url {
  var paths = List<Url>()
  for flight in 0..flight_count {
    cargo = List.filled_by(offer_count * 5, at => CargoLine {
      sku: sku(at / 5, 3 + at % 5),
      units: if flight == 0 { 1_000_000 } else { 1 },
    })

    form =
      json.object().put("name", "Freighter").put("due", later(today, flight)).put("cargo", cargo)
    paths.push("/flights/{call(api, "POST", "/flights", form.finish()).at("id").text()}")
  }

  paths[0]
}

fn deal(offer: Int, first_good: Int) -> Deal {
  goods = List.filled_by(goods_in_deal, at => Good { sku: sku(offer, first_good + at), units: 1 })
  Deal { title: "t".repeat(200), price: 1_000_000, goods, extra_demand: 100_000 }
}

fn enter_drafts(api: web.Client, flyers: [Url]) {
  for offer in 0..offer_count {
    draft = Draft { deal: deal(offer, 0), substitute: deal(offer, goods_in_deal) }
    _ = call(api, "POST", "{flyers[offer / offers_in_week]}/drafts", json.encode(draft))
  }
}

fn move_flight(api: web.Client, flight: Url, due: Date) {
  _ = timed(api, "PATCH", flight, json.object().put("due", due).finish())
}

fn expect_notices(api: web.Client, flyer: Url, beginning: Str) {
  var count = 0
  for notice in timed(api, "GET", flyer).at("notices").items() {
    if notice.at("text").text().starts_with(beginning) { count += 1 }
  }

  if count != offers_in_week { panic("a notice is missing") }
}

fn correct_a_price(api: web.Client, flyer: Url) {
  id = call(api, "GET", flyer).at("offers").item(0).at("id").text()
  reply = timed(api, "PATCH", "{flyer}/offers/{id}", `{"price":0.01,"substitute_price":0}`)
  if not reply.at("notices").item(0).at("text").text().ends_with("at 0.01.") {
    panic("the price wasn't corrected")
  }
}

data DealsSold is Json { id: Text, deals: Int }

// Reports these units of 2,000 products, and returns how many products have a line today.
fn report(api: web.Client, date: Date, first: Int, units: Int, offers: [DealsSold]) -> Int {
  products = List.filled_by(2_000, at => Good { sku: "p{first + at}", units })
  form = json.object().put("date", date).put("products", products).put("offers", offers)
  timed(api, "POST", "/sales", form.finish()).at("products").items().count()
}

fn report_every_product(api: web.Client, today: Date) {
  for first in 0..product_count by 2_000 {
    if report(api, today, first, 1, []) != first + 2_000 { panic("a line is missing") }
  }
}

// As the day's first report, this also clears all of yesterday's lines.
fn report_a_rush(api: web.Client, today: Date) {
  var offers = List<DealsSold>()
  for offer in call(api, "GET", "/flyer").at("offers").items() {
    offers.push(DealsSold { id: offer.at("id").text(), deals: 1_000_000 })
  }

  if report(api, today, 0, 1_000_000, offers) != 2_000 {
    panic("yesterday's lines are still there")
  }

  expect_notices(api, "/flyer", "Stock is lower than we need")
}

fn main() {
  today = time.date(Clock.now())
  var server = start(zone_with_midnight_in(12h, today))
  api = log_in()

  flyers: List<Url> = List.filled_by(week_count, at => "/flyers/{later(today.monday(), 7 * at)}")
  enter_products(api, today)
  flight = enter_flights(api, today)
  enter_drafts(api, flyers)
  report_every_product(api, today)

  // The plan is slowest when no draft fits.
  move_flight(api, flight, later(today, 60))
  _ = timed(api, "GET", "{flyers[1]}/plan")
  move_flight(api, flight, today)

  // On a Sunday, this week has no days left to publish.
  for flyer in flyers[if today.weekday() == 7 { 1 } else { 0 }..] {
    plan = timed(api, "GET", "{flyer}/plan").at("plan").text()
    _ = timed(api, "POST", "{flyer}/publish", json.object().put("plan", plan).finish())
  }

  _ = timed(api, "GET", "/products")
  _ = timed(api, "GET", "/products/p7/projection")
  _ = timed(api, "GET", "/flights")
  _ = timed(api, "PUT", "/products/p0/stock", count_form(today, 999_999))
  move_flight(api, flight, later(today, 60))

  _ = exec.stop(server, :kill, 0s)
  server = start(zone_with_midnight_in(12h, today))
  expect_notices(api, flyers[3], "The freight flight is delayed")
  move_flight(api, flight, today)
  expect_notices(api, flyers[3], "We now expect more stock")

  // Midnight comes, and the flight hasn't.
  _ = exec.stop(server, :kill, 0s)
  server = start(zone_with_midnight_in(3s, today))
  _ = tasks.sleep(6s)
  expect_notices(api, flyers[3], "The freight flight is delayed")
  _ = timed(api, "POST", "{flight}/land", `{}`)
  expect_notices(api, flyers[3], "We now expect more stock")

  correct_a_price(api, flyers[3])
  report_a_rush(api, later(today, 1))

  if exec.stop(server, :term, 10s) is not :exited(0) { panic("the server didn't stop cleanly") }
}
