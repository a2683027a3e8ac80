// Gives the built server the slowest plan and redrafts that are known, and checks that it refuses
// none of them.
//
// Every offer needs products with as many lots as are allowed, and fish that's on a flight. Each
// has a good of its own too, which the next offer's substitute takes when the fish is late. So when
// it lands, each offer can come back only once the next one has, or together with it.
import exec
import json
import time { Date }
import web
import ./served {
  CargoLine, Deal, Draft, Good, Lot, call, later, log_in, start, timed, zone_with_midnight_in,
}

const week_count = 3
const offers_in_week = 100
const offer_count = week_count * offers_in_week
const demand = 20_000

fn skus(name: Str, count: Int) -> List<Text> { List.filled_by(count, at => "{name}-{at}") }

fn stock(api: web.Client, sku: Str, lots: List<Lot>) {
  _ = call(api, "PUT", "/products/{sku}", `{"name":"A","usual_sales":[0,0,0,0,0,0,0],"reserve":0}`)
  _ = call(api, "PUT", "/products/{sku}/stock", json.object().put("lots", lots).finish())
}

// Returns the path of a new flight, which has 50 lots of each product.
fn book_flight(api: web.Client, products: [Text], due: Date) -> Url {
  cargo = products.flat_map(sku => List.filled(50, CargoLine { sku, units: 1_000_000 }))
  form = json.object().put("name", "Freighter").put("due", due).put("cargo", cargo)
  "/flights/{call(api, "POST", "/flights", form.finish()).at("id").text()}"
}

fn due_form(due: Date) -> Text { json.object().put("due", due).finish() }

fn deal(title: Str, products: [Text]) -> Deal {
  Deal { title, price: 5, goods: products.map(sku => Good { sku, units: 1 }), extra_demand: demand }
}

// The title of what each offer has on sale on its first day.
fn first_titles(api: web.Client, flyer: Url) -> List<Text> {
  var titles = List<Text>()
  for offer in call(api, "GET", flyer).at("offers").items() {
    titles.push(offer.at("days").item(0).at("title").text())
  }

  titles
}

fn main() {
  today = time.date(Clock.now())
  server = start(zone_with_midnight_in(12h, today))
  api = log_in()

  (in_deals, in_substitutes, own) = (skus("rice", 6), skus("oats", 7), skus("own", offer_count + 1))
  staples = in_deals + in_substitutes
  next_year = later(today, 365)
  for sku in staples {
    stock(api, sku, List.filled(50, Lot { units: 1, expires: next_year }))
  }

  for _ in 0..3 {
    _ = call(api, "POST", "{book_flight(api, staples, today)}/land", `{}`)
  }

  staple_flight = book_flight(api, staples, today)
  for sku in own {
    stock(api, sku, [Lot { units: 7 * demand, expires: next_year }])
  }

  stock(api, "fish", [])
  flight = book_flight(api, ["fish"], today)

  flyers: List<Url> =
    List.filled_by(week_count, at => "/flyers/{later(today.monday(), 7 * (at + 1))}")
  for at in 0..offer_count {
    draft = Draft {
      deal: deal("Fish", (copy in_deals) + [Text("fish"), own[at + 1]]),
      substitute: deal("Oats", (copy in_substitutes) + [own[at]]),
    }

    _ = call(api, "POST", "{flyers[at / offers_in_week]}/drafts", json.encode(draft))
  }

  // A plan is slowest when the staples are followed to the projection's end, and no draft fits.
  far_off = due_form(later(today, 60))
  for late in [staple_flight, flight] { _ = call(api, "PATCH", late, far_off) }
  _ = timed(api, "GET", "{flyers[0]}/plan")
  _ = call(api, "PATCH", flight, due_form(today))

  for flyer in flyers {
    plan = call(api, "GET", "{flyer}/plan").at("plan").text()
    _ = timed(api, "POST", "{flyer}/publish", json.object().put("plan", plan).finish())
  }

  _ = call(api, "PATCH", staple_flight, due_form(today))
  _ = timed(api, "PATCH", flight, far_off)
  if first_titles(api, flyers[2]).count(title => title == "Oats") != offers_in_week {
    panic("a substitute is missing")
  }

  // Each redraft while the fish is late looks for offers that could come back together.
  _ = timed(api, "PATCH", flight, due_form(later(today, 61)))

  _ = timed(api, "POST", "{flight}/land", `{}`)
  if flyers.any(flyer => first_titles(api, flyer).any(title => title != "Fish")) {
    panic("the fish isn't back")
  }

  id = call(api, "GET", flyers[2]).at("offers").item(0).at("id").text()
  _ = timed(api, "PATCH", "{flyers[2]}/offers/{id}", `{"price":4,"substitute_price":3}`)

  if exec.stop(server, :term, 10s) is not :exited(0) { panic("the server didn't stop cleanly") }
}
