// The manager corrects a published offer's prices.
import json
import tasks
import server/scenarios { TestClient, anonymous, day, kill, move_clock, start }
import ../flyer
import ../main { with_server }
import ./forms { Deal, Draft, deal, flour, rice }
import ./steps {
  Till, approve_plan, cheaper_rice, days_of, draft, hire, log_in, next_week, notice, notice_count,
  offer_path, on_flyer, open_store, publish, recount, send_count, stock, wait_until,
}

const right_price = `{"price":24.99}`
const rice_at_15 = Deal { ..rice, price: 15, extra_demand: 5 }

// On Friday the 5th, publishes flour at 42.99 through next week. Returns the offer's path.
fn publish_wrong_price(
  manager: TestClient,
  substitute: Deal? = none,
  daily_limit: Int? = none,
) -> Text {
  wait_until(5, 9h)
  stock(manager, "flour", 500, usual: 2, reserve: 5)
  stock(manager, "rice", 200)
  id = draft(manager, Draft { deal: Deal { ..flour, price: 42.99 }, substitute, daily_limit })
  approve_plan(manager)
  "{next_week}/offers/{id}"
}

// Sums up the first offer's prices, as in "2.00: 3 at 1.00, 4 at 2.00" for its own and its days'.
fn prices_on_flyer() -> Text {
  offer = json.decode<flyer.Flyer>(anonymous().get(next_week).body).offers[0]
  runs = offer.days.chunks_by(sale => sale.price).map(run => "{run.size} at {run[0].price}")
  "{offer.price}: {runs.join(", ")}"
}

test "the manager corrects a price, with one notice" with scenarios {
  with_server(() => {
    manager = log_in("mary")
    offer = publish_wrong_price(manager)
    projection = manager.get("/products/flour/projection").body
    reply = manager.patch(offer, right_price)
    expect reply.status() == 200 and prices_on_flyer() == "24.99: 7 at 24.99"
    expect notice(0)
      == "We have corrected a price, so our offer of Flour has changed. "
        + "Mon 8 Mar to Sun 14 Mar: Flour at 24.99."
    expect manager.get("/products/flour/projection").body == projection

    expect manager.patch(offer, right_price).body == reply.body
    kill()
    start([])
    expect anonymous().get(next_week).body == reply.body and notice_count() == 1

    expect manager.patch(offer, `{"price":42.99}`).status() == 200
    expect prices_on_flyer() == "42.99: 7 at 42.99" and notice_count() == 2
  })
}

test "days that are lost and put back keep a corrected price" with scenarios {
  with_server(() => {
    manager = log_in("mary")
    expect manager.patch(publish_wrong_price(manager), right_price).status() == 200
    recount(manager, "flour", 0)
    expect on_flyer(0) == ""
    recount(manager, "flour", 500)
    expect prices_on_flyer() == "24.99: 7 at 24.99" and notice(0).ends_with("Flour at 24.99.")
  })
}

test "correcting today's price leaves its limit, the stock and the till's lines" with scenarios {
  with_server(() => {
    manager = log_in("mary")
    offer = publish_wrong_price(manager, daily_limit: 6)
    wait_until(8, 14h)
    till = Till(manager)
    till.report(none, 6)
    paths = ["/products/flour", "/products/flour/projection", "/sales"]
    (before, bags) = (paths.map(path => manager.get(path).body), till.flour().0)

    expect manager.patch(offer, right_price).json_at("offers.0.today")
      == `{"date":"2027-03-08","title":"Flour","price":24.99,"daily_limit":6,"sold_out":true}`
    expect paths.map(path => manager.get(path).body) == before
    till.report(none, 7)
    expect till.flour().0 == bags - 1
  })
}

test "days that have passed and earlier notices keep their prices" with scenarios {
  with_server(() => {
    manager = log_in("mary")
    offer = publish_wrong_price(manager)
    for units in [0, 500] { recount(manager, "flour", units) }
    wait_until(10, 14h)
    expect manager.patch(offer, right_price).status() == 200
    wait_until(11, 14h)
    expect manager.patch(offer, `{"price":0}`).status() == 200
    expect prices_on_flyer() == "0.00: 2 at 42.99, 1 at 24.99, 4 at 0.00"

    expect manager.post("{offer}/withdraw", `{"reason":"a recall"}`).status() == 200
    expect prices_on_flyer() == "0.00: 2 at 42.99, 1 at 24.99"
    told = anonymous().get("{offer}/notices")
    expect told.text_at("notices.1.text")
      .ends_with("changed. Mon 8 Mar to Sun 14 Mar: Flour at 42.99.")
    expect told.text_at("notices.2.text")
      .ends_with("changed. Wed 10 Mar to Sun 14 Mar: Flour at 24.99.")
  })
}

test "a wrong price doesn't come back when the clock is put right" with scenarios {
  with_server(() => {
    manager = log_in("mary")
    offer = publish_wrong_price(manager)
    move_clock(7 * day)
    expect manager.patch(offer, right_price).status() == 200
    expect prices_on_flyer() == "24.99: 4 at 42.99, 3 at 24.99"

    move_clock(-3 * day)
    expect prices_on_flyer() == "24.99: 1 at 42.99, 6 at 24.99"
    expect notice(0)
      == "The store's calendar was wrong, so our offer of Flour has changed. "
        + "Tue 9 Mar to Sun 14 Mar: Flour at 24.99."
  })
}

test "the manager corrects the price of a substitute that's on sale" with scenarios {
  with_server(() => {
    manager = log_in("mary")
    offer = publish_wrong_price(manager, substitute: rice_at_15)
    recount(manager, "flour", 0)
    expect manager.patch(offer, cheaper_rice).status() == 200
    expect prices_on_flyer() == "42.99: 7 at 12.50"
    expect notice(0)
      == "We have corrected a price, so our offer of Flour has changed. "
        + "Mon 8 Mar to Sun 14 Mar: Rice at 12.50 instead."

    expect manager.patch(offer, right_price).status() == 200
    expect prices_on_flyer() == "24.99: 7 at 12.50" and notice_count() == 3
  })
}

test "shoppers learn nothing of a substitute's corrected price until it's on sale" with scenarios {
  with_server(() => {
    manager = log_in("mary")
    offer = publish_wrong_price(manager, substitute: rice_at_15)
    before = anonymous().get(next_week).body
    expect manager.patch(offer, cheaper_rice).body == before and notice_count() == 0

    kill()
    start([])
    recount(manager, "flour", 0)
    expect prices_on_flyer() == "42.99: 7 at 12.50"
      and notice(0).ends_with("Rice at 12.50 instead.")
  })
}

test "a substitute's price gets a notice only while it has a day from today on" with scenarios {
  with_server(() => {
    manager = open_store([("flour", 70), ("rice", 200)])
    publish(manager, Draft { deal: flour, substitute: rice })
    offer = offer_path(0)
    recount(manager, "flour", 0)
    wait_until(10, 14h)
    recount(manager, "flour", 500)
    expect on_flyer(0) == "{days_of("Rice", 8, 10)}, {days_of("Flour", 11, 14)}"
    expect manager.patch(offer, cheaper_rice).status() == 200 and notice_count() == 3

    wait_until(12, 14h)
    before = anonymous().get(next_week).body
    expect manager.patch(offer, `{"substitute_price":11}`).status() == 200
    expect anonymous().get(next_week).body == before and notice_count() == 3
  })
}

test "a correction of prices that's refused changes nothing" with scenarios {
  with_server(() => {
    manager = log_in("mary")
    offer = publish_wrong_price(manager)
    expect anonymous().patch(offer, right_price).status() == 401
    expect hire(manager, "carl").patch(offer, right_price).status() == 403
    unpublished = "{next_week}/offers/{draft(manager, Draft { deal: deal("Rice", ["rice"], 1) })}"
    for path in [unpublished, offer.replace("03-08", "03-15")] {
      expect manager.patch(path, right_price).status() == 404
    }

    for form in [
      `{}`,
      `{"price":null}`,
      `{"price":-1}`,
      `{"price":1.999}`,
      `{"price":1000000.01}`,
      `{"price":24.99,"substitute_price":12.50}`,
    ] {
      expect manager.patch(offer, form).status() == 400
    }

    expect prices_on_flyer() == "42.99: 7 at 42.99" and notice_count() == 0
  })
}

test "the price of an offer that's withdrawn or has ended can't be corrected" with scenarios {
  is_withdrawn = each(true, false)
  with_server(() => {
    manager = log_in("mary")
    offer = publish_wrong_price(manager)
    if is_withdrawn {
      expect manager.post("{offer}/withdraw", `{"reason":"a recall"}`).status() == 200
    } else {
      wait_until(15, 1m)
    }

    for form in [right_price, `{"price":42.99}`, `{"price":-1}`] {
      refusal = manager.patch(offer, form)
      expect refusal.status() == 409 and refusal.text_at("error") == "offer_over"
    }
  })
}

test "when both prices are corrected as a clerk counts, neither is lost" with scenarios {
  with_server(() => {
    manager = log_in("mary")
    offer = publish_wrong_price(manager, substitute: rice_at_15)
    statuses = simulate(only: [], () => tasks.map_index(3, at => match at {
      0 => send_count(manager, "flour", 0).status()
      1 => manager.patch(offer, right_price).status()
      else => manager.patch(offer, cheaper_rice).status()
    }))

    expect statuses == [200, 200, 200] and prices_on_flyer() == "24.99: 7 at 12.50"
  })
}

test "whatever fails, a price and its notice are saved together" with scenarios {
  with_server(() => {
    manager = log_in("mary")
    offer = publish_wrong_price(manager)
    reply = simulate(() => manager.patch(offer, right_price))

    is_saved = notice_count() == 1
    if reply.end is :status(200) { expect is_saved }
    expect prices_on_flyer() == if is_saved { "24.99: 7 at 24.99" } else { "42.99: 7 at 42.99" }
  })
}
