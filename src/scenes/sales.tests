// The till's reports, and what they do to the stock.
import json
import tasks
import server/scenarios { anonymous, kill, start }
import ../main { with_server }
import ./forms { Deal, DealsSold, Draft, Good, Report, UnitsSold, deal, flour, march, rice }
import ./steps {
  Till, expect_flight, expect_sundays_flour, flour_days, log_in, next_week, notice, notice_count,
  offer_id, on_flyer, open_store, open_till, openings, publish, recount, send_count, stock,
  units_in_store, wait_until,
}

test "reported sales come off once, and each day starts with no lines" with scenarios {
  with_server(() => {
    till = open_till()
    expect till.flour() == (120, 108)
    lines = `{"date":"2027-03-08","products":[{"sku":"flour","units":1,"final":false}],`
      + `"offers":[{"id":"ID","deals":4,"final":false}]}`.replace("ID", till.offer)
    for _ in 0..2 {
      expect till.send(till.totals(1, 4)).body == lines
      expect till.flour() == (115, 108)
    }

    kill()
    start([])
    expect till.flour() == (115, 108) and till.clerk.get("/sales").body == lines

    till.report(3, 25)
    expect till.flour() == (92, 92) and notice_count() == 0
    wait_until(9, 8h)
    expect till.flour() == (92, 80)
    expect till.clerk.get("/sales").body == `{"date":"2027-03-09","products":[],"offers":[]}`
    reply = till.send(Report { ..till.totals(1, none), date: march(9) })
    expect reply.int_at("offers.size") == 0 and till.flour() == (91, 80)
  })
}

test "brisk sales limit an offer's later days, and a correction lifts that" with scenarios {
  with_server(() => {
    till = open_till()
    till.report(3, 30)
    expect till.flour() == (87, 87) and notice_count() == 1
    expect on_flyer(0) == "8 Flour, 9 Flour, 10 Flour, {flour_days(11, 14, 9)}"

    till.report(none, 3)
    expect till.flour() == (114, 107) and notice_count() == 2
    expect on_flyer(0) == "8 Flour, 9 Flour, 10 Flour, 11 Flour, 12 Flour, 13 Flour, 14 Flour"
  })
}

test "a final line has no rest, until it's sent again without that" with scenarios {
  with_server(() => {
    till = open_till(time_of_day: 11h + 59m)
    refusal = till.send(till.totals(none, 4, final: true))
    expect refusal.status() == 409 and refusal.text_at("error") == "before_noon"

    wait_until(8, 18h)
    till.report(none, 4, final: true)
    expect till.flour() == (116, 114)
    till.report(0, none, final: true)
    expect till.flour() == (116, 116)
    till.report(none, 4)
    expect till.flour() == (116, 110)

    lines = till.clerk.get("/sales")
    expect lines.json_at("products.0.final") == "true"
      and lines.json_at("offers.0.final") == "false"
  })
}

test "only changes in the total since a count move the stock" with scenarios {
  with_server(() => {
    till = open_till()
    till.report(1, 4)
    recount(till.clerk, "flour", 110)
    expect till.flour() == (110, 103)
    for (units, deals, left) in [(0, 5, 110), (2, 12, 101), (0, 0, 110), (1, 4, 105)] {
      till.report(units, deals)
      expect till.flour().0 == left
    }

    wait_until(8, 18h)
    recount(till.clerk, "flour", 100, after_closing: true)
    till.report(2, 12, final: true)
    expect till.flour() == (100, 100)
  })
}

test "reported sales take the soonest to expire, then today's cargo, and never go below none"
    with scenarios {
  is_flight_entered_first = each(false, true)
  with_server(() => {
    till = open_till()
    lots = `{"lots":[{"units":20,"expires":"2027-03-08"},{"units":100}]}`
    expect till.clerk.put("/products/flour/stock", lots).status() == 200
    for (units, left) in [
      (25, `[{"units":95}]`),
      (5, `[{"units":15,"expires":"2027-03-08"},{"units":100}]`),
      (106, `[{"units":14}]`),
    ] {
      expect anonymous().get("/flyer").text_at("offers.0.today.title") == "Flour"
      till.report(units, none)
      expect till.clerk.get("/products/flour").json_at("lots") == left
    }

    expect on_flyer(0) == ""
      and notice(0).ends_with("changed. Mon 8 Mar to Sun 14 Mar: not on offer.")

    // A flight that's due holds up no report.
    if not is_flight_entered_first { till.report(500, none) }
    flight = expect_flight(till.clerk, 8, "flour", 450)
    till.report(500, none)
    expect till.clerk.get("/products/flour").json_at("lots") == "[]" and till.flour() == (0, 60)

    expect till.clerk.post("{flight}/land", `{}`).status() == 200
    till.report(500, 0, final: true)
    expect till.flour() == (70, 70)

    // The stop lasts the day, even if it was a mistake.
    till.report(0, 0)
    expect on_flyer(0).starts_with("9 Flour")
  })
}

test "deals take the goods that the day opened with, even once the offer is withdrawn"
    with scenarios {
  with_server(() => {
    manager = log_in("mary")
    stock(manager, "rice", 200)
    two_bags = Deal { ..rice, goods: [Good { sku: "rice", units: 2 }] }
    _ = expect_sundays_flour(manager)
    publish(manager, Draft { deal: flour, substitute: two_bags })
    wait_until(8, 14h)
    till = Till(manager)
    till.report(none, 3)
    expect units_in_store(manager, "rice") == 194 and till.flour() == (5, 5)

    withdrawal = manager.post("{next_week}/offers/{till.offer}/withdraw", `{"reason":"a recall"}`)
    expect withdrawal.status() == 200
    till.report(none, 5)
    expect units_in_store(manager, "rice") == 190 and openings(manager, "rice")[0] == 180

    wait_until(9, 14h)
    refusal = till.send(Report { ..till.totals(none, 1), date: march(9) })
    expect refusal.status() == 409 and refusal.text_at("error") == "not_on_sale"
  })
}

test "a report that's refused changes nothing" with scenarios {
  with_server(() => {
    till = open_till()
    manager = log_in("mary")
    stock(manager, "tea", 70)
    publish(manager, Draft { deal: deal("Tea", ["tea"]) }, "/flyers/2027-03-15")
    later = Till { ..till, offer: offer_id(0, "/flyers/2027-03-15") }

    good = till.totals(1, none)
    (bag, deals) = (UnitsSold { sku: "flour", units: 1 }, DealsSold { id: till.offer, deals: 4 })
    for (report, status, code) in [
      (Report { ..good, date: march(7) }, 409, "wrong_day"),
      (Report { ..good, date: march(9) }, 409, "wrong_day"),
      (
        Report { ..good, products: [bag, UnitsSold { ..bag, sku: "salt" }] },
        400,
        "unknown_product",
      ),
      (Report { ..good, products: [bag, bag] }, 400, "listed_twice"),
      (Report { ..good, offers: [deals, deals] }, 400, "listed_twice"),
      (later.totals(1, 1), 409, "not_on_sale"),
      (Till { ..till, offer: "x".repeat(9_000) }.totals(1, 1), 409, "not_on_sale"),
    ] {
      refusal = till.send(report)
      expect refusal.status() == status and refusal.text_at("error") == code
    }

    for total in [-1, 1_000_001] {
      expect till.send(till.totals(total, none)).status() == 400
      expect till.send(till.totals(none, total)).status() == 400
    }

    expect Till { ..till, clerk: anonymous() }.send(good).status() == 401
    expect anonymous().get("/sales").status() == 401
    expect till.flour() == (120, 108) and till.clerk.get("/sales").int_at("products.size") == 0
  })
}

test "a report with several faults is refused for the first" with scenarios {
  with_server(() => {
    clerk = open_store([("flour", 70)])
    bag = UnitsSold { sku: "flour", units: 1 }
    var report = Report {
      date: march(4),
      final: true,
      products: [UnitsSold { ..bag, sku: "salt" }, bag, bag],
      offers: [DealsSold { id: "no-such-offer", deals: 1 }],
    }

    expect clerk.post("/sales", json.encode(report)).text_at("error") == "wrong_day"
    report.date = march(5)
    expect clerk.post("/sales", json.encode(report)).text_at("error") == "before_noon"
    report.final = none
    expect clerk.post("/sales", json.encode(report)).text_at("error") == "not_on_sale"
    report.offers = none
    expect clerk.post("/sales", json.encode(report)).text_at("error") == "unknown_product"
    report.products = [bag, bag]
    expect clerk.post("/sales", json.encode(report)).text_at("error") == "listed_twice"
    expect units_in_store(clerk, "flour") == 70
  })
}

test "a report may have 2,000 of the longest lines in each list" with scenarios {
  (products, offers) = each((2_000, 2_000), (2_001, 0), (0, 2_001))
  with_server(() => {
    name = "x".repeat(40)
    report = Report {
      date: march(1),
      products: List.filled(products, UnitsSold { sku: name, units: 1_000_000 }),
      offers: List.filled(offers, DealsSold { id: name, deals: 1_000_000 }),
    }

    reply = log_in("mary").post("/sales", json.pretty(json.encode(report)))
    expect reply.text_at("error") == if products == offers { "not_on_sale" } else { "bad_request" }
  })
}

test "when two tills send the same total as a clerk counts, it comes off at most once"
    with scenarios {
  with_server(() => {
    till = open_till()
    statuses = simulate(only: [], () => tasks.map_index(3, at => {
      if at == 0 { return send_count(till.clerk, "flour", 110).status() }
      till.send(till.totals(7, none)).status()
    }))

    expect statuses == [200, 200, 200] and till.flour().0 is 103 | 110
  })
}

test "whatever fails, a report, its stock and its notice are saved together" with scenarios {
  with_server(() => {
    till = open_till()
    reply = simulate(() => till.send(till.totals(3, 30)))

    is_saved = till.clerk.get("/sales").int_at("offers.size") == 1
    if reply.end is :status(200) { expect is_saved }
    expect (till.flour().0, notice_count()) == if is_saved { (87, 1) } else { (120, 0) }
    till.report(3, 30)
    expect (till.flour().0, notice_count()) == (87, 1)
  })
}
