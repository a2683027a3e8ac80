// These tests run the real server on a simulated network, disk and clock. Each starts on Monday
// 2027-03-01, just after 09:00 UTC.
import json
import tasks
import server/access_test { Customer }
import server/request_search
import server/scenarios {
  TestClient, anonymous, day, hour, kill, move_clock, set_disk_fault, start, wait,
}
import server/two_worlds
import ./flyer
import ./scenes/steps {
  Till, after_closing, cargo_of, cheaper_rice, days_at, days_of, deal, draft, draft_form,
  expect_flight, final, flight_form, flour_days, flour_line, hire, is_sold_out, log_in, move_flight,
  next_week, notice, notice_count, on_flyer, open_till, openings, or_rice, publish, publish_flour,
  publish_flour_or_rice, publish_in, recount, send_count, stock, to_wednesday, units_in_store,
  wait_until,
}
import ./town { Batch, Idea, Meal, Soon, Step, Totals, Town }

// The store is five hours behind UTC, so it's 04:00 there.
pub fn with_server(scene: fn()) {
  scenarios.run(
    main,
    settings: ["MANAGER_NAME=mary", "MANAGER_PASSWORD=mary password", "TZ=EST5"],
    scene,
  )
}

test "the books follow a clock that's put right" with scenarios {
  with_server(() => {
    move_clock(400 * day)
    stock(log_in("mary"), "rice", 20)
    move_clock(-400 * day)

    clerk = log_in("mary")
    recount(clerk, "rice", 30)
    projection = clerk.get("/products/rice/projection")
    expect projection.text_at("days.0.date") == "2027-03-02"
      and projection.int_at("days.0.left") == 30
  })
}

test "shoppers get that notice even when the disk is too full to save it" with scenarios {
  with_server(() => {
    _ = publish_flour(log_in("mary"))
    wait(6 * day)
    set_disk_fault(:full)
    wait(day)
    expect on_flyer(0) == "" and notice(0).starts_with("The freight flight is delayed")

    // Nothing was saved of Monday, so it now counts as a day when the server was down.
    wait(day)
    expect on_flyer(0) == "8 Flour"
      and notice(0).ends_with("Tue 9 Mar to Sun 14 Mar: not on offer.")
  })
}

test "an offer stops at once, with a notice, if today's shelf can't meet it" with scenarios {
  with_server(() => {
    manager = log_in("mary")
    stock(manager, "rice", 40, reserve: 5)
    _ = draft(manager, deal("Curry", ["rice"], 10), to_wednesday)
    publish(manager)
    wait(8 * day)

    recount(manager, "rice", 15)
    expect on_flyer(0) == "8 Curry, 9 Curry"
    recount(manager, "rice", 14)
    expect on_flyer(0) == "8 Curry"
    expect notice(0)
      == "Stock is lower than we need, so our offer of Curry has changed. "
        + "Tue 9 Mar to Wed 10 Mar: not on offer."
  })
}

// Publishes ten bags of flour a day through next week, and waits until this long after the
// midnight that begins Tuesday the 9th.
fn run_flour_until_tuesday(time_of_day: Duration) -> TestClient {
  manager = log_in("mary")
  stock(manager, "flour", 200, usual: 2, reserve: 5)
  publish_in(manager, next_week, deal("Flour", ["flour"], 10))
  wait_until(9, time_of_day)
  manager
}

test "a closing count is last night's before noon, and today's from then on" with scenarios {
  time_of_day = each(30m, 11h + 59m, 12h, 23h + 59m)
  with_server(() => {
    recount(run_flour_until_tuesday(time_of_day), "flour", 5, after_closing)
    if time_of_day < 12h {
      expect on_flyer(0) == "8 Flour"
      expect notice(0).ends_with("changed. Tue 9 Mar to Sun 14 Mar: not on offer.")
    } else {
      expect on_flyer(0) == "8 Flour, 9 Flour"
      expect notice(0).ends_with("Wed 10 Mar to Sun 14 Mar: not on offer.")
    }
  })
}

test "a closing count is last night's if the clock has stepped back over midnight" with scenarios {
  with_server(() => {
    clerk = run_flour_until_tuesday(30m)
    move_clock(-hour)
    recount(clerk, "flour", 5, after_closing)
    expect on_flyer(0) == "8 Flour"
  })
}

test "a substitute that was on sale on a day that was never saved isn't promised again"
    with scenarios {
  with_server(() => {
    manager = log_in("mary")
    stock(manager, "oats", 16)
    _ = publish_flour(manager, ",\"substitute\":{deal("Oats", ["oats"], 8)}")
    wait(6 * day)
    set_disk_fault(:full)
    wait(day)
    expect on_flyer(0) == "8 Oats, 9 Oats"

    wait(day)
    set_disk_fault(:ok)
    wait(hour)
    expect on_flyer(0).ends_with("9 Oats")
    expect manager.get("/products/oats").int_at("lots.0.units") == 8
  })
}

test "stock that was counted while the clock was ahead runs down once it's put right"
    with scenarios {
  with_server(() => {
    move_clock(5 * day)
    wait(3s)
    stock(log_in("mary"), "rice", 100, usual: 10)
    move_clock(-5 * day)

    // Five days' sales leave 50. Turning the books back errs on the low side, by two days' more.
    expect log_in("mary").get("/products/rice/projection").int_at("days.4.opening") == 30
    wait(5 * day)
    expect log_in("mary").get("/products/rice").int_at("lots.0.units") == 30
  })
}

test "an offer whose week is no longer open when the clock is put right waits for that week"
    with scenarios {
  with_server(() => {
    move_clock(7 * day)
    manager = log_in("mary")
    stock(manager, "rice", 70)
    (early, late) = (next_week, "/flyers/2027-03-29")
    publish_in(manager, late, deal("Curry", ["rice"], 10))
    move_clock(-7 * day)

    // No projection reaches that week, so nothing would keep its rice from another offer.
    expect days_at(anonymous().get(late), "offers.0.days") == ""
    expect anonymous().get(late).text_at("notices.0.text")
      == "The store's calendar was wrong, so our offer of Curry has changed. "
        + "Mon 29 Mar to Sun 4 Apr: not on offer."

    publish_in(log_in("mary"), early, deal("Pilaf", ["rice"], 10), to_wednesday)
    move_clock(7 * day)
    expect days_at(anonymous().get(late), "offers.0.days")
      == "29 Curry, 30 Curry, 31 Curry, 1 Curry"
  })
}

test "a withdrawn offer doesn't come back when the clock is put right" with scenarios {
  with_server(() => {
    manager = log_in("mary")
    stock(manager, "rice", 999)
    id = draft(manager, deal("Curry", ["rice"], 10))
    publish(manager)
    move_clock(11 * day)
    expect manager.post("{next_week}/offers/{id}/withdraw", `{"reason":"a recall"}`).status() == 200
    move_clock(-3 * day)
    expect on_flyer(0) == "8 Curry"
  })
}

// Publishes ten curries a day through next week, from just enough rice, and waits for its Monday.
fn start_curry_week() {
  manager = log_in("mary")
  stock(manager, "rice", 70)
  publish_in(manager, next_week, deal("Curry", ["rice"], 10))
  wait(7 * day)
}

fn put_clock_ahead_and_right(by: Duration) {
  move_clock(by)
  wait(3s)
  move_clock(-by)
}

test "a limit that's set when the clock is put right is still there tomorrow, if nobody writes"
    with scenarios {
  with_server(() => {
    start_curry_week()
    put_clock_ahead_and_right(5 * day)
    expect on_flyer(0) == "8 Curry/5, 9 Curry/5"
    wait(day)
    expect on_flyer(0) == "8 Curry/5, 9 Curry/5"
  })
}

test "an offer that's cut when the clock is put right says so, and blames no flight"
    with scenarios {
  with_server(() => {
    start_curry_week()
    put_clock_ahead_and_right(5 * day)
    expect notice(0).starts_with("The store's calendar was wrong")
  })
}

test "a machine that starts with its clock reset loses no stock and no offer" with scenarios {
  with_server(() => {
    start_curry_week()
    stock(log_in("mary"), "tea", 500, usual: 2)
    wait(2 * day)
    before = anonymous().get(next_week).body

    kill()
    move_clock(-9_900 * day)
    start([])
    wait(2 * hour)
    move_clock(9_900 * day)
    wait(3s)
    expect log_in("mary").get("/products/tea").json_at("lots") == `[{"units":496}]`
    expect anonymous().get(next_week).body == before
  })
}

type Jump = Int where -9 <= it <= 9

test "whatever the clock has done, what shoppers are told on a day stands on the next" (
  jumps: [Jump; 3],
) with scenarios {
  with_server(() => {
    start_curry_week()
    path = "{next_week}/offers/{anonymous().get(next_week).text_at("offers.0.id")}/notices"
    for days in jumps {
      move_clock(days * day)
      wait(3s)
      told = json.decode<flyer.NoticeList>(anonymous().get(path).body).notices
      wait(day)
      later = json.decode<flyer.NoticeList>(anonymous().get(path).body).notices
      expect later.first_items(told.size) == told
    }
  })
}

test "reported sales come off once, and each day starts with no lines" with scenarios {
  with_server(() => {
    till = open_till()
    expect till.flour() == (120, 108)
    lines = `{"date":"2027-03-08","products":[{"sku":"flour","units":1,"final":false}],`
      + `"offers":[{"id":"ID","deals":4,"final":false}]}`.replace("ID", till.offer)
    for _ in 0..2 {
      expect till.send(flour_line(1) + till.deals_line(4)).body == lines
      expect till.flour() == (115, 108)
    }

    kill()
    start([])
    expect till.flour() == (115, 108) and till.clerk.get("/sales").body == lines

    till.report(3, 25)
    expect till.flour() == (92, 92) and notice_count() == 0
    wait_until(9, 8h)
    expect till.flour() == (92, 80)
    expect till.clerk.get("/sales").body == `{"date":"2027-03-09","products":[],"offers":[]}`
    expect till.send(flour_line(1), on: 9).int_at("offers.size") == 0 and till.flour() == (91, 80)
  })
}

test "brisk sales limit an offer's later days, and a correction lifts that" with scenarios {
  with_server(() => {
    till = open_till()
    till.report(3, 30)
    expect till.flour() == (87, 87) and notice_count() == 1
    expect on_flyer(0) == "8 Flour, 9 Flour, 10 Flour, {flour_days(11, 14, 9)}"

    till.report(none, 3)
    expect till.flour() == (114, 107) and notice_count() == 2
    expect on_flyer(0) == "8 Flour, 9 Flour, 10 Flour, 11 Flour, 12 Flour, 13 Flour, 14 Flour"
  })
}

test "a final line has no rest, until it's sent again without that" with scenarios {
  with_server(() => {
    till = open_till(time_of_day: 11h + 59m)
    refusal = till.send(till.deals_line(4) + final)
    expect refusal.status() == 409 and refusal.text_at("error") == "before_noon"

    wait_until(8, 18h)
    till.report(none, 4, final)
    expect till.flour() == (116, 114)
    till.report(0, none, final)
    expect till.flour() == (116, 116)
    till.report(none, 4)
    expect till.flour() == (116, 110)

    lines = till.clerk.get("/sales")
    expect lines.json_at("products.0.final") == "true"
      and lines.json_at("offers.0.final") == "false"
  })
}

test "only changes in the total since a count move the stock" with scenarios {
  with_server(() => {
    till = open_till()
    till.report(1, 4)
    recount(till.clerk, "flour", 110)
    expect till.flour() == (110, 103)
    for (units, deals, left) in [(0, 5, 110), (2, 12, 101), (0, 0, 110), (1, 4, 105)] {
      till.report(units, deals)
      expect till.flour().0 == left
    }

    wait_until(8, 18h)
    recount(till.clerk, "flour", 100, after_closing)
    till.report(2, 12, final)
    expect till.flour() == (100, 100)
  })
}

test "reported sales take the soonest to expire, then today's cargo, and never go below none"
    with scenarios {
  is_flight_entered_first = each(false, true)
  with_server(() => {
    till = open_till()
    lots = `{"lots":[{"units":20,"expires":"2027-03-08"},{"units":100}]}`
    expect till.clerk.put("/products/flour/stock", lots).status() == 200
    for (units, left) in [
      (25, `[{"units":95}]`),
      (5, `[{"units":15,"expires":"2027-03-08"},{"units":100}]`),
      (106, `[{"units":14}]`),
    ] {
      expect anonymous().get("/flyer").text_at("offers.0.today.title") == "Flour"
      till.report(units, none)
      expect till.clerk.get("/products/flour").json_at("lots") == left
    }

    expect on_flyer(0) == ""
      and notice(0).ends_with("changed. Mon 8 Mar to Sun 14 Mar: not on offer.")

    // A flight that's due holds up no report.
    if not is_flight_entered_first { till.report(500, none) }
    flight = expect_flight(till.clerk, 8, "flour", 450)
    till.report(500, none)
    expect till.clerk.get("/products/flour").json_at("lots") == "[]" and till.flour() == (0, 60)

    expect till.clerk.post("{flight}/land", `{}`).status() == 200
    till.report(500, 0, final)
    expect till.flour() == (70, 70)

    // The stop lasts the day, even if it was a mistake.
    till.report(0, 0)
    expect on_flyer(0).starts_with("9 Flour")
  })
}

test "deals take the goods that the day opened with, even once the offer is withdrawn"
    with scenarios {
  with_server(() => {
    manager = log_in("mary")
    stock(manager, "rice", 200)
    rice = deal("Rice", ["rice"], 10).replace(`"units":1`, `"units":2`)
    _ = publish_flour(manager, ",\"substitute\":{rice}")
    wait_until(8, 14h)
    till = Till { clerk: manager, offer: anonymous().get("/flyer").text_at("offers.0.id") }
    till.report(none, 3)
    expect units_in_store(manager, "rice") == 194 and till.flour() == (5, 5)

    withdrawal = manager.post("{next_week}/offers/{till.offer}/withdraw", `{"reason":"a recall"}`)
    expect withdrawal.status() == 200
    till.report(none, 5)
    expect units_in_store(manager, "rice") == 190 and openings(manager, "rice")[0] == 180

    wait_until(9, 14h)
    refusal = till.send(till.deals_line(1), on: 9)
    expect refusal.status() == 409 and refusal.text_at("error") == "not_on_sale"
  })
}

test "an offer is sold out while today's deals reach its limit, with no notice" with scenarios {
  with_server(() => {
    till = open_till(`,"daily_limit":6`)
    for (deals, has_reached) in [(5, false), (6, true), (7, true), (5, false), (6, true)] {
      till.report(none, deals)
      expect is_sold_out() == has_reached and notice_count() == 0
    }

    wait_until(9, 1m)
    expect not is_sold_out()
  })
}

test "an offer with no limit never sells out" with scenarios {
  with_server(() => {
    open_till().report(none, 25)
    expect not is_sold_out()
  })
}

test "a substitute sells out at its own limit" with scenarios {
  with_server(() => {
    manager = log_in("mary")
    stock(manager, "oats", 6)
    _ = publish_flour(manager, ",\"substitute\":{deal("Oats", ["oats"], 8)}")
    wait_until(8, 14h)
    till = Till { clerk: manager, offer: anonymous().get("/flyer").text_at("offers.0.id") }
    for deals in [5, 6] {
      till.report(none, deals)
      expect on_flyer(0) == "8 Oats/6" and is_sold_out() == (deals == 6)
    }
  })
}

test "an offer with no limit stops for the day once its shelf is empty" with scenarios {
  with_server(() => {
    till = open_till(reserve: 0)
    till.report(2, 117)
    expect till.flour().0 == 1 and on_flyer(0) == "8 Flour" and notice_count() == 1

    till.report(2, 118)
    expect on_flyer(0) == "" and notice_count() == 2
    expect notice(0)
      == "Stock is lower than we need, so our offer of Flour has changed. "
        + "Mon 8 Mar to Sun 14 Mar: not on offer."

    till.report(2, 10)
    expect on_flyer(0).starts_with("9 Flour")
  })
}

test "an empty shelf doesn't stop an offer while its own line is final" with scenarios {
  with_server(() => {
    till = open_till(reserve: 0)
    till.report(2, 117)
    till.report(2, 118, final)
    expect on_flyer(0) == "8 Flour"
    till.report(none, 118)
    expect on_flyer(0) == ""
  })
}

test "a closing report that leaves less than the reserve doesn't take off the day" with scenarios {
  with_server(() => {
    till = open_till(time_of_day: 20h)
    till.report(2, 114, final)
    expect till.flour().0 == 4 and on_flyer(0) == "8 Flour" and notice_count() == 1
    wait_until(9, 8h)
    expect on_flyer(0) == "8 Flour"
  })
}

test "a day that's reopened by a report is judged again, and a stop still lasts" with scenarios {
  with_server(() => {
    till = open_till(time_of_day: 20h)
    till.report(2, 114, final)
    till.report(2, 114)
    expect on_flyer(0) == "" and notice_count() == 2
    till.report(2, 114, final)
    expect on_flyer(0) == "" and notice_count() == 2
  })
}

test "a count below the reserve keeps the day only while it's the closing count" with scenarios {
  is_closed_first = each(true, false)
  with_server(() => {
    clerk = open_till(time_of_day: 20h).clerk
    if is_closed_first {
      recount(clerk, "flour", 4, after_closing)
      expect on_flyer(0) == "8 Flour" and notice_count() == 1
    }

    recount(clerk, "flour", 4)
    expect on_flyer(0) == ""
  })
}

test "an empty shelf leaves an offer with a limit sold out" with scenarios {
  with_server(() => {
    open_till(`,"daily_limit":6`, reserve: 0).report(2, 118)
    expect on_flyer(0) == "8 Flour/6" and is_sold_out()
  })
}

test "one more deal needs all of its goods, but for those that were counted at closing"
    with scenarios {
  with_server(() => {
    manager = log_in("mary")
    for sku in ["flour", "rice"] { stock(manager, sku, 200) }
    till = Till {
      clerk: manager,
      offer: draft(manager, deal("Cakes", ["flour", "rice", "rice"], 10)),
    }

    publish(manager)
    wait_until(8, 18h)
    till.report(none, 10)

    recount(manager, "flour", 0, after_closing)
    recount(manager, "rice", 2)
    expect on_flyer(0) == "8 Cakes"
    recount(manager, "rice", 1)
    expect on_flyer(0) == ""
  })
}

test "a substitute with no limit stops when its own goods run out" with scenarios {
  with_server(() => {
    manager = log_in("mary")
    stock(manager, "oats", 9)
    _ = publish_flour(manager, ",\"substitute\":{deal("Oats", ["oats"], 8)}")
    wait_until(8, 14h)
    till = Till { clerk: manager, offer: anonymous().get("/flyer").text_at("offers.0.id") }
    till.report(5, 8)
    expect on_flyer(0) == "8 Oats"
    till.report(5, 9)
    expect on_flyer(0) == ""
  })
}

test "shoppers can't tell what has sold, short of a limit or past it" with scenarios {
  set_time_limit(2m)
  (fewer, more) = each((0, 5), (6, 9))
  two_worlds.run(with_server, worlds => {
    till = open_till(`,"daily_limit":6`)
    _ = worlds.secretly_either(
      owner: till.clerk,
      outsiders: [anonymous()],
      () => till.send(till.deals_line(fewer)),
      () => till.send(flour_line(7) + till.deals_line(more) + final),
    )

    expect is_sold_out() == (fewer == 6) and notice_count() == 0
  })
}

test "a report that's refused changes nothing" with scenarios {
  with_server(() => {
    till = open_till()
    manager = log_in("mary")
    stock(manager, "tea", 70)
    publish_in(manager, "/flyers/2027-03-15", deal("Tea", ["tea"], 10))
    later = Till { ..till, offer: anonymous().get("/flyers/2027-03-15").text_at("offers.0.id") }

    (good, deals) = (flour_line(1), till.deals_line(4))
    for (on, fields, status, code) in [
      (7, good, 409, "wrong_day"),
      (9, good, 409, "wrong_day"),
      (8, good.replace("]", `,{"sku":"salt","units":1}]`), 400, "unknown_product"),
      (8, good.replace("]", `,{"sku":"flour","units":1}]`), 400, "listed_twice"),
      (8, good + deals.replace("]", ",{deals.cut('[').1 else ""}"), 400, "listed_twice"),
      (8, good + later.deals_line(1), 409, "not_on_sale"),
      (8, good + Till { ..till, offer: "x".repeat(9_000) }.deals_line(1), 409, "not_on_sale"),
    ] {
      refusal = till.send(fields, on)
      expect refusal.status() == status and refusal.text_at("error") == code
    }

    for total in [-1, 1_000_001] {
      expect till.send(flour_line(total)).status() == 400
      expect till.send(till.deals_line(total)).status() == 400
    }

    expect Till { ..till, clerk: anonymous() }.send(good).status() == 401
    expect anonymous().get("/sales").status() == 401
    expect till.flour() == (120, 108) and till.clerk.get("/sales").int_at("products.size") == 0
  })
}

test "a report may have 2,000 of the longest lines in each list" with scenarios {
  (products, offers) = each((2_000, 2_000), (2_001, 0), (0, 2_001))
  with_server(() => {
    till = Till { clerk: log_in("mary"), offer: "" }
    (product, offer) = (`{"sku": "NAME", "units": 1000000}`, `{"id": "NAME", "deals": 1000000}`)
    fields = ",\"products\":[{List.filled(products, product).join(",\n")}],\"offers\":[{List.filled(offers, offer).join(",\n")}]"
    reply = till.send(fields.replace("NAME", "x".repeat(40)), on: 1)
    expect reply.text_at("error") == if products == offers { "not_on_sale" } else { "bad_request" }
  })
}

test "when two tills send the same total as a clerk counts, it comes off at most once"
    with scenarios {
  with_server(() => {
    till = open_till()
    statuses = simulate(only: [], () => tasks.map_index(3, at => {
      reply = if at == 0 { send_count(till.clerk, "flour", 110) } else { till.send(flour_line(7)) }
      reply.status()
    }))

    expect statuses == [200, 200, 200] and till.flour().0 is 103 | 110
  })
}

test "whatever fails, a report, its stock and its notice are saved together" with scenarios {
  with_server(() => {
    till = open_till()
    reply = simulate(() => till.send(flour_line(3) + till.deals_line(30)))

    is_saved = till.clerk.get("/sales").int_at("offers.size") == 1
    if reply.end is :status(200) { expect is_saved }
    expect (till.flour().0, notice_count()) == if is_saved { (87, 1) } else { (120, 0) }
    till.report(3, 30)
    expect (till.flour().0, notice_count()) == (87, 1)
  })
}

// On Friday the 5th, publishes flour at 42.99 through next week. Returns the offer's path.
fn publish_wrong_price(manager: TestClient, more: Str = "") -> Text {
  wait_until(5, 9h)
  stock(manager, "flour", 500, usual: 2, reserve: 5)
  stock(manager, "rice", 200)
  id = draft(manager, deal("Flour", ["flour"], 10).replace("9.50", "42.99"), more)
  publish(manager)
  "{next_week}/offers/{id}"
}

const right_price = `{"price":24.99}`

// Sums up the first offer's prices, as in "2.00: 3 at 1.00, 4 at 2.00" for its own and its days'.
fn prices_on_flyer() -> Text {
  offer = json.decode<flyer.Flyer>(anonymous().get(next_week).body).offers[0]
  runs = offer.days.chunks_by(sale => sale.price).map(run => "{run.size} at {run[0].price}")
  "{offer.price}: {runs.join(", ")}"
}

test "the manager corrects a price, with one notice" with scenarios {
  with_server(() => {
    manager = log_in("mary")
    offer = publish_wrong_price(manager)
    projection = manager.get("/products/flour/projection").body
    reply = manager.patch(offer, right_price)
    expect reply.status() == 200 and prices_on_flyer() == "24.99: 7 at 24.99"
    expect notice(0)
      == "We have corrected a price, so our offer of Flour has changed. "
        + "Mon 8 Mar to Sun 14 Mar: Flour at 24.99."
    expect manager.get("/products/flour/projection").body == projection

    expect manager.patch(offer, right_price).body == reply.body
    kill()
    start([])
    expect anonymous().get(next_week).body == reply.body and notice_count() == 1

    expect manager.patch(offer, `{"price":42.99}`).status() == 200
    expect prices_on_flyer() == "42.99: 7 at 42.99" and notice_count() == 2
  })
}

test "days that are lost and put back keep a corrected price" with scenarios {
  with_server(() => {
    manager = log_in("mary")
    expect manager.patch(publish_wrong_price(manager), right_price).status() == 200
    recount(manager, "flour", 0)
    expect on_flyer(0) == ""
    recount(manager, "flour", 500)
    expect prices_on_flyer() == "24.99: 7 at 24.99" and notice(0).ends_with("Flour at 24.99.")
  })
}

test "correcting today's price leaves its limit, the stock and the till's lines" with scenarios {
  with_server(() => {
    manager = log_in("mary")
    offer = publish_wrong_price(manager, `,"daily_limit":6`)
    wait_until(8, 14h)
    till = Till { clerk: manager, offer: anonymous().get("/flyer").text_at("offers.0.id") }
    till.report(none, 6)
    paths = ["/products/flour", "/products/flour/projection", "/sales"]
    (before, bags) = (paths.map(path => manager.get(path).body), till.flour().0)

    expect manager.patch(offer, right_price).json_at("offers.0.today")
      == `{"date":"2027-03-08","title":"Flour","price":24.99,"daily_limit":6,"sold_out":true}`
    expect paths.map(path => manager.get(path).body) == before
    till.report(none, 7)
    expect till.flour().0 == bags - 1
  })
}

test "the manager corrects the price of a substitute that's on sale" with scenarios {
  with_server(() => {
    manager = log_in("mary")
    offer = publish_wrong_price(manager, or_rice)
    recount(manager, "flour", 0)
    expect manager.patch(offer, cheaper_rice).status() == 200
    expect prices_on_flyer() == "42.99: 7 at 12.50"
    expect notice(0)
      == "We have corrected a price, so our offer of Flour has changed. "
        + "Mon 8 Mar to Sun 14 Mar: Rice at 12.50 instead."

    expect manager.patch(offer, right_price).status() == 200
    expect prices_on_flyer() == "24.99: 7 at 12.50" and notice_count() == 3
  })
}

test "shoppers learn nothing of a substitute's corrected price until it's on sale" with scenarios {
  with_server(() => {
    manager = log_in("mary")
    offer = publish_wrong_price(manager, or_rice)
    before = anonymous().get(next_week).body
    expect manager.patch(offer, cheaper_rice).body == before and notice_count() == 0

    kill()
    start([])
    recount(manager, "flour", 0)
    expect prices_on_flyer() == "42.99: 7 at 12.50"
      and notice(0).ends_with("Rice at 12.50 instead.")
  })
}

test "days that have passed and earlier notices keep their prices" with scenarios {
  with_server(() => {
    manager = log_in("mary")
    offer = publish_wrong_price(manager)
    for units in [0, 500] { recount(manager, "flour", units) }
    wait_until(10, 14h)
    expect manager.patch(offer, right_price).status() == 200
    wait_until(11, 14h)
    expect manager.patch(offer, `{"price":0}`).status() == 200
    expect prices_on_flyer() == "0.00: 2 at 42.99, 1 at 24.99, 4 at 0.00"

    expect manager.post("{offer}/withdraw", `{"reason":"a recall"}`).status() == 200
    expect prices_on_flyer() == "0.00: 2 at 42.99, 1 at 24.99"
    told = anonymous().get("{offer}/notices")
    expect told.text_at("notices.1.text")
      .ends_with("changed. Mon 8 Mar to Sun 14 Mar: Flour at 42.99.")
    expect told.text_at("notices.2.text")
      .ends_with("changed. Wed 10 Mar to Sun 14 Mar: Flour at 24.99.")
  })
}

test "a wrong price doesn't come back when the clock is put right" with scenarios {
  with_server(() => {
    manager = log_in("mary")
    offer = publish_wrong_price(manager)
    move_clock(7 * day)
    expect manager.patch(offer, right_price).status() == 200
    expect prices_on_flyer() == "24.99: 4 at 42.99, 3 at 24.99"

    move_clock(-3 * day)
    expect prices_on_flyer() == "24.99: 1 at 42.99, 6 at 24.99"
    expect notice(0)
      == "The store's calendar was wrong, so our offer of Flour has changed. "
        + "Tue 9 Mar to Sun 14 Mar: Flour at 24.99."
  })
}

test "a correction of prices that's refused changes nothing" with scenarios {
  with_server(() => {
    manager = log_in("mary")
    offer = publish_wrong_price(manager)
    expect anonymous().patch(offer, right_price).status() == 401
    expect hire(manager, "carl").patch(offer, right_price).status() == 403
    unpublished = "{next_week}/offers/{draft(manager, deal("Rice", ["rice"], 1))}"
    for path in [unpublished, offer.replace("03-08", "03-15")] {
      expect manager.patch(path, right_price).status() == 404
    }

    for form in [
      `{}`,
      `{"price":null}`,
      `{"price":-1}`,
      `{"price":1.999}`,
      `{"price":1000000.01}`,
      `{"price":24.99,"substitute_price":12.50}`,
    ] {
      expect manager.patch(offer, form).status() == 400
    }

    expect prices_on_flyer() == "42.99: 7 at 42.99" and notice_count() == 0
  })
}

test "the price of an offer that's withdrawn or has ended can't be corrected" with scenarios {
  is_withdrawn = each(true, false)
  with_server(() => {
    manager = log_in("mary")
    offer = publish_wrong_price(manager)
    if is_withdrawn {
      expect manager.post("{offer}/withdraw", `{"reason":"a recall"}`).status() == 200
    } else {
      wait_until(15, 1m)
    }

    for form in [right_price, `{"price":42.99}`, `{"price":-1}`] {
      refusal = manager.patch(offer, form)
      expect refusal.status() == 409 and refusal.text_at("error") == "offer_over"
    }
  })
}

test "when both prices are corrected as a clerk counts, neither is lost" with scenarios {
  with_server(() => {
    manager = log_in("mary")
    offer = publish_wrong_price(manager, or_rice)
    statuses = simulate(only: [], () => tasks.map_index(3, at => match at {
      0 => send_count(manager, "flour", 0).status()
      1 => manager.patch(offer, right_price).status()
      else => manager.patch(offer, cheaper_rice).status()
    }))

    expect statuses == [200, 200, 200] and prices_on_flyer() == "24.99: 7 at 12.50"
  })
}

test "whatever fails, a price and its notice are saved together" with scenarios {
  with_server(() => {
    manager = log_in("mary")
    offer = publish_wrong_price(manager)
    reply = simulate(() => manager.patch(offer, right_price))

    is_saved = notice_count() == 1
    if reply.end is :status(200) { expect is_saved }
    expect prices_on_flyer() == if is_saved { "24.99: 7 at 24.99" } else { "42.99: 7 at 42.99" }
  })
}

test "a substitute's price gets a notice only while it has a day from today on" with scenarios {
  with_server(() => {
    manager = publish_flour_or_rice()
    offer = "{next_week}/offers/{anonymous().get(next_week).text_at("offers.0.id")}"
    recount(manager, "flour", 0)
    wait_until(10, 14h)
    recount(manager, "flour", 500)
    expect on_flyer(0) == "{days_of("Rice", 8, 10)}, {days_of("Flour", 11, 14)}"
    expect manager.patch(offer, cheaper_rice).status() == 200 and notice_count() == 3

    wait_until(12, 14h)
    before = anonymous().get(next_week).body
    expect manager.patch(offer, `{"substitute_price":11}`).status() == 200
    expect anonymous().get(next_week).body == before and notice_count() == 3
  })
}

// Shoppers read the flyer and its notices now, and after a delay. They read them again when that
// flight is overdue and the disk is full, since such a read works out the redraft for itself.
fn watch_a_delay(manager: TestClient, flight: Str) {
  path = "{next_week}/offers/{anonymous().get(next_week).text_at("offers.0.id")}/notices"
  move_flight(manager, flight, 9)
  expect anonymous().get(path).int_at("notices.size") == 1

  set_disk_fault(:full)
  move_clock(9 * day)
  wait(3s)
  expect anonymous().get(path).int_at("notices.size") == 2
  expect anonymous().get("/flyer").int_at("offers.size") == 1
  set_disk_fault(:ok)
}

test "shoppers can't tell that there's a draft" with scenarios {
  set_time_limit(2m)
  two_worlds.run(with_server, worlds => {
    manager = log_in("mary")
    stock(manager, "tea", 0)
    held = worlds.secretly(owner: manager, outsiders: [anonymous()], () => {
      manager.post("{next_week}/drafts", draft_form(deal("Tea", ["tea"], 3)))
    })

    watch_a_delay(manager, publish_flour(manager))
    _ = anonymous().get("{next_week}/offers/{held.text_at("id")}/notices")
  })
}

test "shoppers can't tell the stock, sales, reserve or cargo behind an offer that's covered"
    with scenarios {
  set_time_limit(2m)
  (path, first, second) = each(
    (
      "/products/rice/stock",
      `{"lots":[{"units":500}]}`,
      `{"lots":[{"units":90,"expires":"2027-04-01"}]}`,
    ),
    (
      "/products/rice",
      `{"name":"Rice","usual_sales":[1,1,1,1,1,1,1],"reserve":0}`,
      `{"name":"Basmati","usual_sales":[2,2,2,2,2,2,9],"reserve":30}`,
    ),
    ("/flights", flight_form(3, cargo_of("rice", 1)), flight_form(20, cargo_of("flour", 99))),
  )

  two_worlds.run(with_server, worlds => {
    manager = log_in("mary")
    stock(manager, "rice", 500)
    stock(manager, "flour", 0)
    flight = expect_flight(manager, 7, "flour", 70)
    _ = worlds.secretly_either(
      owner: manager,
      outsiders: [anonymous()],
      () => if path == "/flights" { manager.post(path, first) } else { manager.put(path, first) },
      () => if path == "/flights" { manager.post(path, second) } else { manager.put(path, second) },
    )

    _ = draft(manager, deal("Rice cakes", ["rice", "flour"], 10))
    publish(manager)
    watch_a_delay(manager, flight)
  })
}

test "shoppers can't tell what substitute an offer has, until it's on sale" with scenarios {
  set_time_limit(2m)
  two_worlds.run(with_server, worlds => {
    manager = log_in("mary")
    for sku in ["flour", "oats"] { stock(manager, sku, 0) }
    flight = expect_flight(manager, 7, "flour", 70)
    flour = deal("Flour", ["flour"], 10)
    path = "{next_week}/drafts/{draft(manager, flour)}"
    _ = worlds.secretly(owner: manager, outsiders: [anonymous()], () => {
      _ = manager.put(path, draft_form(flour, ",\"substitute\":{deal("Oats", ["oats"], 8)}"))
      manager.get("{next_week}/drafts")
    })

    publish(manager)
    watch_a_delay(manager, flight)
  })
}

test "shoppers can't tell that an unused substitute's price was corrected" with scenarios {
  set_time_limit(2m)
  two_worlds.run(with_server, worlds => {
    manager = log_in("mary")
    stock(manager, "rice", 0)
    flight = publish_flour(manager, or_rice)
    offer = "{next_week}/offers/{anonymous().get(next_week).text_at("offers.0.id")}"

    // The owner has to see a difference, and no route shows that price, so they add a product too.
    _ = worlds.secretly(owner: manager, outsiders: [anonymous()], () => {
      stock(manager, "tea", 0)
      reply = manager.patch(offer, cheaper_rice)
      expect reply.status() == 200
      reply
    })

    watch_a_delay(manager, flight)
  })
}

// There's one store, whose staff share everything. This sends each route a request that works.
fn set_up_staff(name: Str) -> Customer {
  manager = log_in("mary")
  (clerk, leaver) = (hire(manager, name), hire(manager, "{name}2"))
  _ = leaver.post("/logout", "")
  passwords =
    json.object().put("old_password", "{name}3 password").put("new_password", "a better one")
  _ = hire(manager, "{name}3").post("/password", passwords.finish())

  stock(clerk, name, 9, usual: 1, reserve: 2)
  (landed, canceled) = (expect_flight(clerk, 1, name, 20), expect_flight(clerk, 9, name, 20))
  _ = expect_flight(clerk, 10, name, 20)

  offer = draft(clerk, deal(name, [name], 2), ",\"substitute\":{deal(name, [name], 1)}")
  _ = draft(clerk, deal(name, [name], 1))
  publish(manager)
  form = draft_form(deal(name, [name], 3), `,"starts":"2027-03-09","ends":"2027-03-12"`)
  unpublished = clerk.post("{next_week}/drafts", form).text_at("id")
  _ = clerk.put("{next_week}/drafts/{unpublished}", form)

  lines = ",\"products\":{cargo_of(name, 3)},\"offers\":[],\"final\":false"
  _ = Till { clerk, offer }.send(lines, on: 1)
  _ = clerk.post("{landed}/land", `{}`)
  move_flight(clerk, canceled, 12)
  _ = clerk.post("{canceled}/cancel", "")
  _ = manager.patch("{next_week}/offers/{offer}", `{"price":8.50,"substitute_price":7.50}`)
  _ = manager.post("{next_week}/offers/{offer}/withdraw", `{"reason":"a recall"}`)
  _ = anonymous().get("{next_week}/offers/{offer}/notices")

  Customer {
    people: [manager, clerk],
    refused: [
      (leaver, "/* except /flyer /flyers/:week /flyers/:week/offers/:id/notices /login /healthz"),
      (clerk, "/clerks/*"),
      (clerk, "POST /flyers/:week/publish"),
      (clerk, "POST /flyers/:week/offers/*"),
      (clerk, "PATCH /flyers/:week/offers/:id"),
    ],
  }
}

test "clerks can't do the manager's work, and strangers can't do theirs" with scenarios {
  set_time_limit(5m)
  access_test.run(with_server, set_up_staff, [
    :shared("/*"),
    :shared_reply("GET /flyer"),  // The flyer and its notices are for everyone.
    :shared_reply("GET /flyers/:week"),
    :shared_reply("GET /flyers/:week/offers/:id/notices"),
  ])
}

// This sends generated requests, and fails if one breaks a rule, causes a panic or gets a 500.
test "no sequence of requests breaks a rule" (seed: request_search.Seed) with scenarios {
  set_time_limit(5m)
  request_search.run(with_server, seed, set_up_staff)
}

// Returns a town whose offers compete for the shelves, and lean on a flight that's due today.
fn busy_town() -> Town {
  var store = Town()
  (dry, fresh) = (Batch { units: 80, life: none }, Batch { units: 30, life: 9 })
  for item in 0..3 {
    store.take_step(:count(item, [dry, fresh], closing_count_at: none))
  }

  store.take_step(:book_flight([(2, Batch { units: 60, life: 9 }), (1, dry)], 2))
  store.take_step(:publish(Idea {
    meal: Meal { goods: [(1, 1), (2, 2)], demand: 4 },
    substitute: Meal { goods: [(0, 2), (1, 1)], demand: 3 },
  }))

  store.take_step(:publish(Idea { meal: Meal { goods: [(0, 1), (2, 1)], demand: 3 } }))
  store.take_step(:pass_days(2))
  expect store.deals_sold == 7
  store
}

test "whatever happens, shoppers find what the flyer promises" (steps: [Step; 14]) with scenarios {
  set_time_limit(5m)
  with_server(() => {
    var store = busy_town()
    for step in steps { store.take_step(step) }
    for _ in 0..3 { store.take_step(:pass_days(4)) }
  })
}

test "whatever happens between the till's reports, the books match the shelves" (
  steps: [(Totals, Step); 8],
) with scenarios {
  set_time_limit(5m)
  with_server(() => {
    var store = busy_town()
    for (totals, step) in steps {
      store.take_step(:report(totals))
      store.take_step(step)
    }

    store.take_step(:pass_days(1))
  })
}

test "whatever happens between corrections, the flyer has the manager's prices" (
  steps: [(Soon, Soon?, Soon?, Step); 6],
) with scenarios {
  set_time_limit(5m)
  with_server(() => {
    var store = busy_town()
    for (at, deal_price, substitute_price, step) in steps {
      store.take_step(:correct_prices(at, deal_price, substitute_price))
      store.take_step(step)
    }

    store.take_step(:pass_days(1))
  })
}
