// These tests run the real server on a simulated network, disk and clock. Each starts on Monday
// 2027-03-01, just after 09:00 UTC.
import json
import server/access_test { Customer }
import server/request_search
import server/scenarios {
  TestClient, anonymous, day, hour, kill, move_clock, set_disk_fault, start, wait,
}
import server/two_worlds
import ./flyer
import ./scenes/steps {
  Till, cargo_of, cheaper_rice, days_at, deal, draft, draft_form, expect_flight, final, flight_form,
  flour_line, hire, is_sold_out, log_in, move_flight, next_week, notice, notice_count, on_flyer,
  open_till, or_rice, publish, publish_flour, publish_in, recount, stock, to_wednesday,
}
import ./town { Batch, Idea, Meal, Soon, Step, Totals, Town }

// The store is five hours behind UTC, so it's 04:00 there.
pub fn with_server(scene: fn()) {
  scenarios.run(
    main,
    settings: ["MANAGER_NAME=mary", "MANAGER_PASSWORD=mary password", "TZ=EST5"],
    scene,
  )
}

test "the books follow a clock that's put right" with scenarios {
  with_server(() => {
    move_clock(400 * day)
    stock(log_in("mary"), "rice", 20)
    move_clock(-400 * day)

    clerk = log_in("mary")
    recount(clerk, "rice", 30)
    projection = clerk.get("/products/rice/projection")
    expect projection.text_at("days.0.date") == "2027-03-02"
      and projection.int_at("days.0.left") == 30
  })
}

test "shoppers get that notice even when the disk is too full to save it" with scenarios {
  with_server(() => {
    _ = publish_flour(log_in("mary"))
    wait(6 * day)
    set_disk_fault(:full)
    wait(day)
    expect on_flyer(0) == "" and notice(0).starts_with("The freight flight is delayed")

    // Nothing was saved of Monday, so it now counts as a day when the server was down.
    wait(day)
    expect on_flyer(0) == "8 Flour"
      and notice(0).ends_with("Tue 9 Mar to Sun 14 Mar: not on offer.")
  })
}

test "a substitute that was on sale on a day that was never saved isn't promised again"
    with scenarios {
  with_server(() => {
    manager = log_in("mary")
    stock(manager, "oats", 16)
    _ = publish_flour(manager, ",\"substitute\":{deal("Oats", ["oats"], 8)}")
    wait(6 * day)
    set_disk_fault(:full)
    wait(day)
    expect on_flyer(0) == "8 Oats, 9 Oats"

    wait(day)
    set_disk_fault(:ok)
    wait(hour)
    expect on_flyer(0).ends_with("9 Oats")
    expect manager.get("/products/oats").int_at("lots.0.units") == 8
  })
}

test "stock that was counted while the clock was ahead runs down once it's put right"
    with scenarios {
  with_server(() => {
    move_clock(5 * day)
    wait(3s)
    stock(log_in("mary"), "rice", 100, usual: 10)
    move_clock(-5 * day)

    // Five days' sales leave 50. Turning the books back errs on the low side, by two days' more.
    expect log_in("mary").get("/products/rice/projection").int_at("days.4.opening") == 30
    wait(5 * day)
    expect log_in("mary").get("/products/rice").int_at("lots.0.units") == 30
  })
}

test "an offer whose week is no longer open when the clock is put right waits for that week"
    with scenarios {
  with_server(() => {
    move_clock(7 * day)
    manager = log_in("mary")
    stock(manager, "rice", 70)
    (early, late) = (next_week, "/flyers/2027-03-29")
    publish_in(manager, late, deal("Curry", ["rice"], 10))
    move_clock(-7 * day)

    // No projection reaches that week, so nothing would keep its rice from another offer.
    expect days_at(anonymous().get(late), "offers.0.days") == ""
    expect anonymous().get(late).text_at("notices.0.text")
      == "The store's calendar was wrong, so our offer of Curry has changed. "
        + "Mon 29 Mar to Sun 4 Apr: not on offer."

    publish_in(log_in("mary"), early, deal("Pilaf", ["rice"], 10), to_wednesday)
    move_clock(7 * day)
    expect days_at(anonymous().get(late), "offers.0.days")
      == "29 Curry, 30 Curry, 31 Curry, 1 Curry"
  })
}

test "a withdrawn offer doesn't come back when the clock is put right" with scenarios {
  with_server(() => {
    manager = log_in("mary")
    stock(manager, "rice", 999)
    id = draft(manager, deal("Curry", ["rice"], 10))
    publish(manager)
    move_clock(11 * day)
    expect manager.post("{next_week}/offers/{id}/withdraw", `{"reason":"a recall"}`).status() == 200
    move_clock(-3 * day)
    expect on_flyer(0) == "8 Curry"
  })
}

// Publishes ten curries a day through next week, from just enough rice, and waits for its Monday.
fn start_curry_week() {
  manager = log_in("mary")
  stock(manager, "rice", 70)
  publish_in(manager, next_week, deal("Curry", ["rice"], 10))
  wait(7 * day)
}

fn put_clock_ahead_and_right(by: Duration) {
  move_clock(by)
  wait(3s)
  move_clock(-by)
}

test "a limit that's set when the clock is put right is still there tomorrow, if nobody writes"
    with scenarios {
  with_server(() => {
    start_curry_week()
    put_clock_ahead_and_right(5 * day)
    expect on_flyer(0) == "8 Curry/5, 9 Curry/5"
    wait(day)
    expect on_flyer(0) == "8 Curry/5, 9 Curry/5"
  })
}

test "an offer that's cut when the clock is put right says so, and blames no flight"
    with scenarios {
  with_server(() => {
    start_curry_week()
    put_clock_ahead_and_right(5 * day)
    expect notice(0).starts_with("The store's calendar was wrong")
  })
}

test "a machine that starts with its clock reset loses no stock and no offer" with scenarios {
  with_server(() => {
    start_curry_week()
    stock(log_in("mary"), "tea", 500, usual: 2)
    wait(2 * day)
    before = anonymous().get(next_week).body

    kill()
    move_clock(-9_900 * day)
    start([])
    wait(2 * hour)
    move_clock(9_900 * day)
    wait(3s)
    expect log_in("mary").get("/products/tea").json_at("lots") == `[{"units":496}]`
    expect anonymous().get(next_week).body == before
  })
}

type Jump = Int where -9 <= it <= 9

test "whatever the clock has done, what shoppers are told on a day stands on the next" (
  jumps: [Jump; 3],
) with scenarios {
  with_server(() => {
    start_curry_week()
    path = "{next_week}/offers/{anonymous().get(next_week).text_at("offers.0.id")}/notices"
    for days in jumps {
      move_clock(days * day)
      wait(3s)
      told = json.decode<flyer.NoticeList>(anonymous().get(path).body).notices
      wait(day)
      later = json.decode<flyer.NoticeList>(anonymous().get(path).body).notices
      expect later.first_items(told.size) == told
    }
  })
}

test "shoppers can't tell what has sold, short of a limit or past it" with scenarios {
  set_time_limit(2m)
  (fewer, more) = each((0, 5), (6, 9))
  two_worlds.run(with_server, worlds => {
    till = open_till(`,"daily_limit":6`)
    _ = worlds.secretly_either(
      owner: till.clerk,
      outsiders: [anonymous()],
      () => till.send(till.deals_line(fewer)),
      () => till.send(flour_line(7) + till.deals_line(more) + final),
    )

    expect is_sold_out() == (fewer == 6) and notice_count() == 0
  })
}

// Shoppers read the flyer and its notices now, and after a delay. They read them again when that
// flight is overdue and the disk is full, since such a read works out the redraft for itself.
fn watch_a_delay(manager: TestClient, flight: Str) {
  path = "{next_week}/offers/{anonymous().get(next_week).text_at("offers.0.id")}/notices"
  move_flight(manager, flight, 9)
  expect anonymous().get(path).int_at("notices.size") == 1

  set_disk_fault(:full)
  move_clock(9 * day)
  wait(3s)
  expect anonymous().get(path).int_at("notices.size") == 2
  expect anonymous().get("/flyer").int_at("offers.size") == 1
  set_disk_fault(:ok)
}

test "shoppers can't tell that there's a draft" with scenarios {
  set_time_limit(2m)
  two_worlds.run(with_server, worlds => {
    manager = log_in("mary")
    stock(manager, "tea", 0)
    held = worlds.secretly(owner: manager, outsiders: [anonymous()], () => {
      manager.post("{next_week}/drafts", draft_form(deal("Tea", ["tea"], 3)))
    })

    watch_a_delay(manager, publish_flour(manager))
    _ = anonymous().get("{next_week}/offers/{held.text_at("id")}/notices")
  })
}

test "shoppers can't tell the stock, sales, reserve or cargo behind an offer that's covered"
    with scenarios {
  set_time_limit(2m)
  (path, first, second) = each(
    (
      "/products/rice/stock",
      `{"lots":[{"units":500}]}`,
      `{"lots":[{"units":90,"expires":"2027-04-01"}]}`,
    ),
    (
      "/products/rice",
      `{"name":"Rice","usual_sales":[1,1,1,1,1,1,1],"reserve":0}`,
      `{"name":"Basmati","usual_sales":[2,2,2,2,2,2,9],"reserve":30}`,
    ),
    ("/flights", flight_form(3, cargo_of("rice", 1)), flight_form(20, cargo_of("flour", 99))),
  )

  two_worlds.run(with_server, worlds => {
    manager = log_in("mary")
    stock(manager, "rice", 500)
    stock(manager, "flour", 0)
    flight = expect_flight(manager, 7, "flour", 70)
    _ = worlds.secretly_either(
      owner: manager,
      outsiders: [anonymous()],
      () => if path == "/flights" { manager.post(path, first) } else { manager.put(path, first) },
      () => if path == "/flights" { manager.post(path, second) } else { manager.put(path, second) },
    )

    _ = draft(manager, deal("Rice cakes", ["rice", "flour"], 10))
    publish(manager)
    watch_a_delay(manager, flight)
  })
}

test "shoppers can't tell what substitute an offer has, until it's on sale" with scenarios {
  set_time_limit(2m)
  two_worlds.run(with_server, worlds => {
    manager = log_in("mary")
    for sku in ["flour", "oats"] { stock(manager, sku, 0) }
    flight = expect_flight(manager, 7, "flour", 70)
    flour = deal("Flour", ["flour"], 10)
    path = "{next_week}/drafts/{draft(manager, flour)}"
    _ = worlds.secretly(owner: manager, outsiders: [anonymous()], () => {
      _ = manager.put(path, draft_form(flour, ",\"substitute\":{deal("Oats", ["oats"], 8)}"))
      manager.get("{next_week}/drafts")
    })

    publish(manager)
    watch_a_delay(manager, flight)
  })
}

test "shoppers can't tell that an unused substitute's price was corrected" with scenarios {
  set_time_limit(2m)
  two_worlds.run(with_server, worlds => {
    manager = log_in("mary")
    stock(manager, "rice", 0)
    flight = publish_flour(manager, or_rice)
    offer = "{next_week}/offers/{anonymous().get(next_week).text_at("offers.0.id")}"

    // The owner has to see a difference, and no route shows that price, so they add a product too.
    _ = worlds.secretly(owner: manager, outsiders: [anonymous()], () => {
      stock(manager, "tea", 0)
      reply = manager.patch(offer, cheaper_rice)
      expect reply.status() == 200
      reply
    })

    watch_a_delay(manager, flight)
  })
}

// There's one store, whose staff share everything. This sends each route a request that works.
fn set_up_staff(name: Str) -> Customer {
  manager = log_in("mary")
  (clerk, leaver) = (hire(manager, name), hire(manager, "{name}2"))
  _ = leaver.post("/logout", "")
  passwords =
    json.object().put("old_password", "{name}3 password").put("new_password", "a better one")
  _ = hire(manager, "{name}3").post("/password", passwords.finish())

  stock(clerk, name, 9, usual: 1, reserve: 2)
  (landed, canceled) = (expect_flight(clerk, 1, name, 20), expect_flight(clerk, 9, name, 20))
  _ = expect_flight(clerk, 10, name, 20)

  offer = draft(clerk, deal(name, [name], 2), ",\"substitute\":{deal(name, [name], 1)}")
  _ = draft(clerk, deal(name, [name], 1))
  publish(manager)
  form = draft_form(deal(name, [name], 3), `,"starts":"2027-03-09","ends":"2027-03-12"`)
  unpublished = clerk.post("{next_week}/drafts", form).text_at("id")
  _ = clerk.put("{next_week}/drafts/{unpublished}", form)

  lines = ",\"products\":{cargo_of(name, 3)},\"offers\":[],\"final\":false"
  _ = Till { clerk, offer }.send(lines, on: 1)
  _ = clerk.post("{landed}/land", `{}`)
  move_flight(clerk, canceled, 12)
  _ = clerk.post("{canceled}/cancel", "")
  _ = manager.patch("{next_week}/offers/{offer}", `{"price":8.50,"substitute_price":7.50}`)
  _ = manager.post("{next_week}/offers/{offer}/withdraw", `{"reason":"a recall"}`)
  _ = anonymous().get("{next_week}/offers/{offer}/notices")

  Customer {
    people: [manager, clerk],
    refused: [
      (leaver, "/* except /flyer /flyers/:week /flyers/:week/offers/:id/notices /login /healthz"),
      (clerk, "/clerks/*"),
      (clerk, "POST /flyers/:week/publish"),
      (clerk, "POST /flyers/:week/offers/*"),
      (clerk, "PATCH /flyers/:week/offers/:id"),
    ],
  }
}

test "clerks can't do the manager's work, and strangers can't do theirs" with scenarios {
  set_time_limit(5m)
  access_test.run(with_server, set_up_staff, [
    :shared("/*"),
    :shared_reply("GET /flyer"),  // The flyer and its notices are for everyone.
    :shared_reply("GET /flyers/:week"),
    :shared_reply("GET /flyers/:week/offers/:id/notices"),
  ])
}

// This sends generated requests, and fails if one breaks a rule, causes a panic or gets a 500.
test "no sequence of requests breaks a rule" (seed: request_search.Seed) with scenarios {
  set_time_limit(5m)
  request_search.run(with_server, seed, set_up_staff)
}

// Returns a town whose offers compete for the shelves, and lean on a flight that's due today.
fn busy_town() -> Town {
  var store = Town()
  (dry, fresh) = (Batch { units: 80, life: none }, Batch { units: 30, life: 9 })
  for item in 0..3 {
    store.take_step(:count(item, [dry, fresh], closing_count_at: none))
  }

  store.take_step(:book_flight([(2, Batch { units: 60, life: 9 }), (1, dry)], 2))
  store.take_step(:publish(Idea {
    meal: Meal { goods: [(1, 1), (2, 2)], demand: 4 },
    substitute: Meal { goods: [(0, 2), (1, 1)], demand: 3 },
  }))

  store.take_step(:publish(Idea { meal: Meal { goods: [(0, 1), (2, 1)], demand: 3 } }))
  store.take_step(:pass_days(2))
  expect store.deals_sold == 7
  store
}

test "whatever happens, shoppers find what the flyer promises" (steps: [Step; 14]) with scenarios {
  set_time_limit(5m)
  with_server(() => {
    var store = busy_town()
    for step in steps { store.take_step(step) }
    for _ in 0..3 { store.take_step(:pass_days(4)) }
  })
}

test "whatever happens between the till's reports, the books match the shelves" (
  steps: [(Totals, Step); 8],
) with scenarios {
  set_time_limit(5m)
  with_server(() => {
    var store = busy_town()
    for (totals, step) in steps {
      store.take_step(:report(totals))
      store.take_step(step)
    }

    store.take_step(:pass_days(1))
  })
}

test "whatever happens between corrections, the flyer has the manager's prices" (
  steps: [(Soon, Soon?, Soon?, Step); 6],
) with scenarios {
  set_time_limit(5m)
  with_server(() => {
    var store = busy_town()
    for (at, deal_price, substitute_price, step) in steps {
      store.take_step(:correct_prices(at, deal_price, substitute_price))
      store.take_step(step)
    }

    store.take_step(:pass_days(1))
  })
}
