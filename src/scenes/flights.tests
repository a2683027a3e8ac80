// Flights, their cargo, and counts that could hold that cargo.
import tasks
import server/scenarios { Reply, TestClient, day, kill, start, wait }
import ../main { with_server }
import ./forms { CargoLine, Draft, cargo_of, deal, flight_form, landing_form }
import ./steps {
  days_at, draft, expect_flight, flour_days, hire, log_in, move_flight, next_week, open_store,
  openings, recount, send_count, stock, units_in_store, wait_until,
}

// Books an empty flight, and lands it with this many lots of flour.
fn land_lots(clerk: TestClient, count: Int) -> Reply {
  flight = clerk.post("/flights", flight_form(1, [])).text_at("id")
  cargo = List.filled(count, CargoLine { sku: "flour", units: 1 })
  clerk.post("/flights/{flight}/land", landing_form(cargo))
}

// The store has no flour or rice, and 70 bags of flour are due on Friday the 5th. Returns the
// flight's path.
fn await_flour(clerk: TestClient) -> Text {
  for sku in ["flour", "rice"] { stock(clerk, sku, 0) }
  _ = draft(clerk, Draft { deal: deal("Flour", ["flour"], 20) })
  expect_flight(clerk, 5, "flour", 70)
}

test "cargo counts from the day after its flight, until that's canceled" with scenarios {
  with_server(() => {
    clerk = log_in("mary")
    stock(clerk, "flour", 5)
    flight = expect_flight(clerk, 2, "flour", 40)
    expect openings(clerk, "flour") == [5, 45, 45, 45, 45]
    move_flight(clerk, flight, 4)
    expect openings(clerk, "flour") == [5, 5, 5, 45, 45]

    expect clerk.post("{flight}/cancel", "").text_at("status") == "canceled"
    expect openings(clerk, "flour") == [5, 5, 5, 5, 5]
    expect clerk.post("{flight}/land", `{}`).text_at("error") == "flight_closed"
    expect clerk.get("/flights").int_at("flights.size") == 0
  })
}

test "an overdue flight counts for nothing until it lands" with scenarios {
  with_server(() => {
    clerk = log_in("mary")
    stock(clerk, "flour", 5)
    flight = expect_flight(clerk, 1, "flour", 40)
    wait(day)
    expect clerk.get("/flights").text_at("flights.0.status") == "overdue"
    expect openings(clerk, "flour") == [5, 5, 5, 5, 5]

    expect clerk.post("{flight}/land", landing_form(cargo_of("flour", 30))).status() == 200
    expect openings(clerk, "flour") == [35, 35, 35, 35, 35]
    expect clerk.get(flight).int_at("cargo.0.units") == 30
  })
}

test "when two clerks land the same flight, its cargo is shelved once" with scenarios {
  with_server(() => {
    clerk = log_in("mary")
    stock(clerk, "flour", 0)
    flight = expect_flight(clerk, 1, "flour", 40)
    statuses =
      simulate(only: [], () => tasks.map_index(2, _ => clerk.post("{flight}/land", `{}`).status()))
    expect statuses.sorted() == [200, 409] and openings(clerk, "flour")[0] == 40
  })
}

test "a flight that's sent again with its key is entered once, even after a restart"
    with scenarios {
  with_server(() => {
    clerk = open_store([("flour", 0)])
    keyed = clerk.with_header("Idempotency-Key", "saturdays-flight")
    form = flight_form(6, cargo_of("flour", 70))
    first = keyed.post("/flights", form)

    kill()
    start([])
    again = keyed.post("/flights", form)
    expect first.status() == 201 and again.status() == 201 and again.body == first.body
    expect clerk.get("/flights").int_at("flights.size") == 1
    expect openings(clerk, "flour") == [0, 70, 70, 70, 70]
  })
}

test "a flight needs a date to come, known products and room for its lots" with scenarios {
  with_server(() => {
    clerk = log_in("mary")
    stock(clerk, "flour", 1)
    wait(day)
    expect clerk.post("/flights", flight_form(1, [])).text_at("error") == "past_date"
    expect clerk.post("/flights", flight_form(2, cargo_of("tea", 1))).text_at("error")
      == "unknown_product"

    line = CargoLine { sku: "flour", units: 1 }
    full = clerk.post("/flights", flight_form(2, List.filled(50, line)))
    expect clerk.post("/flights", flight_form(3, [line])).status() == 409
    expect clerk.post("/flights/{full.text_at("id")}/land", `{}`).status() == 200
    expect clerk.get("/products/flour").int_at("lots.size") == 51

    for _ in 0..50 {
      expect clerk.post("/flights", flight_form(3, [])).status() == 201
    }

    expect clerk.post("/flights", flight_form(3, [])).status() == 409
  })
}

test "landings can't give a product more than 200 lots, and a count makes room" with scenarios {
  with_server(() => {
    clerk = log_in("mary")
    stock(clerk, "flour", 1)
    expect land_lots(clerk, 2_000).status() == 409
    for count in [50, 50, 50, 49] { expect land_lots(clerk, count).status() == 200 }
    expect land_lots(clerk, 1).text_at("error") == "too_many_lots"
    expect clerk.get("/products/flour").int_at("lots.size") == 200

    recount(clerk, "flour", 200)
    expect land_lots(clerk, 50).status() == 200
  })
}

test "cargo can't be counted until its flight is marked as landed" with scenarios {
  with_server(() => {
    clerk = hire(log_in("mary"), "carl")
    flight = await_flour(clerk)
    wait(5 * day)

    refusal = send_count(clerk, "flour", 70)
    expect refusal.status() == 409 and refusal.text_at("error") == "flight_not_landed"
    for words in ["Freighter", flight.trim_prefix("/flights/"), "landed", "without_cargo: true"] {
      expect refusal.text_at("message").contains(words)
    }

    expect units_in_store(clerk, "flour") == 0

    expect clerk.post("{flight}/land", `{}`).status() == 200
    recount(clerk, "flour", 70)
    expect units_in_store(clerk, "flour") == 70
    expect days_at(clerk.get("{next_week}/plan"), "proposals.0.days") == flour_days(8, 14, 10)
  })
}

test "from a flight's due day, a count has to say that it's without the cargo" with scenarios {
  with_server(() => {
    clerk = log_in("mary")
    flight = await_flour(clerk)
    wait(3 * day)
    for sku in ["flour", "rice"] { recount(clerk, sku, 4) }
    wait(day)
    expect send_count(clerk, "flour", 4).text_at("error") == "flight_not_landed"
    expect send_count(clerk, "flour", 4, without_cargo: false).status() == 409
    recount(clerk, "flour", 4, without_cargo: true)
    recount(clerk, "rice", 4)
    wait(day)
    recount(clerk, "rice", 4)
    recount(clerk, "rice", 5, without_cargo: true)

    expect clerk.post("{flight}/land", `{}`).status() == 200
    expect units_in_store(clerk, "flour") == 74 and units_in_store(clerk, "rice") == 5
  })
}

test "a count is refused for the flight that was due first, even with a line of no units"
    with scenarios {
  with_server(() => {
    clerk = open_store([("flour", 0)])
    expect clerk.post("/flights", flight_form(6, cargo_of("flour", 70), "Saturday")).status() == 201
    friday = clerk.post("/flights", flight_form(5, cargo_of("flour", 0), "Friday")).text_at("id")
    wait_until(6, 9h)

    refusal = send_count(clerk, "flour", 4)
    expect refusal.status() == 409 and refusal.text_at("error") == "flight_not_landed"
    expect refusal.text_at("message").contains("Friday")

    expect clerk.post("/flights/{friday}/cancel", "").status() == 200
    expect send_count(clerk, "flour", 4).text_at("message").contains("Saturday")
  })
}

test "a flight that's canceled or put off no longer holds up a count" with scenarios {
  is_canceled = each(true, false)
  with_server(() => {
    clerk = log_in("mary")
    flight = await_flour(clerk)
    wait(5 * day)
    move_flight(clerk, flight, 6)
    expect send_count(clerk, "flour", 4).status() == 409

    if is_canceled {
      expect clerk.post("{flight}/cancel", "").status() == 200
    } else {
      move_flight(clerk, flight, 7)
    }

    recount(clerk, "flour", 4)
  })
}

test "a count without the cargo makes room for a landing with too many lots" with scenarios {
  with_server(() => {
    clerk = log_in("mary")
    stock(clerk, "flour", 1)
    expect land_lots(clerk, 199).status() == 200
    flight = expect_flight(clerk, 1, "flour", 70)
    expect clerk.post("{flight}/land", `{}`).text_at("message").contains("without_cargo")

    recount(clerk, "flour", 200, without_cargo: true)
    expect clerk.post("{flight}/land", `{}`).status() == 200
    expect units_in_store(clerk, "flour") == 270
  })
}

test "when one clerk counts cargo as another lands it, the books have it once" with scenarios {
  with_server(() => {
    clerk = log_in("mary")
    flight = await_flour(clerk)
    wait(4 * day)
    _ = simulate(only: [], () => tasks.map_index(2, at => {
      if at == 0 { send_count(clerk, "flour", 70) } else { clerk.post("{flight}/land", `{}`) }
    }))

    expect units_in_store(clerk, "flour") == 70
  })
}
