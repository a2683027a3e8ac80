// Each of these compares two whole servers that differ in something that shoppers mustn't learn.
import json
import server/scenarios { TestClient, anonymous, day, move_clock, set_disk_fault, wait }
import server/two_worlds
import ../main { with_server }
import ./forms { Draft, cargo_of, deal, flight_form, flour, rice }
import ./steps {
  approve_plan, cheaper_rice, draft, expect_flight, expect_sundays_flour, is_sold_out, log_in,
  move_flight, next_week, notice_count, offer_path, open_till, publish, stock,
}

// Shoppers read the flyer and its notices now, and after a delay. They read them again when that
// flight is overdue and the disk is full, since such a read works out the redraft for itself.
fn watch_a_delay(manager: TestClient, flight: Str) {
  path = "{offer_path(0)}/notices"
  move_flight(manager, flight, 9)
  expect anonymous().get(path).int_at("notices.size") == 1

  set_disk_fault(:full)
  move_clock(9 * day)
  wait(3s)
  expect anonymous().get(path).int_at("notices.size") == 2
  expect anonymous().get("/flyer").int_at("offers.size") == 1
  set_disk_fault(:ok)
}

test "shoppers can't tell that there's a draft" with scenarios {
  set_time_limit(2m)
  two_worlds.run(with_server, worlds => {
    manager = log_in("mary")
    stock(manager, "tea", 0)
    held = worlds.secretly(owner: manager, outsiders: [anonymous()], () => {
      manager.post("{next_week}/drafts", json.encode(Draft { deal: deal("Tea", ["tea"], 3) }))
    })

    flight = expect_sundays_flour(manager)
    publish(manager, Draft { deal: flour })
    watch_a_delay(manager, flight)
    _ = anonymous().get("{next_week}/offers/{held.text_at("id")}/notices")
  })
}

test "shoppers can't tell the stock, sales, reserve or cargo behind an offer that's covered"
    with scenarios {
  set_time_limit(2m)
  (path, first, second) = each(
    (
      "/products/rice/stock",
      `{"lots":[{"units":500}]}`,
      `{"lots":[{"units":90,"expires":"2027-04-01"}]}`,
    ),
    (
      "/products/rice",
      `{"name":"Rice","usual_sales":[1,1,1,1,1,1,1],"reserve":0}`,
      `{"name":"Basmati","usual_sales":[2,2,2,2,2,2,9],"reserve":30}`,
    ),
    ("/flights", flight_form(3, cargo_of("rice", 1)), flight_form(20, cargo_of("flour", 99))),
  )

  two_worlds.run(with_server, worlds => {
    manager = log_in("mary")
    stock(manager, "rice", 500)
    stock(manager, "flour", 0)
    flight = expect_flight(manager, 7, "flour", 70)
    _ = worlds.secretly_either(
      owner: manager,
      outsiders: [anonymous()],
      () => if path == "/flights" { manager.post(path, first) } else { manager.put(path, first) },
      () => if path == "/flights" { manager.post(path, second) } else { manager.put(path, second) },
    )

    publish(manager, Draft { deal: deal("Rice cakes", ["rice", "flour"]) })
    watch_a_delay(manager, flight)
  })
}

test "shoppers can't tell what has sold, short of a limit or past it" with scenarios {
  set_time_limit(2m)
  (fewer, more) = each((0, 5), (6, 9))
  two_worlds.run(with_server, worlds => {
    till = open_till(daily_limit: 6)
    _ = worlds.secretly_either(
      owner: till.clerk,
      outsiders: [anonymous()],
      () => till.send(till.totals(none, fewer)),
      () => till.send(till.totals(7, more, final: true)),
    )

    expect is_sold_out() == (fewer == 6) and notice_count() == 0
  })
}

test "shoppers can't tell what substitute an offer has, until it's on sale" with scenarios {
  set_time_limit(2m)
  two_worlds.run(with_server, worlds => {
    manager = log_in("mary")
    for sku in ["flour", "oats"] { stock(manager, sku, 0) }
    flight = expect_flight(manager, 7, "flour", 70)
    path = "{next_week}/drafts/{draft(manager, Draft { deal: flour })}"
    _ = worlds.secretly(owner: manager, outsiders: [anonymous()], () => {
      _ = manager.put(path, json.encode(Draft {
        deal: flour,
        substitute: deal("Oats", ["oats"], 8),
      }))

      manager.get("{next_week}/drafts")
    })

    approve_plan(manager)
    watch_a_delay(manager, flight)
  })
}

test "shoppers can't tell that an unused substitute's price was corrected" with scenarios {
  set_time_limit(2m)
  two_worlds.run(with_server, worlds => {
    manager = log_in("mary")
    stock(manager, "rice", 0)
    flight = expect_sundays_flour(manager)
    publish(manager, Draft { deal: flour, substitute: rice })
    offer = offer_path(0)

    // The owner has to see a difference, and no route shows that price, so they add a product too.
    _ = worlds.secretly(owner: manager, outsiders: [anonymous()], () => {
      stock(manager, "tea", 0)
      reply = manager.patch(offer, cheaper_rice)
      expect reply.status() == 200
      reply
    })

    watch_a_delay(manager, flight)
  })
}
