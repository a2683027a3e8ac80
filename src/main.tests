// These tests run the real server on a simulated network, disk and clock. Each starts on Monday
// 2027-03-01, just after 09:00 UTC. Those in this file use every route, and scenes/ has a file for
// each subject.
import json
import server/access_test { Customer }
import server/request_search
import server/scenarios { anonymous }
import ./scenes/forms { Draft, Report, UnitsSold, deal, march }
import ./scenes/steps {
  approve_plan, draft, expect_flight, hire, log_in, move_flight, next_week, publish, stock,
}
import ./town { Batch, Idea, Meal, Soon, Step, Totals, Town }

// The store is five hours behind UTC, so it's 04:00 there.
pub fn with_server(scene: fn()) {
  scenarios.run(
    main,
    settings: ["MANAGER_NAME=mary", "MANAGER_PASSWORD=mary password", "TZ=EST5"],
    scene,
  )
}

// There's one store, whose staff share everything. This sends each route a request that works.
fn set_up_staff(name: Str) -> Customer {
  manager = log_in("mary")
  (clerk, leaver) = (hire(manager, name), hire(manager, "{name}2"))
  _ = leaver.post("/logout", "")
  passwords =
    json.object().put("old_password", "{name}3 password").put("new_password", "a better one")
  _ = hire(manager, "{name}3").post("/password", passwords.finish())

  stock(clerk, name, 9, usual: 1, reserve: 2)
  (landed, canceled) = (expect_flight(clerk, 1, name, 20), expect_flight(clerk, 9, name, 20))
  _ = expect_flight(clerk, 10, name, 20)

  offer = draft(clerk, Draft { deal: deal(name, [name], 2), substitute: deal(name, [name], 1) })
  _ = draft(clerk, Draft { deal: deal(name, [name], 1) })
  approve_plan(manager)
  form = json.encode(Draft { deal: deal(name, [name], 3), starts: march(9), ends: march(12) })
  unpublished = clerk.post("{next_week}/drafts", form).text_at("id")
  _ = clerk.put("{next_week}/drafts/{unpublished}", form)

  sold = UnitsSold { sku: name, units: 3 }
  report = Report { date: march(1), final: false, products: [sold], offers: [] }
  _ = clerk.post("/sales", json.encode(report))
  _ = clerk.post("{landed}/land", `{}`)
  move_flight(clerk, canceled, 12)
  _ = clerk.post("{canceled}/cancel", "")
  _ = manager.patch("{next_week}/offers/{offer}", `{"price":8.50,"substitute_price":7.50}`)
  _ = manager.post("{next_week}/offers/{offer}/withdraw", `{"reason":"a recall"}`)
  _ = anonymous().get("{next_week}/offers/{offer}/notices")

  Customer {
    people: [manager, clerk],
    refused: [
      (leaver, "/* except /flyer /flyers/:week /flyers/:week/offers/:id/notices /login /healthz"),
      (clerk, "/clerks/*"),
      (clerk, "POST /flyers/:week/publish"),
      (clerk, "POST /flyers/:week/offers/*"),
      (clerk, "PATCH /flyers/:week/offers/:id"),
    ],
  }
}

test "clerks can't do the manager's work, and strangers can't do theirs" with scenarios {
  set_time_limit(5m)
  access_test.run(with_server, set_up_staff, [
    :shared("/*"),
    :shared_reply("GET /flyer"),  // The flyer and its notices are for everyone.
    :shared_reply("GET /flyers/:week"),
    :shared_reply("GET /flyers/:week/offers/:id/notices"),
  ])
}

// This sends generated requests, and fails if one breaks a rule, causes a panic or gets a 500.
test "no sequence of requests breaks a rule" (seed: request_search.Seed) with scenarios {
  set_time_limit(5m)
  request_search.run(with_server, seed, set_up_staff)
}

// Returns a town whose offers compete for the shelves, and lean on a flight that's due today.
fn busy_town() -> Town {
  var store = Town()
  (dry, fresh) = (Batch { units: 80, life: none }, Batch { units: 30, life: 9 })
  for item in 0..3 {
    store.take_step(:count(item, [dry, fresh], closing_count_at: none))
  }

  store.take_step(:book_flight([(2, Batch { units: 60, life: 9 }), (1, dry)], 2))
  store.take_step(:publish(Idea {
    meal: Meal { goods: [(1, 1), (2, 2)], demand: 4 },
    substitute: Meal { goods: [(0, 2), (1, 1)], demand: 3 },
  }))

  store.take_step(:publish(Idea { meal: Meal { goods: [(0, 1), (2, 1)], demand: 3 } }))
  store.take_step(:pass_days(2))
  expect store.deals_sold == 7
  store
}

test "whatever happens, shoppers find what the flyer promises" (steps: [Step; 14]) with scenarios {
  set_time_limit(5m)
  with_server(() => {
    var store = busy_town()
    for step in steps { store.take_step(step) }
    for _ in 0..3 { store.take_step(:pass_days(4)) }
  })
}

test "whatever happens between the till's reports, the books match the shelves" (
  steps: [(Totals, Step); 8],
) with scenarios {
  set_time_limit(5m)
  with_server(() => {
    var store = busy_town()
    for (totals, step) in steps {
      store.take_step(:report(totals))
      store.take_step(step)
    }

    store.take_step(:pass_days(1))
  })
}

test "whatever happens between corrections, the flyer has the manager's prices" (
  steps: [(Soon, Soon?, Soon?, Step); 6],
) with scenarios {
  set_time_limit(5m)
  with_server(() => {
    var store = busy_town()
    for (at, deal_price, substitute_price, step) in steps {
      store.take_step(:correct_prices(at, deal_price, substitute_price))
      store.take_step(step)
    }

    store.take_step(:pass_days(1))
  })
}
