// Drafts, what the plan proposes for them, and publishing it.
import json
import tasks
import server/scenarios { TestClient, anonymous, day, move_clock, wait }
import ../main { with_server }
import ./forms { Deal, Draft, deal, flour, march, pilaf, rice }
import ./steps {
  approval, approve_plan, days_at, draft, expect_flight, flour_days, hire, log_in, next_week,
  on_flyer, open_store, publish, recount, stock,
}

// Flour sells 3 a day, and there's enough for a week's offer and the seven days after it.
fn draft_scarce_flour(clerk: TestClient) {
  stock(clerk, "flour", 150, usual: 3, reserve: 10)
  _ = draft(clerk, Draft { deal: flour })
}

test "clerks write, rewrite and discard drafts" with scenarios {
  with_server(() => {
    clerk = hire(log_in("mary"), "carl")
    stock(clerk, "flour", 0)
    path = "{next_week}/drafts/{draft(clerk, Draft { deal: flour })}"
    expect clerk.get("{next_week}/drafts").text_at("drafts.0.ends") == "2027-03-14"

    expect clerk.put(path, json.encode(Draft { deal: flour, starts: march(10) })).status() == 200
    expect clerk.get("{next_week}/drafts").text_at("drafts.0.starts") == "2027-03-10"
    expect clerk.delete(path).status() == 204
    expect clerk.put(path, json.encode(Draft { deal: flour })).status() == 404
  })
}

test "a draft needs an open week with room, dates in that week, and known goods" with scenarios {
  with_server(() => {
    clerk = log_in("mary")
    stock(clerk, "flour", 0)
    plain = Draft { deal: flour }
    for (week, form, code) in [
      ("2027-03-09", plain, "not_found"),
      ("2027-02-22", plain, "week_closed"),
      ("2027-03-29", plain, "week_closed"),
      ("9999-12-27", plain, "week_closed"),
      ("2027-03-08", Draft { ..plain, ends: march(15) }, "bad_dates"),
      ("2027-03-08", Draft { ..plain, starts: march(10), ends: march(9) }, "bad_dates"),
      ("2027-03-08", Draft { ..plain, daily_limit: 10 }, "bad_limit"),
    ] {
      expect clerk.post("/flyers/{week}/drafts", json.encode(form)).text_at("error") == code
    }

    tea = deal("Tea", ["flour", "tea"], 1)
    for form in [Draft { deal: tea }, Draft { deal: flour, substitute: tea }] {
      expect clerk.post("{next_week}/drafts", json.encode(form)).text_at("error")
        == "unknown_product"
    }

    for _ in 0..100 { _ = draft(clerk, plain) }
    expect clerk.post("{next_week}/drafts", json.encode(plain)).status() == 409
  })
}

test "the plan proposes limits and later starts, and holds what can't be covered" with scenarios {
  with_server(() => {
    clerk = log_in("mary")
    stock(clerk, "rice", 55, reserve: 10)
    stock(clerk, "flour", 0)
    _ = expect_flight(clerk, 9, "flour", 10)
    for (title, skus) in [
      ("Curry", ["rice"]),
      ("Pilaf", ["rice"]),
      ("Flour", ["flour"]),
      ("Cake", ["flour"]),
    ] {
      _ = draft(clerk, Draft { deal: deal(title, skus), ends: march(10) })
    }

    plan = clerk.get("{next_week}/plan")
    expect List.filled_by(4, at => plan.text_at("proposals.{at}.verdict"))
      == ["as_drafted", "reduced", "reduced", "held"]
    expect days_at(plan, "proposals.0.days") == "8 Curry, 9 Curry, 10 Curry"
    expect days_at(plan, "proposals.1.days") == "8 Pilaf/5, 9 Pilaf/5, 10 Pilaf/5"
    expect plan.json_at("proposals.1.advice")
      == `{"short_of":"rice","short_on":"2027-03-10","daily_limit":5,"later_start":"2027-03-10"}`
    expect days_at(plan, "proposals.2.days") == "10 Flour"
  })
}

test "a draft keeps its own limit, and starts tomorrow at the earliest" with scenarios {
  with_server(() => {
    clerk = log_in("mary")
    stock(clerk, "rice", 99)
    _ = draft(clerk, Draft { deal: rice, ends: march(3), daily_limit: 4 }, "/flyers/2027-03-01")
    expect days_at(clerk.get("/flyers/2027-03-01/plan"), "proposals.0.days") == "2 Rice/4, 3 Rice/4"
  })
}

test "a draft's own limit isn't halved" with scenarios {
  (limit, last) = each((10, 10), (6, 12))
  with_server(() => {
    clerk = open_store([("flour", 35)])
    _ = draft(clerk, Draft { deal: deal("Flour", ["flour"], 20), daily_limit: limit })
    expect days_at(clerk.get("{next_week}/plan"), "proposals.0.days") == flour_days(8, last, limit)
  })
}

test "a new draft can't take what a substitute on the flyer holds" with scenarios {
  with_server(() => {
    manager = open_store([("flour", 70), ("rice", 70)])
    publish(manager, Draft { deal: flour, substitute: rice })
    recount(manager, "flour", 0)
    _ = draft(manager, Draft { deal: pilaf })
    expect manager.get("{next_week}/plan").text_at("proposals.0.verdict") == "held"
  })
}

test "the manager publishes what's covered, and the rest stays a draft" with scenarios {
  with_server(() => {
    manager = log_in("mary")
    clerk = hire(manager, "carl")
    stock(clerk, "rice", 45)
    for title in ["Curry", "Pilaf", "Risotto"] {
      _ = draft(clerk, Draft { deal: deal(title, ["rice"]), ends: march(10) })
    }

    expect anonymous().get(next_week).int_at("offers.size") == 0
    expect clerk.post("{next_week}/publish", approval(clerk)).status() == 403

    approve_plan(manager)
    expect anonymous().get(next_week).int_at("offers.size") == 2
    expect on_flyer(1) == "8 Pilaf/5, 9 Pilaf/5, 10 Pilaf/5"
    expect clerk.get("/products/rice/projection").int_at("days.6.offered") == 15
    expect manager.post("{next_week}/publish", approval(manager)).text_at("error")
      == "nothing_to_publish"

    recount(clerk, "rice", 75)
    approve_plan(manager)
    expect on_flyer(2) == "8 Risotto, 9 Risotto, 10 Risotto"
  })
}

test "a plan that has changed since the manager looked isn't published" with scenarios {
  with_server(() => {
    manager = log_in("mary")
    stock(manager, "rice", 99)
    id = draft(manager, Draft { deal: rice })

    before_edit = approval(manager)
    cheaper = json.encode(Draft { deal: Deal { ..rice, price: 0.95 } })
    expect manager.put("{next_week}/drafts/{id}", cheaper).status() == 200
    expect manager.post("{next_week}/publish", before_edit).text_at("error") == "plan_changed"

    before_count = approval(manager)
    recount(manager, "rice", 69)
    expect manager.post("{next_week}/publish", before_count).text_at("error") == "plan_changed"
    recount(manager, "rice", 70)
    expect manager.post("{next_week}/publish", before_count).status() == 200
  })
}

test "a plan can still be published if only its advice has changed" with scenarios {
  with_server(() => {
    manager = open_store([("flour", 35)])
    _ = draft(manager, Draft { deal: flour })
    first_plan = approval(manager)
    for (units, short_on, later_start) in [(35, 11, 12), (41, 12, 11)] {
      recount(manager, "flour", units)
      plan = manager.get("{next_week}/plan")
      expect days_at(plan, "proposals.0.days") == flour_days(8, 14, 5)
      expect plan.text_at("proposals.0.advice.short_on") == march(short_on)
      expect plan.text_at("proposals.0.advice.later_start") == march(later_start)
    }

    expect manager.post("{next_week}/publish", first_plan).status() == 200
  })
}

test "two flyers that are published at once don't get the same units" with scenarios {
  with_server(() => {
    manager = log_in("mary")
    stock(manager, "rice", 70)
    weeks = ["/flyers/2027-03-08", "/flyers/2027-03-15"]
    plans = weeks.map(week => {
      _ = draft(manager, Draft { deal: rice }, week)
      approval(manager, week)
    })

    statuses = simulate(only: [], () => {
      tasks.map_index(2, at => manager.post("{weeks[at]}/publish", plans[at]).status())
    })

    expect statuses.sorted() == [200, 409]
  })
}

test "an offer that ends the third or fourth week leaves the reserve for seven more days"
    with scenarios {
  (sunday, missing) = (each(21, 28), each(0, 1))
  with_server(() => {
    // One a day sells through the seventh day after the offer, which takes ten.
    manager = log_in("mary")
    stock(manager, "rice", sunday + 7 + 10 + 5 - missing, usual: 1, reserve: 5)
    week = "/flyers/{march(sunday - 6)}"
    publish(manager, Draft { deal: rice, starts: march(sunday) }, week)
    expected = if missing == 0 { "{sunday} Rice" } else { "{sunday} Rice/9" }
    expect days_at(anonymous().get(week), "offers.0.days") == expected

    // The days that come into view as it gets nearer hold no surprise.
    for _ in 1..sunday {
      move_clock(day)
      wait(3s)
    }

    flyer_now = anonymous().get("/flyer")
    expect days_at(flyer_now, "offers.0.days") == expected and flyer_now.int_at("notices.size") == 0
    expect manager.get("/products/rice").int_at("on_offer_today") == 10 - missing
  })
}

test "an offer leaves the reserve until the next plane" with scenarios {
  with_server(() => {
    manager = log_in("mary")
    draft_scarce_flour(manager)
    _ = expect_flight(manager, 30, "flour", 97)

    plan = manager.get("{next_week}/plan")
    expect days_at(plan, "proposals.0.days") == flour_days(8, 14, 7)
    expect plan.json_at("proposals.0.advice")
      == `{"short_of":"flour","short_on":"2027-03-24","daily_limit":7,"later_start":"2027-03-10"}`

    approve_plan(manager)
    expect on_flyer(0) == flour_days(8, 14, 7)
    expect manager.get("/products/flour/projection").int_at("days.28.left") == 11
  })
}

test "a plane that's beyond the projection is waited for through its last day" with scenarios {
  due = each("2027-05-07", "9999-12-31")
  with_server(() => {
    clerk = log_in("mary")
    draft_scarce_flour(clerk)
    flight = expect_flight(clerk, 30, "flour", 97)
    expect clerk.patch(flight, json.object().put("due", due).finish()).status() == 200
    expect days_at(clerk.get("{next_week}/plan"), "proposals.0.days") == flour_days(8, 13, 5)
  })
}

test "the wait is for the last flight that has the goods and isn't overdue" with scenarios {
  with_server(() => {
    clerk = log_in("mary")
    draft_scarce_flour(clerk)
    stock(clerk, "rice", 0)
    _ = expect_flight(clerk, 1, "flour", 97)
    _ = expect_flight(clerk, 20, "flour", 1)
    _ = expect_flight(clerk, 31, "rice", 97)
    last = expect_flight(clerk, 30, "flour", 97)
    wait(day)
    expect days_at(clerk.get("{next_week}/plan"), "proposals.0.days") == flour_days(8, 14, 7)

    expect clerk.post("{last}/cancel", "").status() == 200
    expect clerk.get("{next_week}/plan").text_at("proposals.0.verdict") == "as_drafted"
  })
}

test "a published offer is kept by the seven days, though a new one must wait for the plane"
    with scenarios {
  with_server(() => {
    manager = log_in("mary")
    draft_scarce_flour(manager)
    approve_plan(manager)
    published = anonymous().get(next_week)
    expect on_flyer(0) == "8 Flour, 9 Flour, 10 Flour, 11 Flour, 12 Flour, 13 Flour, 14 Flour"

    _ = expect_flight(manager, 30, "flour", 97)
    expect anonymous().get(next_week).body == published.body
    _ = draft(manager, Draft { deal: deal("More flour", ["flour"]) })
    expect manager.get("{next_week}/plan").text_at("proposals.0.verdict") == "held"

    // It's put back by the seven days too.
    recount(manager, "flour", 0)
    recount(manager, "flour", 150)
    expect anonymous().get(next_week).json_at("offers") == published.json_at("offers")
  })
}

test "goods that would expire anyway may go on offer, though another offer has taken the reserve"
    with scenarios {
  with_server(() => {
    manager = log_in("mary")
    stock(manager, "flour", 0, usual: 3, reserve: 10)
    lots = `{"lots":[{"units":112,"expires":"2027-03-14"},{"units":125}]}`
    expect manager.put("/products/flour/stock", lots).status() == 200
    publish(manager, Draft { deal: flour }, "/flyers/2027-03-15")
    _ = expect_flight(manager, 30, "flour", 97)
    expect manager.get("/products/flour/projection").int_at("days.28.left") == 7

    _ = draft(manager, Draft { deal: deal("Old flour", ["flour"]) })
    expect manager.get("{next_week}/plan").text_at("proposals.0.verdict") == "as_drafted"
    approve_plan(manager)
  })
}
