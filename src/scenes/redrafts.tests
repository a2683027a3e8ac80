// How the flyer is redrafted when a flight slips or stock falls: first delays and their notices,
// then cuts, substitutes, and who gets stock first.
import server/scenarios { anonymous, day, hour, wait }
import ../main { with_server }
import ./forms {
  Deal, Draft, cargo_of, curry, deal, flight_form, flour, landing_form, march, pilaf, rice,
}
import ./steps {
  Till, approve_plan, days_at, days_of, draft, expect_flight, expect_sundays_flour, flour_days,
  log_in, move_flight, next_week, notice, notice_count, on_flyer, open_store, publish, recount,
  stock, wait_until,
}

test "a delayed flight gives an offer a later start, and shoppers a notice" with scenarios {
  with_server(() => {
    manager = log_in("mary")
    flight = expect_sundays_flour(manager)
    publish(manager, Draft { deal: flour })
    move_flight(manager, flight, 6)
    expect anonymous().get(next_week).int_at("notices.size") == 0

    move_flight(manager, flight, 11)
    expect on_flyer(0) == "12 Flour, 13 Flour, 14 Flour"
    expect notice(0)
      == "The freight flight is delayed, so our offer of Flour has changed. "
        + "Mon 8 Mar to Thu 11 Mar: not on offer. Fri 12 Mar to Sun 14 Mar: Flour at 9.50."

    expect manager.post("{flight}/cancel", "").status() == 200
    expect on_flyer(0) == ""
    expect notice(0)
      == "The freight flight is canceled, so our offer of Flour has changed. "
        + "Mon 8 Mar to Sun 14 Mar: not on offer."

    expect notice_count() == 2
  })
}

test "README.md's example gives the same notice on any day of the week" with scenarios {
  today = each(1..8)
  with_server(() => {
    wait_until(today, 9h)
    manager = log_in("mary")
    product = `{"name":"Flour, 10 kg","usual_sales":[1,1,1,1,2,2,0],"reserve":5}`
    expect manager.put("/products/flour", product).status() == 200
    recount(manager, "flour", 5)
    flight = expect_flight(manager, 7, "flour", 100)
    publish(manager, Draft { deal: Deal { ..flour, price: 24.99 } })
    expect on_flyer(0) == days_of("Flour", 8, 14)

    move_flight(manager, flight, 10)
    expect notice(0)
      == "The freight flight is delayed, so our offer of Flour has changed. "
        + "Mon 8 Mar to Wed 10 Mar: not on offer. Thu 11 Mar to Sun 14 Mar: Flour at 24.99."
  })
}

test "a flight that's brought forward again gives the days back" with scenarios {
  with_server(() => {
    manager = log_in("mary")
    flight = expect_sundays_flour(manager)
    publish(manager, Draft { deal: flour })
    move_flight(manager, flight, 13)
    move_flight(manager, flight, 11)
    expect on_flyer(0) == "12 Flour, 13 Flour, 14 Flour"
    expect notice(0).starts_with("We now expect more stock")
  })
}

test "an offer doesn't open if its flight never came, though nobody said so" with scenarios {
  with_server(() => {
    manager = log_in("mary")
    _ = expect_sundays_flour(manager)
    publish(manager, Draft { deal: flour })
    wait(6 * day + 19 * hour)
    expect on_flyer(0).starts_with("8 Flour")
    wait(2 * hour)
    expect on_flyer(0) == "" and notice(0).starts_with("The freight flight is delayed")
  })
}

test "a flight that lands on time changes nothing, and one that lands short sets a limit"
    with scenarios {
  units = each(70, 42)
  with_server(() => {
    manager = log_in("mary")
    flight = expect_sundays_flour(manager)
    publish(manager, Draft { deal: flour })
    wait(6 * day)
    expect manager.post("{flight}/land", landing_form(cargo_of("flour", units))).status() == 200
    wait(7 * day)

    expect anonymous().get("/flyer").int_at("notices.size") == if units == 70 { 0 } else { 1 }
    if units == 42 {
      expect notice(0).ends_with("Sun 14 Mar: Flour at 9.50, first 6 sold each day.")
    }
  })
}

test "an offer comes back the day after its overdue flight lands" with scenarios {
  with_server(() => {
    manager = log_in("mary")
    flight = expect_sundays_flour(manager)
    publish(manager, Draft { deal: flour })
    wait(11 * day)
    expect on_flyer(0) == ""

    expect manager.post("{flight}/land", `{}`).status() == 200
    expect on_flyer(0) == "13 Flour, 14 Flour"
    expect notice(0)
      == "We now expect more stock, so our offer of Flour has changed. "
        + "Fri 12 Mar: not on offer. Sat 13 Mar to Sun 14 Mar: Flour at 9.50."
  })
}

test "whatever fails, a delay and its notice are saved together" with scenarios {
  with_server(() => {
    manager = log_in("mary")
    flight = expect_sundays_flour(manager)
    publish(manager, Draft { deal: flour })
    reply = simulate(() => manager.patch(flight, `{"due":"2027-03-13"}`))

    is_delayed = manager.get(flight).text_at("due") == "2027-03-13"
    if reply.end is :status(200) { expect is_delayed }
    expect (on_flyer(0) == "14 Flour") == is_delayed
    expect anonymous().get(next_week).int_at("notices.size") == if is_delayed { 1 } else { 0 }
  })
}

test "one cut after another gives up days, and leaves the limit at half the demand" with scenarios {
  with_server(() => {
    manager = open_store([("flour", 70), ("rice", 200)])
    publish(manager, Draft { deal: flour, substitute: rice })
    for at, (units, days) in [
      (35, flour_days(8, 14, 5)),
      (21, "{flour_days(8, 11, 5)}, {days_of("Rice", 12, 14)}"),
      (14, "{flour_days(8, 9, 5)}, {days_of("Rice", 10, 14)}"),
      (70, days_of("Flour", 8, 14)),
    ] {
      recount(manager, "flour", units)
      expect on_flyer(0) == days and notice_count() == at + 1
    }
  })
}

test "a single cut gives its days the highest limit that fits" with scenarios {
  with_server(() => {
    manager = open_store([("flour", 70), ("rice", 200)])
    publish(manager, Draft { deal: flour, substitute: rice })
    recount(manager, "flour", 14)
    expect on_flyer(0) == "{flour_days(8, 9, 7)}, {days_of("Rice", 10, 14)}"
  })
}

test "a till's running totals leave the limit at half the demand" with scenarios {
  with_server(() => {
    clerk = open_store([("flour", 70), ("rice", 200)])
    publish(clerk, Draft { deal: flour, substitute: rice })
    wait_until(8, 14h)
    till = Till(clerk)
    for at, (deals, days) in [
      (40, flour_days(9, 14, 5)),
      (52, "{flour_days(9, 11, 5)}, {days_of("Rice", 12, 14)}"),
      (58, "{flour_days(9, 10, 5)}, {days_of("Rice", 11, 14)}"),
    ] {
      till.report(none, deals)
      expect on_flyer(0) == "8 Flour, {days}" and notice_count() == at + 1
    }
  })
}

test "a cut doesn't lower some days' limits so as to lift the others'" with scenarios {
  with_server(() => {
    manager = open_store([("flour", 70)])
    publish(manager, Draft { deal: flour, daily_limit: 9 })
    recount(manager, "flour", 56)
    expect on_flyer(0) == flour_days(8, 14, 8)
    for _ in 0..2 {
      recount(manager, "flour", 55)
      expect on_flyer(0) == "{flour_days(8, 13, 8)}, 14 Flour/7" and notice_count() == 2
    }
  })
}

test "what a cut leaves over puts a whole day back as published" with scenarios {
  with_server(() => {
    manager = open_store([("flour", 70)])
    publish(manager, Draft { deal: flour, daily_limit: 6 })
    recount(manager, "flour", 35)
    expect on_flyer(0) == flour_days(8, 14, 5)
    for _ in 0..2 {
      recount(manager, "flour", 31)
      expect on_flyer(0) == "8 Flour/6, {flour_days(9, 13, 5)}" and notice_count() == 2
    }
  })
}

test "a day is given up, and not cut below half, if the same change brings others back"
    with scenarios {
  with_server(() => {
    manager = open_store([("flour", 70)])
    publish(manager, Draft { deal: flour })
    flight = expect_flight(manager, 7, "flour", 7)
    recount(manager, "flour", 2)
    expect on_flyer(0) == "8 Flour/9"

    move_flight(manager, flight, 11, cargo_of("flour", 28))
    expect on_flyer(0) == days_of("Flour", 12, 14)
  })
}

test "a substitute stands in until the late flight has come" with scenarios {
  with_server(() => {
    manager = log_in("mary")
    stock(manager, "oats", 14)
    flight = expect_sundays_flour(manager)
    publish(manager, Draft { deal: flour, substitute: deal("Oats", ["oats"], 8) })
    move_flight(manager, flight, 10)
    expect on_flyer(0) == "8 Oats, 9 Oats/6, 11 Flour, 12 Flour, 13 Flour, 14 Flour"
    expect notice(0)
      == "The freight flight is delayed, so our offer of Flour has changed. "
        + "Mon 8 Mar: Oats at 9.50 instead. Tue 9 Mar: Oats at 9.50 instead, first 6 sold each day. "
        + "Wed 10 Mar: not on offer. Thu 11 Mar to Sun 14 Mar: Flour at 9.50."

    wait(7 * day)
    expect anonymous().get("/flyer").text_at("offers.0.today.title") == "Oats"
    expect manager.get("/products/oats").int_at("on_offer_today") == 8
    expect manager.get("/products/flour").int_at("on_offer_today") == 0
  })
}

test "a substitute is put on sale by the seven days, however far off its next plane is"
    with scenarios {
  with_server(() => {
    manager = log_in("mary")
    stock(manager, "oats", 150, usual: 3, reserve: 10)
    _ = expect_flight(manager, 30, "oats", 97)
    flight = expect_sundays_flour(manager)
    publish(manager, Draft { deal: flour, substitute: deal("Oats", ["oats"]) })
    expect manager.post("{flight}/cancel", "").status() == 200
    expect on_flyer(0) == "8 Oats, 9 Oats, 10 Oats, 11 Oats, 12 Oats, 13 Oats, 14 Oats"
  })
}

test "a substitute needs half of its demand to get a day, and ignores the draft's limit"
    with scenarios {
  with_server(() => {
    manager = open_store([("flour", 70), ("rice", 4)])
    publish(manager, Draft { deal: flour, substitute: rice, daily_limit: 4 })
    recount(manager, "flour", 0)
    expect on_flyer(0) == ""
    recount(manager, "rice", 5)
    expect on_flyer(0) == "8 Rice/5"
    recount(manager, "rice", 70)
    expect on_flyer(0) == days_of("Rice", 8, 14)
  })
}

test "a substitute is cut by half of its own demand, rounded up" with scenarios {
  with_server(() => {
    manager = open_store([("flour", 70), ("rice", 35)])
    publish(manager, Draft { deal: flour, substitute: deal("Rice", ["rice"], 5) })
    recount(manager, "flour", 0)
    for (units, days) in [
      (21, days_of("Rice/3", 8, 14)),
      (16, days_of("Rice/3", 8, 12)),
      (2, days_of("Rice/1", 8, 9)),
    ] {
      recount(manager, "rice", units)
      expect on_flyer(0) == days
    }
  })
}

test "a shortage of the substitute's goods leaves the deal alone" with scenarios {
  (lots, left) = each(
    (`{"lots":[{"units":200,"expires":"2027-03-12"}]}`, days_of("Rice", 8, 12)),
    (`{"lots":[{"units":30}]}`, days_of("Rice/5", 8, 13)),
  )

  with_server(() => {
    manager = open_store([("flour", 0), ("rice", 200)])
    flight = expect_flight(manager, 7, "flour", 70)
    publish(manager, Draft { deal: flour, substitute: rice })
    move_flight(manager, flight, 13, cargo_of("flour", 9))
    expect on_flyer(0) == "{days_of("Rice", 8, 13)}, 14 Flour/9"

    expect manager.put("/products/rice/stock", lots).status() == 200
    expect on_flyer(0) == "{left}, 14 Flour/9"
    recount(manager, "rice", 200)
    expect on_flyer(0) == "{days_of("Rice", 8, 13)}, 14 Flour/9" and notice_count() == 3
  })
}

test "a deal gets stock before an earlier offer's substitute" with scenarios {
  is_flour_first = each(true, false)
  with_server(() => {
    manager = open_store([("flour", 70), ("rice", 140)])
    publish(manager, Draft { deal: flour, substitute: rice })
    publish(manager, Draft { deal: pilaf })

    if is_flour_first { recount(manager, "flour", 0) }
    recount(manager, "rice", 70)
    recount(manager, "flour", 0)
    expect on_flyer(0) == "" and on_flyer(1) == days_of("Pilaf", 8, 14) and notice_count(1) == 0
  })
}

test "a deal isn't cut for a substitute that the same landing makes needless" with scenarios {
  with_server(() => {
    manager = open_store([("flour", 10), ("rice", 0)])
    flight = expect_flight(manager, 5, "rice", 20)
    publish(manager, Draft { deal: flour, substitute: rice, ends: march(8) })
    publish(manager, Draft { deal: pilaf, ends: march(8) })
    recount(manager, "flour", 0)
    expect on_flyer(0) == "8 Rice"

    cargo = `{"cargo":[{"sku":"flour","units":10},{"sku":"rice","units":9}]}`
    expect manager.post("{flight}/land", cargo).status() == 200
    expect on_flyer(0) == "8 Flour" and on_flyer(1) == "8 Pilaf/9"
  })
}

test "an offer that has started gets stock before one that hasn't" with scenarios {
  with_server(() => {
    manager = log_in("mary")
    stock(manager, "rice", 40)
    _ = draft(manager, Draft { deal: pilaf, starts: march(10), ends: march(10) })
    _ = draft(manager, Draft { deal: curry, ends: march(10) })
    approve_plan(manager)
    wait(7 * day)

    recount(manager, "rice", 36)
    expect on_flyer(0) == "10 Pilaf/6" and on_flyer(1) == "8 Curry, 9 Curry, 10 Curry"
  })
}

test "an earlier week's offer gets stock before one that was drafted first" with scenarios {
  with_server(() => {
    manager = open_store([("flour", 140)])
    later = "/flyers/2027-03-15"
    publish(manager, Draft { deal: deal("Bannock", ["flour"]) }, later)
    publish(manager, Draft { deal: flour })

    recount(manager, "flour", 105)
    expect on_flyer(0) == days_of("Flour", 8, 14) and notice_count() == 0
    expect days_at(anonymous().get(later), "offers.0.days") == days_of("Bannock/5", 15, 21)
  })
}

test "an offer that's stopped on its first day keeps its place in the queue" with scenarios {
  with_server(() => {
    clerk = open_store([("flour", 140), ("oil", 70)])
    publish(clerk, Draft { deal: deal("Bannock", ["flour", "oil"]) })
    publish(clerk, Draft { deal: flour })
    wait_until(8, 14h)
    Till(clerk).report(none, 4)
    for units in [0, 66] { recount(clerk, "oil", units) }
    expect on_flyer(0) == days_of("Bannock", 9, 14)

    recount(clerk, "flour", 76)
    expect on_flyer(0) == days_of("Bannock", 9, 14) and on_flyer(1) == "8 Flour"
  })
}

test "offers whose substitutes hold each other's goods come back together" with scenarios {
  has_beans = each(true, false)
  with_server(() => {
    manager = open_store([("oil", 0), ("beans", 0)])
    for sku in ["flour", "rice", "tea", "coffee"] { stock(manager, sku, 70) }
    both = cargo_of("oil", 70) + cargo_of("beans", 70)
    flight = "/flights/{manager.post("/flights", flight_form(6, both)).text_at("id")}"
    publish(manager, Draft { deal: deal("Bannock", ["flour", "oil"]), substitute: rice })
    publish(manager, Draft { deal: deal("Stew", ["rice", "beans"]), substitute: flour })
    publish(manager, Draft { deal: deal("Tea", ["tea"]), substitute: deal("Coffee", ["coffee"]) })

    recount(manager, "tea", 0)
    move_flight(manager, flight, 15)
    substitutes = ["Rice", "Flour", "Coffee"]
    for at, title in substitutes { expect on_flyer(at) == days_of(title, 8, 14) }

    move_flight(manager, flight, 6, if has_beans { both } else { cargo_of("oil", 70) })
    for at, title in if has_beans { ["Bannock", "Stew", "Coffee"] } else { substitutes } {
      expect on_flyer(at) == days_of(title, 8, 14)
      expect notice_count(at) == if title == substitutes[at] { 1 } else { 2 }
    }
  })
}
