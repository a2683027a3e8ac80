// Clocks that are wrong and are put right, and days that are never saved.
import json
import server/scenarios { anonymous, day, hour, kill, move_clock, set_disk_fault, start, wait }
import ../flyer
import ../main { with_server }
import ./forms { Draft, curry, deal, flour, march, pilaf }
import ./steps {
  approve_plan, days_at, draft, expect_sundays_flour, log_in, next_week, notice, offer_path,
  on_flyer, open_store, publish, recount, stock, wait_until,
}

type Jump = Int where -9 <= it <= 9

fn put_clock_ahead_and_right(by: Duration) {
  move_clock(by)
  wait(3s)
  move_clock(-by)
}

test "the books follow a clock that's put right" with scenarios {
  with_server(() => {
    move_clock(400 * day)
    stock(log_in("mary"), "rice", 20)
    move_clock(-400 * day)

    clerk = log_in("mary")
    recount(clerk, "rice", 30)
    projection = clerk.get("/products/rice/projection")
    expect projection.text_at("days.0.date") == "2027-03-02"
      and projection.int_at("days.0.left") == 30
  })
}

test "stock that was counted while the clock was ahead runs down once it's put right"
    with scenarios {
  with_server(() => {
    move_clock(5 * day)
    wait(3s)
    stock(log_in("mary"), "rice", 100, usual: 10)
    move_clock(-5 * day)

    // Five days' sales leave 50. Turning the books back errs on the low side, by two days' more.
    expect log_in("mary").get("/products/rice/projection").int_at("days.4.opening") == 30
    wait(5 * day)
    expect log_in("mary").get("/products/rice").int_at("lots.0.units") == 30
  })
}

test "an offer whose week is no longer open when the clock is put right waits for that week"
    with scenarios {
  with_server(() => {
    move_clock(7 * day)
    manager = log_in("mary")
    stock(manager, "rice", 70)
    (early, late) = (next_week, "/flyers/2027-03-29")
    publish(manager, Draft { deal: curry }, late)
    move_clock(-7 * day)

    // No projection reaches that week, so nothing would keep its rice from another offer.
    expect days_at(anonymous().get(late), "offers.0.days") == ""
    expect anonymous().get(late).text_at("notices.0.text")
      == "The store's calendar was wrong, so our offer of Curry has changed. "
        + "Mon 29 Mar to Sun 4 Apr: not on offer."

    publish(log_in("mary"), Draft { deal: pilaf, ends: march(10) }, early)
    move_clock(7 * day)
    expect days_at(anonymous().get(late), "offers.0.days")
      == "29 Curry, 30 Curry, 31 Curry, 1 Curry"
  })
}

test "a withdrawn offer doesn't come back when the clock is put right" with scenarios {
  with_server(() => {
    manager = log_in("mary")
    stock(manager, "rice", 999)
    id = draft(manager, Draft { deal: curry })
    approve_plan(manager)
    move_clock(11 * day)
    expect manager.post("{next_week}/offers/{id}/withdraw", `{"reason":"a recall"}`).status() == 200
    move_clock(-3 * day)
    expect on_flyer(0) == "8 Curry"
  })
}

test "a limit that's set when the clock is put right is still there tomorrow, if nobody writes"
    with scenarios {
  with_server(() => {
    publish(open_store([("rice", 70)]), Draft { deal: curry })
    wait_until(8, 4h)
    put_clock_ahead_and_right(5 * day)
    expect on_flyer(0) == "8 Curry/5, 9 Curry/5"
    wait(day)
    expect on_flyer(0) == "8 Curry/5, 9 Curry/5"
  })
}

test "an offer that's cut when the clock is put right says so, and blames no flight"
    with scenarios {
  with_server(() => {
    publish(open_store([("rice", 70)]), Draft { deal: curry })
    wait_until(8, 4h)
    put_clock_ahead_and_right(5 * day)
    expect notice(0).starts_with("The store's calendar was wrong")
  })
}

test "a machine that starts with its clock reset loses no stock and no offer" with scenarios {
  with_server(() => {
    publish(open_store([("rice", 70)]), Draft { deal: curry })
    wait_until(8, 4h)
    stock(log_in("mary"), "tea", 500, usual: 2)
    wait(2 * day)
    before = anonymous().get(next_week).body

    kill()
    move_clock(-9_900 * day)
    start([])
    wait(2 * hour)
    move_clock(9_900 * day)
    wait(3s)
    expect log_in("mary").get("/products/tea").json_at("lots") == `[{"units":496}]`
    expect anonymous().get(next_week).body == before
  })
}

test "whatever the clock has done, what shoppers are told on a day stands on the next" (
  jumps: [Jump; 3],
) with scenarios {
  with_server(() => {
    publish(open_store([("rice", 70)]), Draft { deal: curry })
    wait_until(8, 4h)
    path = "{offer_path(0)}/notices"
    for days in jumps {
      move_clock(days * day)
      wait(3s)
      told = json.decode<flyer.NoticeList>(anonymous().get(path).body).notices
      wait(day)
      later = json.decode<flyer.NoticeList>(anonymous().get(path).body).notices
      expect later.first_items(told.size) == told
    }
  })
}

test "shoppers are told of a missed flight even when the disk is too full to save that"
    with scenarios {
  with_server(() => {
    manager = log_in("mary")
    _ = expect_sundays_flour(manager)
    publish(manager, Draft { deal: flour })
    wait(6 * day)
    set_disk_fault(:full)
    wait(day)
    expect on_flyer(0) == "" and notice(0).starts_with("The freight flight is delayed")

    // Nothing was saved of Monday, so it now counts as a day when the server was down.
    wait(day)
    expect on_flyer(0) == "8 Flour"
      and notice(0).ends_with("Tue 9 Mar to Sun 14 Mar: not on offer.")
  })
}

test "a substitute that was on sale on a day that was never saved isn't promised again"
    with scenarios {
  with_server(() => {
    manager = log_in("mary")
    stock(manager, "oats", 16)
    _ = expect_sundays_flour(manager)
    publish(manager, Draft { deal: flour, substitute: deal("Oats", ["oats"], 8) })
    wait(6 * day)
    set_disk_fault(:full)
    wait(day)
    expect on_flyer(0) == "8 Oats, 9 Oats"

    wait(day)
    set_disk_fault(:ok)
    wait(hour)
    expect on_flyer(0).ends_with("9 Oats")
    expect manager.get("/products/oats").int_at("lots.0.units") == 8
  })
}
