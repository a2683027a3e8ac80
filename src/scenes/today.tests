// When today's offers stop, sell out or run out.
import server/scenarios { day, hour, move_clock, wait }
import ../main { with_server }
import ./forms { Draft, curry, deal, flour, march }
import ./steps {
  Till, approve_plan, draft, expect_sundays_flour, is_sold_out, log_in, notice, notice_count,
  on_flyer, open_till, publish, recount, stock, wait_until,
}

test "an offer stops at once, with a notice, if today's shelf can't meet it" with scenarios {
  with_server(() => {
    manager = log_in("mary")
    stock(manager, "rice", 40, reserve: 5)
    publish(manager, Draft { deal: curry, ends: march(10) })
    wait(8 * day)

    recount(manager, "rice", 15)
    expect on_flyer(0) == "8 Curry, 9 Curry"
    recount(manager, "rice", 14)
    expect on_flyer(0) == "8 Curry"
    expect notice(0)
      == "Stock is lower than we need, so our offer of Curry has changed. "
        + "Tue 9 Mar to Wed 10 Mar: not on offer."
  })
}

test "a closing count is last night's before noon, and today's from then on" with scenarios {
  time_of_day = each(30m, 11h + 59m, 12h, 23h + 59m)
  with_server(() => {
    clerk = open_till().clerk
    wait_until(9, time_of_day)
    recount(clerk, "flour", 5, after_closing: true)
    if time_of_day < 12h {
      expect on_flyer(0) == "8 Flour"
      expect notice(0).ends_with("changed. Tue 9 Mar to Sun 14 Mar: not on offer.")
    } else {
      expect on_flyer(0) == "8 Flour, 9 Flour"
      expect notice(0).ends_with("Wed 10 Mar to Sun 14 Mar: not on offer.")
    }
  })
}

test "a closing count is last night's if the clock has stepped back over midnight" with scenarios {
  with_server(() => {
    clerk = open_till().clerk
    wait_until(9, 30m)
    move_clock(-hour)
    recount(clerk, "flour", 5, after_closing: true)
    expect on_flyer(0) == "8 Flour"
  })
}

test "a closing report that leaves less than the reserve doesn't take off the day" with scenarios {
  with_server(() => {
    till = open_till(time_of_day: 20h)
    till.report(2, 114, final: true)
    expect till.flour().0 == 4 and on_flyer(0) == "8 Flour" and notice_count() == 1
    wait_until(9, 8h)
    expect on_flyer(0) == "8 Flour"
  })
}

test "a day that's reopened by a report is judged again, and a stop still lasts" with scenarios {
  with_server(() => {
    till = open_till(time_of_day: 20h)
    till.report(2, 114, final: true)
    till.report(2, 114)
    expect on_flyer(0) == "" and notice_count() == 2
    till.report(2, 114, final: true)
    expect on_flyer(0) == "" and notice_count() == 2
  })
}

test "a count below the reserve keeps the day only while it's the closing count" with scenarios {
  is_closed_first = each(true, false)
  with_server(() => {
    clerk = open_till(time_of_day: 20h).clerk
    if is_closed_first {
      recount(clerk, "flour", 4, after_closing: true)
      expect on_flyer(0) == "8 Flour" and notice_count() == 1
    }

    recount(clerk, "flour", 4)
    expect on_flyer(0) == ""
  })
}

test "an offer is sold out while today's deals reach its limit, with no notice" with scenarios {
  with_server(() => {
    till = open_till(daily_limit: 6)
    for (deals, has_reached) in [(5, false), (6, true), (7, true), (5, false), (6, true)] {
      till.report(none, deals)
      expect is_sold_out() == has_reached and notice_count() == 0
    }

    wait_until(9, 1m)
    expect not is_sold_out()
  })
}

test "an offer with no limit never sells out" with scenarios {
  with_server(() => {
    open_till().report(none, 25)
    expect not is_sold_out()
  })
}

test "a substitute sells out at its own limit" with scenarios {
  with_server(() => {
    manager = log_in("mary")
    stock(manager, "oats", 6)
    _ = expect_sundays_flour(manager)
    publish(manager, Draft { deal: flour, substitute: deal("Oats", ["oats"], 8) })
    wait_until(8, 14h)
    till = Till(manager)
    for deals in [5, 6] {
      till.report(none, deals)
      expect on_flyer(0) == "8 Oats/6" and is_sold_out() == (deals == 6)
    }
  })
}

test "an empty shelf leaves an offer with a limit sold out" with scenarios {
  with_server(() => {
    open_till(daily_limit: 6, reserve: 0).report(2, 118)
    expect on_flyer(0) == "8 Flour/6" and is_sold_out()
  })
}

test "an offer with no limit stops for the day once its shelf is empty" with scenarios {
  with_server(() => {
    till = open_till(reserve: 0)
    till.report(2, 117)
    expect till.flour().0 == 1 and on_flyer(0) == "8 Flour" and notice_count() == 1

    till.report(2, 118)
    expect on_flyer(0) == "" and notice_count() == 2
    expect notice(0)
      == "Stock is lower than we need, so our offer of Flour has changed. "
        + "Mon 8 Mar to Sun 14 Mar: not on offer."

    till.report(2, 10)
    expect on_flyer(0).starts_with("9 Flour")
  })
}

test "an empty shelf doesn't stop an offer while its own line is final" with scenarios {
  with_server(() => {
    till = open_till(reserve: 0)
    till.report(2, 117)
    till.report(2, 118, final: true)
    expect on_flyer(0) == "8 Flour"
    till.report(none, 118)
    expect on_flyer(0) == ""
  })
}

test "one more deal needs all of its goods, but for those that were counted at closing"
    with scenarios {
  with_server(() => {
    manager = log_in("mary")
    for sku in ["flour", "rice"] { stock(manager, sku, 200) }
    till = Till {
      clerk: manager,
      offer: draft(manager, Draft { deal: deal("Cakes", ["flour", "rice", "rice"]) }),
    }

    approve_plan(manager)
    wait_until(8, 18h)
    till.report(none, 10)

    recount(manager, "flour", 0, after_closing: true)
    recount(manager, "rice", 2)
    expect on_flyer(0) == "8 Cakes"
    recount(manager, "rice", 1)
    expect on_flyer(0) == ""
  })
}

test "a substitute with no limit stops when its own goods run out" with scenarios {
  with_server(() => {
    manager = log_in("mary")
    stock(manager, "oats", 9)
    _ = expect_sundays_flour(manager)
    publish(manager, Draft { deal: flour, substitute: deal("Oats", ["oats"], 8) })
    wait_until(8, 14h)
    till = Till(manager)
    till.report(5, 8)
    expect on_flyer(0) == "8 Oats"
    till.report(5, 9)
    expect on_flyer(0) == ""
  })
}
