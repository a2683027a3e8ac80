// The manager takes an offer off the flyer.
import server/scenarios { anonymous, day, wait }
import ../main { with_server }
import ./forms { Draft, curry, deal, flour, march }
import ./steps {
  approve_plan, draft, expect_sundays_flour, hire, log_in, move_flight, next_week, notice,
  offer_path, on_flyer, publish, recount, stock,
}

test "the manager withdraws an offer with a notice, and today's units aren't used again"
    with scenarios {
  with_server(() => {
    manager = log_in("mary")
    stock(manager, "rice", 30)
    path = "{next_week}/offers/{draft(manager, Draft { deal: curry, ends: march(10) })}/withdraw"
    approve_plan(manager)
    wait(7 * day)

    reason = `{"reason":"the price was wrong"}`
    expect hire(manager, "carl").post(path, reason).status() == 403
    expect manager.post(path, `{"reason":" "}`).status() == 400
    expect manager.post(path, reason).status() == 200
    expect manager.post(path, reason).text_at("error") == "offer_over"
    expect notice(0)
      == "We have withdrawn our offer of Curry (the price was wrong). "
        + "Mon 8 Mar to Wed 10 Mar: not on offer."

    publish(manager, Draft { deal: deal("Pilaf", ["rice"], 30), ends: march(9) })
    expect on_flyer(1) == "9 Pilaf/20"

    recount(manager, "rice", 999)
    expect on_flyer(0) == ""
  })
}

test "a clerk can't withdraw an offer" with scenarios {
  with_server(() => {
    manager = log_in("mary")
    _ = expect_sundays_flour(manager)
    publish(manager, Draft { deal: flour })
    before = anonymous().get(next_week)
    path = "{offer_path(0)}/withdraw"
    expect hire(manager, "carl").post(path, `{"reason":"a recall"}`).status() == 403
    expect anonymous().get(next_week).body == before.body
  })
}

test "an offer that's withdrawn while it waits for its flight doesn't come back" with scenarios {
  with_server(() => {
    manager = log_in("mary")
    flight = expect_sundays_flour(manager)
    publish(manager, Draft { deal: flour })
    move_flight(manager, flight, 20)
    expect manager.post("{offer_path(0)}/withdraw", `{"reason":"a recall"}`).status() == 200

    move_flight(manager, flight, 7)
    expect on_flyer(0) == "" and notice(0).starts_with("We have withdrawn")
  })
}
