const monday = 4
const tuesday = 5

fn flour_or_rice() -> Offer {
  flour = Deal {
    title: "Flour",
    price: 5,
    goods: [Good { sku: "flour", units: 1 }],
    extra_demand: 10,
  }

  rice = Deal { ..flour, title: "Rice", goods: [Good { sku: "rice", units: 2 }] }
  Offer(Terms { monday, deal: flour, substitute: rice }, [:deal(10); 7])
}

test "an offer that's stopped or withdrawn during a day still opened with what it had" {
  var offer = flour_or_rice()
  offer.revise([:substitute(8); 7], :flight_delayed, tuesday)
  if each(true, false) { offer.revise(no_days, :low_stock, tuesday) }
  offer.withdraw("why", tuesday)
  expect [-1, 0, 1, 2, 7].map(days => offer.opening_slot(monday + days))
    == [:off, :deal(10), :substitute(8), :off, :off]
}

test "an offer that lost a day beforehand didn't open with it, though it's withdrawn that day" {
  (cause, posted) = each(
    (Cause.flight_delayed, tuesday),
    (Cause.clock_put_right, tuesday),
    (Cause.low_stock, monday),
  )

  var offer = flour_or_rice()
  offer.revise(no_days, cause, posted)
  offer.withdraw("why", tuesday)
  expect offer.opening_slot(tuesday) is :off
}
