// Products, and how their stock runs down between counts.
import server/scenarios { anonymous, day, hour, kill, start, wait }
import ../main { with_server }
import ./forms { Draft, rice }
import ./steps { hire, log_in, publish, recount, stock }

test "staff can enter a product, and shoppers can't" with scenarios {
  with_server(() => {
    form = `{"name":"Flour","usual_sales":[2,2,2,2,3,4,0],"reserve":10}`
    expect anonymous().put("/products/flour", form).status() == 401

    manager = log_in("mary")
    expect manager.put("/products/flour", form).int_at("usual_sales.5") == 4
    expect manager.put("/products/flour", form.replace("10", "-1")).status() == 400
    expect manager.put("/products/flour", form.replace(",0]", "]")).status() == 400
    expect manager.put("/products/Flour", form).status() == 404
  })
}

test "products are listed 200 at a time" with scenarios {
  with_server(() => {
    clerk = log_in("mary")
    for number in 0..=200 { stock(clerk, "p{number.zero_pad(3)}", 0) }

    first = clerk.get("/products")
    expect first.int_at("products.size") == 200 and first.text_at("products.199.sku") == "p199"
    last = clerk.get("/products?from={first.text_at("next")}")
    expect last.int_at("products.size") == 1 and last.text_at("products.0.sku") == "p200"
    expect not last.body.contains(`"next"`)
  })
}

test "the projection follows usual sales and expiry dates" with scenarios {
  with_server(() => {
    clerk = hire(log_in("mary"), "carl")
    stock(clerk, "milk", 0, usual: 4)
    lots = `{"lots":[{"units":20,"expires":"9999-12-31"},{"units":10,"expires":"2027-03-02"},`
      + `{"units":7,"expires":"2027-02-28"}]}`
    expect clerk.put("/products/milk/stock", lots).int_at("lots.size") == 3
    expect clerk.put("/products/tea/stock", lots).status() == 404

    projection = clerk.get("/products/milk/projection")
    expect projection.json_at("days.0")
      == `{"date":"2027-03-02","arrived":0,"opening":26,"usual_sales":4,"offered":0,"left":22,"expiring":2}`
    expect projection.int_at("days.1.opening") == 20
  })
}

test "stock runs down at the store's midnight, unless it was counted after closing" with scenarios {
  with_server(() => {
    clerk = log_in("mary")
    for sku in ["rice", "tea"] { stock(clerk, sku, 20, usual: 4) }
    wait(14 * hour)
    recount(clerk, "tea", 20, after_closing: true)

    wait(5 * hour)
    expect clerk.get("/products/rice").int_at("lots.0.units") == 20
    wait(2 * hour)
    expect clerk.get("/products").int_at("products.0.lots.0.units") == 16
    expect clerk.get("/products").int_at("products.1.lots.0.units") == 20

    // A new estimate of usual sales isn't applied to the days that have gone.
    busier = `{"name":"Rice","usual_sales":[9,9,9,9,9,9,9],"reserve":0}`
    expect clerk.put("/products/rice", busier).int_at("lots.0.units") == 16
  })
}

test "an offer's sales come off the shelf, even on days when the server is down" with scenarios {
  with_server(() => {
    manager = log_in("mary")
    stock(manager, "rice", 100, usual: 1)
    publish(manager, Draft { deal: rice })

    wait(7 * day)
    expect anonymous().get("/flyer").text_at("offers.0.today.date") == "2027-03-08"
    expect manager.get("/products/rice").int_at("on_offer_today") == 10

    kill()
    wait(3 * day)
    start([])
    expect manager.get("/products/rice").int_at("lots.0.units") == 100 - 10 - 30
  })
}
