// These tests run the real server on a simulated network, disk and clock. Each starts on Monday
// 2027-03-01, just after 09:00 UTC.
import json
import server/scenarios { TestClient, anonymous, as_user, day, hour, move_clock, wait }

// The store is five hours behind UTC, so it's 04:00 there.
fn with_server(scene: fn()) {
  scenarios.run(
    main,
    settings: ["MANAGER_NAME=mary", "MANAGER_PASSWORD=mary password", "TZ=EST5"],
    scene,
  )
}

fn log_in(name: Str) -> TestClient {
  as_user(name)
    .with_login(anonymous().post("/login", "name={name}&password={name}+password", :form))
}

fn hire(manager: TestClient, name: Str) -> TestClient {
  form = json.object().put("name", name).put("password", "{name} password").finish()
  expect manager.post("/clerks", form).status() == 201
  log_in(name)
}

test "only the manager adds and removes clerks" with scenarios {
  with_server(() => {
    manager = log_in("mary")
    clerk = hire(manager, "carl")
    form = `{"name":"cora","password":"cora password"}`
    expect anonymous().post("/clerks", form).status() == 401
    expect clerk.post("/clerks", form).status() == 403

    clerks = manager.get("/clerks")
    expect clerks.int_at("clerks.size") == 1
    path = "/clerks/{clerks.text_at("clerks.0.id")}"
    expect clerk.delete(path).status() == 403
    expect manager.delete(path).status() == 204
    expect clerk.post("/logout", "").status() == 401
  })
}

test "a clerk can change their password" with scenarios {
  with_server(() => {
    clerk = hire(log_in("mary"), "carl")
    form = `{"old_password":"carl password","new_password":"a better one"}`
    expect clerk.post("/password", form).status() == 200
    expect anonymous().post("/login", `{"name":"carl","password":"carl password"}`).status() == 401
    expect anonymous().post("/login", `{"name":"carl","password":"a better one"}`).status() == 200
  })
}

test "staff can enter a product, and shoppers can't" with scenarios {
  with_server(() => {
    flour = `{"name":"Flour","usual_sales":[2,2,2,2,3,4,0],"reserve":10}`
    expect anonymous().put("/products/flour", flour).status() == 401

    manager = log_in("mary")
    expect manager.put("/products/flour", flour).int_at("usual_sales.5") == 4
    expect manager.put("/products/flour", flour.replace("10", "-1")).status() == 400
    expect manager.put("/products/flour", flour.replace(",0]", "]")).status() == 400
    expect manager.put("/products/Flour", flour).status() == 404
  })
}

// Adds a product that sells `usual` a day, and has `units` on the shelf that never expire.
fn stock(clerk: TestClient, sku: Str, units: Int, usual: Int = 0, reserve: Int = 0) {
  product =
    json.object().put("name", sku).put("usual_sales", List.filled(7, usual)).put("reserve", reserve)
  expect clerk.put("/products/{sku}", product.finish()).status() == 200
  recount(clerk, sku, units)
}

fn recount(clerk: TestClient, sku: Str, units: Int) {
  expect clerk.put("/products/{sku}/stock", "\{\"lots\":[\{\"units\":{units}}]}").status() == 200
}

test "the projection follows usual sales and expiry dates" with scenarios {
  with_server(() => {
    clerk = hire(log_in("mary"), "carl")
    stock(clerk, "milk", 0, usual: 4)
    lots = `{"lots":[{"units":20,"expires":"9999-12-31"},{"units":10,"expires":"2027-03-02"},`
      + `{"units":7,"expires":"2027-02-28"}]}`
    expect clerk.put("/products/milk/stock", lots).int_at("lots.size") == 3
    expect clerk.put("/products/tea/stock", lots).status() == 404

    projection = clerk.get("/products/milk/projection")
    expect projection.json_at("days.0")
      == `{"date":"2027-03-02","arrived":0,"opening":26,"usual_sales":4,"offered":0,"left":22,"expiring":2}`
    expect projection.int_at("days.1.opening") == 20
  })
}

test "stock runs down at the store's midnight, unless it was counted after closing" with scenarios {
  with_server(() => {
    clerk = log_in("mary")
    for sku in ["rice", "tea"] { stock(clerk, sku, 20, usual: 4) }
    _ = clerk.put("/products/tea/stock", `{"lots":[{"units":20}],"after_closing":true}`)

    wait(19 * hour)
    expect clerk.get("/products/rice").int_at("lots.0.units") == 20
    wait(2 * hour)
    expect clerk.get("/products").int_at("products.0.lots.0.units") == 16
    expect clerk.get("/products").int_at("products.1.lots.0.units") == 20

    // A new estimate of usual sales isn't applied to the days that have gone.
    busier = `{"name":"Rice","usual_sales":[9,9,9,9,9,9,9],"reserve":0}`
    expect clerk.put("/products/rice", busier).int_at("lots.0.units") == 16
  })
}

test "the books follow a clock that's put right" with scenarios {
  with_server(() => {
    move_clock(400 * day)
    stock(log_in("mary"), "rice", 20)
    move_clock(-400 * day)

    clerk = log_in("mary")
    recount(clerk, "rice", 30)
    projection = clerk.get("/products/rice/projection")
    expect projection.text_at("days.0.date") == "2027-03-02"
      and projection.int_at("days.0.left") == 30
  })
}
