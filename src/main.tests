// These tests run the real server on a simulated network, disk and clock. Each starts on Monday
// 2027-03-01, just after 09:00 UTC.
import json
import server/scenarios { TestClient, anonymous, as_user }

fn with_server(scene: fn()) {
  scenarios.run(main, settings: ["MANAGER_NAME=mary", "MANAGER_PASSWORD=mary password"], scene)
}

fn log_in(name: Str) -> TestClient {
  as_user(name)
    .with_login(anonymous().post("/login", "name={name}&password={name}+password", :form))
}

fn hire(manager: TestClient, name: Str) -> TestClient {
  form = json.object().put("name", name).put("password", "{name} password").finish()
  expect manager.post("/clerks", form).status() == 201
  log_in(name)
}

test "only the manager adds and removes clerks" with scenarios {
  with_server(() => {
    manager = log_in("mary")
    clerk = hire(manager, "carl")
    form = `{"name":"cora","password":"cora password"}`
    expect anonymous().post("/clerks", form).status() == 401
    expect clerk.post("/clerks", form).status() == 403

    clerks = manager.get("/clerks")
    expect clerks.int_at("clerks.size") == 1
    path = "/clerks/{clerks.text_at("clerks.0.id")}"
    expect clerk.delete(path).status() == 403
    expect manager.delete(path).status() == 204
    expect clerk.post("/logout", "").status() == 401
  })
}

test "a clerk can change their password" with scenarios {
  with_server(() => {
    clerk = hire(log_in("mary"), "carl")
    form = `{"old_password":"carl password","new_password":"a better one"}`
    expect clerk.post("/password", form).status() == 200
    expect anonymous().post("/login", `{"name":"carl","password":"carl password"}`).status() == 401
    expect anonymous().post("/login", `{"name":"carl","password":"a better one"}`).status() == 200
  })
}

test "staff can enter a product, and shoppers can't" with scenarios {
  with_server(() => {
    flour = `{"name":"Flour","usual_sales":[2,2,2,2,3,4,0],"reserve":10}`
    expect anonymous().put("/products/flour", flour).status() == 401

    manager = log_in("mary")
    expect manager.put("/products/flour", flour).int_at("usual_sales.5") == 4
    expect manager.put("/products/flour", flour.replace("10", "-1")).status() == 400
    expect manager.put("/products/flour", flour.replace(",0]", "]")).status() == 400
    expect manager.put("/products/Flour", flour).status() == 404
  })
}
