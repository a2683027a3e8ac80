// These tests run the real server on a simulated network, disk and clock. Each starts on Monday
// 2027-03-01, just after 09:00 UTC.
import server/scenarios { TestClient, anonymous, as_user }

fn with_server(scene: fn()) {
  scenarios.run(main, settings: ["MANAGER_NAME=mary", "MANAGER_PASSWORD=mary password"], scene)
}

fn log_in(name: Str) -> TestClient {
  as_user(name)
    .with_login(anonymous().post("/login", "name={name}&password={name}+password", :form))
}

test "staff can enter a product, and shoppers can't" with scenarios {
  with_server(() => {
    flour = `{"name":"Flour","usual_sales":[2,2,2,2,3,4,0],"reserve":10}`
    expect anonymous().put("/products/flour", flour).status() == 401

    manager = log_in("mary")
    expect manager.put("/products/flour", flour).int_at("usual_sales.5") == 4
    expect manager.put("/products/flour", flour.replace("10", "-1")).status() == 400
    expect manager.put("/products/flour", flour.replace(",0]", "]")).status() == 400
    expect manager.put("/products/Flour", flour).status() == 404
  })
}
