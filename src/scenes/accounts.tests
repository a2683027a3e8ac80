// Who the staff are, and how they sign in.
import server/scenarios { anonymous }
import ../main { with_server }
import ./steps { hire, log_in }

test "only the manager adds and removes clerks" with scenarios {
  with_server(() => {
    manager = log_in("mary")
    clerk = hire(manager, "carl")
    form = `{"name":"cora","password":"cora password"}`
    expect anonymous().post("/clerks", form).status() == 401
    expect clerk.post("/clerks", form).status() == 403

    clerks = manager.get("/clerks")
    expect clerks.int_at("clerks.size") == 1
    path = "/clerks/{clerks.text_at("clerks.0.id")}"
    expect clerk.delete(path).status() == 403
    expect manager.delete(path).status() == 204
    expect clerk.post("/logout", "").status() == 401
  })
}

test "a clerk can change their password" with scenarios {
  with_server(() => {
    clerk = hire(log_in("mary"), "carl")
    form = `{"old_password":"carl password","new_password":"a better one"}`
    expect clerk.post("/password", form).status() == 200
    expect anonymous().post("/login", `{"name":"carl","password":"carl password"}`).status() == 401
    expect anonymous().post("/login", `{"name":"carl","password":"a better one"}`).status() == 200
  })
}
