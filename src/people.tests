import keys { KeyChecks }
import server/scenarios { anonymous }
import ./scenes { join, operator, with_server }

with scenarios, Keys, KeyChecks = scenes.server_keys()

test "the operator adds a person, and a stranger can't" {
  with_server(() => {
    ann = `{"name":"Ann","role":"employee"}`
    expect anonymous().post("/people", ann).status() == 401
    expect operator().post("/people", ann).int_at("id") == 1
    expect operator().post("/people", `{"name":"Bo","role":"founder"}`).status() == 400
  })
}

test "no role lets someone add a director, promote themselves or get a token" {
  with_server(() => {
    me = join("ann", each(access.Role.all))
    director = `{"name":"Ann","role":"director"}`
    expect me.client.post("/people", director).status() == 403
    expect me.client.put("/people/{me.id}", director).status() == 403
    expect me.client.post("/people/{me.id}/token", "").status() == 403
    expect me.client.delete("/people/{me.id}/token").status() == 403
  })
}

test "a token stops working once it's replaced or revoked" {
  with_server(() => {
    (ann, bo) = (join("ann"), join("bo"))
    expect ann.client.get("/me").text_at("name") == "ann"
    expect operator().post("/people/{ann.id}/token", "").status() == 201
    expect operator().delete("/people/{bo.id}/token").status() == 204
    expect ann.client.get("/me").status() == 401 and bo.client.get("/me").status() == 401
    expect operator().post("/people/99/token", "").status() == 404
  })
}

test "an officer sees everyone, until they become an employee" {
  with_server(() => {
    (ann, _) = (join("ann", :director), join("bo"))
    expect ann.client.get("/people").int_at("items.size") == 2
    expect operator().put("/people/{ann.id}", `{"name":"ann","role":"employee"}`).status() == 204
    expect ann.client.get("/people").int_at("items.size") == 1
    expect operator().get("/people").status() == 403
  })
}

test "the operator sees who can sign in" {
  with_server(() => {
    (ann, bo) = (join("ann", :director), join("bo"))
    _ = operator().delete("/people/{bo.id}/token")
    accounts = operator().get("/accounts")
    expect accounts.json_at("items.0") == `{"id":1,"name":"ann","role":"director","has_token":true}`
    expect accounts.json_at("items.1.has_token") == "false"
    expect ann.client.get("/accounts").status() == 403
  })
}
