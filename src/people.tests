import keys
import server/scenarios { anonymous }
import ./scenes { operator, with_server }

with scenarios, Keys, keys.KeyChecks = scenes.server_keys()

test "the operator adds a person, and a stranger can't" {
  with_server(() => {
    ann = `{"name":"Ann","role":"employee"}`
    expect anonymous().post("/people", ann).status() == 401
    expect operator().post("/people", ann).int_at("id") == 1
    expect operator().post("/people", `{"name":"Bo","role":"founder"}`).status() == 400
  })
}
