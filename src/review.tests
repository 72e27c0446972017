import keys { KeyChecks }
import server/scenarios
import ./scenes { Company, company, grant_body, join, with_server }

with scenarios, Keys, KeyChecks = scenes.server_keys()

test "a holder sees who changed their options, and a colleague doesn't" {
  with_server(() => {
    (Company { admin, ann, grant_id, .. }, bo) = (company(), join("bo"))
    id = admin.client.put("/grants/{grant_id}", grant_body(480)).int_at("change_id")
    logged = ann.client.get("/changes/{id}")
    expect logged.int_at("made_by") == admin.id and logged.text_at("change.type") == "amend_grant"
    expect logged.int_at("change.grant.terms.options") == 480
    expect ann.client.get("/changes").int_at("items.0.added_id") == grant_id
    expect bo.client.get("/changes/{id}").status() == 404
    expect bo.client.get("/changes?person_id={ann.id}").int_at("items.size") == 0
  })
}

test "an administrator can't change their own options" {
  with_server(() => {
    (admin, other) = (join("admin", :administrator), join("other", :administrator))
    path = "/people/{admin.id}/grants"
    expect admin.client.post(path, grant_body()).text_at("code") == "own_record"
    id = other.client.post(path, grant_body()).int_at("id")
    expect admin.client.put("/grants/{id}", grant_body(9600)).text_at("code") == "own_record"
  })
}

test "a retry doesn't grant twice, even if a reply is lost" {
  with_server(() => {
    (admin, ann) = (join("admin", :administrator), join("ann"))
    (client, path) = (admin.client.with_header("idempotency-key", "k"), "/people/{ann.id}/grants")
    _ = simulate(only: [:lost_reply], () => client.post(path, grant_body()))
    expect client.post(path, grant_body()).status() == 201
    expect ann.position() == (2600, 2200, 0)
  })
}
