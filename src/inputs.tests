import json
import keys { KeyChecks }
import server/scenarios { Reply }
import ./scenes { Company, company, grant_body, operator, refused_field, with_server }

with scenarios, Keys, KeyChecks = scenes.server_keys()

// Sends this name to each route that takes one.
fn Company.send_name(self, name: Str) -> List<Reply> {
  person = json.object().put("name", name).put("role", "employee").finish()
  [
    operator().post("/people", person),
    operator().put("/people/{@ann.id}", person),
    @admin.client.post("/milestones", json.object().put("name", name).finish()),
  ]
}

test "a name that's a space, or has a NUL, is refused with its field" {
  with_server(() => {
    for reply in company().send_name(each(" ", "a\u{0}b")) { expect refused_field(reply) == "name" }
  })
}

test "a grant or a departure in the year 0000 is refused with its field" {
  with_server(() => {
    (firm, body) = (company(), grant_body(starts_on: "0000-01-01"))
    expect refused_field(firm.admin.client.post("/people/{firm.ann.id}/grants", body))
      == "terms.starts_on"
    expect refused_field(firm.depart("0000-01-01")) == "left_on"
  })
}
