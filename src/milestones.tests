import json
import keys { KeyChecks }
import server/scenarios { Reply }
import ./scenes { Company, company, with_server }

with scenarios, Keys, KeyChecks = scenes.server_keys()

test "a director certifies a milestone, and can take that back" {
  with_server(() => {
    firm = company()
    id = firm.add_milestone()
    expect firm.certify(id, "2027-03-01").status() == 200
    expect firm.ann.client.get("/milestones").text_at("items.0.achieved_on") == "2027-03-01"

    expect firm.director.client.delete("/milestones/{id}/certification").status() == 200
    expect firm.ann.client.get("/milestones").json_at("items.0")
      == `{"id":1,"name":"Working prototype"}`
  })
}

test "nobody but a director certifies, and not in advance" {
  with_server(() => {
    firm = company()
    id = firm.add_milestone()
    for client in [firm.admin.client, firm.ann.client] {
      path = "/milestones/{id}/certification"
      expect client.put(path, `{"achieved_on":"2026-01-01"}`).status() == 403
      expect client.delete(path).status() == 403
    }

    expect firm.certify(id, "2027-03-02").text_at("code") == "in_future"
    expect firm.certify(99, "2027-03-01").status() == 404
  })
}

test "only an administrator names a milestone, and each name is used once" {
  with_server(() => {
    (firm, body) = (company(), `{"name":"First sale"}`)
    expect firm.ann.client.post("/milestones", body).status() == 403
    expect firm.admin.client.post("/milestones", body).status() == 201
    expect firm.admin.client.post("/milestones", body).text_at("code") == "name_taken"
  })
}

fn Company.name_milestone(self, name: Str) -> Reply {
  @admin.client.post("/milestones", json.object().put("name", name).finish())
}

fn is_taken(reply: Reply) -> Bool {
  reply.status() == 409 and reply.text_at("code") == "name_taken"
}

test "a name is also taken in another case, or with a space at its end" {
  with_server(() => {
    firm = company()
    expect firm.name_milestone("Prototype").status() == 201
    for name in ["prototype", "Prototype "] { expect is_taken(firm.name_milestone(name)) }
    expect firm.name_milestone("Prototype 2").status() == 201
  })
}
