import keys { KeyChecks }
import sql { Sql }
import tasks
import server/scenarios { Reply, set_peer }
import ./fixtures { with_rows }
import ./scenes { company, with_server }

with scenarios, Keys, KeyChecks = scenes.server_keys()

test "a director certifies a milestone, and can take that back" {
  with_server(() => {
    firm = company()
    id = firm.add_milestone().int_at("id")
    expect firm.certify(id, "2027-03-01").status() == 200
    expect firm.ann.client.get("/milestones").text_at("items.0.achieved_on") == "2027-03-01"

    expect firm.director.client.delete("/milestones/{id}/certification").status() == 200
    expect firm.ann.client.get("/milestones").json_at("items.0")
      == `{"id":1,"name":"Working prototype"}`
  })
}

test "nobody but a director certifies, and not in advance" {
  with_server(() => {
    firm = company()
    id = firm.add_milestone().int_at("id")
    for client in [firm.admin.client, firm.ann.client] {
      path = "/milestones/{id}/certification"
      expect client.put(path, `{"achieved_on":"2026-01-01"}`).status() == 403
      expect client.delete(path).status() == 403
    }

    expect firm.certify(id, "2027-03-02").text_at("code") == "in_future"
    expect firm.certify(99, "2027-03-01").status() == 404
  })
}

test "only an administrator names a milestone, and each name is used once" {
  with_server(() => {
    (firm, body) = (company(), `{"name":"First sale"}`)
    expect firm.ann.client.post("/milestones", body).status() == 403
    expect firm.admin.client.post("/milestones", body).status() == 201
    expect firm.admin.client.post("/milestones", body).text_at("code") == "name_taken"
  })
}

fn is_taken(reply: Reply) -> Bool {
  reply.status() == 409 and reply.text_at("code") == "name_taken"
}

test "a name is also taken in another case, or with a space at its end" {
  with_server(() => {
    firm = company()
    expect firm.add_milestone("Prototype").status() == 201
    for name in ["prototype", "Prototype "] { expect is_taken(firm.add_milestone(name)) }
    expect firm.add_milestone("Prototype 2").status() == 201
  })
}

test "only a plain space is ignored at a name's ends, and a name is saved as it's sent" {
  with_server(() => {
    firm = company()
    for at, name in [" Prototype ", "Prototype\t", "Prototype\u{a0}"] {
      expect firm.add_milestone(name).status() == 201
      expect firm.ann.client.get("/milestones").text_at("items.{at}.name") == name
    }

    expect is_taken(firm.add_milestone("Prototype"))
  })
}

const pieces: List<Text> = ["", " ", "i", "I", "é", "É"]

test "a name is taken just if it differs from another only in ASCII case, or spaces at its ends" {
  is_reversed = each(false, true)
  with_server(() => {
    firm = company()
    names = pieces
      .flat_map(a => pieces.flat_map(b => pieces.map(c => a + b + c)))
      .filter(name => not name.is_blank())
    var saved = List<Text>()
    for name in if is_reversed { names.reversed() } else { names } {
      reply = firm.add_milestone(name)
      if saved.any(other => other.trim().equals_no_case_ascii(name.trim())) {
        expect is_taken(reply)
      } else {
        expect reply.status() == 201
        saved.push(name)
      }
    }

    listed = firm.ann.client.get("/milestones")
    expect List.filled_by(listed.int_at("items.size"), at => listed.text_at("items.{at}.name"))
      == saved
  })
}

test "of several names that look the same and are sent at once, one is saved" {
  with_server(() => {
    (firm, names) = (company(), ["Prototype", "Prototype", "prototype", " PROTOTYPE "])
    set_peer("sql", :slow(10ms))
    replies = tasks.map_index(names.size, at => firm.add_milestone(names[at]))
    expect replies.count(reply => is_taken(reply)) == names.size - 1
    expect firm.ann.client.get("/milestones").int_at("items.size") == 1
  })
}

const rows_with_like_names: Sql = """
  insert into milestone (name) values ('prototype'), ('Prototype '), (' ')
  """

test "names that are on record stay as they are, and are taken" {
  with_rows(:current, [rows_with_like_names], firm => {
    expect is_taken(firm.add_milestone("Prototype"))
    expect firm.admin.client.get("/milestones").json_at("items")
      == `[{"id":1,"name":"prototype"},{"id":2,"name":"Prototype "},{"id":3,"name":" "}]`
  })
}
