// What each reader is shown of the log.
import keys { KeyChecks }
import server/scenarios { Reply }
import ./access { Role }
import ./scenes {
  Company, company, company_with_milestone, grant_body, grant_from_2022, join, naming, with_server,
}

with scenarios, Keys, KeyChecks = scenes.server_keys()

test "a holder sees who changed their options, and a colleague doesn't" {
  with_server(() => {
    (firm, bo) = (company(), join("bo"))
    Company { admin, ann, grant_id, .. } = firm
    id = firm.amend_grant(grant_body(480)).int_at("change_id")
    logged = ann.client.get("/changes/{id}")
    expect logged.int_at("made_by") == admin.id and logged.text_at("change.type") == "amend_grant"
    expect logged.int_at("change.grant.terms.options") == 480
    expect ann.client.get("/changes").int_at("items.0.added_id") == grant_id
    expect bo.client.get("/changes/{id}").status() == 404
    expect bo.client.get("/changes?person_id={ann.id}").int_at("items.size") == 0
  })
}

fn types(page: Reply) -> List<Text> {
  List.filled_by(page.int_at("items.size"), at => page.text_at("items.{at}.change.type"))
}

test "a holder sees who removed their milestone's certification, and only their own loss" {
  with_server(() => {
    (firm, eve, fay) = (company(), join("eve"), join("fay"))
    ann = firm.ann.client
    body = grant_from_2022(4800, naming([firm.add_milestone().int_at("id")]))
    grant_ids = [eve, fay].map(holder => firm.add_grant(body, holder).int_at("id"))
    _ = firm.certify(1, "2022-09-01")
    for grant_id in grant_ids { _ = firm.exercise("2023-01-01", 2200, grant_id) }

    held = firm.uncertify(1)
    waiting = eve.client.get("/changes?status=held")
    expect types(waiting) == ["remove_certification"] and waiting.json_at("items") == eve.holds()
    expect firm.director.decide("approve", held).status() == 200

    (log, path) = (eve.client.get("/changes"), "/changes/{held.int_at("change_id")}")
    expect types(log) == ["add_grant", "set_certification", "add_exercise", "remove_certification"]
    var page = eve.client.get("/changes?limit=1")
    for at in 0..4 {
      expect page.json_at("items") == "[{log.json_at("items.{at}")}]"
      if at < 3 {
        page = eve.client.get("/changes?limit=1&after={page.text_at("next")}")
      }
    }

    expect not page.contains("next")

    removal = eve.client.get(path)
    expect removal.body == log.json_at("items.3") and removal.text_at("status") == "approved"
    for name in ["made_by", "decided_by"] { expect removal.int_at(name) == firm.director.id }

    eves = `{"grant_id":2,"options":1000,"for_good":0}`
    fays = `{"grant_id":3,"options":1000,"for_good":0}`
    expect removal.json_at("undoes") == "[{eves}]"
    expect firm.director.client.get(path).json_at("undoes") == "[{eves},{fays}]"
    expect types(eve.client.get("/changes?person_id={eve.id}")) == ["add_grant", "add_exercise"]
    expect types(eve.client.get("/changes?person_id={fay.id}")).is_empty()

    // Ann's grant names no milestone.
    expect types(ann.get("/changes")) == ["add_grant"] and ann.get(path).status() == 404
  })
}

// Ann has 1,000 options at stake, Bo has 300, and Cy has none. Their grants are 1, 2 and 3.
test "in a statement and the log, an employee sees just their own part of a milestone's hold" {
  (page, decision) = (each("position", "if-left"), each("approve", "reject"))
  with_server(() => {
    (firm, bo, cy) = (company(), join("bo"), join("cy"))
    milestone_id = firm.accelerate()
    body = grant_body(accelerations: naming([milestone_id]))
    for holder in [bo, cy] { _ = firm.add_grant(body, holder) }

    _ = firm.certify(milestone_id, "2025-09-01")
    _ = firm.exercise("2026-01-01", 2200)
    _ = firm.exercise("2026-01-01", 1500, grant_id: 2)

    held = firm.certify(milestone_id, "2026-06-01")
    entry_path = "/changes/{held.int_at("change_id")}"
    entry = firm.director.client.get(entry_path).body
    anns = `{"grant_id":1,"options":1000,"for_good":0}`
    bos = `{"grant_id":2,"options":300,"for_good":0}`
    expect held.json_at("undoes") == "[{anns},{bos}]"

    parts = [(firm.ann, anns), (bo, bos), (cy, "")]
    for (holder, own) in parts {
      (path, shown) = ("/people/{holder.id}/{page}", entry.replace("{anns},{bos}", own))
      expect holder.client.get(path).json_at("holds") == "[{shown}]"
      expect holder.client.get("/changes?status=held").json_at("items") == "[{shown}]"
      expect holder.client.get(entry_path).body == shown
      for officer in [firm.admin, firm.director] {
        expect officer.client.get(path).json_at("holds") == "[{entry}]"
      }
    }

    status = firm.director.decide(decision, held).text_at("status")
    for (holder, own) in parts {
      shown = firm.admin.client.get(entry_path).body.replace("{anns},{bos}", own)
      expect holder.client.get("/changes?status={status}").json_at("items") == "[{shown}]"
      expect holder.client.get(entry_path).body == shown
    }
  })
}

test "how much of a hold someone sees follows the role that they have now" {
  with_server(() => {
    firm = company_with_milestone()
    grant_id = firm.add_grant(grant_from_2022(4800, naming([1])), holder: join("bo")).int_at("id")
    expect firm.exercise("2023-01-01", 1500, grant_id).status() == 201

    (held, ann) = (firm.uncertify(1), firm.ann)
    anns = `{"grant_id":1,"options":1000,"for_good":0}`
    bos = `{"grant_id":2,"options":300,"for_good":0}`
    for role in [Role.employee, Role.administrator, Role.employee] {
      ann.become(role)
      shown = if role == :employee { "[{anns}]" } else { "[{anns},{bos}]" }
      expect ann.entry(held).json_at("undoes") == shown
      expect ann.client.get("/people/{ann.id}/if-left").json_at("holds.0.undoes") == shown
    }
  })
}
