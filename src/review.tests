import keys { KeyChecks }
import tasks
import server/scenarios { Reply }
import ./scenes { Company, company, grant_body, join, leave_body, part_time_body, with_server }

with scenarios, Keys, KeyChecks = scenes.server_keys()

test "a holder sees who changed their options, and a colleague doesn't" {
  with_server(() => {
    (Company { admin, ann, grant_id, .. }, bo) = (company(), join("bo"))
    id = admin.client.put("/grants/{grant_id}", grant_body(480)).int_at("change_id")
    logged = ann.client.get("/changes/{id}")
    expect logged.int_at("made_by") == admin.id and logged.text_at("change.type") == "amend_grant"
    expect logged.int_at("change.grant.terms.options") == 480
    expect ann.client.get("/changes").int_at("items.0.added_id") == grant_id
    expect bo.client.get("/changes/{id}").status() == 404
    expect bo.client.get("/changes?person_id={ann.id}").int_at("items.size") == 0
  })
}

test "an administrator can't change their own options" {
  with_server(() => {
    (admin, other) = (join("admin", :administrator), join("other", :administrator))
    path = "/people/{admin.id}/grants"
    expect admin.client.post(path, grant_body()).text_at("code") == "own_record"
    id = other.client.post(path, grant_body()).int_at("id")
    expect admin.client.put("/grants/{id}", grant_body(9600)).text_at("code") == "own_record"
  })
}

test "a retry doesn't grant twice, even if a reply is lost" {
  with_server(() => {
    (admin, ann) = (join("admin", :administrator), join("ann"))
    (client, path) = (admin.client.with_header("idempotency-key", "k"), "/people/{ann.id}/grants")
    _ = simulate(only: [:lost_reply], () => client.post(path, grant_body()))
    expect client.post(path, grant_body()).status() == 201
    expect ann.position() == (2600, 2200, 0)
  })
}

// ## Holding

// Ann exercised all that she had on 2026-01-01, which was 1,200 options and 1,000 for a milestone.
fn company_with_exercise() -> Company {
  firm = company()
  _ = firm.certify(firm.accelerate(), "2025-09-01")
  expect firm.exercise("2026-01-01", 2200).status() == 201
  firm
}

table Correction    | undone: Int {
  late_leave        | 2200
  late_part_time    | 600
  earlier_departure | 2200
  smaller_grant     | 1600
  removed_grant     | 2200
  later_milestone   | 1000
  removed_milestone | 1000
  removed_exercise  | 2200
}

fn Company.correct(self, correction: Correction) -> Reply {
  match correction {
    :late_leave => @arrange(leave_body("2025-06-01", "2025-06-30"))
    :late_part_time => @arrange(part_time_body(50, "2025-01-01", "2025-12-31"))
    :earlier_departure => @depart("2025-12-31")
    :smaller_grant => @admin.client.put("/grants/{@grant_id}", grant_body(2400))
    :removed_grant => @admin.client.delete("/grants/{@grant_id}")
    :later_milestone => @certify(1, "2026-01-02")
    :removed_milestone => @director.client.delete("/milestones/1/certification")
    :removed_exercise => @admin.client.delete("/exercises/1")
  }
}

fn Company.on_exercise_day(self) -> Text {
  @ann.client.get("/people/{@ann.id}/position?on=2026-01-01").body
}

test "each kind of correction that undoes an exercise is held, and changes nothing" {
  correction = each(Correction.all)
  with_server(() => {
    firm = company_with_exercise()
    before = firm.on_exercise_day()
    reply = firm.correct(correction)
    expect reply.status() == 202 and reply.text_at("status") == "held"
    expect reply.json_at("undoes") == `[{"grant_id":1,"options":` + "{correction.undone}\}]"
    expect firm.on_exercise_day() == before

    held = firm.director.client.get("/changes?status=held")
    expect held.int_at("items.size") == 1 and held.int_at("items.0.id") == reply.int_at("change_id")
  })
}

test "a correction that only takes unexercised options applies at once" {
  with_server(() => {
    firm = company_with_exercise()
    expect firm.arrange(leave_body("2026-01-01", "2026-12-31")).text_at("status") == "applied"
    expect firm.depart("2026-01-01").text_at("status") == "applied"
    expect firm.ann.position() == (2200, 0, 2600)
  })
}

test "an exercise and a correction that race don't both get through" {
  with_server(() => {
    firm = company()
    statuses = simulate(only: [], () => tasks.map_index(2, i => {
      if i == 0 {
        firm.exercise("2026-01-01", 1200).status()
      } else {
        firm.depart("2025-12-31").status()
      }
    }))

    expect statuses == [201, 202] or statuses == [409, 200]
  })
}
