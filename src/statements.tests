import keys { KeyChecks }
import server/scenarios
import ./scenes {
  Company, company, company_with_deadlines, grant_body, grant_from_2022, join, lapsing_grant, parts,
  with_server,
}

with scenarios, Keys, KeyChecks = scenes.server_keys()

test "an employee sees what they've earned today, or on any date" {
  with_server(() => {
    ann = company().ann
    expect ann.position() == (2600, 2200, 0)
    expect ann.position("0000-01-01") == (0, 4800, 0)
    expect ann.position("2026-01-01") == (1200, 3600, 0)
    expect ann.position("9999-12-31") == (4800, 0, 0)
    expect ann.client.get("/people/{ann.id}/position?on=soon").status() == 400
  })
}

test "each grant has its own waiting period" {
  with_server(() => {
    firm = company()
    ann = firm.ann
    _ = firm.add_grant(grant_body(480, "2026-03-02"))
    today = ann.client.get("/people/{ann.id}/if-left")
    expect parts(today) == (2600, 0, 2680) and today.int_at("grants.1.forfeited") == 480
    expect parts(ann.client.get("/people/{ann.id}/if-left?on=2027-03-02")) == (2720, 0, 2560)
    expect ann.position() == (2600, 2680, 0)
  })
}

test "a schedule marks the installments that are still to come" {
  with_server(() => {
    Company { ann, grant_id, .. } = company()
    reply = ann.client.get("/grants/{grant_id}/schedule")
    expect reply.int_at("installments.size") == 37 and reply.int_at("unscheduled") == 0
    expect reply.json_at("installments.14")
      == `{"on":"2027-03-01","options":100,"total":2600,"is_projected":false}`
    expect reply.json_at("installments.15")
      == `{"on":"2027-04-01","options":100,"total":2700,"is_projected":true}`
  })
}

test "a colleague sees none of it" {
  with_server(() => {
    (Company { ann, grant_id, .. }, bo) = (company(), join("bo"))
    for path in [
      "/people/{ann.id}/position",
      "/people/{ann.id}/if-left",
      "/grants/{grant_id}/schedule",
    ] {
      expect bo.client.get(path).status() == 404
    }

    expect bo.position() == (0, 0, 0)
  })
}

test "a past date shows what could be exercised then, whatever was exercised later" {
  with_server(() => {
    firm = company()
    _ = firm.exercise("2026-01-01", 200)
    _ = firm.exercise("2027-03-01", 2400)
    then = firm.ann.client.get("/people/{firm.ann.id}/position?on=2026-01-01")
    expect then.json_at("grants.0")
      == `{"grant_id":1,"granted":4800,"earned":1200,"unearned":3600,"forfeited":0,`
        + `"exercised":200,"exercisable":1000,"overexercised":0,"exercise_by":null,"lapsed":0}`
    expect firm.exercise("2026-01-01", 1).text_at("code") == "not_earned"
  })
}

test "records at either end of the calendar are saved, and still add up" {
  ends = ["0001-01-01", "9999-12-31"]
  (starts_on, other) = (each(ends), each(ends))
  with_server(() => {
    firm = company()
    path = "/grants/{firm.grant_id}"
    expect firm.amend_grant(grant_body(starts_on: starts_on)).status() == 200
    expect firm.arrange(scenes.leave_body(other, other)).status() == 201
    expect firm.arrange(scenes.part_time_body(1, other)).status() == 201
    expect firm.depart("9999-12-31").status() == 200

    kept = if starts_on == "0001-01-01" { 4800 } else { 0 }
    expect firm.ann.position("9999-12-31") == (kept, 0, 4800 - kept)
    expect firm.ann.client.get("{path}/schedule").int_at("unscheduled") == 4800 - kept
    expect firm.exercise("2027-03-01", 4800).status() == if kept > 0 { 201 } else { 409 }
  })
}

// ## Deadlines

test "a part-timer's schedule ends at expiry, and the rest of that grant is forfeited" {
  with_server(() => {
    firm = company_with_deadlines()
    ann = firm.ann
    expect firm.arrange(scenes.part_time_body(20, "2022-01-01")).status() == 201
    reply = ann.client.get("/grants/{firm.grant_id}/schedule")
    last = "installments.{reply.int_at("installments.size") - 1}"
    expect reply.text_at("{last}.on") == "2031-08-01" and reply.int_at("{last}.total") == 2300
    expect reply.int_at("unscheduled") == 2500

    expect ann.position("2031-12-30") == (2300, 2500, 0)
    expect ann.figures("forfeited exercisable", on: "2031-12-31") == [2500, 2300]
    expect ann.figures("exercisable lapsed", on: "2032-01-01") == [0, 2300]
    expect firm.amend_grant(lapsing_grant("2032-01-01")).status() == 200
    expect ann.figures("forfeited exercisable", on: "2032-01-01") == [2400, 2400]

    _ = firm.add_grant(grant_from_2022())
    expect ann.position("2037-01-01") == (2400 + 3600, 1200, 2400)
  })
}

test "a leaver's options lapse after the window, and come back if it's extended" {
  with_server(() => {
    firm = company_with_deadlines()
    (ann, names) = (firm.ann, "earned forfeited exercised exercisable lapsed")
    _ = firm.depart("2024-01-01")
    _ = firm.exercise("2024-03-31", 400)
    expect ann.deadlines("2024-04-01") == ["2024-03-31"]
    expect ann.figures(names, on: "2024-03-31") == [2400, 2400, 400, 2000, 0]
    expect ann.figures(names, on: "2024-04-01") == [2400, 2400, 400, 0, 2000]
    expect ann.client.get("/people/{ann.id}/if-left").int_at("grants.0.lapsed") == 2000
    expect ann.client.get("/people/{ann.id}/position").json_at("total")
      == `{"granted":4800,"earned":2400,"unearned":0,"forfeited":2400}`

    expect firm.depart("2024-01-01", "2040-01-01").status() == 200
    expect ann.deadlines("2024-04-01") == ["2031-12-31"]
    expect ann.figures(names, on: "2024-04-01") == [2400, 2400, 400, 2000, 0]

    expect firm.depart("2024-01-01").status() == 200
    expect ann.deadlines("2024-04-01") == ["2024-03-31"]
    expect ann.figures(names, on: "2024-04-01") == [2400, 2400, 400, 0, 2000]
  })
}

test "a position's deadline follows the departure on record, and if-left's only once it has come" {
  with_server(() => {
    firm = company_with_deadlines()
    ann = firm.ann
    _ = firm.add_grant(grant_from_2022())
    expect ann.deadlines("2024-01-01") == ["2031-12-31", "null"]
    expect ann.deadlines("2024-01-01", "if-left") == ["2024-03-31", "null"]

    expect firm.depart("2025-01-01", "2025-02-01").status() == 200
    expect ann.deadlines("2024-01-01") == ["2025-02-01", "2025-02-01"]
    expect ann.deadlines("2024-01-01", "if-left") == ["2024-03-31", "null"]
    expect ann.deadlines("2025-01-01", "if-left") == ["2025-02-01", "2025-02-01"]
  })
}
