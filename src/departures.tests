import keys { KeyChecks }
import server/scenarios
import ./examples
import ./scenes { company, grant_body, join, parts, with_server }

with scenarios, Keys, KeyChecks = scenes.server_keys()

test "a leaver keeps what they were told that they would" {
  with_server(() => {
    firm = company()
    ann = firm.ann
    promised = parts(ann.client.get("/people/{ann.id}/if-left?on=2027-06-15"))
    expect firm.depart("2027-06-15").status() == 200
    expect promised == (2900, 0, 1900) and ann.position("2035-01-01") == promised
    expect ann.position("2027-06-14") == (2900, 1900, 0)
    expect ann.client.get("/grants/{firm.grant_id}/schedule").int_at("unscheduled") == 1900
  })
}

test "a departure also ends a grant that hasn't started" {
  with_server(() => {
    firm = company()
    _ = firm.add_grant(grant_body(480, "2028-01-01", 0))
    _ = firm.depart("2027-03-01")
    expect firm.ann.position("2035-01-01") == (2600, 0, 2680)
  })
}

test "an administrator moves a departure or removes it, and nobody else can" {
  with_server(() => {
    (firm, bo) = (company(), join("bo"))
    path = "/people/{firm.ann.id}/departure"
    _ = firm.depart("2025-06-01")
    _ = firm.depart("2026-01-01")
    expect firm.ann.client.get(path).text_at("left_on") == "2026-01-01"
    expect firm.ann.position() == (1200, 0, 3600) and bo.client.get(path).status() == 404

    expect firm.ann.client.delete(path).status() == 403
    expect firm.admin.client.delete(path).status() == 200 and firm.ann.position() == (2600, 2200, 0)
    expect firm.admin.client.delete(path).status() == 404
  })
}

test "an agreed deadline is read back and logged, and can't come before the departure" {
  with_server(() => {
    firm = company()
    (ann, path) = (firm.ann.client, "/people/{firm.ann.id}/departure")
    expect firm.depart("2027-01-01", "2026-12-31").status() == 400

    id = firm.depart("2027-01-01", "2027-01-01").int_at("change_id")
    expect ann.get(path).body == `{"left_on":"2027-01-01","exercise_until":"2027-01-01"}`
    expect ann.get("/changes/{id}").text_at("change.exercise_until") == "2027-01-01"

    body = each(`{"left_on":"2027-02-01"}`, `{"left_on":"2027-02-01","exercise_until":null}`)
    expect firm.admin.client.put(path, body).status() == 200
    expect ann.get(path).body == `{"left_on":"2027-02-01"}`
  })
}

test "a new grant that starts after the departure is refused, and nothing is saved or logged" {
  with_server(() => {
    firm = company()
    (admin, path) = (firm.admin.client, "/people/{firm.ann.id}/grants")
    expect firm.depart("2024-01-01").status() == 200
    before = [path, "/changes"].map(each => admin.get(each).body)

    reply = firm.add_grant(grant_body(starts_on: "2024-01-02"))
    expect reply.status() == 409 and reply.text_at("code") == "already_left"
    expect reply.contains("hired again") and reply.contains("new person")
    expect [path, "/changes"].map(each => admin.get(each).body) == before

    expect firm.add_grant(grant_body(starts_on: "2024-01-01")).status() == 201
    expect firm.amend_grant(grant_body(100, "2025-01-01")).status() == 200
  })
}

test "a new grant is refused just if the departure on record, past or to come, ends it unstarted" {
  (left_on, days_later) = (each("2026-01-01", "2027-03-01", "2030-12-31"), each(-1, 0, 1, 400))
  exercise_until: Str? = each(none, "2040-01-01")
  with_server(() => {
    (firm, bo) = (company(), join("bo"))
    _ = firm.exercise("2026-01-01", 1200)
    expect firm.depart(left_on, exercise_until).status() == 200
    expect firm.depart("2025-01-01").status() == 202  // One that's held isn't on record.

    starts_on = examples.date(left_on).plus_days(days_later) else panic("a bad date")
    body = grant_body(starts_on: starts_on.text())
    expect firm.add_grant(body, holder: bo).status() == 201

    reply = firm.add_grant(body)
    if days_later > 0 {
      expect reply.text_at("code") == "already_left"
    } else {
      expect reply.status() == 201
    }
  })
}
