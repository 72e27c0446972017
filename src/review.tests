import json
import keys { KeyChecks }
import server/scenarios { Reply }
import ./scenes {
  Company, Correction, company, company_with_exercise, company_with_milestone, grant_body,
  grant_from_2022, join, leave_body, naming, with_server,
}

with scenarios, Keys, KeyChecks = scenes.server_keys()

test "a holder sees who changed their options, and a colleague doesn't" {
  with_server(() => {
    (firm, bo) = (company(), join("bo"))
    Company { admin, ann, grant_id, .. } = firm
    id = firm.amend_grant(grant_body(480)).int_at("change_id")
    logged = ann.client.get("/changes/{id}")
    expect logged.int_at("made_by") == admin.id and logged.text_at("change.type") == "amend_grant"
    expect logged.int_at("change.grant.terms.options") == 480
    expect ann.client.get("/changes").int_at("items.0.added_id") == grant_id
    expect bo.client.get("/changes/{id}").status() == 404
    expect bo.client.get("/changes?person_id={ann.id}").int_at("items.size") == 0
  })
}

test "an administrator can't change their own options" {
  with_server(() => {
    (admin, other) = (join("admin", :administrator), join("other", :administrator))
    path = "/people/{admin.id}/grants"
    expect admin.client.post(path, grant_body()).text_at("code") == "own_record"
    id = other.client.post(path, grant_body()).int_at("id")
    expect admin.client.put("/grants/{id}", grant_body(9600)).text_at("code") == "own_record"
  })
}

test "a retry doesn't grant twice, even if a reply is lost" {
  with_server(() => {
    (admin, ann) = (join("admin", :administrator), join("ann"))
    (client, path) = (admin.client.with_header("idempotency-key", "k"), "/people/{ann.id}/grants")
    _ = simulate(only: [:lost_reply], () => client.post(path, grant_body()))
    expect client.post(path, grant_body()).status() == 201
    expect ann.position() == (2600, 2200, 0)
  })
}

// ## Holding

test "each kind of correction that undoes an exercise is held and listed, and alters no figure" {
  correction = each(Correction.all)
  with_server(() => {
    firm = company_with_milestone(starts_in: 2025)
    before = firm.on_exercise_day()
    reply = firm.correct(correction)
    expect reply.status() == 202 and reply.text_at("status") == "held"
    entry = json.object()
      .put("grant_id", 1)
      .put("options", correction.undone)
      .put("for_good", correction.for_good)
      .finish()
    expect reply.json_at("undoes") == "[{entry}]"

    logged = firm.director.entry(reply).body
    expect firm.on_exercise_day() == before.replace(`"holds":[]`, "\"holds\":[{logged}]")

    held = firm.director.client.get("/changes?status=held")
    expect held.int_at("items.size") == 1 and held.int_at("items.0.id") == reply.int_at("change_id")
    expect held.json_at("items.0.undoes") == "[{entry}]"
  })
}

test "a correction that only takes unexercised options applies at once" {
  with_server(() => {
    firm = company_with_milestone(starts_in: 2025)
    expect firm.arrange(leave_body("2026-01-01", "2026-12-31")).text_at("status") == "applied"
    expect firm.depart("2026-01-01").text_at("status") == "applied"
    expect firm.ann.position() == (2200, 0, 2600)
  })
}

test "options that are in dispute can't be exercised until a director decides" {
  with_server(() => {
    firm = company_with_milestone(starts_in: 2025)
    held = firm.correct(each(Correction.all))
    expect firm.exercise("2027-03-01", 1).text_at("code") == "awaiting_director"
    _ = firm.director.decide("reject", held)
    expect firm.exercise("2027-03-01", 1).status() == 201
  })
}

test "a held correction to a milestone stops exercises on just the grants that name it" {
  with_server(() => {
    (firm, bo) = (company_with_milestone(starts_in: 2025), join("bo"))
    ids = [grant_body(accelerations: naming([1])), grant_body()].map(body => {
      firm.add_grant(body, holder: bo).int_at("id")
    })

    _ = firm.correct(:removed_milestone)
    expect ids.map(id => firm.exercise("2027-03-01", 1, grant_id: id).status()) == [409, 201]
  })
}

test "what's held can't be corrected again meanwhile, but the rest of the record can" {
  with_server(() => {
    firm = company_with_milestone(starts_in: 2025)
    held = firm.correct(:earlier_departure)
    expect firm.depart("2027-01-01").text_at("code") == "awaiting_director"
    expect firm.arrange(leave_body("2026-06-01", "2026-06-30")).status() == 201
    _ = firm.director.decide("reject", held)
    expect firm.depart("2027-01-01").status() == 200
  })
}

// Ann exercised her first 1,200 options on the day that her wait ended. A director then approved a
// day's leave in the wait, so they're earned a day after that.
fn company_with_early_exercise(starts_on: Str, exercised_on: Str) -> Company {
  firm = company_with_exercise(starts_on, exercised_on)
  held = firm.arrange(leave_body(starts_on, starts_on))
  expect firm.director.decide("approve", held).status() == 200
  firm
}

test "an approved day's delay doesn't let an administrator add a year's" {
  with_server(() => {
    firm = company_with_early_exercise("2025-01-01", "2026-01-01")
    reply = firm.arrange(leave_body("2025-06-01", "2026-05-31"))
    expect reply.status() == 202 and reply.int_at("undoes.0.options") == 1200
    expect firm.ann.earned("2026-01-02") == 1200
  })
}

test "an approved day's delay doesn't let an administrator take the options for good" {
  is_departure = each(true, false)
  with_server(() => {
    firm = company_with_early_exercise("2026-03-01", "2027-03-01")
    reply = if is_departure {
      firm.depart("2026-04-01")
    } else {
      firm.amend_grant(grant_body(1, "2026-03-01"))
    }

    expect reply.status() == 202 and reply.int_at("undoes.0.options") == 1200
    expect firm.ann.earned("2027-03-02") == 1200
  })
}

// ## Deciding

test "a held correction applies if it's approved, and not if it's rejected" {
  (correction, decision) = (each(Correction.all), each("approve", "reject"))
  with_server(() => {
    firm = company_with_milestone(starts_in: 2025)
    before = firm.on_exercise_day()
    held = firm.correct(correction)
    expect firm.admin.decide(decision, held).status() == 403
    expect firm.ann.decide(decision, held).status() == 403
    expect firm.director.decide(decision, held).status() == 200
    expect (firm.on_exercise_day() == before) == (decision == "reject")

    logged = firm.admin.entry(held)
    expect logged.int_at("decided_by") == firm.director.id
    expect firm.director.decide("approve", held).text_at("code") == "not_held"
  })
}

test "what an approved correction undoes is shown, and later earning makes it up first" {
  with_server(() => {
    firm = company()
    _ = firm.exercise("2027-03-01", 2600)
    _ = firm.director.decide("approve", firm.arrange(leave_body("2026-06-01", "2026-06-30")))
    expect firm.ann.position() == (2400, 2400, 0) and firm.ann.figures("overexercised") == [200]
    expect firm.exercise("2026-01-01", 1).text_at("code") == "not_earned"

    later = firm.ann.client.get("/people/{firm.ann.id}/position?on=2027-03-31")
    expect later.int_at("grants.0.overexercised") == 0 and later.int_at("grants.0.exercisable") == 0
  })
}

test "a director doesn't decide on their own options" {
  with_server(() => {
    firm = company_with_milestone(starts_in: 2025)
    held = firm.correct(:late_leave)
    firm.ann.become(:director)
    expect firm.ann.decide(each("approve", "reject"), held).text_at("code") == "own_record"
  })
}

// ## Certifications in an employee's log

fn types(page: Reply) -> List<Text> {
  List.filled_by(page.int_at("items.size"), at => page.text_at("items.{at}.change.type"))
}

test "a holder sees who removed their milestone's certification, and only their own loss" {
  with_server(() => {
    (firm, eve, fay) = (company(), join("eve"), join("fay"))
    ann = firm.ann.client
    body = grant_from_2022(4800, naming([firm.add_milestone().int_at("id")]))
    grant_ids = [eve, fay].map(holder => firm.add_grant(body, holder).int_at("id"))
    _ = firm.certify(1, "2022-09-01")
    for grant_id in grant_ids { _ = firm.exercise("2023-01-01", 2200, grant_id) }

    held = firm.uncertify(1)
    waiting = eve.client.get("/changes?status=held")
    expect types(waiting) == ["remove_certification"] and waiting.json_at("items") == eve.holds()
    expect firm.director.decide("approve", held).status() == 200

    (log, path) = (eve.client.get("/changes"), "/changes/{held.int_at("change_id")}")
    expect types(log) == ["add_grant", "set_certification", "add_exercise", "remove_certification"]
    var page = eve.client.get("/changes?limit=1")
    for at in 0..4 {
      expect page.json_at("items") == "[{log.json_at("items.{at}")}]"
      if at < 3 {
        page = eve.client.get("/changes?limit=1&after={page.text_at("next")}")
      }
    }

    expect not page.contains("next")

    removal = eve.client.get(path)
    expect removal.body == log.json_at("items.3") and removal.text_at("status") == "approved"
    for name in ["made_by", "decided_by"] { expect removal.int_at(name) == firm.director.id }

    eves = `{"grant_id":2,"options":1000,"for_good":0}`
    fays = `{"grant_id":3,"options":1000,"for_good":0}`
    expect removal.json_at("undoes") == "[{eves}]"
    expect firm.director.client.get(path).json_at("undoes") == "[{eves},{fays}]"
    expect types(eve.client.get("/changes?person_id={eve.id}")) == ["add_grant", "add_exercise"]
    expect types(eve.client.get("/changes?person_id={fay.id}")).is_empty()

    // Ann's grant names no milestone.
    expect types(ann.get("/changes")) == ["add_grant"] and ann.get(path).status() == 404
  })
}
