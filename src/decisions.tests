// Who may approve or reject a hold, and what that does. outdating.tests covers `out_of_date`.
import keys { KeyChecks }
import server/scenarios
import ./scenes {
  Correction, company, company_with_exercise, company_with_milestone, leave_body, refused_with,
  with_server,
}

with scenarios, Keys, KeyChecks = scenes.server_keys()

test "a held correction applies if it's approved, and not if it's rejected" {
  (correction, decision) = (each(Correction.all), each("approve", "reject"))
  with_server(() => {
    firm = company_with_milestone(starts_in: 2025)
    before = firm.on_exercise_day()
    held = firm.correct(correction)
    expect firm.admin.decide(decision, held).status() == 403
    expect firm.ann.decide(decision, held).status() == 403
    expect firm.director.decide(decision, held).status() == 200
    expect (firm.on_exercise_day() == before) == (decision == "reject")

    logged = firm.admin.entry(held)
    expect logged.int_at("decided_by") == firm.director.id
    expect firm.director.decide("approve", held).text_at("code") == "not_held"
  })
}

test "what an approved correction undoes is shown, and later earning makes it up first" {
  with_server(() => {
    firm = company()
    _ = firm.exercise("2027-03-01", 2600)
    _ = firm.director.decide("approve", firm.arrange(leave_body("2026-06-01", "2026-06-30")))
    expect firm.ann.position() == (2400, 2400, 0) and firm.ann.figures("overexercised") == [200]
    expect firm.exercise("2026-01-01", 1).text_at("code") == "not_earned"

    later = firm.ann.client.get("/people/{firm.ann.id}/position?on=2027-03-31")
    expect later.int_at("grants.0.overexercised") == 0 and later.int_at("grants.0.exercisable") == 0
  })
}

test "a director doesn't decide on their own options" {
  with_server(() => {
    firm = company_with_milestone(starts_in: 2025)
    held = firm.correct(:backdated_leave)
    firm.ann.become(:director)
    expect firm.ann.decide(each("approve", "reject"), held).text_at("code") == "own_record"
  })
}

test "whoever entered a correction can't approve it, and another director can" {
  with_server(() => {
    firm = company_with_exercise()
    held = firm.enter_leave()
    firm.admin.become(:director)
    reply = firm.admin.decide("approve", held)
    expect reply.status() == 403 and reply.text_at("code") == "own_change"
    expect firm.director.entry(held).text_at("status") == "held"
      and firm.ann.earned("2023-01-01") == 1200
    expect firm.director.decide("approve", held).status() == 200
  })
}

test "whoever entered a correction can reject it" {
  with_server(() => {
    firm = company_with_exercise()
    held = firm.enter_leave()
    firm.admin.become(:director)
    expect firm.admin.decide("reject", held).text_at("status") == "rejected"
  })
}

test "a rejection undoes nothing, leaves the loss in the log, and is final" {
  with_server(() => {
    firm = company_with_exercise()
    held = firm.enter_leave()
    reply = firm.director.decide("reject", held)
    expect reply.text_at("status") == "rejected" and reply.json_at("undoes") == "[]"

    entry = firm.director.entry(held)
    expect entry.text_at("status") == "rejected"
    expect entry.json_at("undoes") == `[{"grant_id":1,"options":1200,"for_good":0}]`
    expect refused_with(firm.director.decide("reject", held)) == "409 not_held"

    firm.ann.become(:director)
    expect refused_with(firm.ann.decide("approve", held)) == "403 own_record"
    expect firm.director.client.post("/changes/99/approve", "").status() == 404
  })
}
