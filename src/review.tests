// Making a change: which ones are held, and what a hold says that it would undo.
import json
import keys { KeyChecks }
import server/scenarios
import ./scenes {
  Company, Correction, at_stake, company_with_deadlines, company_with_exercise,
  company_with_milestone, grant_body, grant_from_2022, join, lapsing_grant, leave_body, naming,
  with_server,
}

with scenarios, Keys, KeyChecks = scenes.server_keys()

test "an administrator can't change their own options" {
  with_server(() => {
    (admin, other) = (join("admin", :administrator), join("other", :administrator))
    path = "/people/{admin.id}/grants"
    expect admin.client.post(path, grant_body()).text_at("code") == "own_record"
    id = other.client.post(path, grant_body()).int_at("id")
    expect admin.client.put("/grants/{id}", grant_body(9600)).text_at("code") == "own_record"
  })
}

test "a retry doesn't grant twice, even if a reply is lost" {
  with_server(() => {
    (admin, ann) = (join("admin", :administrator), join("ann"))
    (client, path) = (admin.client.with_header("idempotency-key", "k"), "/people/{ann.id}/grants")
    _ = simulate(only: [:lost_reply], () => client.post(path, grant_body()))
    expect client.post(path, grant_body()).status() == 201
    expect ann.position() == (2600, 2200, 0)
  })
}

// ## What's held

test "each kind of correction that undoes an exercise is held and listed, and alters no figure" {
  correction = each(Correction.all)
  with_server(() => {
    firm = company_with_milestone(starts_in: 2025)
    before = firm.on_exercise_day()
    reply = firm.correct(correction)
    expect reply.status() == 202 and reply.text_at("status") == "held"
    entry = json.object()
      .put("grant_id", 1)
      .put("options", correction.undone)
      .put("for_good", correction.for_good)
      .finish()
    expect reply.json_at("undoes") == "[{entry}]"

    logged = firm.director.entry(reply).body
    expect firm.on_exercise_day() == before.replace(`"holds":[]`, "\"holds\":[{logged}]")

    held = firm.director.client.get("/changes?status=held")
    expect held.int_at("items.size") == 1 and held.int_at("items.0.id") == reply.int_at("change_id")
    expect held.json_at("items.0.undoes") == "[{entry}]"
  })
}

test "a correction that only takes unexercised options applies at once" {
  with_server(() => {
    firm = company_with_milestone(starts_in: 2025)
    expect firm.arrange(leave_body("2026-01-01", "2026-12-31")).text_at("status") == "applied"
    expect firm.depart("2026-01-01").text_at("status") == "applied"
    expect firm.ann.position() == (2200, 0, 2600)
  })
}

// Ann exercised her first 1,200 options on the day that her wait ended. A director then approved a
// day's leave in the wait, so they're earned a day after that.
fn company_with_early_exercise(starts_on: Str, exercised_on: Str) -> Company {
  firm = company_with_exercise(starts_on, exercised_on)
  held = firm.arrange(leave_body(starts_on, starts_on))
  expect firm.director.decide("approve", held).status() == 200
  firm
}

test "an approved day's delay doesn't let an administrator add a year's" {
  with_server(() => {
    firm = company_with_early_exercise("2025-01-01", "2026-01-01")
    reply = firm.arrange(leave_body("2025-06-01", "2026-05-31"))
    expect reply.status() == 202 and reply.int_at("undoes.0.options") == 1200
    expect firm.ann.earned("2026-01-02") == 1200
  })
}

test "an approved day's delay doesn't let an administrator take the options for good" {
  is_departure = each(true, false)
  with_server(() => {
    firm = company_with_early_exercise("2026-03-01", "2027-03-01")
    reply = if is_departure {
      firm.depart("2026-04-01")
    } else {
      firm.amend_grant(grant_body(1, "2026-03-01"))
    }

    expect reply.status() == 202 and reply.int_at("undoes.0.options") == 1200
    expect firm.ann.earned("2027-03-02") == 1200
  })
}

// ## A delay or a loss

test "a smaller grant loses for good just the exercised options that it no longer has" {
  with_server(() => {
    firm = company_with_exercise()
    held = firm.amend_grant(grant_from_2022(1000))
    expect at_stake(held) == (950, 200) and at_stake(firm.director.entry(held)) == (950, 200)
    expect at_stake(firm.admin.client.delete("/exercises/1")) == (1200, 1200)
    expect firm.director.decide("approve", held).json_at("undoes") == held.json_at("undoes")
  })
}

test "a day's leave is a delay, but for someone who left as the wait ended it's a loss" {
  has_left = each(false, true)
  with_server(() => {
    firm = company_with_exercise()
    if has_left { expect firm.depart("2023-01-01").status() == 200 }
    expect at_stake(firm.enter_leave()) == (1200, if has_left { 1200 } else { 0 })
  })
}

test "a milestone only makes up a loss once it's certified" {
  is_certified = each(false, true)
  with_server(() => {
    firm = company_with_exercise()
    milestone_id = firm.add_milestone().int_at("id")
    if is_certified {
      expect firm.certify(milestone_id, "2023-01-02").status() == 200
    }

    expect firm.depart("2023-01-02").status() == 200
    held = firm.amend_grant(grant_from_2022(2400, naming([milestone_id])))
    expect at_stake(held) == (600, if is_certified { 0 } else { 600 })
  })
}

test "a day's leave is a loss for good if the grant expires as the wait ends" {
  with_server(() => {
    firm = company_with_exercise()
    expect firm.amend_grant(lapsing_grant(expires_on: "2023-01-01")).status() == 200
    expect at_stake(firm.enter_leave()) == (1200, 1200)
  })
}

// ## Making an exercise late

test "moving a departure so that an exercise is late is held, and if approved its options lapse" {
  with_server(() => {
    firm = company_with_deadlines()
    (ann, names) = (firm.ann, "earned exercised overexercised exercisable lapsed")
    _ = firm.depart("2024-01-01")
    _ = firm.exercise("2024-03-31", 400)
    held = firm.depart("2023-12-31")
    expect at_stake(held) == (400, 400) and ann.deadlines("2024-04-01") == ["2024-03-31"]
    expect firm.exercise("2024-04-01", 1).text_at("code") == "awaiting_director"

    expect firm.director.decide("approve", held).status() == 200
    expect ann.deadlines("2024-04-01") == ["2024-03-30"]
    expect ann.figures(names, on: "2024-03-30") == [2300, 0, 0, 2300, 0]
    expect ann.figures(names, on: "2024-04-01") == [2300, 400, 400, 0, 2300]

    // It uses none of her earned options until the deadline is extended, but they're kept for it.
    expect firm.exercise("2024-03-30", 1901).text_at("code") == "not_earned"
    expect firm.exercise("2024-03-30", 1900).status() == 201
    expect ann.figures(names, on: "2024-04-01") == [2300, 2300, 400, 0, 400]
    expect firm.depart("2024-02-01").status() == 200
    expect ann.figures(names, on: "2024-04-01") == [2500, 2300, 0, 200, 0]
  })
}

test "a new departure is held if it makes an exercise late, and no option counts twice" {
  with_server(() => {
    firm = company_with_deadlines()
    _ = firm.exercise("2023-01-01", 1200)
    _ = firm.exercise("2024-06-01", 600)
    for left_on in ["2024-01-01", "2023-02-01"] {
      held = firm.depart(left_on)
      expect at_stake(held) == (600, 600) and firm.director.decide("reject", held).status() == 200
    }

    expect firm.depart("2024-01-01", "2024-06-01").status() == 200
  })
}

test "an earlier expiry, a shorter window or the loss of an agreed date is held too" {
  kind = each(0..3)
  with_server(() => {
    firm = company_with_deadlines()
    _ = firm.depart("2024-01-01", if kind == 2 { "2024-04-01" } else { none })
    expect firm.exercise(if kind == 2 { "2024-04-01" } else { "2024-03-31" }, 400).status() == 201
    held = match kind {
      0 => firm.amend_grant(lapsing_grant(expires_on: "2024-03-30"))
      1 => firm.amend_grant(lapsing_grant(window_days: 89))
      else => firm.depart("2024-01-01")
    }

    expect at_stake(held) == (400, 400) and firm.ann.figures("overexercised") == [0]
    expect firm.director.decide("approve", held).status() == 200
    expect firm.ann.figures("overexercised lapsed") == [400, 2400]
  })
}

test "making an exercise late isn't held if all of it is already undone for good" {
  with_server(() => {
    firm = company_with_exercise()
    held = firm.arrange(leave_body("2022-06-01"))
    expect at_stake(held) == (1200, 1200) and firm.director.decide("approve", held).status() == 200
    reply = firm.amend_grant(grant_body(starts_on: "2022-01-01", expires_on: "2022-12-31"))
    expect reply.text_at("status") == "applied" and firm.ann.holds() == "[]"
  })
}
