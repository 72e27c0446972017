// What a hold shows a director, and when they may approve it.
import keys { KeyChecks }
import server/scenarios { Reply }
import ./scenes {
  Company, at_stake, company_with_deadlines, company_with_exercise, company_with_milestone,
  grant_body, grant_from_2022, join, lapsing_grant, leave_body, naming, with_server,
}

with scenarios, Keys, KeyChecks = scenes.server_keys()

// ## A delay or a loss

test "a smaller grant loses for good just the exercised options that it no longer has" {
  with_server(() => {
    firm = company_with_exercise()
    held = firm.amend_grant(grant_from_2022(1000))
    expect at_stake(held) == (950, 200) and at_stake(firm.director.entry(held)) == (950, 200)
    expect at_stake(firm.admin.client.delete("/exercises/1")) == (1200, 1200)
    expect firm.director.decide("approve", held).json_at("undoes") == held.json_at("undoes")
  })
}

test "a day's leave is a delay, but for someone who left as the wait ended it's a loss" {
  has_left = each(false, true)
  with_server(() => {
    firm = company_with_exercise()
    if has_left { expect firm.depart("2023-01-01").status() == 200 }
    expect at_stake(firm.enter_leave()) == (1200, if has_left { 1200 } else { 0 })
  })
}

test "a milestone only makes up a loss once it's certified" {
  is_certified = each(false, true)
  with_server(() => {
    firm = company_with_exercise()
    milestone_id = firm.add_milestone().int_at("id")
    if is_certified {
      expect firm.certify(milestone_id, "2023-01-02").status() == 200
    }

    expect firm.depart("2023-01-02").status() == 200
    held = firm.amend_grant(grant_from_2022(2400, naming([milestone_id])))
    expect at_stake(held) == (600, if is_certified { 0 } else { 600 })
  })
}

// ## A second person

test "whoever entered a correction can't approve it, and another director can" {
  with_server(() => {
    firm = company_with_exercise()
    held = firm.enter_leave()
    firm.admin.become(:director)
    reply = firm.admin.decide("approve", held)
    expect reply.status() == 403 and reply.text_at("code") == "own_change"
    expect firm.director.entry(held).text_at("status") == "held"
      and firm.ann.earned("2023-01-01") == 1200
    expect firm.director.decide("approve", held).status() == 200
  })
}

test "whoever entered a correction can reject it" {
  with_server(() => {
    firm = company_with_exercise()
    held = firm.enter_leave()
    firm.admin.become(:director)
    expect firm.admin.decide("reject", held).text_at("status") == "rejected"
  })
}

// ## Making an exercise late

test "moving a departure so that an exercise is late is held, and if approved its options lapse" {
  with_server(() => {
    firm = company_with_deadlines()
    (ann, names) = (firm.ann, "earned exercised overexercised exercisable lapsed")
    _ = firm.depart("2024-01-01")
    _ = firm.exercise("2024-03-31", 400)
    held = firm.depart("2023-12-31")
    expect at_stake(held) == (400, 400) and ann.deadlines("2024-04-01") == ["2024-03-31"]
    expect firm.exercise("2024-04-01", 1).text_at("code") == "awaiting_director"

    expect firm.director.decide("approve", held).status() == 200
    expect ann.deadlines("2024-04-01") == ["2024-03-30"]
    expect ann.figures(names, on: "2024-03-30") == [2300, 0, 0, 2300, 0]
    expect ann.figures(names, on: "2024-04-01") == [2300, 400, 400, 0, 2300]

    // It uses none of her earned options until the deadline is extended, but they're kept for it.
    expect firm.exercise("2024-03-30", 1901).text_at("code") == "not_earned"
    expect firm.exercise("2024-03-30", 1900).status() == 201
    expect ann.figures(names, on: "2024-04-01") == [2300, 2300, 400, 0, 400]
    expect firm.depart("2024-02-01").status() == 200
    expect ann.figures(names, on: "2024-04-01") == [2500, 2300, 0, 200, 0]
  })
}

test "a new departure is held if it makes an exercise late, and no option counts twice" {
  with_server(() => {
    firm = company_with_deadlines()
    _ = firm.exercise("2023-01-01", 1200)
    _ = firm.exercise("2024-06-01", 600)
    for left_on in ["2024-01-01", "2023-02-01"] {
      held = firm.depart(left_on)
      expect at_stake(held) == (600, 600) and firm.director.decide("reject", held).status() == 200
    }

    expect firm.depart("2024-01-01", "2024-06-01").status() == 200
  })
}

test "an earlier expiry, a shorter window or the loss of an agreed date is held too" {
  kind = each(0..3)
  with_server(() => {
    firm = company_with_deadlines()
    _ = firm.depart("2024-01-01", if kind == 2 { "2024-04-01" } else { none })
    expect firm.exercise(if kind == 2 { "2024-04-01" } else { "2024-03-31" }, 400).status() == 201
    held = match kind {
      0 => firm.amend_grant(lapsing_grant(expires_on: "2024-03-30"))
      1 => firm.amend_grant(lapsing_grant(window_days: 89))
      else => firm.depart("2024-01-01")
    }

    expect at_stake(held) == (400, 400) and firm.ann.figures("overexercised") == [0]
    expect firm.director.decide("approve", held).status() == 200
    expect firm.ann.figures("overexercised lapsed") == [400, 2400]
  })
}

test "a day's leave is a loss for good if the grant expires as the wait ends" {
  with_server(() => {
    firm = company_with_exercise()
    expect firm.amend_grant(lapsing_grant(expires_on: "2023-01-01")).status() == 200
    expect at_stake(firm.enter_leave()) == (1200, 1200)
  })
}

test "making an exercise late isn't held if all of it is already undone for good" {
  with_server(() => {
    firm = company_with_exercise()
    held = firm.arrange(leave_body("2022-06-01"))
    expect at_stake(held) == (1200, 1200) and firm.director.decide("approve", held).status() == 200
    reply = firm.amend_grant(grant_body(starts_on: "2022-01-01", expires_on: "2022-12-31"))
    expect reply.text_at("status") == "applied" and firm.ann.holds() == "[]"
  })
}

// ## What the holder sees meanwhile

// Returns a JSON list of these changes' entries in the log.
fn Company.entries(self, holds: [Reply]) -> Text {
  "[{holds.map(held => @director.entry(held).body).join(",")}]"
}

// Ann has these `holds` in each of her statements, whatever its date and whoever reads it.
fn Company.expect_holds(self, expected: Str) {
  for reader in [@ann, @admin, @director] {
    for page in ["position", "position?on=2020-01-01", "if-left", "if-left?on=9999-12-31"] {
      expect reader.client.get("/people/{@ann.id}/{page}").json_at("holds") == expected
    }
  }
}

test "a statement lists no holds if nothing is held" {
  with_server(() => company_with_exercise().expect_holds("[]"))
}

test "a statement lists a held correction as the log has it, and keeps its figures" {
  with_server(() => {
    firm = company_with_exercise()
    (held, ann) = (firm.enter_leave(), firm.ann)
    expect ann.figures("earned exercisable", on: "2024-01-01") == [2400, 1200]

    entry = ann.entry(held)
    expect at_stake(entry) == (1200, 0)
    firm.expect_holds("[{entry.body}]")

    bo = join("bo")
    expect bo.holds() == "[]"
    expect firm.admin.client.get("/people/{bo.id}/position").json_at("holds") == "[]"
  })
}

test "a hold is listed until it's decided, even if it's out of date" {
  with_server(() => {
    firm = company_with_exercise()
    (leave, departure) = (firm.enter_leave(), firm.depart("2022-12-31"))
    expect at_stake(departure) == (1200, 1200)
    firm.expect_holds(firm.entries([leave, departure]))

    expect firm.director.decide("approve", leave).status() == 200
    firm.expect_out_of_date(departure)
    firm.expect_holds(firm.entries([departure]))

    expect firm.director.decide("reject", departure).status() == 200
    firm.expect_holds("[]")
    expect firm.exercise("2024-01-01", 1).status() == 201
  })
}

test "a held change to a certification is listed once, for those whose grants name the milestone" {
  with_server(() => {
    firm = company_with_milestone()
    (held, fay) = (firm.uncertify(1), join("fay"))
    expect firm.ann.earned("2024-01-01") == 3400
    expect firm.director.entry(held).text_at("change.type") == "remove_certification"
    expect firm.director.entry(held).json_at("undoes")
      == `[{"grant_id":1,"options":1000,"for_good":0}]`
    firm.expect_holds(firm.entries([held]))

    expect firm.add_grant(grant_from_2022(4800, naming([1]))).status() == 201
    expect firm.add_grant(grant_from_2022(), holder: fay).status() == 201
    firm.expect_holds(firm.entries([held]))
    expect fay.holds() == "[]"

    other = firm.add_milestone("First sale").int_at("id")
    expect firm.add_grant(grant_from_2022(4800, naming([other])), holder: fay).status() == 201
    expect fay.holds() == "[]"
    expect firm.admin.client.get("/people/{fay.id}/position").json_at("holds") == "[]"
  })
}

test "holds on a record and on a certification are listed together, in order of id" {
  with_server(() => {
    firm = company_with_milestone()
    (leave, moved) = (firm.enter_leave(), firm.certify(1, "2023-01-02"))
    departure = firm.depart("2022-12-31")
    firm.expect_holds(firm.entries([leave, moved, departure]))
    expect firm.director.decide(each("approve", "reject"), moved).status() == 200
    firm.expect_holds(firm.entries([leave, departure]))
  })
}

test "a hold on a certification is listed while any grant names it, and shows a removed one" {
  with_server(() => {
    firm = company_with_milestone()
    (held, admin) = (firm.uncertify(1), firm.admin.client)
    expect firm.director.decide("approve", admin.delete("/grants/1")).status() == 200
    firm.expect_holds("[]")

    expect firm.add_grant(grant_from_2022(4800, naming([1]))).status() == 201
    firm.expect_holds(firm.entries([held]))
  })
}
