// What a hold shows a director, and when they may approve it.
import keys { KeyChecks }
import server/scenarios { Reply }
import ./grants { Trigger }
import ./scenes {
  Company, company_with_deadlines, company_with_exercise, company_with_milestone, grant_body,
  grant_from_2022, join, lapsing_grant, leave_body, naming, part_time_body, with_server,
}

with scenarios, Keys, KeyChecks = scenes.server_keys()

// A day's leave in the wait makes that exercise a day too early.
fn Company.enter_leave(self) -> Reply { @arrange(leave_body("2022-06-01", "2022-06-01")) }

// Returns `options` and `for_good`, for a hold on one grant.
fn at_stake(held: Reply) -> (Int, Int) {
  expect held.text_at("status") == "held" and held.int_at("undoes.size") == 1
  (held.int_at("undoes.0.options"), held.int_at("undoes.0.for_good"))
}

// ## A delay or a loss

test "a smaller grant loses for good just the exercised options that it no longer has" {
  with_server(() => {
    firm = company_with_exercise()
    held = firm.amend_grant(grant_from_2022(1000))
    expect at_stake(held) == (950, 200) and at_stake(firm.director.entry(held)) == (950, 200)
    expect at_stake(firm.admin.client.delete("/exercises/1")) == (1200, 1200)
    expect firm.director.decide("approve", held).json_at("undoes") == held.json_at("undoes")
  })
}

test "a day's leave is a delay, but for someone who left as the wait ended it's a loss" {
  has_left = each(false, true)
  with_server(() => {
    firm = company_with_exercise()
    if has_left { expect firm.depart("2023-01-01").status() == 200 }
    expect at_stake(firm.enter_leave()) == (1200, if has_left { 1200 } else { 0 })
  })
}

test "a milestone only makes up a loss once it's certified" {
  is_certified = each(false, true)
  with_server(() => {
    firm = company_with_exercise()
    milestone_id = firm.add_milestone().int_at("id")
    if is_certified {
      expect firm.certify(milestone_id, "2023-01-02").status() == 200
    }

    expect firm.depart("2023-01-02").status() == 200
    held = firm.amend_grant(grant_from_2022(2400, naming([milestone_id])))
    expect at_stake(held) == (600, if is_certified { 0 } else { 600 })
  })
}

// ## Going out of date

// The approval is refused, and leaves the log and Ann's options as they were.
fn Company.expect_out_of_date(self, held: Reply) {
  paths = ["/changes", "/people/{@ann.id}/position?on=2023-01-01"]
  before = paths.map(path => @director.client.get(path).body)
  reply = @director.decide("approve", held)
  expect reply.status() == 409 and reply.text_at("code") == "out_of_date"
  expect paths.map(path => @director.client.get(path).body) == before
  expect @director.entry(held).text_at("status") == "held"
}

test "a departure doesn't turn a day's delay into a loss, unless a director is shown that" {
  with_server(() => {
    firm = company_with_exercise()
    held = firm.enter_leave()
    expect at_stake(held) == (1200, 0) and firm.depart("2023-01-01").status() == 200
    firm.expect_out_of_date(held)
    expect firm.ann.earned("2023-01-01") == 1200

    expect firm.director.decide("reject", held).status() == 200
    again = firm.enter_leave()
    expect at_stake(again) == (1200, 1200)
      and firm.director.decide("approve", again).status() == 200
    expect firm.ann.position() == (0, 0, 4800) and firm.ann.figures("overexercised") == [1200]
  })
}

test "changes to other people, grants and milestones don't put a hold out of date" {
  with_server(() => {
    firm = company_with_exercise()
    (held, bo) = (firm.enter_leave(), join("bo"))
    expect firm.arrange(leave_body("2022-06-01"), holder: bo).status() == 201
    expect firm.add_grant(grant_body()).status() == 201
    expect firm.certify(firm.add_milestone().int_at("id"), "2022-09-01").status() == 200
    expect firm.director.decide("approve", held).status() == 200
    expect firm.ann.earned("2023-01-01") == 0 and firm.ann.earned("2023-01-02") == 1200
  })
}

test "approving either of two holds on a grant puts the other out of date" {
  first = each(0, 1)
  with_server(() => {
    firm = company_with_exercise()
    holds = [firm.enter_leave(), firm.arrange(part_time_body(50, "2022-07-01", "2022-07-31"))]
    expect at_stake(holds[1]) == (100, 0)
    expect firm.director.decide("approve", holds[first]).status() == 200
    firm.expect_out_of_date(holds[1 - first])
  })
}

test "a departure puts a held move of a certification out of date" {
  with_server(() => {
    firm = company_with_milestone()
    held = firm.certify(1, "2023-01-02")
    expect at_stake(held) == (1000, 0) and firm.depart("2023-01-01").status() == 200
    firm.expect_out_of_date(held)

    expect firm.director.decide("reject", held).status() == 200
    again = firm.certify(1, "2023-01-02")
    expect at_stake(again) == (1000, 1000)
      and firm.director.decide("approve", again).status() == 200
  })
}

test "a hold stays out of date once the change is reversed, and still stops exercises" {
  kind = each(0..4)
  with_server(() => {
    firm = company_with_milestone()
    (held, admin) = (firm.enter_leave(), firm.admin.client)
    named = naming([1])
    (made, reversed) = match kind {
      0 => (firm.depart("2030-01-01"), admin.delete("/people/{firm.ann.id}/departure"))
      1 => (
        firm.amend_grant(grant_from_2022(9600, named)),
        firm.amend_grant(grant_from_2022(4800, named)),
      )
      2 => (firm.certify(1, "2022-08-01"), firm.certify(1, "2022-09-01"))
      else => {
        added = firm.arrange(leave_body("2030-01-01"))
        (added, admin.delete("/arrangements/{added.int_at("id")}"))
      }
    }

    expect made.text_at("status") == "applied" and reversed.text_at("status") == "applied"
    firm.expect_out_of_date(held)
    expect firm.exercise("2027-03-01", 1).text_at("code") == "awaiting_director"
  })
}

test "changes that were refused, rejected or are still held don't put a hold out of date" {
  with_server(() => {
    firm = company_with_exercise()
    held = firm.enter_leave()
    expect firm.amend_grant(grant_from_2022(4800, [Trigger { milestone_id: 9, options: 1 }]))
        .status()
      == 400
    expect firm.director.decide("reject", firm.depart("2022-12-31")).status() == 200
    expect firm.amend_grant(grant_from_2022(1000)).status() == 202
    expect firm.director.decide("approve", held).status() == 200
  })
}

test "removing a grant or its exercise only puts a hold out of date if that lists the grant" {
  (path, is_listed) = (each("/grants/2", "/exercises/2"), each(false, true))
  with_server(() => {
    firm = company_with_milestone()
    grant_id = firm.add_grant(grant_from_2022(4800, naming([1]))).int_at("id")
    exercised = if is_listed { 2200 } else { 1200 }
    expect firm.exercise("2023-01-01", exercised, grant_id).status() == 201
    held = firm.certify(1, "2023-01-02")
    expect firm.director.decide("approve", firm.admin.client.delete(path)).status() == 200
    if is_listed { return firm.expect_out_of_date(held) }
    expect firm.director.decide("approve", held).status() == 200
  })
}

test "a hold is out of date if it would now undo options of a grant that it doesn't list" {
  with_server(() => {
    firm = company_with_milestone()
    grant_id = firm.add_grant(grant_from_2022(4800, naming([1]))).int_at("id")
    expect firm.exercise("2023-01-01", 1200, grant_id).status() == 201
    held = firm.certify(1, "2023-01-02")
    expect firm.amend_grant(grant_from_2022(2400, naming([1])), grant_id).status() == 200
    firm.expect_out_of_date(held)
  })
}

// ## A correction that names another milestone

test "a day's delay doesn't become ten months because the new milestone's certification is gone" {
  with_server(() => {
    firm = company_with_milestone()
    other = firm.add_milestone("First sale").int_at("id")
    _ = firm.certify(other, "2023-01-02")
    _ = firm.depart("2024-01-01")
    held = firm.amend_grant(grant_from_2022(4800, naming([other])))
    expect at_stake(held) == (1000, 0) and firm.uncertify(other).status() == 200
    firm.expect_out_of_date(held)
    expect firm.ann.earned("2024-01-01") == 3400

    expect firm.certify(other, "2023-01-02").status() == 200
    firm.expect_out_of_date(held)

    expect firm.director.decide("reject", held).status() == 200
    expect firm.director.decide("approve", firm.amend_grant(grant_from_2022(4800, naming([other]))))
        .status()
      == 200
    expect firm.ann.figures("overexercised", on: "2023-01-01") == [1000]
    expect firm.ann.figures("overexercised", on: "2023-01-02") == [0]
  })
}

test "certifying the new milestone puts the hold out of date, and certifying a third doesn't" {
  is_third = each(false, true)
  with_server(() => {
    firm = company_with_milestone()
    (other, third) =
      (firm.add_milestone("First sale").int_at("id"), firm.add_milestone("Patent").int_at("id"))
    _ = firm.depart("2023-01-01")
    held = firm.amend_grant(grant_from_2022(4800, naming([other])))
    expect at_stake(held) == (1000, 1000)
    expect firm.certify(if is_third { third } else { other }, "2022-09-01").status() == 200
    if is_third {
      expect firm.director.decide("approve", held).status() == 200 and firm.ann.earned() == 1200
      return
    }

    firm.expect_out_of_date(held)
    expect firm.director.decide("reject", held).status() == 200
    expect firm.amend_grant(grant_from_2022(4800, naming([other]))).text_at("status") == "applied"
  })
}

type Recertifying = first | moved | removed

const milestone_sets: List<List<Int>> = [[], [1], [2], [1, 2]]

test "a certification's change stops an approval just if the grant names it, before or after" {
  (before, after) = (milestone_sets[each(0..4)], milestone_sets[each(0..4)])
  recertifying = each(Recertifying.all)
  with_server(() => {
    firm = company_with_exercise()
    for name in ["Prototype", "First sale"] { expect firm.add_milestone(name).status() == 201 }
    if recertifying != :first { _ = firm.certify(2, "2023-02-01") }
    _ = firm.amend_grant(grant_from_2022(4800, naming(before)))
    held = firm.amend_grant(grant_from_2022(2400, naming(after)))
    changed = if recertifying == :removed {
      firm.uncertify(2)
    } else {
      firm.certify(2, "2023-06-01")
    }

    expect at_stake(held) == (600, 0) and changed.status() == 200

    if before.has(2) or after.has(2) { return firm.expect_out_of_date(held) }
    expect firm.director.decide("approve", held).status() == 200
  })
}

// ## A second person

test "whoever entered a correction can't approve it, and another director can" {
  with_server(() => {
    firm = company_with_exercise()
    held = firm.enter_leave()
    firm.admin.become(:director)
    reply = firm.admin.decide("approve", held)
    expect reply.status() == 403 and reply.text_at("code") == "own_change"
    expect firm.director.entry(held).text_at("status") == "held"
      and firm.ann.earned("2023-01-01") == 1200
    expect firm.director.decide("approve", held).status() == 200
  })
}

test "whoever entered a correction can reject it" {
  with_server(() => {
    firm = company_with_exercise()
    held = firm.enter_leave()
    firm.admin.become(:director)
    expect firm.admin.decide("reject", held).text_at("status") == "rejected"
  })
}

// ## Making an exercise late

test "moving a departure so that an exercise is late is held, and if approved its options lapse" {
  with_server(() => {
    firm = company_with_deadlines()
    (ann, names) = (firm.ann, "earned exercised overexercised exercisable lapsed")
    _ = firm.depart("2024-01-01")
    _ = firm.exercise("2024-03-31", 400)
    held = firm.depart("2023-12-31")
    expect at_stake(held) == (400, 400) and ann.deadlines("2024-04-01") == ["2024-03-31"]
    expect firm.exercise("2024-04-01", 1).text_at("code") == "awaiting_director"

    expect firm.director.decide("approve", held).status() == 200
    expect ann.deadlines("2024-04-01") == ["2024-03-30"]
    expect ann.figures(names, on: "2024-03-30") == [2300, 0, 0, 2300, 0]
    expect ann.figures(names, on: "2024-04-01") == [2300, 400, 400, 0, 2300]

    // It uses none of her earned options until the deadline is extended, but they're kept for it.
    expect firm.exercise("2024-03-30", 1901).text_at("code") == "not_earned"
    expect firm.exercise("2024-03-30", 1900).status() == 201
    expect ann.figures(names, on: "2024-04-01") == [2300, 2300, 400, 0, 400]
    expect firm.depart("2024-02-01").status() == 200
    expect ann.figures(names, on: "2024-04-01") == [2500, 2300, 0, 200, 0]
  })
}

test "a new departure is held if it makes an exercise late, and no option counts twice" {
  with_server(() => {
    firm = company_with_deadlines()
    _ = firm.exercise("2023-01-01", 1200)
    _ = firm.exercise("2024-06-01", 600)
    for left_on in ["2024-01-01", "2023-02-01"] {
      held = firm.depart(left_on)
      expect at_stake(held) == (600, 600) and firm.director.decide("reject", held).status() == 200
    }

    expect firm.depart("2024-01-01", "2024-06-01").status() == 200
  })
}

test "an earlier expiry, a shorter window or the loss of an agreed date is held too" {
  kind = each(0..3)
  with_server(() => {
    firm = company_with_deadlines()
    _ = firm.depart("2024-01-01", if kind == 2 { "2024-04-01" } else { none })
    expect firm.exercise(if kind == 2 { "2024-04-01" } else { "2024-03-31" }, 400).status() == 201
    held = match kind {
      0 => firm.amend_grant(lapsing_grant(expires_on: "2024-03-30"))
      1 => firm.amend_grant(lapsing_grant(window_days: 89))
      else => firm.depart("2024-01-01")
    }

    expect at_stake(held) == (400, 400) and firm.ann.figures("overexercised") == [0]
    expect firm.director.decide("approve", held).status() == 200
    expect firm.ann.figures("overexercised lapsed") == [400, 2400]
  })
}

test "a day's leave is a loss for good if the grant expires as the wait ends" {
  with_server(() => {
    firm = company_with_exercise()
    expect firm.amend_grant(lapsing_grant(expires_on: "2023-01-01")).status() == 200
    expect at_stake(firm.enter_leave()) == (1200, 1200)
  })
}

test "making an exercise late isn't held if all of it is already undone for good" {
  with_server(() => {
    firm = company_with_exercise()
    held = firm.arrange(leave_body("2022-06-01"))
    expect at_stake(held) == (1200, 1200) and firm.director.decide("approve", held).status() == 200
    reply = firm.amend_grant(grant_body(starts_on: "2022-01-01", expires_on: "2022-12-31"))
    expect reply.text_at("status") == "applied" and firm.ann.holds() == "[]"
  })
}

// ## What the holder sees meanwhile

// Returns a JSON list of these changes' entries in the log.
fn Company.entries(self, holds: [Reply]) -> Text {
  "[{holds.map(held => @director.entry(held).body).join(",")}]"
}

// Ann has these `holds` in each of her statements, whatever its date and whoever reads it.
fn Company.expect_holds(self, expected: Str) {
  for reader in [@ann, @admin, @director] {
    for page in ["position", "position?on=2020-01-01", "if-left", "if-left?on=9999-12-31"] {
      expect reader.client.get("/people/{@ann.id}/{page}").json_at("holds") == expected
    }
  }
}

test "a statement lists no holds if nothing is held" {
  with_server(() => company_with_exercise().expect_holds("[]"))
}

test "a statement lists a held correction as the log has it, and keeps its figures" {
  with_server(() => {
    firm = company_with_exercise()
    (held, ann) = (firm.enter_leave(), firm.ann)
    expect ann.figures("earned exercisable", on: "2024-01-01") == [2400, 1200]

    entry = ann.entry(held)
    expect at_stake(entry) == (1200, 0)
    firm.expect_holds("[{entry.body}]")

    bo = join("bo")
    expect bo.holds() == "[]"
    expect firm.admin.client.get("/people/{bo.id}/position").json_at("holds") == "[]"
  })
}

test "a hold is listed until it's decided, even if it's out of date" {
  with_server(() => {
    firm = company_with_exercise()
    (leave, departure) = (firm.enter_leave(), firm.depart("2022-12-31"))
    expect at_stake(departure) == (1200, 1200)
    firm.expect_holds(firm.entries([leave, departure]))

    expect firm.director.decide("approve", leave).status() == 200
    firm.expect_out_of_date(departure)
    firm.expect_holds(firm.entries([departure]))

    expect firm.director.decide("reject", departure).status() == 200
    firm.expect_holds("[]")
    expect firm.exercise("2024-01-01", 1).status() == 201
  })
}

test "a held change to a certification is listed once, for those whose grants name the milestone" {
  with_server(() => {
    firm = company_with_milestone()
    (held, fay) = (firm.uncertify(1), join("fay"))
    expect firm.ann.earned("2024-01-01") == 3400
    expect firm.director.entry(held).text_at("change.type") == "remove_certification"
    expect firm.director.entry(held).json_at("undoes")
      == `[{"grant_id":1,"options":1000,"for_good":0}]`
    firm.expect_holds(firm.entries([held]))

    expect firm.add_grant(grant_from_2022(4800, naming([1]))).status() == 201
    expect firm.add_grant(grant_from_2022(), holder: fay).status() == 201
    firm.expect_holds(firm.entries([held]))
    expect fay.holds() == "[]"

    other = firm.add_milestone("First sale").int_at("id")
    expect firm.add_grant(grant_from_2022(4800, naming([other])), holder: fay).status() == 201
    expect fay.holds() == "[]"
    expect firm.admin.client.get("/people/{fay.id}/position").json_at("holds") == "[]"
  })
}

test "holds on a record and on a certification are listed together, in order of id" {
  with_server(() => {
    firm = company_with_milestone()
    (leave, moved) = (firm.enter_leave(), firm.certify(1, "2023-01-02"))
    departure = firm.depart("2022-12-31")
    firm.expect_holds(firm.entries([leave, moved, departure]))
    expect firm.director.decide(each("approve", "reject"), moved).status() == 200
    firm.expect_holds(firm.entries([leave, departure]))
  })
}

test "a hold on a certification is listed while any grant names it, and shows a removed one" {
  with_server(() => {
    firm = company_with_milestone()
    (held, admin) = (firm.uncertify(1), firm.admin.client)
    expect firm.director.decide("approve", admin.delete("/grants/1")).status() == 200
    firm.expect_holds("[]")

    expect firm.add_grant(grant_from_2022(4800, naming([1]))).status() == 201
    firm.expect_holds(firm.entries([held]))
  })
}
