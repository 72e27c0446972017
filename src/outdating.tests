// When an approval gets `out_of_date`.
import keys { KeyChecks }
import server/scenarios
import ./grants { Acceleration }
import ./scenes {
  at_stake, company, company_with_exercise, company_with_milestone, grant_body, grant_from_2022,
  join, leave_body, naming, part_time_body, with_server,
}

with scenarios, Keys, KeyChecks = scenes.server_keys()

// ## Changes to what a hold lists

test "a departure doesn't turn a day's delay into a loss, unless a director is shown that" {
  with_server(() => {
    firm = company_with_exercise()
    held = firm.enter_leave()
    expect at_stake(held) == (1200, 0) and firm.depart("2023-01-01").status() == 200
    firm.expect_out_of_date(held)
    expect firm.ann.earned("2023-01-01") == 1200

    expect firm.director.decide("reject", held).status() == 200
    again = firm.enter_leave()
    expect at_stake(again) == (1200, 1200)
      and firm.director.decide("approve", again).status() == 200
    expect firm.ann.position() == (0, 0, 4800) and firm.ann.figures("overexercised") == [1200]
  })
}

test "changes to other people, grants and milestones don't put a hold out of date" {
  with_server(() => {
    firm = company_with_exercise()
    (held, bo) = (firm.enter_leave(), join("bo"))
    expect firm.arrange(leave_body("2022-06-01"), holder: bo).status() == 201
    expect firm.add_grant(grant_body()).status() == 201
    expect firm.certify(firm.add_milestone().int_at("id"), "2022-09-01").status() == 200
    expect firm.director.decide("approve", held).status() == 200
    expect firm.ann.earned("2023-01-01") == 0 and firm.ann.earned("2023-01-02") == 1200
  })
}

test "approving either of two holds on a grant puts the other out of date" {
  first = each(0, 1)
  with_server(() => {
    firm = company_with_exercise()
    holds = [firm.enter_leave(), firm.arrange(part_time_body(50, "2022-07-01", "2022-07-31"))]
    expect at_stake(holds[1]) == (100, 0)
    expect firm.director.decide("approve", holds[first]).status() == 200
    firm.expect_out_of_date(holds[1 - first])
  })
}

test "a departure puts a held move of a certification out of date" {
  with_server(() => {
    firm = company_with_milestone()
    held = firm.certify(1, "2023-01-02")
    expect at_stake(held) == (1000, 0) and firm.depart("2023-01-01").status() == 200
    firm.expect_out_of_date(held)

    expect firm.director.decide("reject", held).status() == 200
    again = firm.certify(1, "2023-01-02")
    expect at_stake(again) == (1000, 1000)
      and firm.director.decide("approve", again).status() == 200
  })
}

test "a hold stays out of date once the change is reversed, and still stops exercises" {
  kind = each(0..4)
  with_server(() => {
    firm = company_with_milestone()
    (held, admin) = (firm.enter_leave(), firm.admin.client)
    named = naming([1])
    (made, reversed) = match kind {
      0 => (firm.depart("2030-01-01"), admin.delete("/people/{firm.ann.id}/departure"))
      1 => (
        firm.amend_grant(grant_from_2022(9600, named)),
        firm.amend_grant(grant_from_2022(4800, named)),
      )
      2 => (firm.certify(1, "2022-08-01"), firm.certify(1, "2022-09-01"))
      else => {
        added = firm.arrange(leave_body("2030-01-01"))
        (added, admin.delete("/arrangements/{added.int_at("id")}"))
      }
    }

    expect made.text_at("status") == "applied" and reversed.text_at("status") == "applied"
    firm.expect_out_of_date(held)
    expect firm.exercise("2027-03-01", 1).text_at("code") == "awaiting_director"
  })
}

test "changes that were refused, rejected or are still held don't put a hold out of date" {
  with_server(() => {
    firm = company_with_exercise()
    held = firm.enter_leave()
    expect firm.amend_grant(grant_from_2022(4800, [Acceleration { milestone_id: 9, options: 1 }]))
        .status()
      == 400
    expect firm.director.decide("reject", firm.depart("2022-12-31")).status() == 200
    expect firm.amend_grant(grant_from_2022(1000)).status() == 202
    expect firm.director.decide("approve", held).status() == 200
  })
}

test "removing a grant or its exercise only puts a hold out of date if that lists the grant" {
  (path, is_listed) = (each("/grants/2", "/exercises/2"), each(false, true))
  with_server(() => {
    firm = company_with_milestone()
    grant_id = firm.add_grant(grant_from_2022(4800, naming([1]))).int_at("id")
    exercised = if is_listed { 2200 } else { 1200 }
    expect firm.exercise("2023-01-01", exercised, grant_id).status() == 201
    held = firm.certify(1, "2023-01-02")
    expect firm.director.decide("approve", firm.admin.client.delete(path)).status() == 200
    if is_listed { return firm.expect_out_of_date(held) }
    expect firm.director.decide("approve", held).status() == 200
  })
}

test "a hold is out of date if it would now undo options of a grant that it doesn't list" {
  with_server(() => {
    firm = company_with_milestone()
    grant_id = firm.add_grant(grant_from_2022(4800, naming([1]))).int_at("id")
    expect firm.exercise("2023-01-01", 1200, grant_id).status() == 201
    held = firm.certify(1, "2023-01-02")
    expect firm.amend_grant(grant_from_2022(2400, naming([1])), grant_id).status() == 200
    firm.expect_out_of_date(held)
  })
}

test "an approval doesn't cover a loss that has grown since the hold" {
  with_server(() => {
    firm = company()
    _ = firm.exercise("2026-01-01", 1000)
    _ = firm.certify(firm.accelerate(), "2025-09-01")
    expect firm.correct(:backdated_part_time).status() == 201

    held = firm.correct(:removed_milestone)
    expect held.int_at("undoes.0.options") == 400
    slower =
      firm.admin.client.put("/arrangements/1", part_time_body(25, "2025-01-01", "2025-12-31"))
    expect slower.status() == 200
    expect firm.director.decide("approve", held).text_at("code") == "out_of_date"
    expect firm.ann.earned("2026-01-01") == 1300
    expect firm.director.decide("reject", held).status() == 200
  })
}

test "a correction to something that has since been removed is out of date" {
  with_server(() => {
    firm = company_with_milestone(starts_in: 2025)
    held = firm.correct(:removed_exercise)
    _ = firm.director.decide("approve", firm.correct(:removed_grant))
    expect firm.director.decide("approve", held).text_at("code") == "out_of_date"
  })
}

// ## A correction that names another milestone

test "a day's delay doesn't become ten months because the new milestone's certification is gone" {
  with_server(() => {
    firm = company_with_milestone()
    other = firm.add_milestone("First sale").int_at("id")
    _ = firm.certify(other, "2023-01-02")
    _ = firm.depart("2024-01-01")
    held = firm.amend_grant(grant_from_2022(4800, naming([other])))
    expect at_stake(held) == (1000, 0) and firm.uncertify(other).status() == 200
    firm.expect_out_of_date(held)
    expect firm.ann.earned("2024-01-01") == 3400

    expect firm.certify(other, "2023-01-02").status() == 200
    firm.expect_out_of_date(held)

    expect firm.director.decide("reject", held).status() == 200
    expect firm.director.decide("approve", firm.amend_grant(grant_from_2022(4800, naming([other]))))
        .status()
      == 200
    expect firm.ann.figures("overexercised", on: "2023-01-01") == [1000]
    expect firm.ann.figures("overexercised", on: "2023-01-02") == [0]
  })
}

test "certifying the new milestone puts the hold out of date, and certifying a third doesn't" {
  is_third = each(false, true)
  with_server(() => {
    firm = company_with_milestone()
    (other, third) =
      (firm.add_milestone("First sale").int_at("id"), firm.add_milestone("Patent").int_at("id"))
    _ = firm.depart("2023-01-01")
    held = firm.amend_grant(grant_from_2022(4800, naming([other])))
    expect at_stake(held) == (1000, 1000)
    expect firm.certify(if is_third { third } else { other }, "2022-09-01").status() == 200
    if is_third {
      expect firm.director.decide("approve", held).status() == 200 and firm.ann.earned() == 1200
      return
    }

    firm.expect_out_of_date(held)
    expect firm.director.decide("reject", held).status() == 200
    expect firm.amend_grant(grant_from_2022(4800, naming([other]))).text_at("status") == "applied"
  })
}

type Recertifying = first | moved | removed

const milestone_sets: List<List<Int>> = [[], [1], [2], [1, 2]]

test "a certification's change stops an approval just if the grant names it, before or after" {
  (before, after) = (milestone_sets[each(0..4)], milestone_sets[each(0..4)])
  recertifying = each(Recertifying.all)
  with_server(() => {
    firm = company_with_exercise()
    for name in ["Prototype", "First sale"] { expect firm.add_milestone(name).status() == 201 }
    if recertifying != :first { _ = firm.certify(2, "2023-02-01") }
    _ = firm.amend_grant(grant_from_2022(4800, naming(before)))
    held = firm.amend_grant(grant_from_2022(2400, naming(after)))
    changed = if recertifying == :removed {
      firm.uncertify(2)
    } else {
      firm.certify(2, "2023-06-01")
    }

    expect at_stake(held) == (600, 0) and changed.status() == 200

    if before.has(2) or after.has(2) { return firm.expect_out_of_date(held) }
    expect firm.director.decide("approve", held).status() == 200
  })
}
