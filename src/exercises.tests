import keys { KeyChecks }
import tasks
import server/db
import server/scenarios
import server/test_db
import ./scenes {
  company, company_with_deadlines, grant_body, grant_from_2022, join, part_time_body, with_server,
}

with scenarios, Keys, KeyChecks = scenes.server_keys()

test "exercised options stay earned, and can't be exercised again" {
  with_server(() => {
    firm = company()
    expect firm.exercise("2027-03-01", 2000).status() == 201
    expect firm.ann.figures("exercised exercisable") == [2000, 600]
    expect firm.ann.position() == (2600, 2200, 0)
    expect firm.exercise("2026-01-01", 601).text_at("code") == "not_earned"
    expect firm.exercise("2026-01-01", 600).status() == 201
  })
}

test "an exercise can't be dated ahead, or before the wait is over" {
  with_server(() => {
    firm = company()
    expect firm.exercise("2027-03-02", 1).text_at("code") == "in_future"
    expect firm.exercise("2025-12-31", 1).text_at("code") == "not_earned"
    expect firm.exercise("2026-01-01", 0).status() == 400
  })
}

test "a leaver can exercise what they kept" {
  with_server(() => {
    firm = company()
    _ = firm.depart("2026-01-01")
    expect firm.exercise("2027-03-01", 1201).status() == 409
    expect firm.exercise("2027-03-01", 1200).status() == 201
  })
}

test "a leaver's exercise is refused if it's dated after the window, whenever it's entered" {
  with_server(() => {
    firm = company_with_deadlines()
    expect firm.depart("2024-01-01").status() == 200
    expect firm.exercise("2024-03-31", 400).status() == 201
    for options in [1, 5000] {
      reply = firm.exercise("2024-04-01", options)
      expect reply.status() == 409 and reply.text_at("code") == "lapsed"
    }

    expect firm.exercise("2024-03-31", 2001).text_at("code") == "not_earned"
    expect firm.exercise("2027-03-02", 1).text_at("code") == "in_future"
    expect firm.depart("2024-01-01", "2024-04-01").status() == 200
    expect firm.exercise("2024-04-01", 1).status() == 201
  })
}

test "someone who stays can exercise on the day of expiry, and not after it" {
  with_server(() => {
    firm = company()
    _ = firm.amend_grant(grant_body(expires_on: "2026-06-01"))
    expect firm.exercise("2026-06-02", 1).text_at("code") == "lapsed"
    expect firm.exercise("2026-06-01", 1700).status() == 201
  })
}

test "an exercise on record stays, even if part time hadn't earned it by its date" {
  with_server(() => {
    firm = company()
    _ = firm.amend_grant(grant_body(waiting_months: 0))
    _ = firm.arrange(part_time_body(50, "2025-01-01"))
    expect firm.exercise("2025-12-31", 600).text_at("code") == "not_earned"
    with db.Pool = db.new_pool(), db.Db = test_db.of_scene() {
      _ = db.execute("""
        insert into exercise (grant_id, exercised_on, options)
        values ({firm.grant_id}, '2025-12-31', 600)
        """)
    }

    then = firm.ann.client.get("/people/{firm.ann.id}/position?on=2025-12-31")
    expect then.int_at("grants.0.earned") == 500 and then.int_at("grants.0.exercised") == 600
    expect then.int_at("grants.0.overexercised") == 100
    expect firm.ann.figures("overexercised exercisable") == [0, 700]
    expect firm.exercise("2026-01-01", 1).text_at("code") == "not_earned"

    // The shortfall holds up no other change, and what has made it up is protected.
    expect firm.depart("2026-01-01").status() == 200
    expect firm.depart("2025-12-31").status() == 202
  })
}

test "exercises that are entered at once don't share options" {
  with_server(() => {
    firm = company()
    statuses = tasks.map_index(4, _ => firm.exercise("2027-03-01", 1000).status())
    expect statuses.sorted() == [201, 201, 409, 409] and firm.ann.figures("exercised") == [2000]
  })
}

test "a holder sees their exercises but can't enter one, and a colleague can't see them" {
  with_server(() => {
    firm = company()
    path = "/grants/{firm.grant_id}/exercises"
    _ = firm.exercise("2026-01-01", 5)
    expect firm.ann.client.get(path).body == `[{"id":1,"exercised_on":"2026-01-01","options":5}]`
    expect firm.ann.client.post(path, `{"exercised_on":"2026-01-01","options":5}`).status() == 403
    expect join("bo").client.get(path).status() == 404
  })
}

test "a whole grant whose exercise was made late is shown as exercisable, but has none to spare" {
  with_server(() => {
    firm = company_with_deadlines()
    _ = firm.exercise("2027-01-01", 4800)
    expect firm.director.decide("approve", firm.depart("2026-01-01")).status() == 200
    expect firm.ann.figures("exercisable", on: "2026-04-01") == [4800]
    expect firm.exercise("2026-04-01", 1).text_at("code") == "not_earned"
    expect firm.ann.figures("exercised overexercised lapsed", on: "2027-01-01")
      == [4800, 4800, 4800]
  })
}

test "options whose exercise was made late aren't exercised again" {
  with_server(() => {
    (firm, names) = (company(), "exercised overexercised lapsed")
    endless = grant_from_2022()
    _ = firm.amend_grant(endless)
    expect firm.exercise("2026-06-01", 4800).status() == 201
    held = firm.amend_grant(grant_body(starts_on: "2022-01-01", expires_on: "2026-05-31"))
    expect firm.director.decide("approve", held).status() == 200

    for options in [4800, 1] {
      reply = firm.exercise("2026-05-31", options)
      expect reply.status() == 409 and reply.text_at("code") == "not_earned"
    }

    expect firm.ann.figures(names, on: "2026-06-01") == [4800, 4800, 4800]
    expect firm.amend_grant(endless).status() == 200
    expect firm.ann.figures(names, on: "2026-06-01") == [4800, 0, 0]
  })
}

test "a late exercise leaves the rest to exercise, and is re-dated once its removal is approved" {
  with_server(() => {
    (firm, names) = (company_with_deadlines(), "earned exercised overexercised lapsed")
    _ = firm.depart("2024-01-01")
    late_id = firm.exercise("2024-03-31", 2000).int_at("id")
    expect firm.director.decide("approve", firm.depart("2023-12-31")).status() == 200
    expect firm.ann.deadlines("2024-04-01") == ["2024-03-30"]

    expect firm.exercise("2024-03-31", 1).text_at("code") == "lapsed"
    reply = firm.exercise("2024-03-30", 301)
    expect reply.status() == 409 and reply.text_at("code") == "not_earned"
    expect firm.exercise("2024-03-30", 300).status() == 201
    expect firm.ann.figures(names, on: "2024-04-01") == [2300, 2300, 2000, 2000]

    removal = firm.admin.client.delete("/exercises/{late_id}")
    expect firm.director.decide("approve", removal).status() == 200
    expect firm.exercise("2024-03-30", 2000).status() == 201
    expect firm.ann.figures(names, on: "2024-04-01") == [2300, 2300, 0, 0]
  })
}
