import keys { KeyChecks }
import tasks
import server/scenarios
import ./scenes { company, grant_body, join, leave_body, part_time_body, parts, with_server }

with scenarios, Keys, KeyChecks = scenes.server_keys()

test "leave with no end stops the schedule, until its end is entered" {
  with_server(() => {
    firm = company()
    id = firm.arrange(leave_body("2025-06-01")).int_at("id")
    expect firm.ann.client.get("/grants/{firm.grant_id}/schedule").int_at("unscheduled") == 4800

    june = leave_body("2025-06-01", "2025-06-30")
    expect firm.admin.client.put("/arrangements/{id}", june).status() == 200
    expect firm.ann.earned("2026-01-30") == 0 and firm.ann.earned("2026-01-31") == 1200

    expect firm.admin.client.delete("/arrangements/{id}").status() == 200
    expect firm.ann.earned("2026-01-01") == 1200
  })
}

test "leave may interrupt a part-time spell, but another percent may not" {
  with_server(() => {
    firm = company()
    expect firm.arrange(part_time_body(50, "2025-01-01", "2026-06-30")).status() == 201
    expect firm.arrange(leave_body("2025-06-01", "2025-06-30")).status() == 201
    expect firm.ann.earned("2026-01-30") == 0 and firm.ann.earned("2026-01-31") == 600

    expect firm.arrange(part_time_body(80, "2026-06-30")).text_at("code") == "overlap"
    id = firm.arrange(part_time_body(80, "2026-07-01")).int_at("id")
    moved = firm.admin.client.put("/arrangements/{id}", part_time_body(80, "2024-01-01"))
    expect moved.text_at("code") == "overlap"
    expect firm.ann.client.get("/people/{firm.ann.id}/arrangements").int_at("size") == 3
  })
}

test "someone who leaves after a year at half time keeps six months' options" {
  with_server(() => {
    firm = company()
    _ = firm.amend_grant(grant_body(starts_on: "2025-03-01"))
    expect firm.arrange(part_time_body(50, "2025-03-01")).status() == 201
    expect firm.ann.earned("2026-02-28") == 0 and firm.ann.earned("2026-03-01") == 600

    if_left = firm.ann.client.get("/people/{firm.ann.id}/if-left?on=2026-03-01")
    expect parts(if_left) == (600, 0, 4200)
    expect firm.depart("2026-03-01").status() == 200 and firm.ann.position() == (600, 0, 4200)

    expect firm.exercise("2026-03-01", 601).text_at("code") == "not_earned"
    expect firm.exercise("2026-03-01", 600).status() == 201
  })
}

test "of two overlapping spells that are entered at once, one is refused" {
  with_server(() => {
    firm = company()
    statuses = tasks.map_index(2, i => firm.arrange(part_time_body(50 + i, "2026-01-01")).status())
    expect statuses.sorted() == [201, 409]
  })
}

test "an arrangement that makes no sense is refused" {
  with_server(() => {
    firm = company()
    for body in [
      leave_body("2025-06-02", "2025-06-01"),
      part_time_body(0, "2025-06-01"),
      part_time_body(100, "2025-06-01"),
      `{"kind":"part_time","starts_on":"2025-06-01"}`,
      `{"kind":"unpaid_leave","percent":50,"starts_on":"2025-06-01"}`,
    ] {
      expect firm.arrange(body).status() == 400
    }
  })
}

test "one person's leave is hidden from a colleague, and doesn't slow their grant" {
  with_server(() => {
    (firm, bo) = (company(), join("bo"))
    path = "/people/{bo.id}/arrangements"
    expect bo.client.post(path, leave_body("2025-01-01")).status() == 403
    expect firm.admin.client.post(path, leave_body("2025-01-01")).status() == 201
    expect firm.ann.client.get(path).status() == 404 and firm.ann.earned() == 2600
  })
}
