import keys { KeyChecks }
import server/access_test { Customer }
import server/scenarios { Reply, anonymous }
import server/two_worlds
import ./grants { Acceleration }
import ./scenes {
  Company, company, grant_body, join, leave_body, naming, part_time_body, with_server,
}

with scenarios, Keys, KeyChecks = scenes.server_keys()

// An employee with one of each kind of record, and a held correction.
fn set_up_employee(name: Str) -> Customer {
  firm = company(name)
  Company { admin, director, ann, grant_id } = firm

  milestones =
    [1, 2].map(number => firm.add_milestone("Prototype {grant_id}.{number}").int_at("id"))
  _ = firm.amend_grant(grant_body(accelerations: naming(milestones)))
  _ = firm.certify(milestones[0], "2026-06-01")

  spell_id = firm.arrange(part_time_body(50, "2026-06-01", "2026-06-30")).int_at("id")
  _ = firm.admin.client.put("/arrangements/{spell_id}", part_time_body(60, "2026-06-01"))
  _ = firm.exercise("2026-01-01", 1200)
  _ = firm.depart("2027-06-01", "2027-09-01")
  expect firm.arrange(leave_body("2025-06-01", "2025-06-30")).status() == 202
  expect ann.client.get("/lapsing?from=2027-01-01&to=2027-12-31").int_at("items.size") == 1

  Customer {
    people: [firm.ann.client],
    staff: [firm.admin.client, firm.director.client, scenes.operator()],
    staff_only: ["POST PUT PATCH DELETE /*", "/accounts"],
    refused: [
      (director.client, "POST PUT PATCH DELETE /* except /milestones/:id/certification /changes/*"),
      (admin.client, "PUT DELETE /milestones/:id/certification"),
      (admin.client, "POST /changes/*"),
      (scenes.operator(), "/* except /people /people/:id /people/:id/token /accounts /healthz"),
    ],
  }
}

// This finds each route by itself, including any that's added later.
test "no route shows an employee a colleague's options, or lets one role do another's job" {
  set_time_limit(5m)
  access_test.run(with_server, set_up_employee, [:shared("/milestones")])
}

// Gives Ann a second grant and one of each other kind of record. Returns a held correction.
fn Company.fill_record(self) -> Reply {
  expect @add_grant(grant_body(777)).status() == 201
  expect @arrange(part_time_body(50, "2026-06-01")).status() == 201
  expect @exercise("2026-02-01", 77).status() == 201
  expect @depart("2027-06-01", "2027-09-01").status() == 200
  held = @arrange(leave_body("2025-06-01"))
  expect held.status() == 202
  held
}

// This compares every reply byte for byte, so it would see a count or a different refusal.
test "a colleague and the operator can't tell what's in someone's record" {
  set_time_limit(5m)
  two_worlds.run(with_server, worlds => {
    (firm, bo) = (company(), join("bo"))
    milestone_id = firm.accelerate()
    _ = firm.certify(milestone_id, "2025-09-01")
    body = grant_body(
      accelerations: [Acceleration { milestone_id, options: 500 }],
      expires_on: "2027-10-01",
    )
    _ = firm.add_grant(body, holder: bo)

    _ = worlds.secretly(
      owner: firm.ann.client,
      outsiders: [bo.client, scenes.operator(), anonymous()],
      () => firm.fill_record(),
    )
    worlds.also_get([
      "/changes?status=held",
      "/changes?person_id={firm.ann.id}",
      "/lapsing?from=2027-01-01&to=2027-12-31&limit=1",
    ])
  })
}

test "a former officer can't get a reply again by repeating its request" {
  with_server(() => {
    firm = company()
    _ = firm.exercise("2026-01-01", 1200)
    client = firm.admin.client.with_header("idempotency-key", "k")
    expect client.delete("/grants/{firm.grant_id}").int_at("undoes.0.options") == 1200
    firm.admin.become(:employee)
    again = client.delete("/grants/{firm.grant_id}")
    expect again.text_at("code") == "already_done" and not again.contains("undoes")
  })
}
