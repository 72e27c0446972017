import keys { KeyChecks }
import server/scenarios
import ./scenes { Company, company, grant_body, grant_from_2022, join, naming, with_server }

with scenarios, Keys, KeyChecks = scenes.server_keys()

test "a grant is seen by its holder and the officers, and not by a colleague" {
  with_server(() => {
    Company { admin, director, ann, .. } = company()
    path = "/people/{ann.id}/grants"
    for person in [admin, director, ann] {
      expect person.client.get(path).int_at("0.terms.options") == 4800
    }

    expect join("bo").client.get(path).status() == 404
  })
}

test "only an administrator enters a grant" {
  with_server(() => {
    Company { admin, director, ann, .. } = company()
    path = "/people/{ann.id}/grants"
    expect ann.client.post(path, grant_body()).status() == 403
    expect director.client.post(path, grant_body()).status() == 403
    expect admin.client.post("/people/99/grants", grant_body()).status() == 404
  })
}

test "terms that make no sense are refused" {
  with_server(() => {
    firm = company()
    for body in [
      grant_body(options: 0),
      grant_body().replace("4800", "4800.5"),
      grant_body(waiting_months: 49),
      grant_body(starts_on: "2025-02-30"),
      grant_body(starts_on: "0000-01-01"),
      grant_body(starts_on: "2022-01-01", expires_on: "2021-12-31"),
      grant_body(expires_on: ""),
      grant_body(window_days: -1),
      grant_body(window_days: 3654),
    ] {
      expect firm.add_grant(body).status() == 400
    }
  })
}

test "an administrator corrects a grant, or removes it" {
  with_server(() => {
    firm = company()
    Company { admin, ann, grant_id, .. } = firm
    path = "/grants/{grant_id}"
    expect ann.client.put(path, grant_body(9600)).status() == 403
    expect firm.amend_grant(grant_body(480)).status() == 200
    expect ann.position() == (260, 220, 0)
    expect admin.client.delete(path).status() == 200 and ann.position() == (0, 0, 0)
    expect admin.client.delete(path).status() == 404
  })
}

test "a milestone accelerates the grants that name it, once it's certified" {
  with_server(() => {
    (firm, bo) = (company(), join("bo"))
    _ = firm.add_grant(grant_body(), holder: bo)
    milestone_id = firm.accelerate()
    listed = firm.ann.client.get("/people/{firm.ann.id}/grants")
    expect listed.int_at("0.accelerations.0.options") == 1000 and firm.ann.earned() == 2600

    _ = firm.certify(milestone_id, "2026-06-15")
    expect firm.ann.earned("2026-06-14") == 1700 and firm.ann.earned("2026-06-15") == 2700
    expect bo.earned("2026-06-15") == 1700

    _ = firm.amend_grant(grant_body())
    expect firm.ann.earned("2026-06-15") == 1700
  })
}

test "accelerations are listed in order of milestone, and logged as they were sent" {
  with_server(() => {
    (firm, bo) = (company(), join("bo"))
    for name in ["A", "B"] { expect firm.add_milestone(name).status() == 201 }
    _ = firm.certify(1, "2022-09-01")

    sent = [Acceleration { milestone_id: 2, options: 500 }] + naming([1])
    added = firm.add_grant(grant_from_2022(4800, sent), holder: bo)
    (a, b) = (`{"milestone_id":1,"options":1000}`, `{"milestone_id":2,"options":500}`)
    expect bo.client.get("/people/{bo.id}/grants").json_at("0.accelerations") == "[{a},{b}]"
    expect bo.entry(added).json_at("change.grant.accelerations") == "[{b},{a}]"
    expect bo.earned("2023-01-01") == 2200
  })
}

test "an acceleration has to fit its grant, and name a milestone once" {
  with_server(() => {
    firm = company()
    fair = Acceleration { milestone_id: firm.add_milestone().int_at("id"), options: 4800 }
    bad: List<List<Acceleration>> = [
      [Acceleration { ..fair, options: 4801 }],
      [Acceleration { ..fair, milestone_id: 99 }],
      [fair, fair],
    ]
    for accelerations in bad {
      body = grant_body(accelerations: accelerations)
      expect firm.add_grant(body).status() == 400
    }

    expect firm.ann.position() == (2600, 2200, 0)
  })
}

test "an expiry and a window are read back, and may be null or left out" {
  with_server(() => {
    firm = company()
    (ann, path) = (firm.ann, "/people/{firm.ann.id}/grants")
    body = grant_body(expires_on: "2025-01-01", window_days: 3653)
    expect firm.add_grant(body).status() == 201
    expect firm.amend_grant(grant_body(window_days: 0)).status() == 200

    usual = `{"options":4800,"starts_on":"2025-01-01","waiting_months":12,"vesting_months":48,`
      + `"installment_months":1`
    expect ann.client.get(path).json_at("0.terms") == usual + `,"window_days":0}`
    expect ann.client.get(path).json_at("1.terms")
      == usual + `,"expires_on":"2025-01-01","window_days":3653}`

    for id, ending in [`}}`, `,"expires_on":null,"window_days":null}}`] {
      expect firm.amend_grant(`{"terms":` + usual + ending, grant_id: id + 1).status() == 200
      expect ann.client.get(path).json_at("{id}.terms") == usual + "}"
    }
  })
}
