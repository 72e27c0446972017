import keys { KeyChecks }
import server/access_test { Customer }
import server/scenarios
import ./grants { Trigger }
import ./scenes { Company, grant_body, join, leave_body, part_time_body, with_server }

with scenarios, Keys, KeyChecks = scenes.server_keys()

// An employee with one of each kind of record, and a held correction.
fn set_up_employee(name: Str) -> Customer {
  (admin, director, ann) = (join("admin", :administrator), join("director", :director), join(name))
  grant_id = admin.client.post("/people/{ann.id}/grants", grant_body()).int_at("id")
  firm = Company { admin, director, ann, grant_id }

  milestones = [1, 2].map(number => firm.add_milestone("Prototype {grant_id}.{number}"))
  accelerations = milestones.map(milestone_id => Trigger { milestone_id, options: 1000 })
  _ = firm.admin.client.put("/grants/{grant_id}", grant_body(accelerations: accelerations))
  _ = firm.certify(milestones[0], "2026-06-01")

  spell_id = firm.arrange(part_time_body(50, "2026-06-01", "2026-06-30")).int_at("id")
  _ = firm.admin.client.put("/arrangements/{spell_id}", part_time_body(60, "2026-06-01"))
  _ = firm.exercise("2026-01-01", 1200)
  _ = firm.depart("2027-06-01")
  expect firm.arrange(leave_body("2025-06-01", "2025-06-30")).status() == 202

  Customer {
    people: [firm.ann.client],
    staff: [firm.admin.client, firm.director.client, scenes.operator()],
    staff_only: ["POST PUT PATCH DELETE /*", "/accounts"],
  }
}

// This finds each route by itself, including any that's added later.
test "no route lets an employee see a colleague's options, or change anything" {
  set_time_limit(5m)
  access_test.run(with_server, set_up_employee, [:shared("/milestones")])
}
