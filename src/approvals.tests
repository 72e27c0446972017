// What a hold shows a director, and when they may approve it.
import keys { KeyChecks }
import server/scenarios { Reply }
import ./grants { Trigger }
import ./scenes { Company, company, grant_body, leave_body, with_server }

with scenarios, Keys, KeyChecks = scenes.server_keys()

fn Company.amend(self, options: Int, accelerations: List<Trigger> = []) -> Reply {
  body = grant_body(options, "2022-01-01", accelerations: accelerations)
  @admin.client.put("/grants/{@grant_id}", body)
}

// Ann has 4,800 options from 2022-01-01, and exercised 1,200 on the day that her wait ended.
fn with_exercise(scene: fn(Company)) {
  with_server(() => {
    firm = company()
    expect firm.amend(4800).status() == 200 and firm.exercise("2023-01-01", 1200).status() == 201
    scene(firm)
  })
}

// A day's leave in the wait makes that exercise a day too early.
fn Company.enter_leave(self) -> Reply { @arrange(leave_body("2022-06-01", "2022-06-01")) }

// Returns `options` and `for_good`, for a hold on one grant.
fn at_stake(held: Reply) -> (Int, Int) {
  expect held.text_at("status") == "held" and held.int_at("undoes.size") == 1
  (held.int_at("undoes.0.options"), held.int_at("undoes.0.for_good"))
}

fn Company.logged(self, held: Reply) -> Reply {
  @director.client.get("/changes/{held.int_at("change_id")}")
}

// ## A delay or a loss

test "a smaller grant loses for good just the exercised options that it no longer has" {
  with_exercise(firm => {
    held = firm.amend(1000)
    expect at_stake(held) == (950, 200) and at_stake(firm.logged(held)) == (950, 200)
    expect at_stake(firm.admin.client.delete("/exercises/1")) == (1200, 1200)
    expect firm.director.decide("approve", held).json_at("undoes") == held.json_at("undoes")
  })
}

test "a day's leave is a delay, but for someone who left as the wait ended it's a loss" {
  has_left = each(false, true)
  with_exercise(firm => {
    if has_left { expect firm.depart("2023-01-01").status() == 200 }
    expect at_stake(firm.enter_leave()) == (1200, if has_left { 1200 } else { 0 })
  })
}

test "a milestone only makes up a loss once it's certified" {
  is_certified = each(false, true)
  with_exercise(firm => {
    milestone_id = firm.add_milestone()
    if is_certified {
      expect firm.certify(milestone_id, "2023-01-02").status() == 200
    }

    expect firm.depart("2023-01-02").status() == 200
    held = firm.amend(2400, [Trigger { milestone_id, options: 1000 }])
    expect at_stake(held) == (600, if is_certified { 0 } else { 600 })
  })
}
