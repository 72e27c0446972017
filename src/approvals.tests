// What a hold shows a director, and when they may approve it.
import keys { KeyChecks }
import server/scenarios { Reply }
import ./grants { Trigger }
import ./scenes { Company, company, grant_body, join, leave_body, part_time_body, with_server }

with scenarios, Keys, KeyChecks = scenes.server_keys()

fn Company.amend(self, options: Int, accelerations: List<Trigger> = []) -> Reply {
  body = grant_body(options, "2022-01-01", accelerations: accelerations)
  @admin.client.put("/grants/{@grant_id}", body)
}

// Ann has 4,800 options from 2022-01-01, and exercised 1,200 on the day that her wait ended.
fn with_exercise(scene: fn(Company)) {
  with_server(() => {
    firm = company()
    expect firm.amend(4800).status() == 200 and firm.exercise("2023-01-01", 1200).status() == 201
    scene(firm)
  })
}

// A day's leave in the wait makes that exercise a day too early.
fn Company.enter_leave(self) -> Reply { @arrange(leave_body("2022-06-01", "2022-06-01")) }

// Returns `options` and `for_good`, for a hold on one grant.
fn at_stake(held: Reply) -> (Int, Int) {
  expect held.text_at("status") == "held" and held.int_at("undoes.size") == 1
  (held.int_at("undoes.0.options"), held.int_at("undoes.0.for_good"))
}

fn Company.logged(self, held: Reply) -> Reply {
  @director.client.get("/changes/{held.int_at("change_id")}")
}

// ## A delay or a loss

test "a smaller grant loses for good just the exercised options that it no longer has" {
  with_exercise(firm => {
    held = firm.amend(1000)
    expect at_stake(held) == (950, 200) and at_stake(firm.logged(held)) == (950, 200)
    expect at_stake(firm.admin.client.delete("/exercises/1")) == (1200, 1200)
    expect firm.director.decide("approve", held).json_at("undoes") == held.json_at("undoes")
  })
}

test "a day's leave is a delay, but for someone who left as the wait ended it's a loss" {
  has_left = each(false, true)
  with_exercise(firm => {
    if has_left { expect firm.depart("2023-01-01").status() == 200 }
    expect at_stake(firm.enter_leave()) == (1200, if has_left { 1200 } else { 0 })
  })
}

test "a milestone only makes up a loss once it's certified" {
  is_certified = each(false, true)
  with_exercise(firm => {
    milestone_id = firm.add_milestone()
    if is_certified {
      expect firm.certify(milestone_id, "2023-01-02").status() == 200
    }

    expect firm.depart("2023-01-02").status() == 200
    held = firm.amend(2400, [Trigger { milestone_id, options: 1000 }])
    expect at_stake(held) == (600, if is_certified { 0 } else { 600 })
  })
}

// ## Going out of date

// The approval is refused, and leaves the log and Ann's options as they were.
fn Company.expect_out_of_date(self, held: Reply) {
  paths = ["/changes", "/people/{@ann.id}/position?on=2023-01-01"]
  before = paths.map(path => @director.client.get(path).body)
  reply = @director.decide("approve", held)
  expect reply.status() == 409 and reply.text_at("code") == "out_of_date"
  expect paths.map(path => @director.client.get(path).body) == before
  expect @logged(held).text_at("status") == "held"
}

test "a departure doesn't turn a day's delay into a loss, unless a director is shown that" {
  with_exercise(firm => {
    held = firm.enter_leave()
    expect at_stake(held) == (1200, 0) and firm.depart("2023-01-01").status() == 200
    firm.expect_out_of_date(held)
    expect firm.ann.earned("2023-01-01") == 1200

    expect firm.director.decide("reject", held).status() == 200
    again = firm.enter_leave()
    expect at_stake(again) == (1200, 1200)
      and firm.director.decide("approve", again).status() == 200
    expect firm.ann.position() == (0, 0, 4800) and firm.ann.figure("overexercised") == 1200
  })
}

test "changes to other people, grants and milestones don't put a hold out of date" {
  with_exercise(firm => {
    (held, admin, bo) = (firm.enter_leave(), firm.admin.client, join("bo"))
    expect admin.post("/people/{bo.id}/arrangements", leave_body("2022-06-01")).status() == 201
    expect admin.post("/people/{firm.ann.id}/grants", grant_body()).status() == 201
    expect firm.certify(firm.add_milestone(), "2022-09-01").status() == 200
    expect firm.director.decide("approve", held).status() == 200
    expect firm.ann.earned("2023-01-01") == 0 and firm.ann.earned("2023-01-02") == 1200
  })
}

test "approving either of two holds on a grant puts the other out of date" {
  first = each(0, 1)
  with_exercise(firm => {
    holds = [firm.enter_leave(), firm.arrange(part_time_body(50, "2022-07-01", "2022-07-31"))]
    expect at_stake(holds[1]) == (100, 0)
    expect firm.director.decide("approve", holds[first]).status() == 200
    firm.expect_out_of_date(holds[1 - first])
  })
}

// Ann also exercised 1,000 options that milestone 1 brought forward.
fn with_milestone(scene: fn(Company)) {
  with_server(() => {
    firm = company()
    _ = firm.amend(4800, [Trigger { milestone_id: firm.add_milestone(), options: 1000 }])
    _ = firm.certify(1, "2022-09-01")
    expect firm.exercise("2023-01-01", 2200).status() == 201
    scene(firm)
  })
}

test "a departure puts a held move of a certification out of date" {
  with_milestone(firm => {
    held = firm.certify(1, "2023-01-02")
    expect at_stake(held) == (1000, 0) and firm.depart("2023-01-01").status() == 200
    firm.expect_out_of_date(held)

    expect firm.director.decide("reject", held).status() == 200
    again = firm.certify(1, "2023-01-02")
    expect at_stake(again) == (1000, 1000)
      and firm.director.decide("approve", again).status() == 200
  })
}
