// Requests that overlap. A simulation that talks to Postgres only gets through a few orders, so
// each race is also run with one request starting further and further into the other.
import keys { KeyChecks }
import sql { Sql }
import tasks
import server/scenarios { Reply, set_peer, wait }
import ./fixtures { other_director, with_rows }
import ./scenes { Company, grant_body, leave_body, naming, part_time_body }

with scenarios, Keys, KeyChecks = scenes.server_keys()

// Starting from rows keeps each run short. By 2026-01-01, Ann has earned 1,200 options, and 1,000
// for a milestone.
const company_rows: Sql = """
  insert into option_grant values (1, 3, 4800, '2025-01-01', 12, 48, 1);
  insert into milestone values (1, 'Working prototype'), (2, 'First sale');
  insert into acceleration values (1, 1, 1000);
  insert into certification values (1, '2025-09-01'), (2, '2026-01-02')
  """

type Request =
  | exercise(Int)
  | depart
  | uncertify(Int)
  | swap_milestone
  | work_at(Int)
  | exercise_later
  | depart_at_once
  | approve
  | reject

// A decision is on the second change, which a race's earlier requests have left held.
fn Company.send(self, request: Request) -> Reply {
  match request {
    :exercise(options) => @exercise("2026-01-01", options)
    :depart => @depart("2025-12-31")
    :exercise_later => @exercise("2026-01-02", 1200)
    :depart_at_once => @depart("2026-01-01", exercise_until: "2026-01-01")
    :uncertify(milestone_id) => @uncertify(milestone_id)
    :swap_milestone => @amend_grant(grant_body(accelerations: naming([2])))
    :work_at(percent) => @arrange(part_time_body(percent, "2025-01-01"))
    :approve => @director.client.post("/changes/2/approve", "")
    :reject => other_director().client.post("/changes/2/reject", "")
  }
}

// The two requests' statuses, and then what Ann has earned and exercised by 2026-01-01.
type Outcome = (Int, Int, Int, Int)

// There's an outcome for each order, as if the two had been sent one after the other.
data Race { earlier: List<Request> = [], first: Request, second: Request, outcomes: [Outcome; 2] }

const races: List<Race> = [
  Race {
    first: :exercise(1200),
    second: :depart,
    outcomes: [(201, 202, 2200, 1200), (409, 200, 0, 0)],
  },
  Race {
    earlier: [:exercise(1200), :depart],
    first: :approve,
    second: :reject,
    outcomes: [(200, 409, 0, 1200), (409, 200, 2200, 1200)],
  },
  Race {
    first: :exercise(1200),
    second: :exercise(1100),
    outcomes: [(201, 409, 2200, 1200), (409, 201, 2200, 1100)],
  },
  Race {
    first: :exercise(2200),
    second: :uncertify(1),
    outcomes: [(201, 202, 2200, 2200), (409, 200, 1200, 0)],
  },

  // The exercise is earned either way, but the departure would make it late.
  Race {
    first: :exercise_later,
    second: :depart_at_once,
    outcomes: [(201, 202, 2200, 0), (409, 200, 2200, 0)],
  },

  // Either correction is harmless alone, and they write different tables.
  Race {
    earlier: [:exercise(1000)],
    first: :work_at(50),
    second: :uncertify(1),
    outcomes: [(201, 202, 1600, 1000), (202, 200, 1200, 1000)],
  },

  // Part time would make the approved loss larger.
  Race {
    earlier: [:exercise(1500), :uncertify(1)],
    first: :approve,
    second: :work_at(50),
    outcomes: [(200, 202, 1200, 1500), (409, 201, 1600, 1500)],
  },

  // The grant only names milestone 2 once the correction is approved.
  Race {
    earlier: [:exercise(2200), :swap_milestone],
    first: :approve,
    second: :uncertify(2),
    outcomes: [(200, 202, 1200, 2200), (409, 200, 2200, 2200)],
  },
]

fn with_company(earlier: [Request], scene: fn(Company)) {
  with_rows(:current, [company_rows], firm => {
    for request in earlier { _ = firm.send(request) }
    scene(firm)
  })
}

const round_trip = 10ms

// With this lead, one request has its reply before the other is sent.
const longest_lead = 70

// The first request starts `lead` round trips to the database ahead of the second, or else behind.
fn Company.send_both(self, race: Race, lead: Int) -> (Int, Int) {
  tasks.all(
    () => @send_after(max(-lead, 0), race.first),
    () => @send_after(max(lead, 0), race.second),
  )
}

fn Company.send_after(self, round_trips: Int, request: Request) -> Int {
  wait(round_trip * round_trips)
  @send(request).status()
}

fn Company.outcome(self, statuses: (Int, Int)) -> Outcome {
  then = @ann.client.get("/people/{@ann.id}/position?on=2026-01-01")
  (statuses.0, statuses.1, then.int_at("grants.0.earned"), then.int_at("grants.0.exercised"))
}

// This checks the table, and that the next test's leads span the whole of a request.
test "one after the other, each request of a race takes less than the longest lead" {
  (race, order) = (races[each(0..races.size)], each(0, 1))
  with_company(race.earlier, firm => {
    set_peer("sql", :slow(round_trip))
    (requests, began) = ([race.first, race.second], Clock.monotonic())
    leader = firm.send(requests[order]).status()
    expect Clock.monotonic() - began < round_trip * longest_lead

    follower = firm.send(requests[1 - order]).status()
    statuses = if order == 0 { (leader, follower) } else { (follower, leader) }
    expect firm.outcome(statuses) == race.outcomes[order]
  })
}

test "two requests end as if one came first, however far apart they start" {
  set_time_limit(5m)
  (race, lead) = (races[each(0..races.size)], 2 * each(-longest_lead / 2..=longest_lead / 2))
  with_company(race.earlier, firm => {
    set_peer("sql", :slow(round_trip))
    expect race.outcomes.has(firm.outcome(firm.send_both(race, lead)))
  })
}

test "two requests that start together end as if one came first, whatever order their tasks run in" {
  set_time_limit(5m)
  race = races[each(0..races.size)]
  with_company(race.earlier, firm => {
    expect race.outcomes.has(firm.outcome(simulate(only: [], () => firm.send_both(race, 0))))
  })
}

// Ann has exercised 2,200. A day's leave in her wait delays them all, and once she has left, or her
// grant is cut, fewer are at stake or they're lost for good. So the hold shows which came first.
test "a hold that's entered as its grant changes is out of date just if it didn't see the change" {
  set_time_limit(5m)
  (is_approval, lead) = (each(false, true), 2 * each(-longest_lead / 2..=longest_lead / 2))
  with_company([:exercise(2200)], firm => {
    if is_approval { expect firm.amend_grant(grant_body(400)).status() == 202 }

    set_peer("sql", :slow(round_trip))
    (changed, held) = tasks.all(
      () => {
        wait(round_trip * max(-lead, 0))
        if is_approval { firm.send(:approve) } else { firm.depart("2026-01-01") }
      },
      () => {
        wait(round_trip * max(lead, 0))
        firm.arrange(leave_body("2025-06-01", "2025-06-01"))
      },
    )
    expect changed.status() == 200 and held.status() == 202

    came_first = held.json_at("undoes") == `[{"grant_id":1,"options":2200,"for_good":0}]`
    if lead.abs() == longest_lead { expect came_first == (lead < 0) }
    expect firm.director.decide("approve", held).status() == if came_first { 409 } else { 200 }
  })
}

// Ann's exercise needs the milestone, whose removal is held.
test "a statement that's read during an approval has the hold or the new figures, and not both or neither" {
  set_time_limit(5m)
  lead = 2 * each(-longest_lead / 2..=longest_lead / 2)
  with_company([:exercise(2200), :uncertify(1)], firm => {
    set_peer("sql", :slow(round_trip))
    (status, read) = tasks.all(
      () => firm.send_after(max(-lead, 0), :approve),
      () => {
        wait(round_trip * max(lead, 0))
        firm.ann.client.get("/people/{firm.ann.id}/position?on=2026-01-01")
      },
    )

    shown = (read.int_at("holds.size"), read.int_at("total.earned"))
    expect status == 200 and shown is (1, 2200) | (0, 1200)
    if lead.abs() == longest_lead { expect (shown.0 == 0) == (lead > 0) }
  })
}
