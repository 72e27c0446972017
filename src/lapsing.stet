// Which grants have options that lapse in a period, so that their holders can be warned.
import error
import json { Json }
import sql { Row }
import time { Date, DayNumber }
import server/db { Page, PageRequest, Tx }
import server/http
import server/owned
import server/verbs { Verbs }
import ./access { Grants, Member }
import ./deadlines
import ./exercising { Holding, used_by }
import ./holdings
import ./queries
import ./timeline { last_day }
import ./vesting { earned_by }

pub fn add_routes(edit router: http.Router<Text>) { router.query("GET /lapsing", list_lapsing) }

// Both days are included.
data Period is http.Query { from: Date, to: Date }

data Lapse is Json { person_id: Int, grant_id: Int, exercise_by: Date, options: Size }

data Candidate is Row { id: Int, person_id: Int }

const batch_size = 100

fn list_lapsing(
  me: Member,
  edit tx: Tx,
  dates: http.Later<Period>,
  paging: owned.Wanted<100>,
  request: http.Request,
) -> Page<Lapse> {
  // A mistyped name is reported before the date that it leaves missing.
  queries.check_names(request, ["from", "to", "after", "limit"])
  period = dates.read()
  if period.to < period.from {
    fail error.with_field(error.bad_request("can't be before from"), "to")
  }

  // The database can't tell which grants have options left. So this reads on until it has one more
  // than the page holds, which shows that there's a next page.
  wanted = paging.page()
  var found = List<Lapse>(), scan = PageRequest { after: wanted.after, limit: batch_size }
  while found.size <= wanted.limit {
    batch = tx.page<Candidate>(due_in(me, period), "id", scan)
    holders = Map.of(batch.items, each => (each.id, each.person_id))
    for holding in holdings.with_ids(edit tx, me, holders.keys()) {
      if lapse_of(holding, holders[holding.id], period) is some(lapse) { found.push(lapse) }
    }

    scan.after = batch.next else break
  }

  // Only the library can make a `next`.
  listed = access.grants(me).where("id = any({found.map(each => each.grant_id)})")
  Page {
    items: found.first_items(wanted.limit),
    next: tx.page<Candidate>(listed, "id", wanted).next,
  }
}

// This saves reading the grants whose deadlines are outside the period. It compares day numbers,
// since Postgres has no year 0.
fn due_in(me: Member, period: Period) -> sql.Rows<Grants> {
  (from, to) = (period.from.day_number(), period.to.day_number())

  // Postgres lets a window run on past the calendar's last day.
  latest = if to == last_day { Int.max_value() } else { to }
  access.grants(me).where("""
    least(expires_on, (
      select coalesce(exercise_until, left_on + option_grant.window_days)
      from {access.departures(me)} where person_id = option_grant.person_id
    )) - date '1970-01-01' between {from} and {latest}
    """)
}

fn lapse_of(holding: Holding, person_id: Int, period: Period) -> Lapse? {
  spec grant = holding.grant

  // A grant is listed just if its deadline is in the period, and it has options left on that day.
  claim (result is not none) == any day in period.from.day_number()..=period.to.day_number() {
    deadlines.is_deadline(day, grant.terms, grant.left_on, grant.exercise_until)
      and unused_by(holding, day) > 0
  }

  claim if result is some(lapse) {
    day = lapse.exercise_by.day_number()
    (lapse.person_id, lapse.grant_id) == (person_id, holding.id)
      and deadlines.is_deadline(day, grant.terms, grant.left_on, grant.exercise_until)
      and lapse.options == unused_by(holding, day)
  }

  deadline = try deadlines.of(holding.grant)
  (exercise_by, options) = (Date.from_day_number(deadline), holding.tally(deadline).unused)
  if options == 0 or exercise_by < period.from or exercise_by > period.to { return none }
  Lapse { person_id, grant_id: holding.id, exercise_by, options }
}

spec fn unused_by(holding: Holding, day: Int) -> Int {
  earned_by(holding.grant, day) - used_by(holding, day)
}

// The number that a holder is warned of is exactly what lapses, however much time passes.
pub proof fn the_warning_is_what_lapses(holding: Holding, deadline: DayNumber, later: DayNumber) {
  spec grant = holding.grant

  require deadlines.is_deadline(deadline, grant.terms, grant.left_on, grant.exercise_until)
  require deadline < later

  claim unused_by(holding, later) == unused_by(holding, deadline)
}
