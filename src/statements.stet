// What a person has earned on a date, what they'd keep if they left, and a grant's schedule.
import format { Flat }
import json { Json }
import time { Date, DayNumber }
import server/db { Tx }
import server/http
import server/verbs { Verbs }
import ./access { Member }
import ./exercising { Holding }
import ./holdings
import ./position { Position }
import ./schedule
import ./vesting { Grant }
import ./timeline

pub fn add_routes(edit router: http.Router<Text>) {
  router.query("GET /people/:id/position", show_position)
  router.query("GET /people/:id/if-left", show_if_left)
  router.query("GET /grants/:id/schedule", show_schedule)
}

data AsOf is http.Query { on: Date? = none }

fn AsOf.date(self) -> Date { @on else time.date(Clock.now()) }

data Line {
  grant_id: Int,
  position: Flat<Position>,
  exercised: Size,
  exercisable: Size,
  overexercised: Size,  // Exercised but not earned, as after a correction that a director approved.
}

data Statement is Json { on: Date, total: Position, grants: List<Line> }

fn show_position(me: Member, edit tx: Tx, id: Int, as_of: AsOf) -> Statement {
  access.check_person(edit tx, me, id)
  statement(holdings.of_person(edit tx, me, id), as_of.date(), position.on)
}

fn show_if_left(me: Member, edit tx: Tx, id: Int, as_of: AsOf) -> Statement {
  access.check_person(edit tx, me, id)
  statement(holdings.of_person(edit tx, me, id), as_of.date(), position.if_left_on)
}

fn statement(
  held: [Holding],
  on: Date,
  position_of: fn(Grant, DayNumber) -> Position,
) -> Statement {
  day = on.day_number()
  grants = held.map(holding => {
    (standing, exercised) = (position_of(holding.grant, day), holding.exercised(day))
    Line {
      grant_id: holding.id,
      position: Flat(standing),
      exercised,
      exercisable: max(standing.earned - exercised, 0),
      overexercised: max(exercised - standing.earned, 0),
    }
  })

  Statement { on, total: position.total(grants.map(line => line.position.value)), grants }
}

data Installment { on: Date, options: Size, total: Size, is_projected: Bool }

// `unscheduled` is what no date earns, because of a departure or leave that has no end yet.
data Schedule is Json { installments: List<Installment>, unscheduled: Size }

fn show_schedule(me: Member, edit tx: Tx, id: Int) -> Schedule {
  (grant, today) = (holdings.find(edit tx, me, id).grant, time.date(Clock.now()))
  installments = schedule.of(grant).map(step => {
    on = Date.from_day_number(step.day)
    Installment { on, options: step.options, total: step.total, is_projected: on > today }
  })

  Schedule { installments, unscheduled: grant.terms.options - grant.earned(timeline.last_day) }
}
