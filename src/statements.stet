// What a person has earned on a date, what they'd keep if they left, and a grant's schedule.
import format { Flat }
import json { Json }
import time { Date, DayNumber }
import server/db { Tx }
import server/http { Request }
import server/verbs { Verbs }
import ./access { Member }
import ./change_log { Logged }
import ./deadlines
import ./exercising { Exercise, Holding, Tally, exercised_by, in_time_by }
import ./holdings
import ./position { Position }
import ./queries
import ./schedule
import ./timeline { last_day }
import ./vesting { Grant, earned_by }

pub fn add_routes(edit router: http.Router<Text>) {
  router.query("GET /people/:id/position", show_position)
  router.query("GET /people/:id/if-left", show_if_left)
  router.query("GET /grants/:id/schedule", show_schedule)
}

// ## Positions

data AsOf { on: Date? = none }
AsOf is http.Query { null_is_none = false }  // An empty date is refused.

fn AsOf.date(self) -> Date { @on else time.date(Clock.now()) }

type Outlook = as_recorded | if_left

pub data Line {
  grant_id: Int,
  position: Flat<Position>,
  exercised: Size,
  exercisable: Size,
  overexercised: Size,  // Exercised late or not earned, as after an approved correction.
  exercise_by: Date?,
  lapsed: Size,
}

pub Line is Json { writes_null = true }

data Statement is Json { on: Date, total: Position, grants: List<Line>, holds: List<Logged> }

fn show_position(me: Member, edit tx: Tx, id: Int, as_of: AsOf, request: Request) -> Statement {
  claim if succeeds { is_reply_for(result, me, id, as_of, :as_recorded) }

  show_statement(me, edit tx, id, as_of, request, :as_recorded)
}

fn show_if_left(me: Member, edit tx: Tx, id: Int, as_of: AsOf, request: Request) -> Statement {
  claim if succeeds { is_reply_for(result, me, id, as_of, :if_left) }

  show_statement(me, edit tx, id, as_of, request, :if_left)
}

fn show_statement(
  me: Member,
  edit tx: Tx,
  id: Int,
  as_of: AsOf,
  request: Request,
  outlook: Outlook,
) -> Statement {
  queries.check_names(request, ["on"])
  access.check_person(edit tx, me, id)
  holds = change_log.holds_on(edit tx, me, id)
  statement(holdings.of_person(edit tx, me, id), holds, as_of.date(), outlook)
}

// Whether it's for the date that was asked about, and of the grants and holds that were read.
spec fn is_reply_for(reply: Statement, me: Member, id: Int, as_of: AsOf, outlook: Outlook) -> Bool {
  reply.on == (as_of.on else reply.on)
    and last holdings.of_person(person_id: id) returned held
    and is_statement_of(reply, held, outlook)
    and last change_log.holds_on(_, me, id) returned reply.holds
}

fn statement(held: [Holding], take holds: List<Logged>, on: Date, outlook: Outlook) -> Statement {
  claim result.on == on and result.holds == holds and is_statement_of(result, held, outlook)

  grants = held.map(holding => line_for(holding, on.day_number(), outlook))
  Statement { on, total: position.total(grants.map(line => line.position.value)), grants, holds }
}

fn line_for(holding: Holding, day: DayNumber, outlook: Outlook) -> Line {
  claim is_line_for(result, holding, day, outlook)

  grant = holding.grant
  (standing, deadline) = match outlook {
    :as_recorded => (position.on(grant, day), deadlines.of(grant))
    :if_left => (position.if_left_on(grant, day), deadlines.if_left_on(grant, day))
  }

  Tally { exercised, used, unused } = holding.tally(day)
  lapsed = if deadline is some(last) and last < day { unused } else { 0 }
  Line {
    grant_id: holding.id,
    position: Flat(standing),
    exercised,
    exercisable: unused - lapsed,
    overexercised: exercised - used,
    exercise_by: deadline.map(last => Date.from_day_number(last)),
    lapsed,
  }
}

spec fn is_statement_of(statement: Statement, held: [Holding], outlook: Outlook) -> Bool {
  lines = statement.grants
  lines.size == held.size
    and every at, line in lines {
      is_line_for(line, held[at], time.epoch_day(statement.on), outlook)
    }
    and statement.total.granted == lines.sum(line => line.position.value.granted)
    and statement.total.earned == lines.sum(line => line.position.value.earned)
    and statement.total.forfeited == lines.sum(line => line.position.value.forfeited)
}

// What's earned and isn't exercised in time is `exercisable` through the deadline, and then
// `lapsed`.
spec fn is_line_for(line: Line, holding: Holding, day: DayNumber, outlook: Outlook) -> Bool {
  standing = line.position.value
  has_ended = outlook == :if_left or vesting.has_ended_by(holding.grant, day)
  line.grant_id == holding.id
    and standing.granted == holding.grant.terms.options
    and standing.earned == earned_by(holding.grant, day)
    and (if has_ended { standing.unearned } else { standing.forfeited }) == 0
    and line.exercised == exercised_by(holding.exercises, day)
    and line.exercised + line.exercisable + line.lapsed == standing.earned + line.overexercised
    and line.exercisable + line.lapsed == max(standing.earned - in_time_by(holding, day), 0)
    and (if deadlines.is_late(holding.grant, day) { line.exercisable } else { line.lapsed }) == 0
    and shows_deadline(line, holding.grant, day, outlook)
}

spec fn shows_deadline(line: Line, grant: Grant, day: DayNumber, outlook: Outlook) -> Bool {
  shown = line.exercise_by?.day_number()
  match outlook {
    :as_recorded => deadlines.is_deadline(shown, grant.terms, grant.left_on, grant.exercise_until)
    :if_left => deadlines.is_deadline_if_left(shown, grant, day)
  }
}

// Nothing lapses on or before the date that the holder is shown, and nothing is offered after it.
pub proof fn options_lapse_only_after_the_date_shown(
  line: Line,
  holding: Holding,
  day: DayNumber,
  outlook: Outlook,
) {
  require is_line_for(line, holding, day, outlook)

  claim if line.exercise_by is some(last) and last.day_number() < day {
    line.exercisable == 0
  } else {
    line.lapsed == 0
  }
}

// No exercise of more than is shown as `exercisable` passes the check. Any other does, unless
// there's one on a later date, which may need the same options.
pub proof fn exercisable_is_what_can_be_exercised(line: Line, holding: Holding, new: Exercise) {
  spec is_latest = every each in holding.exercises { each.day <= new.day }

  require is_line_for(line, holding, new.day, :as_recorded)

  claim if holding.can_exercise(new) returns is_allowed {
    if new.options <= line.exercisable { is_allowed or not is_latest } else { not is_allowed }
  }
}

// ## Schedules

data Installment { on: Date, options: Size, total: Size, is_projected: Bool }

// `unscheduled` is what no date earns, because of a departure, an expiry or leave with no end yet.
data Schedule is Json { installments: List<Installment>, unscheduled: Size }

fn show_schedule(me: Member, edit tx: Tx, id: Int) -> Schedule {
  claim if succeeds {
    last holdings.find(grant_id: id) returned holding and is_schedule_of(result, holding.grant)
  }

  projection(holdings.find(edit tx, me, id).grant, time.date(Clock.now()))
}

fn projection(grant: Grant, today: Date) -> Schedule {
  claim is_schedule_of(result, grant)
  claim every each in result.installments { each.is_projected == (each.on > today) }

  installments = schedule.of(grant).map(step => {
    on = Date.from_day_number(step.day)
    Installment { on, options: step.options, total: step.total, is_projected: on > today }
  })

  Schedule { installments, unscheduled: grant.terms.options - grant.earned(last_day) }
}

// The installments agree with every date, and they and `unscheduled` add up to the grant.
spec fn is_schedule_of(reply: Schedule, grant: Grant) -> Bool {
  listed = reply.installments
  listed.sum(each => each.options) + reply.unscheduled == grant.terms.options
    and every each in listed { each.total == earned_by(grant, time.epoch_day(each.on)) }
    and every day: DayNumber {
      listed.sum(each => if time.epoch_day(each.on) <= day { each.options } else { 0 })
        == earned_by(grant, day)
    }
}
