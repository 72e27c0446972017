// Reads grants from the database, with all that bears on what they've earned.
import error
import sql { Row }
import time { Date }
import server/db { Tx }
import ./access { Grants, Member }
import ./arrangements { Arrangement }
import ./changes { Scope }
import ./exercising { Exercise, Holding }
import ./timeline { Spell, Tenure, Timeline }
import ./vesting { CertifiedAcceleration, Grant, Options, Terms }

pub fn of_person(edit tx: Tx, me: Member, person_id: Int) -> List<Holding> {
  load(edit tx, me, grants_in(me, :person(person_id)))
}

pub fn find(edit tx: Tx, me: Member, grant_id: Int) -> Holding {
  var found = load(edit tx, me, access.grants(me).where("id = {grant_id}"))
  error.found(found.pop())
}

pub fn with_ids(edit tx: Tx, me: Member, grant_ids: [Int]) -> List<Holding> {
  load(edit tx, me, access.grants(me).where("id = any({grant_ids})"))
}

// Returns the grants in this scope that have an exercise.
pub fn exercised_in(edit tx: Tx, me: Member, scope: Scope) -> List<Holding> {
  load(
    edit tx,
    me,
    grants_in(me, scope).where("id in (select grant_id from {access.exercises(me)})"),
  )
}

fn grants_in(me: Member, scope: Scope) -> sql.Rows<Grants> {
  access.grants(me).where(match scope {
    :person(id) => "person_id = {id}"
    :milestone(id) =>
      "id in (select grant_id from {access.accelerations(me)} where milestone_id = {id})"
  })
}

data GrantRow is Row { id: Int, person_id: Int, terms: Terms }

fn load(edit tx: Tx, me: Member, grants: sql.Rows<Grants>) -> List<Holding> {
  rows = tx.all<GrantRow>("select * from {grants} order by id")
  (ids, people) = (rows.map(row => row.id), rows.map(row => row.person_id))
  timelines = load_timelines(edit tx, me, people)
  departures = load_departures(edit tx, me, people)
  accelerations = load_certified_accelerations(edit tx, me, ids)
  exercises = load_exercises(edit tx, me, ids)
  rows.map(row => Holding {
    id: row.id,
    exercises: exercises.get(row.id) else [],
    grant: Grant {
      terms: row.terms,
      tenure: Tenure(
        timelines.get(row.person_id) else panic("each holder has a timeline"),
        row.terms.starts_on,
      ),
      accelerations: accelerations.get(row.id) else [],
      left_on: departures.get(row.person_id)?.left_on.day_number(),
      exercise_until: departures.get(row.person_id)?.exercise_until?.day_number(),
    },
  })
}

data ArrangementRow is Row { person_id: Int, arrangement: Arrangement }

fn load_timelines(edit tx: Tx, me: Member, people: [Int]) -> Map<Int, Frozen<Timeline>> {
  var spells = Map.of(people, id => (id, List<Spell>()))
  for row in tx.all<ArrangementRow>(
    "select * from {access.arrangements(me)} where person_id = any({people})"
  ) {
    spells.get_or_insert(row.person_id, []).push(row.arrangement.spell())
  }

  Map.of_pairs(spells.map((id, theirs) => (id, Frozen.of(Timeline(theirs)))))
}

data DepartureRow is Row { person_id: Int, left_on: Date, exercise_until: Date? }

fn load_departures(edit tx: Tx, me: Member, people: [Int]) -> Map<Int, DepartureRow> {
  rows =
    tx.all<DepartureRow>("select * from {access.departures(me)} where person_id = any({people})")
  Map.of(rows, row => (row.person_id, row))
}

data CertifiedAccelerationRow is Row { grant_id: Int, achieved_on: Date, options: Options }

fn load_certified_accelerations(
  edit tx: Tx,
  me: Member,
  grants: [Int],
) -> Map<Int, List<CertifiedAcceleration>> {
  var by_grant = Map<Int, List<CertifiedAcceleration>>()
  rows = tx.all<CertifiedAccelerationRow>("""
    select grant_id, achieved_on, options
    from {access.accelerations(me)} join {access.certifications()} using (milestone_id)
    where grant_id = any({grants})
    """)
  for row in rows {
    acceleration = CertifiedAcceleration { day: row.achieved_on.day_number(), options: row.options }
    by_grant.get_or_insert(row.grant_id, []).push(acceleration)
  }

  by_grant
}

data ExerciseRow is Row { grant_id: Int, exercised_on: Date, options: Options }

fn load_exercises(edit tx: Tx, me: Member, grants: [Int]) -> Map<Int, List<Exercise>> {
  var by_grant = Map<Int, List<Exercise>>()
  for row in tx.all<ExerciseRow>(
    "select * from {access.exercises(me)} where grant_id = any({grants})"
  ) {
    exercise = Exercise { day: row.exercised_on.day_number(), options: row.options }
    by_grant.get_or_insert(row.grant_id, []).push(exercise)
  }

  by_grant
}
