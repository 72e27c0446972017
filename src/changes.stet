// Every change to what options are worked out from, and how it's written to the tables. A change
// is a value so that review.stet can log it, or hold it until a director decides.
import error
import json { Json }
import time { Date }
import server/db { Tx }
import server/row
import ./access { Member }
import ./arrangements { Arrangement }
import ./deadlines
import ./exercising { Exercise }
import ./grants { AccelerationRow, GrantDetails }
import ./holdings
import ./vesting { Options }

pub type Change =
  | add_grant(NewGrant)
  | amend_grant(AmendedGrant)
  | remove_grant(Removal)
  | add_arrangement(NewArrangement)
  | amend_arrangement(AmendedArrangement)
  | remove_arrangement(Removal)
  | set_departure(NewDeparture)
  | remove_departure(RemovedDeparture)
  | set_certification(NewCertification)
  | remove_certification(RemovedCertification)
  | add_exercise(NewExercise)
  | remove_exercise(Removal)

pub Change is Json {
  tag = :member("type")
  is_saved = true
}

pub data NewGrant { person_id: Int, grant: GrantDetails }
pub data AmendedGrant { id: Int, grant: GrantDetails }
pub data NewArrangement { person_id: Int, arrangement: Arrangement }
pub data AmendedArrangement { id: Int, arrangement: Arrangement }
pub data NewDeparture { person_id: Int, left_on: Date, exercise_until: Date? = none }
pub data RemovedDeparture { person_id: Int }
pub data NewCertification { milestone_id: Int, achieved_on: Date }
pub data RemovedCertification { milestone_id: Int }
pub data NewExercise { grant_id: Int, exercised_on: Date, options: Options }
pub data Removal { id: Int }

// A change bears on one person's grants, or on all those that name a milestone.
pub type Scope = person(Int) | milestone(Int)

pub fn Scope.person_id(self) -> Int? {
  if self is :person(id) { id } else { none }
}

// Fails with 404 if what the change names isn't there.
pub fn Change.scope(self, edit tx: Tx, me: Member) -> Scope {
  person_id = match self {
    :add_grant(NewGrant { person_id: id, .. })
      | :add_arrangement(NewArrangement { person_id: id, .. })
      | :set_departure(NewDeparture { person_id: id, .. })
      | :remove_departure(RemovedDeparture { person_id: id }) =>
        tx.one<Int>("select id from {access.people(me)} where id = {id}")
    :amend_grant(AmendedGrant { id, .. })
      | :remove_grant(Removal { id })
      | :add_exercise(NewExercise { grant_id: id, .. }) =>
        tx.one<Int>("select person_id from {access.grants(me)} where id = {id}")
    :amend_arrangement(AmendedArrangement { id, .. }) | :remove_arrangement(Removal { id }) =>
      tx.one<Int>("select person_id from {access.arrangements(me)} where id = {id}")
    :remove_exercise(Removal { id }) => tx.one<Int>("""
      select person_id from {access.grants(me)}
      where id = (select grant_id from {access.exercises(me)} where id = {id})
      """)
    :set_certification(NewCertification { milestone_id: id, .. })
      | :remove_certification(RemovedCertification { milestone_id: id }) => return :milestone(
        error.found(tx.one<Int>("select id from {access.milestones()} where id = {id}"))
      )
  }

  :person(error.found(person_id))
}

pub type Target =
  | grant(Int)
  | arrangement(Int)
  | departure(Int)
  | certification(Int)
  | exercise(Int)

// Returns the row that this overwrites or removes.
pub fn Change.target(self) -> Target? {
  match self {
    :add_grant(_) | :add_arrangement(_) | :add_exercise(_) => none
    :amend_grant(AmendedGrant { id, .. }) | :remove_grant(Removal { id }) => :grant(id)
    :amend_arrangement(AmendedArrangement { id, .. }) | :remove_arrangement(Removal { id }) =>
      :arrangement(id)
    :set_departure(NewDeparture { person_id, .. })
      | :remove_departure(RemovedDeparture { person_id }) => :departure(person_id)
    :set_certification(NewCertification { milestone_id, .. })
      | :remove_certification(RemovedCertification { milestone_id }) => :certification(milestone_id)
    :remove_exercise(Removal { id }) => :exercise(id)
  }
}

// Returns the id of the row that this adds, if it adds one.
pub fn Change.apply(self, edit tx: Tx, me: Member) -> Int? {
  editable = access.editable()
  match self {
    :add_grant(new) => return add_grant(edit tx, new)
    :amend_grant(amended) => amend_grant(edit tx, amended)
    :remove_grant(Removal { id }) =>
      tx.must_change("delete from {editable.grants()} where id = {id}")
    :add_arrangement(new) => return add_arrangement(edit tx, new)
    :amend_arrangement(amended) => amend_arrangement(edit tx, amended)
    :remove_arrangement(Removal { id }) =>
      tx.must_change("delete from {editable.arrangements()} where id = {id}")
    :set_departure(new) => set_departure(edit tx, new)
    :remove_departure(RemovedDeparture { person_id }) =>
      tx.must_change("delete from {editable.departures()} where person_id = {person_id}")
    :set_certification(new) => set_certification(edit tx, new)
    :remove_certification(RemovedCertification { milestone_id: id }) =>
      tx.must_change("delete from {editable.certifications()} where milestone_id = {id}")
    :add_exercise(new) => return add_exercise(edit tx, me, new)
    :remove_exercise(Removal { id }) => remove_exercise(edit tx, id)
  }

  none
}

// These keep the work of one request small.
const max_grants_per_person = 100
const max_arrangements_per_person = 500
const max_exercises_per_grant = 200

fn check_quota(count: Int, most: Int) {
  if count >= most {
    fail error.conflict("There's no room for another of those.", code: "over_quota")
  }
}

fn check_has_come(date: Date) {
  if date > time.date(Clock.now()) {
    fail error.bad_request("That date hasn't come yet.", code: "in_future")
  }
}

// ## Grants

fn add_grant(edit tx: Tx, new: NewGrant) -> Int {
  (rows, terms) = (access.editable().grants(), new.grant.terms)
  check_not_left_before(edit tx, new.person_id, terms.starts_on)
  count = tx.one<Int>("select count(*) from {rows} where person_id = {new.person_id}")
  check_quota(row.required(count), max_grants_per_person)
  id = row.required(tx.execute_one<Int>("""
    insert into {rows}
      (person_id, options, starts_on, waiting_months, vesting_months, installment_months,
        expires_on, window_days)
    values ({new.person_id}, {terms.options}, {terms.starts_on}, {terms.waiting_months},
      {terms.vesting_months}, {terms.installment_months}, {terms.expires_on}, {terms.window_days})
    returning id
    """))
  set_accelerations(edit tx, id, new.grant)
  id
}

// A departure would forfeit all of a grant that starts after it.
fn check_not_left_before(edit tx: Tx, person_id: Int, starts_on: Date) {
  rows = access.editable().departures()
  left_on = tx.one<Date>("select left_on from {rows} where person_id = {person_id}") else return
  if left_on < starts_on {
    fail error.conflict(
      "That starts after their departure. Add someone who's hired again as a new person.",
      code: "already_left",
    )
  }
}

fn amend_grant(edit tx: Tx, amended: AmendedGrant) {
  terms = amended.grant.terms
  tx.must_change("""
    update {access.editable().grants()}
    set options = {terms.options}, starts_on = {terms.starts_on},
      waiting_months = {terms.waiting_months}, vesting_months = {terms.vesting_months},
      installment_months = {terms.installment_months}, expires_on = {terms.expires_on},
      window_days = {terms.window_days}
    where id = {amended.id}
    """)
  set_accelerations(edit tx, amended.id, amended.grant)
}

fn set_accelerations(edit tx: Tx, grant_id: Int, grant: GrantDetails) {
  named = grant.accelerations.map(each => each.milestone_id)
  known = tx.all<Int>("select id from {access.milestones()} where id = any({named})")
  if known.size != named.size {
    fail error.bad_request(
      "Each acceleration has to name a different milestone that exists.",
      code: "bad_milestone",
    )
  }

  rows = access.editable().accelerations()
  tx.execute("delete from {rows} where grant_id = {grant_id}")
  added = grant.accelerations.map(acceleration => AccelerationRow { grant_id, acceleration })
  _ = tx.insert_all(rows, added)
}

// ## Arrangements

fn add_arrangement(edit tx: Tx, new: NewArrangement) -> Int {
  (rows, added) = (access.editable().arrangements(), new.arrangement)
  count = tx.one<Int>("select count(*) from {rows} where person_id = {new.person_id}")
  check_quota(row.required(count), max_arrangements_per_person)
  id = row.required(tx.execute_one<Int>("""
    insert into {rows} (person_id, kind, percent, starts_on, ends_on)
    values ({new.person_id}, {added.kind}, {added.percent}, {added.starts_on}, {added.ends_on})
    returning id
    """))
  check_no_overlap(edit tx, id)
  id
}

fn amend_arrangement(edit tx: Tx, amended: AmendedArrangement) {
  new = amended.arrangement
  tx.must_change("""
    update {access.editable().arrangements()}
    set kind = {new.kind}, percent = {new.percent}, starts_on = {new.starts_on},
      ends_on = {new.ends_on}
    where id = {amended.id}
    """)
  check_no_overlap(edit tx, amended.id)
}

// Leave may interrupt a part-time spell. But two of one kind on the same day are a mistake, such as
// a new percent that was entered without ending the old one.
fn check_no_overlap(edit tx: Tx, id: Int) {
  rows = access.editable().arrangements()
  other = tx.one<Int>("""
    select other.id from (select * from {rows} where id = {id}) saved
    join (select * from {rows} where id <> {id}) other using (person_id, kind)
    where daterange(saved.starts_on, saved.ends_on, '[]')
      && daterange(other.starts_on, other.ends_on, '[]')
    limit 1
    """)
    else return
  fail error.conflict("That overlaps arrangement {other}.", code: "overlap")
}

// ## Departures

fn set_departure(edit tx: Tx, new: NewDeparture) {
  tx.execute("""
    insert into {access.editable().departures()} (person_id, left_on, exercise_until)
    values ({new.person_id}, {new.left_on}, {new.exercise_until})
    on conflict (person_id) do update
      set left_on = excluded.left_on, exercise_until = excluded.exercise_until
    """)
}

// ## Milestones

fn set_certification(edit tx: Tx, new: NewCertification) {
  check_has_come(new.achieved_on)
  tx.execute("""
    insert into {access.editable().certifications()} (milestone_id, achieved_on)
    values ({new.milestone_id}, {new.achieved_on})
    on conflict (milestone_id) do update set achieved_on = excluded.achieved_on
    """)
}

// ## Exercises

fn add_exercise(edit tx: Tx, me: Member, new: NewExercise) -> Int {
  // One that's earned and in time goes on to be saved, unless it's dated ahead or over the quota.
  claim after holdings.find returned holding {
    if exercising.has_room_for(holding, new.options, time.epoch_day(new.exercised_on)) {
      save_exercise(new: new) called or check_quota failed _
    }
  }

  check_has_come(new.exercised_on)
  holding = holdings.find(edit tx, me, new.grant_id)
  day = new.exercised_on.day_number()
  if deadlines.has_passed(holding.grant, day) {
    fail error.conflict("That's after the last day to exercise.", code: "lapsed")
  }

  check_quota(holding.exercises.size, max_exercises_per_grant)
  if not holding.can_exercise(Exercise { day, options: new.options }) {
    fail error.conflict("That's more than was earned and unexercised.", code: "not_earned")
  }

  save_exercise(edit tx, new)
}

// main.stet says when this may be called.
fn save_exercise(edit tx: Tx, new: NewExercise) -> Int {
  row.required(tx.execute_one<Int>("""
    insert into {access.editable().exercises()} (grant_id, exercised_on, options)
    values ({new.grant_id}, {new.exercised_on}, {new.options})
    returning id
    """))
}

fn remove_exercise(edit tx: Tx, id: Int) {
  tx.must_change("delete from {access.editable().exercises()} where id = {id}")
}
