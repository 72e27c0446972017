// Who is calling, and which rows they may reach. A statement takes each table from one of these
// functions, so a handler can't forget whose rows it may see.

import error
import json { Json }
import keys
import sql { Row }
import server/auth
import server/db { Tx }
import server/http { SignedIn, Staff }
import server/tables
import server/verbs

// ## Callers

pub type Role = employee | administrator | director
pub Role is Json
pub Role is Row

// Whoever runs the service. They manage people's roles and tokens, and have no part in options.
// If administrators did that, one could make a director to approve their own corrections.
pub type Operator = Staff<Text>
pub const operator_rank = 1

// Everyone else has this rank, since no Role includes another's rights.
const member_rank = 0

data TokenOwner is Row { id: Int }

// The operator's token is a setting. Every other is stored, as its hash.
pub fn sign_in(request: http.SignInRequest, operator_token: keys.Key) -> auth.SignIn<Text> {
  proof = auth.verify_key("OPERATOR_TOKEN", request.bearer(), operator_token) catch e {
    return auth.key_unavailable(e)
  }

  if proof is not none {
    return auth.by_proof_lookup(proof, _ => :found("operator", operator_rank))
  }

  auth.by_hash(request.bearer(), hash => {
    owner = People.whole().find_by_token<TokenOwner>("token_hash", hash) else return :unknown
    :found("{owner.id}", member_rank)
  })
}

// A person at the company, in any role.
pub check Member { pub readonly id: Int, pub readonly role: Role }

pub Member is verbs.Caller<Text> {
  checks = ["member"]
  fn admit(take by: SignedIn<Text>, _given: (), edit tx: Tx) -> Member { member(edit tx, by) }
}

pub check Administrator { pub readonly member: Member }

pub Administrator is verbs.Caller<Text> {
  checks = ["member", "administrator"]
  fn admit(take by: SignedIn<Text>, _given: (), edit tx: Tx) -> Administrator {
    me = member(edit tx, by)
    if me.role != :administrator { fail error.forbidden("Only an administrator may do that.") }
    Administrator { member: me }
  }
}

pub check Director { pub readonly member: Member }

pub Director is verbs.Caller<Text> {
  checks = ["member", "director"]
  fn admit(take by: SignedIn<Text>, _given: (), edit tx: Tx) -> Director {
    me = member(edit tx, by)
    if me.role != :director { fail error.forbidden("Only a director may do that.") }
    Director { member: me }
  }
}

// The role is read in the request's own transaction, so a change of role applies at once.
fn member(edit tx: Tx, by: SignedIn<Text>) -> Member {
  claim if succeeds {
    by.id.to_int() == result.id and last Tx.one<Role> returned some(result.role)
  }

  id = by.id.to_int() else fail error.forbidden("The operator has no access to options.")
  role =
    tx.one<Role>("select role from {People.rows()} where id = {id}") else fail error.forbidden()
  Member { id, role }
}

pub fn Member.sees_everyone(self) -> Bool {
  match @role {
    :employee => false
    :administrator | :director => true
  }
}

// ## Tables

pub type People {}
People is tables.Shared { name = "person" }

pub type Grants {}

Grants is tables.Shared {
  name = "option_grant"
  fixed = ["person_id"]
}

pub type Arrangements {}

Arrangements is tables.Shared {
  name = "arrangement"
  fixed = ["person_id"]
}

pub type Departures {}

Departures is tables.Shared {
  name = "departure"
  fixed = ["person_id"]
}

pub type Milestones {}
Milestones is tables.Shared { name = "milestone" }

pub type Certifications {}
Certifications is tables.Shared { name = "certification" }

pub type Accelerations {}

Accelerations is tables.Shared {
  name = "acceleration"
  fixed = ["grant_id"]
}

pub type Exercises {}

Exercises is tables.Shared {
  name = "exercise"
  fixed = ["grant_id", "exercised_on", "options"]
}

pub type Changes {}

Changes is tables.Shared {
  name = "change_log"
  fixed = ["person_id", "change", "undoes", "made_by", "made_at"]
}

pub fn people_to_manage(_: Operator) -> sql.Writable<People, sql.Everyone> { People.rows() }

pub fn people(me: Member) -> sql.Rows<People> {
  if me.sees_everyone() { return People.rows().read_only() }
  People.rows().where("id = {me.id}").read_only()
}

// Someone whom the caller can't see gets 404, as if they didn't exist.
pub fn check_person(edit tx: Tx, me: Member, id: Int) {
  _ = error.found(tx.one<Int>("select id from {people(me)} where id = {id}"))
}

pub fn grants(me: Member) -> sql.Rows<Grants> {
  claim is_own_for_employee(me, result)

  seen_by(me, Grants.rows())
}

pub fn grants_of(me: Member, person_id: Int) -> sql.Rows<Grants> {
  grants(me).where("person_id = {person_id}")
}

pub fn arrangements(me: Member) -> sql.Rows<Arrangements> {
  claim is_own_for_employee(me, result)

  seen_by(me, Arrangements.rows())
}

pub fn departures(me: Member) -> sql.Rows<Departures> {
  claim is_own_for_employee(me, result)

  seen_by(me, Departures.rows())
}

pub fn changes(me: Member) -> sql.Rows<Changes> {
  claim is_own_for_employee(me, result)

  seen_by(me, Changes.rows())
}

// This adds the changes to the certifications of an employee's milestones. Their `undoes` has other
// people's grants, so main.stet says who may call this and `certification_holds`.
pub fn changes_to_show(me: Member) -> sql.Rows<Changes> {
  if me.sees_everyone() { return changes(me) }
  Changes.rows()
    .where_any(["person_id = {me.id}", is_to_milestone_of(me, grants_of(me, me.id))])
    .read_only()
}

pub fn certification_holds(me: Member, grant_rows: sql.Rows<Grants>) -> sql.Rows<Changes> {
  Changes.rows().where("status = 'held'").where(is_to_milestone_of(me, grant_rows)).read_only()
}

// Whether a change is to the certification of a milestone that one of these grants names.
fn is_to_milestone_of(me: Member, grant_rows: sql.Rows<Grants>) -> sql.Where<Changes> {
  """
    person_id is null and (change ->> 'milestone_id')::bigint in (
      select milestone_id from {accelerations(me)}
      where grant_id in (select id from {grant_rows}))
    """
}

pub fn accelerations(me: Member) -> sql.Rows<Accelerations> {
  Accelerations.rows().where("grant_id in (select id from {grants(me)})").read_only()
}

pub fn exercises(me: Member) -> sql.Rows<Exercises> {
  Exercises.rows().where("grant_id in (select id from {grants(me)})").read_only()
}

fn seen_by<T: sql.Named>(me: Member, take rows: sql.Writable<T, sql.Everyone>) -> sql.Rows<T> {
  if me.sees_everyone() { rows.read_only() } else { own_rows(me, rows) }
}

fn own_rows<T: sql.Named>(me: Member, take rows: sql.Writable<T, sql.Everyone>) -> sql.Rows<T> {
  rows.where("person_id = {me.id}").read_only()
}

// What an employee is given comes from `own_rows`. Only tests check that function's SQL.
spec fn is_own_for_employee<T: sql.Named>(me: Member, rows: sql.Rows<T>) -> Bool {
  me.role != :employee or (last own_rows<T>(me) returned own and identical(rows, own))
}

// Milestones are the whole company's, so everyone sees them.
pub fn milestones() -> sql.Rows<Milestones> { Milestones.rows().read_only() }
pub fn certifications() -> sql.Rows<Certifications> { Certifications.rows().read_only() }

pub fn milestones_to_name(_: Administrator) -> sql.Writable<Milestones, sql.Everyone> {
  Milestones.rows()
}

// package.stet lets only review.stet and decisions.stet call this.
pub fn changes_to_log() -> sql.Writable<Changes, sql.Everyone> { Changes.rows() }

// The right to change what people's options are worked out from. package.stet keeps it to
// changes.stet.
pub check Editable {}

pub fn editable() -> Editable { Editable {} }

pub fn Editable.grants(self) -> sql.Writable<Grants, sql.Everyone> { Grants.rows() }

pub fn Editable.arrangements(self) -> sql.Writable<Arrangements, sql.Everyone> {
  Arrangements.rows()
}

pub fn Editable.departures(self) -> sql.Writable<Departures, sql.Everyone> { Departures.rows() }

pub fn Editable.certifications(self) -> sql.Writable<Certifications, sql.Everyone> {
  Certifications.rows()
}

pub fn Editable.accelerations(self) -> sql.Writable<Accelerations, sql.Everyone> {
  Accelerations.rows()
}

pub fn Editable.exercises(self) -> sql.Writable<Exercises, sql.Everyone> { Exercises.rows() }
