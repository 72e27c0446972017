// Every change to what options are worked out from, and how it's written to the tables. A change
// is a value so that review.stet can log it.
import error
import json { Json }
import server/db { Tx }
import server/row
import ./access { Member }
import ./vesting { Terms }

pub type Change = add_grant(NewGrant) | amend_grant(AmendedGrant) | remove_grant(Removal)

pub Change is Json {
  tag = :member("type")
  is_saved = true
}

pub data GrantDetails { terms: Terms }
pub GrantDetails is Json

pub data NewGrant { person_id: Int, grant: GrantDetails }
pub data AmendedGrant { id: Int, grant: GrantDetails }
pub data Removal { id: Int }

// Returns the person whose options this affects, or fails with 404 if what it names isn't there.
pub fn Change.person_id(self, edit tx: Tx, me: Member) -> Int {
  error.found(match self {
    :add_grant(NewGrant { person_id, .. }) =>
      tx.one<Int>("select id from {access.people(me)} where id = {person_id}")
    :amend_grant(AmendedGrant { id, .. }) | :remove_grant(Removal { id }) =>
      tx.one<Int>("select person_id from {access.grants(me)} where id = {id}")
  })
}

// Returns the id of the row that this adds, if it adds one.
pub fn Change.apply(self, edit tx: Tx) -> Int? {
  match self {
    :add_grant(new) => return add_grant(edit tx, new)
    :amend_grant(amended) => amend_grant(edit tx, amended)
    :remove_grant(removal) =>
      tx.must_change("delete from {access.editable().grants()} where id = {removal.id}")
  }

  none
}

// ## Grants

// This keeps the work of one request small.
const max_grants_per_person = 100

fn add_grant(edit tx: Tx, new: NewGrant) -> Int {
  (grants, terms) = (access.editable().grants(), new.grant.terms)
  count =
    row.required(tx.one<Int>("select count(*) from {grants} where person_id = {new.person_id}"))
  if count >= max_grants_per_person {
    fail error.conflict("That person has too many grants.", code: "over_quota")
  }

  row.required(tx.execute_one<Int>("""
    insert into {grants}
      (person_id, options, starts_on, waiting_months, vesting_months, installment_months)
    values ({new.person_id}, {terms.options}, {terms.starts_on}, {terms.waiting_months},
      {terms.vesting_months}, {terms.installment_months})
    returning id
    """))
}

fn amend_grant(edit tx: Tx, amended: AmendedGrant) {
  terms = amended.grant.terms
  tx.must_change("""
    update {access.editable().grants()}
    set options = {terms.options}, starts_on = {terms.starts_on},
      waiting_months = {terms.waiting_months}, vesting_months = {terms.vesting_months},
      installment_months = {terms.installment_months}
    where id = {amended.id}
    """)
}
