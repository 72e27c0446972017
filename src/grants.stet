// The routes for grants.
import json { Json }
import sql { Row }
import server/db { Tx }
import server/http { Later }
import server/verbs { Verbs }
import ./access { Administrator, Member }
import ./changes { AmendedGrant, NewGrant, Removal }
import ./inputs
import ./review { Receipt }
import ./vesting { Options, Terms }

pub fn add_routes(edit router: http.Router<Text>) {
  router.query("GET /people/:id/grants", list_grants)
  router.change("POST /people/:id/grants", add_grant)
  router.change("PUT /grants/:id", amend_grant)
  router.change("DELETE /grants/:id", remove_grant)
}

// The options that a grant brings forward once this milestone is certified.
pub data Trigger { milestone_id: Int, options: Options }
pub Trigger is Json
pub Trigger is Row

pub type Triggers = List<Trigger> where it.size <= 100

pub data GrantDetails { terms: Terms, accelerations: Triggers = [] }
  where accelerations.all(each => each.options <= terms.options),
    "can't accelerate more options than it has"

pub GrantDetails is Json

data GrantRow is Row { id: Int, terms: Terms }
data TriggerRow is Row { grant_id: Int, trigger: Trigger }
data GrantView is Json { id: Int, terms: Terms, accelerations: List<Trigger> }

fn list_grants(me: Member, edit tx: Tx, id: Int) -> List<GrantView> {
  access.check_person(edit tx, me, id)
  rows = tx.all<GrantRow>("select * from {access.grants(me)} where person_id = {id} order by id")
  triggers = tx.all<TriggerRow>("""
    select * from {access.accelerations(me)} where grant_id = any({rows.map(row => row.id)})
    order by milestone_id
    """)
  rows.map(row => GrantView {
    id: row.id,
    terms: row.terms,
    accelerations: triggers.filter(each => each.grant_id == row.id).map(each => each.trigger),
  })
}

fn read_grant(body: Later<json.Doc>, details: Later<GrantDetails>) -> GrantDetails {
  inputs.check_dates(body, ["terms.starts_on", "terms.expires_on"])
  details.read()
}

fn add_grant(
  admin: Administrator,
  edit tx: Tx,
  id: Int,
  body: Later<json.Doc>,
  details: Later<GrantDetails>,
) -> Receipt {
  grant = read_grant(body, details)
  review.submit(edit tx, admin.member, :add_grant(NewGrant { person_id: id, grant }))
}

fn amend_grant(
  admin: Administrator,
  edit tx: Tx,
  id: Int,
  body: Later<json.Doc>,
  details: Later<GrantDetails>,
) -> Receipt {
  grant = read_grant(body, details)
  review.submit(edit tx, admin.member, :amend_grant(AmendedGrant { id, grant }))
}

fn remove_grant(admin: Administrator, edit tx: Tx, id: Int) -> Receipt {
  review.submit(edit tx, admin.member, :remove_grant(Removal { id }))
}
