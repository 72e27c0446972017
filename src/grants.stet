// The routes for grants.
import json { Json }
import sql { Row }
import server/db { Tx }
import server/http
import server/verbs { Verbs }
import ./access { Administrator, Member }
import ./changes { AmendedGrant, NewGrant, Removal }
import ./inputs { Storable }
import ./review { Receipt }
import ./vesting { Options, Terms }

pub fn add_routes(edit router: http.Router<Text>) {
  router.query("GET /people/:id/grants", list_grants)
  router.change("POST /people/:id/grants", add_grant)
  router.change("PUT /grants/:id", amend_grant)
  router.change("DELETE /grants/:id", remove_grant)
}

// The options that a grant brings forward once this milestone is certified.
pub data Acceleration { milestone_id: Int, options: Options }
pub Acceleration is Json
pub Acceleration is Row

pub data AccelerationRow is Row { grant_id: Int, acceleration: Acceleration }

pub type AccelerationList = List<Acceleration> where it.size <= 100

pub data GrantDetails { terms: Terms, accelerations: AccelerationList = [] }
  where accelerations.all(each => each.options <= terms.options),
    "can't accelerate more options than it has"

pub GrantDetails is Json

data GrantRow is Row { id: Int, terms: Terms }
data GrantView is Json { id: Int, terms: Terms, accelerations: List<Acceleration> }

fn list_grants(me: Member, edit tx: Tx, id: Int) -> List<GrantView> {
  access.check_person(edit tx, me, id)
  rows = tx.all<GrantRow>("select * from {access.grants_of(me, id)} order by id")
  accelerations = tx.all<AccelerationRow>("""
    select * from {access.accelerations(me)} where grant_id = any({rows.map(row => row.id)})
    order by milestone_id
    """)
  rows.map(row => GrantView {
    id: row.id,
    terms: row.terms,
    accelerations: accelerations
      .filter(each => each.grant_id == row.id)
      .map(each => each.acceleration),
  })
}

fn add_grant(admin: Administrator, edit tx: Tx, id: Int, body: Storable<GrantDetails>) -> Receipt {
  new = NewGrant { person_id: id, grant: body.value }
  review.submit(edit tx, admin.member, :add_grant(new))
}

fn amend_grant(
  admin: Administrator,
  edit tx: Tx,
  id: Int,
  body: Storable<GrantDetails>,
) -> Receipt {
  amended = AmendedGrant { id, grant: body.value }
  review.submit(edit tx, admin.member, :amend_grant(amended))
}

fn remove_grant(admin: Administrator, edit tx: Tx, id: Int) -> Receipt {
  review.submit(edit tx, admin.member, :remove_grant(Removal { id }))
}
