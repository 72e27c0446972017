// The routes for grants.
import json { Json }
import sql { Row }
import server/db { Tx }
import server/http
import server/verbs { Verbs }
import ./access { Administrator, Member }
import ./changes { AmendedGrant, GrantDetails, NewGrant, Removal }
import ./review { Receipt }
import ./vesting { Terms }

pub fn add_routes(edit router: http.Router<Text>) {
  router.query("GET /people/:id/grants", list_grants)
  router.change("POST /people/:id/grants", add_grant)
  router.change("PUT /grants/:id", amend_grant)
  router.change("DELETE /grants/:id", remove_grant)
}

data GrantView is Json, Row { id: Int, terms: Terms }

fn list_grants(me: Member, edit tx: Tx, id: Int) -> List<GrantView> {
  access.check_person(edit tx, me, id)
  tx.all<GrantView>("select * from {access.grants(me)} where person_id = {id} order by id")
}

fn add_grant(admin: Administrator, edit tx: Tx, id: Int, take grant: GrantDetails) -> Receipt {
  review.submit(edit tx, admin.member, :add_grant(NewGrant { person_id: id, grant }))
}

fn amend_grant(admin: Administrator, edit tx: Tx, id: Int, take grant: GrantDetails) -> Receipt {
  review.submit(edit tx, admin.member, :amend_grant(AmendedGrant { id, grant }))
}

fn remove_grant(admin: Administrator, edit tx: Tx, id: Int) -> Receipt {
  review.submit(edit tx, admin.member, :remove_grant(Removal { id }))
}
