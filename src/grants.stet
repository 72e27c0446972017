// The routes for grants.
import json { Json }
import sql { Row }
import server/db { Tx }
import server/http { Created }
import server/row
import server/verbs { Verbs }
import ./access { Administrator, Member }
import ./vesting { Terms }

pub fn add_routes(edit router: http.Router<Text>) {
  router.query("GET /people/:id/grants", list_grants)
  router.change("POST /people/:id/grants", add_grant)
}

data GrantView is Json, Row { id: Int, terms: Terms }

fn list_grants(me: Member, edit tx: Tx, id: Int) -> List<GrantView> {
  access.check_person(edit tx, me, id)
  tx.all<GrantView>("select * from {access.grants(me)} where person_id = {id} order by id")
}

data GrantDetails is Json { terms: Terms }
data Added is Json, Row { id: Int }

fn add_grant(admin: Administrator, edit tx: Tx, id: Int, details: GrantDetails) -> Created<Added> {
  access.check_person(edit tx, admin.member, id)
  terms = details.terms
  Created(row.required(tx.execute_one<Added>("""
    insert into {access.editable().grants()}
      (person_id, options, starts_on, waiting_months, vesting_months, installment_months)
    values ({id}, {terms.options}, {terms.starts_on}, {terms.waiting_months},
      {terms.vesting_months}, {terms.installment_months})
    returning id
    """)))
}
