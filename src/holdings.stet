// Reads grants from the database, with all that bears on what they've earned.
import error
import sql { Row }
import server/db { Tx }
import ./access { Grants, Member }
import ./timeline { Timeline }
import ./vesting { Grant, Terms }

pub data Holding { id: Int, person_id: Int, grant: Grant }

pub fn of_person(edit tx: Tx, me: Member, person_id: Int) -> List<Holding> {
  load(edit tx, access.grants(me).where("person_id = {person_id}"))
}

pub fn find(edit tx: Tx, me: Member, grant_id: Int) -> Holding {
  var found = load(edit tx, access.grants(me).where("id = {grant_id}"))
  error.found(found.pop())
}

data GrantRow is Row { id: Int, person_id: Int, terms: Terms }

fn load(edit tx: Tx, grants: sql.Rows<Grants>) -> List<Holding> {
  tx.all<GrantRow>("select * from {grants} order by id").map(row => Holding {
    id: row.id,
    person_id: row.person_id,
    grant: Grant { terms: row.terms, timeline: Frozen.of(Timeline([])) },
  })
}
