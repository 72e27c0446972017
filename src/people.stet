// The operator adds people.
import json { Json }
import sql { Row }
import server/db { Tx }
import server/http { Created }
import server/row
import server/verbs { Verbs }
import ./access { Operator, Role }

pub fn add_routes(edit router: http.Router<Text>) { router.change("POST /people", add_person) }

type Name = Text where 1 <= it.char_count() <= 200

data Details is Json { name: Name, role: Role }
data Added is Json, Row { id: Int }

fn add_person(operator: Operator, edit tx: Tx, new: Details) -> Created<Added> {
  Created(row.required(tx.execute_one<Added>("""
    insert into {access.people_to_manage(operator)} (name, role) values ({new.name}, {new.role})
    returning id
    """)))
}
