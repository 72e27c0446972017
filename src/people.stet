// The operator adds people, sets their roles and hands out their tokens.
import error
import json { Json }
import sql { Row }
import server/auth
import server/db { Page, Tx }
import server/http { Created }
import server/owned
import server/row
import server/verbs { Verbs }
import ./access { Member, Operator, Role }
import ./inputs { Name }

pub fn add_routes(edit router: http.Router<Text>) {
  router.query("GET /me", show_self)
  router.query("GET /people", list_people)
  router.query("GET /accounts", list_accounts)
  router.change("POST /people", add_person)
  router.change("PUT /people/:id", change_person)

  // A token is never stored, so a retry can't be sent the same one. It gets a new one.
  router.change("POST /people/:id/token", replace_token, key: :ignored)
  router.change("DELETE /people/:id/token", revoke_token)
}

data Person is Json, Row { id: Int, name: Text, role: Role }

fn show_self(me: Member, edit tx: Tx) -> Person {
  error.found(tx.find<Person>(access.people(me), me.id))
}

fn list_people(me: Member, edit tx: Tx, paging: owned.Wanted<100>) -> Page<Person> {
  tx.page<Person>(access.people(me), "id", paging.page())
}

data Account is Json, Row { id: Int, name: Text, role: Role, has_token: Bool }

fn list_accounts(operator: Operator, edit tx: Tx, paging: owned.Wanted<100>) -> Page<Account> {
  rows: sql.Rows<Account> = """
    select id, name, role, token_hash is not null as has_token
    from {access.people_to_manage(operator)}
    """
  tx.page<Account>(rows, "id", paging.page())
}

data Details is Json { name: Name, role: Role }
data Added is Json, Row { id: Int }

fn add_person(operator: Operator, edit tx: Tx, new: Details) -> Created<Added> {
  Created(row.required(tx.execute_one<Added>("""
    insert into {access.people_to_manage(operator)} (name, role) values ({new.name}, {new.role})
    returning id
    """)))
}

fn change_person(operator: Operator, edit tx: Tx, id: Int, new: Details) {
  people = access.people_to_manage(operator)
  tx.must_change("update {people} set name = {new.name}, role = {new.role} where id = {id}")
}

// The person's last token stops working.
fn replace_token(operator: Operator, edit tx: Tx, id: Int) -> http.Response {
  (people, token) = (access.people_to_manage(operator), auth.new_token())
  tx.must_change("update {people} set token_hash = {token.hash} where id = {id}")
  http.json_with_token(201, "token", token)
}

fn revoke_token(operator: Operator, edit tx: Tx, id: Int) {
  tx.must_change("update {access.people_to_manage(operator)} set token_hash = null where id = {id}")
}
