// Who is calling, and which rows they may reach. A statement takes each table from one of these
// functions, so a handler can't forget whose rows it may see.

import json { Json }
import keys
import sql { Row }
import server/auth
import server/http { Staff }
import server/tables

// ## Callers

pub type Role = employee | administrator | director
pub Role is Json
pub Role is Row

// Whoever runs the service. They manage people's roles and tokens, and have no part in options.
// If administrators did that, one could make a director to approve their own corrections.
pub type Operator = Staff<Text>
pub const operator_rank = 1

// The operator's token is a setting.
pub fn sign_in(request: http.SignInRequest, operator_token: keys.Key) -> auth.SignIn<Text> {
  proof = auth.verify_key("OPERATOR_TOKEN", request.bearer(), operator_token) catch e {
    return auth.key_unavailable(e)
  }

  auth.by_proof_lookup(proof, _ => :found("operator", operator_rank))
}

// ## Tables

pub type People {}
People is tables.Shared { name = "person" }

pub fn people_to_manage(_: Operator) -> sql.Writable<People, sql.Everyone> { People.rows() }
