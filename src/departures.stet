// The routes for departures. A person has at most one, and it ends all of their grants.
import error
import json { Json }
import sql { Row }
import server/db { Tx }
import server/http
import server/verbs { Verbs }
import ./access { Administrator, Member }
import ./changes { NewDeparture, RemovedDeparture }
import ./inputs { StorableDate }
import ./review { Receipt }

pub fn add_routes(edit router: http.Router<Text>) {
  router.query("GET /people/:id/departure", show_departure)
  router.change("PUT /people/:id/departure", set_departure)
  router.change("DELETE /people/:id/departure", remove_departure)
}

// `exercise_until` is an agreed end to the leaver's window, for all of their grants.
data Departure is Json, Row { left_on: StorableDate, exercise_until: StorableDate? = none }
  where left_on <= (exercise_until else left_on), "can't have an exercise_until before left_on"

fn show_departure(me: Member, edit tx: Tx, id: Int) -> Departure {
  error.found(tx.one<Departure>("select * from {access.departures(me)} where person_id = {id}"))
}

fn set_departure(admin: Administrator, edit tx: Tx, id: Int, departure: Departure) -> Receipt {
  new = NewDeparture {
    person_id: id,
    left_on: departure.left_on,
    exercise_until: departure.exercise_until,
  }

  review.submit(edit tx, admin.member, :set_departure(new))
}

fn remove_departure(admin: Administrator, edit tx: Tx, id: Int) -> Receipt {
  review.submit(edit tx, admin.member, :remove_departure(RemovedDeparture { person_id: id }))
}
