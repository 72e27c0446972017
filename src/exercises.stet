// The routes for exercises.
import error
import json { Json }
import sql { Row }
import time { Date }
import server/db { Tx }
import server/http
import server/verbs { Verbs }
import ./access { Administrator, Member }
import ./changes { NewExercise, Removal }
import ./inputs { StorableDate }
import ./review { Receipt }
import ./vesting { Options }

pub fn add_routes(edit router: http.Router<Text>) {
  router.query("GET /grants/:id/exercises", list_exercises)
  router.change("POST /grants/:id/exercises", add_exercise)
  router.change("DELETE /exercises/:id", remove_exercise)
}

data ExerciseView is Json, Row { id: Int, exercised_on: Date, options: Options }

fn list_exercises(me: Member, edit tx: Tx, id: Int) -> List<ExerciseView> {
  _ = error.found(tx.one<Int>("select id from {access.grants(me)} where id = {id}"))
  tx.all<ExerciseView>(
    "select * from {access.exercises(me)} where grant_id = {id} order by exercised_on, id"
  )
}

data Details is Json { exercised_on: StorableDate, options: Options }

fn add_exercise(admin: Administrator, edit tx: Tx, id: Int, details: Details) -> Receipt {
  new = NewExercise { grant_id: id, exercised_on: details.exercised_on, options: details.options }
  review.submit(edit tx, admin.member, :add_exercise(new))
}

// This undoes an exercise, so it's always held for a director.
fn remove_exercise(admin: Administrator, edit tx: Tx, id: Int) -> Receipt {
  review.submit(edit tx, admin.member, :remove_exercise(Removal { id }))
}
