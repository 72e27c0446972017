// The routes for unpaid leave and part-time spells.
import json { Json }
import sql { Row }
import time { Date }
import server/db { Tx }
import server/http
import server/verbs { Verbs }
import ./access { Administrator, Member }
import ./changes { AmendedArrangement, NewArrangement, Removal }
import ./inputs { Storable }
import ./review { Receipt }
import ./timeline { Spell }

pub fn add_routes(edit router: http.Router<Text>) {
  router.query("GET /people/:id/arrangements", list_arrangements)
  router.change("POST /people/:id/arrangements", add_arrangement)
  router.change("PUT /arrangements/:id", amend_arrangement)
  router.change("DELETE /arrangements/:id", remove_arrangement)
}

pub type Kind = unpaid_leave | part_time
pub Kind is Json
pub Kind is Row

pub type PartTimePercent = Int where 1 <= it <= 99

// Both days are included. With no `ends_on`, it lasts until that's entered.
pub data Arrangement { kind: Kind, percent: PartTimePercent?, starts_on: Date, ends_on: Date? }
  where (kind == :part_time) == (percent is not none),
    "needs a percent if and only if it's part_time",
    starts_on <= (ends_on else starts_on), "can't end before it starts"

pub Arrangement is Json
pub Arrangement is Row

pub fn Arrangement.spell(self) -> Spell {
  claim result.percent == (@percent else 0) and (result.percent == 0) == (@kind == :unpaid_leave)
  claim every date: Date {
    (result.first <= date.day_number() <= result.last)
      == (@starts_on <= date <= (@ends_on else date))
  }

  Spell {
    first: @starts_on.day_number(),
    last: @ends_on?.day_number() else timeline.last_day,
    percent: match @kind {
      :unpaid_leave => 0
      :part_time => @percent else never
    },
  }
}

data ArrangementView is Json, Row { id: Int, arrangement: Arrangement }

fn list_arrangements(me: Member, edit tx: Tx, id: Int) -> List<ArrangementView> {
  access.check_person(edit tx, me, id)
  tx.all<ArrangementView>(
    "select * from {access.arrangements(me)} where person_id = {id} order by starts_on, id"
  )
}

fn add_arrangement(
  admin: Administrator,
  edit tx: Tx,
  id: Int,
  body: Storable<Arrangement>,
) -> Receipt {
  new = NewArrangement { person_id: id, arrangement: body.value }
  review.submit(edit tx, admin.member, :add_arrangement(new))
}

fn amend_arrangement(
  admin: Administrator,
  edit tx: Tx,
  id: Int,
  body: Storable<Arrangement>,
) -> Receipt {
  amended = AmendedArrangement { id, arrangement: body.value }
  review.submit(edit tx, admin.member, :amend_arrangement(amended))
}

fn remove_arrangement(admin: Administrator, edit tx: Tx, id: Int) -> Receipt {
  review.submit(edit tx, admin.member, :remove_arrangement(Removal { id }))
}
