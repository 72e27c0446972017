// The routes for the company's milestones. Administrators name them, and directors certify them.
import error
import json { Json }
import sql { Row }
import time { Date }
import server/db { Page, Tx }
import server/http { Created }
import server/owned
import server/row
import server/verbs { Verbs }
import ./access { Administrator, Director, Member }
import ./changes { NewCertification, RemovedCertification }
import ./inputs { Name, StorableDate }
import ./review { Receipt }

pub fn add_routes(edit router: http.Router<Text>) {
  router.query("GET /milestones", list_milestones)
  router.change("POST /milestones", add_milestone)
  router.change("PUT /milestones/:id/certification", certify)
  router.change("DELETE /milestones/:id/certification", remove_certification)
}

data Milestone is Json, Row { id: Int, name: Text, achieved_on: Date? }

fn list_milestones(_: Member, edit tx: Tx, paging: owned.Wanted<100>) -> Page<Milestone> {
  rows: sql.Rows<Milestone> = """
    select id, name, achieved_on
    from {access.milestones()} left join {access.certifications()} on milestone_id = id
    """
  tx.page<Milestone>(rows, "id", paging.page())
}

data NewMilestone is Json { name: Name }
data Added is Json, Row { id: Int }

// No unique index can do this, since names that differ only in these ways may already be on record.
// In the "C" collation, `lower` only changes ASCII letters.
fn check_name_is_free(edit tx: Tx, name: Str) {
  other = tx.one<Int>("""
    select id from {access.milestones()}
    where lower(btrim(name) collate "C") = lower(btrim({name}) collate "C")
    limit 1
    """)
  if other is not none {
    fail error.conflict("A milestone has that name.", code: "name_taken")
  }
}

fn add_milestone(admin: Administrator, edit tx: Tx, new: NewMilestone) -> Created<Added> {
  check_name_is_free(edit tx, new.name)
  Created(
    row.required(
      tx.execute_one<Added>(
        "insert into {access.milestones_to_name(admin)} (name) values ({new.name}) returning id"
      )
    )
  )
}

data Certification is Json { achieved_on: StorableDate }

fn certify(director: Director, edit tx: Tx, id: Int, certification: Certification) -> Receipt {
  new = NewCertification { milestone_id: id, achieved_on: certification.achieved_on }
  review.submit(edit tx, director.member, :set_certification(new))
}

fn remove_certification(director: Director, edit tx: Tx, id: Int) -> Receipt {
  review.submit(edit tx, director.member, :remove_certification(RemovedCertification {
    milestone_id: id,
  }))
}
