// An HTTP service that works out when stock options are earned. NOTES.md lists the rules that must
// always hold. Any number of copies can share the database.

import cores
import keys
import settings
import system
import time
import server/config
import server/db { Db, Tx }
import server/http
import ./access { Role }
import ./arrangements
import ./change_log
import ./changes
import ./database
import ./deadlines
import ./decisions
import ./departures
import ./exercises
import ./exercising
import ./grants
import ./holdings
import ./lapsing
import ./milestones
import ./people
import ./review
import ./statements
import ./blocking

// ## Rules for every route
// These cover routes that are added later. A proof knows which functions are called, and with what,
// but not what their SQL does. The numbers are those of NOTES.md.

// Rule 5. An exercise is only saved if its grant, read for that same change, has room for it.
claim before changes.save_exercise(_, new) inside changes.Change.apply {
  not changes.save_exercise called
    and last holdings.find(grant_id: new.grant_id) returned holding
    and exercising.has_room_for(holding, new.options, time.epoch_day(new.exercised_on))
}

// Nor is one saved that's dated after that grant's deadline.
claim before changes.save_exercise(_, new) inside changes.Change.apply {
  last holdings.find(grant_id: new.grant_id) returned holding
    and not deadlines.is_late(holding.grant, time.epoch_day(new.exercised_on))
}

claim never uses access.Editable.exercises except [changes.save_exercise, changes.remove_exercise]

// Rule 6. Every change goes through `attempt`, which takes it back if it undoes more than is
// allowed. Nothing is, unless a director is approving a held change for the loss that it showed.
claim before review.attempt(_, me, change, scope, allowed) inside db.change {
  last changes.Change.scope(change) returned found
    and found == scope
    and (allowed.is_empty()
      or (me.role == :director and decisions.is_held_for(me, change, allowed)))
}

claim never uses review.attempt except [review.submit, decisions.approve]
claim never uses changes.Change.apply except [review.attempt]
claim never uses access.editable except [changes.Change.apply]

// Rule 7. A certification comes from a director, and any other change from an administrator, as
// their role is in that same transaction.
claim before review.submit(_, me, change) inside db.change {
  is_certification = change is :set_certification(_) | :remove_certification(_)
  last access.member returned me
    and me.role == if is_certification { Role.director } else { Role.administrator }
}

claim before decisions.log_decision(_, director, _, _, _) inside db.change {
  last access.member returned director.member and director.member.role == :director
}

claim before access.milestones_to_name(admin) inside db.change {
  last access.member returned admin.member and admin.member.role == :administrator
}

// Rule 6. Apart from a certification, a loss is only allowed by someone other than its author,
// whatever roles either has had.
claim before review.attempt(_, me, change, _, allowed) inside db.change {
  is_certification = change is :set_certification(_) | :remove_certification(_)
  allowed.is_empty()
    or is_certification
    or (last decisions.find_entry returned logged
      and logged.change.value == change
      and logged.made_by != me.id)
}

// No other route writes. Those in people.stet are the operator's.
claim never uses Db.write except [
  review.submit,
  decisions.approve,
  decisions.reject,
  milestones.add_milestone,
  people.add_person,
  people.change_person,
  people.replace_token,
  people.revoke_token,
]

// This has everyone's changes in it, so nothing that shows the log may use it.
claim never uses access.changes_to_log except [review.log_change, decisions.log_decision]

// Rule 7. These have other people's losses in them, which their callers keep from an employee.
claim never uses access.changes_to_show except [change_log.list_changes, change_log.show_change]
claim never uses access.certification_holds except [blocking.holds_on_exercises]

claim never uses blocking.holds_on_exercises except [
  change_log.holds_on,
  blocking.check_not_blocked,
]

// ## The server

fn add_routes(edit router: http.Router<Text>) {
  people.add_routes(edit router)
  router.health("/healthz", () => true)

  // Checking a change to a record that's at every quota takes about the default limit of 250 ms.
  router.with(http.Options { cpu: 5s }, group => {
    grants.add_routes(edit group)
    arrangements.add_routes(edit group)
    departures.add_routes(edit group)
    milestones.add_routes(edit group)
    exercises.add_routes(edit group)
    change_log.add_routes(edit group)
    decisions.add_routes(edit group)
    statements.add_routes(edit group)
    lapsing.add_routes(edit group)
  })
}

// HOSTS lists the names that the server answers to, and DATABASE_URL names the database.
fn main() {
  system.private_file_modes()  // so that this machine's other users can't read what it saves
  host = settings.host("HOST") else "127.0.0.1"
  port = settings.port("PORT") else 8080
  operator_token =
    Keys.get("OPERATOR_TOKEN") else fail config.invalid("OPERATOR_TOKEN", "it isn't set")
  if not keys.has_min_size(operator_token, 16) {
    fail config.invalid("OPERATOR_TOKEN", "it's under 16 bytes, so it could be guessed")
  }

  http_config = http.Config { max_body: 65_536, staff_role: access.operator_rank }

  // Check the settings first, since a migration can't be undone.
  http_config.validate(host)

  // Transactions behave as if they ran one at a time, across all copies of the server. So what a
  // handler has checked is still true when it commits.
  var opened = db.open_from_settings(db.all_serializable())
  opened.migrate<database.Migrations>()

  cores.each(config.core_count(port), _ => {
    with Db = opened {
      http.serve(
        host,
        port,
        http_config,
        request => access.sign_in(request, operator_token),
        http.json_errors,
        add_routes,
      )
    }
  })
}
