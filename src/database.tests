// Sends statements that no route does, to see that the database's own rules refuse them.
import keys { KeyChecks }
import sql
import server/db
import server/scenarios
import server/test_db
import ./scenes { company, join, with_server }

with scenarios, Keys, KeyChecks = scenes.server_keys()

// The administrator is person 1, the director 2 and Ann 3. Her grant has exercises 1 and 2. Change
// 4 is a departure that's held, and change 5 is a rejected removal of exercise 1.
fn with_history(scene: fn()) {
  with_server(() => {
    firm = company()
    for _ in 0..2 { _ = firm.exercise("2026-01-01", 600) }
    expect firm.depart("2025-12-31").int_at("change_id") == 4
    expect firm.director.decide("reject", firm.admin.client.delete("/exercises/1")).status() == 200
    scene()
  })
}

// Returns why the statement was refused, or none if it was saved.
fn refusal(statement: sql.Statement) -> Text? {
  with db.Pool = db.new_pool(), db.Db = test_db.of_scene() {
    _ = db.execute(statement) catch e { return "{e}" }
  }

  none
}

fn breaks(rule: Str, statement: sql.Statement) -> Bool {
  refusal(statement) == "it broke the rule {rule}"
}

test "exercises never add up to more than their grant, or come before it" {
  with_history(() => {
    rule = "exercise_is_in_time_and_fits"
    expect breaks(rule, "insert into exercise values (8, 1, '2029-01-01', 3601)")
    expect breaks(rule, "insert into exercise values (8, 1, '2024-12-31', 1)")
    expect refusal("insert into exercise values (8, 1, '2029-01-01', 3600)") is none
  })
}

test "a new exercise is never after its deadline, and one that was made late still counts" {
  with_history(() => {
    rule = "exercise_is_in_time_and_fits"
    expect refusal("update option_grant set window_days = 10, expires_on = '2029-01-01'") is none
    expect breaks(rule, "insert into exercise values (8, 1, '2029-01-02', 1)")
    expect refusal("insert into exercise values (8, 1, '2029-01-01', 1)") is none

    expect refusal("insert into departure values (3, '2027-01-01')") is none
    expect breaks(rule, "insert into exercise values (9, 1, '2027-01-12', 1)")
    expect refusal("insert into exercise values (9, 1, '2027-01-11', 1)") is none

    expect refusal("update departure set exercise_until = '2027-02-01'") is none
    expect breaks(rule, "insert into exercise values (10, 1, '2027-02-02', 1)")
    expect breaks(rule, "insert into exercise values (10, 1, '2027-02-01', 3599)")
    expect refusal("insert into exercise values (10, 1, '2027-02-01', 3598)") is none
  })
}

test "an exercise is never changed, and only goes if its own removal is approved" {
  with_history(() => {
    rule = "exercise_removal_is_approved"
    expect breaks("exercise_is_final", "update exercise set options = 1")
    expect breaks(rule, "delete from exercise where id = 1")
    expect breaks(rule, "delete from option_grant")

    held = join("other", :administrator).client.delete("/exercises/2")
    expect breaks(rule, "delete from exercise where id = 2")
    expect join("another", :director).decide("approve", held).status() == 200
    expect breaks(rule, "delete from exercise where id = 1")
  })
}

// Logs a copy of change `id`, with another status and author.
fn copy_of(id: Int, status: Str, made_by: Int) -> sql.Statement {
  """
    insert into change_log (person_id, change, undoes, status, made_by)
    select person_id, change, undoes, {status}, {made_by} from change_log where id = {id}
    """
}

test "a loss is only logged as held, and a change only by the right officer" {
  with_history(() => {
    expect breaks("loss_is_held", copy_of(4, "applied", 1))
    expect breaks("change_is_by_officer", copy_of(4, "held", 2))
    expect breaks(
      "change_is_by_officer",
      """
        insert into change_log (change, made_by)
        values (jsonb_build_object('type', 'set_certification'), 1)
        """,
    )
    expect refusal(copy_of(4, "held", 1)) is none

    _ = refusal("update person set role = 'administrator' where id = 3")
    expect breaks("change_is_by_officer", copy_of(4, "held", 3))
  })
}

fn approval_of(id: Int, decided_by: Int) -> sql.Statement {
  "update change_log set status = 'approved', decided_by = {decided_by} where id = {id}"
}

test "a hold is decided once, as it was shown, and by a director whose record it isn't" {
  with_history(() => {
    expect breaks("hold_is_decided_once", approval_of(5, 2))
    expect breaks(
      "hold_is_decided_once",
      """
        update change_log set status = 'approved', decided_by = 2, undoes = '[]' where id = 4
        """,
    )
    expect breaks("log_is_kept", "delete from change_log where id = 4")
    expect breaks("decision_is_by_director", approval_of(4, 1))

    _ = refusal("update person set role = 'director' where id = 3")
    expect breaks("decision_is_by_director", approval_of(4, 3))
    expect refusal(approval_of(4, 2)) is none
  })
}

test "a correction isn't approved by its author" {
  with_history(() => {
    _ = refusal("update person set role = 'director' where id = 1")
    expect breaks("approval_is_by_another", approval_of(4, 1))
  })
}
