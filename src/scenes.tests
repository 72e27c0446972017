// Helpers for the tests that run the real server beside an empty database, on a simulated network
// and clock. The clock starts on 2027-03-01.
import json
import keys { FakeKeys }
import server/db { Schema }
import server/scenarios { Reply, TestClient, as_user }
import server/test_db
import ./access { Role }
import ./database
import ./grants { Acceleration }
import ./main

const operator_token: Str = "the operator's token for tests"

// The test database accepts any client, so its password is empty.
pub fn server_keys() -> FakeKeys {
  FakeKeys.with_keys([("DATABASE_URL", "".bytes), ("OPERATOR_TOKEN", operator_token.bytes)])
}

pub fn with_server(scene: fn()) { test_db.run(main.main, database.Migrations.steps, scene) }

pub fn with_token(name: Str, token: Str) -> TestClient {
  as_user(name).with_header("authorization", "Bearer {token}")
}

pub fn operator() -> TestClient { with_token("operator", operator_token) }

pub data Someone { id: Int, client: TestClient }

pub fn join(name: Str, role: Role = :employee) -> Someone {
  body = json.object().put("name", name).put("role", role).finish()
  id = operator().post("/people", body).int_at("id")
  token = operator().post("/people/{id}/token", "").text_at("token")
  Someone { id, client: with_token(name, token) }
}

pub fn Someone.become(self, role: Role) {
  body = json.object().put("name", @client.get("/me").text_at("name")).put("role", role).finish()
  expect operator().put("/people/{@id}", body).status() == 204
}

// ## Bodies

// 100 options a month for four years, after a wait of one.
pub fn grant_body(
  options: Int = 4800,
  starts_on: Str = "2025-01-01",
  waiting_months: Int = 12,
  accelerations: List<Acceleration> = [],
  expires_on: Str? = none,
  window_days: Int? = none,
) -> Text {
  terms = json.object()
    .put("options", options)
    .put("starts_on", starts_on)
    .put("waiting_months", waiting_months)
    .put("vesting_months", 48)
    .put("installment_months", 1)
    .put("expires_on", expires_on)
    .put("window_days", window_days)
  json.object().object("terms", terms).put("accelerations", accelerations).finish()
}

pub fn grant_from_2022(options: Int = 4800, accelerations: List<Acceleration> = []) -> Text {
  grant_body(options, "2022-01-01", accelerations: accelerations)
}

// The usual grant from 2022, which expires after ten years and gives a leaver 90 days.
pub fn lapsing_grant(expires_on: Str = "2031-12-31", window_days: Int? = 90) -> Text {
  grant_body(starts_on: "2022-01-01", expires_on: expires_on, window_days: window_days)
}

// Each of these milestones brings 1,000 options forward.
pub fn naming(milestone_ids: [Int]) -> List<Acceleration> {
  milestone_ids.map(milestone_id => Acceleration { milestone_id, options: 1000 })
}

pub fn leave_body(starts_on: Str, ends_on: Str? = none) -> Text {
  json.object()
    .put("kind", "unpaid_leave")
    .put("starts_on", starts_on)
    .put("ends_on", ends_on)
    .finish()
}

pub fn part_time_body(percent: Int, starts_on: Str, ends_on: Str? = none) -> Text {
  json.object()
    .put("kind", "part_time")
    .put("percent", percent)
    .put("starts_on", starts_on)
    .put("ends_on", ends_on)
    .finish()
}

// ## Companies

// Ann holds the usual grant, which has earned 2,600 options when a scene begins.
pub data Company { admin: Someone, director: Someone, ann: Someone, grant_id: Int }

pub fn company(holder_name: Str = "ann") -> Company {
  (admin, director, ann) =
    (join("admin", :administrator), join("director", :director), join(holder_name))
  firm = Company { admin, director, ann, grant_id: 0 }
  Company { ..firm, grant_id: firm.add_grant(grant_body()).int_at("id") }
}

// Here Ann holds that grant.
pub fn company_with_deadlines() -> Company {
  firm = company()
  expect firm.amend_grant(lapsing_grant()).status() == 200
  firm
}

// Here Ann exercised her first 1,200 options on the day that her wait ended.
pub fn company_with_exercise(
  starts_on: Str = "2022-01-01",
  wait_ends: Str = "2023-01-01",
) -> Company {
  firm = company()
  expect firm.amend_grant(grant_body(starts_on: starts_on)).status() == 200
  expect firm.exercise(wait_ends, 1200).status() == 201
  firm
}

// Here she exercised 1,000 more that day, for milestone 1. It's certified for the September before.
pub fn company_with_milestone(starts_in: Int = 2022) -> Company {
  firm = company()
  milestone_id = firm.accelerate(starts_on: "{starts_in}-01-01")
  expect firm.certify(milestone_id, "{starts_in}-09-01").status() == 200
  expect firm.exercise("{starts_in + 1}-01-01", 2200).status() == 201
  firm
}

// ## Making changes

// A change is to Ann's record, or her first grant, unless it names another.
fn Company.record_path(self, holder: Someone?) -> Text { "/people/{holder?.id else @ann.id}" }

fn Company.grant_path(self, grant_id: Int?) -> Text { "/grants/{grant_id else @grant_id}" }

pub fn Company.add_grant(self, body: Str, holder: Someone? = none) -> Reply {
  @admin.client.post("{@record_path(holder)}/grants", body)
}

pub fn Company.amend_grant(self, body: Str, grant_id: Int? = none) -> Reply {
  @admin.client.put(@grant_path(grant_id), body)
}

pub fn Company.arrange(self, body: Str, holder: Someone? = none) -> Reply {
  @admin.client.post("{@record_path(holder)}/arrangements", body)
}

pub fn Company.depart(
  self,
  left_on: Str,
  exercise_until: Str? = none,
  holder: Someone? = none,
) -> Reply {
  body = json.object().put("left_on", left_on).put("exercise_until", exercise_until).finish()
  @admin.client.put("{@record_path(holder)}/departure", body)
}

pub fn Company.add_milestone(self, name: Str = "Working prototype") -> Reply {
  @admin.client.post("/milestones", json.object().put("name", name).finish())
}

pub fn Company.certify(self, milestone_id: Int, achieved_on: Str) -> Reply {
  body = json.object().put("achieved_on", achieved_on).finish()
  @director.client.put("/milestones/{milestone_id}/certification", body)
}

pub fn Company.uncertify(self, milestone_id: Int) -> Reply {
  @director.client.delete("/milestones/{milestone_id}/certification")
}

// Has Ann's grant bring 1,000 options forward on a new milestone, whose id this returns.
pub fn Company.accelerate(self, starts_on: Str = "2025-01-01") -> Int {
  milestone_id = @add_milestone().int_at("id")
  body = grant_body(starts_on: starts_on, accelerations: naming([milestone_id]))
  expect @amend_grant(body).status() == 200
  milestone_id
}

pub fn Company.exercise(self, exercised_on: Str, options: Int, grant_id: Int? = none) -> Reply {
  body = json.object().put("exercised_on", exercised_on).put("options", options).finish()
  @admin.client.post("{@grant_path(grant_id)}/exercises", body)
}

// ## Reading replies

// Returns the person's own statement, for today if there's no date.
fn Someone.statement(self, on: Str = "", page: Str = "position") -> Reply {
  query = if on.is_empty() { "" } else { "?on={on}" }
  @client.get("/people/{@id}/{page}{query}")
}

// Returns the person's total earned, unearned and forfeited options, as they see them.
pub fn Someone.position(self, on: Str = "") -> (Int, Int, Int) { parts(@statement(on)) }

pub fn Someone.earned(self, on: Str = "") -> Int { @position(on).0 }

pub fn parts(statement: Reply) -> (Int, Int, Int) {
  (
    statement.int_at("total.earned"),
    statement.int_at("total.unearned"),
    statement.int_at("total.forfeited"),
  )
}

// Returns the figures that `names` lists about the person's first grant.
pub fn Someone.figures(self, names: Str, on: Str = "") -> List<Int> {
  statement = @statement(on)
  names.words().map(name => statement.int_at("grants.0.{name}"))
}

// Returns each grant's `exercise_by`, or "null". `page` is "position" or "if-left".
pub fn Someone.deadlines(self, on: Str, page: Str = "position") -> List<Text> {
  statement = @statement(on, page)
  List.filled_by(
    statement.int_at("grants.size"),
    at => statement.json_at("grants.{at}.exercise_by").replace("\"", ""),
  )
}

// Returns the JSON of `holds` in the person's position, as they see it.
pub fn Someone.holds(self) -> Text { @statement().json_at("holds") }

// Returns a change's entry in this person's log, given the reply to the change.
pub fn Someone.entry(self, receipt: Reply) -> Reply {
  @client.get("/changes/{receipt.int_at("change_id")}")
}

// Returns a refusal's status and code, as in "409 not_held".
pub fn refused_with(reply: Reply) -> Text { "{reply.status()} {reply.text_at("code")}" }

pub fn refused_field(reply: Reply) -> Text {
  expect reply.status() == 400
  reply.text_at("field")
}

// ## Holds

// `decision` is "approve" or "reject", and `held` is the reply to the correction.
pub fn Someone.decide(self, decision: Str, held: Reply) -> Reply {
  @client.post("/changes/{held.int_at("change_id")}/{decision}", "")
}

// For a grant from 2022, this makes an exercise on the day that the wait ended a day too early.
pub fn Company.enter_leave(self) -> Reply { @arrange(leave_body("2022-06-01", "2022-06-01")) }

// Each kind of correction to `company_with_milestone(starts_in: 2025)`, and what it would undo.
pub table Correction  | undone: Int | for_good: Int {
  backdated_leave     | 2200        | 0
  backdated_part_time | 600         | 0
  earlier_departure   | 2200        | 2200
  smaller_grant       | 1600        | 0
  removed_grant       | 2200        | 2200
  later_milestone     | 1000        | 0
  removed_milestone   | 1000        | 0
  removed_exercise    | 2200        | 2200
}

pub fn Company.correct(self, correction: Correction) -> Reply {
  match correction {
    :backdated_leave => @arrange(leave_body("2025-06-01", "2025-06-30"))
    :backdated_part_time => @arrange(part_time_body(50, "2025-01-01", "2025-12-31"))
    :earlier_departure => @depart("2025-12-31")
    :smaller_grant => @amend_grant(grant_body(2400))
    :removed_grant => @admin.client.delete("/grants/{@grant_id}")
    :later_milestone => @certify(1, "2026-01-02")
    :removed_milestone => @director.client.delete("/milestones/1/certification")
    :removed_exercise => @admin.client.delete("/exercises/1")
  }
}

pub fn Company.on_exercise_day(self) -> Text {
  @ann.client.get("/people/{@ann.id}/position?on=2026-01-01").body
}

// Returns `options` and `for_good`, for a hold on one grant.
pub fn at_stake(held: Reply) -> (Int, Int) {
  expect held.text_at("status") == "held" and held.int_at("undoes.size") == 1
  (held.int_at("undoes.0.options"), held.int_at("undoes.0.for_good"))
}

// The approval is refused, and leaves the log and Ann's options as they were.
pub fn Company.expect_out_of_date(self, held: Reply) {
  paths = ["/changes", "/people/{@ann.id}/position?on=2023-01-01"]
  before = paths.map(path => @director.client.get(path).body)
  reply = @director.decide("approve", held)
  expect reply.status() == 409 and reply.text_at("code") == "out_of_date"
  expect paths.map(path => @director.client.get(path).body) == before
  expect @director.entry(held).text_at("status") == "held"
}
