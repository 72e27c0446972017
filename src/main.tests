// Runs random histories through the server and through model.tests, and compares every answer.
import json
import keys { KeyChecks }
import random { Rng }
import sim
import server/scenarios { Reply, move_clock }
import ./grants { Acceleration }
import ./model {
  Award, Away, Books, Edit, Hold, Leaving, Loss, Purchase, date, first_today, horizon,
}
import ./scenes { Someone, join, leave_body, part_time_body, with_server }

with scenarios, Keys, KeyChecks = scenes.server_keys()

const milestone_ids = [1, 2]

data Entry { change: Edit, person: Int?, status: Text, losses: List<Loss> }

data History {
  admin: Someone,
  director: Someone,
  holders: List<Someone>,
  rng: Rng,
  books: Books = Books {},
  holds: List<Hold> = [],
  log: Map<Int, Entry> = Map(),
  today: Int = first_today,
  granted_to: Map<Int, Int> = Map(),  // Each grant's holder, even once it's removed.
}

// ## Choosing what happens

fn History.one_of(edit self, items: [Int]) -> Int? { @rng.choice(items) }

// Half of these are within two days of the end of a month, and a few haven't come yet.
fn History.any_day(edit self) -> Int {
  day = @rng.between(5, @today + 30)
  if @rng.chance(0.5) { return day }
  max(day - date(day).day + @rng.between(-2, 2), 0)
}

// Half of these are within a day of an exercise, or of a deadline.
fn History.any_tense_day(edit self) -> Int {
  marks = @books.purchases.values().map(each => each.day)
    + @books.grants.keys().filter_map(id => @books.deadline(id))
  if @rng.chance(0.5) and @one_of(marks) is some(day) {
    return (day + @rng.between(-1, 1)).clamp(0, horizon)
  }

  @any_day()
}

fn History.any_leaving(edit self) -> Leaving {
  day = @any_day()
  Leaving { day, until: if @rng.chance(0.4) { max(day, @any_tense_day()) } else { none } }
}

fn History.any_award(edit self, holder: Int) -> Award {
  (options, vesting_months) = (@rng.between(1, 5000), @rng.between(1, 30))
  named = @rng.sample(milestone_ids, @rng.below(3))
  start = min(@any_day(), @any_day())
  Award {
    holder,
    options,
    start,
    waiting_months: @rng.between(0, min(vesting_months, 6)),
    vesting_months,
    installment_months: [1, 1, 2, 3, 7][@rng.below(5)],
    bonuses: named.map(milestone => (milestone, @rng.between(1, max(options / 2, 1)))),
    expiry: if @rng.chance(0.4) { max(start, max(@any_tense_day(), @any_day())) } else { none },
    window: if @rng.chance(0.6) { [0, 30, 90][@rng.below(3)] } else { none },
  }
}

fn History.any_away(edit self, person: Int) -> Away {
  first = @any_day()
  Away {
    person,
    first,
    last: if @rng.chance(0.1) { none } else { first + @rng.below(120) },
    percent: if @rng.chance(0.5) { 0 } else { @rng.between(1, 99) },
  }
}

// Most take all that's left, or one more, so that corrections have something to undo.
fn History.any_purchase(edit self, grant_id: Int) -> Purchase {
  day = if @rng.chance(0.2) { @today } else { max(@any_tense_day(), @any_day()) }
  spare = @books.spare(grant_id, day)
  Purchase { grant_id, day, options: max([spare, spare, spare / 2, spare + 1][@rng.below(4)], 1) }
}

// Returns none if there's no row for the kind of change that was drawn.
fn History.any_edit(edit self) -> Edit? {
  person = @holders[@rng.below(@holders.size)].id
  match @rng.below(24) {
    0 => if @books.grants.size < 4 { :add_grant(@any_award(person)) } else { none }
    1..=2 => {
      id = try @one_of(@books.grants.keys())
      :amend_grant(id, @any_award(@books.grants[id].holder))
    }
    3 => if @books.grants.size > 2 {
      :remove_grant(try @one_of(@books.grants.keys()))
    } else {
      none
    }
    4..=7 => :add_away(@any_away(person))
    8..=9 => {
      id = try @one_of(@books.aways.keys())
      :amend_away(id, @any_away(@books.aways[id].person))
    }
    10 => :remove_away(try @one_of(@books.aways.keys()))
    11 => :depart(person, @any_leaving())
    12 => :stay(try @one_of(@books.departures.keys()))
    13..=14 => :certify(try @one_of(milestone_ids), @any_day())
    15 => :uncertify(try @one_of(@books.achievements.keys()))
    16 => :unexercise(try @one_of(@books.purchases.keys()))
    else => :exercise(@any_purchase(try @one_of(@books.grants.keys())))
  }
}

// ## Sending it

fn award_body(award: Award) -> Text {
  terms = json.object()
    .put("options", award.options)
    .put("starts_on", date(award.start))
    .put("waiting_months", award.waiting_months)
    .put("vesting_months", award.vesting_months)
    .put("installment_months", award.installment_months)
    .put("expires_on", award.expiry.map(day => date(day)))
    .put("window_days", award.window)
  accelerations =
    award.bonuses.map(((milestone_id, options)) => Acceleration { milestone_id, options })
  json.object().object("terms", terms).put("accelerations", accelerations).finish()
}

fn away_body(away: Away) -> Text {
  (first, last) = (date(away.first).text(), away.last.map(day => date(day).text()))
  if away.percent == 0 {
    leave_body(first, last)
  } else {
    part_time_body(away.percent, first, last)
  }
}

fn dated(field: Str, day: Int) -> Text { json.object().put(field, date(day)).finish() }

fn History.send(self, change: Edit) -> Reply {
  (admin, director) = (@admin.client, @director.client)
  match change {
    :add_grant(award) => admin.post("/people/{award.holder}/grants", award_body(award))
    :amend_grant(id, award) => admin.put("/grants/{id}", award_body(award))
    :remove_grant(id) => admin.delete("/grants/{id}")
    :add_away(away) => admin.post("/people/{away.person}/arrangements", away_body(away))
    :amend_away(id, away) => admin.put("/arrangements/{id}", away_body(away))
    :remove_away(id) => admin.delete("/arrangements/{id}")
    :depart(id, Leaving { day, until }) => admin.put(
      "/people/{id}/departure",
      json.object()
        .put("left_on", date(day))
        .put("exercise_until", until.map(last => date(last)))
        .finish(),
    )
    :stay(id) => admin.delete("/people/{id}/departure")
    :certify(id, day) => director.put("/milestones/{id}/certification", dated("achieved_on", day))
    :uncertify(id) => director.delete("/milestones/{id}/certification")
    :exercise(Purchase { grant_id, day, options }) => admin.post(
      "/grants/{grant_id}/exercises",
      json.object().put("exercised_on", date(day)).put("options", options).finish(),
    )
    :unexercise(id) => admin.delete("/exercises/{id}")
  }
}

fn undoes(reply: Reply, path: Str = "undoes") -> List<Loss> {
  List.filled_by(reply.int_at("{path}.size"), at => Loss {
    grant_id: reply.int_at("{path}.{at}.grant_id"),
    options: reply.int_at("{path}.{at}.options"),
    for_good: reply.int_at("{path}.{at}.for_good"),
  })
}

fn is_addition(change: Edit) -> Bool { change is :add_grant(_) | :add_away(_) | :exercise(_) }

fn History.record(edit self, change: Edit, reply: Reply) {
  for edit hold in @holds {
    if @books.outdates(change, hold) { hold.is_out_of_date = true }
  }

  if change is :add_grant(award) { @granted_to[reply.int_at("id")] = award.holder }
  before = @holders.map(holder => @earnings_of(holder))
  @books.apply(change, if is_addition(change) { reply.int_at("id") } else { 0 })

  // Whatever the rule for showing changes, a holder can read one that has altered what they earn.
  for at, holder in @holders {
    if @earnings_of(holder) != before[at] {
      expect holder.client.get("/changes/{reply.int_at("change_id")}").status() == 200
    }
  }
}

fn History.submit(edit self, change: Edit) {
  reply = @send(change)
  if @holds.any(hold => @books.is_blocked(change, hold)) {
    expect reply.text_at("code") == "awaiting_director"
    if change is :exercise(new) { @expect_forewarned(new.grant_id, reply) }
    return
  }

  if @books.refusal(change, @today) is some(code) {
    expect reply.text_at("code") == code
    return
  }

  losses = @books.losses(change)
  expect undoes(reply) == losses
  (change_id, person) = (reply.int_at("change_id"), @books.person(change))
  status = if losses.is_empty() { "applied" } else { "held" }
  @log[change_id] = Entry { change, person, status, losses }
  if losses.is_empty() {
    expect reply.status() == if is_addition(change) { 201 } else { 200 }
    return @record(change, reply)
  }

  expect reply.status() == 202
  var outcome = copy @books
  outcome.apply(change)
  @holds.push(Hold { change_id, change, person, losses, outcome })
}

// Whatever the rule for listing holds, the holder is shown the change that a refusal names.
fn History.expect_forewarned(self, grant_id: Int, refusal: Reply) {
  holder = @holders.first_where(each => each.id == @granted_to[grant_id]) else panic("no holder")
  listed = listed_holds(holder.client.get("/people/{holder.id}/position"))
  expect listed.any(((id, _)) => refusal.contains("decide on change {id} first"))
}

// Returns the id and the losses of each of a statement's `holds`.
fn listed_holds(statement: Reply) -> List<(Int, List<Loss>)> {
  List.filled_by(
    statement.int_at("holds.size"),
    at => (statement.int_at("holds.{at}.id"), undoes(statement, "holds.{at}.undoes")),
  )
}

// A hold that can't be approved is rejected.
fn History.decide(edit self, hold: Hold, tries_approving: Bool) {
  path = "/changes/{hold.change_id}"
  if tries_approving {
    reply = @director.client.post("{path}/approve", "")
    code = @books.approval_refusal(hold, @today) else {
      expect reply.text_at("status") == "approved"
      expect undoes(reply) == @books.losses(hold.change)

      // Whatever the rule for going out of date, an approval does just what the hold showed, and
      // its grants earn on each day what they would have if it hadn't waited.
      expect undoes(reply) == hold.losses
      @log[hold.change_id].status = "approved"
      @record(hold.change, reply)
      for loss in hold.losses.filter(each => @books.grants.has(each.grant_id)) {
        expect @books.earnings(loss.grant_id) == hold.outcome.earnings(loss.grant_id)
      }

      return
    }

    expect reply.text_at("code") == code
  }

  expect @director.client.post("{path}/reject", "").text_at("status") == "rejected"
  @log[hold.change_id].status = "rejected"
}

fn History.take_step(edit self) {
  if @rng.chance(0.1 * F64(@holds.size)) {
    hold = @holds.remove(@rng.below(@holds.size))
    return @decide(hold, tries_approving: @rng.chance(0.85))
  }

  if @rng.chance(0.05) and @today < horizon - 100 {
    days = @rng.between(1, 60)
    move_clock(24h * days)
    @today += days
  }

  if @any_edit() is some(change) { @submit(change) }
}

// ## Comparing what each holder sees

fn History.grants_of(self, holder: Someone) -> List<Int> {
  @books.grants.keys().filter(id => @books.grants[id].holder == holder.id).sorted()
}

fn History.earnings_of(self, holder: Someone) -> List<List<Int>> {
  @grants_of(holder).map(id => @books.earnings(id))
}

fn History.losses_of(self, holder: Someone, losses: [Loss]) -> List<Loss> {
  losses.filter(loss => @granted_to[loss.grant_id] == holder.id)
}

fn History.expect_statement(self, holder: Someone, day: Int, is_if_left: Bool) {
  page = if is_if_left { "if-left" } else { "position" }
  reply = holder.client.get("/people/{holder.id}/{page}?on={date(day)}")
  var leaving: Leaving? = @books.departures.get(holder.id)
  if is_if_left and (leaving is not some(left) or left.day > day) {
    leaving = Leaving { day, until: none }
  }

  lines = @grants_of(holder).map(id => {
    award = @books.grants[id]
    (granted, earned) = (award.options, @books.earnings(id)[day])
    has_ended = [leaving?.day, award.expiry].any(end => end is some(last) and last <= day)
    (deadline, unused) = (award.deadline(leaving), @books.unused(id, day))
    has_lapsed = day > (deadline else day)
    json.object()
      .put("grant_id", id)
      .put("granted", granted)
      .put("earned", earned)
      .put("unearned", if has_ended { 0 } else { granted - earned })
      .put("forfeited", if has_ended { granted - earned } else { 0 })
      .put("exercised", @books.exercised(id, day))
      .put("exercisable", if has_lapsed { 0 } else { unused })
      .put("overexercised", @books.shortfalls(id, day)[day])
      .put("exercise_by", deadline.map(last => date(last)))
      .put("lapsed", if has_lapsed { unused } else { 0 })
      .finish()
  })

  expect reply.json_at("grants") == "[{lines.join(",")}]"

  waiting = @holds.filter(hold => @books.is_shown(hold.change, hold.person, holder.id))
  expect listed_holds(reply)
    == waiting.map(hold => (hold.change_id, @losses_of(holder, hold.losses)))
}

fn History.expect_log(self, holder: Someone) {
  var items = List<Text>()
  for id, entry in @log {
    reply = holder.client.get("/changes/{id}")
    if not @books.is_shown(entry.change, entry.person, holder.id) {
      expect reply.status() == 404
      continue
    }

    expect reply.text_at("status") == entry.status
    expect undoes(reply) == @losses_of(holder, entry.losses)
    items.push(reply.body)
  }

  expect holder.client.get("/changes").json_at("items") == "[{items.join(",")}]"
}

fn History.expect_warnings(self, reader: Someone, from: Int, to: Int) {
  ids = if reader.id == @director.id { @books.grants.keys().sorted() } else { @grants_of(reader) }
  items = ids.filter_map(id => {
    deadline = try @books.deadline(id)
    options = @books.unused(id, deadline)
    if options == 0 or deadline < from or deadline > to { return none }
    json.object()
      .put("person_id", @books.grants[id].holder)
      .put("grant_id", id)
      .put("exercise_by", date(deadline))
      .put("options", options)
      .finish()
  })

  expect reader.client.get("/lapsing?from={date(from)}&to={date(to)}").json_at("items")
    == "[{items.join(",")}]"
}

fn History.expect_schedule(self, holder: Someone, grant_id: Int) {
  var rises = List<(Text, Int, Bool)>(), total = 0
  for day, earned in @books.earnings(grant_id) {
    if earned != total { rises.push((date(day).text(), earned, day > @today)) }
    total = earned
  }

  reply = holder.client.get("/grants/{grant_id}/schedule")
  listed = List.filled_by(
    reply.int_at("installments.size"),
    at => (
      reply.text_at("installments.{at}.on"),
      reply.int_at("installments.{at}.total"),
      reply.json_at("installments.{at}.is_projected") == "true",
    ),
  )
  expect listed.filter(each => each.0 <= date(horizon).text()) == rises
  expect (listed.last()?.1 else 0) + reply.int_at("unscheduled") == @books.grants[grant_id].options
}

test "the server agrees with a day-by-day model" (seed: sim.Seed) {
  set_time_limit(5m)
  with_server(() => {
    var history = History {
      admin: join("admin", :administrator),
      director: join("director", :director),
      holders: [join("ann"), join("bo")],
      rng: random.new(seed),
    }

    for id in milestone_ids {
      _ = history.admin.client.post("/milestones", json.object().put("name", "{id}").finish())
    }

    for at in [0, 0, 1] {
      history.submit(:add_grant(history.any_award(history.holders[at].id)))
    }

    for _ in 0..60 {
      history.take_step()
      holder = history.holders[history.rng.below(2)]
      history.expect_statement(holder, history.any_tense_day(), history.rng.chance(0.2))
      if history.rng.chance(0.25) {
        (one, other) = (history.any_tense_day(), history.any_tense_day())
        reader = if history.rng.chance(0.5) { holder } else { history.director }
        history.expect_warnings(reader, min(one, other), max(one, other))
      }
    }

    held = history.director.client.get("/changes?status=held")
    expect List.filled_by(held.int_at("items.size"), at => held.int_at("items.{at}.id"))
      == history.holds.map(hold => hold.change_id)

    for holder in history.holders {
      history.expect_statement(holder, history.today, false)
      history.expect_log(holder)
      for id in history.grants_of(holder) { history.expect_schedule(holder, id) }
    }
  })
}
