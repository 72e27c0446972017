// Runs generated histories through the server, and through a model that lives them one day at a
// time. The model is written from the rules' words, and calls none of the program's code.
import keys { KeyChecks }
import time { Date }
import server/scenarios { Reply }
import ./grants { Trigger }
import ./scenes { Company, company, grant_body, leave_body, part_time_body, with_server }

with scenarios, Keys, KeyChecks = scenes.server_keys()

// Days are counted from the grant's start, which is the end of a month. Today is the last.
const today = 760
type Day = Int where 0 <= it <= today

fn date(day: Int) -> Date {
  Date.of(2025, 1, 30)?.plus_days(day) else panic("a bad date")
}

data Away { first: Int, last: Int, percent: Int }

// A grant of 1,001 options over 48 months, of which a milestone brings 300 forward.
data Model {
  waiting_months: Int = 12,
  aways: List<Away> = [],
  milestone: Int? = none,
  left: Int? = none,
  exercises: List<(Int, Int)> = [],
}

fn anniversary(months: Int) -> Int {
  time.days_between(date(0), date(0).plus_months(months) else panic("a bad date"))
}

// Any percent of a day of any month is a whole number of these.
const month_of_work = 100 * 28 * 29 * 30 * 31

// Returns what's earned on each day up to today.
fn Model.earnings(self) -> List<Int> {
  var earnings = List<Int>(), earned = 0, worked = 0, month = 0, leave = 0
  var wait_ends = anniversary(@waiting_months)
  for day in 0..=today {
    bonus = if @milestone is some(achieved) and achieved <= day { 300 } else { 0 }
    if day >= wait_ends and day <= (@left else day) {
      earned = 1001 * (worked / month_of_work) / 48 + bonus
    }

    earnings.push(earned)

    percents = @aways.filter(away => away.first <= day <= away.last).map(away => away.percent)
    if percents.has(0) {
      leave += 1
      if day < wait_ends { wait_ends += 1 }
    } else {
      if day == anniversary(month + 1) + leave { month += 1 }
      days_in_month = anniversary(month + 1) - anniversary(month)
      worked += month_of_work / days_in_month * (percents.min() else 100) / 100
    }
  }

  earnings
}

fn Model.exercised(self, day: Int) -> Int {
  @exercises.filter(each => each.0 <= day).sum(each => each.1)
}

fn Model.is_sound(self) -> Bool {
  earnings = @earnings()
  for day, earned in earnings {
    if @exercised(day) > earned { return false }
  }

  true
}

fn Model.has_clash(self, new: Away) -> Bool {
  @aways.any(
    away => (away.percent == 0) == (new.percent == 0)
      and away.first <= new.last
      and new.first <= away.last
  )
}

type Length = Int where 0 <= it <= 200
type Share = Int where 1 <= it <= 99

type Action =
  | leave(Day, Length)
  | part_time(Day, Length, Share)
  | certify(Day)
  | depart(Day)
  | wait_for(Share)
  | exercise_all(Day)
  | exercise_one(Day)

type Actions = List<Action> where it.size <= 10

fn body(waiting_months: Int) -> Text {
  grant_body(1001, date(0).text(), waiting_months, [Trigger { milestone_id: 1, options: 300 }])
}

// Takes the action on both. Returns the server's reply, and the status that the model expects if
// no exercise is at stake.
fn act(firm: Company, edit model: Model, action: Action) -> (Reply, Int) {
  match action {
    :leave(day, length) =>
      go_away(firm, edit model, Away { first: day, last: day + length, percent: 0 })
    :part_time(day, length, percent) =>
      go_away(firm, edit model, Away { first: day, last: day + length, percent })
    :certify(day) => {
      model.milestone = day
      (firm.certify(1, date(day).text()), 200)
    }
    :depart(day) => {
      model.left = day
      (firm.depart(date(day).text()), 200)
    }
    :wait_for(share) => {
      model.waiting_months = share % 14
      (firm.admin.client.put("/grants/{firm.grant_id}", body(model.waiting_months)), 200)
    }
    :exercise_all(day) =>
      exercise(firm, edit model, day, max(model.earnings()[day] - model.exercised(day), 1))
    :exercise_one(day) => exercise(firm, edit model, day, 1)
  }
}

fn go_away(firm: Company, edit model: Model, away: Away) -> (Reply, Int) {
  (first, last) = (date(away.first).text(), date(away.last).text())
  reply = firm.arrange(
    if away.percent == 0 {
      leave_body(first, last)
    } else {
      part_time_body(away.percent, first, last)
    }
  )
  if model.has_clash(away) { return (reply, 409) }
  model.aways.push(away)
  (reply, 201)
}

fn exercise(firm: Company, edit model: Model, day: Int, options: Int) -> (Reply, Int) {
  reply = firm.exercise(date(day).text(), options)
  model.exercises.push((day, options))
  if model.is_sound() { return (reply, 201) }
  _ = model.exercises.pop()
  (reply, 409)
}

fn expect_same_history(firm: Company, model: Model) {
  var rises = List<(Text, Int)>(), total = 0
  for day, earned in model.earnings() {
    if earned != total { rises.push((date(day).text(), earned)) }
    total = earned
  }

  reply = firm.ann.client.get("/grants/{firm.grant_id}/schedule")
  var listed = List<(Text, Int)>()
  for at in 0..reply.int_at("installments.size") {
    if reply.json_at("installments.{at}.is_projected") == "true" { break }
    listed.push((reply.text_at("installments.{at}.on"), reply.int_at("installments.{at}.total")))
  }

  expect listed == rises
  rest = 1001 - total
  expect firm.ann.position() == if model.left is none { (total, rest, 0) } else { (total, 0, rest) }
  expect firm.ann.figure("exercised") == model.exercised(today)
}

// Every history begins with an exercise, so that most have something to hold.
test "the server agrees with a day-by-day model" (first: Day, actions: Actions) {
  set_time_limit(5m)
  with_server(() => {
    firm = company()
    opening: List<Action> = [:wait_for(12), :exercise_all(today - first / 2)]
    _ = firm.add_milestone()
    var model = Model {}
    for action in opening + actions {
      var changed = copy model
      (reply, status) = act(firm, edit changed, action)
      if changed.is_sound() {
        expect reply.status() == status
        model = changed
      } else {
        expect reply.status() == 202 and firm.director.decide("reject", reply).status() == 200
      }
    }

    expect_same_history(firm, model)
  })
}
