import json
import keys { KeyChecks }
import server/scenarios { Reply }
import ./scenes {
  Company, Someone, company, grant_body, grant_from_2022, lapsing_grant, leave_body, operator,
  refused_field, refused_with, with_server,
}

with scenarios, Keys, KeyChecks = scenes.server_keys()

// Sends this name to each route that takes one.
fn Company.send_name(self, name: Str) -> List<Reply> {
  person = json.object().put("name", name).put("role", "employee").finish()
  [
    operator().post("/people", person),
    operator().put("/people/{@ann.id}", person),
    @admin.client.post("/milestones", json.object().put("name", name).finish()),
  ]
}

test "a name that's a space, or has a NUL, is refused with its field" {
  with_server(() => {
    for reply in company().send_name(each(" ", "a\u{0}b")) { expect refused_field(reply) == "name" }
  })
}

test "a grant or a departure in the year 0000 is refused with its field" {
  with_server(() => {
    (firm, body) = (company(), grant_body(starts_on: "0000-01-01"))
    expect refused_field(firm.add_grant(body)) == "terms.starts_on"
    expect refused_field(firm.depart("0000-01-01")) == "left_on"
  })
}

table Piece      | chars: Str {
  space          | " "
  tab            | "\t"
  line_break     | "\r\n"
  no_break_space | "\u{a0}"
  wide_space     | "\u{3000}"
  nul            | "\u{0}"
  letter         | "é"
}

test "on every route, a name is taken just if it has more than white space, and no NUL" {
  pieces = [each(Piece.all), each(Piece.all)]
  with_server(() => {
    for reply in company().send_name("{pieces[0].chars}{pieces[1].chars}") {
      if pieces.has(:letter) and not pieces.has(:nul) {
        expect reply.status() is 201 | 204
      } else {
        expect refused_field(reply) == "name"
      }
    }
  })
}

// Sends this date in each field of each body that has one. Returns each field and its reply.
fn Company.send_date(self, date: Str) -> List<(Text, Reply)> {
  (admin, first) = (@admin.client, "0001-01-01")
  var replies = List<(Text, Reply)>()
  for (field, body) in [
    ("terms.starts_on", grant_body(starts_on: date)),
    ("terms.expires_on", grant_body(starts_on: first, expires_on: date)),
  ] {
    replies.push((field, @add_grant(body)))
    replies.push((field, @amend_grant(body)))
  }

  for (field, body) in [("starts_on", leave_body(date)), ("ends_on", leave_body(first, date))] {
    replies.push((field, @arrange(body)))
    replies.push((field, admin.put("/arrangements/1", body)))
  }

  replies.push(("left_on", @depart(date)))
  replies.push(("exercise_until", @depart(first, date)))
  replies.push(("achieved_on", @certify(@add_milestone().int_at("id"), date)))
  replies.push(("exercised_on", @exercise(date, 1)))
  replies
}

test "in every body, a date is refused with its field just if it's before the year 0001" {
  date = each("0000-01-01", "0000-12-31", "0001-01-01")
  with_server(() => {
    for (field, reply) in company().send_date(date) {
      if date.starts_with("0000") {
        expect refused_field(reply) == field
      } else {
        expect reply.status() < 300 or reply.text_at("code") is "overlap" | "not_earned"
      }
    }
  })
}

test "the year 0000 is refused after the caller's role is checked, and before the holder is" {
  with_server(() => {
    (firm, bad) = (company(), lapsing_grant(expires_on: "0000-06-01"))
    nobody = Someone { ..firm.ann, id: 99 }
    for holder in [firm.ann, nobody, firm.admin] {
      expect refused_field(firm.add_grant(bad, holder)) == "terms.expires_on"
    }

    expect firm.add_grant(grant_from_2022(), holder: nobody).status() == 404
    expect refused_with(firm.add_grant(grant_from_2022(), holder: firm.admin)) == "403 own_record"
    expect firm.ann.client.post("/people/{firm.ann.id}/grants", bad).status() == 403
  })
}

test "in a grant or an arrangement, a date in the year 0000 is reported before any other field" {
  with_server(() => {
    firm = company()
    expect firm.add_grant(grant_body(0, "0000-06-01")).body
      == `{"error":"terms.starts_on: can't be in the year 0000","field":"terms.starts_on"}`
    for (body, field) in [
      (`{"ends_on":"0000-06-01","starts_on":"0000-06-01"}`, "starts_on"),
      (`{"starts_on":"soon","ends_on":"0000-06-01"}`, "ends_on"),
      (`{"percent":0,"kind":"0000-06-01"}`, "percent"),  // A kind isn't a date.
    ] {
      expect refused_field(firm.arrange(body)) == field
    }
  })
}

data Visit { note: Text, on: Date? }
type Visits = List<Visit> where it.size <= 9
data Diary { visits: Visits }

fn check_as<T: HasDates>(body: Str) { T.check_dates(json.parse(body).root()) }

test "a date is found wherever a type has one, and text that only looks like one is left alone" {
  body = `{"visits":[{"note":"0000-06-01"},{"on":"0000-06-01"}]}`
  expect check_as<Diary>(body) fails json.Error { path: "visits[1].on", .. }
}

test "a field that's sent twice is refused with its name" {
  with_server(() => {
    firm = company()
    body = grant_body().replace(`"options"`, `"options":1,"options"`)
    expect refused_field(firm.amend_grant(body)) == "terms.options"
  })
}
