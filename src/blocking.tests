// What a hold stops while it waits, and how a statement warns of that.
import keys { KeyChecks }
import server/scenarios { Reply }
import ./scenes {
  Company, Correction, at_stake, company_with_exercise, company_with_milestone, grant_body,
  grant_from_2022, join, leave_body, naming, refused_with, with_server,
}

with scenarios, Keys, KeyChecks = scenes.server_keys()

// ## What gets `awaiting_director`

test "options that are in dispute can't be exercised until a director decides" {
  with_server(() => {
    firm = company_with_milestone(starts_in: 2025)
    held = firm.correct(each(Correction.all))
    expect firm.exercise("2027-03-01", 1).text_at("code") == "awaiting_director"
    _ = firm.director.decide("reject", held)
    expect firm.exercise("2027-03-01", 1).status() == 201
  })
}

test "a held correction to a milestone stops exercises on just the grants that name it" {
  with_server(() => {
    (firm, bo) = (company_with_milestone(starts_in: 2025), join("bo"))
    ids = [grant_body(accelerations: naming([1])), grant_body()].map(body => {
      firm.add_grant(body, holder: bo).int_at("id")
    })

    _ = firm.correct(:removed_milestone)
    expect ids.map(id => firm.exercise("2027-03-01", 1, grant_id: id).status()) == [409, 201]
  })
}

test "what's held can't be corrected again meanwhile, but the rest of the record can" {
  with_server(() => {
    firm = company_with_milestone(starts_in: 2025)
    held = firm.correct(:earlier_departure)
    expect firm.depart("2027-01-01").text_at("code") == "awaiting_director"
    expect firm.arrange(leave_body("2026-06-01", "2026-06-30")).status() == 201
    _ = firm.director.decide("reject", held)
    expect firm.depart("2027-01-01").status() == 200
  })
}

test "a hold on a milestone stops one of a person's grants, and a hold on their record stops all" {
  with_server(() => {
    firm = company_with_milestone()
    second = firm.add_grant(grant_from_2022()).int_at("id")
    removal = firm.uncertify(1)
    expect removal.status() == 202 and firm.ann.holds() == firm.entries([removal])
    expect refused_with(firm.exercise("2024-01-01", 1)) == "409 awaiting_director"
    expect firm.exercise("2024-01-01", 1, grant_id: second).status() == 201

    leave = firm.enter_leave()
    expect at_stake(leave) == (2200, 0) and leave.int_at("undoes.0.grant_id") == firm.grant_id

    // A refusal names the oldest hold that's in the way.
    for (grant_id, held) in [(firm.grant_id, removal), (second, leave)] {
      reply = firm.exercise("2024-01-01", 1, grant_id)
      expect refused_with(reply) == "409 awaiting_director"
      expect reply.contains("decide on change {held.int_at("change_id")} first")
    }
  })
}

// ## A statement's `holds`

// Returns a JSON list of these changes' entries in the log.
fn Company.entries(self, holds: [Reply]) -> Text {
  "[{holds.map(held => @director.entry(held).body).join(",")}]"
}

// Ann has these `holds` in each of her statements, whatever its date and whoever reads it.
fn Company.expect_holds(self, expected: Str) {
  for reader in [@ann, @admin, @director] {
    for page in ["position", "position?on=2020-01-01", "if-left", "if-left?on=9999-12-31"] {
      expect reader.client.get("/people/{@ann.id}/{page}").json_at("holds") == expected
    }
  }
}

test "a statement lists no holds if nothing is held" {
  with_server(() => company_with_exercise().expect_holds("[]"))
}

test "a statement lists a held correction as the log has it, and keeps its figures" {
  with_server(() => {
    firm = company_with_exercise()
    (held, ann) = (firm.enter_leave(), firm.ann)
    expect ann.figures("earned exercisable", on: "2024-01-01") == [2400, 1200]

    entry = ann.entry(held)
    expect at_stake(entry) == (1200, 0)
    firm.expect_holds("[{entry.body}]")

    bo = join("bo")
    expect bo.holds() == "[]"
    expect firm.admin.client.get("/people/{bo.id}/position").json_at("holds") == "[]"
  })
}

test "a hold is listed until it's decided, even if it's out of date" {
  with_server(() => {
    firm = company_with_exercise()
    (leave, departure) = (firm.enter_leave(), firm.depart("2022-12-31"))
    expect at_stake(departure) == (1200, 1200)
    firm.expect_holds(firm.entries([leave, departure]))

    expect firm.director.decide("approve", leave).status() == 200
    firm.expect_out_of_date(departure)
    firm.expect_holds(firm.entries([departure]))

    expect firm.director.decide("reject", departure).status() == 200
    firm.expect_holds("[]")
    expect firm.exercise("2024-01-01", 1).status() == 201
  })
}

test "a held change to a certification is listed once, for those whose grants name the milestone" {
  with_server(() => {
    firm = company_with_milestone()
    (held, fay) = (firm.uncertify(1), join("fay"))
    expect firm.ann.earned("2024-01-01") == 3400
    expect firm.director.entry(held).text_at("change.type") == "remove_certification"
    expect firm.director.entry(held).json_at("undoes")
      == `[{"grant_id":1,"options":1000,"for_good":0}]`
    firm.expect_holds(firm.entries([held]))

    expect firm.add_grant(grant_from_2022(4800, naming([1]))).status() == 201
    expect firm.add_grant(grant_from_2022(), holder: fay).status() == 201
    firm.expect_holds(firm.entries([held]))
    expect fay.holds() == "[]"

    other = firm.add_milestone("First sale").int_at("id")
    expect firm.add_grant(grant_from_2022(4800, naming([other])), holder: fay).status() == 201
    expect fay.holds() == "[]"
    expect firm.admin.client.get("/people/{fay.id}/position").json_at("holds") == "[]"
  })
}

test "holds on a record and on a certification are listed together, in order of id" {
  with_server(() => {
    firm = company_with_milestone()
    (leave, moved) = (firm.enter_leave(), firm.certify(1, "2023-01-02"))
    departure = firm.depart("2022-12-31")
    firm.expect_holds(firm.entries([leave, moved, departure]))
    expect firm.director.decide(each("approve", "reject"), moved).status() == 200
    firm.expect_holds(firm.entries([leave, departure]))
  })
}

test "a hold on a certification is listed while any grant names it, and shows a removed one" {
  with_server(() => {
    firm = company_with_milestone()
    (held, admin) = (firm.uncertify(1), firm.admin.client)
    expect firm.director.decide("approve", admin.delete("/grants/1")).status() == 200
    firm.expect_holds("[]")

    expect firm.add_grant(grant_from_2022(4800, naming([1]))).status() == 201
    firm.expect_holds(firm.entries([held]))
  })
}
