import keys { KeyChecks }
import sql
import server/scenarios
import ./fixtures { with_rows }
import ./scenes { Someone, company_with_deadlines, grant_body, join, lapsing_grant, with_server }

with scenarios, Keys, KeyChecks = scenes.server_keys()

// Returns the ids of the grants on each page.
fn Someone.pages(self, query: Str) -> List<List<Int>> {
  var pages = List<List<Int>>(), after: Text = ""
  loop {
    reply = @client.get("/lapsing?{query}&after={after}")
    pages.push(
      List.filled_by(reply.int_at("items.size"), at => reply.int_at("items.{at}.grant_id"))
    )
    if not reply.contains(`"next":"`) { return pages }
    after = reply.text_at("next")
  }
}

test "officers see everyone whose options lapse in a period, and an employee sees their own" {
  with_server(() => {
    firm = company_with_deadlines()
    _ = firm.depart("2024-01-01")
    _ = firm.exercise("2024-03-31", 400)
    (fay, gus) = (join("fay"), join("gus"))
    for holder in [fay, gus] {
      expect firm.add_grant(lapsing_grant(), holder).status() == 201
    }

    _ = firm.depart("2023-12-01", holder: fay)
    _ = firm.depart("2024-01-01", holder: gus)
    _ = firm.exercise("2024-01-01", 2400, grant_id: 3)

    (director, period) = (firm.director, "from=2024-02-29&to=2024-03-31")
    expect director.client.get("/lapsing?{period}").json_at("items")
      == `[{"person_id":3,"grant_id":1,"exercise_by":"2024-03-31","options":2000},`
        + `{"person_id":4,"grant_id":2,"exercise_by":"2024-02-29","options":2300}]`
    expect director.pages("{period}&limit=1") == [[1], [2]]
    expect director.pages("from=2024-03-01&to=2024-03-31") == [[1]]
    expect director.pages("from=2024-02-29&to=2024-02-29") == [[2]]
    expect firm.admin.pages(period) == [[1, 2]]
    expect fay.pages(period) == [[2]] and gus.pages(period) == [[]]
  })
}

test "the whole calendar has every deadline, and no grant that has none" {
  with_server(() => {
    firm = company_with_deadlines()
    (stays, no_window) = (join("stays"), join("has no window"))
    (agreed, leaves_last) = (join("agreed"), join("leaves last"))
    expect firm.add_grant(grant_body(window_days: 90), holder: stays).int_at("id") == 2
    expect firm.add_grant(grant_body(), holder: no_window).int_at("id") == 3
    expect firm.add_grant(grant_body(), holder: agreed).int_at("id") == 4
    expect firm.add_grant(grant_body(window_days: 3653), holder: leaves_last).int_at("id") == 5

    _ = firm.depart("2027-01-01", holder: no_window)
    _ = firm.depart("2027-01-01", "2027-02-01", holder: agreed)
    _ = firm.depart("9999-12-01", holder: leaves_last)
    expect firm.director.pages("from=0000-01-01&to=9999-12-31") == [[1, 4, 5]]
    expect firm.director.pages("from=9999-12-31&to=9999-12-31") == [[5]]
  })
}

// Grants 1 to 450 have lapsed, but only 1, 150 to 249 and 400 had earned anything.
const many_grants: sql.Sql = """
  insert into option_grant
    select n, 3, 4800, '2022-01-01', case when n in (1, 400) or n between 150 and 249 then 12 else 24 end,
      48, 1, '2023-01-01'
    from generate_series(1, 450) n
  """

test "a page is full, and the last has no `next`, however many grants are left out" {
  with_rows(:current, [many_grants], firm => {
    director = firm.director
    (period, listed) =
      ("from=2023-01-01&to=2023-01-01", [1] + List.filled_by(100, at => 150 + at) + [400])
    expect director.pages(period) == [copy listed[..100], copy listed[100..]]
    expect director.pages("{period}&limit=51") == [copy listed[..51], copy listed[51..]]
  })
}

test "a missing, empty or bad date is refused by name, and so is a period that runs backward" {
  with_server(() => {
    ann = company_with_deadlines().ann.client
    for (query, field) in [
      ("from=2024-02-29", "to"),
      ("to=2024-02-29", "from"),
      ("from=&to=2024-02-29", "from"),
      ("from=2024-02-29&to=", "to"),
      ("from=2023-02-29&to=2024-02-29", "from"),
      ("from=2024-02-29&to=soon", "to"),
      ("from=2024-02-29&to=2024-02-28", "to"),
    ] {
      reply = ann.get("/lapsing?{query}")
      expect reply.status() == 400 and reply.text_at("field") == field
    }
  })
}
