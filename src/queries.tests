import keys { KeyChecks }
import server/scenarios
import ./scenes { company, grant_from_2022, join, parts, refused_field, with_server }

with scenarios, Keys, KeyChecks = scenes.server_keys()

test "a mistyped or empty date is refused, and isn't taken for today" {
  page = each("position", "if-left")
  with_server(() => {
    firm = company()
    _ = firm.amend_grant(grant_from_2022())
    (ann, path) = (firm.ann.client, "/people/{firm.ann.id}/{page}")
    expect refused_field(ann.get("{path}?date=2023-01-01")) == "date"
    expect refused_field(ann.get("{path}?on=")) == "on"
    expect refused_field(ann.get("{path}?on")) == "on"
    expect parts(ann.get("{path}?on=2023-01-01")).0 == 1200
    expect parts(ann.get(path)).0 == 4800 and parts(ann.get("{path}?")).0 == 4800
  })
}

test "a colleague looks like nobody, whether or not the date's name is mistyped" {
  page = each("position", "if-left")
  with_server(() => {
    (ann, bo) = (company().ann.client, join("bo"))
    for id in [bo.id, 99] {
      expect ann.get("/people/{id}/{page}?on=2024-01-01").status() == 404
      expect refused_field(ann.get("/people/{id}/{page}?date=2024-01-01")) == "date"
    }
  })
}

test "a mistyped filter on the log is refused, and its own names aren't" {
  with_server(() => {
    firm = company()
    for left_on in ["2030-01-01", "2031-01-01"] { _ = firm.depart(left_on) }
    director = firm.director.client
    expect refused_field(director.get("/changes?person=1")) == "person"

    path = "/changes?person_id={firm.ann.id}&status=applied&limit=2"
    expect director.get("{path}&after={director.get(path).text_at("next")}").int_at("items.0.id")
      == 3
  })
}

test "an empty filter on the log is refused, and an empty `after` gives the first page" {
  with_server(() => {
    director = company().director.client
    expect director.get("/changes?after=").int_at("items.0.id") == 1
    expect refused_field(director.get("/changes?person_id=")) == "person_id"
    expect refused_field(director.get("/changes?status=")) == "status"
  })
}

// Ann is person 3. `names` are those that README.md gives for the route.
table Route | path: Str            | names: Str                     | good_query: Str {
  position  | "/people/3/position" | "on"                           | "on=2026-01-01"
  if_left   | "/people/3/if-left"  | "on"                           | "on=2026-01-01"
  changes   | "/changes"           | "person_id status after limit" | "status=held"
  lapsing   | "/lapsing"           | "from to after limit"          | "from=2026-01-01&to=2026-01-01"
}

// These include other routes' names, and near misses.
const stems: List<Text> = [
  "on", "On", "o", "person_id", "status", "after", "limit", "from", "id", " ",
]

test "any name that a route doesn't take is refused, wherever it is in the query" (
  route: Route,
  ending: Text,
) {
  set_time_limit(5m)
  with_server(() => {
    ann = company().ann.client
    for name in stems + stems.map(stem => stem + ending) {
      if route.names.words().has(name) { continue }

      (sent, good) = (name.percent_encode(), route.good_query)
      for query in [sent, "{sent}=", "{sent}=1&{good}", "{good}&{sent}=1"] {
        expect refused_field(ann.get("{route.path}?{query}")) == name
      }
    }
  })
}

test "an empty value is refused for every name that a route takes, apart from paging" {
  route = each(Route.all)
  with_server(() => {
    director = company().director.client
    for name in route.names.words().filter(each => each != "after" and each != "limit") {
      others = route.good_query.split('&').filter(each => not each.starts_with(name)).join("&")
      for sent in ["{name}", "{name}="] {
        expect refused_field(director.get("{route.path}?{sent}&{others}")) == name
      }
    }
  })
}
