// For scenes that start from rows, such as those that an earlier build wrote.
import sql { Sql }
import server/db { Schema }
import server/test_db
import ./database
import ./main
import ./scenes { Company, Someone, with_token }

// A person's token is their name.
const people: Sql = """
  insert into person (id, name, role, token_hash)
  select id, name, role, sha256(convert_to(name, 'UTF8')) from (values
    (1, 'admin', 'administrator'), (2, 'director', 'director'),
    (3, 'ann', 'employee'), (4, 'bo', 'employee'), (5, 'cy', 'employee'), (6, 'di', 'employee'),
    (7, 'other', 'director')
  ) people (id, name, role)
  """

fn person(id: Int, name: Str) -> Someone { Someone { id, client: with_token(name, name) } }

pub fn other_director() -> Someone { person(7, "other") }

// The build that wrote the rows, and how many of the migrations it had run.
pub table Build                       | migrations: Int {
  before_order_decisions              | 19
  before_add_grant_deadlines          | 21
  before_exercise_is_in_time_and_fits | 25
  current                             | database.Migrations.steps.size
}

// Each of `rows` is saved in a transaction of its own, after the people above. The server then runs
// any migrations that the build didn't have. Ann's first grant has to be grant 1.
pub fn with_rows(build: Build, rows: List<Sql>, scene: fn(Company)) {
  steps = database.Migrations.steps[..build.migrations]
  test_db.run(main.main, steps, inserts: [people] + rows, () => {
    (admin, director, ann) = (person(1, "admin"), person(2, "director"), person(3, "ann"))
    scene(Company { admin, director, ann, grant_id: 1 })
  })
}
