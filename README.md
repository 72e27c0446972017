# Stock Options Through Leave

This HTTP service works out when a startup's employees earn their stock options, through unpaid leave, part-time spells, technical milestones and departures. It keeps its data in Postgres.

Administrators enter grants, working arrangements, departures and exercises, which are purchases of earned options. Directors certify milestones. Employees see what they've earned on any date, their projected schedule, and what they would keep if they left. An operator runs the service and gives people their roles and tokens, but has no routes for options.

A correction that would undo exercised options doesn't apply at once. It becomes a **hold**, which waits for a director to approve or reject it. An approval can leave an exercise on record that's no longer earned, or no longer in time. Its options are then shown as **overexercised**.

## Running it
You need Stet, Postgres 14 or later, `curl` 7.82 or later, and `python3`. These commands start the service on a development database, which is empty the first time:

```sh
stet build
export OPERATOR_TOKEN=$(python3 -c 'import secrets; print(secrets.token_hex(16))')
kit/bin/with-database tmp/main &
curl -s --retry 30 --retry-delay 1 --retry-connrefused 127.0.0.1:8080/healthz
```

Ada now gives Eve 4,800 options over four years, of which a working prototype brings 1,000 forward. Eve works half time, Dev certifies the prototype, and Eve asks for her statement after one year.

```sh
call() { curl -s -X "$2" "127.0.0.1:8080$3" -H "Authorization: Bearer $1" ${4:+--json "$4"}; echo; }
token() { call $OPERATOR_TOKEN POST /people/$1/token | python3 -c 'import json; print(json.loads(input())["token"])'; }

call $OPERATOR_TOKEN POST /people '{"name": "Ada", "role": "administrator"}'
call $OPERATOR_TOKEN POST /people '{"name": "Dev", "role": "director"}'
call $OPERATOR_TOKEN POST /people '{"name": "Eve", "role": "employee"}'
ADA=$(token 1) DEV=$(token 2) EVE=$(token 3)

call $ADA POST /milestones '{"name": "Working prototype"}'
call $ADA POST /people/3/grants '{
  "terms": {"options": 4800, "starts_on": "2025-01-01", "waiting_months": 12, "vesting_months": 48, "installment_months": 1},
  "accelerations": [{"milestone_id": 1, "options": 1000}]}'
call $ADA POST /people/3/arrangements '{"kind": "part_time", "percent": 50, "starts_on": "2025-01-01"}'
call $DEV PUT /milestones/1/certification '{"achieved_on": "2025-09-01"}'
call $EVE GET '/people/3/position?on=2026-01-01' | python3 -m json.tool --indent 2
```

She has earned 600 options for her year at half time, and 1,000 for the prototype:

```json
{
  "on": "2026-01-01",
  "total": {
    "granted": 4800,
    "earned": 1600,
    "unearned": 3200,
    "forfeited": 0
  },
  "grants": [
    {
      "grant_id": 1,
      "granted": 4800,
      "earned": 1600,
      "unearned": 3200,
      "forfeited": 0,
      "exercised": 0,
      "exercisable": 1600,
      "overexercised": 0,
      "exercise_by": null,
      "lapsed": 0
    }
  ],
  "holds": []
}
```

Eve exercises them all, and Ada then enters a month's unpaid leave that was overlooked. That would extend Eve's waiting period past the exercise, so it's held. Once Dev approves it, the same statement shows none earned and 1,600 overexercised.

```sh
call $ADA POST /grants/1/exercises '{"exercised_on": "2026-01-01", "options": 1600}'
call $ADA POST /people/3/arrangements '{"kind": "unpaid_leave", "starts_on": "2025-06-01", "ends_on": "2025-06-30"}'
call $DEV POST /changes/5/approve
call $EVE GET '/people/3/position?on=2026-01-01'
```

## How it works
NOTES.md has the rules that must always hold, and the finer points.

### Earning
- A grant earns an installment for each `installment_months` of full-time work, over `vesting_months`. The running total is rounded down, and the last installment brings the rest.
- Nothing is earned until `waiting_months` after `starts_on`. What has built up by then is earned at once.
- A grant's months run from one monthly anniversary to the next. Each day of unpaid leave belongs to no month, and pushes back the later anniversaries, and the end of the wait, by a day.
- Each other day counts once it's over, as an equal share of its month times the percent worked, with no rounding. So part-time work makes installments come later, but doesn't shrink them or extend the wait.
- A grant's `accelerations` say how many options each milestone brings forward once it's certified, up to the whole grant. They come off the end of the schedule.
- On the day of a departure, or on a grant's `expires_on`, whatever isn't earned is forfeited.

### Exercising and lapsing
- A grant's deadline is the earlier of its `expires_on` and the end of the leaver's window, if it has either. Statements show it as `exercise_by`.
- The window ends `window_days` after `left_on`. A departure's `exercise_until` replaces that for all of the person's grants, even those with no window.
- An exercise dated after the deadline is *late*, and gets 409 `lapsed`. One may be backdated, but has to leave enough earned for all of the grant's others, or it gets 409 `not_earned`.
- From the day after the deadline, what would have been `exercisable` is `lapsed`. Lapsed options still count as earned.

### Holds
Every change to someone's options is logged, and its reply has a `change_id` and a `status`. An `applied` change gets 200, or 201 with the new `id`. A `held` one gets 202, and its `undoes` has two figures for each grant at stake:
- `options` is the most exercised options that it would undo as of any date.
- `for_good` is how many stay undone however much time passes, so 0 means only a delay. Removing an exercise, or making it late, undoes all of it for good.

A hold on a person's record stops their exercises, and a hold on a certification stops those of the grants that name its milestone. They get 409 `awaiting_director`, as does a second correction to the same row. A statement's `holds` has the log entries of the holds that stop that person's exercises, in order of `id`, whatever date is asked for.

Nobody may change their own record, or decide a hold on it (403 `own_record`). Whoever entered a correction can't approve it (403 `own_change`), unless it's to a certification, since a board may have only one director. An approval gets 409 `out_of_date` if the grants at stake have changed since. The hold then has to be rejected, and the correction entered again.

### Departures
Enter a departure only after the person has been told. They see it at once in their schedule and the log, even if it's dated in the future. Add someone who's hired again as a new person, since a new grant that starts after their `left_on` gets 409 `already_left`.

## Routes
Every route but `/healthz` needs a bearer token. Administrators and directors see everyone's records. Employees see their own, and their log also has the changes to their milestones' certifications, with only their own grants in `undoes`.

| Who | Route | Body or query |
|-|-|-|
| Operator | `POST /people`, `PUT /people/:id` | `name`, and a `role` of `employee`, `administrator` or `director` |
| Operator | `POST` or `DELETE /people/:id/token`, `GET /accounts` | |
| Any role | `GET /people/:id/position`, `GET /people/:id/if-left` | `?on=` a date, or else today |
| Any role | `GET /grants/:id/schedule`, `GET /grants/:id/exercises` | |
| Any role | `GET /lapsing` | `?from=` and `?to=`, which are both included |
| Any role | `GET /me`, `/people`, `/milestones`, `/people/:id/grants`, `/people/:id/arrangements`, `/people/:id/departure` | |
| Any role | `GET /changes`, `GET /changes/:id` | The list takes `?status=held` and `?person_id=` |
| Administrator | `POST /people/:id/grants`, `PUT` or `DELETE /grants/:id` | `terms` and `accelerations`, as above. The terms may have `expires_on`, not before `starts_on`, and `window_days`, from 0 to 3,653 |
| Administrator | `POST /people/:id/arrangements`, `PUT` or `DELETE /arrangements/:id` | `kind`, `percent` if it's `part_time`, `starts_on`, and `ends_on` if it's known. Both days are included |
| Administrator | `PUT` or `DELETE /people/:id/departure` | `left_on`, and any agreed `exercise_until`, not before it |
| Administrator | `POST /grants/:id/exercises`, `DELETE /exercises/:id` | `exercised_on` and `options` |
| Administrator | `POST /milestones` | `name`. One that differs from another's only in ASCII case, or plain spaces at its ends, gets 409 `name_taken` |
| Director | `PUT` or `DELETE /milestones/:id/certification` | `achieved_on` |
| Director | `POST /changes/:id/approve`, `POST /changes/:id/reject` | |

`/lapsing` lists the grants whose deadline is in the period and that have options left on that day, in order of `grant_id`. Each item also has `person_id`, `exercise_by` and those `options`.

`/people`, `/accounts`, `/milestones`, `/changes` and `/lapsing` return up to 100 `items`, or fewer with `?limit=`, and a `next` to pass as `?after=`. A write may have an `Idempotency-Key` header, so that a retry within a day isn't done twice.

## For the operator
To use your own database, set `DATABASE_URL` and run `tmp/main`, which creates or upgrades its tables. It listens on 127.0.0.1:8080 unless `HOST` or `PORT` is set, and `HOSTS` lists the names that it answers to.

- **Before an upgrade, decide the waiting holds and stop every earlier build.** A hold's figures come from the build that logged it, and a build that's left running goes on applying its own rules.
- **End a leaver's token and role yourself,** with `DELETE /people/:id/token` and `PUT /people/:id`. A departure ends neither, so until then they can still act in that role.
- **See that nobody holds two people's tokens,** or they could approve their own correction.
- **Make a second director if there's a hold on the only director's record,** since nobody else can decide it.
- **A milestone can't be certified if its holders' records are too large.** With 4 exercised grants and 260 arrangements each, 300 holders take under a second. With 1,000, the request gets 500 for lack of memory, and nothing changes.

## What's proved
`stet prove` checks these for every input.

**Earning,** while the records stay as they are:
- What's earned follows the rules above. Earned, unearned and forfeited options are whole numbers that add up to the grant.
- Nothing is earned before the waiting period is served, and each day of unpaid leave extends it.
- Whole months at one percent count as exactly that percent of their work. With the same leave, a lower percent never earns sooner or waits longer.
- What's earned never falls as time passes. Nothing is forfeited before a departure or an expiry, and nothing is earned after either.

**Exercises and statements,** for the records that were read from the database:
- The check on an exercise passes exactly when it's in time, and enough is earned for it and the others, late ones included, from its date on. No route saves one that fails the check.
- A statement's figures and deadlines follow the rules above, and holds play no part in them. A schedule agrees with what's earned on every date.
- A grant qualifies for `/lapsing` just as described above, and its `options` is what then lapses.

**Holds and roles,** on every route:
- A change is held exactly when it would undo exercised options of the grants that it's compared on. Its `options` is the worst loss on any date, and its `for_good` is the loss that's never made up.
- Only a director can approve a hold, and no grant then loses more than the hold showed. The approval only goes ahead if a search of the log finds no later change to those grants.
- Apart from a certification, the director who approves a hold isn't the author or the holder that the log shows.
- A certification comes from a director, and any other change from an administrator whose record it isn't.

Only exercised options are protected in this way. One administrator can cut the others, remove them or make them lapse, and that's logged but not held.

The proofs don't see what the SQL does, and say nothing of a request that panics. They trust the clock, sign-in, the tables that src/access.stet hands out, and Postgres's transactions.

## What's only tested
`stet test --scripts` checks these on examples, and on random histories that it compares with a day-by-day model.

- **The right rows are read and saved.** That includes which grants a change is compared on, its holder and author in the log, which changes put a hold out of date, and what `/lapsing` and `holds` list.
- **An employee sees nothing of a colleague's,** apart from what NOTES.md says that rule 7 allows. It's proved that the usual reads apply an employee's filter, and that `undoes` keeps just the grants that were found to be theirs. That those filters are right, and that no reply gets around them, is only tested.
- **Bad requests are refused,** such as bad names, dates and queries, overlapping arrangements, anything over a quota, and whatever a hold stops.
- **Requests that race end as if one came first,** for eight pairs of them, and a retry doesn't grant twice.
- **Records and holds that earlier builds wrote keep their figures.**
- **The built server handles large records.** They include one at every quota, a milestone that 1,000 people share, 1,100 holds in one statement, and 100,000 grants for `/lapsing` to get past.

Postgres also checks some rules at each commit, whichever program writes (src/database.stet). It refuses a new exercise that's before its grant's start, late or beyond the grant's size. An exercise can't be altered, or deleted without an approval. Postgres also refuses a log entry or a decision from the wrong person, a listed loss that isn't held, and any edit to the log other than deciding a hold once.
