# Stock Options Through Leave

An HTTP service on Postgres that works out when stock options are earned through unpaid leave, part-time spells, milestones and departures. Administrators enter the facts, directors certify milestones and decide on corrections that would undo exercised options, and employees see where they stand. NOTES.md has the decisions that the spec left open.

## Running it
Build it with `stet build`, and give it an empty database on Postgres 14 or later:

    export OPERATOR_TOKEN=$(openssl rand -hex 16)
    DATABASE_URL=postgres://app@localhost/options tmp/main &

It listens on 127.0.0.1:8080, unless `HOST` or `PORT` is set. `HOSTS` lists the names that it answers to. This example needs `curl` and `python3`:

    call() { curl -s -X "$2" "127.0.0.1:8080$3" -H "Authorization: Bearer $1" ${4:+--json "$4"}; echo; }
    token() { call $OPERATOR_TOKEN POST /people/$1/token | python3 -c 'import json; print(json.loads(input())["token"])'; }

    call $OPERATOR_TOKEN POST /people '{"name": "Ada", "role": "administrator"}'
    call $OPERATOR_TOKEN POST /people '{"name": "Dev", "role": "director"}'
    call $OPERATOR_TOKEN POST /people '{"name": "Eve", "role": "employee"}'
    ADA=$(token 1) DEV=$(token 2) EVE=$(token 3)

    call $ADA POST /milestones '{"name": "Working prototype"}'
    call $ADA POST /people/3/grants '{
      "terms": {"options": 4800, "starts_on": "2025-01-01", "waiting_months": 12, "vesting_months": 48, "installment_months": 1},
      "accelerations": [{"milestone_id": 1, "options": 1000}]}'
    call $ADA POST /people/3/arrangements '{"kind": "part_time", "percent": 50, "starts_on": "2025-01-01"}'
    call $DEV PUT /milestones/1/certification '{"achieved_on": "2025-09-01"}'
    call $EVE GET '/people/3/position?on=2026-01-01'    # 1,600 earned: 600 at half time, and the milestone's

    call $ADA POST /grants/1/exercises '{"exercised_on": "2026-01-01", "options": 1600}'
    call $ADA POST /people/3/arrangements '{"kind": "unpaid_leave", "starts_on": "2025-06-01", "ends_on": "2025-06-30"}'
    call $DEV POST /changes/5/approve                   # The leave was held, since it extends the wait past the exercise

**Before an upgrade, decide the waiting holds and stop every earlier build.** A hold's figures come from the build that logged it, and a build that's left running goes on applying its own rules.

**A milestone can't be certified if its holders' records are too large.** With 4 exercised grants and 260 arrangements each, it works for 300 holders, in under a second. For 1,000 it gets 500 for lack of memory, and nothing changes.

## How options are earned
- A grant earns in installments of `installment_months` of full-time work, over `vesting_months`. The running total is rounded down, and the last installment brings the rest.
- A grant's months run from one monthly anniversary to the next. Each day of unpaid leave pushes the later anniversaries back a day, and belongs to no month.
- Each other day is an equal share of its month, times that day's percent. So a whole month at 50% is half a month's work, whether it has 28 days or 31.
- The shares add up with no rounding, and an installment is earned on the first date by which the days already over add up to its months. So installments keep their sizes, and come later.
- Nothing is earned until `waiting_months` after `starts_on`, plus a day for each day of unpaid leave. What has built up by then is earned at once.
- A certified milestone adds the options that the grant names for it, up to the whole grant.
- On the day of a departure, or on a grant's `expires_on`, whatever isn't earned is forfeited.

## When options lapse
- A grant's deadline is the last day on which it can be exercised. It's the earlier of its `expires_on` and the end of the leaver's window, or whichever exists. Leave, part-time work and holds never move it.
- The window ends `window_days` after `left_on`, or on 9999-12-31 at the latest. A departure's `exercise_until` replaces that for all of the person's grants, even those with no `window_days`.
- An exercise dated after the deadline gets 409 `lapsed`. One dated in time may be entered afterwards.
- Each grant in a statement has `exercise_by`, which is its deadline or null. Position goes by the departure on record. If-left does so only if that's on or before its date, and otherwise counts `window_days` from that date.
- From the day after the deadline, what would have been `exercisable` is `lapsed`. Lapsed options still count as earned.
- A correction that leaves an exercise dated after the deadline undoes all of it for good, and is held like any other loss. If it's approved, the exercise stays in `exercised`, counts in `overexercised` from its date, and uses no earned options.
- A new exercise and all of the grant's others, late ones included, have to fit within what's earned by the deadline (409 `not_earned`). To re-date a late one, have its removal approved first.
- `/lapsing` lists the grants whose deadline is in a period, in order of `grant_id`. Each item has `person_id`, `grant_id`, `exercise_by` and `options`, which is the grant's `exercisable` on that day. Grants with none are left out.

## Routes
Every route but `/healthz` needs a bearer token. Employees see their own records, and administrators and directors see everyone's. A write may have an `Idempotency-Key` header, so that a retry within a day isn't done twice.

| Who | Route | Body or query |
|-|-|-|
| Operator | `POST /people`, `PUT /people/:id` | `name`, and a `role` of `employee`, `administrator` or `director` |
| Operator | `POST` or `DELETE /people/:id/token`, `GET /accounts` | |
| Any role | `GET /people/:id/position`, `GET /people/:id/if-left` | `?on=` a date, or else today |
| Any role | `GET /grants/:id/schedule`, `GET /grants/:id/exercises` | |
| Any role | `GET /lapsing` | `?from=` and `?to=`, which are both included |
| Any role | `GET /me`, `/people`, `/milestones`, `/people/:id/grants`, `/people/:id/arrangements`, `/people/:id/departure` | |
| Any role | `GET /changes`, `GET /changes/:id` | The list takes `?status=held` and `?person_id=` |
| Administrator | `POST /people/:id/grants`, `PUT` or `DELETE /grants/:id` | `terms` and `accelerations`, as above. The terms may have `expires_on`, not before `starts_on`, and `window_days`, from 0 to 3,653 |
| Administrator | `POST /people/:id/arrangements`, `PUT` or `DELETE /arrangements/:id` | `kind`, `percent` if it's `part_time`, `starts_on`, and `ends_on` if it's known. Both days are included |
| Administrator | `PUT` or `DELETE /people/:id/departure` | `left_on`, and any agreed `exercise_until`, not before it |
| Administrator | `POST /grants/:id/exercises`, `DELETE /exercises/:id` | `exercised_on` and `options` |
| Administrator | `POST /milestones` | `name`. One that differs from another's only in ASCII case, or spaces at its ends, gets 409 `name_taken` |
| Director | `PUT` or `DELETE /milestones/:id/certification` | `achieved_on` |
| Director | `POST /changes/:id/approve`, `POST /changes/:id/reject` | |

`/people`, `/accounts`, `/milestones`, `/changes` and `/lapsing` return up to 100 `items`, or fewer with `?limit=`, and a `next` to pass as `?after=`.

On position, if-left, `/lapsing` and the list of changes, a query name that the route doesn't take gets 400, with that name as its `field`. So does an empty `on`, `person_id` or `status`, a missing, empty or bad `from` or `to`, and a `to` before `from`. Other routes ignore names that they don't take.

In a body, a name that's only white space or has a NUL gets 400 with its `field`, and so does a date in the year 0000.

A change to anyone's options is logged, and its reply has a `change_id` and a `status`. If it's `applied`, the reply is 200, or 201 with the new `id`. If it's `held`, the reply is 202, nothing has changed yet, and `undoes` has an entry for each grant with exercised options at stake:
- `options` is the most that it would undo as of any date.
- `for_good` is how many stay undone however much time passes, counting only milestones that are certified. So 0 is just a delay. Those of a removed exercise or grant are undone for good. It's null in entries that were logged before the service worked it out.

## An employee's log
An employee's `/changes` and `/changes/:id` have the changes to their own record, and every change to the certification of a milestone that one of their grants names now, whatever its status or age.
- Their `undoes` has only their own grants, so for a certification it may be empty even if the change was held. Administrators and directors get the whole entry.
- `?person_id=` picks only changes to that person's record, so it leaves certifications out.

## Holds in a statement
Position and if-left have `holds`, beside `total` and `grants`. It lists the changes that stop the person's exercises. Those are the held changes to their record, and to the certification of any milestone that one of their grants names.
- Each item is the change's entry in the reader's log, and they're in order of `id`. With none, it's `[]`.
- It doesn't depend on `on`, and alters no figure. A change is listed until it's approved or rejected, even if it's out of date.

## Deciding a hold
Whoever entered a correction can't approve it, even if they've since been made a director (403 `own_change`). They may reject it. A director may approve their own change to a certification, since a board may have only one director.

A director can't approve or reject a hold on their own record (403 `own_record`). So a hold on the only director's record needs the operator to make a second director.

An approval gets 409 `out_of_date`, and changes nothing, in any of these cases. The correction stays held until a director rejects it, and can then be entered again.
- Since it was held, another change has been applied or approved that bears on a grant in its `undoes`, even if that was then reversed. That's a change to the grant or its exercises, to its holder's arrangements or departure, or to the certification of a milestone that it names now, or would once it's corrected.
- It would now undo more than it showed.
- What it corrects has been removed.

## When someone leaves
- **Administrators: enter a departure only after the person has been told.** They see it at once, in their schedule and the log, even if it's dated in the future.
- **Add someone who's hired again as a new person.** A new grant whose `starts_on` is after the `left_on` on record gets 409 `already_left`, even if that departure is still to come.
- **The operator has to end their token and their role,** since a departure ends neither. Until then, an administrator or a director who has left can still act as one. Use `DELETE /people/:id/token` and `PUT /people/:id`.

## What's proved
Here a "loss" is only of options that have been exercised. Nothing below protects the others: one administrator can cut them, remove them or make them lapse, and that's logged but not held.

**Earning,** for every grant, set of arrangements and date, while those records stay as they are:
- Earned, unearned and forfeited options are whole numbers, none negative, that add up to the grant.
- What's earned follows the rules above, counted one day at a time.
- Whole months at one percent count as exactly that percent of those months' work, whatever day the grant starts, and with or without leave among them. With no part-time spell, each anniversary is one month's work.
- With the same unpaid leave, a lower percent on any days never earns more by any date, and serves the waiting period on the same day.
- Nothing is earned before the waiting period's calendar date, plus a day for each day of unpaid leave so far.
- What's earned never falls as time passes. Someone with no arrangements and no departure has it all by the end of the term, unless the grant expires before that.
- Nothing is forfeited before a departure or an expiry, and nothing is earned after either. A leaver has what they had earned on the day that they left, and "if left" gives that same number. Up to and including its day, an expiry takes nothing from what's earned.
- The deadline follows the rules above, and never passes before the holder has left or the grant has expired.

**Exercises:**
- The check on an exercise passes exactly when it's dated by the deadline, and enough is earned for it and the other exercises, late ones included, on its date and every later one. No route saves one that fails the check.
- When one passes, it and all of the grant's others come to no more than the grant, and no more than is earned by the deadline.
- An exercise of more than that date's `exercisable` fails the check. Any other passes, unless there's an exercise on a later date.

**What a correction would undo:**
- On a grant that's never overexercised, a change is a loss exactly when an exercise is removed, is made late, or is no longer earned by its date.
- On any grant, a hold's `options` is the worst loss as of any date, past or future. No date's `overexercised` rises by more than that.
- `for_good` is the loss as of the calendar's last day, and is never more than `options`. If the grant was never overexercised and keeps its exercises, that many stay overexercised, and the rest are made up.
- Making an exercise late is a loss, unless the exercises before its date already take all that the grant will ever earn. If the grant was never overexercised, all of that exercise counts in `for_good`.

**Replies,** for the records that were read from the database:
- A position or "if left" has the figures above for each grant on its date, and their totals. Held changes play no part in working them out.
- `earned` plus `overexercised` equals `exercised` plus `exercisable` plus `lapsed`. The last two add up to the earned options that weren't exercised in time.
- `exercise_by` is the deadline that applies to that statement. Nothing is `lapsed` on or before it, and nothing is `exercisable` after it.
- `holds`, `/changes` and `/changes/:id` have each entry that was found for them. An administrator or a director gets each entry whole. An employee's differs only in `undoes`, which keeps just the grants that were found to be theirs. Finding the entries, and whose each grant is, are only tested.
- A schedule's installments up to any date add up to what's earned on that date. All of them and `unscheduled` add up to the grant.
- A grant qualifies for `/lapsing` exactly when its deadline is in the period and it has options left on that day. That number is what's lapsed on every later date. That the reply lists each such grant, with its holder, is only tested.

**Who can change what,** on every route, including any that's added later (src/main.stet):
- Each change is tried, and the grants that it bears on are compared before and after. If it causes a loss, it's rolled back, unless a director is approving it. One that causes none is never held.
- A director can only approve a change that the log shows as held, and as not being to their own record. Each grant may then lose no more than the hold's `options`, and no more for good than its `for_good`, if it has one.
- An approval first searches the log for later changes to the grants that the hold lists, and only goes ahead if it finds none. That the search misses nothing is only tested.
- Whoever the log shows as a correction's author can't approve its loss.
- Certifications are the exception. They're on nobody's record, so one director may both make and approve a change to one, even if it bears on their own grants.
- A certification comes from a director, and any other change from an administrator whose record it isn't. Only a director decides a hold, and only an administrator names a milestone. Each goes by the role that the caller has at that moment.
- No route writes, apart from those and the operator's four.

**Where the proofs stop:**
- They don't see what the SQL does. So it's only tested that the right rows are read and written, that a change is compared on all the grants that it bears on, and that the log has the right holder and author. The same goes for turning a request into a change.
- Privacy is only tested. It's proved that the usual ways to read grants, arrangements, departures and changes apply an employee's filter (`own_rows` in src/access.stet), but not that the filter is right, or that no reply gets around it. `/changes` has a wider filter of its own, which is only tested.
- They trust the clock, sign-in, the tables that src/access.stet hands out, and Postgres to roll back and to keep requests apart. They say nothing of a request that panics.

## What's checked at each commit
Postgres refuses a transaction that breaks one of these, whichever program sends it (src/database.stet). It doesn't work out what's earned.
- A new exercise isn't dated before its grant starts or after its deadline, and doesn't take the grant's exercises, late ones included, past its size.
- An exercise is never altered, and is only deleted if the log has an approved removal of it or of its grant.
- A change is logged as held if it lists a loss, and otherwise as applied. Its author has the right role, and it isn't to their own record.
- A log entry is never deleted. It's only altered to decide a hold, once, in the name of a director whose record it isn't.
- An approval isn't in the name of the change's author, unless it's a change to a certification.

## What's only tested
- Reading and saving rows, the replies' JSON, and which grants a change bears on. Random histories are run through the server and compared with a day-by-day model. They have two holders, several grants with any terms and deadlines, every kind of change, and holds that wait while other changes are made and days pass.
- Which changes put a hold out of date, including one that an earlier build logged, and that an approval undoes exactly what its hold showed, and not less.
- That `holds` lists just the changes that it should, including the one that an `awaiting_director` names for an exercise, and that the figures stay the same meanwhile. A statement that's read during an approval has either the hold or the new figures.
- That an employee's log has just the changes that it should, including each one that has just altered what they earn.
- That records and holds from before there were deadlines keep their figures, and so do records that already have options exercised twice.
- What a hold blocks meanwhile, overlapping arrangements, dates that haven't come, grants that start after a departure, milestones' names that are taken, bad names, dates and queries, and the quotas.
- That an employee sees nothing of a colleague's, on every route. A colleague and the operator also get the same replies, byte for byte, whether or not a person's record is added to. That leaves out timing, and what NOTES.md says that rule 7 allows: gaps in ids, and that a correction to a shared milestone was held.
- That eight pairs of racing requests end as if one came first. Each pair is run at 71 offsets, and in about 16 orders of its tasks. Also that a hold that races a change to its grant is out of date just if it came first, and that a retry doesn't grant twice.
- That the built server handles a record at every quota, even if it's overexercised throughout, and a milestone that 1,000 other people share, with 100,000 changes logged while its hold waits, and a statement and an employee's log with 1,100 holds. Also that `/lapsing` gets past 100,000 grants that have nothing left, which takes about 3 s.
