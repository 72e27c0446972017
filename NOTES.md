# Notes

## Open questions
There are none.

## Rules that must always hold
1. On every date, my earned, unearned and forfeited options are whole numbers that add up to my grant, and `earned` plus `overexercised` equals `exercised` plus `exercisable` plus `lapsed`.
2. I earn nothing before my waiting period is served, and each day of unpaid leave extends it by a day.
3. Time never takes away what I've earned. If I leave, I keep exactly what I had earned that day.
4. My projected schedule agrees with what I'm shown for any date.
5. Nobody exercises options that they haven't earned, or that another exercise on record has taken, even a late one. No exercise dated after my deadline is accepted, and nothing of mine lapses on or before it.
6. No correction undoes my exercised options, even by making them late, unless a director approves it. Apart from a certification, that never happens on one person's word alone.
7. I can see every change to the certification of my milestones, but no employee sees a colleague's options. Only administrators enter them, and only directors certify milestones.
8. Until my grant ends, whole months at one percent earn that percent of those months' work, whatever day it starts. Working a lower percent never earns me anything sooner, and never extends my waiting period.
9. An approval does just what the hold showed, to grants that nothing has changed since. That includes any certification that they depend on, before or after the correction. A hold's `for_good` is never more than its `options`.
10. A hold alters none of my figures while it waits. If it would stop an exercise of mine, my statement lists it.

## Other rules
These are the ones that neither SPEC.md nor README.md gives.

### Earning and leaving
- Unpaid leave isn't "a lower percent" in rule 8. It moves the later anniversaries, so it can earn an installment a few days sooner than a very low percent would.
- In a month that's too short, the anniversary is its last day. Someone who leaves on an installment's day keeps it.
- Paid leave isn't entered. Unpaid leave may interrupt a part-time spell, but two arrangements of one kind can't overlap (409 `overlap`).
- A milestone counts if it's achieved during leave, or before the grant starts. Schedules and `for_good` count only those that are certified.
- A departure, whatever its reason, accelerates nothing, and ends even grants that start later. Only a new grant gets `already_left`, so entering a departure or correcting a grant can forfeit all of one.

### Exercises and deadlines
- Position's deadline goes by the departure on record. If-left's does so only if that's on or before its date, and otherwise counts `window_days` from that date. A window ends on 9999-12-31 at the latest.
- A statement ignores exercises after its date, so a past date's `exercisable` may include options that have been exercised since.
- Later earning covers what's `overexercised` first, unless the exercise is late. Buying shares back is left to the company.
- A late exercise is `overexercised` from its date, and uses no earned options unless the deadline is extended. So those are shown as `exercisable`, in `/lapsing` too, and then as `lapsed`, though no new exercise can take them. To re-date it, have its removal approved first.
- A new exercise that's late gets `in_future` or `awaiting_director` if either applies, in place of `lapsed`.

### Holds
- A change is held if it would raise `overexercised` on any date, past or future, even if the options have been earned since. Removing an exercise, or a grant that has one, is always held.
- `for_good` is judged on 9999-12-31, so leave that has no end yet can undo options for good. Like `options`, it leaves out a shortfall that the grant already had.
- Making an exercise late applies at once if all of it is already undone for good, even by leave with no end yet. Entering that end then doesn't make it up, unless the deadline is extended too.
- A hold is out of date once another change is applied or approved that bears on a grant in its `undoes`, even if that alters no figure or is reversed. That's a change to the grant or its exercises, to its holder's arrangements or departure, or to a certification in rule 9. It's also out of date if it would now undo more, or if what it corrects is gone. It goes on blocking until it's rejected.
- Milestones are on nobody's record. Everyone sees them, and any director may certify one or decide a hold on one, even if their own grant names it.
- A correction's author may reject it, if they're now a director.

### The log
- `holds` and an employee's log go by the milestones that the person's grants name now, whichever grants a change's `undoes` lists. So an employee's `undoes` may be empty. It still has a grant of theirs that has since been removed. `?person_id=` leaves certifications out.
- Rule 7 allows two hints. Gaps in ids show how many rows were entered meanwhile, and a held change to my milestone shows that somebody's exercised options were at stake. Neither shows whose, or how many options.

### Earlier builds
- If one let options be exercised twice, `exercised` may be more than the grant.
- Its holds may have a null `for_good`. An approval's reply works that out afresh, and the log keeps the null.
- If one approved a correction that's older than a hold, the log's times say whether that put the hold out of date. A tie does.

### Input
- Today is the date in UTC. An exercise or a certification can't be dated later (400 `in_future`). Arrangements and departures can, and schedules and `/lapsing` project from them.
- A grant or a departure is saved whole, so leaving out an optional field removes it. Such a field, or an arrangement's `ends_on`, is left out of replies if it has no value.
- In a body, a date in the year 0000 gets 400 with its `field`. So does a name that has a NUL, or only white space, which is any of Unicode's, including zero-width. Names on record stay, but a person with such a name needs another before their role can change.
- A name is saved as it's sent. For `name_taken`, a tab or a no-break space at its end makes another name.
- On position, if-left, `/lapsing` and the list of changes, a query name that the route doesn't take gets 400 with that `field`. So does an empty filter or date, a missing or bad `from` or `to`, and a `to` before `from`. Other routes ignore names that they don't take.
- A person has one role, and can hold grants in any. They have at most 100 grants and 500 arrangements. A grant has at most a trillion options, 600 months, 100 accelerations and 200 exercises.
