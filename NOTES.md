# Notes

## Open questions
- Should a tab or a no-break space at the end of a milestone's name count as a space, for `name_taken`? Today only the plain space does, so "Prototype" followed by either is another name.

## Rules that must always hold
1. My earned, unearned and forfeited options are whole numbers that add up to my grant, on every date.
2. I earn nothing before my waiting period is served, and each day of unpaid leave extends it by a day.
3. Time never takes away what I've earned. If I leave, I keep exactly what I had earned that day.
4. My projected schedule agrees with what I'm shown for any date.
5. Nobody exercises options that they haven't earned, or options that another exercise on record has taken, even a late one.
6. No correction undoes options that I've exercised, unless a director approves it.
7. Other employees can't see my options. Only administrators enter them, and only directors certify milestones.
8. Whole months at one percent earn that percent of those months' work, whatever day my grant starts.
9. Working a lower percent never earns me anything sooner, and never extends my waiting period.
10. A hold's `for_good` is never more than its `options`.
11. An approval does just what the hold showed, to grants that nothing has changed since. That includes any certification that they depend on, before or after the correction.
12. Apart from a certification, no correction undoes my exercised options on one person's word alone.
13. No exercise dated after my deadline is accepted, and nothing of mine lapses on or before it.
14. On every date, `earned` plus `overexercised` equals `exercised` plus `exercisable` plus `lapsed`.
15. No correction undoes my exercised options by making them late, unless a director approves it.
16. If an exercise of mine would get `awaiting_director`, my statement lists the change that's in the way.
17. A change that's waiting alters none of my figures.
18. I can see every change to the certification of my milestones, and nothing of a colleague's grants.

## Other rules
- Part-time work slows earning, but only unpaid leave extends the waiting period. So a year at half time serves a one-year wait and earns six months' options.
- Unpaid leave isn't "a lower percent" in rule 9. It moves the later anniversaries, so it can earn an installment a few days sooner than a very low percent would. With a start on 2025-02-01 and no wait, February on leave earns the first month on March 29, and February at 1% earns it on April 1.
- Earning stops when a grant expires, so rule 8 is about the months up to then. Lapsed options still count as earned, so rule 3 holds for them.
- Rule 7 allows gaps in ids. They count up across the company, so the gaps between my own show how many grants, arrangements, exercises or changes were entered meanwhile, though not whose, or their dates or sizes.
- Rule 7 also allows what rules 16 and 18 need. If a correction to a milestone that my grant names is or was held, I can tell from its status that somebody's exercised options were at stake, though not whose, or how many.
- An exercise stays on record even if its options are no longer earned, as when a director approves a correction that undoes them. The shortfall is shown as `overexercised`, and later earning covers it first, unless the exercise is dated after the deadline. Buying shares back is left to the company.
- Each grant names the number of options that a milestone accelerates. They come off the end of the schedule, so the other installments keep their dates and sizes.
- The reason for leaving doesn't matter, and a departure accelerates nothing.
- An exercise that a correction has made late uses no earned options in a statement or in `/lapsing`. So its options are shown as `exercisable` through the deadline, and then as `lapsed`, though no new exercise can take them. If the deadline is extended to cover it, it uses earned options again.
- If an earlier build let options be exercised twice, both exercises stay on record, so `exercised` may be more than the grant.
- An exercise that's late gets `in_future` or `awaiting_director` if either applies, and otherwise `lapsed`.
- A grant or a departure is saved whole, so leaving out `expires_on`, `window_days` or `exercise_until` removes it. One that has no value is left out of replies, as an arrangement's `ends_on` is.
- `/lapsing` follows the records as they stand, so for a deadline that's still to come, `options` includes what's projected to be earned by then.
- An administrator can't change their own record, and a director can't decide a correction to theirs. Milestones are the whole company's, so any director may certify one or decide a correction to one, even if their own grant names it.
- In rule 12, a person is an id. It's for the operator to see that nobody holds two people's tokens.
- The operator, whose token is a setting, manages people, roles and tokens, and has no routes for options. A person has one role, and can hold grants in any.
- Today is the date in UTC. An exercise or a certification can't be dated later. Arrangements and departures can, and the projected schedule follows them. It ignores milestones that aren't certified.
- A day's work counts once the day is over, so a full-time installment falls on the monthly anniversary, or on the last day of a month that's too short. Someone who leaves on that day keeps it.
- Paid leave isn't entered, and counts as usual. Unpaid leave may interrupt a part-time spell, but two arrangements of one kind can't overlap (409 `overlap`).
- A milestone counts if it's achieved during leave, or before the grant starts, but not after a departure or the grant's expiry. Everyone can see the milestones.
- A departure ends all of the person's grants, even those that start later. Only a new grant gets `already_left`, so entering a departure or correcting a grant can still forfeit all of one. A departure doesn't end their token or their role, which is the operator's job.
- An employee sees a future departure as soon as it's entered, in their schedule and the log.
- An administrator enters exercises, and an employee doesn't. One that's entered late can't use options that a later one needs (409 `not_earned`).
- A statement ignores exercises after its date, so a past date's `exercisable` may include options that have been exercised since.
- A correction is held even if it only makes an exercise too early, and the options have been earned since. Removing an exercise, or a grant that has one, is always held. One administrator may remove a grant that has none, even if it's fully earned.
- A loss is judged on every date, past or future. So on an overexercised grant, a change is held if it would raise `overexercised` on any of them. That includes new leave or a departure that comes before the shortfall is made up.
- `for_good` is judged on 9999-12-31, where the calendar ends, so leave that has no end yet can undo options for good. Like `options`, it leaves out a shortfall that the grant already had.
- A change that makes an exercise late applies at once if all of that exercise is already undone for good, since a director has approved that loss. That's so even if the loss came from leave with no end yet. Entering the end then no longer makes up that exercise, unless the deadline is extended too.
- A change that makes options lapse, or stop being lapsed, isn't held unless it undoes an exercise. So one administrator can shorten a window, even into the past.
- A director's own change to a certification is held like any other.
- `holds` and an employee's log go by the milestones that the person's grants name now, whichever grants a change's `undoes` lists. So once none of them names a milestone, its changes are no longer shown. An employee's `undoes` still has a grant of theirs that has since been removed.
- While a correction is held, its row can't be corrected again, and nothing is exercised on that person's grants, or on those that name that milestone (409 `awaiting_director`).
- A change puts a hold out of date even if it alters no figure, as when a grant is saved again as it was. The hold goes on blocking exercises and corrections until it's rejected.
- An approval's reply works out `undoes` afresh, so it has a `for_good` even if the hold's is null. The log keeps the null.
- If an earlier build approved a correction that's older than a hold, the log's times say whether that came before the hold or after it. A tie counts as after.
- The database refuses some edits by hand too. An exercise can't be altered, or deleted without an approval in the log. The log can't be altered or deleted, except to decide a hold.
- In a name, white space is any of Unicode's spaces, tabs or line breaks, or a zero-width one. A name is saved as it's sent. Those on record stay as they are, even if they'd now be refused, but a person with such a name needs another before their role can change.
- A grant has at most a trillion options, 600 months, 100 accelerations and 200 exercises. A person has at most 100 grants and 500 arrangements.
