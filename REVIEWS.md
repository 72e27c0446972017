# Reviews
The bug that these found has since been fixed, and the owner has settled all of their questions. README.md and NOTES.md say what holds today.

## 2027-01-07, at 79973aa
**No bug was found.**

### What was tried
All of it went through the running server, on Postgres 15.
- About 200 random histories of up to 90 changes, against a new model written from README.md. They favored month ends, and dates within a day of another. Every receipt, hold, approval, statement, schedule and page of `/lapsing` agreed.
- Mistyped and repeated fields and query names, odd numbers, dates and names, and both ends of the calendar. A date in the year 0 can be asked about, but gets 400 if it's saved.
- A stranger, a colleague, the operator, a demoted administrator and a revoked token.
- Eight copies of one exercise at once, with and without a key. An exercise against new leave, an approval against a rejection and a departure, and 32 writers at once.
- Killing the server among 600 exercises, and sending them all again with their keys. Each was saved and logged once.
- A milestone shared by 1,500 people with 25 exercises each. Holding and approving its removal took 0.7 s each.
- README.md's example.

### For the owner to decide
Each of these follows NOTES.md, but could hurt someone. The worst is first, and those that a ticket has settled are left out. Unless it says otherwise, Eve has 4,800 options from 2022-01-01, monthly over 48 months with a 12-month wait.

1. **Should a late exercise's options be open to a second exercise?** Eve exercises 4,800 on 2026-06-01. An `expires_on` of 2026-05-31 is held and approved. Another exercise of 4,800, dated 2026-05-31, gets 201. An administrator then removes the expiry, which applies at once. She now has 9,600 exercised on a grant of 4,800, all in time, and 4,800 `overexercised`. Neither of the last two steps warns anyone or needs a director, though rule 5 says that nobody exercises the same options twice.
2. **May a director certify a milestone for their own gain, alone?** A director's grant of 4,800 from 2026-01-01 names a milestone for all of it. They leave on 2027-01-02, with 1,200 earned and 3,600 forfeited. On 2027-01-07, before the operator has ended their role, they certify it for 2027-01-01. That applies at once, and they have 4,800 exercisable.
3. **Who clears a hold on the only director's record?** That director exercised 1,200 on 2023-01-01, and an administrator enters unpaid leave on 2022-06-01 by mistake. It's held. The director gets 403 `own_record` for rejecting it, and its author gets 403 too. All of the director's exercises get 409 `awaiting_director` until the operator makes a second director.
4. **Should an employee be able to see a decided change to a certification?** Eve's grant has 1,000 for a milestone certified for 2022-09-01, and she exercised 2,200 on 2023-01-01. Its removal is held, and is in her `holds`. Once it's approved, she has 1,000 `overexercised` on that date, and neither `holds` nor her `/changes` shows why, or who did it. A removal that isn't held never shows in either, though it lowers what she has earned.
5. **Should a new grant to someone who has left be refused?** Eve left on 2024-01-01, and is hired again. A grant on her old record from 2025-01-01 gets 201 with no warning, and is all forfeited. Removing the departure to mend that applies at once, and gives back the 2,400 that her first grant had forfeited.

## 2027-01-08, at 8b861a0
**One bug was found.**

### The bug: a day's delay is held, and approving it delays the options by ten months
Eve has 4,800 options from 2022-01-01, monthly over 48 months with a 12-month wait, and 1,000 of them for milestone 1. Milestone 1 is certified for 2022-09-01, and milestone 2 for 2023-01-02. She exercised 2,200 on 2023-01-01, and left on 2024-01-01.

1. An administrator saves her grant with milestone 2 in place of milestone 1. That's held, with `options` 1,000 and `for_good` 0. If it's approved now, she's overexercised for one day, and keeps 3,400.
2. While it waits, a director removes milestone 2's certification. That applies at once.
3. Another director approves the hold.

**The right answer** is 409 `out_of_date`, with nothing changed. Rule 11 says that an approval does just what the hold showed, and README.md says that a change to the certification of a milestone that the grant names puts a hold out of date. The grant that's being approved names milestone 2. If it also named it before the correction, step 3 does get that 409.

**What the program did:** step 3 got 200. Eve is overexercised until 2023-11-01, and keeps only 2,400.

Two variants also got 200, and there the hold's own figures were wrong:
- **It undid less than it showed.** Eve left on 2023-01-01, and milestone 2 isn't certified, so step 1 is held with 1,000 and 1,000. Step 2 certifies it for 2022-09-01. The approval's `undoes` is `[]`, and she loses nothing, but the log still says that a director approved undoing 1,000 for good. README.md says that an approval undoes "exactly what its hold showed, and not less".
- **A delay became a loss for good.** Eve left on 2023-02-01, and the build at d269b27 held step 1, so it has no `for_good`. After an upgrade and steps 2 and 3, 900 of her exercised options are undone for good.

### What else was tried
All of it went through the running server, on Postgres 15. The large records were filled in by SQL.
- Upgrading the databases of three earlier builds, with seven or eight holds waiting in each, and a key that was used before the upgrade.
- Five races across two copies of the server, 100 times each. Among them were removing two certifications when an exercise needs either, and a grant's first exercise against its removal. Each ended as if one request came first.
- Cutting database connections at random among 400 exercises, which were retried with their keys on either copy. Each was saved and logged once.
- One key with another body, route or caller, and after a demotion. Paging across both copies, and odd cursors and limits.
- Shared milestones whose holders have many grants, arrangements or exercises.

### For the owner to decide
1. **Should one administrator be able to remove a grant that's fully earned?** With 4,800 earned and none exercised, `DELETE /grants/:id` applies at once, and the holder has nothing. It's in their log, and README.md names this gap.
2. **Must earlier builds be stopped before an upgrade?** README.md doesn't say so. A copy from before there were deadlines went on serving beside today's. It offered 3,600 options on a grant that had expired, and exercising one got 500.
3. **Should an upgrade that changes what's earned put waiting holds out of date?** The build at aad8ef1 held half time from 2025-03-01 as undoing 100, of 600 that were exercised on 2026-03-01. Today's build approved it and undid none, but the log still says 100.
4. **How many may share a milestone?** No quota limits that, and past some size it can't be certified. These sizes are beyond a startup's. Each grant here has an exercise. With 4 grants and 260 arrangements each, 300 people took 0.3 s, and 1,000 got 500 for lack of memory. So did 40 people with 100 grants and 500 arrangements each. With 2 grants each, 20,000 people got 503 after 5 s.
5. **Should an empty `person_id` or `status` on `/changes` get 400, as an empty `on` does?** Today it's ignored, so a director gets the whole log.
