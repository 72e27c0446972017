# Reviews

## 2027-01-07, at 79973aa
**No bug was found.**

### What was tried
All of it went through the running server, on Postgres 15.
- About 200 random histories of up to 90 changes, against a new model written from README.md. They favored month ends, and dates within a day of another. Every receipt, hold, approval, statement, schedule and page of `/lapsing` agreed.
- Mistyped and repeated fields and query names, odd numbers, dates and names, and both ends of the calendar. A date in the year 0 can be asked about, but gets 400 if it's saved.
- A stranger, a colleague, the operator, a demoted administrator and a revoked token.
- Eight copies of one exercise at once, with and without a key. An exercise against new leave, an approval against a rejection and a departure, and 32 writers at once.
- Killing the server among 600 exercises, and sending them all again with their keys. Each was saved and logged once.
- A milestone shared by 1,500 people with 25 exercises each. Holding and approving its removal took 0.7 s each.
- README.md's example.

### For the owner to decide
Each of these follows NOTES.md, but could hurt someone. The worst is first, and those that a ticket has settled are left out. Unless it says otherwise, Eve has 4,800 options from 2022-01-01, monthly over 48 months with a 12-month wait.

1. **Should a late exercise's options be open to a second exercise?** Eve exercises 4,800 on 2026-06-01. An `expires_on` of 2026-05-31 is held and approved. Another exercise of 4,800, dated 2026-05-31, gets 201. An administrator then removes the expiry, which applies at once. She now has 9,600 exercised on a grant of 4,800, all in time, and 4,800 `overexercised`. Neither of the last two steps warns anyone or needs a director, though rule 5 says that nobody exercises the same options twice.
2. **May a director certify a milestone for their own gain, alone?** A director's grant of 4,800 from 2026-01-01 names a milestone for all of it. They leave on 2027-01-02, with 1,200 earned and 3,600 forfeited. On 2027-01-07, before the operator has ended their role, they certify it for 2027-01-01. That applies at once, and they have 4,800 exercisable.
3. **Who clears a hold on the only director's record?** That director exercised 1,200 on 2023-01-01, and an administrator enters unpaid leave on 2022-06-01 by mistake. It's held. The director gets 403 `own_record` for rejecting it, and its author gets 403 too. All of the director's exercises get 409 `awaiting_director` until the operator makes a second director.
4. **Should an employee be able to see a decided change to a certification?** Eve's grant has 1,000 for a milestone certified for 2022-09-01, and she exercised 2,200 on 2023-01-01. Its removal is held, and is in her `holds`. Once it's approved, she has 1,000 `overexercised` on that date, and neither `holds` nor her `/changes` shows why, or who did it. A removal that isn't held never shows in either, though it lowers what she has earned.
5. **Should a new grant to someone who has left be refused?** Eve left on 2024-01-01, and is hired again. A grant on her old record from 2025-01-01 gets 201 with no warning, and is all forfeited. Removing the departure to mend that applies at once, and gives back the 2,400 that her first grant had forfeited.
