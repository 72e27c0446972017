# Notes

## Open questions
SPEC.md is silent on these. Each says what the service does until the owner decides.
- **Does part-time work extend the waiting period?** No, since the spec says that only of unpaid leave. It slows earning, so a year at half time serves a one-year wait and earns six months' options.
- **What happens to exercised options once a director approves a correction that undoes them?** The exercise stays on record, and the options that are no longer earned are shown as `overexercised`. Later earning covers those first. Buying shares back is left to the company.
- **What does a milestone accelerate?** Each grant names a number of options for it. They come off the end of the schedule, so the other installments keep their dates and sizes.
- **Do a leaver's earned options lapse, or does the reason for leaving matter?** No. There's no deadline to exercise, and a departure accelerates nothing.
- **May officers act on their own options?** No. An administrator can't change their own record, and a director can't decide a correction to theirs. Milestones are the whole company's, so any director may certify one or decide a correction to one.

## Rules that must always hold
1. My earned, unearned and forfeited options are whole numbers that add up to my grant, on every date.
2. I earn nothing before my waiting period is served, and each day of unpaid leave extends it by a day.
3. Time never takes away what I've earned. If I leave, I keep exactly what I had earned that day.
4. My projected schedule agrees with what I'm shown for any date.
5. Nobody exercises options that they haven't earned, or the same options twice.
6. No correction undoes options that I've exercised, unless a director approves it.
7. Other employees can't see my options. Only administrators enter them, and only directors certify milestones.
