# Notes

## Open questions
SPEC.md doesn't settle these. Each says what the service does until the owner decides.

- **When is a periodic job first due?** With no history, as for new work or a new machine, it's due
  on the first day that it applies, and not one interval later. Earlier history can't be imported.
- **May anything be recorded late?** Work, arrivals, removals and waivers can't be dated on a day
  that's over, so a forgotten tick stays a miss. The one exception is a closure, which headquarters
  may record afterward, since a storm may keep a manager from doing so.
- **When is an opening over?** At midnight in the restaurant's time zone. There are no opening hours.
- **Do closed and waived days stop a job's clock?** No. They aren't held against the restaurant, but
  a job that falls due in them is on the first list after them.
- **Does a waiver outlast a revision?** Yes, even one that's new work. It's for the procedure.
- **Can a restaurant change its region or time zone?** No, since its past is judged by them.

## What must always hold
1. A restaurant is never faulted under a standard that hadn't reached it.
2. A past opening is judged by what applied then. Nothing recorded later changes its list or its
   verdict, except that headquarters may record that the restaurant was closed.
3. A task appears once per machine per day, and is recorded as done at most once.
4. A periodic job is due by when it was last done to that machine. A revision inherits that date
   unless it's new work, and a replacement machine starts its own history.
5. Nobody is faulted for a closed day, a waived task, a machine that wasn't there, or a day that
   isn't over. All other work that was due and not done is reported.
6. A manager reaches only their own restaurant, and an inspector only their own region. Only an
   inspector grants a waiver, and only headquarters sets a standard.
