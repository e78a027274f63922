# Notes

## Open questions
SPEC.md doesn't settle these. Each says what the service does until the owner decides.

- **May a write that's held up across midnight change that day's `excused`?** Yes, since it counts for
  the day on which it was checked. So a report from those seconds can lack an entry that later ones
  have, or have one that they lack. The alternative is to make reports wait for such writes.

## What must always hold
1. A restaurant is never faulted under a standard that hadn't reached it.
2. A past opening is judged by what applied then. Nothing recorded later changes its list or its
   verdict, except that headquarters may record that the restaurant was closed.
3. A task appears once per machine per day, and is recorded as done at most once.
4. A periodic job is due by when it was last done to that machine. A revision inherits that date
   unless it's new work, and a replacement machine starts its own history.
5. Nobody is faulted for a closed day, a waived task, a machine that wasn't there, or a day that
   isn't over. All other work that was due and not done is reported.
6. A manager reaches only their own restaurant, and an inspector only their own region. Only an
   inspector grants a waiver, and only headquarters sets a standard.
7. A replacement that's called off takes no task off any list. Calling one off, or on again, never
   changes a day that's over. README.md has the exception for older records.
8. A token that's been revoked or replaced is refused from then on, even in a request that was still
   being sent.
9. Swapping one order for another never brings back a machine that was replaced by then, and never
   changes a day that's over. README.md has the rule for older swaps.
10. Nobody can take work off the running day by closing it or removing a machine without that being
    reported, and a finished day's entries never change.

## Other rules
- An opening is over at midnight in the restaurant's time zone. There are no opening hours.
- Work, arrivals, removals and waivers can't be dated on a day that's over, so a forgotten tick stays
  a miss. Only a closure can, and only by headquarters.
- A write that's held up across midnight counts for the day on which it was checked, even if it's
  saved some seconds later. So a rollout can reach a day that has just begun. If it's new work, a tick
  from those seconds has to be undone and made again.
- A restaurant can't change its region or time zone, since its past is judged by them.
- A periodic job with no history, as for new work or a new machine, is due on the first day that it
  applies. Earlier history can't be imported.
- Closed and waived days don't stop a job's clock. A job that falls due in them is on the first list
  after them.
- A waiver is for the procedure, so it outlasts a revision, even one that's new work.
- A rollout or a withdrawal can't start, or be canceled, on a day that has begun at any restaurant
  that its region already tracks. So it starts tomorrow at the earliest, unless there's none yet.
- A restaurant's or a machine's first day may be today, and its tasks are then owed today. If it
  comes after the opening, give tomorrow.
- Each rollout of a procedure to a region starts after the one before, and never has an older
  revision. To go back, publish the old text as a new revision.
- A region that skips a revision that was new work still starts that work afresh.
- A shorter interval never makes a job due before the revision arrived. A job that was already due,
  and still is, keeps its due date.
- A procedure that's withdrawn and rolled out again keeps its history, unless it's new work.
- A procedure's name and kind of equipment are fixed. To change them, withdraw it and add another.
- Any job that applies today may be completed, even if it's early, waived or on a closed day. Its
  next due date counts from then.
- A replacement ends the old machine's service the day before its own first day. It doesn't get a
  waiver that named the old machine. A last day that a manager then gives the old machine overrules
  it, even a later one, so both can be in service. That lasts until the manager calls it on again,
  and not just until it's called off once more, or an order that had displaced it is.
- A machine can't be taken out of a day on which work on it was recorded, and a day with recorded
  work can't be closed. Once a closed day is over, nobody can reopen it.
- Until midnight a manager may close the running day, after undoing any ticks, or end a machine's
  service as of yesterday.
- An order that's called off on its first day brings the old machine back. If another then takes its
  place that day, the old machine is in `excused` too. It isn't if the other is recorded first.
- A last day that's before the first calls off a machine's arrival or a closure.
- A revoked waiver still covers the rest of that day. To extend a waiver, grant another.
- Daily tasks have overdue stretches too. Closed and waived days neither end a stretch nor count in
  it. It lapses if the job stops being due without being done, even on a closed day.
- A closed day's list only has the work that was done, and nothing `upcoming`.
- A list for a future day supposes that nothing more is done before then.
- A restaurant that the caller can't see gets 404. A manager may still learn how many records other
  restaurants have, from the gaps between ids.
- There's no limit on how fast an account may write. Each write with a new `Idempotency-Key` keeps
  about 650 bytes for a day.
- No route erases a table or renames a machine, but Postgres needn't refuse either.
- An interval is at most 3,660 days, and the report on waivers looks at most 366 days ahead. A
  restaurant can have 1,000 machines, 10,000 closures and 10,000 waivers, including past ones.
