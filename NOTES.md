# Notes

## Open questions
None.

## What must always hold
Comments in src/ cite some of these by number.

### Judging a day
1. A restaurant is never faulted under a standard that hadn't reached it.
2. A finished day is judged by what applied then. Nothing that's recorded, revoked, swapped or called
   off or on later changes its list, its `excused` entries or a report on finished days. The one
   exception is that headquarters may record that the restaurant was closed.
3. A task appears once per machine per day, and is recorded as done at most once.
4. A periodic job is due by when it was last done to that machine, as a completion or a credit says.
   A revision inherits that history. None of it passes to new work or to another machine, even a
   replacement.
5. Nobody is faulted for a closed day, a waived task, a machine that wasn't there, or a day that isn't
   over. Nor are they within a job's lead time while it has no history, or within the interval after a
   credit that counts. All other work that was due and not done is reported.
6. Nobody can take work off the running day by closing it or removing a machine without that being
   reported.

### Machines
7. A replacement that's called off takes no task off any list. README.md has the exception for older
   records.
8. Swapping one order for another never brings back a machine that was replaced by then. README.md has
   the rule for older swaps.
9. Confirming the last day of a machine that isn't called off never changes any list, then or later.

### Moves and waivers
10. A move changes no other restaurant's lists or reports.
11. No new waiver covers more than 366 days.

### Access
12. Everyone keeps to their role. A manager reaches only their own restaurant, and can't credit it. An
    inspector reaches only their own region, and only one region's inspectors can reach a restaurant at
    any moment. Only an inspector grants a waiver, and only headquarters sets a standard or moves a
    restaurant.
13. A token that's been revoked or replaced is refused from then on, even in a request that was still
    being sent.

## Other rules
These are the ones that neither SPEC.md nor README.md gives.

### Days and lists
- Work, arrivals, removals and waivers can't be dated on a day that's over, so a forgotten tick stays
  a miss, though a credit can stop further ones.
- A write that's held up across midnight counts for the day on which it was checked, even if it's
  saved some seconds later. So a rollout or a move can reach a day that has just begun. If it changes
  the work, a tick from those seconds has to be undone and made again. Such a write can also change that
  day's `excused`, or give a credit that day as its first or last. Reports don't wait for it.
- A restaurant's or a machine's first day may be today, and its tasks are then owed today. If it
  comes after the opening, give tomorrow.
- A list for a future day supposes that nothing more is done before then.

### Procedures and rollouts
- A procedure's name and kind of equipment are fixed. To change them, withdraw it and add another.
- A rollout or a withdrawal can't be added or canceled if it starts on or before a day that any
  restaurant has begun under its region, even one that has since moved away. So it starts tomorrow at
  the earliest, unless no restaurant follows that region today.
- Each rollout of a procedure to a region starts after the one before, and never has an older
  revision. To go back, publish the old text as a new revision.
- A region that skips a revision that was new work still starts that work afresh.
- A procedure that's withdrawn and rolled out again keeps its history, unless it's new work.

### Due dates
- Any job that applies today may be completed, even if it's early, waived or on a closed day. Its
  next due date counts from then.
- Closed and waived days stop neither an interval nor a lead time. A job that falls due in them is on
  the first list after them.
- Withdrawals and revisions of the same work neither restart a lead time nor pause it. Each day goes by
  its own revision's `lead_days`.
- A shorter interval or lead time never makes a job due before the revision arrived. One that falls due
  because a credit began or ended has the first day on which it's due as its date. A job that was
  already due, and still is, keeps its due date.
- A `due_on` is null if a lead time would put it after the year 9999.

### Moves
- A restaurant that's moved before its first day never follows the old region. One that's moved on its
  first day follows it for that day.
- A standard that a move brings arrives on the restaurant's first day under the new region, however
  long that region has had it. Lead times and shorter intervals go by that day.
- A procedure that the new region lacks is as good as withdrawn. Work that a move brings back has the
  completions, the credits and the start of its lead time that it had before. New work that was done
  meanwhile doesn't count for it, so it may be due on the first day back, unless it's credited or waived.

### Machines
- A replacement doesn't get a waiver that named the old machine.
- A replacement stays overruled until the manager takes the old machine's last day back or calls the
  replacement on again. Calling it off once more doesn't end that, and nor does calling off an order
  that had displaced it.
- Until midnight a manager may end a machine's service as of yesterday, unless work on it was recorded
  today.
- An order that's called off on its first day brings the old machine back. If another then takes its
  place that day, the old machine is in `excused` too. It isn't if the other is recorded first.

### Closures
- A day with recorded work can't be closed, so a manager has to undo today's ticks before closing it.
- A last day that's before the first calls a closure off.
- A closed day's list only has the work that was done, and nothing `upcoming`.

### Waivers and credits
- A waiver is for the procedure, so it outlasts a revision, even one that's new work.
- A revoked waiver still covers the rest of that day.
- A waiver or a credit may name a machine that has gone or is called off. A credit may also name a
  revision that was never rolled out.
- A credit isn't a completion. It marks no day `done`, and blocks no closure or removal.
- A job that today's new credit would make due shows as due tomorrow, even if the credit is revoked today.

### Reports
- Daily tasks have overdue stretches too. Closed and waived days neither end a stretch nor count in
  it. It lapses if the job stops being due without being done, even on a closed day. If the work is
  both done and credited on one day, it ends as `done`.
- A restaurant has no standard before its first day. So a waiver isn't reported as ending if its
  procedure is withdrawn before the restaurant opens.

### Requests
- A restaurant that the caller can't see gets 404.
- A `HEAD` is refused for an unknown query name, as its `GET` is. A write's query is ignored.
- A query name that's given twice gets 400. An empty one gets 400 `unknown_name`, with no `field`.
- There's no limit on how fast an account may write. Each write with a new `Idempotency-Key` keeps
  about 650 bytes for a day.
