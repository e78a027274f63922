# Notes

## Open questions
None.

## What must always hold
1. A restaurant is never faulted under a standard that hadn't reached it.
2. A past opening is judged by what applied then. Nothing recorded later changes its list or its
   verdict, except that headquarters may record that the restaurant was closed.
3. A task appears once per machine per day, and is recorded as done at most once.
4. A periodic job is due by when it was last done to that machine, as a completion or a credit says.
   A revision inherits that date unless it's new work, and a replacement machine starts its own history.
5. Nobody is faulted for a closed day, a waived task, a machine that wasn't there, or a day that
   isn't over. All other work that was due and not done is reported.
6. A manager reaches only their own restaurant, and an inspector only their own region. Only an
   inspector grants a waiver, and only headquarters sets a standard.
7. A replacement that's called off takes no task off any list. Calling one off, or on again, never
   changes a day that's over. README.md has the exception for older records.
8. A token that's been revoked or replaced is refused from then on, even in a request that was still
   being sent.
9. Swapping one order for another never brings back a machine that was replaced by then, and never
   changes a day that's over. README.md has the rule for older swaps.
10. Nobody can take work off the running day by closing it or removing a machine without that being
    reported, and a finished day's entries never change.
11. Recording or revoking a credit changes nothing in a finished day's list, or in a report on
    finished days.
12. Nobody is faulted within a job's lead time while it has no history, or within the interval after a
    credit that counts. All other work that's owed and not done is still reported.
13. A manager can't credit their own restaurant, and no credit passes to another machine or to new work.
14. Only headquarters moves a restaurant, and only one region's inspectors can reach it at any moment.
15. A move changes no other restaurant's lists or reports.
16. Confirming the last day of a machine that isn't called off never changes any list, then or later.
17. No new waiver covers more than 366 days.

## Other rules
- An opening is over at midnight in the restaurant's time zone. There are no opening hours.
- Work, arrivals, removals and waivers can't be dated on a day that's over, so a forgotten tick stays
  a miss, though a credit can stop further ones. Only a closure can be, and only by headquarters.
- A write that's held up across midnight counts for the day on which it was checked, even if it's
  saved some seconds later. So a rollout or a move can reach a day that has just begun. If it changes
  the work, a tick from those seconds has to be undone and made again. Such a write can also change that
  day's `excused`, or give a credit that day as its first or last. Reports don't wait for it.
- A restaurant can't change its time zone, since its past is judged by it.
- A restaurant that's moved before its first day never follows the old region. One that's moved on its
  first day follows it for that day.
- A standard that a move brings arrives on the restaurant's first day under the new region, however
  long that region has had it. Lead times and shorter intervals go by that day.
- Work that a move brings back has the completions, the credits and the start of its lead time that it
  had before. A procedure that the new region lacks is as good as withdrawn.
- New work doesn't count for the older work that a move brings back. That goes by when it was itself
  last done, so it may be due on the first day there, unless it's credited or waived.
- Each replacement gets its lead time, and no inspector has to confirm it.
- A job with no completion, and no credit that counts, is due `lead_days` after the first day on which
  its work applied to that machine. Closures, waivers, withdrawals and revisions of the same work
  neither move that day nor pause the count. Each day goes by its own revision's lead time.
- A credit counts from the day that it's recorded through the day that it's revoked, under each
  revision of the same work. It's history, so an old one can end a lead time early.
- A credit never adds a task to the day on which it's recorded. A job that it would make due shows as
  due tomorrow, even if the credit is revoked that day.
- A credit isn't a completion. It marks no day `done`, and blocks no closure or removal.
- A credit may name a machine that has gone or is called off, or a revision that was never rolled out.
- A `due_on` is null if a lead time would put it after the year 9999.
- Closed and waived days don't stop a job's clock. A job that falls due in them is on the first list
  after them.
- A waiver is for the procedure, so it outlasts a revision, even one that's new work.
- A rollout or a withdrawal can't be added or canceled if it starts on or before a day that any
  restaurant has begun under its region, even one that has since moved away. So it starts tomorrow at
  the earliest, unless no restaurant follows that region today.
- A restaurant's or a machine's first day may be today, and its tasks are then owed today. If it
  comes after the opening, give tomorrow.
- Each rollout of a procedure to a region starts after the one before, and never has an older
  revision. To go back, publish the old text as a new revision.
- A region that skips a revision that was new work still starts that work afresh.
- A shorter interval or lead time never makes a job due before the revision arrived. One that falls due
  because a credit began or ended has the first day on which it's due as its date. A job that was
  already due, and still is, keeps its due date.
- A procedure that's withdrawn and rolled out again keeps its history, unless it's new work.
- A procedure's name and kind of equipment are fixed. To change them, withdraw it and add another.
- Any job that applies today may be completed, even if it's early, waived or on a closed day. Its
  next due date counts from then.
- A replacement ends the old machine's service the day before its own first day. It doesn't get a
  waiver that named the old machine. Another last day that a manager then gives the old machine
  overrules it, even a later one, so both can be in service. That lasts until the manager takes that
  day back or calls the replacement on again, and not just until it's called off once more, or an
  order that had displaced it is.
- A machine can't be taken out of a day on which work on it was recorded, and a day with recorded
  work can't be closed. Once a closed day is over, nobody can reopen it.
- Until midnight a manager may close the running day, after undoing any ticks, or end a machine's
  service as of yesterday.
- An order that's called off on its first day brings the old machine back. If another then takes its
  place that day, the old machine is in `excused` too. It isn't if the other is recorded first.
- A last day that's before the first calls off a machine's arrival or a closure.
- A revoked waiver still covers the rest of that day. To extend a waiver, grant another.
- A restaurant has no standard before its first day. So a waiver isn't reported as ending if its
  procedure is withdrawn before the restaurant opens.
- Daily tasks have overdue stretches too. Closed and waived days neither end a stretch nor count in
  it. It lapses if the job stops being due without being done, even on a closed day. It's `credited`
  instead if it would have gone on but for credits recorded that day, unless the work was also done.
- A closed day's list only has the work that was done, and nothing `upcoming`.
- A list for a future day supposes that nothing more is done before then.
- A restaurant that the caller can't see gets 404. A manager may still learn how many records other
  restaurants have, from the gaps between ids.
- A `HEAD` is refused for an unknown query name, as its `GET` is. A write's query is ignored.
- There's no limit on how fast an account may write. Each write with a new `Idempotency-Key` keeps
  about 650 bytes for a day.
- No route erases a table or renames a machine, but Postgres needn't refuse either.
- An interval is at most 3,660 days, and the report on waivers looks at most 366 days ahead. A
  restaurant can have 1,000 machines, 10,000 closures, 10,000 waivers and 10,000 credits, including
  past ones.
