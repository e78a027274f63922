# Reviews

## 2027-01-08, after moves between regions (f57bc06)
No bug was found.

### What was tried
All of it was over HTTP, on the server under `stet run`. Days were made to pass by shifting the saved dates.
- 49 random histories of 40 days, with about 1,000 moves among three regions, and rollouts, withdrawals,
  new work, lead times, credits, waivers, closures and replacements. All 9,800 lists and 15,680 reports
  matched a separate model, and after each move only the new region's inspector got in.
- Odd names, time zones, ids and page cursors, the years 1 and 9999, and swapped and called-off orders.
- No token, a wrong one, and an `Idempotency-Key` repeated at once, by another caller and after a move.
- Up to 64 callers at once: ticks, the same tick, a tick against a closure or a removal, and moves.
- Killing the server during 2,000 keyed writes, and sending them all again. None was lost or doubled.
- 10,000 restaurants with 200,000 waivers, and one with 1,000 machines and ten years of misses.

### Gaps for the owner to decide
Each was seen. None breaks a rule in README.md or NOTES.md, but each could hurt someone.
1. **A manager can shed work unreported, by acting a day ahead.** A fryer with a daily job was given
   today as its last day. Five days later `missed` and `excused` were both empty. So they were after a
   closure from tomorrow, and after "replacing" the fryer with a machine of another kind. Only the
   lists of machines and closures show it. Should a report show these too?
2. **A mistaken closure by headquarters hides misses for good.** One that began 400 days ago, as a slip
   in the year would, took all five misses off the report, with no `excused` entry. Calling it off got
   409 `day_is_over`. It's only accepted if no work at all was recorded on those days.
3. **A move can fault a restaurant that's up to date** (the open question in NOTES.md). It did a 14-day
   job under revision 2, which is new work, and moved that day to a region on revision 1. The job was
   due the next day, and was then a miss.
4. **A lead time runs on while the restaurant is elsewhere.** It had a job with a lead time of 10 days
   for one day, spent 20 in a region without that job, and moved back. The job was due on its first day back.
5. **A waiver needn't be temporary.** One that ends on 9999-12-31 got 201, and covered a later revision
   that was new work. It isn't among the ending waivers, and headquarters gets 403 on revoking it.
6. **An old credit costs a lead time.** One dated a year ago brought a due date forward from ten days
   ahead to tomorrow.
7. **A rollout that's held up across midnight can undo a tick.** With new work held up by a lock while
   the day was made to turn, a task went from `done` back to `to_do`. Ticking it again got 409
   `already_recorded`, which doesn't say to undo the first tick. Left alone, it became a miss.
8. **The overdue report slows with each move.** With 3,000 jobs that were never done in ten years, it
   took 3 s with no moves, 6 s with 40 and 12 s with 120, and got 504 after 30 s with 240. With 300
   jobs and 240 moves it took 2 s. No real restaurant is likely to reach the limit.
9. **Postgres allows `truncate`.** `truncate completion`, as the service's own database user, turned a
   finished day's done task into a miss.

### What README.md calls proved
Each line was read against its claims, and no rule had to be withdrawn. The line on a day's `tasks` had
lost its first words, and is restored. The proviso on a stretch's start now names held-up moves too. The
list of what's only tested now has filing each record under its job, and a task's names and instructions.

## 2027-01-08, a second look, where the first didn't (110a92b)
No bug was found.

### What was tried
All of it was on the built server and Postgres. Apart from the first line, days passed by shifting saved dates.
- A real midnight in New York, on two servers, during ticks, undos, removals, moves and half-sent requests.
  Each finished day matched its last accepted write, and a key from before midnight got its first reply.
- Upgrades from five older builds, directly and one after another, each with 1,200 random requests before
  and after. No list or last day changed, and no older build started afterward. They had no finished days.
- Two servers on one database, with 3,000 restaurants and up to 300 callers. All 30,000 ticks, 3,000 moves,
  3,000 called-off orders and 6,000 reports were answered, each in under 2 s.
- 822 database connections cut during 3,000 writes. No accepted write was lost, and none was doubled.
- A dump and restore, and 20 writes in plain SQL against Postgres's guards (see gap 8).
- A token revoked while its write waited for a lock, and 150 times while its holder kept replacing it.
- Every time zone, including Havana, where the server's date and the system's differed.
- Paging through 200,000 misses and 20,000 ending waivers, bad JSON, and misspelled fields.
- A neighbor's list while one manager ran 200 large reports at once. It took under 0.3 s.

### Gaps for the owner to decide
Each was seen, and is in addition to those above. Old, New and Other are fryers with a daily oil test.
1. **Undoing a mistaken removal forgets the replacement.** New was to replace Old in two days. The manager
   ended Old as of yesterday, and at once put that right with a null last day. Old then never ended, and had
   three misses in New's first three days. Calling an order off and on again does the same to its own replacement.
2. **Confirming a last day can take a machine off every list.** With that order, the manager gave Old the last
   day that it already showed, and then called New off. Old still ended. Five days later the list had no fryer,
   the days since were in neither `missed` nor `excused`, and bringing Old back got 409 `day_is_over`.
   Both 1 and 2 follow from a manager's last day overruling a replacement, and no reply shows that one has.
3. **A false tick stands once its day is over.** A 14-day job was ticked. The next day, undoing it got 409 even
   for headquarters, and a credit with the true, older date left the job `upcoming` for 13 more days.
4. **A slip in `is_new_work` can't be taken back.** One revision was marked as new work, and never rolled out.
   The next wasn't marked, and was. A 14-day job that had been done the day before was due, with no last day done.
5. **A machine that's back from repair can't have its history.** Three days after its last day, a null last day
   got 409 `day_is_over`. So did bringing Old back a day after its replacement failed to come.
6. **An order that's still to come can refuse to be called off.** New was to replace Old in nine days, Other
   replaced New in two, and New was called on again. After Other came, calling New off got 409 `day_is_over`.
   It worked once Old was given a last day, which the refusal doesn't suggest.
7. **Some ending waivers have nothing to chase.** These were listed as not renewed: one for a procedure that the
   restaurant's new region lacks, one for every fryer where none is left, one whose fryer leaves before it
   begins, and one for every fryer that's followed by a waiver for the only fryer.
8. **Postgres lets a revision be rewritten.** As the service's database user, one statement deleted a revision
   and inserted it again with `every_days` 1 in place of 14. Three finished days became misses. An `update` is
   refused, but README.md's list of what the guards don't stop lacks this.
9. **An older build that's left running gives wrong lists.** README.md says to stop it, but nothing does. A minute
   after a move it showed the new region's task for today, and refused the right one with 409 `no_such_task`.
10. **`/healthz` says 200 while the database is unreachable,** though a list then gets 503.
11. **A misspelled query name is ignored.** `checklist?date=` with yesterday's date got 200 with today's list.
    A misspelled name in a body gets 400.
