# Reviews

## 2027-01-08, after moves between regions (f57bc06)
No bug was found.

### What was tried
All of it was over HTTP, on the server under `stet run`. Days were made to pass by shifting the saved dates.
- 49 random histories of 40 days, with about 1,000 moves among three regions, and rollouts, withdrawals,
  new work, lead times, credits, waivers, closures and replacements. All 9,800 lists and 15,680 reports
  matched a separate model, and after each move only the new region's inspector got in.
- Odd names, time zones, ids and page cursors, the years 1 and 9999, and swapped and called-off orders.
- No token, a wrong one, and an `Idempotency-Key` repeated at once, by another caller and after a move.
- Up to 64 callers at once: ticks, the same tick, a tick against a closure or a removal, and moves.
- Killing the server during 2,000 keyed writes, and sending them all again. None was lost or doubled.
- 10,000 restaurants with 200,000 waivers, and one with 1,000 machines and ten years of misses.

### Gaps for the owner to decide
Each was seen. None breaks a rule in README.md or NOTES.md, but each could hurt someone.
1. **A manager can shed work unreported, by acting a day ahead.** A fryer with a daily job was given
   today as its last day. Five days later `missed` and `excused` were both empty. So they were after a
   closure from tomorrow, and after "replacing" the fryer with a machine of another kind. Only the
   lists of machines and closures show it. Should a report show these too?
2. **A mistaken closure by headquarters hides misses for good.** One that began 400 days ago, as a slip
   in the year would, took all five misses off the report, with no `excused` entry. Calling it off got
   409 `day_is_over`. It's only accepted if no work at all was recorded on those days.
3. **A move can fault a restaurant that's up to date** (the open question in NOTES.md). It did a 14-day
   job under revision 2, which is new work, and moved that day to a region on revision 1. The job was
   due the next day, and was then a miss.
4. **A lead time runs on while the restaurant is elsewhere.** It had a job with a lead time of 10 days
   for one day, spent 20 in a region without that job, and moved back. The job was due on its first day back.
5. **A waiver needn't be temporary.** One that ends on 9999-12-31 got 201, and covered a later revision
   that was new work. It isn't among the ending waivers, and headquarters gets 403 on revoking it.
6. **An old credit costs a lead time.** One dated a year ago brought a due date forward from ten days
   ahead to tomorrow.
7. **A rollout that's held up across midnight can undo a tick.** With new work held up by a lock while
   the day was made to turn, a task went from `done` back to `to_do`. Ticking it again got 409
   `already_recorded`, which doesn't say to undo the first tick. Left alone, it became a miss.
8. **The overdue report slows with each move.** With 3,000 jobs that were never done in ten years, it
   took 3 s with no moves, 6 s with 40 and 12 s with 120, and got 504 after 30 s with 240. With 300
   jobs and 240 moves it took 2 s. No real restaurant is likely to reach the limit.
9. **Postgres allows `truncate`.** `truncate completion`, as the service's own database user, turned a
   finished day's done task into a miss.

### What README.md calls proved
Each line was read against its claims, and no rule had to be withdrawn. The line on a day's `tasks` had
lost its first words, and is restored. The proviso on a stretch's start now names held-up moves too. The
list of what's only tested now has filing each record under its job, and a task's names and instructions.
