// The rules that judge one job on one day. A job is a procedure as it's done to one machine, or to
// the restaurant itself if it needs no machine.
import json { Json }
import ./days { Day, Span }

// 1 is a daily task, and anything more is a periodic one.
pub type Interval = Int where 1 <= it <= 3660

// How many days a job that has no history is given before it's due.
pub type LeadTime = Int where 0 <= it <= 3660

// One revision of a procedure. Revisions with the same `work` share their completions, and one
// that's marked as new work has a `work` of its own.
pub data Standard { revision: Int, work: Int, every_days: Interval, lead_days: LeadTime = 0 }

// From `first_day` until the next rollout, a region follows this standard. None withdraws the
// procedure.
pub data Rollout { first_day: Day, standard: Standard? }

pub data Completion { day: Day, work: Int }

// Vouches for earlier work. It counts from the day that it's recorded through any that it's
// revoked.
pub data Credit { done_on: Day, work: Int, counts: Span } where done_on < counts.first

// All that's known about a job. No list has to be in order.
pub data Job {
  in_service: Span,  // The days when both the restaurant and the machine were there.
  rollouts: List<Rollout>,
  closed_days: Frozen<Set<Day>> = Frozen.of(Set<Day>()),  // All of a restaurant's jobs share these.
  waivers: List<Span> = [],
  completions: List<Completion> = [],
  credits: List<Credit> = [],
}

// The first of these that's true of a day is its status.
pub type Status = done | closed | not_due | waived | to_do | missed
pub Status is Json

// ## Standards

// The latest rollout that had begun by that day.
fn latest_begun(rollouts: [Rollout], day: Day) -> Rollout? {
  claim (result is none) == every rollout in rollouts { rollout.first_day > day }
  claim if result is some(found) { rollouts.has(found) and found.first_day <= day }
  claim if result is some(found) {
    every rollout in rollouts {
      rollout.first_day > day or rollout.first_day <= found.first_day
    }
  }

  // The overdue report asks this several times for each day, so it makes no list.
  latest = try rollouts.max_by(rollout => (rollout.first_day <= day, rollout.first_day))
  if latest.first_day <= day { latest } else { none }
}

// Has a restaurant follow another region's rollouts from `first_day`. Whatever that region has in
// force then arrives on that day, as if it were rolled out.
pub fn follow(edit rollouts: List<Rollout>, regional: [Rollout], first_day: Day) {
  // Each earlier day keeps its standard, and each other day has that region's, or none if it has
  // none.
  claim every day: Day {
    if day < first_day {
      latest_begun(rollouts, day) == latest_begun(old rollouts, day)
    }
  }

  claim every day: Day {
    if day >= first_day {
      latest_begun(rollouts, day)?.standard == latest_begun(regional, day)?.standard
    }
  }

  // This is all that `later_records_are_ignored` asks of rollouts. So whatever that region has had,
  // a move faults nobody for an earlier day, and lets nobody off one.
  claim every day: Day {
    if day < first_day {
      rollouts.filter(rollout => rollout.first_day <= day)
        == (old rollouts).filter(rollout => rollout.first_day <= day)
    }
  }

  rollouts.retain(rollout => rollout.first_day < first_day)
  prove every day: Day {
    if day < first_day {
      rollouts.filter(rollout => rollout.first_day <= day)
        == (old rollouts).filter(rollout => rollout.first_day <= day)
    }
  } by {
    cutting_keeps_earlier(old rollouts, first_day, day)
  }

  standard = latest_begun(regional, first_day)?.standard
  if standard != latest_begun(rollouts, first_day)?.standard {
    rollouts.push(Rollout { first_day, standard })
  }

  later = regional.filter(rollout => rollout.first_day > first_day)
  prove every day: Day {
    if day < first_day { later.filter(rollout => rollout.first_day <= day).size == 0 }
  } by {
    filter_none(later, rollout => rollout.first_day <= day)
  }

  rollouts.append(later)
}

fn Job.rollout_on(self, day: Day) -> Rollout? { latest_begun(@rollouts, day) }

// Returns none if the job didn't apply on that day.
pub fn Job.standard_on(self, day: Day) -> Standard? {
  claim result
    == if @in_service.has(day) and @rollout_on(day) is some(rollout) {
      rollout.standard
    } else {
      none
    }

  if not @in_service.has(day) { return none }
  (try @rollout_on(day)).standard
}

// ## Deadlines
// A credit may put a job off on the day that it's recorded, but never adds a task to that day. So a
// day is judged both with its new credits and without them. `as_of` says which: only the credits
// that were recorded by then count, and it's either that day or its eve.

// The standard has to be that day's.
pub fn Job.is_due(self, standard: Standard, day: Day) -> Bool {
  claim if @standard_on(day) == standard {
    @is_outstanding(day)
      == (result and not @completions.has(Completion { day, work: standard.work }))
  }

  @deadline(standard, day) <= day
}

// When the work is due by the standard and the history of `day`, however recently those changed.
// If only that day's new credits make it due, it waits until the next.
fn Job.deadline(self, standard: Standard, day: Day) -> Int {
  deadline = @deadline_as_of(standard, day, day)
  if deadline > day or @credits.all(credit => credit.counts.first != day) { return deadline }
  if @is_due_before_new_credits(standard, day) { deadline } else { day + 1 }
}

// Whether it would be due without the credits that were recorded on that day.
pub fn Job.is_due_before_new_credits(self, standard: Standard, day: Day) -> Bool {
  claim if @standard_on(day) == standard {
    @is_outstanding_as_of(day, day - 1)
      == (result and not @completions.has(Completion { day, work: standard.work }))
  }

  @deadline_as_of(standard, day, day - 1) <= day
}

// When the work is due by the history that `day` has, with the credits recorded by `as_of`.
fn Job.deadline_as_of(self, standard: Standard, day: Day, as_of: Int) -> Int {
  match @last_done_as_of(standard.work, day, as_of) {
    some(last) => last + standard.every_days
    none => @start(standard.work, day) + standard.lead_days
  }
}

// The last day before `day` on which this work was done, by a completion or a credit that counts.
pub fn Job.last_done(self, work: Int, day: Day) -> Day? {
  claim (result is none) == every other: Day { not @was_done_on(other, work, day) }
  claim if result is some(last) { last < day and @was_done_on(last, work, day) }
  claim if result is some(last) {
    every other: Day { other <= last or not @was_done_on(other, work, day) }
  }

  @last_done_as_of(work, day, day)
}

// It leaves out the credits that were recorded after `as_of`.
fn Job.last_done_as_of(self, work: Int, day: Day, as_of: Int) -> Day? {
  claim every done in @completions {
    if done.work == work and done.day < day { result is some(last) and done.day <= last }
  }

  claim every credit in @credits {
    if credit.counts_for(work, day, as_of) { result is some(last) and credit.done_on <= last }
  }

  claim if result is some(last) {
    last < day
      and (@completions.has(Completion { day: last, work }) or any credit in @credits {
        credit.counts_for(work, day, as_of) and credit.done_on == last
      })
  }

  var latest: Day? = none
  for done in @completions {
    if done.work == work and done.day < day { latest = max(latest else done.day, done.day) }
  }

  for credit in @credits {
    if credit.work != work or not credit.counts.has(day) or credit.counts.first > as_of { continue }
    latest = max(latest else credit.done_on, credit.done_on)
  }

  latest
}

// The first day on which the work that applies on `day` applied.
fn Job.start(self, work: Int, day: Day) -> Day {
  claim if @standard_on(day)?.work == work {
    @standard_on(result)?.work == work
      and every other: Day { other >= result or @standard_on(other)?.work != work }
  }

  if @standard_on(@in_service.first)?.work == work { return @in_service.first }
  var start = day
  for at, rollout in @rollouts {
    invariant every seen in @rollouts[..at] {
      seen.standard?.work != work
        or seen.first_day >= start
        or @standard_on(seen.first_day)?.work != work
    }

    if rollout.standard?.work != work or rollout.first_day >= start { continue }
    if @standard_on(rollout.first_day)?.work == work { start = rollout.first_day }
  }

  start
}

// ## Statuses and due dates

// Returns none if the job didn't apply on that day.
pub fn Job.status_on(self, day: Day, today: Day) -> Status? {
  // The first four claims each rule out a harm, and overlap the exact claim below on purpose. They
  // don't use `is_owed` or `is_outstanding`, so they'd catch a slip that those share with the code.
  //
  // Nobody is faulted under a standard that hadn't reached them, or for a machine they didn't have.
  claim if result == :missed {
    @in_service.has(day)
      and @rollouts.any(rollout => rollout.first_day <= day and rollout.standard is not none)
  }

  // Nor for a day that isn't over, a closed day or a waived task.
  claim if result == :missed {
    day < today and not @closed_days.has(day) and every span in @waivers { not span.has(day) }
  }

  // Nor within a lead time, while the job has no history.
  claim if result == :missed and @standard_on(day) is some(standard) {
    @has_history(standard.work, day) or @has_had_lead_time(standard, day)
  }

  // Nor within the interval after a credit that counts.
  claim if result == :missed and @standard_on(day) is some(standard) {
    every credit in @credits {
      if credit.work == standard.work and credit.counts.has(day) {
        credit.done_on + standard.every_days <= day
      }
    }
  }

  // A day is a miss exactly if the work was owed, and wasn't done within the interval that the
  // standard of that day allowed.
  claim (result == :missed) == (day < today and @is_owed(day))
  claim (result == :to_do) == (day >= today and @is_owed(day))

  // Nor is a task left off the list, or shown as done or excused, without a record that says so.
  claim (result is none) == (@standard_on(day) is none)
  claim (result == :done)
    == @completions.any(done => done.day == day and @standard_on(day)?.work == done.work)
  claim (result == :closed) == (result is not none and result != :done and @closed_days.has(day))
  claim (result == :waived)
    == (@is_outstanding(day) and not @closed_days.has(day) and @waivers.any(span => span.has(day)))

  standard = try @standard_on(day)
  if @completions.has(Completion { day, work: standard.work }) { return :done }
  if @closed_days.has(day) { return :closed }
  if not @is_due(standard, day) { return :not_due }
  if @waivers.any(waiver => waiver.has(day)) { return :waived }
  if day < today { :missed } else { :to_do }
}

// The day on which the job fell due, or will under the standard and the credits of `day`. No change
// in those makes it due before that change, and a job that was already due then keeps its date. It
// isn't a Day, since a lead time can end after the last one.
pub fn Job.due_on(self, day: Day) -> Int? {
  claim (result is none) == (@standard_on(day) is none)

  // It has fallen due exactly if the list says so, and never before a standard had arrived.
  claim if result is some(due) and @standard_on(day) is some(now) {
    (due <= day) == @is_due(now, day)
  }

  claim if result is some(due) {
    due >= @in_service.first and @rollouts.any(rollout => rollout.first_day <= due)
  }

  // Then it's the first day of the run on which that work has been due, and never an earlier one.
  claim if result is some(due) and due <= day and @standard_on(day) is some(now) {
    every earlier: Day {
      if due - 1 <= earlier < day { @stays_overdue(now.work, earlier) == (earlier >= due) }
    }
  }

  claim if result is some(due) and due > day and @standard_on(day) is some(now) {
    due == @deadline(now, day)
  }

  var at = day
  var standard = try @standard_on(day)
  loop {
    invariant at <= day
      and @standard_on(at) == standard
      and @standard_on(day)?.work == standard.work
    invariant at == day or (@standard_on(day) is some(now) and @is_due(now, day))
    invariant every later: Day {
      if at <= later < day { @stays_overdue(standard.work, later) }
    }

    reached = @unchanged_since(at)
    deadline = @deadline(standard, at)
    prove every other: Day {
      if max(reached, deadline - 1) <= other < at {
        @stays_overdue(standard.work, other) == (other >= deadline)
      }
    } by {
      deadline_decides(self, standard, other, at)
    }

    if deadline > reached { return deadline }

    if reached == @in_service.first { return reached }
    at = reached - 1
    earlier = @standard_on(at) else return reached
    if earlier.work != standard.work or not @is_due(earlier, at) { return reached }
    if @completions.has(Completion { day: at, work: standard.work }) { return reached }
    standard = earlier
  }
}

// Since when the job has had the standard of `day`, and its credits have had the same effect.
fn Job.unchanged_since(self, day: Day) -> Day {
  claim result >= @in_service.first and @rollouts.any(rollout => rollout.first_day <= result)
  claim if @in_service.has(day) { result <= day }
  claim every other: Day {
    if result <= other < day { @is_unchanged(other, day) }
  }

  rollout = @rollout_on(day) else panic("a standard comes from a rollout")
  var since: Day = max(rollout.first_day, @in_service.first)
  for credit in @credits {
    // One can only make a job due from its second day.
    if credit.counts.first <= day { since = max(since, min(credit.counts.first + 1, day)) }
    if credit.counts.last is some(last) and last < day { since = max(since, last + 1) }
  }

  since
}

// ## What later records leave alone

// A day that's over is judged only by the records that are dated on or before it. So whatever is
// added for later days, and however much time passes, its standard, status and dates stay the same.
pub proof fn later_records_are_ignored(then: Job, now: Job, day: Day, today: Day, later: Day) {
  require day < today <= later
  require then.in_service.first == now.in_service.first
  require then.in_service.has(day) == now.in_service.has(day)
  require then.closed_days.has(day) == now.closed_days.has(day)
  require then.waivers.any(span => span.has(day)) == now.waivers.any(span => span.has(day))
  require then.rollouts.filter(rollout => rollout.first_day <= day)
    == now.rollouts.filter(rollout => rollout.first_day <= day)
  require every done in then.completions { done.day > day or now.completions.has(done) }
  require every done in now.completions { done.day > day or then.completions.has(done) }
  require every credit in then.credits { credit.is_kept_until(day, now.credits) }
  require every credit in now.credits { credit.is_kept_until(day, then.credits) }

  claim then.standard_on(day) == now.standard_on(day)
  claim then.status_on(day, today) == now.status_on(day, later)
  claim every work: Int { then.last_done(work, day) == now.last_done(work, day) }
  claim then.due_on(day) == now.due_on(day)

  prove every earlier: Day {
    if earlier <= day { then.rollout_on(earlier) == now.rollout_on(earlier) }
  }

  if then.standard_on(day) is some(standard) {
    prove every earlier: Day {
      if earlier <= day { then.standard_on(earlier) == now.standard_on(earlier) }
    }

    prove every earlier: Day {
      if earlier <= day { then.is_outstanding(earlier) == now.is_outstanding(earlier) }
    }

    prove then.last_done_as_of(standard.work, day, day)
      == now.last_done_as_of(standard.work, day, day)
    prove then.last_done_as_of(standard.work, day, day - 1)
      == now.last_done_as_of(standard.work, day, day - 1)
    prove then.deadline(standard, day) == now.deadline(standard, day)
  }
}

// On the day that it's recorded, a credit can only put a job off. It adds no task and marks none
// done.
pub proof fn new_credit_adds_no_task(then: Job, now: Job, credit: Credit, today: Day) {
  require identical(now, Job { ..then, credits: now.credits })
  require now.credits == then.credits + [credit]

  claim now.status_on(credit.counts.first, today) == then.status_on(credit.counts.first, today)
    or now.status_on(credit.counts.first, today) == :not_due
}

// ## The terms of the claims

spec fn Job.is_owed(self, day: Day) -> Bool {
  @is_outstanding(day)
    and not @closed_days.has(day)
    and every waiver in @waivers { not waiver.has(day) }
}

// The work applies on that day, wasn't done within its interval, and isn't in its lead time.
pub spec fn Job.is_outstanding(self, day: Day) -> Bool { @is_outstanding_as_of(day, day) }

// It leaves out the credits that were recorded after `as_of`, which is that day or its eve.
pub spec fn Job.is_outstanding_as_of(self, day: Day, as_of: Int) -> Bool {
  standard = @standard_on(day) else return false
  (@has_history(standard.work, day) or @has_had_lead_time(standard, day))
    and every done in @completions {
      not (done.work == standard.work and day - standard.every_days < done.day <= day)
    }
    and every credit in @credits {
      not (credit.counts_for(standard.work, day, as_of)
        and day - standard.every_days < credit.done_on)
    }
}

// Whether work that was overdue before that day still is after it. Closures and waivers have no
// say.
pub spec fn Job.stays_overdue(self, work: Int, day: Day) -> Bool {
  @standard_on(day)?.work == work and @is_outstanding(day)
}

// A credit only ends a lead time from the day after it's recorded.
spec fn Job.has_history(self, work: Int, day: Day) -> Bool {
  @completions.any(done => done.work == work and done.day < day)
    or any credit in @credits { credit.counts_for(work, day, day - 1) }
}

// The same work already applied at least `lead_days` before that day.
spec fn Job.has_had_lead_time(self, standard: Standard, day: Day) -> Bool {
  any earlier: Day {
    earlier + standard.lead_days <= day and @standard_on(earlier)?.work == standard.work
  }
}

// Whether the history that `day` has says so.
spec fn Job.was_done_on(self, earlier: Day, work: Int, day: Day) -> Bool {
  (earlier < day and @completions.has(Completion { day: earlier, work }))
    or any credit in @credits {
      credit.counts_for(work, day, day) and credit.done_on == earlier
    }
}

// No rollout began, and no credit began or ended, from `from` to `until`.
spec fn Job.is_unchanged(self, from: Day, until: Day) -> Bool {
  @in_service.first <= from
    and every rollout in @rollouts { not (from < rollout.first_day <= until) }
    and every credit in @credits {
      not (from <= credit.counts.first <= until)
        and not (credit.counts.last is some(last) and from <= last < until)
    }
}

spec fn Credit.counts_for(self, work: Int, day: Day, as_of: Int) -> Bool {
  @work == work and @counts.has(day) and @counts.first <= as_of
}

// It began after that day, or the others have it too. They may differ on a last day from then on.
spec fn Credit.is_kept_until(self, day: Day, others: [Credit]) -> Bool {
  @counts.first > day or any other in others {
    other.done_on == @done_on
      and other.work == @work
      and other.counts.first == @counts.first
      and min(other.counts.last else day, day) == min(@counts.last else day, day)
  }
}

// ## Lemmas

proof fn cutting_keeps_earlier(rollouts: [Rollout], first_day: Day, day: Day) {
  require day < first_day

  claim rollouts
      .filter(rollout => rollout.first_day < first_day)
      .filter(rollout => rollout.first_day <= day)
    == rollouts.filter(rollout => rollout.first_day <= day)
}

// While nothing changes, a job becomes outstanding on its deadline.
proof fn deadline_decides(job: Job, standard: Standard, earlier: Day, day: Day) {
  require job.standard_on(day) == standard and job.is_unchanged(earlier, day)
  require job.deadline(standard, day) - 1 <= earlier < day

  claim job.stays_overdue(standard.work, earlier) == (earlier >= job.deadline(standard, day))
}
