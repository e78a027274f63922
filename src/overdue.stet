// Groups a job's missed days into stretches.
import json { Json }
import ./days { Day }
import ./job { Completion, Job, Standard }

// A stretch is `credited` if only that day's new credits kept it from going on. It has `lapsed` if
// the job stopped being due in any other way without being done, as when the machine was removed or
// the procedure was replaced by new work.
pub type Outcome = done | credited | lapsed
pub Outcome is Json

pub data Ending { day: Day, outcome: Outcome }

// Closed and waived days inside a stretch don't end it, and aren't counted.
pub data Stretch {
  standard: Standard,  // That of the last missed day.
  first_missed: Day,
  last_missed: Day,
  missed_days: Int,
  ending: Ending? = none,
}

// The stretches that were running on any day from `first` to `last`, as they stood on `last`. One
// that began earlier is given from its start.
pub fn stretches(job: Job, first: Day, last: Day, today: Day) -> List<Stretch> {
  // Every miss in the period is in a stretch, and no day is in two.
  claim every day: Day {
    if first <= day <= last and job.status_on(day, today) == :missed { covers(result, day) }
  }

  claim are_apart(result)
  claim every stretch in result { stretch.counts_its_misses(job, today) }
  claim every stretch in result { stretch.ends_rightly(job, first, last, today) }
  claim if has_only_listed_work(job) {
    every stretch in result { is_settled_by(job, stretch.first_missed, today) }
  }

  done_before = job.completions.filter(done => done.day < first).max_by(done => done.day)
  var found = List<Stretch>(), running: Stretch? = none
  for day in (done_before?.day else job.in_service.first)..min(last, today) + 1 {
    invariant are_apart(found)
    invariant every stretch in found {
      stretch.counts_its_misses(job, today)
        and stretch.ends_rightly(job, first, last, today)
        and stretch.last_missed < day
    }

    invariant if running is some(stretch) {
      stretch.counts_its_misses(job, today)
        and stretch.last_missed < day
        and stretch.ending is none
        and stretch.runs_until(job, day, today)
        and every other in found { other.last_missed < stretch.first_missed }
    }

    invariant if running is some(stretch) {
      misses(job, stretch.first_missed, day, today) == stretch.missed_days
    }

    invariant every earlier: Day {
      if first <= earlier < day and job.status_on(earlier, today) == :missed {
        covers(found, earlier) or (running is some(stretch) and stretch.has(earlier))
      }
    }

    invariant if has_only_listed_work(job) {
      is_settled_by(job, running?.first_missed else day, today)
        and every stretch in found { is_settled_by(job, stretch.first_missed, today) }
    }

    if running is some(stretch) and outcome(job, stretch.standard.work, day) is some(how) {
      if day > first {
        found.push(Stretch { ..stretch, ending: Ending { day, outcome: how } })
      }

      running = none
    }

    if job.status_on(day, today) != :missed { continue }
    running = Stretch {
      standard: job.standard_on(day) else panic("a missed job has a standard"),
      first_missed: running?.first_missed else day,
      last_missed: day,
      missed_days: (running?.missed_days else 0) + 1,
    }
  }

  if running is some(stretch) and first <= today { found.push(stretch) }
  found
}

// How a day ends a stretch of that work, or none if it goes on. The day's status wouldn't tell,
// since a job is `closed` whether or not it's due.
fn outcome(job: Job, work: Int, day: Day) -> Outcome? {
  standard = job.standard_on(day) else return :lapsed
  if standard.work != work { return :lapsed }
  if job.completions.has(Completion { day, work }) { return :done }
  if job.is_due(standard, day) { return none }
  if job.is_due_before_new_credits(standard, day) { :credited } else { :lapsed }
}

// ## The terms of the claims

spec fn Stretch.has(self, day: Day) -> Bool { @first_missed <= day <= @last_missed }

spec fn covers(stretches: [Stretch], day: Day) -> Bool {
  any stretch in stretches { stretch.has(day) }
}

spec fn are_apart(stretches: [Stretch]) -> Bool {
  every j in 0..stretches.size {
    every i in 0..j { stretches[i].last_missed < stretches[j].first_missed }
  }
}

// How many days were missed, from `from` up to the eve of `until`.
spec fn misses(job: Job, from: Day, until: Int, today: Day) -> Int {
  range_list(from, until)
    .count(number => Day.of(number) is some(day) and job.status_on(day, today) == :missed)
}

// It begins and ends on missed days, has the last one's standard, and counts the misses between.
spec fn Stretch.counts_its_misses(self, job: Job, today: Day) -> Bool {
  job.status_on(@first_missed, today) == :missed
    and job.status_on(@last_missed, today) == :missed
    and job.standard_on(@last_missed) == @standard
    and @missed_days == misses(job, @first_missed, @last_missed + 1, today)
    and 1 <= @missed_days <= @last_missed - @first_missed + 1
}

// Nothing ends it before `until`, and it has every miss before then.
spec fn Stretch.runs_until(self, job: Job, until: Int, today: Day) -> Bool {
  every day: Day {
    if @first_missed <= day < until {
      job.stays_overdue(@standard.work, day)
        and (day <= @last_missed or job.status_on(day, today) != :missed)
    }
  }
}

// It was running in the period, and ends on the first day that its work is no longer overdue.
spec fn Stretch.ends_rightly(self, job: Job, first: Day, last: Day, today: Day) -> Bool {
  through = min(last, today)
  end = @ending
    else return first <= today and @last_missed <= last and @runs_until(job, through + 1, today)

  is_same_work = job.standard_on(end.day)?.work == @standard.work
  is_done = is_same_work and job.status_on(end.day, today) == :done
  is_credited = is_same_work and job.is_outstanding_as_of(end.day, end.day - 1)
  max(first, @last_missed) < end.day <= through
    and @runs_until(job, end.day, today)
    and not job.stays_overdue(@standard.work, end.day)
    and (end.outcome == :done) == is_done
    and (end.outcome == :credited) == is_credited
}

// Each completion is of the work that applied on its day, as the route that records one sees to.
spec fn has_only_listed_work(job: Job) -> Bool {
  every done in job.completions { job.standard_on(done.day)?.work == done.work }
}

// No earlier miss was still overdue on that day, so a stretch from there is given from its start.
spec fn is_settled_by(job: Job, until: Int, today: Day) -> Bool {
  every missed: Day {
    if missed < until
        and job.status_on(missed, today) == :missed
        and job.standard_on(missed) is some(standard) {
      any day: Day {
        missed < day <= until and not job.stays_overdue(standard.work, day)
      }
    }
  }
}
