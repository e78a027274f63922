// Groups a job's missed days into stretches.
import json { Json }
import ./days { Day }
import ./job { Job, Status }

// A stretch has `lapsed` if the job stopped being due without being done, as when the machine was
// removed or the procedure was replaced by new work.
pub type Outcome = done | lapsed
pub Outcome is Json

pub data Ending { day: Day, outcome: Outcome }

// Closed and waived days inside a stretch don't end it, and aren't counted.
pub data Stretch {
  work: Int,
  first_missed: Day,
  last_missed: Day,
  missed_days: Int,
  ending: Ending? = none,
}

// The stretches that were running on any day from `first` to `last`, as they stood on `last`. One
// that began earlier is given from its start.
pub fn stretches(job: Job, first: Day, last: Day, today: Day) -> List<Stretch> {
  claim every stretch in result { is_between_misses(stretch, job, today) }

  done_before = job.completions.filter(done => done.day < first).max_by(done => done.day)
  var found = List<Stretch>(), running: Stretch? = none
  for day in (done_before?.day else job.in_service.first)..min(last, today) + 1 {
    invariant if running is some(stretch) {
      is_between_misses(stretch, job, today) and stretch.last_missed < day
    }

    (standard, status) = (job.standard_on(day), job.status_on(day, today))
    if running is some(stretch) and outcome(status, standard?.work == stretch.work) is some(how) {
      if day > first {
        found.push(Stretch { ..stretch, ending: Ending { day, outcome: how } })
      }

      running = none
    }

    if status != :missed { continue }
    if running is some(stretch) {
      running = Stretch { ..stretch, last_missed: day, missed_days: stretch.missed_days + 1 }
    } else {
      work = standard?.work else panic("a missed job has a standard")
      running = Stretch { work, first_missed: day, last_missed: day, missed_days: 1 }
    }
  }

  if running is some(stretch) and first <= today { found.push(stretch) }
  found
}

// How a day ends the stretch that was running, or none if that goes on.
fn outcome(status: Status?, is_same_work: Bool) -> Outcome? {
  if not is_same_work { return :lapsed }
  known = status else return :lapsed
  match known {
    :done => :done
    :not_due => :lapsed
    :closed | :waived | :to_do | :missed => none
  }
}

spec fn is_between_misses(stretch: Stretch, job: Job, today: Day) -> Bool {
  job.status_on(stretch.first_missed, today) == :missed
    and job.status_on(stretch.last_missed, today) == :missed
    and 1 <= stretch.missed_days <= stretch.last_missed - stretch.first_missed + 1
}
