// Reports on a restaurant's past openings.
import error
import format { Flat }
import json { Json }
import time { Date }
import server/db
import server/http
import server/verbs { Verbs }
import ./access { Viewer }
import ./book { JobKey }
import ./excuses { Excuse }
import ./fields { GivenDate }
import ./overdue { Outcome }
import ./records { Label, Records }

// These read one snapshot, and give its connection back before they judge the days.
pub fn add_routes(edit router: http.Router<access.Credential>) {
  router.read("GET /restaurants/:restaurant_id/reports/missed", show_missed)
  router.read("GET /restaurants/:restaurant_id/reports/overdue", show_overdue)
}

const usual_days = 30
const max_days = 92

data Wanted is http.Query { first_day: GivenDate? = none, last_day: GivenDate? = none }
data Period { first: Date, last: Date }

fn Wanted.period(self, viewer: Viewer) -> Period {
  last: Date = @last_day else viewer.today
  usual_first = max(last.day_number() - usual_days + 1, viewer.first_day.day_number())
  first: Date = @first_day else min(Date.from_day_number(usual_first), last)
  error.check(first <= last, "last_day is before first_day")
  error.check(time.days_between(first, last) < max_days, "a report covers at most {max_days} days")
  Period { first, last }
}

data Miss is Json { day: Date, job: Flat<Label>, revision: Int, every_days: Int }

// If there's a `next_day`, both lists stop before it. Send that as first_day to get the rest.
data MissedReport {
  first_day: Date,
  last_day: Date,
  missed: List<Miss> = [],
  excused: List<Excuse> = [],
  next_day: Date? = none,
}

MissedReport is Json { writes_null = true }

// A page ends with the day that brings it to this many.
const page_size = 2000

fn show_missed(viewer: Viewer, request: http.Request, wanted: Wanted) -> MissedReport {
  period = wanted.period(viewer)
  (known, noted) = db.snapshot(
    tx => (
      records.load(viewer, edit tx, period.first, period.last),
      excuses.load(viewer, edit tx, period.first, period.last),
    )
  )

  today = viewer.today
  request.compute(() => list_missed(known, noted, period, today))
}

fn list_missed(known: Records, noted: [Excuse], period: Period, today: Date) -> MissedReport {
  // Nobody is faulted twice, or for anything but a miss under the standard of its day.
  claim has_no_repeats(result.missed)
  claim every miss in result.missed {
    period.first <= miss.day <= period.last and miss.is_true(known, today)
  }

  // Every miss is on this page, or on a day that's left for the next.
  claim every date: Date {
    if period.first <= date <= period.last
        and not (result.next_day is some(next) and date >= next) {
      has_misses_on(result.missed, known, date, today)
    }
  }

  // It has what was excused on its own finished days, and nothing that could still be reversed.
  claim every excuse: Excuse {
    result.excused.has(excuse)
      == (noted.has(excuse)
        and excuse.day < today
        and not (result.next_day is some(next) and excuse.day >= next))
  }

  // The next page moves on, and repeats nothing.
  claim if result.next_day is some(next) {
    period.first < next <= period.last and every miss in result.missed { miss.day < next }
  }

  var report = MissedReport { first_day: period.first, last_day: period.last }
  for at, date in period.first.through(period.last) {
    invariant every miss in report.missed {
      period.first <= miss.day <= period.last
        and miss.day.day_number() < period.first.day_number() + at
        and miss.is_true(known, today)
    }

    invariant every earlier: Date {
      if period.first <= earlier and earlier.day_number() < period.first.day_number() + at {
        has_misses_on(report.missed, known, earlier, today)
      }
    }

    if date >= today { break }
    if report.missed.size >= page_size {
      report.next_day = date
      break
    }

    report.missed.append(misses_on(known, date, today))
  }

  end = report.next_day else today
  report.excused = noted.filter(excuse => excuse.day < end)
  report
}

fn misses_on(known: Records, date: Date, today: Date) -> List<Miss> {
  claim every miss in result { miss.day == date and miss.is_true(known, today) }
  claim has_misses_on(result, known, date, today)
  claim has_no_repeats(result)

  day = date.day_number()
  statuses = known.book.statuses_on(day, today.day_number())
  var misses = List<Miss>()
  for key, status in statuses {
    invariant every miss in misses {
      miss.day == date and miss.is_true(known, today) and not _rest.has(miss.job.value.key())
    }

    invariant every other: JobKey {
      if is_missed(known, other, date, today) and not _rest.has(other) {
        any miss in misses { miss.job.value.key() == other }
      }
    }

    invariant has_no_repeats(misses)

    if status != :missed { continue }
    standard = known.book.job(key)?.standard_on(day) else panic("a missed job has a standard")
    misses.push(Miss {
      day: date,
      job: Flat(known.label(key)),
      revision: standard.revision,
      every_days: standard.every_days,
    })
  }

  misses
}

spec fn is_missed(known: Records, key: JobKey, date: Date, today: Date) -> Bool {
  known.book.job(key)?.status_on(date.day_number(), today.day_number()) == :missed
}

spec fn Miss.is_true(self, known: Records, today: Date) -> Bool {
  key = @job.value.key()
  standard = known.book.job(key)?.standard_on(@day.day_number()) else return false
  is_missed(known, key, @day, today)
    and @revision == standard.revision
    and @every_days == standard.every_days
}

spec fn has_no_repeats(misses: [Miss]) -> Bool {
  every j in 0..misses.size {
    every i in 0..j {
      misses[i].day != misses[j].day or misses[i].job.value.key() != misses[j].job.value.key()
    }
  }
}

spec fn has_misses_on(misses: [Miss], known: Records, date: Date, today: Date) -> Bool {
  every key: JobKey {
    if is_missed(known, key, date, today) {
      any miss in misses { miss.day == date and miss.job.value.key() == key }
    }
  }
}

// `every_days` is the interval that applied on the last missed day.
data Stretch {
  job: Flat<Label>,
  every_days: Int,
  first_missed_on: Date,
  last_missed_on: Date,
  missed_days: Int,
  ended_on: Date?,
  outcome: Outcome?,
}

Stretch is Json { writes_null = true }

data OverdueReport is Json { first_day: Date, last_day: Date, stretches: List<Stretch> }

fn show_overdue(viewer: Viewer, request: http.Request, wanted: Wanted) -> OverdueReport {
  period = wanted.period(viewer)
  known = db.snapshot(tx => records.load_with_arrears(viewer, edit tx, period.first, period.last))
  today = viewer.today
  request.compute(() => list_overdue(known, period, today))
}

fn list_overdue(known: Records, period: Period, today: Date) -> OverdueReport {
  (first, last) = (period.first.day_number(), period.last.day_number())
  var stretches = List<Stretch>()
  for key in known.book.keys() {
    job = known.book.job(key) else panic("each key is a job's")
    for stretch in overdue.stretches(job, first, last, today.day_number()) {
      stretches.push(Stretch {
        job: Flat(known.label(key)),
        every_days: stretch.standard.every_days,
        first_missed_on: Date.from_day_number(stretch.first_missed),
        last_missed_on: Date.from_day_number(stretch.last_missed),
        missed_days: stretch.missed_days,
        ended_on: stretch.ending.map(ending => Date.from_day_number(ending.day)),
        outcome: stretch.ending?.outcome,
      })
    }
  }

  stretches.sort_by(stretch => stretch.first_missed_on)
  OverdueReport { first_day: period.first, last_day: period.last, stretches }
}
