// Days on a restaurant's own calendar.
import time { Date }
import tzdata

// A count of days from 1970-01-01. The rules use these in place of dates, since they're arithmetic.
pub type Day = time.DayNumber

// The days from `first` to `last`, including both. It has no end if `last` is none, and no days at
// all if `last` is before `first`.
pub data Span { first: Day, last: Day? = none }

pub fn Span.between(first: Date, last: Date?) -> Span {
  claim every date: Date {
    result.has(date.day_number()) == (first <= date and date <= (last else date))
  }

  Span { first: first.day_number(), last: last.map(date => date.day_number()) }
}

pub fn Span.has(self, day: Day) -> Bool {
  claim result == (@first <= day and (@last is none or (@last is some(last) and day <= last)))

  @first <= day <= (@last else day)
}

// Whether the span can be given this last day without gaining or losing a day that's over.
pub fn Span.can_end_on(self, last: Day?, today: Day) -> Bool {
  claim if result {
    every day: Day {
      day >= today or @has(day) == Span { first: @first, last }.has(day)
    }
  }

  // A span that hasn't ended can always be stopped as of today.
  claim if @has(today) and last is some(day) and day >= today - 1 { result }

  if @first >= today or last == @last { return true }
  (@last else today) >= today - 1 and (last else today) >= today - 1
}

// The days from `first` to `last` that are in any of the spans. It visits each day once, however
// many of them overlap.
pub fn covered_by(spans: [Span], first: Day, last: Day) -> Set<Day> {
  claim every day: Day {
    result.has(day) == (first <= day <= last and spans.any(span => span.has(day)))
  }

  var covered = Set<Day>(), next: Int = first
  sorted = spans.sorted_by(span => span.first)
  for at, span in sorted {
    invariant every day: Day {
      covered.has(day) == (first <= day <= last and sorted[..at].any(done => done.has(day)))
    }

    invariant next >= first and every day: Day {
      if at < sorted.size and max(sorted[at].first, first) <= day < next { covered.has(day) }
    }

    end = min(span.last else last, last)
    spec before = covered
    start = max(span.first, next)
    for day in start..end + 1 {
      invariant every each: Day {
        covered.has(each) == (before.has(each) or start <= each < day)
      }

      covered.add(day)
    }

    next = max(next, end + 1)
  }

  covered
}

// The date at that moment in a time zone. Returns none if there's no zone of that name.
pub fn date_in(time_zone: Str, now: Moment) -> Date? {
  (try tzdata.load(time_zone)).to_local(now).date
}

// A restaurant's time zone was checked before it was saved.
pub fn date_in_saved_zone(time_zone: Str, now: Moment) -> Date {
  date_in(time_zone, now) else panic("a saved time zone exists")
}

// The day before a date that's today or later.
pub fn eve_of(date: Date) -> Date { date.plus_days(-1) else panic("it's after the year 0") }
