// The types and checks that the requests of several routes share.
import error
import json { Json }
import time { Date }
import server/owned
import server/row
import ./days { Day, Span }

// Reads a list's `after` and `limit` from the query string.
pub type Paging = owned.Wanted<200>

pub type Name = Text
  where 1 <= it.char_count() <= 200 and not it.is_blank(), "must have 1 to 200 characters"

pub type Prose = Text
  where it.char_count() <= 4000 and not it.is_blank(), "must have 1 to 4000 characters"

// Postgres has no year 0.
pub type GivenDate = Date where it.year >= 1, "must be in the year 1 or later"

pub type NewLastDay { last_day: GivenDate?? }
pub NewLastDay is Json

pub fn NewLastDay.date(self) -> Date? {
  error.check_field("last_day", @last_day, "is needed, or null for no end")
}

// Refuses a change that would take effect on a day that's over, and so has been judged.
pub fn check_not_over(day: Date, today: Date) {
  claim fails == (day < today)

  if day < today { fail day_is_over() }
}

// Refuses a new last day that would add a day that's over to the span, or take one away.
pub fn check_can_end(span: Span, last_day: Date?, today: Date) {
  spec changed = Span { first: span.first, last: last_day?.day_number() }
  spec yesterday = today.day_number() - 1
  claim if succeeds {
    every day: Day { day > yesterday or span.has(day) == changed.has(day) }
  }

  // It only refuses to move an end from or to a day before yesterday, in a span that has begun.
  claim fails
    == (span.first <= yesterday
      and min(span.last else yesterday, yesterday) != min(changed.last else yesterday, yesterday))

  if not span.can_end_on(last_day?.day_number(), today.day_number()) { fail day_is_over() }
}

fn day_is_over() -> error.Error {
  error.conflict("that would change a day that's over", code: "day_is_over")
}

// Refuses one more record if a restaurant already has `limit` of that kind.
pub fn check_quota(count: Int?, limit: Int) {
  if row.required(count) >= limit {
    fail error.conflict("a restaurant can only have {limit} of those", code: "over_quota")
  }
}
