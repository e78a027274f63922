// The types and checks that the requests of several routes share.
import error
import time { Date }
import server/owned

// Reads a list's `after` and `limit` from the query string.
pub type Paging = owned.Wanted<200>

pub type Name = Text
  where 1 <= it.char_count() <= 200 and not it.is_blank(), "must have 1 to 200 characters"

pub type Prose = Text
  where it.char_count() <= 4000 and not it.is_blank(), "must have 1 to 4000 characters"

// Refuses a change that would take effect on a day that's over, and so has been judged.
pub fn check_not_over(day: Date, today: Date) {
  claim fails == (day < today)

  if day < today {
    fail error.conflict("that would change a day that's over", code: "day_is_over")
  }
}
