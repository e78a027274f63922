// Managers record the days on which their restaurant is closed.
import error
import json { Json }
import sql { Row }
import time { Date }
import server/db { Page, Tx }
import server/http { Created }
import server/row
import server/row_ids { Id }
import server/verbs { Verbs }
import ./access { Closures, Manager, Viewer }
import ./days { Span }
import ./excuses
import ./fields { GivenDate, Name, NewLastDay, Paging }

pub fn add_routes(edit router: http.Router<access.Credential>) {
  router.change("POST /restaurants/:restaurant_id/closures", add_closure)
  router.query("GET /restaurants/:restaurant_id/closures", list_closures)
  router.change("PUT /restaurants/:restaurant_id/closures/:id/last-day", set_last_day)
}

const max_closures = 10_000  // For each restaurant.

// With no last day, it's until further notice. One that's before the first calls the closure off.
data Closure is Row {
  id: Id<Closures>,
  first_day: Date,
  last_day: Date?,
  reason: Text,
  recorded_by: Int,
  recorded_at: Moment,
}

Closure is Json { writes_null = true }

fn Closure.span(self) -> Span { Span.between(@first_day, @last_day) }

fn Closure.covers(self, day: Date) -> Bool { @span().has(day.day_number()) }

data NewClosure is Json { first_day: GivenDate, last_day: GivenDate??, reason: Name }

fn add_closure(manager: Manager, edit tx: Tx, new: NewClosure) -> Created<Closure> {
  (viewer, closures) = (manager.viewer, access.closures_to_edit(manager))
  last_day: Date? = error.check_field("last_day", new.last_day, "is needed, or null for no end")
  if last_day is some(last) {
    error.check(new.first_day <= last, "last_day is before first_day")
  }

  if not manager.may_close_past_days() { fields.check_not_over(new.first_day, viewer.today) }
  check_no_work(viewer, edit tx, new.first_day, last_day)
  fields.check_quota(tx.one<Int>("select count(*) from {closures}"), max_closures)

  added = row.required(tx.execute_one<Closure>("""
    insert into {closures} (restaurant_id, first_day, last_day, reason, recorded_by)
    values ({viewer.restaurant_id}, {new.first_day}, {last_day}, {new.reason}, {viewer.user.id()})
    returning *
    """))

  if added.covers(viewer.today) { note_change_today(manager, edit tx, added) }
  Created(added)
}

// This is for a closure that has just gained or lost today. That closes the day or reopens it,
// unless another closure has it too.
fn note_change_today(manager: Manager, edit tx: Tx, closure: Closure) {
  today = manager.viewer.today
  other = tx.one<Int>("""
    select id from {access.closures(manager.viewer)}
    where id <> {closure.id} and first_day <= {today} and (last_day is null or last_day >= {today})
    limit 1
    """)

  if other is none {
    excuses.note_change(manager, edit tx, none, is_excused: closure.covers(today))
  }
}

// Refuses to close a day on which work was recorded, since the restaurant was opening. That would
// hide the tasks that it skipped.
fn check_no_work(viewer: Viewer, edit tx: Tx, first: Date, last: Date?) {
  worked = tx.one<Date>("""
    select day from {access.completions(viewer)}
    where day between {first} and {last else viewer.today} order by day limit 1
    """)

  if worked is not none {
    fail error.conflict("work was recorded on one of those days", code: "work_recorded")
  }
}

fn list_closures(viewer: Viewer, edit tx: Tx, paging: Paging) -> Page<Closure> {
  tx.page<Closure>(access.closures(viewer), "id", paging.page())
}

fn set_last_day(manager: Manager, edit tx: Tx, id: Int, new: NewLastDay) -> Closure {
  (closures, today) = (access.closures_to_edit(manager), manager.viewer.today)
  closure = error.found(tx.find<Closure>(closures, id))
  changed = Closure { ..closure, last_day: new.date() }
  fields.check_can_end(closure.span(), changed.last_day, today)

  if changed.covers(today) != closure.covers(today) {
    if changed.covers(today) { check_no_work(manager.viewer, edit tx, today, today) }
    note_change_today(manager, edit tx, changed)
  }

  tx.save(closures, closure, changed)
  changed
}
