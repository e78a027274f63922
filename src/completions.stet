// Managers record the work that was done today.
import error
import json { Json }
import sql { Row }
import time { Date }
import server/db { Page, Tx }
import server/http { Created }
import server/verbs { Verbs }
import ./access { Manager, Viewer }
import ./book { JobKey }
import ./fields { GivenDate, Paging }
import ./records

pub fn add_routes(edit router: http.Router<access.Credential>) {
  router.change("POST /restaurants/:restaurant_id/completions", complete)
  router.query("GET /restaurants/:restaurant_id/completions", list_completions)
  router.change("DELETE /restaurants/:restaurant_id/completions/:id", undo)
}

data Completion is Row {
  id: Int,
  day: Date,
  procedure_id: Int,
  machine_id: Int?,
  revision: Int,
  recorded_by: Int,
  recorded_at: Moment,
}

Completion is Json { writes_null = true }

// It names its day, so that a tick on yesterday's list can't count as today's work.
data NewCompletion is Json { day: Date, procedure_id: Int, machine_id: Int? }

// Any job that applies today may be done, even if it's waived or isn't due yet.
fn complete(manager: Manager, edit tx: Tx, new: NewCompletion) -> Created<Completion> {
  viewer = manager.viewer
  fields.check_not_over(new.day, viewer.today)
  if new.day > viewer.today {
    fail error.conflict("that day hasn't begun", code: "day_not_begun")
  }

  key = JobKey { procedure_id: new.procedure_id, machine_id: new.machine_id }
  standard = records.standard_today(viewer, edit tx, key)
    else fail error.conflict("that job doesn't apply here today", code: "no_such_task")

  added = tx.execute_one<Completion>("""
    insert into {access.completions_to_edit(manager)}
      (restaurant_id, procedure_id, machine_id, day, revision, recorded_by)
    values ({viewer.restaurant_id}, {key.procedure_id}, {key.machine_id}, {viewer.today},
      {standard.revision}, {viewer.user.id()})
    on conflict do nothing returning *
    """)

  Created(added else fail error.conflict("that was already done today", code: "already_recorded"))
}

data Wanted is http.Query { day: GivenDate? = none }

fn list_completions(
  viewer: Viewer,
  edit tx: Tx,
  wanted: Wanted,
  paging: Paging,
) -> Page<Completion> {
  var rows = access.completions(viewer)
  if wanted.day is some(day) { rows = rows.where("day = {day}") }
  tx.page<Completion>(rows, "day, id", paging.page())
}

fn undo(manager: Manager, edit tx: Tx, id: Int) {
  completions = access.completions_to_edit(manager)
  completion = error.found(tx.find<Completion>(completions, id))
  fields.check_not_over(completion.day, manager.viewer.today)
  tx.delete(completions, completion)
}
