// Inspectors excuse a restaurant from a procedure for a time.
import error
import json { Json }
import sql { Row }
import time { Date }
import server/db { Page, Tx }
import server/http { Created }
import server/row
import server/row_ids { Id }
import server/verbs { Verbs }
import ./access { Inspector, Viewer, Waivers }
import ./fields { Paging, Prose }
import ./machines { Machine }
import ./procedures { Procedure }

pub fn add_routes(edit router: http.Router<Text>) {
  router.change("POST /restaurants/:restaurant_id/waivers", grant)
  router.query("GET /restaurants/:restaurant_id/waivers", list_waivers)
  router.change("POST /restaurants/:restaurant_id/waivers/:id/revoke", revoke)
}

const max_waivers = 10_000  // For each restaurant.

// With no machine, it covers each one that the procedure is done to.
data Waiver is Row {
  id: Id<Waivers>,
  restaurant_id: Int,
  procedure_id: Int,
  machine_id: Int?,
  first_day: Date,
  last_day: Date,
  reason: Text,
  granted_by: Int,
  revoked_by: Int?,
}

Waiver is Json { writes_null = true }

data NewWaiver is Json {
  procedure_id: Int,
  machine_id: Int?,
  first_day: Date,
  last_day: Date,
  reason: Prose,
}

fn grant(inspector: Inspector, edit tx: Tx, new: NewWaiver) -> Created<Waiver> {
  (viewer, waivers) = (inspector.viewer, access.waivers_to_edit(inspector))
  found = tx.find<Procedure>(access.procedures(viewer.user), new.procedure_id)
  procedure = error.check_field("procedure_id", found, "isn't a procedure")
  if new.machine_id is some(id) {
    machine = tx.find<Machine>(access.machines(viewer).where("kind_id = {procedure.kind_id}"), id)
    _ = error.check_field("machine_id", machine, "isn't a machine here that the procedure is for")
  }

  error.check(new.first_day <= new.last_day, "last_day is before first_day")
  fields.check_not_over(new.first_day, viewer.today)
  fields.check_quota(tx.one<Int>("select count(*) from {waivers}"), max_waivers)

  Created(row.required(tx.execute_one<Waiver>("""
    insert into {waivers}
      (restaurant_id, procedure_id, machine_id, first_day, last_day, reason, granted_by)
    values ({viewer.restaurant_id}, {new.procedure_id}, {new.machine_id}, {new.first_day},
      {new.last_day}, {new.reason}, {viewer.user.id()})
    returning *
    """)))
}

fn list_waivers(viewer: Viewer, edit tx: Tx, paging: Paging) -> Page<Waiver> {
  tx.page<Waiver>(access.waivers(viewer), "id", paging.page())
}

// It still covers today, since the restaurant may already have opened without doing the task. If it
// hadn't begun, its last day is now before its first, and it covers nothing.
fn revoke(inspector: Inspector, edit tx: Tx, id: Int) -> Waiver {
  (viewer, waivers) = (inspector.viewer, access.waivers_to_edit(inspector))
  waiver = error.found(tx.find<Waiver>(waivers, id))
  if waiver.revoked_by is not none { return waiver }
  fields.check_not_over(waiver.last_day, viewer.today)

  revoked = Waiver { ..waiver, last_day: viewer.today, revoked_by: viewer.user.id() }
  tx.save(waivers, waiver, revoked)
  revoked
}
