// Inspectors and headquarters vouch for earlier work that has no completion.
import error
import json { Json }
import sql { Row }
import time { Date }
import server/db { Page, Tx }
import server/http { Created }
import server/row
import server/row_ids { Id }
import server/verbs { Verbs }
import ./access { Credits, Overseer, Viewer }
import ./fields { GivenDate, Paging, Prose }
import ./procedures

pub fn add_routes(edit router: http.Router<access.Credential>) {
  router.change("POST /restaurants/:restaurant_id/credits", add_credit)
  router.query("GET /restaurants/:restaurant_id/credits", list_credits)
  router.change("POST /restaurants/:restaurant_id/credits/:id/revoke", revoke)
}

const max_credits = 10_000  // For each restaurant, including those that were revoked.

// It counts from `first_day`, when it was recorded, through `last_day`, when it was revoked.
data Credit is Row {
  id: Id<Credits>,
  procedure_id: Int,
  machine_id: Int?,
  revision: Int,
  done_on: Date,
  reason: Text,
  recorded_by: Int,
  first_day: Date,
  last_day: Date?,
  revoked_by: Int?,
}

Credit is Json { writes_null = true }

data NewCredit is Json {
  procedure_id: Int,
  machine_id: Int?,
  revision: Int,
  done_on: GivenDate,
  reason: Prose,
}

fn add_credit(overseer: Overseer, edit tx: Tx, new: NewCredit) -> Created<Credit> {
  (viewer, credits) = (overseer.viewer, access.credits_to_edit(overseer))
  check_job(viewer, edit tx, new)
  if new.done_on >= viewer.today {
    fail error.conflict("a credit is for a day that's over", code: "day_not_over")
  }

  fields.check_quota(tx.one<Int>("select count(*) from {credits}"), max_credits)

  Created(row.required(tx.execute_one<Credit>("""
    insert into {credits}
      (restaurant_id, procedure_id, machine_id, revision, done_on, reason, recorded_by, first_day)
    values ({viewer.restaurant_id}, {new.procedure_id}, {new.machine_id}, {new.revision},
      {new.done_on}, {new.reason}, {viewer.user.id()}, {viewer.today})
    returning *
    """)))
}

// Refuses a job that this restaurant could never have. It needn't apply today.
fn check_job(viewer: Viewer, edit tx: Tx, new: NewCredit) {
  procedure = procedures.check_procedure(viewer.user, edit tx, new.procedure_id)
  procedures.check_revision(access.revisions(viewer.user), edit tx, new.procedure_id, new.revision)

  // A waiver may leave the machine out, to cover them all. A credit is for just one.
  if procedure.kind_id is not none {
    _ = error.check_field("machine_id", new.machine_id, "is needed for this procedure")
  }

  if new.machine_id is some(id) { procedure.check_machine(viewer, edit tx, id) }
}

fn list_credits(viewer: Viewer, edit tx: Tx, paging: Paging) -> Page<Credit> {
  tx.page<Credit>(access.credits(viewer), "id", paging.page())
}

// It still counts today, since the restaurant may already have opened by today's list.
fn revoke(overseer: Overseer, edit tx: Tx, id: Int) -> Credit {
  (viewer, credits) = (overseer.viewer, access.credits_to_edit(overseer))
  credit = error.found(tx.find<Credit>(credits, id))
  if credit.revoked_by is not none { return credit }

  revoked = Credit { ..credit, last_day: viewer.today, revoked_by: viewer.user.id() }
  tx.save(credits, credit, revoked)
  revoked
}
