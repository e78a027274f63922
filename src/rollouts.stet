// Headquarters phases a revision in, or withdraws a procedure, one region at a time.
import error
import json { Json }
import sql { Row }
import time { Date }
import server/db { Page, Tx }
import server/http { Created }
import server/row
import server/verbs { Verbs }
import ./access { Headquarters, User }
import ./days
import ./fields { GivenDate, Paging }
import ./procedures { Procedure }
import ./restaurants

pub fn add_routes(edit router: http.Router<access.Credential>) {
  router.change("POST /procedures/:id/rollouts", add_rollout)
  router.query("GET /procedures/:id/rollouts", list_rollouts)
  router.change("DELETE /rollouts/:id", cancel_rollout)
}

data Rollout is Row { id: Int, region_id: Int, procedure_id: Int, revision: Int?, first_day: Date }
Rollout is Json { writes_null = true }

// A null revision withdraws the procedure. It has to be sent, so that nobody does that by mistake.
data NewRollout is Json { region_id: Int, revision: Int??, first_day: GivenDate }

fn add_rollout(staff: Headquarters, edit tx: Tx, id: Int, new: NewRollout) -> Created<Rollout> {
  _ = error.found(tx.find<Procedure>(access.procedures_to_edit(staff), id))
  restaurants.check_region(staff, edit tx, new.region_id)
  revision = error.check_field("revision", new.revision, "is needed, or null to withdraw")
  if revision is some(number) {
    procedures.check_revision(access.revisions_to_edit(staff).read_only(), edit tx, id, number)
  }

  check_not_begun(staff, edit tx, new.region_id, new.first_day)

  // Rollouts only go forward. Otherwise one that was planned long ago could undo an urgent one.
  rollouts = access.rollouts_to_edit(staff)
  later = tx.one<Int>("""
    select id from {rollouts} where region_id = {new.region_id} and procedure_id = {id}
      and (first_day >= {new.first_day} or revision > {revision}) limit 1
    """)

  if later is some(other) {
    fail error.conflict(
      "rollout {other} starts no earlier, or has a later revision",
      code: "out_of_order",
    )
  }

  Created(row.required(tx.execute_one<Rollout>("""
    insert into {rollouts} (region_id, procedure_id, revision, first_day)
    values ({new.region_id}, {id}, {revision}, {new.first_day}) returning *
    """)))
}

fn list_rollouts(user: User, edit tx: Tx, id: Int, paging: Paging) -> Page<Rollout> {
  _ = error.found(tx.find<Procedure>(access.procedures(user), id))
  tx.page<Rollout>(access.rollouts(user).where("procedure_id = {id}"), "id", paging.page())
}

fn cancel_rollout(staff: Headquarters, edit tx: Tx, id: Int) {
  rollouts = access.rollouts_to_edit(staff)
  rollout = error.found(tx.find<Rollout>(rollouts, id))
  check_not_begun(staff, edit tx, rollout.region_id, rollout.first_day)
  tx.delete(rollouts, rollout)
}

data ZoneInUse is Row { time_zone: Text, since: Date }

// Refuses a change of standard from `first_day` if it would alter a day that any restaurant has
// begun under that region, even one that has left, since it may have opened by the old list.
fn check_not_begun(staff: Headquarters, edit tx: Tx, region_id: Int, first_day: Date) {
  zones = tx.all<ZoneInUse>("""
    select time_zone, min(first_day) as since from {access.stays_anywhere(staff)} stay
    where region_id = {region_id} and (last_day is null or last_day >= {first_day})
    group by time_zone
    """)

  now = Clock.now()
  for zone in zones {
    today = days.date_in_saved_zone(zone.time_zone, now)
    if zone.since <= today and first_day <= today {
      fail error.conflict(
        "that day has begun at one of the region's restaurants",
        code: "day_has_begun",
      )
    }
  }
}
