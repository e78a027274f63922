// Inspectors excuse a restaurant from a procedure for a time.
import error
import json { Json }
import sql { Row }
import time { Date }
import server/db { Page, Tx }
import server/http { Created }
import server/row
import server/row_ids { Id }
import server/verbs { Verbs }
import ./access { Inspector, User, Viewer, Waivers }
import ./days
import ./fields { Paging, Prose }
import ./procedures

pub fn add_routes(edit router: http.Router<access.Credential>) {
  router.change("POST /restaurants/:restaurant_id/waivers", grant)
  router.query("GET /restaurants/:restaurant_id/waivers", list_waivers)
  router.change("POST /restaurants/:restaurant_id/waivers/:id/revoke", revoke)
  router.query("GET /reports/ending-waivers", list_ending)
}

const max_waivers = 10_000  // For each restaurant.
const max_days = 366        // For a new waiver. Older builds saved longer ones.

// With no machine, it covers each one that the procedure is done to.
data Waiver is Row {
  id: Id<Waivers>,
  restaurant_id: Int,
  procedure_id: Int,
  machine_id: Int?,
  first_day: Date,
  last_day: Date,
  reason: Text,
  granted_by: Int,
  revoked_by: Int?,
}

Waiver is Json { writes_null = true }

data NewWaiver is Json {
  procedure_id: Int,
  machine_id: Int?,
  first_day: Date,
  last_day: Date,
  reason: Prose,
}

fn grant(inspector: Inspector, edit tx: Tx, new: NewWaiver) -> Created<Waiver> {
  (viewer, waivers) = (inspector.viewer, access.waivers_to_edit(inspector))
  procedure = procedures.check_procedure(viewer.user, edit tx, new.procedure_id)
  if new.machine_id is some(id) { procedure.check_machine(viewer, edit tx, id) }

  error.check(new.first_day <= new.last_day, "last_day is before first_day")
  error.check(
    time.days_between(new.first_day, new.last_day) < max_days,
    "a waiver covers at most {max_days} days",
  )

  fields.check_not_over(new.first_day, viewer.today)
  fields.check_quota(tx.one<Int>("select count(*) from {waivers}"), max_waivers)

  Created(row.required(tx.execute_one<Waiver>("""
    insert into {waivers}
      (restaurant_id, procedure_id, machine_id, first_day, last_day, reason, granted_by)
    values ({viewer.restaurant_id}, {new.procedure_id}, {new.machine_id}, {new.first_day},
      {new.last_day}, {new.reason}, {viewer.user.id()})
    returning *
    """)))
}

fn list_waivers(viewer: Viewer, edit tx: Tx, paging: Paging) -> Page<Waiver> {
  tx.page<Waiver>(access.waivers(viewer), "id", paging.page())
}

// It still covers today, since the restaurant may already have opened without doing the task. If it
// hadn't begun, its last day is now before its first, and it covers nothing.
fn revoke(inspector: Inspector, edit tx: Tx, id: Int) -> Waiver {
  (viewer, waivers) = (inspector.viewer, access.waivers_to_edit(inspector))
  waiver = error.found(tx.find<Waiver>(waivers, id))
  if waiver.revoked_by is not none { return waiver }
  fields.check_not_over(waiver.last_day, viewer.today)

  revoked = Waiver { ..waiver, last_day: viewer.today, revoked_by: viewer.user.id() }
  tx.save(waivers, waiver, revoked)
  revoked
}

// ## Waivers that are about to end

type Notice = Int where 0 <= it <= 366
data Wanted is http.Query { within_days: Notice = 7 }

// It's renewed if another waiver covers as much on the day after it ends.
data Ending is Row {
  id: Int,
  restaurant_id: Int,
  restaurant: Text,
  procedure_id: Int,
  procedure: Text,
  machine_id: Int?,
  machine: Text?,
  last_day: Date,
  days_left: Int,
  reason: Text,
  is_renewed: Bool,
}

Ending is Json { writes_null = true }

// A waiver that ends soon, with the facts that say whether it has anything left to waive.
data Candidate is Row {
  ending: Ending,
  from_day: Date,           // The later of its first day and its restaurant's today.
  kind_id: Int?,            // Its procedure's.
  in_service_until: Date?,  // That of the machine that it names.
}

// It covers all of the caller's restaurants.
fn list_ending(user: User, edit tx: Tx, wanted: Wanted, paging: Paging) -> Page<Ending> {
  // Postgres isn't asked for these dates, since its time zones could differ from this program's.
  zones = tx.all<Text>("select distinct time_zone from {access.restaurants(user)}")
  now = Clock.now()
  todays = zones.map(zone => days.date_in_saved_zone(zone, now))

  ending = ending_soon(user, zones, todays, wanted.within_days)
    .where(has_standard_left(user, todays.min()))
    .where(has_machine_left(user))
  tx.page<Ending>(ending, "last_day, id", paging.page())
}

// The waivers whose last day is today or soon after, unless they were revoked before they began.
fn ending_soon(
  user: User,
  zones: [Text],
  todays: [Date],
  within_days: Notice,
) -> sql.Rows<Candidate> {
  waivers = access.waivers_anywhere(user)
  """
    select waiver.id, waiver.restaurant_id, restaurant.name as restaurant, waiver.procedure_id,
      procedure.name as procedure, waiver.machine_id, machine.name as machine, waiver.last_day,
      waiver.reason, waiver.last_day - zone.today as days_left,
      exists (
        select 1 from {waivers} next
        where next.restaurant_id = waiver.restaurant_id and next.procedure_id = waiver.procedure_id
          and (next.machine_id is null or next.machine_id = waiver.machine_id)
          and next.first_day <= waiver.last_day + 1 and next.last_day > waiver.last_day
      ) as is_renewed,
      greatest(waiver.first_day, zone.today) as from_day, procedure.kind_id,
      {in_service_until} as in_service_until
    from {waivers}
    join {access.restaurants(user)} on restaurant.id = waiver.restaurant_id
    join {access.procedures(user)} on procedure.id = waiver.procedure_id
    join unnest({zones}::text[], {todays}::date[]) zone (name, today)
      on zone.name = restaurant.time_zone
    left join {access.machines_anywhere(user)} on machine.id = waiver.machine_id
    where waiver.last_day between zone.today and zone.today + {within_days}::int
      and waiver.first_day <= waiver.last_day
    """
}

// Its procedure has a standard at its restaurant on `from_day` or later. Each waiver looks through
// its restaurant's stays, so those that were over by `earliest_today` would slow it down.
fn has_standard_left(user: User, earliest_today: Date?) -> sql.Where<Candidate> {
  """
    exists (
      select 1 from {access.stays_since(user, earliest_today)} stay, lateral (
        select rollout.revision, rollout.first_day,
          lead(rollout.first_day) over (order by rollout.first_day) - 1 as last_day
        from {access.rollouts(user)}
        where rollout.region_id = stay.region_id and rollout.procedure_id = candidate.procedure_id
      ) standard
      where stay.restaurant_id = candidate.restaurant_id and standard.revision is not null
        and greatest(candidate.from_day, stay.first_day, standard.first_day)
          <= least(stay.last_day, standard.last_day, 'infinity'))
    """
}

// Its procedure needs no machine, or one that it covers is in service on `from_day` or later.
// A machine that it names has already been joined. That has a case of its own, so that only a
// waiver for every machine has to search the restaurant's machines.
fn has_machine_left(user: User) -> sql.Where<Candidate> {
  """
    case
      when kind_id is null then true
      when machine_id is not null then from_day <= in_service_until
      else exists (
        select 1 from {access.machines_anywhere(user)}
        where machine.restaurant_id = candidate.restaurant_id and machine.kind_id = candidate.kind_id
          and candidate.from_day <= {in_service_until})
    end
    """
}

// The last day on which `machine` is in service, or null if it's called off.
const in_service_until: Sql = """
  case when machine.last_day < machine.first_day then null
    else coalesce(machine.last_day, 'infinity') end
  """
