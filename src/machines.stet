// Managers record the arrival, replacement and removal of equipment.
import error
import json { Json }
import sql { Row }
import time { Date }
import server/db { Page, Tx }
import server/http { Created }
import server/row
import server/row_ids { Id }
import server/verbs { Verbs }
import ./access { Machines, Manager, Viewer }
import ./days { Span }
import ./fields { Name, NewLastDay, Paging }

pub fn add_routes(edit router: http.Router<access.Credential>) {
  router.change("POST /restaurants/:restaurant_id/machines", add_machine)
  router.query("GET /restaurants/:restaurant_id/machines", list_machines)
  router.change("PUT /restaurants/:restaurant_id/machines/:id/last-day", set_last_day)
}

// For each restaurant, including those that it no longer has.
const max_machines = 1000

// A last day that's before the first means that it never arrived.
pub data Machine is Row {
  id: Id<Machines>,
  kind_id: Int,
  name: Text,
  first_day: Date,
  last_day: Date?,
  replaces_id: Int?,
}

Machine is Json { writes_null = true }

fn Machine.is_called_off(self) -> Bool { @last_day is some(last) and last < @first_day }

data NewMachine is Json { kind_id: Int, name: Name, first_day: Date, replaces_id: Int? }

// A replacement is a new row, so it has none of the old machine's completions or waivers.
fn add_machine(manager: Manager, edit tx: Tx, new: NewMachine) -> Created<Machine> {
  (viewer, machines) = (manager.viewer, access.machines_to_edit(manager))
  kind = tx.one<Int>("select id from {access.kinds(viewer.user)} where id = {new.kind_id}")
  _ = error.check_field("kind_id", kind, "isn't a kind of equipment")
  fields.check_not_over(new.first_day, viewer.today)
  fields.check_quota(tx.one<Int>("select count(*) from {machines}"), max_machines)

  if new.replaces_id is some(id) {
    replaced = error.check_field(
      "replaces_id",
      tx.find<Machine>(machines, id),
      "isn't one of this restaurant's machines",
    )
    eve = days.eve_of(new.first_day)
    _ = end_service(manager, edit tx, replaced, min(replaced.last_day else eve, eve))
  }

  Created(row.required(tx.execute_one<Machine>("""
    insert into {machines} (restaurant_id, kind_id, name, first_day, replaces_id)
    values ({viewer.restaurant_id}, {new.kind_id}, {new.name}, {new.first_day}, {new.replaces_id})
    returning *
    """)))
}

fn list_machines(viewer: Viewer, edit tx: Tx, paging: Paging) -> Page<Machine> {
  tx.page<Machine>(access.machines(viewer), "id", paging.page())
}

// The manager's word overrules the machine's replacements so far, so the two can run side by side.
fn set_last_day(manager: Manager, edit tx: Tx, id: Int, new: NewLastDay) -> Machine {
  machines = access.machines_to_edit(manager)
  machine = error.found(tx.find<Machine>(machines, id))
  last_day = new.date()
  tx.execute("update {machines} set given_last_day = {last_day} where id = {id}")
  tx.execute("update {machines} set is_overruled = true where replaces_id = {id}")

  // One that the manager calls on again counts as newly recorded.
  if machine.is_called_off() {
    tx.execute("update {machines} set is_overruled = false where id = {id}")
  }

  end_service(manager, edit tx, machine, last_day)
}

// Every change of a last day goes through here. A refusal undoes the whole request.
fn end_service(manager: Manager, edit tx: Tx, machine: Machine, last_day: Date?) -> Machine {
  service = Span.between(machine.first_day, machine.last_day)
  fields.check_can_end(service, last_day, manager.viewer.today)

  // Otherwise the task would leave the list although it has been done.
  done = tx.one<Int>("""
    select id from {access.completions(manager.viewer)}
    where day = {manager.viewer.today} and day > {last_day} and machine_id = {machine.id} limit 1
    """)

  if done is not none {
    fail error.conflict("work on that machine was recorded today", code: "work_recorded")
  }

  ended = Machine { ..machine, last_day }
  tx.save(access.machines_to_edit(manager), machine, ended)

  // allow(may-not-terminate): a machine only replaces an older one, of at most max_machines.
  if ended.is_called_off() != machine.is_called_off() { update_replaced(manager, edit tx, ended) }
  ended
}

// Works the old machine's last day out again, once its replacement is called off or on again.
fn update_replaced(manager: Manager, edit tx: Tx, replacement: Machine) {
  id = replacement.replaces_id else return
  machines = access.machines_to_edit(manager)

  // In `least`, a null is no end.
  last_day = row.required(tx.one<Date?>("""
    select least(machine.given_last_day, (
      select min(other.first_day) - 1 from {machines} other
      where other.replaces_id = {id} and not other.is_overruled
        and (other.last_day is null or other.last_day >= other.first_day)))
    from {machines} where machine.id = {id}
    """))

  _ = end_service(manager, edit tx, row.required(tx.find<Machine>(machines, id)), last_day)
}
