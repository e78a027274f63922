// Managers record the arrival, replacement and removal of equipment.
import error
import json { Json }
import sql { Row }
import time { Date }
import server/db { Page, Tx }
import server/http { Created }
import server/row
import server/row_ids { Id }
import server/verbs { Verbs }
import ./access { Machines, Manager, Viewer }
import ./days { Span }
import ./excuses
import ./fields { Name, NewLastDay, Paging }

pub fn add_routes(edit router: http.Router<access.Credential>) {
  router.change("POST /restaurants/:restaurant_id/machines", add_machine)
  router.query("GET /restaurants/:restaurant_id/machines", list_machines)
  router.change("PUT /restaurants/:restaurant_id/machines/:id/last-day", set_last_day)
}

// For each restaurant, including those that it no longer has.
const max_machines = 1000

// A last day that's before the first means that it never arrived.
pub data Machine is Row {
  id: Id<Machines>,
  kind_id: Int,
  name: Text,
  first_day: Date,
  last_day: Date?,
  replaces_id: Int?,
}

Machine is Json { writes_null = true }

fn Machine.is_called_off(self) -> Bool { @last_day is some(last) and last < @first_day }

data NewMachine is Json { kind_id: Int, name: Name, first_day: Date, replaces_id: Int? }

// A replacement is a new row, so it has none of the old machine's completions or waivers.
fn add_machine(manager: Manager, edit tx: Tx, new: NewMachine) -> Created<Machine> {
  (viewer, machines) = (manager.viewer, access.machines_to_edit(manager))
  kind = tx.one<Int>("select id from {access.kinds(viewer.user)} where id = {new.kind_id}")
  _ = error.check_field("kind_id", kind, "isn't a kind of equipment")
  fields.check_not_over(new.first_day, viewer.today)
  fields.check_quota(tx.one<Int>("select count(*) from {machines}"), max_machines)

  if new.replaces_id is some(id) {
    _ = error.check_field(
      "replaces_id",
      tx.find<Machine>(machines, id),
      "isn't one of this restaurant's machines",
    )
  }

  added = row.required(tx.execute_one<Machine>("""
    insert into {machines} (restaurant_id, kind_id, name, first_day, replaces_id)
    values ({viewer.restaurant_id}, {new.kind_id}, {new.name}, {new.first_day}, {new.replaces_id})
    returning *
    """))

  if new.replaces_id is some(id) { settle_chain(manager, edit tx, id) }
  Created(added)
}

fn list_machines(viewer: Viewer, edit tx: Tx, paging: Paging) -> Page<Machine> {
  tx.page<Machine>(access.machines(viewer), "id", paging.page())
}

// The manager's word overrules the machine's replacements so far, so the two can run side by side.
// They take it back by giving the last day that the replacements alone would leave.
fn set_last_day(manager: Manager, edit tx: Tx, id: Int, new: NewLastDay) -> Machine {
  machines = access.machines_to_edit(manager)
  machine = error.found(tx.find<Machine>(machines, id))
  changed = Machine { ..machine, last_day: new.date() }

  // Saving a day that it already shows would make that outlast the replacement that it came from.
  if changed.last_day == machine.last_day and not changed.is_called_off() { return machine }

  replacements = tx.all<Link>("select * from {machines} where replaces_id = {id}")
  is_taken_back = changed.last_day == eve_of_first(replacements) and not changed.is_called_off()
  given: Date? = if is_taken_back { none } else { changed.last_day }
  tx.execute("update {machines} set given_last_day = {given} where id = {id}")
  tx.execute("update {machines} set is_overruled = {not is_taken_back} where replaces_id = {id}")

  // One that the manager calls on again counts as newly recorded.
  if machine.is_called_off() and not changed.is_called_off() {
    tx.execute("update {machines} set is_overruled = false, is_older_swap = false where id = {id}")
  }

  settle_chain(manager, edit tx, id)
  changed
}

// ## Chains of replacements

// A machine's place in a chain. The migrations in database.stet say what these columns mean.
data Link is Row {
  id: Int,
  replaces_id: Int?,
  first_day: Date,
  last_day: Date?,
  given_last_day: Date?,
  stand_in_day: Date?,
  is_overruled: Bool,
  is_older_swap: Bool,
}

fn Link.service(self) -> Span { Span.between(@first_day, @last_day) }

fn Link.is_there(self, day: Date) -> Bool { @service().has(day.day_number()) }

fn Link.arrives(self) -> Bool { @is_there(@first_day) }

// The day on which it arrives, or else the first on which a machine arrives in its place.
fn Link.takes_over_on(self) -> Date? {
  if @arrives() { @first_day } else { @stand_in_day }
}

// The day before the first of these takes over, or none if nothing is coming.
fn eve_of_first(replacements: [Link]) -> Date? {
  replacements.filter_map(other => other.takes_over_on()).min().map(days.eve_of)
}

// Works out the last day and the stand-in day from the machines that replace this one.
fn Link.settled(self, replacements: [Link]) -> Link {
  eve = eve_of_first(replacements.filter(other => not other.is_overruled))
  ends = [eve, @given_last_day].filter_map(end => end)
  var link = Link { ..self, last_day: ends.min(), stand_in_day: none }

  // Overruled ones count here, since calling a machine off by hand overrules all that replace it.
  if not link.arrives() and @replaces_id is not none {
    link.stand_in_day = replacements
      .filter(other => not (other.is_older_swap and other.arrives()))
      .filter_map(other => other.takes_over_on())
      .min()
  }

  link
}

// Every change of a last day goes through here. It settles a machine, then the one that it
// replaces, and so on, which ends because each replaces an older one. A refusal undoes the whole
// request.
fn settle_chain(manager: Manager, edit tx: Tx, first_id: Int) {
  (machines, today) = (access.machines_to_edit(manager), manager.viewer.today)
  var next: Int? = first_id, taken_out = List<Int>()
  while next is some(id) {
    before = row.required(tx.find<Link>(machines, id))
    after = before.settled(tx.all<Link>("select * from {machines} where replaces_id = {id}"))
    if after == before { break }
    fields.check_can_end(before.service(), after.last_day, today)
    tx.save(machines, before, after)

    if after.is_there(today) != before.is_there(today) {
      is_out = not after.is_there(today)
      excuses.note_change(manager, edit tx, id, is_excused: is_out)
      if is_out { taken_out.push(id) }
    }

    next = before.replaces_id
  }

  check_no_work(manager.viewer, edit tx, taken_out)
}

// Refuses to take machines out of today if a task would leave the list although it has been done.
fn check_no_work(viewer: Viewer, edit tx: Tx, ids: [Int]) {
  done = tx.one<Int>("""
    select id from {access.completions(viewer)}
    where day = {viewer.today} and machine_id = any({ids}) limit 1
    """)

  if done is not none {
    fail error.conflict("work on that machine was recorded today", code: "work_recorded")
  }
}
