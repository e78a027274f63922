// Managers record the arrival, replacement and removal of equipment.
import error
import json { Json }
import sql { Row }
import time { Date }
import server/db { Page, Tx }
import server/http { Created }
import server/row
import server/row_ids { Id }
import server/verbs { Verbs }
import ./access { Machines, Manager, Viewer }
import ./days { Span }
import ./excuses
import ./fields { Name, NewLastDay, Paging }
import ./procedures

pub fn add_routes(edit router: http.Router<access.Credential>) {
  router.change("POST /restaurants/:restaurant_id/machines", add_machine)
  router.query("GET /restaurants/:restaurant_id/machines", list_machines)
  router.change("PUT /restaurants/:restaurant_id/machines/:id/last-day", set_last_day)
}

// For each restaurant, including those that it no longer has.
const max_machines = 1000

// `last_day` and `stand_in_day` follow from the other columns, here and in the machines that
// replace this one. `Machine.settled` works them out, and Postgres checks them.
data Machine is Row {
  id: Id<Machines>,
  kind_id: Int,
  name: Text,
  first_day: Date,

  // The earliest of `given_last_day` and the eve of each replacement that isn't overruled.
  last_day: Date?,
  replaces_id: Int?,

  // The manager's own last day. It's none if they gave none, gave null, or took theirs back.
  given_last_day: Date?,

  // While this is a replacement that's called off, the first day that a machine comes in its place.
  stand_in_day: Date?,

  // The manager has since given the old machine a last day, so this one doesn't end its service.
  is_overruled: Bool = false,

  // An older build swapped this one in, so it takes no called-off order's place.
  is_older_swap: Bool = false,
}

Machine is Json {
  writes_null = true
  skip given_last_day
  skip stand_in_day
  skip is_overruled
  skip is_older_swap
}

Machine is row_ids.Searchable

fn Machine.service(self) -> Span { Span.between(@first_day, @last_day) }

fn Machine.is_there(self, day: Date) -> Bool { @service().has(day.day_number()) }

// Its last day is before its first, so it never arrives.
fn Machine.is_called_off(self) -> Bool { not @is_there(@first_day) }

data NewMachine is Json { kind_id: Int, name: Name, first_day: Date, replaces_id: Int? }

// A replacement is a new row, so it has none of the old machine's completions or waivers.
fn add_machine(manager: Manager, edit tx: Tx, new: NewMachine) -> Created<Machine> {
  (viewer, machines) = (manager.viewer, access.machines_to_edit(manager))
  procedures.check_kind(access.kinds(viewer.user), edit tx, new.kind_id)
  fields.check_not_over(new.first_day, viewer.today)
  fields.check_quota(tx.one<Int>("select count(*) from {machines}"), max_machines)

  if new.replaces_id is some(id) {
    _ = error.check_field(
      "replaces_id",
      tx.find<Machine>(machines, id),
      "isn't one of this restaurant's machines",
    )
  }

  added = row.required(tx.execute_one<Machine>("""
    insert into {machines} (restaurant_id, kind_id, name, first_day, replaces_id)
    values ({viewer.restaurant_id}, {new.kind_id}, {new.name}, {new.first_day}, {new.replaces_id})
    returning *
    """))

  if new.replaces_id is some(id) { settle_chain(manager, edit tx, id) }
  Created(added)
}

fn list_machines(viewer: Viewer, edit tx: Tx, paging: Paging) -> Page<Machine> {
  tx.page<Machine>(access.machines(viewer), "id", paging.page())
}

// ## A manager's last day

// What a manager means by the last day that they give a machine.
type Intent =
  | call_off   // It's before the machine's first day.
  | confirm    // It's the one that the machine already shows.
  | take_back  // It's the one that the machine's replacements alone would leave.
  | overrule   // It's any other.

fn find_intent(manager: Manager, edit tx: Tx, machine: Machine, changed: Machine) -> Intent {
  if changed.is_called_off() { return :call_off }
  if changed.last_day == machine.last_day { return :confirm }
  eve = eve_of_first(replacements_of(manager, edit tx, machine))
  if changed.last_day == eve { :take_back } else { :overrule }
}

fn set_last_day(manager: Manager, edit tx: Tx, id: Int, new: NewLastDay) -> Machine {
  machine = error.found(tx.find<Machine>(access.machines_to_edit(manager), id))
  changed = Machine { ..machine, last_day: new.date() }
  match find_intent(manager, edit tx, machine, changed) {
    // Saving that day would make it outlast the replacement that it came from.
    :confirm => return machine
    :take_back => take_back(manager, edit tx, id)
    :overrule | :call_off => overrule(manager, edit tx, id, changed.last_day)
  }

  if machine.is_called_off() and not changed.is_called_off() { call_on_again(manager, edit tx, id) }
  settle_chain(manager, edit tx, id)
  changed
}

// Saves the manager's own last day. The machine's replacements so far no longer end its service, so
// they can run beside it.
fn overrule(manager: Manager, edit tx: Tx, id: Int, last_day: Date?) {
  machines = access.machines_to_edit(manager)
  tx.execute("update {machines} set given_last_day = {last_day} where id = {id}")
  tx.execute("update {machines} set is_overruled = true where replaces_id = {id}")
}

// Leaves the machine as if no manager had ever given it a last day.
fn take_back(manager: Manager, edit tx: Tx, id: Int) {
  machines = access.machines_to_edit(manager)
  tx.execute("update {machines} set given_last_day = null where id = {id}")
  tx.execute("update {machines} set is_overruled = false where replaces_id = {id}")
}

// A machine that was called off, and that the manager now lets arrive, counts as newly recorded.
fn call_on_again(manager: Manager, edit tx: Tx, id: Int) {
  machines = access.machines_to_edit(manager)
  tx.execute("update {machines} set is_overruled = false, is_older_swap = false where id = {id}")
}

// ## Chains of replacements

fn replacements_of(manager: Manager, edit tx: Tx, machine: Machine) -> List<Machine> {
  machines = access.machines_to_edit(manager)
  tx.all<Machine>("select * from {machines} where replaces_id = {machine.id}")
}

// The day on which it arrives, or else the first on which a machine arrives in its place.
fn Machine.takes_over_on(self) -> Date? {
  if @is_called_off() { @stand_in_day } else { @first_day }
}

// The day before the first of these takes over, or none if nothing is coming.
fn eve_of_first(replacements: [Machine]) -> Date? {
  replacements.filter_map(other => other.takes_over_on()).min().map(days.eve_of)
}

// Works out the last day and the stand-in day from the machines that replace this one.
fn Machine.settled(self, replacements: [Machine]) -> Machine {
  eve = eve_of_first(replacements.filter(other => not other.is_overruled))
  ends = [eve, @given_last_day].filter_map(end => end)
  var machine = Machine { ..self, last_day: ends.min(), stand_in_day: none }

  // Overruled ones count here, since calling a machine off by hand overrules all that replace it.
  if machine.is_called_off() and @replaces_id is not none {
    machine.stand_in_day = replacements
      .filter(other => other.is_called_off() or not other.is_older_swap)
      .filter_map(other => other.takes_over_on())
      .min()
  }

  machine
}

// Every change of a last day goes through here. It settles a machine, then the one that it
// replaces, and so on, which ends because each replaces an older one. A refusal undoes the whole
// request.
fn settle_chain(manager: Manager, edit tx: Tx, first_id: Int) {
  (machines, today) = (access.machines_to_edit(manager), manager.viewer.today)
  var next: Int? = first_id, taken_out = List<Int>()
  while next is some(id) {
    before = row.required(tx.find<Machine>(machines, id))
    after = before.settled(replacements_of(manager, edit tx, before))
    if after == before { break }
    fields.check_can_end(before.service(), after.last_day, today)
    tx.save(machines, before, after)

    if after.is_there(today) != before.is_there(today) {
      is_out = not after.is_there(today)
      excuses.note_change(manager, edit tx, id, is_excused: is_out)
      if is_out { taken_out.push(id) }
    }

    next = before.replaces_id
  }

  check_no_work(manager.viewer, edit tx, taken_out)
}

// Refuses to take machines out of today if a task would leave the list although it has been done.
fn check_no_work(viewer: Viewer, edit tx: Tx, ids: [Int]) {
  done = tx.one<Int>("""
    select id from {access.completions(viewer)}
    where day = {viewer.today} and machine_id = any({ids}) limit 1
    """)

  if done is not none {
    fail error.conflict("work on that machine was recorded today", code: "work_recorded")
  }
}
