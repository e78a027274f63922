// Headquarters writes procedures and revises them. A revision never changes once it's published,
// and binds nobody until it's rolled out.
import error
import json { Json }
import sql { Row }
import server/db { Page, Tx }
import server/http { Created }
import server/row
import server/row_ids { Id }
import server/verbs { Verbs }
import ./access { Headquarters, Kinds, Procedures, Revisions, User, Viewer }
import ./fields { Name, Paging, Prose }
import ./job { Interval, LeadTime }

pub fn add_routes(edit router: http.Router<access.Credential>) {
  router.change("POST /equipment-kinds", add_kind)
  router.query("GET /equipment-kinds", list_kinds)
  router.change("POST /procedures", add_procedure)
  router.query("GET /procedures", list_procedures)
  router.change("POST /procedures/:id/revisions", add_revision)
  router.query("GET /procedures/:id/revisions", list_revisions)
}

data Kind is Json, Row { id: Id<Kinds>, name: Text }
data NewKind is Json { name: Name }

fn add_kind(staff: Headquarters, edit tx: Tx, new: NewKind) -> Created<Kind> {
  added = tx.execute_one<Kind>("""
    insert into {access.kinds_to_edit(staff)} (name) values ({new.name})
    on conflict (name) do nothing returning *
    """)

  Created(added else fail error.conflict("a kind of equipment has that name", code: "name_taken"))
}

fn list_kinds(user: User, edit tx: Tx, paging: Paging) -> Page<Kind> {
  tx.page<Kind>(access.kinds(user), "id", paging.page())
}

// It's done to each machine of its kind. If it has none, it's done once for the restaurant.
pub data Procedure is Row { id: Id<Procedures>, name: Text, kind_id: Int? }
Procedure is Json { writes_null = true }

data NewProcedure is Json { name: Name, kind_id: Int? }

fn add_procedure(staff: Headquarters, edit tx: Tx, new: NewProcedure) -> Created<Procedure> {
  if new.kind_id is some(id) {
    check_kind(access.kinds_to_edit(staff).read_only(), edit tx, id)
  }

  Created(row.required(tx.execute_one<Procedure>("""
    insert into {access.procedures_to_edit(staff)} (name, kind_id) values ({new.name}, {new.kind_id})
    returning *
    """)))
}

fn list_procedures(user: User, edit tx: Tx, paging: Paging) -> Page<Procedure> {
  tx.page<Procedure>(access.procedures(user), "id", paging.page())
}

// `work` is the number of the last revision, up to this one, that was new work. So a region that
// skips that revision still starts afresh.
data Revision is Json, Row {
  id: Id<Revisions>,
  procedure_id: Int,
  revision: Int,
  work: Int,
  instructions: Text,
  every_days: Int,
  lead_days: Int,
}

data NewRevision is Json {
  instructions: Prose,
  every_days: Interval,
  lead_days: LeadTime = 0,
  is_new_work: Bool = false,
}

fn add_revision(staff: Headquarters, edit tx: Tx, id: Int, new: NewRevision) -> Created<Revision> {
  _ = error.found(tx.find<Procedure>(access.procedures_to_edit(staff), id))
  if new.lead_days > new.every_days {
    fail error.with_field(error.bad_request("lead_days is more than every_days"), "lead_days")
  }

  revisions = access.revisions_to_edit(staff)
  latest = tx.one<Revision>(
    "select * from {revisions} where procedure_id = {id} order by revision desc limit 1"
  )
  revision = (latest?.revision else 0) + 1
  work = if latest is some(before) and not new.is_new_work { before.work } else { revision }
  Created(row.required(tx.execute_one<Revision>("""
    insert into {revisions} (procedure_id, revision, work, instructions, every_days, lead_days)
    values ({id}, {revision}, {work}, {new.instructions}, {new.every_days}, {new.lead_days})
    returning *
    """)))
}

fn list_revisions(user: User, edit tx: Tx, id: Int, paging: Paging) -> Page<Revision> {
  _ = error.found(tx.find<Procedure>(access.procedures(user), id))
  tx.page<Revision>(access.revisions(user).where("procedure_id = {id}"), "revision", paging.page())
}

// ## Checks on what a request's body names

pub fn check_kind(kinds: sql.Rows<Kinds>, edit tx: Tx, id: Int) {
  found = tx.one<Int>("select id from {kinds} where id = {id}")
  _ = error.check_field("kind_id", found, "isn't a kind of equipment")
}

pub fn check_procedure(user: User, edit tx: Tx, id: Int) -> Procedure {
  found = tx.find<Procedure>(access.procedures(user), id)
  error.check_field("procedure_id", found, "isn't a procedure")
}

pub fn check_revision(revisions: sql.Rows<Revisions>, edit tx: Tx, procedure_id: Int, number: Int) {
  found = tx.one<Int>(
    "select id from {revisions} where procedure_id = {procedure_id} and revision = {number}"
  )
  _ = error.check_field("revision", found, "isn't a revision of this procedure")
}

// The machine needn't be in service.
pub fn Procedure.check_machine(self, viewer: Viewer, edit tx: Tx, id: Int) {
  found =
    tx.one<Int>("select id from {access.machines(viewer)} where id = {id} and kind_id = {@kind_id}")
  _ = error.check_field("machine_id", found, "isn't a machine here that the procedure is for")
}
