// Reads what's needed to judge some of a restaurant's days.
import json { Json }
import sql { Row }
import time { Date }
import server/db { Tx }
import ./access { Viewer }
import ./book { Book, JobKey, Plan, Unit }
import ./days { Span }
import ./job { Interval, Rollout, Standard }

pub type Records {
  pub readonly book: Book,
  procedure_names: Map<Int, Text>,
  machine_names: Map<Int, Text>,
}

// How a reply names a job.
pub data Label { procedure_id: Int, procedure: Text, machine_id: Int?, machine: Text? }
pub Label is Json { writes_null = true }

pub fn Records.label(self, key: JobKey) -> Label {
  Label {
    procedure_id: key.procedure_id,
    procedure: @procedure_names.get(key.procedure_id) else panic("a job's procedure was read"),
    machine_id: key.machine_id,
    machine: key.machine_id.map(
      id => @machine_names.get(id) else panic("a job's machine was read")
    ),
  }
}

// The book is only right about the days from `first` to `last`.
pub fn load(viewer: Viewer, edit tx: Tx, first: Date, last: Date) -> Records {
  var records = Records {
    book: Book { first_day: viewer.first_day.day_number(), plans: Map(), machines: Map() },
    procedure_names: Map(),
    machine_names: Map(),
  }

  records.load_plans(viewer, edit tx, last)
  records.load_machines(viewer, edit tx, first, last)
  records
}

// A withdrawal has no revision.
data RolloutRow is Row {
  procedure_id: Int,
  name: Text,
  kind_id: Int?,
  first_day: Date,
  revision: Int?,
  work: Int?,
  every_days: Interval?,
}

fn RolloutRow.standard(self) -> Standard? {
  Standard { revision: try @revision, work: try @work, every_days: try @every_days }
}

fn Records.load_plans(edit self, viewer: Viewer, edit tx: Tx, last: Date) {
  user = viewer.user
  rows = tx.all<RolloutRow>("""
    select rollout.procedure_id, procedure.name, procedure.kind_id, rollout.first_day,
      revision.revision, revision.work, revision.every_days
    from {access.rollouts(user)}
    join {access.procedures(user)} on procedure.id = rollout.procedure_id
    left join {access.revisions(user)}
      on revision.procedure_id = rollout.procedure_id and revision.revision = rollout.revision
    where rollout.region_id = {viewer.region_id} and rollout.first_day <= {last}
    order by rollout.procedure_id
    """)

  for row in rows {
    edit plan =
      @book.plans.get_or_insert(row.procedure_id, Plan { kind_id: row.kind_id, rollouts: [] })
    plan.rollouts.push(Rollout { first_day: row.first_day.day_number(), standard: row.standard() })
    @procedure_names[row.procedure_id] = row.name
  }
}

data MachineRow is Row { id: Int, kind_id: Int, name: Text, first_day: Date, last_day: Date? }

fn Records.load_machines(edit self, viewer: Viewer, edit tx: Tx, first: Date, last: Date) {
  rows = tx.all<MachineRow>("""
    select * from {access.machines(viewer)}
    where first_day <= {last} and (last_day is null or last_day >= {first}) order by id
    """)

  for row in rows {
    @book.machines[row.id] = Unit {
      kind_id: row.kind_id,
      in_service: Span.between(row.first_day, row.last_day),
    }

    @machine_names[row.id] = row.name
  }
}
