// Reads what's needed to judge some of a restaurant's days.
import json { Json }
import sql { Row }
import time { Date }
import server/db { Tx }
import ./access { Stay, Viewer }
import ./book { Book, JobKey, Plan, Unit }
import ./days { Span }
import ./job { Completion, Credit, Interval, LeadTime, Rollout, Standard }

pub type Records {
  pub readonly book: Book,
  procedure_names: Map<Int, Text>,
  machine_names: Map<Int, Text>,
}

// How a reply names a job.
pub data Label { procedure_id: Int, procedure: Text, machine_id: Int?, machine: Text? }
pub Label is Json { writes_null = true }

pub spec fn Label.key(self) -> JobKey {
  JobKey { procedure_id: @procedure_id, machine_id: @machine_id }
}

pub fn Records.label(self, key: JobKey) -> Label {
  claim result.key() == key

  Label {
    procedure_id: key.procedure_id,
    procedure: @procedure_names.get(key.procedure_id) else panic("a job's procedure was read"),
    machine_id: key.machine_id,
    machine: key.machine_id.map(
      id => @machine_names.get(id) else panic("a job's machine was read")
    ),
  }
}

// The book is only right about the days from `first` to `last`.
pub fn load(viewer: Viewer, edit tx: Tx, first: Date, last: Date) -> Records {
  load_period(viewer, edit tx, first, last, judged_from: first, judged_until: last)
}

// Like `load`, but it can also trace a job that was overdue on `first` back to its first miss.
// It's only right about days that have begun.
pub fn load_with_arrears(viewer: Viewer, edit tx: Tx, first: Date, last: Date) -> Records {
  (judged_from, judged_until) = (viewer.first_day, min(last, viewer.today))
  load_period(viewer, edit tx, first, last, judged_from, judged_until)
}

// Reads the jobs of the days from `first` to `last`, and their history. Closures and waivers are
// read for the days that will be judged, which may begin earlier.
fn load_period(
  viewer: Viewer,
  edit tx: Tx,
  first: Date,
  last: Date,
  judged_from: Date,
  judged_until: Date,
) -> Records {
  viewer.check_still_sees(edit tx)
  var records = load_jobs(viewer, edit tx, first, last)
  records.load_closures(viewer, edit tx, judged_from, judged_until)
  records.load_waivers(viewer, edit tx, judged_from, last)
  records.load_completions(viewer, edit tx, first, last)
  records.load_credits(viewer, edit tx, last)
  records
}

// Returns none if the job doesn't apply today. It reads none of the job's history.
pub fn standard_today(viewer: Viewer, edit tx: Tx, key: JobKey) -> Standard? {
  records = load_jobs(viewer, edit tx, viewer.today, viewer.today)
  (try records.book.job(key)).standard_on(viewer.today.day_number())
}

fn load_jobs(viewer: Viewer, edit tx: Tx, first: Date, last: Date) -> Records {
  var records = Records {
    book: Book { first_day: viewer.first_day.day_number(), plans: Map(), machines: Map() },
    procedure_names: Map(),
    machine_names: Map(),
  }

  records.load_plans(viewer, edit tx, last)
  records.load_machines(viewer, edit tx, first, last)
  records
}

// A withdrawal has no revision.
data RolloutRow is Row {
  region_id: Int,
  procedure_id: Int,
  name: Text,
  kind_id: Int?,
  first_day: Date,
  revision: Int?,
  work: Int?,
  every_days: Interval?,
  lead_days: LeadTime?,
}

fn RolloutRow.standard(self) -> Standard? {
  Standard {
    revision: try @revision,
    work: try @work,
    every_days: try @every_days,
    lead_days: try @lead_days,
  }
}

fn Records.load_plans(edit self, viewer: Viewer, edit tx: Tx, last: Date) {
  user = viewer.user
  stays = tx.all<Stay>(
    "select * from {access.stays(viewer)} stay where first_day <= {last} order by first_day"
  )
  region_ids = Set.of(stays.map(stay => stay.region_id)).keys()
  rows = tx.all<RolloutRow>("""
    select rollout.region_id, rollout.procedure_id, procedure.name, procedure.kind_id,
      rollout.first_day, revision.revision, revision.work, revision.every_days, revision.lead_days
    from {access.rollouts(user)}
    join {access.procedures(user)} on procedure.id = rollout.procedure_id
    left join {access.revisions(user)}
      on revision.procedure_id = rollout.procedure_id and revision.revision = rollout.revision
    where rollout.region_id = any({region_ids}) and rollout.first_day <= {last}
    order by rollout.procedure_id, rollout.first_day
    """)

  var regional = Map<(Int, Int), List<Rollout>>()  // By procedure and region.
  for row in rows {
    regional.get_or_insert((row.procedure_id, row.region_id), [])
      .push(Rollout { first_day: row.first_day.day_number(), standard: row.standard() })
    @book.plans[row.procedure_id] = Plan { kind_id: row.kind_id, rollouts: [] }
    @procedure_names[row.procedure_id] = row.name
  }

  for procedure_id, edit plan in @book.plans {
    for stay in stays {
      rollouts = regional.get((procedure_id, stay.region_id)) else []
      job.follow(edit plan.rollouts, rollouts, stay.first_day.day_number())
    }
  }

  @book.plans.retain((_, plan) => not plan.rollouts.is_empty())
}

data MachineRow is Row { id: Int, kind_id: Int, name: Text, first_day: Date, last_day: Date? }

fn Records.load_machines(edit self, viewer: Viewer, edit tx: Tx, first: Date, last: Date) {
  rows = tx.all<MachineRow>("""
    select * from {access.machines(viewer)}
    where first_day <= {last} and (last_day is null or last_day >= {first}) order by id
    """)

  for row in rows {
    @book.machines[row.id] = Unit {
      kind_id: row.kind_id,
      in_service: Span.between(row.first_day, row.last_day),
    }

    @machine_names[row.id] = row.name
  }
}

data ClosureRow is Row { first_day: Date, last_day: Date? }

fn Records.load_closures(edit self, viewer: Viewer, edit tx: Tx, first: Date, last: Date) {
  rows = tx.all<ClosureRow>("""
    select * from {access.closures(viewer)}
    where first_day <= {last} and (last_day is null or last_day >= {first})
    """)

  closures = rows.map(row => Span.between(row.first_day, row.last_day))
  @book.closed_days = Frozen.of(days.covered_by(closures, first.day_number(), last.day_number()))
}

data WaiverRow is Row { procedure_id: Int, machine_id: Int?, first_day: Date, last_day: Date }

fn Records.load_waivers(edit self, viewer: Viewer, edit tx: Tx, first: Date, last: Date) {
  rows = tx.all<WaiverRow>(
    "select * from {access.waivers(viewer)} where first_day <= {last} and last_day >= {first}"
  )
  for row in rows {
    key = JobKey { procedure_id: row.procedure_id, machine_id: row.machine_id }
    @book.waivers.get_or_insert(key, []).push(Span.between(row.first_day, row.last_day))
  }
}

data CompletionRow is Row { procedure_id: Int, machine_id: Int?, day: Date, work: Int }

const any_work = 0  // Work is numbered from 1.

// Reads the completions on those days, and each job's last one before them, so the cost doesn't
// grow with the restaurant's age. If that was for work that has since been replaced, so were all
// before it, unless a move has brought some work back. So it reads that work's last one too.
fn Records.load_completions(edit self, viewer: Viewer, edit tx: Tx, first: Date, last: Date) {
  resumed = Map.of_pairs(@book.plans.map((id, plan) => (id, plan.resumed_work(first.day_number()))))
  var wanted = List<(JobKey, Int)>()
  for key in @book.keys() {
    wanted.push((key, any_work))
    for work in resumed.get(key.procedure_id) else panic("a job has a plan") {
      wanted.push((key, work))
    }
  }

  procedure_ids = wanted.map(((key, _)) => key.procedure_id)
  machine_ids = wanted.map(((key, _)) => key.machine_id else 0)  // As in the index done_once_a_day.
  works = wanted.map(((_, work)) => work)
  completions = access.completions(viewer)
  rows = tx.all<CompletionRow>("""
    select done.procedure_id, done.machine_id, done.day, revision.work
    from (
      select procedure_id, machine_id, day, revision from {completions}
      where day between {first} and {last}
      union all
      select latest.*
      from unnest({procedure_ids}::bigint[], {machine_ids}::bigint[], {works}::bigint[])
        job (procedure_id, machine_id, work),
      lateral (
        select completion.procedure_id, completion.machine_id, completion.day, completion.revision
        from {completions}
        where completion.procedure_id = job.procedure_id
          and coalesce(completion.machine_id, 0) = job.machine_id and completion.day < {first}
          and (job.work = {any_work} or completion.revision = any(array(
            select revision.revision from {access.revisions(viewer.user)}
            where revision.procedure_id = job.procedure_id and revision.work = job.work)))
        order by completion.day desc limit 1) latest) done
    join {access.revisions(viewer.user)}
      on revision.procedure_id = done.procedure_id and revision.revision = done.revision
    """)

  for row in rows {
    key = JobKey { procedure_id: row.procedure_id, machine_id: row.machine_id }
    @book.completions.get_or_insert(key, [])
      .push(Completion { day: row.day.day_number(), work: row.work })
  }
}

data CreditRow is Row {
  procedure_id: Int,
  machine_id: Int?,
  done_on: Date,
  work: Int,
  first_day: Date,
  last_day: Date?,
}

// Reads even those that ended long ago, since a job may have been due ever since one did.
fn Records.load_credits(edit self, viewer: Viewer, edit tx: Tx, last: Date) {
  rows = tx.all<CreditRow>("""
    select credit.procedure_id, credit.machine_id, credit.done_on, revision.work, credit.first_day,
      credit.last_day
    from {access.credits(viewer)}
    join {access.revisions(viewer.user)}
      on revision.procedure_id = credit.procedure_id and revision.revision = credit.revision
    where credit.first_day <= {last}
    """)

  for row in rows {
    key = JobKey { procedure_id: row.procedure_id, machine_id: row.machine_id }
    @book.credits.get_or_insert(key, []).push(Credit {
      done_on: row.done_on.day_number(),
      work: row.work,
      counts: Span.between(row.first_day, row.last_day),
    })
  }
}
