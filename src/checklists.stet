// A restaurant's list for one day. It isn't stored: it follows from the dated records.
import format { Flat }
import json { Json }
import sql { Row }
import time { Date }
import server/db { Tx }
import server/http
import server/verbs { Verbs }
import ./access { Viewer }
import ./book { JobKey }
import ./days { Day }
import ./fields { GivenDate }
import ./job { Status }
import ./records { Label, Records }

pub fn add_routes(edit router: http.Router<access.Credential>) {
  router.read("GET /restaurants/:restaurant_id/checklist", show_checklist)
}

// `upcoming` has the periodic jobs that apply, but aren't due yet.
data Checklist is Json {
  day: Date,
  is_closed: Bool,
  tasks: List<Task> = [],
  upcoming: List<Task> = [],
}

data Task {
  job: Flat<Label>,
  revision: Int,
  instructions: Text,
  every_days: Int,
  status: Status,
  due_on: Date?,        // None if it's after the year 9999.
  last_done_on: Date?,  // Before this day.
}

Task is Json { writes_null = true }

data Wanted is http.Query { day: GivenDate? = none }

fn show_checklist(viewer: Viewer, request: http.Request, wanted: Wanted) -> Checklist {
  today = viewer.today
  date: Date = wanted.day else today
  (known, instructions) = db.snapshot(tx => {
    (records.load(viewer, edit tx, date, date), load_instructions(viewer, edit tx, date))
  })

  request.compute(() => build(known, instructions, date, today))
}

// By procedure and revision.
type Instructions = Map<(Int, Int), Text>

fn build(known: Records, instructions: Instructions, date: Date, today: Date) -> Checklist {
  // Each job that was due or done is a task exactly once, and no other is.
  claim every key: JobKey {
    times_listed(result.tasks, key) == if is_task(known, key, date, today) { 1 } else { 0 }
  }

  claim every task in result.tasks { task.is_true(known, date, today) }
  claim every task in result.upcoming {
    task.status == :not_due and task.is_true(known, date, today)
  }

  day = date.day_number()
  statuses = known.book.statuses_on(day, today.day_number())
  var checklist = Checklist { day: date, is_closed: known.book.closed_days.has(day) }
  for key, status in statuses {
    invariant every other: JobKey {
      times_listed(checklist.tasks, other)
        == if is_task(known, other, date, today) and not _rest.has(other) { 1 } else { 0 }
    }

    invariant every task in checklist.tasks { task.is_true(known, date, today) }
    invariant every task in checklist.upcoming {
      task.status == :not_due and task.is_true(known, date, today)
    }

    job = known.book.job(key) else panic("a status is a job's")
    standard = job.standard_on(day) else panic("a job with a status has a standard")
    due = job.due_on(day) else panic("a job with a standard has a due date")
    task = Task {
      job: Flat(known.label(key)),
      revision: standard.revision,
      instructions: instructions.get((key.procedure_id, standard.revision))
        else panic("a standard's instructions were read"),
      every_days: standard.every_days,
      status,
      due_on: Day.of(due).map(number => Date.from_day_number(number)),
      last_done_on: job.last_done(standard.work, day).map(last => Date.from_day_number(last)),
    }

    match status {
      :done | :waived | :to_do | :missed => checklist.tasks.push(task)
      :not_due => checklist.upcoming.push(task)
      :closed => {}
    }
  }

  checklist
}

spec fn times_listed(tasks: [Task], key: JobKey) -> Int {
  tasks.count(task => task.job.value.key() == key)
}

spec fn is_task(known: Records, key: JobKey, date: Date, today: Date) -> Bool {
  known.book.job(key)?.status_on(date.day_number(), today.day_number())
    is some(:done | :waived | :to_do | :missed)
}

// It shows its own job's status and standard on that day.
spec fn Task.is_true(self, known: Records, date: Date, today: Date) -> Bool {
  job = known.book.job(@job.value.key()) else return false
  standard = job.standard_on(date.day_number()) else return false
  job.status_on(date.day_number(), today.day_number()) == @status
    and @revision == standard.revision
    and @every_days == standard.every_days
}

data Wording is Row { procedure_id: Int, revision: Int, instructions: Text }

// The instructions of each procedure's latest rollout by that date, to the region of that date.
fn load_instructions(viewer: Viewer, edit tx: Tx, date: Date) -> Instructions {
  rows = tx.all<Wording>("""
    select procedure_id, revision, instructions from {access.revisions(viewer.user)}
    where (procedure_id, revision) in (
      select distinct on (rollout.procedure_id) rollout.procedure_id, rollout.revision
      from {access.rollouts(viewer.user)}
      where rollout.first_day <= {date} and rollout.region_id = (
        select stay.region_id from {access.stays(viewer)} stay
        where stay.first_day <= {date} and (stay.last_day is null or stay.last_day >= {date}))
      order by rollout.procedure_id, rollout.first_day desc)
    """)

  Map.of(rows, row => ((row.procedure_id, row.revision), row.instructions))
}
