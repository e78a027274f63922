// One restaurant's records, and the jobs and the daily tasks that follow from them.
import ./days { Day, Span }
import ./job { Completion, Credit, Job, Rollout, Status }

// A procedure, with the rollouts that reached the restaurant in each region that it has been in.
pub data Plan { kind_id: Int?, rollouts: List<Rollout> }

// The work that applies on or after `first`, having given way to other work before. Only a move
// brings work back like that.
pub fn Plan.resumed_work(self, first: Day) -> Set<Int> {
  var seen = Set<Int>(), resumed = Set<Int>(), latest: Int? = none, is_resumed = false
  for rollout in @rollouts.sorted_by(rollout => rollout.first_day) {
    if rollout.first_day <= first { resumed = Set() }
    work = rollout.standard?.work else continue
    if work != latest { is_resumed = seen.has(work) }
    if is_resumed { resumed.add(work) }
    seen.add(work)
    latest = work
  }

  resumed
}

pub data Unit { kind_id: Int, in_service: Span }

// A job has no machine if it's done for the whole restaurant.
pub data JobKey { procedure_id: Int, machine_id: Int? }

pub data Book {
  first_day: Day,
  plans: Map<Int, Plan>,
  machines: Map<Int, Unit>,
  closed_days: Frozen<Set<Day>> = Frozen.of(Set<Day>()),
  waivers: Map<JobKey, List<Span>> = Map(),  // One with no machine covers each of them.
  completions: Map<JobKey, List<Completion>> = Map(),
  credits: Map<JobKey, List<Credit>> = Map(),
}

// Returns none unless the procedure is one for that machine, or is for no machine and has none.
pub fn Book.job(self, key: JobKey) -> Job? {
  claim (result is not none) == @has_job(key)

  // A job has its own machine's history, and no other's.
  claim if result is some(job) { job.completions == (@completions.get(key) else []) }
  claim if result is some(job) { job.credits == (@credits.get(key) else []) }

  // It has its own procedure's rollouts, and applies while the restaurant and machine are there.
  claim if result is some(job) and @plans.get(key.procedure_id) is some(plan) {
    job.rollouts == plan.rollouts and job.closed_days == @closed_days
  }

  claim if result is some(job) {
    every day: Day {
      job.in_service.has(day) == (day >= @first_day and @is_there(key.machine_id, day))
    }
  }

  // It has the waivers for its procedure that name its machine or no machine, and no others.
  claim if result is some(job) {
    every span: Span {
      job.waivers.has(span)
        == ((@waivers.get(key) else []).has(span)
          or (@waivers.get(JobKey { ..key, machine_id: none }) else []).has(span))
    }
  }

  plan = try @plans.get(key.procedure_id)
  var in_service = Span { first: @first_day }
  if key.machine_id is some(id) {
    machine = try @machines.get(id)
    if plan.kind_id != machine.kind_id { return none }
    in_service = Span { ..machine.in_service, first: max(machine.in_service.first, @first_day) }
  } else if plan.kind_id is not none {
    return none
  }

  var waivers: List<Span> = @waivers.get(key) else []
  if key.machine_id is not none {
    waivers += @waivers.get(JobKey { ..key, machine_id: none }) else []
  }

  Job {
    in_service,
    rollouts: plan.rollouts,
    closed_days: @closed_days,
    waivers,
    completions: @completions.get(key) else [],
    credits: @credits.get(key) else [],
  }
}

spec fn Book.has_job(self, key: JobKey) -> Bool {
  plan = @plans.get(key.procedure_id) else return false
  id = key.machine_id else return plan.kind_id is none
  @machines.get(id) is some(machine) and plan.kind_id == machine.kind_id
}

spec fn Book.is_there(self, machine_id: Int?, day: Day) -> Bool {
  id = machine_id else return true
  @machines.get(id) is some(machine) and machine.in_service.has(day)
}

// Every job, in the order of the plans and then of the machines.
pub fn Book.keys(self) -> Set<JobKey> {
  claim every key: JobKey { result.has(key) == @has_job(key) }

  var keys = Set<JobKey>()
  for procedure_id, plan in @plans {
    invariant every key: JobKey {
      keys.has(key) == (@has_job(key) and not _rest.has(key.procedure_id))
    }

    spec before = keys
    if plan.kind_id is none { keys.add(JobKey { procedure_id, machine_id: none }) }
    for machine_id, machine in @machines {
      invariant every key: JobKey {
        keys.has(key)
          == (before.has(key)
            or (key.procedure_id == procedure_id
              and @has_job(key)
              and not (key.machine_id is some(id) and _rest.has(id))))
      }

      if plan.kind_id == machine.kind_id { keys.add(JobKey { procedure_id, machine_id }) }
    }
  }

  keys
}

// The status of each job that applied on that day. It's a map, so no job can be there twice.
pub fn Book.statuses_on(self, day: Day, today: Day) -> Map<JobKey, Status> {
  claim every key: JobKey {
    result.get(key) == if @job(key) is some(job) { job.status_on(day, today) } else { none }
  }

  var statuses = Map<JobKey, Status>()
  for key in @keys() {
    job = @job(key) else panic("each key is a job's")
    if job.status_on(day, today) is some(status) { statuses[key] = status }
  }

  statuses
}
