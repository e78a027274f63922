const monthly = Standard { revision: 1, work: 1, every_days: 30 }
const weekly = Standard { revision: 2, work: 1, every_days: 7 }

// It applies from day 10.
fn descaling(done_on: [Day] = []) -> Job {
  Job {
    in_service: Span { first: 0 },
    rollouts: [Rollout { first_day: 10, standard: monthly }],
    completions: done_on.map(day => Completion { day, work: 1 }),
  }
}

fn Job.revised(self, first_day: Day, standard: Standard?) -> Job {
  Job { ..self, rollouts: @rollouts + [Rollout { first_day, standard }] }
}

test "a job with no history is due from the day that its standard arrives" {
  job = descaling()
  expect job.status_on(9, today: 11) is none and job.due_on(9) is none
  expect job.status_on(10, today: 11) == :missed
  expect job.status_on(11, today: 11) == :to_do and job.due_on(11) == 10
}

test "a job falls due one interval after it was last done, even if that was early" {
  job = descaling(done_on: [25, 10])
  expect job.status_on(25, today: 99) == :done
  expect job.status_on(54, today: 99) == :not_due and job.due_on(54) == 55
  expect job.status_on(55, today: 99) == :missed
}

test "a shorter interval inherits the last completion, but isn't due before it arrives" {
  job = descaling(done_on: [10]).revised(30, weekly)
  expect job.status_on(29, today: 99) == :not_due and job.due_on(29) == 40
  expect job.status_on(30, today: 99) == :missed and job.due_on(33) == 30
  expect descaling(done_on: [28]).revised(30, weekly).due_on(30) == 35
}

test "a job that was already overdue keeps its due date through a revision" {
  expect descaling(done_on: [10]).revised(50, weekly).due_on(55) == 40
  expect descaling().revised(50, weekly).due_on(55) == 10
}

test "a job that was done on the eve of a revision is due by the new interval" {
  daily = Standard { revision: 2, work: 1, every_days: 1 }
  expect descaling(done_on: [29]).revised(30, daily).due_on(30) == 30
}

test "new work starts with no history" {
  job = descaling(done_on: [10, 19]).revised(20, Standard { revision: 2, work: 2, every_days: 30 })
  expect job.status_on(20, today: 20) == :to_do and job.due_on(20) == 20
}

test "a withdrawn procedure doesn't apply until it's rolled out again" {
  job = descaling(done_on: [10]).revised(20, none).revised(60, monthly)
  expect job.status_on(59, today: 99) is none
  expect job.status_on(60, today: 99) == :missed and job.due_on(60) == 60
}

test "closed and waived days aren't misses, and don't stop the clock" {
  job = Job {
    ..descaling(done_on: [10]),
    closed_days: Frozen.of(Set.of<Day>([40])),
    waivers: [Span { first: 39, last: 42 }],
  }

  statuses = [39, 40, 41, 42, 43].map(day => job.status_on(day, today: 99))
  expect statuses == [:not_due, :closed, :waived, :waived, :missed]
  expect job.due_on(43) == 40
}

test "a machine is only judged while it's there" {
  job = Job { ..descaling(), in_service: Span { first: 20, last: 21 } }
  expect [19, 20, 21, 22].map(day => job.status_on(day, today: 99))
    == [none, :missed, :missed, none]
  expect job.due_on(21) == 20
}

// ## Lead times

const lenient = Standard { revision: 2, work: 1, every_days: 30, lead_days: 20 }

test "a longer lead time puts off a job that was due, unless it has been done" {
  job = descaling().revised(15, lenient)
  expect [14, 15, 29, 30].map(day => job.status_on(day, today: 99))
    == [:missed, :not_due, :not_due, :missed]
  expect job.due_on(14) == 10 and job.due_on(15) == 30 and job.due_on(35) == 30
  expect descaling(done_on: [16]).revised(15, lenient).due_on(17) == 46
}

test "a machine that arrives while a procedure is withdrawn starts when that comes back" {
  job = Job { ..descaling().revised(20, none).revised(60, lenient), in_service: Span { first: 20 } }
  expect job.due_on(60) == 80
  expect Job { ..job, in_service: Span { first: 19 } }.due_on(60) == 60
}

// ## Credits

fn Job.credited(self, done_on: Day, first: Day, last: Day? = none) -> Job {
  Job { ..self, credits: @credits + [Credit { done_on, work: 1, counts: Span { first, last } }] }
}

test "a job that's still due with a credit keeps its date, as the credit begins and as it ends" {
  job = descaling().credited(each(-40, -15, -10), first: 20, last: 22)
  expect [19, 20, 21, 22, 23].all(day => job.due_on(day) == 10)
}

test "an old credit doesn't put off a job whose lead time ends on the day that it's recorded" {
  job = descaling().revised(11, lenient).credited(-40, first: 30)
  expect job.status_on(30, today: 30) == :to_do and job.due_on(30) == 30 and job.due_on(31) == 30
}

test "a second old credit puts a job off for a day only if the first has ended" {
  job = descaling().revised(11, lenient).credited(-40, first: 15, last: 17)
  expect job.credited(-30, first: 17).due_on(19) == 16
  expect job.credited(-30, first: 18).status_on(18, today: 99) == :not_due
  expect job.credited(-30, first: 18).due_on(19) == 19
}

test "a credit that's revoked on the day that it's recorded counts for that day alone" {
  job = descaling().credited(19, first: 20, last: 20)
  expect [19, 20, 21].map(day => job.due_on(day)) == [10, 49, 21]
}

test "another region's standard arrives with the move, and the old region's later ones never do" {
  (older, newer) = (
    Standard { revision: 1, work: 1, every_days: 14 },
    Standard { revision: 2, work: 1, every_days: 7 },
  )
  var rollouts: List<Rollout> = [
    Rollout { first_day: 2, standard: newer },
    Rollout { first_day: 7, standard: none },
  ]
  follow(
    edit rollouts,
    [Rollout { first_day: 9, standard: newer }, Rollout { first_day: 0, standard: older }],
    5,
  )
  follow(edit rollouts, [], 12)
  expect rollouts.map(rollout => "{rollout.first_day}: {rollout.standard?.revision else 0}")
    == ["2: 2", "5: 1", "9: 2", "12: 0"]
}
