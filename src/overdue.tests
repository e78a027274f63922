import ./days { Span }
import ./job { Completion, Credit, Rollout, Standard }

// It's done on day 0, so it's due on day 7.
fn weekly(also_done_on: [Day] = []) -> Job {
  Job {
    in_service: Span { first: 0 },
    rollouts: [
      Rollout { first_day: 0, standard: Standard { revision: 1, work: 1, every_days: 7 } },
    ],
    completions: [Completion { day: 0, work: 1 }]
      + also_done_on.map(day => Completion { day, work: 1 }),
  }
}

fn shown(job: Job, first: Day = 0, last: Day = 30) -> List<Text> {
  stretches(job, first, last, today: 20).map(stretch => {
    ending = if stretch.ending is some(end) { "{end.outcome.name} on {end.day}" } else { "open" }
    "{stretch.first_missed}-{stretch.last_missed}: {stretch.missed_days}, {ending}"
  })
}

test "a stretch runs from the first miss until the job is done" {
  expect shown(weekly([7, 14])).is_empty()
  expect shown(weekly([10])) == ["7-9: 3, done on 10", "17-19: 3, open"]
  expect shown(weekly([20])) == ["7-19: 13, done on 20"]
}

test "a period shows whole any stretch that was running in it" {
  expect shown(weekly([10]), first: 9, last: 16) == ["7-9: 3, done on 10"]
  expect shown(weekly([10]), first: 10, last: 16).is_empty()
  expect shown(weekly([10]), first: 8, last: 8) == ["7-8: 2, open"]
  expect shown(weekly(), first: 21).is_empty()
}

test "closed and waived days neither count nor end a stretch" {
  job = Job {
    ..weekly([14]),
    closed_days: Frozen.of(Set.of<Day>([7, 9])),
    waivers: [Span { first: 10, last: 11 }],
  }

  expect shown(job) == ["8-13: 3, done on 14"]
}

test "a stretch goes on through a revision, but lapses with new work or a longer interval" {
  for (standard, expected) in [
    (Standard { revision: 2, work: 1, every_days: 3 }, "7-19: 13, open"),
    (Standard { revision: 2, work: 2, every_days: 7 }, "7-9: 3, lapsed on 10; 10-19: 10, open"),
    (Standard { revision: 2, work: 1, every_days: 30 }, "7-9: 3, lapsed on 10"),
  ] {
    var job = weekly()
    job.rollouts.push(Rollout { first_day: 10, standard })
    expect shown(job).join("; ") == expected
  }

  expect shown(Job { ..weekly(), in_service: Span { first: 0, last: 8 } })
    == ["7-8: 2, lapsed on 9"]
}

test "a stretch is only credited if it would have gone on without that day's credits" {
  credit = Credit { done_on: 9, work: 1, counts: Span { first: 10, last: 12 } }
  var job = Job { ..weekly(), credits: [credit] }
  expect shown(job) == ["7-9: 3, credited on 10", "13-19: 7, open"]

  monthly = Standard { revision: 2, work: 1, every_days: 30 }
  job.rollouts.push(Rollout { first_day: 10, standard: monthly })
  expect shown(job) == ["7-9: 3, lapsed on 10"]
}
