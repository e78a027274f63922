import ./job { Standard }

const fryer = 1
const steamer = 2
const unlock = 1
const filter_oil = 2

fn plan(kind_id: Int?, every_days: job.Interval) -> Plan {
  standard = Standard { revision: 1, work: 1, every_days }
  Plan { kind_id, rollouts: [Rollout { first_day: 0, standard }] }
}

// Fryer 3 replaces fryer 1 on day 20.
fn kitchen() -> Book {
  Book {
    first_day: 10,
    plans: Map.of_pairs([(unlock, plan(none, 1)), (filter_oil, plan(fryer, 30))]),
    machines: Map.of_pairs([
      (1, Unit { kind_id: fryer, in_service: Span { first: 0, last: 19 } }),
      (2, Unit { kind_id: fryer, in_service: Span { first: 0 } }),
      (3, Unit { kind_id: fryer, in_service: Span { first: 20 } }),
      (4, Unit { kind_id: steamer, in_service: Span { first: 0 } }),
    ]),
  }
}

fn oil_in(machine_id: Int) -> JobKey { JobKey { procedure_id: filter_oil, machine_id } }

test "a day has one task for the restaurant, and one for each machine of the right kind" {
  door = JobKey { procedure_id: unlock, machine_id: none }
  expect kitchen().statuses_on(9, today: 10).is_empty()
  expect kitchen().statuses_on(10, today: 10).keys() == [door, oil_in(1), oil_in(2)]
  expect kitchen().statuses_on(20, today: 10).keys() == [door, oil_in(2), oil_in(3)]
}

test "a replacement has neither the old machine's history nor its waiver" {
  var book = kitchen()
  for id in [1, 2] {
    book.completions[oil_in(id)] = [Completion { day: 15, work: 1 }]
  }

  book.waivers[oil_in(1)] = [Span { first: 0 }]
  expect book.statuses_on(20, today: 20).values() == [:to_do, :not_due, :to_do]

  book.waivers[JobKey { procedure_id: filter_oil, machine_id: none }] = [Span { first: 0 }]
  expect book.statuses_on(20, today: 20).values() == [:to_do, :not_due, :waived]
}
