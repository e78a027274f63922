// Compares the server with a diary that's kept as a clerk would keep it. The clerk writes each
// day's page that night, from the state of the kitchen, and never looks at it again. The server
// works every day out afresh, so they only agree if nothing that came later has changed one.
import keys
import random
import server/scenarios { Reply, move_clock }
import ./fleet { Fleet, no_end }
import ./scenes { Shop, created, date, new_kind, new_shop, roll_out, summary, with_server }

with scenarios
with Keys, keys.KeyChecks = scenes.fake_keys()

data Version { every_days: Int, is_new_work: Bool, lead_days: Int = 0 }

data Arrival { region: Int, day: Int, revision: Int? }

data Manual {
  id: Int,
  kind: Int?,
  versions: List<Version>,
  arrivals: List<Arrival>,
  in_force: Int? = none,
}

fn Manual.is_same_work(self, one: Int, other: Int) -> Bool {
  not @versions[min(one, other)..max(one, other)].any(version => version.is_new_work)
}

// The revision that brought in this one's work.
fn Manual.origin(self, revision: Int) -> Int {
  1
    + (@versions[..revision].find_last_where(version => version.is_new_work)
      else panic("the first is"))
}

data Waiver { id: Int, manual: Int, machine: Int?, first: Int, last: Int }

// A credit, which is pinned up until the night of the day on which it's revoked.
data Slip {
  id: Int,
  job: (Int, Int?),
  revision: Int,
  done_on: Int,
  is_new: Bool = true,
  is_revoked: Bool = false,
}

data Run {
  job: Text,
  first: Int,
  last: Int,
  every_days: Int,
  count: Int,
  end: Int = 999,
  outcome: Text = "",
}

data Page { is_closed: Bool, tasks: List<Text> = [], upcoming: List<Text> = [] }

// The card that hangs by a machine, for one procedure. New work gets another, and the old one is
// kept.
data Card { started: Int? = none, last_done: Int? = none, due_since: Int? = none, run: Run? = none }

data Diary {
  today: Int = 0,
  region: Int,
  manuals: List<Manual>,
  fleet: Fleet = Fleet(),
  waivers: List<Waiver> = [],
  slips: List<Slip> = [],
  closed: Set<Int> = Set(),
  ticked: Set<(Int, Int?)> = Set(),
  cards: Map<(Int, Int?, Int), Card> = Map(),
  pages: List<Page> = [],
  misses: List<Text> = [],
  runs: List<Run> = [],
}

fn is_accepted(reply: Reply) -> Bool {
  expect reply.status() is 200 | 201 | 409
  reply.status() != 409
}

// Makes one request, which is often for a day that's over, and notes it if the server accepts it.
fn Diary.act(edit self, shop: Shop, edit rng: random.Rng) {
  first = @today + rng.below(5) - 1
  last = first + rng.below(3)
  edit manual = @manuals[rng.below(@manuals.size)]
  own = @fleet.appliances.filter(appliance => appliance.kind == manual.kind)
  recent = own.last_items(3)
  machine: Int? = if recent.is_empty() { none } else { recent[rng.below(recent.size)].id }

  match rng.below(33) {
    0..=2 => {
      (every_days, is_new_work) = (1 + rng.below(8), rng.below(3) == 0)
      lead_days = if rng.below(3) == 0 { 0 } else { 1 + rng.below(every_days) }
      _ = created(scenes.revise(manual.id, every_days, is_new_work, lead_days))
      manual.versions.push(Version { every_days, is_new_work, lead_days })
    }
    3..=5 => {
      revision: Int? = if rng.below(6) == 0 {
        none
      } else {
        1 + max(manual.versions.size - 1 - rng.below(2), 0)
      }

      if is_accepted(roll_out(manual.id, shop.region_id, revision, date(first))) {
        manual.arrivals.push(Arrival { region: shop.region_id, day: first, revision })
      }
    }
    6 | 7 => {
      kind = manual.kind else return
      replaced = if rng.below(2) == 0 { machine } else { none }
      reply = shop.install(kind, date(first), replaced)
      if is_accepted(reply) { @fleet.add(reply.int_at("id"), kind, first, replaced) }
    }
    8 => {
      id = machine else return
      if is_accepted(shop.set_last_day(id, date(last - 1))) { @fleet.give(id, last - 1) }
    }
    9 => if is_accepted(shop.close(date(first), date(last))) {
      for day in first..=last { @closed.add(day) }
    }
    10 | 11 => {
      named = if rng.below(2) == 0 { machine } else { none }
      reply = shop.waive(manual.id, date(first), date(last), named)
      if not is_accepted(reply) { return }
      @waivers.push(Waiver {
        id: reply.int_at("id"),
        manual: manual.id,
        machine: named,
        first,
        last,
      })
    }
    12 => {
      edit waiver = @waivers.last() else return
      if is_accepted(shop.revoke(waiver.id)) { waiver.last = min(waiver.last, @today) }
    }
    13..=15 => {
      // Calls the latest replacement off, or on again.
      order = @fleet.appliances.last_where(appliance => appliance.replaces is not none) else return
      (id, until) = (order.id, if @fleet.arrives(order.id) { order.first - 1 } else { no_end })
      reply = shop.set_last_day(id, if until == no_end { none } else { date(until) })
      if is_accepted(reply) { @fleet.give(id, until) }
    }
    else => {
      day = if rng.below(6) == 0 { first } else { @today }
      if is_accepted(shop.complete(date(day), manual.id, machine)) {
        @ticked.add((manual.id, machine))
      }
    }
  }
}

// Records a credit, which is often too old to put its job off, or revokes one.
fn Diary.vouch(edit self, shop: Shop, edit rng: random.Rng) {
  if not @slips.is_empty() and rng.below(2) == 0 {
    edit slip = @slips[rng.below(@slips.size)]
    before = shop.checklist().body
    expect shop.revoke_credit(slip.id).status() == 200 and shop.checklist().body == before
    slip.is_revoked = true
    return
  }

  manual = @manuals[rng.below(@manuals.size)]
  own = @fleet.appliances.filter(appliance => appliance.kind == manual.kind)
  machine = rng.choice(own.last_items(2))?.id
  revision = max(manual.versions.size - rng.below(2), 1)
  done_on = @today - 1 - rng.below(9)
  id = created(shop.credit(manual.id, machine, date(done_on), revision))
  @slips.push(Slip { id, job: (manual.id, machine), revision, done_on })
}

// Rolls a revision out to any region, often for a day that's over, and may move the restaurant once
// or twice. It would be each of `places` if it were in that region.
fn Diary.redraw(edit self, edit shop: Shop, places: [Shop], edit rng: random.Rng) {
  edit manual = @manuals[rng.below(@manuals.size)]
  arrival = Arrival {
    region: places[rng.below(places.size)].region_id,
    day: @today + rng.below(6) - 3,
    revision: 1 + rng.below(manual.versions.size),
  }

  if is_accepted(roll_out(manual.id, arrival.region, arrival.revision, date(arrival.day))) {
    manual.arrivals.push(arrival)
  }

  if rng.below(3) != 0 { return }
  for _ in 0..=rng.below(2) {
    shop = places[rng.below(places.size)]
    expect shop.move_to(shop.region_id).status() == 200
    @region = shop.region_id
  }
}

fn Card.latest(self, slips: [Slip]) -> Int? {
  var known = slips.map(slip => slip.done_on)
  if @last_done is some(last) { known.push(last) }
  known.max()
}

fn Card.next(self, version: Version, slips: [Slip]) -> Int {
  if @latest(slips) is some(last) { return last + version.every_days }
  (@started else panic("its job has applied")) + version.lead_days
}

fn Card.end_run(edit self, edit runs: List<Run>, day: Int, outcome: Str) {
  @due_since = none
  if @run.take() is some(run) { runs.push(Run { ..run, end: day, outcome }) }
}

fn Diary.take_in_revisions(edit self) {
  for edit manual in @manuals {
    arrived = manual.arrivals.filter(each => each.region == @region and each.day <= @today)
    manual.in_force = arrived.max_by(each => each.day)?.revision
    origin = manual.in_force.map(revision => manual.origin(revision))
    for key, edit card in @cards {
      if key.0 == manual.id and key.2 != origin { card.end_run(edit @runs, @today, "lapsed") }
    }
  }
}

fn Diary.write_page(edit self) {
  day = @today
  var page = Page { is_closed: @closed.has(day) }
  for manual in @manuals {
    var places: List<(Int?, Bool)> = if manual.kind is none { [(none, true)] } else { [] }
    for each in @fleet.appliances {
      if each.kind == manual.kind { places.push((each.id, @fleet.is_there(each.id, day))) }
    }

    for (machine, is_there) in places {
      revision = manual.in_force else continue
      edit card = @cards.get_or_insert((manual.id, machine, manual.origin(revision)), Card {})
      if not is_there {
        card.end_run(edit @runs, day, "lapsed")
        continue
      }

      job = if machine is some(id) { "{manual.id} {id}" } else { "{manual.id}" }
      version = manual.versions[revision - 1]
      every_days = version.every_days
      card.started = card.started else day
      slips = @slips.filter(
        slip => slip.job == (manual.id, machine) and manual.is_same_work(slip.revision, revision)
      )
      was_due_at_dawn = card.next(version, slips.filter(slip => not slip.is_new)) <= day
      next = if was_due_at_dawn {
        card.next(version, slips)
      } else {
        max(card.next(version, slips), day + 1)
      }

      if next <= day { card.due_since = card.due_since else day }
      due_on = date(if next <= day { card.due_since else day } else { next })
      history = if card.latest(slips) is some(last) { " {date(last)}" } else { "" }
      line = "{job} {revision} {every_days} {due_on}{history}"
      is_waived = @waivers.any(waiver => {
        waiver.manual == manual.id
          and (waiver.machine is none or waiver.machine == machine)
          and waiver.first <= day <= waiver.last
      })

      if @ticked.has((manual.id, machine)) {
        page.tasks.push("{line} done")
        card.end_run(edit @runs, day, "done")
        card.last_done = day
      } else if next > day {
        if not page.is_closed { page.upcoming.push("{line} not_due") }
        card.end_run(edit @runs, day, if was_due_at_dawn { "credited" } else { "lapsed" })
      } else if not page.is_closed {
        page.tasks.push("{line} {if is_waived { "waived" } else { "missed" }}")
        if is_waived { continue }
        @misses.push("{date(day)} {job} {revision} {every_days}")
        run = card.run else Run { job, first: day, last: day, every_days, count: 0 }
        card.run = Run { ..run, last: day, every_days, count: run.count + 1 }
      }
    }
  }

  @pages.push(page)
  @ticked = Set()
  @slips.retain(slip => not slip.is_revoked)
  for edit slip in @slips { slip.is_new = false }
}

fn Diary.runs_since(self, day: Int) -> List<Text> {
  runs = @runs.filter(run => run.end > day) + @cards.filter_map((_, card) => card.run)
  runs.map(run => {
    ending = if run.outcome.is_empty() { "" } else { " {run.outcome} {date(run.end)}" }
    "{run.job} {date(run.first)} {date(run.last)} {run.every_days} {run.count}{ending}"
  })
}

const days_kept = 40

test "after weeks of changes, every past list and report matches the diary" {
  set_time_limit(5m)
  var rng = random.new(u64(each(0..12)))
  (vouches_a_day, is_moved) = each((0, false), (2, false), (1, true))
  with_server(() => {
    var shop = new_shop()
    places: List<Shop> = [shop, shop.if_in_new_region("South"), shop.if_in_new_region("East")]
    kinds: List<Int> = [new_kind("Fryer"), new_kind("Oven")]
    var diary = Diary { region: shop.region_id, manuals: [] }
    for (kind, every_days) in [
      (none, 1),
      (some(kinds[0]), 3),
      (some(kinds[0]), 1),
      (some(kinds[1]), 6),
    ] {
      id = shop.adopt("Job", every_days, kind)
      versions: List<Version> = [Version { every_days, is_new_work: true }]
      _ = created(roll_out(id, places[1].region_id, 1, date(1)))
      arrivals = places[..2].map(place => Arrival { region: place.region_id, day: 1, revision: 1 })
      diary.manuals.push(Manual { id, kind, versions, arrivals })
    }

    for kind in kinds {
      diary.fleet.add(created(shop.install(kind, date(0))), kind, 0)
    }

    for _ in 0..days_kept {
      diary.take_in_revisions()
      if is_moved { diary.redraw(edit shop, places, edit rng) }
      for _ in 0..5 { diary.act(shop, edit rng) }
      for _ in 0..vouches_a_day { diary.vouch(shop, edit rng) }
      diary.write_page()
      diary.today += 1
      move_clock(24h)
    }

    for day, page in diary.pages {
      shown = [
        "procedure_id", "machine_id", "revision", "every_days", "due_on", "last_done_on", "status",
      ]
      list = shop.checklist(date(day))
      expect (day, list.json_at("is_closed")) == (day, "{page.is_closed}")
      expect (day, summary(list, "tasks", shown)) == (day, page.tasks.join("; "))
      expect (day, summary(list, "upcoming", shown)) == (day, page.upcoming.join("; "))
    }

    for first in [0, 13, 27, days_kept - 1] {
      period = "first_day={date(first)}&last_day={date(days_kept - 1)}"
      missed = shop.manager.get("{shop.path}/reports/missed?{period}")
      expect summary(missed, "missed", [
        "day", "procedure_id", "machine_id", "revision", "every_days",
      ]) == diary.misses.filter(miss => miss >= date(first)).join("; ")

      columns = [
        "procedure_id", "machine_id", "first_missed_on", "last_missed_on", "every_days",
        "missed_days", "outcome", "ended_on",
      ]
      stretches =
        summary(shop.manager.get("{shop.path}/reports/overdue?{period}"), "stretches", columns)
      expect stretches.split_text("; ").filter(line => not line.is_empty()).sorted().join("; ")
        == diary.runs_since(first).sorted().join("; ")
    }
  })
}
