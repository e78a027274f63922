// Random replacements, call-offs and last days. fleet.tests has the model.
import keys
import random
import server/scenarios { Reply, day, move_clock }
import ./fleet { Appliance, Fleet, no_end }
import ./kitchens { Kitchen, Order, with_kitchen }
import ./scenes { created, march, refusal, summary }

with scenarios
with Keys, keys.KeyChecks = scenes.fake_keys()

// ## Random orders, against a model

data Trial { fleet: Fleet = Fleet(), today: Int = 1, worked_on: List<Int> = [] }

// Expects a change to be refused exactly if it would alter a day that's over or hide today's work.
fn Trial.is_accepted(self, reply: Reply, after: Fleet) -> Bool {
  changes_the_past = @fleet.appliances.any(machine => {
    (was, now) = (@fleet.last(machine.id), after.last(machine.id))
    machine.first < @today and min(was, @today - 1) != min(now, @today - 1)
  })

  if changes_the_past {
    expect refusal(reply) == "409 day_is_over"
  } else if @worked_on.any(id => not after.is_there(id, @today)) {
    expect refusal(reply) == "409 work_recorded"
  } else {
    expect reply.status() is 200 | 201
  }

  reply.status() != 409
}

// It keeps to a few machines and days, so that replacements tie, compete and replace each other.
fn Trial.act(edit self, kitchen: Kitchen, edit rng: random.Rng) {
  shop = kitchen.shop
  recent = @fleet.appliances.last_items(6)
  machine = recent[rng.below(recent.size)]
  var after = copy @fleet
  match rng.below(10) {
    0..=2 => {
      first = @today + rng.below(4)
      after.add(0, kitchen.fryer, first, machine.id)
      reply = shop.install(kitchen.fryer, march(first), machine.id)
      if @is_accepted(reply, after) { @fleet.add(created(reply), kitchen.fryer, first, machine.id) }
    }
    3..=7 => {
      last = match rng.below(3) {
        0 => machine.first - 1 - rng.below(2)
        1 => no_end
        else => @today + rng.below(7) - 2
      }

      after.give(machine.id, last)
      reply = shop.set_last_day(machine.id, if last == no_end { none } else { march(last) })
      if @is_accepted(reply, after) { @fleet = after }
    }
    else => if @fleet.is_there(machine.id, @today) and not @worked_on.has(machine.id) {
      _ = created(shop.complete(march(@today), kitchen.oil, machine.id))
      @worked_on.push(machine.id)
    }
  }
}

test "each machine's last day follows from the manager's and from what's coming in its place" {
  set_time_limit(5m)
  var rng = random.new(u64(each(0..10)))
  with_kitchen(:oil_and_boil, kitchen => {
    var trial = Trial {}
    trial.fleet.add(kitchen.old_fryer, kitchen.fryer, 1)
    for _ in 0..4 {
      for _ in 0..25 {
        trial.act(kitchen, edit rng)
        expected = trial.fleet.appliances.map(machine => {
          last = trial.fleet.last(machine.id)
          if last == no_end { "{machine.id}" } else { "{machine.id} {march(last)}" }
        })

        listed = kitchen.shop.manager.get("{kitchen.shop.path}/machines")
        expect summary(listed, "items", ["id", "last_day"]) == expected.join("; ")
      }

      trial = Trial { fleet: trial.fleet, today: trial.today + 1 }
      move_clock(day)
    }
  })
}

// This is rule 7 of NOTES.md itself, so it doesn't depend on what the model expects.
test "whatever came before, an order that's called off at once leaves each machine as it was" {
  set_time_limit(5m)
  var rng = random.new(u64(each(0..10)))
  with_kitchen(:oil_and_boil, kitchen => {
    shop = kitchen.shop
    var trial = Trial {}
    trial.fleet.add(kitchen.old_fryer, kitchen.fryer, 1)
    for _ in 0..30 { trial.act(kitchen, edit rng) }

    earlier = "{shop.path}/machines?limit={trial.fleet.appliances.size}"
    before = summary(shop.manager.get(earlier), "items", ["id", "last_day"])
    for machine in trial.fleet.appliances {
      for first in [machine.first, machine.first + 1] {
        reply = shop.install(kitchen.fryer, march(first), machine.id)
        if reply.status() == 409 {
          expect refusal(reply) == "409 work_recorded"
        } else {
          kitchen.call_off(Order { id: created(reply), first })
        }

        expect summary(shop.manager.get(earlier), "items", ["id", "last_day"]) == before
      }
    }
  })
}

// Each machine's last day as the server lists it, in order of id. "null" sorts after every date.
fn Kitchen.listed_last_days(self) -> List<Text> {
  listed = @shop.manager.get("{@shop.path}/machines")
  List.filled_by(listed.int_at("items.size"), i => {
    listed.json_at("items.{i}.last_day").replace(`"`, "")
  })
}

// This is rule 8 of NOTES.md itself. It only takes each machine's first day from the model.
test "whatever came before, swapping an order for one that's no later gives no machine another day" {
  set_time_limit(5m)
  var rng = random.new(u64(each(0..10)))
  with_kitchen(:oil_and_boil, kitchen => {
    var trial = Trial {}
    trial.fleet.add(kitchen.old_fryer, kitchen.fryer, 1)
    for _ in 0..30 { trial.act(kitchen, edit rng) }

    // With no work recorded and no day over, nothing can be refused.
    for id in 1..=trial.worked_on.size {
      expect kitchen.shop.manager.delete("{kitchen.shop.path}/completions/{id}").status() == 204
    }

    for at, machine in reverse trial.fleet.appliances {
      before = kitchen.listed_last_days()
      if machine.replaces is none or before[at] < march(machine.first) { continue }

      (order, way) = (Order { id: machine.id, first: machine.first }, rng.below(3))
      if way == 0 { kitchen.call_off(order) }
      _ = kitchen.swap(order, "Other", 1 + rng.below(order.first))
      if way == 1 { kitchen.call_off(order) }

      after = kitchen.listed_last_days()
      for i, last_day in before { expect after[i] <= last_day }
    }
  })
}

// ## Requests that must leave no trace

// Two restaurants get the same random requests for three days, and `meddle` makes more at one of
// them. Their last days and their lists must never differ.
fn expect_no_trace(seed: Int, meddle: fn(Kitchen, Trial)) {
  with_kitchen(:oil_and_boil, kitchen => {
    shop = scenes.shop_in(kitchen.shop.region_id, "Twin")
    old_fryer = created(shop.install(kitchen.fryer, march(1), name: "Old"))
    twin = Kitchen { ..kitchen, shop, old_fryer }
    var trial = Trial {}, rng = random.new(u64(seed))
    var twin_trial = Trial {}, twin_rng = random.new(u64(seed))
    trial.fleet.add(kitchen.old_fryer, kitchen.fryer, 1)
    twin_trial.fleet.add(twin.old_fryer, twin.fryer, 1)

    for today in 1..=3 {
      for _ in 0..3 {
        for _ in 0..5 {
          trial.act(kitchen, edit rng)
          twin_trial.act(twin, edit twin_rng)
          expect twin.last_days() == kitchen.last_days()
        }

        meddle(twin, twin_trial)
        expect twin.last_days() == kitchen.last_days()
        expect twin.shop.tasks(march(today + 1)) == kitchen.shop.tasks(march(today + 1))
      }

      trial = Trial { fleet: trial.fleet, today: today + 1 }
      twin_trial = Trial { fleet: twin_trial.fleet, today: today + 1 }
      move_clock(day)
    }

    expect twin.shop.misses() == kitchen.shop.misses()
  })
}

// Each machine that isn't called off, and the last day that it shows.
fn Kitchen.shown(self, fleet: Fleet) -> List<(Appliance, Text?)> {
  var shown = List<(Appliance, Text?)>()
  for at, last_day in @listed_last_days() {
    machine = fleet.appliances[at]
    if last_day < march(machine.first) { continue }
    shown.push((machine, if last_day == "null" { none } else { last_day }))
  }

  shown
}

test "whatever comes before or after, confirming last days changes nothing" {
  set_time_limit(5m)
  expect_no_trace(each(0..10), (kitchen, trial) => {
    for (machine, last_day) in kitchen.shown(trial.fleet) { kitchen.give(machine.id, last_day) }
  })
}

test "whatever comes before or after, putting back the day from before any mistakes undoes them" {
  set_time_limit(5m)
  seed = each(0..10)
  var rng = random.new(u64(seed))
  expect_no_trace(seed, (kitchen, trial) => {
    for (machine, last_day) in kitchen.shown(trial.fleet) {
      if machine.was_given_last_day() { continue }
      for _ in 0..=rng.below(2) {
        // None is a call-off, since an order that's called on again counts as newly recorded.
        mistake = max(machine.first, trial.today - 1) + rng.below(4)
        reply = kitchen.shop.set_last_day(
          machine.id,
          if rng.below(3) == 0 { none } else { march(mistake) },
        )
        expect reply.status() is 200 | 409
      }

      kitchen.give(machine.id, last_day)
    }
  })
}
