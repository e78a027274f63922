import keys
import random
import tasks
import server/scenarios { Reply, day, move_clock }
import ./fleet { Appliance, Fleet, no_end }
import ./kitchens { Kitchen, Order, with_kitchen }
import ./scenes { Shop, created, march, new_kind, new_shop, refusal, summary, with_server }

with scenarios
with Keys, keys.KeyChecks = scenes.fake_keys()

test "a replacement ends the old machine's service the day before it starts" {
  with_server(() => {
    (shop, fryer) = (new_shop(), new_kind("Fryer"))
    first = created(shop.install(fryer, "2027-03-01"))
    expect shop.install(fryer, "2027-03-05", first).int_at("replaces_id") == first
    expect shop.inspector.get("{shop.path}/machines").text_at("items.0.last_day") == "2027-03-04"

    // One that has already gone keeps its last day.
    move_clock(day * 9)
    _ = created(shop.install(fryer, "2027-03-10", first))
    expect shop.manager.get("{shop.path}/machines").text_at("items.0.last_day") == "2027-03-04"
  })
}

test "a machine can't be added to a day that's over, or taken out of one" {
  with_server(() => {
    (shop, fryer) = (new_shop(), new_kind("Fryer"))
    id = created(shop.install(fryer, "2027-03-01"))
    move_clock(day * 2)
    expect refusal(shop.install(fryer, "2027-03-02")) == "409 day_is_over"
    expect refusal(shop.set_last_day(id, "2027-03-01")) == "409 day_is_over"
    expect shop.set_last_day(id, "2027-03-02").status() == 200
    expect shop.set_last_day(id, none).json_at("last_day") == "null"
    expect shop.set_last_day(id, "2027-03-02").status() == 200
    move_clock(day)
    expect refusal(shop.set_last_day(id, none)) == "409 day_is_over"
  })
}

test "only the restaurant's own manager records its equipment" {
  with_server(() => {
    (north, south, fryer) = (new_shop("North"), new_shop("South"), new_kind("Fryer"))
    id = created(north.install(fryer, "2027-03-01"))
    expect south.install(fryer, "2027-03-02", id).text_at("field") == "replaces_id"
    expect south.set_last_day(id, "2027-03-02").status() == 404
    expect north.install(fryer + 1, "2027-03-02").text_at("field") == "kind_id"
    expect north.inspector.put("{north.path}/machines/{id}/last-day", `{"last_day":null}`).status()
      == 403
  })
}

// ## Calling a replacement off

test "calling off a replacement gives the old machine back its tasks, due dates and waivers" {
  with_kitchen(:oil_and_boil, kitchen => {
    shop = kitchen.shop
    _ = created(shop.complete(march(1), kitchen.boil, kitchen.old_fryer))
    _ = created(shop.waive(kitchen.oil, march(4), march(4), kitchen.old_fryer))
    kitchen.call_off(kitchen.order())
    expect kitchen.last_days() == "Old; New 2027-03-02"
    expect shop.tasks(march(3)) == "Oil Old to_do" and shop.tasks(march(4)) == "Oil Old waived"
    expect summary(shop.checklist(march(3)), "upcoming", ["procedure", "machine", "due_on"])
      == "Boil Old 2027-03-15"
  })
}

fn Kitchen.missed_oil_tests(self) -> Text {
  misses = @shop.misses(shown: ["procedure", "machine", "day"])
  misses.split_text("; ").filter(miss => miss.starts_with("Oil")).join("; ")
}

test "when a delivery slips, the old machine's work is owed until the new date" {
  is_called_off_first = each(true, false)
  with_kitchen(:oil_and_boil, kitchen => {
    new = kitchen.order()
    if is_called_off_first { kitchen.call_off(new) }
    _ = kitchen.order("Later", 10)
    if not is_called_off_first { kitchen.call_off(new) }
    expect kitchen.last_days() == "Old 2027-03-09; New 2027-03-02; Later"

    move_clock(day * 10)
    expect kitchen.missed_oil_tests()
      == List.filled_by(9, i => "Oil Old 03-0{i + 1}").join("; ") + "; Oil Later 03-10"
  })
}

test "a last day that was given before a replacement counts once that's called off" {
  with_kitchen(:oil_and_boil, kitchen => {
    kitchen.give(kitchen.old_fryer, march(20))
    new = kitchen.order()
    expect kitchen.last_days() == "Old 2027-03-02; New"
    for _ in 0..2 {
      kitchen.call_off(new)
      expect kitchen.last_days() == "Old 2027-03-20; New 2027-03-02"
    }
  })
}

test "another last day that was given since a replacement outlasts its calling off" {
  last_day = march(each(1, 3, 20))
  with_kitchen(:oil_and_boil, kitchen => {
    new = kitchen.order()
    kitchen.give(kitchen.old_fryer, last_day)
    kitchen.call_off(new)
    expect kitchen.last_days() == "Old {last_day}; New 2027-03-02"
  })
}

test "a replacement can't be called on again for a day when the old machine was worked on" {
  with_kitchen(:oil_and_boil, kitchen => {
    (shop, new) = (kitchen.shop, kitchen.order())
    move_clock(day * 2)
    kitchen.call_off(new)
    expect shop.tasks() == "Oil Old to_do; Boil Old to_do"
    _ = created(shop.complete(march(3), kitchen.oil, kitchen.old_fryer))
    expect refusal(shop.set_last_day(new.id, none)) == "409 work_recorded"
    expect kitchen.last_days() == "Old; New 2027-03-02"
  })
}

test "a replacement that's called on again ends the old machine's service" {
  with_kitchen(:oil_and_boil, kitchen => {
    new = kitchen.order()
    kitchen.call_off(new)
    kitchen.give(new.id, none)
    expect kitchen.last_days() == "Old 2027-03-02; New"
    expect kitchen.shop.tasks(march(3)) == "Oil New to_do; Boil New to_do"
  })
}

test "removing a replacement that arrived doesn't bring the old machine back" {
  with_kitchen(:oil_and_boil, kitchen => {
    new = kitchen.order()
    move_clock(day * 3)
    expect refusal(kitchen.shop.set_last_day(new.id, march(2))) == "409 day_is_over"
    kitchen.give(new.id, march(3))
    expect kitchen.last_days() == "Old 2027-03-02; New 2027-03-03"
    expect kitchen.shop.tasks() == ""
  })
}

test "a call-off doesn't revive a replacement that the manager had overruled" {
  with_kitchen(:oil_and_boil, kitchen => {
    later = kitchen.order("Later", 10)
    kitchen.give(kitchen.old_fryer, march(20))
    kitchen.call_off(kitchen.order())
    kitchen.give(later.id, march(25))
    expect kitchen.last_days() == "Old 2027-03-20; Later 2027-03-25; New 2027-03-02"

    kitchen.call_off(later)
    kitchen.give(later.id, none)
    expect kitchen.last_days() == "Old 2027-03-09; Later; New 2027-03-02"
  })
}

test "a replacement that's replaced before it can arrive is called off" {
  with_kitchen(:oil_and_boil, kitchen => {
    newer = created(kitchen.shop.install(kitchen.fryer, march(3), kitchen.order().id, "Newer"))
    expect kitchen.last_days() == "Old 2027-03-02; New 2027-03-02; Newer"
    kitchen.give(newer, march(2))
    expect kitchen.last_days() == "Old 2027-03-02; New; Newer 2027-03-02"
  })
}

test "calling off a replacement's replacement leaves the manager's last day for the old machine" {
  with_kitchen(:oil_and_boil, kitchen => {
    new = kitchen.order()
    kitchen.give(kitchen.old_fryer, march(20))
    newer = created(kitchen.shop.install(kitchen.fryer, march(3), new.id, "Newer"))
    kitchen.give(newer, march(2))
    expect kitchen.last_days() == "Old 2027-03-20; New; Newer 2027-03-02"
    expect kitchen.shop.tasks(march(3))
      == "Oil Old to_do; Oil New to_do; Boil Old to_do; Boil New to_do"
  })
}

test "replacements that are called off and recorded at the same moment all count" {
  with_kitchen(:oil_and_boil, kitchen => {
    orders = [kitchen.order(), kitchen.order("Spare", 5)]
    _ = tasks.map_index(3, i => {
      if i < 2 { kitchen.call_off(orders[i]) } else { _ = kitchen.order("Later", 10) }
    })

    expect kitchen.last_days() == "Old 2027-03-09; New 2027-03-02; Spare 2027-03-04; Later"
  })
}

test "the old machine can't be serviced as its replacement is called on for that day" {
  with_kitchen(:oil_and_boil, kitchen => {
    (shop, new) = (kitchen.shop, kitchen.order())
    kitchen.call_off(new)
    move_clock(day * 2)
    statuses = tasks.map_index(2, i => {
      if i == 0 {
        return shop.complete(march(3), kitchen.oil, kitchen.old_fryer).status()
      }

      shop.set_last_day(new.id, none).status()
    })

    expect (statuses == [201, 409] and kitchen.last_days() == "Old; New 2027-03-02")
      or (statuses == [409, 200] and kitchen.last_days() == "Old 2027-03-02; New")
  })
}

// ## Swapping one order for another

test "a machine takes the place of the order that it replaces, down a chain" {
  with_kitchen(:oil_and_boil, kitchen => {
    new = kitchen.order("New", 5)
    other = kitchen.swap(new, "Other", 5)
    expect kitchen.last_days() == "Old 2027-03-04; New 2027-03-04; Other"
    third = kitchen.swap(other, "Third", 3)
    expect kitchen.last_days() == "Old 2027-03-02; New 2027-03-02; Other 2027-03-02; Third"

    kitchen.call_off(third)
    expect kitchen.last_days() == "Old 2027-03-04; New 2027-03-04; Other; Third 2027-03-02"
    expect kitchen.shop.tasks(march(5)) == "Oil Other to_do; Boil Other to_do"
    kitchen.call_off(other)
    expect kitchen.shop.tasks(march(5)) == "Oil New to_do; Boil New to_do"
    kitchen.call_off(new)
    expect kitchen.last_days() == "Old; New 2027-03-04; Other 2027-03-04; Third 2027-03-02"
  })
}

test "an order may be called off before or after the one that takes its place is recorded" {
  is_called_off_first = each(true, false)
  with_kitchen(:oil_and_boil, kitchen => {
    new = kitchen.order("New", 5)
    if is_called_off_first { kitchen.call_off(new) }
    _ = kitchen.swap(new, "Other", 10)
    if not is_called_off_first { kitchen.call_off(new) }
    expect kitchen.last_days() == "Old 2027-03-09; New 2027-03-04; Other"

    move_clock(day * 10)
    expect kitchen.missed_oil_tests()
      == List.filled_by(9, i => "Oil Old 03-0{i + 1}").join("; ") + "; Oil Other 03-10"
    expect kitchen.shop.manager.get("{kitchen.shop.path}/reports/missed").json_at("excused") == "[]"
  })
}

test "nothing that takes an overruled order's place changes the manager's last day" {
  with_kitchen(:oil_and_boil, kitchen => {
    new = kitchen.order("New", 5)
    kitchen.give(kitchen.old_fryer, march(20))
    other = kitchen.swap(new, "Other", 5)
    expect kitchen.last_days() == "Old 2027-03-20; New 2027-03-04; Other"
    expect kitchen.shop.tasks(march(5))
      == "Oil Old to_do; Oil Other to_do; Boil Old to_do; Boil Other to_do"

    // None of these calls New on again.
    kitchen.call_off(new)
    kitchen.call_off(other)
    kitchen.give(other.id, none)
    expect kitchen.last_days() == "Old 2027-03-20; New 2027-03-04; Other"
  })
}

test "a swap can't take the old machine out of a day when it was worked on" {
  with_kitchen(:oil_and_boil, kitchen => {
    (shop, new) = (kitchen.shop, kitchen.order("New", 5))
    kitchen.call_off(new)
    move_clock(day * 2)
    _ = created(shop.complete(march(3), kitchen.oil, kitchen.old_fryer))
    expect refusal(shop.install(kitchen.fryer, march(3), new.id, "Other")) == "409 work_recorded"
    expect kitchen.last_days() == "Old; New 2027-03-04"
    _ = kitchen.swap(new, "Other", 4)
    expect kitchen.last_days() == "Old 2027-03-03; New 2027-03-03; Other"
  })
}

test "an order can't take its place back if that would put the old machine in a day that's over" {
  with_kitchen(:oil_and_boil, kitchen => {
    new = kitchen.order("New", 5)
    _ = kitchen.swap(new, "Other", 3)
    move_clock(day * 3)
    expect refusal(kitchen.shop.set_last_day(new.id, none)) == "409 day_is_over"
    expect kitchen.last_days() == "Old 2027-03-02; New 2027-03-02; Other"
  })
}

test "swaps and call-offs along one chain at the same moment all count" {
  with_kitchen(:oil_and_boil, kitchen => {
    new = kitchen.order("New", 5)
    orders = [new, kitchen.swap(new, "Other", 7)]
    _ = tasks.map_index(3, i => {
      if i < 2 { kitchen.call_off(orders[i]) } else { _ = kitchen.swap(orders[1], "Third", 10) }
    })

    expect kitchen.last_days() == "Old 2027-03-09; New 2027-03-04; Other 2027-03-06; Third"
  })
}

// ## Confirming a last day

test "confirming a replaced machine's last day doesn't make it outlast the order" {
  (given_before, left, tasks) = each(
    (none, "Old", "Oil Old to_do; Boil Old to_do"),
    (some(20), "Old 2027-03-20", "Oil Old to_do; Boil Old to_do"),
    (some(4), "Old 2027-03-04", ""),
  )

  with_kitchen(:oil_and_boil, kitchen => {
    if given_before is some(last) { kitchen.give(kitchen.old_fryer, march(last)) }
    new = kitchen.order("New", 5)
    reply = kitchen.shop.set_last_day(kitchen.old_fryer, march(4))
    expect reply.status() == 200 and reply.text_at("last_day") == march(4)
    kitchen.call_off(new)
    expect kitchen.last_days() == "{left}; New 2027-03-04"
    expect kitchen.shop.tasks(march(5)) == tasks
  })
}

test "confirming that a machine has no end doesn't overrule its called-off order" {
  with_kitchen(:oil_and_boil, kitchen => {
    new = kitchen.order("New", 5)
    kitchen.call_off(new)
    expect kitchen.shop.set_last_day(kitchen.old_fryer, none).json_at("last_day") == "null"
    _ = kitchen.swap(new, "Other", 10)
    expect kitchen.last_days() == "Old 2027-03-09; New 2027-03-04; Other"
  })
}

test "a call-off counts even if the order already shows that last day" {
  with_kitchen(:oil_and_boil, kitchen => {
    new = kitchen.order("New", 5)
    other = kitchen.swap(new, "Other", 5)
    kitchen.give(new.id, march(4))
    kitchen.call_off(other)
    expect kitchen.last_days() == "Old; New 2027-03-04; Other 2027-03-04"
  })
}

// ## Taking a last day back

test "a mistaken last day is taken back by giving the eve of the replacement" {
  tries_null = each(true, false)
  with_kitchen(:oil_and_boil, kitchen => {
    (shop, new) = (kitchen.shop, kitchen.order("New", 5))
    move_clock(day)
    kitchen.give(kitchen.old_fryer, march(1))
    if tries_null {
      kitchen.give(kitchen.old_fryer, none)
      expect shop.tasks(march(5)) == "Oil Old to_do; Oil New to_do; Boil Old to_do; Boil New to_do"
    }

    expect shop.set_last_day(kitchen.old_fryer, march(4)).text_at("last_day") == march(4)
    expect shop.tasks(march(5)) == "Oil New to_do; Boil New to_do"
    kitchen.call_off(new)
    expect kitchen.last_days() == "Old; New 2027-03-04"
    move_clock(day)
    expect shop.manager.get("{shop.path}/reports/missed").json_at("excused") == "[]"
  })
}

test "taking a call-off back calls the order on again, and its own replacement counts again" {
  with_kitchen(:oil_and_boil, kitchen => {
    new = kitchen.order("New", 5)
    other = kitchen.swap(new, "Other", 10)
    kitchen.call_off(new)
    expect kitchen.last_days() == "Old 2027-03-09; New 2027-03-04; Other"
    kitchen.give(new.id, march(9))
    expect kitchen.last_days() == "Old 2027-03-04; New 2027-03-09; Other"
    kitchen.call_off(other)
    expect kitchen.last_days() == "Old 2027-03-04; New; Other 2027-03-09"
  })
}

test "null takes a last day back if no replacement is coming" {
  with_kitchen(:oil_and_boil, kitchen => {
    new = kitchen.order("New", 5)
    kitchen.give(kitchen.old_fryer, march(20))
    kitchen.call_off(new)
    kitchen.give(kitchen.old_fryer, none)
    _ = kitchen.swap(new, "Other", 10)
    expect kitchen.last_days() == "Old 2027-03-09; New 2027-03-04; Other"
  })
}

test "a last day can't be taken back if that would hide work, or change a day that's over" {
  with_kitchen(:oil_and_boil, kitchen => {
    shop = kitchen.shop
    _ = kitchen.order("New", 5)
    kitchen.give(kitchen.old_fryer, march(20))
    move_clock(day * 4)
    _ = created(shop.complete(march(5), kitchen.oil, kitchen.old_fryer))
    expect refusal(shop.set_last_day(kitchen.old_fryer, march(4))) == "409 work_recorded"
    move_clock(day)
    expect refusal(shop.set_last_day(kitchen.old_fryer, march(4))) == "409 day_is_over"
    expect kitchen.last_days() == "Old 2027-03-20; New"
  })
}

test "a last day can be taken back twice, and an order recorded, at the same moment" {
  with_kitchen(:oil_and_boil, kitchen => {
    new = kitchen.order("New", 5)
    kitchen.give(kitchen.old_fryer, march(20))
    _ = tasks.map_index(3, i => {
      if i < 2 { kitchen.give(kitchen.old_fryer, march(4)) } else { _ = kitchen.order("Later", 10) }
    })

    kitchen.call_off(new)
    expect kitchen.last_days() == "Old 2027-03-09; New 2027-03-04; Later"
  })
}

// ## Random orders, against a model

data Trial { fleet: Fleet = Fleet(), today: Int = 1, worked_on: List<Int> = [] }

// Expects a change to be refused exactly if it would alter a day that's over or hide today's work.
fn Trial.is_accepted(self, reply: Reply, after: Fleet) -> Bool {
  changes_the_past = @fleet.appliances.any(machine => {
    (was, now) = (@fleet.last(machine.id), after.last(machine.id))
    machine.first < @today and min(was, @today - 1) != min(now, @today - 1)
  })

  if changes_the_past {
    expect refusal(reply) == "409 day_is_over"
  } else if @worked_on.any(id => not after.is_there(id, @today)) {
    expect refusal(reply) == "409 work_recorded"
  } else {
    expect reply.status() is 200 | 201
  }

  reply.status() != 409
}

// It keeps to a few machines and days, so that replacements tie, compete and replace each other.
fn Trial.act(edit self, kitchen: Kitchen, edit rng: random.Rng) {
  shop = kitchen.shop
  recent = @fleet.appliances.last_items(6)
  machine = recent[rng.below(recent.size)]
  var after = copy @fleet
  match rng.below(10) {
    0..=2 => {
      first = @today + rng.below(4)
      after.add(0, kitchen.fryer, first, machine.id)
      reply = shop.install(kitchen.fryer, march(first), machine.id)
      if @is_accepted(reply, after) { @fleet.add(created(reply), kitchen.fryer, first, machine.id) }
    }
    3..=7 => {
      last = match rng.below(3) {
        0 => machine.first - 1 - rng.below(2)
        1 => no_end
        else => @today + rng.below(7) - 2
      }

      after.give(machine.id, last)
      reply = shop.set_last_day(machine.id, if last == no_end { none } else { march(last) })
      if @is_accepted(reply, after) { @fleet = after }
    }
    else => if @fleet.is_there(machine.id, @today) and not @worked_on.has(machine.id) {
      _ = created(shop.complete(march(@today), kitchen.oil, machine.id))
      @worked_on.push(machine.id)
    }
  }
}

test "each machine's last day follows from the manager's and from what's coming in its place" {
  set_time_limit(5m)
  var rng = random.new(u64(each(0..10)))
  with_kitchen(:oil_and_boil, kitchen => {
    var trial = Trial {}
    trial.fleet.add(kitchen.old_fryer, kitchen.fryer, 1)
    for _ in 0..4 {
      for _ in 0..25 {
        trial.act(kitchen, edit rng)
        expected = trial.fleet.appliances.map(machine => {
          last = trial.fleet.last(machine.id)
          if last == no_end { "{machine.id}" } else { "{machine.id} {march(last)}" }
        })

        listed = kitchen.shop.manager.get("{kitchen.shop.path}/machines")
        expect summary(listed, "items", ["id", "last_day"]) == expected.join("; ")
      }

      trial = Trial { fleet: trial.fleet, today: trial.today + 1 }
      move_clock(day)
    }
  })
}

// This is rule 7 of NOTES.md itself, so it doesn't depend on what the model expects.
test "whatever came before, an order that's called off at once leaves each machine as it was" {
  set_time_limit(5m)
  var rng = random.new(u64(each(0..10)))
  with_kitchen(:oil_and_boil, kitchen => {
    shop = kitchen.shop
    var trial = Trial {}
    trial.fleet.add(kitchen.old_fryer, kitchen.fryer, 1)
    for _ in 0..30 { trial.act(kitchen, edit rng) }

    earlier = "{shop.path}/machines?limit={trial.fleet.appliances.size}"
    before = summary(shop.manager.get(earlier), "items", ["id", "last_day"])
    for machine in trial.fleet.appliances {
      for first in [machine.first, machine.first + 1] {
        reply = shop.install(kitchen.fryer, march(first), machine.id)
        if reply.status() == 409 {
          expect refusal(reply) == "409 work_recorded"
        } else {
          kitchen.call_off(Order { id: created(reply), first })
        }

        expect summary(shop.manager.get(earlier), "items", ["id", "last_day"]) == before
      }
    }
  })
}

// Each machine's last day as the server lists it, in order of id. "null" sorts after every date.
fn Kitchen.listed_last_days(self) -> List<Text> {
  listed = @shop.manager.get("{@shop.path}/machines")
  List.filled_by(listed.int_at("items.size"), i => {
    listed.json_at("items.{i}.last_day").replace(`"`, "")
  })
}

// This is rule 8 of NOTES.md itself. It only takes each machine's first day from the model.
test "whatever came before, swapping an order for one that's no later gives no machine another day" {
  set_time_limit(5m)
  var rng = random.new(u64(each(0..10)))
  with_kitchen(:oil_and_boil, kitchen => {
    var trial = Trial {}
    trial.fleet.add(kitchen.old_fryer, kitchen.fryer, 1)
    for _ in 0..30 { trial.act(kitchen, edit rng) }

    // With no work recorded and no day over, nothing can be refused.
    for id in 1..=trial.worked_on.size {
      expect kitchen.shop.manager.delete("{kitchen.shop.path}/completions/{id}").status() == 204
    }

    for at, machine in reverse trial.fleet.appliances {
      before = kitchen.listed_last_days()
      if machine.replaces is none or before[at] < march(machine.first) { continue }

      (order, way) = (Order { id: machine.id, first: machine.first }, rng.below(3))
      if way == 0 { kitchen.call_off(order) }
      _ = kitchen.swap(order, "Other", 1 + rng.below(order.first))
      if way == 1 { kitchen.call_off(order) }

      after = kitchen.listed_last_days()
      for i, last_day in before { expect after[i] <= last_day }
    }
  })
}

// ## Requests that must leave no trace

// Two restaurants get the same random requests for three days, and `meddle` makes more at one of
// them. Their last days and their lists must never differ.
fn expect_no_trace(seed: Int, meddle: fn(Kitchen, Trial)) {
  with_kitchen(:oil_and_boil, kitchen => {
    shop = scenes.shop_in(kitchen.shop.region_id, "Twin")
    old_fryer = created(shop.install(kitchen.fryer, march(1), name: "Old"))
    twin = Kitchen { ..kitchen, shop, old_fryer }
    var trial = Trial {}, rng = random.new(u64(seed))
    var twin_trial = Trial {}, twin_rng = random.new(u64(seed))
    trial.fleet.add(kitchen.old_fryer, kitchen.fryer, 1)
    twin_trial.fleet.add(twin.old_fryer, twin.fryer, 1)

    for today in 1..=3 {
      for _ in 0..3 {
        for _ in 0..5 {
          trial.act(kitchen, edit rng)
          twin_trial.act(twin, edit twin_rng)
          expect twin.last_days() == kitchen.last_days()
        }

        meddle(twin, twin_trial)
        expect twin.last_days() == kitchen.last_days()
        expect twin.shop.tasks(march(today + 1)) == kitchen.shop.tasks(march(today + 1))
      }

      trial = Trial { fleet: trial.fleet, today: today + 1 }
      twin_trial = Trial { fleet: twin_trial.fleet, today: today + 1 }
      move_clock(day)
    }

    expect twin.shop.misses() == kitchen.shop.misses()
  })
}

// Each machine that isn't called off, and the last day that it shows.
fn Kitchen.shown(self, fleet: Fleet) -> List<(Appliance, Text?)> {
  var shown = List<(Appliance, Text?)>()
  for at, last_day in @listed_last_days() {
    machine = fleet.appliances[at]
    if last_day < march(machine.first) { continue }
    shown.push((machine, if last_day == "null" { none } else { last_day }))
  }

  shown
}

test "whatever comes before or after, confirming last days changes nothing" {
  set_time_limit(5m)
  expect_no_trace(each(0..10), (kitchen, trial) => {
    for (machine, last_day) in kitchen.shown(trial.fleet) { kitchen.give(machine.id, last_day) }
  })
}

test "whatever comes before or after, putting back the day from before any mistakes undoes them" {
  set_time_limit(5m)
  seed = each(0..10)
  var rng = random.new(u64(seed))
  expect_no_trace(seed, (kitchen, trial) => {
    for (machine, last_day) in kitchen.shown(trial.fleet) {
      if machine.was_given_last_day() { continue }
      for _ in 0..=rng.below(2) {
        // None is a call-off, since an order that's called on again counts as newly recorded.
        mistake = max(machine.first, trial.today - 1) + rng.below(4)
        reply = kitchen.shop.set_last_day(
          machine.id,
          if rng.below(3) == 0 { none } else { march(mistake) },
        )
        expect reply.status() is 200 | 409
      }

      kitchen.give(machine.id, last_day)
    }
  })
}
