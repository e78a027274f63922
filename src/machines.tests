// Examples. machine_trials.tests has the random trials, and upgrades.tests the older records.
import keys
import tasks
import server/scenarios { day, move_clock }
import ./kitchens { Kitchen, with_kitchen }
import ./scenes { Shop, created, march, new_kind, new_shop, refusal, summary, with_server }

with scenarios
with Keys, keys.KeyChecks = scenes.fake_keys()

test "a replacement ends the old machine's service the day before it starts" {
  with_server(() => {
    (shop, fryer) = (new_shop(), new_kind("Fryer"))
    first = created(shop.install(fryer, "2027-03-01"))
    expect shop.install(fryer, "2027-03-05", first).int_at("replaces_id") == first
    expect shop.inspector.get("{shop.path}/machines").text_at("items.0.last_day") == "2027-03-04"

    // One that has already gone keeps its last day.
    move_clock(day * 9)
    _ = created(shop.install(fryer, "2027-03-10", first))
    expect shop.manager.get("{shop.path}/machines").text_at("items.0.last_day") == "2027-03-04"
  })
}

test "a machine's reply has none of the columns that its last day is worked out from" {
  with_server(() => {
    (plain, fryer) = (new_shop(), new_kind("Fryer"))
    shop = Shop { ..plain, manager: plain.manager.with_header("idempotency-key", "k") }
    shown = `{"id":1,"kind_id":1,"name":"Fryer","first_day":"2027-03-01",`
      + `"last_day":null,"replaces_id":null}`
    for _ in 0..2 { expect shop.install(fryer, march(1)).body == shown }
    expect plain.set_last_day(1, none).body == shown
    expect plain.manager.get("{plain.path}/machines").json_at("items.0") == shown
  })
}

test "a machine can't be added to a day that's over, or taken out of one" {
  with_server(() => {
    (shop, fryer) = (new_shop(), new_kind("Fryer"))
    id = created(shop.install(fryer, "2027-03-01"))
    move_clock(day * 2)
    expect refusal(shop.install(fryer, "2027-03-02")) == "409 day_is_over"
    expect refusal(shop.set_last_day(id, "2027-03-01")) == "409 day_is_over"
    expect shop.set_last_day(id, "2027-03-02").status() == 200
    expect shop.set_last_day(id, none).json_at("last_day") == "null"
    expect shop.set_last_day(id, "2027-03-02").status() == 200
    move_clock(day)
    expect refusal(shop.set_last_day(id, none)) == "409 day_is_over"
  })
}

test "only the restaurant's own manager records its equipment" {
  with_server(() => {
    (north, south, fryer) = (new_shop("North"), new_shop("South"), new_kind("Fryer"))
    id = created(north.install(fryer, "2027-03-01"))
    expect south.install(fryer, "2027-03-02", id).text_at("field") == "replaces_id"
    expect south.set_last_day(id, "2027-03-02").status() == 404
    expect north.install(fryer + 1, "2027-03-02").text_at("field") == "kind_id"
    expect north.inspector.put("{north.path}/machines/{id}/last-day", `{"last_day":null}`).status()
      == 403
  })
}

// ## Calling a replacement off

test "calling off a replacement gives the old machine back its tasks, due dates and waivers" {
  with_kitchen(:oil_and_boil, kitchen => {
    shop = kitchen.shop
    _ = created(shop.complete(march(1), kitchen.boil, kitchen.old_fryer))
    _ = created(shop.waive(kitchen.oil, march(4), march(4), kitchen.old_fryer))
    kitchen.call_off(kitchen.order())
    expect kitchen.last_days() == "Old; New 2027-03-02"
    expect shop.tasks(march(3)) == "Oil Old to_do" and shop.tasks(march(4)) == "Oil Old waived"
    expect summary(shop.checklist(march(3)), "upcoming", ["procedure", "machine", "due_on"])
      == "Boil Old 2027-03-15"
  })
}

fn Kitchen.missed_oil_tests(self) -> Text {
  misses = @shop.misses(shown: ["procedure", "machine", "day"])
  misses.split_text("; ").filter(miss => miss.starts_with("Oil")).join("; ")
}

test "when a delivery slips, the old machine's work is owed until the new date" {
  is_called_off_first = each(true, false)
  with_kitchen(:oil_and_boil, kitchen => {
    new = kitchen.order()
    if is_called_off_first { kitchen.call_off(new) }
    _ = kitchen.order("Later", 10)
    if not is_called_off_first { kitchen.call_off(new) }
    expect kitchen.last_days() == "Old 2027-03-09; New 2027-03-02; Later"

    move_clock(day * 10)
    expect kitchen.missed_oil_tests()
      == List.filled_by(9, i => "Oil Old 03-0{i + 1}").join("; ") + "; Oil Later 03-10"
  })
}

test "a last day that was given before a replacement counts once that's called off" {
  with_kitchen(:oil_and_boil, kitchen => {
    kitchen.give(kitchen.old_fryer, march(20))
    new = kitchen.order()
    expect kitchen.last_days() == "Old 2027-03-02; New"
    for _ in 0..2 {
      kitchen.call_off(new)
      expect kitchen.last_days() == "Old 2027-03-20; New 2027-03-02"
    }
  })
}

test "another last day that was given since a replacement outlasts its calling off" {
  last_day = march(each(1, 3, 20))
  with_kitchen(:oil_and_boil, kitchen => {
    new = kitchen.order()
    kitchen.give(kitchen.old_fryer, last_day)
    kitchen.call_off(new)
    expect kitchen.last_days() == "Old {last_day}; New 2027-03-02"
  })
}

test "a replacement can't be called on again for a day when the old machine was worked on" {
  with_kitchen(:oil_and_boil, kitchen => {
    (shop, new) = (kitchen.shop, kitchen.order())
    move_clock(day * 2)
    kitchen.call_off(new)
    expect shop.tasks() == "Oil Old to_do; Boil Old to_do"
    _ = created(shop.complete(march(3), kitchen.oil, kitchen.old_fryer))
    expect refusal(shop.set_last_day(new.id, none)) == "409 work_recorded"
    expect kitchen.last_days() == "Old; New 2027-03-02"
  })
}

test "a replacement that's called on again ends the old machine's service" {
  with_kitchen(:oil_and_boil, kitchen => {
    new = kitchen.order()
    kitchen.call_off(new)
    kitchen.give(new.id, none)
    expect kitchen.last_days() == "Old 2027-03-02; New"
    expect kitchen.shop.tasks(march(3)) == "Oil New to_do; Boil New to_do"
  })
}

test "removing a replacement that arrived doesn't bring the old machine back" {
  with_kitchen(:oil_and_boil, kitchen => {
    new = kitchen.order()
    move_clock(day * 3)
    expect refusal(kitchen.shop.set_last_day(new.id, march(2))) == "409 day_is_over"
    kitchen.give(new.id, march(3))
    expect kitchen.last_days() == "Old 2027-03-02; New 2027-03-03"
    expect kitchen.shop.tasks() == ""
  })
}

test "a call-off doesn't revive a replacement that the manager had overruled" {
  with_kitchen(:oil_and_boil, kitchen => {
    later = kitchen.order("Later", 10)
    kitchen.give(kitchen.old_fryer, march(20))
    kitchen.call_off(kitchen.order())
    kitchen.give(later.id, march(25))
    expect kitchen.last_days() == "Old 2027-03-20; Later 2027-03-25; New 2027-03-02"

    kitchen.call_off(later)
    kitchen.give(later.id, none)
    expect kitchen.last_days() == "Old 2027-03-09; Later; New 2027-03-02"
  })
}

test "a replacement that's replaced before it can arrive is called off" {
  with_kitchen(:oil_and_boil, kitchen => {
    newer = created(kitchen.shop.install(kitchen.fryer, march(3), kitchen.order().id, "Newer"))
    expect kitchen.last_days() == "Old 2027-03-02; New 2027-03-02; Newer"
    kitchen.give(newer, march(2))
    expect kitchen.last_days() == "Old 2027-03-02; New; Newer 2027-03-02"
  })
}

test "calling off a replacement's replacement leaves the manager's last day for the old machine" {
  with_kitchen(:oil_and_boil, kitchen => {
    new = kitchen.order()
    kitchen.give(kitchen.old_fryer, march(20))
    newer = created(kitchen.shop.install(kitchen.fryer, march(3), new.id, "Newer"))
    kitchen.give(newer, march(2))
    expect kitchen.last_days() == "Old 2027-03-20; New; Newer 2027-03-02"
    expect kitchen.shop.tasks(march(3))
      == "Oil Old to_do; Oil New to_do; Boil Old to_do; Boil New to_do"
  })
}

test "replacements that are called off and recorded at the same moment all count" {
  with_kitchen(:oil_and_boil, kitchen => {
    orders = [kitchen.order(), kitchen.order("Spare", 5)]
    _ = tasks.map_index(3, i => {
      if i < 2 { kitchen.call_off(orders[i]) } else { _ = kitchen.order("Later", 10) }
    })

    expect kitchen.last_days() == "Old 2027-03-09; New 2027-03-02; Spare 2027-03-04; Later"
  })
}

test "the old machine can't be serviced as its replacement is called on for that day" {
  with_kitchen(:oil_and_boil, kitchen => {
    (shop, new) = (kitchen.shop, kitchen.order())
    kitchen.call_off(new)
    move_clock(day * 2)
    statuses = tasks.map_index(2, i => {
      if i == 0 {
        return shop.complete(march(3), kitchen.oil, kitchen.old_fryer).status()
      }

      shop.set_last_day(new.id, none).status()
    })

    expect (statuses == [201, 409] and kitchen.last_days() == "Old; New 2027-03-02")
      or (statuses == [409, 200] and kitchen.last_days() == "Old 2027-03-02; New")
  })
}

// ## Swapping one order for another

test "a machine takes the place of the order that it replaces, down a chain" {
  with_kitchen(:oil_and_boil, kitchen => {
    new = kitchen.order("New", 5)
    other = kitchen.swap(new, "Other", 5)
    expect kitchen.last_days() == "Old 2027-03-04; New 2027-03-04; Other"
    third = kitchen.swap(other, "Third", 3)
    expect kitchen.last_days() == "Old 2027-03-02; New 2027-03-02; Other 2027-03-02; Third"

    kitchen.call_off(third)
    expect kitchen.last_days() == "Old 2027-03-04; New 2027-03-04; Other; Third 2027-03-02"
    expect kitchen.shop.tasks(march(5)) == "Oil Other to_do; Boil Other to_do"
    kitchen.call_off(other)
    expect kitchen.shop.tasks(march(5)) == "Oil New to_do; Boil New to_do"
    kitchen.call_off(new)
    expect kitchen.last_days() == "Old; New 2027-03-04; Other 2027-03-04; Third 2027-03-02"
  })
}

test "an order may be called off before or after the one that takes its place is recorded" {
  is_called_off_first = each(true, false)
  with_kitchen(:oil_and_boil, kitchen => {
    new = kitchen.order("New", 5)
    if is_called_off_first { kitchen.call_off(new) }
    _ = kitchen.swap(new, "Other", 10)
    if not is_called_off_first { kitchen.call_off(new) }
    expect kitchen.last_days() == "Old 2027-03-09; New 2027-03-04; Other"

    move_clock(day * 10)
    expect kitchen.missed_oil_tests()
      == List.filled_by(9, i => "Oil Old 03-0{i + 1}").join("; ") + "; Oil Other 03-10"
    expect kitchen.shop.manager.get("{kitchen.shop.path}/reports/missed").json_at("excused") == "[]"
  })
}

test "nothing that takes an overruled order's place changes the manager's last day" {
  with_kitchen(:oil_and_boil, kitchen => {
    new = kitchen.order("New", 5)
    kitchen.give(kitchen.old_fryer, march(20))
    other = kitchen.swap(new, "Other", 5)
    expect kitchen.last_days() == "Old 2027-03-20; New 2027-03-04; Other"
    expect kitchen.shop.tasks(march(5))
      == "Oil Old to_do; Oil Other to_do; Boil Old to_do; Boil Other to_do"

    // None of these calls New on again.
    kitchen.call_off(new)
    kitchen.call_off(other)
    kitchen.give(other.id, none)
    expect kitchen.last_days() == "Old 2027-03-20; New 2027-03-04; Other"
  })
}

test "a swap can't take the old machine out of a day when it was worked on" {
  with_kitchen(:oil_and_boil, kitchen => {
    (shop, new) = (kitchen.shop, kitchen.order("New", 5))
    kitchen.call_off(new)
    move_clock(day * 2)
    _ = created(shop.complete(march(3), kitchen.oil, kitchen.old_fryer))
    expect refusal(shop.install(kitchen.fryer, march(3), new.id, "Other")) == "409 work_recorded"
    expect kitchen.last_days() == "Old; New 2027-03-04"
    _ = kitchen.swap(new, "Other", 4)
    expect kitchen.last_days() == "Old 2027-03-03; New 2027-03-03; Other"
  })
}

test "an order can't take its place back if that would put the old machine in a day that's over" {
  with_kitchen(:oil_and_boil, kitchen => {
    new = kitchen.order("New", 5)
    _ = kitchen.swap(new, "Other", 3)
    move_clock(day * 3)
    expect refusal(kitchen.shop.set_last_day(new.id, none)) == "409 day_is_over"
    expect kitchen.last_days() == "Old 2027-03-02; New 2027-03-02; Other"
  })
}

test "an order that was displaced and called on again can't be called off until Old has a last day" {
  with_kitchen(:boil, kitchen => {
    new = kitchen.order("New", 10)
    _ = kitchen.swap(new, "Other", 3)
    kitchen.give(new.id, none)
    expect kitchen.last_days() == "Old 2027-03-09; New; Other"

    move_clock(day * 3)
    expect refusal(kitchen.shop.set_last_day(new.id, march(9))) == "409 day_is_over"
    kitchen.give(kitchen.old_fryer, march(4))
    kitchen.give(new.id, march(9))
    expect kitchen.last_days() == "Old 2027-03-04; New 2027-03-09; Other"
  })
}

test "swaps and call-offs along one chain at the same moment all count" {
  with_kitchen(:oil_and_boil, kitchen => {
    new = kitchen.order("New", 5)
    orders = [new, kitchen.swap(new, "Other", 7)]
    _ = tasks.map_index(3, i => {
      if i < 2 { kitchen.call_off(orders[i]) } else { _ = kitchen.swap(orders[1], "Third", 10) }
    })

    expect kitchen.last_days() == "Old 2027-03-09; New 2027-03-04; Other 2027-03-06; Third"
  })
}

// ## Confirming a last day

test "confirming a replaced machine's last day doesn't make it outlast the order" {
  (given_before, left, tasks) = each(
    (none, "Old", "Oil Old to_do; Boil Old to_do"),
    (some(20), "Old 2027-03-20", "Oil Old to_do; Boil Old to_do"),
    (some(4), "Old 2027-03-04", ""),
  )

  with_kitchen(:oil_and_boil, kitchen => {
    if given_before is some(last) { kitchen.give(kitchen.old_fryer, march(last)) }
    new = kitchen.order("New", 5)
    reply = kitchen.shop.set_last_day(kitchen.old_fryer, march(4))
    expect reply.status() == 200 and reply.text_at("last_day") == march(4)
    kitchen.call_off(new)
    expect kitchen.last_days() == "{left}; New 2027-03-04"
    expect kitchen.shop.tasks(march(5)) == tasks
  })
}

test "confirming that a machine has no end doesn't overrule its called-off order" {
  with_kitchen(:oil_and_boil, kitchen => {
    new = kitchen.order("New", 5)
    kitchen.call_off(new)
    expect kitchen.shop.set_last_day(kitchen.old_fryer, none).json_at("last_day") == "null"
    _ = kitchen.swap(new, "Other", 10)
    expect kitchen.last_days() == "Old 2027-03-09; New 2027-03-04; Other"
  })
}

test "a call-off counts even if the order already shows that last day" {
  with_kitchen(:oil_and_boil, kitchen => {
    new = kitchen.order("New", 5)
    other = kitchen.swap(new, "Other", 5)
    kitchen.give(new.id, march(4))
    kitchen.call_off(other)
    expect kitchen.last_days() == "Old; New 2027-03-04; Other 2027-03-04"
  })
}

// ## Taking a last day back

test "a mistaken last day is taken back by giving the eve of the replacement" {
  tries_null = each(true, false)
  with_kitchen(:oil_and_boil, kitchen => {
    (shop, new) = (kitchen.shop, kitchen.order("New", 5))
    move_clock(day)
    kitchen.give(kitchen.old_fryer, march(1))
    if tries_null {
      kitchen.give(kitchen.old_fryer, none)
      expect shop.tasks(march(5)) == "Oil Old to_do; Oil New to_do; Boil Old to_do; Boil New to_do"
    }

    expect shop.set_last_day(kitchen.old_fryer, march(4)).text_at("last_day") == march(4)
    expect shop.tasks(march(5)) == "Oil New to_do; Boil New to_do"
    kitchen.call_off(new)
    expect kitchen.last_days() == "Old; New 2027-03-04"
    move_clock(day)
    expect shop.manager.get("{shop.path}/reports/missed").json_at("excused") == "[]"
  })
}

test "taking a call-off back calls the order on again, and its own replacement counts again" {
  with_kitchen(:oil_and_boil, kitchen => {
    new = kitchen.order("New", 5)
    other = kitchen.swap(new, "Other", 10)
    kitchen.call_off(new)
    expect kitchen.last_days() == "Old 2027-03-09; New 2027-03-04; Other"
    kitchen.give(new.id, march(9))
    expect kitchen.last_days() == "Old 2027-03-04; New 2027-03-09; Other"
    kitchen.call_off(other)
    expect kitchen.last_days() == "Old 2027-03-04; New; Other 2027-03-09"
  })
}

test "null takes a last day back if no replacement is coming" {
  with_kitchen(:oil_and_boil, kitchen => {
    new = kitchen.order("New", 5)
    kitchen.give(kitchen.old_fryer, march(20))
    kitchen.call_off(new)
    kitchen.give(kitchen.old_fryer, none)
    _ = kitchen.swap(new, "Other", 10)
    expect kitchen.last_days() == "Old 2027-03-09; New 2027-03-04; Other"
  })
}

test "a last day can't be taken back if that would hide work, or change a day that's over" {
  with_kitchen(:oil_and_boil, kitchen => {
    shop = kitchen.shop
    _ = kitchen.order("New", 5)
    kitchen.give(kitchen.old_fryer, march(20))
    move_clock(day * 4)
    _ = created(shop.complete(march(5), kitchen.oil, kitchen.old_fryer))
    expect refusal(shop.set_last_day(kitchen.old_fryer, march(4))) == "409 work_recorded"
    move_clock(day)
    expect refusal(shop.set_last_day(kitchen.old_fryer, march(4))) == "409 day_is_over"
    expect kitchen.last_days() == "Old 2027-03-20; New"
  })
}

test "a last day can be taken back twice, and an order recorded, at the same moment" {
  with_kitchen(:oil_and_boil, kitchen => {
    new = kitchen.order("New", 5)
    kitchen.give(kitchen.old_fryer, march(20))
    _ = tasks.map_index(3, i => {
      if i < 2 { kitchen.give(kitchen.old_fryer, march(4)) } else { _ = kitchen.order("Later", 10) }
    })

    kitchen.call_off(new)
    expect kitchen.last_days() == "Old 2027-03-09; New 2027-03-04; Later"
  })
}
