import keys
import random
import tasks
import server/scenarios { Reply, day, move_clock }
import ./kitchens { Kitchen, with_kitchen }
import ./scenes { Shop, admin, created, march, refusal, summary }

with scenarios
with Keys, keys.KeyChecks = scenes.fake_keys()

fn by_headquarters(shop: Shop) -> Shop { Shop { ..shop, manager: admin() } }

fn report(shop: Shop, query: Str = "") -> Reply {
  shop.inspector.get("{shop.path}/reports/missed?{query}")
}

// Account 1 is headquarters, and 2 is the manager.
fn excused(shop: Shop, query: Str = "") -> Text {
  summary(report(shop, query), "excused", ["day", "machine", "recorded_by"])
}

test "a day that's closed while it runs is reported, with who closed it and when" {
  with_kitchen(:oil, kitchen => {
    Kitchen { shop, oil, old_fryer, .. } = kitchen
    planned = created(shop.close(march(2), march(2)))
    move_clock(day * 2)
    expect shop.end_closure(planned, march(4)).status() == 200

    move_clock(day * 2)
    tick = created(shop.complete(march(5), oil, old_fryer))
    expect shop.manager.delete("{shop.path}/completions/{tick}").status() == 204
    closed_at = shop.close(march(5), march(5)).json_at("recorded_at")

    move_clock(day)
    expect shop.end_closure(created(shop.close(march(6), march(6))), march(5)).status() == 200
    move_clock(day)
    _ = created(by_headquarters(shop).close(march(6), march(6)))

    expect shop.misses() == "Old 03-01"
    expect excused(shop) == "2027-03-03 2; 2027-03-05 2"
    expect report(shop).text_at("excused.0.recorded_at").starts_with("2027-03-03T09:0")
    expect report(shop).json_at("excused.1")
      == `{"day":"2027-03-05","machine_id":null,"machine":null,"recorded_by":2,"recorded_at":`
        + closed_at
        + `}`
  })
}

test "a machine that's taken out of the running day is reported once that day is over" {
  with_kitchen(:oil, kitchen => {
    Kitchen { shop, old_fryer, .. } = kitchen
    move_clock(day)
    expect shop.set_last_day(old_fryer, march(1)).status() == 200
    expect shop.set_last_day(old_fryer, none).status() == 200
    expect by_headquarters(shop).set_last_day(old_fryer, march(1)).status() == 200
    _ = created(shop.close(march(2), march(2)))
    expect excused(shop) == "" and excused(shop, "last_day=2027-03-09") == ""

    move_clock(day)
    expect excused(shop) == "2027-03-02 2; 2027-03-02 Old 1"
    expect excused(shop, "last_day=2027-03-01") == ""
      and excused(shop, "first_day=2027-03-03") == ""
  })
}

test "a call-off or a replacement on its own day is reported" {
  with_kitchen(:oil, kitchen => {
    Kitchen { shop, fryer, old_fryer, .. } = kitchen
    new = created(shop.install(fryer, march(5), old_fryer, "New"))
    move_clock(day * 4)
    expect shop.set_last_day(new, march(4)).status() == 200
    move_clock(day)
    _ = created(shop.install(fryer, march(6), old_fryer, "Later"))

    move_clock(day)
    expect excused(shop) == "2027-03-05 New 2; 2027-03-06 Old 2"
    expect shop.misses() == "Old 03-01; Old 03-02; Old 03-03; Old 03-04; Old 03-05; Later 03-06"
  })
}

test "a swap on the day of delivery only reports the order, since the old machine had gone" {
  with_kitchen(:oil, kitchen => {
    Kitchen { shop, fryer, old_fryer, .. } = kitchen
    new = created(shop.install(fryer, march(2), old_fryer, "New"))
    move_clock(day)
    _ = created(shop.install(fryer, march(2), new, "Other"))
    move_clock(day)
    expect excused(shop) == "2027-03-02 New 2"
  })
}

test "nothing is reported before a restaurant's first day, for a refusal, or from next door" {
  with_kitchen(:oil, first_day: march(2), kitchen => {
    Kitchen { shop, fryer, oil, old_fryer, .. } = kitchen
    next_door = scenes.shop_in(shop.region_id, "Next door")
    for place in [shop, next_door] {
      _ = created(place.close(march(1), march(1)))
      expect place.set_last_day(created(place.install(fryer, march(1))), march(0)).status() == 200
    }

    move_clock(day)
    _ = created(shop.complete(march(2), oil, old_fryer))
    expect refusal(shop.close(march(2), none)) == "409 work_recorded"
    expect refusal(shop.set_last_day(old_fryer, march(1))) == "409 work_recorded"

    // Reopening here doesn't take the neighbor's entry away.
    move_clock(day)
    id = created(shop.close(march(3), none))
    _ = created(by_headquarters(next_door).close(march(3), none))
    expect shop.end_closure(id, march(2)).status() == 200

    move_clock(day)
    expect excused(shop, "first_day=2027-03-01") == ""
    expect excused(next_door) == "2027-03-01 4; 2027-03-01 Fryer 4; 2027-03-03 1"
  })
}

test "an entry is for the restaurant's own day" {
  with_kitchen(:oil, time_zone: "Pacific/Honolulu", kitchen => {
    shop = kitchen.shop
    move_clock(day)  // It's 23:00 on March 1 there.
    _ = created(shop.close(march(1), none))
    expect excused(shop) == ""
    move_clock(1h)
    expect excused(shop) == "2027-03-01 2"
  })
}

test "closures that are recorded or called off at the same moment leave the right entry" {
  with_kitchen(:oil, kitchen => {
    shop = kitchen.shop
    for today in 1..=3 {
      ids = tasks.map_index(3, _ => created(shop.close(march(today), march(today))))

      // All stand on March 1, and none on March 2. On March 3 another comes as they're called off.
      _ = tasks.map_index([0, 3, 4][today - 1], i => {
        if i == 3 { return created(shop.close(march(today), march(today))) }
        shop.end_closure(ids[i], march(today - 1)).int_at("id")
      })

      move_clock(day)
    }

    expect excused(shop) == "2027-03-01 2; 2027-03-03 2" and shop.misses() == "Old 03-02"
  })
}

// ## Random requests, with someone watching
// The watcher knows nothing of what a request does. They look at the restaurant after each one.

// What could be taken off today: 0 if the restaurant is open, and each machine that's in service.
fn present(shop: Shop, today: Str) -> List<Int> {
  var ids: List<Int> = if shop.checklist().json_at("is_closed") == "true" { [] } else { [0] }
  machines = shop.manager.get("{shop.path}/machines")
  for i in 0..machines.int_at("items.size") {
    has_gone = machines.json_at("items.{i}.last_day") != "null"
      and machines.text_at("items.{i}.last_day") < today
    if machines.text_at("items.{i}.first_day") <= today and not has_gone {
      ids.push(machines.int_at("items.{i}.id"))
    }
  }

  ids
}

// One of the last few rows in a list, so that requests often meet.
fn recent_id(shop: Shop, list: Str, edit rng: random.Rng) -> Int? {
  listed = shop.manager.get("{shop.path}/{list}")
  count = listed.int_at("items.size")
  if count == 0 {
    none
  } else {
    listed.int_at("items.{count - 1 - rng.below(min(count, 4))}.id")
  }
}

fn make_request(kitchen: Kitchen, today: Int, edit rng: random.Rng) {
  Kitchen { shop, fryer, oil, .. } = kitchen
  first = today + [-1, 0, 0, 0, 1][rng.below(5)]
  last = march(today + rng.below(3) - 1)
  machine = recent_id(shop, "machines", edit rng) else panic("Old is listed")
  reply = match rng.below(12) {
    0 => shop.install(fryer, march(first))
    1 | 2 => shop.install(fryer, march(first), machine)
    3..=5 => shop.set_last_day(machine, last)
    6 => shop.close(march(first), march(first + rng.below(2)))
    7..=10 => shop.end_closure(recent_id(shop, "closures", edit rng) else return, last)
    else => shop.complete(march(today), oil, machine)
  }

  expect reply.status() is 200 | 201 | 409
}

// Each entry's day, machine and account, and its time to the hour.
fn entries(shop: Shop) -> List<Text> {
  listed = summary(report(shop), "excused", ["day", "machine_id", "recorded_by", "recorded_at"])
  if listed.is_empty() { return [] }
  listed.split_text("; ").map(entry => "{entry.cut(':').0}")
}

test "whatever the requests, all that was seen on a day and was gone by its end is reported" {
  set_time_limit(5m)
  var rng = random.new(u64(each(0..10)))
  with_kitchen(:oil, kitchen => {
    Kitchen { shop, fryer, .. } = kitchen
    var expected = List<Text>()
    for today in 1..=8 {
      var seen = present(shop, march(today)), notes = Map<Int, Text>()
      for hour in 10..22 {
        move_clock(1h)
        account = 1 + rng.below(2)
        sender = if account == 1 { by_headquarters(shop) } else { shop }
        make_request(Kitchen { ..kitchen, shop: sender }, today, edit rng)

        still_there = present(shop, march(today))
        for id in seen.filter(each => not still_there.has(each)) {
          machine = if id == 0 { "" } else { " {id}" }
          notes[id] = "{march(today)}{machine} {account} {march(today)}T{hour}"
        }

        seen = still_there
        expect entries(shop) == expected  // No finished day's entries have changed.
      }

      for id in notes.keys().sorted() {
        if not seen.has(id) { expected.push(notes[id]) }
      }

      move_clock(12h)
      expect entries(shop) == expected
    }

    expect not expected.is_empty()
  })
}
