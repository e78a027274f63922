import keys
import random
import server/scenarios { TestClient, day, move_clock }
import ./kitchens { Kitchen, with_kitchen }
import ./scenes {
  Shop, admin, bad_field, created, march, new_kind, new_shop, refusal, summary, with_server,
}

with scenarios
with Keys, keys.KeyChecks = scenes.fake_keys()

test "a waiver covers one machine or all of them, through its last day" {
  with_server(() => {
    (shop, fryer) = (new_shop(), new_kind("Fryer"))
    filter = shop.adopt("Filter", 1, fryer)
    left = created(shop.install(fryer, "2027-03-01", name: "Left"))
    _ = created(shop.install(fryer, "2027-03-01", name: "Right"))
    _ = created(shop.waive(filter, "2027-03-02", "2027-03-03", left))
    _ = created(shop.waive(filter, "2027-03-03", "2027-03-03"))

    move_clock(day * 3)
    expect shop.tasks("2027-03-02") == "Filter Left waived; Filter Right missed"
    expect shop.tasks("2027-03-03") == "Filter Left waived; Filter Right waived"
    expect shop.tasks() == "Filter Left to_do; Filter Right to_do"
  })
}

test "a waiver outlasts a revision that's new work, and doesn't put off its due date" {
  with_kitchen(:boil, kitchen => {
    Kitchen { shop, boil, .. } = kitchen
    _ = created(shop.waive(boil, march(1), march(7)))
    kitchen.receive(scenes.revise(boil, 14, is_new_work: true), march(3))

    shown = ["machine", "status", "revision", "due_on"]
    expect summary(shop.checklist(march(3)), "tasks", shown) == "Old waived 2 2027-03-03"
    expect summary(shop.checklist(march(8)), "tasks", shown) == "Old to_do 2 2027-03-03"
  })
}

test "a revoked waiver still covers the day that has begun" {
  with_server(() => {
    shop = new_shop()
    mop = shop.adopt("Mop", 1)
    running = created(shop.waive(mop, "2027-03-02", "2027-03-09"))
    planned = created(shop.waive(mop, "2027-03-04", "2027-03-09"))
    over = created(shop.waive(mop, "2027-03-02", "2027-03-02"))

    move_clock(day * 2)
    for id in [running, planned] { expect shop.revoke(id).text_at("last_day") == "2027-03-03" }
    expect refusal(shop.revoke(over)) == "409 day_is_over"

    move_clock(day)
    expect shop.revoke(running).text_at("last_day") == "2027-03-03"
    expect shop.tasks("2027-03-03") == "Mop waived" and shop.tasks() == "Mop to_do"
  })
}

test "only the region's inspector grants a waiver, and never for a day that's over" {
  with_server(() => {
    (shop, south) = (new_shop(), new_shop("South"))
    mop = shop.adopt("Mop", 1)
    statuses = [shop.manager, admin(), south.inspector].map(person => {
      Shop { ..shop, inspector: person }.waive(mop, "2027-03-02", "2027-03-03").status()
    })

    expect statuses == [403, 403, 404]
    expect refusal(shop.waive(mop, "2027-02-28", "2027-03-03")) == "409 day_is_over"
    expect shop.waive(mop, "2027-03-03", "2027-03-02").status() == 400
    fryer = created(shop.install(new_kind("Fryer"), "2027-03-01"))
    expect shop.waive(mop, "2027-03-02", "2027-03-03", fryer).text_at("field") == "machine_id"
    expect shop.manager.get("{shop.path}/waivers").int_at("items.size") == 0
  })
}

test "a waiver is refused for its procedure, then its machine, its length and a day that's over" {
  with_kitchen(:boil, kitchen => {
    Kitchen { shop, boil, .. } = kitchen
    expect bad_field(shop.waive(99, march(1), march(7), 99)) == "procedure_id"
    expect bad_field(shop.waive(boil, march(0), march(7), 99)) == "machine_id"
    expect shop.waive(boil, march(0), "9999-12-31").status() == 400
  })
}

test "a new waiver covers at most 366 days, and is renewed by granting another" {
  with_server(() => {
    shop = new_shop()
    mop = shop.adopt("Mop", 1)
    _ = created(shop.waive(mop, march(1), "2028-02-29"))
    _ = created(shop.waive(mop, "2028-03-01", "2029-03-01"))
    for last_day in ["2028-03-01", "9999-12-31"] {
      expect shop.waive(mop, march(1), last_day).status() == 400
    }

    expect shop.manager.get("{shop.path}/waivers").int_at("items.size") == 2
  })
}

test "whenever it begins, a waiver is saved exactly if it covers 1 to 366 days" {
  var rng = random.new(1)
  with_kitchen(:oil, kitchen => {
    Kitchen { shop, oil, old_fryer, .. } = kitchen
    var saved = List<Text>()
    for _ in 0..20 {
      first = rng.below(3000)
      machine: Int? = if rng.below(2) == 0 { old_fryer } else { none }
      for count in [0, 1, 366, 367, rng.below(800), rng.below(2_900_000)] {
        (first_day, last_day) = (scenes.date(first), scenes.date(first + count - 1))
        fits = 1 <= count <= 366
        expect shop.waive(oil, first_day, last_day, machine).status()
          == if fits { 201 } else { 400 }
        if fits { saved.push("{first_day} {last_day}") }
      }
    }

    expect summary(shop.manager.get("{shop.path}/waivers"), "items", ["first_day", "last_day"])
      == saved.join("; ")
  })
}

fn ending(client: TestClient, query: Str = "") -> Text {
  summary(client.get("/reports/ending-waivers?{query}"), "items", [
    "restaurant", "days_left", "is_renewed",
  ])
}

test "waivers that are about to end are reported by each restaurant's own date" {
  with_server(() => {
    (north, isle) = (new_shop("North"), new_shop("Isle", "Pacific/Honolulu"))
    mop = north.adopt("Mop", 1)
    for last_day in ["2027-03-01", "2027-03-02", "2027-03-10"] {
      _ = created(north.waive(mop, "2027-03-01", last_day))
    }

    _ = created(scenes.roll_out(mop, isle.region_id, 1, "2027-03-01"))
    _ = created(isle.waive(mop, "2027-03-01", "2027-03-01"))
    move_clock(day)  // It's still March 1 in Honolulu.
    _ = north.revoke(created(north.waive(mop, "2027-03-04", "2027-03-05")))

    expect ending(admin()) == "Isle 0 false; North 0 true"
    expect ending(north.inspector, "within_days=8") == "North 0 true; North 8 false"
    expect ending(isle.manager, "within_days=0") == "Isle 0 false"
    next = admin().get("/reports/ending-waivers?limit=1").text_at("next")
    expect ending(admin(), "after={next}") == "North 0 true"
    expect admin().get("/reports/ending-waivers?within_days=-1").status() == 400
  })
}

type Cover = left | right | both

// Another waiver than the one that's ending, which is for Filter until March 3.
data Other {
  cover: Cover,
  procedure: Str = "Filter",
  first_day: Str = "2027-03-04",
  last_day: Str = "2027-03-09",
  is_next_door: Bool = false,
  is_revoked: Bool = false,
}

test "a waiver is only renewed by one that covers all of its work on the next day" {
  (cover, other, is_renewed) = each(
    (Cover.left, Other { cover: :left }, true),
    (Cover.left, Other { cover: :both }, true),
    (Cover.both, Other { cover: :both }, true),
    (Cover.left, Other { cover: :left, first_day: "2027-03-01", last_day: "2027-03-04" }, true),
    (Cover.left, Other { cover: :right }, false),
    (Cover.both, Other { cover: :left }, false),
    (Cover.left, Other { cover: :left, procedure: "Boil" }, false),
    (Cover.left, Other { cover: :left, first_day: "2027-03-05" }, false),
    (Cover.left, Other { cover: :left, first_day: "2027-03-01", last_day: "2027-03-03" }, false),
    (Cover.both, Other { cover: :both, is_next_door: true }, false),
    (Cover.both, Other { cover: :both, is_revoked: true }, false),
  )

  with_server(() => {
    (shop, fryer) = (new_shop(), new_kind("Fryer"))
    (filter, boil) = (shop.adopt("Filter", 1, fryer), shop.adopt("Boil", 1, fryer))
    left: Int? = created(shop.install(fryer, "2027-03-01"))
    right: Int? = created(shop.install(fryer, "2027-03-01"))
    named: List<Int?> = [left, right, none]
    id = created(shop.waive(filter, "2027-03-01", "2027-03-03", named[Int(cover)]))

    place = if other.is_next_door { scenes.shop_in(shop.region_id, "Next door") } else { shop }
    procedure = if other.procedure == "Boil" { boil } else { filter }
    other_id =
      created(place.waive(procedure, other.first_day, other.last_day, named[Int(other.cover)]))
    if other.is_revoked { expect place.revoke(other_id).status() == 200 }

    // The inspector also sees the neighbor's waivers.
    report = shop.inspector.get("/reports/ending-waivers?limit=1")
    expect summary(report, "items", ["id", "is_renewed"]) == "{id} {is_renewed}"
  })
}

fn ending_with(shop: Shop, field: Str) -> Text {
  summary(shop.inspector.get("/reports/ending-waivers"), "items", [field])
}

test "a waiver isn't reported as ending while its machine is called off, or once it has gone" {
  with_kitchen(:oil, kitchen => {
    Kitchen { shop, fryer, oil, old_fryer, .. } = kitchen
    new = created(shop.install(fryer, march(5), old_fryer, "New"))
    for named in [some(old_fryer), some(new), none] {
      _ = created(shop.waive(oil, march(1), march(7), named))
    }

    expect shop.set_last_day(new, march(4)).status() == 200
    expect ending_with(shop, "id") == "1; 3"
    expect shop.set_last_day(new, none).status() == 200
    expect ending_with(shop, "machine") == "Old; New; "

    move_clock(day * 3)
    expect ending_with(shop, "id") == "1; 2; 3"
    move_clock(day)
    expect ending_with(shop, "id") == "2; 3"
    expect shop.inspector.get("{shop.path}/waivers").int_at("items.size") == 3
  })
}

// At 12:00 UTC, it's already the next day in Kiritimati.
test "whatever a machine's days, its waiver is reported exactly while it has a task still to come" {
  (time_zone, start) = each(("UTC", 1), ("Pacific/Kiritimati", 2))
  with_server(() => {
    (shop, fryer) = (new_shop(time_zone: time_zone), new_kind("Fryer"))
    oil = shop.adopt("Oil", 1, fryer)
    for first in 2..=5 {
      for last in 0..=6 {
        id = created(shop.install(fryer, march(first)))
        expect shop.set_last_day(id, if last == 6 { none } else { march(last) }).status() == 200
        _ = created(shop.waive(oil, march(2), march(7), id))
      }
    }

    move_clock(3h)
    for today in start..=7 {
      var owing = Set<Int>()
      for later in today..=7 {
        list = shop.checklist(march(later))
        for i in 0..list.int_at("tasks.size") { owing.add(list.int_at("tasks.{i}.machine_id")) }
      }

      expect ending_with(shop, "machine_id") == owing.keys().sorted().map(id => "{id}").join("; ")
      move_clock(day)
    }
  })
}

test "a waiver isn't reported as ending while it has no machine or no standard left" {
  with_kitchen(:oil, kitchen => {
    Kitchen { shop, fryer, oil, old_fryer, .. } = kitchen
    south = scenes.new_region("South")
    _ = created(shop.waive(oil, march(1), march(7)))
    _ = created(shop.waive(oil, march(5), march(7), old_fryer))

    headquarters = shop.overseen_by(admin())
    expect ending_with(headquarters, "id") == "1; 2"
    expect shop.set_last_day(old_fryer, march(2)).status() == 200
    expect ending_with(headquarters, "id") == "1"
    move_clock(day * 2)
    expect ending_with(headquarters, "id") == ""
    expect shop.manager.get("{shop.path}/waivers").int_at("items.size") == 2
    _ = created(shop.install(fryer, march(20)))
    expect ending_with(headquarters, "id") == "1"

    expect shop.move_to(south).status() == 200
    expect ending_with(headquarters, "id") == "1"
    move_clock(day)
    expect ending_with(headquarters, "id") == ""
    expect shop.manager.get("{shop.path}/waivers").int_at("items.size") == 2
    _ = created(scenes.roll_out(oil, south, 1, march(10)))
    expect ending_with(headquarters, "id") == "1"
  })
}

// ## Random rollouts, moves and machines

// Oil is for fryers and Mop is for no machine. They get the same rollouts, so both have a standard
// on just those days when the list has Mop.
data MovingShop { shop: Shop, regions: List<Shop>, fryer: Int, oil: Int, mop: Int }

// Whatever it records has begun or ended within four days.
fn MovingShop.change(edit self, today: Int, edit rng: random.Rng) {
  (first, region) = (march(today + rng.below(4)), @regions[rng.below(@regions.size)])
  match rng.below(8) {
    0 | 1 => {
      revision: Int? = if rng.below(2) == 0 { 1 } else { none }
      statuses =
        [@oil, @mop].map(id => scenes.roll_out(id, region.region_id, revision, first).status())
      expect statuses == [201, 201] or statuses == [409, 409]
    }
    2 => {
      expect @shop.move_to(region.region_id).status() == 200
      @shop = region
    }
    3 | 4 => {
      id = created(@shop.install(@fryer, march(today + rng.below(3))))
      last_day: Text? = if rng.below(12) == 0 { none } else { march(today + rng.below(4)) }
      expect @shop.set_last_day(id, last_day).status() == 200
      _ = created(@shop.waive(@oil, first, march(today + 3), id))
    }
    else => _ = created(@shop.waive([@oil, @mop][rng.below(2)], first, march(today + 3)))
  }
}

// The waivers that should be reported, going by the restaurant's own lists.
fn MovingShop.worth_chasing(self, today: Int) -> Text {
  coming = List.filled_by(5, i => march(today + i))
  with_standard = coming.filter(date => @shop.tasks(date).contains("Mop"))
  machines = @shop.manager.get("{@shop.path}/machines")
  waivers = @shop.manager.get("{@shop.path}/waivers")
  var ids = List<Text>()
  for i in 0..waivers.int_at("items.size") {
    if waivers.text_at("items.{i}.last_day") < march(today) { continue }
    (first, named) =
      (waivers.text_at("items.{i}.first_day"), waivers.json_at("items.{i}.machine_id"))
    var has_machine = waivers.int_at("items.{i}.procedure_id") == @mop
    for j in 0..machines.int_at("items.size") {
      is_covered = machines.int_at("items.{j}.kind_id") == @fryer
        and (named == "null" or named == machines.json_at("items.{j}.id"))
      arrival = machines.text_at("items.{j}.first_day")
      last = machines.json_at("items.{j}.last_day").replace(`"`, "")  // "null" sorts last.
      if is_covered and coming.any(date => date >= first and arrival <= date <= last) {
        has_machine = true
      }
    }

    if has_machine and with_standard.any(date => date >= first) {
      ids.push(waivers.json_at("items.{i}.id"))
    }
  }

  ids.join("; ")
}

test "whatever is recorded, a waiver is reported exactly while a standard and a machine are left" {
  set_time_limit(5m)
  seed = each(0..12)
  var rng = random.new(u64(seed))

  // Honolulu's date is the day before UTC's, and some restaurants haven't opened yet.
  (time_zone, start) = [("UTC", 1), ("Pacific/Honolulu", 0)][seed % 2]
  with_server(() => {
    (shop, fryer) = (new_shop("North", time_zone, march(start + seed % 3 * 2)), new_kind("Fryer"))
    regions = [shop, shop.if_in_new_region("South"), shop.if_in_new_region("East")]
    (oil, mop) = (scenes.new_procedure("Oil", 1, fryer), scenes.new_procedure("Mop", 1))
    var moving = MovingShop { shop, regions, fryer, oil, mop }

    // Another procedure, another kind of machine and a neighbor's fryer mustn't count.
    _ = shop.adopt("Sweep", 1)
    _ = created(shop.install(new_kind("Grill"), march(1)))
    _ = created(new_shop("West").install(fryer, march(1)))

    for today in start..start + 10 {
      for _ in 0..5 { moving.change(today, edit rng) }
      expected = moving.worth_chasing(today)
      for person in [admin(), moving.shop.inspector, shop.manager] {
        expect ending_with(shop.overseen_by(person), "id") == expected
      }

      move_clock(day)
    }
  })
}
