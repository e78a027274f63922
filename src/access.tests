import keys
import server/access_test { Customer }
import server/scenarios { Reply, move_clock }
import server/two_worlds
import ./scenes {
  Shop, admin, created, new_kind, new_procedure, new_region, new_shop, roll_out, shop_in, summary,
  with_server,
}

with scenarios
with Keys, keys.KeyChecks = scenes.fake_keys()

fn on_second_day(scene: fn()) {
  with_server(() => {
    move_clock(24h)
    scene()
  })
}

// Each customer is a restaurant in a region of its own, with some of every kind of record.
fn set_up_shop(name: Str) -> Customer {
  move_clock(-24h)  // It starts yesterday, so that there's missed work to report.
  (region, kind) = (new_region(name), new_kind(name))
  filter = new_procedure("Filter", 1, kind)
  _ = created(roll_out(filter, region, 1, "2027-03-01"))
  shop = shop_in(region, name)
  machines = [0, 1, 2].map(_ => created(shop.install(kind, "2027-03-01", name: "{name}'s fryer")))
  _ = created(admin().post("/accounts", `{"name":"Director","role":"headquarters"}`))

  move_clock(24h)
  _ = created(shop.install(kind, "2027-03-06", machines[0], name: "{name}'s new fryer"))
  expect shop.set_last_day(machines[2], "2027-03-10").status() == 200
  for machine in machines[..2] {
    _ = created(shop.complete("2027-03-02", filter, machine))
    _ = created(shop.waive(filter, "2027-03-04", "2027-03-05", machine))
    _ = created(shop.credit(filter, machine, "2027-02-25"))
    expect shop.end_closure(created(shop.close("2027-03-07", none)), "2027-03-08").status() == 200
  }

  Customer {
    people: [shop.manager, shop.inspector],
    staff: [admin()],
    staff_only: [
      "/accounts/*",
      "POST /regions",
      "POST /restaurants",
      "PUT /restaurants/:restaurant_id/region",
      "POST /equipment-kinds",
      "POST /procedures/*",
      "/rollouts/*",
    ],
    refused: [
      (shop.manager, "POST /restaurants/:restaurant_id/waivers/*"),
      (shop.manager, "POST /restaurants/:restaurant_id/credits/*"),
      (admin(), "POST /restaurants/:restaurant_id/waivers/*"),
      (
        shop.inspector,
        "POST PUT DELETE /restaurants/:restaurant_id/* except /restaurants/:restaurant_id/waivers/* /restaurants/:restaurant_id/credits/*",
      ),
    ],
  }
}

// This finds each route by itself, including any that's added later.
test "each route keeps restaurants apart, and keeps to its roles" {
  set_time_limit(10m)
  access_test.run(on_second_day, set_up_shop, [
    // Everyone in the franchise may read its standards.
    :shared_reply("GET /regions"),
    :shared_reply("GET /equipment-kinds"),
    :shared("GET /procedures/*"),
    :shared_input("POST /restaurants/:restaurant_id/machines", "kind_id"),
    :shared_input("POST /restaurants/:restaurant_id/waivers", "procedure_id"),
    :shared_input("POST /restaurants/:restaurant_id/credits", "procedure_id"),
  ])
}

// ## Neighbors
// The test above gives each restaurant a region of its own, so it can't tell the two apart.

// Two restaurants in one region, on March 2. Each has a fryer, and two daily tasks from that day.
data Street { own: Shop, next_door: Shop, mop: Int, filter: Int, fryer: Int, their_fryer: Int }

fn new_street() -> Street {
  (own, fryer) = (new_shop(), new_kind("Fryer"))
  next_door = shop_in(own.region_id, "Next door")
  (mop, filter) = (own.adopt("Mop", 1), own.adopt("Filter", 1, fryer))
  _ = created(own.install(fryer, "2027-03-01", name: "Ours"))
  their_fryer = created(next_door.install(fryer, "2027-03-01", name: "Theirs"))
  move_clock(24h)
  Street { own, next_door, mop, filter, fryer, their_fryer }
}

test "a neighbor's closure, waiver, credit or completion doesn't count here, whoever asks" {
  with_server(() => {
    Street { own, next_door, mop, filter, .. } = new_street()
    _ = created(next_door.complete("2027-03-02", mop))
    _ = created(next_door.waive(mop, "2027-03-03", "2027-03-03"))
    _ = created(next_door.waive(filter, "2027-03-03", "2027-03-03"))
    _ = created(next_door.close("2027-03-04", "2027-03-04"))
    _ = created(next_door.credit(mop, none, "2027-03-01"))

    move_clock(72h)
    for person in [own.manager, own.inspector, admin()] {
      shop = Shop { ..own, manager: person }
      for day in ["2027-03-02", "2027-03-03", "2027-03-04"] {
        expect shop.tasks(day) == "Mop missed; Filter Ours missed"
      }

      expect summary(shop.checklist(), "tasks", ["due_on", "last_done_on"])
        == "2027-03-02; 2027-03-02"
      expect person.get("{own.path}/reports/missed").int_at("missed.size") == 6
      overdue = person.get("{own.path}/reports/overdue")
      expect summary(overdue, "stretches", ["first_missed_on", "missed_days"])
        == "2027-03-02 3; 2027-03-02 3"
      for list in ["completions", "waivers", "closures", "credits"] {
        expect person.get("{own.path}/{list}").int_at("items.size") == 0
      }
    }
  })
}

test "a neighbor's records can't be changed from here, and stop nothing here" {
  with_server(() => {
    Street { own, next_door, mop, filter, fryer, their_fryer } = new_street()
    completion = created(next_door.complete("2027-03-02", mop))
    waiver = created(next_door.waive(mop, "2027-03-03", "2027-03-09"))
    closure = created(next_door.close("2027-03-04", none))
    credit = created(next_door.credit(mop, none, "2027-03-01"))

    expect own.manager.delete("{own.path}/completions/{completion}").status() == 404
    expect own.revoke(waiver).status() == 404
    expect own.revoke_credit(credit).status() == 404
    expect own.end_closure(closure, "2027-03-04").status() == 404
    expect own.set_last_day(their_fryer, "2027-03-04").status() == 404
    expect own.install(fryer, "2027-03-04", their_fryer).text_at("field") == "replaces_id"
    expect own.waive(filter, "2027-03-04", "2027-03-04", their_fryer).text_at("field")
      == "machine_id"

    expect own.close("2027-03-02", "2027-03-02").status() == 201
    expect own.complete("2027-03-02", mop).status() == 201
  })
}

// Ids are counted across the franchise, so both worlds get as many records of each kind.
fn Street.record_next_door(self, is_early: Bool) -> Reply {
  (shop, first_day) = (@next_door, if is_early { "2027-03-03" } else { "2027-04-05" })
  procedure = if is_early { @mop } else { @filter }
  machine: Int? = if is_early { none } else { @their_fryer }
  _ = created(shop.complete("2027-03-02", procedure, machine))
  _ = created(shop.waive(procedure, first_day, first_day, machine))
  _ = created(shop.credit(procedure, machine, if is_early { "2027-02-01" } else { "2027-03-01" }))
  _ = created(shop.install(@fryer, first_day, @their_fryer, "Due {first_day}"))
  shop.close(first_day, none)
}

test "nothing that a manager is sent depends on what a neighbor has recorded" {
  set_time_limit(10m)
  two_worlds.run(with_server, worlds => {
    street = new_street()
    _ = worlds.secretly_either(
      owner: street.next_door.manager,
      outsiders: [street.own.manager],
      () => street.record_next_door(is_early: true),
      () => street.record_next_door(is_early: false),
    )

    move_clock(48h)
  })
}
