import keys
import server/access_test { Customer }
import server/scenarios { move_clock }
import ./scenes { admin, created, new_kind, new_procedure, new_region, roll_out, with_server }

with scenarios
with Keys, keys.KeyChecks = scenes.fake_keys()

fn on_second_day(scene: fn()) {
  with_server(() => {
    move_clock(24h)
    scene()
  })
}

// Each customer is a restaurant in a region of its own, with some of every kind of record.
fn set_up_shop(name: Str) -> Customer {
  move_clock(-24h)  // It starts yesterday, so that there's missed work to report.
  (region, kind) = (new_region(name), new_kind(name))
  filter = new_procedure("Filter", 1, kind)
  _ = created(roll_out(filter, region, 1, "2027-03-01"))
  shop = scenes.shop_in(region, name)
  machines = [0, 1, 2].map(_ => created(shop.install(kind, "2027-03-01", name: "{name}'s fryer")))
  _ = created(admin().post("/accounts", `{"name":"Director","role":"headquarters"}`))

  move_clock(24h)
  _ = created(shop.install(kind, "2027-03-06", machines[0], name: "{name}'s new fryer"))
  expect shop.remove(machines[2], "2027-03-10").status() == 200
  for machine in machines[..2] {
    _ = created(shop.complete("2027-03-02", filter, machine))
    _ = created(shop.waive(filter, "2027-03-04", "2027-03-05", machine))
    expect shop.end_closure(created(shop.close("2027-03-07", none)), "2027-03-08").status() == 200
  }

  Customer {
    people: [shop.manager, shop.inspector],
    staff: [admin()],
    staff_only: [
      "/accounts/*",
      "POST /regions",
      "POST /restaurants",
      "POST /equipment-kinds",
      "POST /procedures/*",
      "/rollouts/*",
    ],
    refused: [
      (shop.manager, "POST /restaurants/:restaurant_id/waivers/*"),
      (admin(), "POST /restaurants/:restaurant_id/waivers/*"),
      (
        shop.inspector,
        "POST PUT DELETE /restaurants/:restaurant_id/* except /restaurants/:restaurant_id/waivers/*",
      ),
    ],
  }
}

// This finds each route by itself, including any that's added later.
test "each route keeps restaurants apart, and keeps to its roles" {
  set_time_limit(10m)
  access_test.run(on_second_day, set_up_shop, [
    // Everyone in the franchise may read its standards.
    :shared_reply("GET /regions"),
    :shared_reply("GET /equipment-kinds"),
    :shared("GET /procedures/*"),
    :shared_input("POST /restaurants/:restaurant_id/machines", "kind_id"),
    :shared_input("POST /restaurants/:restaurant_id/waivers", "procedure_id"),
  ])
}
