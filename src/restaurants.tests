import keys
import tasks
import server/scenarios { anonymous, move_clock }
import ./kitchens { Kitchen, with_kitchen }
import ./scenes {
  Shop, admin, bad_field, created, go_to_march, march, new_procedure, new_region, post_restaurant,
  refusal, revise, roll_out, shop_in, summary, with_server,
}

with scenarios
with Keys, keys.KeyChecks = scenes.fake_keys()

test "headquarters adds regions, each with its own name" {
  with_server(() => {
    expect anonymous().post("/regions", `{"name":"North"}`).status() == 401
    expect admin().post("/regions", `{"name":"North"}`).text_at("name") == "North"
    expect refusal(admin().post("/regions", `{"name":"North"}`)) == "409 name_taken"
    expect admin().post("/regions", `{"name":" "}`).status() == 400
  })
}

test "a restaurant needs a region and a time zone" {
  with_server(() => {
    north = new_region("North")
    expect post_restaurant(north, "America/Chicago").text_at("time_zone") == "America/Chicago"
    expect post_restaurant(north + 1).text_at("field") == "region_id"
    expect post_restaurant(north, "Central").text_at("field") == "time_zone"
  })
}

test "each route that takes a region refuses one that doesn't exist, before its other fields" {
  with_kitchen(:boil, kitchen => {
    Kitchen { shop, boil, .. } = kitchen
    for reply in [
      shop.move_to(99),
      admin().post("/accounts", `{"name":"Ann","role":"inspector","region_id":99}`),
      post_restaurant(99, "Central"),
      roll_out(boil, 99, 9, march(1)),
    ] {
      expect bad_field(reply) == "region_id"
    }

    expect bad_field(roll_out(boil, shop.region_id, 9, march(1))) == "revision"
    expect roll_out(99, 99, 9, march(1)).status() == 404
  })
}

// At 09:00 UTC it's still the evening before in Honolulu.
test "a restaurant can't start on a day that's over where it is" {
  with_server(() => {
    north = new_region("North")
    expect refusal(post_restaurant(north, "UTC", "2027-02-28")) == "409 day_is_over"
    expect post_restaurant(north, "Pacific/Honolulu", "2027-02-28").status() == 201
  })
}

// ## Moves

// Since January, North has had a daily sink check, South a daily pest check, and both a boil-out
// every 14 days. Each has a restaurant of its name. `shop` is Main Street, in North, with one
// fryer.
data Franchise { shop: Shop, north: Shop, south: Shop, sink: Int, pest: Int, boil: Int, fryer: Int }

fn new_franchise(time_zone: Str = "UTC", first_day: Str = "2027-03-01") -> Franchise {
  (north, south, kind) = (new_region("North"), new_region("South"), scenes.new_kind("Fryer"))
  (sink, pest) = (new_procedure("Sink", 1), new_procedure("Pest", 1))
  boil = new_procedure("Boil", 14, kind)
  for (procedure, region) in [(sink, north), (pest, south), (boil, north), (boil, south)] {
    _ = created(roll_out(procedure, region, 1, "2027-01-01"))
  }

  shop = shop_in(north, "Main Street", time_zone, first_day)
  fryer = created(shop.install(kind, first_day))
  Franchise {
    shop,
    north: shop_in(north, "North"),
    south: shop_in(south, "South"),
    sink,
    pest,
    boil,
    fryer,
  }
}

test "a move hands a restaurant to the new region's inspectors at once, and changes nothing else" {
  with_server(() => {
    Franchise { shop, north, south, .. } = new_franchise()
    (before, list) = (admin().get(shop.path).body, shop.checklist().body)
    moved = shop.move_to(south.region_id)
    expect moved.status() == 200 and moved.int_at("region_id") == south.region_id
    expect moved.body == before.replace(`"region_id":1`, `"region_id":2`)
    expect summary(south.inspector.get("/restaurants"), "items", ["name"]) == "Main Street; South"
    expect south.inspector.get("{shop.path}/machines").int_at("items.size") == 1
    expect summary(north.inspector.get("/restaurants"), "items", ["name"]) == "North"
    expect north.inspector.get("{shop.path}/machines").status() == 404
    expect shop.manager.get(shop.path).body == moved.body and shop.checklist().body == list
  })
}

test "a restaurant follows its new region from the next day, and its old neighbors don't" {
  with_server(() => {
    Franchise { shop, north, south, sink, pest, .. } = new_franchise()
    _ = shop.move_to(south.region_id)
    expect refusal(shop.complete(march(1), pest)) == "409 no_such_task"
    expect shop.complete(march(1), sink).status() == 201

    go_to_march(2)
    expect shop.tasks() == "Pest to_do; Boil Fryer to_do"
    expect shop.complete(march(2), pest).status() == 201
    expect refusal(shop.complete(march(2), sink)) == "409 no_such_task"
    expect shop.tasks(march(1)) == "Sink done; Boil Fryer missed"
    expect north.tasks() == "Sink to_do"
  })
}

test "a job keeps its history through a move" {
  with_server(() => {
    Franchise { shop, south, boil, fryer, .. } = new_franchise()
    _ = created(shop.complete(march(1), boil, fryer))
    go_to_march(5)
    _ = shop.move_to(south.region_id)
    expect shop.schedule(march(6)) == "to_do 03-06; Fryer not_due 03-15 03-01"
  })
}

test "a move can bring an older revision" {
  with_server(() => {
    Franchise { shop, north, south, boil, fryer, .. } = new_franchise()
    _ = (created(revise(boil, 7)), created(roll_out(boil, north.region_id, 2, march(2))))
    go_to_march(3)
    _ = created(shop.complete(march(3), boil, fryer))
    go_to_march(5)
    _ = shop.move_to(south.region_id)

    shown = ["revision", "instructions", "due_on", "last_done_on"]
    expect summary(shop.checklist(), "upcoming", shown)
      == "2 Do it every 7 days. 2027-03-10 2027-03-03"
    expect summary(shop.checklist(march(6)), "upcoming", shown)
      == "1 Do it every 14 days. 2027-03-17 2027-03-03"
  })
}

test "waivers and credits move too, and only the new region's inspectors can revoke them" {
  with_server(() => {
    Franchise { shop, north, south, sink, boil, .. } = new_franchise()
    waiver = created(shop.waive(boil, march(1), march(6)))
    credit = created(shop.credit(sink, none, march(0)))
    go_to_march(3)
    _ = shop.move_to(south.region_id)
    expect summary(south.inspector.get("/reports/ending-waivers"), "items", ["days_left"]) == "3"
    expect north.inspector.get("/reports/ending-waivers").int_at("items.size") == 0

    go_to_march(4)
    expect shop.tasks() == "Pest to_do; Boil Fryer waived"
    for (inspector, status) in [(shop.inspector, 404), (south.inspector, 200)] {
      expect shop.overseen_by(inspector).revoke(waiver).status() == status
      expect shop.overseen_by(inspector).revoke_credit(credit).status() == status
    }

    go_to_march(5)
    expect shop.tasks() == "Pest to_do; Boil Fryer to_do"
  })
}

test "a day's last move counts, and one to the same region changes nothing" {
  with_server(() => {
    Franchise { shop, north, south, .. } = new_franchise()
    for place in [south, north, north] { expect shop.move_to(place.region_id).status() == 200 }
    expect north.inspector.get(shop.path).status() == 200
    expect south.inspector.get(shop.path).status() == 404
    for day in [1, 2] {
      expect shop.tasks(march(day)) == "Sink to_do; Boil Fryer to_do"
    }
  })
}

test "only headquarters moves a restaurant, and only to a region" {
  with_server(() => {
    Franchise { shop, north, south, .. } = new_franchise()
    people = [shop.manager, north.inspector, south.inspector, north.manager]
    for body in [`{"region_id":2}`, `{"region_id":1}`, `{}`] {
      expect people.map(person => person.put("{shop.path}/region", body).status())
        == [403, 403, 404, 404]
    }

    for body in [`{"region_id":99}`, `{"region_id":null}`, `{}`] {
      expect admin().put("{shop.path}/region", body).status() == 400
    }

    expect admin().put("/restaurants/99/region", `{"region_id":2}`).status() == 404
    expect admin().get(shop.path).int_at("region_id") == north.region_id
  })
}

test "a move takes effect on the restaurant's own next day" {
  with_server(() => {
    Franchise { shop, south, .. } = new_franchise("Pacific/Auckland")
    move_clock(3h)  // It's noon in London, and March 2 in Auckland.
    _ = shop.move_to(south.region_id)
    expect shop.tasks(march(2)) == "Sink to_do; Boil Fryer to_do"
    expect shop.tasks(march(3)) == "Pest to_do; Boil Fryer to_do"
  })
}

test "a restaurant that's moved before its first day never follows the old region" {
  with_server(() => {
    Franchise { shop, south, .. } = new_franchise(first_day: march(4))
    _ = shop.move_to(south.region_id)
    expect shop.tasks(march(1)) == "" and shop.tasks(march(3)) == ""
    expect shop.tasks(march(4)) == "Pest to_do; Boil Fryer to_do"
  })
}

test "a lead time or a shorter interval that a move brings runs from its arrival" {
  with_server(() => {
    Franchise { shop, south, pest, boil, fryer, .. } = new_franchise()
    _ = (created(revise(pest, 7, lead_days: 3)), created(revise(boil, 2)))
    for procedure in [pest, boil] {
      _ = created(roll_out(procedure, south.region_id, 2, march(2)))
    }

    _ = created(shop.complete(march(1), boil, fryer))
    go_to_march(9)
    _ = shop.move_to(south.region_id)

    go_to_march(11)
    expect shop.schedule() == "Fryer to_do 03-10 03-01; not_due 03-13"
    expect shop.stretches() == "03-01 03-09 9 lapsed 03-10; 03-10 03-10 1"
  })
}

test "a lead time runs on while the restaurant is in a region that lacks the procedure" {
  with_kitchen(:boil, lead_days: 10, kitchen => {
    shop = kitchen.shop
    expect shop.move_to(new_region("South")).status() == 200
    go_to_march(21)
    expect shop.move_to(shop.region_id).status() == 200
    expect shop.schedule() == "" and shop.misses() == ""
    go_to_march(22)
    expect shop.schedule() == "Old to_do 03-22"
  })
}

test "work that a move brings back has its own history, however much other work was done since" {
  with_server(() => {
    Franchise { shop, north, south, boil, fryer, .. } = new_franchise()
    _ = created(revise(boil, 7, is_new_work: true))
    _ = created(roll_out(boil, north.region_id, 2, march(2)))
    for day in 1..=3 {
      go_to_march(day)
      _ = created(shop.complete(march(day), boil, fryer))
    }

    _ = shop.move_to(south.region_id)
    go_to_march(6)
    expect shop.schedule() == "to_do 03-04; Fryer not_due 03-15 03-01"
    for (report, list) in [("missed", "missed"), ("overdue", "stretches")] {
      reply = shop.manager.get("{shop.path}/reports/{report}?first_day={march(5)}")
      expect summary(reply, list, ["procedure"]) == "Pest"
    }

    _ = (created(shop.complete(march(6), boil, fryer)), shop.move_to(north.region_id))
    expect shop.schedule(march(7)) == "to_do 03-07; Fryer not_due 03-10 03-03"
  })
}

test "after several moves at once, one region has the restaurant, and today's list is as it was" {
  with_server(() => {
    Franchise { shop, north, south, .. } = new_franchise()
    (places, list) = ([north, south, scenes.new_shop("East")], shop.checklist().body)
    expect tasks
      .map_index(6, i => shop.move_to(places[i % 3].region_id).status())
      .all(status => status == 200)

    region_id = shop.manager.get(shop.path).int_at("region_id")
    expect places
        .filter(place => place.inspector.get(shop.path).status() == 200)
        .map(place => place.region_id)
      == [region_id]
    expect shop.checklist().body == list
    expect summary(shop.checklist(march(2)), "tasks", ["procedure"])
      == ["Sink; Boil", "Pest; Boil", ""][region_id - 1]
  })
}

// Every list from March 1 through that day of March, and both reports on them.
fn Shop.pages(self, last: Int) -> List<Text> {
  period = "first_day={march(1)}&last_day={march(last)}"
  List.filled_by(last, day => @checklist(march(day + 1)).body)
    + ["missed", "overdue"].map(name => @manager.get("{@path}/reports/{name}?{period}").body)
}

test "a move changes no day that has begun, and no other restaurant's lists or reports" {
  with_server(() => {
    Franchise { shop, north, south, .. } = new_franchise()
    for (day, place) in [(3, south), (4, north), (7, south)] {
      go_to_march(day)
      before = [shop.pages(day), north.pages(9), south.pages(9)]
      expect shop.move_to(place.region_id).status() == 200
      expect [shop.pages(day), north.pages(9), south.pages(9)] == before
    }
  })
}
