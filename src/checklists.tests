import keys
import server/scenarios { day, move_clock }
import ./kitchens { with_kitchen }
import ./scenes {
  created, go_to_march, march, new_kind, new_shop, revise, roll_out, summary, with_server,
}

with scenarios
with Keys, keys.KeyChecks = scenes.fake_keys()

test "a list has a task for each machine that was there on its day" {
  with_server(() => {
    (shop, fryer) = (new_shop(), new_kind("Fryer"))
    _ = (shop.adopt("Mop", 1), shop.adopt("Filter", 1, fryer))
    left = created(shop.install(fryer, "2027-03-01", name: "Left"))
    _ = created(shop.install(fryer, "2027-03-01", name: "Right"))
    _ = created(shop.install(fryer, "2027-03-03", left, name: "New"))
    _ = created(shop.install(new_kind("Oven"), "2027-03-01"))
    expect shop.tasks() == ""

    move_clock(day * 2)
    expect shop.tasks("2027-03-02") == "Mop missed; Filter Left missed; Filter Right missed"
    expect shop.tasks() == "Mop to_do; Filter Right to_do; Filter New to_do"
    expect shop.tasks("0001-01-01") == "" and shop.tasks("9999-12-31") == shop.tasks()
    for bad in ["2027-02-30", "0000-01-01"] { expect shop.checklist(bad).text_at("field") == "day" }
  })
}

test "each day shows the revision that had reached the region by then" {
  with_server(() => {
    (north, south) = (new_shop("North"), new_shop("South"))
    mop = north.adopt("Mop", 1)
    _ = revise(mop, 2)
    _ = created(roll_out(mop, north.region_id, 2, "2027-03-04"))
    _ = created(roll_out(mop, south.region_id, 2, "2027-03-05"))
    _ = created(roll_out(mop, north.region_id, none, "2027-03-05"))

    move_clock(day * 9)
    shown = ["revision", "instructions"]
    expect summary(north.checklist("2027-03-03"), "tasks", shown) == "1 Do it every 1 days."
    expect summary(north.checklist("2027-03-04"), "tasks", shown) == "2 Do it every 2 days."
    expect north.tasks("2027-03-05") == ""
    expect south.tasks("2027-03-04") == "" and south.tasks("2027-03-05") == "Mop missed"
  })
}

test "a day ends at the restaurant's own midnight" {
  with_server(() => {
    shop = new_shop(time_zone: "America/Chicago")
    _ = shop.adopt("Mop", 1)
    move_clock(day + 20h + 50m)  // It's 23:50 on March 2 in Chicago.
    expect shop.checklist().text_at("day") == "2027-03-02" and shop.tasks() == "Mop to_do"
    move_clock(10m)
    expect shop.tasks("2027-03-02") == "Mop missed"
  })
}

// ## Lead times

test "a lead time runs from each machine's own first day, even through a closure" {
  with_kitchen(:boil, lead_days: 10, kitchen => {
    shop = kitchen.shop
    expect shop.tasks() == "" and shop.schedule() == "Old not_due 03-11"
    _ = created(shop.install(kitchen.fryer, march(5), kitchen.old_fryer, name: "New"))
    _ = created(shop.close(march(6), march(8)))

    go_to_march(17)
    expect shop.misses() == "New 03-15; New 03-16"
  })
}

test "each day goes by its own revision's lead time, counted from when that work first applied" {
  with_kitchen(:boil, lead_days: 10, kitchen => {
    (shop, boil) = (kitchen.shop, kitchen.boil)
    _ = created(roll_out(boil, shop.region_id, none, march(3)))
    kitchen.receive(revise(boil, 14, lead_days: 6), march(5))
    kitchen.receive(revise(boil, 14, is_new_work: true, lead_days: 4), march(10))
    kitchen.receive(revise(boil, 14), march(12))

    go_to_march(14)
    expect shop.misses() == "Old 03-07; Old 03-08; Old 03-09; Old 03-12; Old 03-13"
    expect shop.stretches() == "03-07 03-09 3 lapsed 03-10; 03-12 03-13 2"
    expect shop.schedule(march(2)) == "Old not_due 03-11"
    expect shop.schedule(march(5)) == "Old not_due 03-07"
    expect shop.schedule(march(10)) == "Old not_due 03-14"
    expect shop.schedule(march(13)) == "Old missed 03-12"
  })
}

test "a lead time that ends after the year 9999 gives no due date" {
  with_kitchen(:boil, lead_days: 10, kitchen => {
    for (name, first_day) in [("Sooner", "9999-12-21"), ("Later", "9999-12-22")] {
      _ = created(kitchen.shop.install(kitchen.fryer, first_day, name: name))
    }

    expect kitchen.shop.schedule("9999-12-30")
      == "Old to_do 03-11; Sooner not_due 9999-12-31; Later not_due"
  })
}
