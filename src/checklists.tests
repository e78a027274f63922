import keys
import server/scenarios { day, move_clock }
import ./scenes { created, new_kind, new_shop, revise, roll_out, summary, with_server }

with scenarios
with Keys, keys.KeyChecks = scenes.fake_keys()

test "a list has a task for each machine that was there on its day" {
  with_server(() => {
    (shop, fryer) = (new_shop(), new_kind("Fryer"))
    _ = (shop.adopt("Mop", 1), shop.adopt("Filter", 1, fryer))
    left = created(shop.install(fryer, "2027-03-01", name: "Left"))
    _ = created(shop.install(fryer, "2027-03-01", name: "Right"))
    _ = created(shop.install(fryer, "2027-03-03", left, name: "New"))
    _ = created(shop.install(new_kind("Oven"), "2027-03-01"))
    expect shop.tasks() == ""

    move_clock(day * 2)
    expect shop.tasks("2027-03-02") == "Mop missed; Filter Left missed; Filter Right missed"
    expect shop.tasks() == "Mop to_do; Filter Right to_do; Filter New to_do"
    expect shop.tasks("0001-01-01") == "" and shop.tasks("9999-12-31") == shop.tasks()
    for bad in ["2027-02-30", "0000-01-01"] { expect shop.checklist(bad).text_at("field") == "day" }
  })
}

test "each day shows the revision that had reached the region by then" {
  with_server(() => {
    (north, south) = (new_shop("North"), new_shop("South"))
    mop = north.adopt("Mop", 1)
    _ = revise(mop, 2)
    _ = created(roll_out(mop, north.region_id, 2, "2027-03-04"))
    _ = created(roll_out(mop, south.region_id, 2, "2027-03-05"))
    _ = created(roll_out(mop, north.region_id, none, "2027-03-05"))

    move_clock(day * 9)
    shown = ["revision", "instructions"]
    expect summary(north.checklist("2027-03-03"), "tasks", shown) == "1 Do it every 1 days."
    expect summary(north.checklist("2027-03-04"), "tasks", shown) == "2 Do it every 2 days."
    expect north.tasks("2027-03-05") == ""
    expect south.tasks("2027-03-04") == "" and south.tasks("2027-03-05") == "Mop missed"
  })
}

test "a day ends at the restaurant's own midnight" {
  with_server(() => {
    shop = new_shop(time_zone: "America/Chicago")
    _ = shop.adopt("Mop", 1)
    move_clock(day + 20h + 50m)  // It's 23:50 on March 2 in Chicago.
    expect shop.checklist().text_at("day") == "2027-03-02" and shop.tasks() == "Mop to_do"
    move_clock(10m)
    expect shop.tasks("2027-03-02") == "Mop missed"
  })
}
