import keys
import server/scenarios { day, move_clock }
import ./scenes { created, new_kind, new_shop, revise, roll_out, summary, with_server }

with scenarios
with Keys, keys.KeyChecks = scenes.fake_keys()

test "missed work leaves out what was done, closed, waived or not over" {
  with_server(() => {
    shop = new_shop()
    mop = shop.adopt("Mop", 1)
    _ = revise(mop, 1)
    _ = created(roll_out(mop, shop.region_id, 2, "2027-03-06"))
    _ = created(shop.close("2027-03-04", "2027-03-04"))
    _ = created(shop.waive(mop, "2027-03-05", "2027-03-05"))
    move_clock(day * 2)
    _ = created(shop.complete("2027-03-03", mop))

    move_clock(day * 4)
    shown = ["day", "procedure", "revision"]
    expect shop.misses(shown: shown) == "03-02 Mop 1; 03-06 Mop 2"
    expect shop.misses("first_day=2027-03-03&last_day=2027-04-01", shown) == "03-06 Mop 2"
    expect shop.misses("last_day=2027-03-02", shown) == "03-02 Mop 1"
    expect shop.misses("last_day=0001-01-01", shown) == ""
    for bad in ["first_day=2027-03-08", "first_day=2026-12-05"] {
      expect shop.manager.get("{shop.path}/reports/missed?{bad}").status() == 400
    }
  })
}

test "a long list of misses comes in pages of whole days" {
  with_server(() => {
    (shop, fryer) = (new_shop(), new_kind("Fryer"))
    for _ in 0..5 {
      _ = shop.adopt("Filter", 1, fryer)
      _ = created(shop.install(fryer, "2027-03-01"))
    }

    move_clock(day * 91)
    first = shop.manager.get("{shop.path}/reports/missed?first_day=2027-03-01")
    expect first.int_at("missed.size") == 80 * 25 and first.text_at("next_day") == "2027-05-21"
    rest = shop.manager.get("{shop.path}/reports/missed?first_day=2027-05-21")
    expect rest.int_at("missed.size") == 10 * 25 and rest.json_at("next_day") == "null"
  })
}

test "each page of misses has what was excused on the same days" {
  with_server(() => {
    (shop, fryer, oven) = (new_shop(), new_kind("Fryer"), new_kind("Oven"))
    for _ in 0..5 {
      _ = shop.adopt("Filter", 1, fryer)
      _ = created(shop.install(fryer, "2027-03-01"))
    }

    move_clock(day * 80)
    for today in ["2027-05-20", "2027-05-21"] {
      expect shop.set_last_day(created(shop.install(oven, today)), "2027-03-01").status() == 200
      move_clock(day)
    }

    first = shop.manager.get("{shop.path}/reports/missed?first_day=2027-03-01")
    expect first.text_at("next_day") == "2027-05-21"
    expect summary(first, "excused", ["day"]) == "2027-05-20"
    rest = shop.manager.get("{shop.path}/reports/missed?first_day=2027-05-21")
    expect summary(rest, "excused", ["day"]) == "2027-05-21"
  })
}

test "an overdue stretch is traced back before the period, past closures and waivers" {
  with_server(() => {
    shop = new_shop()
    drains = shop.adopt("Drains", 7)
    _ = created(shop.close("2027-03-09", "2027-03-09"))
    _ = created(shop.waive(drains, "2027-03-11", "2027-03-12"))
    move_clock(day)
    _ = created(shop.complete("2027-03-02", drains))

    move_clock(day * 14)
    expect shop.stretches("first_day=2027-03-15") == "03-10 03-15 4"
    _ = created(shop.complete("2027-03-16", drains))
    expect shop.stretches() == "03-10 03-15 4 done 03-16"
    expect shop.stretches("first_day=2027-03-16") == ""
  })
}

test "a stretch has the interval of its last missed day" {
  with_server(() => {
    shop = new_shop()
    drains = shop.adopt("Drains", 7)
    for (every_days, first_day) in [(3, "2027-03-04"), (5, "2027-03-06")] {
      revision = revise(drains, every_days).int_at("revision")
      _ = created(roll_out(drains, shop.region_id, revision, first_day))
    }

    move_clock(day * 5)
    _ = created(shop.complete("2027-03-06", drains))
    report = shop.manager.get("{shop.path}/reports/overdue")
    expect summary(report, "stretches", ["first_missed_on", "last_missed_on", "every_days"])
      == "2027-03-02 2027-03-05 3"
  })
}

test "a stretch lapses when a longer interval arrives, even if the restaurant is closed" {
  with_server(() => {
    shop = new_shop()
    drains = shop.adopt("Drains", 1)
    _ = created(
      roll_out(drains, shop.region_id, revise(drains, 30).int_at("revision"), "2027-03-06")
    )
    _ = created(shop.close("2027-03-05", "2027-03-09"))
    move_clock(day)
    _ = created(shop.complete("2027-03-02", drains))

    lapsed = "03-03 03-04 2 lapsed 03-06"
    move_clock(day * 6)
    expect shop.stretches() == lapsed

    // This is early for April 1, and not late for March 3.
    move_clock(day * 2)
    _ = created(shop.complete("2027-03-10", drains))
    expect shop.stretches() == lapsed
  })
}
