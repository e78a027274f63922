import keys
import tasks
import server/scenarios { move_clock }
import ./kitchens { Kitchen, with_kitchen }
import ./scenes {
  admin, bad_field, created, go_to_march, march, new_kind, new_procedure, new_shop, refusal, revise,
  shop_in, summary, with_server,
}

with scenarios
with Keys, keys.KeyChecks = scenes.fake_keys()

// The boil-out is procedure 2. Headquarters is account 1, and the kitchen's inspector is account 3.
test "a credit is saved as it was given, and listed in pages for whoever sees the restaurant" {
  with_kitchen(:boil, kitchen => {
    shop = kitchen.shop
    reply = shop.credit(kitchen.boil, kitchen.old_fryer, "2027-02-25")
    expect reply.status() == 201
    expect reply.body
      == `{"id":1,"procedure_id":2,"machine_id":1,"revision":1,"done_on":"2027-02-25",`
        + `"reason":"It's in the logbook.","recorded_by":3,"first_day":"2027-03-01",`
        + `"last_day":null,"revoked_by":null}`

    // This one needs no machine, and hasn't been rolled out.
    mop = shop.overseen_by(admin()).credit(new_procedure("Mop", 1), none, "0001-01-01")
    expect mop.json_at("machine_id") == "null" and mop.int_at("recorded_by") == 1

    for person in [shop.manager, shop.inspector, admin()] {
      first = person.get("{shop.path}/credits?limit=1")
      expect first.json_at("items") == "[{reply.body}]"
      rest = person.get("{shop.path}/credits?after={first.text_at("next")}")
      expect rest.json_at("items") == "[{mop.body}]"
    }
  })
}

test "only headquarters or the region's inspector records or revokes a credit" {
  with_kitchen(:boil, kitchen => {
    id = kitchen.credit("2027-02-25")
    for (person, status) in [(kitchen.shop.manager, 403), (new_shop("South").inspector, 404)] {
      shop = kitchen.shop.overseen_by(person)
      expect shop.credit(kitchen.boil, kitchen.old_fryer, "2027-02-25").status() == status
      expect shop.revoke_credit(id).status() == status
    }

    expect summary(admin().get("{kitchen.shop.path}/credits"), "items", ["id", "last_day"]) == "1"
  })
}

test "a credit names a revision that exists, and a machine here exactly if the procedure needs one" {
  with_kitchen(:boil, kitchen => {
    Kitchen { shop, fryer, boil, old_fryer, .. } = kitchen
    next_door = created(shop_in(shop.region_id, "Next door").install(fryer, march(1)))
    oven = created(shop.install(new_kind("Oven"), march(1)))
    for (reply, field) in [
      (shop.credit(boil, none, march(0)), "machine_id"),
      (shop.credit(boil, next_door, march(0)), "machine_id"),
      (shop.credit(boil, oven, march(0)), "machine_id"),
      (shop.credit(new_procedure("Mop", 1), old_fryer, march(0)), "machine_id"),
      (shop.credit(boil, old_fryer, march(0), revision: 9), "revision"),
      (shop.credit(9, old_fryer, march(0)), "procedure_id"),
      (shop.credit(boil, old_fryer, "0000-12-31"), "done_on"),
    ] {
      expect reply.status() == 400 and reply.text_at("field") == field
    }

    expect refusal(shop.credit(boil, old_fryer, march(1))) == "409 day_not_over"
  })
}

test "a credit is refused for its revision, then its machine, and then its date" {
  with_kitchen(:boil, kitchen => {
    expect bad_field(kitchen.shop.credit(kitchen.boil, 99, march(1), revision: 9)) == "revision"
    expect bad_field(kitchen.shop.credit(kitchen.boil, 99, march(1))) == "machine_id"
  })
}

test "a credit or a waiver may name a machine that's called off, and does nothing for the old one" {
  with_kitchen(:boil, kitchen => {
    (shop, new) = (kitchen.shop, kitchen.order("New", 5))
    kitchen.call_off(new)
    _ = created(shop.credit(kitchen.boil, new.id, march(0)))
    _ = created(shop.waive(kitchen.boil, march(1), march(7), new.id))
    expect shop.tasks() == "Boil Old to_do"
  })
}

test "a credit is for a day that's over by the restaurant's own clock" {
  with_server(() => {
    (shop, mop) = (new_shop(time_zone: "America/Chicago"), new_procedure("Mop", 1))
    move_clock(20h + 50m)  // It's 23:50 on March 1 in Chicago.
    for done_on in [march(1), "9999-12-31"] {
      expect refusal(shop.credit(mop, none, done_on)) == "409 day_not_over"
    }

    expect shop.credit(mop, none, march(0)).text_at("first_day") == march(1)
    move_clock(10m)
    expect shop.credit(mop, none, march(1)).text_at("first_day") == march(2)
  })
}

test "when several people revoke a credit at once, all are told the same one did" {
  with_kitchen(:boil, kitchen => {
    id = kitchen.credit("2027-02-25")
    go_to_march(3)
    shops = [kitchen.shop, kitchen.shop.overseen_by(admin())]
    replies = tasks.map_index(4, i => shops[i % 2].revoke_credit(id))
    saved = admin().get("{kitchen.shop.path}/credits")
    expect saved.text_at("items.0.last_day") == march(3)
    for reply in replies {
      expect reply.status() == 200 and reply.body == saved.json_at("items.0")
    }

    expect kitchen.shop.revoke_credit(id + 1).status() == 404
  })
}

// ## What a credit does to the lists

test "the latest credit sets the due date under each revision of its work, but not for new work" {
  with_kitchen(:boil, kitchen => {
    shop = kitchen.shop
    _ = (kitchen.credit("2027-02-20"), kitchen.credit("2027-02-10"))
    expect shop.schedule() == "Old not_due 03-06 02-20"
    kitchen.receive(revise(kitchen.boil, 10), march(4))
    kitchen.receive(revise(kitchen.boil, 30, is_new_work: true), march(5))

    go_to_march(4)
    expect shop.schedule() == "Old to_do 03-04 02-20"
    go_to_march(5)
    expect shop.schedule() == "Old to_do 03-05"
  })
}

test "a credit for a revision that hasn't arrived counts whenever the same work applies" {
  with_kitchen(:boil, kitchen => {
    Kitchen { shop, boil, old_fryer, .. } = kitchen
    _ = created(revise(boil, 7))
    kitchen.receive(revise(boil, 30, is_new_work: true), march(5))
    _ = created(shop.credit(boil, old_fryer, "2027-02-27", revision: 3))
    expect shop.schedule() == "Old to_do 03-01"
    _ = created(shop.credit(boil, old_fryer, "2027-02-28", revision: 2))
    expect shop.schedule() == "Old not_due 03-14 02-28"
    expect shop.schedule(march(5)) == "Old not_due 03-29 02-27"
  })
}

test "an old credit ends a lead time from the next day, and only for as long as it counts" {
  with_kitchen(:boil, lead_days: 10, kitchen => {
    shop = kitchen.shop
    go_to_march(3)
    id = kitchen.credit("2027-02-01")
    expect shop.schedule() == "Old not_due 03-04 02-01"

    go_to_march(6)
    expect shop.revoke_credit(id).status() == 200
    expect shop.schedule() == "Old to_do 03-04 02-01"

    go_to_march(7)
    expect shop.schedule() == "Old not_due 03-11"
    expect shop.stretches() == "03-04 03-06 3 lapsed 03-07"
  })
}

test "a revoked credit leaves its job due from the next day, and revoking it again does nothing" {
  with_kitchen(:boil, kitchen => {
    shop = kitchen.shop
    _ = created(shop.complete(march(1), kitchen.boil, kitchen.old_fryer))
    go_to_march(10)
    id = kitchen.credit(march(9))
    go_to_march(18)
    revoked = shop.overseen_by(admin()).revoke_credit(id)
    expect revoked.text_at("last_day") == march(18) and revoked.int_at("revoked_by") == 1

    go_to_march(21)
    again = shop.revoke_credit(id)
    expect again.status() == 200 and again.body == revoked.body
    expect shop.misses() == "Old 03-19; Old 03-20"
    expect shop.schedule(march(18)) == "Old not_due 03-23 03-09"
    expect shop.schedule(march(19)) == "Old missed 03-19 03-01"
    expect shop.schedule() == "Old to_do 03-19 03-01"
    expect shop.stretches("first_day={march(20)}") == "03-19 03-20 2"
  })
}

test "a credit waits for a machine that's still to arrive, and doesn't pass to a replacement" {
  with_kitchen(:boil, kitchen => {
    Kitchen { shop, fryer, boil, old_fryer, .. } = kitchen
    _ = created(shop.install(fryer, march(5), old_fryer, name: "New"))
    used = created(shop.install(fryer, march(5), name: "Used"))
    for id in [old_fryer, used] {
      _ = created(shop.overseen_by(admin()).credit(boil, id, "2027-02-25"))
    }

    expect shop.schedule(march(5)) == "New to_do 03-05; Used not_due 03-11 02-25"
    expect summary(shop.manager.get("{shop.path}/credits"), "items", ["machine_id"])
      == "{old_fryer}; {used}"
  })
}

// ## What a credit does to a stretch

test "a credit ends a stretch as credited, keeps its misses and blocks no closure" {
  with_kitchen(:boil, kitchen => {
    shop = kitchen.shop
    go_to_march(5)
    finished = [1, 2, 3, 4].map(number => "checklist?day={march(number)}")
      + ["missed", "overdue"].map(report => "reports/{report}?last_day={march(4)}")
    before = finished.map(path => shop.manager.get("{shop.path}/{path}").body)

    _ = kitchen.credit(march(2))
    expect shop.schedule() == "Old not_due 03-16 03-02"
    expect shop.misses() == "Old 03-01; Old 03-02; Old 03-03; Old 03-04"
    expect finished.map(path => shop.manager.get("{shop.path}/{path}").body) == before
    expect shop.manager.get("{shop.path}/completions").int_at("items.size") == 0
    expect shop.stretches() == "03-01 03-04 4 credited 03-05"
    expect shop.stretches("last_day={march(4)}") == "03-01 03-04 4"

    _ = created(shop.close(march(5), march(5)))
    expect shop.stretches() == "03-01 03-04 4 credited 03-05"
  })
}

test "a credit that's too old leaves a stretch open, and work on the same day ends it as done" {
  with_kitchen(:boil, kitchen => {
    shop = kitchen.shop
    go_to_march(5)
    _ = kitchen.credit("2027-02-01")
    expect shop.schedule() == "Old to_do 03-01 02-01" and shop.stretches() == "03-01 03-04 4"

    _ = kitchen.credit(march(4))
    _ = created(shop.complete(march(5), kitchen.boil, kitchen.old_fryer))
    expect shop.stretches() == "03-01 03-04 4 done 03-05"
    expect shop.schedule(march(6)) == "Old not_due 03-19 03-05"
  })
}

test "a credit blocks no removal, and the stretch has then lapsed" {
  with_kitchen(:boil, kitchen => {
    go_to_march(5)
    _ = kitchen.credit(march(2))
    expect kitchen.shop.set_last_day(kitchen.old_fryer, march(4)).status() == 200
    expect kitchen.shop.stretches() == "03-01 03-04 4 lapsed 03-05"
  })
}
