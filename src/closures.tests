import keys
import server/scenarios { day, move_clock }
import ./scenes { Shop, admin, created, new_shop, refusal, with_server }

with scenarios
with Keys, keys.KeyChecks = scenes.fake_keys()

test "a closed day has no tasks, and what fell due is on the next list" {
  with_server(() => {
    shop = new_shop()
    _ = shop.adopt("Drains", 7)
    id = created(shop.close("2027-03-02", none))
    move_clock(day * 3)
    expect shop.tasks() == "" and shop.checklist().json_at("is_closed") == "true"
    expect refusal(shop.end_closure(id, "2027-03-02")) == "409 day_is_over"
    expect shop.end_closure(id, "2027-03-03").status() == 200
    expect shop.tasks("2027-03-03") == "" and shop.tasks() == "Drains to_do"
  })
}

test "only headquarters can record a closure afterward" {
  with_server(() => {
    shop = new_shop()
    _ = shop.adopt("Mop", 1)
    move_clock(day * 3)
    expect refusal(shop.close("2027-03-02", "2027-03-02")) == "409 day_is_over"
    _ = created(Shop { ..shop, manager: admin() }.close("2027-03-02", "2027-03-02"))
    expect shop.tasks("2027-03-02") == "" and shop.tasks("2027-03-03") == "Mop missed"
  })
}

test "a day on which work was recorded can't be closed, but a closed day can be worked" {
  with_server(() => {
    shop = new_shop()
    (mop, drains) = (shop.adopt("Mop", 1), shop.adopt("Drains", 7))
    yesterday = created(shop.close("2027-03-01", "2027-03-01"))
    move_clock(day)
    _ = created(shop.complete("2027-03-02", mop))
    expect refusal(shop.close("2027-03-02", none)) == "409 work_recorded"
    expect refusal(shop.end_closure(yesterday, "2027-03-02")) == "409 work_recorded"

    _ = created(shop.close("2027-03-03", "2027-03-03"))
    move_clock(day)
    _ = created(shop.complete("2027-03-03", drains))
    expect shop.tasks() == "Drains done" and shop.tasks("2027-03-04") == "Mop to_do"
  })
}

test "a closure says when it ends, or that it doesn't" {
  with_server(() => {
    shop = new_shop()
    expect shop.close("2027-03-05", "2027-03-04").status() == 400
    silent = `{"first_day":"2027-03-05","reason":"Holiday"}`
    expect shop.manager.post("{shop.path}/closures", silent).text_at("field") == "last_day"
    expect shop.inspector.get("{shop.path}/closures").int_at("items.size") == 0
  })
}
