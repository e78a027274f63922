import keys
import tasks
import server/scenarios { day, kill, move_clock, start }
import ./scenes {
  Shop, created, new_kind, new_shop, refusal, revise, roll_out, summary, with_server,
}

with scenarios
with Keys, keys.KeyChecks = scenes.fake_keys()

fn due_dates(shop: Shop, list: Str) -> Text {
  summary(shop.checklist(), list, ["machine", "last_done_on", "due_on"])
}

test "work is recorded on its own day, and can only be undone then" {
  with_server(() => {
    shop = new_shop()
    mop = shop.adopt("Mop", 1)
    expect refusal(shop.complete("2027-03-01", mop)) == "409 no_such_task"
    expect refusal(shop.complete("2027-03-02", mop)) == "409 day_not_begun"

    move_clock(day)
    mistake = created(shop.complete("2027-03-02", mop))
    expect shop.manager.delete("{shop.path}/completions/{mistake}").status() == 204
    expect shop.tasks() == "Mop to_do"
    id = created(shop.complete("2027-03-02", mop))

    kill()
    move_clock(day * 2)
    start([])
    expect refusal(shop.manager.delete("{shop.path}/completions/{id}")) == "409 day_is_over"
    expect refusal(shop.complete("2027-03-03", mop)) == "409 day_is_over"
    expect shop.tasks("2027-03-02") == "Mop done" and shop.tasks("2027-03-03") == "Mop missed"
    log = shop.inspector.get("{shop.path}/completions?day=2027-03-02")
    expect summary(log, "items", ["day", "revision", "recorded_by"]) == "2027-03-02 1 2"
  })
}

test "a completion names a machine of the procedure's kind, at that restaurant" {
  with_server(() => {
    (shop, fryer) = (new_shop(), new_kind("Fryer"))
    (mop, filter) = (shop.adopt("Mop", 1), shop.adopt("Filter", 1, fryer))
    own = created(shop.install(fryer, "2027-03-01"))
    oven = created(shop.install(new_kind("Oven"), "2027-03-01"))
    foreign = created(new_shop("South").install(fryer, "2027-03-01"))
    move_clock(day)
    expect refusal(shop.complete("2027-03-02", mop, own)) == "409 no_such_task"
    expect refusal(shop.complete("2027-03-02", filter)) == "409 no_such_task"
    for wrong in [oven, foreign, 0] {
      expect refusal(shop.complete("2027-03-02", filter, wrong)) == "409 no_such_task"
    }
  })
}

test "a revision inherits the last completion, and new work or a new machine doesn't" {
  with_server(() => {
    (shop, fryer) = (new_shop(), new_kind("Fryer"))
    boil = shop.adopt("Boil out", 30, fryer)
    left = created(shop.install(fryer, "2027-03-01", name: "Left"))
    right = created(shop.install(fryer, "2027-03-01", name: "Right"))
    _ = (revise(boil, 14), revise(boil, 14, is_new_work: true), revise(boil, 21))
    _ = created(roll_out(boil, shop.region_id, 2, "2027-03-04"))
    _ = created(roll_out(boil, shop.region_id, 4, "2027-03-05"))  // It skips the new work's own.

    move_clock(day)
    for id in [left, right] { _ = created(shop.complete("2027-03-02", boil, id)) }

    move_clock(day)
    _ = created(shop.install(fryer, "2027-03-03", left, name: "New"))
    expect due_dates(shop, "tasks") == "New 2027-03-03"
    expect due_dates(shop, "upcoming") == "Right 2027-03-02 2027-04-01"

    move_clock(day)
    expect due_dates(shop, "upcoming") == "Right 2027-03-02 2027-03-16"

    move_clock(day)
    expect due_dates(shop, "tasks") == "Right 2027-03-05; New 2027-03-05"
  })
}

test "when several people tick a task at once, it's recorded once" {
  with_server(() => {
    (shop, fryer) = (new_shop(), new_kind("Fryer"))
    (mop, filter) = (shop.adopt("Mop", 1), shop.adopt("Filter", 1, fryer))
    machine = created(shop.install(fryer, "2027-03-01"))
    move_clock(day)
    statuses = tasks.map_index(6, i => {
      reply = if i < 3 {
        shop.complete("2027-03-02", mop)
      } else {
        shop.complete("2027-03-02", filter, machine)
      }

      reply.status()
    })

    expect statuses[..3].sorted() == [201, 409, 409] and statuses[3..].sorted() == [201, 409, 409]
    expect shop.tasks() == "Mop done; Filter Fryer done"
    expect refusal(shop.set_last_day(machine, "2027-03-01")) == "409 work_recorded"
    expect shop.set_last_day(machine, "2027-03-02").status() == 200
  })
}

test "a machine can't be both serviced and removed, even at the same moment" {
  with_server(() => {
    (shop, fryer) = (new_shop(), new_kind("Fryer"))
    (filter, machine) = (shop.adopt("Filter", 1, fryer), created(shop.install(fryer, "2027-03-01")))
    move_clock(day)
    statuses = tasks.map_index(2, i => {
      reply = if i == 0 {
        shop.complete("2027-03-02", filter, machine)
      } else {
        shop.set_last_day(machine, "2027-03-01")
      }

      reply.status()
    })

    expect statuses == [201, 409] or statuses == [409, 200]
  })
}

test "a retry gets the first reply, even if that was lost" {
  with_server(() => {
    plain = new_shop()
    shop = Shop { ..plain, manager: plain.manager.with_header("idempotency-key", "k") }
    mop = shop.adopt("Mop", 1)
    move_clock(day)
    _ = simulate(only: [:lost_reply], () => shop.complete("2027-03-02", mop))
    expect shop.complete("2027-03-02", mop).status() == 201
    expect shop.manager.get("{shop.path}/completions").int_at("items.size") == 1
  })
}
