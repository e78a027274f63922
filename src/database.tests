import keys
import sql
import tasks
import server/scenarios { day, move_clock }
import server/test_db
import ./scenes { created, new_kind, new_procedure, new_shop, refusal, with_server }

with scenarios
with Keys, keys.KeyChecks = scenes.fake_keys()

// Sends a statement straight to the database, as another program might. Returns why it was refused,
// or none if it changed some rows.
fn send(statement: Sql) -> Text? {
  with db.Pool = db.new_pool(), db.Db = test_db.of_scene() {
    changed = db.execute(db.unchecked<sql.Statement>(statement)) catch e { return "{e.detail()}" }
    expect changed > 0
  }

  none
}

fn is_saved(statement: Sql) -> Bool { send(statement) is none }

fn breaks(rule: Str, statement: Sql) -> Bool { send(statement) is some(why) and why.contains(rule) }

const mop_on_march_2: Sql = """
  insert into completion (restaurant_id, procedure_id, day, revision, recorded_by)
  values (1, 1, '2027-03-02', 1, 1)
  """

test "the database itself refuses to rewrite a standard or a completion, or to repeat one" {
  with_server(() => {
    shop = new_shop()
    mop = shop.adopt("Mop", 1)
    move_clock(day)
    _ = created(shop.complete("2027-03-02", mop))
    expect breaks("revision_is_final", "update revision set every_days = 2")
    expect breaks("rollout_is_final", "update rollout set first_day = '2027-03-01'")
    expect breaks("completion_is_final", "update completion set day = '2027-03-01'")
    expect breaks("done_once_a_day", mop_on_march_2)
    expect is_saved("update region set name = 'Far North'")
  })
}

test "the database itself keeps a machine's last day in step with its replacements" {
  with_server(() => {
    (shop, fryer) = (new_shop(), new_kind("Fryer"))
    _ = created(shop.install(fryer, "2027-03-10", created(shop.install(fryer, "2027-03-01"))))
    rule = "last_day_follows_arrivals"
    expect breaks(rule, "update machine set last_day = '2027-03-08' where id = 1")
    expect breaks(rule, "update machine set given_last_day = '2027-03-08' where id = 1")
    expect breaks(rule, "update machine set is_overruled = true where id = 2")
    expect breaks(rule, "delete from machine where id = 2")
    expect breaks(rule, """
      insert into machine (restaurant_id, kind_id, name, first_day, replaces_id)
      values (1, 1, 'Sooner', '2027-03-05', 1)
      """)

    // A call-off has to bring the old machine back.
    expect breaks(
      rule,
      "update machine set last_day = '2027-03-09', given_last_day = '2027-03-09' where id = 2",
    )
    expect is_saved("""
      update machine set last_day = case when id = 2 then date '2027-03-09' end,
        given_last_day = case when id = 2 then date '2027-03-09' end
      """)
  })
}

test "the database itself keeps a swapped order's machine from coming back" {
  with_server(() => {
    (shop, fryer) = (new_shop(), new_kind("Fryer"))
    var id = created(shop.install(fryer, "2027-03-01"))
    for _ in 0..2 { id = created(shop.install(fryer, "2027-03-10", id)) }
    expect breaks("last_day_follows_arrivals", "update machine set last_day = null where id = 1")
    expect breaks(
      "stand_in_day_follows_replacements",
      "update machine set stand_in_day = null, last_day = case when id = 2 then last_day end",
    )
  })
}

test "a restaurant's machines, closures and waivers stop at their quotas" {
  with_server(() => {
    (shop, fryer) = (new_shop(), new_kind("Fryer"))
    mop = shop.adopt("Mop", 1)
    expect is_saved("""
      insert into machine (restaurant_id, kind_id, name, first_day)
      select 1, 1, 'Fryer', '2027-03-01' from generate_series(1, 999)
      """)
    expect is_saved("""
      insert into closure (restaurant_id, first_day, reason, recorded_by)
      select 1, '2027-03-01', 'Snow', 1 from generate_series(1, 9999)
      """)
    expect is_saved("""
      insert into waiver (restaurant_id, procedure_id, first_day, last_day, reason, granted_by)
      select 1, 1, '2027-03-01', '2027-03-01', 'Parts', 1 from generate_series(1, 9999)
      """)

    _ = created(shop.install(fryer, "2027-03-01"))
    _ = created(shop.close("2027-03-01", none))
    _ = created(shop.waive(mop, "2027-03-01", "2027-03-01"))
    expect refusal(shop.install(fryer, "2027-03-01")) == "409 over_quota"
    expect refusal(shop.close("2027-03-01", none)) == "409 over_quota"
    expect refusal(shop.waive(mop, "2027-03-01", "2027-03-01")) == "409 over_quota"
  })
}

test "a restaurant's credits stop at their quota, even if several are recorded at once" {
  with_server(() => {
    (shop, other, mop) = (new_shop(), new_shop("South"), new_procedure("Mop", 1))
    expect is_saved("""
      insert into credit
        (restaurant_id, procedure_id, revision, done_on, reason, recorded_by, first_day)
      select 1, 1, 1, '2027-02-01', 'Logbook', 1, '2027-03-01' from generate_series(1, 9999)
      """)

    statuses = tasks.map_index(3, _ => shop.credit(mop, none, "2027-02-25").status())
    expect statuses.sorted() == [201, 409, 409]
    expect shop.revoke_credit(1).status() == 200
    expect refusal(shop.credit(mop, none, "2027-02-25")) == "409 over_quota"
    expect other.credit(mop, none, "2027-02-25").status() == 201
  })
}

// ## Days that are over

test "the database itself keeps a finished day's completions as they were" {
  with_server(() => {
    shop = new_shop()
    (_, drains) = (shop.adopt("Mop", 1), shop.adopt("Drains", 1))
    move_clock(day)
    expect is_saved(mop_on_march_2) and is_saved("delete from completion")
    _ = created(shop.complete("2027-03-02", drains))

    move_clock(day)
    expect breaks("completion_is_not_backdated", mop_on_march_2)
    expect breaks("past_completion_is_kept", "delete from completion")
    expect shop.tasks("2027-03-02") == "Mop missed; Drains done"
  })
}

test "the database's day turns two hours after the restaurant's own" {
  (zone, until_march_3) =
    each(("UTC", 39h), ("Pacific/Kiritimati", 25h), ("Pacific/Pago_Pago", 50h))
  with_server(() => {
    shop = new_shop(time_zone: zone)
    mop = shop.adopt("Mop", 1)
    move_clock(until_march_3 - 5m)
    id = created(shop.complete("2027-03-02", mop))

    move_clock(10m)
    expect refusal(shop.manager.delete("{shop.path}/completions/{id}")) == "409 day_is_over"

    move_clock(110m)
    expect is_saved("delete from completion") and is_saved(mop_on_march_2)

    move_clock(10m)
    expect breaks("past_completion_is_kept", "delete from completion")
  })
}

test "in a time zone that Postgres lacks, a day is guarded once it's over everywhere" {
  with_server(() => {
    _ = (scenes.new_region("North"), new_procedure("Mop", 1))
    expect is_saved("""
      insert into restaurant (region_id, name, time_zone, first_day)
      values (1, 'North', 'Atlantic/Atlantis', '2027-03-01')
      """)

    move_clock(53h - 5m)  // It's 01:55 on March 3 at UTC-12.
    expect is_saved(mop_on_march_2)
    move_clock(10m)
    expect breaks("past_completion_is_kept", "delete from completion")
  })
}

const withdraw_from_march_2: Sql =
  "insert into rollout (region_id, procedure_id, first_day) values (1, 1, '2027-03-02')"

test "the database itself keeps the rollouts that have begun anywhere in their region" {
  with_server(() => {
    shop = new_shop()
    _ = created(scenes.post_restaurant(shop.region_id, "Pacific/Auckland"))
    (mop, _) = (new_procedure("Mop", 1), shop.adopt("Drains", 1))
    unopened = new_shop("South", first_day: "2027-03-09")
    _ = created(scenes.roll_out(mop, unopened.region_id, 1, "2020-01-01"))
    expect is_saved(withdraw_from_march_2)
    expect is_saved("delete from rollout where revision is null")

    move_clock(5h)  // It's 03:00 on March 2 in Auckland.
    expect breaks("rollout_is_not_backdated", withdraw_from_march_2)
    expect breaks("begun_rollout_is_kept", "delete from rollout where region_id = 1")
    expect is_saved("delete from rollout where region_id = 2")
  })
}

// It's March 4 at two restaurants. The first has a fryer, a closure and a waiver of Filter, each
// from March 2 to March 9, and then a second of each that's just for March 4.
fn with_spans(scene: fn()) {
  with_server(() => {
    (shop, _) = (new_shop(), new_shop("South"))
    (fryer, _) = (new_kind("Fryer"), new_kind("Oven"))
    (filter, _) = (shop.adopt("Filter", 1, fryer), shop.adopt("Mop", 1))
    for (first, last) in [("2027-03-02", "2027-03-09"), ("2027-03-04", "2027-03-04")] {
      expect shop.set_last_day(created(shop.install(fryer, first)), last).status() == 200
      _ = (created(shop.close(first, last)), created(shop.waive(filter, first, last)))
    }

    move_clock(day * 3)
    scene()
  })
}

test "the database itself keeps the finished days on which a machine was there" {
  with_spans(() => {
    expect breaks("past_machine_is_kept", "delete from machine where id = 1")
    expect breaks(
      "machine_is_not_backdated",
      """
        insert into machine (restaurant_id, kind_id, name, first_day) values (1, 1, 'Late', '2027-03-03')
        """,
    )

    rule = "machine_keeps_its_past"
    expect breaks(rule, "update machine set first_day = '2027-03-01' where id = 1")
    expect breaks(rule, "update machine set first_day = '2027-03-03' where id = 2")
    expect breaks(rule, "update machine set id = 9 where id = 1")
    expect breaks(rule, "update machine set kind_id = 2 where id = 1")
    expect breaks(rule, "update machine set restaurant_id = 2 where id = 1")
    expect is_saved("delete from machine where id = 2")
    expect breaks(rule, "update machine set last_day = '2027-03-02', given_last_day = '2027-03-02'")
    expect is_saved("update machine set last_day = '2027-03-03', given_last_day = '2027-03-03'")

    move_clock(day)
    expect breaks(rule, "update machine set last_day = null, given_last_day = null")
  })
}

test "the database itself keeps finished days closed, and only lets headquarters close another" {
  with_spans(() => {
    expect breaks("past_closure_is_kept", "delete from closure where id = 1")

    rule = "closure_keeps_its_past"
    expect breaks(rule, "update closure set first_day = '2027-03-03' where id = 2")
    expect breaks(rule, "update closure set restaurant_id = 2 where id = 1")
    expect is_saved("delete from closure where id = 2")
    expect breaks(rule, "update closure set last_day = '2027-03-02'")
    expect is_saved("update closure set last_day = '2027-03-03'")

    move_clock(day)
    expect breaks(rule, "update closure set last_day = null")
    expect breaks(
      "closure_is_not_backdated",
      """
        insert into closure (restaurant_id, first_day, reason, recorded_by)
        select 1, '2027-03-04', 'Snow', id from account where restaurant_id = 1
        """,
    )
    expect is_saved("""
      insert into closure (restaurant_id, first_day, reason, recorded_by)
      select 1, '2027-03-04', 'Snow', id from account where role = 'headquarters'
      """)
  })
}

test "the database itself keeps what was waived on a finished day" {
  with_spans(() => {
    expect breaks("past_waiver_is_kept", "delete from waiver where id = 1")
    expect breaks(
      "waiver_is_not_backdated",
      """
        insert into waiver (restaurant_id, procedure_id, first_day, last_day, reason, granted_by)
        values (1, 2, '2027-03-03', '2027-03-03', 'Parts', 1)
        """,
    )

    rule = "waiver_keeps_its_past"
    expect breaks(rule, "update waiver set first_day = '2027-03-03' where id = 2")
    expect breaks(rule, "update waiver set restaurant_id = 2 where id = 1")
    expect breaks(rule, "update waiver set procedure_id = 2 where id = 1")
    expect breaks(rule, "update waiver set machine_id = 2 where id = 1")
    expect is_saved("delete from waiver where id = 2")
    expect breaks(rule, "update waiver set last_day = '2027-03-02'")
    expect is_saved("update waiver set last_day = '2027-03-03'")

    move_clock(day)
    expect breaks(rule, "update waiver set last_day = '2027-03-09'")
  })
}

test "the database itself keeps the credits that counted on a finished day" {
  with_spans(() => {
    _ = created(scenes.revise(1, 7))
    expect breaks(
      "credit_is_not_backdated",
      """
        insert into credit
          (restaurant_id, procedure_id, revision, done_on, reason, recorded_by, first_day)
        values (1, 1, 1, '2027-03-01', 'Logbook', 1, '2027-03-03')
        """,
    )
    expect is_saved("""
      insert into credit
        (restaurant_id, procedure_id, revision, done_on, reason, recorded_by, first_day)
      values (1, 1, 1, '2027-03-01', 'Logbook', 1, '2027-03-04')
      """)
    expect breaks("credit_is_for_earlier_work", "update credit set done_on = '2027-03-04'")

    move_clock(day * 2)
    expect breaks("past_credit_is_kept", "delete from credit")

    rule = "credit_keeps_its_past"
    expect breaks(rule, "update credit set first_day = '2027-03-05'")
    expect breaks(rule, "update credit set restaurant_id = 2")
    expect breaks(rule, "update credit set procedure_id = 2")
    expect breaks(rule, "update credit set machine_id = 1")
    expect breaks(rule, "update credit set revision = 2")
    expect breaks(rule, "update credit set done_on = '2027-03-02'")
    expect breaks(rule, "update credit set last_day = '2027-03-04'")
    expect is_saved("update credit set last_day = '2027-03-05'")

    move_clock(day)
    expect breaks(rule, "update credit set last_day = null")
  })
}

const excuse_march_1: Sql =
  "insert into excuse (restaurant_id, day, recorded_by) values (1, '2027-03-01', 1)"

test "the database itself keeps what was excused on a finished day" {
  with_server(() => {
    shop = new_shop()
    expect is_saved(excuse_march_1) and breaks("excused_once_a_day", excuse_march_1)
    expect is_saved("delete from excuse")
    fryer = created(shop.install(new_kind("Fryer"), "2027-03-01"))
    expect shop.set_last_day(fryer, "2027-02-28").status() == 200

    move_clock(day)
    expect breaks("excuse_is_not_backdated", excuse_march_1)
    expect breaks("excuse_is_final", "update excuse set recorded_by = 1")
    expect breaks("past_excuse_is_kept", "delete from excuse")
  })
}

test "the database itself keeps the facts that say which standards had reached a restaurant" {
  with_server(() => {
    _ = (new_shop().adopt("Mop", 1), new_kind("Fryer"))
    _ = created(scenes.post_restaurant(scenes.new_region("South")))
    move_clock(day)
    expect breaks("procedure_is_final", "update procedure set kind_id = 1")
    expect breaks("past_restaurant_is_kept", "delete from restaurant where id = 2")
    expect breaks(
      "restaurant_is_not_backdated",
      """
        insert into restaurant (region_id, name, time_zone, first_day)
        values (1, 'Late', 'UTC', '2027-03-01')
        """,
    )

    rule = "restaurant_keeps_its_past"
    expect breaks(rule, "update restaurant set region_id = 1")
    expect breaks(rule, "update restaurant set time_zone = 'Asia/Tokyo'")
    expect breaks(rule, "update restaurant set first_day = '2027-03-02'")
    expect is_saved("update restaurant set name = 'High Street'")
  })
}

// ## Moves

const leave_north_on_march_3: Sql = "insert into departure values (1, 1, '2027-03-03')"
const join_south: Sql = "update restaurant set region_id = 2"

test "the database itself keeps the region that a restaurant followed on each day that has begun" {
  with_server(() => {
    _ = (new_shop(), scenes.new_region("South"))
    move_clock(day * 2)
    expect is_saved("insert into departure values (1, 1, '2027-03-01')")
    expect breaks("restaurant_keeps_its_past", join_south)

    rule = "departure_ends_present_stay"
    expect breaks(rule, "insert into departure values (1, 2, '2027-03-03')")
    expect is_saved(leave_north_on_march_3) and is_saved(join_south)
    expect breaks(rule, "insert into departure values (1, 2, '2027-03-02')")
    expect breaks("departure_is_final", "update departure set region_id = 2")
    expect breaks("departure_is_kept", "delete from departure")

    move_clock(day)
    expect breaks("restaurant_keeps_its_past", "update restaurant set region_id = 1")
  })
}

test "the database itself keeps the rollouts that a restaurant followed before it moved" {
  with_server(() => {
    _ = (new_shop().adopt("Mop", 1), scenes.new_region("South"))
    move_clock(day * 2)
    expect is_saved(leave_north_on_march_3) and is_saved(join_south)
    expect is_saved("insert into rollout values (default, 2, 1, 1, '2027-01-01')")

    move_clock(day * 2)
    expect breaks("begun_rollout_is_kept", "delete from rollout where region_id = 1")
    expect breaks("begun_rollout_is_kept", "delete from rollout where region_id = 2")
    expect breaks(
      "rollout_is_not_backdated",
      "insert into rollout values (default, 1, 1, null, '2027-03-03')",
    )
    expect is_saved("insert into rollout values (default, 1, 1, null, '2027-03-04')")
  })
}

test "each day's list is by the region of its stay" {
  with_server(() => {
    shop = new_shop()
    _ = (shop.adopt("Mop", 1), new_shop("South").adopt("Drains", 1))
    move_clock(day * 2)
    expect is_saved(leave_north_on_march_3) and is_saved(join_south)
    expect [2, 3, 4].map(number => shop.tasks(scenes.march(number)))
      == ["Mop missed", "Mop to_do", "Drains to_do"]
  })
}

test "a move by a server whose clock is behind changes no earlier day" {
  with_server(() => {
    (shop, south, east) = (new_shop(), new_shop("South"), new_shop("East"))
    _ = (shop.adopt("Mop", 1), south.adopt("Drains", 1), east.adopt("Vents", 1))
    move_clock(39h + 1m)  // It's just March 3.
    expect shop.move_to(south.region_id).status() == 200
    move_clock(-2m)
    expect shop.move_to(east.region_id).status() == 200
    expect [2, 3, 4].map(number => shop.tasks(scenes.march(number)))
      == ["Mop to_do", "Mop to_do", "Vents to_do"]
  })
}
