import keys
import sql
import server/scenarios { day, move_clock }
import server/test_db
import ./scenes { created, new_kind, new_shop, refusal, with_server }

with scenarios
with Keys, keys.KeyChecks = scenes.fake_keys()

// Sends a statement straight to the database, as another program might.
fn is_saved(statement: Sql) -> Bool {
  with db.Pool = db.new_pool(), db.Db = test_db.of_scene() {
    _ = db.execute(db.unchecked<sql.Statement>(statement)) catch _ { return false }
  }

  true
}

test "the database itself refuses to rewrite a standard or a completion, or to repeat one" {
  with_server(() => {
    shop = new_shop()
    mop = shop.adopt("Mop", 1)
    move_clock(day)
    _ = created(shop.complete("2027-03-02", mop))
    expect not is_saved("update revision set every_days = 2")
    expect not is_saved("update rollout set first_day = '2027-03-01'")
    expect not is_saved("update completion set day = '2027-03-01'")
    expect not is_saved("""
      insert into completion (restaurant_id, procedure_id, day, revision, recorded_by)
      values (1, 1, '2027-03-02', 1, 1)
      """)
    expect is_saved("update region set name = 'Far North'")
  })
}

test "the database itself keeps a machine's last day in step with its replacements" {
  with_server(() => {
    (shop, fryer) = (new_shop(), new_kind("Fryer"))
    _ = created(shop.install(fryer, "2027-03-10", created(shop.install(fryer, "2027-03-01"))))
    expect not is_saved("update machine set last_day = '2027-03-08' where id = 1")
    expect not is_saved("update machine set given_last_day = '2027-03-08' where id = 1")
    expect not is_saved("update machine set is_overruled = true where id = 2")
    expect not is_saved("delete from machine where id = 2")
    expect not is_saved("""
      insert into machine (restaurant_id, kind_id, name, first_day, replaces_id)
      values (1, 1, 'Sooner', '2027-03-05', 1)
      """)

    // A call-off has to bring the old machine back.
    expect not is_saved(
      "update machine set last_day = '2027-03-09', given_last_day = '2027-03-09' where id = 2"
    )
    expect is_saved("""
      update machine set last_day = case when id = 2 then date '2027-03-09' end,
        given_last_day = case when id = 2 then date '2027-03-09' end
      """)
  })
}

test "a restaurant's machines, closures and waivers stop at their quotas" {
  with_server(() => {
    (shop, fryer) = (new_shop(), new_kind("Fryer"))
    mop = shop.adopt("Mop", 1)
    expect is_saved("""
      insert into machine (restaurant_id, kind_id, name, first_day)
      select 1, 1, 'Fryer', '2027-03-01' from generate_series(1, 999)
      """)
    expect is_saved("""
      insert into closure (restaurant_id, first_day, reason, recorded_by)
      select 1, '2027-03-01', 'Snow', 1 from generate_series(1, 9999)
      """)
    expect is_saved("""
      insert into waiver (restaurant_id, procedure_id, first_day, last_day, reason, granted_by)
      select 1, 1, '2027-03-01', '2027-03-01', 'Parts', 1 from generate_series(1, 9999)
      """)

    _ = created(shop.install(fryer, "2027-03-01"))
    _ = created(shop.close("2027-03-01", none))
    _ = created(shop.waive(mop, "2027-03-01", "2027-03-01"))
    expect refusal(shop.install(fryer, "2027-03-01")) == "409 over_quota"
    expect refusal(shop.close("2027-03-01", none)) == "409 over_quota"
    expect refusal(shop.waive(mop, "2027-03-01", "2027-03-01")) == "409 over_quota"
  })
}
