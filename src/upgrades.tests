// Starts the server on records that older builds left.
import keys
import sql
import server/db { Schema }
import server/scenarios
import server/test_db
import ./database { Migrations }
import ./main
import ./scenes { Shop, admin, created, march, refusal, summary, with_token }

with scenarios
with Keys, keys.KeyChecks = scenes.fake_keys()

// The migrations before the one whose SQL has these words. The library keeps a step's name private.
fn migrations_before(words: Str) -> List<db.Step> {
  at = Migrations.steps.find_where(step => step.statement().with_placeholders().contains(words))
    else panic("a migration has those words")
  copy Migrations.steps[..at]
}

// ## Last days

// Each machine with a capital letter is replaced by those with its small one.
const older_records: Sql = """
  insert into region (name) values ('North');
  insert into restaurant (region_id, name, time_zone, first_day)
    values (1, 'North', 'UTC', '2027-03-01');
  insert into equipment_kind (name) values ('Fryer');
  insert into machine (restaurant_id, kind_id, name, first_day, last_day, replaces_id) values
    (1, 1, 'A', '2027-03-01', '2027-03-02', null),
    (1, 1, 'B', '2027-03-01', '2027-03-01', null),
    (1, 1, 'C', '2027-03-01', '2027-03-20', null),
    (1, 1, 'D', '2027-03-01', '2027-03-02', null),
    (1, 1, 'a', '2027-03-03', null, 1),
    (1, 1, 'b', '2027-03-03', null, 2),
    (1, 1, 'c', '2027-03-03', null, 3),
    (1, 1, 'd', '2027-03-03', '2027-03-02', 4),
    (1, 1, 'a', '2027-03-10', null, 1),
    (1, 1, 'c', '2027-03-10', null, 3),
    (1, 1, 'd', '2027-03-10', null, 4)
  """

test "an older record's last day is a manager's, unless it's the eve of a coming replacement" {
  already_run = migrations_before("add column given_last_day")
  test_db.run(main.main, already_run, inserts: [older_records], () => {
    path = "/restaurants/1/machines"
    rounds: List<(List<Int>, Str)> = [
      ([], "A 2027-03-02"),
      ([5, 6, 7, 8], "A 2027-03-09"),
      ([9, 10, 11], "A"),
    ]
    for (called_off, a) in rounds {
      for id in called_off {
        expect admin().put("{path}/{id}/last-day", `{"last_day":"2027-03-02"}`).status() == 200
      }

      expect summary(admin().get("{path}?limit=4"), "items", ["name", "last_day"])
        == "{a}; B 2027-03-01; C 2027-03-20; D 2027-03-02"
    }
  })
}

// They're as an older build would leave them, if it went on serving once given_last_day was added.
// A's is the only last day that follows from its replacements.
test "a last day that an older build set after the upgrade is kept, as a manager's" {
  already_run = migrations_before("machine_by_replaced")
  test_db.run(main.main, already_run, inserts: [older_records], () => {
    path = "/restaurants/1/machines"
    expect summary(admin().get(path), "items", ["name", "last_day"])
      == "A 2027-03-02; B 2027-03-01; C 2027-03-20; D 2027-03-02; a; b; c; d 2027-03-02; a; c; d"
    for id in 5..=11 {
      expect admin().put("{path}/{id}/last-day", `{"last_day":"2027-03-02"}`).status() == 200
    }

    expect summary(admin().get("{path}?limit=4"), "items", ["name", "last_day"])
      == "A; B 2027-03-01; C 2027-03-20; D 2027-03-02"
  })
}

// ## Swaps

// These are as a build left them in which a swap brought the old machine back. A's order was
// swapped once and B's twice. C's was swapped and called on again. D's swap is still to come, and E
// has none.
const older_swaps: Sql = """
  alter table restaurant disable trigger restaurant_is_not_backdated;
  alter table machine disable trigger machine_is_not_backdated;
  insert into region (name) values ('North');
  insert into restaurant (region_id, name, time_zone, first_day)
    values (1, 'North', 'UTC', '2027-02-01');
  insert into equipment_kind (name) values ('Fryer');
  insert into machine (restaurant_id, kind_id, name, first_day, last_day, replaces_id, is_overruled)
  values
    (1, 1, 'A', '2027-02-01', null, null, false),
    (1, 1, 'B', '2027-02-01', '2027-03-09', null, false),
    (1, 1, 'C', '2027-02-01', '2027-03-09', null, false),
    (1, 1, 'D', '2027-02-01', null, null, false),
    (1, 1, 'E', '2027-02-01', '2027-03-09', null, false),
    (1, 1, 'a', '2027-02-20', '2027-02-19', 1, false),
    (1, 1, 'a', '2027-02-20', null, 6, false),
    (1, 1, 'b', '2027-03-10', null, 2, false),
    (1, 1, 'b', '2027-03-10', '2027-02-19', 8, false),
    (1, 1, 'b', '2027-02-20', null, 9, false),
    (1, 1, 'c', '2027-03-10', null, 3, false),
    (1, 1, 'c', '2027-02-20', null, 11, true),
    (1, 1, 'd', '2027-03-10', '2027-03-09', 4, false),
    (1, 1, 'd', '2027-03-10', null, 13, false),
    (1, 1, 'e', '2027-03-10', '2027-03-14', 5, false),
    (1, 1, 'e', '2027-03-15', null, 15, false)
  """

// Upgrades those records. The scene acts as headquarters.
fn with_older_swaps(scene: fn(Shop)) {
  already_run = migrations_before("add column stand_in_day")
  test_db.run(main.main, already_run, inserts: [older_swaps], () => {
    scene(Shop {
      id: 1,
      region_id: 1,
      path: "/restaurants/1",
      manager: admin(),
      inspector: admin(),
    })
  })
}

fn oldest_machines(shop: Shop, count: Int) -> Text {
  summary(shop.manager.get("{shop.path}/machines?limit={count}"), "items", ["name", "last_day"])
}

test "an older swap changes no last day, and stops no request" {
  saved = "A; B 2027-03-09; C 2027-03-09; D; E 2027-03-09; a 2027-02-19; a; b; b 2027-02-19; b; "
    + "c; c; d 2027-03-09; d; e 2027-03-14; e"
  is_newest_first = each(true, false)
  with_older_swaps(shop => {
    expect oldest_machines(shop, 16) == saved
    for id in 1..=16 {
      expect shop.set_last_day(created(shop.install(1, march(3), id)), march(2)).status() == 200
      expect oldest_machines(shop, 16) == saved
    }

    // A's first order, machine 6, was due on a day that's over, so it has to stay called off.
    for step in 1..=16 {
      id = if is_newest_first { 17 - step } else { step }
      expect shop.set_last_day(id, if id == 6 { "2027-02-19" } else { march(2) }).status() == 200
    }
  })
}

test "an older swap takes nobody's place until it's called on again, but a newer one does" {
  with_older_swaps(shop => {
    for id in [8, 11, 15] { expect shop.set_last_day(id, march(9)).status() == 200 }
    expect oldest_machines(shop, 5) == "A; B; C; D; E 2027-03-14"

    _ = created(shop.install(1, march(5), 6))
    expect shop.set_last_day(14, march(9)).status() == 200
      and shop.set_last_day(14, none).status() == 200
    expect oldest_machines(shop, 5) == "A 2027-03-04; B; C; D 2027-03-09; E 2027-03-14"
  })
}

// ## Revisions, waivers and tokens

const older_revision: Sql = """
  insert into procedure (name) values ('Boil out');
  insert into revision (procedure_id, revision, work, instructions, every_days)
  values (1, 1, 1, 'Boil.', 14)
  """

test "a revision from before there were lead times has none" {
  already_run = migrations_before("add column lead_days")
  test_db.run(main.main, already_run, inserts: [older_revision], () => {
    expect admin().get("/procedures/1/revisions").int_at("items.0.lead_days") == 0
  })
}

const endless_waiver: Sql = """
  alter table restaurant disable trigger restaurant_is_not_backdated;
  alter table waiver disable trigger waiver_is_not_backdated;
  insert into region (name) values ('North');
  insert into procedure (name) values ('Mop');
  insert into revision (procedure_id, revision, work, instructions, every_days)
    values (1, 1, 1, 'Mop it.', 1);
  insert into rollout (region_id, procedure_id, revision, first_day) values (1, 1, 1, '2025-01-01');
  insert into restaurant (region_id, name, time_zone, first_day)
    values (1, 'North', 'UTC', '2025-03-01');
  insert into waiver (restaurant_id, procedure_id, first_day, last_day, reason, granted_by)
    values (1, 1, '2025-03-01', '9999-12-31', 'Parts', 1)
  """

test "a longer waiver that's already saved keeps its days, and can be revoked" {
  test_db.run(main.main, Migrations.steps, inserts: [endless_waiver], () => {
    inspector = scenes.shop_in(1, "Next door").inspector
    shop = Shop { id: 1, region_id: 1, path: "/restaurants/1", manager: admin(), inspector }
    expect shop.tasks() == "Mop waived" and shop.tasks("9999-12-31") == "Mop waived"
    expect shop.revoke(1).status() == 200
    expect shop.tasks() == "Mop waived" and shop.tasks(march(2)) == "Mop to_do"
  })
}

const second_admin_token: Sql =
  "update account set token_hash = sha256('a token from an older build') where id = 1"

test "a second token that an older build issued to the admin works until it's revoked" {
  test_db.run(main.main, Migrations.steps, inserts: [second_admin_token], () => {
    holder = with_token("holder", "a token from an older build")
    expect refusal(holder.post("/accounts/1/token", "")) == "409 token_is_a_setting"
    expect admin().delete("/accounts/1/token").status() == 204
    expect holder.get("/regions").status() == 401
  })
}
