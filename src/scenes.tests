// Helpers for tests that run the real server beside an empty database, on a simulated network and
// clock. The clock starts on Monday 2027-03-01, just after 09:00 UTC.
import json
import keys { FakeKeys }
import time { Date }
import server/db { Schema }
import server/scenarios { Reply, TestClient, as_user, move_clock }
import server/test_db
import ./database
import ./days
import ./main

const admin_token: Str = "the admin's token for tests"

// The test database accepts any client, so its password is empty.
pub fn fake_keys() -> FakeKeys {
  FakeKeys.with_keys([("DATABASE_URL", "".bytes), ("ADMIN_TOKEN", admin_token.bytes)])
}

pub fn with_server(scene: fn()) { test_db.run(main.main, database.Migrations.steps, scene) }

pub fn with_token(name: Str, token: Str) -> TestClient {
  as_user(name).with_header("authorization", "Bearer {token}")
}

pub fn admin() -> TestClient { with_token("admin", admin_token) }

// The date that's so many days after 2027-03-01.
pub fn date(day: Int) -> Text {
  "{Date.of(2027, 3, 1)?.plus_days(day) else panic("it's a near date")}"
}

// March 0 is the last day of February.
pub fn march(number: Int) -> Text { date(number - 1) }

// A refusal's status and code, such as "409 name_taken".
pub fn refusal(reply: Reply) -> Text { "{reply.status()} {reply.text_at("code")}" }

// The field that a request got 400 for.
pub fn bad_field(reply: Reply) -> Text {
  expect reply.status() == 400
  reply.text_at("field")
}

pub fn created(reply: Reply) -> Int {
  expect reply.status() == 201
  reply.int_at("id")
}

pub fn new_region(name: Str) -> Int {
  created(admin().post("/regions", json.object().put("name", name).finish()))
}

pub fn post_restaurant(
  region_id: Int,
  time_zone: Str = "UTC",
  first_day: Str = "2027-03-01",
  name: Str = "Main Street",
) -> Reply {
  body = json.object()
    .put("region_id", region_id)
    .put("name", name)
    .put("time_zone", time_zone)
    .put("first_day", first_day)
  admin().post("/restaurants", body.finish())
}

fn sign_up(name: Str, role: Str, place: Str, place_id: Int) -> TestClient {
  body = json.object().put("name", name).put("role", role).put(place, place_id).finish()
  id = created(admin().post("/accounts", body))
  with_token(name, admin().post("/accounts/{id}/token", "").text_at("token"))
}

// A restaurant that's alone in its region, and the people who work there.
pub data Shop { id: Int, region_id: Int, path: Text, manager: TestClient, inspector: TestClient }

pub fn new_shop(
  name: Str = "North",
  time_zone: Str = "UTC",
  first_day: Str = "2027-03-01",
) -> Shop {
  shop_in(new_region(name), name, time_zone, first_day)
}

pub fn shop_in(
  region_id: Int,
  name: Str,
  time_zone: Str = "UTC",
  first_day: Str = "2027-03-01",
) -> Shop {
  id = created(post_restaurant(region_id, time_zone, first_day, name))
  Shop {
    id,
    region_id,
    path: "/restaurants/{id}",
    manager: sign_up("{name} manager", "manager", "restaurant_id", id),
    inspector: sign_up("{name} inspector", "inspector", "region_id", region_id),
  }
}

// Adds a region and its inspector. Returns the shop as it would be if it were moved there.
pub fn Shop.if_in_new_region(self, name: Str) -> Shop {
  region_id = new_region(name)
  Shop {
    ..self,
    region_id,
    inspector: sign_up("{name} inspector", "inspector", "region_id", region_id),
  }
}

pub fn Shop.move_to(self, region_id: Int) -> Reply {
  admin().put("{@path}/region", json.object().put("region_id", region_id).finish())
}

pub fn new_kind(name: Str) -> Int {
  created(admin().post("/equipment-kinds", json.object().put("name", name).finish()))
}

pub fn revise(
  procedure_id: Int,
  every_days: Int,
  is_new_work: Bool = false,
  lead_days: Int? = none,
) -> Reply {
  var body = json.object()
    .put("instructions", "Do it every {every_days} days.")
    .put("every_days", every_days)
    .put("is_new_work", is_new_work)
  if lead_days is some(lead) { body = body.put("lead_days", lead) }
  admin().post("/procedures/{procedure_id}/revisions", body.finish())
}

// Adds a procedure and its first revision.
pub fn new_procedure(name: Str, every_days: Int, kind_id: Int? = none) -> Int {
  id = created(
    admin().post("/procedures", json.object().put("name", name).put("kind_id", kind_id).finish())
  )
  _ = created(revise(id, every_days))
  id
}

pub fn roll_out(procedure_id: Int, region_id: Int, revision: Int?, first_day: Str) -> Reply {
  body =
    json.object().put("region_id", region_id).put("revision", revision).put("first_day", first_day)
  admin().post("/procedures/{procedure_id}/rollouts", body.finish())
}

pub fn Shop.install(
  self,
  kind_id: Int,
  first_day: Str,
  replaces_id: Int? = none,
  name: Str = "Fryer",
) -> Reply {
  body = json.object()
    .put("kind_id", kind_id)
    .put("name", name)
    .put("first_day", first_day)
    .put("replaces_id", replaces_id)
  @manager.post("{@path}/machines", body.finish())
}

pub fn Shop.set_last_day(self, machine_id: Int, last_day: Text?) -> Reply {
  @manager.put(
    "{@path}/machines/{machine_id}/last-day",
    json.object().put("last_day", last_day).finish(),
  )
}

// The fields of each item in one of a reply's lists, as in "Mop done; Descale to_do". It leaves
// out nulls.
pub fn summary(reply: Reply, list: Str, names: [Str]) -> Text {
  expect reply.status() == 200
  var items = List<Text>()
  for index in 0..reply.int_at("{list}.size") {
    values = names.map(name => reply.json_at("{list}.{index}.{name}").replace(`"`, ""))
    items.push(values.filter(value => value != "null").join(" "))
  }

  items.join("; ")
}

pub fn Shop.checklist(self, day: Str = "") -> Reply { @manager.get("{@path}/checklist?day={day}") }

pub fn Shop.tasks(self, day: Str = "") -> Text {
  summary(@checklist(day), "tasks", ["procedure", "machine", "status"])
}

// Adds a procedure that reaches the shop on March 2.
pub fn Shop.adopt(self, name: Str, every_days: Int, kind_id: Int? = none) -> Int {
  id = new_procedure(name, every_days, kind_id)
  _ = created(roll_out(id, @region_id, 1, "2027-03-02"))
  id
}

pub fn Shop.complete(self, day: Str, procedure_id: Int, machine_id: Int? = none) -> Reply {
  body =
    json.object().put("day", day).put("procedure_id", procedure_id).put("machine_id", machine_id)
  @manager.post("{@path}/completions", body.finish())
}

pub fn Shop.close(self, first_day: Str, last_day: Text?) -> Reply {
  body = json.object().put("first_day", first_day).put("last_day", last_day).put("reason", "Snow")
  @manager.post("{@path}/closures", body.finish())
}

pub fn Shop.end_closure(self, id: Int, last_day: Text?) -> Reply {
  @manager.put("{@path}/closures/{id}/last-day", json.object().put("last_day", last_day).finish())
}

pub fn Shop.waive(
  self,
  procedure_id: Int,
  first_day: Str,
  last_day: Str,
  machine_id: Int? = none,
) -> Reply {
  body = json.object()
    .put("procedure_id", procedure_id)
    .put("machine_id", machine_id)
    .put("first_day", first_day)
    .put("last_day", last_day)
    .put("reason", "A part is on order.")
  @inspector.post("{@path}/waivers", body.finish())
}

pub fn Shop.revoke(self, waiver_id: Int) -> Reply {
  @inspector.post("{@path}/waivers/{waiver_id}/revoke", "")
}

pub fn Shop.credit(
  self,
  procedure_id: Int,
  machine_id: Int?,
  done_on: Str,
  revision: Int = 1,
) -> Reply {
  body = json.object()
    .put("procedure_id", procedure_id)
    .put("machine_id", machine_id)
    .put("revision", revision)
    .put("done_on", done_on)
    .put("reason", "It's in the logbook.")
  @inspector.post("{@path}/credits", body.finish())
}

pub fn Shop.revoke_credit(self, id: Int) -> Reply {
  @inspector.post("{@path}/credits/{id}/revoke", "")
}

// The same shop, where this person sends the inspector's requests.
pub fn Shop.overseen_by(self, person: TestClient) -> Shop { Shop { ..self, inspector: person } }

// Moves the clock on to that day of March.
pub fn go_to_march(number: Int) {
  today = days.date_in("UTC", Clock.now()) else panic("UTC is a time zone")
  move_clock(24h * (number - today.day))
}

// A day's tasks and then its upcoming jobs, each with its due date and when it was last done, as in
// "Old not_due 03-06 02-20".
pub fn Shop.schedule(self, day: Str = "") -> Text {
  (list, shown) = (@checklist(day), ["machine", "status", "due_on", "last_done_on"])
  parts = ["tasks", "upcoming"].map(name => summary(list, name, shown))
  parts.filter(part => not part.is_empty()).join("; ").replace("2027-", "")
}

// As in "Old 03-01; Old 03-02".
pub fn Shop.misses(self, query: Str = "", shown: [Str] = ["machine", "day"]) -> Text {
  summary(@manager.get("{@path}/reports/missed?{query}"), "missed", shown).replace("2027-", "")
}

// As in "03-01 03-04 4 done 03-05".
pub fn Shop.stretches(self, query: Str = "") -> Text {
  shown = ["first_missed_on", "last_missed_on", "missed_days", "outcome", "ended_on"]
  summary(@manager.get("{@path}/reports/overdue?{query}"), "stretches", shown).replace("2027-", "")
}
