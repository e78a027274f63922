import keys
import server/scenarios
import ./scenes { admin, bad_field, new_region, new_shop, refusal, with_server }

with scenarios
with Keys, keys.KeyChecks = scenes.fake_keys()

test "a misspelled query name is refused" {
  with_server(() => {
    shop = new_shop()
    misspelled: List<(Text, Str)> = [
      ("{shop.path}/checklist?date=2027-03-02", "date"),
      ("{shop.path}/reports/missed?from=2027-03-01", "from"),
      ("/reports/ending-waivers?days=30", "days"),
      ("/restaurants?region_id=1", "region_id"),
      ("{shop.path}/checklist?day=2027-03-02&Day", "Day"),
      ("{shop.path}/checklist?%64ate=", "date"),
    ]

    for (target, name) in misspelled {
      reply = admin().get(target)
      expect reply.status() == 400
      expect reply.text_at("code") == "unknown_name" and reply.text_at("field") == name
    }
  })
}

test "a route's own query names are accepted, and any at all by a write or the health check" {
  with_server(() => {
    shop = new_shop()
    _ = new_region("South")
    next = admin().get("/regions?limit=1").text_at("next")
    targets: List<Text> = [
      "{shop.path}/checklist?day=2027-03-02",
      "{shop.path}/completions?day=2027-03-01&limit=1",
      "/reports/ending-waivers?within_days=30",
      "/regions?after={next}",
      "/regions?&",
      "/healthz?probe=1",
    ]

    for target in targets { expect admin().get(target).status() == 200 }
    expect admin().get("{shop.path}/checklist?%64ay=2027-03-02").text_at("day") == "2027-03-02"
    expect admin().post("/regions?probe=1", `{"name":"East"}`).status() == 201
  })
}

test "a HEAD is refused as its GET is, and so is a query name that's repeated or empty" {
  with_server(() => {
    path = "{new_shop().path}/checklist"
    expect admin().call("HEAD", "{path}?date=2027-03-01", "").status() == 400
    expect admin().call("HEAD", "{path}?day=2027-03-01", "").status() == 200
    expect bad_field(admin().get("{path}?day=2027-03-01&day=2027-03-02")) == "day"

    empty = admin().get("/regions?=1")
    expect refusal(empty) == "400 unknown_name" and not empty.contains(`"field"`)
  })
}

// This finds each route by itself, including any that's added later. No name can have this value,
// so a route that reads one has to refuse that.
test "every GET route either reads a query name or calls it unknown" {
  names: List<Str> = [
    "after", "limit", "day", "first_day", "last_day", "within_days", "id", "other",
  ]
  with_server(() => {
    _ = new_shop().adopt("Mop", 1)
    for (method, pattern) in scenarios.served_routes() {
      if method != "GET" or pattern == "/healthz" { continue }
      path = pattern.replace(":restaurant_id", "1").replace(":id", "1")
      plain = admin().get(path)
      expect plain.status() == 200

      for name in names {
        reply = admin().get("{path}?{name}=nonsense")
        expect reply.status() == 400
        if reply.contains("unknown_name") {
          expect reply.text_at("field") == name

          // Every list has pages, and every report a period.
          if name is "after" | "limit" { expect not plain.body.starts_with(`{"items"`) }
          if name is "first_day" | "last_day" { expect not plain.body.starts_with(`{"first_day"`) }
        }
      }
    }
  })
}
