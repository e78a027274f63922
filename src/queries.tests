import keys
import server/scenarios
import ./scenes { admin, new_region, new_shop, refusal, with_server }

with scenarios
with Keys, keys.KeyChecks = scenes.fake_keys()

test "a misspelled query name is refused" {
  with_server(() => {
    shop = new_shop()
    misspelled: List<(Text, Str)> = [
      ("{shop.path}/checklist?date=2027-03-02", "date"),
      ("{shop.path}/reports/missed?from=2027-03-01", "from"),
      ("/reports/ending-waivers?days=30", "days"),
      ("/restaurants?region_id=1", "region_id"),
      ("{shop.path}/checklist?day=2027-03-02&Day", "Day"),
      ("{shop.path}/checklist?%64ate=", "date"),
    ]

    for (target, name) in misspelled {
      reply = admin().get(target)
      expect reply.status() == 400
      expect reply.text_at("code") == "unknown_name" and reply.text_at("field") == name
    }
  })
}

test "a route's own query names are accepted, and any at all by a write or the health check" {
  with_server(() => {
    shop = new_shop()
    _ = new_region("South")
    next = admin().get("/regions?limit=1").text_at("next")
    targets: List<Text> = [
      "{shop.path}/checklist?day=2027-03-02",
      "{shop.path}/completions?day=2027-03-01&limit=1",
      "/reports/ending-waivers?within_days=30",
      "/regions?after={next}",
      "/regions?&",
      "/healthz?probe=1",
    ]

    for target in targets { expect admin().get(target).status() == 200 }
    expect admin().get("{shop.path}/checklist?%64ay=2027-03-02").text_at("day") == "2027-03-02"
    expect admin().post("/regions?probe=1", `{"name":"East"}`).status() == 201
  })
}
