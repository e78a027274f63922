import keys
import server/scenarios { day, move_clock }
import ./scenes { created, new_kind, new_shop, refusal, with_server }

with scenarios
with Keys, keys.KeyChecks = scenes.fake_keys()

test "a replacement ends the old machine's service the day before it starts" {
  with_server(() => {
    (shop, fryer) = (new_shop(), new_kind("Fryer"))
    first = created(shop.install(fryer, "2027-03-01"))
    expect shop.install(fryer, "2027-03-05", first).int_at("replaces_id") == first
    expect shop.inspector.get("{shop.path}/machines").text_at("items.0.last_day") == "2027-03-04"

    // One that has already gone keeps its last day.
    move_clock(day * 9)
    _ = created(shop.install(fryer, "2027-03-10", first))
    expect shop.manager.get("{shop.path}/machines").text_at("items.0.last_day") == "2027-03-04"
  })
}

test "a machine can't be added to a day that's over, or taken out of one" {
  with_server(() => {
    (shop, fryer) = (new_shop(), new_kind("Fryer"))
    id = created(shop.install(fryer, "2027-03-01"))
    move_clock(day * 2)
    expect refusal(shop.install(fryer, "2027-03-02")) == "409 day_is_over"
    expect refusal(shop.remove(id, "2027-03-01")) == "409 day_is_over"
    expect shop.remove(id, "2027-03-02").status() == 200
    expect shop.remove(id, none).json_at("last_day") == "null"
    expect shop.remove(id, "2027-03-02").status() == 200
    move_clock(day)
    expect refusal(shop.remove(id, none)) == "409 day_is_over"
  })
}

test "only the restaurant's own manager records its equipment" {
  with_server(() => {
    (north, south, fryer) = (new_shop("North"), new_shop("South"), new_kind("Fryer"))
    id = created(north.install(fryer, "2027-03-01"))
    expect south.install(fryer, "2027-03-02", id).text_at("field") == "replaces_id"
    expect south.remove(id, "2027-03-02").status() == 404
    expect north.install(fryer + 1, "2027-03-02").text_at("field") == "kind_id"
    expect north.inspector.put("{north.path}/machines/{id}/last-day", `{"last_day":null}`).status()
      == 403
  })
}
