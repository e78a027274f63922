import keys
import server/scenarios { anonymous }
import ./scenes { new_region, admin, post_restaurant, refusal, with_server }

with scenarios
with Keys, keys.KeyChecks = scenes.fake_keys()

test "headquarters adds regions, each with its own name" {
  with_server(() => {
    expect anonymous().post("/regions", `{"name":"North"}`).status() == 401
    expect admin().post("/regions", `{"name":"North"}`).text_at("name") == "North"
    expect refusal(admin().post("/regions", `{"name":"North"}`)) == "409 name_taken"
    expect admin().post("/regions", `{"name":" "}`).status() == 400
  })
}

test "a restaurant needs a region and a time zone" {
  with_server(() => {
    north = new_region("North")
    expect post_restaurant(north, "America/Chicago").text_at("time_zone") == "America/Chicago"
    expect post_restaurant(north + 1).text_at("field") == "region_id"
    expect post_restaurant(north, "Central").text_at("field") == "time_zone"
  })
}

// At 09:00 UTC it's still the evening before in Honolulu.
test "a restaurant can't start on a day that's over where it is" {
  with_server(() => {
    north = new_region("North")
    expect refusal(post_restaurant(north, "UTC", "2027-02-28")) == "409 day_is_over"
    expect post_restaurant(north, "Pacific/Honolulu", "2027-02-28").status() == 201
  })
}
