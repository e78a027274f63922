import keys
import tasks
import server/scenarios { day, move_clock }
import ./scenes {
  admin, created, new_procedure, new_region, new_shop, post_restaurant, refusal, revise, roll_out,
  with_server,
}

with scenarios
with Keys, keys.KeyChecks = scenes.fake_keys()

test "a rollout can't start on a day that has begun anywhere in its region" {
  with_server(() => {
    (region, mop) = (new_shop().region_id, new_procedure("Mop", 1))
    expect refusal(roll_out(mop, region, 1, "2027-03-01")) == "409 day_has_begun"

    move_clock(3h)  // It's noon in London, and March 2 in Auckland.
    _ = created(post_restaurant(region, "Pacific/Auckland", "2027-03-02"))
    expect refusal(roll_out(mop, region, 1, "2027-03-02")) == "409 day_has_begun"
    expect roll_out(mop, region, 1, "2027-03-03").status() == 201
  })
}

test "a region that hasn't started can be given standards of any date" {
  with_server(() => {
    mop = new_procedure("Mop", 1)
    expect roll_out(mop, new_region("Empty"), 1, "2020-01-01").status() == 201
    expect roll_out(mop, new_shop(first_day: "2027-03-02").region_id, 1, "2020-01-01").status()
      == 201
  })
}

test "rollouts only go forward, and can be canceled until they begin" {
  with_server(() => {
    (region, mop) = (new_shop().region_id, new_procedure("Mop", 1))
    _ = revise(mop, 2)
    planned = created(roll_out(mop, region, 1, "2027-03-09"))
    expect refusal(roll_out(mop, region, 2, "2027-03-02")) == "409 out_of_order"
    expect admin().delete("/rollouts/{planned}").status() == 204

    urgent = created(roll_out(mop, region, 2, "2027-03-02"))
    expect refusal(roll_out(mop, region, 1, "2027-03-09")) == "409 out_of_order"
    move_clock(day)
    expect refusal(admin().delete("/rollouts/{urgent}")) == "409 day_has_begun"
    expect admin().get("/procedures/{mop}/rollouts").int_at("items.size") == 1
  })
}

test "a rollout names a revision, or withdraws the procedure with an explicit null" {
  with_server(() => {
    (region, mop) = (new_shop().region_id, new_procedure("Mop", 1))
    expect roll_out(mop, region, 2, "2027-03-02").text_at("field") == "revision"
    expect roll_out(mop, region + 1, 1, "2027-03-02").text_at("field") == "region_id"
    silent = `{"region_id":1,"first_day":"2027-03-02"}`
    expect admin().post("/procedures/{mop}/rollouts", silent).text_at("field") == "revision"
    expect roll_out(mop, region, none, "2027-03-02").json_at("revision") == "null"
  })
}

test "of two rollouts at once that would go backward, one is refused" {
  with_server(() => {
    (region, mop) = (new_shop().region_id, new_procedure("Mop", 1))
    _ = revise(mop, 2)
    statuses = tasks.map_index(2, i => roll_out(mop, region, 2 - i, "2027-03-0{2 + i}").status())
    expect statuses.sorted() == [201, 409]
  })
}

test "a region's rollouts can't change the days of a restaurant that has left it" {
  with_server(() => {
    (shop, drains) = (new_shop(), new_procedure("Drains", 1))
    _ = shop.adopt("Mop", 1)
    move_clock(day)
    _ = shop.move_to(new_region("South"))
    for _ in 0..3 {
      expect refusal(admin().delete("/rollouts/1")) == "409 day_has_begun"
      expect refusal(roll_out(drains, shop.region_id, 1, "2027-03-02")) == "409 day_has_begun"
      move_clock(day)
    }

    after_it_left = created(roll_out(drains, shop.region_id, 1, "2027-03-03"))
    expect shop.misses() == "03-02"
    expect admin().delete("/rollouts/{after_it_left}").status() == 204
  })
}

test "a region hasn't started until a restaurant has begun a day under it" {
  with_server(() => {
    (shop, mop) = (new_shop(), new_procedure("Mop", 1))
    unopened = new_shop("West", first_day: "2027-03-02")
    (east, south) = (new_region("East"), new_region("South"))
    _ = (shop.move_to(east), shop.move_to(south), unopened.move_to(shop.region_id))
    begun = created(roll_out(mop, south, 1, "2020-01-01"))

    move_clock(day)
    expect shop.tasks("2027-03-01") == "" and shop.tasks() == "Mop to_do"
    expect refusal(admin().delete("/rollouts/{begun}")) == "409 day_has_begun"
    for region in [east, unopened.region_id] { _ = created(roll_out(mop, region, 1, "2020-01-01")) }
  })
}
