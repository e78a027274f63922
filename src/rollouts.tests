import keys
import tasks
import server/scenarios { day, move_clock }
import ./scenes {
  admin, created, new_procedure, new_region, new_shop, post_restaurant, refusal, revise, roll_out,
  with_server,
}

with scenarios
with Keys, keys.KeyChecks = scenes.fake_keys()

test "a rollout can't start on a day that has begun anywhere in its region" {
  with_server(() => {
    (region, mop) = (new_shop().region_id, new_procedure("Mop", 1))
    expect refusal(roll_out(mop, region, 1, "2027-03-01")) == "409 day_has_begun"

    move_clock(3h)  // It's noon in London, and March 2 in Auckland.
    _ = created(post_restaurant(region, "Pacific/Auckland", "2027-03-02"))
    expect refusal(roll_out(mop, region, 1, "2027-03-02")) == "409 day_has_begun"
    expect roll_out(mop, region, 1, "2027-03-03").status() == 201
  })
}

test "a region that hasn't started can be given standards of any date" {
  with_server(() => {
    mop = new_procedure("Mop", 1)
    expect roll_out(mop, new_region("Empty"), 1, "2020-01-01").status() == 201
    expect roll_out(mop, new_shop(first_day: "2027-03-02").region_id, 1, "2020-01-01").status()
      == 201
  })
}

test "rollouts only go forward, and can be canceled until they begin" {
  with_server(() => {
    (region, mop) = (new_shop().region_id, new_procedure("Mop", 1))
    _ = revise(mop, 2)
    planned = created(roll_out(mop, region, 1, "2027-03-09"))
    expect refusal(roll_out(mop, region, 2, "2027-03-02")) == "409 out_of_order"
    expect admin().delete("/rollouts/{planned}").status() == 204

    urgent = created(roll_out(mop, region, 2, "2027-03-02"))
    expect refusal(roll_out(mop, region, 1, "2027-03-09")) == "409 out_of_order"
    move_clock(day)
    expect refusal(admin().delete("/rollouts/{urgent}")) == "409 day_has_begun"
    expect admin().get("/procedures/{mop}/rollouts").int_at("items.size") == 1
  })
}

test "a rollout names a revision, or withdraws the procedure with an explicit null" {
  with_server(() => {
    (region, mop) = (new_shop().region_id, new_procedure("Mop", 1))
    expect roll_out(mop, region, 2, "2027-03-02").text_at("field") == "revision"
    expect roll_out(mop, region + 1, 1, "2027-03-02").text_at("field") == "region_id"
    silent = `{"region_id":1,"first_day":"2027-03-02"}`
    expect admin().post("/procedures/{mop}/rollouts", silent).text_at("field") == "revision"
    expect roll_out(mop, region, none, "2027-03-02").json_at("revision") == "null"
  })
}

test "of two rollouts at once that would go backward, one is refused" {
  with_server(() => {
    (region, mop) = (new_shop().region_id, new_procedure("Mop", 1))
    _ = revise(mop, 2)
    statuses = tasks.map_index(2, i => roll_out(mop, region, 2 - i, "2027-03-0{2 + i}").status())
    expect statuses.sorted() == [201, 409]
  })
}
