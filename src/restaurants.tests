import keys
import server/scenarios { anonymous }
import ./scenes { admin, refusal, with_server }

with scenarios
with Keys, keys.KeyChecks = scenes.fake_keys()

test "headquarters adds regions, each with its own name" {
  with_server(() => {
    expect anonymous().post("/regions", `{"name":"North"}`).status() == 401
    expect admin().post("/regions", `{"name":"North"}`).text_at("name") == "North"
    expect refusal(admin().post("/regions", `{"name":"North"}`)) == "409 name_taken"
    expect admin().post("/regions", `{"name":" "}`).status() == 400
  })
}
