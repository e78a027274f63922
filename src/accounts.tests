import keys
import tasks
import server/scenarios { Reply, TestClient, wait }
import ./scenes { admin, created, new_shop, post_restaurant, refusal, with_server, with_token }

with scenarios
with Keys, keys.KeyChecks = scenes.fake_keys()

test "only headquarters hands out tokens, and one ends when it's replaced or revoked" {
  with_server(() => {
    shop = new_shop()
    expect shop.inspector.post("/accounts/2/token", "").status() == 403
    again = with_token("again", admin().post("/accounts/2/token", "").text_at("token"))
    expect shop.manager.get(shop.path).status() == 401 and again.get(shop.path).status() == 200
    expect admin().delete("/accounts/2/token").status() == 204
    expect again.get(shop.path).status() == 401
    expect admin().get("/accounts").int_at("items.size") == 3
  })
}

test "the admin's token can't be revoked, since it's a setting" {
  with_server(() => {
    expect refusal(admin().delete("/accounts/1/token")) == "409 token_is_a_setting"
    expect admin().get("/accounts").status() == 200
  })
}

fn new_director() -> (Int, TestClient) {
  id = created(admin().post("/accounts", `{"name":"Director","role":"headquarters"}`))
  (id, with_token("director", admin().post("/accounts/{id}/token", "").text_at("token")))
}

test "for every account, the token routes report success exactly if its token has stopped working" {
  ending = each("DELETE", "POST")
  with_server(() => {
    shop = new_shop()
    holders = [(2, shop.manager), (3, shop.inspector), new_director(), (1, admin())]
    expect admin().get("/accounts").int_at("items.size") == holders.size
    for (id, holder) in holders {
      is_done = admin().call(ending, "/accounts/{id}/token", "").status() is 201 | 204
      expect (id, holder.get("/regions").status()) == (id, if is_done { 401 } else { 200 })
    }
  })
}

// The status of a request that signs in before `meanwhile`, and whose body arrives after it.
fn held_open(client: TestClient, path: Str, meanwhile: concurrent fn() -> Reply) -> Int {
  statuses = tasks.map_index(2, i => {
    if i == 0 {
      return client.with_slow_body(2s).post(path, "\{      }").status()
    }

    wait(1s)
    meanwhile().status()
  })

  expect statuses[1] is 201 | 204
  statuses[0]
}

test "someone whose token is revoked can't get another by a request that they had left open" {
  with_server(() => {
    (id, director) = new_director()
    path = "/accounts/{id}/token"
    expect held_open(director, path, () => admin().delete(path)) == 401
  })
}

// One write for each kind of caller in src/access/callers.stet that can write. package.stet lets no
// route take any other kind.
test "no write is let in once its token has been revoked or replaced, whenever it began" {
  (role, path) = each(
    (Role.manager, "/restaurants/1/closures"),
    (Role.inspector, "/restaurants/1/waivers"),
    (Role.headquarters, "/restaurants/1/closures"),
    (Role.headquarters, "/regions"),
  )
  ending = each("DELETE", "POST")
  with_server(() => {
    shop = new_shop()
    (id, client) = match role {
      :manager => (2, shop.manager)
      :inspector => (3, shop.inspector)
      :headquarters => new_director()
    }

    // Its body is only read, and found to be empty, if the caller is let in.
    expect held_open(client, path, () => admin().post("/accounts/{new_director().0}/token", ""))
      == 400
    expect held_open(client, path, () => admin().call(ending, "/accounts/{id}/token", "")) == 401
  })
}

test "an account has the place that its role needs" {
  with_server(() => {
    _ = new_shop()
    for body in [
      `{"name":"Ann","role":"manager"}`,
      `{"name":"Ann","role":"manager","restaurant_id":9}`,
      `{"name":"Ann","role":"inspector","restaurant_id":1}`,
      `{"name":"Ann","role":"inspector","region_id":9}`,
      `{"name":"Ann","role":"headquarters","region_id":1}`,
    ] {
      expect admin().post("/accounts", body).status() == 400
    }
  })
}

test "a manager sees one restaurant, an inspector one region, and headquarters all of them" {
  with_server(() => {
    (north, south) = (new_shop("North"), new_shop("South"))
    neighbor = "/restaurants/{created(post_restaurant(north.region_id))}"
    people = [north.manager, north.inspector, admin()]
    expect people.map(person => person.get("/restaurants").int_at("items.size")) == [1, 2, 3]
    expect people.map(person => person.get(neighbor).status()) == [404, 200, 200]
    expect people.map(person => person.get(south.path).status()) == [404, 404, 200]
  })
}
