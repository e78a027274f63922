import keys
import tasks
import server/scenarios
import ./scenes { admin, new_kind, new_procedure, new_shop, refusal, revise, summary, with_server }

with scenarios
with Keys, keys.KeyChecks = scenes.fake_keys()

test "a revision is the same work as the one before it, unless it's marked as new" {
  with_server(() => {
    id = new_procedure("Descale", 30, new_kind("Steamer"))
    works = [false, true, false].map(is_new_work => revise(id, 7, is_new_work).int_at("work"))
    expect works == [1, 3, 3]
    expect new_shop().manager.get("/procedures/{id}/revisions").int_at("items.3.revision") == 4
  })
}

test "only headquarters writes procedures, for equipment that it has listed" {
  with_server(() => {
    id = new_procedure("Descale", 30, new_kind("Steamer"))
    expect new_shop().inspector.post("/procedures", `{"name":"Mop"}`).status() == 403
    expect admin().post("/procedures", `{"name":"Mop","kind_id":9}`).text_at("field") == "kind_id"
    expect refusal(admin().post("/equipment-kinds", `{"name":"Steamer"}`)) == "409 name_taken"
    expect revise(id, 0).status() == 400 and revise(id + 1, 7).status() == 404
  })
}

test "revisions that are published at once each get a number" {
  with_server(() => {
    id = new_procedure("Mop", 1)
    expect tasks.map_index(3, _ => revise(id, 2).int_at("revision")).sorted() == [2, 3, 4]
  })
}

test "a revision's lead time is from 0 to its interval, and 0 if it's left out" {
  with_server(() => {
    id = new_procedure("Boil out", 14)
    path = "/procedures/{id}/revisions"
    longest = revise(id, 14, lead_days: 14)
    expect longest.status() == 201 and longest.int_at("lead_days") == 14
    expect revise(id, 14).status() == 201
    for bad in ["15", "-1", "1.5", "null", `"3"`] {
      body = `{"instructions":"Boil.","every_days":14,"lead_days":` + bad + `}`
      reply = admin().post(path, body)
      expect reply.status() == 400 and reply.text_at("field") == "lead_days"
    }

    expect summary(admin().get(path), "items", ["lead_days"]) == "0; 14; 0"
  })
}
