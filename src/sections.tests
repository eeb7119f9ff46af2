import keys
import server/scenarios { anonymous }
import ./scenes { new_section, hire, owner, with_server }

with scenarios, Keys, keys.KeyChecks = scenes.test_keys()

test "a section needs a name of its own" {
  with_server(() => {
    expect anonymous().post("/sections", `{"name":"Parrilla"}`).status() == 401
    expect owner().post("/sections", `{"name":"Parrilla"}`).body == `{"id":1,"name":"Parrilla"}`
    expect owner().post("/sections", `{"name":"parrilla "}`).status() == 409
    expect owner().post("/sections", `{"name":" "}`).status() == 400
  })
}

test "a section can be renamed" {
  with_server(() => {
    expect owner().put("/sections/{new_section("Carnes")}", `{"name":"Parrilla"}`).status() == 200
    expect hire("cook").get("/sections").json_at("items") == `[{"id":1,"name":"Parrilla"}]`
  })
}
