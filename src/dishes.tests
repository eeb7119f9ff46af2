import keys
import server/scenarios
import ./scenes { new_dish, new_section, hire, owner, with_server }

with scenarios, Keys, keys.KeyChecks = scenes.test_keys()

test "a dish belongs to a section, and can be renamed or moved" {
  with_server(() => {
    _ = (new_section("Parrilla"), new_section("Entradas"))
    expect owner().post("/dishes", `{"section_id":9,"name":"Chorizo"}`).text_at("field")
      == "section_id"
    expect owner().post("/dishes", `{"section_id":1,"name":"Chorizo"}`).status() == 201
    expect owner().post("/dishes", `{"section_id":1,"name":"CHORIZO"}`).status() == 409
    expect owner().put("/dishes/1", `{"section_id":2,"name":"Chori"}`).status() == 200
    expect hire("cashier").get("/dishes").json_at("items")
      == `[{"id":1,"section_id":2,"name":"Chori"}]`
  })
}

test "a dish has one price for each day that it changed" {
  with_server(() => {
    prices = "/dishes/{new_dish(new_section("Parrilla"), "Vacío", 100)}/prices"
    expect owner().put("{prices}/2027-02-01", `{"price":110}`).status() == 204
    expect owner().put("{prices}/2027-02-01", `{"price":120}`).status() == 204
    expect owner().put("{prices}/2027-04-01", `{"price":130}`).status() == 204
    expect owner().put("{prices}/2027-04-02", `{"price":0}`).status() == 400
    expect owner().delete("{prices}/2027-04-01").status() == 204
    expect owner().get(prices).json_at("items")
      == `[{"since":"2027-02-01","price":120.00},{"since":"2027-01-01","price":100.00}]`
    expect owner().put("/dishes/9/prices/2027-02-01", `{"price":1}`).status() == 404
  })
}
