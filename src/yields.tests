import keys
import server/scenarios
import ./scenes { new_ingredient, butcher, hire, with_server }

with scenarios, Keys, keys.KeyChecks = scenes.test_keys()

test "the cook enters, lists and deletes yields" {
  with_server(() => {
    (cook, flank, loin) = (hire("cook"), new_ingredient("Vacío"), new_ingredient("Lomo"))
    expect butcher(cook, flank, "2027-02-10", 12.5, 9.75).status() == 201
    expect butcher(cook, loin, "2027-02-10", 2, 2).status() == 201
    expect cook.get("/yields?ingredient_id={flank}").json_at("items")
      == `[{"id":1,"ingredient_id":1,"day":"2027-02-10","raw":12.500,"usable":9.750}]`
    expect cook.delete("/yields/1").status() == 204
    expect cook.get("/yields").int_at("items.size") == 1
  })
}

test "a yield is more than nothing, and no more than what was cut" {
  with_server(() => {
    (cook, flank) = (hire("cook"), new_ingredient("Vacío"))
    expect butcher(cook, flank, "2027-02-10", 10, 10.001).text_at("field") == "usable"
    expect butcher(cook, flank, "2027-02-10", 10, 0).text_at("field") == "usable"
    expect butcher(cook, flank, "2027-03-02", 10, 8).text_at("field") == "day"
    expect butcher(cook, 9, "2027-02-10", 10, 8).text_at("field") == "ingredient_id"
  })
}
