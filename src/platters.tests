import keys
import server/scenarios
import ./scenes { hire, new_dish, new_section, post_platter, with_server }

with scenarios, Keys, keys.KeyChecks = scenes.test_keys()

test "a platter is made of portions of dishes, each listed once" {
  with_server(() => {
    grill = new_section("Parrilla")
    (flank, sausage) = (new_dish(grill, "Vacío", 100), new_dish(grill, "Chorizo", 20))
    expect post_platter([]).text_at("field") == "parts"
    expect post_platter([(flank, 0)]).text_at("field") == "parts[0].portions"
    expect post_platter([(flank, 1), (9, 1)]).text_at("field") == "parts[1].dish_id"
    expect post_platter([(flank, 1), (flank, 1)]).text_at("field") == "parts[1].dish_id"

    added = post_platter([(sausage, 2), (flank, 0.5)])
    expect added.json_at("parts") == `[{"dish_id":1,"portions":0.50},{"dish_id":2,"portions":2.00}]`
    expect hire("cashier").get("/platters").json_at("items") == "[{added.body}]"
  })
}
