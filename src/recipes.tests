import keys
import tasks
import server/scenarios
import ./scenes { hire, new_dish, new_ingredient, new_section, put_recipe, with_server }

with scenarios, Keys, keys.KeyChecks = scenes.test_keys()

test "a recipe replaces the one from the same day, and no other" {
  with_server(() => {
    (cook, dish) = (hire("cook"), new_dish(new_section("Parrilla"), "Vacío", 100))
    (beef, salt) = (new_ingredient("Vacío"), new_ingredient("Sal"))
    expect put_recipe(cook, dish, "2027-01-01", [(beef, 0.5)]).status() == 204
    expect put_recipe(cook, dish, "2027-02-01", [(beef, 0.4), (salt, 0.01)]).status() == 204
    expect put_recipe(cook, dish, "2027-02-01", [(beef, 0.45)]).status() == 204

    listed = cook.get("/dishes/{dish}/recipes")
    expect listed.json_at("items.0.ingredients") == `[{"ingredient_id":1,"quantity":0.450}]`
    expect listed.text_at("items.1.since") == "2027-01-01"
    expect cook.delete("/dishes/{dish}/recipes/2027-01-01").status() == 204
    expect cook.get("/dishes/{dish}/recipes").int_at("items.size") == 1
  })
}

test "a recipe needs ingredients, each known and listed once" {
  with_server(() => {
    (cook, dish) = (hire("cook"), new_dish(new_section("Parrilla"), "Vacío", 100))
    beef = new_ingredient("Vacío")
    expect put_recipe(cook, dish, "2027-01-01", []).text_at("field") == "ingredients"
    for second in [beef, 9] {
      expect put_recipe(cook, dish, "2027-01-01", [(beef, 1), (second, 1)]).text_at("field")
        == "ingredients[1].ingredient_id"
    }

    expect put_recipe(cook, 9, "2027-01-01", [(beef, 1)]).status() == 404
  })
}

test "two recipes that are sent at once aren't mixed" {
  with_server(() => {
    (cook, dish) = (hire("cook"), new_dish(new_section("Parrilla"), "Vacío", 100))
    ids = [new_ingredient("Vacío"), new_ingredient("Sal")]
    expect tasks.map_index(2, i => put_recipe(cook, dish, "2027-01-01", [(ids[i], 1)]).status())
      == [204, 204]
    expect cook.get("/dishes/{dish}/recipes").int_at("items.0.ingredients.size") == 1
  })
}
