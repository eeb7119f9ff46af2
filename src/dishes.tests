import keys
import tasks
import server/scenarios { move_clock }
import server/test_db
import ./amounts { Pesos }
import ./replies { column }
import ./scenes { hire, new_dish, new_section, owner, post_menu, with_server }
import ./till { dish_line, sell }

with scenarios, Keys, keys.KeyChecks = scenes.test_keys()

test "a dish belongs to a section, and can be renamed or moved" {
  with_server(() => {
    _ = (new_section("Parrilla"), new_section("Entradas"))
    expect owner().post("/dishes", `{"section_id":9,"name":"Chorizo"}`).text_at("field")
      == "section_id"
    expect owner().post("/dishes", `{"section_id":1,"name":"Chorizo"}`).status() == 201
    expect owner().post("/dishes", `{"section_id":1,"name":"CHORIZO"}`).status() == 409
    expect owner().put("/dishes/1", `{"section_id":2,"name":"Chori"}`).status() == 200
    expect hire("cashier").get("/dishes").json_at("items")
      == `[{"id":1,"section_id":2,"name":"Chori"}]`
  })
}

test "a dish has one price for each day that it changed" {
  with_server(() => {
    prices = "/dishes/{new_dish(new_section("Parrilla"), "Vacío", 100)}/prices"
    expect owner().put("{prices}/2027-02-01", `{"price":110}`).status() == 204
    expect owner().put("{prices}/2027-02-01", `{"price":120}`).status() == 204
    expect owner().put("{prices}/2027-04-01", `{"price":130}`).status() == 204
    expect owner().put("{prices}/2027-04-02", `{"price":0}`).status() == 400
    expect owner().delete("{prices}/2027-04-01").status() == 204
    expect owner().get(prices).json_at("items")
      == `[{"since":"2027-02-01","price":120.00},{"since":"2027-01-01","price":100.00}]`
    expect owner().put("/dishes/9/prices/2027-02-01", `{"price":1}`).status() == 404
  })
}

// ## A new menu

// Dishes 1 to 3 are at 100 from the start of 2027.
fn with_three_dishes(scene: fn()) {
  with_server(() => {
    section = new_section("Parrilla")
    for name in ["Bife", "Pollo", "Vacío"] { _ = new_dish(section, name, 100) }
    scene()
  })
}

// Returns each dish's prices, latest first.
fn menu() -> Text {
  [1, 2, 3].map(id => column(owner().get("/dishes/{id}/prices"), "items", "price")).join(", ")
}

const first_menu: Str = "100.00, 100.00, 100.00"

test "a new menu replaces its own dishes' prices of that date, and leaves all others" {
  with_three_dishes(() => {
    expect post_menu("2027-04-01", [(1, 150)]).status() == 204
    expect post_menu("2027-03-02", [(2, 120), (1, 110)]).status() == 204
    expect post_menu("2027-03-02", [(1, 115.5)]).status() == 204
    expect menu() == "150.00 115.50 100.00, 120.00 100.00, 100.00"
  })
}

test "a new menu has to begin after today in Buenos Aires" {
  with_three_dishes(() => {
    move_clock(17h)  // It's 23:00 there, and already the 2nd in UTC.
    refused = post_menu(each("2027-03-01", "2027-02-28", "0000-01-01"), [(1, 110)])
    expect refused.status() == 400 and refused.text_at("code") == "not_future"
    expect refused.text_at("field") == "since" and menu() == first_menu
    expect post_menu("2027-03-02", [(1, 110)]).status() == 204
  })
}

test "a new menu never reaches a stored check, even if the clock has gone back" {
  with_three_dishes(() => {
    sell("2027-03-01", [dish_line(1, 1, 100)], shift: "lunch")
    move_clock(-7h)
    expect post_menu("2027-03-01", [(1, 110)]).text_at("code") == "not_future"
    expect menu() == first_menu
  })
}

test "a new menu with a bad entry names it, and saves nothing" {
  with_three_dishes(() => {
    bad: List<(Int, Pesos, Str)> = [
      (99, 1, "dish_id"),
      (1, 1, "dish_id"),
      (3, 0, "price"),
      (3, 1_000_000_000.01, "price"),
    ]
    for (id, price, field) in bad {
      refused = post_menu("2099-01-01", [(1, 110), (2, 120), (id, price)])
      expect refused.status() == 400 and refused.text_at("field") == "prices[2].{field}"
    }

    expect post_menu("2099-01-01", []).text_at("field") == "prices"
    expect menu() == first_menu
  })
}

test "of two new menus that are sent at once, one is kept whole" {
  with_three_dishes(() => {
    menus: List<List<(Int, Pesos)>> = [[(1, 1), (2, 1), (3, 1)], [(3, 2), (2, 2), (1, 2)]]
    expect tasks.map_index(2, at => post_menu("2099-01-01", menus[at]).status()) == [204, 204]
    expect menu() is "1.00 100.00, 1.00 100.00, 1.00 100.00"
      | "2.00 100.00, 2.00 100.00, 2.00 100.00"
  })
}

test "a new menu is saved whole or not at all, whatever fails" {
  with_three_dishes(() => {
    sent = simulate(() => post_menu("2099-01-01", [(1, 1), (2, 2), (3, 3)]))
    saved = test_db.rows("select * from menu_price where since = '2099-01-01'").size
    expect saved == 3 or (saved == 0 and sent.end is not :status(204))
  })
}
