// Helpers for the tests that run the real server beside an empty database, on a simulated network
// and clock. The clock starts on 2027-03-01, just after 06:00 in Buenos Aires.
import json
import keys { FakeKeys }
import server/db { Schema }
import server/scenarios { Reply, TestClient, as_user }
import server/test_db
import ./amounts { Pesos, Portions, Quantity }
import ./database
import ./main
import ./replies { column }

const owner_token: Str = "the owner's token for tests"

// The test database accepts any client, so its password is empty.
pub fn test_keys() -> FakeKeys {
  FakeKeys.with_keys([("DATABASE_URL", "".bytes), ("OWNER_TOKEN", owner_token.bytes)])
}

pub fn with_server(scene: fn()) { test_db.run(main.main, database.Migrations.steps, scene) }

pub fn with_token(name: Str, token: Str) -> TestClient {
  as_user(name).with_header("authorization", "Bearer {token}")
}

pub fn owner() -> TestClient { with_token("owner", owner_token) }

// Returns a new member of the staff, who is signed in.
pub fn hire(role: Str) -> TestClient {
  body = json.object().text("name", "A {role}").text("role", role).finish()
  id = owner().post("/accounts", body).int_at("id")
  with_token(role, owner().post("/accounts/{id}/token", "").text_at("token"))
}

pub fn new_ingredient(name: Str, is_cut: Bool = false) -> Int {
  body = json.object().put("name", name).put("unit", "kg").put("is_cut", is_cut).finish()
  owner().post("/ingredients", body).int_at("id")
}

pub fn buy(
  who: TestClient,
  ingredient_id: Int,
  day: Str,
  quantity: Quantity,
  paid: Pesos,
) -> Reply {
  body = json.object().put("ingredient_id", ingredient_id).put("day", day)
  who.post("/purchases", body.put("quantity", quantity).put("paid", paid).finish())
}

pub fn butcher(who: TestClient, id: Int, day: Str, raw: Quantity, usable: Quantity) -> Reply {
  body = json.object().put("ingredient_id", id).put("day", day)
  who.post("/yields", body.put("raw", raw).put("usable", usable).finish())
}

pub fn new_section(name: Str) -> Int {
  owner().post("/sections", json.object().put("name", name).finish()).int_at("id")
}

pub fn set_price(dish_id: Int, since: Str, price: Pesos) {
  body = json.object().put("price", price).finish()
  expect owner().put("/dishes/{dish_id}/prices/{since}", body).status() == 204
}

pub fn post_menu(since: Str, prices: [(Int, Pesos)]) -> Reply {
  items = prices.map(((id, price)) => json.object().put("dish_id", id).put("price", price).finish())
  owner().post("/prices", "\{\"since\":\"{since}\",\"prices\":[{items.join(",")}]}")
}

pub fn new_dish(section_id: Int, name: Str, price: Pesos, since: Str = "2027-01-01") -> Int {
  body = json.object().put("section_id", section_id).put("name", name).finish()
  id = owner().post("/dishes", body).int_at("id")
  set_price(id, since, price)
  id
}

pub fn put_recipe(who: TestClient, dish_id: Int, since: Str, uses: [(Int, Quantity)]) -> Reply {
  items = uses.map(
    ((id, quantity)) => json.object().put("ingredient_id", id).put("quantity", quantity).finish()
  )
  who.put("/dishes/{dish_id}/recipes/{since}", "\{\"ingredients\":[{items.join(",")}]}")
}

pub fn post_platter(parts: [(Int, Portions)]) -> Reply {
  items = parts.map(
    ((id, portions)) => json.object().put("dish_id", id).put("portions", portions).finish()
  )
  owner().post("/platters", "\{\"name\":\"Parrillada\",\"parts\":[{items.join(",")}]}")
}

// ## December 2026

pub fn december(day: Int) -> Text { "2026-12-{day.zero_pad(2)}" }
pub fn report_for(month: Str) -> Reply { owner().get("/report?month={month}") }
pub fn december_report() -> Reply { report_for("2026-12") }

// Returns some fields of each dish in the first section of December's report.
pub fn reported(fields: Str) -> Text { column(december_report(), "sections.0.dishes", fields) }

// The dish is on the menu from 1 December, and is made of one ingredient.
pub fn add_dish_of(
  ingredient_id: Int,
  name: Str,
  price: Pesos,
  quantity: Quantity = 1,
  section_id: Int = 1,
) {
  id = new_dish(section_id, name, price, december(1))
  expect put_recipe(owner(), id, december(1), [(ingredient_id, quantity)]).status() == 204
}

// Each dish has a name, a price and a cost, and is in section 1. It's a kilo of an ingredient that
// has the same name and id, and that was bought on 1 December.
fn with_dishes(menu: [(Str, Pesos, Pesos)], scene: fn()) {
  with_server(() => {
    _ = new_section("Parrilla")
    for (name, price, cost) in menu {
      meat = new_ingredient(name)
      add_dish_of(meat, name, price)
      expect buy(owner(), meat, december(1), 1, cost).status() == 201
    }

    scene()
  })
}

// Bife is dish 1 and Pollo is dish 2.
pub fn with_grill(scene: fn()) {
  with_dishes([("Bife", 30_000, 10_000), ("Pollo", 17_000, 5_000)], scene)
}

// Adds platter 1 to that, which has 1.5 Bife and 1 Pollo, and so costs 20,000.
pub fn with_platter(scene: fn()) {
  with_grill(() => {
    expect post_platter([(1, 1.5), (2, 1)]).status() == 201
    scene()
  })
}

// Platter 1 has a portion each of dishes 1 and 2, so they share its price as 2 to 3.
pub fn with_vacio_and_asado(scene: fn()) {
  with_dishes([("Vacío", 20_000, 5_000), ("Asado", 30_000, 5_000)], () => {
    expect post_platter([(1, 1), (2, 1)]).status() == 201
    scene()
  })
}
