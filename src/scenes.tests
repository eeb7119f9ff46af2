// Helpers for the tests that run the real server beside an empty database, on a simulated network
// and clock. The clock starts on 2027-03-01, just after 06:00 in Buenos Aires.
import json
import keys { FakeKeys }
import server/db { Schema }
import server/scenarios { Reply, TestClient, as_user }
import server/test_db
import ./amounts { Pesos, Portions, Quantity }
import ./database
import ./main

const owner_token: Str = "the owner's token for tests"

// The test database accepts any client, so its password is empty.
pub fn test_keys() -> FakeKeys {
  FakeKeys.with_keys([("DATABASE_URL", "".bytes), ("OWNER_TOKEN", owner_token.bytes)])
}

pub fn with_server(scene: fn()) { test_db.run(main.main, database.Migrations.steps, scene) }

pub fn with_token(name: Str, token: Str) -> TestClient {
  as_user(name).with_header("authorization", "Bearer {token}")
}

pub fn owner() -> TestClient { with_token("owner", owner_token) }

// Returns a new member of the staff, who is signed in.
pub fn hire(role: Str) -> TestClient {
  body = json.object().text("name", "A {role}").text("role", role).finish()
  id = owner().post("/accounts", body).int_at("id")
  with_token(role, owner().post("/accounts/{id}/token", "").text_at("token"))
}

pub fn new_ingredient(name: Str, is_cut: Bool = false) -> Int {
  body = json.object().put("name", name).put("unit", "kg").put("is_cut", is_cut).finish()
  owner().post("/ingredients", body).int_at("id")
}

pub fn buy(
  who: TestClient,
  ingredient_id: Int,
  day: Str,
  quantity: Quantity,
  paid: Pesos,
) -> Reply {
  body = json.object().put("ingredient_id", ingredient_id).put("day", day)
  who.post("/purchases", body.put("quantity", quantity).put("paid", paid).finish())
}

pub fn butcher(who: TestClient, id: Int, day: Str, raw: Quantity, usable: Quantity) -> Reply {
  body = json.object().put("ingredient_id", id).put("day", day)
  who.post("/yields", body.put("raw", raw).put("usable", usable).finish())
}

pub fn new_section(name: Str) -> Int {
  owner().post("/sections", json.object().put("name", name).finish()).int_at("id")
}

pub fn set_price(dish_id: Int, since: Str, price: Pesos) {
  body = json.object().put("price", price).finish()
  expect owner().put("/dishes/{dish_id}/prices/{since}", body).status() == 204
}

pub fn post_menu(since: Str, prices: [(Int, Pesos)]) -> Reply {
  items = prices.map(((id, price)) => json.object().put("dish_id", id).put("price", price).finish())
  owner().post("/prices", "\{\"since\":\"{since}\",\"prices\":[{items.join(",")}]}")
}

// The dish is on the menu from the start of 2027.
pub fn new_dish(section_id: Int, name: Str, price: Pesos) -> Int {
  body = json.object().put("section_id", section_id).put("name", name).finish()
  id = owner().post("/dishes", body).int_at("id")
  set_price(id, "2027-01-01", price)
  id
}

pub fn put_recipe(who: TestClient, dish_id: Int, since: Str, uses: [(Int, Quantity)]) -> Reply {
  items = uses.map(
    ((id, quantity)) => json.object().put("ingredient_id", id).put("quantity", quantity).finish()
  )
  who.put("/dishes/{dish_id}/recipes/{since}", "\{\"ingredients\":[{items.join(",")}]}")
}

pub fn post_platter(parts: [(Int, Portions)]) -> Reply {
  items = parts.map(
    ((id, portions)) => json.object().put("dish_id", id).put("portions", portions).finish()
  )
  owner().post("/platters", "\{\"name\":\"Parrillada\",\"parts\":[{items.join(",")}]}")
}

pub fn post_checks(who: TestClient, checks: [Text]) -> Reply {
  who.post("/checks", "\{\"checks\":[{checks.join(",")}]}")
}

// The dish is in section 1 from 1 December 2026, and is a kilo of one ingredient.
pub fn add_to_grill(name: Str, price: Pesos, ingredient_id: Int) {
  body = json.object().put("section_id", 1).put("name", name).finish()
  id = owner().post("/dishes", body).int_at("id")
  set_price(id, "2026-12-01", price)
  expect put_recipe(owner(), id, "2026-12-01", [(ingredient_id, 1)]).status() == 204
}

// Bife is dish 1, at 30,000, and its beef costs 10,000. Pollo is dish 2, at 17,000, and its chicken
// costs 5,000. Each ingredient has its dish's id.
pub fn with_grill(scene: fn()) {
  with_server(() => {
    _ = new_section("Parrilla")
    add_to_grill("Bife", 30_000, new_ingredient("Beef"))
    add_to_grill("Pollo", 17_000, new_ingredient("Chicken"))
    expect buy(owner(), 1, "2026-12-01", 1, 10_000).status() == 201
    expect buy(owner(), 2, "2026-12-01", 1, 5_000).status() == 201
    scene()
  })
}
