import keys
import server/scenarios { wait }
import ./replies { column }
import ./scenes { buy, december, hire, new_ingredient, owner, with_grill, with_server }

with scenarios, Keys, keys.KeyChecks = scenes.test_keys()

test "the buyer enters, lists and deletes purchases" {
  with_server(() => {
    (buyer, beef, salt) = (hire("buyer"), new_ingredient("Vacío"), new_ingredient("Sal"))
    expect buy(buyer, beef, "2027-02-10", 12.5, 150_000.50).status() == 201
    expect buy(buyer, salt, "2027-02-11", 1, 900).status() == 201
    expect buy(buyer, beef, "2027-02-09", 1, 11_000).status() == 201
    expect buyer.get("/purchases?ingredient_id={beef}").int_at("items.size") == 2
    expect buyer.delete("/purchases/3").status() == 204
    expect buyer.delete("/purchases/3").status() == 404
    expect buyer.get("/purchases?ingredient_id={beef}").json_at("items")
      == `[{"id":1,"ingredient_id":1,"day":"2027-02-10","quantity":12.500,"paid":150000.50}]`
  })
}

test "a purchase needs a known ingredient, a quantity and a price" {
  with_server(() => {
    (buyer, beef) = (hire("buyer"), new_ingredient("Vacío"))
    expect buy(buyer, 9, "2027-02-10", 1, 1).text_at("field") == "ingredient_id"
    expect buy(buyer, beef, "2027-02-10", 0, 1).text_at("field") == "quantity"
    expect buy(buyer, beef, "2027-02-10", 1, 0).text_at("field") == "paid"
  })
}

test "a day is in the future until it begins in Buenos Aires" {
  with_server(() => {
    (buyer, beef) = (hire("buyer"), new_ingredient("Vacío"))
    wait(17h + 50m)
    expect buy(buyer, beef, "2027-03-02", 1, 1).text_at("code") == "future_date"
    wait(20m)
    expect buy(buyer, beef, "2027-03-02", 1, 1).status() == 201
  })
}

test "a purchase that's repeated with its key is saved once, and the list is read in pages" {
  with_grill(() => {
    buyer = hire("buyer").with_header("Idempotency-Key", "invoice-17")
    first = buy(buyer, 1, december(2), 1, 12_000)
    again = buy(buyer, 1, december(2), 1, 12_000)
    expect first.status() == 201 and again.status() == 201 and again.body == first.body

    different = buy(buyer, 1, december(2), 1, 13_000)
    expect different.status() == 409 and different.text_at("code") == "key_reused"

    page = owner().get("/purchases?limit=2")
    expect column(page, "items", "id") == "3 2"
    last = owner().get("/purchases?limit=2&after={page.text_at("next")}")
    expect column(last, "items", "id") == "1" and not last.body.contains("next")
  })
}
