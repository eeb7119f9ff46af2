import keys
import server/scenarios
import ./scenes {
  butcher, buy, new_dish, new_ingredient, new_section, owner, put_recipe, with_server,
}

with scenarios, Keys, keys.KeyChecks = scenes.test_keys()

fn cost_on(night: Str) -> Text { owner().get("/dishes/1/cost?night={night}").json_at("cost") }

test "a day's purchases and yields are pooled, and hold until the next" {
  with_server(() => {
    (dish, beef) = (new_dish(new_section("Parrilla"), "Vacío", 100), new_ingredient("Vacío", true))
    _ = put_recipe(owner(), dish, "2026-01-01", [(beef, 0.4)])
    _ = put_recipe(owner(), dish, "2027-02-20", [(beef, 0.3)])
    _ = buy(owner(), beef, "2027-02-10", 10, 150_000)
    _ = buy(owner(), beef, "2026-06-01", 30, 270_000)
    _ = buy(owner(), beef, "2026-06-01", 10, 130_000)
    _ = butcher(owner(), beef, "2026-07-01", 15, 13)
    _ = butcher(owner(), beef, "2026-07-01", 5, 3)
    _ = butcher(owner(), beef, "2027-02-15", 10, 6)

    expect cost_on("2026-06-30") == "null"
    expect cost_on("2027-02-09") == "5000.00"
    expect cost_on("2027-02-10") == "7500.00"
    expect cost_on("2027-02-15") == "10000.00"
    expect owner().get("/dishes/1/cost").json_at("cost") == "7500.00"

    line = owner().get("/dishes/1/cost?night=2027-02-09")
    expect line.json_at("ingredients.0.purchases")
      == `{"day":"2026-06-01","quantity":40.000,"paid":400000.00}`
    expect line.json_at("ingredients.0.yield")
      == `{"day":"2026-07-01","raw":20.000,"usable":16.000}`
  })
}

test "an uncosted plate says all that it lacks" {
  with_server(() => {
    dish = new_dish(new_section("Parrilla"), "Vacío", 100)
    expect owner().get("/dishes/1/cost").body
      == `{"night":"2027-03-01","cost":null,"uncosted":"no_recipe","ingredients":[]}`

    (beef, salt) = (new_ingredient("Vacío", true), new_ingredient("Sal"))
    _ = put_recipe(owner(), dish, "2027-01-01", [(beef, 0.4), (salt, 0.01)])
    _ = buy(owner(), beef, "2027-02-10", 10, 150_000)
    plate = owner().get("/dishes/1/cost")
    expect plate.json_at("cost") == "null"
    expect plate.text_at("ingredients.0.uncosted") == "no_yield"
    expect plate.text_at("ingredients.1.uncosted") == "no_price"
  })
}

test "the next day's purchase, yield and recipe leave a night's plate as it was" {
  with_server(() => {
    (dish, beef) = (new_dish(new_section("Parrilla"), "Vacío", 100), new_ingredient("Vacío", true))
    _ = put_recipe(owner(), dish, "2027-02-01", [(beef, 0.4)])
    _ = buy(owner(), beef, "2027-02-01", 1, 100)
    _ = butcher(owner(), beef, "2027-02-10", 10, 8)
    paths = ["09", "10"].map(day => "/dishes/{dish}/cost?night=2027-02-{day}")
    before = paths.map(path => owner().get(path).body)

    salt = new_ingredient("Sal")
    _ = put_recipe(owner(), dish, "2027-02-11", [(beef, 0.5), (salt, 0.01)])
    _ = buy(owner(), beef, "2027-02-11", 1, 300)
    _ = buy(owner(), salt, "2027-02-11", 1, 100)
    _ = butcher(owner(), beef, "2027-02-11", 10, 5)
    expect paths.map(path => owner().get(path).body) == before
    expect ["09", "10", "11"].map(day => cost_on("2027-02-{day}")) == ["null", "50.00", "301.00"]
  })
}
