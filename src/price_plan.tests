import keys
import tasks
import server/scenarios { Reply }
import ./amounts { Pesos }
import ./replies { column, in_short }
import ./scenes {
  add_dish_of, butcher, buy, december_report, hire, new_ingredient, new_section, owner, post_menu,
  post_platter, put_recipe, reported, with_grill, with_platter, with_server,
}
import ./till { check_json, dine, dish_line, platter_line, sell, send }

with scenarios, Keys, keys.KeyChecks = scenes.test_keys()

// Bife is dish 1, and is made of beef, which is ingredient 1. Pollo and chicken are both 2.
fn with_december(scene: fn()) {
  with_server(() => {
    _ = new_section("Parrilla")
    (beef, chicken) = (new_ingredient("Beef", true), new_ingredient("Chicken"))
    add_dish_of(beef, "Bife", 30_000, 0.4)
    add_dish_of(chicken, "Pollo", 17_000, 0.5)
    expect butcher(owner(), beef, "2026-12-01", 20, 16).status() == 201
    expect buy(owner(), beef, "2026-12-01", 1, 20_000).status() == 201
    expect buy(owner(), chicken, "2026-12-01", 1, 4_000).status() == 201
    expect buy(owner(), beef, "2027-01-02", 1, 26_000).status() == 201
    expect post_platter([(1, 1.5), (2, 1)]).status() == 201
    sell("2026-12-05", [dish_line(1, 10, 30_000)])
    sell("2026-12-05", [dish_line(2, 10, 17_000)])
    platters = check_json("platters", "2026-12-05", [platter_line(1, 2, 50_000)], discount: 10_000)
    expect send(owner(), [platters]) == "1 0 0"
    scene()
  })
}

// `more` has the request's other fields.
fn plan(more: Str = "", night: Str = "2027-01-05") -> Reply {
  comma = if more.is_empty() { "" } else { "," }
  owner().post("/price-plan", "\{\"night\":\"{night}\"{comma}{more}}")
}

const for_december: Str = `"month":"2026-12"`

// Returns one field of each dish, and then of each platter.
fn planned(reply: Reply, field: Str) -> Text {
  in_short("{column(reply, "dishes", field)} {column(reply, "platters", field)}".trim())
}

fn totals(reply: Reply) -> Text {
  ["past", "now", "suggested", "left_out"]
    .map(field => in_short(reply.json_at("totals.{field}")))
    .join(" ")
}

test "a plan says what to charge, to earn what the month before did" {
  with_december(() => {
    reply = plan()
    expect reply.text_at("night") == "2027-01-05" and reply.text_at("month") == "2026-12"
    expect totals(reply) == "406000 367000 419000 0" and reply.json_at("stale") == "[2]"
    for (field, values) in [
      ("id", "1 2 1"),
      ("name", "Bife Pollo Parrillada"),
      ("sold", "10 10 2"),
      ("past_margin", "20000 15000 28000"),
      ("price", "30000 17000 50000"),
      ("cost", "13000 2000 21500"),
      ("margin", "17000 15000 23500"),
      ("target", "20000 16240 28000"),
      ("suggested_price", "33000 18300 55000"),
      ("suggested_margin", "20000 16300 28000"),
      ("reason", "null null null"),
      ("gap", "null null null"),
    ] {
      expect planned(reply, field) == values
    }
  })
}

test "a plan is for today unless it's told a night, which may be any date" {
  with_december(() => {
    today = owner().post("/price-plan", "\{}")
    expect today.text_at("night") == "2027-03-01" and today.text_at("month") == "2027-02"
    expect owner().post("/price-plan", "").body == today.body
    expect planned(today, "reason") == "not_sold not_sold" and totals(today) == "0 0 0 2"
    expect planned(plan(for_december, "9999-12-31"), "suggested_price") == "33000 18300 55000"
    expect planned(plan(for_december, "2026-11-30"), "gap") == `{reason:no_recipe,night:2026-11-30}`
    expect planned(plan(for_december, "0001-01-01"), "cost") == "null"
    expect planned(plan(night: "0001-02-01"), "id") == ""
  })
}

test "a plan can assume other prices, and saves nothing" {
  with_december(() => {
    before = (december_report().body, plan().body)
    dearer = plan(`"step":500,"inflation":10,"assume":[{"ingredient_id":1,"percent":15}]`)
    expect planned(dearer, "cost") == "14950 2000 24425"
    expect planned(dearer, "target") == "22000 17864 30800"
    expect planned(dearer, "suggested_price") == "37000 20000 61500"
    expect totals(dearer) == "406000 341650 462350 0"

    cheaper = plan(
      `"assume":[{"ingredient_id":1,"unit_price":18000},{"ingredient_id":2,"unit_price":4000}]`
    )
    expect planned(cheaper, "cost") == "9000 2000 15500"
    expect planned(cheaper, "suggested_price") == "30000 18300 50000"
    expect cheaper.json_at("stale") == "[]"
    expect (december_report().body, plan().body) == before
  })
}

test "a plan's assumptions don't reach the past, even on a night that had sales" {
  with_december(() => {
    guess = each(`"percent":100`, `"unit_price":40000`)
    reply = plan("{for_december},\"assume\":[\{\"ingredient_id\":1,{guess}}]", "2026-12-05")
    expect planned(reply, "cost") == "20000 2000 32000"
    expect planned(reply, "past_margin") == "20000 15000 28000"
    expect planned(reply, "target") == "20000 16240 28000"
  })
}

test "a plan lists the prices that its rows use and that are over 30 days old" {
  with_december(() => {
    _ = buy(owner(), new_ingredient("Unused"), "2026-01-01", 1, 1)
    expect plan(for_december, "2026-12-31").json_at("stale") == "[]"
    expect plan(for_december, "2027-01-01").json_at("stale") == "[1,2]"
    expect plan(`"assume":[{"ingredient_id":2,"percent":0}]`).json_at("stale") == "[2]"

    // Once Pollo is dropped, only December's platter has chicken.
    dropped = `{"dish_id":2,"first_night":"2027-01-01","last_night":null}`
    expect owner().post("/absences", dropped).status() == 201
    expect plan().json_at("stale") == "[2]" and plan(`"month":"2026-11"`).json_at("stale") == "[]"
  })
}

test "a platter's price is its highest on the last night it was charged for, even after the plan's" {
  with_december(() => {
    expect planned(plan(for_december, "2026-12-31"), "suggested_price") == "30000 18300 50000"
    sell("2027-01-02", [platter_line(1, 1, 60_000)])
    sell("2027-01-03", [platter_line(1, 1, 55_050)])
    sell("2027-01-03", [platter_line(1, 1, 52_000)])

    reply = plan()
    expect planned(reply, "sold") == "10 10 2" and planned(reply, "margin") == "17000 15000 28045"
    expect planned(reply, "price") == "30000 17000 55050"
    expect planned(reply, "suggested_price") == "33000 18300 55050"
    expect planned(plan(for_december, "2026-12-31"), "price") == "30000 17000 55050"
  })
}

fn platter_prices(reply: Reply) -> Text {
  in_short("{reply.json_at("platters.0.price")} {reply.json_at("platters.0.suggested_price")}")
}

test "a platter on the house doesn't cut its price, but a cheaper one does" {
  with_platter(() => {
    sell("2026-12-05", [platter_line(1, 10, 40_000)])
    sell("2026-12-20", [platter_line(1, 10, 50_000)])
    sell("2027-01-02", [platter_line(1, 1, 0)])
    reply = plan(night: "2027-01-07")
    expect platter_prices(reply) == "50000 50000" and reply.json_at("totals.now") == "600000.00"

    sell("2027-01-03", [platter_line(1, 1, 48_000)])
    expect platter_prices(plan(night: "2027-01-07")) == "48000 48000"
  })
}

test "a platter that's discounted to nothing still sets its price" {
  with_platter(() => {
    sell("2026-12-05", [platter_line(1, 10, 50_000)])
    sell("2027-01-02", [platter_line(1, 1, 55_000)], discount: 55_000)
    expect platter_prices(plan(night: "2027-01-07")) == "55000 55000"
  })
}

test "a platter that was only given away in the month has its earlier price, or else 0" {
  with_platter(() => {
    sell("2027-01-02", [platter_line(1, 2, 0)])
    given = plan(night: "2027-02-01")
    expect planned(given, "sold") == "0 0 2" and planned(given, "past_margin") == "null null -20000"
    expect platter_prices(given) == "0 20100"

    sell("2026-12-20", [platter_line(1, 10, 50_000)])
    expect platter_prices(plan(night: "2027-02-01")) == "50000 50000"
  })
}

// The plan's month is January.
table Night   | date: Str {
  long_before | "2026-12-01"
  just_before | "2026-12-31"
  first       | "2027-01-01"
  last        | "2027-01-31"
  after       | "2027-02-01"
}

table Charge | pesos: Pesos {
  gift       | 0
  centavo    | 0.01
  usual      | 50_000
}

type PlatterId = Int where 1 <= it <= 2
data Ticket { night: Night, platter: PlatterId, charge: Charge }

test "a platter's price is the highest of the last night when it was charged for" (
  tickets: [Ticket; 8],
) {
  set_time_limit(5m)
  with_platter(() => {
    expect post_platter([(2, 2)]).status() == 201
    var rung_up = Set<(Int, Str, Pesos)>()
    for ticket in tickets {
      (id, night, pesos) = (Int(ticket.platter), ticket.night.date, ticket.charge.pesos)
      if rung_up.has((id, night, pesos)) { continue }
      rung_up.add((id, night, pesos))
      sell(night, [platter_line(id, 1, pesos)])

      var prices: List<Pesos> = [30_000, 17_000]
      for platter in 1..=2 {
        own = rung_up.keys().filter(sale => sale.0 == platter)
        if not own.any(sale => sale.1.starts_with("2027-01")) { continue }
        prices.push(own.filter(sale => sale.2 > 0).max()?.2 else 0)
      }

      expect planned(plan(night: "2027-02-01"), "price")
        == in_short(prices.map(price => "{price}").join(" "))
    }
  })
}

test "an uncosted dish and its platter get no suggestion, and are left out of the totals" {
  with_december(() => {
    _ = put_recipe(owner(), 2, "2027-01-04", [(new_ingredient("Matambre", true), 0.5)])
    reply = plan()
    gap = `{reason:no_price,night:2027-01-05,ingredient_id:3}`
    expect planned(reply, "reason") == "null uncosted uncosted"
    expect planned(reply, "gap") == "null {gap} {gap}"
    expect planned(reply, "past_margin") == "20000 15000 28000"
    expect planned(reply, "price") == "30000 17000 50000"
    for field in ["cost", "margin", "target", "suggested_price", "suggested_margin"] {
      expect planned(reply, field).ends_with("000 null null")
    }

    expect totals(reply) == "200000 170000 200000 2"

    // Only a unit price supplies a price, and nothing supplies a yield.
    expect planned(plan(`"assume":[{"ingredient_id":3,"percent":5}]`), "gap") == "null {gap} {gap}"
    priced = `"assume":[{"ingredient_id":3,"unit_price":8000}]`
    expect planned(plan(priced), "gap") == "null {gap} {gap}".replace("no_price", "no_yield")
    _ = butcher(owner(), 3, "2027-01-04", 10, 8)
    expect planned(plan(priced), "cost") == "13000 5000 24500"
    expect planned(plan(priced), "suggested_price") == "33000 21300 58400"
  })
}

test "dishes that lost money, were given away or didn't sell" {
  with_december(() => {
    sides = new_section("Guarniciones")
    for name in ["Papas", "Puré", "Ensalada"] { add_dish_of(2, name, 1_500, 0.5, sides) }
    sell("2026-12-05", [dish_line(3, 4, 1_500)])
    sell("2026-12-05", [dish_line(4, 1, 1_500)], discount: 1_500)

    reply = plan()
    expect planned(reply, "past_margin") == "20000 15000 -500 -2000 null 28000"
    expect planned(reply, "margin") == "17000 15000 -500 -2000 -500 23500"
    expect planned(reply, "target") == "20000 16240 0.01 0.01 null 28000"
    expect planned(reply, "suggested_price") == "33000 18300 2100 null null 55000"
    expect planned(reply, "reason") == "null null null out_of_reach not_sold null"
    expect totals(reply) == "404000 365000 419400 2"

    // Only the last of these has dropped its dish by the 5th.
    for absence in [
      `{"dish_id":2,"first_night":"2027-01-05","last_night":"2099-01-01"}`,
      `{"dish_id":3,"first_night":"2027-01-05","last_night":null,"shift":"lunch"}`,
      `{"dish_id":4,"first_night":"2027-01-06","last_night":null}`,
      `{"dish_id":5,"first_night":"2027-01-05","last_night":null}`,
    ] {
      expect owner().post("/absences", absence).status() == 201
    }

    expect planned(plan(), "name") == "Bife Pollo Papas Puré Parrillada"
  })
}

test "a dish that's a plowhorse by selling out has its section's average as its target" {
  with_grill(() => {
    add_dish_of(1, "Mollejas", 30_000, quantity: 2)
    sold_out = `{"dish_id":3,"first_night":"2026-12-02","last_night":"2026-12-02"}`
    expect owner().post("/absences", sold_out).status() == 201
    dine(2, [10, 10, 19])
    dine(3, [10, 10, 1])
    expect reported("name class popularity services_available")
      .ends_with("Mollejas plowhorse 100.0 2")
    expect december_report().json_at("sections.0.average_margin") == "14000.00"

    reply = plan(night: "2027-01-07")
    expect reply.json_at("dishes.2.target") == "14000.00"
    expect reply.json_at("dishes.2.suggested_price") == "34000.00"
  })
}

test "an endless absence for each shift doesn't drop a dish, but one with no shift does" {
  with_grill(() => {
    dine(5, [10, 10])
    endless = `"dish_id":2,"first_night":"2027-01-01","last_night":null`
    for shift in ["lunch", "dinner"] {
      expect owner().post("/absences", "\{{endless},\"shift\":\"{shift}\"}").status() == 201
    }

    expect planned(plan(night: "2027-01-07"), "suggested_price") == "30000 21000"

    expect owner().post("/absences", "\{{endless}}").status() == 201
    expect planned(plan(night: "2027-01-07"), "name") == "Bife"
  })
}

test "a plan's prices can be set as a new menu, which changes no check or report" {
  with_december(() => {
    platter_check = "/checks/platters"
    before = (owner().get(platter_check).json_at("parts"), december_report().body)
    for _ in 0..2 {
      expect post_menu("2099-01-01", [(1, 33_000), (2, 18_300)]).status() == 204
    }

    for id in [1, 2] {
      expect owner().get("/dishes/{id}/prices").int_at("items.size") == 2
    }

    expect (owner().get(platter_check).json_at("parts"), december_report().body) == before

    reply = plan(for_december, "2099-01-01")
    expect planned(reply, "price") == "33000 18300 50000"
    expect planned(reply, "suggested_price") == "33000 18300 55000"
    expect totals(reply) == "406000 410000 419000 0"
  })
}

test "a plan that overlaps a new menu and an upload sees all of the menu or none of it" {
  with_december(() => {
    first = each(0..3)
    tasks.each_index(3, task => match (task + first) % 3 {
      0 => {
        expect post_menu("2099-01-01", [(1, 33_000), (2, 18_300)]).status() == 204
      }
      1 => sell("2027-03-01", [dish_line(1, 1, 30_000)])
      else => for _ in 0..3 {
        expect planned(plan(for_december, "2099-01-01"), "price") is "30000 17000 50000"
          | "33000 18300 50000"
      }
    })
  })
}

test "the staff can't make a plan or set a menu" {
  with_december(() => {
    menu = `{"since":"2099-01-01","prices":[{"dish_id":1,"price":1}]}`
    for role in ["buyer", "cook", "cashier"] {
      client = hire(role)
      expect client.post("/price-plan", "\{}").status() == 403
      expect client.post("/prices", menu).status() == 403
    }
  })
}

fn expect_refused(reply: Reply, field: Str) {
  expect reply.status() == 400 and reply.text_at("field") == field
}

test "a plan's bad input is named" {
  with_december(() => {
    for value in ["0", "0.001", "10000.01"] { expect_refused(plan("\"step\":{value}"), "step") }
    for value in ["-1", "0.001", "1000.01"] {
      expect_refused(plan("\"inflation\":{value}"), "inflation")
    }

    for month in ["2026-13", "0000-12"] { expect_refused(plan("\"month\":\"{month}\""), "month") }
    for night in ["2027-02-30", "0000-01-01"] { expect_refused(plan(for_december, night), "night") }
    expect_refused(plan(night: "0001-01-31"), "month")

    beef = `{"ingredient_id":1,"percent":1}`
    for (guess, field) in [
      (`{"ingredient_id":2,"percent":-100}`, ".percent"),
      (`{"ingredient_id":2,"percent":1000.01}`, ".percent"),
      (`{"ingredient_id":2,"percent":1.001}`, ".percent"),
      (`{"ingredient_id":2,"unit_price":0}`, ".unit_price"),
      (`{"ingredient_id":99,"percent":1}`, ".ingredient_id"),
      (`{"ingredient_id":1,"unit_price":1}`, ".ingredient_id"),
      (`{"ingredient_id":2,"percent":1,"unit_price":1}`, ""),
      (`{"ingredient_id":2}`, ""),
    ] {
      expect_refused(plan("\"assume\":[{beef},{guess}]"), "assume[1]{field}")
    }

    expect_refused(plan("\"assume\":[{"{beef},".repeat(500)}{beef}]"), "assume")
  })
}
