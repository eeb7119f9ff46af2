import keys
import server/scenarios { Reply }
import ./replies { column }
import ./scenes {
  add_dish_of, butcher, buy, december, december_report, new_dish, new_ingredient, new_section,
  owner, post_platter, put_recipe, report_for, reported, with_grill, with_server,
  with_vacio_and_asado,
}
import ./till { dine, dish_lines, platter_line, sell }

with scenarios, Keys, keys.KeyChecks = scenes.test_keys()

// Dishes 1 to 4 are on the grill at 100 each, and 5 is a dessert. Each is half a kilo of the cut
// with the same id, which yields half its weight. So a plate costs the price of a kilo.
fn with_menu(scene: fn()) {
  with_server(() => {
    (grill, desserts) = (new_section("Parrilla"), new_section("Postres"))
    menu: List<(Int, Str, Pesos)> = [
      (grill, "Bife", 20),
      (grill, "Asado", 70),
      (grill, "Mollejas", 10),
      (grill, "Riñones", 80),
      (desserts, "Flan", 99),
    ]
    for (section, name, cost) in menu {
      (dish, cut) = (new_dish(section, name, 100), new_ingredient(name, true))
      _ = put_recipe(owner(), dish, "2027-01-01", [(cut, 0.5)])
      _ = buy(owner(), cut, "2026-12-20", 1, cost)
      _ = butcher(owner(), cut, "2026-12-20", 2, 1)
    }

    scene()
  })
}

// Uploads one check for the service, with `counts[0]` of dish 1 and so on, at 100 each.
fn serve(night: Str, counts: [Int], shift: Str = "dinner") {
  sell(night, dish_lines(counts, [100, 100, 100, 100, 100]), shift: shift)
}

// Returns one field of each dish on the grill.
fn grill(report: Reply, field: Str) -> Text { column(report, "sections.0.dishes", field) }

test "the owner is told what to keep, reprice, promote and drop, within each section" {
  with_menu(() => {
    serve("2027-02-01", [20, 20, 3, 2, 1])
    serve("2027-02-28", [20, 20, 2, 3])
    serve("2027-01-31", [0, 0, 500])
    serve("2027-03-01", [0, 0, 0, 500])

    february = report_for("2027-02")
    expect february.int_at("services") == 2
    expect grill(february, "advice") == "keep reprice promote drop"
    expect grill(february, "popularity") == "177.7 177.7 22.2 22.2"
    expect grill(february, "cost") == "800.00 2800.00 50.00 400.00"
    expect grill(february, "margin_per_portion") == "80.00 30.00 90.00 20.00"
    expect february.json_at("sections.0.average_margin") == "55.00"
    expect february.text_at("sections.1.dishes.0.class") == "star"
    expect grill(owner().get("/report"), "portions") == "0.00 0.00 0.00 500.00"
  })
}

test "a rise in prices reaches the sales from its day on, and none before" {
  with_menu(() => {
    for night in ["2027-01-31", "2027-02-09", "2027-02-10"] { serve(night, [10, 10]) }
    january = report_for("2027-01").body
    _ = buy(owner(), 1, "2027-02-10", 1, 50)
    _ = butcher(owner(), 2, "2027-02-11", 10, 1)
    expect report_for("2027-01").body == january
    expect grill(report_for("2027-02"), "cost") == "700.00 1400.00 0.00 0.00"
    expect report_for("2027-02").json_at("sections.0.dishes.0.latest")
      == `{"night":"2027-02-10","menu_price":100.00,"plate_cost":50.00}`
  })
}

test "a dish with an uncosted ingredient has no class until that's entered" {
  with_menu(() => {
    serve("2027-02-10", [10, 10, 10, 10])
    truffle = new_ingredient("Trufa")
    _ = put_recipe(owner(), 1, "2027-02-01", [(1, 0.5), (truffle, 0.001)])
    _ = buy(owner(), truffle, "2027-02-11", 1, 70_000)

    february = report_for("2027-02")
    expect grill(february, "class") == "null plowhorse star plowhorse"
    expect grill(february, "unclassified") == "uncosted null null null"
    expect grill(february, "cost") == "null 700.00 100.00 800.00"
    expect february.json_at("sections.0.average_margin") == "46.67"
    expect february.json_at("sections.0.dishes.0.gap")
      == `{"reason":"no_price","night":"2027-02-10","ingredient_id":6}`

    _ = buy(owner(), truffle, "2027-02-10", 1, 70_000)
    expect grill(report_for("2027-02"), "class") == "plowhorse plowhorse star plowhorse"
  })
}

test "a dish that's only served at lunch is only judged by lunches" {
  with_menu(() => {
    serve("2027-02-10", [5, 5, 5, 5], "lunch")
    serve("2027-02-10", [50, 50, 0, 50])
    expect grill(report_for("2027-02"), "class") == "star plowhorse puzzle plowhorse"

    absence = `{"dish_id":3,"first_night":"2027-01-01","last_night":null,"shift":"dinner"}`
    expect owner().post("/absences", absence).status() == 201
    february = report_for("2027-02")
    expect grill(february, "class") == "star plowhorse star plowhorse"
    expect grill(february, "services_available") == "2 2 1 2"
    expect grill(february, "popularity") == "100.0 100.0 100.0 100.0"
  })
}

test "a platter's parts count as sales of their dishes" {
  with_menu(() => {
    _ = post_platter([(1, 0.5), (3, 1.5)])
    sell("2027-02-10", [platter_line(1, 2, 150)], discount: 20)
    expect grill(report_for("2027-02"), "portions") == "1.00 0.00 3.00 0.00"
    expect grill(report_for("2027-02"), "revenue") == "70.00 0.00 210.00 0.00"
  })
}

test "a month with no checks has no dishes" {
  with_menu(() => {
    expect report_for("9999-12").json_at("sections.0")
      == `{"id":1,"name":"Parrilla","average_margin":null,"dishes":[]}`
    expect report_for("2027-13").status() == 400
  })
}

test "the report lists the dishes that have changed class since the month before" {
  with_menu(() => {
    serve("2027-01-31", [40, 40, 5, 5])
    serve("2027-02-01", [40, 40, 5, 5])
    expect report_for("2027-01").json_at("changes") == "[]"
    expect report_for("2027-02").json_at("changes") == "[]"

    // The best seller's meat goes up, and the kidneys gain an ingredient with no price.
    _ = buy(owner(), 1, "2027-02-01", 1, 75)
    _ = put_recipe(owner(), 4, "2027-02-01", [(new_ingredient("Jerez"), 0.1)])
    february = report_for("2027-02")
    expect february.int_at("changes.size") == 2
    expect february.json_at("changes.0")
      == `{"dish_id":1,"name":"Bife","from":"star","to":"plowhorse"}`
    expect february.json_at("changes.1") == `{"dish_id":4,"name":"Riñones","from":"dog","to":null}`
  })
}

test "gaining a class is a change, but coming or going isn't" {
  with_menu(() => {
    // The sirloin is new in February, the ribs are dropped, and the flan's vanilla gets a price.
    for absence in [
      `{"dish_id":1,"first_night":"2027-01-01","last_night":"2027-01-31"}`,
      `{"dish_id":2,"first_night":"2027-02-01","last_night":null}`,
    ] {
      expect owner().post("/absences", absence).status() == 201
    }

    vanilla = new_ingredient("Vainilla")
    _ = put_recipe(owner(), 5, "2027-01-01", [(vanilla, 1)])
    _ = buy(owner(), vanilla, "2027-02-01", 1, 10)
    serve("2027-01-31", [0, 10, 10, 10, 1])
    serve("2027-02-01", [10, 0, 10, 10, 1])

    february = report_for("2027-02")
    expect grill(report_for("2027-01"), "id") == "2 3 4" and grill(february, "id") == "1 3 4"
    expect february.json_at("changes") == `[{"dish_id":5,"name":"Flan","from":null,"to":"star"}]`
  })
}

test "an uncosted dish's gap is on the first night that it sold, alone or in a platter" {
  with_menu(() => {
    (alone, shared) = each(("2027-02-10", "2027-02-11"), ("2027-02-11", "2027-02-10"))
    _ = post_platter([(1, 1), (2, 1)])
    _ = put_recipe(owner(), 1, "2027-02-01", [(new_ingredient("Trufa"), 1)])
    serve(alone, [1])
    sell(shared, [platter_line(1, 1, 150)])
    expect report_for("2027-02").text_at("sections.0.dishes.0.gap.night") == "2027-02-10"
  })
}

// ## Corrections

test "a dish that's moved to another section is judged there, even in a month that's past" {
  with_grill(() => {
    dine(5, [10, 10])
    expect reported("class") == "star plowhorse"
    expect column(december_report(), "sections", "average_margin") == "16000.00"

    _ = new_section("Aves")
    expect owner().put("/dishes/2", `{"section_id":2,"name":"Pollo"}`).status() == 200
    moved = december_report()
    expect column(moved, "sections.0.dishes", "name class") == "Bife star"
    expect column(moved, "sections.1.dishes", "name class") == "Pollo star"
    expect column(moved, "sections", "average_margin") == "20000.00 12000.00"
  })
}

test "marking a cut, and entering or deleting its yields, reaches the sales that are stored" {
  with_grill(() => {
    dine(5, [10, 10])
    expect owner().put("/ingredients/1", `{"name":"Beef","is_cut":true}`).status() == 200
    expect reported("unclassified") == "uncosted null"
    expect december_report().json_at("sections.0.dishes.0.gap")
      == `{"reason":"no_yield","night":"2026-12-05","ingredient_id":1}`

    expect butcher(owner(), 1, december(1), 10, 8).status() == 201
    expect reported("cost class") == "125000.00 star, 50000.00 plowhorse"

    second = butcher(owner(), 1, december(4), 10, 5).int_at("id")
    expect reported("cost class") == "200000.00 plowhorse, 50000.00 star"

    expect owner().delete("/yields/{second}").status() == 204
    expect reported("cost class") == "125000.00 star, 50000.00 plowhorse"
  })
}

// ## Rising costs

test "a dish isn't kept once its cost overtakes its share of a platter" {
  cases: List<(Pesos, Str, Str)> = [
    (17_000, "plowhorse", "9800.00 4000.00"),
    (16_000, "plowhorse", "9900.00 4000.00"),
    (15_999.99, "star", "9900.00 4000.00"),
  ]
  with_vacio_and_asado(() => {
    (late_cost, class, margins) = cases[each(0..cases.size)]
    _ = buy(owner(), 2, december(2), 1, 20_000)
    _ = buy(owner(), 1, december(20), 1, late_cost)
    sell(december(5), [platter_line(1, 9, 40_000)])
    sell(december(20), [platter_line(1, 1, 40_000)])
    expect reported("margin_per_portion") == margins
    expect december_report().json_at("sections.0.average_margin")
      == if late_cost == 17_000 { "6900.00" } else { "6950.00" }
    expect reported("class") == "{class} plowhorse"
  })
}

// ## Dishes that sell out

// Returns December's report. The mollejas are absent from the 2nd to `last_night`, which is JSON.
// They sell `early` a night until the 10th and `late` on the 11th, beside 10 of each other dish.
fn sell_mollejas(last_night: Str, early: Int, late: Int) -> Reply {
  add_dish_of(1, "Mollejas", 30_000)
  absence = "\{\"dish_id\":3,\"first_night\":\"2026-12-02\",\"last_night\":{last_night}}"
  expect owner().post("/absences", absence).status() == 201
  for day in 2..=11 {
    dine(day, [10, 10, if day < 11 { early } else { late }])
  }

  december_report()
}

test "a best seller isn't called unpopular because it sells out" {
  with_grill(() => {
    december = sell_mollejas(`"2026-12-10"`, 20, 1)
    expect grill(december, "class") == "star plowhorse star"
    expect grill(december, "popularity") == "104.4 104.4 142.5"
    expect grill(december, "services_available") == "10 10 10"
  })
}

test "a dish that's popular anyway isn't judged by the nights when it ran out" {
  with_grill(() => {
    december = sell_mollejas(`"2026-12-10"`, each(1, 20), 10)
    expect grill(december, "popularity") == "100.0 100.0 100.0"
    expect grill(december, "services_available") == "10 10 1"
  })
}

test "a dish that's always absent is only classed if it sells well, and has no row in a plan" {
  with_grill(() => {
    (nightly, class, why_not, popularity, services) =
      each((1, "null", "never_available", "null", 0), (20, "star", "null", "150.0", 10))
    december = sell_mollejas("null", nightly, nightly)
    expect grill(december, "class") == "star plowhorse {class}"
    expect grill(december, "unclassified") == "null null {why_not}"
    expect grill(december, "popularity") == "100.0 100.0 {popularity}"
    expect grill(december, "services_available") == "10 10 {services}"
    expect owner().post("/price-plan", `{"night":"2027-01-07"}`).int_at("dishes.size") == 2
  })
}

// ## Old prices

fn stale() -> Text { december_report().json_at("stale") }

test "a report lists a price that was over 30 days old when a dish sold, or on its latest night" {
  with_grill(() => {
    expect owner().delete("/purchases/1").status() == 204
    _ = buy(owner(), 1, "2026-11-01", 1, 10_000)
    dine(1, [1])
    expect stale() == "[]"

    dine(2, [0, 1])
    expect stale() == "[1]" and grill(december_report(), "cost") == "10000.00 5000.00"

    _ = buy(owner(), 1, "2026-12-03", 1, 10_000)
    dine(4, [0, 1])
    expect stale() == "[]"

    dine(2, [1])
    expect stale() == "[1]" and report_for("2027-01").json_at("stale") == "[]"
  })
}

test "each old price is listed once and in order, if a dish in the report used it" {
  with_grill(() => {
    for name in ["Sal", "Carbón", "Ají", "Orégano"] {
      _ = buy(owner(), new_ingredient(name), "2026-01-01", 1, 1)
    }

    // The truffle has no price, so Bife is uncosted. The chili has left its recipe by the 5th, and
    // only a dropped dish has oregano.
    _ = put_recipe(owner(), 1, "2026-12-01", [(5, 1)])
    _ = put_recipe(owner(), 1, "2026-12-05", [(4, 1), (new_ingredient("Trufa"), 1)])
    _ = put_recipe(owner(), 2, "2026-12-01", [(2, 1), (3, 1), (4, 1)])
    add_dish_of(6, "Mollejas", 30_000)
    dropped = `{"dish_id":3,"first_night":"2026-12-01","last_night":null}`
    expect owner().post("/absences", dropped).status() == 201
    for day in [5, 6] { dine(day, [1, 1]) }
    expect stale() == "[3,4]"
  })
}
