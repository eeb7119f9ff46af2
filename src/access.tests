import keys
import server/access_test { Customer }
import server/request_search
import server/scenarios { anonymous, fill_in_path, served_routes }
import server/test_db
import server/two_worlds
import ./scenes {
  butcher, buy, hire, new_dish, new_ingredient, new_section, owner, post_menu, post_platter,
  put_recipe, set_price, with_server,
}
import ./till { Line, check_json, dish_line, platter_line, post_checks }

with scenarios, Keys, keys.KeyChecks = scenes.test_keys()

const everyone: Str = "buyer cook cashier"

// The routes that some of the staff may call. Every other that the server has is the owner's alone.
const grants: [(Str, Str, Str)] = [
  ("GET", "/sections", everyone),
  ("GET", "/dishes", everyone),
  ("GET", "/dishes/:id/prices", everyone),
  ("GET", "/platters", everyone),
  ("GET", "/ingredients", everyone),
  ("POST", "/ingredients", "buyer cook"),
  ("PUT", "/ingredients/:id", "buyer cook"),
  ("GET POST", "/purchases", "buyer"),
  ("DELETE", "/purchases/:id", "buyer"),
  ("GET POST", "/yields", "cook"),
  ("DELETE", "/yields/:id", "cook"),
  ("GET", "/dishes/:id/recipes", "cook"),
  ("PUT DELETE", "/dishes/:id/recipes/:since", "cook"),
  ("GET", "/absences", everyone),
  ("POST", "/absences", "cook"),
  ("PUT DELETE", "/absences/:id", "cook"),
  ("GET POST", "/checks", "cashier"),
  ("GET", "/checks/:number*", "cashier"),
]

fn is_granted(role: Str, method: Str, pattern: Str) -> Bool {
  grants.any(
    ((methods, granted, roles)) => granted == pattern
      and methods.words().has(method)
      and roles.words().has(role)
  )
}

// A caller is checked before the body is read, so an empty one is enough to tell who gets in.
test "each route lets in its own roles and no others" {
  with_server(() => {
    staff = everyone.words().map(role => (role, hire(role)))
    routes = served_routes()
    for (methods, pattern, _) in grants {
      for method in methods.words() { expect routes.has((method, pattern)) }
    }

    for (method, pattern) in routes {
      if pattern == "/healthz" { continue }
      path = fill_in_path(pattern.replace(":since", "2027-01-01"), ["99"])[0]
      expect (method, path, anonymous().call(method, path, "").status()) == (method, path, 401)
      for_owner = owner().call(method, path, "").status()
      expect for_owner is 200 | 400 | 404
      for (role, client) in staff {
        expected = if is_granted(role, method, pattern) { for_owner } else { 403 }
        expect (role, method, path, client.call(method, path, "").status())
          == (role, method, path, expected)
      }
    }
  })
}

// ## What the staff can learn

fn lunch(number: Str, dish_id: Int) -> Text {
  check_json(number, "2027-03-01", [dish_line(dish_id, 1, 100)], shift: "lunch")
}

// Adds a record of every kind, which make one dish a star this month. Returns it and its cut.
fn add_a_star(name: Str) -> (Int, Int) {
  (dish, cut) = (new_dish(new_section(name), name, 100), new_ingredient(name, true))
  absence = "\{\"dish_id\":{dish},\"first_night\":\"2027-01-05\",\"last_night\":\"2027-01-06\"}"
  expect owner().post("/absences", absence).status() == 201
  expect post_platter([(dish, 2)]).status() == 201
  expect put_recipe(owner(), dish, "2027-01-01", [(cut, 0.5)]).status() == 204
  expect buy(owner(), cut, "2027-01-01", 1, 20).status() == 201
  expect butcher(owner(), cut, "2027-01-01", 2, 1).status() == 201
  expect post_checks(owner(), [lunch(name, dish)]).status() == 200

  // The check needs the first price, so this shows the tests one that can be deleted.
  set_price(dish, "2027-04-01", 110)
  expect owner().delete("/dishes/{dish}/prices/2027-04-01").status() == 204
  set_price(dish, "2027-04-01", 110)
  (dish, cut)
}

// Compares every route's replies to `role`, with and without some records that the other roles
// keep. Each of those makes the star lose money or changes its sales. So this also catches a route
// that's in `grants` but shows too much.
fn check_kept_from(role: Str) {
  two_worlds.run(with_server, worlds => {
    outsider = hire(role)
    (dish, cut) = add_a_star("Bife")
    _ = worlds.secretly(owner: owner(), outsiders: [outsider], () => {
      if role != "buyer" {
        expect buy(owner(), cut, "2027-02-01", 1, 500).status() == 201
      }

      if role != "cashier" {
        expect post_checks(owner(), [lunch("secret", dish)]).status() == 200
      }

      if role != "cook" {
        expect butcher(owner(), cut, "2027-02-01", 50, 1).status() == 201
        expect put_recipe(owner(), dish, "2027-02-01", [(cut, 9)]).status() == 204
      }

      report = owner().get("/report")
      expect report.text_at("sections.0.dishes.0.class") == "plowhorse"
      report
    })
  })
}

test "the buyer learns nothing of yields, recipes, sales or earnings" {
  set_time_limit(10m)
  check_kept_from("buyer")
}

test "the cook learns nothing of purchases, sales or earnings" {
  set_time_limit(10m)
  check_kept_from("cook")
}

test "a cashier learns nothing of purchases, yields, recipes or earnings" {
  set_time_limit(10m)
  check_kept_from("cashier")
}

// ## What the staff can change

fn open_restaurant(name: Str) -> Customer {
  (buyer, cook, cashier) = (hire("buyer"), hire("cook"), hire("cashier"))
  (dish, cut) = add_a_star(name)

  // The tests can't make up a check whose discounts add up, so they copy this one.
  platter = post_platter([(dish, 1.5)]).int_at("id")
  line = Line { ..platter_line(platter, 1, 150), discount: 20 }
  check = check_json("{name}-2", "2027-02-28", [line], discount: 10)
  expect post_checks(cashier, [check]).status() == 200
  expect owner().delete("/checks/{name}-2").status() == 204
  for restore in [false, true] {
    expect post_checks(owner(), [check], restore).status() == 200
  }

  expect owner().patch("/checks/{name}-2", "\{\"number\":\"{name}-3\"}").status() == 204

  // The search may not find a token, a recipe or an absence to change by itself.
  leaver = owner().post("/accounts", `{"name":"Leaver","role":"cook"}`).int_at("id")
  _ = owner().post("/accounts/{leaver}/token", "")
  expect owner().delete("/accounts/{leaver}/token").status() == 204
  expect put_recipe(cook, dish, "2027-06-01", [(cut, 1)]).status() == 204
  expect cook.delete("/dishes/{dish}/recipes/2027-06-01").status() == 204
  absence = "\{\"dish_id\":{dish},\"first_night\":\"2027-06-01\",\"last_night\":null}"
  path = "/absences/{cook.post("/absences", absence).int_at("id")}"
  expect cook.put(path, absence.replace("06-01", "06-02")).status() == 200
  expect cook.delete(path).status() == 204

  sides = new_section("{name}'s extras")
  expect owner().put("/sections/{sides}", "\{\"name\":\"{name}'s sides\"}").status() == 200
  side = new_dish(sides, name, 10)
  expect post_menu("2027-05-01", [(dish, 120), (side, 12)]).status() == 204
  plan = """
    \{"night":"2027-03-01","month":"2027-02","step":5,"inflation":2,
      "assume":[\{"ingredient_id":{cut},"percent":10},
        \{"ingredient_id":{new_ingredient("{name}'s salt")},"unit_price":3}]}
    """
  expect owner().post("/price-plan", plan).status() == 200

  Customer {
    people: [owner(), buyer, cook, cashier],
    never_changes: [
      (
        [buyer, cook, cashier],
        """
          select t::text from account t union all select t::text from section t
          union all select t::text from dish t union all select t::text from menu_price t
          union all select t::text from platter t union all select t::text from platter_part t
          union all select t::text from deleted_check t union all select t::text from check_alias t
          """,
      ),
      ([cook, cashier], "select * from purchase"),
      (
        [buyer, cashier],
        """
          select t::text from yield t union all select t::text from recipe_line t
          union all select t::text from absence t
          """,
      ),
      ([buyer, cook], "select t::text from guest_check t union all select t::text from sale t"),
      ([cashier], "select * from ingredient"),
      ([buyer, cook], "select id from ingredient where id = {cut} and is_cut"),
    ],
  }
}

test "no route lets one of the staff change another's records" {
  set_time_limit(10m)
  access_test.run(with_server, open_restaurant, [:shared("/*")], read_rows: test_db.rows)
}

// The seeds are fixed, since all 128 would take the gate over ten minutes.
test "no generated request makes the server panic or answer 500" {
  set_time_limit(10m)
  request_search.run(with_server, each(0, 1), open_restaurant, requests: 200)
}
