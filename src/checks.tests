import json
import keys
import tasks
import server/db { Schema }
import server/scenarios
import server/test_db
import ./database
import ./main
import ./scenes { hire, new_dish, new_section, owner, post_platter, set_price, with_server }
import ./till { post_checks }

with scenarios, Keys, keys.KeyChecks = scenes.test_keys()

// Platter 1 is half a portion of dish 1, whose price doubles on 15 February, and two of dish 2.
fn with_menu(scene: fn()) {
  with_server(() => {
    grill = new_section("Parrilla")
    (flank, sausage) = (new_dish(grill, "Vacío", 100), new_dish(grill, "Chorizo", 25))
    set_price(flank, "2027-02-15", 200)
    expect post_platter([(flank, 0.5), (sausage, 2)]).status() == 201
    scene()
  })
}

const dinner: Str = """
  \{"number":"A-1","night":"2027-02-14","shift":"dinner","discount":20,"total":150,"lines":[
    \{"platter_id":1,"quantity":1,"unit_price":90},
    \{"dish_id":1,"quantity":1,"unit_price":100,"discount":20}]}
  """

fn numbered(number: Str) -> Text { dinner.replace("A-1", number) }

fn saved_sales() -> List<Text> {
  test_db.rows(
    "select concat_ws(' ', check_number, line, dish_id, portions, revenue) from sale order by 1"
  ).map(row => row[0] else panic("it's never null"))
}

test "a platter is spread by the menu prices of its own night" {
  with_menu(() => {
    later = numbered("A-2").replace("02-14", "02-15")
    expect post_checks(hire("cashier"), [later, dinner]).body
      == `{"added":2,"already_stored":0,"deleted":0}`
    expect saved_sales() == [
      "A-1 0 1 0.50 39.71",
      "A-1 0 2 2.00 39.70",
      "A-1 1 1 1.00 70.59",
      "A-2 0 1 0.50 52.94",
      "A-2 0 2 2.00 26.47",
      "A-2 1 1 1.00 70.59",
    ]
  })
}

test "a check that's sent again is counted once, and another can't take its number" {
  with_menu(() => {
    cashier = hire("cashier")
    expect post_checks(cashier, [dinner, dinner]).body
      == `{"added":1,"already_stored":1,"deleted":0}`
    expect post_checks(cashier, [dinner]).body == `{"added":0,"already_stored":1,"deleted":0}`
    expect post_checks(cashier, [numbered("A-2"), dinner]).body
      == `{"added":1,"already_stored":1,"deleted":0}`

    clash = post_checks(cashier, [numbered("A-3"), dinner.replace("dinner", "lunch")])
    expect clash.status() == 409 and clash.text_at("field") == "checks[1].number"
    expect saved_sales().size == 6
  })
}

test "one bad check stops the whole upload, and the reply points to it" {
  with_menu(() => {
    cashier = hire("cashier")
    for (good, bad, field) in [
      (`"total":150`, `"total":150.01`, "total"),
      (`"total":150`, `"total":150.001`, "total"),
      (`"discount":20}`, `"discount":101}`, "lines[1].discount"),
      (`"dish_id":1`, `"dish_id":9`, "lines[1].dish_id"),
      (`"dish_id":1`, `"dish_id":1,"platter_id":1`, "lines[1]"),
      (`"dish_id":1,`, "", "lines[1]"),
      (`"platter_id":1`, `"platter_id":9`, "lines[0].platter_id"),
      (`"quantity":1`, `"quantity":0`, "lines[0].quantity"),
      ("2027-02-14", "2026-12-31", "lines[0].platter_id"),
      ("2027-02-14", "2027-03-02", "night"),
      ("A-1", "A-1 ", "number"),
    ] {
      reply = post_checks(cashier, [numbered("A-0"), dinner.replace(good, bad)])
      expect reply.status() == 400 and reply.text_at("field") == "checks[1].{field}"
    }

    expect saved_sales().is_empty()
  })
}

test "cashiers who upload the same checks at once add them once" {
  with_menu(() => {
    cashiers = [hire("cashier"), hire("cashier"), hire("cashier")]
    added = tasks.map_index(
      3,
      i => post_checks(cashiers[i], [numbered("B-{i}"), dinner, numbered("B-{2 - i}")])
        .int_at("added"),
    )
    expect added.sum() == 4 and saved_sales().size == 12
  })
}

test "an upload is whole and counted once, whatever fails" {
  set_time_limit(5m)
  with_menu(() => {
    (cashier, both) = (hire("cashier"), [numbered("A-1"), numbered("A-2")])
    first = simulate(() => post_checks(cashier, both))
    count = saved_sales().size
    expect count == 6 or (count == 0 and first.end is not :status(200))
    expect post_checks(cashier, both).status() == 200
    expect saved_sales().size == 6
  })
}

test "a stored check is shown with its parts" {
  with_menu(() => {
    cashier = hire("cashier")
    _ = post_checks(cashier, [numbered("3/77"), dinner.replace("02-14", "02-20")])
    expect cashier.get("/checks?night=2027-02-14").json_at("items")
      == `[{"number":"3/77","night":"2027-02-14","shift":"dinner","total":150.00}]`

    shown = cashier.get("/checks/3%2F77")
    expect shown.json_at("parts.1") == `{"line":0,"dish_id":2,"portions":2.00,"revenue":39.70}`
    expect post_checks(cashier, [shown.json_at("check")]).int_at("already_stored") == 1
    expect cashier.get("/checks/A-9").status() == 404
  })
}

test "only the owner deletes a check, which makes way for a corrected one" {
  with_menu(() => {
    cashier = hire("cashier")
    _ = post_checks(cashier, [dinner])
    expect cashier.delete("/checks/A-1").status() == 403
    expect owner().delete("/checks/A-1").status() == 204
    expect saved_sales().is_empty()
    expect post_checks(cashier, [dinner.replace("dinner", "lunch")]).int_at("added") == 1
  })
}

test "the database refuses parts that don't add up to their check" {
  with_menu(() => {
    _ = post_checks(owner(), [dinner])
    before = saved_sales()
    with db.Pool = db.new_pool(), db.Db = test_db.of_scene() {
      expect db.execute(
        "update sale set revenue = revenue + 0.01 where line = 1"
      ) fails error.Error { status: 500, .. }
      expect db.execute("delete from sale") fails error.Error { status: 500, .. }
      expect db.execute("update sale set revenue = revenue") == 3
    }

    expect saved_sales() == before
  })
}

test "the database refuses to delete a check without remembering that very version" {
  with_menu(() => {
    _ = post_checks(owner(), [dinner])
    _ = owner().delete("/checks/A-1")
    _ = post_checks(owner(), [dinner.replace("dinner", "lunch")])
    with db.Pool = db.new_pool(), db.Db = test_db.of_scene() {
      expect db.execute("delete from guest_check") fails error.Error { status: 500, .. }
    }

    expect saved_sales().size == 3
  })
}

test "a check that's sent again after its prices were corrected isn't saved again" {
  with_menu(() => {
    _ = post_checks(owner(), [dinner])
    before = saved_sales()
    set_price(1, "2027-01-01", 900)
    expect owner().delete("/dishes/2/prices/2027-01-01").status() == 409
    expect post_checks(owner(), [dinner]).body == `{"added":0,"already_stored":1,"deleted":0}`
    expect saved_sales() == before and before.size == 3
  })
}

test "of two different checks with one number, at most one is saved" {
  with_menu(() => {
    cashiers = [hire("cashier"), hire("cashier")]
    rivals = ["lunch", "dinner"].map(shift => dinner.replace("dinner", shift))
    expect post_checks(cashiers[0], rivals).status() == 409 and saved_sales().is_empty()

    statuses = tasks.map_index(2, i => post_checks(cashiers[i], [rivals[i]]).status())
    expect statuses.sorted() == [200, 409] and saved_sales().size == 3
    expect owner().get("/checks/A-1").text_at("check.shift")
      == if statuses[0] == 200 { "lunch" } else { "dinner" }
  })
}

test "a number that couldn't be put in a path is refused" {
  with_menu(() => {
    reply = post_checks(hire("cashier"), [numbered(each(".", "..", "3/../77"))])
    expect reply.status() == 400 and reply.text_at("field") == "checks[0].number"
  })
}

// The numbers have each punctuation mark beside dots, and each short mix of those that split a
// path.
test "a number is accepted exactly when the owner could then see and delete its check" {
  set_time_limit(5m)
  marks = ["", ".", "/", "\\", ";", "a"]
  var numbers = Set.of(marks.flat_map(a => marks.flat_map(b => marks[1..].map(c => "{a}{b}{c}"))))
  for mark in "!\"#$%&'()*+,-/:;<=>?@[\\]^_`\{|}~".chars {
    numbers.extend(["..{mark}a", "a{mark}..", "a{mark}.{mark}a"])
  }

  with_menu(() => {
    for number in numbers {
      path = "/checks/{number.percent_encode()}"
      is_reachable = owner().get(path).status() == 404
      uploaded = post_checks(owner(), [dinner.replace(`"A-1"`, json.quote(number))])
      expect (number, uploaded.status()) == (number, if is_reachable { 200 } else { 400 })
      if is_reachable {
        expect owner().get(path).text_at("check.number") == number
        expect owner().delete(path).status() == 204
      }
    }

    expect saved_sales().is_empty()
  })
}

test "a check that an older build stored under such a number can now be seen and deleted" {
  stored: Sql = """
    insert into section values (1, 'Parrilla', 'parrilla');
    insert into dish values (1, 1, 'Vacío', 'vacío');
    with added as (
      insert into guest_check
      select number, '2027-02-14', 'dinner', '[\{"dish_id":1,"quantity":1,"unit_price":9}]', 0, 9
      from unnest(array['..', '3/./77', 'a;.', '.' || chr(92) || 'b', '1.5/...']) number
      returning number)
    insert into sale select number, 0, 1, 1, 9 from added
    """
  test_db.run(main.main, database.Migrations.steps[..14], inserts: [stored], () => {
    listed = owner().get("/checks")
    expect listed.int_at("items.size") == 5 and listed.contains(`"1.5/..."`)
    for at in 0..5 {
      path = "/checks/{listed.text_at("items.{at}.number").percent_encode()}"
      expect owner().get(path).json_at("parts.0.revenue") == "9.00"
      expect owner().delete(path).status() == 204
    }
  })
}
