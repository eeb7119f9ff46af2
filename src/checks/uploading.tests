// An upload saves each new check once, with its parts, or else saves nothing.
import error
import keys
import tasks
import server/db
import server/scenarios
import server/test_db
import ../scenes { hire, owner, set_price }
import ../till { post_checks }
import ./dinners { dinner, numbered, saved_sales, with_february_menu }

with scenarios, Keys, keys.KeyChecks = scenes.test_keys()

test "a platter is spread by the menu prices of its own night" {
  with_february_menu(() => {
    later = numbered("A-2").replace("02-14", "02-15")
    expect post_checks(hire("cashier"), [later, dinner]).body
      == `{"added":2,"already_stored":0,"deleted":0}`
    expect saved_sales() == [
      "A-1 0 1 0.50 39.71",
      "A-1 0 2 2.00 39.70",
      "A-1 1 1 1.00 70.59",
      "A-2 0 1 0.50 52.94",
      "A-2 0 2 2.00 26.47",
      "A-2 1 1 1.00 70.59",
    ]
  })
}

test "a check that's sent again is counted once, and another can't take its number" {
  with_february_menu(() => {
    cashier = hire("cashier")
    expect post_checks(cashier, [dinner, dinner]).body
      == `{"added":1,"already_stored":1,"deleted":0}`
    expect post_checks(cashier, [dinner]).body == `{"added":0,"already_stored":1,"deleted":0}`
    expect post_checks(cashier, [numbered("A-2"), dinner]).body
      == `{"added":1,"already_stored":1,"deleted":0}`

    clash = post_checks(cashier, [numbered("A-3"), dinner.replace("dinner", "lunch")])
    expect clash.status() == 409 and clash.text_at("field") == "checks[1].number"
    expect saved_sales().size == 6
  })
}

test "a check that's sent again after its prices were corrected isn't saved again" {
  with_february_menu(() => {
    _ = post_checks(owner(), [dinner])
    before = saved_sales()
    set_price(1, "2027-01-01", 900)
    expect owner().delete("/dishes/2/prices/2027-01-01").status() == 409
    expect post_checks(owner(), [dinner]).body == `{"added":0,"already_stored":1,"deleted":0}`
    expect saved_sales() == before and before.size == 3
  })
}

test "one bad check stops the whole upload, and the reply points to it" {
  with_february_menu(() => {
    cashier = hire("cashier")
    for (good, bad, field) in [
      (`"total":150`, `"total":150.01`, "total"),
      (`"total":150`, `"total":150.001`, "total"),
      (`"discount":20}`, `"discount":101}`, "lines[1].discount"),
      (`"dish_id":1`, `"dish_id":9`, "lines[1].dish_id"),
      (`"dish_id":1`, `"dish_id":1,"platter_id":1`, "lines[1]"),
      (`"dish_id":1,`, "", "lines[1]"),
      (`"platter_id":1`, `"platter_id":9`, "lines[0].platter_id"),
      (`"quantity":1`, `"quantity":0`, "lines[0].quantity"),
      ("2027-02-14", "2026-12-31", "lines[0].platter_id"),
      ("2027-02-14", "2027-03-02", "night"),
      ("A-1", "A-1 ", "number"),
    ] {
      reply = post_checks(cashier, [numbered("A-0"), dinner.replace(good, bad)])
      expect reply.status() == 400 and reply.text_at("field") == "checks[1].{field}"
    }

    expect saved_sales().is_empty()
  })
}

test "the database refuses parts that don't add up to their check" {
  with_february_menu(() => {
    _ = post_checks(owner(), [dinner])
    before = saved_sales()
    with db.Pool = db.new_pool(), db.Db = test_db.of_scene() {
      expect db.execute(
        "update sale set revenue = revenue + 0.01 where line = 1"
      ) fails error.Error { status: 500, .. }
      expect db.execute("delete from sale") fails error.Error { status: 500, .. }
      expect db.execute("update sale set revenue = revenue") == 3
    }

    expect saved_sales() == before
  })
}

test "cashiers who upload the same checks at once add them once" {
  with_february_menu(() => {
    cashiers = [hire("cashier"), hire("cashier"), hire("cashier")]
    added = tasks.map_index(
      3,
      i => post_checks(cashiers[i], [numbered("B-{i}"), dinner, numbered("B-{2 - i}")])
        .int_at("added"),
    )
    expect added.sum() == 4 and saved_sales().size == 12
  })
}

test "of two different checks with one number, at most one is saved" {
  with_february_menu(() => {
    cashiers = [hire("cashier"), hire("cashier")]
    rivals = ["lunch", "dinner"].map(shift => dinner.replace("dinner", shift))
    expect post_checks(cashiers[0], rivals).status() == 409 and saved_sales().is_empty()

    statuses = tasks.map_index(2, i => post_checks(cashiers[i], [rivals[i]]).status())
    expect statuses.sorted() == [200, 409] and saved_sales().size == 3
    expect owner().get("/checks/A-1").text_at("check.shift")
      == if statuses[0] == 200 { "lunch" } else { "dinner" }
  })
}

test "an upload is whole and counted once, whatever fails" {
  set_time_limit(5m)
  with_february_menu(() => {
    (cashier, both) = (hire("cashier"), [numbered("A-1"), numbered("A-2")])
    first = simulate(() => post_checks(cashier, both))
    count = saved_sales().size
    expect count == 6 or (count == 0 and first.end is not :status(200))
    expect post_checks(cashier, both).status() == 200
    expect saved_sales().size == 6
  })
}
