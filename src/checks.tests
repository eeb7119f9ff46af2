// Reading stored checks, and the numbers that they may have. The other tests are in checks/.
import json
import keys
import server/scenarios
import ./checks/dinners { dinner, numbered, numbers, saved_sales, with_february_menu }
import ./older_builds { with_upgrade_from }
import ./scenes { hire, owner }
import ./till { post_checks }

with scenarios, Keys, keys.KeyChecks = scenes.test_keys()

test "a stored check is shown with its parts" {
  with_february_menu(() => {
    cashier = hire("cashier")
    _ = post_checks(cashier, [numbered("3/77"), dinner.replace("02-14", "02-20")])
    expect cashier.get("/checks?night=2027-02-14").json_at("items")
      == `[{"number":"3/77","night":"2027-02-14","shift":"dinner","total":150.00}]`

    shown = cashier.get("/checks/3%2F77")
    expect shown.json_at("parts.1") == `{"line":0,"dish_id":2,"portions":2.00,"revenue":39.70}`
    expect post_checks(cashier, [shown.json_at("check")]).int_at("already_stored") == 1
    expect cashier.get("/checks/A-9").status() == 404
  })
}

test "a number that couldn't be put in a path is refused" {
  with_february_menu(() => {
    reply = post_checks(hire("cashier"), [numbered(each(".", "..", "3/../77"))])
    expect reply.status() == 400 and reply.text_at("field") == "checks[0].number"
  })
}

// The numbers have each punctuation mark beside dots, and each short mix of those that split a
// path.
test "a number is accepted exactly when the owner could then see and delete its check" {
  set_time_limit(5m)
  marks = ["", ".", "/", "\\", ";", "a"]
  var numbers = Set.of(marks.flat_map(a => marks.flat_map(b => marks[1..].map(c => "{a}{b}{c}"))))
  for mark in "!\"#$%&'()*+,-/:;<=>?@[\\]^_`\{|}~".chars {
    numbers.extend(["..{mark}a", "a{mark}..", "a{mark}.{mark}a"])
  }

  with_february_menu(() => {
    for number in numbers {
      path = "/checks/{number.percent_encode()}"
      is_reachable = owner().get(path).status() == 404
      uploaded = post_checks(owner(), [dinner.replace(`"A-1"`, json.quote(number))])
      expect (number, uploaded.status()) == (number, if is_reachable { 200 } else { 400 })
      if is_reachable {
        expect owner().get(path).text_at("check.number") == number
        expect owner().delete(path).status() == 204
      }
    }

    expect saved_sales().is_empty()
  })
}

test "a check that an older build stored under such a number can now be seen and deleted" {
  stored: Sql = """
    insert into section values (1, 'Parrilla', 'parrilla');
    insert into dish values (1, 1, 'Vacío', 'vacío');
    with added as (
      insert into guest_check
      select number, '2027-02-14', 'dinner', '[\{"dish_id":1,"quantity":1,"unit_price":9}]', 0, 9
      from unnest(array['..', '3/./77', 'a;.', '.' || chr(92) || 'b', '1.5/...']) number
      returning number)
    insert into sale select number, 0, 1, 1, 9 from added
    """
  with_upgrade_from(:took_unreachable_numbers, stored, () => {
    listed = owner().get("/checks")
    expect listed.int_at("items.size") == 5 and listed.contains(`"1.5/..."`)
    for at in 0..5 {
      path = "/checks/{listed.text_at("items.{at}.number").percent_encode()}"
      expect owner().get(path).json_at("parts.0.revenue") == "9.00"
      expect owner().delete(path).status() == 204
    }
  })
}
