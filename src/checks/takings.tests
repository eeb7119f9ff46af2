// How a menu price that's added, corrected or deleted reaches the checks that are already stored.
import keys
import sql
import tasks
import server/scenarios { Reply }
import ../amounts { Price }
import ../older_builds { with_upgrade_from }
import ../scenes { december, december_report, owner, reported, set_price, with_vacio_and_asado }
import ../till { check_json, dish_line, each_sender, platter_line, post_checks, send }
import ./dinners { check_a, check_b, parts }

with scenarios, Keys, keys.KeyChecks = scenes.test_keys()

// A platter and an Asado, with a discount.
fn mixed_check(number: Str, day: Int) -> Text {
  check_json(number, december(day), [platter_line(1, 1, 40_000), dish_line(2, 1, 30_000)], 7_000)
}

fn delete_price(dish_id: Int, day: Int) -> Reply {
  owner().delete("/dishes/{dish_id}/prices/{december(day)}")
}

test "a corrected menu price reaches stored platters" {
  with_vacio_and_asado(() => {
    set_price(1, december(1), 200_000)
    _ = post_checks(owner(), [check_a(), check_b()])
    expect parts("A") == "34782.61 5217.39" and parts("B") == "34782.61 5217.39"

    set_price(1, december(1), 20_000)
    expect parts("A") == "16000.00 24000.00" and parts("B") == "16000.00 24000.00"
    expect reported("class") == "plowhorse star" and reported("revenue") == "32000.00 48000.00"
    expect send(owner(), [check_a(), check_b()]) == "0 2 0"
  })
}

test "a menu price moves only its own nights' platters, and stays while a check needs it" {
  with_vacio_and_asado(() => {
    _ = post_checks(owner(), [check_a(), check_b()])
    set_price(1, december(10), 45_000)
    expect parts("A") == "16000.00 24000.00" and parts("B") == "24000.00 16000.00"

    refused = delete_price(1, 1)
    expect refused.status() == 409 and refused.text_at("code") == "price_in_use"
    expect owner().get("/dishes/1/prices").int_at("items.size") == 2
    expect delete_price(1, 10).status() == 204
    expect parts("B") == "16000.00 24000.00"
  })
}

test "a corrected menu price leaves each line its share of the discount" {
  with_vacio_and_asado(() => {
    _ = post_checks(owner(), [mixed_check("C", 5)])
    expect parts("C") == "14400.00 21600.00 27000.00"
    set_price(1, december(1), 40_000)
    expect parts("C") == "20571.43 15428.57 27000.00"
  })
}

type Day = Int where 1 <= it <= 3
type DishId = Int where 1 <= it <= 2
type Order = platter | mixed | vacio
type Entry = price(DishId, Day, Price) | no_price(DishId, Day) | sale(Order, Day)

fn Order.check(self, number: Str, day: Int) -> Text {
  match self {
    :platter => check_json(number, december(day), [platter_line(1, 3, 33_333)], shift: "lunch")
    :mixed => mixed_check(number, day)
    :vacio => check_json(number, december(day), [dish_line(1, 1, 40_000)])
  }
}

// `prices` has a dish and a day for each menu price.
fn Order.is_priced(self, day: Int, prices: Set<(Int, Int)>) -> Bool {
  dishes: List<Int> = if self is :vacio { [1] } else { [1, 2] }
  dishes.all(dish => prices.any(((id, since)) => id == dish and since <= day))
}

// Deletes the checks, uploads them under new numbers, and expects that to change nothing.
fn expect_as_if_uploaded_last(stored: [(Text, Order, Int)]) {
  before = december_report().body
  for (number, order, day) in stored {
    shown = owner().get("/checks/{number}").json_at("parts")
    expect owner().delete("/checks/{number}").status() == 204
    expect post_checks(owner(), [order.check("{number}-again", day)]).status() == 200
    expect owner().get("/checks/{number}-again").json_at("parts") == shown
  }

  expect december_report().body == before
}

test "checks and menu prices give the same parts and report in any order" (entries: [Entry; 12]) {
  set_time_limit(5m)
  with_vacio_and_asado(() => {
    var prices = Set.of([(1, 1), (2, 1)]), stored = List<(Text, Order, Int)>()
    for at, entry in entries {
      match entry {
        :price(dish, day, price) => {
          set_price(dish, december(day), price)
          prices.add((dish, day))
        }
        :no_price(dish, day) => {
          rest = prices.difference(Set.of([(Int(dish), Int(day))]))
          is_needed = stored.any(((_, order, night)) => not order.is_priced(night, rest))
          expect delete_price(dish, day).status()
            == if rest == prices { 404 } else if is_needed { 409 } else { 204 }
          if not is_needed { prices = rest }
        }
        :sale(order, day) => {
          is_priced = order.is_priced(day, prices)
          expect post_checks(owner(), [order.check("{at}", day)]).status()
            == if is_priced { 200 } else { 400 }
          if is_priced { stored.push(("{at}", order, day)) }
        }
      }
    }

    expect_as_if_uploaded_last(stored)
  })
}

test "an upload that overlaps a change of price gets the new price" {
  with_vacio_and_asado(() => {
    (sender, owner_goes) = (each_sender(), each(0, 1))
    tasks.each_index(2, task => {
      if task == owner_goes { return set_price(1, december(1), 40_000) }
      for at in 0..3 {
        expect post_checks(sender, [mixed_check("{at}", 5)]).status() == 200
      }
    })

    for at in 0..3 { expect parts("{at}") == "20571.43 15428.57 27000.00" }
    expect reported("revenue") == "61714.29 127285.71"
  })
}

test "of an upload and the deletion of a price that it needs, exactly one succeeds" {
  with_vacio_and_asado(() => {
    (sender, owner_goes) = (each_sender(), each(0, 1))
    statuses = tasks.map_index(2, at => if at == owner_goes {
      delete_price(1, 1).status()
    } else {
      post_checks(sender, [check_a()]).status()
    })

    expect statuses.sorted() is [200, 409] | [204, 400]
  })
}

// Both were spread by a mistyped price. B also has a flan, whose price was then deleted.
test "an older build's checks get the right shares, once all of their dishes have prices" {
  stored: Sql = """
    insert into section values (1, 'Parrilla', 'parrilla');
    insert into dish values (1, 1, 'Vacío', 'vacío'), (2, 1, 'Asado', 'asado'), (3, 1, 'Flan', 'flan');
    insert into menu_price values (1, '2026-12-01', 20000), (2, '2026-12-01', 30000);
    insert into platter values (1, 'Parrillada');
    insert into platter_part values (1, 1, 1), (1, 2, 1);
    with added as (
      insert into guest_check values
        ('A', '2026-12-05', 'dinner', '[\{"platter_id":1,"quantity":1,"unit_price":40000}]', 0, 40000),
        ('B', '2026-12-05', 'dinner', '[\{"platter_id":1,"quantity":1,"unit_price":40000},
          \{"dish_id":3,"quantity":1,"unit_price":9}]', 0, 40009))
    insert into sale values ('A', 0, 1, 1, 34782.61), ('A', 0, 2, 1, 5217.39),
      ('B', 0, 1, 1, 34782.61), ('B', 0, 2, 1, 5217.39), ('B', 1, 3, 1, 9)
    """
  with_upgrade_from(:forgot_deleted_checks, stored, () => {
    expect parts("A") == "16000.00 24000.00" and parts("B") == "34782.61 5217.39 9.00"
    expect reported("revenue") == "50782.61 29217.39 9.00"
    expect post_checks(owner(), [owner().get("/checks/B").json_at("check")])
        .int_at("already_stored")
      == 1

    // A later price is no use to B, so it can be deleted again.
    set_price(3, december(6), 9)
    set_price(1, december(1), 45_000)
    expect parts("A") == "24000.00 16000.00" and parts("B") == "34782.61 5217.39 9.00"
    expect delete_price(3, 6).status() == 204

    set_price(3, december(5), 9)
    expect parts("B") == "24000.00 16000.00 9.00"
    expect reported("revenue") == "48000.00 32000.00 9.00"
  })
}
