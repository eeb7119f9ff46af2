// A deleted check stays deleted until an owner restores it.
import error
import keys
import tasks
import server/db
import server/scenarios { TestClient, kill, start }
import server/test_db
import ../amounts { Pesos }
import ../replies { column }
import ../scenes {
  december, december_report, hire, owner, reported, set_price, with_grill, with_vacio_and_asado,
}
import ../till { check_json, dish_line, each_sender, platter_line, post_checks, send }
import ./dinners { check_a, check_b, dinner, parts, platter_check, saved_sales, with_february_menu }

with scenarios, Keys, keys.KeyChecks = scenes.test_keys()

test "only the owner deletes a check, which makes way for a corrected one" {
  with_february_menu(() => {
    cashier = hire("cashier")
    _ = post_checks(cashier, [dinner])
    expect cashier.delete("/checks/A-1").status() == 403
    expect owner().delete("/checks/A-1").status() == 204
    expect saved_sales().is_empty()
    expect post_checks(cashier, [dinner.replace("dinner", "lunch")]).int_at("added") == 1
  })
}

test "the database refuses to delete a check without remembering that very version" {
  with_february_menu(() => {
    _ = post_checks(owner(), [dinner])
    _ = owner().delete("/checks/A-1")
    _ = post_checks(owner(), [dinner.replace("dinner", "lunch")])
    with db.Pool = db.new_pool(), db.Db = test_db.of_scene() {
      expect db.execute("delete from guest_check") fails error.Error { status: 500, .. }
    }

    expect saved_sales().size == 3
  })
}

// ## Sent again

// The owner has deleted A, and the cashier has then sent it again with B.
fn with_a_deleted(scene: fn(TestClient)) {
  with_vacio_and_asado(() => {
    cashier = hire("cashier")
    _ = post_checks(cashier, [check_a()])
    expect owner().delete("/checks/A").status() == 204
    kill()
    start([])

    again = send(cashier, [check_a(), check_b()])
    expect cashier.get("/checks/A").status() == 404
    expect again == "1 0 1"
    scene(cashier)
  })
}

test "a deleted check doesn't come back when the till sends its day again" {
  with_a_deleted(_ => {
    expect december_report().int_at("services") == 1 and reported("revenue") == "16000.00 24000.00"
  })
}

test "a corrected check takes a deleted one's number, and each deleted version is remembered" {
  with_a_deleted(cashier => {
    corrected = platter_check("A", 5, 35_000)
    expect send(cashier, [corrected]) == "1 0 0"
    expect parts("A") == "14000.00 21000.00"
    expect send(cashier, [check_a(), check_b()]) == "0 1 1"

    clash = post_checks(owner(), [check_a()], restore: true)
    expect clash.status() == 409 and clash.text_at("code") == "number_taken"
    expect owner().delete("/checks/A").status() == 204
    for version in [check_a(), corrected] { expect send(cashier, [version]) == "0 0 1" }
  })
}

test "only an owner restores a deleted check" {
  with_a_deleted(cashier => {
    restorer = if each(true, false) { owner() } else { hire("owner") }
    expect post_checks(cashier, [check_a()], restore: true).status() == 403
    expect send(restorer, [check_a()], restore: true) == "1 0 0"
    expect send(cashier, [check_a(), check_b()]) == "0 2 0"
  })
}

test "a restored check has its lines in the order of the restore" {
  with_grill(() => {
    (bife, pollo) = (dish_line(1, 1, 30_000), dish_line(2, 1, 17_000))
    expect send(owner(), [check_json("A/17", december(5), [bife, pollo])]) == "1 0 0"
    expect owner().get("/checks/A/17").status() == 404
    expect column(owner().get("/checks/A%2F17"), "check.lines", "dish_id") == "1 2"

    expect owner().delete("/checks/A%2F17").status() == 204
    expect send(owner(), [check_json("A/17", december(5), [pollo, bife])], restore: true) == "1 0 0"
    restored = owner().get("/checks/A%2F17")
    expect column(restored, "check.lines", "dish_id") == "2 1"
    expect column(restored, "parts", "line dish_id revenue") == "0 2 17000.00, 1 1 30000.00"
  })
}

test "a deleted check is skipped however it's spelled, and even once its prices have gone" {
  with_a_deleted(cashier => {
    respelled = check_a().replace("40000.00", `40000,"discount":0`)
    expect respelled != check_a()
    set_price(1, december(10), 20_000)
    expect owner().delete("/dishes/1/prices/{december(1)}").status() == 204
    expect send(cashier, [check_a(), respelled]) == "0 0 2"
    expect send(owner(), [check_a()], restore: true) == "not_on_menu"
  })
}

test "a check stays deleted when tills send it again at that very moment" {
  with_vacio_and_asado(() => {
    (sender, owner_goes) = (each_sender(), each(0..3))
    _ = post_checks(sender, [check_a()])
    tasks.each_index(3, task => {
      if task == owner_goes {
        expect owner().delete("/checks/A").status() == 204
      } else {
        for _ in 0..3 { expect post_checks(sender, [check_a()]).int_at("added") == 0 }
      }
    })

    expect december_report().int_at("services") == 0
  })
}

// ## In any order

type CheckNumber = Int where 1 <= it <= 2
type Version = first | cheaper | at_lunch
data Slip { number: CheckNumber, version: Version }
type TillStep = upload([Slip; 2]) | restore(Slip) | cashier_restores(Slip) | delete(CheckNumber)

fn Slip.total(self) -> Pesos {
  if @version is :cheaper { 35_000 } else { 40_000 }
}

fn Slip.shift(self) -> Str {
  if @version is :at_lunch { "lunch" } else { "dinner" }
}

fn Slip.check(self) -> Text {
  check_json("{@number}", december(5), [platter_line(1, 1, @total())], shift: @shift())
}

// A plain model of which checks count.
type Till { counted: List<Slip> = [], deleted: List<Slip> = [] }

// Returns what `send` should.
fn Till.upload(edit self, slips: [Slip], restore: Bool) -> Text {
  var next = copy self, added = 0, already_stored = 0, deleted = 0
  if restore { next.deleted.retain(slip => not slips.has(slip)) }
  for slip in slips {
    if next.deleted.has(slip) {
      deleted += 1
    } else if next.counted.has(slip) {
      already_stored += 1
    } else if next.counted.any(other => other.number == slip.number) {
      return "number_taken"
    } else {
      next.counted.push(slip)
      added += 1
    }
  }

  self = next
  "{added} {already_stored} {deleted}"
}

fn Till.expect_upload(edit self, who: TestClient, slips: [Slip], restore: Bool) {
  expect send(who, slips.map(slip => slip.check()), restore) == @upload(slips, restore)
}

test "no deleted check counts again until an owner restores it" (steps: [TillStep; 20]) {
  set_time_limit(5m)
  with_vacio_and_asado(() => {
    cashier = hire("cashier")
    var till = Till {}
    for step in steps {
      match step {
        :upload(slips) => till.expect_upload(cashier, slips, restore: false)
        :restore(slip) => till.expect_upload(owner(), [slip], restore: true)
        :cashier_restores(slip) =>
          expect post_checks(cashier, [slip.check()], restore: true).status() == 403
        :delete(number) => {
          found = till.counted.find_where(slip => slip.number == number)
          expect owner().delete("/checks/{number}").status()
            == if found is none { 404 } else { 204 }
          if found is some(at) { till.deleted.push(till.counted.remove(at)) }
        }
      }

      listed = owner().get("/checks")
      expected = till.counted.sorted_by(slip => -slip.number)
      expect column(listed, "items", "total") == expected.map(slip => "{slip.total()}").join(" ")
      expect column(listed, "items", "shift") == expected.map(slip => slip.shift()).join(" ")
    }
  })
}
