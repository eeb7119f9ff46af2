// What changes, and what doesn't, when an owner corrects a check's number. recognizing.tests has
// what happens when a till then sends the check again.
import error
import json
import keys
import sql
import tasks
import server/db
import server/scenarios
import server/test_db
import ../older_builds { with_upgrade_from }
import ../replies { column }
import ../scenes { december_report, hire, owner, set_price }
import ../till { each_sender, post_checks, send }
import ./dinners {
  at_first, numbers, platter, pollo, renumber, show, takings, two_bifes, with_dinner,
}

with scenarios, Keys, keys.KeyChecks = scenes.test_keys()

fn saved_rows() -> List<List<Text?>> {
  test_db.rows(
    "select t::text from guest_check t union all select t::text from sale t union all select t::text from check_alias t order by 1"
  )
}

test "renumbering changes nothing of a check but its number" {
  with_dinner(_ => {
    plan_for = `{"night":"2027-01-05"}`
    (check, earnings, plan) =
      (show("A-17"), december_report(), owner().post("/price-plan", plan_for))
    expect column(check, "parts", "revenue") == "36000.00 13600.00"
    expect plan.int_at("totals.left_out") == 1 and plan.int_at("platters.0.sold") == 1

    expect renumber("A-17", "A-71").status() == 204
    expect show("A-71").body == check.body.replace("A-17", "A-71")
    expect show("A-17").status() == 404 and numbers() == "A-71 A-18"
    expect december_report().body == earnings.body
    expect owner().post("/price-plan", plan_for).body == plan.body
  })
}

test "a different check may take a renumbered check's old number" {
  with_dinner(cashier => {
    expect post_checks(cashier, [pollo("A-17")]).status() == 409
    expect renumber("A-17", "A-71").status() == 204
    expect post_checks(cashier, [pollo("A-17")]).int_at("added") == 1
    expect takings() == "3.50 96000, 2 30600"
  })
}

test "a number that's taken, bad or the check's own changes nothing" {
  with_dinner(_ => {
    before = saved_rows()
    taken = renumber("A-17", "A-18")
    expect taken.status() == 409 and taken.text_at("code") == "number_taken"
    expect renumber("A-17", "A-17").status() == 204
    for number in ["A-71", "A-18", "A-99"] { expect renumber("A-99", number).status() == 404 }

    bad = ["", "A 71", "..", "3/../77", "Ñ-1", "a".repeat(65)]
    bodies = bad.map(number => json.object().put("number", number).finish())
    for body in bodies + ["\{}", `{"number":null}`, `{"number":71}`] {
      reply = owner().patch("/checks/A-17", body)
      expect reply.status() == 400 and reply.text_at("field") == "number"
    }

    expect owner().patch("/checks/A-17", `{"number":"A-71","total":1}`).status() == 400
    expect saved_rows() == before
  })
}

test "only an owner renumbers a check" {
  with_dinner(cashier => {
    for who in [hire("buyer"), hire("cook"), cashier] {
      expect renumber("A-17", "A-71", who).status() == 403
    }

    expect numbers() == "A-18 A-17"
    expect renumber("A-17", "A-71", hire("owner")).status() == 204
  })
}

test "a renumbered check still follows its menu prices, and still needs them" {
  with_dinner(_ => {
    expect renumber("A-17", "A-71").status() == 204
    set_price(2, "2026-12-01", 5_000)
    expect column(show("A-71"), "parts", "revenue") == "44640.00 4960.00"

    refused = owner().delete("/dishes/2/prices/2026-12-01")
    expect refused.status() == 409 and refused.text_at("code") == "price_in_use"
  })
}

test "a check can be renumbered twice, and is deleted by its last number" {
  with_dinner(_ => {
    between = each("B-1", "3/77", "a?b#c%d", "a".repeat(64))
    expect renumber("A-18", between).status() == 204 and renumber(between, "B-2").status() == 204
    expect show("A-18").status() == 404 and show(between).status() == 404
    expect column(show("B-2"), "parts", "dish_id portions revenue") == "1 2.00 60000.00"

    expect owner().delete("/checks/A-18").status() == 404
    expect owner().delete("/checks/B-2").status() == 204
    expect takings() == "1.50 36000, 1 13600"
  })
}

test "the database refuses any other change to a check, or to forget its old number" {
  with_dinner(_ => {
    before = saved_rows()
    with db.Pool = db.new_pool(), db.Db = test_db.of_scene() {
      expect db.execute("update guest_check set number = number || '0'") fails error.Error {
        status: 500,
        ..,
      }

      expect db.execute("update guest_check set shift = 'lunch'") fails error.Error {
        status: 500,
        ..,
      }
    }

    expect saved_rows() == before
  })
}

// ## At the same moment

test "of two checks that are given one number at once, exactly one gets it" {
  with_dinner(_ => {
    statuses = tasks.map_index(2, at => renumber("A-{17 + at}", "A-71").status())
    expect statuses.sorted() == [204, 409] and takings() == at_first
    expect numbers() == if statuses[0] == 204 { "A-71 A-18" } else { "A-71 A-17" }
  })
}

test "of an upload and a renumbering that want one number, exactly one gets it" {
  with_dinner(_ => {
    (sender, owner_goes) = (each_sender(), each(0, 1))
    statuses = tasks.map_index(2, task => if task == owner_goes {
      renumber("A-17", "A-71").status()
    } else {
      post_checks(sender, [two_bifes("A-71")]).status()
    })

    expect statuses.sorted() is [200, 409] | [204, 409]
    expect numbers() == if statuses.has(204) { "A-71 A-18" } else { "A-71 A-18 A-17" }
  })
}

test "of a deletion and a renumbering of one check, exactly one finds it" {
  with_dinner(cashier => {
    deletes = each(0, 1)
    statuses = tasks.map_index(2, task => if task == deletes {
      owner().delete("/checks/A-17").status()
    } else {
      renumber("A-17", "A-71").status()
    })

    expect statuses.sorted() == [204, 404]
    expect send(cashier, [platter("A-17")])
      == if statuses[deletes] == 204 { "0 0 1" } else { "0 1 0" }
  })
}

test "a renumbering is whole or not made at all, whatever fails" {
  set_time_limit(5m)
  with_dinner(cashier => {
    reply = simulate(() => renumber("A-17", "A-71"))
    expect numbers() == "A-71 A-18" or (numbers() == "A-18 A-17" and reply.end is not :status(204))
    expect send(cashier, [platter("A-17")]) == "0 1 0" and takings() == at_first
  })
}

// ## After an upgrade

// Its line doesn't spell out its discount, as this build would.
test "an older build's check can be renumbered, and is then known by both numbers" {
  stored: Sql = """
    insert into section values (1, 'Parrilla', 'parrilla');
    insert into dish values (1, 1, 'Bife', 'bife');
    insert into menu_price values (1, '2026-12-01', 30000);
    with added as (
      insert into guest_check values
        ('A-18', '2026-12-05', 'dinner', '[\{"dish_id":1,"quantity":2,"unit_price":30000}]', 0, 60000))
    insert into sale values ('A-18', 0, 1, 2, 60000)
    """
  with_upgrade_from(:had_no_renumbering, stored, () => {
    both = [two_bifes("A-18"), two_bifes("B-1")]
    expect renumber("A-18", "B-1").status() == 204
    expect send(owner(), both) == "0 2 0" and takings() == "2 60000"
    expect owner().delete("/checks/B-1").status() == 204
    expect send(owner(), both) == "0 0 2"
  })
}
