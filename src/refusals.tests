import keys
import server/scenarios { Reply }
import ./scenes { butcher, buy, december, owner, post_menu, post_platter, put_recipe, with_grill }
import ./till { check_json, dish_line, post_checks }

with scenarios, Keys, keys.KeyChecks = scenes.test_keys()

fn expect_refusal(reply: Reply, field: Str, reason: Str, code: Str? = none) {
  coded = if code is some(word) { "\"code\":\"{word}\"," } else { "" }
  expect reply.status() == 400
  expect reply.body == "\{\"error\":\"{field}: {reason}\",{coded}\"field\":\"{field}\"}"
}

fn assume(guesses: [Text]) -> Reply {
  owner().post("/price-plan", "\{\"assume\":[{guesses.join(",")}]}")
}

test "a refusal names its field, says why, and has a code if a program may need one" {
  with_grill(() => {
    expect_refusal(butcher(owner(), 1, december(1), 1, 2), "usable", "is more than raw")
    expect_refusal(buy(owner(), 1, "2099-01-01", 1, 1), "day", "is in the future", "future_date")
    expect_refusal(post_menu(december(1), [(1, 1)]), "since", "isn't after today", "not_future")

    backward = `{"dish_id":1,"first_night":"2027-02-02","last_night":"2027-02-01"}`
    expect_refusal(owner().post("/absences", backward), "last_night", "is before first_night")

    too_early = owner().post("/price-plan", `{"night":"0000-01-01"}`)
    expect_refusal(too_early, "night", "is before the year 1")
    vague = assume([`{"ingredient_id":1}`])
    expect_refusal(vague, "assume[0]", "needs either a percent or a unit_price")

    unpriced = post_checks(owner(), [check_json("1", "2026-11-30", [dish_line(2, 1, 1)])])
    reason = "dish 2 has no menu price that night"
    expect_refusal(unpriced, "checks[0].lines[0].dish_id", reason, "not_on_menu")
  })
}

test "a list of ids is refused at the first that's repeated or unknown" {
  with_grill(() => {
    (ids, is_repeat) = each(([1, 2, 1, 9], true), ([1, 2, 9, 9], false), ([1, 2, 9, 1], false))
    menu = post_menu("2099-01-01", ids.map(id => (id, 1)))
    platter = post_platter(ids.map(id => (id, 1)))
    recipe = put_recipe(owner(), 1, december(2), ids.map(id => (id, 1)))
    plan = assume(ids.map(id => "\{\"ingredient_id\":{id},\"percent\":1}"))
    for (reply, field, if_unknown) in [
      (menu, "prices[2].dish_id", "isn't a dish"),
      (platter, "parts[2].dish_id", "isn't a dish"),
      (recipe, "ingredients[2].ingredient_id", "isn't an ingredient"),
      (plan, "assume[2].ingredient_id", "isn't an ingredient"),
    ] {
      expect_refusal(reply, field, if is_repeat { "is listed twice" } else { if_unknown })
    }
  })
}
