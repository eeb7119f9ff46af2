// The dinners that the tests of checks share.
import json
import server/scenarios { Reply, TestClient }
import ../amounts { Pesos }
import ../replies { column, in_short }
import ../scenes { december, hire, owner, reported, with_platter }
import ../till { check_json, dish_line, platter_line, post_checks }

// ## In `with_vacio_and_asado`

pub fn platter_check(number: Str, day: Int, price: Pesos = 40_000) -> Text {
  check_json(number, december(day), [platter_line(1, 1, price)])
}

pub fn check_a() -> Text { platter_check("A", 5) }
pub fn check_b() -> Text { platter_check("B", 20) }

pub fn parts(number: Str) -> Text { column(owner().get("/checks/{number}"), "parts", "revenue") }

// ## In `with_platter`

pub fn platter(number: Str) -> Text {
  check_json(number, december(5), [platter_line(1, 1, 50_000)], discount: 400)
}

pub fn two_bifes(number: Str) -> Text { check_json(number, december(5), [dish_line(1, 2, 30_000)]) }
pub fn pollo(number: Str) -> Text { check_json(number, december(6), [dish_line(2, 1, 17_000)]) }

// The scene is given the cashier who uploaded A-17 and A-18.
pub fn with_dinner(scene: fn(TestClient)) {
  with_platter(() => {
    cashier = hire("cashier")
    expect post_checks(cashier, [platter("A-17"), two_bifes("A-18")]).int_at("added") == 2
    expect takings() == at_first
    scene(cashier)
  })
}

pub fn renumber(number: Str, new_number: Str, who: TestClient = owner()) -> Reply {
  who.patch("/checks/{number.percent_encode()}", json.object().put("number", new_number).finish())
}

pub fn show(number: Str) -> Reply { owner().get("/checks/{number.percent_encode()}") }

pub fn numbers() -> Text {
  column(owner().get("/checks?night=2026-12-05"), "items", "number")
}

pub fn takings() -> Text { in_short(reported("portions revenue")) }

pub const at_first: Str = "3.50 96000, 1 13600"
