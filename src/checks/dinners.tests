// The dinners that the tests of checks share.
import json
import server/scenarios { Reply, TestClient }
import server/test_db
import ../amounts { Pesos }
import ../replies { column, in_short }
import ../scenes {
  december, hire, new_dish, new_section, owner, post_platter, reported, set_price, with_platter,
  with_server,
}
import ../till { check_json, dish_line, platter_line, post_checks }

// ## In February 2027

// Platter 1 is half a portion of dish 1, whose price doubles on 15 February, and two of dish 2.
pub fn with_february_menu(scene: fn()) {
  with_server(() => {
    grill = new_section("Parrilla")
    (flank, sausage) = (new_dish(grill, "Vacío", 100), new_dish(grill, "Chorizo", 25))
    set_price(flank, "2027-02-15", 200)
    expect post_platter([(flank, 0.5), (sausage, 2)]).status() == 201
    scene()
  })
}

pub const dinner: Str = """
  \{"number":"A-1","night":"2027-02-14","shift":"dinner","discount":20,"total":150,"lines":[
    \{"platter_id":1,"quantity":1,"unit_price":90},
    \{"dish_id":1,"quantity":1,"unit_price":100,"discount":20}]}
  """

pub fn numbered(number: Str) -> Text { dinner.replace("A-1", number) }

pub fn saved_sales() -> List<Text> {
  test_db.rows(
    "select concat_ws(' ', check_number, line, dish_id, portions, revenue) from sale order by 1"
  ).map(row => row[0] else panic("it's never null"))
}

// ## In `with_vacio_and_asado`

pub fn platter_check(number: Str, day: Int, price: Pesos = 40_000) -> Text {
  check_json(number, december(day), [platter_line(1, 1, price)])
}

pub fn check_a() -> Text { platter_check("A", 5) }
pub fn check_b() -> Text { platter_check("B", 20) }

pub fn parts(number: Str) -> Text { column(owner().get("/checks/{number}"), "parts", "revenue") }

// ## In `with_platter`

pub fn platter(number: Str) -> Text {
  check_json(number, december(5), [platter_line(1, 1, 50_000)], discount: 400)
}

pub fn two_bifes(number: Str) -> Text { check_json(number, december(5), [dish_line(1, 2, 30_000)]) }
pub fn pollo(number: Str) -> Text { check_json(number, december(6), [dish_line(2, 1, 17_000)]) }

// The scene is given the cashier who uploaded A-17 and A-18.
pub fn with_dinner(scene: fn(TestClient)) {
  with_platter(() => {
    cashier = hire("cashier")
    expect post_checks(cashier, [platter("A-17"), two_bifes("A-18")]).int_at("added") == 2
    expect takings() == at_first
    scene(cashier)
  })
}

pub fn renumber(number: Str, new_number: Str, who: TestClient = owner()) -> Reply {
  who.patch("/checks/{number.percent_encode()}", json.object().put("number", new_number).finish())
}

pub fn show(number: Str) -> Reply { owner().get("/checks/{number.percent_encode()}") }

pub fn numbers() -> Text {
  column(owner().get("/checks?night=2026-12-05"), "items", "number")
}

pub fn takings() -> Text { in_short(reported("portions revenue")) }

pub const at_first: Str = "3.50 96000, 1 13600"
