// The dinners that the tests of checks share.
import ../amounts { Pesos }
import ../replies { column }
import ../scenes { december, owner }
import ../till { check_json, platter_line }

// ## In `with_vacio_and_asado`

pub fn platter_check(number: Str, day: Int, price: Pesos = 40_000) -> Text {
  check_json(number, december(day), [platter_line(1, 1, price)])
}

pub fn check_a() -> Text { platter_check("A", 5) }
pub fn check_b() -> Text { platter_check("B", 20) }

pub fn parts(number: Str) -> Text { column(owner().get("/checks/{number}"), "parts", "revenue") }
