// Helpers that write checks and upload them, as a till does.
import codec
import json { Json }
import sha256
import server/scenarios { Reply, TestClient }
import ./amounts { Pesos }
import ./scenes { december, hire, owner }

// ## Writing checks

pub data Line is Json {
  dish_id: Int? = none,
  platter_id: Int? = none,
  quantity: Int,
  unit_price: Pesos,
  discount: Pesos? = none,
}

pub fn dish_line(dish_id: Int, quantity: Int, unit_price: Pesos) -> Line {
  Line { dish_id, quantity, unit_price }
}

pub fn platter_line(platter_id: Int, quantity: Int, unit_price: Pesos) -> Line {
  Line { platter_id, quantity, unit_price }
}

// Returns lines for `counts[0]` of dish 1 at `prices[0]`, and so on. A count of 0 has no line.
pub fn dish_lines(counts: [Int], prices: [Pesos]) -> List<Line> {
  List
    .filled_by(counts.size, at => dish_line(at + 1, counts[at], prices[at]))
    .filter(line => line.quantity > 0)
}

data Check is Json {
  number: Text,
  night: Text,
  shift: Text,
  lines: List<Line>,
  discount: Pesos?,
  total: Pesos,
}

// Returns the JSON of a check whose total is right.
pub fn check_json(
  number: Str,
  night: Str,
  take lines: List<Line>,
  discount: Pesos? = none,
  shift: Str = "dinner",
) -> Text {
  charged = lines.sum(line => line.unit_price * line.quantity - (line.discount else 0))
  json.encode(Check { number, night, shift, lines, discount, total: charged - (discount else 0) })
}

// ## Uploading them

pub fn post_checks(who: TestClient, checks: [Text], restore: Bool? = none) -> Reply {
  flag = if restore is some(wanted) { ",\"restore\":{wanted}" } else { "" }
  who.post("/checks", "\{\"checks\":[{checks.join(",")}]{flag}}")
}

// Returns how many were added, already stored and deleted, as in "1 0 0", or else the refusal's
// code.
pub fn send(who: TestClient, checks: [Text], restore: Bool? = none) -> Text {
  reply = post_checks(who, checks, restore)
  if reply.status() != 200 { return reply.text_at("code") }

  (added, stored, deleted) =
    (reply.int_at("added"), reply.int_at("already_stored"), reply.int_at("deleted"))
  expect reply.body == "\{\"added\":{added},\"already_stored\":{stored},\"deleted\":{deleted}}"
  "{added} {stored} {deleted}"
}

// Adds a check whose number doesn't matter. It's made from the check's other values.
pub fn sell(night: Str, take lines: List<Line>, discount: Pesos = 0, shift: Str = "dinner") {
  number = codec.hex(sha256.sha256(check_json("", night, lines, discount, shift)))
  expect send(owner(), [check_json(number, night, lines, discount, shift)]) == "1 0 0"
}

// The menu prices in `with_grill`, and that of a third dish which some tests add.
pub const grill_prices: List<Pesos> = [30_000, 17_000, 30_000]

// Adds a dinner on that day of December, with `counts[0]` of the grill's first dish and so on.
pub fn dine(day: Int, counts: [Int]) { sell(december(day), dish_lines(counts, grill_prices)) }

// A cashier's request takes longer to start than the first owner's, since their token is looked up.
pub fn each_sender() -> TestClient {
  if each(true, false) { owner() } else { hire("cashier") }
}
