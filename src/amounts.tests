import json { Json }
import keys
import server/scenarios { Reply }
import ./scenes { owner, with_grill }
import ./till { post_checks }

with scenarios, Keys, keys.KeyChecks = scenes.test_keys()

const advice: Str = "leave out the thousands point"

fn expect_refused(reply: Reply, field: Str) {
  expect reply.status() == 400 and reply.text_at("field") == field and reply.contains(advice)
}

fn purchase(paid: Str, quantity: Str = "1") -> Reply {
  owner().post(
    "/purchases",
    "\{\"ingredient_id\":1,\"day\":\"2026-12-02\",\"quantity\":{quantity},\"paid\":{paid}}",
  )
}

test "a purchase with a thousands point is refused, and isn't saved" {
  with_grill(() => {
    for paid in ["500.000", `"500.000"`, "12.500", "1.234", `"500\u002e000"`] {
      expect_refused(purchase(paid), "paid")
    }

    expect owner().get("/purchases").int_at("items.size") == 2
  })
}

test "so is any other amount of pesos" {
  with_grill(() => {
    price = each("30.000", `"30.000"`)
    expect_refused(owner().put("/dishes/1/prices/2026-12-01", "\{\"price\":{price}}"), "price")
    menu = "\{\"since\":\"2099-01-01\",\"prices\":[\{\"dish_id\":1,\"price\":{price}}]}"
    expect_refused(owner().post("/prices", menu), "prices[0].price")
    expect owner().get("/dishes/1/prices").json_at("items")
      == `[{"since":"2026-12-01","price":30000.00}]`

    check = """
      \{"number":"1","night":"2026-12-05","shift":"dinner","discount":2,"total":27,
        "lines":[\{"dish_id":1,"quantity":1,"unit_price":30,"discount":1}]}
      """
    for (amount, field) in [
      (`"unit_price":30`, "lines[0].unit_price"),
      (`"discount":1`, "lines[0].discount"),
      (`"discount":2`, "discount"),
      (`"total":27`, "total"),
    ] {
      reply = post_checks(owner(), [check.replace(amount, "{amount}.000")])
      expect_refused(reply, "checks[0].{field}")
    }

    expect post_checks(owner(), [check]).int_at("added") == 1

    expect_refused(owner().post("/price-plan", `{"step":1.000}`), "step")
    guess = `{"assume":[{"ingredient_id":1,"unit_price":12.000}]}`
    expect_refused(owner().post("/price-plan", guess), "assume[0].unit_price")
  })
}

test "other spellings are read as decimals, and so is all that isn't pesos" {
  with_grill(() => {
    for (paid, saved) in [
      ("500", "500.00"),
      ("500.00", "500.00"),
      ("12.50", "12.50"),
      ("500000.000", "500000.00"),
      ("0.500", "0.50"),
      ("5.0000", "5.00"),
      ("5.000e2", "500.00"),
    ] {
      reply = purchase(paid, quantity: "20.000")
      expect reply.json_at("paid") == saved and reply.json_at("quantity") == "20.000"
    }

    for (path, body) in [
      ("/yields", `{"ingredient_id":1,"day":"2026-12-01","raw":20.000,"usable":16.500}`),
      ("/platters", `{"name":"Parrillada","parts":[{"dish_id":1,"portions":1.500}]}`),
    ] {
      expect owner().post(path, body).status() == 201
    }

    plan = `{"inflation":2.500,"assume":[{"ingredient_id":1,"percent":10.000}]}`
    expect owner().post("/price-plan", plan).status() == 200
  })
}

// ## Any spelling, in any field

type Digit = Int where 0 <= it <= 9

// Every amount of pesos in a request is a Pesos, with or without a range.
data Paid is Json { amount: Pesos }

// This is read as any decimal is.
type Plain = Decimal(2)
data Counted is Json { amount: Plain }

// Returns the value as it's written back, or else the error.
fn reading<T: Json + Owned>(written: Str) -> Text {
  json.encode(json.decode_strict<T>("\{\"amount\": {written} }") catch e { return "{e}" })
}

test "pesos are refused exactly when their point could mark thousands" (digits: [Digit; 8]) {
  for whole_size in 0..=4 {
    for places in 0..=4 {
      whole = digits[..whole_size].map(digit => "{digit}").join("")
      fraction = digits[4..4 + places].map(digit => "{digit}").join("")
      could_be_thousands = 1 <= whole_size <= 3 and digits[0] > 0 and places == 3
      for (sign, exponent) in [("", ""), ("-", ""), ("+", ""), ("", "e0"), ("", "e3")] {
        number = "{sign}{whole}{if places > 0 { "." } else { "" }}{fraction}{exponent}"
        for written in [number, json.quote(number)] {
          if could_be_thousands and sign == "" and exponent == "" {
            expect reading<Paid>(written).contains(advice)
          } else {
            expect reading<Paid>(written) == reading<Counted>(written)
          }
        }
      }
    }
  }
}
