fn alone(dish_id: Int, quantity: Count, unit_price: Amount, discount: Amount = 0) -> Line {
  Line { quantity, unit_price, discount, parts: [Part { dish_id, portions: 1, menu_price: 1 }] }
}

fn revenues(lines: [Line], discount: Amount, total: Amount) -> Text {
  "{settle(lines, discount, total).map(sales => sales.map(sale => sale.revenue))}"
}

test "a platter's price goes to its parts by their worth on the menu" {
  parts: List<Part> = [
    Part { dish_id: 1, portions: 0.5, menu_price: 30_000 },
    Part { dish_id: 2, portions: 2, menu_price: 2_500 },
  ]
  platters = Line { quantity: 3, unit_price: 16_000, discount: 0, parts }
  expect settle([platters], 0, 48_000)[0] == [
    Sale { dish_id: 1, portions: 1.5, revenue: 36_000 },
    Sale { dish_id: 2, portions: 6, revenue: 12_000 },
  ]
}

test "an odd centavo goes to the earliest line" {
  lines = [alone(1, 1, 50), alone(2, 1, 50), alone(3, 1, 50)]
  expect revenues(lines, 50, 100) == "[[33.34], [33.33], [33.33]]"
}

test "a line's discount stays on that line, and the check's is shared" {
  lines = [alone(1, 2, 100, discount: 100), alone(2, 1, 300), alone(3, 1, 80, discount: 80)]
  expect revenues(lines, 40, 360) == "[[90.00], [270.00], [0.00]]"
}

test "a check may be on the house" {
  expect revenues([alone(1, 1, 100)], 100, 0) == "[[0.00]]"
  expect revenues([alone(1, 1, 0)], 0, 0) == "[[0.00]]"
}

test "a check that doesn't add up is refused" {
  expect settle([alone(1, 1, 100)], 0, 100.01) fails :wrong_total
  expect settle([alone(1, 1, 100)], 101, 0) fails :wrong_total
  expect settle(
    [alone(1, 1, 100), alone(2, 1, 5, discount: 6)],
    0,
    99,
  ) fails :line_discount_too_large(1)
}

test "the largest line is spread exactly" {
  parts = List.filled(50, Part { dish_id: 1, portions: 100, menu_price: 1_000_000_000 })
  line = Line { quantity: 2, unit_price: 1_000_000_000, discount: 0.01, parts }
  expect settle([line], 1_000_000_000, 999_999_999.99)[0].sum(sale => sale.revenue)
    == 999_999_999.99
}
