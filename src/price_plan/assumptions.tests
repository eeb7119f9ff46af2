import ../amounts { Pesos, Quantity }
import ../costing { Use }
import ../samples { january }

// Returns the cost of `used`, if `quantity` was bought for `paid`.
fn cost(used: Quantity, quantity: Quantity, paid: Pesos, rise: Rise) -> Pesos? {
  bought = Dated { since: january(1), value: Bought { quantity, paid } }
  book = Book {
    ingredients: Map.of_pairs([(1, Ingredient { is_cut: false, purchases: [bought] })]),
    recipes: Map(),
  }

  apply(book, Map.of_pairs([(1, Assumption.rise(rise))]), january(2))
    .use_cost(Use { ingredient_id: 1, quantity: used }, january(2))
    .pesos()
}

test "a percent applies before any rounding" {
  expect cost(1, 3, 1, 50) == 0.5
  expect cost(1_000, 1, 0.01, 0.01) == 10.01
  expect cost(1, 1, 0.01, -99) == 0.01
}

test "a percent applies to any number of the largest purchases" {
  expect cost(1, 1_000_000_000, 10_000_000_000_000, 1_000) == 110_000
}
