import ./costing { Use }
import ./history { Dated }
import ./samples { book_of, january, sold }
import ./services { Sold }

fn steak(take sales: List<Sold>) -> Dish {
  Dish { id: 1, prices: [Dated { since: january(1), value: 100 }], sales }
}

test "each sale is costed on its own night" {
  book = book_of([(1, 1, 30), (1, 10, 50), (1, 20, 90)])
  expect earnings(book, steak([sold(9, 2, 200), sold(10, 0.5, 40)]), january(31))
    == :costed(Margin { pesos: 155, portions: 2.5 })
}

test "a dish that sold nothing has the margin of its last night" {
  book = book_of([(1, 1, 30), (1, 10, 110)])
  expect earnings(book, steak([]), january(10)) == :costed(Margin { pesos: -10, portions: 1 })
}

test "one uncosted sale leaves the whole month uncosted" {
  expect earnings(book_of([(1, 2, 30)]), steak([sold(1, 1, 100), sold(2, 90, 9_000)]), january(2))
    == :uncosted(Gap { reason: :no_price, night: january(1), ingredient_id: 1 })
}

test "so does an uncosted ingredient that was added since the last sale" {
  var book = book_of([(1, 1, 30)])
  book.recipes.get_or_insert(1, [])
    .push(Dated { since: january(5), value: [Use { ingredient_id: 7, quantity: 1 }] })
  expect earnings(book, steak([sold(1, 1, 100)]), january(5))
    == :uncosted(Gap { reason: :no_price, night: january(5), ingredient_id: 7 })
}

test "a cost that's too large to add up is a gap" {
  expect cost_of_sales(book_of([(1, 1, 1_000_000_000)]), steak([sold(1, 1_000_000, 0)]))
    == :unknown(Gap { reason: :too_large, night: january(1) })
}
