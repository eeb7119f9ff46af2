import ./amounts { LotQuantity, Price }
import ./samples { january }

fn bought(day: Int, quantity: LotQuantity, paid: Price) -> Dated<Bought> {
  Dated { since: january(day), value: Bought { quantity, paid } }
}

fn butchered(day: Int, raw: LotQuantity, usable: LotQuantity) -> Dated<Butchered> {
  Dated { since: january(day), value: Butchered { raw, usable } }
}

// Dish 1 is 400 g of ingredient 1. From the 20th, it also has 10 g of ingredient 2.
fn book_with(take beef: Ingredient) -> Book {
  steak = Use { ingredient_id: 1, quantity: 0.4 }
  versions: List<Dated<List<Use>>> = [
    Dated { since: january(20), value: [steak, Use { ingredient_id: 2, quantity: 0.01 }] },
    Dated { since: january(2), value: [steak] },
  ]
  salt = Ingredient { is_cut: false, purchases: [bought(25, 3, 1_000)] }
  Book { ingredients: Map.of_pairs([(1, beef), (2, salt)]), recipes: Map.of_pairs([(1, versions)]) }
}

fn gap(reason: Reason, day: Int, ingredient_id: Int?) -> Cost {
  :unknown(Gap { reason, night: january(day), ingredient_id })
}

test "a plate is costed from what's known on its night, in whatever order that was entered" {
  book = book_with(Ingredient {
    is_cut: true,
    purchases: [bought(10, 10, 120_000), bought(31, 1, 99_000), bought(3, 20, 200_000)],
    yields: [butchered(15, 10, 5), butchered(4, 10, 8)],
  })

  expect book.plate_cost(1, january(1)) == gap(:no_recipe, 1, none)
  expect book.plate_cost(1, january(2)) == gap(:no_price, 2, 1)
  expect book.plate_cost(1, january(3)) == gap(:no_yield, 3, 1)
  expect book.plate_cost(1, january(each(4, 9))) == :known(5_000)
  expect book.plate_cost(1, january(10)) == :known(6_000)
  expect book.plate_cost(1, january(15)) == :known(9_600)
  expect book.plate_cost(1, january(20)) == gap(:no_price, 20, 2)
  expect book.plate_cost(1, january(25)) == :known(9_603.34)
  expect book.plate_cost(2, january(25)) == gap(:no_recipe, 25, none)
}

test "what isn't a cut is used whole until it has a yield" {
  book = book_with(Ingredient {
    is_cut: false,
    purchases: [bought(2, 1, 1_000)],
    yields: [butchered(5, 5, 4)],
  })

  expect book.plate_cost(1, january(4)) == :known(400)
  expect book.plate_cost(1, january(5)) == :known(500)
}

test "an absurd cost is a gap" {
  book = book_with(Ingredient {
    is_cut: true,
    purchases: [bought(2, 0.001, 1_000_000_000)],
    yields: [butchered(2, 100_000, each(0.001, 100_000))],
  })

  expect book.plate_cost(1, january(2)) == gap(:too_large, 2, 1)
}
