// Small menus for the tests of the calculations.
import time { Date }
import ./amounts { Pesos, Portions, Price }
import ./costing { Book, Bought, Ingredient, Use }
import ./history { Dated }
import ./services { Service, Sold }

pub fn january(day: Int) -> Date { Date.of(2027, 1, day) else panic("January has that day") }
pub fn dinner(day: Int) -> Service { Service { night: january(day), shift: :dinner } }

pub fn sold(day: Int, portions: Portions, revenue: Pesos) -> Sold {
  Sold { service: dinner(day), portions, revenue }
}

// Dish n is one unit of ingredient n. Each entry is a dish, a day, and its cost from that day.
pub fn book_of(costs: [(Int, Int, Price)]) -> Book {
  var book = Book { ingredients: Map(), recipes: Map() }
  for (id, day, paid) in costs {
    book.recipes[id] = [
      Dated { since: january(1), value: [Use { ingredient_id: id, quantity: 1 }] },
    ]
    book.ingredients.get_or_insert(id, Ingredient { is_cut: false }).purchases
      .push(Dated { since: january(day), value: Bought { quantity: 1, paid } })
  }

  book
}
