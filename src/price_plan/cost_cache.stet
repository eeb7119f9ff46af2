// A book whose plates have been costed in advance, since many platters may share a dish.
import time { Date }
import ../costing { Book, Cost }

pub type PlateCosts { pub readonly book: Book, known: Map<(Int, Date), Cost> }
  claim every key, cost in @known { cost == @book.plate_cost(key.0, key.1) }
  claim every _, cost in @known {
    if cost is :known(pesos) { pesos > 0 }
  }

pub fn PlateCosts.new(take book: Book, nights: [Date]) -> PlateCosts {
  claim identical(result.book, old book)

  var known = Map<(Int, Date), Cost>()
  for dish_id in book.recipes.keys() {
    for night in nights { known[(dish_id, night)] = book.plate_cost(dish_id, night) }
  }

  PlateCosts { book, known }
}

pub fn PlateCosts.get(self, dish_id: Int, night: Date) -> Cost {
  claim result == @book.plate_cost(dish_id, night)
  claim if result is :known(pesos) { pesos > 0 }

  @known.get((dish_id, night)) else @book.plate_cost(dish_id, night)
}
