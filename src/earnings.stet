// What a dish earned over its cost in a month.
import time { Date }
import ./amounts { Pesos, Portions }
import ./costing { Book, Cost, Gap, centavos }
import ./history
import ./popularity { Dish }

// `pesos` is what was left of these portions' revenue once their ingredients were paid for.
pub data Margin { pesos: Pesos, portions: Portions } where portions > 0

pub type Earnings = costed(Margin) | uncosted(Gap)

pub fn Earnings.margin(self) -> Margin? {
  if self is :costed(margin) { margin } else { none }
}

pub fn revenue(dish: Dish) -> Pesos {
  claim result.units == dish.sales.sum(sold => sold.revenue.units)

  dish.sales.sum(sold => sold.revenue)
}

pub fn portions(dish: Dish) -> Portions {
  claim result.units == dish.sales.sum(sold => sold.portions.units)

  dish.sales.sum(sold => sold.portions)
}

pub spec fn is_every_sale_costed(book: Book, dish: Dish) -> Bool {
  dish.sales.all(sold => book.plate_cost(dish.id, sold.service.night) is :known(_))
}

// Each sale is costed on its own night, and the total is rounded up to a centavo.
pub fn cost_of_sales(book: Book, dish: Dish) -> Cost {
  spec hundredths = dish.sales.sum(
    sold => sold.portions.units * centavos(book.plate_cost(dish.id, sold.service.night))
  )
  claim if result is :known(cost) {
    is_every_sale_costed(book, dish) and (cost.units - 1) * 100 < hundredths <= cost.units * 100
  }

  claim if is_every_sale_costed(book, dish) and hundredths <= Int.max_value() {
    result is :known(_)
  }

  var total: i128 = 0
  for sold in dish.sales {
    match book.plate_cost(dish.id, sold.service.night) {
      :known(plate) => total += i128(sold.portions.units) * plate.units
      :unknown(gap) => return :unknown(gap)
    }
  }

  exact = Int.of(total)
    else return :unknown(Gap { reason: :too_large, night: dish.sales[0].service.night })
  :known(Pesos.units(exact.ceil_div(100)))
}

// `last_night` is the last on which the dish was available or sold. It has to be costed then too,
// or the owner would be advised on a recipe that's no longer served. A dish that sold nothing has
// the margin that one portion would have had that night.
pub fn earnings(book: Book, dish: Dish, last_night: Date) -> Earnings {
  require not dish.sales.is_empty() or history.in_force(dish.prices, last_night) is not none

  claim (result is :costed(_))
    == (cost_of_sales(book, dish) is :known(_)
      and book.plate_cost(dish.id, last_night) is :known(_))
  claim if result is :costed(margin) and not dish.sales.is_empty() {
    margin.pesos.units == revenue(dish).units - centavos(cost_of_sales(book, dish))
      and margin.portions == portions(dish)
  }

  claim if result is :costed(margin) and dish.sales.is_empty() {
    history.in_force(dish.prices, last_night) is some(price)
      and margin.pesos.units == price.value.units - centavos(book.plate_cost(dish.id, last_night))
      and margin.portions == 1
  }

  match (cost_of_sales(book, dish), book.plate_cost(dish.id, last_night)) {
    (:unknown(gap), _) | (_, :unknown(gap)) => :uncosted(gap)
    (:known(_), :known(plate)) if dish.sales.is_empty() => {
      price = history.in_force(dish.prices, last_night) else panic("an unsold dish has a price")
      :costed(Margin { pesos: price.value - plate, portions: 1 })
    }
    (:known(cost), :known(_)) =>
      :costed(Margin { pesos: revenue(dish) - cost, portions: portions(dish) })
  }
}

// Returns a margin for one portion, as it's shown, given that of so many hundredths of a portion.
pub fn per_portion(centavos: i128, hundredths: i128) -> Pesos? {
  claim (result is none) == (hundredths == 0)

  // It's to the nearest centavo.
  claim if result is some(pesos) and hundredths > 0 {
    -hundredths <= 2 * (pesos.units * hundredths - centavos * 100) <= hundredths
  }

  Pesos.units(Int(try (centavos * 100).div_round(hundredths, :half_up)))
}
