import ../amounts { Price }
import ../samples { book_of, january }

// The plan is for the 31st, in steps of a peso.
fn terms(costs: [(Int, Int, Price)]) -> Terms {
  Terms {
    night: january(31),
    step: 1,
    inflation: 0,
    month: PlateCosts(book_of(costs), [january(2), january(9)]),
    tonight: PlateCosts(book_of(costs), [january(31)]),
  }
}

// They're listed at 100 each.
fn lines(day: Int, quantity: Int, revenue: Pesos) -> Lines {
  Lines { night: january(day), quantity, revenue, list_value: i128(quantity) * 10_000 }
}

fn steak(take sales: List<Lines>) -> Item {
  Item { id: 1, name: "Bife", parts: [Part { dish_id: 1, portions: 1 }], price: 100, sales }
}

fn platter(take sales: List<Lines>) -> Item {
  Item {
    ..steak(sales),
    parts: [Part { dish_id: 1, portions: 0.5 }, Part { dish_id: 2, portions: 0.25 }],
  }
}

test "each line is costed on its own night, and the past margin is rounded down" {
  costs = terms([(1, 1, 30), (1, 10, 50), (1, 20, 90)])
  row = costs.row(steak([lines(9, 2, 200), lines(10, 1, 70)]))
  expect row.past_margin == 53.33 and row.cost == 90 and row.margin == 0
  expect row.suggested_price == 160 and row.suggested_margin == 54
  expect costs.row(steak([lines(9, 2, 0), lines(10, 1, 10)])).past_margin == -33.34
}

test "a platter's cost is rounded up once, for each platter" {
  row = terms([(1, 1, 0.01), (2, 1, 0.01)]).row(platter([lines(5, 4, 400)]))
  expect row.cost == 0.01 and row.past_margin == 99.99
}

test "an uncosted row's gap is the night's, or else the earliest" {
  sales: List<Lines> = [lines(2, 1, 100), lines(3, 1, 100), lines(9, 1, 100)]
  before = terms([(1, 5, 10), (2, 1, 20)]).row(platter(sales))
  expect before.gap == Gap { reason: :no_price, night: january(2), ingredient_id: 1 }
  expect before.cost == 10 and before.margin == 90
  expect before.past_margin is none and before.target is none

  expect terms([(1, 5, 10)]).row(platter(sales)).gap
    == Gap { reason: :no_recipe, night: january(31) }
  expect terms([]).row(steak([])).reason == :uncosted
}

test "a line with no list value doesn't hide the other lines' discounts" {
  unlisted = Lines { ..lines(2, 1, 100), list_value: none }
  expect terms([(1, 1, 10)]).row(steak([unlisted, lines(3, 1, 50)])).margin == 40
  expect terms([(1, 1, 10)]).row(steak([unlisted])).margin == 90
}

test "only the rows with a suggestion count in the totals' money" {
  costs = terms([(1, 1, 30), (1, 20, 40.5)])
  items = [steak([lines(1, 2, 200)]), steak([lines(1, 1, 0)]), steak([]), platter([lines(1, 1, 9)])]
  expect totals(items.map(item => costs.row(item)))
    == Totals { past: 14_000, now: 11_900, suggested: 14_100, left_out: 3 }
}
