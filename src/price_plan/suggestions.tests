test "a paid share is at most 1, and is 1 with no list value" {
  expect margin(100, paid_share(2, 3), 10) == 56.66
  expect margin(100, paid_share(0, 3), 10) == -10
  expect margin(100, paid_share(each(0, 5), 0), 10) == 90
  expect margin(100, paid_share(4, 3), 10) == 90
}

test "a target is the greatest of three, raised by inflation and rounded up" {
  expect target(150, none, 0) == 150 and target(150, 149.99, 0) == 150
  expect target(150, 162.4, 10) == 178.64
  expect target(-5, -8, 0) == 0.01 and target(-5, none, 0.01) == 0.02
}

test "a price that reaches its target stays, even if it's between two steps" {
  expect suggest(133.33, paid_share(1, 1), 100, 33.33, 100) == 133.33
  expect suggest(133.33, paid_share(1, 1), 100, 33.34, 100) == 200
}

test "a target is out of reach if nothing is paid, or it takes too high a price" {
  expect suggest(100, paid_share(0, 1), 1, 0.01, 100) is none
  expect suggest(100, paid_share(1, 2), 499_999_999, 1, 100) == 1_000_000_000
  expect suggest(100, paid_share(1, 2), 499_999_999, 1.01, 0.01) is none
  expect suggest(100, paid_share(1, 2), 499_999_999, 1, 7_000) is none
}

type Few = Int where 1 <= it <= 40

test "a suggestion is what trying each step finds" (
  price: Few,
  paid: Few,
  cost: Few,
  goal: Few,
  step: Few,
) {
  share = paid_share(paid, 30)
  var tried = price
  if price * min(paid, 30) / 30 - cost < goal {
    tried = step
    while tried * min(paid, 30) / 30 - cost < goal { tried += step }
  }

  expect suggest(Pesos.units(price), share, Pesos.units(cost), Pesos.units(goal), Pesos.units(step))
    == Pesos.units(tried)
}
