import ./amounts { Portions }
import ./samples { dinner, january }

// The dish is on the menu from the 1st, and sells `nightly[0]` that night, and so on.
fn selling(nightly: [Int], take absences: List<Absence> = []) -> Dish {
  var sales = List<Sold>()
  for at, count in nightly {
    if count == 0 { continue }
    sales.push(Sold { service: dinner(at + 1), portions: Portions.units(count * 100), revenue: 0 })
  }

  Dish { id: 1, prices: [Dated { since: january(1), value: 1 }], absences, sales }
}

fn demand_for_first(section: [Dish], nights: Int) -> Demand {
  demand(section[0], List.filled_by(nights, at => turnout(section, dinner(at + 1))))
}

test "exactly 70% of an even share is popular" {
  expect demand_for_first([selling([7]), selling([13]), selling([10])], 1).is_high()
  expect not demand_for_first([selling([7]), selling([14]), selling([10])], 1).is_high()
}

test "a dish that ran out isn't blamed for those nights" {
  rival = selling([10, 90, 90])
  expect not demand_for_first([selling([10, 1, 0]), rival], 3).is_high()

  ran_out = selling([10, 1, 0], [Absence { first_night: january(2) }])
  expect demand_for_first([ran_out, rival], 3) == Demand { services: 1, own: 2_000, even: 2_000 }
}

test "a dish gets no credit for a rival's absence" {
  ran_out = selling([10, 3], [Absence { first_night: january(2) }])
  expect demand_for_first([selling([10, 17]), ran_out], 2)
    == Demand { services: 2, own: 3_700, even: 3_700 }
}

test "an absence covers its first and last nights, and only its own shift" {
  dish = selling([], [Absence { first_night: january(5), last_night: january(6), shift: :dinner }])
  expect dish.was_available(dinner(each(1, 4, 7)))
  expect not dish.was_available(dinner(each(5, 6)))
  expect dish.was_available(Service { night: january(5), shift: :lunch })
}

test "a dish isn't available before its first price" {
  dish = Dish { id: 1, prices: [Dated { since: january(9), value: 1 }] }
  expect not dish.was_available(dinner(8)) and dish.was_available(dinner(9))
}

const from_the_2nd: List<Absence> = [Absence { first_night: january(2) }]

test "the services when a dish sold out count only if they bring it to 70%" {
  rival = selling([10, 3, 50])
  expect demand_for_first([selling([1, 6, 0], from_the_2nd), rival], 3)
    == Demand { services: 2, own: 1_400, even: 2_000 }
  expect demand_for_first([selling([1, 5, 0], from_the_2nd), rival], 3)
    == Demand { services: 1, own: 200, even: 1_100 }
}

test "they also count for a dish whose section sold nothing while it was available" {
  expect demand_for_first([selling([0, 5], from_the_2nd), selling([0, 5])], 2)
    == Demand { services: 2, own: 1_000, even: 1_000 }
}

test "a dish that sold out isn't compared with another that did" {
  section = [selling([0, 5], from_the_2nd), selling([0, 90], from_the_2nd), selling([1, 5])]
  expect demand_for_first(section, 2) == Demand { services: 2, own: 1_000, even: 1_100 }
}

test "a sale from before a dish's first price doesn't count, with or without an absence" {
  sold_early = selling([0, 9], if each(true, false) { from_the_2nd } else { [] })
  unpriced = Dish { ..sold_early, prices: [Dated { since: january(3), value: 1 }] }
  expect demand_for_first([unpriced, selling([1, 1])], 2).services == 0
}
