import ./amounts { Portions, Price }
import ./history { Dated }
import ./samples { book_of, dinner, january, sold }
import ./services { Absence }

// A dish that's listed at 100, with what it sold on the 1st.
fn dish(id: Int, portions: Portions, revenue: Pesos) -> Dish {
  Dish {
    id,
    prices: [Dated { since: january(1), value: 100 }],
    sales: if portions == 0 { [] } else { [sold(1, portions, revenue)] },
  }
}

// Dishes 1 to `costs.size` are costed, and any others aren't.
fn verdicts(costs: [Price], section: [Dish]) -> Text {
  book = book_of(List.filled_by(costs.size, at => (at + 1, 1, costs[at])))
  rank(book, section, [dinner(1)]).dishes
    .map(each => match each.verdict {
      :classed(class) => "{class.name}"
      :unclassified(obstacle) => "{obstacle.name}"
    })
    .join(" ")
}

test "there's a class for each mix of popularity and margin" {
  section = [dish(1, 40, 4_000), dish(2, 40, 4_000), dish(3, 5, 500), dish(4, 5, 500)]
  expect verdicts([20, 80, 20, 80], section) == "star plowhorse puzzle dog"
  expect Class.all.map(class => class.advice) == [:keep, :reprice, :promote, :drop]
}

test "the average is by portion, and a margin that equals it is high" {
  section = [dish(1, 30, 3_000), dish(2, 10, 1_000), dish(3, 20, 2_000)]
  expect verdicts([50, 10, 40], section) == "plowhorse puzzle star"
  expect verdicts([50, 10, 40.01], section) == "plowhorse puzzle plowhorse"
}

test "an uncosted dish doesn't move the average margin, but still competes for orders" {
  section = [dish(1, 10, 1_000), dish(2, 10, 1_000), dish(3, 80, 80_000)]
  expect verdicts([20, 80], section) == "puzzle dog uncosted"
}

test "the best of a losing section isn't a star" {
  expect verdicts([100, 150], [dish(1, 10, 1_000), dish(2, 10, 1_000)]) == "plowhorse plowhorse"
}

test "a best seller whose cost has just overtaken its price is to be repriced" {
  section = [dish(1, 90, 9_000), dish(2, 10, 1_000)]
  cases: List<(Price, Class)> = [(99.99, :star), (100, :plowhorse)]
  for (late_cost, class) in cases {
    book = book_of([(1, 1, 20), (1, 2, late_cost), (2, 1, 50)])
    expect rank(book, section, [dinner(2), dinner(1)]).dishes[0].verdict == :classed(class)
  }
}

// Three portions for 100 fetched 33.333… each, and for 200 they fetched 66.666….
test "what a portion fetched is compared with its latest cost unrounded, popular or not" {
  cases: List<(Pesos, Price, Bool)> = [
    (100, 33.33, true),
    (100, 33.34, false),
    (99.99, 33.33, false),
    (200, 66.66, true),
    (200, 66.67, false),
  ]
  rival_portions: Portions = each(3, 90)
  for (revenue, late_cost, earns_well) in cases {
    book = book_of([(1, 1, 1), (1, 2, late_cost), (2, 1, 50)])
    section = [dish(1, 3, revenue), dish(2, rival_portions, 150)]
    verdict = rank(book, section, [dinner(2), dinner(1)]).dishes[0].verdict
    expect verdict.class()?.earns_well == some(earns_well)
  }
}

test "a dish that sold nothing is judged by its menu price" {
  section = [dish(1, 10, 1_000), dish(2, 0, 0), dish(3, 0, 0)]
  expect verdicts([50, 20, 80], section) == "star puzzle dog"
}

test "without sales to compare with, there's no class" {
  expect verdicts([], []) == ""
  expect verdicts([50], [dish(1, 0, 0)]) == "nothing_to_compare"
  expect verdicts([50], [dish(1, 0, 0), dish(2, 5, 500)]) == "nothing_to_compare uncosted"
}

test "a dish that was always absent is only listed if it sold" {
  absences: List<Absence> = [Absence { first_night: january(1) }]
  section = [
    dish(1, 5, 500),
    Dish { ..dish(2, 1, 100), absences },
    Dish { ..dish(3, 0, 0), absences },
    Dish { ..dish(4, 5, 500), absences },
  ]
  expect verdicts([50, 50, 50, 50], section) == "star never_available star"
}

test "a dish's latest night is the last that it was available or sold, in whatever order they come" {
  dropped: List<Absence> = [Absence { first_night: january(3) }]
  section = [
    dish(1, 5, 500),
    Dish { ..dish(2, 5, 500), absences: dropped },
    Dish { ..dish(3, 0, 0), absences: dropped, sales: [sold(4, 1, 100), sold(1, 1, 100)] },
  ]
  standings = rank(book_of([]), section, [dinner(2), dinner(5), dinner(4), dinner(1)])
  expect standings.dishes.map(each => each.figures.latest.night)
    == [january(5), january(2), january(4)]
}
