// Classes the dishes of one section for one month, by popularity and margin.
import json { Json }
import time { Date }
import ./amounts { Pesos }
import ./costing { Book }
import ./earnings { Earnings, Margin }
import ./history
import ./popularity { Demand, Dish, Turnout }
import ./services { Service }

pub type Advice = keep | reprice | promote | drop
pub Advice is Json

pub table Class | advice: Advice | is_popular: Bool | earns_well: Bool {
  star          | :keep          | true             | true
  plowhorse     | :reprice       | true             | false
  puzzle        | :promote       | false            | true
  dog           | :drop          | false            | false
}

pub Class is Json

// Only a dish that earns well is kept or promoted, and only an unpopular one is promoted or
// dropped.
claim every class: Class {
  (class.advice is :keep | :promote) == class.earns_well
    and (class.advice is :promote | :drop) == not class.is_popular
}

pub type Obstacle = uncosted | never_available | nothing_to_compare
pub Obstacle is Json

pub type Verdict = classed(Class) | unclassified(Obstacle)

pub fn Verdict.class(self) -> Class? {
  if self is :classed(class) { class } else { none }
}

// What's known of a dish before it's compared with the others.
pub data Figures { dish: Dish, latest: Latest, demand: Demand, earnings: Earnings }

// How a dish stood on the last night that it was available or sold.
pub data Latest { night: Date, menu_price: Pesos?, plate_cost: Pesos? }
pub Latest is Json { writes_null = true }

fn Latest.is_losing(self) -> Bool {
  @menu_price is some(price) and @plate_cost is some(cost) and price <= cost
}

// The dish was available or sold on that night, and on no later one.
pub spec fn is_latest_night(night: Date, dish: Dish, services: [Service]) -> Bool {
  (services.any(service => service.night == night and dish.was_available(service))
      or dish.sales.any(sold => sold.service.night == night))
    and services.all(service => service.night <= night or not dish.was_available(service))
    and dish.sales.all(sold => sold.service.night <= night)
}

// It has that night's own price and cost, and no cost at all if the plate was uncosted.
spec fn Latest.is_true_of(self, dish: Dish, book: Book) -> Bool {
  @menu_price == history.in_force(dish.prices, @night)?.value
    and match book.plate_cost(dish.id, @night) {
      :known(cost) => @plate_cost == some(cost)
      :unknown(_) => @plate_cost is none
    }
}

// It's none for a dish that was neither available nor sold in any of the services.
fn measure(book: Book, dish: Dish, turnouts: [Turnout]) -> Figures? {
  claim (result is none)
    == (dish.sales.is_empty() and not turnouts.any(each => dish.was_available(each.service)))
  claim if result is some(figures) {
    figures.dish == dish
      and figures.demand == popularity.demand(dish, turnouts)
      and figures.earnings == earnings.earnings(book, dish, figures.latest.night)
  }

  claim if result?.latest is some(latest) {
    is_latest_night(latest.night, dish, turnouts.map(each => each.service))
      and latest.is_true_of(dish, book)
  }

  // A dish that was ever available is still priced on its latest night.
  claim if result is some(figures) and figures.demand.services > 0 {
    figures.latest.menu_price is not none
  }

  offered = turnouts.filter(each => dish.was_available(each.service))
  nights = offered.map(each => each.service.night) + dish.sales.map(sold => sold.service.night)
  last_night = try nights.max()
  Figures {
    dish,
    latest: Latest {
      night: last_night,
      menu_price: history.in_force(dish.prices, last_night)?.value,
      plate_cost: book.plate_cost(dish.id, last_night).pesos(),
    },
    demand: popularity.demand(dish, turnouts),
    earnings: earnings.earnings(book, dish, last_night),
  }
}

pub spec fn took_part(dish: Dish, services: [Service]) -> Bool {
  not dish.sales.is_empty() or services.any(service => dish.was_available(service))
}

fn measure_section(book: Book, section: [Dish], services: [Service]) -> List<Figures> {
  claim result.map(figures => figures.dish) == section.filter(dish => took_part(dish, services))
  claim every figures in result {
    is_latest_night(figures.latest.night, figures.dish, services)
      and figures.latest.is_true_of(figures.dish, book)
  }

  claim every figures in result {
    figures.earnings == earnings.earnings(book, figures.dish, figures.latest.night)
  }

  claim every figures in result {
    if figures.earnings is :costed(_) { earnings.is_every_sale_costed(book, figures.dish) }
  }

  claim every figures in result {
    if figures.earnings is :costed(_) and figures.demand.services > 0 {
      history.in_force(figures.dish.prices, figures.latest.night) is some(price)
        and book.plate_cost(figures.dish.id, figures.latest.night) is :known(cost)
        and figures.latest.menu_price == some(price.value)
        and figures.latest.plate_cost == some(cost)
    }
  }

  turnouts = services.map(service => popularity.turnout(section, service))
  prove turnouts.map(each => each.service) == services
  prove every dish in section {
    turnouts.any(each => dish.was_available(each.service))
      == services.any(service => dish.was_available(service))
  }

  section.filter_map(dish => measure(book, dish, turnouts))
}

// The margin of all that a section's costed dishes sold, in centavos and hundredths of a portion.
pub data Average { margin: i128, portions: i128 }

// An uncosted dish is left out altogether. Counting its revenue would raise the bar for the rest.
fn Figures.real_margin(self) -> Margin? {
  claim (result is not none) == (@earnings is :costed(_) and not @dish.sales.is_empty())
  claim if result is some(margin) { @earnings == :costed(margin) }

  if @dish.sales.is_empty() { none } else { @earnings.margin() }
}

fn average_of(section: [Figures]) -> Average {
  spec margins = section.filter_map(figures => figures.real_margin())
  claim result.margin == margins.sum(margin => margin.pesos.units)
  claim result.portions == margins.sum(margin => margin.portions.units)

  real = section.filter_map(figures => figures.real_margin())
  Average {
    margin: real.sum(margin => i128(margin.pesos.units)),
    portions: real.sum(margin => i128(margin.portions.units)),
  }
}

// Whether its latest plate cost as much as its portions fetched on average. Platters and discounts
// can put that well below the menu price.
fn Figures.is_underpaid(self) -> Bool {
  not @dish.sales.is_empty()
    and @latest.plate_cost is some(cost)
    and i128(earnings.revenue(@dish).units) * 100
      <= i128(earnings.portions(@dish).units) * cost.units
}

pub fn judge(figures: Figures, average: Average) -> Verdict {
  claim (result is :classed(_))
    == (figures.earnings is :costed(_)
      and figures.demand.services > 0
      and figures.demand.even > 0
      and average.portions > 0)

  claim if result is :classed(class) and figures.earnings is :costed(margin) {
    class.is_popular == (figures.demand.own * 10 >= figures.demand.even * 7)
      and class.earns_well
        == (margin.pesos > 0
          and not (figures.latest.menu_price is some(price)
            and figures.latest.plate_cost is some(cost)
            and price <= cost)
          and not (not figures.dish.sales.is_empty()
            and figures.latest.plate_cost is some(plate)
            and 100 * takings(figures.dish) <= plate.units * hundredths_sold(figures.dish))
          and margin.pesos.units * average.portions >= average.margin * margin.portions.units)
  }

  :costed(margin) = figures.earnings else return :unclassified(:uncosted)
  if figures.demand.services <= 0 { return :unclassified(:never_available) }
  if figures.demand.even <= 0 or average.portions <= 0 { return :unclassified(:nothing_to_compare) }

  // Beating the average isn't enough if the whole section loses money, or if a late rise in costs
  // has overtaken the dish's price or what it really fetched.
  earns_well = margin.pesos > 0
    and not figures.latest.is_losing()
    and not figures.is_underpaid()
    and average.portions * margin.pesos.units >= average.margin * margin.portions.units
  :classed(match (figures.demand.is_high(), earns_well) {
    (true, true) => :star
    (true, false) => :plowhorse
    (false, true) => :puzzle
    (false, false) => :dog
  })
}

pub data Judged { figures: Figures, verdict: Verdict }
pub data Standings { average: Average, dishes: List<Judged> }

// `services` are those in which the restaurant had any check.
pub fn rank(book: Book, section: [Dish], services: [Service]) -> Standings {
  // Each dish that was available or sold is listed once, in the section's order, and no other is.
  claim result.dishes.map(each => each.figures.dish)
    == section.filter(dish => took_part(dish, services))

  claim result.average == average_of(result.dishes.map(each => each.figures))
  claim every each in result.dishes {
    each.verdict == judge(each.figures, result.average)
      and each.figures.demand == popularity.demand(
        each.figures.dish,
        services.map(service => popularity.turnout(section, service)),
      )
  }

  claim every each in result.dishes {
    is_latest_night(each.figures.latest.night, each.figures.dish, services)
      and each.figures.latest.is_true_of(each.figures.dish, book)
      and each.figures.earnings
        == earnings.earnings(book, each.figures.dish, each.figures.latest.night)
  }

  // A dish only has a class if everything that it sold was costed.
  claim every each in result.dishes {
    if each.verdict is :classed(_) { earnings.is_every_sale_costed(book, each.figures.dish) }
  }

  // The owner is never told to keep or promote a dish whose sales didn't cover their cost.
  claim every each in result.dishes {
    if each.verdict is :classed(class)
        and (class.advice is :keep | :promote)
        and not each.figures.dish.sales.is_empty() {
      earnings.cost_of_sales(book, each.figures.dish) is :known(cost)
        and cost < earnings.revenue(each.figures.dish)
    }
  }

  // Nor one that, on its latest night, cost as much as its price on the menu, or had no price.
  claim every each in result.dishes {
    if each.verdict is :classed(class) and (class.advice is :keep | :promote) {
      history.in_force(each.figures.dish.prices, each.figures.latest.night) is some(price)
        and book.plate_cost(each.figures.dish.id, each.figures.latest.night) is :known(cost)
        and cost < price.value
    }
  }

  // Nor one whose latest plate cost as much as its portions fetched on average, as in a platter.
  claim every each in result.dishes {
    if each.verdict is :classed(class)
        and (class.advice is :keep | :promote)
        and not each.figures.dish.sales.is_empty() {
      book.plate_cost(each.figures.dish.id, each.figures.latest.night) is :known(cost)
        and cost.units * hundredths_sold(each.figures.dish) < 100 * takings(each.figures.dish)
    }
  }

  measured = measure_section(book, section, services)
  average = average_of(measured)
  Standings {
    average,
    dishes: measured.map(figures => Judged { figures, verdict: judge(figures, average) }),
  }
}

// None of a section's takings are lost from its standings, or counted twice.
pub proof fn takings_are_all_listed(book: Book, section: [Dish], services: [Service]) {
  claim if rank(book, section, services) returns standings {
    standings.dishes.map(each => each.figures.dish).sum(dish => takings(dish))
      == section.sum(dish => takings(dish))
  }
}

spec fn takings(dish: Dish) -> Int { dish.sales.sum(sold => sold.revenue.units) }
spec fn hundredths_sold(dish: Dish) -> Int { dish.sales.sum(sold => sold.portions.units) }
