// How popular a dish was, judged by the services when it could be ordered. Those in which it sold
// out are added if, and only if, it takes them to make it popular.
import ./amounts { Price }
import ./history { Dated }
import ./services { Absence, Service, Sold }

// A dish is on the menu from its first price. Its sales are those of the month being judged.
pub data Dish {
  id: Int,
  prices: List<Dated<Price>>,
  absences: List<Absence> = [],
  sales: List<Sold> = [],
}

pub fn Dish.was_available(self, service: Service) -> Bool {
  claim result
    == (@prices.any(price => price.since <= service.night)
      and not @absences.any(
        absence => absence.first_night <= service.night <= (absence.last_night else service.night)
          and (absence.shift else service.shift) == service.shift
      ))

  history.in_force(@prices, service.night) is not none
    and not @absences.any(absence => absence.covers(service))
}

// In hundredths of a portion.
fn Dish.sold_in(self, service: Service) -> Int {
  claim result == @sales.filter(sold => sold.service == service).sum(sold => sold.portions.units)

  @sales.sum(sold => if sold.service == service { sold.portions.units } else { 0 })
}

// Nothing says when in the service it ran out.
fn Dish.sold_out_in(self, service: Service) -> Bool {
  claim result == @sold_while_absent(service)

  @absences.any(absence => absence.covers(service))
    and @sales.any(sold => sold.service == service)
    and history.in_force(@prices, service.night) is not none
}

// How many of a section's dishes were available in one service, and what those sold between them.
pub data Turnout { service: Service, dishes: Int, sold: Int }

pub fn turnout(section: [Dish], service: Service) -> Turnout {
  spec offered = section.filter(dish => dish.was_available(service))
  claim result.service == service and result.dishes == offered.size
  claim result.sold == offered.sum(dish => dish.sold_in(service))

  Turnout {
    service,
    dishes: section.count(dish => dish.was_available(service)),
    sold: section.sum(dish => if dish.was_available(service) { dish.sold_in(service) } else { 0 }),
  }
}

// `own / even` is the dish's sales as a multiple of an even share. An even share of a service is
// its sales over its number of dishes, so multiplying the dish's own sales by that number keeps
// this in whole numbers, and gives a busy service more weight than a quiet one.
pub data Demand { services: Int, own: i128, even: i128 }

spec fn reaches_70(own: Int, even: Int) -> Bool { even > 0 and own * 10 >= even * 7 }

// The dish was on the menu and had an absence, but still sold.
spec fn Dish.sold_while_absent(self, service: Service) -> Bool {
  @prices.any(price => price.since <= service.night)
    and not @was_available(service)
    and @sales.any(sold => sold.service == service)
}

// A dish that sold out could have sold more, so those services may only count in its favor.
pub fn demand(dish: Dish, turnouts: [Turnout]) -> Demand {
  spec counted = turnouts.filter(each => dish.was_available(each.service))
  spec own = counted.sum(each => dish.sold_in(each.service) * each.dishes)
  spec even = counted.sum(each => each.sold)

  // In these it's counted beside the dishes that were available.
  spec added = turnouts.filter(each => dish.sold_while_absent(each.service))
  spec all_own = own + added.sum(each => dish.sold_in(each.service) * (each.dishes + 1))
  spec all_even = even + added.sum(each => each.sold + dish.sold_in(each.service))

  claim if not reaches_70(own, even) and reaches_70(all_own, all_even) {
    result.services == counted.size + added.size
      and result.own == all_own
      and result.even == all_even
  } else {
    result.services == counted.size and result.own == own and result.even == even
  }

  // Selling out never makes a dish unpopular, and never lowers its figure.
  claim if reaches_70(all_own, all_even) { reaches_70(result.own, result.even) }
  claim if even > 0 { result.even > 0 and result.own * even >= own * result.even }

  offered = turnouts.filter(each => dish.was_available(each.service))
  usual = Demand {
    services: offered.size,
    own: offered.sum(each => i128(dish.sold_in(each.service)) * each.dishes),
    even: offered.sum(each => i128(each.sold)),
  }

  if usual.is_high() { return usual }

  sold_out = turnouts.filter(each => dish.sold_out_in(each.service))
  again = Demand {
    services: usual.services + sold_out.size,
    own: usual.own + sold_out.sum(each => i128(dish.sold_in(each.service)) * (each.dishes + 1)),
    even: usual.even + sold_out.sum(each => i128(each.sold) + dish.sold_in(each.service)),
  }

  if again.is_high() { again } else { usual }
}

// A service in which a dish was unavailable and sold nothing makes no difference to it.
pub proof fn absence_is_not_blamed(dish: Dish, a: [Turnout], b: [Turnout]) {
  require a.filter(each => dish.was_available_or_sold(each.service))
    == b.filter(each => dish.was_available_or_sold(each.service))

  claim demand(dish, a) == demand(dish, b)

  only_its_own_services_count(dish, a)
  only_its_own_services_count(dish, b)
}

proof fn only_its_own_services_count(dish: Dish, turnouts: [Turnout]) {
  spec kept = turnouts.filter(each => dish.was_available_or_sold(each.service))
  claim kept.filter(each => dish.was_available(each.service))
    == turnouts.filter(each => dish.was_available(each.service))
  claim kept.filter(each => dish.sold_while_absent(each.service))
    == turnouts.filter(each => dish.sold_while_absent(each.service))
}

spec fn Dish.was_available_or_sold(self, service: Service) -> Bool {
  @was_available(service) or @sales.any(sold => sold.service == service)
}

// The usual line in menu engineering is 70% of an even share.
pub fn Demand.is_high(self) -> Bool { @even > 0 and @own * 100 >= @even * 70 }
