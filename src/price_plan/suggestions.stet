// The price at which something earns a given margin, once its usual discounts have come off.
import ../amounts { Amount, Percentage, Pesos, Price, hundred_percent, max_centavos }

// A new price is a multiple of this, so that it looks right on a menu. A request may ask for up to
// 10,000 pesos.
pub type Step = Pesos where 0 < it <= 10_000

pub type Inflation = Percentage where 0 <= it <= 1_000

// The part of a price that's really paid, as an exact fraction.
pub data Share { paid: i128, listed: i128 } where 0 <= paid <= listed and listed > 0

// Both are in centavos.
pub fn paid_share(revenue: i128, list_value: i128) -> Share {
  require revenue >= 0 and list_value >= 0

  claim if revenue < list_value {
    result.paid == revenue and result.listed == list_value
  } else {
    result.paid == result.listed
  }

  if revenue >= list_value { return Share { paid: 1, listed: 1 } }
  Share { paid: revenue, listed: list_value }
}

// What's paid of `price`, rounded down, less `cost`. All are in centavos.
pub spec fn left_of(price: Int, share: Share, cost: Int) -> Int {
  price * share.paid / share.listed - cost
}

pub fn margin(price: Amount, share: Share, cost: Pesos) -> Pesos {
  claim result.units == left_of(price.units, share, cost.units)

  Pesos.units(Int(share.paid * price.units / share.listed)) - cost
}

// So if one price falls short of a target, all the lower ones do.
pub proof fn lower_prices_leave_no_more(lower: Amount, higher: Amount, share: Share, cost: Int) {
  require lower <= higher

  claim left_of(lower.units, share, cost) <= left_of(higher.units, share, cost)
}

// `average` is its section's average margin, if the report says to reprice it.
pub fn target(past_margin: Pesos, average: Pesos?, inflation: Inflation) -> Pesos {
  spec greatest = max(max(past_margin.units, 1), average?.units else 1)
  spec raised = greatest * (hundred_percent + inflation.units)
  claim (result.units - 1) * hundred_percent < raised <= result.units * hundred_percent

  // It never asks for a loss, or for less than before.
  claim result > 0 and result >= past_margin

  var base: Pesos = max(past_margin, 0.01)
  if average is some(section) { base = max(base, section) }
  scaled = i128(base.units) * (hundred_percent + inflation.units)
  Pesos.units(Int((scaled + hundred_percent - 1) / hundred_percent))
}

// `suggested` is `price` if that reaches the target, or else the lowest multiple of `step` that
// does.
pub spec fn is_lowest(
  suggested: Int,
  price: Int,
  share: Share,
  cost: Int,
  target: Int,
  step: Step,
) -> Bool {
  if left_of(price, share, cost) >= target {
    suggested == price
  } else {
    suggested % step.units == 0
      and left_of(suggested, share, cost) >= target
      and left_of(suggested - step.units, share, cost) < target
  }
}

// Neither `price` nor the highest multiple of `step` that a menu may have reaches the target.
pub spec fn is_out_of_reach(price: Int, share: Share, cost: Int, target: Int, step: Step) -> Bool {
  left_of(price, share, cost) < target
    and left_of(max_centavos / step.units * step.units, share, cost) < target
}

const highest_price: Price = 1_000_000_000

// It's none if the target is out of reach.
pub fn suggest(price: Amount, share: Share, cost: Pesos, target: Pesos, step: Step) -> Amount? {
  require cost >= 0 and target > 0

  claim (result is none) == is_out_of_reach(price.units, share, cost.units, target.units, step)
  claim if result is some(suggested) {
    is_lowest(suggested.units, price.units, share, cost.units, target.units, step)
  }

  // The owner is never told to sell at a loss, or to cut a price.
  claim if result is some(suggested) { suggested > cost and suggested >= price }

  if margin(price, share, cost) >= target { return price }
  highest = Pesos.units(highest_price.units / step.units * step.units)
  if margin(highest, share, cost) < target { return none }

  needed = share.listed * (cost.units + target.units)
  per_step = share.paid * step.units
  Pesos.units(Int((needed + per_step - 1) / per_step) * step.units)
}
