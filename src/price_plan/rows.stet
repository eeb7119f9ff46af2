// A plan's rows and totals: what to charge for each dish and platter, given one month's sales and
// one night's costs.
import json { Json }
import time { Date }
import ../amounts { Amount, Pesos }
import ../costing { Cost, Gap, centavos }
import ../platters { Part }
import ./cost_cache { PlateCosts }
import ./suggestions { Inflation, Share, Step }

// All of an item's own check lines on one night. The list value is in centavos, and is none if an
// older build let a dish lose that night's menu price.
pub data Lines { night: Date, quantity: Int, revenue: Pesos, list_value: i128? }
  where quantity > 0 and revenue >= 0

// A dish or a platter. A dish has one part, which is a portion of itself. `average` is its
// section's average margin, if the month's report says to reprice it.
pub data Item {
  id: Int,
  name: Text,
  parts: List<Part>,
  price: Amount,
  sales: List<Lines> = [],
  average: Pesos? = none,
}

// ## Costs

spec fn is_costed(plates: PlateCosts, parts: [Part], night: Date) -> Bool {
  parts.all(part => plates.book.plate_cost(part.dish_id, night) is :known(_))
}

// If several parts are uncosted, the gap is the first one's.
fn cost_of(plates: PlateCosts, parts: [Part], night: Date) -> Cost {
  spec hundredths =
    parts.sum(part => part.portions.units * centavos(plates.book.plate_cost(part.dish_id, night)))
  claim (result is :known(_)) == is_costed(plates, parts, night)
  claim if result is :known(cost) {
    cost >= 0 and (cost.units - 1) * 100 < hundredths <= cost.units * 100
  }

  claim if result is :unknown(_) {
    parts.any(part => plates.book.plate_cost(part.dish_id, night) == result)
  }

  var total = 0
  for at, part in parts {
    invariant total >= 0
      and total == parts[..at].sum(
        done => done.portions.units * centavos(plates.book.plate_cost(done.dish_id, night))
      )

    match plates.get(part.dish_id, night) {
      :known(plate) => total += part.portions.units * plate.units
      :unknown(gap) => return :unknown(gap)
    }
  }

  :known(Pesos.units(total.ceil_div(100)))
}

// ## The month's sales

type Past = earned(Pesos) | not_sold | uncosted(Gap)

spec fn Item.was_costed(self, plates: PlateCosts) -> Bool {
  @sales.all(lines => is_costed(plates, @parts, lines.night))
}

spec fn Item.quantity(self) -> Int { @sales.sum(lines => lines.quantity) }

// `margin` is what one earned over its cost on its own night, on average and rounded down.
spec fn Item.earned(self, plates: PlateCosts, margin: Pesos) -> Bool {
  left = @sales.sum(
    lines => lines.revenue.units - lines.quantity * centavos(cost_of(plates, @parts, lines.night))
  )
  margin.units * @quantity() <= left < (margin.units + 1) * @quantity()
}

// An uncosted item's gap is its earliest, if its sales are in order.
fn Item.past(self, plates: PlateCosts) -> Past {
  claim (result is :not_sold) == @sales.is_empty()
  claim (result is :uncosted(_)) == not @was_costed(plates)
  claim if result is :earned(margin) { @earned(plates, margin) }

  if @sales.is_empty() { return :not_sold }

  var left: i128 = 0
  for at, lines in @sales {
    invariant left == @sales[..at].sum(
      done => done.revenue.units - done.quantity * centavos(cost_of(plates, @parts, done.night))
    )

    match cost_of(plates, @parts, lines.night) {
      :known(cost) => left += i128(lines.revenue.units) - i128(lines.quantity) * cost.units
      :unknown(gap) => return :uncosted(gap)
    }
  }

  :earned(Pesos.units(Int(left.floor_div(@sales.sum(lines => lines.quantity)))))
}

// Lines with no list value are left out, since their revenue would hide the others' discounts.
fn Item.paid_share(self) -> Share {
  spec counted = @sales.filter(lines => lines.list_value is not none)
  spec revenue = counted.sum(lines => lines.revenue.units)
  spec list_value = counted.sum(lines => lines.list_value else 0)
  claim if revenue < list_value {
    result.paid == revenue and result.listed == list_value
  } else {
    result.paid == result.listed
  }

  listed = @sales.filter(lines => lines.list_value is not none)
  suggestions.paid_share(
    listed.sum(lines => i128(lines.revenue.units)),
    listed.sum(lines => lines.list_value else panic("the others were left out")),
  )
}

// ## Rows

pub type Obstacle = uncosted | not_sold | out_of_reach
pub Obstacle is Json

// What isn't known is null, and never zero.
pub data Row {
  id: Int,
  name: Text,
  sold: Int,
  past_margin: Pesos?,
  price: Amount,
  cost: Pesos?,
  margin: Pesos?,
  target: Pesos? = none,
  suggested_price: Amount? = none,
  suggested_margin: Pesos? = none,
  reason: Obstacle? = none,
  gap: Gap? = none,
}

pub Row is Json { writes_null = true }

// `month` costs the month's sales, and `tonight` costs the plan's night.
pub data Terms {
  night: Date,
  step: Step,
  inflation: Inflation,
  month: PlateCosts,
  tonight: PlateCosts,
}

pub fn Terms.row(self, item: Item) -> Row {
  claim result.id == item.id and result.price == item.price and result.sold == item.quantity()
  claim result.cost == cost_of(@tonight, item.parts, @night).pesos()
  claim (result.past_margin is none) == (item.sales.is_empty() or not item.was_costed(@month))
  claim if result.past_margin is some(margin) { item.earned(@month, margin) }

  spec share = item.paid_share()
  claim if result.cost is some(cost) {
    result.margin is some(margin)
      and margin.units == suggestions.left_of(item.price.units, share, cost.units)
  } else {
    result.margin is none
  }

  // The reason is the first that applies, and there's a suggestion exactly when none does.
  spec is_uncosted = not is_costed(@tonight, item.parts, @night) or not item.was_costed(@month)
  claim (result.reason is some(:uncosted)) == is_uncosted and (result.gap is none) != is_uncosted
  claim (result.reason is some(:not_sold)) == (not is_uncosted and item.sales.is_empty())
  claim (result.suggested_price is none) == (result.reason is not none)
    and (result.suggested_margin is none) == (result.reason is not none)
  claim if is_uncosted or item.sales.is_empty() {
    result.target is none and result.suggested_price is none
  } else {
    result.past_margin is some(past)
      and result.cost is some(cost)
      and result.target is some(target)
      and target == suggestions.target(past, item.average, @inflation)
      and result.suggested_price == suggestions.suggest(item.price, share, cost, target, @step)
  }

  // A suggested price exceeds its cost, reaches its target, and isn't below the current price.
  claim if result.suggested_price is some(price) {
    result.cost is some(cost)
      and result.target is some(target)
      and result.suggested_margin is some(margin)
      and margin.units == suggestions.left_of(price.units, share, cost.units)
      and price > cost
      and margin >= target
      and price >= item.price
  }

  (past, now, paid) = (item.past(@month), cost_of(@tonight, item.parts, @night), item.paid_share())
  known = Row {
    id: item.id,
    name: item.name,
    sold: item.sales.sum(lines => lines.quantity),
    past_margin: if past is :earned(margin) { margin } else { none },
    price: item.price,
    cost: now.pesos(),
    margin: now.pesos().map(cost => suggestions.margin(item.price, paid, cost)),
  }

  match (now, past) {
    (:unknown(gap), _) | (_, :uncosted(gap)) => Row { ..known, reason: :uncosted, gap }
    (:known(_), :not_sold) => Row { ..known, reason: :not_sold }
    (:known(cost), :earned(margin)) => {
      target = suggestions.target(margin, item.average, @inflation)
      price = suggestions.suggest(item.price, paid, cost, target, @step)
        else return Row { ..known, target, reason: :out_of_reach }
      suggested_margin = suggestions.margin(price, paid, cost)
      Row { ..known, target, suggested_price: price, suggested_margin }
    }
  }
}

// ## Old prices

// Returns the ids of the items' ingredients whose price is over 30 days old, in order.
pub fn Terms.stale(self, items: [Item]) -> List<Int> {
  served = Set.of(items.flat_map(item => item.parts.map(part => part.dish_id)))
  @tonight.book.stale(served.keys().map(dish_id => (dish_id, @night)))
}

// ## Totals

// The money is in centavos.
pub data Totals { past: i128, now: i128, suggested: i128, left_out: Int }

// Only the rows with a suggestion count in the money.
pub fn totals(rows: [Row]) -> Totals {
  spec counted = rows.filter(row => row.suggested_price is not none)
  claim result.past == counted.sum(row => row.sold * (row.past_margin?.units else 0))
  claim result.now == counted.sum(row => row.sold * (row.margin?.units else 0))
  claim result.suggested == counted.sum(row => row.sold * (row.suggested_margin?.units else 0))
  claim result.left_out == rows.size - counted.size

  advised = rows.filter(row => row.suggested_price is not none)
  Totals {
    past: advised.sum(row => row.times_sold(row.past_margin)),
    now: advised.sum(row => row.times_sold(row.margin)),
    suggested: advised.sum(row => row.times_sold(row.suggested_margin)),
    left_out: rows.size - advised.size,
  }
}

fn Row.times_sold(self, margin: Pesos?) -> i128 {
  i128(@sold) * (margin else panic("a row with a suggestion has all three margins")).units
}
