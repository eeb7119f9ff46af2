// Spreads what a table paid over the dishes that it was served. The check's total goes to its lines
// by what each charged, and then a line's share goes to its parts by their worth on the menu.
import decimal
import ./amounts { Amount, PartPortions, Pesos, Portions, Price }

pub type Count = Int where 1 <= it <= 999

pub data Part { dish_id: Int, portions: PartPortions, menu_price: Price }

// A dish that's ordered by itself is a line with one part, of one portion.
pub data Line { quantity: Count, unit_price: Amount, discount: Amount, parts: List<Part> }
  where parts.size >= 1

// What one part of one line sold and earned.
pub data Sale { dish_id: Int, portions: Portions, revenue: Pesos }

pub type Mismatch = line_discount_too_large(Int) | wrong_total

// What a line comes to before the check's own discount, in centavos.
pub fn charged(quantity: Count, unit_price: Amount, discount: Amount) -> Int {
  quantity * unit_price.units - discount.units
}

// Only the ratio of two parts' worth matters.
fn Part.worth(self) -> Int { @portions.units * @menu_price.units }

// Whether `share` is less than a centavo from `total * weight / whole`.
pub spec fn is_fair(share: Int, total: Int, weight: Int, whole: Int) -> Bool {
  (share - 1) * whole < total * weight < (share + 1) * whole
}

spec fn due(line: Line) -> Int { line.quantity * line.unit_price.units - line.discount.units }
pub spec fn revenue_of(sales: [Sale]) -> Int { sales.sum(sale => sale.revenue.units) }

pub spec fn is_spread_over(line: Line, sales: [Sale]) -> Bool {
  whole = line.parts.sum(part => part.portions.units * part.menu_price.units)
  sales.size == line.parts.size and every at, part in line.parts {
    sales[at].dish_id == part.dish_id
      and sales[at].portions.units == part.portions.units * line.quantity
      and sales[at].revenue >= 0
      and is_fair(
        sales[at].revenue.units,
        revenue_of(sales),
        part.portions.units * part.menu_price.units,
        whole,
      )
  }
}

// Returns the sales of each line. `discount` is the one on the whole check.
pub fn settle(lines: [Line], discount: Amount, total: Amount) -> List<List<Sale>> {
  // A check is taken exactly when its own arithmetic is right.
  claim succeeds
    == (lines.all(line => due(line) >= 0)
      and lines.sum(line => due(line)) == total.units + discount.units)

  claim if succeeds { result.sum(sales => revenue_of(sales)) == total.units }
  claim if succeeds { result.size == lines.size }

  // A discount never raises what a line earned, and never takes it below nothing.
  claim if succeeds {
    every at, line in lines { 0 <= revenue_of(result[at]) <= due(line) }
  }

  claim if succeeds and total > 0 {
    every at, line in lines {
      is_fair(revenue_of(result[at]), total.units, due(line), total.units + discount.units)
    }
  }

  // Each of a line's dishes gets its portions, and its fair part of what that line earned.
  claim if succeeds {
    every at, line in lines { is_spread_over(line, result[at]) }
  }

  charges = lines.map(line => charged(line.quantity, line.unit_price, line.discount))
  if charges.find_where(charge => charge < 0) is some(at) {
    fail Mismatch.line_discount_too_large(at)
  }

  if charges.sum() != total.units + discount.units { fail Mismatch.wrong_total }

  shares = split(total.units, charges)
  List.filled_by(lines.size, at => settle_line(lines[at], shares[at]))
}

fn settle_line(line: Line, centavos: Int) -> List<Sale> {
  require centavos >= 0

  claim revenue_of(result) == centavos
  claim is_spread_over(line, result)

  shares = split(centavos, line.parts.map(part => part.worth()))
  List.filled_by(line.parts.size, at => Sale {
    dish_id: line.parts[at].dish_id,
    portions: line.parts[at].portions * line.quantity,
    revenue: Pesos.units(shares[at]),
  })
}

// Unlike the library's, this can split nothing among weights of nothing, as on a check where every
// line is on the house.
pub fn split(total: Int, weights: [Int]) -> List<Int> {
  proved require total >= 0 and weights.all(weight => weight >= 0)
  proved require total == 0 or weights.sum() > 0

  claim result.size == weights.size and result.sum() == total
  claim result.all(share => share >= 0)
  claim if weights.sum() > 0 {
    every at, weight in weights { is_fair(result[at], total, weight, weights.sum()) }
  }

  claim if total <= weights.sum() {
    every at, weight in weights { result[at] <= weight }
  }

  if total == 0 { return List.filled(weights.size, 0) }
  decimal.split_by_weights(total, weights) else panic("some weight is positive")
}
