// Turns a check into its parts, by the menu of its night. This finds each line's dishes and prices,
// and spread.stet does the arithmetic.
part of checks

// Menu prices by dish, and parts by platter.
type Menu { prices: Map<Int, List<Dated<Price>>>, platters: Map<Int, List<platters.Part>> }

fn load_menu(edit tx: Tx, first: Date, last: Date) -> Menu {
  Menu { prices: dishes.load_prices(edit tx, first, last), platters: platters.load_parts(edit tx) }
}

// The dishes in one order of a line. It's empty if the line names nothing that can be ordered.
spec fn Menu.served(self, line: Line) -> [platters.Part] {
  match (line.dish_id, line.platter_id) {
    (some(dish_id), none) => [platters.Part { dish_id, portions: 1 }]
    (none, some(platter_id)) => @platters.get(platter_id) else []
    else => []
  }
}

// In centavos, or 0 if the dish wasn't on the menu yet.
spec fn Menu.price_on(self, dish_id: Int, night: Date) -> Int {
  if @prices.get(dish_id) is some(prices) and history.in_force(prices, night) is some(price) {
    price.value.units
  } else {
    0
  }
}

spec fn Line.due(self) -> Int { @quantity * @unit_price.units - @discount.units }

// Everything on the check was on the menu that night, and its own arithmetic is right.
spec fn Menu.accepts(self, check: Check) -> Bool {
  check.lines.value.all(line => @offers(line, check.night) and line.due() >= 0)
    and check.lines.value.sum(line => line.due()) == check.total.units + check.discount.units
}

spec fn Menu.offers(self, line: Line, night: Date) -> Bool {
  not @served(line).is_empty() and @served(line).all(part => @price_on(part.dish_id, night) > 0)
}

// The sales are the line's own dishes and portions, and they share what it earned by their worth on
// that night's menu.
spec fn Menu.is_spread_over(self, line: Line, night: Date, sales: [Sale]) -> Bool {
  whole = @served(line).sum(part => part.portions.units * @price_on(part.dish_id, night))
  sales.size == @served(line).size and every at, part in @served(line) {
    sales[at].dish_id == part.dish_id
      and sales[at].portions.units == part.portions.units * line.quantity
      and is_fair(
        sales[at].revenue.units,
        revenue_of(sales),
        part.portions.units * @price_on(part.dish_id, night),
        whole,
      )
  }
}

spec fn sales_on_line(rows: [SaleRow], line: Int) -> [Sale] {
  rows
    .filter(row => row.line == line)
    .map(row => Sale { dish_id: row.dish_id, portions: row.portions, revenue: row.revenue })
}

// The rows add up to the check, whose discount is shared by what each line charged.
spec fn Menu.are_sales_of(self, check: Check, rows: [SaleRow]) -> Bool {
  rows.sum(row => row.revenue.units) == check.total.units
    and rows.all(row => 0 <= row.line < check.lines.value.size)
    and every at, line in check.lines.value {
      @is_spread_over(line, check.night, sales_on_line(rows, at))
        and 0 <= revenue_of(sales_on_line(rows, at)) <= line.due()
        and (check.total == 0
          or is_fair(
            revenue_of(sales_on_line(rows, at)),
            check.total.units,
            line.due(),
            check.total.units + check.discount.units,
          ))
    }
}

// `path` is where the check is in the request, for an error to point to.
fn Menu.sales_of(self, check: Check, path: Str) -> List<SaleRow> {
  claim succeeds == @accepts(check)
  claim if succeeds { @are_sales_of(check, result) }
  claim if succeeds { result.all(row => row.check_number == check.number) }

  lines = @priced_lines(check, path)
  settled = spread.settle(lines, check.discount, check.total) catch mismatch {
    fail match mismatch {
      :line_discount_too_large(at) =>
        bad_field("{path}.lines[{at}].discount", "is more than the line", "wrong_discount")
      :wrong_total => bad_field("{path}.total", "isn't the lines less the discounts", "wrong_total")
    }
  }

  prove every at, line in check.lines.value { @is_spread_over(line, check.night, settled[at]) } by {
    spread_follows_menu(self, line, check.night, lines[at], settled[at])
  }

  rows_of(check.number, settled)
}

// It's none if one of the check's dishes has no price that night.
fn Menu.spread_again(self, check: Check) -> List<SaleRow>? {
  claim (result is not none) == @accepts(check)
  claim if result is some(rows) { @are_sales_of(check, rows) }

  @sales_of(check, "check") catch _ { return none }
}

proof fn spread_follows_menu(
  menu: Menu,
  line: Line,
  night: Date,
  priced: spread.Line,
  sales: [Sale],
) {
  require menu.is_priced(line, night, priced) and spread.is_spread_over(priced, sales)

  claim menu.is_spread_over(line, night, sales)
}

fn rows_of(check_number: Str, settled: [List<Sale>]) -> List<SaleRow> {
  claim result.sum(row => row.revenue.units) == settled.sum(sales => revenue_of(sales))
  claim every row in result {
    row.check_number == check_number and 0 <= row.line < settled.size
  }

  claim every line, sales in settled { sales_on_line(result, line) == sales }

  var rows = List<SaleRow>()
  for line, sales in settled {
    rows.append(sales.map(sale => SaleRow {
      check_number,
      line,
      dish_id: sale.dish_id,
      portions: sale.portions,
      revenue: sale.revenue,
    }))
  }

  rows
}

spec fn Menu.are_parts_of(self, line: Line, night: Date, parts: [spread.Part]) -> Bool {
  parts.size == @served(line).size and every at, part in @served(line) {
    parts[at].dish_id == part.dish_id
      and parts[at].portions == part.portions
      and parts[at].menu_price.units == @price_on(part.dish_id, night)
  }
}

spec fn Menu.is_priced(self, line: Line, night: Date, priced: spread.Line) -> Bool {
  priced.quantity == line.quantity
    and priced.unit_price == line.unit_price
    and priced.discount == line.discount
    and @are_parts_of(line, night, priced.parts)
}

fn Menu.priced_lines(self, check: Check, path: Str) -> List<spread.Line> {
  claim succeeds == check.lines.value.all(line => @offers(line, check.night))
  claim if succeeds {
    result.size == check.lines.value.size
      and every at, line in check.lines.value { @is_priced(line, check.night, result[at]) }
  }

  var lines = List<spread.Line>()
  for at, line in check.lines.value {
    parts = @parts_of(line, check.night, "{path}.lines[{at}]")
    lines.push(spread.Line {
      quantity: line.quantity,
      unit_price: line.unit_price,
      discount: line.discount,
      parts,
    })
  }

  lines
}

fn Menu.parts_of(self, line: Line, night: Date, path: Str) -> List<spread.Part> {
  claim if @offers(line, night) { succeeds }
  claim if succeeds { @are_parts_of(line, night, result) }

  match (line.dish_id, line.platter_id) {
    (some(dish_id), none) => [@part(dish_id, 1, night, "{path}.dish_id")]
    (none, some(platter_id)) => {
      field = "{path}.platter_id"
      parts = error.check_field(field, @platters.get(platter_id), "isn't a platter")
      var priced = List<spread.Part>()
      for part in parts {
        priced.push(@part(part.dish_id, part.portions, night, field))
      }

      priced
    }
    else => fail bad_field(path, "needs either a dish_id or a platter_id", "dish_or_platter")
  }
}

fn Menu.part(self, dish_id: Int, portions: PartPortions, night: Date, field: Str) -> spread.Part {
  claim succeeds == (@price_on(dish_id, night) > 0)
  claim if succeeds {
    result.dish_id == dish_id
      and result.portions == portions
      and result.menu_price.units == @price_on(dish_id, night)
  }

  if @prices.get(dish_id) is some(prices) and history.in_force(prices, night) is some(price) {
    return spread.Part { dish_id, portions, menu_price: price.value }
  }

  fail bad_field(field, "dish {dish_id} has no menu price that night", "not_on_menu")
}

// Returns each line's share of the total in centavos, as `spread.settle` has it. No menu price
// moves those.
pub fn Check.line_shares(self) -> List<Int> {
  claim result.size == @lines.value.size and result.sum() == @total.units

  charges = @lines.value.map(line => spread.charged(line.quantity, line.unit_price, line.discount))
  if charges.any(charge => charge < 0) or charges.sum() < @total.units {
    panic("a stored check's arithmetic is right")
  }

  spread.split(@total.units, charges)
}
