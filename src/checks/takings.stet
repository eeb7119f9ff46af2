// What stored checks earned for each dish. Menu prices can be corrected at any time, so a check
// that has a platter is spread again whenever it's read. A change of price then has no rows to
// rewrite, and can't miss an upload.
//
// The parts that were saved at upload are used for the other checks, which no price can move, and
// for one that can't be spread because an older build let its dish lose its price.
part of checks

fn current_sales(cashier: Cashier, edit tx: Tx, check: Check) -> List<SaleRow> {
  if check.lines.value.any(line => line.platter_id is not none)
      and load_menu(edit tx, check.night, check.night).spread_again(check) is some(rows) {
    return rows
  }

  tx.all<SaleRow>(
    "select * from {access.sales(cashier)} where check_number = {check.number} order by line, dish_id"
  )
}

// What was sold, by dish and service.
type Tally { sold: Map<(Int, Service), Sold> = Map() }

spec fn Tally.portions(self, dish_id: Int, service: Service) -> Int {
  if @sold.get((dish_id, service)) is some(sold) { sold.portions.units } else { 0 }
}

spec fn Tally.revenue(self, dish_id: Int, service: Service) -> Int {
  if @sold.get((dish_id, service)) is some(sold) { sold.revenue.units } else { 0 }
}

fn Tally.add(edit self, dish_id: Int, more: Sold) {
  // It all goes to its own dish and service, and nothing goes to any other.
  claim every id: Int, service: Service {
    if id == dish_id and service == more.service {
      @portions(id, service) == (old self).portions(id, service) + more.portions.units
        and @revenue(id, service) == (old self).revenue(id, service) + more.revenue.units
    } else {
      @sold.get((id, service)) == (old @sold).get((id, service))
    }
  }

  key = (dish_id, more.service)
  if edit @sold.get(key) is some(sold) {
    sold = Sold {
      ..more,
      portions: sold.portions + more.portions,
      revenue: sold.revenue + more.revenue,
    }
  } else {
    @sold[key] = more
  }
}

data SoldRow is Row { dish_id: Int, night: Date, shift: Shift, portions: Portions, revenue: Pesos }

// Returns what was sold on the nights from `first` to `last`, by dish and service.
pub fn load_sold(owner: Owner, edit tx: Tx, first: Date, last: Date) -> Map<(Int, Service), Sold> {
  stored = access.all_checks(owner).read_only()
  with_platters =
    stored.where("night between {first} and {last} and jsonb_path_exists(lines, '$[*].platter_id')")

  menu = load_menu(edit tx, first, last)
  var tally = Tally {}, unpriced = List<Text>()
  for_each(owner, edit tx, with_platters, check => {
    rows = menu.spread_again(check) else return unpriced.push(check.number)
    service = Service { night: check.night, shift: check.shift }
    for row in rows {
      tally.add(row.dish_id, Sold { service, portions: row.portions, revenue: row.revenue })
    }
  })

  as_saved = tx.all<SoldRow>("""
    select s.dish_id, c.night, c.shift, sum(s.portions) as portions, sum(s.revenue) as revenue
    from {stored} c join {access.all_sales(owner)} s on s.check_number = c.number
    where c.night between {first} and {last}
      and (not jsonb_path_exists(c.lines, '$[*].platter_id') or c.number = any({unpriced}))
    group by s.dish_id, c.night, c.shift
    """)
  for row in as_saved {
    service = Service { night: row.night, shift: row.shift }
    tally.add(row.dish_id, Sold { service, portions: row.portions, revenue: row.revenue })
  }

  tally.sold
}

// ## Whole lines

// All of one night's lines for one dish, or for one platter. `charged` is before any discount.
pub data LineTotals {
  dish_id: Int?,
  platter_id: Int?,
  night: Date,
  quantity: Int = 0,
  charged: Pesos = 0,
  revenue: Pesos = 0,
}

// Returns each line's share of the total in centavos, as `spread.settle` has it. No menu price
// moves those.
fn Check.line_shares(self) -> List<Int> {
  claim result.size == @lines.value.size and result.sum() == @total.units

  charges = @lines.value.map(line => spread.charged(line.quantity, line.unit_price, line.discount))
  if charges.any(charge => charge < 0) or charges.sum() < @total.units {
    panic("a stored check's arithmetic is right")
  }

  spread.split(@total.units, charges)
}

// Returns those of the nights from `first` to `last`, earliest first.
pub fn load_lines(owner: Owner, edit tx: Tx, first: Date, last: Date) -> List<LineTotals> {
  in_range = access.all_checks(owner).read_only().where("night between {first} and {last}")
  var found = Map<(Int?, Int?, Date), LineTotals>()
  for_each(owner, edit tx, in_range, check => {
    shares = check.line_shares()
    for at, line in check.lines.value {
      edit totals = found.get_or_insert((line.dish_id, line.platter_id, check.night), LineTotals {
        dish_id: line.dish_id,
        platter_id: line.platter_id,
        night: check.night,
      })

      totals.quantity += line.quantity
      totals.charged += line.unit_price * line.quantity
      totals.revenue += Pesos.units(shares[at])
    }
  })

  found.values().sorted_by(totals => totals.night)
}

data PlatterPrice is Row { platter_id: Int, unit_price: Amount }

// Returns each platter's highest price on the last night when it had one above 0, and leaves out
// one that never had. The checks from before `first` are only read if those since don't settle it.
pub fn load_platter_prices(owner: Owner, edit tx: Tx, ids: [Int], first: Date) -> Map<Int, Amount> {
  stored = access.all_checks(owner).read_only()
  var prices = last_prices(edit tx, stored.where("night >= {first}"), ids)
  given_away = ids.filter(id => not prices.has(id))
  if given_away.is_empty() { return prices }

  for id, price in last_prices(edit tx, stored.where("night < {first}"), given_away) {
    prices[id] = price
  }

  prices
}

fn last_prices(edit tx: Tx, checks: sql.Rows<access.Checks>, ids: [Int]) -> Map<Int, Amount> {
  rows = tx.all<PlatterPrice>("""
    select distinct on (l.platter_id) l.platter_id, max(l.unit_price) as unit_price
    from {checks} c, jsonb_to_recordset(c.lines) as l (platter_id bigint, unit_price numeric)
    where jsonb_path_exists(c.lines, '$[*].platter_id')
      and l.platter_id = any({ids}) and l.unit_price > 0
    group by l.platter_id, c.night order by l.platter_id, c.night desc
    """)
  Map.of(rows, row => (row.platter_id, row.unit_price))
}
