// What stored checks earned for each dish. Menu prices can be corrected at any time, so a check
// that has a platter is spread again whenever it's read. A change of price then has no rows to
// rewrite, and can't miss an upload.
//
// The parts that were saved at upload are used for the other checks, which no price can move, and
// for one that can't be spread because an older build let its dish lose its price.
part of checks

fn current_sales(cashier: Cashier, edit tx: Tx, check: Check) -> List<SaleRow> {
  if check.lines.value.any(line => line.platter_id is not none)
      and load_menu(edit tx, check.night, check.night).spread_again(check) is some(rows) {
    return rows
  }

  tx.all<SaleRow>(
    "select * from {access.sales(cashier)} where check_number = {check.number} order by line, dish_id"
  )
}

// What was sold, by dish and service.
type Tally { sold: Map<(Int, Service), Sold> = Map() }

spec fn Tally.portions(self, dish_id: Int, service: Service) -> Int {
  if @sold.get((dish_id, service)) is some(sold) { sold.portions.units } else { 0 }
}

spec fn Tally.revenue(self, dish_id: Int, service: Service) -> Int {
  if @sold.get((dish_id, service)) is some(sold) { sold.revenue.units } else { 0 }
}

fn Tally.add(edit self, dish_id: Int, more: Sold) {
  // It all goes to its own dish and service, and nothing goes to any other.
  claim every id: Int, service: Service {
    if id == dish_id and service == more.service {
      @portions(id, service) == (old self).portions(id, service) + more.portions.units
        and @revenue(id, service) == (old self).revenue(id, service) + more.revenue.units
    } else {
      @sold.get((id, service)) == (old @sold).get((id, service))
    }
  }

  key = (dish_id, more.service)
  if edit @sold.get(key) is some(sold) {
    sold = Sold {
      ..more,
      portions: sold.portions + more.portions,
      revenue: sold.revenue + more.revenue,
    }
  } else {
    @sold[key] = more
  }
}

data SoldRow is Row { dish_id: Int, night: Date, shift: Shift, portions: Portions, revenue: Pesos }

// Returns what was sold on the nights from `first` to `last`, by dish and service.
pub fn load_sold(owner: Owner, edit tx: Tx, first: Date, last: Date) -> Map<(Int, Service), Sold> {
  stored = access.all_checks(owner).read_only()
  with_platters =
    stored.where("night between {first} and {last} and jsonb_path_exists(lines, '$[*].platter_id')")

  menu = load_menu(edit tx, first, last)
  var tally = Tally {}, unpriced = List<Text>()
  for_each(owner, edit tx, with_platters, check => {
    rows = menu.spread_again(check) else return unpriced.push(check.number)
    service = Service { night: check.night, shift: check.shift }
    for row in rows {
      tally.add(row.dish_id, Sold { service, portions: row.portions, revenue: row.revenue })
    }
  })

  as_saved = tx.all<SoldRow>("""
    select s.dish_id, c.night, c.shift, sum(s.portions) as portions, sum(s.revenue) as revenue
    from {stored} c join {access.all_sales(owner)} s on s.check_number = c.number
    where c.night between {first} and {last}
      and (not jsonb_path_exists(c.lines, '$[*].platter_id') or c.number = any({unpriced}))
    group by s.dish_id, c.night, c.shift
    """)
  for row in as_saved {
    service = Service { night: row.night, shift: row.shift }
    tally.add(row.dish_id, Sold { service, portions: row.portions, revenue: row.revenue })
  }

  tally.sold
}
