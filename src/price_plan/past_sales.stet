// Reads what a plan needs from the stored checks. A report goes by the checks' parts, but a plan
// goes by their whole lines, so here a platter isn't spread over its dishes.
import sql { Row }
import time { Date }
import server/db { Tx }
import ../access { Owner }
import ../amounts { Amount, Pesos }
import ../checks

// All of one night's lines for one dish, or for one platter. `charged` is before any discount.
pub data LineTotals {
  dish_id: Int?,
  platter_id: Int?,
  night: Date,
  quantity: Int = 0,
  charged: Pesos = 0,
  revenue: Pesos = 0,
}

// Returns those of the nights from `first` to `last`, earliest first.
pub fn load_lines(owner: Owner, edit tx: Tx, first: Date, last: Date) -> List<LineTotals> {
  in_range = access.all_checks(owner).read_only().where("night between {first} and {last}")
  var found = Map<(Int?, Int?, Date), LineTotals>()
  checks.for_each(owner, edit tx, in_range, check => {
    shares = check.line_shares()
    for at, line in check.lines.value {
      edit totals = found.get_or_insert((line.dish_id, line.platter_id, check.night), LineTotals {
        dish_id: line.dish_id,
        platter_id: line.platter_id,
        night: check.night,
      })

      totals.quantity += line.quantity
      totals.charged += line.unit_price * line.quantity
      totals.revenue += Pesos.units(shares[at])
    }
  })

  found.values().sorted_by(totals => totals.night)
}

data PlatterPrice is Row { platter_id: Int, unit_price: Amount }

// Returns each platter's highest price on the last night when it had one above 0, and leaves out
// one that never had. The checks from before `first` are only read if those since don't settle it.
pub fn load_platter_prices(owner: Owner, edit tx: Tx, ids: [Int], first: Date) -> Map<Int, Amount> {
  stored = access.all_checks(owner).read_only()
  var prices = last_prices(edit tx, stored.where("night >= {first}"), ids)
  given_away = ids.filter(id => not prices.has(id))
  if given_away.is_empty() { return prices }

  for id, price in last_prices(edit tx, stored.where("night < {first}"), given_away) {
    prices[id] = price
  }

  prices
}

fn last_prices(edit tx: Tx, stored: sql.Rows<access.Checks>, ids: [Int]) -> Map<Int, Amount> {
  rows = tx.all<PlatterPrice>("""
    select distinct on (l.platter_id) l.platter_id, max(l.unit_price) as unit_price
    from {stored} c, jsonb_to_recordset(c.lines) as l (platter_id bigint, unit_price numeric)
    where jsonb_path_exists(c.lines, '$[*].platter_id')
      and l.platter_id = any({ids}) and l.unit_price > 0
    group by l.platter_id, c.night order by l.platter_id, c.night desc
    """)
  Map.of(rows, row => (row.platter_id, row.unit_price))
}
