// The owner's price plan. It saves nothing, and is only a POST because its request can be long.
// This file has the route and gathers the facts. price_plan/ has the modules that only it uses.
import decimal
import error
import json { Json, RawJson }
import time { Date, YearMonth }
import server/db { Tx }
import server/http
import server/verbs { Verbs }
import ./absences
import ./access { Owner }
import ./amounts { Amount, Pesos, Price }
import ./books
import ./calendar
import ./costing { Book, Rise }
import ./dishes { Dish }
import ./earnings { per_portion }
import ./history { Dated, in_force }
import ./months { Month }
import ./platters { Part, PlatterRow }
import ./price_plan/assumptions { Assumption }
import ./price_plan/cost_cache { PlateCosts }
import ./price_plan/past_sales { LineTotals }
import ./price_plan/rows { Item, Lines, Row, Terms }
import ./price_plan/suggestions { Inflation, Step }
import ./refusals { ListedIds, bad_field }

pub fn add_routes(edit router: http.Router<access.Bearer>) {
  router.with(http.Options { max_body: 1 << 20, cpu: 5s }, group => {
    group.read("POST /price-plan", show_plan)
  })
}

data Wanted is Json {
  night: Date? = none,
  month: YearMonth? = none,
  step: Step = 100,
  inflation: Inflation = 0,
  assume: Guesses = [],
}

data Guess { ingredient_id: Int, percent: Rise? = none, unit_price: Price? = none }
type Guesses = List<Guess> where it.size <= 500

// These are pesos, but may be more than a Pesos can hold.
data Totals { past: RawJson, now: RawJson, suggested: RawJson, left_out: Int }

data Plan is Json {
  night: Date,
  month: YearMonth,
  dishes: List<Row>,
  platters: List<Row>,
  totals: Totals,
  stale: List<Int>,
}

fn show_plan(
  owner: Owner,
  request: http.Request,
  body: http.Body,
  sent: http.Later<Wanted>,
) -> Plan {
  wanted = if body.bytes.is_empty() { Wanted {} } else { sent.read() }
  night = wanted.night else calendar.today()
  refuse_year_zero("night", night.year_month())
  month = wanted.month else (night.year_month().plus_months(-1) else panic("it's after year 0"))
  refuse_year_zero("month", month)
  facts = db.snapshot(tx => load(owner, edit tx, night, month))
  assumed = read_assumptions(wanted.assume, facts.book)
  request.compute(() => facts.plan(wanted, assumed))
}

// Returns them by ingredient.
fn read_assumptions(guesses: [Guess], book: Book) -> Map<Int, Assumption> {
  var assumed = Map<Int, Assumption>(), listed = ListedIds()
  for at, guess in guesses {
    field = "assume[{at}].ingredient_id"
    _ = error.check_field(field, book.ingredients.get(guess.ingredient_id), "isn't an ingredient")
    listed.add(field, guess.ingredient_id)
    assumed[guess.ingredient_id] = match (guess.percent, guess.unit_price) {
      (some(percent), none) => :rise(percent)
      (none, some(price)) => :unit_price(price)
      else => fail bad_field("assume[{at}]", "needs either a percent or a unit_price")
    }
  }

  assumed
}

// The database's calendar has no such year.
fn refuse_year_zero(field: Str, month: YearMonth) {
  if month.year == 0 { fail bad_field(field, "is before the year 1") }
}

type Facts {
  night: Date,
  month: YearMonth,
  dishes: List<Dish>,
  platters: List<PlatterRow>,
  parts: Map<Int, List<Part>>,

  // Of the month.
  past: Month,
  lines: List<LineTotals>,

  // Of the night. `dropped` has the dishes that are off the menu for good.
  book: Book,
  menu_prices: Map<Int, List<Dated<Price>>>,
  platter_prices: Map<Int, Amount>,
  dropped: Set<Int>,
}

fn load(owner: Owner, edit tx: Tx, night: Date, month: YearMonth) -> Facts {
  lines = past_sales.load_lines(owner, edit tx, month.first_day(), month.last_day())
  platters_sold = Set.of(lines.filter_map(each => each.platter_id)).keys()
  Facts {
    night,
    month,
    dishes: tx.all<Dish>("select * from {access.dishes()} order by id"),
    platters: tx.all<PlatterRow>("select * from {access.platters()} order by id"),
    parts: platters.load_parts(edit tx),
    past: months.load(owner, edit tx, month),
    lines,
    book: books.load(owner, edit tx, night, night),
    menu_prices: dishes.load_prices(edit tx, night, night),
    platter_prices: past_sales.load_platter_prices(
      owner,
      edit tx,
      platters_sold,
      month.first_day(),
    ),
    dropped: absences.load_dropped(edit tx, night),
  }
}

fn Facts.plan(self, wanted: Wanted, assumed: Map<Int, Assumption>) -> Plan {
  terms = Terms {
    night: @night,
    step: wanted.step,
    inflation: wanted.inflation,
    month: PlateCosts(@past.book, Set.of(@lines.map(each => each.night)).keys()),
    tonight: PlateCosts(assumptions.apply(@book, assumed, @night), [@night]),
  }

  (dish_items, platter_items) = (@dish_items(), @platter_items())
  dish_rows = dish_items.map(item => terms.row(item))
  platter_rows = platter_items.map(item => terms.row(item))
  totals = rows.totals(dish_rows + platter_rows)
  Plan {
    night: @night,
    month: @month,
    dishes: dish_rows,
    platters: platter_rows,
    totals: Totals {
      past: in_pesos(totals.past),
      now: in_pesos(totals.now),
      suggested: in_pesos(totals.suggested),
      left_out: totals.left_out,
    },
    stale: terms.stale(dish_items + platter_items),
  }
}

fn in_pesos(centavos: i128) -> RawJson {
  RawJson.read_json(decimal.text(centavos, 2)) else panic("a decimal is JSON")
}

fn Facts.dish_items(self) -> List<Item> {
  var sales = Map<Int, List<Lines>>()
  for each in @lines {
    id = each.dish_id else continue
    dish = @past.dishes.get(id) else panic("a month has every dish")
    listed = in_force(dish.prices, each.night).map(price => i128(price.value.units) * each.quantity)
    sales.get_or_insert(id, []).push(lines_of(each, listed))
  }

  averages = averages_to_reach(@past, @dishes)
  @dishes.filter(dish => not @dropped.has(dish.id.value)).filter_map(dish => {
    id = dish.id.value
    price = try in_force(try @menu_prices.get(id), @night)
    Item {
      id,
      name: dish.name,
      parts: [Part { dish_id: id, portions: 1 }],
      price: price.value,
      sales: sales.get(id) else [],
      average: averages.get(id),
    }
  })
}

// Returns its section's average margin as it's shown, for each dish that the month's report says to
// reprice.
fn averages_to_reach(month: Month, dishes: [Dish]) -> Map<Int, Pesos> {
  var averages = Map<Int, Pesos>()
  for _, section in dishes.group_by(dish => dish.section_id) {
    standings = month.rank(section.map(dish => dish.id.value))
    for judged in standings.dishes {
      if judged.verdict.class()?.advice is not some(:reprice) { continue }
      averages[judged.figures.dish.id] = per_portion(
        standings.average.margin, standings.average.portions,
      ) else panic("a section with a class has an average")
    }
  }

  averages
}

fn Facts.platter_items(self) -> List<Item> {
  var sales = Map<Int, List<Lines>>()
  for each in @lines {
    id = each.platter_id else continue
    sales.get_or_insert(id, []).push(lines_of(each, i128(each.charged.units)))
  }

  @platters.filter_map(platter => {
    id = platter.id.value
    sold = try sales.get(id)
    Item {
      id,
      name: platter.name,
      parts: @parts.get(id) else panic("a platter is saved with its parts"),
      price: @platter_prices.get(id) else 0,  // It has only ever been given away.
      sales: sold,
    }
  })
}

fn lines_of(totals: LineTotals, list_value: i128?) -> Lines {
  Lines { night: totals.night, quantity: totals.quantity, revenue: totals.revenue, list_value }
}
