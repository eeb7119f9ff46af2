// Cashiers upload checks. Each is spread over its dishes as it comes in, and saved with its parts.
part renumbering, takings

import error
import json { Json }
import sql { Row }
import time { Date }
import server/db { Page, Tx }
import server/http
import server/owned
import server/row as sql_row
import server/verbs { Verbs }
import ./access { Cashier, Owner }
import ./amounts { Amount, PartPortions, Pesos, Portions, Price }
import ./calendar
import ./dishes
import ./history { Dated }
import ./platters
import ./refusals { bad_field }
import ./services { Service, Shift, Sold }
import ./spread { Count, Sale, is_fair, revenue_of }

pub fn add_routes(edit router: http.Router<access.Bearer>) {
  router.with(http.Options { max_body: 1 << 20, cpu: 2s }, group => {
    group.change("POST /checks", upload)
  })

  router.read("GET /checks", list_checks)
  router.query("GET /checks/:number*", show_check)
  router.change("PATCH /checks/:number*", renumber_check)
  router.change("DELETE /checks/:number*", delete_check)
}

// The till's own number, which no other check may have.
type Number = Text
  where 1 <= it.size <= 64 and it.bytes.all(byte => byte is '!'..='~') and fits_in_path(it),
    "must be 1 to 64 ASCII characters, with no spaces, and no part that's only . or .."

const path_separators = ascii_set("/\\;")

// The server refuses a path that has such a part, even escaped, so nobody could delete the check.
fn fits_in_path(number: Str) -> Bool {
  not number.split_in(path_separators).any(part => part == "." or part == "..")
}

fn number_taken(field: Str) -> error.Error {
  error.with_field(error.conflict("belongs to a different check", code: "number_taken"), field)
}

// A line has a dish or a platter. Its discount is off the whole line.
data Line {
  dish_id: Int? = none,
  platter_id: Int? = none,
  quantity: Count,
  unit_price: Amount,
  discount: Amount = 0,
}

Line is Json { is_saved = true }

type Lines = List<Line> where 1 <= it.size <= 200

data Check is Json, Row {
  number: Number,
  night: Date,
  shift: Shift,
  lines: json.AsText<Lines>,
  discount: Amount = 0,
  total: Amount,
}

// Two checks are the very same whatever the order of their lines.
spec fn are_same(one: Check, other: Check) -> Bool {
  Check { ..one, lines: other.lines } == other
    and is_permutation(one.lines.value, other.lines.value)
}

spec fn is_among(check: Check, checks: [Check]) -> Bool {
  checks.any(other => are_same(check, other))
}

// Use this to recognize a check, since `==` also compares the order of its lines.
fn Check.is_same_as(self, other: Check) -> Bool {
  claim result == are_same(self, other)

  (own, others) = (@lines.value, other.lines.value)
  @number == other.number
    and @night == other.night
    and @shift == other.shift
    and @discount == other.discount
    and @total == other.total
    and (own == others or (has_as_many(own, others) and has_as_many(others, own)))
}

// Whether each of `lines` is in `others` just as often.
fn has_as_many(lines: [Line], others: [Line]) -> Bool {
  lines.all(line => lines.count(each => each == line) == others.count(each => each == line))
}

fn Check.is_in(self, checks: [Check]) -> Bool {
  claim result == is_among(self, checks)

  checks.any(other => @is_same_as(other))
}

data SaleRow is Row {
  check_number: Text,
  line: Int,
  dish_id: Int,
  portions: Portions,
  revenue: Pesos,
}

// ## Stored checks

data Heading is Json, Row { number: Text, night: Date, shift: Shift, total: Amount }
data Filter is http.Query { night: Date? = none }

fn list_checks(cashier: Cashier, filter: Filter, paging: owned.Wanted<500>) -> Page<Heading> {
  var rows = access.checks(cashier).read_only()
  if filter.night is some(night) { rows = rows.where("night = {night}") }
  db.page<Heading>(rows, "night desc, number desc", paging.page())
}

data Part is Json { line: Int, dish_id: Int, portions: Portions, revenue: Pesos }
data SpreadCheck is Json { check: Check, parts: List<Part> }

fn show_check(cashier: Cashier, edit tx: Tx, number: http.WithSlashes) -> SpreadCheck {
  check = error.found(
    tx.one<Check>("select * from {access.checks(cashier)} where number = {number.text}")
  )
  parts = current_sales(cashier, edit tx, check).map(row => Part {
    line: row.line,
    dish_id: row.dish_id,
    portions: row.portions,
    revenue: row.revenue,
  })

  SpreadCheck { check, parts }
}

// Its parts go with it, and its number is then free for a corrected check. A copy is kept for good,
// so that an upload can recognize it.
fn delete_check(owner: Owner, edit tx: Tx, number: http.WithSlashes) {
  stored = access.all_checks(owner)
  tx.execute("""
    insert into {access.edit_deleted_checks(owner)} (number, night, shift, lines, discount, total)
    select c.number, c.night, c.shift, c.lines, c.discount, c.total
    from {stored} c where c.number = {number.text}
    """)
  tx.must_change("delete from {stored} where number = {number.text}")
}

// ## Uploading

type Checks = List<Check> where 1 <= it.size <= 1_000
data Upload is Json { checks: Checks, restore: Bool = false }
data Receipt is Json { added: Int, already_stored: Int, deleted: Int }

// Platters multiply an upload's rows, so its size in bytes isn't limit enough.
const max_parts = 20_000

// Either all of an upload is saved, or none of it is.
fn upload(cashier: Cashier, edit tx: Tx, sent: Upload) -> Receipt {
  if sent.restore { access.must_be_owner(cashier) }

  numbers = sent.checks.map(check => check.number)
  aliases = load_aliases(cashier, edit tx, numbers)
  wanted = numbers + aliases.map(alias => alias.check.number)
  stored = tx.all<Check>("select * from {access.checks(cashier)} where number = any({wanted})")

  // A renumbered check that isn't stored under any of its numbers has been deleted.
  deleted = if sent.restore {
    List<Check>()
  } else {
    tx.all<Check>("select * from {access.deleted_checks(cashier)} where number = any({numbers})")
      + aliases.map(alias => alias.check)
  }

  nights = sent.checks.map(check => check.night).sorted()
  menu = load_menu(edit tx, nights[0], nights[nights.size - 1])
  var batch = menu.batch_of(sent.checks, stored, deleted, aliases)

  // In order, so that two uploads that overlap can't deadlock.
  batch.checks.sort_by(check => check.number[..])
  _ = tx.insert_all(access.checks(cashier), batch.checks)
  _ = tx.insert_all(access.sales(cashier), batch.sales)
  Receipt {
    added: batch.checks.size,
    already_stored: sent.checks.size - batch.checks.size - batch.deleted,
    deleted: batch.deleted,
  }
}

// The rows that an upload adds, and how many of its checks it skips because they were deleted.
type Batch { checks: List<Check>, sales: List<SaleRow>, deleted: Int }

spec fn numbered_rows(rows: [SaleRow], number: Str) -> [SaleRow] {
  rows.filter(row => row.check_number == number)
}

fn Menu.batch_of(
  self,
  sent: [Check],
  stored: [Check],
  deleted: [Check],
  aliases: [Alias],
) -> Batch {
  // No check is dropped, unless the very same one is kept, under any of its numbers, or was
  // deleted.
  claim if succeeds {
    every check in sent {
      is_among(check, stored)
        or is_among(check, result.checks)
        or is_among(check, deleted)
        or stored.any(kept => are_aliases(check, kept, aliases))
        or result.checks.any(kept => are_aliases(check, kept, aliases))
    }
  }

  // None that was deleted comes back, and the till is told of each.
  claim if succeeds {
    every check in result.checks { not is_among(check, deleted) }
  }

  claim if succeeds {
    result.deleted == sent.count(
      check => is_among(check, deleted)
        and not is_among(check, stored)
        and not has_alias_in(stored, check, aliases)
    )
  }

  // No check comes to count under two of its numbers.
  claim if succeeds {
    every check in result.checks {
      not stored.any(kept => are_aliases(check, kept, aliases))
        and not result.checks.any(kept => kept != check and are_aliases(check, kept, aliases))
    }
  }

  // None is made up, and no number is counted twice.
  claim if succeeds {
    every check in result.checks {
      sent.has(check)
        and not stored.any(other => other.number == check.number)
        and result.checks.count(other => other.number == check.number) == 1
    }
  }

  // A repeat adds nothing to the takings.
  claim if succeeds {
    result.sales.sum(sale => sale.revenue.units) == result.checks.sum(check => check.total.units)
  }

  // The rows that are saved under a check's number are its own, spread by its own night's menu.
  claim if succeeds {
    every check in result.checks {
      @accepts(check) and @are_sales_of(check, numbered_rows(result.sales, check.number))
    }
  }

  // And there are no others.
  claim if succeeds {
    every row in result.sales { result.checks.any(check => check.number == row.check_number) }
  }

  var seen = Map.of(stored, check => (check.number, check))
  var added = List<Check>(), sales = List<SaleRow>(), skipped = 0
  for at, check in sent {
    invariant every _, kept in seen { stored.has(kept) or added.has(kept) }
    invariant every kept in stored { seen.has(kept.number) }
    invariant every kept in added { seen.has(kept.number) and sent.has(kept) }
    invariant every row in sales { added.any(kept => kept.number == row.check_number) }
    invariant every kept in added {
      @accepts(kept) and @are_sales_of(kept, numbered_rows(sales, kept.number))
    }

    if has_alias_in(stored, check, aliases) { continue }

    // One that's both deleted and stored has been restored.
    if check.is_in(deleted) and not check.is_in(stored) {
      skipped += 1
      continue
    }

    if has_alias_in(added, check, aliases) { continue }

    path = "checks[{at}]"
    if seen.get(check.number) is some(earlier) {
      if check.is_same_as(earlier) { continue }
      fail number_taken("{path}.number")
    }

    calendar.refuse_future("{path}.night", check.night)
    sales.append(@sales_of(check, path))
    if sales.size > max_parts {
      fail error.new(413, "An upload may have {max_parts} parts. Send fewer checks at a time.")
    }

    seen[check.number] = check
    added.push(check)
  }

  Batch { checks: added, sales, deleted: skipped }
}

// ## Spreading a check over its dishes

// Menu prices by dish, and parts by platter.
type Menu { prices: Map<Int, List<Dated<Price>>>, platters: Map<Int, List<platters.Part>> }

fn load_menu(edit tx: Tx, first: Date, last: Date) -> Menu {
  Menu { prices: dishes.load_prices(edit tx, first, last), platters: platters.load_parts(edit tx) }
}

// The dishes in one order of a line. It's empty if the line names nothing that can be ordered.
spec fn Menu.served(self, line: Line) -> [platters.Part] {
  match (line.dish_id, line.platter_id) {
    (some(dish_id), none) => [platters.Part { dish_id, portions: 1 }]
    (none, some(platter_id)) => @platters.get(platter_id) else []
    else => []
  }
}

// In centavos, or 0 if the dish wasn't on the menu yet.
spec fn Menu.price_on(self, dish_id: Int, night: Date) -> Int {
  if @prices.get(dish_id) is some(prices) and history.in_force(prices, night) is some(price) {
    price.value.units
  } else {
    0
  }
}

spec fn Line.due(self) -> Int { @quantity * @unit_price.units - @discount.units }

// Everything on the check was on the menu that night, and its own arithmetic is right.
spec fn Menu.accepts(self, check: Check) -> Bool {
  check.lines.value.all(line => @offers(line, check.night) and line.due() >= 0)
    and check.lines.value.sum(line => line.due()) == check.total.units + check.discount.units
}

spec fn Menu.offers(self, line: Line, night: Date) -> Bool {
  not @served(line).is_empty() and @served(line).all(part => @price_on(part.dish_id, night) > 0)
}

// The sales are the line's own dishes and portions, and they share what it earned by their worth on
// that night's menu.
spec fn Menu.is_spread_over(self, line: Line, night: Date, sales: [Sale]) -> Bool {
  whole = @served(line).sum(part => part.portions.units * @price_on(part.dish_id, night))
  sales.size == @served(line).size and every at, part in @served(line) {
    sales[at].dish_id == part.dish_id
      and sales[at].portions.units == part.portions.units * line.quantity
      and is_fair(
        sales[at].revenue.units,
        revenue_of(sales),
        part.portions.units * @price_on(part.dish_id, night),
        whole,
      )
  }
}

spec fn sales_on_line(rows: [SaleRow], line: Int) -> [Sale] {
  rows
    .filter(row => row.line == line)
    .map(row => Sale { dish_id: row.dish_id, portions: row.portions, revenue: row.revenue })
}

// The rows add up to the check, whose discount is shared by what each line charged.
spec fn Menu.are_sales_of(self, check: Check, rows: [SaleRow]) -> Bool {
  rows.sum(row => row.revenue.units) == check.total.units
    and rows.all(row => 0 <= row.line < check.lines.value.size)
    and every at, line in check.lines.value {
      @is_spread_over(line, check.night, sales_on_line(rows, at))
        and 0 <= revenue_of(sales_on_line(rows, at)) <= line.due()
        and (check.total == 0
          or is_fair(
            revenue_of(sales_on_line(rows, at)),
            check.total.units,
            line.due(),
            check.total.units + check.discount.units,
          ))
    }
}

// `path` is where the check is in the request, for an error to point to.
fn Menu.sales_of(self, check: Check, path: Str) -> List<SaleRow> {
  claim succeeds == @accepts(check)
  claim if succeeds { @are_sales_of(check, result) }
  claim if succeeds { result.all(row => row.check_number == check.number) }

  lines = @priced_lines(check, path)
  settled = spread.settle(lines, check.discount, check.total) catch mismatch {
    fail match mismatch {
      :line_discount_too_large(at) =>
        bad_field("{path}.lines[{at}].discount", "is more than the line", "wrong_discount")
      :wrong_total => bad_field("{path}.total", "isn't the lines less the discounts", "wrong_total")
    }
  }

  prove every at, line in check.lines.value { @is_spread_over(line, check.night, settled[at]) } by {
    spread_follows_menu(self, line, check.night, lines[at], settled[at])
  }

  rows_of(check.number, settled)
}

proof fn spread_follows_menu(
  menu: Menu,
  line: Line,
  night: Date,
  priced: spread.Line,
  sales: [Sale],
) {
  require menu.is_priced(line, night, priced) and spread.is_spread_over(priced, sales)

  claim menu.is_spread_over(line, night, sales)
}

fn rows_of(check_number: Str, settled: [List<Sale>]) -> List<SaleRow> {
  claim result.sum(row => row.revenue.units) == settled.sum(sales => revenue_of(sales))
  claim every row in result {
    row.check_number == check_number and 0 <= row.line < settled.size
  }

  claim every line, sales in settled { sales_on_line(result, line) == sales }

  var rows = List<SaleRow>()
  for line, sales in settled {
    rows.append(sales.map(sale => SaleRow {
      check_number,
      line,
      dish_id: sale.dish_id,
      portions: sale.portions,
      revenue: sale.revenue,
    }))
  }

  rows
}

spec fn Menu.are_parts_of(self, line: Line, night: Date, parts: [spread.Part]) -> Bool {
  parts.size == @served(line).size and every at, part in @served(line) {
    parts[at].dish_id == part.dish_id
      and parts[at].portions == part.portions
      and parts[at].menu_price.units == @price_on(part.dish_id, night)
  }
}

spec fn Menu.is_priced(self, line: Line, night: Date, priced: spread.Line) -> Bool {
  priced.quantity == line.quantity
    and priced.unit_price == line.unit_price
    and priced.discount == line.discount
    and @are_parts_of(line, night, priced.parts)
}

fn Menu.priced_lines(self, check: Check, path: Str) -> List<spread.Line> {
  claim succeeds == check.lines.value.all(line => @offers(line, check.night))
  claim if succeeds {
    result.size == check.lines.value.size
      and every at, line in check.lines.value { @is_priced(line, check.night, result[at]) }
  }

  var lines = List<spread.Line>()
  for at, line in check.lines.value {
    parts = @parts_of(line, check.night, "{path}.lines[{at}]")
    lines.push(spread.Line {
      quantity: line.quantity,
      unit_price: line.unit_price,
      discount: line.discount,
      parts,
    })
  }

  lines
}

fn Menu.parts_of(self, line: Line, night: Date, path: Str) -> List<spread.Part> {
  claim if @offers(line, night) { succeeds }
  claim if succeeds { @are_parts_of(line, night, result) }

  match (line.dish_id, line.platter_id) {
    (some(dish_id), none) => [@part(dish_id, 1, night, "{path}.dish_id")]
    (none, some(platter_id)) => {
      field = "{path}.platter_id"
      parts = error.check_field(field, @platters.get(platter_id), "isn't a platter")
      var priced = List<spread.Part>()
      for part in parts {
        priced.push(@part(part.dish_id, part.portions, night, field))
      }

      priced
    }
    else => fail bad_field(path, "needs either a dish_id or a platter_id", "dish_or_platter")
  }
}

fn Menu.part(self, dish_id: Int, portions: PartPortions, night: Date, field: Str) -> spread.Part {
  claim succeeds == (@price_on(dish_id, night) > 0)
  claim if succeeds {
    result.dish_id == dish_id
      and result.portions == portions
      and result.menu_price.units == @price_on(dish_id, night)
  }

  if @prices.get(dish_id) is some(prices) and history.in_force(prices, night) is some(price) {
    return spread.Part { dish_id, portions, menu_price: price.value }
  }

  fail bad_field(field, "dish {dish_id} has no menu price that night", "not_on_menu")
}
