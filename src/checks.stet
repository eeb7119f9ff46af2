// The checks that the tills send: what one is, its routes, and reading and deleting a stored one.
// Each other job has a part in checks/.
part checks/uploading, checks/recognizing, checks/spreading, checks/renumbering, checks/takings

import error
import json { Json }
import sql { Row }
import time { Date }
import server/db { Page, Tx }
import server/http
import server/owned
import server/row as sql_row
import server/verbs { Verbs }
import ./access { Cashier, Owner }
import ./amounts { Amount, PartPortions, Pesos, Portions, Price }
import ./calendar
import ./dishes
import ./history { Dated }
import ./platters
import ./refusals { bad_field }
import ./services { Service, Shift, Sold }
import ./spread { Count, Sale, is_fair, revenue_of }

pub fn add_routes(edit router: http.Router<access.Bearer>) {
  router.with(http.Options { max_body: 1 << 20, cpu: 2s }, group => {
    group.change("POST /checks", upload)
  })

  router.read("GET /checks", list_checks)
  router.query("GET /checks/:number*", show_check)
  router.change("PATCH /checks/:number*", renumber_check)
  router.change("DELETE /checks/:number*", delete_check)
}

// The till's own number, which no other check may have.
pub type Number = Text
  where 1 <= it.size <= 64 and it.bytes.all(byte => byte is '!'..='~') and fits_in_path(it),
    "must be 1 to 64 ASCII characters, with no spaces, and no part that's only . or .."

const path_separators = ascii_set("/\\;")

// The server refuses a path that has such a part, even escaped, so nobody could delete the check.
fn fits_in_path(number: Str) -> Bool {
  not number.split_in(path_separators).any(part => part == "." or part == "..")
}

fn number_taken(field: Str) -> error.Error {
  error.with_field(error.conflict("belongs to a different check", code: "number_taken"), field)
}

// A line has a dish or a platter. Its discount is off the whole line.
pub data Line {
  dish_id: Int? = none,
  platter_id: Int? = none,
  quantity: Count,
  unit_price: Amount,
  discount: Amount = 0,
}

Line is Json { is_saved = true }

pub type Lines = List<Line> where 1 <= it.size <= 200

pub data Check is Json, Row {
  number: Number,
  night: Date,
  shift: Shift,
  lines: json.AsText<Lines>,
  discount: Amount = 0,
  total: Amount,
}

data SaleRow is Row {
  check_number: Text,
  line: Int,
  dish_id: Int,
  portions: Portions,
  revenue: Pesos,
}

// ## Stored checks

data Heading is Json, Row { number: Text, night: Date, shift: Shift, total: Amount }
data Filter is http.Query { night: Date? = none }

fn list_checks(cashier: Cashier, filter: Filter, paging: owned.Wanted<500>) -> Page<Heading> {
  var rows = access.checks(cashier).read_only()
  if filter.night is some(night) { rows = rows.where("night = {night}") }
  db.page<Heading>(rows, "night desc, number desc", paging.page())
}

data Part is Json { line: Int, dish_id: Int, portions: Portions, revenue: Pesos }
data SpreadCheck is Json { check: Check, parts: List<Part> }

fn show_check(cashier: Cashier, edit tx: Tx, number: http.WithSlashes) -> SpreadCheck {
  check = error.found(
    tx.one<Check>("select * from {access.checks(cashier)} where number = {number.text}")
  )
  parts = current_sales(cashier, edit tx, check).map(row => Part {
    line: row.line,
    dish_id: row.dish_id,
    portions: row.portions,
    revenue: row.revenue,
  })

  SpreadCheck { check, parts }
}

// Few enough that even the largest are spread before the database ends an idle snapshot.
const checks_per_read = 250

// Calls `visit` with each of the `wanted` checks, which may be too many to read at once.
pub fn for_each(owner: Owner, edit tx: Tx, wanted: sql.Rows<access.Checks>, visit: fn(Check)) {
  stored = access.all_checks(owner).read_only()
  for numbers in tx.all<Text>("select number from {wanted}").chunks(checks_per_read) {
    for check in tx.all<Check>("select * from {stored} where number = any({numbers})") {
      visit(check)
    }
  }
}

// Its parts go with it, and its number is then free for a corrected check. A copy is kept for good,
// so that an upload can recognize it.
fn delete_check(owner: Owner, edit tx: Tx, number: http.WithSlashes) {
  stored = access.all_checks(owner)
  tx.execute("""
    insert into {access.edit_deleted_checks(owner)} (number, night, shift, lines, discount, total)
    select c.number, c.night, c.shift, c.lines, c.discount, c.total
    from {stored} c where c.number = {number.text}
    """)
  tx.must_change("delete from {stored} where number = {number.text}")
}
