// The dishes on the menu, and their prices over time.
import error
import json { Json }
import sql { Row }
import time { Date }
import server/db { Page, Tx }
import server/http { Created }
import server/owned
import server/row
import server/row_ids { Id }
import server/verbs { Verbs }
import ./access { Dishes, Employee, Owner }
import ./amounts { Price }
import ./calendar
import ./history { Dated }
import ./names { Name }
import ./refusals { ListedIds, bad_field }
import ./sections

pub fn add_routes(edit router: http.Router<access.Bearer>) {
  router.read("GET /dishes", list_dishes)
  router.change("POST /dishes", add_dish)
  router.change("PUT /dishes/:id", correct_dish)
  router.query("GET /dishes/:id/prices", list_prices)
  router.change("PUT /dishes/:id/prices/:since", set_price)
  router.change("DELETE /dishes/:id/prices/:since", delete_price)
  router.with(http.Options { max_body: 1 << 20 }, group => group.change("POST /prices", set_menu))
}

pub data Dish is Json, Row { id: Id<Dishes>, section_id: Int, name: Text }

fn list_dishes(_: Employee, paging: owned.Wanted<500>) -> Page<Dish> {
  db.page<Dish>(access.dishes(), "id", paging.page())
}

data NewDish is Json { section_id: Int, name: Name }

fn add_dish(owner: Owner, edit tx: Tx, new: NewDish) -> Created<Dish> {
  sections.must_exist(edit tx, "section_id", new.section_id)
  Created(row.required(tx.execute_one<Dish>("""
    insert into {access.edit_dishes(owner)} (section_id, name, name_key)
    values ({new.section_id}, {new.name}, {names.key(new.name)}) returning *
    """)))
}

fn correct_dish(owner: Owner, edit tx: Tx, id: Int, new: NewDish) -> Dish {
  sections.must_exist(edit tx, "section_id", new.section_id)
  error.found(tx.execute_one<Dish>("""
    update {access.edit_dishes(owner)}
    set section_id = {new.section_id}, name = {new.name}, name_key = {names.key(new.name)}
    where id = {id} returning *
    """))
}

pub fn find(edit tx: Tx, id: Int) -> Dish? { tx.find<Dish>(access.dishes(), id) }

// Fails with 400 unless the id that was sent in `field` is a dish's.
pub fn must_exist(edit tx: Tx, field: Str, id: Int) {
  _ = error.check_field(field, find(edit tx, id), "isn't a dish")
}

// ## Menu prices
// Each holds from its day until the next one's.

data MenuPrice is Json, Row { since: Date, price: Price }

fn list_prices(_: Employee, edit tx: Tx, id: Int, paging: owned.Wanted<500>) -> Page<MenuPrice> {
  _ = error.found(find(edit tx, id))
  tx.page<MenuPrice>(access.menu_prices().where("dish_id = {id}"), "since desc", paging.page())
}

data NewPrice is Json { price: Price }

fn set_price(owner: Owner, edit tx: Tx, id: Int, since: Date, new: NewPrice) {
  _ = error.found(find(edit tx, id))
  tx.execute("""
    insert into {access.edit_menu_prices(owner)} (dish_id, since, price)
    values ({id}, {since}, {new.price})
    on conflict (dish_id, since) do update set price = excluded.price
    """)
}

data MenuEntry is Json { dish_id: Int, price: Price }
type MenuEntries = List<MenuEntry> where 1 <= it.size <= 1_000
data NewMenu is Json { since: Date, prices: MenuEntries }

// Sets many prices at once, from a night that no check has, so that no parts or reports change.
fn set_menu(owner: Owner, edit tx: Tx, new: NewMenu) {
  // The date alone isn't enough, since that night may begin before this commits.
  reached = access.all_checks(owner).read_only().where("night >= {new.since}")
  if new.since <= calendar.today() or tx.one<Int>("select 1 from {reached} limit 1") is not none {
    fail bad_field("since", "isn't after today", code: "not_future")
  }

  known = Set.of(tx.all<Int>("select id from {access.dishes()}"))
  var listed = ListedIds()
  for at, entry in new.prices {
    field = "prices[{at}].dish_id"
    if not known.has(entry.dish_id) { fail bad_field(field, "isn't a dish") }
    listed.add(field, entry.dish_id)
  }

  // In order, so that two menus that overlap can't deadlock.
  (ids, prices) = (new.prices.map(entry => entry.dish_id), new.prices.map(entry => entry.price))
  tx.execute("""
    insert into {access.edit_menu_prices(owner)} (dish_id, since, price)
    select e.id, {new.since}::date, e.price
    from unnest({ids}::bigint[], {prices}::numeric[]) e (id, price) order by e.id
    on conflict (dish_id, since) do update set price = excluded.price
    """)
}

fn delete_price(owner: Owner, edit tx: Tx, id: Int, since: Date) {
  tx.must_change(
    "delete from {access.edit_menu_prices(owner)} where dish_id = {id} and since = {since}"
  )

  // A check from before `since` never had this price, so it can't lose it.
  unpriced = row.required(tx.one<Int>("""
    select count(*) from {access.all_checks(owner)} c
    join {access.all_sales(owner)} s on s.check_number = c.number
    where s.dish_id = {id} and c.night >= {since} and c.night < coalesce(
      (select min(p.since) from {access.menu_prices()} p where p.dish_id = {id}),
      'infinity')
    """))
  if unpriced > 0 {
    fail error.conflict("A stored check has this dish, and no other price for it.", "price_in_use")
  }
}

data PriceRow is Row { dish_id: Int, since: Date, price: Price }

// Returns the prices that were in force on any night from `first` to `last`, by dish.
pub fn load_prices(edit tx: Tx, first: Date, last: Date) -> Map<Int, List<Dated<Price>>> {
  prices = access.menu_prices()
  rows = tx.all<PriceRow>("""
    select p.* from {prices} p
    where p.since <= {last} and p.since >= coalesce(
      (select max(e.since) from {prices} e where e.dish_id = p.dish_id and e.since <= {first}),
      {first})
    """)

  var found = Map<Int, List<Dated<Price>>>()
  for each in rows {
    found.get_or_insert(each.dish_id, []).push(Dated { since: each.since, value: each.price })
  }

  found
}
