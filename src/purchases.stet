// What the buyer paid. To correct a purchase, delete it and enter it again.
import json { Json }
import sql { Row }
import time { Date }
import server/db { Page, Tx }
import server/http { Created }
import server/owned
import server/row
import server/row_ids
import server/verbs { Verbs }
import ./access { Buyer }
import ./amounts { LotQuantity, Price }
import ./calendar
import ./ingredients

pub fn add_routes(edit router: http.Router<access.Bearer>) {
  router.read("GET /purchases", list_purchases)
  router.change("POST /purchases", add_purchase)
  router.change("DELETE /purchases/:id", delete_purchase)
}

data Purchase is Json, Row {
  id: Int,
  ingredient_id: Int,
  day: Date,
  quantity: LotQuantity,
  paid: Price,
}

// A request that's sent again with its Idempotency-Key gets the first reply. So that this can't
// show text from a row that has since been deleted, the library wants an `Id` beside any text in a
// reply. It takes `paid` for text only because Pesos have a reader of their own.
Purchase is row_ids.Searchable { skip paid }

data Filter is http.Query { ingredient_id: Int? = none }

fn list_purchases(buyer: Buyer, filter: Filter, paging: owned.Wanted<500>) -> Page<Purchase> {
  var rows = access.purchases(buyer).read_only()
  if filter.ingredient_id is some(id) { rows = rows.where("ingredient_id = {id}") }
  db.page<Purchase>(rows, "day desc, id desc", paging.page())
}

// `paid` is for the whole quantity, as on the invoice. It can't be zero, or a free sample would
// set the price.
data NewPurchase is Json { ingredient_id: Int, day: Date, quantity: LotQuantity, paid: Price }

fn add_purchase(buyer: Buyer, edit tx: Tx, new: NewPurchase) -> Created<Purchase> {
  calendar.refuse_future("day", new.day)
  ingredients.must_exist(edit tx, "ingredient_id", new.ingredient_id)
  Created(row.required(tx.execute_one<Purchase>("""
    insert into {access.purchases(buyer)} (ingredient_id, day, quantity, paid)
    values ({new.ingredient_id}, {new.day}, {new.quantity}, {new.paid}) returning *
    """)))
}

fn delete_purchase(buyer: Buyer, edit tx: Tx, id: Int) {
  tx.must_change("delete from {access.purchases(buyer)} where id = {id}")
}
