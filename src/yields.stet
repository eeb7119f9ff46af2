// How much usable product the cook got from what was bought. To correct a yield, delete it and
// enter it again.
import json { Json }
import sql { Row }
import time { Date }
import server/db { Page, Tx }
import server/http { Created }
import server/owned
import server/row
import server/verbs { Verbs }
import ./access { Cook }
import ./amounts { LotQuantity }
import ./calendar
import ./ingredients
import ./refusals { bad_field }

pub fn add_routes(edit router: http.Router<access.Bearer>) {
  router.read("GET /yields", list_yields)
  router.change("POST /yields", add_yield)
  router.change("DELETE /yields/:id", delete_yield)
}

data Yield is Json, Row {
  id: Int,
  ingredient_id: Int,
  day: Date,
  raw: LotQuantity,
  usable: LotQuantity,
}

data Filter is http.Query { ingredient_id: Int? = none }

fn list_yields(cook: Cook, filter: Filter, paging: owned.Wanted<500>) -> Page<Yield> {
  var rows = access.yields(cook).read_only()
  if filter.ingredient_id is some(id) { rows = rows.where("ingredient_id = {id}") }
  db.page<Yield>(rows, "day desc, id desc", paging.page())
}

data NewYield is Json { ingredient_id: Int, day: Date, raw: LotQuantity, usable: LotQuantity }

fn add_yield(cook: Cook, edit tx: Tx, new: NewYield) -> Created<Yield> {
  if new.usable > new.raw { fail bad_field("usable", "is more than raw") }

  calendar.refuse_future("day", new.day)
  ingredients.must_exist(edit tx, "ingredient_id", new.ingredient_id)
  Created(row.required(tx.execute_one<Yield>("""
    insert into {access.yields(cook)} (ingredient_id, day, raw, usable)
    values ({new.ingredient_id}, {new.day}, {new.raw}, {new.usable}) returning *
    """)))
}

fn delete_yield(cook: Cook, edit tx: Tx, id: Int) {
  tx.must_change("delete from {access.yields(cook)} where id = {id}")
}
