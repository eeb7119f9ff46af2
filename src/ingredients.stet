// The things that the kitchen buys and cooks with.
import error
import json { Json }
import sql { Row }
import server/db { Page, Tx }
import server/http { Created }
import server/owned
import server/row
import server/row_ids { Id }
import server/verbs { Verbs }
import ./access { Employee, Ingredients, Kitchen }
import ./names { Name }

pub fn add_routes(edit router: http.Router<access.Bearer>) {
  router.read("GET /ingredients", list_ingredients)
  router.change("POST /ingredients", add_ingredient)
  router.change("PUT /ingredients/:id", correct_ingredient)
}

// An ingredient's purchases, yields and recipes are all in its one unit.
type Unit = kg | liter | piece
Unit is Json
Unit is Row

data Ingredient is Json, Row { id: Id<Ingredients>, name: Text, unit: Unit, is_cut: Bool }

fn list_ingredients(_: Employee, paging: owned.Wanted<500>) -> Page<Ingredient> {
  db.page<Ingredient>(access.ingredients(), "id", paging.page())
}

// `is_cut` has no default, since a cut that was taken to have no waste would look cheap.
data NewIngredient is Json { name: Name, unit: Unit, is_cut: Bool }

fn add_ingredient(caller: Kitchen, edit tx: Tx, new: NewIngredient) -> Created<Ingredient> {
  Created(row.required(tx.execute_one<Ingredient>("""
    insert into {access.edit_ingredients(caller)} (name, name_key, unit, is_cut)
    values ({new.name}, {names.key(new.name)}, {new.unit}, {new.is_cut}) returning *
    """)))
}

// The unit can't change, because that would alter the meaning of every stored quantity.
data Correction is Json { name: Name, is_cut: Bool }

fn correct_ingredient(caller: Kitchen, edit tx: Tx, id: Int, new: Correction) -> Ingredient {
  // Unmarking a cut that has no yield would class its dishes as if nothing were wasted.
  stored = error.found(tx.find<Ingredient>(access.ingredients(), id))
  if stored.is_cut and not new.is_cut { access.must_be_owner(caller) }

  error.found(tx.execute_one<Ingredient>("""
    update {access.edit_ingredients(caller)}
    set name = {new.name}, name_key = {names.key(new.name)}, is_cut = {new.is_cut}
    where id = {id} returning *
    """))
}

// Fails with 400 unless the id that was sent in `field` is an ingredient's.
pub fn must_exist(edit tx: Tx, field: Str, id: Int) {
  _ = error.check_field(field, tx.find<Ingredient>(access.ingredients(), id), "isn't an ingredient")
}
