// Reads what costing needs from the database.
import sql { Row }
import time { Date }
import server/db { Tx }
import ./access { Owner }
import ./amounts { Pesos, Quantity }
import ./costing { Book, Bought, Butchered, Ingredient, Use }
import ./history { Dated }
import ./recipes { RecipeLine }

data IngredientRow is Row { id: Int, is_cut: Bool }
data BoughtRow is Row { ingredient_id: Int, day: Date, quantity: Quantity, paid: Pesos }
data ButcheredRow is Row { ingredient_id: Int, day: Date, raw: Quantity, usable: Quantity }

// The book is only good for the nights from `first` to `last`. Each history begins with the entry
// that was in force on `first`, however old that is.
pub fn load(owner: Owner, edit tx: Tx, first: Date, last: Date) -> Book {
  Book {
    ingredients: load_ingredients(owner, edit tx, first, last),
    recipes: load_recipes(owner, edit tx, first, last),
  }
}

fn load_ingredients(owner: Owner, edit tx: Tx, first: Date, last: Date) -> Map<Int, Ingredient> {
  (ingredients, purchases, yields) =
    (access.ingredients(), access.all_purchases(owner), access.all_yields(owner))
  var found = Map.of(
    tx.all<IngredientRow>("select id, is_cut from {ingredients}"),
    row => (row.id, Ingredient { is_cut: row.is_cut }),
  )

  bought = tx.all<BoughtRow>("""
    select i.id as ingredient_id, days.* from {ingredients} i, lateral (
      select p.day, sum(p.quantity) as quantity, sum(p.paid) as paid from {purchases} p
      where p.ingredient_id = i.id and p.day <= {last} and p.day >= coalesce(
        (select max(e.day) from {purchases} e where e.ingredient_id = i.id and e.day <= {first}),
        {first})
      group by p.day) days
    """)
  for row in bought {
    edit ingredient = found.get(row.ingredient_id) else panic("it's from the same snapshot")
    value = Bought { quantity: row.quantity, paid: row.paid }
    ingredient.purchases.push(Dated { since: row.day, value })
  }

  butchered = tx.all<ButcheredRow>("""
    select i.id as ingredient_id, days.* from {ingredients} i, lateral (
      select y.day, sum(y.raw) as raw, sum(y.usable) as usable from {yields} y
      where y.ingredient_id = i.id and y.day <= {last} and y.day >= coalesce(
        (select max(e.day) from {yields} e where e.ingredient_id = i.id and e.day <= {first}),
        {first})
      group by y.day) days
    """)
  for row in butchered {
    edit ingredient = found.get(row.ingredient_id) else panic("it's from the same snapshot")
    value = Butchered { raw: row.raw, usable: row.usable }
    ingredient.yields.push(Dated { since: row.day, value })
  }

  found
}

fn load_recipes(
  owner: Owner,
  edit tx: Tx,
  first: Date,
  last: Date,
) -> Map<Int, List<Dated<List<Use>>>> {
  lines = access.all_recipe_lines(owner)
  rows = tx.all<RecipeLine>("""
    select r.* from {lines} r
    where r.since <= {last} and r.since >= coalesce(
      (select max(e.since) from {lines} e where e.dish_id = r.dish_id and e.since <= {first}),
      {first})
    order by r.dish_id, r.since, r.ingredient_id
    """)

  var found = Map<Int, List<Dated<List<Use>>>>()
  for version in rows.chunks_by(row => (row.dish_id, row.since)) {
    uses = version.map(row => Use { ingredient_id: row.ingredient_id, quantity: row.quantity })
    found.get_or_insert(version[0].dish_id, []).push(Dated { since: version[0].since, value: uses })
  }

  found
}
