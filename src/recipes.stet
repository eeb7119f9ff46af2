// What goes into one portion of a dish. A recipe holds from its day until the next one's.
import error
import json { Json }
import sql { Row }
import time { Date }
import server/db { Tx }
import server/http
import server/verbs { Verbs }
import ./access { Cook }
import ./amounts { PlateQuantity }
import ./dishes
import ./ingredients
import ./refusals { ListedIds }

pub fn add_routes(edit router: http.Router<access.Bearer>) {
  router.query("GET /dishes/:id/recipes", list_recipes)
  router.change("PUT /dishes/:id/recipes/:since", set_recipe)
  router.change("DELETE /dishes/:id/recipes/:since", delete_recipe)
}

pub data RecipeLine is Row {
  dish_id: Int,
  since: Date,
  ingredient_id: Int,
  quantity: PlateQuantity,
}

data Use is Json { ingredient_id: Int, quantity: PlateQuantity }
data Recipe is Json { since: Date, ingredients: List<Use> }
data Recipes is Json { items: List<Recipe> }

fn list_recipes(cook: Cook, edit tx: Tx, id: Int) -> Recipes {
  _ = error.found(dishes.find(edit tx, id))
  lines = tx.all<RecipeLine>(
    "select * from {access.recipe_lines(cook)} where dish_id = {id} order by since desc, ingredient_id"
  )

  var items = List<Recipe>()
  for version in lines.chunks_by(line => line.since) {
    uses = version.map(line => Use { ingredient_id: line.ingredient_id, quantity: line.quantity })
    items.push(Recipe { since: version[0].since, ingredients: uses })
  }

  Recipes { items }
}

// An empty recipe is refused, since it would cost nothing.
type Uses = List<Use> where 1 <= it.size <= 100
data NewRecipe is Json { ingredients: Uses }

fn set_recipe(cook: Cook, edit tx: Tx, id: Int, since: Date, new: NewRecipe) {
  _ = error.found(dishes.find(edit tx, id))
  var lines = List<RecipeLine>(), listed = ListedIds()
  for at, use in new.ingredients {
    field = "ingredients[{at}].ingredient_id"
    ingredients.must_exist(edit tx, field, use.ingredient_id)
    listed.add(field, use.ingredient_id)
    lines.push(RecipeLine {
      dish_id: id,
      since,
      ingredient_id: use.ingredient_id,
      quantity: use.quantity,
    })
  }

  tx.execute("delete from {access.recipe_lines(cook)} where dish_id = {id} and since = {since}")
  _ = tx.insert_all(access.recipe_lines(cook), lines)
}

fn delete_recipe(cook: Cook, edit tx: Tx, id: Int, since: Date) {
  tx.must_change("delete from {access.recipe_lines(cook)} where dish_id = {id} and since = {since}")
}
