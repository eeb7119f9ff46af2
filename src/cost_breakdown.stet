// Shows the owner how a plate's cost on one night was worked out.
import error
import json { Json }
import time { Date }
import server/db { Tx }
import server/http
import server/verbs { Verbs }
import ./access { Owner }
import ./amounts { Pesos, Quantity }
import ./books
import ./calendar
import ./costing { Book, Reason, Use }
import ./dishes
import ./history { in_force }

pub fn add_routes(edit router: http.Router<access.Bearer>) {
  router.query("GET /dishes/:id/cost", show_cost)
}

data Purchases { day: Date, quantity: Quantity, paid: Pesos }
data Yield { day: Date, raw: Quantity, usable: Quantity }

data Line {
  ingredient_id: Int,
  quantity: Quantity,
  purchases: Purchases?,
  yield: Yield?,
  cost: Pesos?,
  uncosted: Reason?,
}

Line is Json { writes_null = true }

data Plate { night: Date, cost: Pesos?, uncosted: Reason?, ingredients: List<Line> }
Plate is Json { writes_null = true }

data When is http.Query { night: Date? = none }

fn show_cost(owner: Owner, edit tx: Tx, id: Int, when: When) -> Plate {
  _ = error.found(dishes.find(edit tx, id))
  night = when.night else calendar.today()
  book = books.load(owner, edit tx, night, night)
  cost = book.plate_cost(id, night)
  ingredients = book.recipe_on(id, night).map(use => explain(book, use, night))
  Plate { night, cost: cost.pesos(), uncosted: cost.gap()?.reason, ingredients }
}

fn explain(book: Book, use: Use, night: Date) -> Line {
  ingredient = book.ingredients.get(use.ingredient_id) else panic("a foreign key keeps it")
  cost = book.use_cost(use, night)
  Line {
    ingredient_id: use.ingredient_id,
    quantity: use.quantity,
    purchases: in_force(ingredient.purchases, night).map(found => Purchases {
      day: found.since,
      quantity: found.value.quantity,
      paid: found.value.paid,
    }),
    yield: in_force(ingredient.yields, night)
      .map(found => Yield { day: found.since, raw: found.value.raw, usable: found.value.usable }),
    cost: cost.pesos(),
    uncosted: cost.gap()?.reason,
  }
}
