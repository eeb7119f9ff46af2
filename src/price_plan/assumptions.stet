// What the owner supposes that ingredients will cost on a plan's night.
import time { Date }
import ../amounts { Price }
import ../costing { Book, Bought, Ingredient, Rise }
import ../history { Dated, in_force }

pub type Assumption = rise(Rise) | unit_price(Price)

// The book that's returned is only good for `night`. `assumed` is by ingredient.
pub fn apply(book: Book, assumed: Map<Int, Assumption>, night: Date) -> Book {
  claim result.recipes == book.recipes
  claim every id, ingredient in book.ingredients {
    result.ingredients.get(id) == some(changed(ingredient, assumed.get(id), night))
  }

  var ingredients = Map<Int, Ingredient>()
  for id, ingredient in book.ingredients {
    ingredients[id] = changed(ingredient, assumed.get(id), night)
  }

  Book { ingredients, recipes: book.recipes }
}

// A unit price is a purchase of one unit on the night, so it's never missing or stale.
fn changed(ingredient: Ingredient, assumption: Assumption?, night: Date) -> Ingredient {
  // No assumption supplies a yield, or does away with the need for one.
  claim result.yields == ingredient.yields and result.is_cut == ingredient.is_cut

  spec before = in_force(ingredient.purchases, night)
  spec after = in_force(result.purchases, night)
  claim match assumption {
    none => after == before
    some(:unit_price(price)) => after is some(bought)
      and bought.since == night
      and bought.value == Bought { quantity: 1, paid: price }
    some(:rise(rise)) => if before is some(was) {
      after is some(bought)
        and bought.since == was.since
        and bought.value == Bought { ..was.value, rise }
    } else {
      after is none
    }
  }

  bought = match assumption {
    none => return ingredient
    some(:unit_price(price)) => Dated { since: night, value: Bought { quantity: 1, paid: price } }
    some(:rise(rise)) => {
      latest = in_force(ingredient.purchases, night) else return ingredient
      Dated { since: latest.since, value: Bought { ..latest.value, rise } }
    }
  }

  Ingredient { ..ingredient, purchases: [bought] }
}
