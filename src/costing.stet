// What a plate cost on a given night.
import json { Json }
import time { Date }
import ./amounts {
  Amount, Percentage, Pesos, PlateQuantity, Quantity, hundred_percent, max_centavos,
}
import ./history { Dated, in_force }

// A rise or a fall in a price, in percent.
pub type Rise = Percentage where -99 <= it <= 1_000

// All of one day's purchases of an ingredient. Only a price plan assumes a rise since then.
pub data Bought { quantity: Quantity, paid: Pesos, rise: Rise = 0 } where quantity > 0 and paid > 0

// All of one day's butchering of a cut.
pub data Butchered { raw: Quantity, usable: Quantity } where 0 < usable <= raw

// A cut can't be costed without a yield. Anything else is used whole, unless it has one.
pub data Ingredient {
  is_cut: Bool,
  purchases: List<Dated<Bought>> = [],
  yields: List<Dated<Butchered>> = [],
}

// One line of a recipe. The quantity is of usable product, after butchering.
pub data Use { ingredient_id: Int, quantity: PlateQuantity }

// Ingredients and recipes, by the ids of the ingredients and of the dishes.
pub data Book { ingredients: Map<Int, Ingredient>, recipes: Map<Int, List<Dated<List<Use>>>> }

// `too_large` is a cost that only a slip of the keyboard could give.
pub type Reason = no_recipe | no_price | no_yield | too_large
pub Reason is Json

pub data Gap is Json { reason: Reason, night: Date, ingredient_id: Int? = none }

// An unknown cost has no number, so nothing can add it up as if it were zero.
pub type Cost = known(Pesos) | unknown(Gap)

pub fn Cost.pesos(self) -> Pesos? {
  if self is :known(pesos) { pesos } else { none }
}

pub fn Cost.gap(self) -> Gap? {
  if self is :unknown(gap) { gap } else { none }
}

const whole = Butchered { raw: 1, usable: 1 }

pub fn Ingredient.yield_on(self, night: Date) -> Butchered? {
  claim if in_force(@yields, night) is some(entry) { result == some(entry.value) }
  claim if in_force(@yields, night) is none and result is some(assumed) {
    not @is_cut and assumed.usable == assumed.raw
  }

  if in_force(@yields, night) is some(entry) { return entry.value }
  if @is_cut { none } else { whole }
}

spec fn exact_centavos(quantity: PlateQuantity, bought: Bought, butchered: Butchered) -> Int {
  claim result >= 0

  price = bought.paid.units * (hundred_percent + bought.rise.units)
  got = bought.quantity.units * butchered.usable.units * hundred_percent
  (quantity.units * price * butchered.raw.units + got - 1) / got
}

// Returns the cost of `quantity` of usable product, rounded up to a centavo, or none if that's
// more than any Amount.
fn usable_cost(quantity: PlateQuantity, bought: Bought, butchered: Butchered) -> Amount? {
  spec price = bought.paid.units * (hundred_percent + bought.rise.units)
  spec paid = quantity.units * price * butchered.raw.units
  spec got = bought.quantity.units * butchered.usable.units * hundred_percent
  claim (result is none) == (paid > max_centavos * got)
  claim if result is some(cost) { (cost.units - 1) * got < paid <= cost.units * got }

  spec exact = exact_centavos(quantity, bought, butchered)
  claim if result is some(cost) { cost.units == exact } else { exact > max_centavos }

  // Waste never makes meat cheaper than it was bought for, and nothing is free.
  claim if result is some(cost) {
    cost > 0 and cost.units * bought.quantity.units * hundred_percent >= quantity.units * price
  }

  risen = i128(bought.paid.units) * (hundred_percent + bought.rise.units)
  numerator = risen * quantity.units * butchered.raw.units
  denominator = i128(bought.quantity.units) * butchered.usable.units * hundred_percent
  Amount.of(Pesos.units(try Int.of((numerator + denominator - 1) / denominator)))
}

spec fn Book.has_facts(self, ingredient_id: Int, night: Date) -> Bool {
  @ingredients.get(ingredient_id) is some(ingredient)
    and ingredient.purchases.any(purchase => purchase.since <= night)
    and (not ingredient.is_cut or ingredient.yields.any(yield => yield.since <= night))
}

// One ingredient's cost, in arithmetic that can't overflow.
spec fn Book.exact_cost(self, use: Use, night: Date) -> Cost {
  gap = Gap { reason: :no_price, night, ingredient_id: use.ingredient_id }
  ingredient = @ingredients.get(use.ingredient_id) else return :unknown(gap)
  bought = in_force(ingredient.purchases, night)?.value else return :unknown(gap)
  butchered = ingredient.yield_on(night) else return :unknown(Gap { ..gap, reason: :no_yield })
  cost = exact_centavos(use.quantity, bought, butchered)
  if cost > max_centavos {
    :unknown(Gap { ..gap, reason: :too_large })
  } else {
    :known(Pesos.units(cost))
  }
}

pub fn Book.use_cost(self, use: Use, night: Date) -> Cost {
  claim result == @exact_cost(use, night)
  claim @has_facts(use.ingredient_id, night)
    == (result is :known(_) or result is :unknown(Gap { reason: :too_large, .. }))
  claim if result is :known(cost) {
    cost > 0
      and @ingredients.get(use.ingredient_id) is some(ingredient)
      and in_force(ingredient.purchases, night) is some(bought)
      and ingredient.yield_on(night) is some(butchered)
      and usable_cost(use.quantity, bought.value, butchered) == some(cost)
  }

  gap = Gap { reason: :no_price, night, ingredient_id: use.ingredient_id }
  ingredient = @ingredients.get(use.ingredient_id) else return :unknown(gap)
  bought = in_force(ingredient.purchases, night) else return :unknown(gap)
  butchered = ingredient.yield_on(night) else return :unknown(Gap { ..gap, reason: :no_yield })
  cost = usable_cost(use.quantity, bought.value, butchered)
    else return :unknown(Gap { ..gap, reason: :too_large })
  :known(cost)
}

// It's empty if the dish had no recipe yet.
pub fn Book.recipe_on(self, dish_id: Int, night: Date) -> List<Use> {
  claim if @recipes.get(dish_id) is some(versions) and in_force(versions, night) is some(entry) {
    result == entry.value
  } else {
    result.is_empty()
  }

  versions = @recipes.get(dish_id) else return []
  in_force(versions, night)?.value else []
}

// For claims that have already said that the cost is known.
pub spec fn centavos(cost: Cost) -> Int {
  if cost is :known(pesos) { pesos.units } else { 0 }
}

pub fn Book.plate_cost(self, dish_id: Int, night: Date) -> Cost {
  claim (result is :known(_))
    == (not @recipe_on(dish_id, night).is_empty()
      and @recipe_on(dish_id, night).all(use => @use_cost(use, night) is :known(_)))

  claim if result is :known(cost) {
    cost > 0
      and cost.units == @recipe_on(dish_id, night).sum(use => centavos(@use_cost(use, night)))
  }

  // If several ingredients are uncosted, the gap is the first one's.
  spec costs = @recipe_on(dish_id, night).map(use => @exact_cost(use, night))
  claim if costs.is_empty() {
    result == :unknown(Gap { reason: :no_recipe, night })
  } else if costs.first_where(cost => cost is :unknown(_)) is some(first) {
    result == first
  } else {
    result is :known(sum) and sum.units == costs.sum(cost => centavos(cost))
  }

  recipe = @recipe_on(dish_id, night)
  if recipe.is_empty() { return :unknown(Gap { reason: :no_recipe, night }) }

  var total: Pesos = 0
  for use in recipe {
    match @use_cost(use, night) {
      :known(cost) => total += cost
      :unknown(gap) => return :unknown(gap)
    }
  }

  :known(total)
}

// ## Old prices

// It had been bought by that night, but not in the 30 days before.
spec fn Book.had_old_price(self, ingredient_id: Int, night: Date) -> Bool {
  @ingredients.get(ingredient_id) is some(ingredient)
    and ingredient.purchases.any(bought => bought.since <= night)
    and ingredient.purchases.all(
      bought => bought.since > night or time.days_between(bought.since, night) > 30
    )
}

pub spec fn Book.used_old_price(self, dish_id: Int, ingredient_id: Int, night: Date) -> Bool {
  @recipe_on(dish_id, night).any(use => use.ingredient_id == ingredient_id)
    and @had_old_price(ingredient_id, night)
}

fn Book.is_stale(self, ingredient_id: Int, night: Date) -> Bool {
  claim result == @had_old_price(ingredient_id, night)

  ingredient = @ingredients.get(ingredient_id) else panic("a foreign key keeps it")
  in_force(ingredient.purchases, night) is some(bought)
    and time.days_between(bought.since, night) > 30
}

// Returns the ids of the ingredients that some of `plates` used at a price over 30 days old, in
// order. Each plate is a dish and a night.
pub fn Book.stale(self, plates: [(Int, Date)]) -> List<Int> {
  claim every id: Int {
    result.has(id) == plates.any(plate => @used_old_price(plate.0, id, plate.1))
  }

  claim every at in 1..result.size { result[at - 1] < result[at] }

  prices = @prices_used(plates)
  var ids = Set<Int>()
  for (id, night) in prices {
    invariant every listed in ids {
      plates.any(plate => @used_old_price(plate.0, listed, plate.1))
    }

    invariant every used in prices {
      if not _rest.has(used) and @had_old_price(used.0, used.1) { ids.has(used.0) }
    }

    if @is_stale(id, night) { ids.add(id) }
  }

  prove every plate in plates {
    every use in @recipe_on(plate.0, plate.1) {
      if @had_old_price(use.ingredient_id, plate.1) { ids.has(use.ingredient_id) }
    }
  }

  ids.keys().sorted()
}

// Returns each ingredient and night just once, though many plates may share it.
fn Book.prices_used(self, plates: [(Int, Date)]) -> Set<(Int, Date)> {
  claim every used in result {
    plates.any(
      plate => plate.1 == used.1
        and @recipe_on(plate.0, plate.1).any(use => use.ingredient_id == used.0)
    )
  }

  claim every plate in plates {
    every use in @recipe_on(plate.0, plate.1) { result.has((use.ingredient_id, plate.1)) }
  }

  var found = Set<(Int, Date)>()
  for (dish_id, night) in plates {
    found.extend(@recipe_on(dish_id, night).map(use => (use.ingredient_id, night)))
  }

  found
}

// ## Hindsight

spec fn until<T: Copy + Equal>(entries: [Dated<T>], night: Date) -> [Dated<T>] {
  entries.filter(entry => entry.since <= night)
}

// An ingredient that's only in one of the books mustn't have been bought by `night`.
spec fn same_ingredient(a: Ingredient?, b: Ingredient?, night: Date) -> Bool {
  match (a, b) {
    (some(one), some(other)) => one.is_cut == other.is_cut
      and until(one.purchases, night) == until(other.purchases, night)
      and until(one.yields, night) == until(other.yields, night)
    (some(only), none) | (none, some(only)) => only.purchases.all(entry => entry.since > night)
    (none, none) => true
  }
}

spec fn Book.recipes_until(self, dish_id: Int, night: Date) -> [Dated<List<Use>>] {
  if @recipes.get(dish_id) is some(versions) { until(versions, night) } else { [] }
}

// The books may differ in any purchases, yields and recipes that are dated after `night`.
pub spec fn agree_until(a: Book, b: Book, night: Date) -> Bool {
  every id: Int {
    same_ingredient(a.ingredients.get(id), b.ingredients.get(id), night)
      and a.recipes_until(id, night) == b.recipes_until(id, night)
  }
}

// Adding, changing or removing later records never changes a plate's cost, or why it has none.
pub proof fn later_records_change_no_plate(a: Book, b: Book, dish_id: Int, night: Date) {
  require agree_until(a, b, night)

  claim a.plate_cost(dish_id, night) == b.plate_cost(dish_id, night)

  later_records_change_no_recipe(a, b, dish_id, night)
  recipe = a.recipe_on(dish_id, night)
  prove every use in recipe { a.exact_cost(use, night) == b.exact_cost(use, night) } by {
    later_records_change_no_use(a, b, use, night)
  }

  prove recipe.map(use => a.exact_cost(use, night)) == recipe.map(use => b.exact_cost(use, night))
}

proof fn later_records_change_no_recipe(a: Book, b: Book, dish_id: Int, night: Date) {
  require a.recipes_until(dish_id, night) == b.recipes_until(dish_id, night)

  claim a.recipe_on(dish_id, night) == b.recipe_on(dish_id, night)
}

proof fn later_records_change_no_use(a: Book, b: Book, use: Use, night: Date) {
  require same_ingredient(
    a.ingredients.get(use.ingredient_id),
    b.ingredients.get(use.ingredient_id),
    night,
  )

  claim a.exact_cost(use, night) == b.exact_cost(use, night)
}
