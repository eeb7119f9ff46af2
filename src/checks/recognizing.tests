// A check counts once, under whichever of its numbers it's sent, and whatever the order of its
// lines.
import keys
import sql
import tasks
import server/scenarios { kill, start }
import ../older_builds { with_upgrade_from }
import ../replies { column, in_short }
import ../scenes { december, hire, owner, with_platter }
import ../till { check_json, dish_line, each_sender, grill_prices, send }
import ./dinners {
  at_first, numbers, platter, pollo, renumber, show, takings, two_bifes, with_dinner,
}

with scenarios, Keys, keys.KeyChecks = scenes.test_keys()

// ## Under an old number

test "a renumbered check isn't counted again when a till sends it under an old number" {
  with_dinner(cashier => {
    expect renumber("A-17", "B-1").status() == 204 and renumber("B-1", "A-71").status() == 204
    kill()
    start([])

    each_number = ["A-17", "B-1", "A-71"].map(platter)
    expect send(cashier, [platter("A-17"), two_bifes("A-18")]) == "0 2 0"
    expect send(cashier, each_number) == "0 3 0"
    expect send(owner(), each_number, restore: true) == "0 3 0"
    expect numbers() == "A-71 A-18" and takings() == at_first
  })
}

test "a renumbered check doesn't clash with the check that took its old number" {
  with_dinner(cashier => {
    expect renumber("A-17", "A-71").status() == 204
    expect send(cashier, [platter("A-17"), pollo("A-17")]) == "1 1 0"
    expect send(cashier, [pollo("A-17"), platter("A-17")]) == "0 2 0"
    expect send(cashier, [two_bifes("A-17")]) == "number_taken"
    expect takings() == "3.50 96000, 2 30600"
  })
}

test "a renumbered check stays deleted under each number, and is restored only once" {
  with_dinner(cashier => {
    expect renumber("A-17", "A-71").status() == 204
    expect owner().delete("/checks/A-71").status() == 204
    (first, second) = each(("A-17", "A-71"), ("A-71", "A-17"))
    both = [platter(first), platter(second)]
    expect send(cashier, both) == "0 0 2" and numbers() == "A-18"

    expect send(owner(), both, restore: true) == "1 1 0"
    expect send(owner(), [platter(second)], restore: true) == "0 1 0"
    expect send(cashier, both) == "0 2 0"
    expect show(first).status() == 200 and takings() == at_first
  })
}

test "another table's identical order can be given the old number, by way of a spare one" {
  with_dinner(cashier => {
    expect renumber("A-17", "A-71").status() == 204
    expect send(cashier, [platter("spare")]) == "1 0 0"
    expect renumber("spare", "A-17").status() == 204 and numbers() == "A-71 A-18 A-17"

    expect owner().delete("/checks/A-17").status() == 204
    expect send(cashier, [platter("A-17"), platter("A-71")]) == "0 1 1"
    expect send(owner(), [platter("A-17")], restore: true) == "1 0 0"
  })
}

// ## Lines in another order

// Each line is a dish and a quantity, at its menu price.
fn dishes(number: Str, lines: [(Int, Int)]) -> Text {
  priced = lines.map(((id, count)) => dish_line(id, count, grill_prices[id - 1]))
  check_json(number, december(5), priced)
}

fn bife_first(number: Str) -> Text { dishes(number, [(1, 1), (2, 1)]) }
fn pollo_first(number: Str) -> Text { dishes(number, [(2, 1), (1, 1)]) }

test "a check counts once, and stays deleted, when its lines come in another order" {
  with_platter(() => {
    expect send(owner(), [bife_first("C-17")]) == "1 0 0"
    expect renumber("C-17", "C-71").status() == 204
    for number in ["C-17", "C-71"] { expect send(owner(), [pollo_first(number)]) == "0 1 0" }
    expect takings() == "1 30000, 1 17000"

    expect owner().delete("/checks/C-71").status() == 204
    for number in ["C-17", "C-71"] { expect send(owner(), [pollo_first(number)]) == "0 0 1" }
    expect send(owner(), [pollo_first(each("C-17", "C-71"))], restore: true) == "1 0 0"
    expect send(owner(), [bife_first("C-17"), bife_first("C-71")]) == "0 2 0"
    expect takings() == "1 30000, 1 17000"
  })
}

test "a check keeps the order that it first came in" {
  with_platter(() => {
    expect send(owner(), [bife_first("C-17")]) == "1 0 0"
    expect send(owner(), [pollo_first("C-17")]) == "0 1 0"
    expect send(owner(), [bife_first("C-18"), pollo_first("C-18")]) == "1 1 0"
    for number in ["C-17", "C-18"] {
      expect column(show(number), "check.lines", "dish_id") == "1 2"
      expect column(show(number), "parts", "line dish_id") == "0 1, 1 2"
    }
  })
}

test "any other difference in its lines makes a different check" {
  with_platter(() => {
    expect send(owner(), [dishes("C-19", [(1, 2)])]) == "1 0 0"
    expect send(owner(), [dishes("C-19", [(1, 1), (1, 1)])]) == "number_taken"

    // These only differ in how often each line is repeated.
    expect send(owner(), [dishes("C-20", [1, 1, 2, 3, 3].map(count => (1, count)))]) == "1 0 0"
    expect send(owner(), [dishes("C-20", [1, 2, 2, 2, 3].map(count => (1, count)))])
      == "number_taken"
  })
}

// ## In any order

type TillNumber = Int where 1 <= it <= 3
type Order = platter | dishes

// A till sends a check's lines in any order, so each has a place to be sorted by.
data Slip { number: TillNumber, order: Order, places: [u8; 4] }

type Step =
  | upload([Slip; 2])
  | restore([Slip; 2])
  | renumber(TillNumber, TillNumber)
  | delete(TillNumber)

fn Slip.check(self) -> Text {
  if @order is :platter { return platter("{@number}") }

  lines = [(1, 1), (1, 1), (1, 2), (2, 1)]
  dishes("{@number}", [0, 1, 2, 3].sorted_by(at => @places[at]).map(at => lines[at]))
}

// One table's meal, which counts once or not at all. It has no number while it's deleted.
type Meal { order: Order, number: Int?, known_as: List<Int> }

// A plain model of the meals that the server has been told of.
type Meals { all: List<Meal> = [] }

fn Meals.find(self, number: Int) -> Int? { @all.find_where(meal => meal.number == number) }

// Returns what `send` should.
fn Meals.upload(edit self, slips: [Slip], restore: Bool) -> Text {
  var next = copy self, added = 0, already_stored = 0, deleted = 0
  for slip in slips {
    known = next.all.find_where(meal => meal.order == slip.order and meal.known_as.has(slip.number))
    if known is some(at) and next.all[at].number is not none {
      already_stored += 1
    } else if known is not none and not restore {
      deleted += 1
    } else if next.find(slip.number) is not none {
      return "number_taken"
    } else {
      match known {
        some(at) => next.all[at].number = slip.number
        none =>
          next.all.push(Meal { order: slip.order, number: slip.number, known_as: [slip.number] })
      }

      added += 1
    }
  }

  self = next
  "{added} {already_stored} {deleted}"
}

// Returns the status.
fn Meals.renumber(edit self, number: Int, new_number: Int) -> Int {
  at = @find(number) else return 404
  if new_number != number and @find(new_number) is not none { return 409 }

  order = @all[at].order
  for edit meal in @all {
    if meal.order == order { meal.known_as.retain(known => known != new_number) }
  }

  @all[at].known_as.push(new_number)
  @all[at].number = new_number
  204
}

// Returns the status.
fn Meals.delete(edit self, number: Int) -> Int {
  at = @find(number) else return 404
  @all[at].number = none
  204
}

fn Meals.listed(self) -> Text {
  [3, 2, 1]
    .filter_map(number => {
      meal = @all[try @find(number)]
      "{number} {if meal.order is :platter { 49_600 } else { 137_000 }}"
    })
    .join(", ")
}

test "each meal counts once, however it's renumbered, sent, deleted and restored" (
  steps: [Step; 30],
) {
  set_time_limit(5m)
  with_platter(() => {
    cashier = hire("cashier")
    var meals = Meals {}
    for step in steps {
      match step {
        :upload(slips) => expect send(cashier, slips.map(slip => slip.check()), restore: false)
          == meals.upload(slips, restore: false)
        :restore(slips) => expect send(owner(), slips.map(slip => slip.check()), restore: true)
          == meals.upload(slips, restore: true)
        :renumber(number, new_number) =>
          expect renumber("{number}", "{new_number}").status() == meals.renumber(number, new_number)
        :delete(number) =>
          expect owner().delete("/checks/{number}").status() == meals.delete(number)
      }

      expect in_short(column(owner().get("/checks"), "items", "number total")) == meals.listed()
    }
  })
}

// ## At the same moment

test "a check counts once when tills send it again while it's being renumbered" {
  with_dinner(_ => {
    (sender, owner_goes) = (each_sender(), each(0..3))
    tasks.each_index(3, task => {
      if task == owner_goes {
        expect renumber("A-17", "B-1").status() == 204 and renumber("B-1", "A-71").status() == 204
      } else {
        for _ in 0..3 {
          expect send(sender, [platter("A-17")]) == "0 1 0" and takings() == at_first
        }
      }
    })

    expect numbers() == "A-71 A-18" and takings() == at_first
  })
}

test "a check that's restored under two numbers at once comes back once" {
  with_dinner(_ => {
    expect renumber("A-17", "A-71").status() == 204
    expect owner().delete("/checks/A-71").status() == 204
    both = [platter("A-17"), platter("A-71")]
    receipts = tasks.map_index(2, at => send(owner(), [both[at]], restore: true))
    expect receipts.sorted().join(", ") == "0 1 0, 1 0 0" and takings() == at_first
  })
}

// ## After an upgrade

// Runs the server on the last database in which the order of a check's lines mattered. Each check
// in it is a Bife and a Pollo. `places` says how each is kept, its number, and which dish comes
// first.
fn with_older_checks(places: Sql, scene: fn()) {
  stored: Sql = """
    insert into section values (1, 'Parrilla', 'parrilla');
    insert into dish values (1, 1, 'Bife', 'bife'), (2, 1, 'Pollo', 'pollo');
    insert into menu_price values (1, '2026-12-01', 30000), (2, '2026-12-01', 17000);
    with place (kept_as, number, first_dish) as (values {places}),
    old_check as (
      select kept_as, number, date '2026-12-05' as night, 'dinner'::text as shift,
        (select jsonb_agg(
            jsonb_build_object('dish_id', dish_id, 'quantity', 1, 'unit_price', price, 'discount', 0)
            order by dish_id <> first_dish)
          from menu_price) as lines
      from place),
    stored as (
      insert into guest_check
      select number, night, shift, lines, 0, 47000 from old_check where kept_as = 'stored'),
    deleted as (
      insert into deleted_check
      select number, night, shift, lines, 0, 47000 from old_check where kept_as = 'deleted'),
    aliased as (
      insert into check_alias
      select 100 + substr(kept_as, 7)::int, number, night, shift, lines, 0, 47000
      from old_check where kept_as like 'alias %')
    insert into sale select number, (dish_id <> first_dish)::int, dish_id, 1, price
      from place, menu_price where kept_as = 'stored'
    """
  with_upgrade_from(:compared_line_order, stored, scene)
}

test "an older build's stored, renumbered and deleted checks are known in any order" {
  places: Sql = """
    ('stored', 'C-1', 1), ('deleted', 'C-2', 1),
    ('stored', 'C-71', 1), ('alias 1', 'C-17', 1), ('alias 1', 'C-71', 1)
    """
  with_older_checks(places, () => {
    expect send(owner(), ["C-1", "C-2", "C-17", "C-71"].map(pollo_first)) == "0 3 1"
    expect takings() == "2 60000, 2 34000"
  })
}

test "a check that an older build counted twice counts once when either copy is deleted" {
  places: Sql = """
    ('stored', 'C-71', 1), ('alias 1', 'C-17', 1), ('alias 1', 'C-71', 1), ('stored', 'C-17', 2)
    """
  with_older_checks(places, () => {
    expect takings() == "2 60000, 2 34000"
    expect owner().delete("/checks/{each("C-17", "C-71")}").status() == 204
    every_way = ["C-17", "C-71"].flat_map(number => [bife_first(number), pollo_first(number)])
    expect send(owner(), every_way, restore: each(false, true)) == "0 4 0"
    expect takings() == "1 30000, 1 17000"
  })
}

test "two tables whose numbers an older build swapped are still two checks" {
  places: Sql = """
    ('stored', 'C-18', 1), ('alias 1', 'C-17', 1), ('alias 1', 'spare', 1), ('alias 1', 'C-18', 1),
    ('stored', 'C-17', 2), ('alias 2', 'C-18', 2), ('alias 2', 'C-17', 2)
    """
  with_older_checks(places, () => {
    number = each("C-17", "C-18")
    expect owner().delete("/checks/{number}").status() == 204
    expect send(owner(), [bife_first(number), pollo_first(number)]) == "0 0 2"
    expect send(owner(), [bife_first(number), pollo_first(number)], restore: true) == "1 1 0"
    expect takings() == "2 60000, 2 34000"
  })
}

test "a number that two of an older build's checks gave up can be given to either" {
  places: Sql = """
    ('stored', 'C-71', 1), ('alias 1', 'C-17', 1), ('alias 1', 'C-71', 1),
    ('stored', 'C-72', 2), ('alias 2', 'C-17', 2), ('alias 2', 'C-72', 2)
    """
  with_older_checks(places, () => {
    expect renumber(each("C-71", "C-72"), "C-17").status() == 204
    expect owner().delete("/checks/C-17").status() == 204
    expect send(owner(), [bife_first("C-17"), pollo_first("C-17")]) == "0 0 2"
  })
}
