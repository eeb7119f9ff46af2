// Reads all that's needed to class the dishes for one month.
import time { YearMonth }
import server/db { Tx }
import ./absences
import ./access { Owner }
import ./books
import ./checks
import ./classes { Standings }
import ./costing { Book }
import ./dishes
import ./popularity { Dish }
import ./services { Service }

// It has every dish, by its id.
pub data Month { book: Book, services: List<Service>, dishes: Map<Int, Dish> }

pub fn load(owner: Owner, edit tx: Tx, month: YearMonth) -> Month {
  (first, last) = (month.first_day(), month.last_day())
  in_month = access.all_checks(owner).read_only().where("night between {first} and {last}")
  prices = dishes.load_prices(edit tx, first, last)
  absent = absences.load(edit tx, first, last)
  var found = Map.of(
    tx.all<Int>("select id from {access.dishes()}"),
    id => (id, Dish { id, prices: prices.get(id) else [], absences: absent.get(id) else [] }),
  )

  for (dish_id, _), sold in checks.load_sold(owner, edit tx, first, last) {
    edit dish = found.get(dish_id) else panic("it's from the same snapshot")
    dish.sales.push(sold)
  }

  // So that an uncosted dish's gap is its earliest.
  for _, edit dish in found { dish.sales.sort_by(sold => sold.service.night) }

  Month {
    book: books.load(owner, edit tx, first, last),
    services: tx.all<Service>("select distinct night, shift from {in_month}"),
    dishes: found,
  }
}

// Classes the section that has these dishes.
pub fn Month.rank(self, dish_ids: [Int]) -> Standings {
  claim result == classes.rank(@book, dish_ids.filter_map(id => @dishes.get(id)), @services)

  section = dish_ids.map(id => @dishes.get(id) else panic("a month has every dish"))
  classes.rank(@book, section, @services)
}
