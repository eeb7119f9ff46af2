// Reads all that's needed to class the dishes for one month.
import sql { Row }
import time { Date, YearMonth }
import server/db { Tx }
import ./absences
import ./access { Owner }
import ./amounts { Pesos, Portions }
import ./books
import ./classes { Standings }
import ./costing { Book }
import ./dishes
import ./popularity { Absence, Dish, Service, Shift, Sold }

// It has every dish, by its id.
pub data Month { book: Book, services: List<Service>, dishes: Map<Int, Dish> }

data SoldRow is Row { dish_id: Int, night: Date, shift: Shift, portions: Portions, revenue: Pesos }

pub fn load(owner: Owner, edit tx: Tx, month: YearMonth) -> Month {
  (first, last) = (month.first_day(), month.last_day())
  checks = access.all_checks(owner).read_only().where("night between {first} and {last}")
  prices = dishes.load_prices(edit tx, first, last)
  var found = Map.of(
    tx.all<Int>("select id from {access.dishes()}"),
    id => (id, Dish { id, prices: prices.get(id) else [] }),
  )

  absent = tx.all<absences.Absence>("""
    select * from {access.absences()}
    where first_night <= {last} and (last_night is null or last_night >= {first})
    """)
  for row in absent {
    edit dish = found.get(row.dish_id) else panic("it's from the same snapshot")
    dish.absences.push(Absence {
      first_night: row.first_night,
      last_night: row.last_night,
      shift: row.shift,
    })
  }

  sold = tx.all<SoldRow>("""
    select s.dish_id, c.night, c.shift, sum(s.portions) as portions, sum(s.revenue) as revenue
    from {checks} c join {access.all_sales(owner)} s on s.check_number = c.number
    group by s.dish_id, c.night, c.shift order by c.night
    """)
  for row in sold {
    edit dish = found.get(row.dish_id) else panic("it's from the same snapshot")
    service = Service { night: row.night, shift: row.shift }
    dish.sales.push(Sold { service, portions: row.portions, revenue: row.revenue })
  }

  Month {
    book: books.load(owner, edit tx, first, last),
    services: tx.all<Service>("select distinct night, shift from {checks}"),
    dishes: found,
  }
}

// Classes the section that has these dishes.
pub fn Month.rank(self, dish_ids: [Int]) -> Standings {
  claim result == classes.rank(@book, dish_ids.filter_map(id => @dishes.get(id)), @services)

  section = dish_ids.map(id => @dishes.get(id) else panic("a month has every dish"))
  classes.rank(@book, section, @services)
}
