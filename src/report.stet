// The owner's report for a month: which dishes to keep, reprice, promote or drop, and which have
// changed class since the month before.
import error
import json { Json }
import time { Date, YearMonth }
import server/db
import server/http
import server/verbs { Verbs }
import ./access { Owner }
import ./amounts { Pesos, Portions }
import ./calendar
import ./classes { Advice, Class, Judged, Latest, Obstacle }
import ./costing { Gap }
import ./dishes { Dish }
import ./earnings { per_portion }
import ./months { Month }
import ./popularity { Demand }
import ./sections { Section }

pub fn add_routes(edit router: http.Router<access.Bearer>) {
  router.with(http.Options { cpu: 5s }, group => group.read("GET /report", show_report))
}

type Percent = Decimal(1)

// What isn't known is null, and never zero.
data DishView {
  id: Int,
  name: Text,
  class: Class?,
  advice: Advice?,
  unclassified: Obstacle?,
  gap: Gap?,
  services_available: Int,
  popularity: Percent?,
  portions: Portions,
  revenue: Pesos,
  cost: Pesos?,
  margin_per_portion: Pesos?,
  latest: Latest,
}

DishView is Json { writes_null = true }

data SectionView { id: Int, name: Text, average_margin: Pesos?, dishes: List<DishView> }
SectionView is Json { writes_null = true }

// A null is "unclassified", so a dish that has lost or gained its class is a change too.
data Change { dish_id: Int, name: Text, from: Class?, to: Class? }
Change is Json { writes_null = true }

data Report is Json {
  month: YearMonth,
  services: Int,
  changes: List<Change>,
  sections: List<SectionView>,
  stale: List<Int>,
}

data When is http.Query { month: YearMonth? = none }

type Facts {
  month: YearMonth,
  sections: List<Section>,
  dishes: List<Dish>,
  current: Month,
  previous: Month,
}

fn show_report(owner: Owner, request: http.Request, when: When) -> Report {
  month = when.month else calendar.today().year_month()
  month_before = error.check_field("month", month.plus_months(-1), "has no month before it")
  facts = db.snapshot(tx => Facts {
    month,
    sections: tx.all<Section>("select * from {access.sections()} order by id"),
    dishes: tx.all<Dish>("select * from {access.dishes()} order by id"),
    current: months.load(owner, edit tx, month),
    previous: months.load(owner, edit tx, month_before),
  })

  request.compute(() => facts.report())
}

fn Facts.report(self) -> Report {
  claim result.sections == @sections.map(section => @section_view(@current, section))
  claim result.changes == @sections.flat_map(
    section => changes(
      @section_view(@previous, section).dishes,
      @section_view(@current, section).dishes,
    )
  )

  // No dish is costed at an old price without a warning, and there's no other warning.
  claim every id: Int {
    result.stale.has(id) == result.sections.any(
      section => section.dishes.any(dish => rests_on_old_price(dish, id, @current))
    )
  }

  var changed = List<Change>(), views = List<SectionView>()
  for section in @sections {
    (before, now) = (@section_view(@previous, section), @section_view(@current, section))
    changed.append(changes(before.dishes, now.dishes))
    views.push(now)
  }

  stale = stale_in(@current, views.flat_map(section => section.dishes))
  Report {
    month: @month,
    services: @current.services.size,
    changes: changed,
    sections: views,
    stale,
  }
}

fn stale_in(month: Month, listed: [DishView]) -> List<Int> {
  claim every id: Int {
    result.has(id) == listed.any(dish => rests_on_old_price(dish, id, month))
  }

  month.book.stale(listed.flat_map(dish => plates_of(dish, month)))
}

// The plates that a dish is judged by.
fn plates_of(dish: DishView, month: Month) -> List<(Int, Date)> {
  served = month.dishes.get(dish.id) else panic("a month has every dish")
  served.sales.map(sold => (dish.id, sold.service.night)) + [(dish.id, dish.latest.night)]
}

spec fn rests_on_old_price(dish: DishView, ingredient_id: Int, month: Month) -> Bool {
  month.book.used_old_price(dish.id, ingredient_id, dish.latest.night)
    or (month.dishes.get(dish.id) is some(served)
      and served.sales.any(
        sold => month.book.used_old_price(dish.id, ingredient_id, sold.service.night)
      ))
}

fn Facts.section_view(self, month: Month, section: Section) -> SectionView {
  // It shows the standings of the section's own dishes, with none added, lost or given another
  // class or other figures.
  spec ids = @dishes.filter(dish => dish.section_id == section.id.value).map(dish => dish.id.value)
  claim result.dishes.map(dish => (dish.id, dish.class, dish.advice)) == month.rank(ids).dishes
    .map(judged => (judged.figures.dish.id, judged.verdict.class(), judged.verdict.class()?.advice))
  claim every at, dish in result.dishes { dish == view(month.rank(ids).dishes[at], dish.name) }
  claim result.average_margin
    == per_portion(month.rank(ids).average.margin, month.rank(ids).average.portions)

  listed = @dishes.filter(dish => dish.section_id == section.id.value)
  names = Map.of(listed, dish => (dish.id.value, dish.name))
  standings = month.rank(listed.map(dish => dish.id.value))
  SectionView {
    id: section.id.value,
    name: section.name,
    average_margin: per_portion(standings.average.margin, standings.average.portions),
    dishes: standings.dishes.map(
      judged => view(
        judged,
        names.get(judged.figures.dish.id) else panic("it's one of these dishes"),
      )
    ),
  }
}

// A dish that's in only one of the two months has come or gone, and hasn't changed.
fn changes(before: [DishView], now: [DishView]) -> List<Change> {
  // Each change really happened, and in that direction.
  claim every change in result {
    change.from != change.to
      and before.any(dish => dish.id == change.dish_id and dish.class == change.from)
      and now.any(
        dish => dish.id == change.dish_id and dish.class == change.to and dish.name == change.name
      )
  }

  // None is missed.
  claim every dish in now {
    if before.any(was => was.id == dish.id)
        and not before.any(was => was.id == dish.id and was.class == dish.class) {
      result.any(change => change.dish_id == dish.id)
    }
  }

  // None is repeated.
  claim every id: Int {
    result.count(change => change.dish_id == id) <= now.count(dish => dish.id == id)
  }

  classes_before = Map.of(before, dish => (dish.id, dish.class))
  now.filter_map(dish => change_of(dish, classes_before))
}

fn change_of(dish: DishView, classes_before: Map<Int, Class?>) -> Change? {
  from = try classes_before.get(dish.id)
  if from == dish.class { return none }
  Change { dish_id: dish.id, name: dish.name, from, to: dish.class }
}

fn view(judged: Judged, name: Str) -> DishView {
  claim result.id == judged.figures.dish.id and result.latest == judged.figures.latest
  claim if judged.figures.earnings is :uncosted(_) {
    result.cost is none and result.margin_per_portion is none and result.gap is not none
  }

  claim (result.class is none) == (judged.verdict is :unclassified(_))
  claim (result.advice is none) == (judged.verdict is :unclassified(_))
  claim if judged.verdict is :classed(class) {
    result.class == some(class) and result.advice == some(class.advice)
  }

  spec sold = judged.figures.dish
  claim result.revenue == earnings.revenue(sold) and result.portions == earnings.portions(sold)
  claim result.services_available == judged.figures.demand.services
    and result.popularity == percent_of_even_share(judged.figures.demand)
  claim if judged.figures.earnings is :costed(known) {
    result.cost is some(cost)
      and cost.units
        == (if sold.sales.is_empty() { 0 } else { result.revenue.units - known.pesos.units })
      and result.margin_per_portion == per_portion(known.pesos.units, known.portions.units)
  }

  classes.Figures { dish, latest, demand, earnings: earned } = judged.figures
  revenue = earnings.revenue(dish)
  margin = earned.margin()
  DishView {
    id: dish.id,
    name,
    class: judged.verdict.class(),
    advice: judged.verdict.class()?.advice,
    unclassified: if judged.verdict is :unclassified(obstacle) { obstacle } else { none },
    gap: if earned is :uncosted(gap) { gap } else { none },
    services_available: demand.services,
    popularity: percent_of_even_share(demand),
    portions: earnings.portions(dish),
    revenue,
    cost: margin.map(known => if dish.sales.is_empty() {
      Pesos.units(0)
    } else {
      revenue - known.pesos
    }),
    margin_per_portion: if margin is some(known) {
      per_portion(known.pesos.units, known.portions.units)
    } else {
      none
    },
    latest,
  }
}

fn percent_of_even_share(demand: Demand) -> Percent? {
  claim (result is none) == (demand.even == 0)

  // It's rounded down, so that a dish just under the line isn't shown as on it.
  claim if result is some(percent) and demand.even > 0 {
    percent.units * demand.even <= demand.own * 1_000 < (percent.units + 1) * demand.even
      and (percent >= 70) == (demand.own * 10 >= demand.even * 7)
  }

  Percent.units(Int(try (demand.own * 1_000).div_round(demand.even, :floor)))
}
