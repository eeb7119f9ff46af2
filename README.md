# Steakhouse Menu Earnings

This is an HTTP service that tells a restaurant's owner which dishes to keep, reprice, promote or
drop, and what to charge for them. The buyer enters purchases, the cook records recipes and how much
usable meat each cut yields, and cashiers upload the tables' checks. The service costs each plate at
the prices of the night when it was sold, and compares each dish with the others in its menu section.
It keeps its data in Postgres.

SPEC.md is the owner's brief. NOTES.md has the rules that must always hold, and the smaller ones that
this page leaves out. AGENTS.md shows a programmer around the code.

## Running it

Run these commands from the top of the project. They build the server, which takes a few minutes,
start it with a development database in data/, and wait until it answers.

    stet build
    export OWNER_TOKEN=$(openssl rand -hex 16)
    sh kit/bin/with-database tmp/main &
    curl -s --retry 60 --retry-delay 1 --retry-connrefused -o /dev/null 127.0.0.1:8080/healthz

The owner may do everything, so that one token is enough to try it. These requests enter a menu, the
cost of one dish and one check, and then ask for the month's report and a price plan. They expect an
empty database.

    api() { curl -s -X "$1" "127.0.0.1:8080$2" -H "Authorization: Bearer $OWNER_TOKEN" ${3:+--json} ${3:+"$3"}; echo; }

    api POST /sections '{"name": "Parrilla"}'
    api POST /dishes '{"section_id": 1, "name": "Vacío"}'
    api POST /dishes '{"section_id": 1, "name": "Chorizo"}'
    api PUT /dishes/1/prices/2026-12-01 '{"price": 24000}'
    api PUT /dishes/2/prices/2026-12-01 '{"price": 6000}'
    api POST /platters '{"name": "Parrillada", "parts": [{"dish_id": 1, "portions": 1.5}, {"dish_id": 2, "portions": 2}]}'

    api POST /ingredients '{"name": "Vacío", "unit": "kg", "is_cut": true}'
    api POST /purchases '{"ingredient_id": 1, "day": "2026-12-01", "quantity": 20, "paid": 280000}'
    api POST /yields '{"ingredient_id": 1, "day": "2026-12-01", "raw": 20, "usable": 16}'
    api PUT /dishes/1/recipes/2026-12-01 '{"ingredients": [{"ingredient_id": 1, "quantity": 0.4}]}'

    api POST /checks '{"checks": [{"number": "0001-00000042", "night": "2026-12-05", "shift": "dinner",
      "lines": [{"platter_id": 1, "quantity": 1, "unit_price": 40000}, {"dish_id": 1, "quantity": 1, "unit_price": 24000}],
      "discount": 6400, "total": 57600}]}'
    api GET '/report?month=2026-12'
    api POST /price-plan '{"night": "2027-01-05", "assume": [{"ingredient_id": 1, "percent": 20}]}'

Vacío costs 7,000 pesos a plate and is a star. Chorizo has no recipe yet, so it's unclassified. If
its meat rose 20%, Vacío would have to go up to 25,600 to earn what it did. Stop the server with
`kill $!`.

In a restaurant, set `DATABASE_URL` to a Postgres of version 14 or later, where the server makes its
own tables. It listens on 127.0.0.1:8080 unless `HOST` and `PORT` say otherwise. If an older build
wrote that database, read "Upgrading from an older build" first.

## Routes

Send JSON, and a bearer token. The owner adds an account for each of the staff, and gets its token
from `POST /accounts/:id/token`. An error's reply has an `error`, and often a `field` and a `code`.
Any of the staff may call the GET routes that are marked †.

| Who, besides the owner | Routes | Body |
|-|-|-|
| | `GET POST /accounts`, `POST DELETE /accounts/:id/token` | `name`, `role` (owner, buyer, cook, cashier) |
| | `GET POST /sections`, `PUT /sections/:id` † | `name` |
| | `GET POST /dishes`, `PUT /dishes/:id` † | `section_id`, `name` |
| | `GET /dishes/:id/prices`, `PUT DELETE /dishes/:id/prices/:since` † | `price` |
| | `POST /prices` | `since`, and `prices`, each a `dish_id` and a `price` |
| | `GET POST /platters` † | `name`, `parts` |
| Buyer, cook | `GET POST /ingredients`, `PUT /ingredients/:id` † | `name`, `is_cut`, and at first `unit` (kg, liter, piece) |
| Buyer | `GET POST /purchases`, `DELETE /purchases/:id` | `ingredient_id`, `day`, `quantity`, `paid` for it all |
| Cook | `GET POST /yields`, `DELETE /yields/:id` | `ingredient_id`, `day`, `raw`, `usable` |
| Cook | `GET /dishes/:id/recipes`, `PUT DELETE /dishes/:id/recipes/:since` | `ingredients`, in usable quantities for one portion |
| Cook | `GET POST /absences`, `PUT DELETE /absences/:id` † | `dish_id`, `first_night`, `last_night` (null for no end), `shift` (optional) |
| Cashier | `GET POST /checks`, `GET /checks/:number` | `checks`, and from an owner `restore`. A check and each line may have a `discount` |
| | `PATCH DELETE /checks/:number` | `number`, to renumber it |
| | `GET /dishes/:id/cost?night=` | |
| | `GET /report?month=` | |
| | `POST /price-plan` | `night`, `month`, `step`, `inflation`, `assume`, all optional |

Purchases and yields can be filtered by `ingredient_id`, absences by `dish_id`, and checks by `night`.
`GET /checks/:number` shows a check and its parts, which are what each dish on each line earned.
`GET /dishes/:id/cost` shows the purchases and yields behind a plate's cost, which is today's by
default. The report is this month's by default.

Write a slash in a check's number as `%2F` in a path. Check A/17 is at `/checks/A%2F17`, and
`/checks/A/17` gets 404.

### Paging a list

A list's reply has up to 500 `items`, or fewer if you ask, as in `GET /purchases?limit=2`. If there
are more, it also has a `next`. Send the same request with that value as `after`, as in
`GET /purchases?limit=2&after=…`, until a reply has no `next`. Platters and a dish's recipes aren't
paged, and come all at once.

### Repeating a request safely

If a reply is lost, you can't tell whether your change was saved. So give each change an
`Idempotency-Key` header with a value of its own, such as a UUID, and send the very same request with
the same key to try again. For a day, a change that was saved isn't made again, and you get its first
reply. A different request with that key gets 409 `key_reused`. Without a key, a purchase that's sent
twice is saved twice.

An upload of checks is safe to repeat even without a key. `POST /accounts/:id/token` ignores the key,
and makes a new token each time.

### Writing pesos

Write pesos with no thousands point. An amount that has one to three digits, the first not 0, then a
point and exactly three digits, such as `500.000` or `"12.500"`, gets 400 with its field. So twelve
and a half pesos has to be `12.50`. That only catches this one spelling, in pesos: `1500.000` is 1,500
pesos, a `quantity` of `1.000` is 1, and a till that turns `500.000` into `500` before it sends it
can't be caught.

## Making corrections

- Adding, replacing or deleting a menu price reaches every stored platter and report at once.
  Deleting the only price that a stored check's dish has that night, alone or in a platter, gets 409
  `price_in_use`.
- A check that you delete stays deleted when a till sends it again. An upload's reply counts its
  checks as `added`, `already_stored` or `deleted`. To bring one back, upload it yourself with
  `"restore": true`. If you had renumbered it, it comes back under whichever number you send.
- To correct a check's number, send `PATCH /checks/A-17` with `{"number": "A-71"}`. Nothing else of
  it changes, and a different check may then take A-17. A number that another stored check has gets
  409 `number_taken`, but a deleted check's number is free.
- A till that sends a renumbered check under an old number doesn't add it again. It's counted as
  `already_stored`, or as `deleted` if you've since deleted it. If the real A-17 has the very same
  night, shift, lines and amounts, upload it under a spare number and renumber that.
- A check is the same check whatever the order of its lines, and a stored one keeps its own order and
  parts. Any other difference makes a different check, even splitting a line in two. So that gets 409
  `number_taken` while its number is in use, and is added if you've renumbered or deleted the first.
- Only an owner can change an ingredient's `is_cut` from true to false. The buyer or the cook gets
  403.

## Reading the report

`GET /report` puts each dish in one of four classes, and gives the advice that goes with it.

| | High margin | Low margin |
|-|-|-|
| **Popular** | star: keep | plowhorse: reprice |
| **Not popular** | puzzle: promote | dog: drop |

- `popularity` is a dish's sales as a percentage of an even share of its section's, over the
  services when it was available. From 70 up it's popular.
- If that's under 70 or there's none, it's worked out again, adding each service in which the dish
  was on the menu, had an absence and still sold. There it's counted beside the dishes that were
  available. If that reaches 70, the dish is judged by it, and `services_available` includes those
  services. Otherwise the first figure stands. No other dish's figures change, nor which rows a plan
  has.
- A margin is high if `margin_per_portion` is positive and at least the section's `average_margin`,
  and the menu price still exceeded the plate's cost on the dish's `latest` night. If the dish
  sold, its month's revenue per portion, unrounded, has to exceed that cost too.
- A dish with no class says why in `unclassified`: `uncosted` (its `gap` names the first missing
  recipe, price or yield), `never_available` or `nothing_to_compare`.
- `changes` lists the dishes whose class differs from the month before. A null is unclassified.
- `stale` lists the ids of the ingredients, ascending, that one of the report's dishes used at a price
  over 30 days old, on a night when the dish sold or on its `latest` night. One with no price isn't
  stale. It's only a warning, and changes no cost or class.

It has these limits:

- An absence doesn't say when in a service the dish ran out, or how many more it would have sold. So
  one that runs out after a few portions can still be called unpopular. Nor can it be told from an
  absence that the cook forgot to end, so a dish that's dropped but still selling can get a class.
- `stale` only goes by a price's age. It lists one that's old and still right, and not one that rose
  last week with no purchase entered. It says nothing of old yields, or of the month before.
- A rise that no check has followed doesn't change a month's report. `GET /dishes/:id/cost` shows
  what a plate costs today, and a price plan shows what it leaves.
- A section's only costed dish gets a class. It's its own average, so even a tiny margin can be high.

## Planning prices

`POST /price-plan` says what to charge on one night, to earn what you did in one month. It saves
nothing. **A plan assumes the same sales at any price,** and the same discounts, so it can't tell you
how many fewer you'd sell.

| Field | What it is | By default |
|-|-|-|
| `night` | Whose costs and menu to use, on any date | Today |
| `month` | Whose sales to use | The one before `night`'s |
| `step` | A new price is a multiple of this, from 0.01 to 10,000 | 100 |
| `inflation` | A percent to raise the targets by, from 0 to 1,000 | 0 |
| `assume` | Up to 500 ingredients, each an `ingredient_id` with either a `percent` change in its price (-99 to 1,000) or a `unit_price` per unit bought | None |

Percents may have two decimals. Assumptions only change `night`'s costs. A `unit_price` can supply a
missing price, but never a yield.

`dishes` has a row for each dish with a menu price that night, unless an absence with no end and no
shift has begun. `platters` has one for each platter that sold in the month. A row uses only its own
check lines, so a dish's leaves out its portions in platters. What isn't known is null.

- `sold` is its quantity in the month, and `past_margin` is what one earned after all discounts and
  its cost on its own night, rounded down.
- `price` is a dish's menu price that night. A platter's is its highest `unit_price` on the last
  night when it had one above 0, or 0 if it never had. That night may be before the month or after
  the plan's night, and counts even if a discount left nothing to pay. Gifts still count in `sold`
  and `past_margin`. A cheaper price above 0 can't be told from a real cut, so enter a one-off as a
  discount.
- `cost` is that night's. A platter's is the sum of its parts', rounded up.
- `margin` is `price` times the paid share, rounded down, less `cost`. The paid share is the lines'
  revenue over their list value, which is each night's menu price for a dish and `unit_price` for a
  platter. The share is at most 1, and is 1 if there's no list value at all.
- `target` is the greatest of `past_margin`, 0.01 and, for a dish that the month's report says to
  reprice, its section's `average_margin`. That's raised by `inflation`, and rounded up.
- `suggested_price` is `price` if `margin` reaches `target`, or else the lowest multiple of `step`
  whose margin does. `suggested_margin` is its margin.
- A row with no suggestion has a `reason`: `uncosted` (its `gap` is the night's, or else its lines'
  earliest), `not_sold`, or `out_of_reach` (the multiple of `step` that it needs is over
  1,000,000,000, even if a price between two steps would do, or nothing was paid).

In `totals`, `past`, `now` and `suggested` are `sold` times each of the three margins, over the rows
with a suggestion, and `left_out` counts the others. `stale` lists the rows' ingredients whose price
is over 30 days old that night, unless you assumed a `unit_price`.

`POST /prices` sets a new menu, of 1 to 1,000 different dishes. It replaces their prices of that date
and leaves all others, and is saved whole or not at all. A `since` that isn't after today gets 400
`not_future`. A platter has no menu price, so change that at the till.

## Other limits

- `/healthz` doesn't check the database. It answers 200 even while that's down and the tills can't
  upload.
- A `unit_price` is never compared with the menu, nor a purchase with the last one. One small or
  mistyped purchase sets its ingredient's price until the next.
- A dish with an endless absence that names no shift has no row in a plan, even if it sells. A plan
  still prices a platter with a dropped part, and a dish with a separate endless absence for each
  shift.
- Reports and plans slow down as years of purchases build up.

## Upgrading from an older build

The server upgrades its database when it starts. Stop any older copy first, since it would count a
renumbered check again under its old number, and may not skip deleted ones. A build from before
renumbering won't start on the upgraded database.

An upgrade doesn't undo what an older build allowed:

- Checks that were deleted before there was `restore` aren't remembered.
- If a check was added again because its lines came in another order, that copy stays until you delete
  it.
- If a dish lost its only price for a night when it sold, those checks keep the parts that they were
  saved with until all of their dishes have prices for that night. That night's services never count
  in the dish's popularity, even if it had an absence. In a plan, its lines of that night have no list
  value, so they're left out of both sides of the paid share, but count in `sold` and `past_margin`.

## What's proved, and what isn't

`stet prove --thorough` checks the proofs, which cover every input. `stet test --thorough --scripts`
runs the tests, which cover only the inputs that they try.

These are proved of the calculations, for any figures that they're given. They don't rule out a
panic, such as an overflow, which fails the request and gives no answer.

- A check can be spread over its dishes if, and only if, they all had menu prices that night and its
  own arithmetic is right. Its parts are its lines' own dishes and portions, and add up to its total
  exactly.
- A line's share of the total is in proportion to what it charged, to within a centavo, and is never
  more than that. A platter's share goes to its dishes by their portions and that night's menu prices,
  also to within a centavo.
- The same holds when a stored check is spread again, as after a menu price is corrected.
- An upload that's accepted adds each new check once, with those parts and no others. It only skips a
  check that's already kept or was deleted.
- An upload doesn't add a renumbered check again under another of its numbers, or bring back a deleted
  one unless it's a restore. A check is recognized by a number that it has had and the very same
  values, with its lines in any order. So a copy that differs in any other way counts as a new check,
  and another table's identical check under an old number is skipped.
- A plate's cost is its recipe at the latest price and yield from that night or before, with each
  ingredient rounded up by less than a centavo. A missing recipe, price or cut's yield gives no cost.
  No purchase, yield or recipe that's dated later changes the cost, or the reason that there's none.
- No menu price that's dated later changes which one is in force on a night.
- A section's report has each of its dishes that was available or sold, once, and no other.
- A dish with an uncosted sale has no class, and is left out of its section's average margin.
- A dish's popularity is worked out as "Reading the report" says. It's never lower than over just the
  services when the dish was available, and takes no account of one when it was unavailable and sold
  nothing.
- Classes and advice follow the rules for popularity and margin in "Reading the report".
- No dish is marked keep or promote if its sales didn't cover their cost. Nor is one whose `latest`
  plate cost as much as its menu price, or as much as its portions fetched on average.
- A dish's `latest` has the night of the month's last service in which it was available or sold, and
  that night's price and cost. An uncosted plate is shown with no cost.
- The portions, revenue, cost, margins and popularity that are shown are those that the dish was
  judged by. Margins are then rounded to the nearest centavo, and popularity is rounded down.
- `changes` has each dish that's in both months with different classes, once, and no other.
- A report's `stale` has each ingredient that "Reading the report" says it should, and no other.
- A plan's suggested price exceeds its cost, reaches its target, and is never below the row's `price`.
  For a platter that's only what it was last charged at, so after a night when it was rung up cheap,
  the suggestion can be below what you usually charge.
- A row's margins, cost, target, suggestion and reason are worked out from its sales and `price` as
  "Planning prices" says. Which gap it shows is only tested.
- A row that's uncosted on the plan's night, or on a night of its lines, has no target or suggestion.
  Only rows with a suggestion count in the totals' money.
- An assumption changes only its own ingredient's price, before any rounding. A percent never
  supplies a price, and no assumption supplies a yield.

These are proved of the routes, including any that's added. All but `/healthz` need a token. Only the
handlers of `GET /report`, `GET /dishes/:id/cost` and `POST /price-plan` cost a plate, and those
routes need the highest role. Checking a token, and that only an owner has that role, are only tested.

Some rules are checked at run time. The database refuses a check whose saved parts don't equal its
total, a second check with the same number, the deletion of a check that it has no copy of, a change
to a check's night, shift, lines, discount or total, a renumbering with no record of both numbers,
and a stored token for account 1.

The proofs stop at SQL and at JSON, so the following things are only tested:

- Reading the right rows for a night, a month and the month before, pooling a day's purchases and
  yields, and saving the rows that an upload adds. test/model.py compares three months of reports
  with an independent model.
- That a valid upload is accepted, and uploads that overlap or meet a crash. That each check that's
  accepted can be seen and deleted by its number.
- That checks and menu prices give the same parts and reports in any order. That takes finding the
  checks that have platters, adding up their parts, and keeping each price that a check needs.
- Finding which of an upload's checks are stored or were deleted, and that only an owner restores one
  or unmarks a cut.
- That renumbering leaves a check's parts and every report and plan as they were. Recording and
  finding a check's old numbers, and that it stays deleted under each. Generated runs of uploads with
  shuffled lines, renumberings, deletions and restores are compared with a model.
- That pesos with a thousands point are refused, and that other spellings are read as any decimal is.
- The names and reasons in the report, and the breakdown of a plate's cost.
- Which rows a plan has, and finding their sales, list values, prices and section averages. That
  includes sharing a check's discount among its lines for a plan. Reading the assumptions and keeping
  them from the past, the list of `stale` prices, and writing out the totals. test/model.py compares
  27 plans with its model.
- Paging a list, and repeating a request with its key, both of which are tried on purchases.
- That a new menu is saved whole or not at all, and changes no stored check's parts or report.
- Who may do what. These tests take their routes from the server, so they cover new ones. Each route
  has to refuse any role that it wasn't granted to, and none may let one of the staff change
  another's records. Their replies have to be the same with and without the other roles' purchases,
  yields, recipes and sales. Timing isn't compared. Each has to refuse a token that was replaced or
  withdrawn while the request arrived.
- That requests don't cause a panic or a 500, by generated ones. test/largest.py sends the largest,
  and reports on 300 dishes and 25,000 checks, which takes under a second. It also corrects a price
  under 25,000 platters while they're being uploaded. A plan for such a month takes about a second.
  test/largest_plan.py makes one for 25,000 checks with the longest recipes and 300 platters, which
  takes about 3 s, and sets the longest menu.
