# Steakhouse Menu Earnings

An HTTP service on Postgres that tells a restaurant's owner which dishes to keep, reprice, promote
or drop. The buyer enters purchases, the cook records yields and recipes, and cashiers upload
checks. Each plate is costed at the prices of the night it was sold, and each dish is compared with
the others in its menu section. SPEC.md is the brief, and NOTES.md has the rules.

## Running it

`stet build` writes the program to tmp/main. It makes its tables in the Postgres (14 or later) that
`DATABASE_URL` names, and listens on 127.0.0.1:8080 unless `HOST` and `PORT` say otherwise. With no
`DATABASE_URL`, this starts a development database for it:

    export OWNER_TOKEN=$(openssl rand -hex 16)
    sh kit/bin/with-database tmp/main &

Stop any older copy before you upgrade, since it wouldn't skip deleted checks. Those that it deleted
aren't remembered.

The owner may do everything, so one token is enough to try it:

    api() { curl -s -X "$1" "127.0.0.1:8080$2" -H "Authorization: Bearer $OWNER_TOKEN" ${3:+--json} ${3:+"$3"}; echo; }

    api POST /sections '{"name": "Parrilla"}'
    api POST /dishes '{"section_id": 1, "name": "Vacío"}'
    api POST /dishes '{"section_id": 1, "name": "Chorizo"}'
    api PUT /dishes/1/prices/2026-12-01 '{"price": 24000}'
    api PUT /dishes/2/prices/2026-12-01 '{"price": 6000}'
    api POST /platters '{"name": "Parrillada", "parts": [{"dish_id": 1, "portions": 1.5}, {"dish_id": 2, "portions": 2}]}'

    api POST /ingredients '{"name": "Vacío", "unit": "kg", "is_cut": true}'
    api POST /purchases '{"ingredient_id": 1, "day": "2026-12-01", "quantity": 20, "paid": 280000}'
    api POST /yields '{"ingredient_id": 1, "day": "2026-12-01", "raw": 20, "usable": 16}'
    api PUT /dishes/1/recipes/2026-12-01 '{"ingredients": [{"ingredient_id": 1, "quantity": 0.4}]}'

    api POST /checks '{"checks": [{"number": "0001-00000042", "night": "2026-12-05", "shift": "dinner",
      "lines": [{"platter_id": 1, "quantity": 1, "unit_price": 40000}, {"dish_id": 1, "quantity": 1, "unit_price": 24000}],
      "discount": 6400, "total": 57600}]}'
    api GET '/report?month=2026-12'

Vacío costs 7,000 pesos a plate and is a star. Chorizo has no recipe yet, so it's unclassified.

## Routes

Send JSON, and a bearer token. Any of the staff may call the GET routes that are marked †. Most
lists are paged by `after` and `limit`. An error has an `error`, and often a `field` and a `code`.

| Who, besides the owner | Routes | Body |
|-|-|-|
| | `GET POST /accounts`, `POST DELETE /accounts/:id/token` | `name`, `role` (owner, buyer, cook, cashier) |
| | `GET POST /sections`, `PUT /sections/:id` † | `name` |
| | `GET POST /dishes`, `PUT /dishes/:id` † | `section_id`, `name` |
| | `GET /dishes/:id/prices`, `PUT DELETE /dishes/:id/prices/:since` † | `price` |
| | `GET POST /platters` † | `name`, `parts` |
| Buyer, cook | `GET POST /ingredients`, `PUT /ingredients/:id` † | `name`, `is_cut`, and at first `unit` (kg, liter, piece) |
| Buyer | `GET POST /purchases`, `DELETE /purchases/:id` | `ingredient_id`, `day`, `quantity`, `paid` for it all |
| Cook | `GET POST /yields`, `DELETE /yields/:id` | `ingredient_id`, `day`, `raw`, `usable` |
| Cook | `GET /dishes/:id/recipes`, `PUT DELETE /dishes/:id/recipes/:since` | `ingredients`, in usable quantities for one portion |
| Cook | `GET POST /absences`, `PUT DELETE /absences/:id` † | `dish_id`, `first_night`, `last_night` (null for no end), `shift` (optional) |
| Cashier | `GET POST /checks`, `GET /checks/:number` | `checks`, and from an owner `restore`. A check and each line may have a `discount` |
| | `DELETE /checks/:number` | |
| | `GET /dishes/:id/cost?night=` | Shows the purchases and yields behind a plate's cost, today by default |
| | `GET /report?month=` | This month by default |

Purchases and yields can be filtered by `ingredient_id`, absences by `dish_id`, and checks by `night`.

## Making corrections

- Adding, replacing or deleting a menu price reaches every stored platter and report at once.
  Deleting the only price that a stored check's dish has that night gets 409 `price_in_use`.
- A check that you delete stays deleted when a till sends it again. An upload's reply counts its
  checks as `added`, `already_stored` or `deleted`. To bring one back, upload it yourself with
  `"restore": true`.
- Only an owner can change an ingredient's `is_cut` from true to false.

## Reading the report

| | High margin | Low margin |
|-|-|-|
| **Popular** | star: keep | plowhorse: reprice |
| **Not popular** | puzzle: promote | dog: drop |

- `popularity` is a dish's sales as a percentage of an even share of its section's, over the
  services when it was available. From 70 up it's popular.
- A margin is high if `margin_per_portion` is positive and at least the section's `average_margin`,
  and the menu price still exceeded the plate's cost on the dish's `latest` night. If the dish
  sold, its month's revenue per portion, unrounded, has to exceed that cost too.
- A dish with no class says why in `unclassified`: `uncosted` (its `gap` names the first missing
  recipe, price or yield), `never_available` or `nothing_to_compare`.
- `changes` lists the dishes whose class differs from the month before. A null is unclassified.

It has two limits:

- A rise that no check has followed doesn't change a month's report. `GET /dishes/:id/cost` shows
  what a plate costs today.
- A section's only costed dish gets a class. It's its own average, so even a tiny margin can be high.

## What's proved, and what isn't

These are proved of the calculations, for any figures that they're given. They don't rule out a
panic, such as an overflow, which fails the request and gives no answer.

- A new check is spread exactly when its dishes had menu prices that night and its own arithmetic is
  right. Its parts are its lines' own dishes and portions, and add up to its total exactly. Each
  line's share is within a centavo of its proportion and never more than it charged. Each part of a
  platter is within a centavo of its proportion of that, by that night's menu prices.
- A stored check that's spread again gets such parts by the menu prices that it's given, exactly when
  a new one would.
- Given the stored and the deleted checks, an upload that's accepted adds each new check once, with
  those parts and no others. It adds none of the deleted ones, and only skips a check if the very
  same one is kept or was deleted.
- A plate's cost is its recipe at the latest price and yield from that night or before, with each
  ingredient rounded up by less than a centavo. A missing recipe, price or cut's yield gives no cost.
  No purchase, yield or recipe that's dated later changes the cost, or the reason that there's none.
- A section's report has each of its dishes that was available or sold, once, and no other.
- A dish with an uncosted sale has no class, and is left out of its section's average margin.
- A dish's popularity takes no account of services when it was unavailable.
- Classes and advice follow the table and the two lines under it. No dish is marked keep or promote
  if its sales didn't cover their cost, or if on its latest night its plate cost as much as its menu
  price, or as much as its portions fetched on average. That's the night of the last service in
  which it was available or sold. The price and cost that are shown for it are that night's, and an
  uncosted plate is shown with no cost.
- The portions, revenue, cost, margins and popularity that are shown are those that the dish was
  judged by. Margins are rounded to the nearest centavo, and popularity is rounded down.
- `changes` has each dish that's in both months with different classes, once, and no other.

These are proved of the routes, including any that's added: all but `/healthz` need a token, only
the handlers of `GET /report` and `GET /dishes/:id/cost` call the code that costs a plate, and those
routes need the library's staff role. That only an owner has that role is tested.

Checked at run time: the database refuses a check whose saved parts don't equal its total, a
second check with the same number, the deletion of a check that it has no copy of, and a stored
token for account 1.

The proofs stop at SQL and at JSON, so these are only tested:

- Reading the right rows for a night, a month and the month before, pooling a day's purchases and
  yields, and saving the rows that an upload adds. test/model.py compares three months of reports
  with an independent model.
- That a valid upload is accepted, and uploads that overlap or meet a crash. That each check that's
  accepted can be seen and deleted by its number.
- That checks and menu prices give the same parts and reports in any order. That takes finding the
  checks that have platters, adding up their parts, and keeping each price that a check needs.
- Finding an upload's deleted checks, and that only an owner restores one or unmarks a cut.
- The names and reasons in the report, and the breakdown of a plate's cost.
- Who may do what. These tests take their routes from the server, so they cover new ones. Each route
  has to refuse any role that it wasn't granted to, and none may let one of the staff change
  another's records. Their replies have to be the same with and without the other roles' purchases,
  yields, recipes and sales. Timing isn't compared. Each has to refuse a token that was replaced or
  withdrawn while the request arrived.
- That requests don't cause a panic or a 500, by generated ones. test/largest.py sends the largest,
  and reports on 300 dishes and 25,000 checks, which takes under a second. It also corrects a price
  under 25,000 platters while they're being uploaded.
