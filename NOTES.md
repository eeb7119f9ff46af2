# Notes

## Rules that must always hold
1. The parts of a check add up to what the table paid, to the centavo, whatever its platters and
   discounts.
2. A plate is costed at the prices, yields and recipe of the night it was sold. What's bought or
   butchered later never changes that.
3. Nothing uncosted is treated as cheap. A dish with an uncosted ingredient gets no class, and nothing
   uncosted gets a suggestion or counts in a plan's totals of money.
4. A dish isn't blamed for a service when nobody could order it. Its popularity is never lower than it
   is over just the services when it was available, and an absent service where it sold nothing never
   counts.
5. I'm never told to keep or promote a dish that loses money: one whose month's sales don't cover
   their cost, or whose latest plate costs as much as its menu price, or as much as its portions
   fetched on average that month.
6. A check is counted once, however often it's uploaded, under whichever of its numbers, and in
   whatever order its lines are sent. One that I deleted never counts again, unless an owner restores
   it.
7. Only I see the earnings, which are the costs, margins and classes, and each of my staff changes
   only their own kind of record.
8. The same checks and menu prices give the same parts, in whatever order they were entered.
9. A suggested price always exceeds its cost, reaches its target, and is never below the current
   price.
10. A new menu is saved whole or not at all, and neither it nor a plan changes a stored check's parts
    or any report.
11. Renumbering changes nothing of a check but its number. Its parts, and every report and plan, are
    as they were.
12. No two stored checks have the same number, whatever their tills and dates.
13. A refused request changes nothing, so an upload is saved whole or not at all.

## Other rules

### Dates and amounts
- A night is the date on which its service began, and the cashier says which it is. A service is a
  lunch or a dinner with at least one check.
- Purchases, yields and checks can't be dated after today in Buenos Aires. Menu prices, recipes and
  absences can.
- No month is ever closed. A late or corrected record changes the reports from its own date on, and
  moving a dish to another section, or marking an ingredient as a cut, changes all of them.
- Amounts are taken as they're entered, so purchases and checks must both have VAT or both leave it
  out. Each month is judged in its own pesos.

### The menu and the kitchen
- Names of sections, of ingredients, and of dishes within a section are unique, ignoring case.
- A dish is on the menu from its first price, and a check that has it before then is refused. One
  that's only served in platters needs a price too, as its weight in them.
- To drop a dish, or serve it in only one shift, give it an absence with no end.
- A platter can't be changed. A new mix is a new platter, which may have the same name.
- A new menu also gets `not_future` if a stored check is dated on or after its `since`, as can happen
  at midnight or when a clock is wrong.
- Several purchases of an ingredient on one day are pooled by quantity, and so are several yields.
  Neither expires.
- An ingredient that isn't a cut is used whole, unless the cook has recorded a yield for it.

### Checks
- A check's total has to equal its lines less its discounts. So leave tips out, and enter drinks and
  the cover charge as dishes in sections of their own. A dish on the house still counts as sold.
- A line's discount stays on that line. When an amount is shared out, an odd centavo goes to the share
  that lost most in rounding, or else to the earlier line or lower dish id.
- A check's number has up to 64 ASCII characters and no spaces. It has to fit in a path, so no part
  of it, split at `/`, `\` or `;`, may be just `.` or `..`.
- An upload skips a renumbered check, or any version that was deleted, even if another check now has
  the number that it's sent with.
- If two checks that differ only in their numbers have both had some number, an upload under that
  number is taken for the one that had it last. If both gave it up under an older build, and their
  lines are in different orders, it's taken for either one that's still stored.
- A restore treats deleted checks as new ones, with the usual refusals, so one comes back with its
  lines in the restore's order. One that's sent under several of its numbers comes back once, under
  the first.
- A body that can't be read gets 400 before a restore by anyone but an owner gets 403, and before
  renumbering an unknown check gets 404.

### The report and the plan
- A section's average margin is in pesos a portion.
- A portion in a platter counts toward popularity, and as a sale during an absence. What a dish sold
  during an absence always counts toward its margin, and never in another dish's popularity.
- A dish has to be costed on its latest night to get a class, even if it didn't sell that night. An
  uncosted dish still counts in the popularity of the others.
- A dish that sold nothing is judged by its menu price less its cost on its latest night.
- A plan's assumptions don't reach its past margins or its month's report, even if its night is in
  that month.
- An uncosted platter's `gap` on a night is that of its uncosted part with the lowest dish id.
- A plan's `stale` covers the recipes of a platter's parts, even those with no row of their own. An
  ingredient with no price at all isn't stale.

### Accounts
- Account 1's only token is `OWNER_TOKEN`, so replacing or withdrawing it gets 409. Change the
  setting instead. If it was stolen, replace every other account's token too.

### Sizes
- An upload may have 1,000 checks and 20,000 parts. It may have 1 MiB, and so may a request for a plan
  or a new menu.
- A check may have 200 lines of up to 999 each, a platter 30 parts, and a recipe 100 ingredients. No
  amount may be over 1,000,000,000 pesos. An ingredient that would cost more than that on one plate,
  or in a report a month's cost that's too large to add up, leaves the dish uncosted as `too_large`.
