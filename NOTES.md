# Notes

## Open questions
None.

## Rules that must always hold
1. The parts of a check add up to what the table paid, to the centavo, whatever its platters and
   discounts.
2. A plate is costed at the prices, yields and recipe of the night it was sold. What's bought or
   butchered later never changes that.
3. A dish with an uncosted ingredient gets no class, and is never treated as cheap.
4. A dish isn't blamed for a service when nobody could order it. Its popularity is never lower than it
   is over just the services when it was available, and an absent service where it sold nothing never
   counts.
5. I'm never told to keep or promote a dish that loses money: one whose month's sales don't cover
   their cost, or whose latest plate costs as much as its menu price, or as much as its portions
   fetched on average that month.
6. A check is counted once, however often it's uploaded, under whichever of its numbers, and in
   whatever order its lines are sent.
7. Only I see the earnings, and each of my staff changes only their own kind of record.
8. The same checks and menu prices give the same parts, in whatever order they were entered.
9. A check that I deleted never counts again, in whatever order its lines are sent, unless an owner
   restores it.
10. A suggested price always exceeds its cost, reaches its target, and is never below the current
    price.
11. Nothing uncosted gets a suggestion or counts in a plan's totals of money.
12. A new menu is saved whole or not at all, and neither it nor a plan changes a stored check's parts
    or any report.
13. Renumbering changes nothing of a check but its number. Its parts, and every report and plan, are
    as they were.
14. No two stored checks have the same number, and a refused request changes nothing.

## Other rules
- The price and the yield in force on a night are those of the latest day that has any, up to that
  night. They don't expire.
- The lines between the classes are 70% of an even share of the section's sales, and the section's
  average margin in pesos a portion.
- A portion in a platter counts toward popularity, and as a sale during an absence. What a dish sold
  during an absence always counts toward its margin, and never in another dish's popularity.
- A service on a night when a dish had no menu price, as an older build allowed, never counts in its
  popularity, even if it had an absence and sold. So no dish is kept or promoted without a price.
- Amounts are taken as they're entered, so purchases and checks must both have VAT or both leave it
  out. Each month is judged in its own pesos.
- Cashiers may read every check and its parts, but never costs, margins or classes.
- A rise that no check has followed doesn't change a month's report.
- A section's only costed dish gets a class.
- A night is the date on which its service began, and the cashier says which it is. A service is a
  lunch or a dinner with at least one check.
- Several purchases of an ingredient on one day are pooled by quantity, and so are several yields.
- An ingredient that isn't a cut is used whole, unless the cook has recorded a yield for it.
- Only an owner may change `is_cut` from true to false. The buyer or cook gets 403, and nothing
  changes. They may add ingredients, rename them and mark cuts.
- Purchases, yields and checks can't be dated after today in Buenos Aires. Menu prices, recipes and
  absences can.
- No month is ever closed. A late or corrected record changes the reports from its own date on, and
  moving a dish to another section, or marking an ingredient as a cut, changes all of them.
- A dish is on the menu from its first price, and a check that has it before then is refused. One
  that's only served in platters needs a price too, as its weight in them.
- Deleting a menu price gets 409 `price_in_use` if a dish on a stored check, alone or in a platter,
  would lose its only price for that night.
- To drop a dish, or serve it in only one shift, give it an absence with no end.
- A platter's price is spread by its parts' portions times their menu prices that night, as those
  stand now. A check whose dish lost its price under an older build keeps its shares until all its
  dishes have prices that night.
- A platter can't be changed. A new mix is a new platter, which may have the same name.
- A line's discount stays on that line, and a check's is shared by what each line charged. An odd
  centavo goes to the share that lost most in rounding, or else to the earlier line or lower dish id.
- A check's total has to equal its lines less its discounts. So leave tips out, and enter drinks and
  the cover charge as dishes in sections of their own. A dish on the house still counts as sold.
- A check's number is unique across all tills and dates. The same check again is skipped, and a
  different one with that number gets 409.
- Only an owner may renumber a check. A body that can't be read gets 400 before a path's unknown
  number gets 404. A deleted check's number is free to take.
- A renumbered check is still the same check under each number that it has had. An upload skips it
  as `already_stored`, or as `deleted` once it's deleted, even if another check now has that number.
- Another table's check that's the very same, and has one of those numbers, is skipped too. To enter
  it, upload it under a spare number and renumber that.
- A check that was renumbered and then deleted can be restored by any number that it has had. It comes
  back under the number that it's sent with, even if that's the mistaken one.
- If two checks that differ only in their numbers have both had some number, an upload under that
  number is taken for the one that had it last. If both gave it up under an older build, and their
  lines are in different orders, it's taken for either one that's still stored.
- An upload skips a check that's the very same as any version that was deleted, and counts it as
  `deleted`, even if a corrected check now has its number. A different check may take a free number.
- Two checks are the very same if all their values are, whatever the order of their lines. A stored
  check keeps the order that it was added in, which for a restored one is that of the restore.
- With `"restore": true`, an upload's deleted checks are treated as new ones, with the usual
  refusals. One that's sent under several of its numbers comes back once, under the first. Anyone but
  an owner who sends that gets 403, and nothing is saved. A body that can't be read gets 400 first.
- A check's number has up to 64 ASCII characters and no spaces. It has to fit in a path, so no part
  of it, split at `/`, `\` or `;`, may be just `.` or `..`.
- An upload is saved whole or not at all. It may have 1 MiB, 1,000 checks and 20,000 parts.
- A check may have 200 lines of up to 999 each, a platter 30 parts, and a recipe 100 ingredients. No
  amount may be over 1,000,000,000 pesos. An ingredient that would cost more than that on one plate,
  or in a report a month's cost that's too large to add up, leaves the dish uncosted as `too_large`.
- A dish's latest night is that of the month's last service in which it was available or sold.
- A dish has to be costed on each night that it sold, and on its latest night, to get a class.
- An uncosted dish still counts in the popularity of the others.
- A dish that sold nothing is judged by its menu price less its cost on its latest night.
- A dish that was neither available nor sold in a month isn't in that month's report. It isn't a
  change when it comes or goes.
- Names of sections, of ingredients, and of dishes within a section are unique, ignoring case.
- Account 1's only token is `OWNER_TOKEN`, so replacing or withdrawing it gets 409. Change the
  setting instead. If it was stolen, replace every other account's token too.
- A request that's still arriving when its token is replaced or withdrawn is refused.
- A plan's assumptions never reach its past margins or its month's report, even if its night is in
  that month. A `percent` doesn't supply a missing price, or make an old one fresh.
- A line with no list value is left out of both sides of a plan's paid share. It still counts in
  `sold` and `past_margin`.
- A row is `out_of_reach` when the multiple of `step` that it needs is over 1,000,000,000, even if a
  price between two steps would do.
- A platter's `price` in a plan is from the last night it had a `unit_price` above 0, even if that's
  after the plan's night or before its month, and even if a discount left nothing to pay.
- An uncosted platter's `gap` on a night is that of its uncosted part with the lowest dish id.
- A plan's `stale` covers the recipes of a platter's parts, even those with no row of their own. An
  ingredient with no price at all isn't stale.
- A new menu also gets `not_future` if a stored check is dated on or after its `since`, as can happen
  at midnight or when a clock is wrong.
- A request for a plan or a new menu may have 1 MiB.
