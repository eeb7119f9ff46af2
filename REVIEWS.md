# Reviews

## 7 January 2027, at c6f7d68

**No bug found.** I read all of the program's code, and ran the built server on Postgres 15.

### What I tried
- README.md's example, and renumbering on a database from the build before. Parts, the report and a
  plan were the same afterward, and the older build then refused to start.
- 37 odd check numbers, such as `//`, `%2e%2e`, `NULL` and `a;b`. Each could be uploaded, read,
  renumbered, paged and deleted. Also odd names, decimals and dates, and misspelled fields.
- A stranger and each of the staff on the owner's routes, and repeats with an `Idempotency-Key`.
- Eight callers who uploaded, renumbered, deleted and restored twelve checks through two copies for
  40 s, while one copy was killed five times. No check was listed twice, no reply was a 5xx, and the
  report's revenue equaled the stored checks. Up to 16 tills at once had no upload refused.
- Breaking the database's rules on checks and on account 1 by hand. It refused each write.
- Three years of 300 dishes, with 329,000 checks and daily purchases. A report or a plan took under
  5 s. They slow down as history grows: with ten years of purchases and quarterly recipes, a report
  on the same checks went from 0.1 s to about 3 s.

### For the owner to decide
Each of these is what README.md or NOTES.md says, but could hurt. The worst is first.

1. **One platter on the house can make a plan suggest a price cut.** A platter that costs 20,000
   sold ten at 40,000 and then ten at 50,000 in December. The plan for 7 January says to stay at
   50,000. Upload one more on 2 January, alone that night, with a `unit_price` of 0. The plan now has
   `price` 0 and suggests 45,000, and `totals.now` goes from 600,000 to -400,000. Should a line at 0
   count as rule 10's "current price"? Until then, enter a gift at its full price with a discount.
2. **A real check can be skipped as a repeat** (the first open question in NOTES.md). Upload A-17,
   one Pollo at 17,000, and renumber it A-71. Another table's A-17, also one Pollo at that dinner,
   gets `already_stored`, even with `restore`. Its 17,000 is lost, and reading A-17 gets 404. The same
   goes for a number that a check had only briefly, by a slip in renumbering. The way round by a spare
   number works, but nothing in the reply says that it's needed.
3. **An old check counts again if it's sent with any difference.** Upload C-17 with Bife and then
   Pollo, and renumber it C-71. C-17 with Pollo and then Bife is now `added`, so 47,000 counts twice.
   Before the renumbering it got 409. A deleted check comes back in the same way. And if C-71 is
   deleted and entered with corrected lines, those lines are `added` again when they're sent as C-17.
   Can a till reorder or correct its lines (rules 6 and 9)?
4. **A report doesn't warn of an old price.** With beef last bought on 1 January 2026, December's
   report calls Bife a star at that price. Only a plan has `stale`.
5. **A restore can bring back the mistaken number** (the second open question). Renumber B-17 as
   B-71, delete it, and restore it from the till's copy. It's B-17 again, so the real B-17 gets 409
   until it's renumbered once more.
6. **An older copy that's left running counts a renumbered check twice,** as README.md warns. It took
   A-17 again beside A-71. Nothing stops it until it's restarted.
7. **The report's two limits are as README.md gives them.** Bife stayed a star at 30,000 after a
   purchase put its plate at 40,000, since no check had followed. A section's only dish was a star on
   a margin of 1 peso.

## 7 January 2027, at 21d9a1c

**No bug found.** I read all of the program's code, and tried what the review above didn't, on the
built server and Postgres 15.

### What I tried
- A database link that was cut at random, often at a commit, and went down for 5 s, while four callers
  uploaded, renumbered, deleted and bought. Each failure was a 503. After retries, the report had
  exactly the right revenue, and each of 240 purchases with an `Idempotency-Key` was saved once.
- Races: an upload against deleting both of its dish's prices, two owners withdrawing each other's
  tokens, and four callers replacing one recipe. Each ended as if they had taken turns.
- An upgrade from the first build (bdca51c), by three copies starting at once. Its data had numbers
  such as `..`, a dish that had lost its price, and a second token for account 1. The report was the
  same afterward, and those checks could be renumbered.
- `pg_dump` and `pg_restore`. The report and plan were the same, and deleted checks stayed deleted.
- Paging each list by 1, 2 and 3, with ties and dates from year 1 to 9999. One check spelled five
  ways (`3e4`, `"30000"`), which counted once. Null, repeated and unknown fields, a chunked plan
  request, and one `Idempotency-Key` from several roles.
- Five years entered through the API: 200 dishes, 24,000 menu prices and 456,500 checks. A report or
  a plan took under 1.5 s, and 30 plans at once all succeeded. Tills that send one check after
  another without a pause conflict with each other. The slowest upload took 4 s with 4 tills and 20 s
  with 16, against 0.1 s alone. None was refused.

### For the owner to decide
These are new, and each follows README.md or NOTES.md. The worst is first. Bife is on the menu at
30,000, and Pollo at 17,000 with a cost of 5,000.

1. **One small or mistyped purchase sets the price until the next.** Buy 100 kg of Bife at 25,000 a
   kilo on 1 December, for plates of 1 kg, and sell ten of each dish nightly from the 2nd to the 11th.
   Bife is a plowhorse and Pollo a star. Add 1 kg for 10,000 on the 2nd. All 100 plates now cost
   10,000, and the two swap classes with no warning. An invoice copied the Argentine way does the
   same, since `"paid": 500.000`, with or without quotes, is taken as 500 pesos. Should a price far
   from the last one be flagged, or three digits after the point be refused?
2. **One mistyped line moves its whole section's advice.** A `unit_price` is never compared with the
   menu. Sell ten of each, with Bife costing 10,000, and one more Pollo at 1,700,000, with a total to
   match. Bife is now to be repriced, and the plan suggests 106,000 for it and 170,000 for Pollo.
3. **A dish that sells out is judged only by the nights when it didn't.** Mollejas sell 20 a night,
   against 10 for each of the others, and run out on nine nights of ten, each recorded as an absence.
   On the tenth they sell 1. The section's best seller, with 181 portions, has a `popularity` of 14.2
   and is a puzzle. Only `services_available`, which is 1, hints at why. Should a service count if
   the dish sold in it?
4. **An absence that's never ended hides a dish that's selling.** Give Mollejas an absence with no
   end, and go on selling them. The uploads are accepted, the report shows 200 portions as
   `never_available`, and the plan has no row for them and doesn't count them in `left_out`.
5. **A plan prices some things that can't be ordered.** A platter still gets a suggestion, and counts
   in the totals, after one of its dishes is dropped. So does a dish with one endless absence for
   lunch and another for dinner.
6. **`/healthz` answers 200 while the database is down** and other requests get 503. No page says
   what it checks, so don't rely on it to learn that the tills can't upload.
