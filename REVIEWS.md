# Reviews

## 7 January 2027, at c6f7d68

**No bug found.** I read all of the program's code, and ran the built server on Postgres 15.

### What I tried
- README.md's example, and renumbering on a database from the build before. Parts, the report and a
  plan were the same afterward, and the older build then refused to start.
- 37 odd check numbers, such as `//`, `%2e%2e`, `NULL` and `a;b`. Each could be uploaded, read,
  renumbered, paged and deleted. Also odd names, decimals and dates, and misspelled fields.
- A stranger and each of the staff on the owner's routes, and repeats with an `Idempotency-Key`.
- Eight callers who uploaded, renumbered, deleted and restored twelve checks through two copies for
  40 s, while one copy was killed five times. No check was listed twice, no reply was a 5xx, and the
  report's revenue equaled the stored checks. Up to 16 tills at once had no upload refused.
- Breaking the database's rules on checks and on account 1 by hand. It refused each write.
- Three years of 300 dishes, with 329,000 checks and daily purchases. A report or a plan took under
  5 s. They slow down as history grows: with ten years of purchases and quarterly recipes, a report
  on the same checks went from 0.1 s to about 3 s.

### For the owner to decide
Each of these is what README.md or NOTES.md says, but could hurt. The worst is first.

1. **One platter on the house can make a plan suggest a price cut.** A platter that costs 20,000
   sold ten at 40,000 and then ten at 50,000 in December. The plan for 7 January says to stay at
   50,000. Upload one more on 2 January, alone that night, with a `unit_price` of 0. The plan now has
   `price` 0 and suggests 45,000, and `totals.now` goes from 600,000 to -400,000. Should a line at 0
   count as rule 10's "current price"? Until then, enter a gift at its full price with a discount.
2. **A real check can be skipped as a repeat** (the first open question in NOTES.md). Upload A-17,
   one Pollo at 17,000, and renumber it A-71. Another table's A-17, also one Pollo at that dinner,
   gets `already_stored`, even with `restore`. Its 17,000 is lost, and reading A-17 gets 404. The same
   goes for a number that a check had only briefly, by a slip in renumbering. The way round by a spare
   number works, but nothing in the reply says that it's needed.
3. **An old check counts again if it's sent with any difference.** Upload C-17 with Bife and then
   Pollo, and renumber it C-71. C-17 with Pollo and then Bife is now `added`, so 47,000 counts twice.
   Before the renumbering it got 409. A deleted check comes back in the same way. And if C-71 is
   deleted and entered with corrected lines, those lines are `added` again when they're sent as C-17.
   Can a till reorder or correct its lines (rules 6 and 9)?
4. **A report doesn't warn of an old price.** With beef last bought on 1 January 2026, December's
   report calls Bife a star at that price. Only a plan has `stale`.
5. **A restore can bring back the mistaken number** (the second open question). Renumber B-17 as
   B-71, delete it, and restore it from the till's copy. It's B-17 again, so the real B-17 gets 409
   until it's renumbered once more.
6. **An older copy that's left running counts a renumbered check twice,** as README.md warns. It took
   A-17 again beside A-71. Nothing stops it until it's restarted.
7. **The report's two limits are as README.md gives them.** Bife stayed a star at 30,000 after a
   purchase put its plate at 40,000, since no check had followed. A section's only dish was a star on
   a margin of 1 peso.
