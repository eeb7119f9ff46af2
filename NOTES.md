# Notes

## Open questions
SPEC.md is a short brief. These are the guesses that most affect what the owner is told.

- **Which price is "in force"?** We take the latest day's purchases on or before the night of the
  sale, and not the stock that was really cooked. A price never expires. Yields work the same way.
- **Where are the lines between the classes?** We use the usual ones of menu engineering: 70% of an
  even share of the section's sales, and the section's average margin in pesos a portion.
- **Does a portion in a platter count toward a dish's popularity?** We say yes.
- **What of a dish that runs out during a service?** If the cook marks it absent, that whole service
  is left out of its popularity. What it sold still counts toward its margin.
- **VAT and inflation?** Amounts are taken as they're entered, so purchases and checks must both
  have VAT or both leave it out. Each month is judged in its own pesos.

## Rules that must always hold
1. The parts of a check add up to what the table paid, to the centavo, whatever its platters and
   discounts.
2. A plate is costed at the prices, yields and recipe of the night it was sold. What's bought or
   butchered later never changes that.
3. A dish with an uncosted ingredient gets no class, and is never treated as cheap.
4. A dish isn't blamed for a service when nobody could order it.
5. I'm never told to keep or promote a dish that loses money.
6. A check is counted once, however often it's uploaded.
7. Only I see the earnings, and each of my staff changes only their own kind of record.
