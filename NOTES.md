# Notes

## Open questions about the spec
- **What is a DEAD product that a yearly peak revives after a whole year off the shelf?** Rule 8 says that it isn't DEAD, though any other such product keeps its class. Today it's UNRATED, as it would be with no previous report, and the next run treats it like any UNRATED product. The alternatives are CZ, which would rate an empty shelf, or an exception to rule 8.

## Rules that must always hold
1. Every stocked product has exactly one class in each warehouse.
2. A week with nothing on the shelf never counts as a week without demand.
3. A sale under a replaced code counts once, toward its successor.
4. A class changes only after clearing the supplied margin.
5. A product that has sold lately is never called dead.
6. A product never ranks behind one that earns less, and products that earn the same rank the same.
7. The distance to the next boundary is how far the measure really has to move.
8. A product that sold well at two Easters running isn't DEAD while its next is due, however seldom the report is run, apart from the margin at the end of that wait.
9. A clear season doesn't come and go with the week in which the report is run. S needn't outlast an odd year. A season is clear if all of these hold:
   - It has two years of history and two whole peaks, of 1 to 13 weeks, each 49 to 55 weeks after the last.
   - A peak week sells in the hundreds, and at least 10 times the usual, or 15 times if the peak is a single week.
   - Of two peaks running, the higher is at most twice the lower. For peaks of 6 to 10 weeks that's 1.75 times, and for 11 to 13 it's 1.5.
   - Noise then moves a week's sales by a quarter at most. The peaks are fully stocked, and of the other weeks, up to about one in ten is empty and one in ten runs out early.
10. Unless `--new-weeks` is 0, no product gets its first rating on less than a week on the shelf.
11. Running again on the same sales, with the new report as the previous one, changes no class.

## Other rules
- "The supplied margin" is a buffer around the class boundaries, and not the profit margin.
- A product that's only stocked in its season is ranked at its in-stock rate.
- Promotion sales earn the ordinary margin.
- A product is stocked in a warehouse if it has any row there up to `--through`. One that's only in the previous report is dropped.
- Weeks run from Monday to Sunday, and the week that holds `--through` counts in full. Later rows are ignored.
- A week with no row counts as an empty shelf, so a week with stock and no sales needs a row.
- A week with sales but no days in stock counts as one day.
- When an old and a new code share a week, their units are added, and the larger of their days in stock is used.
- Units are whole numbers from 0 to 4,294,967,295, so a week of net returns is refused. Margins have at most two decimals, and may be negative.
- Codes are compared exactly, apart from spaces around them, and are printed as given. Import them into a spreadsheet as text.
- Replacements hold in every warehouse, one unit for one. A circle is refused, even if it has a way out, and so is a code whose links end at two different successors.
- Old sales are valued at the successor's margin. If a product sold in the last year and has no margin, the run is refused.
- A warehouse's own margin comes before the general one. Two different margins or previous classes for one product are refused.
- A successor inherits its old codes' promotions. If it has no previous class, or was UNRATED, it inherits the best of theirs. So does one that was NEW or DEAD, if one of them was rated.
- Products that are new, dead or off the shelf all year aren't ranked, and add nothing to the warehouse's total. A product that earns nothing or loses money has 100% ahead of it.
- A product that wasn't on the shelf all year keeps its previous class, unless it was DEAD and a yearly peak revives it.
- Variation needs four ordinary weeks on the shelf, and a sale in one of them. Without that, a product keeps its X, Y or Z, or else is Z.
- The season test needs 25 of the last 52 four-week periods to have had seven days of stock in both years, counting only weeks that had stock in both.
- A season score under 70 is left blank if weeks that couldn't be compared sold over a fifth more than the busiest period that could, or if a peak was missed after quiet days on the shelf since the last sale.
- A peak is a week in the last 260 that sold two units or more, and at least 26 times the weekly rate of the days on the shelf from 7 to 42 weeks before it, with any 13 weeks in a row set aside. It's a yearly peak if there was another 49 to 55 weeks earlier. An empty week stands in for a peak that was due in it.
- The season score stands still from 26 weeks after a product's last sale, once it has two years of history.
- The season test leaves out promotion weeks, unless they hold nine tenths of the product's sales in either of the two years. That line has no margin.
- A sale in a promotion week counts as a sign of life.
- A product that was NEW or UNRATED, or has no previous class, is NEW until it has had seven days on the shelf, over its whole history in that warehouse and under all of its codes. Those days have no margin.
- A product whose previous class is a rating or DEAD is never NEW, even if the supplied sales show under a week on the shelf. A DEAD one with no sale in the history stays DEAD.
- A value that's exactly on a boundary belongs to the higher side of it. A jump over two boundaries has to clear the margin at each.
- A margin can put a boundary out of reach: with 95% and a margin above 5, nothing falls to C. No distance is given to such a boundary.
- A DEAD product is given no distances, since a sale revives it.
