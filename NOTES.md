# Notes

## Rules that must always hold
1. Every stocked product has exactly one class in each warehouse.
2. A week with nothing on the shelf never counts as a week without demand. The one exception is in the contribution of a product with a counted season, where weeks outside its seasons count only what they sold. An empty week in a season has no exception.
3. A sale under a replaced code counts once, toward its successor.
4. A class changes only after clearing the supplied margin. Becoming S by the calendar, and entering or leaving DELISTED, have no boundary to clear.
5. A product that has sold lately, under any of its codes, is never called dead.
6. A product never ranks behind one that earns less, and products that earn the same rank the same.
7. The distance to the next boundary is how far the measure really has to move.
8. A product that sold well at two Easters running isn't DEAD while its next is due, however seldom the report is run, apart from the margin at the end of that wait. The limit is two other selling weeks in the year before each of those Easters, whatever their size, dates or days in stock. With three or more, that Easter has to be a peak by its size, as defined below, and may be taken for a lump.
9. A clear season doesn't come and go with the week in which the report is run. S needn't outlast an odd year. Other shapes may move in and out of S. A season is clear if all of these hold:
   - It has one peak a year, of the same length each year, whose weeks aren't promoted.
   - It has two years of history and two whole peaks, of 1 to 13 weeks, each 49 to 55 weeks after the last.
   - A peak week sells in the hundreds, and at least 10 times the usual, or 15 times if the peak is a single week.
   - Of two peaks running, the higher is at most twice the lower. For peaks of 6 to 10 weeks that's 1.75 times, and for 11 to 13 it's 1.5.
   - Noise then moves a week's sales by a quarter at most. The peaks are fully stocked, and of the other weeks, up to about one in ten is empty and one in ten runs out early.
10. Unless `--new-weeks` is 0, no product gets its first rating on less than a week on the shelf.
11. Running again on the same sales, with the new report as the previous one, changes no class.
12. While a product's seasons apply, its contribution doesn't move between the end of one stocked season and the end of the next, wherever Easter falls. A season is stocked if it had a sale or seven days on the shelf, and only such a season can be the counted one.
13. A delisted product's sales never change another product's class, apart from counting toward its successor.
14. A product with no calendar rows, under any code, is measured just as it is with no calendar.
15. A return never counts as a sale.
16. With no negative row, returns play no part in a report.
17. From the current code's first sale in a warehouse, an old code's unsold stock there never counts against the product. In a chain, a middle code's sales set nothing aside.

## Other rules
- "The supplied margin" is a buffer around the class boundaries, and not the profit margin.
- A product that's only stocked in its season is ranked at its in-stock rate, unless the calendar gives it a counted season.
- Promotion sales earn the ordinary margin.
- A product is stocked in a warehouse if it has any row there up to `--through`. One that's only in the previous report is dropped.
- Weeks run from Monday to Sunday, and the week that holds `--through` counts in full. Later rows are ignored.
- A sale is a positive row under any of a product's codes, whatever came back that week. It ends the quiet time, and its week has at least one day on the shelf.
- A week's units are added over all of the product's codes. If returns bring them to zero or less, the week is 0 in variation, the season score and peaks.
- When an old and a new code share a week, their units are added, and the larger of their days in stock is used. But from the week of the current code's first sale in a warehouse, an old code's row there with no sale adds no days, for any purpose. Its returns still count.
- Units are whole numbers from -4,294,967,295 to 4,294,967,295. Margins have at most two decimals, and may be negative.
- Returns come off the year's units, even those of an empty week. With a counted season, they come off the season weeks or the other weeks of the product's own year, before any days are filled in. A year of zero units or less has a contribution of 0.00, whatever the margin, and needs none. A counted season's year is judged so after its empty days are filled in.
- Reasons give the total of the negative rows in the year that contribution comes from, whatever the class, and even if their weeks still sold. A delisted product has no such year.
- Codes are compared exactly, apart from spaces and tabs around them, and are printed without those. That's so in the library too, where a code of nothing else is as blank as an empty one, and isn't a `Code`. Import them into a spreadsheet as text.
- Replacements hold in every warehouse, one unit for one. A circle is refused, even if it has a way out, and so is a code whose links end at two different successors.
- Old sales are valued at the successor's margin. If the units that count toward a product's contribution come to more than zero and it has no margin, the run is refused.
- A warehouse's own margin comes before the general one. Two different margins or previous classes for one product are refused.
- A successor inherits its old codes' promotions. If it has no previous class, or was UNRATED, it inherits the best of theirs. So does one that was NEW or DEAD, if one of them was rated.
- Products that are new, dead, delisted, or off the shelf all year with no counted season aren't ranked, and add nothing to the warehouse's total. A product that earns nothing or loses money has 100% ahead of it.
- A product that wasn't on the shelf all year, and has no counted season, keeps its previous class, so the calendar doesn't make it S or revive it. It's UNRATED if it was DELISTED and no longer is, or was DEAD and a yearly peak revives it.
- Variation needs four ordinary weeks on the shelf, and more than zero units in one of them. Without that, a product keeps its X, Y or Z, or else is Z.
- The season test needs 25 of the last 52 four-week periods to have had seven days of stock in both years, counting only weeks that had stock in both.
- A season score under 70 is left blank if weeks that couldn't be compared sold over a fifth more than the busiest period that could, or if a peak was missed after quiet days on the shelf since the last sale.
- A peak is a week in the last 260 that sold two units or more, and stands out from its off season, which is from 7 to 42 weeks before it. It does if no more than two of those weeks had more than zero units, or if it sold at least 26 times the weekly rate of their days on the shelf, with any 13 weeks in a row set aside. It's a yearly peak if there was another 49 to 55 weeks earlier. An empty week stands in for a peak that was due in it. A stock-out of about half a year looks like an off season, so it may give a flat seller a yearly peak.
- The season score stands still from 26 weeks after a product's last sale, once it has two years of history.
- The season test leaves out promotion weeks, unless they hold nine tenths of the product's demand in either of the two years. For that, the empty days of promotion weeks are filled in at those weeks' joint rate, and the other empty days at the other weeks'. A kind of week with no day on the shelf that year has no demand. That line has no margin.
- A sale in a promotion week counts as a sign of life.
- A product that was NEW or UNRATED, or has no previous class, is NEW until it has had seven days on the shelf, over its whole history in that warehouse and under all of its codes. Those days have no margin.
- A product whose previous class is a rating or DEAD is never NEW, even if the supplied sales show under a week on the shelf. A DEAD one with no sale in the history stays DEAD.
- A value that's exactly on a boundary belongs to the higher side of it. A jump over two boundaries has to clear the margin at each.
- A margin can put a boundary out of reach: with 95% and a margin above 5, nothing falls to C. No distance is given to such a boundary.
- A DEAD product is given no distances, since a sale revives it.
- A previous class of DELISTED counts as UNRATED, though the report's `previous` column still shows it if the product has no class to inherit. An old code's is inherited as UNRATED.
- A delisted product's variation and season score are still printed.
- Two delisting dates in one week are the same delisting. Two different weeks, or a season whose `to` is before its `from`, are refused even for a code that isn't stocked.
- A joined season of over 52 weeks is refused even if it's long past or its product is delisted. The message names the current code.
- A warehouse's calendar rows replace the general ones of that code only, so a successor's don't hide its old codes' general seasons.
- If a season began before the counted year, only its weeks in that year count. One that's left out takes its sales and returns with it.
- Reasons say that no further season is given once the last one has finished. They name each week by its Monday.
- `days_until_dead` supposes that a product's seasons go on applying. Once they stop, its S and its wait depend on its score again.
