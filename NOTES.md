# Notes

## Rules that must always hold
1. Every stocked product has exactly one class in each warehouse.
2. A week with nothing on the shelf never counts as a week without demand. The one exception is in the contribution of a product with a counted season, where weeks outside its seasons count only what they sold.
3. A sale under a replaced code counts once, toward its successor. From the current code's first sale in a warehouse, an old code's unsold stock there never counts against the product.
4. A class changes only after clearing the supplied margin. Becoming S by the calendar, and entering or leaving DELISTED, have no boundary to clear.
5. A product that has sold lately, under any of its codes and whatever came back, is never called dead. A return never counts as a sale.
6. A product never ranks behind one that earns less, and products that earn the same rank the same.
7. The distance to the next boundary is how far the measure really has to move.
8. A product that sold well at two Easters running isn't DEAD while its next is due, however seldom the report is run, apart from the margin at the end of that wait. The limit is two other selling weeks in the year before each of those Easters, whatever their size, dates or days in stock. With three or more, that Easter has to be a peak by its size, as defined below, and may be taken for a lump.
9. A clear season doesn't come and go with the week in which the report is run. S needn't outlast an odd year. A season is clear if all of these hold:
   - It has one peak a year, of the same length each year, whose weeks aren't promoted.
   - It has two years of history and two whole peaks, of 1 to 13 weeks, each 49 to 55 weeks after the last.
   - A peak week sells in the hundreds, and at least 10 times the usual, or 15 times if the peak is a single week.
   - Of two peaks running, the higher is at most twice the lower. For peaks of 6 to 10 weeks that's 1.75 times, and for 11 to 13 it's 1.5.
   - Noise then moves a week's sales by a quarter at most. The peaks are fully stocked, and of the other weeks, up to about one in ten is empty and one in ten runs out early.
10. Unless `--new-weeks` is 0, no product gets its first rating on less than a week on the shelf.
11. Running again on the same sales, with the new report as the previous one, changes no class.
12. While a product's seasons apply, its contribution doesn't move between the end of one stocked season and the end of the next, wherever Easter falls.
13. A delisted product's sales never change another product's class, apart from counting toward its successor.

## Other rules
These are the ones that neither SPEC.md nor README.md gives.

### Inputs
- Weeks run from Monday to Sunday, and the week that holds `--through` counts in full. Later rows are ignored.
- Units are whole numbers from -4,294,967,295 to 4,294,967,295. Margins have at most two decimals, and may be negative.
- Codes are printed without the spaces and tabs around them, and a code of nothing else is refused as blank, in the library too. Import them into a spreadsheet as text.
- Replacements hold in every warehouse, one unit for one.
- All of a product's sales, even old codes' and promotions', earn its current code's margin, and a warehouse's own margin comes before the general one. A run is refused if a needed margin is missing, or a product has two different margins or previous classes.

### Classes
- A value that's exactly on a boundary belongs to the higher side of it. A jump over two boundaries has to clear the margin at each.
- A margin can put a boundary out of reach: with 95% and a margin above 5, nothing falls to C. No distance is given to such a boundary.
- A product that earns nothing or loses money has 100% ahead of it.
- Variation needs four ordinary weeks on the shelf, and more than zero units in one of them. Without that, a product keeps its X, Y or Z, or else is Z.
- A successor inherits its old codes' promotions. If it has no previous class, or was UNRATED, it inherits the best of theirs. So does one that was NEW or DEAD, if one of them was rated.
- A previous class of DELISTED counts as UNRATED, and is inherited as that. The report's `previous` column still shows it if the product has no class to inherit.
- A launch's seven days are counted in that warehouse, under all of its codes, and have no margin. A product whose previous class is a rating or DEAD is never NEW.
- A DEAD product is given no distances, since a sale revives it, even one in a promotion week. With no sale in the history, it stays DEAD. A yearly peak or the calendar's wait revives it too, if its quiet days are fewer than that wait, less `--margin-weeks`.
- A product that was off the shelf all year, with no counted season, keeps its previous class, so the calendar doesn't make it S or revive it. If it was DEAD and a yearly peak revives it, it's UNRATED.

### The season score and peaks
- Sales are added up over every run of four weeks. Each quarter of the last 56 weeks is set beside the one from 49 to 55 weeks earlier that fits it best, and the score is how closely the two years agree. It's 0 if they agree better ten weeks out of step. A peak that moves by four to nine weeks, or is several times as high or as low as the last, may go either way.
- The score needs 25 of the last 52 four-week periods to have had seven days of stock in both years, counting only weeks that had stock in both. A broad season needs a little more than 77 weeks of history, and one of over a month needs three years.
- A score under 70 is left blank if weeks that couldn't be compared sold over a fifth more than the busiest period that could, or if a peak was missed after quiet days on the shelf since the last sale. That 70 is fixed, and `--season-score` doesn't move it.
- The score stands still from 26 weeks after a product's last sale, once it has two years of history.
- Promotion weeks count if they reach their nine tenths in either of the two years, and that line has no margin. For it, the empty days of promotion weeks and of other weeks are filled in, each kind at its own joint rate. A kind with no day on the shelf that year has no demand.
- A peak is a week in the last 260 that sold two units or more, and stands out from its off season, which is from 7 to 42 weeks before it. It does if no more than two of those weeks had more than zero units, or if it sold at least 26 times the weekly rate of their days on the shelf, with any 13 weeks in a row set aside.
- A peak is yearly if there was another 49 to 55 weeks earlier. An empty week stands in for a peak that was due in it, so peaks on either side of a missed season count as two years running.

### The calendar
- A season runs from the week that holds `from` to the one that holds `to`, may be in the future, and is finished once `--through` reaches its last week.
- Seasons don't change when a product is NEW, or the margin of its first letter.
- A warehouse's rows replace the general ones of that code only, so a successor's don't hide its old codes' general seasons.
- If a season began before the counted year, only its weeks in that year count. One that's left out takes its sales and returns with it. Whether the year comes to zero or less is judged after its empty days are filled in.
- Two delisting dates in one week are the same delisting. Two different weeks, or a backward season, are refused even for a code that isn't stocked. A season that's too long is refused even if it's long past or its product is delisted, and the message names the current code.
- A delisted product's variation and season score are still printed.

### Reasons
- They give the total of the negative rows in the year that contribution comes from, whatever the class, and even if those weeks still sold. A delisted product has no such year.
- They say that no further season is given once the last one has finished. They give a delisting's week, and say if the product was still on the shelf in the run's last week. They name each week by its Monday.
