# Notes

## Open questions about the spec
- **Is "the supplied margin" a margin around the class boundaries?** It's taken to be one, and not the profit margin. It has a size in percentage points, and one in weeks for the tests of new and dead stock.
- **Should a product that's only stocked in its season be ranked as if it sold all year?** Today it is. Its empty weeks can't count as weeks without demand, and the data doesn't say which of them were planned.
- **Do promotions earn less per unit?** There's one margin for a product, so promotion sales count toward contribution at that margin.

## Rules that must always hold
1. Every stocked product has exactly one class in each warehouse.
2. A week with nothing on the shelf never counts as a week without demand.
3. A sale under a replaced code counts once, toward its successor.
4. A class changes only after clearing the supplied margin.
5. A product that has sold lately is never called dead.
6. A product never ranks behind one that earns less, and products that earn the same rank the same.
7. The distance to the next boundary is how far the measure really has to move.

## Other rules
- A product is stocked in a warehouse if it has any row there up to `--through`. One that's only in the previous report is dropped.
- Weeks run from Monday to Sunday, and the week that holds `--through` counts in full. Later rows are ignored.
- A week with no row counts as an empty shelf, so a week with stock and no sales needs a row.
- A week with sales but no days in stock counts as one day.
- When an old and a new code share a week, their units are added, and the larger of their days in stock is used.
- Units are whole numbers from 0 to 4,294,967,295, so a week of net returns is refused. Margins have at most two decimals, and may be negative.
- Codes are compared exactly, apart from spaces around them, and are printed as given. Import them into a spreadsheet as text.
- Replacements hold in every warehouse, one unit for one. A circle, or a code with two different successors, is refused.
- Old sales are valued at the successor's margin. If a product sold in the last year and has no margin, the run is refused.
- A warehouse's own margin comes before the general one. Two different margins or previous classes for one product are refused.
- A successor inherits its old codes' promotions. If it has no previous class, or was UNRATED, it inherits the best of theirs.
- Products that are new, dead or off the shelf all year aren't ranked, and add nothing to the warehouse's total. A product that earns nothing or loses money has 100% ahead of it.
- A product that wasn't on the shelf all year keeps its previous class.
- Variation needs four ordinary weeks on the shelf, and a sale in one of them. Without that, a product keeps its X, Y or Z, or else is Z.
- The season test needs seven of the 13 periods, and the busiest one, to have had seven days of stock in both years. Without that, a product is S only if it was before, so with one year of data, a seasonal product that stays on the shelf can be DEAD. Its reasons then say that the season wasn't tested.
- The season test leaves out promotion weeks, unless they hold nine tenths of the product's sales.
- A sale in a promotion week counts as a sign of life.
- A product that has been rated or dead is never NEW again, and a DEAD one with no sale in the history stays DEAD.
- A value that's exactly on a boundary belongs to the higher side of it. A jump over two boundaries has to clear the margin at each.
- A margin can put a boundary out of reach: with 95% and a margin above 5, nothing falls to C. No distance is given to such a boundary.
- A DEAD product is given no distances, since a sale revives it.
