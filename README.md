# Stock Classes by Warehouse
This program helps a retailer's planners decide how closely to manage each product in each warehouse. It reads weekly sales and margins, and gives every product a class that says how much it earns and how steady its demand is. An empty shelf or a change of product code doesn't make a good seller look dead. Each class comes with its reasons, and with how far it is from changing.

It's a Stet library, with a small command that reads and writes CSV.

## A first report
Run these in the project's folder.

    stet build
    tmp/main example/sales.csv example/margins.csv --through 2027-01-03 \
      --promotions example/promotions.csv --replacements example/replacements.csv > tmp/classes.csv
    cut -d, -f1-3,5-10 tmp/classes.csv

The last command shows some of the report's columns:

    warehouse,product,class,rank,contribution,share_ahead,share_next,share_distance,variation
    GDL,ACEITE-1L,AX,1,3070.45,0.00,BX,82.00,6.68
    GDL,CAFE-180G,AX,2,2545.50,35.03,BX,46.97,11.72
    GDL,PANTALLA-43,AX,3,2167.14,64.08,BX,17.92,25.15
    GDL,SIDRA,BS,4,722.62,88.81,CS,8.19,323.30
    GDL,TALADRO,CZ,5,257.86,97.05,BZ,4.05,205.80
    GDL,DVD-R,DEAD,,0.29,,,,519.62
    GDL,SALSA-MACHA,NEW,,384.75,,,,
    MTY,TALADRO,AX,1,8590.71,0.00,BX,82.00,9.35
    MTY,ACEITE-1L,BY,2,598.39,93.48,CY,3.52,65.20

- ACEITE-1L is the top earner in GDL, at 3,070.45 pesos for a full week on the shelf, so it's an A. Its demand varies by only 6.68%, so it's an X. It has been out of stock for four weeks, and that doesn't count against it.
- SIDRA's demand varies a lot, but its peak came back a year later, so it's an S, for seasonal.
- TALADRO is a C in GDL, where the products ahead of it earn 97.05% of the total. If that fell by more than 4.05 points, it would become BZ. In MTY it's an A, since each warehouse is ranked by itself.

The report's last column gives the reasons in words. These are ACEITE-1L's in GDL:

    ranks 1, behind 0.00% of contribution | weekly demand varies by 6.68% | judged on 66 days in stock | off the shelf for the last 4 weeks

`variation` and `season_score` each have a next class and a distance too. `days_until_dead` counts days on the shelf with no sale. `days_until_rated` is what a NEW product still needs, in days of age or days on the shelf, whichever is more. A blank means that a measure is unknown or doesn't apply.

## Running it on your own data
The files are CSV in UTF-8, and only the first two are required. Spaces and tabs around a code are ignored. Supply three years of sales if you can, so that seasons can be found.

| File | Columns |
|-|-|
| sales | `warehouse`, `product`, `week` (a date in it, as 2026-12-28), `units` (net of returns), `days_in_stock` (0 to 7) |
| margins | `product`, `margin` (pesos per unit), and optionally `warehouse` |
| `--promotions` | `product`, `week`, and optionally `warehouse` |
| `--replacements` | `old_code`, `new_code` |
| `--seasons` | `product`, `from`, `to`, and optionally `warehouse` |
| `--delistings` | `product`, `week`, and optionally `warehouse` |
| `--previous` | the last run's report, which must be another file than the new one |

`--help` lists the options that move the boundaries between classes. The exit code is 1 for bad data, 2 for a bad option or an unreadable file, and 3 if the report couldn't be written.

To use the library in another project, run `stet add DIR scope/stock_classes` there, and `import scope/stock_classes`. Add `Sales` rows to a `History`, put the other files' rows in a `Facts`, and pass both to `classify`, as [example/library.stet](example/library.stet) does.

## The everyday rules
A product is measured over the 52 weeks that end with `--through`, and only on the days when it was in stock. These are the classes, with the default boundaries.

| Class | Meaning |
|-|-|
| A, B, C | Products are ranked by **contribution**, the margin earned in a full week on the shelf. A product is A while those ahead of it earn under 80% of the warehouse's total, B under 95%, and otherwise C. |
| X, Y, Z | The second letter is the **variation** of weekly demand (standard deviation over mean), without promotion weeks. It's X under 50%, Y under 100%, and otherwise Z. |
| S | This replaces X, Y or Z if the [season score](#the-season-score) is 70 or more, or while the [calendar's seasons](#the-calendar) apply. |
| NEW | It first reached the shelf fewer than 13 weeks ago, or has had fewer than seven days on the shelf in all. `--new-weeks 0` turns off both tests. |
| DEAD | It has had 26 weeks on the shelf with no sale, or 55 if it's S, and no [yearly peak](#yearly-peaks) is still due. |
| UNRATED | It was off the shelf all year, and has no earlier class to keep. |
| DELISTED | The planners have delisted it, even if it still sells. |

**Classes don't flip back and forth.** With `--previous`, a class changes only after clearing its boundary by `--margin` (2 points) or, for new and dead stock, `--margin-weeks` (1 week). That margin has nothing to do with the profit margin, and the report's distances include it.

**A replaced code counts toward its successor.** A week that they share has the units of both, and the larger of their days in stock. From the week of the current code's first sale in a warehouse, an old code's unsold stock there is only leftovers, and adds no days on the shelf.

**A sale is any positive row,** whatever came back that week, and its week has at least one day on the shelf. A week with no sale and no days in stock is empty.

**Returns are negative units.** They come off the year's units, even if the shelf was empty or they were leftovers. If the year comes to zero or less, the contribution is 0.00 and no margin is needed. A week whose rows come to less than zero counts as 0 in variation, the season score and peaks.

## Limits to plan for
- **A week with stock and no sale needs a row.** A missing row counts as an empty shelf, so without those rows, dead stock looks like a sold-out good seller.
- **Give days in stock for goods that pass straight through.** With 0 days in each row, their contribution is seven times too high.
- **A row that matches nothing is ignored, with no warning.** Case matters in a code, and so does a no-break space. If an optional `warehouse` column has another name, its rows hold everywhere.
- **Linking a sold-out code to one that hasn't sold yet can make it DEAD.** In a chain, only the current code's first sale sets leftovers aside, so the oldest code's unsold stock counts again. Leave out the oldest code's unsold rows, or hold the link back until the new code sells.
- **A stock-out that hides a small promotion can make a product S.** An empty promotion week is filled in at the joint rate of that year's promotion weeks, which can lift the promotions to [nine tenths of the demand](#the-season-score).
- **Check by hand after a stock-out of months.** One of about half a year can give a flat seller a yearly peak. Returns, or one last unsold day, can take a good seller to C while it's off the shelf.
- **Put odd seasons in the calendar.** Goods with two peaks a year, peaks of changing length or promoted peaks may move in and out of S. Holy Week goods may be DEAD before Easter if they sell in three or more weeks of their off season, or if an order comes 56 weeks after the last.
- **Leave goods that sell all year out of the calendar,** even if they have a peak, or they lose contribution for every empty week outside their season. Take out an old code's seasons too if its successor sells all year, or it may be ranked on the old season.
- **Give one row for two seasons that end within three weeks of each other,** or the later one drops out of the year when the earlier one ends.
- **Goods that are stocked only a few days a year can stay NEW** for several seasons, and goods that have had a single season can be DEAD before their second.
- **`days_until_dead` isn't a forecast.** An S product that stops selling can lose its score, or its calendar seasons can run out, and it's then DEAD sooner.
- **Run the report at least once a year.** A DEAD product that sold again stays DEAD if it has since had a year off the shelf.
- **All the data is held in memory.** Two years of 20,000 products in 8 warehouses (17 million rows) take about 12 seconds and 2.3 GB.

## Fine points
[NOTES.md](NOTES.md) has the exact definitions, and the smaller rules.

### The season score
The score says, from 0 to 100, how much of the rise and fall in sales also came a year before, give or take three weeks, as Easter does. Single peaks, trends, mild swings and stray sales score low. Empty weeks are left out. So are promotion weeks, unless they had nine tenths of a year's demand.

A score needs two peaks and at least 77 weeks of history, or 114 weeks to hold two late Easters. With too little history, or no stock at one of the peaks, it may be blank, and the product is then S only if it was before.

Sales can't always tell a season from luck, since two large orders a year apart look like one. Of made-up products that sell in one week in ten, 5% are S with three years of history and 11% with 90 weeks. With scattered stock-outs, that's 16% and 18%.

### Yearly peaks
One large order, or one poor year, can spoil a season score. So a product that had a peak two years running doesn't become DEAD until 55 weeks after the latest, whatever its score. That doesn't make it S, and its reasons say "may be seasonal". If the shelf was empty in a week when a peak was due back, the 55 weeks start again from that week, for an S product too. One missing row is enough for that.

The price is that lumps can pass for yearly peaks. Of made-up products that sold in one week in ten and then stopped, 33% aren't yet DEAD after 32 weeks, 18% after 45 and none after 55. If one week in ten is also empty, 63% aren't DEAD after 66 weeks. Dropping old weeks from the sales can make a lump pass for a peak too, and so revive a product with no new sale.

### The calendar
`--seasons` and `--delistings` give dates that planners already know. A code's rows for a warehouse replace its general rows there. A successor takes its old codes' seasons, but never their delistings.

**A season** runs in whole weeks, and needs a row for each year. Seasons that overlap or touch are joined. They apply until more than 55 weeks have passed since the last one ended.

**The counted season** gives such a product its contribution, in place of its rate while in stock. It's the latest finished season that was stocked, or else the running one if that has been. A season is stocked if it had seven days on the shelf or a sale, even of one leftover. With a counted season, a product is classed and ranked even after a year off the shelf.

**The product's own year** is the 52 weeks that end with the counted season, leaving out any season that ended 49 weeks or more earlier. Returns come off the weeks that they fall in. The season weeks then all count as full, at their joint units per day on the shelf, and other weeks count only what they sold. Contribution is the margin on those units, divided by 52, so rosca that earns 18,000 pesos in two weeks has 346.15.

**A delisted product** keeps its row from the week of its delisting on, with a contribution of 0.00 and no rank or distances. It needs no margin.

**The calendar is refused** for a `to` before its `from`, a stocked product's joined season of over 52 weeks, or two different delisting weeks for one code and place.

## What's proved
These rules are proved of the library for all inputs, for calls that return. They take as given what's [only tested](#whats-only-tested). [src/proved.stet](src/proved.stet) has the same headings, and leads to each one's claims.

- **One class each.** Every product with a row up to `--through` gets exactly one class in that warehouse, under its current code, and nothing else gets one.
- **Replaced codes.** A code counts as the one at the end of its chain, and unlinked codes stay apart. Every circle is refused, and so is a code with two successors. No other links are.
- **Sales count once.** A product's units for the year are those of its rows under all of its codes, each taken once. Its contribution follows the rules above, to the nearest centavo. A second row for the same code and week is refused, up to `--through`.
- **Returns.** A negative row never adds to a week's units. A product with no positive row earns 0.00, and if it was DEAD, it stays so unless it's delisted. The returns that are found for a year are the total of its negative rows.
- **Empty weeks.** A week's days on the shelf follow the rules above, and no product becomes DEAD without `--dead-weeks` of them since its last sale. Contribution counts only those days, except outside the seasons of a product with a counted season. Variation uses only weeks on the shelf that weren't promoted, and the season score pairs only weeks that both had stock.
- **The margin.** A product's previous class is its own in the supplied report, or the best that it inherits, and it's a rating (such as AX) if any of its codes had one. That class changes only after a measure has cleared the margin. There's none to clear when a product leaves UNRATED, becomes S by the calendar, or enters or leaves DELISTED.
- **A second run.** The same measures never change a class twice, or move a product into or out of the ranking.
- **Launches.** Unless `--new-weeks` is 0, no product gets its first rating or rank with fewer than seven days on the shelf. A launch is NEW for just as long as it lacks those days or the age, unless it's delisted, or was off the shelf all year with no counted season.
- **Recent sellers.** A product isn't DEAD if any of its codes has a positive row there in the last 25 weeks. With other options, that's `--dead-weeks` less `--margin-weeks`, up to a year.
- **Seasonal products.** One that has ever sold isn't DEAD in under 55 quiet weeks, or any longer wait that was found for a missed season, less `--margin-weeks` if it was DEAD already. Seasonal means that its calendar seasons apply, its score clears the margin, or it was S and its score is blank. It must have been on the shelf in the last year, or have a counted season.
- **Yearly peaks.** Once a yearly peak is found, no product becomes DEAD before the wait for it is over, or stays DEAD with more than `--margin-weeks` of it left.
- **The calendar's seasons.** A product's seasons, its counted season and its year follow the rules above. While the seasons apply, it's S if it's ranked, and has no season distance. Its contribution stands still from the end of one stocked season to the end of the next, so long as the seasons apply, it isn't delisted, and its calendar, its margin and its earlier weeks stay as they were.
- **Delistings.** A product is DELISTED just when its current code's delisting has begun. It then has 0.00 and no distances, and is in no product's rank or share.
- **No calendar rows.** A product with none under any code has no seasons and no delisting.
- **Ranks.** A product is ranked just when it's rated, and was on the shelf in the last year or has a counted season. Its rank is one more than the number of ranked products in its warehouse that earn more. Its share ahead is their part of the total, rounded down, with losses counted as 0.
- **Distances.** For a rated or new product, a move of one measure that's shorter than its distance keeps the class, and one that just crosses the boundary changes it. That supposes that nothing else moves, and that a NEW product that's short of its seven days is on the shelf from now on.
- **Refusals.** A run is refused for a missing margin only if a product needs one, and for two different margins or previous classes only if it was given them. The calendar is refused for just the three faults above.

## What's only tested
Nothing has been tried on real sales. `stet test --scripts` runs the tests, and `stet prove` runs the proofs.

- **The measures and the first class.** A product's age, the formulas for variation and the season score, finding peaks and their waits, and the letters of a first rating are compared with a slow model, on made-up histories with returns and calendars. That also checks how empty weeks and returns bear on peaks, the score and the promotions' nine tenths. The model uses the same season formula as the library, so it catches a slip, and not a bad rule. These tests are in src/model/.
- **What mustn't change a report.** The same histories are run a second time, with their rows in another order, with spaces around their codes, and with other days for their leftovers. They also check that returns never make a product earn more or look more alive, that a delisted product's sales don't affect the others, and that a calendar doesn't change the measures of a product with no rows in it.
- **Seasons, week after week.** Made-up seasons that NOTES.md calls clear stay S through noise and empty weeks, and are DEAD on time once they stop. Holy Week goods are run on real Easters up to 2099, with stock-outs and other orders, and aren't DEAD while an Easter is due. Peaks that are out of step, and mild noise, are never S. The rates given above for lumps may not grow by much. These tests are in src/seasons/.
- **The rest has example tests.** That's the week that a date falls in, the reasons, the refusal of a contribution that's too large to count, the CSV files and the command.
