# Stock Classes by Warehouse
A Stet library, with a small command, that bands each warehouse's products by importance and steadiness of demand. Empty shelves and replaced codes don't make a good seller look dead. Each class comes with its reasons and its distance to the next boundary.

## Running it
    stet build
    tmp/main example/sales.csv example/margins.csv --through 2027-01-03 \
      --promotions example/promotions.csv --replacements example/replacements.csv > classes.csv

Pass that report to the next run as `--previous classes.csv`, and send the new one to another file. A class then changes only after clearing its boundary by `--margin` (2 points) or, for new and dead stock, `--margin-weeks` (1). `--help` lists the options that move the boundaries. The exit code is 1 for bad data, 2 for a bad option or an unreadable file, and 3 if the output was lost.

| CSV file, in UTF-8 | Columns |
|-|-|
| sales | `warehouse`, `product`, `week` (a date in it, as 2026-12-28), `units` (net of [returns](#returns)), `days_in_stock` (0 to 7) |
| margins | `product`, `margin` (pesos per unit), and optionally `warehouse` |
| promotions | `product`, `week`, and optionally `warehouse` |
| replacements | `old_code`, `new_code` |
| seasons | `product`, `from`, `to`, and optionally `warehouse`. See [The calendar](#the-calendar). |
| delistings | `product`, `week`, and optionally `warehouse` |

To use the library in another project, run `stet add DIR scope/stock_classes` there, and `import scope/stock_classes`. Add `Sales` rows to a `History`, and pass it to `classify`, as [example/library.stet](example/library.stet) does. The other files' rows go in its `Facts`. Like the command, it ignores spaces and tabs around every code, and its results have none.

## The classes
Measures cover the 52 weeks that end with `--through`, and only the days with stock. A product with seasons in [the calendar](#the-calendar) has its own year for contribution.

| Class | Meaning, with the default boundaries |
|-|-|
| A, B, C | Products are ranked by **contribution**, the margin earned in a full week on the shelf. A product is A while those ahead of it earn under 80% of the warehouse's total, B under 95%, and otherwise C. |
| X, Y, Z | The second letter is the **variation** of weekly demand (standard deviation over mean), without promotion weeks: X under 50%, Y under 100%, and otherwise Z. |
| S | In place of X, Y or Z, for a **season score** of 70 or more, or while the calendar's seasons apply. See [Seasons](#seasons). |
| NEW | It has been fewer than 13 weeks since it first reached the shelf, or it has had fewer than seven days on the shelf in its whole history. So goods that are stocked only a few days a year can stay NEW for several seasons. `--new-weeks 0` turns the seven days off too. |
| DEAD | It has had 26 weeks on the shelf with no sale, or 55 if it's S, and no [yearly peak](#yearly-peaks) is still due. |
| UNRATED | It wasn't on the shelf all year and has no counted season, and it has no earlier class to keep, or was DEAD and has a yearly peak due. |
| DELISTED | The calendar says so, whatever it was and even if it still sells. |

In the report, `share_next` is the class beyond the nearest boundary of `share_ahead`, and `share_distance` is how many points away that is, margin included. `variation` and `season_score` have the same pair. `days_until_rated` is the larger of the days of age and the days on the shelf that a NEW product still needs. `days_until_dead` counts days on the shelf with no sale. A blank means that a measure is unknown or doesn't apply.

## Replaced codes
An old code's rows count toward its successor, and a week that they share has the larger of their days in stock. But from the week of the current code's first sale in a warehouse, an old code's row there with no sale adds no days on the shelf. So unsold leftovers can't make a sold-out successor DEAD. Their returns still count.

## Returns
A row's `units` may be negative, down to -4,294,967,295. A code still has only one row a week.

**Contribution** is worked out after returns have come off the year's units, even those of a week with an empty shelf. With a counted season, that's the product's own year, and they come off its season weeks or its other weeks, whichever they fall in. Empty season days are filled in after that. If the year then comes to zero or less, contribution is 0.00 and no margin is needed. The reasons give the total of the negative rows that count, as in "420 units were returned".

**A week's units** are added over the product's codes. If that comes to zero or less, the week is 0 in variation, the season score and peaks.

**A sale** is a positive row under any code, whatever came back that week. It ends the quiet time before DEAD, and its week has at least one day on the shelf. A week with no sale and no days in stock is empty.

## The calendar
`--seasons` and `--delistings` give dates that planners already know. In each file, a code's rows for a warehouse replace its general rows there. A successor takes its old codes' seasons too, but never their delistings. The calendar isn't measured, so becoming S by it, and entering or leaving DELISTED, have no margin to clear. The first letter keeps its margin.

**A season** is one row, past or future, in whole weeks from the one that holds `from` to the one that holds `to`. Give a row for each year. Seasons that overlap or touch are joined. A product's seasons apply until more than 55 weeks have passed since the last one ended, and its reasons say when no further one is given. While they apply, it's S whenever it's rated, whatever its score, and has no season distance. It has S's wait before DEAD, which revives a DEAD product if its quiet days are fewer than that wait, less `--margin-weeks`. NEW is as usual.

**Its contribution** comes from its **counted season**: the latest finished one that was stocked, or else the running one, if that has been. A season is stocked if it had a sale or seven days on the shelf. One sale is enough, so a leftover that sells makes its season the counted one, even if the order never came. A season is finished once `--through` reaches its last week. The product's year is the 52 weeks that end with that season, leaving out any season that ended 49 weeks or more earlier. The season weeks of that year all count as full weeks, at their joint units per day on the shelf. Other weeks count only what they sold. Contribution is the margin on those units, divided by 52, so rosca that earns 18,000 pesos in two weeks has 346.15. With a counted season, a product is classed and ranked even after a year off the shelf. With none, its contribution and a year off the shelf work as for any other product.

**Seasons aren't for goods that sell all year with a peak,** since stock-outs outside a season aren't filled in. Such a product would lose contribution for every empty week outside its season. Leave it out of the calendar, and the season score will judge it.

**A delisting** makes a product DELISTED from its week on. It keeps its row, with a contribution of 0.00 and no rank or distances, and needs no margin. Its reasons give the week, and say if it was still on the shelf in the run's last week. A previous class of DELISTED counts as UNRATED.

**Refused as bad data** are a `to` before its `from`, a stocked product's joined season of over 52 weeks, and two different delisting weeks for one code and warehouse, or both general.

## Seasons
**The rule.** The season score says how much of the rise and fall in sales also came a year before, give or take three weeks, as Easter does. Sales are added up over every run of four weeks. Each quarter of the last 56 weeks is set beside the one from 49 to 55 weeks earlier that fits it best, and the score is how closely the two years agree. It's 0 if they agree better ten weeks out of step. Single peaks, trends, mild swings and stray sales score low. Empty weeks are left out, and so are promotions, unless they had nine tenths of a year's demand. For that, empty days are filled in, at one rate for promotion weeks and another for the rest.

**Its limit.** Sales can't always tell a season from luck. Two large orders that happen to be a year apart look like one, so a product that sells in a few lumps is sometimes S. Of made-up products that sell in one week in ten, that's 5% with three years of history and 11% with 90 weeks, or 16% and 18% if one week in ten is empty and one runs out early. A peak that moves by four to nine weeks may go either way, and so may one that's several times as high or as low as the last.

**The history that it needs.** A product needs two peaks and at least 77 weeks, or a little more if its season is broad. Supply three years if you can, which [yearly peaks](#yearly-peaks) and seasons of over a month need. It takes 114 weeks to hold the last two Easters when both are late. With too little history, or no stock at one of the peaks, the score may be blank, and a product is then S only if it was before. One that has had a single season can be DEAD before its second.

## Yearly peaks
One large order, or one poor year, can spoil a season score. So whatever its score, a product that had a peak two years running doesn't become DEAD until 55 weeks after the latest. The product isn't made S by that, and its reasons say "may be seasonal".

**The rule, and its limit.** A week that sold two units or more is a peak if no more than two weeks sold in its off season, which is from 7 to 42 weeks before it. So two other orders from one Easter to the next never spoil a peak, whatever their size, dates or days in stock. With three or more, sales can't tell a peak from a lump, and the week has to sell as much as half a year of that off season would, with any 13 weeks in a row set aside. If Holy Week goods get more large orders than that, put their seasons in [the calendar](#the-calendar).

**Coming back.** A yearly peak also revives a DEAD product, if its quiet days are fewer than that wait, less `--margin-weeks`. It's then rated, or UNRATED if it wasn't on the shelf all year. Dropping old weeks from the sales can make a lump pass for a yearly peak, and so revive a product with no new sale. Supply three years of history to make that less likely.

**A missed season.** If the shelf was empty in a week when a peak was due back, the 55 weeks start again from that week, for an S product too. Peaks on either side of a missed season count as two years running, if the history holds them both. They're looked for in the last five years. One empty week is enough, so real seasonal goods that have stopped also wait another year to be DEAD, even for one missing row.

**Its price.** Lumps pass for yearly peaks more often than for seasons. Of made-up products that sold in one week in ten and then stopped, 33% aren't yet DEAD after 32 weeks, 18% after 45 and none after 55. If one week in ten is also empty, even after they stop, 63% aren't DEAD after 66 weeks, since any empty week could have hidden a lump.

## Limits to plan for
- **A week with stock and no sale needs a row.** A missing row counts as an empty shelf, so without those rows, dead stock looks like a sold-out good seller.
- **Give days in stock for goods that pass straight through.** A sale with 0 days counts as one day, so their contribution is seven times too high.
- **A row that matches nothing is ignored, with no warning.** Case matters in a code, and so does a no-break space. If an optional `warehouse` column has another name, its rows hold everywhere.
- **Linking a sold-out code to one that hasn't sold yet can make it DEAD.** In a chain of replacements, only the current code's first sale sets leftovers aside, so until then the oldest code's unsold stock counts again. Leave out the oldest code's unsold rows, or hold the link back until the new code sells.
- **A stock-out that hides a small promotion can make a product S.** An empty promotion week is filled in at the joint rate of that year's promotion weeks, which can lift the promotions to nine tenths of the demand.
- **Take an old code's seasons out of the calendar if its successor sells all year.** Otherwise the successor may be ranked on the old season.
- **Give one row for two seasons that end within three weeks of each other,** or the later one drops out of the year when the earlier one ends.
- **Put odd seasons in the calendar.** Goods with two peaks a year, peaks of changing length or promoted peaks may move in and out of S. An Easter order that's 56 weeks after the last isn't a yearly peak.
- **Check by hand after a stock-out of months.** One of about half a year can give a flat seller a yearly peak. Returns, or one last unsold day, can take a good seller to C while it's off the shelf.
- **Run the report at least once a year.** A DEAD product that sold again stays DEAD if it has since had a year off the shelf.

## What's proved
These rules are proved of the library, for calls that return. They take some things as given, which are [only tested](#whats-only-tested): the week that a date falls in, a product's age, the formulas for variation and the season score, and finding peaks and their waits. So are the letters of a first rating, the reasons, taking the spaces off codes, and reading and printing the files.
- **One class each.** Every product with a row up to `--through` gets exactly one class in that warehouse, under its current code, and nothing else gets one.
- **Replaced codes.** A code counts as the one at the end of its chain of replacements, so linked codes are one product and unlinked codes stay apart. Every circle is refused, and so is a code with two successors. No other links are.
- **Sales count once.** A product's units for the year are those of its rows under all of its codes, each taken once, with the negative ones taken off. Unless it's delisted or has a counted season, its contribution is those units per seven days on the shelf, at the margin that was supplied for it, to the nearest centavo, or 0.00 if they come to zero or less. A second row for the same code and week is refused, up to `--through`.
- **Returns.** A week's units are what its rows come to, or 0 if that's less, so a negative row never adds to it. A product with no positive row earns 0.00, whatever its margin, and if it was DEAD, it stays so unless it's delisted. The returns that are found for a year, or for a counted season's year, are the total of its negative rows. That peaks see a week of net returns as 0 is only tested.
- **Empty weeks.** A week's days on the shelf are the most that any of its rows shows. A positive row shows one at least, and an old code's row with no sale shows none from the week of the current code's first sale there. No product becomes DEAD without `--dead-weeks` of those days since its last sale. Contribution counts only those days too, except outside the seasons of a product with a counted season. Variation uses only the year's weeks on the shelf that weren't promoted. The season test pairs only weeks that both had stock, but that the rest of the score ignores empty weeks is only tested, as is filling them in for the promotions' nine tenths.
- **The margin.** A product's previous class is the one in the supplied report, or the best that it inherits, and it's a rating if any of its codes had one. That class changes only after a measure has cleared the margin. Revival by a yearly peak or by the calendar's wait counts as that. There's no margin to clear when a product leaves UNRATED, becomes S by the calendar, or enters or leaves DELISTED.
- **A second run.** The same measures never change a class twice, or move a product into or out of the ranking. That a second run on the same sales finds the same measures is only tested.
- **Launches.** Unless `--new-weeks` is 0, a product that was NEW, UNRATED or DELISTED, or has no previous class, isn't rated or ranked with fewer than seven days on the shelf in its whole history. If it isn't delisted, and was on the shelf in the last year or has a counted season, it's NEW for just as long as it lacks those days or the age.
- **Recent sellers.** With the default boundaries, a product isn't DEAD if any of its codes has a positive row there in the last 25 weeks, whatever was returned. With other boundaries, that's `--dead-weeks` less `--margin-weeks`, up to a year.
- **Seasonal products.** A seasonal product that has ever sold isn't DEAD in under 55 quiet weeks, or any longer wait that was found for a missed season. Seasonal means that its calendar seasons apply, its score clears the margin, or it was S and its score is blank. It must have been on the shelf in the last year, or have a counted season. If it was already DEAD, take `--margin-weeks` off the wait.
- **Yearly peaks.** Whatever its score, no product becomes DEAD before the wait for its yearly peak is over, or stays DEAD with more than `--margin-weeks` of it left. That's only if the peak is found, which is only tested, and has [a limit](#yearly-peaks).
- **The calendar's seasons.** A product's seasons are just the weeks of its codes' rows for that warehouse, joined, and they apply until more than 55 weeks after the last one ends. While they do, it's S if it's ranked, and has no season distance. Its counted season, its year and its contribution are as described above, to the nearest centavo. Once a stocked season has ended, later runs find the same year, and so the same contribution, until another stocked one ends. That's while the seasons apply, the product isn't delisted, and its calendar, its margin and its earlier weeks' sales, returns and days on the shelf stay as they were.
- **Delistings.** A product is DELISTED just when its current code's delisting for that warehouse has begun. It then has 0.00, no distances and no rank, so it's in no other product's rank or share.
- **No calendar rows.** A product with none under any code has no seasons and no delisting.
- **Ranks.** A product is ranked just when it's rated, and was on the shelf in the last year or has a counted season. Its rank is one more than the number of ranked products in its warehouse that earn more. Its share ahead is their part of the warehouse's total, rounded down, with losses counted as 0. So none ranks behind one that earns less, and ties share a place.
- **Distances.** For a rated or new product, a move of one measure that's shorter than its distance keeps the class, and one that just crosses that boundary changes it. For a NEW product that's short of its seven days, that's so if it's on the shelf from now on. Each distance supposes that nothing else moves. So `days_until_dead` isn't a forecast: an S product that stops selling can lose its score, or its calendar seasons can run out, and it's then DEAD sooner.
- **Refusals.** A run is refused for a missing margin only if a product needs one and has none, and for two different margins or previous classes only if it was given them. The calendar's three kinds of bad data are always refused, and nothing else in it is. The refusal of a contribution that's too large is only tested.

## What's only tested
Variation, the season score and the classes are compared with a slow model on made-up histories, for first runs and for later ones under any policy. That's what checks a product's age, and the boundaries of a first run. The model's season score uses the same formula as the library, so it catches a slip, and not a bad rule.

Made-up seasons of any date, up to 13 weeks long, are run in every week, to see that they stay S and die on the day that was given. With two years of history, those that NOTES.md calls clear are also S in every first run through noise and scattered empty weeks, and the others aren't DEAD while a peak is due. Holy Week goods are run on real Easters up to 2099, with long empty stretches, peaks of any height, one other burst of orders a year and missed Easters too, to see that they're never DEAD after their second. For 53 weeks after an Easter, that's also tested with any previous class, on the shelf or off it. Others have two more selling weeks a year, of any size, dates and days, on a shelf that's anything from full to empty. A season that was out of stock has one more year, and products that sold all year with no stock-out are DEAD on time. Peaks that are out of step, and mild noise, are never S, and lumpy demand may not become S, or outlive its 26 weeks, much more often than it does today.

Runs with made-up calendars are compared with the model too. They also check that changing a delisted product's sales changes nothing for the others, and that a product with no rows is measured as it is with no calendar. Seasons of up to seven weeks are run on real Easters up to 2099, with empty weeks, missed years and a few leftover days, to see that contribution stands still between them.

Runs with made-up returns are compared with the model as well, and in any order of rows. Beside the same sales with their negative rows changed to 0, they have the same days on the shelf and quiet time, and never earn or lose more. Other runs get the same report after changing the days of old codes' leftovers, or putting spaces around every input's codes.

The reasons, the CSV files and the command have example tests, and a report is read back with made-up codes. Nothing has been tried on real sales.

All the data is held in memory. 20,000 products in 8 warehouses over two years (17 million rows) took 13 seconds and 2.3 GB. 300,000 seasons add about a second, and so do returns in one row in twenty. Returns in every row add about five seconds and 1.6 GB.
