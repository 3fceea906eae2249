# Reviews
Each is as it was written. Since then, these have been mended: the first review's bugs 1 and 3 and its questions 2 and 5, and the second's bugs 1 and 2 and its question 1. The owner has settled that the rest stay as they are.

## 2027-01-09, at 4cbd8df
**Tried, with nothing found:** about 80 odd files and options (byte order marks, line ends, quotes, ragged rows, repeats, other encodings, extreme numbers and dates), a pipe and a full disk. 3,000 clear seasons with returns and empty weeks were S in each of 8 runs. Their report's classes and measures were the same on a second run, and with the rows shuffled and split between two codes. 3,000 other products were stopped and run weekly for 64 weeks: no trend or step was S, and no DEAD one came back. 46 million rows (2.2 GB) took 29 seconds and 8 GB.

The cases below are in GDL, with a margin of 10 pesos, no previous class, the default options and `--through 2027-01-03`, unless they say otherwise. Weeks are given by their Mondays, and have seven days in stock unless they say otherwise. CAFE, where it's named, sells 100 in every week from 2024-01-01.

### Bugs, worst first
**1. Two other orders in a year make Holy Week goods DEAD before their next Easter.**
- **Input:** PALMA has a row in every week from 2024-01-01. It sells 500 in each of 2024-03-18, 2024-03-25, 2025-04-07, 2025-04-14, 2026-03-23 and 2026-03-30, and 1,000 in each of 2025-07-07 and 2025-11-17. Its other weeks are 0.
- **Right answer:** rated, and not DEAD. It sold well at three Easters running and its next is due, which is rule 8 in NOTES.md. NOTES.md's definition of a peak leaves its 2026 Easter out, but rule 8 has no such exception. With either order alone, even one of 20,000, it's never DEAD.
- **What it did:** DEAD, "no sale in its last 273 days on the shelf", also if it was AS. Run each Sunday with the last report, it's DEAD in all 23 runs from 2026-10-11 to 2027-03-14, just when Easter's stock would be ordered.

**2. A long stock-out gives a flat seller a yearly peak, and keeps it from being DEAD.**
- **Input:** ARROZ has a row in every week from 2025-01-06. It has no stock and no sales from 2025-07-07 to 2025-12-29. It sells 100 in every other week up to 2026-06-01, and 0 after that.
- **Right answer:** DEAD, after 210 days on the shelf with no sale, as it is without the stock-out. No week sold more than its usual 100, so none "sold as much as half a year of its off season would", which is README.md's peak.
- **What it did:** AZ, rank 1, with `days_until_dead` 168 and the reason "may be seasonal, as its peak came in an earlier year too". Through 2026-05-31 it gives that reason beside a variation of 0.00. A stock-out of 23 weeks from that date is enough, and 22 isn't. Supplying 2024 too makes it DEAD, unless that year had the same stock-out.

**3. The library doesn't ignore spaces around a code, so a replaced code can be DEAD.**
- **Input:** a library caller gives `Replacement { old_code: "VIEJA ", new_code: "CAFE" }`, with a trailing space. "VIEJA" sells 100 a week from 2026-01-05 to 2026-06-01 and then 0, and "CAFE" sells 100 a week from 2026-06-08. Both have margins.
- **Right answer:** one product, CAFE. NOTES.md says that "codes are compared exactly, apart from spaces around them", and doesn't limit that to the command, which does ignore them.
- **What it did:** two products, with no error. CAFE is AX, and VIEJA is DEAD with 423.08.

### For the owner to decide
These follow the written rules, or the rules leave them open, but each could hurt a planner.
1. **Two seasons that end within three weeks of each other hide the later one,** as Christmas and Reyes could. Beside CAFE, JUG has one-week seasons in 2025-12-15, 2025-12-29, 2026-12-14 and 2026-12-28, and rows only in the first three, of 100, 5,000 and 100. It was AS. Through 2026-12-13 it's AS with 980.77. A week later, just before its big season, it's CS with 19.23, since last year's is left out by the 49-week rule. No reason says so.
2. **One leftover day can replace a whole season.** Beside CAFE, PINO has seasons of 2025-11-10 to 2025-12-21 and 2026-11-09 to 2026-12-20, and sold 2,000 a week through the first. With no stock in the second, it's AS with 2307.69. With one day of stock in it and no sale, it's CS with 0.00 until the next season ends.
3. **Returns after a season don't lower it.** If all 12,000 of that PINO's units come back in 2026-01-05, it still has 2307.69 through 2026-06-07, and no reason mentions them.
4. **Returns during a stock-out can take a best seller to C.** Beside CAFE, TELE was AX, and sold 900 a week from 2025-01-06 to 2026-01-26. It has had no stock since, and 450 came back in each of the next eight weeks. It's CX with 0.00, as returns from 56 weeks of sales come off the four that are left in its year.
5. **An old code's returns can make a selling successor DEAD.** TELE sells 5 in every week of 2026. VIEJA, which it replaced, has -5 a week from 2026-06-22. It's DEAD, with "no sale in its last 196 days on the shelf".
6. **A misnamed `warehouse` column makes a local row general.** A delisting under the header `product,week,almacen`, for MTY, delists the product in GDL, with no warning. The column is just as optional for margins, promotions and seasons.
7. **Sales that leave out their zero rows hide dead stock.** LENTO sold 5 a week in January 2026 and nothing since. With its zero rows it's DEAD, and without them it's AX with 50.00. NOTES.md gives that rule, but README.md doesn't tell planners to supply those rows.
8. **`days_until_dead` can be twice too long for an S product.** HELADO sells 300 a week from April to June and 100 otherwise, from 2024-01-01. It's AS with 392 days. If it then sells nothing, its score falls, and weekly runs make it DEAD after 189.
9. **Regular orders pass for a season.** Over three years, a product that sells 500 in every fifth week is S with a score of 85.78, and gets 55 weeks before DEAD. It's also S for every 6, 7, 9, 10, 11, 13, 17 or 18 weeks.
10. **"Too little history to test for a season" is given when more wouldn't help.** ARROZ sells 10 a week from 2024-01-01 to 2026-05-25, with 1,000 in 2025-08-04, and then 0. With no stock in 2026-08-03, it's DEAD with that reason, on three years of history.

## 2027-01-09, a second review, at c70e2f1
This one looked where the first didn't: promotions, seasons of other shapes, and empty weeks where they meet those rules. The first review's bugs haven't been mended yet, and aren't repeated.

**Tried, with nothing found:** 17,700 made-up products in three warehouses, with links, promotions, calendars, returns, previous classes and odd options all at once. None panicked or had a negative distance. Their classes and measures were the same on a second run and with every date moved back 53 years, and GDL's were the same without the other warehouses. Clear seasons stayed S with promotions in up to half of their other weeks. A chain of 2,000 links, and 20,000 codes with one successor, each took under a second. `--through 9999-12-31` on 160,000 products took 49 seconds. The library works from another project, as README.md says.

The cases have the same defaults as those above. "Weekly runs" are made each Sunday, each with the report before. The **Easter weeks** are 2023-03-27, 2023-04-03, 2024-03-18, 2024-03-25, 2025-04-07, 2025-04-14, 2026-03-23, 2026-03-30, 2027-03-15 and 2027-03-22.

### Bugs, worst first
**1. An empty shelf and two stray sales of three units make Holy Week goods DEAD before their next Easter.**
- **Input:** PALMA sells 500 in each Easter week of 2025 and 2026. Between those Easters it has only two rows, 2025-07-07 and 2025-11-17, each of 3 units and one day in stock. From 2026-04-06 it has a row of 0 in every week.
- **Right answer:** rated, and not DEAD, by rule 8 in NOTES.md. Empty shelves aren't to make a good seller look dead, and with the same sales and a full shelf between the Easters, it's AS. Without the two rows, or with 2 units in each, it's AZ.
- **What it did:** DEAD, "no sale in its last 273 days on the shelf", though it was AZ. In weekly runs it's DEAD in all 23 from 2026-10-11 to 2027-03-14. This is close to the first review's bug 1, but needs no large order, so check that a cure covers both.

**2. A stock-out turns a yearly promotion into a season.**
- **Input:** TELE has a row in every week from 2024-01-01, and was AX. It sells 4,000 in each of 2024-11-11, 2025-11-10 and 2026-11-09, which are promotion weeks, and 10 in the others. It has no stock and no sales in the seven weeks from 2026-02-02 to 2026-03-16.
- **Right answer:** AX, as it is with no stock-out, or with six weeks of one. Its demand is the same. NOTES.md's nine tenths are only reached if the empty weeks count as weeks without demand, which SPEC.md and rule 2 forbid.
- **What it did:** AS, "its season repeats, with a score of 99.77". Weekly runs turn it from AX to AS on 2026-03-22, in the stock-out, with no sale out of the ordinary.

**3. Promoted Holy Week goods are S for a few weeks each year, and X for the rest.**
- **Input:** PALMA has a row in every week from 2024-01-01. It sells 500 in each Easter week, all of which are promotion weeks, and 3 in the others.
- **Right answer:** one class in every week, since each year is like the last. It's a clear season by rule 9, which has no exception for promotions. If it's taken as a yearly promotion instead, it should never be S. NOTES.md says that the nine tenths have no margin, but each Easter here has 87% of its year's sales. With 2 in the other weeks it's always S, and with 5 it's always X.
- **What it did:** in weekly runs it's AX through 2026-03-22, with a score of 0.00 and a `season_distance` of 72.00. A week later it's AS with 99.39, and on 2026-04-19 it's AX with 0.00 again. It does the same from 2027-03-21 to 2027-04-18.

**4. A clear season comes and goes if its peaks differ in length, or if it has a second one nearby.**
- **Input:** PINO has a row in every week from 2024-01-01. It sells 500 a week for two weeks from 2024-11-04 and for eight weeks from 2025-11-03, and 30 in the others.
- **A second input:** VELA has a row in every week from 2023-01-02. It sells 500 in each Easter week, and in the two weeks up to Mother's Day, which begin on 2023-05-01, 2024-04-29, 2025-04-28 and 2026-04-27. It sells 30 in the others.
- **Right answer:** S in every run, by rule 9. Both meet each of its conditions, which don't ask for peaks of one length, or for only one a year. PINO is always AS if both peaks last eight weeks, and so is VELA with either of its seasons alone.
- **What it did:** in weekly runs from 2026-01-04 to 2026-10-25, PINO changes between AZ and AS six times, though it sold 30 in every one of those weeks. VELA changes eight times from 2025-06-01 to 2026-05-31. It's AZ for a week from 2025-06-22, for three from 2025-09-21 and from 2025-12-28, and on Easter Sunday 2026. Its score jumps between about 63 and 79, so the margin doesn't hold it.

**5. With a longer `--dead-weeks`, a flat seller is said to have missed its season.**
- **Input:** ARROZ sells 100 a week from 2025-01-06 to 2025-10-27, and 0 in every later week, but has no row for 2026-01-05. The run has `--dead-weeks 78`.
- **Right answer:** no word of a season, and a score of 0.00, as it has with that row. It never had a peak, by README.md's meaning.
- **What it did:** its class is right, but its score is blank, and a reason says "off the shelf when its season was due". This may go with the first review's bug 2.

### For the owner to decide
These follow the written rules, or the rules leave them open, but each could hurt a planner.
1. **An old code's leftovers can make a sold-out successor DEAD.** VIEJA sells 900 a week from 2026-01-05 to 2026-02-23, and then stays in stock and sells nothing. TELE, which replaced it and was AX, sells 900 a week from 2026-03-02 to 2026-05-25, and has had no stock since. It's DEAD, "no sale in its last 217 days on the shelf", even if VIEJA is delisted. Without VIEJA's leftover rows it's AX with 9000.00. SPEC.md sets out to prevent just this, but NOTES.md says to use the larger of the two codes' days.
2. **An old code's season hides all that its successor sells.** Beside CAFE, VIEJA sold 10 a week in its one season, 2025-11-10 to 2025-12-21. TELE replaced it, was AX, and sells 900 in every week from 2026-01-05. It's CS with 11.54. Folding a Christmas pack into the ordinary code would do that.
3. **One Easter order that's a week early loses rule 8.** PALMA has a row in every week from 2023-01-02. It sells 200 in 2024-03-18, the week before Holy Week, and 1,000 in 2025-04-14, which is Holy Week, and otherwise 0. It's DEAD in all 23 weekly runs from 2025-10-26 to 2026-03-29. With the 200 a week later, it's always AS. The peaks are 56 weeks apart, as Easter had used up all three weeks of leeway.
4. **The last day before a long stock-out can decide the class.** Beside CAFE, TELE sold 900 a week from 2025-01-06 to 2025-12-29. Its only later row is 2026-01-05, with one day and no sale. Weekly runs have it AX through 2026-12-27, and CX from 2027-01-03, which it then keeps while it's off the shelf. Without that row, it stays AX.
5. **A year off the shelf hides a revival.** TELE was DEAD in a report of January 2025, sold 900 a week from 2025-02-03 to 2025-12-22, and has no later row. With that report it's still DEAD, though it sold in its very last week on the shelf.
6. **Goods that sell with no days in stock count seven times over,** as those that pass straight through a warehouse might. PAN sells just as CAFE does, with 0 days in each row. It has 7000.00, and pushes CAFE to BX.
7. **A row that matches nothing is ignored with no warning.** A delisting for `gdl` does nothing in GDL. A link from VIEJA with a no-break space after it, as pasted text can have, leaves VIEJA unlinked and DEAD.
