# Reviews

## 2027-01-09, at 4cbd8df
**Tried, with nothing found:** about 80 odd files and options (byte order marks, line ends, quotes, ragged rows, repeats, other encodings, extreme numbers and dates), a pipe and a full disk. 3,000 clear seasons with returns and empty weeks were S in each of 8 runs. Their report's classes and measures were the same on a second run, and with the rows shuffled and split between two codes. 3,000 other products were stopped and run weekly for 64 weeks: no trend or step was S, and no DEAD one came back. 46 million rows (2.2 GB) took 29 seconds and 8 GB.

The cases below are in GDL, with a margin of 10 pesos, no previous class, the default options and `--through 2027-01-03`, unless they say otherwise. Weeks are given by their Mondays, and have seven days in stock unless they say otherwise. CAFE, where it's named, sells 100 in every week from 2024-01-01.

### Bugs, worst first
**1. Two other orders in a year make Holy Week goods DEAD before their next Easter.**
- **Input:** PALMA has a row in every week from 2024-01-01. It sells 500 in each of 2024-03-18, 2024-03-25, 2025-04-07, 2025-04-14, 2026-03-23 and 2026-03-30, and 1,000 in each of 2025-07-07 and 2025-11-17. Its other weeks are 0.
- **Right answer:** rated, and not DEAD. It sold well at three Easters running and its next is due, which is rule 8 in NOTES.md. NOTES.md's definition of a peak leaves its 2026 Easter out, but rule 8 has no such exception. With either order alone, even one of 20,000, it's never DEAD.
- **What it did:** DEAD, "no sale in its last 273 days on the shelf", also if it was AS. Run each Sunday with the last report, it's DEAD in all 23 runs from 2026-10-11 to 2027-03-14, just when Easter's stock would be ordered.

**2. A long stock-out gives a flat seller a yearly peak, and keeps it from being DEAD.**
- **Input:** ARROZ has a row in every week from 2025-01-06. It has no stock and no sales from 2025-07-07 to 2025-12-29. It sells 100 in every other week up to 2026-06-01, and 0 after that.
- **Right answer:** DEAD, after 210 days on the shelf with no sale, as it is without the stock-out. No week sold more than its usual 100, so none "sold as much as half a year of its off season would", which is README.md's peak.
- **What it did:** AZ, rank 1, with `days_until_dead` 168 and the reason "may be seasonal, as its peak came in an earlier year too". Through 2026-05-31 it gives that reason beside a variation of 0.00. A stock-out of 23 weeks from that date is enough, and 22 isn't. Supplying 2024 too makes it DEAD, unless that year had the same stock-out.

**3. The library doesn't ignore spaces around a code, so a replaced code can be DEAD.**
- **Input:** a library caller gives `Replacement { old_code: "VIEJA ", new_code: "CAFE" }`, with a trailing space. "VIEJA" sells 100 a week from 2026-01-05 to 2026-06-01 and then 0, and "CAFE" sells 100 a week from 2026-06-08. Both have margins.
- **Right answer:** one product, CAFE. NOTES.md says that "codes are compared exactly, apart from spaces around them", and doesn't limit that to the command, which does ignore them.
- **What it did:** two products, with no error. CAFE is AX, and VIEJA is DEAD with 423.08.

### For the owner to decide
These follow the written rules, or the rules leave them open, but each could hurt a planner.
1. **Two seasons that end within three weeks of each other hide the later one,** as Christmas and Reyes could. Beside CAFE, JUG has one-week seasons in 2025-12-15, 2025-12-29, 2026-12-14 and 2026-12-28, and rows only in the first three, of 100, 5,000 and 100. It was AS. Through 2026-12-13 it's AS with 980.77. A week later, just before its big season, it's CS with 19.23, since last year's is left out by the 49-week rule. No reason says so.
2. **One leftover day can replace a whole season.** Beside CAFE, PINO has seasons of 2025-11-10 to 2025-12-21 and 2026-11-09 to 2026-12-20, and sold 2,000 a week through the first. With no stock in the second, it's AS with 2307.69. With one day of stock in it and no sale, it's CS with 0.00 until the next season ends.
3. **Returns after a season don't lower it.** If all 12,000 of that PINO's units come back in 2026-01-05, it still has 2307.69 through 2026-06-07, and no reason mentions them.
4. **Returns during a stock-out can take a best seller to C.** Beside CAFE, TELE was AX, and sold 900 a week from 2025-01-06 to 2026-01-26. It has had no stock since, and 450 came back in each of the next eight weeks. It's CX with 0.00, as returns from 56 weeks of sales come off the four that are left in its year.
5. **An old code's returns can make a selling successor DEAD.** TELE sells 5 in every week of 2026. VIEJA, which it replaced, has -5 a week from 2026-06-22. It's DEAD, with "no sale in its last 196 days on the shelf".
6. **A misnamed `warehouse` column makes a local row general.** A delisting under the header `product,week,almacen`, for MTY, delists the product in GDL, with no warning. The column is just as optional for margins, promotions and seasons.
7. **Sales that leave out their zero rows hide dead stock.** LENTO sold 5 a week in January 2026 and nothing since. With its zero rows it's DEAD, and without them it's AX with 50.00. NOTES.md gives that rule, but README.md doesn't tell planners to supply those rows.
8. **`days_until_dead` can be twice too long for an S product.** HELADO sells 300 a week from April to June and 100 otherwise, from 2024-01-01. It's AS with 392 days. If it then sells nothing, its score falls, and weekly runs make it DEAD after 189.
9. **Regular orders pass for a season.** Over three years, a product that sells 500 in every fifth week is S with a score of 85.78, and gets 55 weeks before DEAD. It's also S for every 6, 7, 9, 10, 11, 13, 17 or 18 weeks.
10. **"Too little history to test for a season" is given when more wouldn't help.** ARROZ sells 10 a week from 2024-01-01 to 2026-05-25, with 1,000 in 2025-08-04, and then 0. With no stock in 2026-08-03, it's DEAD with that reason, on three years of history.
