// Scores how much of the rise and fall in a product's sales also came a year before, give or take
// three weeks, from 0 to 100.
import ./classes { Percent, percent_of }
import ./peaks { Waits }
import ./record { Record, days_in, units_in }
import ./shelves { shelves_between, total }
import ./weeks { Total, Week, longest_year, shortest_year, weeks_in_year }

// A peak that's this many weeks early or late is no season.
const out_of_step = 10

// The season test compares four-week periods. One ends in every week, so that it makes no
// difference where a peak falls among them.
const period_weeks = 4

// It takes the periods of four quarters, which are long enough to hold a peak until the next.
const quarter_weeks = 14
const tested_weeks = 4 * quarter_weeks

// It needs this many of the last 52 periods to have had a week's stock in both years.
const min_periods = 25

// A score this high is given even if the busiest weeks couldn't be compared, and a lower one is
// then left blank. It's a fixed 70. It equals the default of `--season-score`, but that option only
// moves the boundary of S, and no policy changes a measure.
const clear_score = 70

// Swings of this size, as a part of the mean, are too small to call a season.
const mild_swing = 0.2

// `first_week` is the product's first on the shelf. Returns none if there's too little to go on.
pub fn season_score(
  record: Record,
  promoted: Set<Week>,
  first_week: Week,
  last_sale: Week,
  last_week: Week,
  waits: Waits,
) -> Percent? {
  score_of(season_weeks(record, promoted, first_week, last_sale, last_week), waits.is_peak_missed())
}

// Lists the weeks that the season test may look at, latest first. One that's left out has no days.
fn season_weeks(
  record: Record,
  promoted: Set<Week>,
  first_week: Week,
  last_sale: Week,
  last_week: Week,
) -> List<Total> {
  // Each week has its own sales and days or none, so an empty one is never given any days.
  claim any latest: Int { are_weeks_until(latest, result, record) }

  // The test stands still from half a year after the last sale, once it has two years to go on.
  // Otherwise a long season would look missed, and its product dead, before its 55 weeks were up.
  year_end = min(last_week, last_sale + weeks_in_year / 2)
  end = min(last_week, max(year_end, first_week + 2 * weeks_in_year - 1))

  // Promotions are left out, so that a yearly one doesn't pass for a season. But a product that's
  // promoted all through either year's season would then have none, and could look dead.
  counts_promotions = sells_on_promotion(record, promoted, year_end)
    or sells_on_promotion(record, promoted, year_end - weeks_in_year)

  weeks = List.filled_by(tested_weeks + period_weeks - 1 + weeks_in_year + out_of_step, ago => {
    week = Week(end - ago)
    shelf = record.shelf(week) else return Total {}
    if promoted.has(week) and not counts_promotions { return Total {} }
    Total { units: shelf.units, days: shelf.days }
  })

  weeks
}

spec fn are_weeks_until(latest: Int, weeks: [Total], record: Record) -> Bool {
  every ago, week in weeks {
    week == Total {}
      or (week.units == units_in(record, latest - ago)
        and week.days == days_in(record, latest - ago))
  }
}

// Says whether promotions had nine tenths of the demand in the year that ends with `last_week`.
// Promotion weeks and ordinary ones all count as full, each kind at its own units per day in stock.
fn sells_on_promotion(record: Record, promoted: Set<Week>, last_week: Week) -> Bool {
  if promoted.is_empty() { return false }

  start = last_week + 1 - weeks_in_year
  ordinary = total(shelves_between(record, start, last_week, promoted))
  on_promotion = total(shelves_between(record, start, last_week, Set())).minus(ordinary)
  promotion_weeks = promoted.count(week => start <= week <= last_week)

  // Each is multiplied by the days of both kinds, so that nothing is rounded.
  promotion_demand = i128(on_promotion.units) * promotion_weeks * ordinary.days
  ordinary_demand = i128(ordinary.units) * (weeks_in_year - promotion_weeks) * on_promotion.days
  on_promotion.units > 0 and promotion_demand >= 9 * ordinary_demand
}

// A period and an earlier one, over the weeks that had stock both times.
data Pair {
  before: Total = Total {},
  after: Total = Total {},
  unpaired_units: Size = 0,  // sold in their other weeks
}

// Pairs each tested period with the one `gap` weeks before it, latest first.
fn pairs_apart(weeks: [Total], gap: Int) -> List<Pair> {
  List.filled_by(tested_weeks, latest => pair_at(weeks, latest, gap))
}

fn pair_at(weeks: [Total], latest: Int, gap: Int) -> Pair {
  // A week is never compared with one that had no stock.
  claim is_paired_total(result.after, weeks, latest, latest + period_weeks, gap)
  claim is_paired_total(result.before, weeks, latest + gap, latest + gap + period_weeks, -gap)

  var pair = Pair {}
  for ago in latest..latest + period_weeks {
    invariant is_paired_total(pair.after, weeks, latest, ago, gap)

    // The earlier period grows in step with it.
    invariant is_paired_total(pair.before, weeks, latest + gap, ago + gap, -gap)

    if weeks[ago].days > 0 and weeks[ago + gap].days > 0 {
      pair.before.add(weeks[ago + gap])
      pair.after.add(weeks[ago])
    } else {
      pair.unpaired_units += weeks[ago].units + weeks[ago + gap].units
    }
  }

  pair
}

spec fn is_paired_total(sold: Total, weeks: [Total], from: Int, to: Int, gap: Int) -> Bool {
  sold.units == range_list(from, to).sum(ago => if_paired(weeks, ago, gap).units)
    and sold.days == range_list(from, to).sum(ago => if_paired(weeks, ago, gap).days)
}

spec fn if_paired(weeks: [Total], ago: Int, gap: Int) -> Total {
  week = weeks.get(ago) else return Total {}
  other = weeks.get(ago + gap) else return Total {}
  if week.days > 0 and other.days > 0 { week } else { Total {} }
}

// `weeks` is latest first.
fn score_of(weeks: [Total], is_peak_missed: Bool) -> Percent? {
  by_gap =
    List.filled_by(longest_year + 1 - shortest_year, at => pairs_apart(weeks, shortest_year + at))
  year = by_gap[weeks_in_year - shortest_year][..weeks_in_year]
  if year.count(pair => pair.before.days >= 7 and pair.after.days >= 7) < min_periods {
    return none
  }

  sold = Total { units: weeks.sum(week => week.units), days: weeks.sum(week => week.days) }
  pairs = best_by_quarter(by_gap, per_day(sold))

  // The quarters can have a peak at each end, so they're scored without one end or the other.
  in_step =
    max(correlation(pairs.first_items(shortest_year)), correlation(pairs.last_items(shortest_year)))
  score = if in_step <= 0.0 or fits_better_out_of_step(weeks, in_step) {
    0
  } else {
    percent_of(in_step)
  }

  // If one year's peak has nothing to be compared with, what's left can't show that there's no
  // season. A peak that was missed since the last sale may be later than all the tested weeks.
  busiest = pairs.map(pair => max(pair.before.units, pair.after.units)).max() else 0
  is_peak_unpaired = by_gap.any(
    tried => tried.any(pair => F64(pair.unpaired_units) > (1.0 + mild_swing) * F64(busiest))
  )
  if (is_peak_unpaired or is_peak_missed) and score < clear_score { none } else { score }
}

// Broad peaks overlap even when they're out of step, so a good score alone doesn't rule that out.
fn fits_better_out_of_step(weeks: [Total], in_step: F64) -> Bool {
  gaps = [weeks_in_year - out_of_step, weeks_in_year + out_of_step]
  gaps.any(gap => correlation(pairs_apart(weeks, gap)) > in_step)
}

// Takes each quarter's pairs from the gap that fits it best. One gap won't do for them all, since
// the quarters can hold two years' peaks, or both Easter and Christmas.
fn best_by_quarter(by_gap: [List<Pair>], mean: F64) -> List<Pair> {
  var pairs = List<Pair>()
  for first in 0..tested_weeks by quarter_weeks {
    end = first + quarter_weeks
    best =
      by_gap.max_by(tried => swings(tried[first..end], mean).fit()) else panic("there are gaps")
    pairs.extend(best[first..end])
  }

  pairs
}

// Both years are measured from one mean, so steady growth or decline scores nothing.
fn correlation(pairs: [Pair]) -> F64 {
  var sold = Total {}
  for pair in pairs {
    sold.add(pair.before)
    sold.add(pair.after)
  }

  if sold.units == 0 { return 0.0 }
  found = swings(pairs, per_day(sold))
  found.repeated / (found.before * found.after).sqrt()
}

// Squared distances from a mean: each year's own, and the part that both years had.
data Swings { before: F64 = 0.0, after: F64 = 0.0, repeated: F64 = 0.0 }

fn swings(pairs: [Pair], mean: F64) -> Swings {
  var found = Swings {}
  for pair in pairs {
    found.before += spread(pair.before, mean)
    found.after += spread(pair.after, mean)
    found.repeated += excess(pair.before, mean) * excess(pair.after, mean)
  }

  found
}

// Ranks the gaps for a quarter. It leaves out the later year's spread, or a gap would do well by
// pairing that year's peak with an empty shelf.
fn Swings.fit(self) -> F64 {
  if @before == 0.0 { 0.0 } else { @repeated / @before.sqrt() }
}

fn per_day(sold: Total) -> F64 { F64(sold.units) / F64(sold.days) }

// The units sold beyond a daily mean. A rate would give a period with few days too much weight.
fn excess(sold: Total, mean: F64) -> F64 { F64(sold.units) - mean * F64(sold.days) }

// The squared excess, with two allowances that keep a score low: one for a mild swing, and one for
// the variance that chance alone gives to a count of sales.
fn spread(sold: Total, mean: F64) -> F64 {
  expected = mean * F64(sold.days)
  excess(sold, mean).powi(2) + (mild_swing * expected).powi(2) + expected
}
