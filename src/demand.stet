// Measures one product's demand in one warehouse, from the weeks when it was on the shelf.
import ./classes { Percent }
import ./history { Shelf, Week }

pub const weeks_in_year = 52

// A season may come back three weeks late, as Easter does.
pub const longest_year = weeks_in_year + 3

// Fewer ordinary weeks than this say too little about how steady demand is.
const min_variation_weeks = 4

// The season test compares four-week periods, since holidays such as Easter move between weeks.
const period_weeks = 4

// It needs over half of the year's 13 periods to have had a week's stock in both years.
const min_periods = 7

// Swings of this size, as a part of the mean, are too small to call a season.
const mild_swing = 0.2

// Sales and days on the shelf, over some weeks.
pub data Total { units: Size = 0, days: Size = 0 }

pub data Demand {
  year: Total,             // over the last 52 weeks, promotions included
  age_days: Size,          // since the start of its first week on the shelf
  absent_weeks: Size,      // since its last week on the shelf
  quiet_days: Size,        // on the shelf since the week of its last sale
  promoted_weeks: Size,    // on the shelf in the last 52 weeks
  has_sold: Bool,          // at any time in the history
  variation: Percent?,     // none if there's too little to go on
  season_score: Percent?,  // likewise
}

// `shelves` has no week after `last_week`.
pub fn measure(shelves: Map<Week, Shelf>, promoted: Set<Week>, last_week: Week) -> Demand {
  claim shows_sales(result, shelves, last_week)

  weeks = shelves.keys()
  year_start = last_week + 1 - weeks_in_year
  year = shelves_between(shelves, year_start, last_week, Set())
  ordinary = shelves_between(shelves, year_start, last_week, promoted)
  Demand {
    year: total(year),
    age_days: if weeks.min() is some(first) { 7 * (last_week + 1 - first) } else { 0 },
    absent_weeks: if weeks.max() is some(latest) { last_week - latest } else { 0 },
    quiet_days: quiet_days(shelves, weeks.min() else last_week, last_week),
    promoted_weeks: year.size - ordinary.size,
    has_sold: shelves.any((_, shelf) => shelf.units > 0),
    variation: variation(ordinary),
    season_score: season_score(paired_periods(shelves, promoted, last_week)),
  }
}

// A sale in the last year shows in the measures, and keeps the quiet time short.
pub spec fn shows_sales(demand: Demand, shelves: Map<Week, Shelf>, last_week: Week) -> Bool {
  every week, shelf in shelves {
    if shelf.units > 0 and 0 <= last_week - week < 52 {
      demand.has_sold and demand.year.days > 0 and demand.quiet_days <= 7 * (last_week - week)
    }
  }
}

// Lists the weeks on the shelf from `first` to `last`, in order, apart from those in `left_out`.
fn shelves_between(
  shelves: Map<Week, Shelf>,
  first: Week,
  last: Week,
  left_out: Set<Week>,
) -> List<Shelf> {
  claim result.is_empty()
    == every week, _ in shelves { week < first or week > last or left_out.has(week) }

  var found = List<Shelf>()
  for week in first..last + 1 {
    if shelves.get(week) is some(shelf) and not left_out.has(week) { found.push(shelf) }
  }

  found
}

fn total(shelves: [Shelf]) -> Total {
  Total { units: shelves.sum(shelf => shelf.units), days: shelves.sum(shelf => shelf.days) }
}

// Counts back from `last_week` to a sale, or else to `first_week`. A promotion's sale counts too.
fn quiet_days(shelves: Map<Week, Shelf>, first_week: Week, last_week: Week) -> Size {
  claim every week, shelf in shelves {
    if shelf.units > 0 and first_week <= week <= last_week { result <= 7 * (last_week - week) }
  }

  var days = 0
  for week in reverse first_week..last_week + 1 {
    invariant every later, shelf in shelves {
      if week <= later <= last_week { shelf.units == 0 }
    }

    shelf = shelves.get(week) else continue
    if shelf.units > 0 { break }
    days += shelf.days
  }

  days
}

// The coefficient of variation of the weeks' sales per day in stock. Each week weighs as much as
// its days, so running out on a Wednesday doesn't look like a drop in demand.
fn variation(shelves: [Shelf]) -> Percent? {
  whole = total(shelves)
  if shelves.size < min_variation_weeks or whole.units == 0 { return none }

  mean = F64(whole.units) / F64(whole.days)
  var squares = 0.0
  for shelf in shelves {
    squares += F64(shelf.days) * (F64(shelf.units) / F64(shelf.days) - mean).powi(2)
  }

  percent((squares / F64(whole.days)).sqrt() / mean)
}

// Pairs each period of the last year with the same period of the year before.
fn paired_periods(
  shelves: Map<Week, Shelf>,
  promoted: Set<Week>,
  last_week: Week,
) -> List<(Total, Total)> {
  // Promotions are left out, so that a yearly one doesn't pass for a season. But a product that's
  // promoted all through its season would then have none, and could look dead between seasons.
  start = last_week + 1 - 2 * weeks_in_year
  all_units = total(shelves_between(shelves, start, last_week, Set())).units
  ordinary_units = total(shelves_between(shelves, start, last_week, promoted)).units
  left_out = if 10 * ordinary_units <= all_units { Set<Week>() } else { promoted }

  var pairs = List<(Total, Total)>()
  for first in start..start + weeks_in_year by period_weeks {
    pairs.push((period(shelves, first, left_out), period(shelves, first + weeks_in_year, left_out)))
  }

  pairs
}

fn period(shelves: Map<Week, Shelf>, first: Week, left_out: Set<Week>) -> Total {
  total(shelves_between(shelves, first, first + period_weeks - 1, left_out))
}

// Says how much of the rise and fall in sales came at the same time in both years, from 0 to 100.
// Both years are measured from one mean, so steady growth or decline scores nothing.
fn season_score(all_pairs: [(Total, Total)]) -> Percent? {
  pairs = all_pairs.filter(((before, after)) => before.days >= 7 and after.days >= 7)
  if pairs.size < min_periods { return none }

  // If the shelf was empty at one year's peak, what's left can't show that there's no season.
  if peak_units(pairs) != peak_units(all_pairs) { return none }

  var rates = 0.0
  for (before, after) in pairs { rates += before.per_day() + after.per_day() }
  if rates == 0.0 { return 0 }

  mean = rates / F64(2 * pairs.size)
  var repeated = 0.0, spread = 0.0
  for (before, after) in pairs {
    repeated += 2.0 * (before.per_day() - mean) * (after.per_day() - mean)
    spread += before.spread_from(mean) + after.spread_from(mean)
  }

  if repeated <= 0.0 { 0 } else { percent(repeated / spread) }
}

fn peak_units(pairs: [(Total, Total)]) -> Int? {
  pairs.map(((before, after)) => max(before.units, after.units)).max()
}

fn Total.per_day(self) -> F64 { F64(@units) / F64(@days) }

// The squared distance from the mean, with two allowances that keep a score low: one for a mild
// swing, and one for the variance that chance alone gives to a count of sales.
fn Total.spread_from(self, mean: F64) -> F64 {
  (@per_day() - mean).powi(2) + (mild_swing * mean).powi(2) + mean / F64(@days)
}

fn percent(ratio: F64) -> Percent {
  Percent.from_float(100.0 * ratio, :half_up) else panic("the ratios here are small and finite")
}
