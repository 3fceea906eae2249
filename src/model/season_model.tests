// A slow model of the season score, for model.tests. It goes by the calendar, and shares no code or
// constant with the library.
import /src/classes { Percent }

pub data StockedWeek { week: Int, units: Int, days: Int, has_sale: Bool }

data Sold { units: Int, days: Int }

// Four weeks, beside four earlier ones. `unpaired` is what was sold in weeks with no partner.
data Period { earlier: Sold, later: Sold, unpaired: Int }

pub fn model_score(stocked: [StockedWeek], promoted: [Int], last_week: Int) -> Percent? {
  first_week = try stocked.first()?.week
  last_sale = stocked.last_where(row => row.has_sale)?.week else last_week

  // The score stands still from 26 weeks after the last sale, once there are two years of history.
  end = min(last_week, max(last_sale + 26, first_week + 103))
  year_end = min(last_week, last_sale + 26)
  counts_promotions =
    [year_end, year_end - 52].any(last => is_mostly_promoted(stocked, promoted, last))
  weeks = stocked.filter(
    row => end - 121 < row.week <= end and (counts_promotions or not promoted.has(row.week))
  )
  calendar = Map.of(weeks, row => (row.week, row))

  last_year = periods(calendar, end, 52, 52)
  if last_year.count(period => min(period.earlier.days, period.later.days) >= 7) < 25 {
    return none
  }

  // Each quarter is set beside the one from 49 to 55 weeks earlier that fits it best.
  mean = F64(weeks.sum(row => row.units)) / F64(weeks.sum(row => row.days))
  var best = List<Period>(), most_unpaired = 0
  for quarter in 0..4 {
    choices = List.filled_by(7, late => periods(calendar, end - 14 * quarter, 14, 49 + late))
    best += choices.max_by(choice => fit(choice, mean)) else panic("there are seven")
    for choice in choices {
      for period in choice { most_unpaired = max(most_unpaired, period.unpaired) }
    }
  }

  in_step = max(agreement(best[..49]), agreement(best[7..]))
  out_of_step =
    max(agreement(periods(calendar, end, 56, 42)), agreement(periods(calendar, end, 56, 62)))
  exact = if in_step < max(0.0, out_of_step) { 0.0 } else { 100.0 * in_step }
  score = Percent.from_float(exact, :half_up) else panic("it's from 0 to 100")

  busiest = best.flat_map(period => [period.earlier.units, period.later.units]).max() else 0
  is_missed = model_waits(stocked, last_week).0 > 7 * 55
  if score < 70 and (is_missed or 5 * most_unpaired > 6 * busiest) { none } else { score }
}

// Returns the waits for any peak, and for a yearly one.
pub fn model_waits(stocked: [StockedWeek], last_week: Int) -> (Int, Int) {
  searched = stocked.filter(row => row.week > last_week - 260)
  peaks = searched.filter(row => is_peak(searched, row)).map(row => row.week)
  seasons = with_missed(peaks, stocked, last_week)
  yearly = peaks.filter(week => follows_one_of(week, seasons))
  (wait_after(seasons, stocked), wait_after(with_missed(yearly, stocked, last_week), stocked))
}

fn follows_one_of(week: Int, seasons: [Int]) -> Bool {
  seasons.any(earlier => 49 <= week - earlier <= 55)
}

// Adds the empty weeks in which one of them was due back.
fn with_missed(peaks: [Int], stocked: [StockedWeek], last_week: Int) -> List<Int> {
  var seasons = copy peaks
  for week in last_week - 259..=last_week {
    if follows_one_of(week, seasons) and stocked.all(row => row.week != week) { seasons.push(week) }
  }

  seasons
}

fn wait_after(seasons: [Int], stocked: [StockedWeek]) -> Int {
  latest = seasons.max() else return 0
  last_sale = stocked.last_where(row => row.has_sale)?.week else panic("a peak is a sale")
  excused = stocked.filter(row => last_sale < row.week <= latest).sum(row => row.days)
  max(0, 7 * 55 + excused - 7 * max(0, last_sale - latest))
}

// It sold half a year's worth, at the rate of the 7 to 42 weeks before it less any 13 in a row. Or
// no more than two of those weeks sold.
fn is_peak(stocked: [StockedWeek], candidate: StockedWeek) -> Bool {
  off_season = stocked.filter(row => 7 <= candidate.week - row.week <= 42)
  if candidate.units < 2 { return false }
  off_season.count(row => row.units > 0) <= 2
    or List.filled_by(24, at => candidate.week - 42 + at).any(aside => {
      rest = off_season.filter(row => row.week < aside or row.week >= aside + 13)
      candidate.units * rest.sum(row => row.days) >= 26 * 7 * rest.sum(row => row.units)
    })
}

fn is_mostly_promoted(stocked: [StockedWeek], promoted: [Int], last: Int) -> Bool {
  year = List.filled_by(52, ago => last - ago)
  (on_promotion, parts) = demand_in(stocked, year.filter(week => promoted.has(week)))
  (ordinary, other_parts) = demand_in(stocked, year.filter(week => not promoted.has(week)))
  whole = on_promotion * other_parts + ordinary * parts
  on_promotion > 0 and 10 * on_promotion * other_parts >= 9 * whole
}

// What these weeks would have sold with a full shelf, as a numerator and a denominator.
fn demand_in(stocked: [StockedWeek], weeks: [Int]) -> (Int, Int) {
  rows = stocked.filter(row => weeks.has(row.week))
  (7 * weeks.size * rows.sum(row => row.units), max(1, rows.sum(row => row.days)))
}

// The `count` periods that end with `last` and the weeks before it, each beside one `gap` earlier.
fn periods(calendar: Map<Int, StockedWeek>, last: Int, count: Int, gap: Int) -> List<Period> {
  List.filled_by(count, ago => {
    weeks = List.filled_by(4, at => last - ago - at)
    paired = weeks.filter(week => calendar.has(week) and calendar.has(week - gap))
    unpaired = weeks.filter(week => not paired.has(week))
    Period {
      earlier: sold_in(calendar, paired, gap),
      later: sold_in(calendar, paired, 0),
      unpaired: sold_in(calendar, unpaired, gap).units + sold_in(calendar, unpaired, 0).units,
    }
  })
}

fn sold_in(calendar: Map<Int, StockedWeek>, weeks: [Int], earlier_by: Int) -> Sold {
  Sold {
    units: weeks.sum(week => calendar.get(week - earlier_by)?.units else 0),
    days: weeks.sum(week => calendar.get(week - earlier_by)?.days else 0),
  }
}

fn surplus(sold: Sold, mean: F64) -> F64 { F64(sold.units) - mean * F64(sold.days) }

// A swing of a fifth and the variance of a count of sales are allowed for.
fn spread(sold: Sold, mean: F64) -> F64 {
  usual = mean * F64(sold.days)
  surplus(sold, mean) * surplus(sold, mean) + (0.2 * usual) * (0.2 * usual) + usual
}

fn shared_swing(compared: [Period], mean: F64) -> F64 {
  compared.sum(period => surplus(period.earlier, mean) * surplus(period.later, mean))
}

fn fit(compared: [Period], mean: F64) -> F64 {
  earlier = compared.sum(period => spread(period.earlier, mean))
  if earlier > 0.0 { shared_swing(compared, mean) / earlier.sqrt() } else { 0.0 }
}

fn agreement(compared: [Period]) -> F64 {
  units = compared.sum(period => period.earlier.units + period.later.units)
  if units == 0 { return 0.0 }

  mean = F64(units) / F64(compared.sum(period => period.earlier.days + period.later.days))
  earlier = compared.sum(period => spread(period.earlier, mean))
  later = compared.sum(period => spread(period.later, mean))
  shared_swing(compared, mean) / (earlier * later).sqrt()
}
