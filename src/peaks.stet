// Finds the peaks that come back each year. The season score can miss those, since one large order
// or one poor year spoils it, and that mustn't make a yearly seller look dead.
import ./record { Record }
import ./weeks { Total, Week, longest_year, shortest_year }

// This holds two peaks, two more that were missed, and the wait for the next. Without a limit, a
// product that's off the shelf near its old peak every year could never be dead.
const searched_weeks = 260

// A single sale is no peak.
const min_peak_units = 2

// A week at the peak sells as much as this many days on the shelf in the off season.
const peak_worth_days = 182

// A peak's off season is the time since a year before, apart from this many weeks at each end.
const peak_reach = 6

// One stretch of the off season is set aside, as it may hold a large order or a second season.
const set_aside_weeks = 13

// An off season may have this many selling weeks, whatever they sold. With more, a peak could as
// well be one lump among others, and has to stand out by its size.
const max_stray_weeks = 2

// What a week shows of a season, from the least to the most.
type Sign = nothing | peak | yearly_peak

// The quiet days after which the latest peak is overdue, or 0 if none was due at the last sale.
pub data Waits {
  any_peak: Size = 0,
  yearly_peak: Size = 0,  // one that has come twice
}

// Says whether an empty shelf since the last sale has made the wait longer.
pub fn Waits.is_peak_missed(self) -> Bool { @any_peak > 7 * longest_year }

// `first_week` is the product's first on the shelf.
pub fn waits_for_peaks(
  record: Record,
  first_week: Week,
  last_sale: Week,
  last_week: Week,
) -> Waits {
  start = max(first_week, last_week + 1 - searched_weeks)
  weeks = List.filled_by(last_week + 1 - start, at => {
    shelf = record.shelf(Week(start + at)) else return Total {}
    Total { units: shelf.units, days: shelf.days }
  })

  signs = signs_of(weeks)
  Waits {
    any_peak: wait_for(:peak, signs, weeks, last_sale - start),
    yearly_peak: wait_for(:yearly_peak, signs, weeks, last_sale - start),
  }
}

// A peak is due for a long year after its latest sign, which may be before the last sale or after.
fn wait_for(least: Sign, signs: [Sign], weeks: [Total], last_sale: Int) -> Size {
  latest = signs.find_last_where(sign => Int(sign) >= Int(least)) else return 0
  if latest <= last_sale { return 7 * max(0, longest_year - (last_sale - latest)) }
  weeks[last_sale + 1..=latest].sum(week => week.days) + 7 * longest_year
}

// `weeks` is oldest first, and an empty one has no days.
fn signs_of(weeks: [Total]) -> List<Sign> {
  var signs = List<Sign>(), running_totals = List<Total>(), sold = Total {}
  for at, week in weeks {
    running_totals.push(sold)
    sold.add(week)

    year_before = signs[max(0, at - longest_year)..max(0, at + 1 - shortest_year)]
    due = year_before.max_by(sign => Int(sign)) else :nothing
    if week.days == 0 {
      // An empty shelf can't show that a peak has stopped, so it's due again in a year.
      signs.push(due)
    } else if is_peak(weeks, at, running_totals) {
      signs.push(if due == :nothing { :peak } else { :yearly_peak })
    } else {
      signs.push(:nothing)
    }
  }

  signs
}

// `running_totals[n]` is the total of the first n weeks. Only days on the shelf can show that a
// product sells out of season, so with none of those, any week with a few sales is a peak.
fn is_peak(weeks: [Total], at: Int, running_totals: [Total]) -> Bool {
  units = weeks[at].units
  if units < min_peak_units { return false }

  start = at - shortest_year + peak_reach + 1
  end = at - peak_reach
  selling_weeks = weeks[max(0, start)..max(0, end)].count(week => week.units > 0)
  if selling_weeks <= max_stray_weeks { return true }

  off_season = total_between(start, end, running_totals)
  for aside in start..=end - set_aside_weeks {
    rest = off_season.minus(total_between(aside, aside + set_aside_weeks, running_totals))
    if units * rest.days >= peak_worth_days * rest.units { return true }
  }

  false
}

// The weeks before the history add nothing, just as empty ones do.
fn total_between(start: Int, end: Int, running_totals: [Total]) -> Total {
  running_totals[max(0, end)].minus(running_totals[max(0, start)])
}
