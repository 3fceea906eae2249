// Measures one product's demand in one warehouse, from the weeks when it was on the shelf.
import ./calendar { Span, are_joined }
import ./classes { Percent, percent_of }
import ./peaks { Waits, waits_for_peaks }
import ./record {
  Record, Shelf, all_days, days_between, has_no_sale, has_sale_in, returned_between, units_between,
}
import ./season_score { season_score }
import ./selling_year { Seasons, SellingYear, applying_seasons, are_applying }
import ./shelves { shelves_between, stocked_between, total }
import ./weeks { Total, Week, weeks_in_year }

// Fewer ordinary weeks than this say too little about how steady demand is.
const min_variation_weeks = 4

pub data Demand {
  year: Total,             // over the last 52 weeks, with promotions, and net of returns
  returned: Size = 0,      // the total of that year's negative rows
  age_days: Size,          // since the start of its first week on the shelf
  shelf_days: Size,        // in the whole history
  absent_weeks: Size,      // since its last week on the shelf
  quiet_days: Size,        // on the shelf since the week of its last sale
  promoted_weeks: Size,    // on the shelf in the last 52 weeks
  has_sold: Bool,          // at any time in the history
  variation: Percent?,     // none if there's too little to go on
  season_score: Percent?,  // likewise
  waits: Waits,            // for peaks that are due back, whatever the score

  // What the planners' calendar says of it.
  seasons: Seasons? = none,     // none unless they apply
  delisted_from: Week? = none,  // none until that week has come
}

pub fn Demand.selling_year(self) -> SellingYear? { (try @seasons).counted }

// A year off the shelf gives nothing to class a product on, unless it has a counted season.
pub fn Demand.is_absent(self) -> Bool {
  claim result
    == (@year.days == 0 and not (@seasons is some(seasons) and seasons.counted is not none))

  @year.days == 0 and @selling_year() is none
}

// `record` has no week after `last_week`. `seasons` and `delisted_from` are the calendar's.
pub fn measure(
  record: Record,
  promoted: Set<Week>,
  seasons: [Span],
  delisted_from: Week?,
  last_week: Week,
) -> Demand {
  proved require are_joined(seasons)

  claim shows_sales(result, record, last_week)
  claim counts_only_the_shelf(result, record, promoted, last_week)
  claim are_applying(result.seasons, seasons, record, last_week)
  claim result.delisted_from == delisted_from

  weeks = record.stocked_weeks()
  first_week = weeks.min() else last_week
  last_sale = record.last_sale()
  year_start = last_week + 1 - weeks_in_year
  year = shelves_between(record, year_start, last_week, Set())
  ordinary = shelves_between(record, year_start, last_week, promoted)
  (units, returned) = net_sales(record, year_start, last_week)
  waits = waits_for_peaks(record, first_week, last_sale else last_week, last_week)
  Demand {
    year: Total { units, days: total(year).days },
    returned,
    age_days: if weeks.is_empty() { 0 } else { 7 * (last_week + 1 - first_week) },
    shelf_days: record.shelf_days(),
    absent_weeks: if weeks.max() is some(latest) { last_week - latest } else { 0 },
    quiet_days: quiet_days(record, first_week, last_week),
    promoted_weeks: year.size - ordinary.size,
    has_sold: last_sale is not none,
    variation: variation(ordinary),
    season_score: season_score(
      record,
      promoted,
      first_week,
      last_sale else last_week,
      last_week,
      waits,
    ),
    waits,
    seasons: applying_seasons(seasons, record, last_week),
    delisted_from,
  }
}

// A sale in the last year shows in the measures, and keeps the quiet time short.
pub spec fn shows_sales(demand: Demand, record: Record, last_week: Week) -> Bool {
  every week: Week {
    if has_sale_in(record, week) and 0 <= last_week - week < 52 {
      demand.has_sold and demand.year.days > 0 and demand.quiet_days <= 7 * (last_week - week)
    }
  }
}

// An empty week adds to none of the counts of days on the shelf, and variation never sees it.
pub spec fn counts_only_the_shelf(
  demand: Demand,
  record: Record,
  promoted: Set<Week>,
  last_week: Week,
) -> Bool {
  opaque
  demand.year.units == units_between(record, last_week - 51, last_week)
    and demand.returned == returned_between(record, last_week - 51, last_week)
    and demand.has_sold == (any week: Week { has_sale_in(record, week) })
    and demand.year.days == days_between(record, last_week - 51, last_week)
    and demand.shelf_days == all_days(record)
    and is_quiet_time(demand.quiet_days, record, last_week)
    and demand.variation == variation(stocked_between(record, last_week - 51, last_week, promoted))
}

// Returns alone never show as a sale in the measures.
pub proof fn no_sale_is_measured(
  demand: Demand,
  record: Record,
  promoted: Set<Week>,
  last_week: Week,
) {
  require has_no_sale(record), counts_only_the_shelf(demand, record, promoted, last_week)

  claim demand.year.units <= 0 and not demand.has_sold
}

// The quiet time is the days on the shelf since the last sale, or all of them if there was none.
spec fn is_quiet_time(days: Int, record: Record, last_week: Week) -> Bool {
  any start: Int {
    is_quiet_start(start, record, last_week) and days == days_between(record, start, last_week)
  }
}

spec fn is_quiet_start(start: Int, record: Record, last_week: Week) -> Bool {
  follows_a_sale = start - 1 <= last_week and has_sale_in(record, start - 1)
  is_unsold_since(start, record, last_week) and (follows_a_sale or is_empty_before(start, record))
}

spec fn is_empty_before(start: Int, record: Record) -> Bool {
  every week: Week { start <= week or record.shelf(week) is none }
}

pub spec fn is_unsold_since(start: Int, record: Record, last_week: Week) -> Bool {
  every week: Week {
    if start <= week <= last_week { not has_sale_in(record, week) }
  }
}

// The units from `first` to `last`, and the returns that came off them. Those come off in full,
// even if their week sold less than that, or was empty.
fn net_sales(record: Record, first: Week, last: Week) -> (Int, Size) {
  claim result.0 == units_between(record, first, last)
  claim result.1 == returned_between(record, first, last)

  var units = 0, returned = 0
  for week in first..last + 1 {
    invariant units == units_between(record, first, week - 1)

    tally = record.tally(week)
    units += tally.units
    returned += tally.returned
  }

  (units, returned)
}

// Counts back from `last_week` to a sale, or else to `first_week`. A promotion's sale counts too.
fn quiet_days(record: Record, first_week: Week, last_week: Week) -> Size {
  claim every week: Week {
    if has_sale_in(record, week) and first_week <= week <= last_week {
      result <= 7 * (last_week - week)
    }
  }

  claim if is_empty_before(first_week, record) { is_quiet_time(result, record, last_week) }

  var days = 0
  for week in reverse first_week..last_week + 1 {
    invariant days == days_between(record, week, last_week)
    invariant every later: Week {
      if week <= later <= last_week { not has_sale_in(record, later) }
    }

    shelf = record.shelf(week) else continue
    if shelf.has_sale { return days }
    days += shelf.days
  }

  days
}

// The coefficient of variation of the weeks' sales per day in stock. Each week weighs as much as
// its days, so running out on a Wednesday doesn't look like a drop in demand.
fn variation(shelves: [Shelf]) -> Percent? {
  whole = total(shelves)
  if shelves.size < min_variation_weeks or whole.units == 0 { return none }

  mean = F64(whole.units) / F64(whole.days)
  var squares = 0.0
  for shelf in shelves {
    squares += F64(shelf.days) * (F64(shelf.units) / F64(shelf.days) - mean).powi(2)
  }

  percent_of((squares / F64(whole.days)).sqrt() / mean)
}
