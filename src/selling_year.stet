// Works out what a product's supplied seasons mean for one run. Its year ends with a season, and
// not with the run, so it holds each season just once, wherever Easter falls.
import ./calendar { Span, are_joined, covers }
import ./record { Record, days_between, days_in, has_no_sale, has_sale_in, tally_in }
import ./weeks { Total, Week, longest_year, shortest_year, weeks_in_year }

// With fewer days than this, a season with no sale may only have had a leftover on the shelf.
const min_unsold_days = 7

// The seasons of a product, while they apply.
pub data Seasons {
  counted: SellingYear?,  // none until a season has had a sale, or a week on the shelf
  have_run_out: Bool,     // the last one given has finished
}

// The 52 weeks that end with the counted season. Its units are net of returns.
pub data SellingYear {
  season: Span,
  season_weeks: Size = 0,  // of all the seasons in it, even those that are empty or still to come
  in_season: Total = Total {},
  other_units: Int = 0,
  returned: Size = 0,  // the total of the negative rows that came off either
}

// `seasons` are joined, and earliest first. Returns none if they don't apply.
pub fn applying_seasons(seasons: [Span], record: Record, last_week: Week) -> Seasons? {
  proved require are_joined(seasons)

  claim are_applying(result, seasons, record, last_week)

  latest = try seasons.last()
  if last_week - latest.last > longest_year { return none }

  Seasons {
    counted: counted_season(seasons, record, last_week)
      .map(season => year_ending(season, seasons, record)),
    have_run_out: latest.last <= last_week,
  }
}

// Seasons apply until more than 55 weeks have passed since the last of them.
pub spec fn are_applying(
  found: Seasons?,
  seasons: [Span],
  record: Record,
  last_week: Week,
) -> Bool {
  opaque
  if not are_joined(seasons) { return false }

  applying = found else return every season in seasons { last_week - season.last > 55 }
  (any season in seasons { last_week - season.last <= 55 })
    and applying.have_run_out == (every season in seasons { season.last <= last_week })
    and is_counted(applying.counted?.season, seasons, record, last_week)
    and if applying.counted is some(year) { has_its_totals(year, seasons, record) } else { true }
}

// The counted season is the latest finished one that was stocked, or else a running one that is.
spec fn is_counted(found: Span?, seasons: [Span], record: Record, last_week: Week) -> Bool {
  counted = found else return every season in seasons {
    season.first > last_week or not is_stocked(season, record)
  }

  seasons.has(counted)
    and is_stocked(counted, record)
    and counted.first <= last_week
    and every season in seasons {
      if season.last <= last_week and is_stocked(season, record) {
        season.last <= counted.last <= last_week
      }
    }
}

// A season was stocked if it had a sale, or seven days on the shelf.
spec fn is_stocked(season: Span, record: Record) -> Bool {
  days_between(record, season.first, season.last) >= 7 or any week: Week {
    season.first <= week <= season.last and has_sale_in(record, week)
  }
}

spec fn has_its_totals(year: SellingYear, seasons: [Span], record: Record) -> Bool {
  has_totals_before(year.season.last + 1, year, seasons, record)
}

// Every season week counts, but only its days on the shelf go into the rate.
spec fn has_totals_before(stop: Int, year: SellingYear, seasons: [Span], record: Record) -> Bool {
  end = year.season.last
  weeks = range_list(end - 51, stop)
  year.season_weeks == weeks.sum(week => if is_season_week(week, end, seasons) { 1 } else { 0 })
    and year.in_season.units == weeks.sum(week => if is_season_week(week, end, seasons) {
      tally_in(record, week).units
    } else {
      0
    })
    and year.in_season.days == weeks.sum(week => if is_season_week(week, end, seasons) {
      days_in(record, week)
    } else {
      0
    })
    and year.other_units
      == weeks.sum(week => if covers(seasons, week) { 0 } else { tally_in(record, week).units })
    and year.returned == weeks.sum(week => returns_that_count(week, end, seasons, record))
}

spec fn returns_that_count(week: Int, end: Int, seasons: [Span], record: Record) -> Int {
  is_left_out = covers(seasons, week) and not is_season_week(week, end, seasons)
  if is_left_out { 0 } else { tally_in(record, week).returned }
}

spec fn is_season_week(week: Int, end: Int, seasons: [Span]) -> Bool {
  any season in seasons {
    season.first <= week <= season.last and end - season.last < 49
  }
}

fn counted_season(seasons: [Span], record: Record, last_week: Week) -> Span? {
  proved require are_joined(seasons)

  claim is_counted(result, seasons, record, last_week)

  var counted: Span? = none
  for season in seasons {
    can_count = season.last <= last_week or (counted is none and season.holds(last_week))
    if can_count and was_stocked(season, record) { counted = season }
  }

  counted
}

fn was_stocked(season: Span, record: Record) -> Bool {
  claim result == is_stocked(season, record)

  var days = 0
  for week in season.first..season.last + 1 {
    invariant days == days_between(record, season.first, week - 1)

    shelf = record.shelf(week) else continue
    if shelf.has_sale { return true }
    days += shelf.days
  }

  days >= min_unsold_days
}

fn year_ending(counted: Span, seasons: [Span], record: Record) -> SellingYear {
  claim result.season == counted and has_its_totals(result, seasons, record)

  var year = SellingYear { season: counted }
  for week in counted.last + 1 - weeks_in_year..counted.last + 1 {
    invariant year.season == counted and has_totals_before(week, year, seasons, record)

    tally = record.tally(week)

    // A season that ended a short year earlier is the same one, a year before. It counts nowhere.
    if seasons.any(season => season.holds(week) and counted.last - season.last < shortest_year) {
      year.season_weeks += 1
      year.in_season.add(Total { units: tally.units, days: record.shelf(week)?.days else 0 })
      year.returned += tally.returned
    } else if not seasons.any(season => season.holds(week)) {
      year.other_units += tally.units
      year.returned += tally.returned
    }
  }

  year
}

// Returns alone never give a selling year any units.
pub proof fn no_sale_is_counted(found: Seasons?, seasons: [Span], record: Record, last_week: Week) {
  require has_no_sale(record), are_applying(found, seasons, record, last_week)

  claim if found is some(applying) and applying.counted is some(year) {
    year.in_season.units <= 0 and year.other_units <= 0
  }
}

// Once a stocked season has ended, later runs find the same year until another stocked one ends,
// whatever is sold in between and however far apart the two are.
pub proof fn the_year_stands_still(
  seasons: [Span],
  record: Record,
  last_week: Week,
  later_record: Record,
  later_week: Week,
) {
  require are_joined(seasons), last_week <= later_week
  require every week: Week {
    week > last_week
      or (later_record.tally(week) == record.tally(week)
        and later_record.shelf(week) == record.shelf(week))
  }

  require every season in seasons {
    not (last_week < season.last <= later_week and is_stocked(season, later_record))
  }

  claim if applying_seasons(seasons, record, last_week) is some(before)
      and before.counted is some(year)
      and year.season.last <= last_week
      and applying_seasons(seasons, later_record, later_week) is some(after) {
    after.counted == year
  }

  prove every season: Span {
    if season.last <= last_week {
      is_stocked(season, record) == is_stocked(season, later_record)
    }
  } by {
    sum_same(
      range_list(season.first, season.last + 1),
      week => days_in(record, week),
      week => days_in(later_record, week),
    )
  }

  prove every counted: Span, later: Span? {
    if is_counted(counted, seasons, record, last_week)
        and counted.last <= last_week
        and is_counted(later, seasons, later_record, later_week) {
      later == counted
    }
  }

  prove every one: SellingYear, other: SellingYear {
    if one.season == other.season
        and one.season.last <= last_week
        and has_its_totals(one, seasons, record)
        and has_its_totals(other, seasons, later_record) {
      one == other
    }
  } by {
    spec end = one.season.last
    spec weeks = range_list(end - 51, end + 1)
    sum_same(
      weeks,
      week => if is_season_week(week, end, seasons) { tally_in(record, week).units } else { 0 },
      week => if is_season_week(week, end, seasons) {
        tally_in(later_record, week).units
      } else {
        0
      },
    )
    sum_same(
      weeks,
      week => if is_season_week(week, end, seasons) { days_in(record, week) } else { 0 },
      week => if is_season_week(week, end, seasons) { days_in(later_record, week) } else { 0 },
    )
    sum_same(
      weeks,
      week => if covers(seasons, week) { 0 } else { tally_in(record, week).units },
      week => if covers(seasons, week) { 0 } else { tally_in(later_record, week).units },
    )
    sum_same(
      weeks,
      week => returns_that_count(week, end, seasons, record),
      week => returns_that_count(week, end, seasons, later_record),
    )
  }
}
