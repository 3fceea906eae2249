import ./measured_weeks { full_weeks, measured, year_with_peak }

test "variation is the standard deviation over the mean" {
  expect measured(full_weeks([2, 4, 4, 4, 5, 5, 7, 9])).variation == 40.00
  expect measured(full_weeks([0, 0, 0, 8])).variation == 173.21
}

test "empty and part weeks don't make steady demand look erratic" {
  demand = measured([(70, 7), (30, 3), (0, 0), (0, 0), (10, 1), (70, 7), (0, 0)])
  expect demand == Demand {
    ..demand,
    year: Total { units: 180, days: 18 },
    age_days: 49,
    shelf_days: 18,
    absent_weeks: 1,
    quiet_days: 0,
    variation: 0.00,
  }
}

test "a part week weighs as much as its days" {
  // The mean is 2 a day, and the variance is (21 * 1 + 3 * 49) / 24.
  expect measured([(7, 7), (7, 7), (7, 7), (27, 3)]).variation == 132.29
}

test "a promotion counts toward sales, but not toward variation" {
  demand = measured(full_weeks([10, 10, 90, 10, 10]), promoted: [2])
  expect demand.year.units == 130 and demand.variation == 0.00
}

test "variation needs four ordinary weeks, and a sale in one of them" {
  expect measured(full_weeks([5, 5, 5])).variation is none
  expect measured(full_weeks([5, 5, 5, 5]), promoted: [1]).variation is none
  expect measured(full_weeks([0, 0, 9, 0, 0]), promoted: [2]).variation is none
}

test "the year is the last 52 weeks" {
  demand = measured(full_weeks([1000, 2] + List.filled(51, 1)))
  expect demand.year == Total { units: 53, days: 364 }
  expect demand.variation == 13.47
}

test "quiet days are days on the shelf since the last sale, even a promotion's" {
  weeks = [(0, 7), (3, 7), (0, 7), (0, 0), (0, 0), (0, 2)]
  expect measured(weeks, promoted: [1]).quiet_days == 9

  never_sold = measured(full_weeks(List.filled(60, 0)))
  expect never_sold.quiet_days == 420 and not never_sold.has_sold
}

test "returns come off the year, and in every other measure their week sold nothing" {
  weeks = year_with_peak(10, 100) + year_with_peak(10, 100)
  days = each(7, 2, 0)
  unsold = measured(weeks + [(0, days)])
  expect measured(weeks + [(-2000, days)])
    == Demand { ..unsold, year: Total { ..unsold.year, units: -770 }, returned: 2000 }
}

expect measured([(0, 0)]).year == Total {}
