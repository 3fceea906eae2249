import random
import ./helpers { filled_history, row }
import ./weeks { start_of }

// Measures weeks of (units, days), oldest first and numbered from 0. No days means an empty shelf.
fn measured(weeks: [(Int, Int)], promoted: [Week] = []) -> Demand {
  last_week = Week(weeks.size - 1)
  rows = List.filled_by(weeks.size, at => {
    (units, days) = weeks[at]
    row("a", units, "{start_of(Week(at))}", days)
  })

  history = filled_history(rows, [], start_of(last_week))
  measure(history.records[history.item("GDL", "a")], Set.of(promoted), last_week)
}

fn full_weeks(units: [Int]) -> List<(Int, Int)> { units.map(sold => (sold, 7)) }

test "variation is the standard deviation over the mean" {
  expect measured(full_weeks([2, 4, 4, 4, 5, 5, 7, 9])).variation == 40.00
  expect measured(full_weeks([0, 0, 0, 8])).variation == 173.21
}

test "empty and part weeks don't make steady demand look erratic" {
  demand = measured([(70, 7), (30, 3), (0, 0), (0, 0), (10, 1), (70, 7), (0, 0)])
  expect demand == Demand {
    ..demand,
    year: Total { units: 180, days: 18 },
    age_days: 49,
    shelf_days: 18,
    absent_weeks: 1,
    quiet_days: 0,
    variation: 0.00,
  }
}

test "a part week weighs as much as its days" {
  // The mean is 2 a day, and the variance is (21 * 1 + 3 * 49) / 24.
  expect measured([(7, 7), (7, 7), (7, 7), (27, 3)]).variation == 132.29
}

test "a promotion counts toward sales, but not toward variation" {
  demand = measured(full_weeks([10, 10, 90, 10, 10]), promoted: [2])
  expect demand.year.units == 130 and demand.variation == 0.00
}

test "variation needs four ordinary weeks, and a sale in one of them" {
  expect measured(full_weeks([5, 5, 5])).variation is none
  expect measured(full_weeks([5, 5, 5, 5]), promoted: [1]).variation is none
  expect measured(full_weeks([0, 0, 9, 0, 0]), promoted: [2]).variation is none
}

test "the year is the last 52 weeks" {
  demand = measured(full_weeks([1000, 2] + List.filled(51, 1)))
  expect demand.year == Total { units: 53, days: 364 }
  expect demand.variation == 13.47
}

test "quiet days are days on the shelf since the last sale, even a promotion's" {
  weeks = [(0, 7), (3, 7), (0, 7), (0, 0), (0, 0), (0, 2)]
  expect measured(weeks, promoted: [1]).quiet_days == 9

  never_sold = measured(full_weeks(List.filled(60, 0)))
  expect never_sold.quiet_days == 420 and not never_sold.has_sold
}

test "returns come off the year, and in every other measure their week sold nothing" {
  weeks = year_with_peak(10, 100) + year_with_peak(10, 100)
  days = each(7, 2, 0)
  unsold = measured(weeks + [(0, days)])
  expect measured(weeks + [(-2000, days)])
    == Demand { ..unsold, year: Total { ..unsold.year, units: -770 }, returned: 2000 }
}

expect measured([(0, 0)]).year == Total {}

// A year of full weeks that sells `peak` a week in its last eight, and `usual` in the others.
fn year_with_peak(usual: Int, peak: Int) -> List<(Int, Int)> {
  full_weeks(List.filled(44, usual) + List.filled(8, peak))
}

fn score(weeks: [(Int, Int)], promoted: [Week] = []) -> Percent {
  measured(weeks, promoted).season_score else panic("there's enough history")
}

const peak_weeks: List<Week> = [44, 45, 46, 47, 48, 49, 50, 51, 96, 97, 98, 99, 100, 101, 102, 103]

test "a peak that comes back scores high, even if it grows" {
  // The mean is 3.724 a day. The last 49 periods' squared excesses add up to 664,170, and the
  // allowances to 21,316 for a mild swing and 5,110 for chance.
  expect score(year_with_peak(14, 105) + year_with_peak(14, 105)) == 96.17
  expect score(year_with_peak(10, 100) + year_with_peak(15, 150)) > 80
  expect score(year_with_peak(0, 100) + year_with_peak(0, 300)) > 80
  expect score(year_with_peak(0, 300) + year_with_peak(0, 100)) > 80
}

test "a peak that moves or doesn't come back scores nothing" {
  expect score(year_with_peak(10, 100) + year_with_peak(10, 100).reversed()) == 0
  expect score(year_with_peak(0, 100) + year_with_peak(0, 0)) == 0
  expect score(year_with_peak(0, 0) + year_with_peak(0, 0)) == 0
}

test "a broad swell that's ten weeks late scores nothing, though it overlaps the last" {
  swell = List.filled(31, 500) + List.filled(31, 0)
  expect score(full_weeks((swell + swell + swell + swell)[..each(124..186)])) == 0
}

test "a trend is no season" {
  growth = full_weeks(List.filled_by(104, week => 10 * week))
  expect score(growth) == 0 and score(growth.reversed()) == 0
}

test "a mild swing and a stray sale are no season" {
  expect score(year_with_peak(1000, 1300) + year_with_peak(1000, 1300)) < 30

  one_sale = full_weeks(List.filled(51, 0) + [1])
  expect score(one_sale + one_sale) < 50
}

test "shelves that are empty at the same time each year are no season" {
  year = List.filled(40, (70, 7)) + List.filled(12, (0, 0))
  expect score(year + year) == 0
}

test "a yearly promotion is no season, unless it has nine tenths of the sales" {
  expect score(year_with_peak(10, 494) + year_with_peak(10, 494), peak_weeks) == 0
  expect score(year_with_peak(10, 495) + year_with_peak(10, 495), peak_weeks) > 90
}

// Its demand is steady but for a yearly promotion, which has from about 82% to 93% of it. A
// promotion that's left out scores 0, or nothing.
test "empty days never decide whether a yearly promotion is a season" (seed: u32) {
  var rng = random.new(seed)
  (usual, on_promotion) = (10, 250 + rng.below(500))
  first_empty = rng.below(104)
  last_empty = first_empty + rng.below(20)
  weeks = List.filled_by(104, at => {
    days = min(7, 1 + rng.below(14))
    if peak_weeks.has(Week(at)) { return (on_promotion * days, days) }
    if first_empty <= at <= last_empty { (0, 0) } else { (usual * days, days) }
  })

  is_season = 8 * on_promotion >= 9 * 44 * usual
  expect ((measured(weeks, peak_weeks).season_score else 0) > 0) == is_season
}

test "the season test needs 25 periods with a week's stock in both years" {
  expect measured(full_weeks(List.filled(76, 5))).season_score is none
  expect measured(full_weeks(List.filled(77, 5))).season_score == 0.00
}

test "a peak that was missed for lack of stock leaves the season untested" {
  missed = full_weeks(List.filled(44, 0)) + List.filled(8, (0, 0))
  expect measured(year_with_peak(0, 100) + missed).season_score is none
}

test "a short peak that met an empty shelf leaves the season untested, whichever week it is" {
  // Until week 124, the tested periods still hold the peak before it.
  var weeks = full_weeks(List.filled(each(125..170), 50))
  for at in [12, 13, 64, 65] { weeks[at] = (500, 7) }
  for at in [118, 119] { weeks[at] = (0, 0) }
  expect measured(weeks).season_score is none
}

test "what's left of a peak can show a season, if the shelf was empty for the rest" {
  var weeks = full_weeks(List.filled(104, 0))
  weeks[12] = (300, 7)
  weeks[13] = (700, 7)
  weeks[64] = (300, 7)
  weeks[65] = (0, 0)
  expect score(weeks) > 90
}

test "a peak at the very start of the history is found again" {
  units = List.filled_by(each(77..111), week => if week % 52 is 1 | 2 { 300 } else { 0 })
  expect score(full_weeks(units)) > 90
}

test "empty weeks leave the season tested, if the busiest weeks are only a mild swing" {
  var weeks = full_weeks(List.filled(130, 50))
  for at in 100..104 { weeks[at] = (0, 0) }
  for at in 48..52 { weeks[at] = (55, 7) }
  expect score(weeks) < 10
}
