import random
import ./measured_weeks { full_weeks, measured, year_with_peak }

fn score(weeks: [(Int, Int)], promoted: [Week] = []) -> Percent {
  measured(weeks, promoted).season_score else panic("there's enough history")
}

const peak_weeks: List<Week> = [44, 45, 46, 47, 48, 49, 50, 51, 96, 97, 98, 99, 100, 101, 102, 103]

test "a peak that comes back scores high, even if it grows" {
  // The mean is 3.724 a day. The last 49 periods' squared excesses add up to 664,170, and the
  // allowances to 21,316 for a mild swing and 5,110 for chance.
  expect score(year_with_peak(14, 105) + year_with_peak(14, 105)) == 96.17
  expect score(year_with_peak(10, 100) + year_with_peak(15, 150)) > 80
  expect score(year_with_peak(0, 100) + year_with_peak(0, 300)) > 80
  expect score(year_with_peak(0, 300) + year_with_peak(0, 100)) > 80
}

test "a peak that moves or doesn't come back scores nothing" {
  expect score(year_with_peak(10, 100) + year_with_peak(10, 100).reversed()) == 0
  expect score(year_with_peak(0, 100) + year_with_peak(0, 0)) == 0
  expect score(year_with_peak(0, 0) + year_with_peak(0, 0)) == 0
}

test "a broad swell that's ten weeks late scores nothing, though it overlaps the last" {
  swell = List.filled(31, 500) + List.filled(31, 0)
  expect score(full_weeks((swell + swell + swell + swell)[..each(124..186)])) == 0
}

test "a trend is no season" {
  growth = full_weeks(List.filled_by(104, week => 10 * week))
  expect score(growth) == 0 and score(growth.reversed()) == 0
}

test "a mild swing and a stray sale are no season" {
  expect score(year_with_peak(1000, 1300) + year_with_peak(1000, 1300)) < 30

  one_sale = full_weeks(List.filled(51, 0) + [1])
  expect score(one_sale + one_sale) < 50
}

test "shelves that are empty at the same time each year are no season" {
  year = List.filled(40, (70, 7)) + List.filled(12, (0, 0))
  expect score(year + year) == 0
}

test "a yearly promotion is no season, unless it has nine tenths of the sales" {
  expect score(year_with_peak(10, 494) + year_with_peak(10, 494), peak_weeks) == 0
  expect score(year_with_peak(10, 495) + year_with_peak(10, 495), peak_weeks) > 90
}

// Its demand is steady but for a yearly promotion, which has from about 82% to 93% of it. A
// promotion that's left out scores 0, or nothing.
test "empty days never decide whether a yearly promotion is a season" (seed: u32) {
  var rng = random.new(seed)
  (usual, on_promotion) = (10, 250 + rng.below(500))
  first_empty = rng.below(104)
  last_empty = first_empty + rng.below(20)
  weeks = List.filled_by(104, at => {
    days = min(7, 1 + rng.below(14))
    if peak_weeks.has(Week(at)) { return (on_promotion * days, days) }
    if first_empty <= at <= last_empty { (0, 0) } else { (usual * days, days) }
  })

  is_season = 8 * on_promotion >= 9 * 44 * usual
  expect ((measured(weeks, peak_weeks).season_score else 0) > 0) == is_season
}

test "the season test needs 25 periods with a week's stock in both years" {
  expect measured(full_weeks(List.filled(76, 5))).season_score is none
  expect measured(full_weeks(List.filled(77, 5))).season_score == 0.00
}

test "a peak that was missed for lack of stock leaves the season untested" {
  missed = full_weeks(List.filled(44, 0)) + List.filled(8, (0, 0))
  expect measured(year_with_peak(0, 100) + missed).season_score is none
}

test "a short peak that met an empty shelf leaves the season untested, whichever week it is" {
  // Until week 124, the tested periods still hold the peak before it.
  var weeks = full_weeks(List.filled(each(125..170), 50))
  for at in [12, 13, 64, 65] { weeks[at] = (500, 7) }
  for at in [118, 119] { weeks[at] = (0, 0) }
  expect measured(weeks).season_score is none
}

test "what's left of a peak can show a season, if the shelf was empty for the rest" {
  var weeks = full_weeks(List.filled(104, 0))
  weeks[12] = (300, 7)
  weeks[13] = (700, 7)
  weeks[64] = (300, 7)
  weeks[65] = (0, 0)
  expect score(weeks) > 90
}

test "a peak at the very start of the history is found again" {
  units = List.filled_by(each(77..111), week => if week % 52 is 1 | 2 { 300 } else { 0 })
  expect score(full_weeks(units)) > 90
}

test "empty weeks leave the season tested, if the busiest weeks are only a mild swing" {
  var weeks = full_weeks(List.filled(130, 50))
  for at in 100..104 { weeks[at] = (0, 0) }
  for at in 48..52 { weeks[at] = (55, 7) }
  expect score(weeks) < 10
}
