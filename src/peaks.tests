// `sold` has the units of each week from 0. The shelf is full, apart from the `empty` weeks.
fn record_of(sold: [Int], empty: [Week] = []) -> Record {
  var record = Record()
  for at, units in sold {
    if not empty.has(Week(at)) {
      expect record.add("a", Week(at), units, 7, is_old_code: false)
    }
  }

  record
}

// A product that sold 100 units in each of the `peaks`, and nothing in the other weeks from 0.
fn waits_in_weeks(peaks: [Week], empty: [Week], last_week: Week) -> (Int, Int) {
  sold = List.filled_by(last_week + 1, at => if peaks.has(Week(at)) { 100 } else { 0 })
  found = waits_for_peaks(record_of(sold, empty), 0, peaks.last() else last_week, last_week)
  (found.any_peak / 7, found.yearly_peak / 7)
}

test "a peak is yearly if it's back after 49 to 55 weeks" {
  expect waits_in_weeks([0, each(49, 55)], [], 80) == (55, 55)
  expect waits_in_weeks([0, each(48, 56)], [], 80) == (55, 0)
}

test "a later order doesn't put off a yearly peak" {
  expect waits_in_weeks([0, 52, 72], [], 80) == (55, 35)
}

test "only an empty week in which the peak was due adds to the wait" {
  expect waits_in_weeks([0, 52], [100, 108], 120) == (55, 55)
  expect waits_in_weeks([0, 52], [104], 120) == (106, 106)
}

test "a peak is forgotten after five years, even if its shelf is empty every time" {
  empty: List<Week> = [104, 156, 208, 260]
  expect waits_in_weeks([0, 52], empty, 259) == (208, 208)
  expect waits_in_weeks([0, 52], empty, 260) == (259, 0)
  expect waits_in_weeks([0, 52], empty, 312) == (0, 0)
}

// With its first week set aside, week 20 sells twice as much as the other 13 of its off season.
// Only in the second case did three of them sell, so that it has to stand out by its size.
test "the stretch that's set aside may begin before the history does" {
  (in_week_12, in_week_20) = each((0, 2), (1, 4))
  sold = [100, 0, 0, 0, 0, 0, 0, 0, 0, 0, 0, 0, in_week_12, 1, 0, 0, 0, 0, 0, 0, in_week_20]
  expect waits_for_peaks(record_of(sold), 0, 20, 20).any_peak == 7 * 55
}

test "a peak may follow two larger orders that are far apart, but not three" {
  (count, expected) = each((2, 55), (3, 0))
  var sold = List.filled_by(53, week => if week % 52 == 0 { 100 } else { 0 })
  for week in [12, 44, 28][..count] { sold[week] = 1000 }
  expect waits_for_peaks(record_of(sold), 0, 52, 52).yearly_peak == 7 * expected
}
