import ./helpers { date, filled_history, link, row }

// The history ends with the week of Monday 2027-01-04, and "old" is replaced by "new".
fn history_of(rows: [Sales]) -> History {
  filled_history(rows, [link("old", "new")], date("2027-01-04"))
}

fn shelves_of(rows: [Sales]) -> List<Shelf> {
  record = history_of(rows).records[Item { warehouse: "GDL", product: "new" }]
  record.stocked_weeks().map(week => record.shelf(week) else panic("it was stocked"))
}

test "a week that two codes share has the units of both, and the days of the longer" {
  rows = [row("old", 5, "2026-12-07", 3), row("new", 8, "2026-12-09", 5)]
  expect history_of(rows).records.size == 1
  expect shelves_of(rows) == [Shelf { units: 13, days: 5, has_sale: true }]
}

test "an empty week has no shelf, but its product is known" {
  expect shelves_of([row("new", 0, "2026-12-07", 0)]) == []
}

test "a sale with no days in stock counts as one day" {
  expect shelves_of([row("new", 4, "2026-12-07", 0)])
    == [Shelf { units: 4, days: 1, has_sale: true }]
}

test "a week that returns bring to zero or less has no units" {
  expect shelves_of([row("new", -4, "2026-12-07", 7)])
    == [Shelf { units: 0, days: 7, has_sale: false }]

  (returned, left) = each((-3, 5), (-8, 0), (-9, 0))
  rows = [row("old", returned, "2026-12-07", 3), row("new", 8, "2026-12-07", 5)]
  expect shelves_of(if each(true, false) { rows } else { rows.reversed() })
    == [Shelf { units: left, days: 5, has_sale: true }]
}

test "a return doesn't put a product on the shelf, or take it off" {
  expect shelves_of([row("new", -4, "2026-12-07", 0)]) == []

  sale = row("new", 4, "2026-12-07", 0)
  refund = row("old", each(-4, -5), "2026-12-07", 0)
  one_day = Shelf { units: 0, days: 1, has_sale: true }
  expect shelves_of([sale, refund]) == [one_day] and shelves_of([refund, sale]) == [one_day]
  expect shelves_of([Sales { ..sale, days_in_stock: 1 }, refund]) == [one_day]
  expect shelves_of([refund, Sales { ..sale, units: 1 - refund.units }])
    == [Shelf { units: 1, days: 1, has_sale: true }]
}

test "a second row for a week is refused, even if the first was empty" {
  first = row("old", 0, "2026-12-07", each(0, 7))
  expect history_of([first, row("old", 5, "2026-12-13", 7)]) fails RepeatedWeek { .. }
}

test "the last week is whole, and later rows are left out" {
  rows = [
    row("new", 1, "2027-01-10", 7),
    row("new", 2, "2027-01-11", 7),
    row("x", 3, "9999-12-31", 7),
  ]
  expect history_of(rows).records.size == 1
  expect shelves_of(rows) == [Shelf { units: 1, days: 7, has_sale: true }]
}
