import ./successors { Replacement }

fn date(text: Str) -> time.Date { time.Date.read(text) else panic("that's a date") }

fn row(product: Code, day: Str, units: Units, days_in_stock: Days) -> Sales {
  Sales { warehouse: "GDL", product, week: date(day), units, days_in_stock }
}

// The history ends with the week of Monday 2027-01-04, and "old" is replaced by "new".
fn history_of(rows: [Sales]) -> History {
  links = [Replacement { old_code: "old", new_code: "new" }]
  var history = History(date("2027-01-04"), Successors(links))
  for sales in rows { history.add(sales) }
  history
}

fn shelves_of(rows: [Sales]) -> List<Shelf> {
  history_of(rows).records[Item { warehouse: "GDL", product: "new" }].shelves.values()
}

test "a week runs from Monday to Sunday" {
  expect week_of(date("2027-01-04")) == week_of(date("2027-01-10"))
  expect week_of(date("2027-01-04")) == week_of(date("2027-01-03")) + 1
  expect week_of(date("1969-12-28")) == -1
}

test "a week that two codes share has the units of both, and the days of the longer" {
  rows = [row("old", "2026-12-07", 5, 3), row("new", "2026-12-09", 8, 5)]
  expect history_of(rows).records.size == 1
  expect shelves_of(rows) == [Shelf { units: 13, days: 5, has_sale: true }]
}

test "an empty week is dropped, but its product is known" {
  expect shelves_of([row("new", "2026-12-07", 0, 0)]) == []
}

test "a sale with no days in stock counts as one day" {
  expect shelves_of([row("new", "2026-12-07", 4, 0)])
    == [Shelf { units: 4, days: 1, has_sale: true }]
}

test "a week that returns bring to zero or less has no units" {
  expect shelves_of([row("new", "2026-12-07", -4, 7)])
    == [Shelf { units: 0, days: 7, has_sale: false }]

  (returned, left) = each((-3, 5), (-8, 0), (-9, 0))
  rows = [row("old", "2026-12-07", returned, 3), row("new", "2026-12-07", 8, 5)]
  expect shelves_of(if each(true, false) { rows } else { rows.reversed() })
    == [Shelf { units: left, days: 5, has_sale: true }]
}

test "a return doesn't put a product on the shelf, or take it off" {
  expect shelves_of([row("new", "2026-12-07", -4, 0)]) == []

  sale = row("new", "2026-12-07", 4, 0)
  refund = row("old", "2026-12-07", each(-4, -5), 0)
  one_day = Shelf { units: 0, days: 1, has_sale: true }
  expect shelves_of([sale, refund]) == [one_day] and shelves_of([refund, sale]) == [one_day]
  expect shelves_of([Sales { ..sale, days_in_stock: 1 }, refund]) == [one_day]
  expect shelves_of([refund, Sales { ..sale, units: 1 - refund.units }])
    == [Shelf { units: 1, days: 1, has_sale: true }]
}

test "a second row for a week is refused, even if the first was empty" {
  first = row("old", "2026-12-07", 0, each(0, 7))
  expect history_of([first, row("old", "2026-12-13", 5, 7)]) fails RepeatedWeek { .. }
}

test "the last week is whole, and later rows are left out" {
  rows = [
    row("new", "2027-01-10", 1, 7),
    row("new", "2027-01-11", 2, 7),
    row("x", "9999-12-31", 3, 7),
  ]
  expect history_of(rows).records.size == 1
  expect shelves_of(rows) == [Shelf { units: 1, days: 7, has_sale: true }]
}
