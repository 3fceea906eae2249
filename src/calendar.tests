import ./successors { Replacement }

fn date(text: Str) -> time.Date { time.Date.read(text) else panic("that's a date") }
fn week(text: Str) -> Week { week_of(date(text)) }

// VIEJA was replaced by ROSCA.
fn successors() -> Successors {
  Successors([Replacement { old_code: "VIEJA", new_code: "ROSCA" }])
}

fn calendar_of(seasons: List<Season> = [], delistings: List<Delisting> = []) -> Calendar {
  Calendar(seasons, delistings, successors())
}

const tele = Item { warehouse: "GDL", product: "TELE" }

fn delisting(from: Str, warehouse: Code? = none) -> Delisting {
  Delisting { product: "TELE", week: date(from), warehouse }
}

test "a delisting begins with the week that holds its date" {
  calendar = calendar_of(delistings: [delisting("2026-03-08")])
  expect calendar.delisted_from(tele, week("2026-03-01")) is none
  expect calendar.delisted_from(tele, week("2026-03-02")) == week("2026-03-02")
}

test "a warehouse's own delisting replaces the general one, even if it's later" {
  calendar = calendar_of(delistings: [delisting("2026-03-02"), delisting("2027-01-04", "GDL")])
  now = week("2027-01-03")
  expect calendar.delisted_from(tele, now) is none
  expect calendar.delisted_from(Item { ..tele, warehouse: "MTY" }, now) == week("2026-03-02")
}

test "a delisting week may be repeated, but not contradicted" {
  warehouse: Code? = each(none, "GDL")
  first = delisting("2026-03-02", warehouse)
  expect calendar_of(delistings: [first, delisting("2026-03-08", warehouse)]).delistings.size == 1
  expect calendar_of(delistings: [first, delisting("2026-03-09", warehouse)]) fails :two_delistings(
    "TELE"
  )
}

fn season(from: Str, to: Str, product: Code = "ROSCA", warehouse: Code? = none) -> Season {
  Season { product, from: date(from), to: date(to), warehouse }
}

fn span(first: Str, last: Str) -> Span { Span { first: week(first), last: week(last) } }

fn rosca_seasons(rows: List<Season>, warehouse: Code = "GDL") -> List<Span> {
  item = Item { warehouse, product: "ROSCA" }
  calendar_of(rows).seasons_of(item, proof_only(rows), proof_only(successors()))
}

test "seasons that overlap or touch in whole weeks are joined, in any order" {
  rows = [
    season("2026-02-16", "2026-02-16"),
    season("2026-02-01", "2026-02-02"),
    season("2026-01-06", "2026-01-07"),
    season("2026-01-01", "2026-01-19"),
  ]
  expect rosca_seasons(rows) == [span("2025-12-29", "2026-02-02"), span("2026-02-16", "2026-02-16")]
}

test "a warehouse's seasons replace the general ones of that code only" {
  rows = [
    season("2024-01-01", "2024-01-01", "VIEJA"),
    season("2025-01-06", "2025-01-06"),
    season("2026-01-05", "2026-01-05", warehouse: "GDL"),
    season("2027-01-04", "2027-01-04", "VIEJA", "MTY"),
  ]
  weeks = rows.map(row => span("{row.from}", "{row.to}"))
  expect rosca_seasons(rows, "GDL") == [weeks[0], weeks[2]]
  expect rosca_seasons(rows, "MTY") == [weeks[1], weeks[3]]
  expect rosca_seasons(rows, "MID") == [weeks[0], weeks[1]]
}

test "a season that ends before it begins is refused, even within a week" {
  expect calendar_of([season("2026-01-06", "2026-01-05", "VIEJA")]) fails :backward_season("VIEJA")
}

test "a joined season may last 52 weeks, and no more" {
  first = season("2026-01-05", "2026-07-05", each("VIEJA", "ROSCA"))
  expect rosca_seasons([first, season("2026-07-06", "2027-01-03")]).size == 1
  expect rosca_seasons([first, season("2026-07-06", "2027-01-04")]) fails :long_season(_)
  expect rosca_seasons([season("0000-01-01", "9999-12-31")]) fails :long_season(_)
}
