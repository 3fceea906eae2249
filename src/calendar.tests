import ./helpers { date, delisting, link, season }

fn week(text: Str) -> Week { week_of(date(text)) }

// VIEJA was replaced by ROSCA.
fn successors() -> Successors { Successors([link("VIEJA", "ROSCA")]) }

fn calendar_of(seasons: List<Season> = [], delistings: List<Delisting> = []) -> Calendar {
  Calendar(seasons, delistings, successors())
}

const tele = Item { warehouse: "GDL", product: "TELE" }

test "a delisting begins with the week that holds its date" {
  calendar = calendar_of(delistings: [delisting("TELE", "2026-03-08")])
  expect calendar.delisted_from(tele, week("2026-03-01")) is none
  expect calendar.delisted_from(tele, week("2026-03-02")) == week("2026-03-02")
}

test "a warehouse's own delisting replaces the general one, even if it's later" {
  calendar = calendar_of(delistings: [
    delisting("TELE", "2026-03-02"),
    delisting("TELE", "2027-01-04", "GDL"),
  ])
  now = week("2027-01-03")
  expect calendar.delisted_from(tele, now) is none
  expect calendar.delisted_from(Item { ..tele, warehouse: "MTY" }, now) == week("2026-03-02")
}

test "a delisting week may be repeated, but not contradicted" {
  warehouse: Code? = each(none, "GDL")
  first = delisting("TELE", "2026-03-02", warehouse)
  same = delisting("TELE", "2026-03-08", warehouse)
  later = delisting("TELE", "2026-03-09", warehouse)
  expect calendar_of(delistings: [first, same]).delistings.size == 1
  expect calendar_of(delistings: [first, later]) fails :two_delistings("TELE")
}

fn span(first: Str, last: Str) -> Span { Span { first: week(first), last: week(last) } }

fn rosca_seasons(rows: List<Season>, warehouse: Code = "GDL") -> List<Span> {
  item = Item { warehouse, product: "ROSCA" }
  calendar_of(rows).seasons_of(item, proof_only(rows), proof_only(successors()))
}

test "seasons that overlap or touch in whole weeks are joined, in any order" {
  rows = [
    season("ROSCA", "2026-02-16", "2026-02-16"),
    season("ROSCA", "2026-02-01", "2026-02-02"),
    season("ROSCA", "2026-01-06", "2026-01-07"),
    season("ROSCA", "2026-01-01", "2026-01-19"),
  ]
  expect rosca_seasons(rows) == [span("2025-12-29", "2026-02-02"), span("2026-02-16", "2026-02-16")]
}

test "a warehouse's seasons replace the general ones of that code only" {
  rows = [
    season("VIEJA", "2024-01-01", "2024-01-01"),
    season("ROSCA", "2025-01-06", "2025-01-06"),
    season("ROSCA", "2026-01-05", "2026-01-05", warehouse: "GDL"),
    season("VIEJA", "2027-01-04", "2027-01-04", "MTY"),
  ]
  weeks = rows.map(row => span("{row.from}", "{row.to}"))
  expect rosca_seasons(rows, "GDL") == [weeks[0], weeks[2]]
  expect rosca_seasons(rows, "MTY") == [weeks[1], weeks[3]]
  expect rosca_seasons(rows, "MID") == [weeks[0], weeks[1]]
}

test "a season that ends before it begins is refused, even within a week" {
  expect calendar_of([season("VIEJA", "2026-01-06", "2026-01-05")]) fails :backward_season("VIEJA")
}

test "a joined season may last 52 weeks, and no more" {
  first = season(each("VIEJA", "ROSCA"), "2026-01-05", "2026-07-05")
  expect rosca_seasons([first, season("ROSCA", "2026-07-06", "2027-01-03")]).size == 1
  expect rosca_seasons([first, season("ROSCA", "2026-07-06", "2027-01-04")]) fails :long_season(_)
  expect rosca_seasons([season("ROSCA", "0000-01-01", "9999-12-31")]) fails :long_season(_)
}
