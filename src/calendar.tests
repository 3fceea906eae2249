fn date(text: Str) -> time.Date { time.Date.read(text) else panic("that's a date") }
fn week(text: Str) -> Week { week_of(date(text)) }

const tele = Item { warehouse: "GDL", product: "TELE" }

fn delisting(from: Str, warehouse: Code? = none) -> Delisting {
  Delisting { product: "TELE", week: date(from), warehouse }
}

test "a delisting begins with the week that holds its date" {
  calendar = Calendar([delisting("2026-03-08")])
  expect calendar.delisted_from(tele, week("2026-03-01")) is none
  expect calendar.delisted_from(tele, week("2026-03-02")) == week("2026-03-02")
}

test "a warehouse's own delisting replaces the general one, even if it's later" {
  calendar = Calendar([delisting("2026-03-02"), delisting("2027-01-04", "GDL")])
  now = week("2027-01-03")
  expect calendar.delisted_from(tele, now) is none
  expect calendar.delisted_from(Item { ..tele, warehouse: "MTY" }, now) == week("2026-03-02")
}

test "a delisting week may be repeated, but not contradicted" {
  warehouse: Code? = each(none, "GDL")
  first = delisting("2026-03-02", warehouse)
  expect Calendar([first, delisting("2026-03-08", warehouse)]).delistings.size == 1
  expect Calendar([first, delisting("2026-03-09", warehouse)]) fails :two_delistings("TELE")
}
