// Runs the library on sales that are net of returns. Each case is in GDL beside CAFE, which sells
// 100 in every week and earns 10 pesos a unit.
import ./evidence { MarginError }
import ./helpers { Case, delisting, link, row, season, sells }
import ./history { RepeatedWeek }
import ./ranking { Pesos }
import ./record { Units }
import ./weeks { Days }

// It sells 100 in each week of the year but the last.
fn tele(last_units: Units, last_days: Days = 7) -> Case {
  Case {
    product: "TELE",
    has_cafe: true,
    sales: sells("TELE", 100, "2026-01-05", "2026-12-21")
      + [row("TELE", last_units, "2026-12-28", last_days)],
  }
}

// Its only row is a return.
fn only_returned(days: Days) -> Case {
  Case { product: "TELE", has_cafe: true, sales: [row("TELE", -9, "2026-12-28", days)] }
}

test "returns come off the year, and their week counts as one that sold nothing" {
  found = tele(-420).assessed()
  expect tele(-420).summary() == "AX #2 900.00"
  expect found.evidence.demand.variation == 14.00 and found.distances.days_until_dead == 182
}

test "a year of zero units or less earns nothing, whatever the margin, and needs none" {
  margin: Pesos? = each(10, -10, none)
  expect Case { ..tele(each(-5100, -6000, -4_294_967_295)), margin }.summary() == "CX #2 0.00"
}

test "a year of one unit needs a margin" {
  expect tele(-5099).summary() == "CX #2 0.19"
  expect Case { ..tele(-5099), margin: none }.summary() fails MarginError.missing(["TELE"])
}

test "returns before the year or after it don't count" {
  outside = tele(100).plus([row("TELE", -420, "2025-12-29"), row("TELE", -420, "2027-01-04")])
  expect outside.summary() == "AX #1 1000.00"
    and outside.assessed().evidence.demand.variation == 0.00
}

const dvd = Case {
  product: "DVD",
  has_cafe: true,
  sales: sells("DVD", 5, "2026-01-05", "2026-06-29")
    + sells("DVD", 0, "2026-07-06", "2026-12-14")
    + [row("DVD", -2, "2026-12-21"), row("DVD", 0, "2026-12-28")],
}

test "a return is no sign of life" {
  expect dvd.was(each("UNRATED", "DEAD")).summary() == "DEAD 24.62"

  held = dvd.was("CZ")
  expect held.summary() == "CZ #2 24.62" and held.assessed().distances.days_until_dead == 7
}

const heir = Case {
  product: "TELE",
  has_cafe: true,
  sales: sells("VIEJA", 100, "2026-01-05", "2026-06-29")
    + [row("VIEJA", -52, "2026-07-06")]
    + sells("TELE", 100, "2026-07-06", "2026-12-28"),
  links: [link("VIEJA", "TELE")],
}

test "an old code's returns come off its successor's week" {
  expect heir.summary() == "AX #2 990.00" and heir.assessed().evidence.demand.variation == 7.21
}

test "returns to an empty shelf come off the year, but aren't a week without demand" {
  found = tele(-510, last_days: 0).assessed()
  expect tele(-510, last_days: 0).summary() == "AX #2 900.00"
  expect found.evidence.demand.variation == 0.00 and found.distances.days_until_dead == 189

  expect Case { ..only_returned(days: 0), margin: none }.summary() == "UNRATED 0.00"
}

test "a week's returns can't have a row of their own" {
  expect tele(100).plus([row("TELE", -1, "2026-12-28")]).summary() fails RepeatedWeek { .. }
}

// Its season has two weeks, and it sells 900 in the first.
const rosca = Case {
  product: "ROSCA",
  has_cafe: true,
  sales: [row("ROSCA", 900, "2025-12-29")],
  seasons: [season("ROSCA", "2026-01-01", "2026-01-06")],
}

const full_rosca = rosca.plus([row("ROSCA", 900, "2026-01-05")])

test "returns come off the season weeks or the other weeks, whichever they fall in" {
  expect rosca.plus([row("ROSCA", -120, "2026-01-05")]).summary() == "BS #2 150.00"
  expect full_rosca.plus([row("ROSCA", -260, "2025-12-22", each(7, 0))]).summary() == "AS #2 296.15"
}

test "returns in a season come off before its empty days are filled in" {
  expect rosca.plus([row("ROSCA", -120, "2026-01-05", days: 0)]).summary() == "AS #2 300.00"
}

test "returns after the counted season wait for the year that holds them" {
  late = full_rosca.plus([row("ROSCA", -260, "2026-01-12")])
  expect late.summary() == "AS #2 346.15"

  next = Case { ..late, seasons: late.seasons + [season("ROSCA", "2026-12-21", "2027-01-03")] }
  expect next.plus(sells("ROSCA", 900, "2026-12-21", "2026-12-28")).summary() == "AS #2 296.15"
}

test "a selling year of zero units or less earns nothing, and needs no margin" {
  unpriced = Case { ..full_rosca, margin: each(10, -10, none) }
  expect unpriced.plus([row("ROSCA", each(-1800, -1801), "2025-12-22")]).summary() == "CS #2 0.00"
}

test "a selling year is judged once its empty days are filled in" {
  half_stocked = rosca.plus([row("ROSCA", -1280, "2025-12-22")])
  expect half_stocked.summary() == "BS #2 100.00"
  expect Case { ..half_stocked, margin: none }.summary() fails MarginError.missing(["ROSCA"])

  sales = [row("ROSCA", 150, "2025-12-22"), row("ROSCA", -100, "2025-12-29")]
  expect Case { ..rosca, sales, margin: each(10, -10, none) }.summary() == "CS #2 0.00"
}

// The reasons that speak of returns.
fn Case.returns(self) -> Text {
  @assessed().reasons.map(reason => "{reason}").filter(text => text.contains("return")).join("; ")
}

test "a reason gives the total of the year's negative rows, even where their week still sold" {
  expect tele(-420).returns() == "420 units were returned"
  expect tele(-1).returns() == "1 unit was returned"
  expect heir.returns() == "52 units were returned"
  expect heir.plus([row("VIEJA", -7, "2026-07-13")]).returns() == "59 units were returned"
  expect tele(100)
      .plus([row("TELE", -420, "2025-12-29"), row("TELE", -420, "2027-01-04")])
      .returns()
    == ""
}

test "returns are given whatever the class, unless the product is delisted" {
  expect tele(-6000).returns() == "6000 units were returned"
  expect dvd.returns() == "2 units were returned"
  expect only_returned(each(7, 0)).returns() == "9 units were returned"

  delistings = [delisting("TELE", "2026-12-28")]
  expect Case { ..tele(-420), delistings }.returns() == ""
}

test "with a counted season, the reason gives the returns of the product's own year" {
  rows = [row("ROSCA", -260, "2025-12-22"), row("ROSCA", -120, "2026-01-05")]
  expect rosca.plus(rows).returns() == "380 units were returned"
  expect full_rosca.plus([row("ROSCA", -260, "2026-01-12")]).returns() == ""

  // A season that's left out of the year takes its returns with it.
  seasons = rosca.seasons + [season("ROSCA", "2025-01-13", "2025-01-13")]
  twice = Case { ..full_rosca.plus([row("ROSCA", -260, "2025-01-13")]), seasons }
  expect twice.summary() == "AS #2 346.15" and twice.returns() == ""
}
