// Runs the library on a product whose old code is still about. In each case, TELE replaced VIEJA,
// is alone in GDL, and earns 10 pesos a unit.
import ./helpers { Case, date, link, row, sells }
import ./history { Sales }

fn tele(sales: List<Sales>) -> Case {
  Case { product: "TELE", sales, links: [link("VIEJA", "TELE")] }
}

const earlier_classes: List<Text> = ["UNRATED", "AX", "DEAD"]

test "a successor that sells every week isn't dead, however many of its old code come back" {
  (returned, expected) = each((-5, "AZ #1 23.08"), (-9, "AZ #1 1.54"))
  rows = sells("TELE", 5, "2026-01-05", "2026-12-28")
    + sells("VIEJA", returned, "2026-06-22", "2026-12-28")
  heir = tele(rows).was(each(earlier_classes))
  found = heir.assessed()
  expect heir.summary() == expected
  expect found.evidence.demand.variation == 108.01 and found.distances.days_until_dead == 189
}

// VIEJA sells until February, and what's left of it stays on the shelf.
const leftovers =
  sells("VIEJA", 900, "2026-01-05", "2026-02-23") + sells("VIEJA", 0, "2026-03-02", "2026-12-28")

const sold_out = leftovers + sells("TELE", 900, "2026-03-02", "2026-05-25")

test "an old code's leftovers don't make a sold-out successor dead, in any order of rows" {
  rows = each(sold_out, sold_out.reversed(), sold_out.sorted_by(sales => sales.week))
  heir = tele(rows).was(each(earlier_classes))
  found = heir.assessed()
  expect heir.summary() == "AX #1 9000.00"
  expect found.evidence.demand.variation == 0.00 and found.distances.days_until_dead == 189
}

test "a successor is dead if its own stock doesn't sell, or if only its old code ever did" {
  expect tele(sold_out + sells("TELE", 0, "2026-06-01", "2026-12-28")).summary() == "DEAD 3634.62"
  expect tele(leftovers + sells("TELE", 0, "2026-03-02", "2026-03-02", days: 1)).summary()
    == "DEAD 1384.62"
}

test "returns of leftovers still come off the year" {
  rows = sold_out.map(sales => if sales.units == 0 { Sales { ..sales, units: -21 } } else { sales })
  expect tele(rows).summary() == "AX #1 8560.00"
    and tele(rows).assessed().reasons.has(:returned(924))
}

test "a successor's first sale only sets aside the leftovers in its own warehouse" {
  both = tele(sold_out + leftovers.map(sales => Sales { ..sales, warehouse: "MTY" }))
  expect both.summary() == "AX #1 9000.00" and both.summary(warehouse: "MTY") == "DEAD 1384.62"
}

test "an old code's days still count in a week when it sold" {
  others = tele(sold_out.filter(sales => sales.week != date("2026-08-03")))
  late_sale = others.plus([row("VIEJA", 10, "2026-08-03", days: 5)])
  expect late_sale.summary() == "AX #1 8708.55"
  expect late_sale.reasons().contains("judged on 152 days in stock")
}
