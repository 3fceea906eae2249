// Runs the library on a product whose old code is still about. In each case, TELE replaced VIEJA,
// is alone in GDL, and earns 10 pesos a unit.
import ./calendar_cases { date, sells }
import ./classes { Class }
import ./facts { EarlierClass, Facts, Margin }
import ./history { History, Item, Sales }
import ./stock_classes { Assessment, classify }
import ./successors { Replacement, Successors }

fn assessed(rows: [Sales], was: Class = :unrated) -> Assessment {
  links = [Replacement { old_code: "VIEJA", new_code: "TELE" }]
  var history = History(date("2027-01-03"), Successors(links))
  for sales in rows { history.add(sales) }

  facts = Facts {
    margins: [Margin { product: "TELE", margin: 10 }],
    previous: [EarlierClass { warehouse: "GDL", product: "TELE", class: was }],
  }

  classify(history, facts)[Item { warehouse: "GDL", product: "TELE" }]
}

// The class and the contribution.
fn Assessment.summary(self) -> Text { "{@class} {@evidence.contribution}" }

const earlier_classes: List<Class> = [:unrated, :rated(:a, :steady), :dead]

test "a successor that sells every week isn't dead, however many of its old code come back" {
  (returned, expected) = each((-5, "AZ 23.08"), (-9, "AZ 1.54"))
  rows = sells("TELE", 5, "2026-01-05", "2026-12-28")
    + sells("VIEJA", returned, "2026-06-22", "2026-12-28")
  found = assessed(rows, each(earlier_classes))
  expect found.summary() == expected
  expect found.evidence.demand.variation == 108.01 and found.distances.days_until_dead == 189
}

// VIEJA sells until February, and what's left of it stays on the shelf.
const leftovers =
  sells("VIEJA", 900, "2026-01-05", "2026-02-23") + sells("VIEJA", 0, "2026-03-02", "2026-12-28")

const sold_out = leftovers + sells("TELE", 900, "2026-03-02", "2026-05-25")

test "an old code's leftovers don't make a sold-out successor dead, in any order of rows" {
  rows = each(sold_out, sold_out.reversed(), sold_out.sorted_by(row => row.week))
  found = assessed(rows, each(earlier_classes))
  expect found.summary() == "AX 9000.00"
  expect found.evidence.demand.variation == 0.00 and found.distances.days_until_dead == 189
}

test "a successor is dead if its own stock doesn't sell, or if only its old code ever did" {
  expect assessed(sold_out + sells("TELE", 0, "2026-06-01", "2026-12-28")).summary()
    == "DEAD 3634.62"
  expect assessed(leftovers + sells("TELE", 0, "2026-03-02", "2026-03-02", days: 1)).summary()
    == "DEAD 1384.62"
}

test "returns of leftovers still come off the year" {
  rows = sold_out.map(row => if row.units == 0 { Sales { ..row, units: -21 } } else { row })
  found = assessed(rows)
  expect found.summary() == "AX 8560.00" and found.reasons.has(:returned(924))
}
