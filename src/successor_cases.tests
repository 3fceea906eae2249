// Runs the library on a product whose old code is still about. In each case, TELE replaced VIEJA,
// is alone in GDL, and earns 10 pesos a unit.
import ./calendar_cases { date, sells }
import ./classes { Class }
import ./facts { EarlierClass, Facts, Margin }
import ./history { History, Item, Sales }
import ./stock_classes { Assessment, classify }
import ./successors { Replacement, Successors }

fn assessed(rows: [Sales], was: Class = :unrated) -> Assessment {
  links = [Replacement { old_code: "VIEJA", new_code: "TELE" }]
  var history = History(date("2027-01-03"), Successors(links))
  for sales in rows { history.add(sales) }

  facts = Facts {
    margins: [Margin { product: "TELE", margin: 10 }],
    previous: [EarlierClass { warehouse: "GDL", product: "TELE", class: was }],
  }

  classify(history, facts)[Item { warehouse: "GDL", product: "TELE" }]
}

// The class and the contribution.
fn Assessment.summary(self) -> Text { "{@class} {@evidence.contribution}" }

const earlier_classes: List<Class> = [:unrated, :rated(:a, :steady), :dead]

test "a successor that sells every week isn't dead, however many of its old code come back" {
  (returned, expected) = each((-5, "AZ 23.08"), (-9, "AZ 1.54"))
  rows = sells("TELE", 5, "2026-01-05", "2026-12-28")
    + sells("VIEJA", returned, "2026-06-22", "2026-12-28")
  found = assessed(rows, each(earlier_classes))
  expect found.summary() == expected
  expect found.evidence.demand.variation == 108.01 and found.distances.days_until_dead == 189
}
