// Runs the library on codes with spaces around them, which no CSV reader has taken off.
import ./calendar_cases { date, sells }
import ./facts { Facts, Margin }
import ./history { History, RepeatedWeek, Sales }
import ./stock_classes { classify }
import ./successors { Code, Replacement, Successors }

const vieja =
  sells("VIEJA", 100, "2026-01-05", "2026-06-01") + sells("VIEJA", 0, "2026-06-08", "2026-12-28")

const cafe = sells("CAFE", 100, "2026-06-08", "2026-12-28")

// Each product's codes, class and contribution, when "VIEJA " is linked to "CAFE".
fn summaries(rows: [Sales], priced: Code = "CAFE") -> List<Text> {
  links = [Replacement { old_code: "VIEJA ", new_code: "CAFE" }]
  var history = History(date("2027-01-03"), Successors(links))
  for sales in rows { history.add(sales) }

  margins = [Margin { product: "VIEJA", margin: 10 }, Margin { product: priced, margin: 10 }]
  classify(history, Facts { margins }).map(
    (item, found) => "{item.warehouse}/{item.product} {found.class} {found.evidence.contribution}"
  )
}

test "a link, a sale and a margin are matched through the spaces around their codes" {
  padded = cafe[..9].map(row => Sales { ..row, warehouse: "GDL ", product: " CAFE " }) + cafe[9..]
  expect summaries(vieja + each(cafe, padded), priced: each("CAFE", "CAFE "))
    == ["GDL/CAFE AX 1000.00"]
}

test "spaces don't let a code have two rows for a week" {
  expect summaries(cafe + [Sales { ..cafe[0], product: "CAFE " }]) fails RepeatedWeek { .. }
}

test "a code of nothing but spaces is blank, and other spaces are part of a code" {
  expect Code.of(each("", " ", " \t ")) is none

  code: Code = each("CA FE", "CAFE\u{a0}")
  expect summaries(cafe.map(row => Sales { ..row, product: code }), priced: code)
    == ["GDL/{code} AX 1000.00"]
}

test "a padded code can be looked up" {
  successors = Successors([Replacement { old_code: "VIEJA", new_code: " CAFE" }])
  history = History(date("2027-01-03"), successors)
  expect successors.current(each(" VIEJA", "CAFE ")) == "CAFE"
  expect history.item(" GDL", "VIEJA ") == history.item("GDL", "CAFE")
}
