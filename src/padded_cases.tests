// Runs the library on codes with spaces around them, which no CSV reader has taken off.
import ./facts { Margin }
import ./helpers { Case, date, link, sells }
import ./history { History, Item, RepeatedWeek, Sales }
import ./successors { Code, Successors }

const vieja =
  sells("VIEJA", 100, "2026-01-05", "2026-06-01") + sells("VIEJA", 0, "2026-06-08", "2026-12-28")

const cafe = sells("CAFE", 100, "2026-06-08", "2026-12-28")

// The margin is given under `priced`, and "VIEJA " is linked to "CAFE".
fn linked(sales: List<Sales>, priced: Code = "CAFE") -> Case {
  Case {
    product: priced,
    sales,
    other_margins: [Margin { product: "VIEJA", margin: 10 }],
    links: [link("VIEJA ", "CAFE")],
  }
}

fn Case.expect_only(self, product: Code) {
  expect @classified().keys() == [Item { warehouse: "GDL", product }]
  expect @summary(product) == "AX #1 1000.00"
}

test "a link, a sale and a margin are matched through the spaces around their codes" {
  padded = cafe[..9].map(row => Sales { ..row, warehouse: "GDL ", product: " CAFE " }) + cafe[9..]
  linked(vieja + each(cafe, padded), priced: each("CAFE", "CAFE ")).expect_only("CAFE")
}

test "spaces don't let a code have two rows for a week" {
  expect linked(cafe + [Sales { ..cafe[0], product: "CAFE " }]).classified() fails RepeatedWeek {
    ..,
  }
}

test "a code of nothing but spaces is blank, and other spaces are part of a code" {
  expect Code.of(each("", " ", " \t ")) is none

  code: Code = each("CA FE", "CAFE\u{a0}")
  linked(cafe.map(row => Sales { ..row, product: code }), priced: code).expect_only(code)
}

test "a padded code can be looked up" {
  successors = Successors([link("VIEJA", " CAFE")])
  history = History(date("2027-01-03"), successors)
  expect successors.current(each(" VIEJA", "CAFE ")) == "CAFE"
  expect history.item(" GDL", "VIEJA ") == history.item("GDL", "CAFE")
}
