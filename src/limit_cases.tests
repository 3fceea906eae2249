// Shows some of README.md's "Limits to plan for". The owner has settled that these answers stay.
import ./facts { Promotion }
import ./helpers { Case, date, link, row, sells }
import ./history { Sales }

test "linking a sold-out code to one that hasn't sold yet can make it dead" {
  media = Case {
    product: "MEDIA",
    sales: sells("VIEJA", 900, "2026-01-05", "2026-02-23")
      + sells("VIEJA", 0, "2026-03-02", "2026-12-28")
      + sells("MEDIA", 900, "2026-03-02", "2026-05-25"),
    links: [link("VIEJA", "MEDIA")],
  }

  tele = Case { ..media, product: "TELE", links: media.links + [link("MEDIA", "TELE")] }
  expect media.summary() == "AX #1 9000.00"
  expect tele.summary() == "DEAD 3634.62"
  expect tele.plus([row("TELE", 900, "2026-06-01")]).summary() == "AX #1 9000.00"

  // This is the cure that README.md gives.
  expect Case { ..tele, sales: tele.sales.filter(sales => sales.units > 0) }.summary()
    == "AX #1 9000.00"
}

test "a stock-out that hides a small promotion can make a product S" {
  large = ["2024-11-11", "2025-11-10", "2026-11-09"].map(date)
  small = ["2024-05-13", "2025-05-12", "2026-05-11"].map(date)
  tele = Case {
    product: "TELE",
    sales: sells("TELE", 10, "2024-01-01", "2026-12-28").map(sales => {
      if large.has(sales.week) { return Sales { ..sales, units: 4000 } }
      if small.has(sales.week) { Sales { ..sales, units: 20 } } else { sales }
    }),
    promotions: (large + small).map(week => Promotion { product: "TELE", week }),
  }

  others = Case { ..tele, sales: tele.sales.filter(sales => sales.week != date("2026-05-11")) }
  expect tele.summary() == "AX #1 869.23"
  expect others.plus([row("TELE", 0, "2026-05-11", days: 0)]).summary() == "AS #1 882.35"
}

test "a stock-out of half a year can give a flat seller a yearly peak, on a short history" {
  arroz = Case {
    product: "ARROZ",
    sales: sells("ARROZ", 100, "2025-01-06", "2025-06-30")
      + sells("ARROZ", 0, "2025-07-07", "2025-12-29", days: 0)
      + sells("ARROZ", 100, "2026-01-05", "2026-06-01")
      + sells("ARROZ", 0, "2026-06-08", "2026-12-28"),
  }

  expect arroz.summary() == "AZ #1 423.08" and arroz.assessed().distances.days_until_dead == 168
  expect arroz.reasons().contains("may be seasonal")
  expect arroz.plus(sells("ARROZ", 100, "2024-01-01", "2024-12-30")).summary() == "DEAD 423.08"
}

test "goods that sell with no days in stock earn seven times over" {
  pan = Case {
    product: "PAN",
    has_cafe: true,
    sales: sells("PAN", 100, "2024-01-01", "2026-12-28", days: 0),
  }

  expect pan.summary() == "AX #1 7000.00" and pan.reasons().contains("judged on 52 days in stock")
  expect pan.summary("CAFE") == "BX #2 1000.00"
}
