// Runs the library on a planner's calendar. Each case is in GDL beside CAFE, which sells 100 in
// every week, and each product earns 10 pesos a unit.
import ./calendar { CalendarError, Season }
import ./distances { Distances }
import ./evidence { MarginError }
import ./helpers { Case, date, delisting, link, row, season, sells }
import ./record { Units }
import ./weeks { Days }

const tele = Case {
  product: "TELE",
  has_cafe: true,
  sales: sells("TELE", 900, "2025-01-06", "2026-02-23"),
  delistings: [delisting("TELE", "2026-03-02")],
}

test "a delisted product keeps its row, needs no margin, and pushes nothing down" {
  gone = Case { ..tele.was(each("AX", "NEW", "DEAD", "UNRATED", "DELISTED")), margin: none }
  expect gone.summary() == "DELISTED 0.00" and gone.assessed().distances == Distances {}
  expect gone.summary("CAFE") == "AX #1 1000.00"
  expect gone.reasons()
    == "delisted from the week of 2026-03-02; off the shelf for the last 44 weeks"
}

test "a product is delisted even if it still sells, and the reasons say so" {
  selling = Case { ..tele, sales: sells("TELE", 900, "2025-01-06", "2026-12-28") }
  expect selling.on("2026-03-01").summary() == "AX #1 9000.00"
  expect selling.on(each("2026-03-02", "2027-01-03")).summary() == "DELISTED 0.00"
  expect selling.reasons()
    == "delisted from the week of 2026-03-02; still on the shelf in the last week"

  never_stocked = Case { ..tele, sales: sells("TELE", 0, "2026-12-28", "2026-12-28", days: 0) }
  expect never_stocked.reasons() == "delisted from the week of 2026-03-02"
}

test "a product that's listed again is classed as if it had been unrated" {
  delistings = tele.delistings + [delisting("TELE", "2027-01-04", "GDL")]
  back = Case { ..tele.was("DELISTED"), delistings }
  expect back.summary() == "AX #1 9000.00" and back.summary("CAFE") == "BX #2 1000.00"
  expect back.assessed().evidence.previous == :delisted

  expect Case { ..back, sales: sells("TELE", 9, "2026-12-07", "2026-12-28") }.summary()
    == "NEW 90.00"
  expect Case { ..back, sales: sells("TELE", 9, "2025-01-06", "2025-12-29") }.summary()
    == "UNRATED 0.00"
}

test "a successor takes the sales of a delisted code, but not its delisting" {
  heir = Case {
    product: "ROSCA",
    has_cafe: true,
    sales: sells("VIEJA", 900, "2025-01-06", "2026-02-23"),
    links: [link("VIEJA", "ROSCA")],
    delistings: [delisting("VIEJA", "2026-03-02")],
  }.was("DELISTED", "VIEJA")

  expect heir.summary() == "AX #1 9000.00" and heir.assessed().evidence.previous == :unrated
}

test "a delisting may be on the first day of the calendar" {
  expect Case { ..tele, delistings: [delisting("TELE", "0000-01-01")] }.reasons()
    .starts_with("delisted from the week of 0000-01-01")
}

const pino = Case {
  product: "PINO",
  has_cafe: true,
  sales: sells("PINO", 0, "2025-08-04", "2025-11-03")
    + sells("PINO", 200, "2025-11-10", "2025-12-15")
    + sells("PINO", 0, "2025-12-22", "2027-01-18"),
  seasons: [season("PINO", "2025-11-10", "2025-12-21"), season("PINO", "2026-11-09", "2026-12-20")],
  through: date("2026-07-05"),
}

test "a product with seasons is S, and waits 55 weeks, even if it was dead" {
  expect Case { ..pino, seasons: [] }.assessed().class == :dead

  found = each(pino, pino.was("DEAD"), pino.was("BZ")).assessed()
  expect found.class == :rated(:b, :seasonal) and found.distances.days_until_dead == 196
}

test "the calendar's wait has the margin in weeks on both sides" {
  expect pino.was("DEAD").on("2026-12-27").assessed().class.pattern() == :seasonal
  expect pino.was("DEAD").on("2027-01-03").assessed().class == :dead
  expect pino.was("BS").on("2027-01-10").assessed().class.pattern() == :seasonal
  expect pino.was("BS")
    .on("2027-01-17")
    .reasons()
    .starts_with("no sale in its last 392 days on the shelf; ")
}

test "the first letter keeps its margin when the calendar changes the second" {
  expect pino.was("AZ").assessed().class == :rated(:a, :seasonal)
  expect pino.was("AZ").reasons().contains("held by the margin")
}

test "a launch with seasons is still new" { expect pino.on("2025-10-26").summary() == "NEW 0.00" }

test "a season that has yet to come leaves the contribution as it is" {
  expect Case { ..pino, seasons: [pino.seasons[1]] }.summary() == "BS #2 250.00"
}

test "a low score doesn't matter until the seasons have stopped applying" {
  steady = Case {
    product: "PAN",
    has_cafe: true,
    sales: sells("PAN", 100, "2024-01-01", "2026-12-28"),
    seasons: [season("PAN", "2025-12-01", "2025-12-07")],
  }

  last = steady.was("AX").on("2026-12-27")
  expect last.summary() == "AS #1 1000.00" and last.assessed().evidence.demand.season_score == 0.00
  expect last.assessed().distances.season is none and last.assessed().distances.variation is none
  expect last.reasons().contains("the calendar makes it seasonal")
  expect last.reasons().contains("no further season is given")

  lapsed = steady.was("AS")
  expect lapsed.summary() == "AX #1 1000.00"
  expect lapsed.assessed() == Case { ..lapsed, seasons: [] }.assessed()
}

test "the year that ends with a season is spread over 52 weeks" {
  expect each(pino, pino.was("DEAD")).summary() == "BS #2 230.77"
  expect pino.was("AZ").summary() == "AS #2 230.77"
}

test "the rest of a first season is filled in while it's running" {
  expect pino.on("2025-11-16").summary() == "BS #2 230.77"
  expect pino.on("2025-11-16").reasons()
    == "ranks 2, behind 81.24% of contribution; the calendar makes it seasonal; "
      + "judged on 7 days in stock; counts the season in the weeks of 2025-11-10 to 2025-12-15"
}

const rosca = Case {
  product: "ROSCA",
  has_cafe: true,
  sales: sells("ROSCA", 900, "2025-12-29", "2026-01-05")
    + sells("ROSCA", 1300, "2026-12-28", "2026-12-28"),
  seasons: [
    season("ROSCA", "2026-01-01", "2026-01-06"),
    season("ROSCA", "2027-01-01", "2027-01-06"),
  ],
}

test "two weeks of rosca don't push a steady seller down" {
  expect each(rosca, rosca.was("AZ")).summary() == "AS #2 346.15"
  expect rosca.summary("CAFE") == "AX #1 1000.00"
}

test "a season's empty week is filled in, and other weeks count what they sold" {
  expect rosca.on("2027-01-10").summary() == "AS #2 500.00"

  early = sells("ROSCA", 260, "2025-12-22", "2025-12-22", days: each(7, 1))
  expect Case { ..rosca, sales: rosca.sales + early }.summary() == "AS #2 396.15"
}

test "a successor takes the season of a code that was delisted" {
  heir = Case {
    ..rosca,
    sales: sells("VIEJA", 900, "2025-12-29", "2026-01-05") + [rosca.sales[2]],
    seasons: [Season { ..rosca.seasons[0], product: "VIEJA" }, rosca.seasons[1]],
    links: [link("VIEJA", "ROSCA")],
    delistings: [delisting("VIEJA", "2026-02-02")],
  }

  expect heir.summary() == "AS #2 346.15"
}

test "a warehouse's own seasons are joined, and replace the general ones" {
  local = [
    season("ROSCA", "2025-12-22", "2025-12-28", "GDL"),
    season("ROSCA", "2025-12-29", "2026-01-06", "GDL"),
  ]
  expect Case { ..rosca, seasons: rosca.seasons + local }.summary() == "AS #2 519.23"
}

test "a season may last all year, but no longer" {
  first = season("ROSCA", "2026-01-05", "2026-07-05")
  whole = Case { ..rosca, seasons: [first, season("ROSCA", "2026-07-06", "2027-01-03")] }
  expect whole.summary() == "AS #1 11000.00"

  longer = Case { ..rosca, seasons: [first, season("ROSCA", "2026-07-06", "2027-01-04")] }
  expect longer.summary() fails CalendarError.long_season(_)
}

const palma = Case {
  product: "PALMA",
  has_cafe: true,
  sales: sells("PALMA", 500, "2024-03-18", "2024-03-25")
    + sells("PALMA", 500, "2025-04-07", "2025-04-14")
    + sells("PALMA", 500, "2026-03-23", "2026-03-30"),
  seasons: [
    season("PALMA", "2024-03-18", "2024-03-31"),
    season("PALMA", "2025-04-07", "2025-04-20"),
    season("PALMA", "2026-03-23", "2026-04-05"),
  ],
}

const palma_in_2024 = Case { ..palma, sales: copy palma.sales[..2] }

test "Holy Week goods are ranked the same before a late Easter, and after an early one" {
  expect palma.on(each("2025-04-06", "2026-04-05")).summary() == "BS #2 192.31"
  expect palma_in_2024.on("2026-01-04").summary() == "BS #2 192.31"

  waiting = palma.on("2025-04-06")
  expect waiting.assessed().distances.days_until_dead == 392
  expect waiting.assessed().distances.share?.points == 5.87
  expect waiting.reasons()
    == "ranks 2, behind 83.87% of contribution; the calendar makes it seasonal; "
      + "counts the season in the weeks of 2024-03-18 to 2024-03-25; "
      + "off the shelf for the last 53 weeks"
}

test "seasons stop applying once more than 55 weeks have passed since the last" {
  once = Case { ..palma_in_2024, seasons: [palma.seasons[0]] }
  expect once.on("2025-04-20").summary() == "BS #2 192.31"
  expect once.on("2025-04-20").reasons().contains("no further season is given")
  expect once.on("2025-04-27").summary() == "UNRATED 0.00"
}

test "a season that ended 49 weeks before the counted one is left out, with its sales" {
  (week, expected) = each(("2026-01-19", "CS #2 10.00"), ("2026-01-26", "BS #2 110.00"))
  twice = Case {
    product: "PAN",
    has_cafe: true,
    sales: sells("PAN", 520, week, week) + sells("PAN", 52, "2026-12-28", "2026-12-28"),
    seasons: [season("PAN", week, week), season("PAN", "2026-12-28", "2026-12-28")],
  }

  expect twice.summary() == expected
}

test "only the sales that count need a margin" {
  unpriced = Case { ..palma_in_2024.on("2026-01-04"), margin: none }
  expect unpriced.summary() fails MarginError.missing(["PALMA"])

  sales =
    sells("PALMA", 0, "2024-03-18", "2024-03-25") + sells("PALMA", 9, "2025-12-01", "2025-12-01")
  expect Case { ..unpriced, sales }.summary() == "CS #2 0.00"
}

test "with no counted season, a product that was off the shelf all year keeps its class" {
  class = each("AZ", "NEW", "DEAD", "UNRATED")
  unstocked = Case { ..palma_in_2024.on("2026-01-04"), seasons: copy palma.seasons[1..] }
  expect unstocked.was(class).summary() == "{class} 0.00"
}

test "a counted season of two days doesn't rate a launch" {
  brief = Case {
    ..palma.on("2026-01-04"),
    sales: sells("PALMA", 90, "2024-03-18", "2024-03-18", 2),
  }

  expect brief.summary() == "NEW 121.15" and brief.assessed().distances.days_until_rated == 5
}

test "a delisting comes before any season" {
  gone = Case { ..rosca, delistings: [delisting("ROSCA", "2026-12-28")], margin: none }
  expect gone.summary() == "DELISTED 0.00"
  expect gone.assessed().reasons == [:delisted(date("2026-12-28")), :still_on_shelf]
}

// Its second order never came, so all that it had that season was a leftover in the first week.
fn pino_left_over(units: Units, days: Days) -> Case {
  Case {
    product: "PINO",
    has_cafe: true,
    sales: sells("PINO", 2000, "2025-11-10", "2025-12-15")
      + sells("PINO", units, "2026-11-09", "2026-11-09", days),
    seasons: pino.seasons,
  }
}

test "a few unsold days don't replace a whole season" {
  expect pino_left_over(each(0, -1), each(1, 6)).summary() == "AS #1 2307.69"
}

test "a season counts once it has had seven days on the shelf, or one sale" {
  expect pino_left_over(0, 7).summary() == "CS #2 0.00"
  expect pino_left_over(100, 1).summary() == "AS #2 807.69"
}

test "a season's seven days may be spread over its weeks" {
  (last_days, expected) = each((3, "AS #1 2307.69"), (4, "CS #2 0.00"))
  expect pino_left_over(0, 3).plus([row("PINO", 0, "2026-12-14", last_days)]).summary() == expected
}
