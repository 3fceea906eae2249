import ./helpers { seller }
import ./weeks { Total }

const young = Demand {
  ..seller,
  age_days: 35,
  shelf_days: 35,
  quiet_days: 14,
  variation: 90.00,
  season_score: 20.00,
}

test "each distance is to the nearer boundary, and includes the margin" {
  expect distances_of(young, 81, :rated(:b, :variable), Policy {}) == Distances {
    share: Gap { next: :rated(:a, :variable), points: 3 },
    variation: Gap { next: :rated(:b, :erratic), points: 12 },
    season: Gap { next: :rated(:b, :seasonal), points: 52 },
    days_until_dead: 175,
  }
}

test "a seasonal product is measured against its season, and against 55 weeks" {
  demand = Demand { ..young, season_score: 75.00 }
  expect distances_of(demand, 81, :rated(:a, :seasonal), Policy {}) == Distances {
    share: Gap { next: :rated(:b, :seasonal), points: 1 },
    season: Gap { next: :rated(:a, :variable), points: 7 },
    days_until_dead: 378,
  }
}

test "a boundary that the margin puts out of reach is passed over" {
  expect distances_of(young, 99, :rated(:b, :variable), Policy { margin: 10 }).share
    == Gap { next: :rated(:a, :variable), points: 29 }
}

expect distances_of(young, 0, :new, Policy {}) == Distances { days_until_rated: 63 }
expect distances_of(young, 0, :dead, Policy {}) == Distances {}

expect distances_of(Demand { ..young, year: Total {} }, 0, :rated(:a, :steady), Policy {})
  == Distances {}
