// The other tests here would miss what the made-up worlds never reach.
import random
import ./inputs { classes_of, classified }
import ./worlds { last_week, make_calendar_world, make_world, with_returns }
import /src/classes { Class }
import /src/helpers { day }
import /src/weeks { week_of }

test "the made-up histories reach every kind of class" {
  var seen = Set<Class>()
  for seed in 0..100 {
    seen.extend(classes_of(classified(make_world(u32(seed)))).map(row => row.class))
  }

  expect seen.size == 15
}

test "the made-up calendars reach every kind of season" {
  var seen = Set<Text>(), rng = random.new(1)
  for _ in 0..40 {
    for _, found in classified(make_calendar_world(edit rng)) {
      demand = found.evidence.demand
      year = demand.selling_year()
      if found.class == :delisted { seen.add("delisted") }
      if demand.seasons is not none and year is none { seen.add("none counted") }
      counted = year else continue
      if counted.season.last > week_of(day(last_week)) { seen.add("running") }
      if counted.season_weeks > counted.season.last + 1 - counted.season.first {
        seen.add("several")
      }

      if demand.year.days == 0 and found.place is not none { seen.add("ranked off the shelf") }
      if found.class == :dead { seen.add("dead") }
    }
  }

  expect seen.keys().sorted().join(", ")
    == "dead, delisted, none counted, ranked off the shelf, running, several"
}

test "the made-up returns reach every kind of year" {
  var seen = Set<Text>(), rng = random.new(1)
  for _ in 0..40 {
    for _, found in classified(with_returns(make_calendar_world(edit rng), edit rng)) {
      demand = found.evidence.demand
      if demand.returned > 0 and demand.year.units > 0 { seen.add("some left") }
      if demand.has_sold and demand.year.units < 0 { seen.add("none left") }
      if demand.returned > 0 and demand.year.days == 0 { seen.add("off the shelf") }
      year = demand.selling_year() else continue
      if year.in_season.units < 0 < year.other_units { seen.add("season below zero") }
      if year.other_units < 0 < year.in_season.units { seen.add("others below zero") }
    }
  }

  expect seen.keys().sorted().join(", ")
    == "none left, off the shelf, others below zero, season below zero, some left"
}
