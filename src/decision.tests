import ./classes { Percent }
import ./helpers { class_named, seller }
import ./peaks { Waits }
import ./weeks { Total }

// Decides by the default policy.
fn class_of(demand: Demand, previous: Str = "UNRATED", share: Share = 0) -> Text {
  "{decide(demand, share, class_named(previous), Policy {})}"
}

test "importance goes by the share that's ahead" {
  expect class_of(seller, share: 79.99) == "AX" and class_of(seller, share: 80) == "BX"
  expect class_of(seller, share: 94.99) == "BX" and class_of(seller, share: 95) == "CX"
  expect class_of(seller, "AX", 81.99) == "AX" and class_of(seller, "AX", 82) == "BX"
}

fn varying(variation: Percent?) -> Demand { Demand { ..seller, variation } }

test "steadiness goes by variation" {
  expect class_of(varying(49.99)) == "AX" and class_of(varying(50.00)) == "AY"
  expect class_of(varying(99.99)) == "AY" and class_of(varying(100.00)) == "AZ"
  expect class_of(varying(98.00), "AZ") == "AZ" and class_of(varying(97.99), "AZ") == "AY"
}

fn scoring(season_score: Percent?) -> Demand { Demand { ..seller, season_score } }

test "a season takes the place of steadiness" {
  expect class_of(scoring(69.99)) == "AX" and class_of(scoring(70.00)) == "AS"
  expect class_of(scoring(71.99), "AX") == "AX" and class_of(scoring(72.00), "AX") == "AS"
  expect class_of(scoring(68.00), "AS") == "AS" and class_of(scoring(67.99), "AS") == "AX"
}

test "what can't be measured doesn't change" {
  expect class_of(varying(none), "AY") == "AY" and class_of(varying(none)) == "AZ"
  expect class_of(scoring(none), "AS") == "AS" and class_of(scoring(none)) == "AX"

  previous = each("AX", "NEW", "DEAD", "UNRATED")
  expect class_of(Demand { ..seller, year: Total {} }, previous, 100) == previous
}

fn aged(age_days: Size) -> Demand { Demand { ..seller, age_days } }

test "a product is new until its thirteenth week, and only once" {
  expect class_of(aged(84)) == "NEW" and class_of(aged(91)) == "AX"
  expect class_of(aged(91), "NEW") == "NEW" and class_of(aged(98), "NEW") == "AX"
  expect class_of(aged(7), "BX") == "AX"
}

fn quiet(quiet_days: Size) -> Demand { Demand { ..seller, quiet_days } }

test "a product is dead after 26 quiet weeks on the shelf" {
  expect class_of(quiet(181)) == "AX" and class_of(quiet(182)) == "DEAD"
  expect class_of(quiet(188), "AX") == "AX" and class_of(quiet(189), "AX") == "DEAD"
  expect class_of(quiet(175), "DEAD") == "DEAD" and class_of(quiet(174), "DEAD") == "AX"
}

test "a seasonal product has 55 weeks" {
  expect class_of(Demand { ..quiet(384), season_score: 90.00 }, each("UNRATED", "AS")) == "AS"
  expect class_of(Demand { ..quiet(385), season_score: 90.00 }) == "DEAD"
  expect class_of(Demand { ..quiet(300), season_score: 90.00 }, "DEAD") == "AS"
  expect class_of(Demand { ..quiet(391), season_score: none }, "AS") == "AS"
  expect class_of(Demand { ..quiet(392), season_score: none }, "AS") == "DEAD"
}

test "a short history doesn't revive a dead product" {
  expect class_of(Demand { ..quiet(14), has_sold: false }, "DEAD") == "DEAD"
}

test "a yearly peak revives a dead product only past the margin, on the shelf or off it" {
  due = Demand { ..quiet(377), waits: Waits { any_peak: 385, yearly_peak: 385 } }
  absent = Demand { ..due, year: Total {} }
  expect class_of(due, "DEAD") == "AX" and class_of(absent, "DEAD") == "UNRATED"
  expect class_of(Demand { ..due, quiet_days: 378 }, "DEAD") == "DEAD"
  expect class_of(Demand { ..absent, quiet_days: 378 }, "DEAD") == "DEAD"
}
