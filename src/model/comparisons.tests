// Compares the library with the slow model, and with a second run of its own, on made-up worlds.
import random
import ./inputs { classes_of, classified }
import ./model { compare_with_model }
import ./worlds {
  World, draw_world, make_calendar_world, make_policy, make_report, make_sparse_world, make_world,
  with_returns,
}
import /src/classes { Policy }
import /src/facts { EarlierClass }

test "a first run's classes and measures match the model" (seed: u32) {
  set_time_limit(120s)
  compare_with_model(make_world(seed), [], Policy {})
}

// A policy that Stet generates tends to have its boundaries at the ends of their ranges, so only
// one run in four takes `extreme`. The others draw their own.
fn compare_later_run(seed: u32, extreme: Policy) {
  var rng = random.new(seed)
  policy = if rng.below(4) == 0 { extreme } else { make_policy(edit rng) }
  compare_with_model(draw_world(edit rng), make_report(edit rng), policy)
}

test "a later run matches the model, whatever the policy" (seed: u32, extreme: Policy) {
  set_time_limit(120s)
  compare_later_run(seed, extreme)
}

// A long search of the test above once failed on this seed. A product had a peak in its first 42
// weeks, and the library didn't let the 13 weeks that are set aside begin before the history. The
// seed's world changes whenever the draws do, so peaks.tests has that case written out.
test "a peak near the start of a history matches the model" {
  compare_later_run(4231217548, Policy {})
}

// The first run's report, given back as the previous one, changes no class.
fn expect_a_second_run_to_agree(world: World, previous: List<EarlierClass>, policy: Policy) {
  first = classes_of(classified(world, previous, policy))
  expect classes_of(classified(world, first, policy)) == first
}

test "a second run changes no class, whatever the policy and the earlier report" (seed: u32) {
  var rng = random.new(seed)
  policy = make_policy(edit rng)
  expect_a_second_run_to_agree(draw_world(edit rng), make_report(edit rng), policy)
}

test "a second run on the same data changes no class" (earlier_seed: u32, seed: u32) {
  report = classes_of(classified(make_world(earlier_seed)))
  expect_a_second_run_to_agree(make_world(seed), report, Policy {})
}

test "products that are seldom stocked match the model, and a second run changes none" (seed: u32) {
  var rng = random.new(seed)
  policy = Policy { ..make_policy(edit rng), new_weeks: each(0, 1, 13) }
  world = make_sparse_world(edit rng)
  report = make_report(edit rng)
  for previous in [report, []] {
    compare_with_model(world, previous, policy)
    expect_a_second_run_to_agree(world, previous, policy)
  }
}

test "a run with a calendar matches the model, and a second run changes no class" (seed: u32) {
  set_time_limit(120s)
  var rng = random.new(seed)
  policy = if rng.below(2) == 0 { Policy {} } else { make_policy(edit rng) }
  world = make_calendar_world(edit rng)
  report = make_report(edit rng)
  compare_with_model(world, report, policy)
  expect_a_second_run_to_agree(world, report, policy)
}

test "a run with returns matches the model, and a second run changes no class" (seed: u32) {
  set_time_limit(120s)
  var rng = random.new(seed)
  policy = if rng.below(2) == 0 { Policy {} } else { make_policy(edit rng) }
  world = with_returns(make_calendar_world(edit rng), edit rng)
  report = make_report(edit rng)
  compare_with_model(world, report, policy)
  expect_a_second_run_to_agree(world, report, policy)
}
