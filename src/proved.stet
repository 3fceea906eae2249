// The promises in README.md's "What's proved", under the same headings and in the same order. Each
// heading has its promise's claims below it, and names those that stand beside the code.
//
// Some claims here are about `decide` and `distances_of`, for any measures. They hold of a report
// because `classify` claims `follows_the_rules`: its classes and distances are those functions'.
import ./calendar { Span, are_joined, are_seasons_of, covers }
import ./classes { Class, Percent, Policy, Share }
import ./decision { decide, status }
import ./demand { Demand, is_unsold_since }
import ./distances { Distances, Gap, distances_of }
import ./evidence { Evidence, is_evidence_for, no_sale_earns_nothing }
import ./facts { EarlierClass, Facts, is_previous }
import ./history {
  History, Item, Sales, has_sold_by, only_a_positive_row_sells, the_changeover_is_the_first_sale,
  units_in_rows,
}
import ./record { all_days, days_between, days_in, units_in }
import ./stock_classes { classify }
import ./weeks { Week, week_of }

// ---- One class each ----
// `classify` in stock_classes.stet claims that it classes just the history's products, and
// `History.add` in history.stet claims which those are.

// ---- Replaced codes ----
// The claims are on `Successors.new` in successors.stet.

// ---- Sales count once ----
// `History` in history.stet claims that its units are those of its rows, and `History.add` that a
// second row is refused. `classify` claims `is_evidence_for` (evidence.stet), which ties each
// product's units and margin to `is_contribution` (contribution.stet).

// ---- Returns ----
// The year's returns are in the claims of `History` in history.stet, `measure` in demand.stet and
// `year_ending` in selling_year.stet.

// Variation, the season score and peaks only see what returns have left of a week.
pub proof fn a_week_sells_what_returns_leave(history: History, item: Item, week: Week) {
  claim if history.records.get(item) is some(record) {
    units_in(record, week) == max(0, units_in_rows(history.rows, history.successors, item, week))
  }
}

// Whatever its margin and its calendar, returns alone never earn a product anything, or revive it.
pub proof fn a_return_never_counts_as_a_sale(
  history: History,
  facts: Facts,
  policy: Policy,
  item: Item,
) {
  require every row in history.rows { row.item(history.successors) != item or row.units <= 0 }

  claim if classify(history, facts, policy) returns found and found.get(item) is some(now) {
    now.evidence.contribution == 0
      and not now.evidence.demand.has_sold
      and (now.evidence.previous != :dead or now.class is :dead | :delisted)
  }

  // None of its weeks comes to more than zero, and so neither does any year.
  only_a_positive_row_sells(history, item)
  prove every evidence: Evidence {
    if history.records.has(item) and is_evidence_for(evidence, item, history, facts.trimmed()) {
      evidence.contribution == 0 and not evidence.demand.has_sold
    }
  } by {
    no_sale_earns_nothing(evidence, item, history, facts.trimmed())
  }
}

// ---- Empty weeks ----
// `measure` in demand.stet claims which weeks go into the year and variation. `season_weeks` and
// `pair_at` in season_score.stet claim which are paired.

// A week has as many days on the shelf as the best stocked of its rows shows, and no more.
pub proof fn a_week_has_the_days_that_its_rows_show(history: History, item: Item, week: Week) {
  require history.records.has(item)

  spec days = days_in(history.records[item], week)

  claim every row in history.rows {
    if row.is_of(item, week, history.successors) { days_shown(row, item, history) <= days }
  }

  claim days == 0 or any row in history.rows {
    row.is_of(item, week, history.successors) and days_shown(row, item, history) == days
  }

  the_changeover_is_the_first_sale(history, item, week)
}

// A sale shows a day at least. An old code's unsold stock shows none once its successor has sold.
spec fn days_shown(row: Sales, item: Item, history: History) -> Int {
  if row.units > 0 { return max(row.days_in_stock, 1) }

  is_left_behind = row.product != item.product and has_sold_by(week_of(row.week), item, history)
  if is_left_behind { 0 } else { row.days_in_stock }
}

// However long its shelf was empty, a product only dies after its full time on the shelf, unsold.
pub proof fn empty_weeks_never_make_a_product_dead(
  history: History,
  facts: Facts,
  policy: Policy,
  item: Item,
) {
  claim if classify(history, facts, policy) returns found
      and found.get(item) is some(now)
      and now.class == :dead
      and now.evidence.previous != :dead
      and history.records.get(item) is some(record) {
    any start: Int {
      is_unsold_since(start, record, history.last_week)
        and days_between(record, start, history.last_week) >= 7 * policy.dead_weeks
    }
  }
}

// ---- The margin ----
// `is_previous` in facts.stet says which class is the previous one, and `classify` claims it
// through `is_evidence_for`.

// A product that the report gives a class keeps that class until a measure has cleared the margin.
// The next claim covers a NEW or DEAD one whose old code was rated.
pub proof fn a_supplied_class_changes_only_past_the_margin(
  history: History,
  facts: Facts,
  policy: Policy,
  row: EarlierClass,
) {
  require facts.trimmed().previous.has(row),
    row.stands(facts.trimmed().previous, history.successors)

  spec item = Item { warehouse: row.warehouse, product: row.product }

  claim if classify(history, facts, policy) returns found and found.get(item) is some(now) {
    clears_the_margin(
      row.class,
      now.class,
      now.evidence.demand,
      now.place?.share_ahead else 100,
      policy,
    )
  }

  prove every demand: Demand, share: Share {
    clears_the_margin(row.class, decide(demand, share, row.class, policy), demand, share, policy)
  } by {
    // The row is the previous class that the decision is given.
    a_class_changes_only_past_the_margin(demand, share, row.class, policy)
  }
}

// A change of code never costs a product its rating, whatever the report says of its other codes.
pub proof fn a_rating_under_any_code_is_held_by_the_margin(
  history: History,
  facts: Facts,
  policy: Policy,
  row: EarlierClass,
) {
  require facts.trimmed().previous.has(row), row.class is :rated(_, _)

  spec item = Item { warehouse: row.warehouse, product: history.successors.current(row.product) }

  claim if classify(history, facts, policy) returns found and found.get(item) is some(now) {
    now.evidence.previous is some(was)
      and was is :rated(_, _)
      and clears_the_margin(
        was,
        now.class,
        now.evidence.demand,
        now.place?.share_ahead else 100,
        policy,
      )
  }

  prove every found: Class? {
    if is_previous(found, item, facts.trimmed().previous, history.successors) {
      found is some(:rated(_, _))
    }
  }

  prove every demand: Demand, share: Share, was: Class {
    clears_the_margin(was, decide(demand, share, was, policy), demand, share, policy)
  } by {
    a_class_changes_only_past_the_margin(demand, share, was, policy)
  }
}

pub proof fn a_class_changes_only_past_the_margin(
  demand: Demand,
  share: Share,
  previous: Class,
  policy: Policy,
) {
  claim clears_the_margin(previous, decide(demand, share, previous, policy), demand, share, policy)
}

spec fn clears_the_margin(
  previous: Class,
  class: Class,
  demand: Demand,
  share: Share,
  policy: Policy,
) -> Bool {
  importance_clears(previous, class, demand, share, policy)
    and pattern_clears(previous, class, demand, policy)
    and new_and_dead_clear(previous, class, demand, policy)
}

spec fn importance_clears(
  previous: Class,
  class: Class,
  demand: Demand,
  share: Share,
  policy: Policy,
) -> Bool {
  :rated(was, _) = previous else return true
  :rated(now, _) = class else return true
  (now == :a) == (share < policy.a_share + if was == :a { policy.margin } else { -policy.margin })
      and (now == :c)
        == (share >= policy.b_share + if was == :c { -policy.margin } else { policy.margin })
    or demand.is_absent() and now == was
}

spec fn pattern_clears(previous: Class, class: Class, demand: Demand, policy: Policy) -> Bool {
  :rated(_, was) = previous else return true
  :rated(_, now) = class else return true
  if now == was {
    true
  } else if now == :seasonal {
    demand.seasons is not none
      or (demand.season_score is some(score) and score >= policy.season_score + policy.margin)
  } else if was == :seasonal {
    demand.seasons is none
      and demand.season_score is some(score)
      and score < policy.season_score - policy.margin
  } else {
    demand.variation is some(variation)
      and (was != :steady or variation >= policy.x_variation + policy.margin)
      and (now != :erratic or variation >= policy.y_variation + policy.margin)
      and (was != :erratic or variation < policy.y_variation - policy.margin)
      and (now != :steady or variation < policy.x_variation - policy.margin)
  }
}

spec fn new_and_dead_clear(previous: Class, class: Class, demand: Demand, policy: Policy) -> Bool {
  // Only the calendar delists a product, and there's no boundary to clear on the way in or out.
  if class == :delisted { return demand.delisted_from is not none }
  if previous == class or previous is :unrated | :delisted { return true }

  margin_days = 7 * policy.margin_weeks
  is_old = demand.age_days >= 7 * policy.new_weeks + margin_days
  stays_seasonal = demand.seasons is not none
    or (previous.pattern() == :seasonal
      and (demand.season_score else 100) >= policy.season_score - policy.margin)
  season_wait = if stays_seasonal { max(7 * 55, demand.waits.any_peak) } else { 0 }
  wait = max(7 * policy.dead_weeks, max(season_wait, demand.waits.yearly_peak))
  is_quiet = demand.quiet_days >= wait + margin_days
  is_peak_due = demand.quiet_days < demand.waits.yearly_peak - margin_days
  is_revived = demand.has_sold
    and (demand.quiet_days < 7 * policy.dead_weeks - margin_days
      or is_peak_due
      or (demand.seasons is not none and demand.quiet_days < season_wait - margin_days)
      or (demand.season_score is some(score) and score >= policy.season_score + policy.margin))

  // A product that has a class is never new again. It's only unrated again if a yearly peak revives
  // it after a year off the shelf.
  class != :new
    and (class != :unrated or (previous == :dead and is_peak_due and demand.is_absent()))
    and (previous != :new or is_old)
    and (class != :dead or is_quiet)
    and (previous != :dead or is_revived)
}

// ---- A second run ----

// The same measures never change a class twice.
pub proof fn a_class_settles_at_once(
  demand: Demand,
  share: Share,
  previous: Class,
  policy: Policy,
) {
  spec class = decide(demand, share, previous, policy)

  claim decide(demand, share, class, policy) == class

  // Nor does the product enter or leave the ranking, which would move the others' shares.
  claim status(demand, class, policy) == status(demand, previous, policy)
}

// ---- Launches ----

// A launch is new for as long as it lacks the age or the seven days, and only its age has a margin.
pub proof fn a_launch_is_new_until_it_has_its_age_and_its_days(
  demand: Demand,
  share: Share,
  previous: Class,
  policy: Policy,
) {
  require not demand.is_absent(), demand.delisted_from is none
  require previous is :new | :unrated | :delisted

  spec margin_weeks = if previous == :new { policy.margin_weeks } else { 0 }

  claim (decide(demand, share, previous, policy) == :new)
    == (demand.age_days < 7 * (policy.new_weeks + margin_weeks)
      or (policy.new_weeks != 0 and demand.shelf_days < 7))
}

// A few days of stock never give a product its first rating, or a place ahead of another.
pub proof fn a_first_rating_takes_a_week_on_the_shelf(
  history: History,
  facts: Facts,
  policy: Policy,
  item: Item,
) {
  require policy.new_weeks != 0

  claim if classify(history, facts, policy) returns found
      and found.get(item) is some(now)
      and (now.evidence.previous else :unrated) is :new | :unrated | :delisted
      and history.records.get(item) is some(record)
      and all_days(record) < 7 {
    now.class is :new | :unrated | :delisted and now.place is none
  }
}

// ---- Recent sellers ----
// `classify` in stock_classes.stet claims this of the supplied rows.

// Whatever its earlier class, a product on the shelf isn't dead soon after a sale.
pub proof fn a_recent_seller_is_not_dead(
  demand: Demand,
  share: Share,
  previous: Class,
  policy: Policy,
) {
  require demand.year.days > 0, demand.has_sold
  require demand.quiet_days < 7 * (policy.dead_weeks - policy.margin_weeks)

  claim decide(demand, share, previous, policy) != :dead
}

// ---- Seasonal products ----

// A season may come three weeks late, so 54 quiet weeks don't show that it has stopped, and nor
// does a season that met an empty shelf. A product that's already dead has to clear the margin to
// come back.
pub proof fn a_seasonal_product_is_not_dead_while_its_season_is_due(
  demand: Demand,
  share: Share,
  previous: Class,
  policy: Policy,
) {
  require not demand.is_absent(), demand.has_sold
  require demand.quiet_days
    < max(7 * 55, demand.waits.any_peak)
      - if previous == :dead { 7 * policy.margin_weeks } else { 0 }
  require demand.seasons is not none or match demand.season_score {
    some(score) => score >= policy.season_score + policy.margin
    none => previous.pattern() == :seasonal
  }

  claim decide(demand, share, previous, policy) != :dead
}

// ---- Yearly peaks ----

// Whatever its season score, a product isn't dead before its yearly peak is overdue, even if it has
// been off the shelf all year. One that's already dead has to clear the margin to come back.
pub proof fn a_product_is_not_dead_while_its_yearly_peak_is_due(
  demand: Demand,
  share: Share,
  previous: Class,
  policy: Policy,
) {
  require demand.quiet_days < demand.waits.yearly_peak
  require if previous == :dead {
    demand.has_sold and demand.quiet_days < demand.waits.yearly_peak - 7 * policy.margin_weeks
  }

  claim decide(demand, share, previous, policy) != :dead
}

// ---- The calendar's seasons ----
// `Calendar.seasons_of` in calendar.stet claims which weeks they are. In selling_year.stet,
// `applying_seasons` claims the counted season and its year, and `the_year_stands_still` that later
// runs find the same one. In contribution.stet, `contribution_of` and
// `the_same_year_earns_the_same` claim what that year earns.

// While its seasons apply, a ranked product is S, and no score could change that.
pub proof fn the_calendar_makes_a_product_seasonal(
  history: History,
  facts: Facts,
  policy: Policy,
  item: Item,
) {
  claim if classify(history, facts, policy) returns found
      and found.get(item) is some(now)
      and now.evidence.demand.seasons is not none
      and now.place is not none {
    now.class.pattern() == :seasonal and now.distances.season is none
  }
}

// ---- Delistings ----

// A product is DELISTED just when its own delisting has begun. It then has no place, so it's in no
// other product's rank or share.
pub proof fn a_delisted_product_is_set_aside(
  history: History,
  facts: Facts,
  policy: Policy,
  item: Item,
) {
  claim if classify(history, facts, policy) returns found and found.get(item) is some(now) {
    (now.class == :delisted) == any row in facts.trimmed().delistings {
      row.is_for(item, facts.trimmed().delistings) and week_of(row.week) <= history.last_week
    }
  }

  claim if classify(history, facts, policy) returns found
      and found.get(item) is some(now)
      and now.class == :delisted {
    now.place is none and now.evidence.contribution == 0 and now.distances == Distances {}
  }
}

pub proof fn a_previous_delisting_counts_as_unrated(demand: Demand, share: Share, policy: Policy) {
  claim decide(demand, share, :delisted, policy) == decide(demand, share, :unrated, policy)
}

// ---- No calendar rows ----

// Other products' calendars never give a product seasons or a delisting.
pub proof fn a_product_with_no_rows_has_no_calendar(
  history: History,
  facts: Facts,
  policy: Policy,
  item: Item,
) {
  require every row in facts.trimmed().seasons {
    history.successors.current(row.product) != item.product
  }

  require every row in facts.trimmed().delistings { row.product != item.product }

  claim if classify(history, facts, policy) returns found and found.get(item) is some(now) {
    now.evidence.demand.seasons is none and now.evidence.demand.delisted_from is none
  }

  prove every spans: List<Span> {
    if are_joined(spans)
        and are_seasons_of(spans, item, facts.trimmed().seasons, history.successors) {
      spans.is_empty()
    }
  } by {
    prove if not spans.is_empty() { covers(spans, spans[0].first) }
  }
}

// ---- Ranks ----
// `classify` in stock_classes.stet claims who is ranked by `follows_the_rules`, and each rank and
// share by `are_placed_by_warehouse`.

// In a warehouse's report, earning more never puts a product behind, and so ties share a place.
pub proof fn no_product_ranks_behind_one_that_earns_less(
  history: History,
  facts: Facts,
  policy: Policy,
  one: Item,
  other: Item,
) {
  require one.warehouse == other.warehouse

  claim if classify(history, facts, policy) returns found
      and found.get(one) is some(more)
      and more.place is some(ahead)
      and found.get(other) is some(less)
      and less.place is some(behind)
      and more.evidence.contribution >= less.evidence.contribution {
    ahead.rank <= behind.rank and ahead.share_ahead <= behind.share_ahead
  }
}

// ---- Distances ----

pub proof fn the_share_distance_is_exact(
  demand: Demand,
  share: Share,
  previous: Class,
  policy: Policy,
) {
  spec class = decide(demand, share, previous, policy)
  spec gap = distances_of(demand, share, class, policy).share

  claim every moved: Share {
    if is_within(gap, share, moved) { decide(demand, moved, class, policy) == class }
  }

  claim if gap is some(found) {
    found.next != class and any moved: Share {
      is_just_across(found, share, moved) and decide(demand, moved, class, policy) == found.next
    }
  }
}

pub proof fn the_variation_distance_is_exact(
  demand: Demand,
  share: Share,
  previous: Class,
  policy: Policy,
  variation: Percent,
) {
  require demand.variation == variation

  spec class = decide(demand, share, previous, policy)
  spec gap = distances_of(demand, share, class, policy).variation

  claim every moved: Percent {
    if moved >= 0 and is_within(gap, variation, moved) {
      decide(Demand { ..demand, variation: moved }, share, class, policy) == class
    }
  }

  claim if gap is some(found) {
    found.next != class and any moved: Percent {
      is_just_across(found, variation, moved)
        and decide(Demand { ..demand, variation: moved }, share, class, policy) == found.next
    }
  }
}

// A dead product is given no distances, though a season as well as a sale could revive it.
pub proof fn the_season_distance_is_exact(
  demand: Demand,
  share: Share,
  previous: Class,
  policy: Policy,
  score: Percent,
) {
  require demand.season_score == score

  spec class = decide(demand, share, previous, policy)
  spec gap = distances_of(demand, share, class, policy).season

  claim every moved: Share {
    if class != :dead and is_within(gap, score, moved) {
      decide(Demand { ..demand, season_score: moved }, share, class, policy) == class
    }
  }

  claim if gap is some(found) {
    found.next != class and any moved: Percent {
      is_just_across(found, score, moved)
        and decide(Demand { ..demand, season_score: moved }, share, class, policy) == found.next
    }
  }
}

pub proof fn the_distances_in_days_are_exact(
  demand: Demand,
  share: Share,
  previous: Class,
  policy: Policy,
  later: Size,
) {
  require not demand.is_absent()

  spec class = decide(demand, share, previous, policy)
  spec found = distances_of(demand, share, class, policy)

  // A launch that's on the shelf from now on is new for just that many days.
  claim if class == :new {
    found.days_until_rated is some(days) and every shelf_days: Size {
      if shelf_days - demand.shelf_days == later - demand.age_days {
        (decide(Demand { ..demand, age_days: later, shelf_days }, share, class, policy) != :new)
          == (later >= demand.age_days + days)
      }
    }
  }

  // If it needs no more days on the shelf, it only has to age.
  claim if class == :new and (demand.shelf_days >= 7 or policy.new_weeks == 0) {
    found.days_until_rated is some(days)
      and (decide(Demand { ..demand, age_days: later }, share, class, policy) != :new)
        == (later >= demand.age_days + days)
  }

  claim if class is :rated(_, _) {
    found.days_until_dead is some(days)
      and (decide(Demand { ..demand, quiet_days: later }, share, class, policy) == :dead)
        == (later >= demand.quiet_days + days)
  }
}

// A move that's shorter than the gap keeps the class, and so does any move if there's no gap.
spec fn is_within(gap: Gap?, from: Percent, to: Percent) -> Bool {
  if gap is some(found) { from - found.points < to < from + found.points } else { true }
}

// The gap's far side is no more than a hundredth of a point further away.
spec fn is_just_across(gap: Gap, from: Percent, to: Percent) -> Bool {
  to == from + gap.points or to == from - gap.points - 0.01
}

// ---- Refusals ----
// The claims are the last four on `classify` in stock_classes.stet, and those on `Calendar.new` and
// `Calendar.seasons_of` in calendar.stet.
