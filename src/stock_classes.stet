// The library's main call. Add the weekly sales to a History, and pass it to `classify`.
import ./calendar {
  Calendar, CalendarError, Span, are_seasons_of, has_bad_rows, has_long_season, is_delisted_from,
}
import ./classes { Class, Policy }
import ./contribution { contribution_of, has_sales_that_count, is_contribution }
import ./decision { decide, status }
import ./demand { Demand, counts_only_the_shelf, measure, no_sale_is_measured, shows_sales }
import ./distances { Distances, distances_of }
import ./facts { Conflict, FactIndex, Facts, has_conflict, is_margin, is_previous, is_promoted }
import ./history { History, Item, a_positive_row_is_a_sale, units_sold }
import ./ranking { Pesos, Place, Ranking, is_place_among, order_is_ignored }
import ./reasons { Reason, reasons_for }
import ./record { has_no_sale }
import ./selling_year { are_applying, no_sale_is_counted }
import ./successors { Code }
import ./weeks { Week, week_of }

// What's known of a product before it's compared with the others.
pub data Evidence {
  demand: Demand,
  contribution: Pesos,  // the margin that it earns in a full week, or a 52nd of its selling year's
  previous: Class?,
  replaced_codes: List<Code>,  // those with rows in this warehouse
}

pub data Assessment {
  class: Class,
  place: Place?,  // none for a product that's new, dead, delisted or absent
  reasons: List<Reason>,
  distances: Distances,
  evidence: Evidence,
}

pub type MarginError = missing(List<Code>) | too_large(Code)

pub MarginError is Shown {
  fn text(self) -> Text {
    match self {
      :missing(products) => "these products have sales but no margin: {products.join(", ")}"
      :too_large(product) => "the contribution of {product} is too large to count"
    }
  }
}

// Classes every product that the history has a row for, under its current code.
pub fn classify(
  history: History,
  facts: Facts,
  policy: Policy = Policy {},
) -> Map<Item, Assessment> {
  spec given = facts.trimmed()

  // Every stocked product has a class, nothing else does, and a Map has no room for two.
  claim if succeeds {
    every item: Item { result.has(item) == history.records.has(item) }
  }

  claim if succeeds {
    every _, assessment in result { follows_the_rules(assessment, policy) }
  }

  // All that a product is judged on comes from what was supplied about it.
  claim if succeeds {
    every item, assessment in result { is_evidence_for(assessment.evidence, item, history, given) }
  }

  claim if succeeds { are_placed_by_warehouse(result, history.records.keys()) }

  // No product is dead if any of its codes has a recent positive row, whatever came back.
  claim if succeeds {
    every row in history.rows {
      weeks_ago = history.last_week - week_of(row.week)
      if row.units > 0 and 0 <= weeks_ago < min(52, policy.dead_weeks - policy.margin_weeks) {
        result.get(row.item(history.successors)) is some(found) and found.class != :dead
      }
    }
  } by {
    a_positive_row_is_a_sale(history, row)
  }

  claim if succeeds { not has_bad_rows(given.seasons, given.delistings) }

  // A bad calendar, a conflict or a missing margin is only reported if there is one.
  claim if fails CalendarError(_) { has_bad_calendar(history, given) }
  claim if fails Conflict(_) { has_conflict(given) }
  claim if fails MarginError.missing(_) {
    any item, _ in history.records { lacks_a_margin(item, history, given) }
  }

  assess_all(history.records.keys(), gather(history, facts.trimmed()), policy)
}

// The class and the distances come from the measures that are reported with them. The share makes
// no difference to a product that isn't ranked, and just the rated ones that aren't absent are.
spec fn follows_the_rules(assessment: Assessment, policy: Policy) -> Bool {
  evidence = assessment.evidence
  share = assessment.place?.share_ahead else 100
  assessment.class == decide(evidence.demand, share, evidence.previous else :unrated, policy)
    and assessment.distances == distances_of(evidence.demand, share, assessment.class, policy)
    and (assessment.place is not none)
      == (assessment.class is :rated(_, _) and not evidence.demand.is_absent())
}

// Each rank and share ahead is among the ranked products of that warehouse, and no others.
pub spec fn are_placed_by_warehouse(assessments: Map<Item, Assessment>, items: [Item]) -> Bool {
  opaque
  every item, found in assessments {
    found.is_placed_among(placed_in(item.warehouse, items, assessments))
  }
}

spec fn Assessment.is_placed_among(self, rivals: [Int]) -> Bool {
  if @place is some(place) { is_place_among(place, @evidence.contribution, rivals) } else { true }
}

// What each of a warehouse's products with a place earns, in centavos.
spec fn placed_in(warehouse: Code, items: [Item], assessments: Map<Item, Assessment>) -> List<Int> {
  last = items.last() else return []
  earlier = placed_in(warehouse, items[..items.size - 1], assessments)
  found = assessments.get(last) else return earlier
  if last.warehouse != warehouse or found.place is none { return earlier }
  earlier + [found.evidence.contribution.units]
}

pub spec fn is_evidence_for(
  evidence: Evidence,
  item: Item,
  history: History,
  facts: Facts,
) -> Bool {
  opaque
  has_its_margin = any margin: Pesos? {
    is_margin(margin, item, facts.margins)
      and is_contribution(evidence.contribution, evidence.demand, margin)
  }

  is_demand_for(evidence.demand, item, history, facts)
    and has_its_margin
    and is_previous(evidence.previous, item, facts.previous, history.successors)
}

spec fn is_demand_for(demand: Demand, item: Item, history: History, facts: Facts) -> Bool {
  record = history.records.get(item) else return false

  // Each row of the last year counts once, whichever of the product's codes it was under.
  has_its_units =
    demand.year.units == units_sold(history.rows, history.successors, item, history.last_week)
  has_its_weeks = any promoted: Set<Week> {
    (every week: Week {
      promoted.has(week) == is_promoted(week, item, facts.promotions, history.successors)
    }) and counts_only_the_shelf(demand, record, promoted, history.last_week)
  }

  has_its_seasons = any seasons: List<Span> {
    are_seasons_of(seasons, item, facts.seasons, history.successors)
      and (every season in seasons { season.last - season.first < 52 })
      and are_applying(demand.seasons, seasons, record, history.last_week)
  }

  has_its_units
    and has_its_weeks
    and has_its_seasons
    and is_delisted_from(demand.delisted_from, item, facts.delistings, history.last_week)
}

pub spec fn lacks_a_margin(item: Item, history: History, facts: Facts) -> Bool {
  opaque
  is_margin(none, item, facts.margins) and any demand: Demand {
    is_demand_for(demand, item, history, facts) and has_sales_that_count(demand)
  }
}

// A row is wrong in itself, or a stocked product's seasons join into one that's too long.
pub spec fn has_bad_calendar(history: History, facts: Facts) -> Bool {
  has_bad_rows(facts.seasons, facts.delistings)
    or any item, _ in history.records { has_long_season(item, facts.seasons, history.successors) }
}

fn gather(history: History, facts: Facts) -> Map<Item, Evidence>
    fails CalendarError | Conflict | MarginError {
  claim if succeeds {
    every item: Item { result.has(item) == history.records.has(item) }
  }

  claim if succeeds {
    every item, evidence in result {
      is_evidence_for(evidence, item, history, facts)
        and shows_sales(evidence.demand, history.records[item], history.last_week)
    }
  }

  claim if succeeds { not has_bad_rows(facts.seasons, facts.delistings) }
  claim if fails CalendarError(_) { has_bad_calendar(history, facts) }
  claim if fails Conflict(_) { has_conflict(facts) }
  claim if fails MarginError.missing(_) {
    any item, _ in history.records { lacks_a_margin(item, history, facts) }
  }

  index = FactIndex(facts, history.successors)
  calendar = Calendar(facts.seasons, facts.delistings, history.successors)
  var all_evidence = Map<Item, Evidence>(), unpriced = Set<Code>()
  for item, record in history.records {
    invariant every done, evidence in all_evidence {
      is_evidence_for(evidence, done, history, facts)
        and history.records.get(done) is some(its_record)
        and shows_sales(evidence.demand, its_record, history.last_week)
    }

    invariant unpriced.is_empty()
      or any done, _ in history.records { lacks_a_margin(done, history, facts) }

    demand = demand_for(item, history, index, calendar, proof_only(facts))
    match contribution_of(demand, index.margin(item)) {
      :earns(contribution) => all_evidence[item] = Evidence {
        demand,
        contribution,
        previous: index.previous(item),
        replaced_codes: record.reported.keys().filter(code => code != item.product).sorted(),
      }
      :needs_a_margin => unpriced.add(item.product)
      :too_large => fail MarginError.too_large(item.product)
    }
  }

  // Every product that lacks a margin is named, so that planners can supply them all at once.
  if not unpriced.is_empty() { fail :missing(unpriced.keys().sorted()) }
  all_evidence
}

fn demand_for(
  item: Item,
  history: History,
  index: FactIndex,
  calendar: Calendar,
  facts: ProofOnly<Facts>,
) -> Demand fails CalendarError {
  proved require history.records.has(item), index.answers_for(item, facts, history.successors)
  proved require calendar.has_seasons(facts.seasons, history.successors)
  proved require calendar.has_delistings(facts.delistings)

  claim if succeeds { is_demand_for(result, item, history, facts) }
  claim if succeeds {
    shows_sales(result, history.records[item], history.last_week)
  }

  claim if fails { has_long_season(item, facts.seasons, history.successors) }

  seasons = calendar.seasons_of(item, proof_only(facts.seasons), proof_only(history.successors))
  delisted_from = calendar.delisted_from(item, history.last_week)
  measure(
    history.records[item],
    index.promoted_weeks(item),
    seasons,
    delisted_from,
    history.last_week,
  )
}

// Returns alone never give a contribution, even at a negative margin.
pub proof fn no_sale_earns_nothing(evidence: Evidence, item: Item, history: History, facts: Facts) {
  require history.records.has(item), has_no_sale(history.records[item])
  require is_evidence_for(evidence, item, history, facts)

  claim evidence.contribution == 0 and not evidence.demand.has_sold

  spec demand = evidence.demand
  spec record = history.records[item]
  prove every promoted: Set<Week> {
    if counts_only_the_shelf(demand, record, promoted, history.last_week) {
      demand.year.units <= 0 and not demand.has_sold
    }
  } by {
    no_sale_is_measured(demand, record, promoted, history.last_week)
  }

  prove every seasons: List<Span> {
    if are_applying(demand.seasons, seasons, record, history.last_week) {
      not has_sales_that_count(demand)
    }
  } by {
    no_sale_is_counted(demand.seasons, seasons, record, history.last_week)
  }
}

fn assess_all(
  items: [Item],
  all_evidence: Map<Item, Evidence>,
  policy: Policy,
) -> Map<Item, Assessment> {
  claim every item: Item { result.has(item) == all_evidence.has(item) }
  claim every item, found in result {
    all_evidence.get(item) == found.evidence and follows_the_rules(found, policy)
  }

  claim are_placed_by_warehouse(result, items)

  rankings = rank_warehouses(items, all_evidence, policy)
  var assessments = Map<Item, Assessment>()
  for item, evidence in all_evidence {
    invariant every done, found in assessments {
      all_evidence.get(done) == found.evidence
        and (found.place is not none) == found.evidence.is_ranked(policy)
        and found.is_placed_among(ranked_in(done.warehouse, items, all_evidence, policy))
    }

    spec rivals = ranked_in(item.warehouse, items, all_evidence, policy)
    assessments[item] = assess(evidence, rankings[item.warehouse], policy, proof_only(rivals))
  }

  prove every warehouse: Code {
    placed_in(warehouse, items, assessments) == ranked_in(warehouse, items, all_evidence, policy)
  } by {
    the_ranked_are_placed(warehouse, items, all_evidence, assessments, policy)
  }

  assessments
}

fn Evidence.is_ranked(self, policy: Policy) -> Bool {
  claim never panics

  status(@demand, @previous else :unrated, policy) == :active
}

// Every warehouse gets a ranking, even if none of its products is in it.
fn rank_warehouses(
  items: [Item],
  all_evidence: Map<Item, Evidence>,
  policy: Policy,
) -> Map<Code, Ranking> {
  claim every warehouse, ranking in result {
    ranking.holds(ranked_in(warehouse, items, all_evidence, policy))
  }

  var by_warehouse = Map<Code, List<Pesos>>()
  for at, item in items {
    invariant every warehouse: Code {
      (by_warehouse.get(warehouse) else []).map(amount => amount.units)
        == ranked_in(warehouse, items[..at], all_evidence, policy)
    }

    evidence = all_evidence[item]
    edit contributions = by_warehouse.get_or_insert(item.warehouse, [])
    if evidence.is_ranked(policy) { contributions.push(evidence.contribution) }
  }

  var rankings = Map<Code, Ranking>()
  for warehouse, contributions in by_warehouse { rankings[warehouse] = Ranking(contributions) }
  rankings
}

fn assess(
  evidence: Evidence,
  ranking: Ranking,
  policy: Policy,
  rivals: ProofOnly<List<Int>>,
) -> Assessment {
  proved require ranking.holds(rivals)

  claim follows_the_rules(result, policy) and result.evidence == evidence
  claim (result.place is not none) == evidence.is_ranked(policy) and result.is_placed_among(rivals)

  place = ranking.place(evidence.contribution)
  proof order_is_ignored(ranking, place, evidence.contribution, rivals)
  class = decide(evidence.demand, place.share_ahead, evidence.previous else :unrated, policy)
  Assessment {
    class,
    place: if evidence.is_ranked(policy) { place } else { none },
    reasons: reasons_for(class, place, evidence, policy),
    distances: distances_of(evidence.demand, place.share_ahead, class, policy),
    evidence,
  }
}

// The list that `placed_in` will give, before any product has its place.
spec fn ranked_in(
  warehouse: Code,
  items: [Item],
  all_evidence: Map<Item, Evidence>,
  policy: Policy,
) -> List<Int> {
  last = items.last() else return []
  earlier = ranked_in(warehouse, items[..items.size - 1], all_evidence, policy)
  found = all_evidence.get(last) else return earlier
  if last.warehouse != warehouse or not found.is_ranked(policy) { return earlier }
  earlier + [found.contribution.units]
}

proof fn the_ranked_are_placed(
  warehouse: Code,
  items: [Item],
  all_evidence: Map<Item, Evidence>,
  assessments: Map<Item, Assessment>,
  policy: Policy,
) {
  require every item: Item { assessments.has(item) == all_evidence.has(item) }
  require every item, found in assessments {
    all_evidence.get(item) == found.evidence
      and (found.place is not none) == found.evidence.is_ranked(policy)
  }

  claim placed_in(warehouse, items, assessments)
    == ranked_in(warehouse, items, all_evidence, policy)

  if not items.is_empty() {
    the_ranked_are_placed(warehouse, items[..items.size - 1], all_evidence, assessments, policy)
  }
}
