// The library's main call. Add the weekly sales to a History, and pass it to `classify`.
import ./calendar { CalendarError, has_bad_rows }
import ./classes { Class, Policy }
import ./decision { decide }
import ./distances { Distances, distances_of }
import ./evidence {
  Evidence, MarginError, gather, has_bad_calendar, is_evidence_for, lacks_a_margin,
}
import ./facts { Conflict, Facts, has_conflict }
import ./history { History, Item, a_positive_row_is_a_sale }
import ./ranking { Pesos, Place, Ranking, is_place_among, order_is_ignored }
import ./reasons { Reason, reasons_for }
import ./successors { Code }
import ./weeks { week_of }

pub data Assessment {
  class: Class,
  place: Place?,  // none for a product that's new, dead, delisted or absent
  reasons: List<Reason>,
  distances: Distances,
  evidence: Evidence,
}

// Classes every product that the history has a row for, under its current code.
pub fn classify(
  history: History,
  facts: Facts,
  policy: Policy = Policy {},
) -> Map<Item, Assessment> {
  spec given = facts.trimmed()

  // Every stocked product has a class, nothing else does, and a Map has no room for two.
  claim if succeeds {
    every item: Item { result.has(item) == history.records.has(item) }
  }

  claim if succeeds {
    every _, assessment in result { follows_the_rules(assessment, policy) }
  }

  // All that a product is judged on comes from what was supplied about it.
  claim if succeeds {
    every item, assessment in result { is_evidence_for(assessment.evidence, item, history, given) }
  }

  claim if succeeds { are_placed_by_warehouse(result, history.records.keys()) }

  // No product is dead if any of its codes has a recent positive row, whatever came back.
  claim if succeeds {
    every row in history.rows {
      weeks_ago = history.last_week - week_of(row.week)
      if row.units > 0 and 0 <= weeks_ago < min(52, policy.dead_weeks - policy.margin_weeks) {
        result.get(row.item(history.successors)) is some(found) and found.class != :dead
      }
    }
  } by {
    a_positive_row_is_a_sale(history, row)
  }

  claim if succeeds { not has_bad_rows(given.seasons, given.delistings) }

  // A bad calendar, a conflict or a missing margin is only reported if there is one.
  claim if fails CalendarError(_) { has_bad_calendar(history, given) }
  claim if fails Conflict(_) { has_conflict(given) }
  claim if fails MarginError.missing(_) {
    any item, _ in history.records { lacks_a_margin(item, history, given) }
  }

  assess_all(history.records.keys(), gather(history, facts.trimmed()), policy)
}

// The class and the distances come from the measures that are reported with them. The share makes
// no difference to a product that isn't ranked, and just the rated ones that aren't absent are.
spec fn follows_the_rules(assessment: Assessment, policy: Policy) -> Bool {
  evidence = assessment.evidence
  share = assessment.place?.share_ahead else 100
  assessment.class == decide(evidence.demand, share, evidence.previous else :unrated, policy)
    and assessment.distances == distances_of(evidence.demand, share, assessment.class, policy)
    and (assessment.place is not none)
      == (assessment.class is :rated(_, _) and not evidence.demand.is_absent())
}

// Each rank and share ahead is among the ranked products of that warehouse, and no others.
pub spec fn are_placed_by_warehouse(assessments: Map<Item, Assessment>, items: [Item]) -> Bool {
  opaque
  every item, found in assessments {
    found.is_placed_among(placed_in(item.warehouse, items, assessments))
  }
}

spec fn Assessment.is_placed_among(self, rivals: [Int]) -> Bool {
  if @place is some(place) { is_place_among(place, @evidence.contribution, rivals) } else { true }
}

// What each of a warehouse's products with a place earns, in centavos.
spec fn placed_in(warehouse: Code, items: [Item], assessments: Map<Item, Assessment>) -> List<Int> {
  last = items.last() else return []
  earlier = placed_in(warehouse, items[..items.size - 1], assessments)
  found = assessments.get(last) else return earlier
  if last.warehouse != warehouse or found.place is none { return earlier }
  earlier + [found.evidence.contribution.units]
}

fn assess_all(
  items: [Item],
  all_evidence: Map<Item, Evidence>,
  policy: Policy,
) -> Map<Item, Assessment> {
  claim every item: Item { result.has(item) == all_evidence.has(item) }
  claim every item, found in result {
    all_evidence.get(item) == found.evidence and follows_the_rules(found, policy)
  }

  claim are_placed_by_warehouse(result, items)

  rankings = rank_warehouses(items, all_evidence, policy)
  var assessments = Map<Item, Assessment>()
  for item, evidence in all_evidence {
    invariant every done, found in assessments {
      all_evidence.get(done) == found.evidence
        and (found.place is not none) == found.evidence.is_ranked(policy)
        and found.is_placed_among(ranked_in(done.warehouse, items, all_evidence, policy))
    }

    spec rivals = ranked_in(item.warehouse, items, all_evidence, policy)
    assessments[item] = assess(evidence, rankings[item.warehouse], policy, proof_only(rivals))
  }

  prove every warehouse: Code {
    placed_in(warehouse, items, assessments) == ranked_in(warehouse, items, all_evidence, policy)
  } by {
    the_ranked_are_placed(warehouse, items, all_evidence, assessments, policy)
  }

  assessments
}

// Every warehouse gets a ranking, even if none of its products is in it.
fn rank_warehouses(
  items: [Item],
  all_evidence: Map<Item, Evidence>,
  policy: Policy,
) -> Map<Code, Ranking> {
  claim every warehouse, ranking in result {
    ranking.holds(ranked_in(warehouse, items, all_evidence, policy))
  }

  var by_warehouse = Map<Code, List<Pesos>>()
  for at, item in items {
    invariant every warehouse: Code {
      (by_warehouse.get(warehouse) else []).map(amount => amount.units)
        == ranked_in(warehouse, items[..at], all_evidence, policy)
    }

    evidence = all_evidence[item]
    edit contributions = by_warehouse.get_or_insert(item.warehouse, [])
    if evidence.is_ranked(policy) { contributions.push(evidence.contribution) }
  }

  var rankings = Map<Code, Ranking>()
  for warehouse, contributions in by_warehouse { rankings[warehouse] = Ranking(contributions) }
  rankings
}

fn assess(
  evidence: Evidence,
  ranking: Ranking,
  policy: Policy,
  rivals: ProofOnly<List<Int>>,
) -> Assessment {
  proved require ranking.holds(rivals)

  claim follows_the_rules(result, policy) and result.evidence == evidence
  claim (result.place is not none) == evidence.is_ranked(policy) and result.is_placed_among(rivals)

  place = ranking.place(evidence.contribution)
  proof order_is_ignored(ranking, place, evidence.contribution, rivals)
  class = decide(evidence.demand, place.share_ahead, evidence.previous else :unrated, policy)
  Assessment {
    class,
    place: if evidence.is_ranked(policy) { place } else { none },
    reasons: reasons_for(class, place, evidence, policy),
    distances: distances_of(evidence.demand, place.share_ahead, class, policy),
    evidence,
  }
}

// The list that `placed_in` will give, before any product has its place.
spec fn ranked_in(
  warehouse: Code,
  items: [Item],
  all_evidence: Map<Item, Evidence>,
  policy: Policy,
) -> List<Int> {
  last = items.last() else return []
  earlier = ranked_in(warehouse, items[..items.size - 1], all_evidence, policy)
  found = all_evidence.get(last) else return earlier
  if last.warehouse != warehouse or not found.is_ranked(policy) { return earlier }
  earlier + [found.contribution.units]
}

proof fn the_ranked_are_placed(
  warehouse: Code,
  items: [Item],
  all_evidence: Map<Item, Evidence>,
  assessments: Map<Item, Assessment>,
  policy: Policy,
) {
  require every item: Item { assessments.has(item) == all_evidence.has(item) }
  require every item, found in assessments {
    all_evidence.get(item) == found.evidence
      and (found.place is not none) == found.evidence.is_ranked(policy)
  }

  claim placed_in(warehouse, items, assessments)
    == ranked_in(warehouse, items, all_evidence, policy)

  if not items.is_empty() {
    the_ranked_are_placed(warehouse, items[..items.size - 1], all_evidence, assessments, policy)
  }
}
