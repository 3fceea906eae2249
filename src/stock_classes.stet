// The library's main call. Add the weekly sales to a History, and pass it to `classify`.
import ./classes { Class, Policy, Share }
import ./decision { decide, status }
import ./demand { Demand, measure, shows_sales }
import ./distances { Distances, distances_of }
import ./facts { FactIndex, Facts, is_previous }
import ./history { History, Item, Record, Week }
import ./ranking { Pesos, Place, Ranking }
import ./reasons { Reason, reasons_for }
import ./successors { Code }

// What's known of a product before it's compared with the others.
pub data Evidence {
  demand: Demand,
  contribution: Pesos,  // the margin that it earns in a full week on the shelf
  previous: Class?,
  replaced_codes: List<Code>,  // those with rows in this warehouse
}

pub data Assessment {
  class: Class,
  place: Place?,  // none for a product that's new, dead or off the shelf all year
  reasons: List<Reason>,
  distances: Distances,
  evidence: Evidence,
}

pub type MarginError = missing(List<Code>) | too_large(Code)

pub MarginError is Shown {
  fn text(self) -> Text {
    match self {
      :missing(products) => "these products have sales but no margin: {products.join(", ")}"
      :too_large(product) => "the contribution of {product} is too large to count"
    }
  }
}

// Classes every product that the history has a row for, under its current code.
pub fn classify(
  history: History,
  facts: Facts,
  policy: Policy = Policy {},
) -> Map<Item, Assessment> {
  // Every stocked product has a class, nothing else does, and a Map has no room for two.
  claim if succeeds {
    every item: Item { result.has(item) == history.records.has(item) }
  }

  claim if succeeds {
    every _, assessment in result { follows_the_rules(assessment, policy) }
  }

  // The class that each product starts from is the one that was supplied for it.
  claim if succeeds {
    every item, assessment in result {
      is_previous(assessment.evidence.previous, item, facts.previous, history.successors)
    }
  }

  // No product is dead if the history has a recent sale of it.
  claim if succeeds {
    every item, record in history.records {
      every week, shelf in record.shelves {
        if shelf.units > 0
            and 0 <= history.last_week - week < min(52, policy.dead_weeks - policy.margin_weeks) {
          result[item].class != :dead
        }
      }
    }
  }

  all_evidence = gather(history, FactIndex(facts, history.successors))
  rankings = rank_warehouses(all_evidence, policy)

  var assessments = Map<Item, Assessment>()
  for item, evidence in all_evidence {
    invariant every done, assessment in assessments {
      all_evidence.get(done) == assessment.evidence
    }

    assessments[item] = assess(evidence, rankings[item.warehouse], policy)
  }

  assessments
}

// The class and the distances come from the measures that are reported with them. The share makes
// no difference to a product that isn't ranked.
spec fn follows_the_rules(assessment: Assessment, policy: Policy) -> Bool {
  evidence = assessment.evidence
  share = assessment.place?.share_ahead else 100
  assessment.class == decide(evidence.demand, share, evidence.previous else :unrated, policy)
    and assessment.distances == distances_of(evidence.demand, share, assessment.class, policy)
}

fn gather(history: History, index: FactIndex) -> Map<Item, Evidence> fails MarginError {
  claim if succeeds {
    every item: Item { result.has(item) == history.records.has(item) }
  }

  claim if succeeds {
    every item, evidence in result {
      evidence.previous == index.previous(item)
        and shows_sales(evidence.demand, history.records[item].shelves, history.last_week)
    }
  }

  var all_evidence = Map<Item, Evidence>(), unpriced = Set<Code>()
  for item, record in history.records {
    demand = measure(record.shelves, index.promoted_weeks(item), history.last_week)
    var contribution: Pesos = 0
    if demand.year.units > 0 {
      if index.margin(item) is some(margin) {
        contribution = margin.mul_div(7 * demand.year.units, demand.year.days, :half_up)
          else fail :too_large(item.product)
      } else {
        unpriced.add(item.product)
      }
    }

    replaced_codes = record.reported.keys().filter(code => code != item.product).sorted()
    all_evidence[item] = Evidence {
      demand,
      contribution,
      previous: index.previous(item),
      replaced_codes,
    }
  }

  if not unpriced.is_empty() { fail :missing(unpriced.keys().sorted()) }
  all_evidence
}

fn Evidence.is_ranked(self, policy: Policy) -> Bool {
  status(@demand, @previous else :unrated, policy) == :active
}

// Every warehouse gets a ranking, even if none of its products is in it.
fn rank_warehouses(all_evidence: Map<Item, Evidence>, policy: Policy) -> Map<Code, Ranking> {
  var by_warehouse = Map<Code, List<Pesos>>()
  for item, evidence in all_evidence {
    edit contributions = by_warehouse.get_or_insert(item.warehouse, [])
    if evidence.is_ranked(policy) { contributions.push(evidence.contribution) }
  }

  Map.of_pairs(by_warehouse.map((warehouse, contributions) => (warehouse, Ranking(contributions))))
}

fn assess(evidence: Evidence, ranking: Ranking, policy: Policy) -> Assessment {
  claim follows_the_rules(result, policy) and result.evidence == evidence

  place = ranking.place(evidence.contribution)
  class = decide(evidence.demand, place.share_ahead, evidence.previous else :unrated, policy)
  Assessment {
    class,
    place: if evidence.is_ranked(policy) { place } else { none },
    reasons: reasons_for(class, place, evidence, policy),
    distances: distances_of(evidence.demand, place.share_ahead, class, policy),
    evidence,
  }
}
