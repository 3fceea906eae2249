// Gathers what's known of each product: its measures, its contribution and its previous class.
import ./calendar {
  Calendar, CalendarError, Span, are_seasons_of, has_bad_rows, has_long_season, is_delisted_from,
}
import ./classes { Class, Policy }
import ./contribution { contribution_of, has_sales_that_count, is_contribution }
import ./decision { status }
import ./demand { Demand, counts_only_the_shelf, measure, no_sale_is_measured, shows_sales }
import ./facts { Conflict, FactIndex, Facts, has_conflict, is_margin, is_previous, is_promoted }
import ./history { History, Item, units_sold }
import ./ranking { Pesos }
import ./record { has_no_sale }
import ./selling_year { are_applying, no_sale_is_counted }
import ./successors { Code }
import ./weeks { Week }

// What's known of a product before it's compared with the others.
pub data Evidence {
  demand: Demand,
  contribution: Pesos,  // the margin that it earns in a full week, or a 52nd of its selling year's
  previous: Class?,
  replaced_codes: List<Code>,  // those with rows in this warehouse
}

internal fn Evidence.is_ranked(self, policy: Policy) -> Bool {
  claim never panics

  status(@demand, @previous else :unrated, policy) == :active
}

pub type MarginError = missing(List<Code>) | too_large(Code)

pub MarginError is Shown {
  fn text(self) -> Text {
    match self {
      :missing(products) => "these products have sales but no margin: {products.join(", ")}"
      :too_large(product) => "the contribution of {product} is too large to count"
    }
  }
}

// `facts` have no spaces around their codes.
pub fn gather(history: History, facts: Facts) -> Map<Item, Evidence>
    fails CalendarError | Conflict | MarginError {
  claim if succeeds {
    every item: Item { result.has(item) == history.records.has(item) }
  }

  claim if succeeds {
    every item, evidence in result {
      is_evidence_for(evidence, item, history, facts)
        and shows_sales(evidence.demand, history.records[item], history.last_week)
    }
  }

  claim if succeeds { not has_bad_rows(facts.seasons, facts.delistings) }
  claim if fails CalendarError(_) { has_bad_calendar(history, facts) }
  claim if fails Conflict(_) { has_conflict(facts) }
  claim if fails MarginError.missing(_) {
    any item, _ in history.records { lacks_a_margin(item, history, facts) }
  }

  index = FactIndex(facts, history.successors)
  calendar = Calendar(facts.seasons, facts.delistings, history.successors)
  var all_evidence = Map<Item, Evidence>(), unpriced = Set<Code>()
  for item, record in history.records {
    invariant unpriced.is_empty()
      or any done, _ in history.records { lacks_a_margin(done, history, facts) }

    demand = demand_for(item, history, index, calendar, proof_only(facts))
    match contribution_of(demand, index.margin(item)) {
      :earns(contribution) => all_evidence[item] = Evidence {
        demand,
        contribution,
        previous: index.previous(item),
        replaced_codes: record.reported.keys().filter(code => code != item.product).sorted(),
      }
      :needs_a_margin => unpriced.add(item.product)
      :too_large => fail MarginError.too_large(item.product)
    }
  }

  // Every product that lacks a margin is named, so that planners can supply them all at once.
  if not unpriced.is_empty() { fail :missing(unpriced.keys().sorted()) }
  all_evidence
}

fn demand_for(
  item: Item,
  history: History,
  index: FactIndex,
  calendar: Calendar,
  facts: ProofOnly<Facts>,
) -> Demand fails CalendarError {
  proved require history.records.has(item), index.answers_for(item, facts, history.successors)
  proved require calendar.has_seasons(facts.seasons, history.successors)
  proved require calendar.has_delistings(facts.delistings)

  claim if succeeds { is_demand_for(result, item, history, facts) }
  claim if succeeds {
    shows_sales(result, history.records[item], history.last_week)
  }

  claim if fails { has_long_season(item, facts.seasons, history.successors) }

  seasons = calendar.seasons_of(item, proof_only(facts.seasons), proof_only(history.successors))
  delisted_from = calendar.delisted_from(item, history.last_week)
  measure(
    history.records[item],
    index.promoted_weeks(item),
    seasons,
    delisted_from,
    history.last_week,
  )
}

pub spec fn is_evidence_for(
  evidence: Evidence,
  item: Item,
  history: History,
  facts: Facts,
) -> Bool {
  opaque
  has_its_margin = any margin: Pesos? {
    is_margin(margin, item, facts.margins)
      and is_contribution(evidence.contribution, evidence.demand, margin)
  }

  is_demand_for(evidence.demand, item, history, facts)
    and has_its_margin
    and is_previous(evidence.previous, item, facts.previous, history.successors)
}

spec fn is_demand_for(demand: Demand, item: Item, history: History, facts: Facts) -> Bool {
  record = history.records.get(item) else return false

  // Each row of the last year counts once, whichever of the product's codes it was under.
  has_its_units =
    demand.year.units == units_sold(history.rows, history.successors, item, history.last_week)
  has_its_weeks = any promoted: Set<Week> {
    (every week: Week {
      promoted.has(week) == is_promoted(week, item, facts.promotions, history.successors)
    }) and counts_only_the_shelf(demand, record, promoted, history.last_week)
  }

  has_its_seasons = any seasons: List<Span> {
    are_seasons_of(seasons, item, facts.seasons, history.successors)
      and (every season in seasons { season.last - season.first < 52 })
      and are_applying(demand.seasons, seasons, record, history.last_week)
  }

  has_its_units
    and has_its_weeks
    and has_its_seasons
    and is_delisted_from(demand.delisted_from, item, facts.delistings, history.last_week)
}

pub spec fn lacks_a_margin(item: Item, history: History, facts: Facts) -> Bool {
  opaque
  is_margin(none, item, facts.margins) and any demand: Demand {
    is_demand_for(demand, item, history, facts) and has_sales_that_count(demand)
  }
}

// A row is wrong in itself, or a stocked product's seasons join into one that's too long.
pub spec fn has_bad_calendar(history: History, facts: Facts) -> Bool {
  has_bad_rows(facts.seasons, facts.delistings)
    or any item, _ in history.records { has_long_season(item, facts.seasons, history.successors) }
}

// Returns alone never give a contribution, even at a negative margin.
pub proof fn no_sale_earns_nothing(evidence: Evidence, item: Item, history: History, facts: Facts) {
  require history.records.has(item), has_no_sale(history.records[item])
  require is_evidence_for(evidence, item, history, facts)

  claim evidence.contribution == 0 and not evidence.demand.has_sold

  spec demand = evidence.demand
  spec record = history.records[item]
  prove every promoted: Set<Week> {
    if counts_only_the_shelf(demand, record, promoted, history.last_week) {
      demand.year.units <= 0 and not demand.has_sold
    }
  } by {
    no_sale_is_measured(demand, record, promoted, history.last_week)
  }

  prove every seasons: List<Span> {
    if are_applying(demand.seasons, seasons, record, history.last_week) {
      not has_sales_that_count(demand)
    }
  } by {
    no_sale_is_counted(demand.seasons, seasons, record, history.last_week)
  }
}
