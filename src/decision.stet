// Decides a product's class from its measures and the class that it had before. A product with no
// earlier class is passed as :unrated, and a previous class of :delisted counts the same.
import ./boundaries { Boundary, Side }
import ./classes { Class, Importance, Pattern, Policy, Share }
import ./demand { Demand }
import ./weeks { longest_year }

// Fewer days on the shelf than this say too little about how well a launch sells.
const min_shelf_days = 7

// Only the active products are ranked.
pub type Status = delisted | absent | new | dead | active

pub fn status(demand: Demand, previous: Class, policy: Policy) -> Status {
  if demand.delisted_from is not none { return :delisted }
  if demand.is_absent() { return :absent }
  if is_new(demand, previous, policy) { return :new }
  if is_dead(demand, previous, policy) { :dead } else { :active }
}

pub fn decide(demand: Demand, share_ahead: Share, previous: Class, policy: Policy) -> Class {
  match status(demand, previous, policy) {
    :delisted => :delisted
    // A year off the shelf gives nothing to rate a product on, even one that's no longer dead.
    :absent => if previous == :dead and is_revived_by_peak(demand, policy) {
      :unrated
    } else {
      previous.carried_on()
    }
    :new => :new
    :dead => :dead
    :active => :rated(importance(share_ahead, previous, policy), pattern(demand, previous, policy))
  }
}

pub fn age_boundary(policy: Policy) -> Boundary {
  Boundary { at: 7 * Int(policy.new_weeks), margin: 7 * Int(policy.margin_weeks) }
}

// The days on the shelf that a launch still needs for its first rating. They have no margin.
pub fn shelf_days_needed(demand: Demand, policy: Policy) -> Size {
  if policy.new_weeks == 0 { 0 } else { max(0, min_shelf_days - demand.shelf_days) }
}

// A product that has been rated or dead is never new again, even if its early weeks are missing.
fn is_new(demand: Demand, previous: Class, policy: Policy) -> Bool {
  was: Side? = match previous {
    :unrated | :delisted => none
    :new => :below
    :rated(_, _) | :dead => return false
  }

  age_boundary(policy).side(demand.age_days, was) == :below or shelf_days_needed(demand, policy) > 0
}

// A seasonal product is expected to be quiet until its next season, which may be late, or a year
// later still if its shelf was empty.
pub fn quiet_boundary(demand: Demand, previous: Class, policy: Policy) -> Boundary {
  season_wait = if is_seasonal(demand, previous, policy) {
    max(7 * longest_year, demand.waits.any_peak)
  } else {
    0
  }

  // A low or blank score mustn't make a yearly seller look dead.
  Boundary {
    at: max(7 * Int(policy.dead_weeks), max(season_wait, demand.waits.yearly_peak)),
    margin: 7 * Int(policy.margin_weeks),
  }
}

fn is_dead(demand: Demand, previous: Class, policy: Policy) -> Bool {
  // A short history has few quiet days, but that's no sign of life.
  if previous == :dead and not demand.has_sold { return true }

  was: Side? = match previous {
    :unrated | :delisted => none
    :rated(_, _) | :new => :below
    :dead => :above
  }

  quiet_boundary(demand, previous, policy).side(demand.quiet_days, was) == :above
}

fn is_revived_by_peak(demand: Demand, policy: Policy) -> Bool {
  demand.has_sold and demand.quiet_days < demand.waits.yearly_peak - 7 * Int(policy.margin_weeks)
}

fn is_seasonal(demand: Demand, previous: Class, policy: Policy) -> Bool {
  if demand.seasons is not none { return true }

  was: Side? = match previous {
    :unrated | :delisted | :new => none
    :rated(_, :seasonal) => :above
    :rated(_, _) | :dead => :below
  }

  score = demand.season_score else return was == :above
  policy.season_boundary().side(score.units, was) == :above
}

fn importance(share_ahead: Share, previous: Class, policy: Policy) -> Importance {
  Importance.of_band(policy.importance_scale().band(share_ahead.units, previous.importance()?.band))
}

fn pattern(demand: Demand, previous: Class, policy: Policy) -> Pattern {
  if is_seasonal(demand, previous, policy) { return :seasonal }

  // With nothing to go on, a product keeps its band, or else is treated as hard to predict.
  was = previous.pattern()?.band
  variation = demand.variation else return Pattern.of_band(was else :high)
  Pattern.of_band(policy.variation_scale().band(variation.units, was))
}
