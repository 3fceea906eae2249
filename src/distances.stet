// How far each measure has to move before a class changes. The margin is included, since the next
// run starts from this class.
import ./boundaries { Side }
import ./classes { Class, Percent, Policy, Share }
import ./decision { age_boundary, decide, quiet_boundary, shelf_days_needed }
import ./demand { Demand }

// `next` is the class on the other side, if the other measures stay as they are.
pub data Gap { next: Class, points: Percent }

// A distance is none where its measure isn't known, or can't change the class. A dead product has
// none at all, since it's only ever one sale from the next class.
pub data Distances {
  share: Gap? = none,
  variation: Gap? = none,
  season: Gap? = none,
  days_until_rated: Int? = none,  // of age or on the shelf, whichever it needs more of
  days_until_dead: Int? = none,   // on the shelf, with no sale
}

const whole = 10_000  // 100%, in hundredths of a point

// `class` is what `decide` gave for these measures.
pub fn distances_of(demand: Demand, share: Share, class: Class, policy: Policy) -> Distances {
  if demand.is_absent() { return Distances {} }

  match class {
    :dead | :unrated | :delisted => Distances {}
    :new => {
      age_needed = age_boundary(policy).line(:below) - demand.age_days
      Distances { days_until_rated: max(age_needed, shelf_days_needed(demand, policy)) }
    }
    :rated(_, _) => Distances {
      share: share_gap(demand, share, class, policy),
      variation: variation_gap(demand, share, class, policy),
      season: season_gap(demand, share, class, policy),
      days_until_dead: quiet_boundary(demand, class, policy).line(:below) - demand.quiet_days,
    }
  }
}

fn share_gap(demand: Demand, share: Share, class: Class, policy: Policy) -> Gap? {
  crossing =
    try policy.importance_scale().crossing(share.units, try class.importance()?.band, whole)
  next = decide(demand, Share.units(crossing.target), class, policy)
  Gap { next, points: Percent.units(crossing.distance) }
}

fn variation_gap(demand: Demand, share: Share, class: Class, policy: Policy) -> Gap? {
  variation = try demand.variation
  band = try class.pattern()?.band
  crossing = try policy.variation_scale().crossing(variation.units, band, Int.max_value())
  next =
    decide(Demand { ..demand, variation: Percent.units(crossing.target) }, share, class, policy)
  Gap { next, points: Percent.units(crossing.distance) }
}

fn season_gap(demand: Demand, share: Share, class: Class, policy: Policy) -> Gap? {
  if demand.seasons is not none { return none }

  score = try demand.season_score
  side: Side = if class.pattern() == :seasonal { :above } else { :below }
  crossing = try policy.season_boundary().crossing(score.units, side, whole)
  next =
    decide(Demand { ..demand, season_score: Percent.units(crossing.target) }, share, class, policy)
  Gap { next, points: Percent.units(crossing.distance) }
}
