// What's proved about the choice of a class, in terms of the policy's own numbers.
import ./classes { Class, Policy, Share }
import ./demand { Demand }
import ./decision { decide }

pub proof fn importance_changes_only_past_the_margin(
  demand: Demand,
  share: Share,
  previous: Class,
  policy: Policy,
) {
  spec class = decide(demand, share, previous, policy)

  claim if previous is :rated(was, _) and class is :rated(now, _) {
    (now == :a) == (share < policy.a_share + if was == :a { policy.margin } else { -policy.margin })
        and (now == :c)
          == (share >= policy.b_share + if was == :c { -policy.margin } else { policy.margin })
      or demand.year.days == 0 and now == was
  }
}

pub proof fn pattern_changes_only_past_the_margin(
  demand: Demand,
  share: Share,
  previous: Class,
  policy: Policy,
) {
  spec class = decide(demand, share, previous, policy)

  claim if previous is :rated(_, was) and class is :rated(_, now) and now != was {
    if now == :seasonal {
      demand.season_score is some(score) and score >= policy.season_score + policy.margin
    } else if was == :seasonal {
      demand.season_score is some(score) and score < policy.season_score - policy.margin
    } else {
      demand.variation is some(variation)
        and (was != :steady or variation >= policy.x_variation + policy.margin)
        and (now != :erratic or variation >= policy.y_variation + policy.margin)
        and (was != :erratic or variation < policy.y_variation - policy.margin)
        and (now != :steady or variation < policy.x_variation - policy.margin)
    }
  }
}

pub proof fn new_and_dead_change_only_past_the_margin(
  demand: Demand,
  share: Share,
  previous: Class,
  policy: Policy,
) {
  spec class = decide(demand, share, previous, policy)
  spec margin_days = 7 * policy.margin_weeks

  // A product that has a class never goes back to being new or unrated.
  claim if class is :new | :unrated { previous == class or previous == :unrated }
  claim if previous == :new and class != :new {
    demand.age_days >= 7 * policy.new_weeks + margin_days
  }

  claim if class == :dead and previous is :new | :rated(_, _) {
    demand.quiet_days >= 7 * policy.dead_weeks + margin_days
  }

  claim if previous == :dead and class != :dead {
    demand.has_sold
      and (demand.quiet_days < 7 * policy.dead_weeks - margin_days
        or (demand.season_score is some(score) and score >= policy.season_score + policy.margin))
  }
}

// Whatever its earlier class, a product on the shelf isn't dead soon after a sale.
pub proof fn a_recent_seller_is_not_dead(
  demand: Demand,
  share: Share,
  previous: Class,
  policy: Policy,
) {
  require demand.year.days > 0, demand.has_sold
  require demand.quiet_days < 7 * (policy.dead_weeks - policy.margin_weeks)

  claim decide(demand, share, previous, policy) != :dead
}

// The same measures never change a class twice.
pub proof fn a_class_settles_at_once(
  demand: Demand,
  share: Share,
  previous: Class,
  policy: Policy,
) {
  spec class = decide(demand, share, previous, policy)

  claim decide(demand, share, class, policy) == class
}
