// Says why a product has its class.
import time
import ./classes { Class, Percent, Policy }
import ./decision { decide, shelf_days_needed, status }
import ./demand { Demand }
import ./evidence { Evidence }
import ./ranking { Place }
import ./selling_year { Seasons }
import ./successors { Code }
import ./weeks { longest_year, start_of, weeks_in_year }

pub type Reason =
  | ranked(Place)
  | varies(Percent)
  | variation_untested
  | seasonal(Percent)
  | seasonal_by_calendar
  | counted_season(first_week: time.Date, last_week: time.Date)
  | no_further_season
  | season_untested
  | may_be_seasonal
  | missed_season
  | new(weeks: Int)
  | barely_stocked(days: Int)
  | dead(quiet_days: Int)
  | absent_all_year
  | delisted(from: time.Date)
  | still_on_shelf
  | held_by_margin
  | part_year(days: Int)
  | absent_lately(weeks: Int)
  | promoted(weeks: Int)
  | returned(units: Int)
  | includes(List<Code>)

pub Reason is Shown {
  fn text(self) -> Text {
    match self {
      :ranked(place) => "ranks {place.rank}, behind {place.share_ahead}% of contribution"
      :varies(variation) => "weekly demand varies by {variation}%"
      :variation_untested => "too few ordinary weeks or sales to measure variation"
      :seasonal(score) => "its season repeats, with a score of {score}"
      :seasonal_by_calendar => "the calendar makes it seasonal"
      :counted_season(first, last) => "counts the season in the weeks of {first} to {last}"
      :no_further_season => "no further season is given"
      :season_untested => "too little history to test for a season"
      :may_be_seasonal => "may be seasonal, as its peak came in an earlier year too"
      :missed_season => "off the shelf when its season was due"
      :new(weeks) => "first on the shelf {weeks.with_noun("week", "weeks")} ago"
      :barely_stocked(days) => "only {days.with_noun("day", "days")} on the shelf so far"
      :dead(days) => "no sale in its last {days.with_noun("day", "days")} on the shelf"
      :absent_all_year => "not on the shelf in the last {weeks_in_year} weeks"
      :delisted(from) => "delisted from the week of {from}"
      :still_on_shelf => "still on the shelf in the last week"
      :held_by_margin => "held by the margin"
      :part_year(days) => "judged on {days.with_noun("day", "days")} in stock"
      :absent_lately(weeks) => "off the shelf for the last {weeks.with_noun("week", "weeks")}"
      :promoted(weeks) =>
        "{weeks.with_noun("promotion week", "promotion weeks")} left out of variation"
      :returned(1) => "1 unit was returned"
      :returned(units) => "{units} units were returned"
      :includes(codes) => "includes the history of {codes.join(", ")}"
    }
  }
}

// Lists what decided the class, and then what was set aside or added on the way.
pub fn reasons_for(class: Class, place: Place, evidence: Evidence, policy: Policy) -> List<Reason> {
  claim not result.is_empty()

  demand = evidence.demand
  previous = evidence.previous else :unrated
  var reasons: List<Reason> = match status(demand, previous, policy) {
    :delisted => delisted_reasons(demand)
    :absent if previous == :dead and class != :dead => [:absent_all_year, :may_be_seasonal]
    :absent => [:absent_all_year]
    :new => new_reasons(demand, policy)
    :dead => dead_reasons(demand)
    :active => rated_reasons(class, place, demand)
  }

  if demand.seasons is some(seasons) and class != :delisted { reasons += calendar_reasons(seasons) }

  no_margin = Policy { ..policy, margin: 0, margin_weeks: 0 }
  if decide(demand, place.share_ahead, previous, no_margin) != class {
    reasons.push(:held_by_margin)
  }

  if demand.absent_weeks > 0 and not demand.is_absent() {
    reasons.push(:absent_lately(demand.absent_weeks))
  }

  // Only the returns that count toward the contribution are given.
  returned = demand.selling_year()?.returned else demand.returned
  if returned > 0 and class != :delisted { reasons.push(:returned(returned)) }

  if not evidence.replaced_codes.is_empty() { reasons.push(:includes(evidence.replaced_codes)) }
  reasons
}

fn calendar_reasons(seasons: Seasons) -> List<Reason> {
  var reasons = List<Reason>()
  if seasons.counted is some(year) {
    reasons.push(:counted_season(start_of(year.season.first), start_of(year.season.last)))
  }

  if seasons.have_run_out { reasons.push(:no_further_season) }
  reasons
}

fn delisted_reasons(demand: Demand) -> List<Reason> {
  week = demand.delisted_from else panic("a delisted product has a week")
  var reasons: List<Reason> = [:delisted(start_of(week))]
  if demand.shelf_days > 0 and demand.absent_weeks == 0 { reasons.push(:still_on_shelf) }
  reasons
}

fn new_reasons(demand: Demand, policy: Policy) -> List<Reason> {
  var reasons: List<Reason> = [:new(demand.age_days / 7)]
  if shelf_days_needed(demand, policy) > 0 { reasons.push(:barely_stocked(demand.shelf_days)) }
  reasons
}

// A product that once sold may only be between seasons, so say if that couldn't be ruled out.
fn dead_reasons(demand: Demand) -> List<Reason> {
  var reasons: List<Reason> = [:dead(demand.quiet_days)]
  if demand.has_sold and demand.season_score is none and demand.seasons is none {
    reasons.push(:season_untested)
  }

  reasons
}

fn rated_reasons(class: Class, place: Place, demand: Demand) -> List<Reason> {
  var reasons: List<Reason> = [:ranked(place)]
  if demand.seasons is not none {
    reasons.push(:seasonal_by_calendar)
  } else if class.pattern() == :seasonal {
    reasons.push(
      if demand.season_score is some(score) { :seasonal(score) } else { :season_untested }
    )
  } else {
    reasons.push(
      if demand.variation is some(variation) { :varies(variation) } else { :variation_untested }
    )
    if demand.promoted_weeks > 0 { reasons.push(:promoted(demand.promoted_weeks)) }
    if demand.waits.yearly_peak > demand.quiet_days { reasons.push(:may_be_seasonal) }
  }

  if 7 * longest_year <= demand.quiet_days < demand.waits.any_peak { reasons.push(:missed_season) }

  // With a counted season, only the empty days of season weeks are filled in.
  (days, weeks) = match demand.selling_year() {
    some(year) => (year.in_season.days, year.season_weeks)
    none => (demand.year.days, weeks_in_year)
  }

  if days < 7 * weeks { reasons.push(:part_year(days)) }
  reasons
}
