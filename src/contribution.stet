// Works out a product's contribution: the margin that it earns in a week, which it's ranked by.
import ./demand { Demand }
import ./ranking { Pesos }
import ./selling_year { SellingYear }
import ./weeks { weeks_in_year }

pub type Contribution = earns(Pesos) | needs_a_margin | too_large

// Units a week, as a fraction, so that only the contribution is rounded.
data Rate { numerator: i128, denominator: Int }

// A margin is only needed if the product has sales that count, and returns have left some.
pub fn contribution_of(demand: Demand, margin: Pesos?) -> Contribution {
  claim if result is :earns(found) { is_contribution(found, demand, margin) }
  claim if result == :needs_a_margin { margin is none and has_sales_that_count(demand) }

  rate = weekly_units(demand)
  if demand.delisted_from is not none or rate.numerator <= 0 { return :earns(0) }

  numerator = Int.of(rate.numerator) else return :too_large
  per_unit = margin else return :needs_a_margin
  earned = per_unit.mul_div(numerator, rate.denominator, :half_up) else return :too_large
  :earns(earned)
}

// Most products are judged on what they sell in seven days on the shelf. One with a counted season
// is judged on a 52nd of its own year, in which only the season weeks are filled in.
fn weekly_units(demand: Demand) -> Rate {
  year = demand.selling_year()
    else return Rate { numerator: 7 * i128(demand.year.units), denominator: demand.year.days }

  season = year.in_season
  Rate {
    numerator: i128(season.units) * 7 * year.season_weeks + i128(year.other_units) * season.days,
    denominator: weeks_in_year * season.days,
  }
}

// The contribution is seven days' sales at this margin, or a 52nd of a selling year's, with its
// season weeks filled in. It's to the nearest centavo, and 0 if returns have left no units.
pub spec fn is_contribution(contribution: Pesos, demand: Demand, margin: Pesos?) -> Bool {
  opaque
  if not has_sales_that_count(demand) { return contribution == 0 }
  per_unit = margin else return false
  year = demand.selling_year() else return is_nearest(
    contribution.units,
    7 * demand.year.units * per_unit.units,
    demand.year.days,
  )

  is_nearest(contribution.units, filled_in_units(year) * per_unit.units, 52 * year.in_season.days)
}

// The year's units, times its days in season.
spec fn filled_in_units(year: SellingYear) -> Int {
  year.in_season.units * 7 * year.season_weeks + year.other_units * year.in_season.days
}

spec fn is_nearest(found: Int, numerator: Int, denominator: Int) -> Bool {
  denominator > 0 and -denominator <= 2 * (found * denominator - numerator) <= denominator
}

pub spec fn has_sales_that_count(demand: Demand) -> Bool {
  demand.delisted_from is none and match demand.selling_year() {
    some(year) => filled_in_units(year) > 0
    none => demand.year.units > 0
  }
}

// With a counted season, nothing outside its year can move a contribution.
pub proof fn the_same_year_earns_the_same(one: Demand, other: Demand, margin: Pesos?) {
  require one.delisted_from is none, other.delisted_from is none
  require one.selling_year() is not none, one.selling_year() == other.selling_year()

  claim contribution_of(one, margin) == contribution_of(other, margin)
}
