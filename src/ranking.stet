// Ranks one warehouse's products by their contribution.
import ./classes { Share }

pub type Pesos = Decimal(2)

pub data Place {
  rank: Int,           // 1 for the top earner. Products that earn the same share a rank.
  share_ahead: Share,  // the part of the warehouse's contribution that's earned by those ahead
}

pub type Ranking {
  // In centavos, from the largest to the smallest.
  pub readonly amounts: List<Int>,
  // What the first n products earn, for each n. A loss counts as nothing.
  running_totals: List<i128>,
}
  claim every i in 0..@amounts.size, j in i..@amounts.size { @amounts[i] >= @amounts[j] }
  claim @running_totals.size == @amounts.size + 1
  claim every i in 0..@running_totals.size, j in i..@running_totals.size {
    0 <= @running_totals[i] <= @running_totals[j]
  }
  claim every i, total in @running_totals { total == @amounts[..i].sum(amount => max(amount, 0)) }

// A rank counts those who earn more, and the share is their part of all that's earned.
pub spec fn is_place_among(place: Place, own: Pesos, amounts: [Int]) -> Bool {
  opaque
  total = amounts.sum(amount => max(amount, 0))
  ahead = amounts.sum(amount => if amount > own.units { max(amount, 0) } else { 0 })
  place.rank == 1 + amounts.count(amount => amount > own.units)
    and place.share_ahead.units == if total == 0 { 10_000 } else { 10_000 * ahead / total }
}

pub spec fn Ranking.holds(self, amounts: [Int]) -> Bool { is_permutation(@amounts, amounts) }

pub proof fn order_is_ignored(ranking: Ranking, place: Place, own: Pesos, amounts: [Int]) {
  require ranking.holds(amounts)
  claim is_place_among(place, own, ranking.amounts) == is_place_among(place, own, amounts)
}

pub fn Ranking.new(contributions: [Pesos]) -> Ranking {
  claim result.holds(contributions.map(contribution => contribution.units))

  amounts = contributions.map(contribution => contribution.units).sorted().reversed()
  var running_totals: List<i128> = [0]
  for at, amount in amounts {
    invariant running_totals.size == at + 1

    // Each total is what the products before it earn.
    invariant every i, total in running_totals {
      total == amounts[..i].sum(earned => max(earned, 0))
    }

    running_totals.push(running_totals[running_totals.size - 1] + max(amount, 0))
  }

  Ranking { amounts, running_totals }
}

// A product's own contribution isn't in its share, so the top earner is at 0 however large it is.
// The share is rounded down, so it only reaches a boundary if the exact share does.
pub fn Ranking.place(self, contribution: Pesos) -> Place {
  claim is_place_among(result, contribution, @amounts)

  ahead = @amounts.partition_point(amount => amount > contribution.units)
  total = @running_totals[@amounts.size]
  if total == 0 { return Place { rank: ahead + 1, share_ahead: 100 } }

  Place { rank: ahead + 1, share_ahead: Share.units(Int(10_000 * @running_totals[ahead] / total)) }
}

// Earning more never puts a product further back. Every place from `Ranking.place` meets the
// `require`.
pub proof fn places_are_in_order(
  ahead: Place,
  more: Pesos,
  behind: Place,
  less: Pesos,
  amounts: [Int],
) {
  require more >= less, is_place_among(ahead, more, amounts), is_place_among(behind, less, amounts)

  about is_place_among(ahead, more, amounts), is_place_among(behind, less, amounts)

  claim ahead.rank <= behind.rank and ahead.share_ahead <= behind.share_ahead
}
