// Ranks one warehouse's products by their contribution.
import ./classes { Share }

pub type Pesos = Decimal(2)

pub data Place {
  rank: Int,           // 1 for the top earner. Products that earn the same share a rank.
  share_ahead: Share,  // the part of the warehouse's contribution that's earned by those ahead
}

pub type Ranking {
  // In centavos, from the largest to the smallest.
  amounts: List<Int>,
  // What the first n products earn, for each n. A loss counts as nothing.
  running_totals: List<i128>,
}
  claim every i in 0..@amounts.size, j in i..@amounts.size { @amounts[i] >= @amounts[j] }
  claim @running_totals.size == @amounts.size + 1
  claim every i in 0..@running_totals.size, j in i..@running_totals.size {
    0 <= @running_totals[i] <= @running_totals[j]
  }

pub fn Ranking.new(contributions: [Pesos]) -> Ranking {
  amounts = contributions.map(contribution => contribution.units).sorted().reversed()
  var running_totals: List<i128> = [0]
  for amount in amounts {
    running_totals.push(running_totals[running_totals.size - 1] + max(amount, 0))
  }

  Ranking { amounts, running_totals }
}

// A product's own contribution isn't in its share, so the top earner is at 0 however large it is.
// The share is rounded down, so it only reaches a boundary if the exact share does.
pub fn Ranking.place(self, contribution: Pesos) -> Place {
  ahead = @amounts.partition_point(amount => amount > contribution.units)
  total = @running_totals[@amounts.size]
  if total == 0 { return Place { rank: ahead + 1, share_ahead: 100 } }

  Place { rank: ahead + 1, share_ahead: Share.units(Int(10_000 * @running_totals[ahead] / total)) }
}

// Earning more never puts a product further back.
pub proof fn more_never_ranks_behind(ranking: Ranking, more: Pesos, less: Pesos) {
  require more >= less

  claim ranking.place(more).rank <= ranking.place(less).rank
  claim ranking.place(more).share_ahead <= ranking.place(less).share_ahead
}
