fn places(contributions: [Pesos]) -> Text {
  ranking = Ranking(contributions)
  contributions
    .map(contribution => {
      place = ranking.place(contribution)
      "{place.rank}:{place.share_ahead}"
    })
    .join(" ")
}

expect places([15, 80, 5]) == "2:80.00 1:0.00 3:95.00"

test "products that earn the same share a place" {
  expect places([20, 40, 20, 20]) == "2:40.00 1:0.00 2:40.00 2:40.00"
}

test "products that earn nothing come last, and a loss takes nothing from the total" {
  expect places([2, -50, 0, 1]) == "1:0.00 4:100.00 3:100.00 2:66.66"
  expect places([0, -1]) == "1:100.00 2:100.00"
}

test "the largest amounts don't overflow" {
  most = Pesos.units(Int.max_value())
  expect places([most, most, 1, Pesos.units(Int.min_value())]) == "1:0.00 1:0.00 3:99.99 4:100.00"
}

test "a place matches a count of those ahead" (amounts: List<i16>) {
  ranking = Ranking(amounts.map(amount => Pesos.units(amount)))
  earners = amounts.map(amount => Int(amount)).filter(amount => amount > 0)
  for own in amounts {
    place = ranking.place(Pesos.units(own))
    expect place.rank == 1 + amounts.count(amount => amount > own)
    expect place.share_ahead.units
      == if own <= 0 {
        10_000
      } else {
        10_000 * earners.filter(amount => amount > own).sum() / earners.sum()
      }
  }
}
