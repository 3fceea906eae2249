import ./helpers { seller }
import ./weeks { Total }

fn selling(units: Int, days: Size) -> Demand { Demand { ..seller, year: Total { units, days } } }

test "a contribution is a week's margin, to the nearest centavo" {
  expect contribution_of(selling(520, 364), 2.50) == :earns(25.00)
  expect contribution_of(selling(1, 14), 0.01) == :earns(0.01)
  expect contribution_of(selling(1, 15), 0.01) == :earns(0.00)
}

test "a missing margin is never priced, and is only needed for sales that count" {
  expect contribution_of(seller, none) == :needs_a_margin
  expect contribution_of(selling(each(0, -1), 364), none) == :earns(0)
  expect contribution_of(Demand { ..seller, delisted_from: 0 }, none) == :earns(0)
}

expect contribution_of(seller, 90_000_000_000_000_000) == :too_large
