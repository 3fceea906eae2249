// With seasons in the calendar, contribution doesn't depend on where Easter falls.
import random
import ./products { Product, easter_weeks, monday }
import /src/calendar { Season }

// Goods that are in the calendar for the last `length` weeks before each of five real Easters.
fn lent_goods(easters: [Int], length: Int, units: fn(Bool) -> Int) -> Product {
  Product {
    units: List.filled_by(
      easters[4] + 1,
      at => units(easters.any(easter => 0 <= easter - at < length)),
    ),
    seasons: easters.map(easter => Season {
      product: "PALMA",
      from: monday(easter + 1 - length),
      to: monday(easter),
    }),
  }
}

test "with a calendar, contribution only moves as a stocked season ends" (seed: u32) {
  var rng = random.new(seed)
  easters = easter_weeks(2024 + rng.below(72), 5)
  length = 1 + rng.below(7)
  var product =
    lent_goods(easters, length, is_in_season => rng.below(if is_in_season { 900 } else { 9 }))

  // One Easter may be missed altogether, and other weeks may be empty in season or out of it.
  missed = easters[rng.below(5)]
  for at in 0..=easters[4] {
    if 0 <= missed - at < length or (not easters.has(at) and rng.below(3) == 0) {
      product.empty.push(at)
    }
  }

  // The missed one may still have had leftovers, unsold, for up to six days in all.
  for _ in 0..rng.below(7) {
    at = missed - rng.below(length)
    product.empty.retain(other => other != at)
    product.units[at] = 0
    product.part_days.increment(at)
  }

  ends = easters.filter(easter => easter != missed)
  for at, end in ends[..ends.size - 1] {
    settled = product.assessed(end).evidence.contribution
    next = ends[at + 1]
    for through in [end + 1, end + 1 + rng.below(next - end - 1), end + 49, next - 1] {
      expect product.assessed(through).evidence.contribution == settled
    }
  }
}

test "with a calendar, the same season earns the same, whenever it is and however empty" (
  seed: u32,
) {
  var rng = random.new(seed)
  easters = easter_weeks(2024 + rng.below(72), 5)
  length = 1 + rng.below(7)
  var product = lent_goods(easters, length, is_in_season => if is_in_season { 364 } else { 0 })
  for at in 0..=easters[4] {
    product.part_days[at] = if easters.has(at) { 1 + rng.below(7) } else { rng.below(8) }
  }

  for through in easters[0]..=easters[4] by 5 {
    expect product.assessed(through).evidence.contribution.units == 7000 * length
  }
}
