// Demand with no season should seldom be S, and should be dead on time once it stops.
import random
import ./products { Product }

// Kinds of demand with no season. Each week sells `usual`, and one in `one_in` sells up to `most`
// units more.
table Noise | usual: Int | one_in: Int | most: Int {
  mild      | 50         | 1           | 100
  wide      | 0          | 1           | 200
  slow      | 0          | 2           | 3
  stray     | 0          | 10          | 1
  patchy    | 0          | 2           | 200
  lumpy     | 0          | 4           | 200
  rare      | 0          | 10          | 200
  spiky     | 20         | 10          | 200
}

fn Noise.product(self, weeks: Int, edit rng: random.Rng) -> Product {
  var product = Product { units: [] }
  for _ in 0..weeks {
    product.units.push(@usual + if rng.below(@one_in) == 0 { 1 + rng.below(@most) } else { 0 })
  }

  product
}

// Draws a product, and says whether it's S in a first run.
fn Noise.is_lucky(self, weeks: Int, is_rough: Bool, edit rng: random.Rng) -> Bool {
  var product = @product(weeks, edit rng)
  if is_rough { product = product.roughened(edit rng) }
  product.assessed(weeks - 1).class.pattern() == :seasonal
}

// Counts how many of 1,000 products are.
fn lucky_count(noise: Noise, weeks: Int, is_rough: Bool) -> Int {
  var rng = random.new(1), count = 0
  for _ in 0..1000 { count += Int(noise.is_lucky(weeks, is_rough, edit rng)) }
  count
}

type HistoryWeeks = Int where 1 <= it <= 160

test "mild noise and small counts are never S" (seed: u32, weeks: HistoryWeeks, is_rough: Bool) {
  var rng = random.new(seed)
  for noise in [Noise.mild, :slow] {
    expect (noise, noise.is_lucky(weeks, is_rough, edit rng)) == (noise, false)
  }
}

// Luck can't be ruled out for demand that comes in lumps. These limits are today's counts and about
// a tenth more, for 90 weeks and for three years. The seed is fixed, so only a change can move
// them.
test "lumps pass for a season no more often than they do today" {
  set_time_limit(120s)
  (noise, is_rough, young_limit, old_limit) = each(
    (Noise.wide, false, 0, 0),
    (Noise.wide, true, 0, 0),
    (Noise.stray, false, 0, 0),
    (Noise.stray, true, 0, 0),
    (Noise.patchy, false, 11, 2),
    (Noise.patchy, true, 36, 11),
    (Noise.lumpy, false, 41, 15),
    (Noise.lumpy, true, 80, 53),
    (Noise.rare, false, 124, 53),
    (Noise.rare, true, 200, 170),
    (Noise.spiky, false, 56, 14),
    (Noise.spiky, true, 96, 81),
  )

  expect lucky_count(noise, 90, is_rough) <= young_limit
  expect lucky_count(noise, 156, is_rough) <= old_limit
}

// This is the least history that's scored, so there are few periods for luck to have to match.
test "wide noise is seldom S, even with 78 weeks of history" {
  expect lucky_count(:wide, 78, is_rough: true) <= 4
}

// Counts how many of 1,000 products aren't DEAD when they stopped after three years.
fn lingering_count(noise: Noise, quiet_weeks: Int, is_rough: Bool) -> Int {
  var rng = random.new(1), count = 0
  for _ in 0..1000 {
    var product = Product {
      units: noise.product(156, edit rng).units + List.filled(quiet_weeks, 0),
    }

    if is_rough { product = product.roughened(edit rng) }
    count += Int(product.class(155 + quiet_weeks) != "DEAD")
  }

  count
}

// As above, each limit is at most about a tenth more than today's count.
test "lumps that have stopped pass for a yearly peak no more often than they do today" {
  set_time_limit(120s)
  (noise, quiet_weeks, is_rough, limit) = each(
    (Noise.stray, 32, false, 0),
    (Noise.patchy, 32, false, 8),
    (Noise.lumpy, 32, false, 46),
    (Noise.rare, 32, false, 345),
    (Noise.rare, 45, false, 185),
    (Noise.rare, 55, false, 0),
    (Noise.mild, 66, true, 0),
    (Noise.rare, 66, true, 650),
  )

  expect lingering_count(noise, quiet_weeks, is_rough) <= limit
}

// Steady sales must never pass for a peak. The product may fade away, and may end with a clearance
// sale.
test "a product that sold all year is dead 26 weeks after it stops" (
  weeks: HistoryWeeks,
  fades: Bool,
  clearance: u16?,
  seed: u32,
) {
  var rng = random.new(seed)
  var units =
    List.filled_by(weeks, at => 20 + rng.below(20) + if fades { 9 * (weeks - at) } else { 0 })
  if clearance is some(sold) { units.push(1 + Int(sold) / 200) }
  product = Product { units: units + List.filled(26, 0) }
  expect product.class(units.size + 24) != "DEAD" and product.class(units.size + 25) == "DEAD"
}
