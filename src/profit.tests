import ./fixtures { apple, bare_orchard, clover, day, drum_of, reviewed }

// Apple honey sells for 900 cents a kilogram, and any other for 400.
fn orchard_return(
  drums: [Drum],
  cost_cents: Int,
  income_cents: Int = 0,
  period: Period = Period {},
) -> SiteReturn {
  var harvest = Harvest {}
  for filled in drums { harvest.add(filled.pours[0], filled.status(), period) }
  prices = Prices { bulk: 400, by_flower: Map.of_pairs([("apple", 900)]) }
  site_return(Books { site_id: 1, site: "Orchard", cost_cents, income_cents }, harvest, prices)
}

test "a site earns its own honey at each flower's price, and its fees" {
  mixed = drum_of([(apple, 1_001), (bare_orchard, 1_001), (clover, 5_000), (:unknown, 5_000)])
  expect orchard_return([mixed], cost_cents: 1_301).verdict == :repaid
  expect orchard_return([mixed], cost_cents: 1_302).verdict == :not_repaid
  expect orchard_return([mixed], cost_cents: 1_302, income_cents: 1).verdict == :repaid
  expect orchard_return([mixed], cost_cents: 0).verdict == :no_costs_recorded
}

test "held honey earns nothing until it's released" {
  held = drum_of([(apple, 1_000)], is_held: true)
  expect orchard_return([held], 900)
    is SiteReturn { verdict: :depends_on_review, held_grams: 1_000, net_cents: -900, .. }
  expect orchard_return([held], 901).verdict == :not_repaid
  expect orchard_return([reviewed(held, :release)], 900).verdict == :repaid
  expect orchard_return([reviewed(held, :reject)], 900)
    is SiteReturn { verdict: :not_repaid, rejected_grams: 1_000, .. }
}

test "a site depends on review if a release would repay it, even by a cent" {
  // Each drum is worth 900.9 cents.
  (clear, held) = (drum_of([(apple, 1_001)]), drum_of([(apple, 1_001)], is_held: true))
  expect orchard_return([clear, reviewed(held, :release)], 1_801).verdict == :repaid
  expect orchard_return([clear, held], 1_801).verdict == :depends_on_review
  expect orchard_return([clear, held], 1_802).verdict == :not_repaid
}

test "honey on the boundary of two periods is counted in the later one" {
  drums = [drum_of([(apple, 1_000)])]
  expect orchard_return(drums, 1, period: Period { until: day(50) }).saleable_grams == 0
  expect orchard_return(drums, 1, period: Period { from: day(50) }).saleable_grams == 1_000
  expect orchard_return(drums, 1, period: Period { from: day(51) }).saleable_grams == 0
}
