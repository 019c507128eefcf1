type Small = Int where 1 <= it <= 1_000_000

// The amounts belong to the sites 0, 1, 2 and so on.
fn blend_of(amounts: [Int]) -> Blend {
  var blend = Blend()
  for id, amount in amounts { blend.add(:site(id, none), amount) }
  blend
}

fn earners_of(parts: [Int]) -> Earners {
  var earners = Earners()
  for id, part in parts { earners.add(:site(id, none), part) }
  earners
}

test "a source has one share, however often it's added" {
  var blend = blend_of([5, 7])
  blend.mix_in(blend_of([1, 0, 2]))
  expect blend == blend_of([6, 7, 2])
}

test "the grams left by rounding go to the shares that lost most" {
  expect blend_of([1, 1, 1]).scaled_to(100) == blend_of([34, 33, 33])
  expect blend_of([1, 2]).scaled_to(100) == blend_of([33, 67])
  expect earners_of([1, 1, 1]).divide(100) == blend_of([34, 33, 33])
  expect earners_of([1, 2]).divide(100) == blend_of([33, 67])
}

test "proportions may be thousands of years in microseconds" {
  expect blend_of([1 << 57, 1 << 58]).scaled_to(900_000) == blend_of([300_000, 600_000])
  expect earners_of([1 << 57, 1 << 58]).divide(900_000) == blend_of([300_000, 600_000])
}

test "a gain goes to those who earned it, and a loss comes out of everything" {
  var blend = blend_of([300, 100])
  blend.reweigh(600, earners: earners_of([0, 1]))
  expect blend == blend_of([300, 300])

  blend.reweigh(400, earners: earners_of([0, 1]))
  expect blend == blend_of([200, 200])

  blend.reweigh(450)
  expect blend.shares.last() == Share { source: :unknown, amount: 50 }
}

test "drawing a blend dry hands out exactly what each source gave" (
  amounts: List<Small>,
  draws: List<Small>,
) {
  full = blend_of(amounts.map(amount => Int(amount)))
  var tank = copy full, drawn = Blend()
  for grams in draws {
    if grams <= tank.total { drawn.mix_in(tank.draw(grams)) }
  }

  if tank.total > 0 { drawn.mix_in(tank.draw(tank.total)) }

  expect drawn.total == full.total
  for share in full.shares { expect drawn.shares.has(share) }
}
