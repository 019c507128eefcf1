import ./fixtures { apple, bare_orchard, clover, drum_of, reviewed }

fn verdict(candidate: Drum) -> Verdict { assess(candidate, "clover", 70).verdict }

test "the percentage is exact, and isn't rounded in the seller's favor" {
  other = each(apple, bare_orchard, blend.Source.unknown)
  expect verdict(drum_of([(clover, 210_000), (other, 90_000)])) == :meets
  expect verdict(drum_of([(clover, 209_999), (other, 90_001)])) == :short
}

test "a flower's honey from several sites is added together" {
  expect verdict(drum_of([(clover, 40), (:site(3, "clover"), 40), (apple, 20)])) == :meets
}

test "pure clover isn't offered while it's held or rejected" {
  held = drum_of([(clover, 100)], is_held: true)
  expect verdict(held) == :held
  expect verdict(reviewed(held, :reject)) == :rejected
  expect verdict(reviewed(held, :release)) == :meets
}
