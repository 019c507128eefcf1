import ./history { Feeding }
import ./fixtures { amounts, apple, clover, day, new_box, place, season, weigh }

// A box that gains this much on a hive between days 10 and 20.
fn filled_box(box: Str, hive: Text, grams: Int) -> Fill {
  var fill = new_box(box)
  place(edit fill, 10, hive)
  weigh(edit fill, 10, 0)
  weigh(edit fill, 20, grams)
  fill
}

// 2 kg of apple, 6 kg of clover and a box that nobody weighed, poured into drums of these weights.
fn harvest(drum_grams: [Int]) -> Extraction {
  Extraction {
    id: 1,
    at: day(50),
    fills: [filled_box("B1", "H1", 2_000), filled_box("B2", "H2", 6_000), new_box("B3")],
    draws: List.filled_by(drum_grams.size, at => Draw { drum_id: at, grams: drum_grams[at] }),
  }
}

test "every drum gets the same mix, and what wasn't weighed is unknown" {
  poured = pours(harvest([7_500, 2_500]), season())
  expect amounts(poured[0].honey) == [(apple, 1_500), (clover, 4_500), (Source.unknown, 1_500)]
  expect amounts(poured[1].honey) == [(apple, 500), (clover, 1_500), (Source.unknown, 500)]
  expect poured.all(pour => pour.hold is none)
}

test "honey that's lost in extraction comes out of every source" {
  expect amounts(pours(harvest([4_000]), season())[0].honey) == [(apple, 1_000), (clover, 3_000)]
}

test "boxes that nobody weighed give a drum of unknown honey" {
  unweighed = Extraction { ..harvest([900]), fills: [new_box()] }
  expect amounts(pours(unweighed, season())[0].honey) == [(Source.unknown, 900)]
}

test "a hold's fingerprint follows the evidence, and not its order" {
  var field = season(), extraction = harvest([4_000, 4_000])
  feeding = Feeding { id: 1, starts_at: day(12), ends_at: day(14) }
  field.syrup_by_hive["H1"] = [feeding]
  expect pours(extraction, field).all(pour => pour.hold is not none)
  for_one_box = hold_on(extraction, field)

  field.syrup_by_hive["H2"] = [feeding]
  for_both = hold_on(extraction, field)
  expect for_both != for_one_box

  extraction.fills.reverse()
  expect hold_on(extraction, field) == for_both
}
