import ./flow { Reading }
import ./history { Fill }
import ./fixtures { amounts, apple, bare_orchard, clover, day, new_box, place, season, weigh }
import ./tank { Draw }

// From day 0 to day 99, the orchard and the meadow give this many grams in each ten days.
fn flows_of(orchard: Int, meadow: Int) -> Flows {
  Flows([(1, orchard), (2, meadow)].map(((site_id, grams)) => Reading {
    site_id,
    from: day(0),
    until: day(99),
    rate: grams * parts_per_gram / 240h.micros(),
  }))
}

// A box that goes on H1 before that hive has a site.
fn early_box() -> Fill {
  var fill = new_box()
  place(edit fill, 5, "H1")
  fill
}

fn estimates(fill: Fill, drum_grams: [Int], flows: Flows = flows_of(100, 800)) -> List<Blend> {
  draws = List.filled_by(drum_grams.size, at => Draw { drum_id: at, grams: drum_grams[at] })
  pours(Extraction { id: 1, at: day(50), fills: [fill], draws }, season(), flows)
    .filter_map(pour => pour.estimate)
}

test "expected honey goes to the site and flower of its time, and the rest stays unknown" {
  expect amounts(estimates(early_box(), [2_000])[0])
    == [(apple, 100), (bare_orchard, 100), (clover, 1_600), (Source.unknown, 200)]
}

test "too much expected honey shrinks in proportion, and each drum gets the same mix" {
  expect estimates(early_box(), [720, 180]).map(each => amounts(each)) == [
    [(apple, 40), (bare_orchard, 40), (clover, 640)],
    [(apple, 10), (bare_orchard, 10), (clover, 160)],
  ]
}

test "a new box is expected to gain before its first weighing and after its last" {
  var fill = early_box()
  weigh(edit fill, 20, 150)
  weigh(edit fill, 30, 1_150)
  expect amounts(estimates(fill, [3_000])[0])
    == [(bare_orchard, 1_000), (apple, 100), (clover, 1_600), (Source.unknown, 300)]
}

test "a refilled box is measured from its extraction, and earns nothing until it's put back" {
  var fill = Fill { ..early_box(), emptied_at: day(15) }
  expect amounts(estimates(fill, [3_000])[0]) == [(Source.unknown, 3_000)]

  place(edit fill, 30, "H1")
  weigh(edit fill, 40, 50)
  expect amounts(estimates(fill, [3_000])[0]) == [(clover, 850), (Source.unknown, 2_150)]
}

test "fractions of a gram that add up leave nothing unknown" {
  var fill = new_box()
  for (on, off) in [(10, 14), (20, 24), (30, 32)] {
    place(edit fill, on, "H1")
    place(edit fill, off, none)
  }

  expect estimates(fill, [11], flows_of(11, 11))[0].without_unknown().total == 11
}
