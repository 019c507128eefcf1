import ./history { Feeding }
import ./fixtures { day, season }

const orchard = 1
const meadow = 2

// A box that goes on the hive at the span's start, and holds this much honey at each end.
fn span_on(hive: Text, from: Int, until: Int, honey_grams: (Int, Int)) -> Span {
  Span {
    start: Weighing { at: day(from), grams: 5_000 + honey_grams.0 },
    end: Weighing { at: day(until), grams: 5_000 + honey_grams.1 },
    empty_grams: 5_000,
    emptied_at: none,
    placements: [Placement { at: day(from), hive }],
  }
}

fn grams_at(site_id: Int, from: Int, until: Int, spans: [Span], field: Field = season()) -> Int {
  flows = Flows(spans.flat_map(span => readings(span, field)))
  Int((flows.gain(site_id, day(from), day(until)) + parts_per_gram / 2) / parts_per_gram)
}

test "a site's flow is the mean of the samples that are there, and zero with none" {
  spans = [span_on("H2", 10, 20, (0, 8_000)), span_on("H2", 15, 25, (500, 4_500))]
  expect grams_at(meadow, 10, 15, spans) == 5 * 800
  expect grams_at(meadow, 16, 17, spans) == 600
  expect grams_at(meadow, 0, 99, spans) == 5 * 800 + 5 * 600 + 5 * 400
  expect grams_at(meadow, 25, 99, spans) == 0 and grams_at(orchard, 0, 99, spans) == 0
}

test "a box that's under its empty weight is empty, and a sample that gains nothing still counts" {
  spans = [span_on("H2", 10, 20, (-300, 8_000)), span_on("H2", 10, 20, (100, 100))]
  expect grams_at(meadow, 10, 20, spans) == 4_000
}

test "a gain is spread over the time on hives, even at no recorded site" {
  var span = span_on("H1", 5, 45, (0, 3_000))
  span.placements.push(Placement { at: day(35), hive: none })
  expect grams_at(orchard, 0, 99, [span]) == 2_000 and grams_at(meadow, 0, 99, [span]) == 500

  span.placements.clear()
  expect readings(span, season()) == []
}

test "syrup at any instant of a span spoils it, ends included" {
  var field = season(), span = span_on("H2", 10, 20, (0, 8_000))
  span.placements[0].at = day(0)
  fed = each(8..=21)
  field.syrup_by_hive["H2"] = [Feeding { id: 1, starts_at: day(fed), ends_at: day(fed + 1) }]
  expect grams_at(meadow, 10, 20, [span], field) == if fed is 8 | 21 { 8_000 } else { 0 }
}

test "ten tonnes in a microsecond don't blur a gram in a thousand years" {
  var burst = span_on("H2", 10, 11, (0, 10_000_000))
  burst.end.at = day(10) + 1us
  spans = [burst, span_on("H2", 0, 365_000, (0, 1_000))]
  expect grams_at(meadow, 0, 11, spans) == 5_000_000
  expect grams_at(meadow, 365, 365_000, spans) == 999
}
