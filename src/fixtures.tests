// Small histories for the tests of the rules.
import ./blend { Blend, Source }
import ./drum { Decision, Drum, Review }
import ./tank { Hold, Pour }
import ./history { Arrival, Bloom, Field, Fill, Placement, Weighing }

pub const apple: Source = :site(1, "apple")
pub const bare_orchard: Source = :site(1, none)
pub const clover: Source = :site(2, "clover")

pub fn day(number: Int) -> Moment { Moment.epoch() + 24h * number }

// Hive H1 reaches the orchard on day 10, where apples bloom until day 20, and the clover on day 30.
// H2 is in the clover all along.
pub fn season() -> Field {
  var field = Field {}
  field.arrivals_by_hive["H1"] = [
    Arrival { at: day(30), site_id: 2 },
    Arrival { at: day(10), site_id: 1 },
  ]
  field.arrivals_by_hive["H2"] = [Arrival { at: day(0), site_id: 2 }]
  field.blooms_by_site[1] = [Bloom { flower: "apple", starts_at: day(0), ends_at: day(20) }]
  field.blooms_by_site[2] = [Bloom { flower: "clover", starts_at: day(0), ends_at: day(99) }]
  field
}

// A new box that weighs 5 kg when it's empty, and is extracted on day 50.
pub fn new_box(box: Str = "B1") -> Fill {
  Fill { box, empty_grams: 5_000, emptied_at: none, cleared_at: none, extracted_at: day(50) }
}

pub fn place(edit fill: Fill, on_day: Int, hive: Text?) {
  fill.placements.push(Placement { at: day(on_day), hive })
}

pub fn weigh(edit fill: Fill, on_day: Int, honey_grams: Int) {
  fill.weighings.push(Weighing { at: day(on_day), grams: fill.empty_grams + honey_grams })
}

pub fn amounts(blend: Blend) -> List<(Source, Int)> {
  blend.shares.filter(share => share.amount > 0).map(share => (share.source, Int(share.amount)))
}

// A drum from one extraction on day 50.
pub fn drum_of(grams: [(Source, Int)], is_held: Bool = false) -> Drum {
  var honey = Blend()
  for (source, amount) in grams { honey.add(source, amount) }
  hold: Hold? = if is_held { Hold { extraction_id: 1, fingerprint: "f" } } else { none }
  Drum {
    id: 1,
    tag: "D1",
    pours: [Pour { drum_id: 1, extraction_id: 1, at: day(50), honey, hold }],
  }
}

pub fn reviewed(take held: Drum, decision: Decision) -> Drum {
  held.last_review = Review { decision, fingerprints: ["f"], note: "", reviewed_by: 1, at: day(60) }
  held
}
