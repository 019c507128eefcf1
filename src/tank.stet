// An extraction spins its boxes into one tank, and pours the tank into drums.
import codec
import json { Json }
import sha256
import sql { Row }
import ./blend { Blend, Source }
import ./credit
import ./history { Field, Fill }
import ./syrup

pub type PouredGrams = Int where it > 0
pub data Draw is Row { drum_id: Int, grams: PouredGrams }
pub data Extraction { id: Int, at: Moment, fills: List<Fill>, draws: List<Draw> }

// The fingerprint changes whenever the exposures behind the hold do, so that a review can't cover
// evidence that came after it.
pub data Hold is Json { extraction_id: Int, fingerprint: Text }

// What one extraction put in one drum.
pub data Pour { drum_id: Int, extraction_id: Int, at: Moment, honey: Blend, hold: Hold? }

pub fn pours(extraction: Extraction, field: Field) -> List<Pour> {
  // Each drum's shares add up to what was poured into it.
  claim result.size == extraction.draws.size
  claim every at, draw in extraction.draws {
    result[at].drum_id == draw.drum_id and result[at].honey.total == draw.grams
  }

  // No drum has honey from a site that none of the boxes visited.
  claim every pour in result {
    every source: Source {
      if pour.honey.has(source) { could_hold(extraction, field, source) }
    }
  }

  // One box that was fed holds every drum.
  claim if any fill in extraction.fills { syrup.was_fed(fill, field) } {
    every pour in result { pour.hold is not none }
  }

  hold = hold_on(extraction, field)
  var tank = full_tank(extraction, field), poured = List<Pour>()
  for draw in extraction.draws {
    honey = tank.draw(draw.grams)
    poured.push(Pour {
      drum_id: draw.drum_id,
      extraction_id: extraction.id,
      at: extraction.at,
      honey,
      hold,
    })
  }

  poured
}

spec fn could_hold(extraction: Extraction, field: Field, source: Source) -> Bool {
  source is :unknown or any fill in extraction.fills { credit.could_earn(fill, field, source) }
}

fn full_tank(extraction: Extraction, field: Field) -> Blend {
  claim result.total == extraction.draws.sum(draw => draw.grams)
  claim every source: Source {
    if result.has(source) { could_hold(extraction, field, source) }
  }

  var boxes = List<Blend>()
  for fill in extraction.fills { boxes.push(credit.weighed_honey(fill, field)) }
  stir(boxes, extraction.draws.sum(draw => draw.grams))
}

fn stir(boxes: [Blend], drum_grams: blend.Amount) -> Blend {
  claim result.total == drum_grams
  claim every source: Source {
    if result.has(source) {
      source is :unknown or any box in boxes { box.has(source) }
    }
  }

  // Whatever the drums weigh beyond the boxes' weighed honey is unknown.
  claim result.amount_of(:unknown) >= drum_grams - boxes.sum(box => box.total)

  var tank = Blend()
  for box in boxes { tank.mix_in(box) }
  tank.reweigh(drum_grams, earners: Blend())
  tank
}

fn hold_on(extraction: Extraction, field: Field) -> Hold? {
  claim if any fill in extraction.fills { syrup.was_fed(fill, field) } { result is not none }

  var exposures = List<syrup.Exposure>()
  for fill in extraction.fills { exposures.append(syrup.exposures(fill, field)) }
  if exposures.is_empty() { return none }
  Hold { extraction_id: extraction.id, fingerprint: fingerprint(exposures) }
}

fn fingerprint(exposures: [syrup.Exposure]) -> Text {
  lines = exposures.map(exposure => json.encode(exposure)).sorted()
  codec.hex(sha256.sha256(lines.join("\n")))
}
