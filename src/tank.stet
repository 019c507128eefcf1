// An extraction spins its boxes into one tank, and pours the tank into drums.
import json { Json }
import sql { Row }
import ./blend { Blend, Source }
import ./credit
import ./fingerprint
import ./history { Field, Fill }
import ./syrup

pub type PouredGrams = Int where it > 0
pub data Draw is Row { drum_id: Int, grams: PouredGrams }
pub data Extraction { id: Int, at: Moment, fills: List<Fill>, draws: List<Draw> }

// The fingerprint changes whenever the exposures behind the hold do, so that a review can't cover
// evidence that came after it.
pub data Hold is Json { extraction_id: Int, fingerprint: Text }

// What one extraction put in one drum. `estimate` is the same honey with what the samples say about
// its unknown part, if that was asked for.
pub data Pour {
  drum_id: Int,
  extraction_id: Int,
  at: Moment,
  honey: Blend,
  hold: Hold?,
  estimate: Blend? = none,
}

pub fn pours(extraction: Extraction, field: Field) -> List<Pour> {
  // Each drum's shares add up to what was poured into it.
  claim result.size == extraction.draws.size
  claim every at, draw in extraction.draws {
    result[at].drum_id == draw.drum_id and result[at].honey.total == draw.grams
  }

  // No drum has honey from a site that none of the boxes visited.
  claim every pour in result {
    every source: Source {
      if pour.honey.has(source) { could_hold(extraction, field, source) }
    }
  }

  // Between them, the drums get what was weighed of each source, less its part of any loss.
  // Whatever they weigh beyond that is unknown.
  spec boxes = weigh_boxes(extraction, field)
  claim every source: Source {
    is_stirred(grams_from(result, source), source, boxes, extraction.drum_grams())
  }

  // Honey that no scale saw is never credited to a site.
  claim grams_from(result, :unknown) >= extraction.drum_grams() - boxes.sum(box => box.total)
  claim every source: Source {
    source is :unknown or grams_from(result, source) <= boxes.sum(box => box.amount_of(source))
  } by {
    stirring_adds_nothing(grams_from(result, source), source, boxes, extraction.drum_grams())
  }

  // Every drum gets the same mix, but for a gram of rounding for each drum that's been drawn.
  claim every source: Source {
    every at, pour in result {
      is_near(
        pour.honey.amount_of(source),
        pour.honey.total,
        grams_from(result, source),
        extraction.drum_grams(),
        slack: at + 1,
      )
    }
  }

  claim every pour in result {
    pour.extraction_id == extraction.id and pour.at == extraction.at
  }

  // One box that was fed holds every drum.
  claim if any fill in extraction.fills { syrup.was_fed(fill, field) } {
    every pour in result { pour.hold is not none }
  }

  // No drum is held without cause, and a box that came off just as a feeding began is cause enough.
  claim every pour in result { (pour.hold is not none) == has_exposure(extraction, field) }

  // A hold's fingerprint is of its extraction and all its evidence, and of nothing else.
  claim every pour in result {
    if pour.hold is some(hold) { is_hold_on(hold, extraction, field) }
  }

  hold = hold_on(extraction, field)
  var tank = full_tank(extraction, field), poured = List<Pour>()
  spec full = tank
  for at, draw in extraction.draws {
    invariant poured.size == at
    invariant tank.total == full.total - extraction.draws[..at].sum(each => each.grams)
    invariant every source: Source {
      grams_from(poured, source) + tank.amount_of(source) == full.amount_of(source)
    }

    invariant every done, pour in poured { has_mix_of(pour.honey, full, done + 1) }

    spec before = tank
    honey = tank.draw(draw.grams)
    proof drawing_keeps_the_mix(full, before, honey, tank, at)
    poured.push(Pour {
      drum_id: draw.drum_id,
      extraction_id: extraction.id,
      at: extraction.at,
      honey,
      hold,
    })
  }

  prove every source: Source { tank.amount_of(source) == 0 }
  poured
}

pub spec fn grams_from(poured: [Pour], source: Source) -> Int {
  poured.sum(pour => pour.honey.amount_of(source))
}

spec fn Extraction.drum_grams(self) -> Int { @draws.sum(draw => draw.grams) }

// Whether a source should have `amount` of the honey that these boxes gave to the drums.
spec fn is_stirred(amount: Int, source: Source, boxes: [Blend], drum_grams: Int) -> Bool {
  (had, weighed) = (boxes.sum(box => box.amount_of(source)), boxes.sum(box => box.total))
  if drum_grams < weighed {
    return blend.is_in_proportion(amount, drum_grams, had, weighed)
  }

  amount == had + if source is :unknown { drum_grams - weighed } else { 0 }
}

// Whether `portion` is `part / whole` of `grams`, to within `slack` grams.
spec fn is_near(portion: Int, grams: Int, part: Int, whole: Int, slack: Int) -> Bool {
  (portion * whole - part * grams).abs() <= slack * whole
}

pub spec fn could_hold(extraction: Extraction, field: Field, source: Source) -> Bool {
  source is :unknown or any fill in extraction.fills { credit.could_earn(fill, field, source) }
}

fn full_tank(extraction: Extraction, field: Field) -> Blend {
  claim result.total == extraction.draws.sum(draw => draw.grams)
  claim every source: Source {
    if result.has(source) { could_hold(extraction, field, source) }
  }

  claim every source: Source {
    is_stirred(
      result.amount_of(source),
      source,
      weigh_boxes(extraction, field),
      extraction.drum_grams(),
    )
  }

  stir(weigh_boxes(extraction, field), extraction.draws.sum(draw => draw.grams))
}

fn weigh_boxes(extraction: Extraction, field: Field) -> List<Blend> {
  claim result.size == extraction.fills.size
  claim every at, fill in extraction.fills { result[at] == credit.weighed_honey(fill, field) }

  extraction.fills.map(fill => credit.weighed_honey(fill, field))
}

fn stir(boxes: [Blend], drum_grams: blend.Amount) -> Blend {
  claim result.total == drum_grams
  claim every source: Source {
    if result.has(source) {
      source is :unknown or any box in boxes { box.has(source) }
    }
  }

  // Whatever the drums weigh beyond the boxes' weighed honey is unknown.
  claim result.amount_of(:unknown) >= drum_grams - boxes.sum(box => box.total)

  claim every source: Source {
    is_stirred(result.amount_of(source), source, boxes, drum_grams)
  }

  var tank = Blend()
  for at, box in boxes {
    invariant tank.total == boxes[..at].sum(each => each.total)
    invariant every source: Source {
      tank.amount_of(source) == boxes[..at].sum(each => each.amount_of(source))
    }

    tank.mix_in(box)
  }

  tank.reweigh(drum_grams)
  tank
}

spec fn has_exposure(extraction: Extraction, field: Field) -> Bool {
  any fill in extraction.fills {
    any exposure: syrup.Exposure { syrup.is_true(exposure, fill, field) }
  }
}

pub fn hold_on(extraction: Extraction, field: Field) -> Hold? {
  claim if any fill in extraction.fills { syrup.was_fed(fill, field) } { result is not none }
  claim (result is not none) == has_exposure(extraction, field)
  claim if result is some(hold) { is_hold_on(hold, extraction, field) }

  var exposures = List<syrup.Exposure>()
  for at, fill in extraction.fills {
    invariant every exposure in exposures {
      any fed in extraction.fills { syrup.is_true(exposure, fed, field) }
    }

    invariant every done in extraction.fills[..at] {
      every stay in done.placements { syrup.has_every_feeding(exposures, done, field, stay) }
    }

    exposures.append(syrup.exposures(fill, field))
  }

  if exposures.is_empty() { return none }
  Hold { extraction_id: extraction.id, fingerprint: fingerprint.of(extraction.id, exposures) }
}

spec fn is_hold_on(hold: Hold, extraction: Extraction, field: Field) -> Bool {
  hold.extraction_id == extraction.id and any evidence: List<syrup.Exposure> {
    is_evidence_on(evidence, extraction, field)
      and fingerprint.is_of(hold.fingerprint, extraction.id, evidence)
  }
}

spec fn is_evidence_on(evidence: [syrup.Exposure], extraction: Extraction, field: Field) -> Bool {
  (every exposure in evidence {
    any fill in extraction.fills { syrup.is_true(exposure, fill, field) }
  })
    and every fill in extraction.fills {
      every stay in fill.placements { syrup.has_every_feeding(evidence, fill, field, stay) }
    }
}

// ## Lemmas

proof fn stirring_adds_nothing(amount: Int, source: Source, boxes: [Blend], drum_grams: Int) {
  require is_stirred(amount, source, boxes, drum_grams)
  claim source is :unknown or amount <= boxes.sum(box => box.amount_of(source))
}

spec fn has_mix_of(honey: Blend, full: Blend, slack: Int) -> Bool {
  every source: Source {
    is_near(honey.amount_of(source), honey.total, full.amount_of(source), full.total, slack)
  }
}

proof fn drawing_keeps_the_mix(full: Blend, before: Blend, drawn: Blend, left: Blend, slack: Int) {
  require slack >= 0, has_mix_of(before, full, slack), drawn.total + left.total == before.total
  require every source: Source {
    drawn.amount_of(source) + left.amount_of(source) == before.amount_of(source)
  }

  require every source: Source {
    blend.is_in_proportion(
      drawn.amount_of(source),
      drawn.total,
      before.amount_of(source),
      before.total,
    )
  }

  claim has_mix_of(drawn, full, slack + 1) and has_mix_of(left, full, slack + 1)

  prove every source: Source {
    is_near(drawn.amount_of(source), drawn.total, full.amount_of(source), full.total, slack + 1)
      and is_near(left.amount_of(source), left.total, full.amount_of(source), full.total, slack + 1)
  } by {
    (had, part) = (before.amount_of(source), full.amount_of(source))
    rounding_adds_a_gram(
      drawn.amount_of(source),
      drawn.total,
      had,
      before.total,
      part,
      full.total,
      slack,
    )
    rounding_adds_a_gram(
      left.amount_of(source),
      left.total,
      had,
      before.total,
      part,
      full.total,
      slack,
    )
  }
}

proof fn rounding_adds_a_gram(
  portion: Int,
  grams: Int,
  had: Int,
  total: Int,
  part: Int,
  whole: Int,
  slack: Int,
) {
  require 0 <= grams <= total, whole >= 0, slack >= 0
  require is_near(had, total, part, whole, slack),
    blend.is_in_proportion(portion, grams, had, total)
  claim is_near(portion, grams, part, whole, slack + 1)

  (old_error, rounding) = (had * whole - part * total, portion * total - had * grams)

  // The new error is this rounding, plus no more than all of the old error.
  prove (portion * whole - part * grams) * total == rounding * whole + old_error * grams
  prove -total * whole <= rounding * whole <= total * whole
  prove -slack * whole * grams <= old_error * grams <= slack * whole * grams
}
