// Lets the samples speak for an extraction's unknown honey.
import ./blend { Blend, Source }
import ./credit { Stretch }
import ./flow { Flows, parts_per_gram }
import ./history { Field }
import ./tank { Extraction, Pour }

// The flow that the boxes met while nobody was weighing them.
pub fn expected_honey(extraction: Extraction, field: Field, flows: Flows) -> Blend {
  var parts = Map<Source, i128>()
  for fill in extraction.fills {
    for Stretch { source, from, until } in credit.unmeasured(fill, field) {
      :site(site_id, _) = source else continue
      parts.get_or_insert(source, 0) += flows.gain(site_id, from, until)
    }
  }

  // It's the running total that's rounded, so that no stray gram is left unknown.
  var expected = Blend(), total_parts: i128 = 0
  for source, gained in parts {
    total_parts += gained
    expected.add(source, Int((total_parts + parts_per_gram / 2) / parts_per_gram) - expected.total)
  }

  expected
}

// Returns an estimate for each of an extraction's pours. Only their unknown honey is drawn afresh,
// since rounding the whole tank again could take a gram from a measured share.
pub fn reassign(poured: [Pour], expected: Blend) -> List<Blend> {
  var estimates = poured.map(pour => pour.honey.without_unknown())
  unknown_grams = poured.sum(pour => pour.honey.total) - estimates.sum(known => known.total)

  var stirred = copy expected
  stirred.reweigh(unknown_grams, earners: Blend())
  for at, pour in poured {
    grams = pour.honey.total - estimates[at].total
    if grams > 0 { estimates[at].mix_in(stirred.draw(grams)) }
  }

  estimates
}

// As `tank.pours`, with an estimate for each.
pub fn pours(extraction: Extraction, field: Field, flows: Flows) -> List<Pour> {
  var poured = tank.pours(extraction, field)
  for at, estimate in reassign(poured, expected_honey(extraction, field, flows)) {
    poured[at].estimate = estimate
  }

  poured
}
