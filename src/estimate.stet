// Lets the samples speak for an extraction's unknown honey.
import ./blend { Blend, Source }
import ./credit { Stretch }
import ./flow { Flows, parts_per_gram }
import ./history { Field }
import ./tank { Extraction, Pour }

// The flow that the boxes met while nobody was weighing them.
fn expected_honey(extraction: Extraction, field: Field, flows: Flows) -> Blend {
  claim every source: Source {
    if result.has(source) { tank.could_hold(extraction, field, source) }
  }

  var parts = Map<Source, i128>()
  for fill in extraction.fills {
    invariant every met: Source {
      if parts.has(met) { tank.could_hold(extraction, field, met) }
    }

    for Stretch { source, from, until } in credit.unmeasured(fill, field) {
      :site(site_id, _) = source else continue
      parts.get_or_insert(source, 0) += flows.gain(site_id, from, until)
    }
  }

  // It's the running total that's rounded, so that no stray gram is left unknown.
  var expected = Blend(), total_parts: i128 = 0
  for source, gained in parts {
    total_parts += gained
    expected.add(source, Int((total_parts + parts_per_gram / 2) / parts_per_gram) - expected.total)
  }

  expected
}

// Returns an estimate for each of an extraction's pours. Only their unknown honey is drawn afresh,
// since rounding the whole tank again could take a gram from a measured share.
fn reassign(poured: [Pour], expected: Blend) -> List<Blend> {
  claim result.size == poured.size
  claim every at, pour in poured { only_reassigns_unknown(result[at], pour.honey) }
  claim every at, pour in poured {
    every source: Source {
      if result[at].has(source) {
        source is :unknown or pour.honey.has(source) or expected.has(source)
      }
    }
  }

  var estimates = poured.map(pour => pour.honey.without_unknown())
  unknown_grams = poured.sum(pour => pour.honey.total) - estimates.sum(known => known.total)

  var stirred = copy expected
  stirred.reweigh(unknown_grams)
  for at, pour in poured {
    grams = pour.honey.total - estimates[at].total
    if grams > 0 { estimates[at].mix_in(stirred.draw(grams)) }
  }

  estimates
}

// As `tank.pours`, with an estimate for each.
pub fn pours(extraction: Extraction, field: Field, flows: Flows) -> List<Pour> {
  // Asking for an estimate changes no measured share, and no hold.
  spec measured = tank.pours(extraction, field)
  claim result.size == measured.size
  claim every at, pour in result {
    Pour { ..pour, estimate: measured[at].estimate } == measured[at]
  }

  claim every pour in result {
    pour.estimate is some(estimate) and only_reassigns_unknown(estimate, pour.honey)
  }

  // No estimate has a site that none of the boxes visited, or a bloom that they all missed.
  claim every pour in result {
    every source: Source {
      if pour.estimate is some(estimate) and estimate.has(source) {
        tank.could_hold(extraction, field, source)
      }
    }
  }

  var poured = tank.pours(extraction, field)
  for at, estimate in reassign(poured, expected_honey(extraction, field, flows)) {
    poured[at].estimate = estimate
  }

  poured
}

spec fn only_reassigns_unknown(estimate: Blend, measured: Blend) -> Bool {
  estimate.total == measured.total and every source: Source {
    source is :unknown or estimate.amount_of(source) >= measured.amount_of(source)
  }
}
