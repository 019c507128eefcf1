// Finds when a box could have taken in syrup.
import json { Json }
import ./history { Feeding, Field, Fill, Placement }

// A time for which a box was on a hive that was being fed syrup.
pub data Exposure is Json { box: Text, hive: Text, feeding_id: Int, from: Moment, until: Moment }

// A swap and a feeding at the same instant count, since nothing says which the crew did first.
pub fn exposures(fill: Fill, field: Field) -> List<Exposure> {
  claim if was_fed(fill, field) { not result.is_empty() }

  // A box is never suspected because of a hive that it wasn't put on.
  claim every exposure in result {
    any placement in fill.placements { placement.hive == exposure.hive }
  }

  var found = List<Exposure>()
  for placement in fill.placements { found.append(exposures_during(fill, field, placement)) }

  found
}

fn exposures_during(fill: Fill, field: Field, stay: Placement) -> List<Exposure> {
  claim if was_fed_during(fill, field, stay) { not result.is_empty() }
  claim every exposure in result { stay.hive == exposure.hive }

  hive = stay.hive else return []
  feedings = field.syrup_by_hive.get(hive) else return []
  left_at = end_of_stay(fill, stay)
  feedings.filter_map(feeding => {
    from = max(stay.at, feeding.starts_at)
    until = min(left_at, feeding.ends_at else left_at)
    if from > until { return none }

    // A stay that begins at the instant of an extraction comes after it, so none of it is cleared.
    if fill.cleared_at is some(cleared) and stay.at < cleared and until <= cleared { return none }
    some(Exposure { box: fill.box, hive, feeding_id: feeding.id, from, until })
  })
}

// Only a recorded swap ends a stay. An earlier extraction doesn't end it here, as it does for
// credit, because the box may have gone straight back on the same hive.
fn end_of_stay(fill: Fill, placement: Placement) -> Moment {
  var end = fill.extracted_at
  for other in fill.placements {
    if placement.at < other.at < end { end = other.at }
  }

  end
}

// Whether the box was on a hive during syrup feeding, at any time since it was last cleared.
pub spec fn was_fed(fill: Fill, field: Field) -> Bool {
  any placement in fill.placements { was_fed_during(fill, field, placement) }
}

spec fn was_fed_during(fill: Fill, field: Field, stay: Placement) -> Bool {
  stay.hive is some(hive) and any time: Moment {
    time <= fill.extracted_at
      and (if fill.cleared_at is some(cleared) { cleared < time or cleared <= stay.at })
      and fill.is_current(stay, time)
      and had_syrup(field, hive, time)
  }
}

spec fn had_syrup(field: Field, hive: Text, time: Moment) -> Bool {
  field.syrup_by_hive.get(hive) is some(feedings) and any feeding in feedings {
    feeding.starts_at <= time and if feeding.ends_at is some(end) { time <= end }
  }
}
