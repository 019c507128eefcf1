// Finds when a box could have taken in syrup.
import json { Json }
import ./history { Feeding, Field, Fill, Placement }

// A time for which a box was on a hive that was being fed syrup.
pub data Exposure is Json { box: Text, hive: Text, feeding_id: Int, from: Moment, until: Moment }

// A swap and a feeding at the same instant count, since nothing says which the crew did first.
pub fn exposures(fill: Fill, field: Field) -> List<Exposure> {
  claim if was_fed(fill, field) { not result.is_empty() }

  // The evidence has every feeding that the box met, for all the time that it did, and no other.
  claim every exposure in result { is_true(exposure, fill, field) }
  claim every stay in fill.placements { has_every_feeding(result, fill, field, stay) }

  var found = List<Exposure>()
  for placement in fill.placements { found.append(exposures_during(fill, field, placement)) }

  found
}

fn exposures_during(fill: Fill, field: Field, stay: Placement) -> List<Exposure> {
  claim if was_fed_during(fill, field, stay) { not result.is_empty() }
  claim every exposure in result { is_true_of_stay(exposure, fill, field, stay) }
  claim has_every_feeding(result, fill, field, stay)

  hive = stay.hive else return []
  feedings = field.syrup_by_hive.get(hive) else return []
  left_at = end_of_stay(stay, fill.placements, until: fill.extracted_at)
  feedings.filter_map(feeding => {
    (from, until) = try overlap(feeding, stay.at, left_at)

    // A stay that begins at the instant of an extraction comes after it, so none of it is cleared.
    if fill.cleared_at is some(cleared) and stay.at < cleared and until <= cleared { return none }
    some(Exposure { box: fill.box, hive, feeding_id: feeding.id, from, until })
  })
}

// Whether a box with these placements was on a hive during syrup feeding at any instant of that
// time, ends included.
pub fn was_met_between(placements: [Placement], field: Field, from: Moment, until: Moment) -> Bool {
  claim result == any stay in placements { is_fed_between(stay, placements, field, from, until) }

  placements.any(stay => was_met_during(stay, placements, field, from, until))
}

fn was_met_during(
  stay: Placement,
  placements: [Placement],
  field: Field,
  from: Moment,
  until: Moment,
) -> Bool {
  claim result == is_fed_between(stay, placements, field, from, until)

  hive = stay.hive else return false
  feedings = field.syrup_by_hive.get(hive) else return false
  (came_at, left_at) = (max(stay.at, from), end_of_stay(stay, placements, until))

  feedings.any(feeding => overlap(feeding, came_at, left_at) is not none)
}

// Only a recorded swap ends a stay. An earlier extraction doesn't end it here, as it does for
// credit, because the box may have gone straight back on the same hive.
fn end_of_stay(stay: Placement, placements: [Placement], until: Moment) -> Moment {
  claim result == until
    or any other in placements { other.at == result and stay.at < result < until }
  claim every other in placements { not (stay.at < other.at < result) }

  var end = until
  for other in placements {
    if stay.at < other.at < end { end = other.at }
  }

  end
}

// The first and last instants of that time at which the feeding was going on.
fn overlap(feeding: Feeding, from: Moment, until: Moment) -> (Moment, Moment)? {
  (first, last) = (max(from, feeding.starts_at), min(until, feeding.ends_at else until))
  if first <= last { (first, last) } else { none }
}

// Whether the box was on a hive during syrup feeding, at any time since it was last cleared.
pub spec fn was_fed(fill: Fill, field: Field) -> Bool {
  any placement in fill.placements { was_fed_during(fill, field, placement) }
}

spec fn was_fed_during(fill: Fill, field: Field, stay: Placement) -> Bool {
  stay.hive is some(hive) and any time: Moment {
    time <= fill.extracted_at
      and (if fill.cleared_at is some(cleared) { cleared < time or cleared <= stay.at })
      and fill.stays().is_current(stay, time)
      and had_syrup(field, hive, time)
  }
}

// This counts the instant at which the box came off.
spec fn is_fed_between(
  stay: Placement,
  placements: [Placement],
  field: Field,
  from: Moment,
  until: Moment,
) -> Bool {
  stay.hive is some(hive) and any time: Moment {
    max(stay.at, from) <= time <= until
      and (every other in placements { not (stay.at < other.at < time) })
      and had_syrup(field, hive, time)
  }
}

spec fn had_syrup(field: Field, hive: Text, time: Moment) -> Bool {
  field.syrup_by_hive.get(hive) is some(feedings) and any feeding in feedings {
    feeding.starts_at <= time and if feeding.ends_at is some(end) { time <= end }
  }
}

// ## What the evidence has to say

pub spec fn is_true(exposure: Exposure, fill: Fill, field: Field) -> Bool {
  any stay in fill.placements { is_true_of_stay(exposure, fill, field, stay) }
}

spec fn is_true_of_stay(exposure: Exposure, fill: Fill, field: Field, stay: Placement) -> Bool {
  exposure.box == fill.box
    and stay.hive == exposure.hive
    and any feeding in feedings_of(field, exposure.hive) {
      feeding.id == exposure.feeding_id
        and stay.at <= exposure.from
        and feeding.starts_at <= exposure.from <= exposure.until
        and met_feeding(fill, stay, feeding, exposure.until)
    }
}

pub spec fn has_every_feeding(
  evidence: [Exposure],
  fill: Fill,
  field: Field,
  stay: Placement,
) -> Bool {
  hive = stay.hive else return true
  every feeding in feedings_of(field, hive) {
    every time: Moment {
      if met_feeding(fill, stay, feeding, time) {
        any exposure in evidence {
          exposure.box == fill.box
            and exposure.hive == hive
            and exposure.feeding_id == feeding.id
            and exposure.from <= time <= exposure.until
        }
      }
    }
  }
}

// Whether the stay and the feeding were both going on at a time since the box was last cleared.
// Unlike `was_fed`, this counts the instant at which the box came off.
spec fn met_feeding(fill: Fill, stay: Placement, feeding: Feeding, time: Moment) -> Bool {
  stay.at <= time <= fill.extracted_at
    and (every other in fill.placements { not (stay.at < other.at < time) })
    and (if fill.cleared_at is some(cleared) { cleared < time or cleared <= stay.at })
    and feeding.starts_at <= time
    and if feeding.ends_at is some(end) { time <= end }
}

spec fn feedings_of(field: Field, hive: Text) -> [Feeding] { field.syrup_by_hive.get(hive) else [] }
