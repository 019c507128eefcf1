// What the crews recorded about a box and the hives that it was on. Every list may be in any order.
import sql { Row }
import ./blend { Amount }

// From this time the box was on this hive, or on none.
pub data Placement is Row { at: Moment, hive: Text? }

// From this time the hive stood at this site.
pub data Arrival is Row { at: Moment, site_id: Int }

pub data Bloom is Row { flower: Text, starts_at: Moment, ends_at: Moment }

// `ends_at` is none while the feeder is still on.
pub data Feeding is Row { id: Int, starts_at: Moment, ends_at: Moment? }

// The whole box, with its frames and comb.
pub data Weighing is Row { at: Moment, grams: Amount }

// Wood dries and scales differ, so an empty box can weigh less than its empty weight.
pub fn Weighing.honey_grams(self, empty_grams: Amount) -> Amount { max(@grams - empty_grams, 0) }

// One box from one extraction to the next. `emptied_at` is none until it has first been extracted.
// `cleared_at` is the last extraction after which the box went back on a hive, if there is one.
// Syrup carries through any extractions since then, though weighed honey doesn't.
pub data Fill {
  box: Text,
  empty_grams: Amount,
  emptied_at: Moment?,
  cleared_at: Moment?,
  extracted_at: Moment,
  placements: List<Placement> = [],
  weighings: List<Weighing> = [],
}

// The hives that a box has been on, and the last extraction that took it off one.
pub data Stays { placements: [Placement], emptied_at: Moment? }

pub fn Fill.stays(self) -> Stays {
  // Claims call this too, so a slip here would otherwise change both them and the code.
  claim result.placements == @placements and result.emptied_at == @emptied_at

  Stays { placements: @placements, emptied_at: @emptied_at }
}

pub data Field {
  arrivals_by_hive: Map<Text, List<Arrival>> = Map(),
  blooms_by_site: Map<Int, List<Bloom>> = Map(),
  syrup_by_hive: Map<Text, List<Feeding>> = Map(),
}

pub spec fn Fill.spans(self, time: Moment) -> Bool {
  time <= @extracted_at and if @emptied_at is some(emptied) { emptied <= time }
}

// Whether this was the box's latest placement at that time.
pub spec fn Stays.is_current(self, placement: Placement, time: Moment) -> Bool {
  placement.at <= time and every other in @placements { not (placement.at < other.at <= time) }
}
