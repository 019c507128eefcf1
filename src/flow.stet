// How fast honey came in at each site, going by the boxes that were weighed.
import ./blend { Amount }
import ./credit
import ./history { Field, Placement, Stays, Weighing }
import ./syrup

// Rates are whole parts of a gram a microsecond, so that a sample leaves no trace once it has gone.
// Rounding one costs a box less than a milligram in ten years.
pub const parts_per_gram: i128 = 1_000_000_000_000_000_000

// A box from one weighing to its next, where an extraction counts as a weighing of the empty box.
// The weights are as they count, so `start` never has more honey than `end`. `emptied_at` is the
// box's last extraction before `end`.
pub data Span {
  start: Weighing,
  end: Weighing,
  empty_grams: Amount,
  emptied_at: Moment?,
  placements: List<Placement> = [],
}

// A time for which a sample was on a hive at a site.
pub data Reading { site_id: Int, from: Moment, until: Moment, rate: i128 }

// Returns nothing if the span isn't a sample.
pub fn readings(span: Span, field: Field) -> List<Reading> {
  Span { start, end, empty_grams, emptied_at, placements } = span
  if syrup.was_met_between(placements, field, start.at, end.at) { return [] }

  gain: Amount = end.honey_grams(empty_grams) - start.honey_grams(empty_grams)
  stretches = credit.earning_stretches(Stays { placements, emptied_at }, field, start.at, end.at)
  time_on_hives = stretches.sum(stretch => stretch.micros())
  stretches.filter_map(stretch => {
    :site(site_id, _) = stretch.source else return none
    rate = gain * parts_per_gram / time_on_hives
    some(Reading { site_id, from: stretch.from, until: stretch.until, rate })
  })
}

// From this time until the next step, the site's flow was `rate`. `gained` is all its flow before.
data Step { at: Moment, rate: i128, gained: i128 }

fn Step.gained_by(self, time: Moment) -> i128 { @gained + @rate * (time - @at).micros() }

pub type Flows { steps_by_site: Map<Int, List<Step>> }

// Samples coming to a site, or leaving it.
data Change { at: Moment, samples: Int, rate: i128 }

pub fn Flows.new(all: [Reading]) -> Flows {
  var changes_by_site = Map<Int, List<Change>>()
  for Reading { site_id, from, until, rate } in all {
    edit changes = changes_by_site.get_or_insert(site_id, [])
    changes.push(Change { at: from, samples: 1, rate })
    changes.push(Change { at: until, samples: -1, rate: -rate })
  }

  var steps_by_site = Map<Int, List<Step>>()
  for site_id, changes in changes_by_site { steps_by_site[site_id] = steps_of(changes) }
  Flows { steps_by_site }
}

fn steps_of(changes: [Change]) -> List<Step> {
  var steps = List<Step>(), samples = 0, total_rate: i128 = 0
  in_order = changes.sorted_by(change => change.at)
  for together in in_order.chunks_by(change => change.at) {
    at = together[0].at
    samples += together.sum(change => change.samples)
    total_rate += together.sum(change => change.rate)
    gained: i128 = if steps.last() is some(last) { last.gained_by(at) } else { 0 }
    steps.push(Step { at, rate: if samples == 0 { 0 } else { total_rate / samples }, gained })
  }

  steps
}

// The parts of a gram that a box on a hive at the site would have gained in that time.
pub fn Flows.gain(self, site_id: Int, from: Moment, until: Moment) -> i128 {
  steps = @steps_by_site.get(site_id) else return 0
  gained_by(steps, until) - gained_by(steps, from)
}

fn gained_by(steps: [Step], time: Moment) -> i128 {
  begun = steps.partition_point(step => step.at <= time)
  if begun == 0 { 0 } else { steps[begun - 1].gained_by(time) }
}
