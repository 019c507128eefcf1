// Credits a box's weight gain to the places where it stood.
part credit_stretches, credit_terms, credit_lemmas

import ./blend { Amount, Blend, Earners, Source }
import ./history { Arrival, Bloom, Field, Fill, Placement, Stays, Weighing }

// Returns the honey that was in the box at its last weighing. What it gained after that is only
// seen in the drums.
pub fn weighed_honey(fill: Fill, field: Field) -> Blend {
  // A box earns nothing from a site that it never visited, or from a bloom that it missed.
  claim every source: Source {
    if result.has(source) { could_earn(fill, field, source) }
  }

  // It's credited with no more than a scale showed.
  claim result.total == 0 or any weighing in fill.weighings {
    fill.spans(weighing.at) and result.total == weighing.grams - fill.empty_grams
  }

  // It's credited with all that its last weighing showed.
  claim every weighing in fill.weighings {
    if is_last_weighing(fill, weighing) {
      result.total == max(weighing.grams - fill.empty_grams, 0)
    }
  }

  // Each gain is divided by the time at each source, unless a later weighing shows it was lost.
  claim if has_no_ties(fill, field) { is_credited(result, fill, field, counted_weighings(fill)) }

  // Honey that it had at one weighing, and at all the rest, never goes to a source that came later.
  claim every source: Source {
    every since: Moment {
      every grams: Amount {
        if has_kept(fill, grams, since) and is_met_from(fill, field, source, since) {
          result.amount_of(source) <= result.total - grams
        }
      }
    }
  }

  // Honey that it was found with as it went back on a hive, and then kept, goes to no site.
  claim every since: Moment {
    every grams: Amount {
      if has_no_ties(fill, field) and is_just_back(fill, since) and has_kept(fill, grams, since) {
        result.amount_of(:unknown) >= grams
      }
    }
  }

  // Complete records never cost a site its honey.
  spec is_traceable = has_no_ties(fill, field) and is_fully_recorded(fill, field)
  claim if is_traceable { result.amount_of(:unknown) == 0 }

  weighings = counted_weighings(fill)
  var honey = Blend(), last_measured = fill.emptied_at
  for at, weighing in weighings {
    invariant last_measured == measured_before(fill, weighings, at)

    // The claims hold after each weighing.
    invariant is_right_so_far(honey, fill, field, weighings, at)

    spec before = honey
    earners = time_by_source(earning_stretches(fill.stays(), field, last_measured, weighing.at))
    honey.reweigh(weighing.honey_grams(fill.empty_grams), earners)
    proof a_gain_keeps_it_right(honey, before, earners, fill, field, at)
    last_measured = weighing.at
  }

  honey
}

// A crew has this long to weigh a box that it has put back on a hive.
const time_to_weigh = 1h

// Returns the time on hives that earns what a box gained between being measured and its next
// weighing. If there's none, the gain is unknown.
pub fn earning_stretches(
  stays: Stays,
  field: Field,
  last_measured: Moment?,
  weighed_at: Moment,
) -> List<Stretch> {
  claim every stretch in result {
    (last_measured else weighed_at) <= stretch.from < stretch.until <= weighed_at
      and stood_at(stays, field, stretch.source, stretch.from)
  }

  claim if has_no_tied_places(stays, field) and last_measured is some(from) and from <= weighed_at {
    if stays.emptied_at == from and time_on_hives(stays, from, weighed_at) <= 1h.micros() {
      result.is_empty()
    } else {
      covers(result, stays, field, from, weighed_at)
    }
  }

  // Nothing says when a new box gained what it holds at its first weighing.
  from = last_measured else return []
  on_hives = stretches(stays, field, from, weighed_at)

  // So soon after an extraction, a weighing only shows the honey that was left in the box.
  is_too_soon =
    stays.emptied_at == from and on_hives.sum(stretch => stretch.micros()) <= time_to_weigh.micros()
  prove on_hives.sum(stretch => stretch.micros()) == micros_in(on_hives)
  if is_too_soon { [] } else { on_hives }
}

fn time_by_source(on_hives: [Stretch]) -> Earners {
  claim result.total == micros_in(on_hives)
  claim every source: Source { result.part_of(source) == micros_at(on_hives, source) }
  claim every source: Source {
    if result.has(source) {
      any stretch in on_hives { stretch.source == source }
    }
  }

  var earners = Earners()
  for stretch in on_hives { earners.add(stretch.source, stretch.micros()) }

  earners
}

// Each counts as no heavier than the lightest after it, so that a loss comes off the newest honey.
// `samples.as_counted` does the same for samples.
fn counted_weighings(fill: Fill) -> List<Weighing> {
  spec recorded = weighings_in_order(fill)
  claim result.size == recorded.size
  claim every at, weighing in result {
    weighing.at == recorded[at].at and is_lightest_from(weighing.grams, recorded, at)
  }

  claim every later in 0..result.size {
    every earlier in 0..later {
      result[earlier].at <= result[later].at and result[earlier].grams <= result[later].grams
    }
  }

  claim every since: Moment {
    every grams: Amount {
      if has_kept(fill, grams, since) {
        any kept in result { kept.at == since and kept.grams - fill.empty_grams >= grams }
      }
    }
  }

  var counted = weighings_in_order(fill)
  for at in reverse 0..counted.size {
    invariant every other, weighing in counted {
      weighing.at == recorded[other].at
        and if other < at {
          weighing == recorded[other]
        } else {
          is_lightest_from(weighing.grams, recorded, other)
        }
    }

    if counted.get(at + 1) is some(next) { counted[at].grams = min(counted[at].grams, next.grams) }
  }

  counted
}

// A weighing at the very time of an extraction is of the full box.
fn weighings_in_order(fill: Fill) -> List<Weighing> {
  claim every weighing: Weighing {
    result.has(weighing) == (fill.weighings.has(weighing) and is_of_fill(fill, weighing))
  }

  claim every later in 0..result.size {
    every earlier in 0..later { result[earlier].at <= result[later].at }
  }

  fill.weighings
    .filter(
      weighing => weighing.at <= fill.extracted_at
        and not (fill.emptied_at is some(emptied) and weighing.at <= emptied)
    )
    .sorted_by(weighing => weighing.at)
}

// Returns the fill's time on hives that's outside its measured spans.
pub fn unmeasured(fill: Fill, field: Field) -> List<Stretch> {
  claim every stretch in result { could_earn(fill, field, stretch.source) }

  began = fill.emptied_at else (fill.placements.map(each => each.at).min() else return [])
  weighings = weighings_in_order(fill)
  last = weighings.last() else return stretches(fill.stays(), field, began, fill.extracted_at)
  since_weighed = stretches(fill.stays(), field, last.at, fill.extracted_at)
  if fill.emptied_at is not none { return since_weighed }
  stretches(fill.stays(), field, began, weighings[0].at) + since_weighed
}
