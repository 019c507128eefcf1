// Credits a box's weight gain to the places where it stood.
part credit_terms, credit_lemmas

import ./blend { Amount, Blend, Source }
import ./history { Arrival, Bloom, Field, Fill, Placement, Weighing }

// Returns the honey that was in the box at its last weighing. What it gained after that is only
// seen in the drums.
pub fn weighed_honey(fill: Fill, field: Field) -> Blend {
  // A box earns nothing from a site that it never visited, or from a bloom that it missed.
  claim every source: Source {
    if result.has(source) { could_earn(fill, field, source) }
  }

  // It's credited with no more than a scale showed.
  claim result.total == 0 or any weighing in fill.weighings {
    fill.spans(weighing.at) and result.total == weighing.grams - fill.empty_grams
  }

  // It's credited with all that its last weighing showed.
  claim every weighing in fill.weighings {
    if is_last_weighing(fill, weighing) {
      result.total == max(weighing.grams - fill.empty_grams, 0)
    }
  }

  // Each gain is divided by the time at each source, unless a later weighing shows it was lost.
  claim if has_no_ties(fill, field) { is_credited(result, fill, field, counted_weighings(fill)) }

  // Honey that it had at one weighing, and at all the rest, never goes to a source that came later.
  claim every source: Source {
    every since: Moment {
      every grams: Amount {
        if has_kept(fill, grams, since) and is_met_from(fill, field, source, since) {
          result.amount_of(source) <= result.total - grams
        }
      }
    }
  }

  // Honey that it was found with as it went back on a hive, and then kept, goes to no site.
  claim every since: Moment {
    every grams: Amount {
      if has_no_ties(fill, field) and is_just_back(fill, since) and has_kept(fill, grams, since) {
        result.amount_of(:unknown) >= grams
      }
    }
  }

  // Complete records never cost a site its honey.
  spec is_traceable = has_no_ties(fill, field) and is_fully_recorded(fill, field)
  claim if is_traceable { result.amount_of(:unknown) == 0 }

  spec recorded = weighings_in_order(fill)
  weighings = counted_weighings(fill)
  var honey = Blend(), last_measured = fill.emptied_at
  for at, weighing in weighings {
    invariant honey.total
      == if at == 0 { 0 } else { max(weighings[at - 1].grams - fill.empty_grams, 0) }

    invariant last_measured == if at == 0 { fill.emptied_at } else { some(weighings[at - 1].at) }
    invariant if has_no_ties(fill, field) { is_credited(honey, fill, field, weighings[..at]) }
    invariant if is_traceable { honey.amount_of(:unknown) == 0 }
    invariant every source: Source {
      every kept in weighings {
        if is_met_from(fill, field, source, kept.at) {
          honey.amount_of(source) <= max(honey.total - honey_grams(fill, kept), 0)
        }
      }
    }

    invariant if has_no_ties(fill, field) and at > 0 and is_just_back(fill, weighings[0].at) {
      honey.amount_of(:unknown) >= honey_grams(fill, weighings[0])
    }

    spec before = honey
    spec from = last_measured else weighing.at
    prove from <= weighing.at

    // Nothing says when a new box gained what it holds at its first weighing.
    var earners = if last_measured is some(from) {
      time_by_source(fill, field, from, weighing.at)
    } else {
      Blend()
    }

    if is_too_soon(fill, last_measured, earners.total) { earners = Blend() }
    honey.reweigh(honey_grams(fill, weighing), earners)
    prove honey.total >= before.total
    prove if has_no_ties(fill, field) and is_just_back(fill, weighing.at) {
      earners.total == 0
    } by {
      prove recorded.has(recorded[0]) and weighing.at == weighings[0].at
    }

    prove every source: Source {
      every kept in weighings {
        if is_met_from(fill, field, source, kept.at) and earners.has(source) {
          kept.at < weighing.at and honey_grams(fill, kept) <= before.total
        }
      }
    }

    prove if has_no_ties(fill, field) { is_credited(honey, fill, field, weighings[..at + 1]) } by {
      if not is_just_back(fill, weighing.at) {
        prove earners.total == time_on_hives(fill, from, weighing.at)
        prove every source: Source {
          earners.amount_of(source) == time_at(fill, field, source, from, weighing.at)
        }
      }

      prove is_credited_since(honey, before, fill, field, from, weighing)
    }

    prove if is_traceable { honey.amount_of(:unknown) == 0 } by {
      prove recorded.has(recorded[at])
      if last_measured is none {
        prove every other in fill.weighings {
          if is_of_fill(fill, other) { recorded.has(other) and weighing.at <= other.at }
        }

        prove honey.total == 0
      } else if from == weighing.at {
        prove at > 0 and recorded.has(recorded[at - 1])
        prove honey.total == before.total
      } else {
        prove at == 0 or recorded.has(recorded[at - 1])
        prove was_measured(fill, from) and was_measured(fill, weighing.at)
        no_time_is_unknown(fill, field, from, weighing.at)
      }
    }

    last_measured = weighing.at
  }

  honey
}

// A crew has this long to weigh a box that it has put back on a hive.
const time_to_weigh = 1h

// Whether the span that began at `from` only shows honey that an extraction left in the box.
pub fn is_too_soon(fill: Fill, from: Moment?, micros_on_hives: Int) -> Bool {
  fill.emptied_at is some(emptied) and from == emptied and micros_on_hives <= time_to_weigh.micros()
}

// Each counts as no heavier than the lightest after it, so that a loss comes off the newest honey.
// `records.load_measured` does the same for samples.
fn counted_weighings(fill: Fill) -> List<Weighing> {
  spec recorded = weighings_in_order(fill)
  claim result.size == recorded.size
  claim every at, weighing in result {
    weighing.at == recorded[at].at and is_lightest_from(weighing.grams, recorded, at)
  }

  claim every later in 0..result.size {
    every earlier in 0..later {
      result[earlier].at <= result[later].at and result[earlier].grams <= result[later].grams
    }
  }

  claim every since: Moment {
    every grams: Amount {
      if has_kept(fill, grams, since) {
        any kept in result { kept.at == since and kept.grams - fill.empty_grams >= grams }
      }
    }
  }

  var counted = weighings_in_order(fill)
  for at in reverse 0..counted.size {
    invariant every other, weighing in counted {
      weighing.at == recorded[other].at
        and if other < at {
          weighing == recorded[other]
        } else {
          is_lightest_from(weighing.grams, recorded, other)
        }
    }

    if counted.get(at + 1) is some(next) { counted[at].grams = min(counted[at].grams, next.grams) }
  }

  counted
}

// A weighing at the very time of an extraction is of the full box.
fn weighings_in_order(fill: Fill) -> List<Weighing> {
  claim every weighing: Weighing {
    result.has(weighing) == (fill.weighings.has(weighing) and is_of_fill(fill, weighing))
  }

  claim every later in 0..result.size {
    every earlier in 0..later { result[earlier].at <= result[later].at }
  }

  fill.weighings
    .filter(
      weighing => weighing.at <= fill.extracted_at
        and not (fill.emptied_at is some(emptied) and weighing.at <= emptied)
    )
    .sorted_by(weighing => weighing.at)
}

// Wood dries and scales differ, so an empty box can weigh less than its empty weight.
pub fn honey_grams(fill: Fill, weighing: Weighing) -> Amount {
  max(weighing.grams - fill.empty_grams, 0)
}

// Returns how many microseconds the box spent at each source. Time off a hive isn't counted.
fn time_by_source(fill: Fill, field: Field, from: Moment, until: Moment) -> Blend {
  claim every source: Source {
    if fill.spans(from) and fill.spans(until) and result.has(source) {
      could_earn(fill, field, source)
    }
  }

  claim every source: Source {
    if result.has(source) {
      any time: Moment { from <= time < until and stood_at(fill, field, source, time) }
    }
  }

  claim if has_no_ties(fill, field) and from <= until {
    result.total == time_on_hives(fill, from, until)
  }

  claim if has_no_ties(fill, field) and from <= until {
    every source: Source {
      result.amount_of(source) == time_at(fill, field, source, from, until)
    }
  }

  ends = (changes(fill, field, from, until) + [until]).sorted()
  var times = Blend(), start = from
  prove ends.has(until)

  for at, end in ends {
    invariant from <= start and (start <= until or start == from)
    invariant every passed in 0..at { ends[passed] <= start }
    invariant if has_no_ties(fill, field) { times.total == time_on_hives(fill, from, start) }
    invariant if has_no_ties(fill, field) {
      every source: Source {
        times.amount_of(source) == time_at(fill, field, source, from, start)
      }
    }

    if not (start < end <= until) { continue }

    // Nothing changes before `end`, so the source at `start` stands for all that time.
    prove is_steady(fill, field, start, end)
    proof hive_time_grows(fill, field, from, start, end)
    prove every source: Source {
      time_at(fill, field, source, from, end)
        == time_at(fill, field, source, from, start)
          + if was_earning(fill, field, source, start) { end.micros() - start.micros() } else { 0 }
    } by {
      source_time_grows(fill, field, source, from, start, end)
    }

    if source_at(fill, field, start) is some(source) { times.add(source, (end - start).micros()) }
    start = end
  }

  times
}

// Returns the fill's time on hives that's outside its measured spans.
pub fn unmeasured(fill: Fill, field: Field) -> List<Stretch> {
  claim every stretch in result { could_earn(fill, field, stretch.source) }

  began = fill.emptied_at else (fill.placements.map(each => each.at).min() else return [])
  weighings = weighings_in_order(fill)
  last = weighings.last() else return stretches(fill, field, began, fill.extracted_at)
  since_weighed = stretches(fill, field, last.at, fill.extracted_at)
  if fill.emptied_at is not none { return since_weighed }
  stretches(fill, field, began, weighings[0].at) + since_weighed
}

// A time for which a box was on a hive, at one source.
pub data Stretch { source: Source, from: Moment, until: Moment }

// Returns the box's time on hives, in order.
pub fn stretches(fill: Fill, field: Field, from: Moment, until: Moment) -> List<Stretch> {
  claim every stretch in result {
    from <= stretch.from < stretch.until <= until
      and stood_at(fill, field, stretch.source, stretch.from)
  }

  var found = List<Stretch>(), start = from
  for end in (changes(fill, field, from, until) + [until]).sorted() {
    if end <= start { continue }
    if source_at(fill, field, start) is some(source) {
      found.push(Stretch { source, from: start, until: end })
    }

    start = end
  }

  found
}

// Returns every time in between at which the box's source may have changed.
fn changes(fill: Fill, field: Field, from: Moment, until: Moment) -> List<Moment> {
  claim every time in result { from < time < until }
  claim every time: Moment {
    if from < time < until and is_change(fill, field, time) { result.has(time) }
  }

  var times = List<Moment>(), site_ids = Set<Int>()
  for placement in fill.placements { times.push(placement.at) }

  hives = Set.of(fill.placements.filter_map(placement => placement.hive))
  prove every placement in fill.placements {
    if placement.hive is some(hive) { hives.has(hive) }
  }

  for hive in hives {
    invariant every placement in fill.placements { times.has(placement.at) }
    invariant every done in hives {
      _rest.has(done) or every arrival in arrivals_of(field, done) {
        times.has(arrival.at) and site_ids.has(arrival.site_id)
      }
    }

    spec earlier_times = times
    spec earlier_ids = site_ids
    for at, arrival in field.arrivals_by_hive.get(hive) else continue {
      invariant every time in earlier_times { times.has(time) }
      invariant every id in earlier_ids { site_ids.has(id) }
      invariant every done in arrivals_of(field, hive)[..at] {
        times.has(done.at) and site_ids.has(done.site_id)
      }

      times.push(arrival.at)
      site_ids.add(arrival.site_id)
    }
  }

  prove every placement in fill.placements {
    if placement.hive is some(hive) {
      every arrival in arrivals_of(field, hive) {
        times.has(arrival.at) and site_ids.has(arrival.site_id)
      }
    }
  }

  spec swaps_and_moves = times
  for site_id in site_ids {
    invariant every time in swaps_and_moves { times.has(time) }
    invariant every done in site_ids {
      _rest.has(done) or every bloom in blooms_of(field, done) {
        times.has(bloom.starts_at) and times.has(bloom.ends_at)
      }
    }

    spec earlier_times = times
    for at, bloom in field.blooms_by_site.get(site_id) else continue {
      invariant every time in earlier_times { times.has(time) }
      invariant every done in blooms_of(field, site_id)[..at] {
        times.has(done.starts_at) and times.has(done.ends_at)
      }

      times.extend([bloom.starts_at, bloom.ends_at])
    }
  }

  prove every placement in fill.placements { times.has(placement.at) }
  prove every site_id: Int {
    if site_ids.has(site_id) {
      every bloom in blooms_of(field, site_id) {
        times.has(bloom.starts_at) and times.has(bloom.ends_at)
      }
    }
  }

  prove every placement in fill.placements {
    if placement.hive is some(hive) {
      every arrival in arrivals_of(field, hive) { times.has(arrival.at) }
    }
  }

  prove every time: Moment {
    if is_change(fill, field, time) { times.has(time) }
  }

  times.filter(time => from < time < until)
}

// Returns none if the box wasn't on a hive.
fn source_at(fill: Fill, field: Field, time: Moment) -> Source? {
  claim if result is some(source) { stood_at(fill, field, source, time) }
  claim if has_no_ties(fill, field) { (result is not none) == was_on_a_hive(fill, time) }
  claim if has_no_ties(fill, field) {
    every source: Source { (result == source) == was_earning(fill, field, source, time) }
  }

  hive = try hive_at(fill, time)
  site_id = site_at(field, hive, time) else return :unknown
  :site(site_id, flower_at(field, site_id, time))
}

fn hive_at(fill: Fill, time: Moment) -> Text? {
  placement = try fill.placements.filter(each => each.at <= time).max_by(each => each.at)

  // The box had to leave its hive to be extracted, even if nobody recorded that.
  if fill.emptied_at is some(emptied) and placement.at < emptied { return none }
  placement.hive
}

fn site_at(field: Field, hive: Str, time: Moment) -> Int? {
  arrivals = try field.arrivals_by_hive.get(hive)
  arrivals.filter(arrival => arrival.at <= time).max_by(arrival => arrival.at)?.site_id
}

fn flower_at(field: Field, site_id: Int, time: Moment) -> Text? {
  blooms = try field.blooms_by_site.get(site_id)
  blooms.first_where(bloom => bloom.starts_at <= time < bloom.ends_at)?.flower
}
