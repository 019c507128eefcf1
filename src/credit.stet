// Credits a box's weight gain to the places where it stood.
import ./blend { Amount, Blend, Source }
import ./history { Field, Fill, Weighing }

// Returns the honey that was in the box at its last weighing. What it gained after that is only
// seen in the drums.
pub fn weighed_honey(fill: Fill, field: Field) -> Blend {
  // A box earns nothing from a site that it never visited, or from a bloom that it missed.
  claim every source: Source {
    if result.has(source) { could_earn(fill, field, source) }
  }

  // It's credited with no more than a scale showed.
  claim result.total == 0 or any weighing in fill.weighings {
    fill.spans(weighing.at) and result.total == weighing.grams - fill.empty_grams
  }

  // It's credited with all that its last weighing showed.
  claim every weighing in fill.weighings {
    if is_last_weighing(fill, weighing) {
      result.total == max(weighing.grams - fill.empty_grams, 0)
    }
  }

  weighings = weighings_in_order(fill)
  var honey = Blend(), last_measured = fill.emptied_at
  for at, weighing in weighings {
    invariant honey.total
      == if at == 0 { 0 } else { max(weighings[at - 1].grams - fill.empty_grams, 0) }

    // Nothing says when a new box gained what it holds at its first weighing.
    earners = if last_measured is some(from) {
      time_by_source(fill, field, from, weighing.at)
    } else {
      Blend()
    }

    honey.reweigh(honey_grams(fill, weighing), earners)
    last_measured = weighing.at
  }

  honey
}

// A weighing at the very time of an extraction is of the full box.
fn weighings_in_order(fill: Fill) -> List<Weighing> {
  claim every weighing: Weighing {
    result.has(weighing) == (fill.weighings.has(weighing) and is_of_fill(fill, weighing))
  }

  claim every later in 0..result.size {
    every earlier in 0..later { result[earlier].at <= result[later].at }
  }

  fill.weighings
    .filter(
      weighing => weighing.at <= fill.extracted_at
        and not (fill.emptied_at is some(emptied) and weighing.at <= emptied)
    )
    .sorted_by(weighing => weighing.at)
}

// Wood dries and scales differ, so an empty box can weigh less than its empty weight.
fn honey_grams(fill: Fill, weighing: Weighing) -> Amount {
  max(weighing.grams - fill.empty_grams, 0)
}

// Returns how many microseconds the box spent at each source. Time off a hive isn't counted.
fn time_by_source(fill: Fill, field: Field, from: Moment, until: Moment) -> Blend {
  claim every source: Source {
    if fill.spans(from) and fill.spans(until) and result.has(source) {
      could_earn(fill, field, source)
    }
  }

  var times = Blend(), start = from
  for end in (changes(fill, field, from, until) + [until]).sorted() {
    if not (start < end <= until) { continue }
    if source_at(fill, field, start) is some(source) { times.add(source, (end - start).micros()) }
    start = end
  }

  times
}

// Returns every time in between at which the box's source may have changed.
fn changes(fill: Fill, field: Field, from: Moment, until: Moment) -> List<Moment> {
  var times = List<Moment>(), site_ids = Set<Int>()
  for placement in fill.placements { times.push(placement.at) }

  for hive in Set.of(fill.placements.filter_map(placement => placement.hive)) {
    for arrival in field.arrivals_by_hive.get(hive) else continue {
      times.push(arrival.at)
      site_ids.add(arrival.site_id)
    }
  }

  for site_id in site_ids {
    for bloom in field.blooms_by_site.get(site_id) else continue {
      times.extend([bloom.starts_at, bloom.ends_at])
    }
  }

  times.filter(time => from < time < until)
}

// Returns none if the box wasn't on a hive.
fn source_at(fill: Fill, field: Field, time: Moment) -> Source? {
  claim if result is some(source) { stood_at(fill, field, source, time) }

  hive = try hive_at(fill, time)
  site_id = site_at(field, hive, time) else return :unknown
  :site(site_id, flower_at(field, site_id, time))
}

fn hive_at(fill: Fill, time: Moment) -> Text? {
  placement = try fill.placements.filter(each => each.at <= time).max_by(each => each.at)

  // The box had to leave its hive to be extracted, even if nobody recorded that.
  if fill.emptied_at is some(emptied) and placement.at < emptied { return none }
  placement.hive
}

fn site_at(field: Field, hive: Str, time: Moment) -> Int? {
  arrivals = try field.arrivals_by_hive.get(hive)
  arrivals.filter(arrival => arrival.at <= time).max_by(arrival => arrival.at)?.site_id
}

fn flower_at(field: Field, site_id: Int, time: Moment) -> Text? {
  blooms = try field.blooms_by_site.get(site_id)
  blooms.first_where(bloom => bloom.starts_at <= time < bloom.ends_at)?.flower
}

// ## Which weighings count

spec fn is_of_fill(fill: Fill, weighing: Weighing) -> Bool {
  fill.spans(weighing.at) and fill.emptied_at != weighing.at
}

spec fn is_last_weighing(fill: Fill, weighing: Weighing) -> Bool {
  is_of_fill(fill, weighing) and every other in fill.weighings {
    if is_of_fill(fill, other) { other == weighing or other.at < weighing.at }
  }
}

// ## What it means to have visited

pub spec fn could_earn(fill: Fill, field: Field, source: Source) -> Bool {
  source is :unknown
    or any time: Moment { fill.spans(time) and stood_at(fill, field, source, time) }
}

spec fn stood_at(fill: Fill, field: Field, source: Source, time: Moment) -> Bool {
  :site(site_id, flower) = source else return true
  was_in_bloom = if flower is some(name) { was_blooming(field, site_id, name, time) } else { true }
  was_in_bloom and any placement in fill.placements {
    fill.is_current(placement, time)
      and placement.hive is some(hive)
      and hive_stood_at(field, hive, site_id, time)
  }
}

spec fn hive_stood_at(field: Field, hive: Text, site_id: Int, time: Moment) -> Bool {
  field.arrivals_by_hive.get(hive) is some(arrivals) and any arrival in arrivals {
    arrival.site_id == site_id
      and arrival.at <= time
      and every other in arrivals { not (arrival.at < other.at <= time) }
  }
}

spec fn was_blooming(field: Field, site_id: Int, flower: Text, time: Moment) -> Bool {
  field.blooms_by_site.get(site_id) is some(blooms) and any bloom in blooms {
    bloom.flower == flower and bloom.starts_at <= time < bloom.ends_at
  }
}
