// The terms that the claims on credit use. None of them calls the code that it judges.
part of credit

// ## Which weighings count

spec fn is_of_fill(fill: Fill, weighing: Weighing) -> Bool {
  fill.spans(weighing.at) and fill.emptied_at != weighing.at
}

spec fn is_last_weighing(fill: Fill, weighing: Weighing) -> Bool {
  is_of_fill(fill, weighing) and every other in fill.weighings {
    if is_of_fill(fill, other) { other == weighing or other.at < weighing.at }
  }
}

spec fn is_lightest_from(grams: Int, weighings: [Weighing], first: Size) -> Bool {
  (any at in first..weighings.size { weighings[at].grams == grams })
    and every at in first..weighings.size { weighings[at].grams >= grams }
}

// The box was weighed at that time, and no weighing from then on showed less honey than this.
spec fn has_kept(fill: Fill, grams: Int, since: Moment) -> Bool {
  (any first in fill.weighings { is_of_fill(fill, first) and first.at == since })
    and every later in fill.weighings {
      if is_of_fill(fill, later) and since <= later.at { later.grams - fill.empty_grams >= grams }
    }
}

// Between its extraction and that time, the box wasn't weighed, and had at most an hour on hives.
spec fn is_just_back(fill: Fill, time: Moment) -> Bool {
  fill.emptied_at is some(emptied)
    and time_on_hives(fill.stays(), emptied, time) <= 1h.micros()
    and every other in fill.weighings { not (emptied < other.at < time) }
}

// ## How gains are divided

// Whether the box should hold `honey` after these weighings, which are in order.
spec fn is_credited(honey: Blend, fill: Fill, field: Field, weighings: [Weighing]) -> Bool {
  last = weighings.last() else return honey.total == 0
  earlier = weighings[..weighings.size - 1]

  // A new box's first weighing covers no time, so no site earns what it shows.
  from = if earlier.last() is some(previous) { previous.at } else { fill.emptied_at else last.at }
  any before: Blend {
    is_credited(before, fill, field, earlier)
      and is_credited_since(honey, before, fill, field, from, last)
  }
}

// Whether the box should hold `honey` at a weighing, if it held `before` at the time `from`.
spec fn is_credited_since(
  honey: Blend,
  before: Blend,
  fill: Fill,
  field: Field,
  from: Moment,
  weighing: Weighing,
) -> Bool {
  honey.total == max(weighing.grams - fill.empty_grams, 0) and every source: Source {
    blend.is_reweighed(
      honey.amount_of(source),
      source,
      before,
      honey.total,
      part: time_at(fill.stays(), field, source, from, weighing.at),
      whole: if is_just_back(fill, weighing.at) {
        0
      } else {
        time_on_hives(fill.stays(), from, weighing.at)
      },
    )
  }
}

// ## What it means to have visited

pub spec fn could_earn(fill: Fill, field: Field, source: Source) -> Bool {
  source is :unknown or any time: Moment {
    fill.spans(time) and stood_at(fill.stays(), field, source, time)
  }
}

// Whether the box first stood at this source at that time or later, if it ever did.
spec fn is_met_from(fill: Fill, field: Field, source: Source, since: Moment) -> Bool {
  source is not :unknown and every time: Moment {
    if fill.spans(time) and time < since { not stood_at(fill.stays(), field, source, time) }
  }
}

spec fn stood_at(stays: Stays, field: Field, source: Source, time: Moment) -> Bool {
  :site(site_id, flower) = source else return true
  was_in_bloom = if flower is some(name) { was_blooming(field, site_id, name, time) } else { true }
  was_in_bloom and any placement in stays.placements {
    stays.is_current(placement, time)
      and placement.hive is some(hive)
      and hive_stood_at(field, hive, site_id, time)
  }
}

spec fn hive_stood_at(field: Field, hive: Text, site_id: Int, time: Moment) -> Bool {
  field.arrivals_by_hive.get(hive) is some(arrivals) and any arrival in arrivals {
    arrival.site_id == site_id
      and arrival.at <= time
      and every other in arrivals { not (arrival.at < other.at <= time) }
  }
}

spec fn was_blooming(field: Field, site_id: Int, flower: Text, time: Moment) -> Bool {
  field.blooms_by_site.get(site_id) is some(blooms) and any bloom in blooms {
    bloom.flower == flower and bloom.starts_at <= time < bloom.ends_at
  }
}

// ## How long a box spent at each source

// The database's constraints rule these ties out.
spec fn has_no_ties(fill: Fill, field: Field) -> Bool {
  (every one in fill.weighings {
    every other in fill.weighings { one.at != other.at or one == other }
  }) and has_no_tied_places(fill.stays(), field)
}

spec fn has_no_tied_places(stays: Stays, field: Field) -> Bool {
  (every one in stays.placements {
    every other in stays.placements { one.at != other.at or one == other }
  })
    and (every hive: Text {
      every one in arrivals_of(field, hive) {
        every other in arrivals_of(field, hive) { one.at != other.at or one == other }
      }
    })
    and every site_id: Int {
      every one in blooms_of(field, site_id) {
        every other in blooms_of(field, site_id) {
          one.ends_at <= other.starts_at or other.ends_at <= one.starts_at or one == other
        }
      }
    }
}

spec fn arrivals_of(field: Field, hive: Text) -> [Arrival] {
  field.arrivals_by_hive.get(hive) else []
}

spec fn blooms_of(field: Field, site_id: Int) -> [Bloom] {
  field.blooms_by_site.get(site_id) else []
}

// These two count microseconds, one at a time.
spec fn time_on_hives(stays: Stays, from: Moment, until: Moment) -> Int {
  range_list(from.micros(), until.micros())
    .count(tick => Moment.checked_from_micros(tick) is some(time) and was_on_a_hive(stays, time))
}

spec fn time_at(stays: Stays, field: Field, source: Source, from: Moment, until: Moment) -> Int {
  range_list(from.micros(), until.micros()).count(
    tick => Moment.checked_from_micros(tick) is some(time)
      and was_earning(stays, field, source, time)
  )
}

// Whether these stretches add up to the box's time on hives, and to its time at each source.
spec fn covers(found: [Stretch], stays: Stays, field: Field, from: Moment, until: Moment) -> Bool {
  micros_in(found) == time_on_hives(stays, from, until) and every source: Source {
    micros_at(found, source) == time_at(stays, field, source, from, until)
  }
}

spec fn micros_in(found: [Stretch]) -> Int {
  found.sum(stretch => stretch.until.micros() - stretch.from.micros())
}

spec fn micros_at(found: [Stretch], source: Source) -> Int {
  found.sum(stretch => if stretch.source == source {
    stretch.until.micros() - stretch.from.micros()
  } else {
    0
  })
}

// An extraction takes a box off its hive, so only the swaps since then count.
spec fn is_in_force(stays: Stays, placement: Placement, time: Moment) -> Bool {
  stays.is_current(placement, time)
    and if stays.emptied_at is some(emptied) { emptied <= placement.at }
}

spec fn was_on_a_hive(stays: Stays, time: Moment) -> Bool {
  any placement in stays.placements {
    is_in_force(stays, placement, time) and placement.hive is not none
  }
}

spec fn was_earning(stays: Stays, field: Field, source: Source, time: Moment) -> Bool {
  any placement in stays.placements {
    is_in_force(stays, placement, time)
      and placement.hive is some(hive)
      and was_foraging(field, hive, source, time)
  }
}

spec fn was_foraging(field: Field, hive: Text, source: Source, time: Moment) -> Bool {
  match source {
    :unknown => every arrival in arrivals_of(field, hive) { time < arrival.at }
    :site(id, some(flower)) =>
      hive_stood_at(field, hive, id, time) and was_blooming(field, id, flower, time)
    :site(id, none) => hive_stood_at(field, hive, id, time)
      and every bloom in blooms_of(field, id) { not (bloom.starts_at <= time < bloom.ends_at) }
  }
}

// ## What it means for a box's records to be complete

// The box began empty, and was at a recorded site from then until its last weighing.
spec fn is_fully_recorded(fill: Fill, field: Field) -> Bool {
  began_empty(fill) and every from: Moment {
    every until: Moment {
      if was_measured(fill, from) and was_measured(fill, until) {
        was_at_sites(fill, field, from, until)
      }
    }
  }
}

spec fn began_empty(fill: Fill) -> Bool {
  if fill.emptied_at is not none {
    return every first in fill.weighings {
      if is_of_fill(fill, first) and is_just_back(fill, first.at) {
        first.grams <= fill.empty_grams
      }
    }
  }

  any first in fill.weighings {
    first.grams <= fill.empty_grams and every other in fill.weighings { first.at <= other.at }
  }
}

spec fn was_measured(fill: Fill, time: Moment) -> Bool {
  fill.emptied_at == time
    or any weighing in fill.weighings { is_of_fill(fill, weighing) and weighing.at == time }
}

spec fn was_at_sites(fill: Fill, field: Field, from: Moment, until: Moment) -> Bool {
  every time: Moment {
    if from <= time < until {
      was_on_a_hive(fill.stays(), time) and not was_earning(fill.stays(), field, :unknown, time)
    }
  }
}
