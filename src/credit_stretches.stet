// Where a box stood, from its swaps, its hives' moves and their sites' blooms.
part of credit

// A time for which a box was on a hive, at one source.
pub data Stretch { source: Source, from: Moment, until: Moment }

pub fn Stretch.micros(self) -> Int { (@until - @from).micros() }

// Returns the box's time on hives, in order.
fn stretches(stays: Stays, field: Field, from: Moment, until: Moment) -> List<Stretch> {
  claim every stretch in result {
    from <= stretch.from < stretch.until <= until
      and stood_at(stays, field, stretch.source, stretch.from)
  }

  claim if has_no_tied_places(stays, field) and from <= until {
    covers(result, stays, field, from, until)
  }

  ends = (changes(stays, field, from, until) + [until]).sorted()
  var found = List<Stretch>(), start = from

  for at, end in ends {
    invariant from <= start and (start <= until or start == from)
    invariant every passed in 0..at { ends[passed] <= start }
    invariant if has_no_tied_places(stays, field) { covers(found, stays, field, from, start) }

    if end <= start { continue }

    // Nothing changes before `end`, so the source at `start` stands for all that time.
    prove is_steady(stays, field, start, end)
    proof hive_time_grows(stays, field, from, start, end)
    prove every source: Source {
      time_at(stays, field, source, from, end)
        == time_at(stays, field, source, from, start)
          + if was_earning(stays, field, source, start) { end.micros() - start.micros() } else { 0 }
    } by {
      source_time_grows(stays, field, source, from, start, end)
    }

    if source_at(stays, field, start) is some(source) {
      found.push(Stretch { source, from: start, until: end })
    }

    start = end
  }

  found
}

// Returns every time in between at which the box's source may have changed.
fn changes(stays: Stays, field: Field, from: Moment, until: Moment) -> List<Moment> {
  claim every time in result { from < time < until }
  claim every time: Moment {
    if from < time < until and is_change(stays, field, time) { result.has(time) }
  }

  var times = List<Moment>(), site_ids = Set<Int>()
  for placement in stays.placements { times.push(placement.at) }

  hives = Set.of(stays.placements.filter_map(placement => placement.hive))
  prove every placement in stays.placements {
    if placement.hive is some(hive) { hives.has(hive) }
  }

  for hive in hives {
    invariant every placement in stays.placements { times.has(placement.at) }
    invariant every done in hives {
      _rest.has(done) or every arrival in arrivals_of(field, done) {
        times.has(arrival.at) and site_ids.has(arrival.site_id)
      }
    }

    spec earlier_times = times
    spec earlier_ids = site_ids
    for at, arrival in field.arrivals_by_hive.get(hive) else continue {
      invariant every time in earlier_times { times.has(time) }
      invariant every id in earlier_ids { site_ids.has(id) }
      invariant every done in arrivals_of(field, hive)[..at] {
        times.has(done.at) and site_ids.has(done.site_id)
      }

      times.push(arrival.at)
      site_ids.add(arrival.site_id)
    }
  }

  prove every placement in stays.placements {
    if placement.hive is some(hive) {
      every arrival in arrivals_of(field, hive) {
        times.has(arrival.at) and site_ids.has(arrival.site_id)
      }
    }
  }

  spec swaps_and_moves = times
  for site_id in site_ids {
    invariant every time in swaps_and_moves { times.has(time) }
    invariant every done in site_ids {
      _rest.has(done) or every bloom in blooms_of(field, done) {
        times.has(bloom.starts_at) and times.has(bloom.ends_at)
      }
    }

    spec earlier_times = times
    for at, bloom in field.blooms_by_site.get(site_id) else continue {
      invariant every time in earlier_times { times.has(time) }
      invariant every done in blooms_of(field, site_id)[..at] {
        times.has(done.starts_at) and times.has(done.ends_at)
      }

      times.extend([bloom.starts_at, bloom.ends_at])
    }
  }

  prove every placement in stays.placements { times.has(placement.at) }
  prove every site_id: Int {
    if site_ids.has(site_id) {
      every bloom in blooms_of(field, site_id) {
        times.has(bloom.starts_at) and times.has(bloom.ends_at)
      }
    }
  }

  prove every placement in stays.placements {
    if placement.hive is some(hive) {
      every arrival in arrivals_of(field, hive) { times.has(arrival.at) }
    }
  }

  prove every time: Moment {
    if is_change(stays, field, time) { times.has(time) }
  }

  times.filter(time => from < time < until)
}

// Returns none if the box wasn't on a hive.
fn source_at(stays: Stays, field: Field, time: Moment) -> Source? {
  claim if result is some(source) { stood_at(stays, field, source, time) }
  claim if has_no_tied_places(stays, field) { (result is not none) == was_on_a_hive(stays, time) }
  claim if has_no_tied_places(stays, field) {
    every source: Source {
      (result == source) == was_earning(stays, field, source, time)
    }
  }

  hive = try hive_at(stays, time)
  site_id = site_at(field, hive, time) else return :unknown
  :site(site_id, flower_at(field, site_id, time))
}

fn hive_at(stays: Stays, time: Moment) -> Text? {
  placement = try stays.placements.filter(each => each.at <= time).max_by(each => each.at)

  // The box had to leave its hive to be extracted, even if nobody recorded that.
  if stays.emptied_at is some(emptied) and placement.at < emptied { return none }
  placement.hive
}

fn site_at(field: Field, hive: Str, time: Moment) -> Int? {
  arrivals = try field.arrivals_by_hive.get(hive)
  arrivals.filter(arrival => arrival.at <= time).max_by(arrival => arrival.at)?.site_id
}

fn flower_at(field: Field, site_id: Int, time: Moment) -> Text? {
  blooms = try field.blooms_by_site.get(site_id)
  blooms.first_where(bloom => bloom.starts_at <= time < bloom.ends_at)?.flower
}
