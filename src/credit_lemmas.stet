// Lemmas for the claims on credit. Most show that it's enough to look at a box just when a swap, a
// move or a bloom may change its source.
part of credit

spec fn is_change(fill: Fill, field: Field, time: Moment) -> Bool {
  any placement in fill.placements {
    placement.at == time
      or (placement.hive is some(hive) and any arrival in arrivals_of(field, hive) {
        arrival.at == time or any bloom in blooms_of(field, arrival.site_id) {
          bloom.starts_at == time or bloom.ends_at == time
        }
      })
  }
}

spec fn is_steady(fill: Fill, field: Field, start: Moment, end: Moment) -> Bool {
  every time: Moment {
    if start < time < end { not is_change(fill, field, time) }
  }
}

proof fn stays_on_hive(fill: Fill, field: Field, start: Moment, end: Moment, time: Moment) {
  require is_steady(fill, field, start, end), start <= time < end
  claim was_on_a_hive(fill, time) == was_on_a_hive(fill, start)

  prove every placement in fill.placements { is_change(fill, field, placement.at) }
}

proof fn stays_at_source(
  fill: Fill,
  field: Field,
  source: Source,
  start: Moment,
  end: Moment,
  time: Moment,
) {
  require is_steady(fill, field, start, end), start <= time < end
  claim was_earning(fill, field, source, time) == was_earning(fill, field, source, start)

  prove every placement in fill.placements { is_change(fill, field, placement.at) }

  prove every placement in fill.placements {
    if placement.hive is some(hive) {
      was_foraging(field, hive, source, time) == was_foraging(field, hive, source, start)
    }
  } by {
    if placement.hive is some(hive) {
      prove every arrival in arrivals_of(field, hive) { is_change(fill, field, arrival.at) }
      prove every arrival in arrivals_of(field, hive) {
        every bloom in blooms_of(field, arrival.site_id) {
          is_change(fill, field, bloom.starts_at) and is_change(fill, field, bloom.ends_at)
        }
      }
    }
  }
}

proof fn hive_time_grows(fill: Fill, field: Field, from: Moment, start: Moment, end: Moment) {
  require is_steady(fill, field, start, end), from <= start <= end
  claim time_on_hives(fill, from, end)
    == time_on_hives(fill, from, start)
      + if was_on_a_hive(fill, start) { end.micros() - start.micros() } else { 0 }

  prove every time: Moment {
    if start <= time < end { was_on_a_hive(fill, time) == was_on_a_hive(fill, start) }
  } by {
    stays_on_hive(fill, field, start, end, time)
  }
}

proof fn source_time_grows(
  fill: Fill,
  field: Field,
  source: Source,
  from: Moment,
  start: Moment,
  end: Moment,
) {
  require is_steady(fill, field, start, end), from <= start <= end
  claim time_at(fill, field, source, from, end)
    == time_at(fill, field, source, from, start)
      + if was_earning(fill, field, source, start) { end.micros() - start.micros() } else { 0 }

  prove every time: Moment {
    if start <= time < end {
      was_earning(fill, field, source, time) == was_earning(fill, field, source, start)
    }
  } by {
    stays_at_source(fill, field, source, start, end, time)
  }
}

proof fn no_time_is_unknown(fill: Fill, field: Field, from: Moment, until: Moment) {
  require from < until, was_at_sites(fill, field, from, until)
  claim time_on_hives(fill, from, until) > 0
  claim time_at(fill, field, :unknown, from, until) == 0
}
