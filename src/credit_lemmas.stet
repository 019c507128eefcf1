// Lemmas for the claims on credit.
part of credit

// ## From one weighing to the next

spec fn measured_before(fill: Fill, weighings: [Weighing], at: Size) -> Moment? {
  if weighings.get(at - 1) is some(previous) { some(previous.at) } else { fill.emptied_at }
}

// What `weighed_honey` claims, once it has been through this many of the counted weighings.
spec fn is_right_so_far(
  honey: Blend,
  fill: Fill,
  field: Field,
  weighings: [Weighing],
  done: Size,
) -> Bool {
  done <= weighings.size
    and honey.total
      == (if done == 0 { 0 } else { max(weighings[done - 1].grams - fill.empty_grams, 0) })
    and (every source: Source {
      if honey.has(source) { could_earn(fill, field, source) }
    })
    and (every source: Source {
      every kept in weighings {
        if is_met_from(fill, field, source, kept.at) {
          honey.amount_of(source) <= max(honey.total - max(kept.grams - fill.empty_grams, 0), 0)
        }
      }
    })
    and if has_no_ties(fill, field) {
      is_credited(honey, fill, field, weighings[..done])
        and (if is_fully_recorded(fill, field) { honey.amount_of(:unknown) == 0 })
        and every kept in weighings {
          if done > 0 and is_just_back(fill, kept.at) {
            honey.amount_of(:unknown) >= kept.grams - fill.empty_grams
          }
        }
    }
}

proof fn a_gain_keeps_it_right(
  honey: Blend,
  before: Blend,
  earners: Earners,
  fill: Fill,
  field: Field,
  at: Size,
) {
  spec weighings = counted_weighings(fill)

  require at < weighings.size, is_right_so_far(before, fill, field, weighings, at)

  spec weighing = weighings[at]
  spec last_measured = measured_before(fill, weighings, at)

  require are_earners(earners, fill, field, last_measured, weighing.at)

  // These are what `Blend.reweigh` claims.
  require honey.total == max(weighing.grams - fill.empty_grams, 0)
  require every source: Source {
    blend.is_reweighed(
      honey.amount_of(source),
      source,
      before,
      honey.total,
      earners.part_of(source),
      earners.total,
    )
      and (if honey.has(source) {
        source is :unknown or earners.has(source) or before.has(source)
      })
      and if honey.total >= before.total and source is not :unknown {
        honey.amount_of(source) - before.amount_of(source)
          <= if earners.has(source) { honey.total - before.total } else { 0 }
      }
  }

  claim is_right_so_far(honey, fill, field, weighings, at + 1)

  recorded = weighings_in_order(fill)
  from = last_measured else weighing.at
  prove from <= weighing.at
  prove honey.total >= before.total
  prove every index, kept in weighings {
    if has_no_ties(fill, field) and is_just_back(fill, kept.at) { kept == weighings[0] }
  } by {
    prove recorded.has(recorded[0]) and recorded.has(recorded[index])
  }

  prove if has_no_ties(fill, field) and is_just_back(fill, weighing.at) { earners.total == 0 }

  prove every source: Source {
    every kept in weighings {
      if is_met_from(fill, field, source, kept.at) and earners.has(source) {
        kept.at < weighing.at and kept.honey_grams(fill.empty_grams) <= before.total
      }
    }
  }

  prove if has_no_ties(fill, field) { is_credited(honey, fill, field, weighings[..at + 1]) } by {
    if not is_just_back(fill, weighing.at) {
      prove earners.total == time_on_hives(fill.stays(), from, weighing.at)
      prove every source: Source {
        earners.part_of(source) == time_at(fill.stays(), field, source, from, weighing.at)
      }
    }
  }

  prove if has_no_ties(fill, field) and is_fully_recorded(fill, field) {
    honey.amount_of(:unknown) == 0
  } by {
    prove recorded.has(recorded[at])
    if last_measured is none {
      prove every other in fill.weighings {
        if is_of_fill(fill, other) { recorded.has(other) and weighing.at <= other.at }
      }
    } else if from == weighing.at {
      prove at > 0 and recorded.has(recorded[at - 1])
      prove honey.total == before.total
    } else {
      prove at == 0 or recorded.has(recorded[at - 1])
      prove was_measured(fill, from) and was_measured(fill, weighing.at)
      no_time_is_unknown(fill, field, from, weighing.at)
    }
  }
}

// Whether these earned what the box gained between those times.
spec fn are_earners(
  earners: Earners,
  fill: Fill,
  field: Field,
  last_measured: Moment?,
  until: Moment,
) -> Bool {
  from = last_measured else until
  (every source: Source {
    if earners.has(source) {
      any time: Moment {
        from <= time < until and stood_at(fill.stays(), field, source, time)
      }
    }
  })
    and if has_no_ties(fill, field) and from <= until {
      if fill.emptied_at == last_measured
          and time_on_hives(fill.stays(), from, until) <= 1h.micros() {
        earners.total == 0
      } else {
        earners.total == time_on_hives(fill.stays(), from, until) and every source: Source {
          earners.part_of(source) == time_at(fill.stays(), field, source, from, until)
        }
      }
    }
}

// ## It's enough to look at a box just when a swap, a move or a bloom may change its source

spec fn is_change(stays: Stays, field: Field, time: Moment) -> Bool {
  any placement in stays.placements {
    placement.at == time
      or (placement.hive is some(hive) and any arrival in arrivals_of(field, hive) {
        arrival.at == time or any bloom in blooms_of(field, arrival.site_id) {
          bloom.starts_at == time or bloom.ends_at == time
        }
      })
  }
}

spec fn is_steady(stays: Stays, field: Field, start: Moment, end: Moment) -> Bool {
  every time: Moment {
    if start < time < end { not is_change(stays, field, time) }
  }
}

proof fn stays_on_hive(stays: Stays, field: Field, start: Moment, end: Moment, time: Moment) {
  require is_steady(stays, field, start, end), start <= time < end
  claim was_on_a_hive(stays, time) == was_on_a_hive(stays, start)

  prove every placement in stays.placements { is_change(stays, field, placement.at) }
}

proof fn stays_at_source(
  stays: Stays,
  field: Field,
  source: Source,
  start: Moment,
  end: Moment,
  time: Moment,
) {
  require is_steady(stays, field, start, end), start <= time < end
  claim was_earning(stays, field, source, time) == was_earning(stays, field, source, start)

  prove every placement in stays.placements { is_change(stays, field, placement.at) }

  prove every placement in stays.placements {
    if placement.hive is some(hive) {
      was_foraging(field, hive, source, time) == was_foraging(field, hive, source, start)
    }
  } by {
    if placement.hive is some(hive) {
      prove every arrival in arrivals_of(field, hive) { is_change(stays, field, arrival.at) }
      prove every arrival in arrivals_of(field, hive) {
        every bloom in blooms_of(field, arrival.site_id) {
          is_change(stays, field, bloom.starts_at) and is_change(stays, field, bloom.ends_at)
        }
      }
    }
  }
}

proof fn hive_time_grows(stays: Stays, field: Field, from: Moment, start: Moment, end: Moment) {
  require is_steady(stays, field, start, end), from <= start <= end
  claim time_on_hives(stays, from, end)
    == time_on_hives(stays, from, start)
      + if was_on_a_hive(stays, start) { end.micros() - start.micros() } else { 0 }

  prove every time: Moment {
    if start <= time < end { was_on_a_hive(stays, time) == was_on_a_hive(stays, start) }
  } by {
    stays_on_hive(stays, field, start, end, time)
  }
}

proof fn source_time_grows(
  stays: Stays,
  field: Field,
  source: Source,
  from: Moment,
  start: Moment,
  end: Moment,
) {
  require is_steady(stays, field, start, end), from <= start <= end
  claim time_at(stays, field, source, from, end)
    == time_at(stays, field, source, from, start)
      + if was_earning(stays, field, source, start) { end.micros() - start.micros() } else { 0 }

  prove every time: Moment {
    if start <= time < end {
      was_earning(stays, field, source, time) == was_earning(stays, field, source, start)
    }
  } by {
    stays_at_source(stays, field, source, start, end, time)
  }
}

proof fn no_time_is_unknown(fill: Fill, field: Field, from: Moment, until: Moment) {
  require from < until, was_at_sites(fill, field, from, until)
  claim time_on_hives(fill.stays(), from, until) > 0
  claim time_at(fill.stays(), field, :unknown, from, until) == 0
}
