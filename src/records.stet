// Loads the records that bear on an extraction. No share or hold is ever stored, so a record that
// arrives late or is erased shows in the very next reply.
import sql { Row }
import server/db { Tx }
import server/row
import ./access
import ./feedings { Feed }
import ./flow { Flows, Reading, Span }
import ./history { Arrival, Bloom, Feeding, Field, Fill, Placement, Weighing }
import ./tank { Draw, Extraction }

pub fn load(edit tx: Tx, extraction_id: Int) -> (Extraction, Field)? {
  at = try tx.one<Moment>("select at from {access.extractions()} where id = {extraction_id}")
  draws = tx.all<Draw>("""
    select drum_id, grams from {access.pours()}
    where extraction_id = {extraction_id} order by drum_id
    """)
  fills = with_weighings(edit tx, load_fills(edit tx, extraction_id, at), until: at)
  field = load_field(edit tx, fills, until: at)
  (Extraction { id: extraction_id, at, fills, draws }, field)
}

data ExtractedBox is Row { box: Text, empty_grams: Int, emptied_at: Moment?, cleared_at: Moment? }
data BoxPlacement is Row { box: Text, placement: Placement }

// Leaves out the weighings, which don't bear on a hold.
pub fn load_fills(edit tx: Tx, extraction_id: Int, at: Moment) -> List<Fill> {
  // A box that goes on a hive at the instant of an extraction goes on just after it.
  boxes = tx.all<ExtractedBox>("""
    select box.tag as box, box.empty_grams,
      (select max(earlier.at) from {access.extracted_boxes()} earlier
        where earlier.box = box.tag and earlier.at < {at}) as emptied_at,
      (select max(earlier.at) from {access.extracted_boxes()} earlier
        where earlier.box = box.tag and earlier.at <= (
          select max(put_on.at) from {access.placements()} put_on
          where put_on.box = box.tag and put_on.hive is not null and put_on.at < {at})) as cleared_at
    from {access.extracted_boxes()} join {access.boxes()} on box.tag = extracted_box.box
    where extraction_id = {extraction_id} order by box.tag
    """)
  (tags, cleared) = (boxes.map(each => each.box), boxes.map(each => each.cleared_at))

  // These begin with the placement that was current when the box was last cleared.
  placements = tx.all<BoxPlacement>("""
    select placement.box, placement.at, placement.hive
    from unnest({tags}::text[], {cleared}::timestamptz[]) as fill (box, cleared_at)
    join {access.placements()} on placement.box = fill.box
    where placement.at <= {at} and placement.at >= coalesce(
      (select max(earlier.at) from {access.placements()} earlier
        where earlier.box = fill.box and earlier.at <= fill.cleared_at),
      '-infinity')
    order by placement.at
    """)

  var fills = Map<Text, Fill>()
  for ExtractedBox { box, empty_grams, emptied_at, cleared_at } in boxes {
    fills[box] = Fill { box, empty_grams, emptied_at, cleared_at, extracted_at: at }
  }

  for each in placements { fills[each.box].placements.push(each.placement) }
  fills.values()
}

data BoxWeighing is Row { box: Text, weighing: Weighing }

fn with_weighings(edit tx: Tx, fills: [Fill], until: Moment) -> List<Fill> {
  (tags, emptied) = (fills.map(fill => fill.box), fills.map(fill => fill.emptied_at))
  weighings = tx.all<BoxWeighing>("""
    select weighing.box, weighing.at, weighing.grams
    from unnest({tags}::text[], {emptied}::timestamptz[]) as fill (box, emptied_at)
    join {access.weighings()} on weighing.box = fill.box
    where weighing.at <= {until} and weighing.at > coalesce(fill.emptied_at, '-infinity')
    """)

  var by_box = Map.of(fills, fill => (fill.box, fill))
  for each in weighings { by_box[each.box].weighings.push(each.weighing) }
  by_box.values()
}

data HiveArrival is Row { hive: Text, arrival: Arrival }
data SiteBloom is Row { site_id: Int, bloom: Bloom }

fn load_field(edit tx: Tx, fills: [Fill], until: Moment) -> Field {
  (hives, since) = hives_of(fills, until)
  var field = load_hives(edit tx, hives, since, until)
  var site_ids = Set<Int>()
  for _, arrivals in field.arrivals_by_hive {
    for arrival in arrivals { site_ids.add(arrival.site_id) }
  }

  blooms = tx.all<SiteBloom>("""
    select site_id, flower, starts_at, ends_at from {access.blooms()}
    where site_id = any({site_ids.keys()}) and starts_at <= {until} and ends_at >= {since}
    """)
  for each in blooms {
    field.blooms_by_site.get_or_insert(each.site_id, []).push(each.bloom)
  }

  field
}

// A field with no blooms, which don't bear on a site's flow.
fn load_hives(edit tx: Tx, hives: [Text], since: Moment, until: Moment) -> Field {
  // These begin with the arrival that was current at `since`.
  arrivals = tx.all<HiveArrival>("""
    select arrival.hive, arrival.at, move.site_id
    from unnest({hives}::text[]) as wanted (hive)
    join {access.arrivals()} on arrival.hive = wanted.hive
    join {access.moves()} on move.id = arrival.move_id
    where arrival.at <= {until} and arrival.at >= coalesce(
      (select max(earlier.at) from {access.arrivals()} earlier
        where earlier.hive = wanted.hive and earlier.at <= {since}),
      '-infinity')
    """)

  var field = load_feedings(edit tx, hives, since, until)
  for each in arrivals {
    field.arrivals_by_hive.get_or_insert(each.hive, []).push(each.arrival)
  }

  field
}

data HiveFeeding is Row { hive: Text, feeding: Feeding }

// A field with just the feedings, which is all that a hold needs of it.
pub fn load_syrup(edit tx: Tx, fills: [Fill], until: Moment) -> Field {
  (hives, since) = hives_of(fills, until)
  load_feedings(edit tx, hives, since, until)
}

fn load_feedings(edit tx: Tx, hives: [Text], since: Moment, until: Moment) -> Field {
  syrup = tx.all<HiveFeeding>("""
    select fed_hive.hive, feeding.id, feeding.starts_at, feeding.ends_at
    from {access.fed_hives()} join {access.feedings()} on feeding.id = fed_hive.feeding_id
    where fed_hive.hive = any({hives}) and feed = {Feed.syrup}
      and starts_at <= {until} and (ends_at is null or ends_at >= {since})
    order by feeding.id
    """)

  var field = Field {}
  for each in syrup {
    field.syrup_by_hive.get_or_insert(each.hive, []).push(each.feeding)
  }

  field
}

// The hives that these boxes were on, and when the first of them went on.
fn hives_of(fills: [Fill], until: Moment) -> (List<Text>, Moment) {
  var hives = Set<Text>(), since = until
  for fill in fills {
    for placement in fill.placements {
      hives.add(placement.hive else continue)
      since = min(since, placement.at)
    }
  }

  (hives.keys(), since)
}

// ## Samples

data Window is Row { since: Moment?, until: Moment? }

// All the samples' records at once may not fit in memory.
const spans_at_a_time = 500

// The flows are only right for the time that these extractions' boxes were being filled.
pub fn load_flows(edit tx: Tx, extraction_ids: [Int]) -> Flows {
  window = row.required(tx.one<Window>("""
    select min(placement.at) as since, max(wanted.last_at) as until
    from (
      select box, min(at) as first_at, max(at) as last_at from {access.extracted_boxes()}
      where extraction_id = any({extraction_ids}) group by box) wanted
    join {access.placements()} on placement.box = wanted.box
    where placement.hive is not null and placement.at < wanted.last_at and placement.at >= coalesce(
      (select max(earlier.at) from {access.extracted_boxes()} earlier
        where earlier.box = wanted.box and earlier.at < wanted.first_at),
      '-infinity')
    """))
  Window { since: some(since), until: some(until) } = window else return Flows([])

  var readings = List<Reading>()
  for measured in load_measured(edit tx, since, until).chunks(spans_at_a_time) {
    spans = with_placements(edit tx, measured)
    last_end = spans.map(span => span.end.at).max() else panic("no chunk is empty")
    (hives, _) = hives_of(spans.map(span => span.fill), last_end)
    field = load_hives(edit tx, hives, since: spans[0].start.at, until: last_end)
    for span in spans { readings.append(flow.readings(span, field)) }
  }

  Flows(readings)
}

data Measured is Row {
  box: Text,
  empty_grams: Int,
  emptied_at: Moment?,
  start_at: Moment,
  start_grams: Int,
  end: Weighing,
}

// Every box's measured spans that reach into that time, in the order that they start.
fn load_measured(edit tx: Tx, since: Moment, until: Moment) -> List<Measured> {
  // A weighing at the instant of an extraction comes just before it. As for shares, a span's end
  // counts as no heavier than the rest of its fill's weighings, even those after `until`.
  tx.all<Measured>("""
    select * from (
      select weighed.box, box.empty_grams, emptied.at as emptied_at, weighed.at,
        min(weighed.grams)
          over (partition by weighed.box, emptied.at order by weighed.at desc) as grams,
        greatest(previous_at, emptied.at) as start_at,
        case when previous_at > coalesce(emptied.at, '-infinity') then previous_grams
          else box.empty_grams end as start_grams
      from (
        select box, at, grams,
          lag(at) over in_order as previous_at, lag(grams) over in_order as previous_grams
        from {access.weighings()} window in_order as (partition by box order by at)) weighed
      join {access.boxes()} on box.tag = weighed.box
      cross join lateral (
        select max(earlier.at) as at from {access.extracted_boxes()} earlier
        where earlier.box = weighed.box and earlier.at < weighed.at) emptied
      where weighed.at > {since} and not exists (
        select 1 from {access.extracted_boxes()} later
        where later.box = weighed.box and later.at >= {until} and later.at < weighed.at)) span
    where start_at < {until} order by start_at
    """)
}

data SpanPlacement is Row { number: Int, placement: Placement }

fn with_placements(edit tx: Tx, measured: [Measured]) -> List<Span> {
  tags = measured.map(each => each.box)
  (starts, ends) = (measured.map(each => each.start_at), measured.map(each => each.end.at))

  // These begin before the span does, since a box can meet syrup at the instant that it comes off.
  placements = tx.all<SpanPlacement>("""
    select span.number, placement.at, placement.hive
    from unnest({tags}::text[], {starts}::timestamptz[], {ends}::timestamptz[])
      with ordinality as span (box, start_at, end_at, number)
    join {access.placements()} on placement.box = span.box
    where placement.at <= span.end_at and placement.at >= coalesce(
      (select max(earlier.at) from {access.placements()} earlier
        where earlier.box = span.box and earlier.at < span.start_at),
      '-infinity')
    """)

  var spans = measured.map(each => {
    Measured { box, empty_grams, emptied_at, start_at, start_grams, end } = each
    fill = Fill { box, empty_grams, emptied_at, cleared_at: none, extracted_at: end.at }
    Span { fill, start: Weighing { at: start_at, grams: start_grams }, end }
  })

  for each in placements { spans[each.number - 1].fill.placements.push(each.placement) }
  spans
}
