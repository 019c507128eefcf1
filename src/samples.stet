// Loads the weighed boxes that an estimate is made from.
import sql { Row }
import server/db { Tx }
import server/row
import ./access
import ./field_records
import ./flow { Flows, Reading, Span }
import ./history { Field, Placement, Weighing }

data Window is Row { since: Moment?, until: Moment? }

// All the samples' records at once may not fit in memory.
const spans_at_a_time = 500

// The flows are only right for the time that these extractions' boxes were being filled.
pub fn load_flows(edit tx: Tx, extraction_ids: [Int]) -> Flows {
  window = row.required(tx.one<Window>("""
    select min(placement.at) as since, max(wanted.last_at) as until
    from (
      select box, min(at) as first_at, max(at) as last_at from {access.extracted_boxes()}
      where extraction_id = any({extraction_ids}) group by box) wanted
    join {access.placements()} on placement.box = wanted.box
    where placement.hive is not null and placement.at < wanted.last_at and placement.at >= coalesce(
      (select max(earlier.at) from {access.extracted_boxes()} earlier
        where earlier.box = wanted.box and earlier.at < wanted.first_at),
      '-infinity')
    """))
  Window { since: some(since), until: some(until) } = window else return Flows([])

  var readings = List<Reading>()
  for measured in load_measured(edit tx, since, until).chunks(spans_at_a_time) {
    spans = load_spans(edit tx, measured)
    field = load_field(edit tx, spans)
    for span in spans { readings.append(flow.readings(span, field)) }
  }

  Flows(readings)
}

data Measured is Row {
  box: Text,
  empty_grams: Int,
  emptied_at: Moment?,
  start_at: Moment,
  start_grams: Int,
  end: Weighing,
}

// Every box's measured spans that reach into that time, in the order that they start. A span starts
// at the previous weighing, or with the empty box if it has been extracted since.
fn load_measured(edit tx: Tx, since: Moment, until: Moment) -> List<Measured> {
  tx.all<Measured>("""
    select weighed.box, box.empty_grams, emptied_at, at, grams,
      greatest(previous_at, emptied_at) as start_at,
      case when previous_at > coalesce(emptied_at, '-infinity') then previous_grams
        else box.empty_grams end as start_grams
    from {as_counted(weighings_after(since, until))} weighed
    join {access.boxes()} on box.tag = weighed.box
    where greatest(previous_at, emptied_at) < {until} order by start_at
    """)
}

// A weighing, with the box's last extraction and last weighing before it.
data Weighed is Row {
  box: Text,
  at: Moment,
  grams: Int,
  emptied_at: Moment?,
  previous_at: Moment?,
  previous_grams: Int?,
}

// Each weighing counts as no heavier than the lightest after it in the same fill, as it does for
// shares in `credit.counted_weighings`. So no span is a loss.
fn as_counted(recorded: sql.Rows<Weighed>) -> sql.Rows<Weighed> {
  """
    select box, at, emptied_at, previous_at, min(grams) over this_and_later as grams,
      least(previous_grams, min(grams) over this_and_later) as previous_grams
    from {recorded} recorded
    window this_and_later as (partition by box, emptied_at order by at desc)
    """
}

// Each box's weighings after `since`, as they were recorded. They go on past `until` to the end of
// that fill, since the later ones can show a loss. One at the instant of an extraction comes just
// before it.
fn weighings_after(since: Moment, until: Moment) -> sql.Rows<Weighed> {
  """
    select paired.box, paired.at, grams, emptied.at as emptied_at, previous_at, previous_grams
    from (
      select box, at, grams,
        lag(at) over in_order as previous_at, lag(grams) over in_order as previous_grams
      from {access.weighings()} window in_order as (partition by box order by at)) paired
    cross join lateral (
      select max(earlier.at) as at from {access.extracted_boxes()} earlier
      where earlier.box = paired.box and earlier.at < paired.at) emptied
    where paired.at > {since} and not exists (
      select 1 from {access.extracted_boxes()} later
      where later.box = paired.box and later.at >= {until} and later.at < paired.at)
    """
}

data SpanPlacement is Row { number: Int, placement: Placement }

fn load_spans(edit tx: Tx, measured: [Measured]) -> List<Span> {
  tags = measured.map(each => each.box)
  (starts, ends) = (measured.map(each => each.start_at), measured.map(each => each.end.at))

  // These begin before the span does, since a box can meet syrup at the instant that it comes off.
  placements = tx.all<SpanPlacement>("""
    select span.number, placement.at, placement.hive
    from unnest({tags}::text[], {starts}::timestamptz[], {ends}::timestamptz[])
      with ordinality as span (box, start_at, end_at, number)
    join {access.placements()} on placement.box = span.box
    where placement.at <= span.end_at and placement.at >= coalesce(
      (select max(earlier.at) from {access.placements()} earlier
        where earlier.box = span.box and earlier.at < span.start_at),
      '-infinity')
    """)

  var spans = measured.map(each => Span {
    start: Weighing { at: each.start_at, grams: each.start_grams },
    end: each.end,
    empty_grams: each.empty_grams,
    emptied_at: each.emptied_at,
  })

  for each in placements { spans[each.number - 1].placements.push(each.placement) }
  spans
}

// The field has no blooms, which don't bear on a site's flow. The spans are in the order that they
// start.
fn load_field(edit tx: Tx, spans: [Span]) -> Field {
  since = spans[0].start.at
  until = spans.map(span => span.end.at).max() else panic("there's a first span")
  hives = Set.of(spans.flat_map(span => span.placements.filter_map(each => each.hive))).keys()
  Field {
    arrivals_by_hive: field_records.load_arrivals(edit tx, hives, since, until),
    syrup_by_hive: field_records.load_syrup(edit tx, hives, since, until),
  }
}
