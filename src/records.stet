// Loads the records that bear on an extraction. No share or hold is ever stored, so a record that
// arrives late or is erased shows in the very next reply.
import sql { Row }
import server/db { Tx }
import ./access
import ./field_records
import ./history { Field, Fill, Placement, Weighing }
import ./tank { Draw, Extraction }

pub fn load(edit tx: Tx, extraction_id: Int) -> (Extraction, Field)? {
  at = try tx.one<Moment>("select at from {access.extractions()} where id = {extraction_id}")
  draws = tx.all<Draw>("""
    select drum_id, grams from {access.pours()}
    where extraction_id = {extraction_id} order by drum_id
    """)
  fills = with_weighings(edit tx, load_fills(edit tx, extraction_id, at), until: at)
  field = load_field(edit tx, fills, until: at)
  (Extraction { id: extraction_id, at, fills, draws }, field)
}

data FillRow is Row { box: Text, empty_grams: Int, emptied_at: Moment?, cleared_at: Moment? }
data BoxPlacement is Row { box: Text, placement: Placement }

// Leaves out the weighings, which don't bear on a hold.
pub fn load_fills(edit tx: Tx, extraction_id: Int, at: Moment) -> List<Fill> {
  // A box that goes on a hive at the instant of an extraction goes on just after it.
  boxes = tx.all<FillRow>("""
    select box.tag as box, box.empty_grams,
      (select max(earlier.at) from {access.extracted_boxes()} earlier
        where earlier.box = box.tag and earlier.at < {at}) as emptied_at,
      (select max(earlier.at) from {access.extracted_boxes()} earlier
        where earlier.box = box.tag and earlier.at <= (
          select max(put_on.at) from {access.placements()} put_on
          where put_on.box = box.tag and put_on.hive is not null and put_on.at < {at})) as cleared_at
    from {access.extracted_boxes()} join {access.boxes()} on box.tag = extracted_box.box
    where extraction_id = {extraction_id} order by box.tag
    """)
  (tags, cleared) = (boxes.map(each => each.box), boxes.map(each => each.cleared_at))

  // These begin with the placement that was current when the box was last cleared.
  placements = tx.all<BoxPlacement>("""
    select placement.box, placement.at, placement.hive
    from unnest({tags}::text[], {cleared}::timestamptz[]) as fill (box, cleared_at)
    join {access.placements()} on placement.box = fill.box
    where placement.at <= {at} and placement.at >= coalesce(
      (select max(earlier.at) from {access.placements()} earlier
        where earlier.box = fill.box and earlier.at <= fill.cleared_at),
      '-infinity')
    order by placement.at
    """)

  var fills = Map<Text, Fill>()
  for FillRow { box, empty_grams, emptied_at, cleared_at } in boxes {
    fills[box] = Fill { box, empty_grams, emptied_at, cleared_at, extracted_at: at }
  }

  for each in placements { fills[each.box].placements.push(each.placement) }
  fills.values()
}

data BoxWeighing is Row { box: Text, weighing: Weighing }

fn with_weighings(edit tx: Tx, fills: [Fill], until: Moment) -> List<Fill> {
  (tags, emptied) = (fills.map(fill => fill.box), fills.map(fill => fill.emptied_at))
  weighings = tx.all<BoxWeighing>("""
    select weighing.box, weighing.at, weighing.grams
    from unnest({tags}::text[], {emptied}::timestamptz[]) as fill (box, emptied_at)
    join {access.weighings()} on weighing.box = fill.box
    where weighing.at <= {until} and weighing.at > coalesce(fill.emptied_at, '-infinity')
    """)

  var by_box = Map.of(fills, fill => (fill.box, fill))
  for each in weighings { by_box[each.box].weighings.push(each.weighing) }
  by_box.values()
}

fn load_field(edit tx: Tx, fills: [Fill], until: Moment) -> Field {
  (hives, since) = hives_of(fills, until)
  arrivals_by_hive = field_records.load_arrivals(edit tx, hives, since, until)
  var site_ids = Set<Int>()
  for _, arrivals in arrivals_by_hive {
    for arrival in arrivals { site_ids.add(arrival.site_id) }
  }

  Field {
    arrivals_by_hive,
    syrup_by_hive: field_records.load_syrup(edit tx, hives, since, until),
    blooms_by_site: field_records.load_blooms(edit tx, site_ids.keys(), since, until),
  }
}

// A field with just the syrup feedings, which is all that a hold needs of it.
pub fn load_syrup(edit tx: Tx, fills: [Fill], until: Moment) -> Field {
  (hives, since) = hives_of(fills, until)
  Field { syrup_by_hive: field_records.load_syrup(edit tx, hives, since, until) }
}

// The hives that these boxes were on, and when the first of them went on.
fn hives_of(fills: [Fill], until: Moment) -> (List<Text>, Moment) {
  var hives = Set<Text>(), since = until
  for fill in fills {
    for placement in fill.placements {
      hives.add(placement.hive else continue)
      since = min(since, placement.at)
    }
  }

  (hives.keys(), since)
}
