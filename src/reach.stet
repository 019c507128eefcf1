// Finds the drums that a late record or an erasure could make saleable.
import server/db { Tx }
import ./access
import ./feedings
import ./tracing { Label }

// A record that bears on holds, and the time from which it does.
pub data Record { kind: Kind, at: Moment }

// A swap bears on the same drums whether it's added or erased.
pub type Kind =
  | swap(boxes: List<Text>)
  | extraction(boxes: List<Text>)
  | erased_extraction
  | feeding
  | feeding_end(feeding_id: Int)
  | erased_feeding(feeding_id: Int)

// This may find too many, but never too few.
pub fn drums_in_reach(edit tx: Tx, record: Record) -> List<Label> {
  boxes = match record.kind {
    :swap(boxes) | :extraction(boxes) => boxes
    :feeding_end(id) | :erased_feeding(id) => boxes_on_fed_hives(edit tx, id)
    :feeding => return []  // It only adds evidence, with an id that no release has seen.

    // A crew may only erase one whose drums are clear, and that has no syrup to pass on.
    :erased_extraction => return []
  }

  // An extraction changes a later one's evidence only if the box was refilled in between.
  needs_refill = record.kind is :extraction(_)
  tx.all<Label>("""
    select distinct drum.id, drum.tag
    from {access.drums()} join {access.pours()} on pour.drum_id = drum.id
    where pour.extraction_id in (
      select later.extraction_id from {access.extracted_boxes()} later
      where later.box = any({boxes}) and later.at >= {record.at}
        and (not {needs_refill} or exists (
          select 1 from {access.placements()} put_on
          where put_on.box = later.box and put_on.hive is not null
            and put_on.at >= {record.at} and put_on.at < later.at)))
    order by drum.id
    """)
}

fn boxes_on_fed_hives(edit tx: Tx, feeding_id: Int) -> List<Text> {
  tx.all<Text>("""
    select distinct placement.box from {access.feedings()}
    join {access.fed_hives()} on fed_hive.feeding_id = feeding.id
    join {access.placements()} on placement.hive = fed_hive.hive
    where feeding.id = {feeding_id} and feed = {feedings.Feed.syrup}
    """)
}
