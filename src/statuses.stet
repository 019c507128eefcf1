// Finds drums' holds for `Drum.status_given`, where tracing the drums whole would take too much
// time or memory.
import sql { Row }
import server/db { Tx }
import ./access
import ./drum { Drum, Status }
import ./fingerprint
import ./records
import ./tank { Extraction, Hold, Pour }
import ./tracing { Label }

pub fn drums_that_are(edit tx: Tx, labels: [Label], is_wanted: fn(Status) -> Bool) -> List<Label> {
  status_by_id = judge(edit tx, labels)
  labels.filter(label => is_wanted(status_by_id[label.id]))
}

data FilledDrum is Row { label: Label, is_topped_up: Bool }

// As `tracing.each_pour`, with the status of each pour's drum.
pub fn each_pour(
  edit tx: Tx,
  extraction_ids: [Int],
  with_estimates: Bool,
  visit: fn(Pour, Status),
) {
  filled = tx.all<FilledDrum>("""
    select drum.id, drum.tag, count(*) > 1 as is_topped_up
    from {access.drums()} join {access.pours()} on pour.drum_id = drum.id
    group by drum.id, drum.tag having bool_or(extraction_id = any({extraction_ids}))
    """)

  // Any of a drum's pours can hold it, even one from an extraction that isn't listed. So a drum
  // that has several is judged first. Any other is whole as soon as its one pour has been traced.
  topped_up = judge(edit tx, filled.filter(each => each.is_topped_up).map(each => each.label))
  others = filled.filter(each => not each.is_topped_up).map(each => each.label)
  untraced = tracing.untraced_drums(edit tx, others)
  tracing.each_pour(edit tx, extraction_ids, with_estimates, pour => {
    if topped_up.get(pour.drum_id) is some(status) { return visit(pour, status) }
    whole = Drum { ..untraced[pour.drum_id], pours: [pour] }
    visit(whole.pours[0], whole.status())
  })
}

data ExtractionIntoDrums is Row { id: Int, at: Moment, drum_ids: List<Int> }

// Returns the drums' statuses by their ids, and traces no shares.
fn judge(edit tx: Tx, labels: [Label]) -> Map<Int, Status> {
  if labels.is_empty() { return Map() }
  drums = tracing.untraced_drums(edit tx, labels)
  extractions = tx.all<ExtractionIntoDrums>("""
    select extraction.id, extraction.at, array_agg(drum_id) as drum_ids
    from {access.pours()} join {access.extractions()} on extraction.id = pour.extraction_id
    where drum_id = any({drums.keys()}) group by extraction.id, extraction.at
    """)

  var holds = Map.of(labels, label => (label.id, List<Hold>()))
  for ExtractionIntoDrums { id, at, drum_ids } in extractions {
    is_reviewed = drum_ids.any(drum_id => {
      drums[drum_id].last_review is some(review)
        and review.fingerprints.any(seen => fingerprint.names(seen, id))
    })

    hold = find_hold(edit tx, id, at, is_reviewed) else continue
    for drum_id in drum_ids { holds[drum_id].push(hold) }
  }

  Map.of(labels, label => (label.id, drums[label.id].status_given(holds[label.id])))
}

const boxes_at_a_time = 100

// All of an extraction's evidence may not fit in memory. Unless a review names the extraction, no
// fingerprint of it can match, so a hold on some of its boxes gives the same status as one on all.
fn find_hold(edit tx: Tx, id: Int, at: Moment, is_reviewed: Bool) -> Hold? {
  all_fills = records.load_fills(edit tx, id, at)
  for fills in all_fills.chunks(if is_reviewed { all_fills.size } else { boxes_at_a_time }) {
    field = records.load_syrup(edit tx, fills, until: at)
    if tank.hold_on(Extraction { id, at, fills, draws: [] }, field) is some(hold) { return hold }
  }

  none
}
