// Works out drums' statuses without tracing their shares.
import sql { Row }
import server/db { Tx }
import ./access
import ./drum { Status }
import ./drums { Label }
import ./fingerprint
import ./records
import ./tank { Extraction, Hold }

data Poured is Row { extraction_id: Int, at: Moment, drum_ids: List<Int> }

pub fn drums_that_are(edit tx: Tx, labels: [Label], is_wanted: fn(Status) -> Bool) -> List<Label> {
  status_by_id = by_drum(edit tx, labels.map(label => label.id))
  labels.filter(label => is_wanted(status_by_id[label.id]))
}

pub fn by_drum(edit tx: Tx, ids: [Int]) -> Map<Int, Status> {
  if ids.is_empty() { return Map() }
  var holds = Map.of(ids, id => (id, List<Hold>()))
  reviews = drums.last_reviews(edit tx, ids)
  extractions = tx.all<Poured>("""
    select extraction.id as extraction_id, extraction.at, array_agg(drum_id) as drum_ids
    from {access.pours()} join {access.extractions()} on extraction.id = pour.extraction_id
    where drum_id = any({ids}) group by extraction.id, extraction.at
    """)
  for Poured { extraction_id, at, drum_ids } in extractions {
    is_reviewed = drum_ids.any(id => {
      reviews.get(id) is some(review)
        and review.fingerprints.any(seen => fingerprint.names(seen, extraction_id))
    })

    hold = find_hold(edit tx, extraction_id, at, is_reviewed) else continue
    for id in drum_ids { holds[id].push(hold) }
  }

  Map.of(ids, id => (id, drum.status_of(holds[id], reviews.get(id))))
}

const boxes_at_a_time = 100

// All of an extraction's evidence may not fit in memory. Unless a review names the extraction, no
// fingerprint of it can match, so a hold on some of its boxes gives the same status as one on all.
fn find_hold(edit tx: Tx, id: Int, at: Moment, is_reviewed: Bool) -> Hold? {
  all_fills = records.load_fills(edit tx, id, at)
  for fills in all_fills.chunks(if is_reviewed { all_fills.size } else { boxes_at_a_time }) {
    field = records.load_syrup(edit tx, fills, until: at)
    if tank.hold_on(Extraction { id, at, fills, draws: [] }, field) is some(hold) { return hold }
  }

  none
}
