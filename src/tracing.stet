// Traces drums' honey back to its sources, from the records as they stand.
import error
import sql { Row }
import server/db { Page, Tx }
import ./access
import ./api { Paging }
import ./drum { Drum, Review }
import ./estimate
import ./flow { Flows }
import ./records
import ./samples
import ./tank { Pour }

pub data Label is Row { id: Int, tag: Text }

// Fails with 404 if there's no such drum.
pub fn one_drum(edit tx: Tx, tag: Str, with_estimates: Bool = false) -> Drum {
  label = error.found(tx.one<Label>("select id, tag from {access.drums()} where tag = {tag}"))
  trace_all(edit tx, [label], with_estimates)[0]
}

pub fn page_of_drums(edit tx: Tx, paging: Paging, with_estimates: Bool) -> Page<Drum> {
  page = tx.page<Label>(access.drums(), "id", paging.page())
  Page { items: trace_all(edit tx, page.items, with_estimates), next: page.next }
}

// Each extraction is worked out once, however many of these drums it filled.
fn trace_all(edit tx: Tx, labels: [Label], with_estimates: Bool) -> List<Drum> {
  var by_id = untraced_drums(edit tx, labels)
  extraction_ids = tx.all<Int>("""
    select distinct extraction_id from {access.pours()}
    where drum_id = any({by_id.keys()}) order by extraction_id
    """)
  each_pour(edit tx, extraction_ids, with_estimates, pour => {
    if edit by_id.get(pour.drum_id) is some(filled) { filled.pours.push(pour) }
  })

  by_id.values()
}

data DrumReview is Row { drum_id: Int, review: Review }

// Returns the drums by their ids, with their last reviews and none of their pours yet.
pub fn untraced_drums(edit tx: Tx, labels: [Label]) -> Map<Int, Drum> {
  var by_id = Map.of(labels, label => (label.id, Drum { id: label.id, tag: label.tag }))
  reviews = tx.all<DrumReview>("""
    select distinct on (drum_id) * from {access.reviews_to_read()}
    where drum_id = any({by_id.keys()}) order by drum_id, id desc
    """)
  for each in take reviews { by_id[each.drum_id].last_review = each.review }
  by_id
}

// Only one extraction's pours are in memory at a time, since each can have thousands of shares.
pub fn each_pour(edit tx: Tx, extraction_ids: [Int], with_estimates: Bool, visit: fn(take Pour)) {
  flows: Flows? = if with_estimates { samples.load_flows(edit tx, extraction_ids) } else { none }
  for id in extraction_ids {
    (extraction, field) =
      records.load(edit tx, id) else panic("the ids were read in this transaction")
    poured = if flows is some(sampled) {
      estimate.pours(extraction, field, sampled)
    } else {
      tank.pours(extraction, field)
    }

    for pour in take poured { visit(pour) }
  }
}
