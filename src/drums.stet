// What's in each drum. Crews may look too, since they have to know which drums are held.
import error
import json { Json }
import sql { Row }
import server/db { Page, Tx }
import server/http
import server/verbs { Verbs }
import ./access { Bearer, Member }
import ./api { Estimating, Paging, Tag }
import ./blend { Source }
import ./drum { Drum, Review, Status }
import ./estimate
import ./flow { Flows }
import ./records
import ./shares { SourceShare }
import ./sites
import ./tank { Hold, Pour }

pub fn add_routes(edit router: http.Router<Bearer>) {
  router.query("GET /drums", list_drums)
  router.query("GET /drums/:tag", show_drum)
}

fn list_drums(_: Member, edit tx: Tx, paging: Paging, estimating: Estimating) -> Page<DrumView> {
  page = trace_page(edit tx, paging, estimating.is_on())
  site_names = sites.names(edit tx)
  Page { items: page.items.map(each => view(each, site_names)), next: page.next }
}

fn show_drum(_: Member, edit tx: Tx, tag: Tag, estimating: Estimating) -> DrumView {
  site_names = sites.names(edit tx)
  view(trace_one(edit tx, tag, estimating.is_on()), site_names)
}

data DrumView is Json {
  tag: Text,
  grams: Int,
  status: Status,
  sources: List<SourceShare>,
  extraction_ids: List<Int>,
  holds: List<Hold>,
  review: Review?,
  estimate: EstimateView?,
}

data EstimateView is Json { sources: List<SourceShare> }

fn view(traced: Drum, site_names: Map<Int, Text>) -> DrumView {
  claim result.sources.sum(share => share.grams) == result.grams
  claim result.grams == traced.pours.sum(pour => pour.honey.total)

  // Each source is shown under its own name, with all that was poured of it.
  claim every source: Source {
    shares.grams_shown(result.sources, source) == tank.grams_from(traced.pours, source)
  }

  claim shares.are_labeled(result.sources, site_names)

  // The owner is shown every hold.
  claim result.status.may_be_sold == traced.is_fit_to_sell()
  claim every pour in traced.pours {
    if pour.hold is some(hold) { result.holds.has(hold) }
  }

  // The estimate shows each source with all that was estimated of it.
  claim if traced.as_estimated() is some(estimated) {
    result.estimate is some(shown)
      and shown.sources.sum(share => share.grams) == estimated.pours.sum(pour => pour.honey.total)
      and shares.are_labeled(shown.sources, site_names)
      and every source: Source {
        shares.grams_shown(shown.sources, source) == tank.grams_from(estimated.pours, source)
      }
  }

  honey = traced.honey()
  DrumView {
    tag: traced.tag,
    grams: honey.total,
    status: traced.status(),
    sources: shares.listed(honey, site_names),
    extraction_ids: traced.pours.map(pour => pour.extraction_id),
    holds: traced.holds(),
    review: traced.last_review,
    estimate: traced.as_estimated()
      .map(estimated => EstimateView { sources: shares.listed(estimated.honey(), site_names) }),
  }
}

pub data Label is Row { id: Int, tag: Text }

// Fails with 404 if there's no such drum.
pub fn trace_one(edit tx: Tx, tag: Str, with_estimates: Bool = false) -> Drum {
  label = error.found(tx.one<Label>("select id, tag from {access.drums()} where tag = {tag}"))
  trace_all(edit tx, [label], with_estimates)[0]
}

pub fn trace_page(edit tx: Tx, paging: Paging, with_estimates: Bool = false) -> Page<Drum> {
  page = tx.page<Label>(access.drums(), "id", paging.page())
  Page { items: trace_all(edit tx, page.items, with_estimates), next: page.next }
}

// Each extraction is worked out once, however many of these drums it filled.
fn trace_all(edit tx: Tx, labels: [Label], with_estimates: Bool = false) -> List<Drum> {
  var by_id = Map.of(labels, label => (label.id, Drum { id: label.id, tag: label.tag }))
  extraction_ids = tx.all<Int>("""
    select distinct extraction_id from {access.pours()}
    where drum_id = any({by_id.keys()}) order by extraction_id
    """)
  each_pour(edit tx, extraction_ids, with_estimates, pour => {
    if edit by_id.get(pour.drum_id) is some(filled) { filled.pours.push(pour) }
  })

  for id, review in last_reviews(edit tx, by_id.keys()) { by_id[id].last_review = review }
  by_id.values()
}

// Only one extraction's pours are in memory at a time, since each can have thousands of shares.
pub fn each_pour(edit tx: Tx, extraction_ids: [Int], with_estimates: Bool, visit: fn(take Pour)) {
  flows: Flows? = if with_estimates { records.load_flows(edit tx, extraction_ids) } else { none }
  for id in extraction_ids {
    (extraction, field) =
      records.load(edit tx, id) else panic("the ids were read in this transaction")
    poured = if flows is some(sampled) {
      estimate.pours(extraction, field, sampled)
    } else {
      tank.pours(extraction, field)
    }

    for pour in take poured { visit(pour) }
  }
}

data DrumReview is Row { drum_id: Int, review: Review }

pub fn last_reviews(edit tx: Tx, drum_ids: [Int]) -> Map<Int, Review> {
  reviews = tx.all<DrumReview>("""
    select distinct on (drum_id) * from {access.reviews_to_read()}
    where drum_id = any({drum_ids}) order by drum_id, id desc
    """)
  Map.of(reviews, each => (each.drum_id, each.review))
}
