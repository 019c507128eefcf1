// What's in each drum. Crews may look too, since they have to know which drums are held.
import json { Json }
import server/db { Page, Tx }
import server/http
import server/verbs { Verbs }
import ./access { Bearer, Member }
import ./api { Estimating, Paging, Tag }
import ./blend { Source }
import ./drum { Drum, Review, Status }
import ./shares { SourceShare }
import ./sites
import ./tank { Hold }
import ./tracing

pub fn add_routes(edit router: http.Router<Bearer>) {
  router.query("GET /drums", list_drums)
  router.query("GET /drums/:tag", show_drum)
}

fn list_drums(_: Member, edit tx: Tx, paging: Paging, estimating: Estimating) -> Page<DrumView> {
  page = tracing.page_of_drums(edit tx, paging, estimating.is_on())
  site_names = sites.names(edit tx)
  Page { items: page.items.map(each => view(each, site_names)), next: page.next }
}

fn show_drum(_: Member, edit tx: Tx, tag: Tag, estimating: Estimating) -> DrumView {
  site_names = sites.names(edit tx)
  view(tracing.one_drum(edit tx, tag, estimating.is_on()), site_names)
}

data DrumView is Json {
  tag: Text,
  grams: Int,
  status: Status,
  sources: List<SourceShare>,
  extraction_ids: List<Int>,
  holds: List<Hold>,
  review: Review?,
  estimate: EstimateView?,
}

data EstimateView is Json { sources: List<SourceShare> }

fn view(traced: Drum, site_names: Map<Int, Text>) -> DrumView {
  claim result.sources.sum(share => share.grams) == result.grams
  claim result.grams == traced.pours.sum(pour => pour.honey.total)

  // Each source is shown under its own name, with all that was poured of it.
  claim every source: Source {
    shares.grams_shown(result.sources, source) == tank.grams_from(traced.pours, source)
  }

  claim shares.are_labeled(result.sources, site_names)

  // The owner is shown every hold.
  claim result.status.may_be_sold == traced.is_fit_to_sell()
  claim every pour in traced.pours {
    if pour.hold is some(hold) { result.holds.has(hold) }
  }

  // The estimate shows each source with all that was estimated of it.
  claim if traced.as_estimated() is some(estimated) {
    result.estimate is some(shown)
      and shown.sources.sum(share => share.grams) == estimated.pours.sum(pour => pour.honey.total)
      and shares.are_labeled(shown.sources, site_names)
      and every source: Source {
        shares.grams_shown(shown.sources, source) == tank.grams_from(estimated.pours, source)
      }
  }

  honey = traced.honey()
  DrumView {
    tag: traced.tag,
    grams: honey.total,
    status: traced.status(),
    sources: shares.listed(honey, site_names),
    extraction_ids: traced.pours.map(pour => pour.extraction_id),
    holds: traced.holds(),
    review: traced.last_review,
    estimate: traced.as_estimated()
      .map(estimated => EstimateView { sources: shares.listed(estimated.honey(), site_names) }),
  }
}
