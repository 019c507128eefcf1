// The owner's report on which sites repaid the trip.
import error
import json { Json }
import server/db { Tx }
import server/http
import server/verbs { Verbs }
import ./access { Bearer, Owner }
import ./api { Estimating }
import ./money { CentsPerKg, Price }
import ./profit { Books, Harvest, Period, Prices, SiteReturn }
import ./statuses
import ./tank { Pour }

pub fn add_routes(edit router: http.Router<Bearer>) {
  // The report traces every extraction of its period, and can't be asked for a page at a time.
  router.with(http.Options { time_limit: 10m }, group => group.query("GET /returns", report))
}

data Terms is http.Query {
  bulk_cents_per_kg: CentsPerKg,
  from: Moment? = none,
  until: Moment? = none,
}

data Report is Json { sites: List<SiteReturn>, unknown_grams: Int, estimated_unknown_grams: Int? }

fn report(owner: Owner, edit tx: Tx, terms: Terms, estimating: Estimating) -> Report {
  if terms.from is some(from) and terms.until is some(until) and until <= from {
    fail error.with_field(error.bad_request("must be after from"), "until")
  }

  period = Period { from: terms.from, until: terms.until }
  (harvest, estimated) = load_harvests(edit tx, period, estimating.is_on())
  listed = tx.all<Price>("select * from {access.prices(owner)}")
  prices = Prices {
    bulk: terms.bulk_cents_per_kg,
    by_flower: Map.of(listed, price => (price.flower, Int(price.cents_per_kg))),
  }

  sites = load_books(owner, edit tx, period).map(books => SiteReturn {
    ..profit.site_return(books, harvest, prices),
    estimate: estimated.map(honey => profit.estimate(books, honey, prices)),
  })

  Report {
    sites: sites.sorted_by(site => -site.net_cents),
    unknown_grams: harvest.unknown_grams(),
    estimated_unknown_grams: estimated.map(honey => honey.unknown_grams()),
  }
}

// Returns the honey as it was measured, and as it's estimated.
fn load_harvests(edit tx: Tx, period: Period, with_estimates: Bool) -> (Harvest, Harvest?) {
  extraction_ids = tx.all<Int>(
    "select id from {access.extractions()} where at <@ tstzrange({period.from}, {period.until})"
  )

  var harvest = Harvest {}, estimated = Harvest {}
  statuses.each_pour(edit tx, extraction_ids, with_estimates, (pour, status) => {
    harvest.add(pour, status, period)
    if pour.estimate is some(honey) {
      estimated.add(Pour { ..pour, honey, estimate: none }, status, period)
    }
  })

  (harvest, if with_estimates { estimated } else { none })
}

fn load_books(owner: Owner, edit tx: Tx, period: Period) -> List<Books> {
  tx.all<Books>("""
    select site.id as site_id, site.name as site,
      coalesce(sum(cents) filter (where kind = {money.Kind.cost}), 0)::bigint as cost_cents,
      coalesce(sum(cents) filter (where kind = {money.Kind.income}), 0)::bigint as income_cents
    from {access.sites()}
    left join {access.payments(owner)}
      on payment.site_id = site.id and payment.at <@ tstzrange({period.from}, {period.until})
    group by site.id, site.name order by site.id
    """)
}
