// Decides whether a site repaid the trip.
import json { Json }
import sql { Row }
import ./blend { Blend, Share, Source }
import ./drum { Drum, Status }
import ./tank { Pour }

// Either end may be open.
pub data Period { from: Moment? = none, until: Moment? = none }

fn Period.has(self, time: Moment) -> Bool {
  (@from else time) <= time and not (@until is some(end) and end <= time)
}

// Extracted honey, by the status of the drum that it's in.
pub data Harvest { saleable: Blend = Blend(), held: Blend = Blend(), rejected: Blend = Blend() }

// Adds a pour's honey, if it was poured during the period. `status` is that of its drum.
pub fn Harvest.add(edit self, pour: Pour, status: Status, period: Period) {
  claim if not status.may_be_sold { @saleable == old @saleable }

  // All of the period's honey is counted, once, under the drum's status.
  claim every filled: Drum {
    if filled.status() == status { has_counted(self, old self, filled, pour, period) }
  }

  if not period.has(pour.at) { return }
  match status {
    :clear | :released => @saleable.mix_in(pour.honey)
    :held => @held.mix_in(pour.honey)
    :rejected => @rejected.mix_in(pour.honey)
  }
}

// In cents per kilogram. `bulk` is for honey whose flower is unknown or has no price.
pub data Prices { bulk: Int, by_flower: Map<Text, Int> = Map() }

fn Prices.of_flower(self, flower: Text?) -> Int {
  @by_flower.get(flower else return @bulk) else @bulk
}

// A site's payments in the period.
pub data Books is Row { site_id: Int, site: Text, cost_cents: Int, income_cents: Int }

pub type Verdict = repaid | depends_on_review | not_repaid | no_costs_recorded

pub data SiteReturn is Json {
  site_id: Int,
  site: Text,
  verdict: Verdict,
  saleable_grams: Int,
  held_grams: Int,
  rejected_grams: Int,
  honey_cents: Int,
  income_cents: Int,
  cost_cents: Int,
  net_cents: Int,
  estimate: Estimate? = none,
}

pub type EstimatedVerdict = likely_repaid | depends_on_review | not_repaid | no_costs_recorded

pub data Estimate {
  saleable_grams: Int,
  held_grams: Int,
  rejected_grams: Int,
  honey_cents: Int,
  net_cents: Int,
  verdict: EstimatedVerdict,
}

pub fn site_return(books: Books, harvest: Harvest, prices: Prices) -> SiteReturn {
  spec saleable = worth(harvest.saleable.shares, books.site_id, prices)
  spec held = worth(harvest.held.shares, books.site_id, prices)
  claim result.honey_cents == saleable / 1_000
  claim result.net_cents == result.honey_cents + books.income_cents - books.cost_cents
  claim (result.verdict == :repaid) == (books.cost_cents != 0 and result.net_cents >= 0)
  claim (result.verdict == :no_costs_recorded) == (books.cost_cents == 0)

  // It depends on review just if it's short now, and wouldn't be with its held honey released.
  claim (result.verdict == :depends_on_review)
    == (books.cost_cents != 0
      and result.net_cents < 0
      and (saleable + held) / 1_000 + books.income_cents >= books.cost_cents)

  // A site is never paid for another's honey, or for unknown honey.
  claim if shares_from(harvest.saleable.shares, books.site_id).is_empty() {
    result.honey_cents == 0
  }

  Books { site_id, site, cost_cents, income_cents } = books
  honey_cents = value_cents(harvest.saleable.shares, site_id, prices)
  net_cents = honey_cents + income_cents - cost_cents

  // Valuing the held honey by itself would round down twice, and could come out a cent short.
  cents_if_released = value_cents(harvest.saleable.shares + harvest.held.shares, site_id, prices)
  net_cents_if_released = cents_if_released + income_cents - cost_cents

  SiteReturn {
    site_id,
    site,
    verdict: verdict(cost_cents, net_cents, net_cents_if_released),
    saleable_grams: grams_from(harvest.saleable, site_id),
    held_grams: grams_from(harvest.held, site_id),
    rejected_grams: grams_from(harvest.rejected, site_id),
    honey_cents,
    income_cents,
    cost_cents,
    net_cents,
  }
}

// `harvest` is of the drums as they're estimated.
pub fn estimate(books: Books, harvest: Harvest, prices: Prices) -> Estimate {
  // Only saleable honey helps a site to be likely repaid.
  claim result.honey_cents == worth(harvest.saleable.shares, books.site_id, prices) / 1_000
  claim result.net_cents == result.honey_cents + books.income_cents - books.cost_cents
  claim (result.verdict == :likely_repaid) == (books.cost_cents != 0 and result.net_cents >= 0)

  site = site_return(books, harvest, prices)
  Estimate {
    saleable_grams: site.saleable_grams,
    held_grams: site.held_grams,
    rejected_grams: site.rejected_grams,
    honey_cents: site.honey_cents,
    net_cents: site.net_cents,
    verdict: match site.verdict {
      :repaid => :likely_repaid
      :depends_on_review => :depends_on_review
      :not_repaid => :not_repaid
      :no_costs_recorded => :no_costs_recorded
    },
  }
}

// No trip is free, so a site with no costs has books that aren't finished.
fn verdict(cost_cents: Int, net_cents: Int, net_cents_if_released: Int) -> Verdict {
  if cost_cents == 0 { return :no_costs_recorded }
  if net_cents >= 0 { return :repaid }
  if net_cents_if_released >= 0 { :depends_on_review } else { :not_repaid }
}

// The honey that no site is credited with.
pub fn Harvest.unknown_grams(self) -> Int {
  claim result
    == @saleable.amount_of(:unknown) + @held.amount_of(:unknown) + @rejected.amount_of(:unknown)

  (@saleable.shares + @held.shares + @rejected.shares).sum(share => if share.source is :unknown {
    share.amount
  } else {
    0
  })
}

fn grams_from(honey: Blend, site_id: Int) -> Int {
  honey.shares.sum(share => if share.source is :site(id, _) and id == site_id {
    share.amount
  } else {
    0
  })
}

// Rounds down, once for the whole site.
fn value_cents(shares: [Share], site_id: Int, prices: Prices) -> Int {
  claim result == worth(shares, site_id, prices) / 1_000

  thousandths = shares.sum(share => {
    if share.source is :site(id, flower) and id == site_id {
      share.amount * prices.of_flower(flower)
    } else {
      0
    }
  })

  thousandths / 1_000
}

// ## The claims' terms, which call none of the code that they judge

spec fn shares_from(shares: [Share], site_id: Int) -> [Share] {
  shares.filter(share => share.source is :site(id, _) and id == site_id)
}

// In thousandths of a cent.
spec fn worth(shares: [Share], site_id: Int, prices: Prices) -> Int {
  shares_from(shares, site_id).sum(share => share.amount * cents_per_kg(share.source, prices))
}

spec fn cents_per_kg(source: Source, prices: Prices) -> Int {
  if source is :site(_, some(flower)) and prices.by_flower.get(flower) is some(price) {
    price
  } else {
    prices.bulk
  }
}

// Whether `after` is `before` with one of the drum's pours added.
spec fn has_counted(
  after: Harvest,
  before: Harvest,
  filled: Drum,
  pour: Pour,
  period: Period,
) -> Bool {
  every source: Source {
    grams = poured_during(pour, period, source)
    after.saleable.amount_of(source)
        == before.saleable.amount_of(source) + (if filled.is_fit_to_sell() { grams } else { 0 })
      and after.held.amount_of(source)
        == before.held.amount_of(source) + (if filled.awaits_review() { grams } else { 0 })
      and after.rejected.amount_of(source)
        == before.rejected.amount_of(source) + (if filled.is_rejected() { grams } else { 0 })
  }
}

spec fn poured_during(pour: Pour, period: Period, source: Source) -> Int {
  is_early = period.from is some(from) and pour.at < from
  is_late = period.until is some(until) and pour.at >= until
  if is_early or is_late { 0 } else { pour.honey.amount_of(source) }
}
