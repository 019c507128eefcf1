// Decides whether a site repaid the trip.
import json { Json }
import sql { Row }
import ./blend { Blend, Share }
import ./drum { Drum }

// Either end may be open.
pub data Period { from: Moment? = none, until: Moment? = none }

fn Period.has(self, time: Moment) -> Bool {
  (@from else time) <= time and not (@until is some(end) and end <= time)
}

// Extracted honey, by the status of the drum that it's in.
pub data Harvest { saleable: Blend = Blend(), held: Blend = Blend(), rejected: Blend = Blend() }

// Adds the honey that was poured into the drum during the period.
pub fn Harvest.add(edit self, filled: Drum, period: Period) {
  claim if not filled.is_fit_to_sell() { @saleable == old @saleable }

  status = filled.status()
  for pour in filled.pours {
    if not period.has(pour.at) { continue }
    match status {
      :clear | :released => @saleable.mix_in(pour.honey)
      :held => @held.mix_in(pour.honey)
      :rejected => @rejected.mix_in(pour.honey)
    }
  }
}

// In cents per kilogram. `bulk` is for honey whose flower is unknown or has no price.
pub data Prices { bulk: Int, by_flower: Map<Text, Int> = Map() }

fn Prices.of_flower(self, flower: Text?) -> Int {
  @by_flower.get(flower else return @bulk) else @bulk
}

// A site's payments in the period.
pub data Books is Row { site_id: Int, site: Text, cost_cents: Int, income_cents: Int }

pub type Verdict = repaid | depends_on_review | not_repaid | no_costs_recorded

pub data SiteReturn is Json {
  site_id: Int,
  site: Text,
  verdict: Verdict,
  saleable_grams: Int,
  held_grams: Int,
  rejected_grams: Int,
  honey_cents: Int,
  income_cents: Int,
  cost_cents: Int,
  net_cents: Int,
}

pub fn site_return(books: Books, harvest: Harvest, prices: Prices) -> SiteReturn {
  claim result.net_cents
    == value_cents(harvest.saleable, books.site_id, prices) + books.income_cents - books.cost_cents
  claim (result.verdict == :repaid) == (books.cost_cents != 0 and result.net_cents >= 0)

  Books { site_id, site, cost_cents, income_cents } = books
  honey_cents = value_cents(harvest.saleable, site_id, prices)
  net_cents = honey_cents + income_cents - cost_cents

  // Valuing the held honey by itself would round down twice, and could come out a cent short.
  var if_released = copy harvest.saleable
  if_released.mix_in(harvest.held)
  net_cents_if_released = value_cents(if_released, site_id, prices) + income_cents - cost_cents

  SiteReturn {
    site_id,
    site,
    verdict: verdict(cost_cents, net_cents, net_cents_if_released),
    saleable_grams: grams_from(harvest.saleable, site_id),
    held_grams: grams_from(harvest.held, site_id),
    rejected_grams: grams_from(harvest.rejected, site_id),
    honey_cents,
    income_cents,
    cost_cents,
    net_cents,
  }
}

// No trip is free, so a site with no costs has books that aren't finished.
fn verdict(cost_cents: Int, net_cents: Int, net_cents_if_released: Int) -> Verdict {
  if cost_cents == 0 { return :no_costs_recorded }
  if net_cents >= 0 { return :repaid }
  if net_cents_if_released >= 0 { :depends_on_review } else { :not_repaid }
}

// The honey that no site is credited with.
pub fn Harvest.unknown_grams(self) -> Int {
  (@saleable.shares + @held.shares + @rejected.shares).sum(share => if share.source is :unknown {
    share.amount
  } else {
    0
  })
}

fn grams_from(honey: Blend, site_id: Int) -> Int {
  honey.shares.sum(share => if share.source is :site(id, _) and id == site_id {
    share.amount
  } else {
    0
  })
}

// Rounds down, once for the whole site.
fn value_cents(honey: Blend, site_id: Int, prices: Prices) -> Int {
  thousandths = honey.shares.sum(share => {
    if share.source is :site(id, flower) and id == site_id {
      share.amount * prices.of_flower(flower)
    } else {
      0
    }
  })

  thousandths / 1_000
}
