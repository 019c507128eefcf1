// A blend as replies show it.
import json { Json }
import ./blend { Blend, Source }

pub type Kind = site | unknown

pub data SourceShare is Json {
  source: Kind,
  site_id: Int? = none,
  site: Text? = none,
  flower: Text? = none,
  grams: Int,
}

spec fn SourceShare.is_of(self, source: Source) -> Bool {
  match source {
    :unknown => @source is :unknown and @site_id is none and @flower is none
    :site(id, flower) => @source is :site and @site_id == id and @flower == flower
  }
}

pub spec fn grams_shown(shown: [SourceShare], source: Source) -> Int {
  shown.sum(share => if share.is_of(source) { share.grams } else { 0 })
}

// Each share has some honey, and has a site's name just if it has that site's id.
pub spec fn are_labeled(shown: [SourceShare], site_names: Map<Int, Text>) -> Bool {
  every share in shown {
    share.grams > 0
      and if share.site_id is some(id) {
        share.site is some(name) and site_names.get(id) == name
      } else {
        share.site is none
      }
  }
}

// The largest share comes first.
pub fn listed(honey: Blend, site_names: Map<Int, Text>) -> List<SourceShare> {
  claim result.sum(share => share.grams) == honey.total
  claim every source: Source { grams_shown(result, source) == honey.amount_of(source) }
  claim are_labeled(result, site_names)

  var shares = List<SourceShare>()
  for at, share in honey.shares {
    invariant shares.sum(each => each.grams) == honey.shares[..at].sum(each => each.amount)
    invariant every source: Source {
      grams_shown(shares, source)
        == honey.shares[..at].sum(each => if each.source == source { each.amount } else { 0 })
    }

    if share.amount == 0 { continue }
    shares.push(match share.source {
      :unknown => SourceShare { source: :unknown, grams: share.amount }
      :site(site_id, flower) => SourceShare {
        source: :site,
        site_id,
        site: site_names[site_id],
        flower,
        grams: share.amount,
      }
    })
  }

  shares.sort_by(share => -share.grams)
  shares
}
