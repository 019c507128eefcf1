// A blend as replies show it.
import json { Json }
import ./blend { Blend }

pub type Kind = site | unknown

pub data SourceShare is Json {
  source: Kind,
  site_id: Int? = none,
  site: Text? = none,
  flower: Text? = none,
  grams: Int,
}

// The largest share comes first.
pub fn listed(honey: Blend, site_names: Map<Int, Text>) -> List<SourceShare> {
  claim result.sum(share => share.grams) == honey.total

  var shares = List<SourceShare>()
  for at, share in honey.shares {
    invariant shares.sum(each => each.grams) == honey.shares[..at].sum(each => each.amount)

    if share.amount == 0 { continue }
    shares.push(match share.source {
      :unknown => SourceShare { source: :unknown, grams: share.amount }
      :site(site_id, flower) => SourceShare {
        source: :site,
        site_id,
        site: site_names[site_id],
        flower,
        grams: share.amount,
      }
    })
  }

  shares.sort_by(share => -share.grams)
  shares
}
