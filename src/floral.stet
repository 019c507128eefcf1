// Decides whether a drum meets a buyer's floral requirement.
import json { Json }
import ./blend { Blend }
import ./drum { Drum }

pub type Percent = Int where 1 <= it <= 100
pub type Verdict = meets | short | held | rejected

pub data Assessment is Json {
  drum: Text,
  verdict: Verdict,
  grams: Int,
  flower_grams: Int,
  estimate: Estimate? = none,
}

pub type EstimatedVerdict = likely | short | held | rejected
pub data Estimate { flower_grams: Int, verdict: EstimatedVerdict }

pub fn assess(candidate: Drum, flower: Text, min_percent: Percent) -> Assessment {
  claim (result.verdict == :meets)
    == (candidate.is_fit_to_sell() and result.flower_grams * 100 >= result.grams * min_percent)

  claim (result.verdict == :rejected) == candidate.is_rejected()
  claim (result.verdict == :held) == candidate.awaits_review()

  // The percentage is of the whole drum, so unknown honey counts against it.
  claim result.grams == candidate.pours.sum(pour => pour.honey.total)
  claim result.flower_grams == grams_of(candidate.honey(), flower)
  claim result.drum == candidate.tag

  honey = candidate.honey()
  of_flower = flower_grams(honey, flower)
  verdict: Verdict = match candidate.status() {
    :held => :held
    :rejected => :rejected
    :clear | :released => if of_flower * 100 >= honey.total * min_percent { :meets } else { :short }
  }

  Assessment { drum: candidate.tag, verdict, grams: honey.total, flower_grams: of_flower }
}

// Returns none if the drum was traced without estimates.
pub fn estimate(candidate: Drum, flower: Text, min_percent: Percent) -> Estimate? {
  claim (result is none) == (candidate.as_estimated() is none)
  claim if result is some(shown) and candidate.as_estimated() is some(estimated) {
    shown.flower_grams == grams_of(estimated.honey(), flower)
      and (shown.verdict == :likely)
        == (candidate.is_fit_to_sell()
          and shown.flower_grams * 100 >= estimated.honey().total * min_percent)
      and (shown.verdict == :held) == candidate.awaits_review()
      and (shown.verdict == :rejected) == candidate.is_rejected()
  }

  assessed = assess(try candidate.as_estimated(), flower, min_percent)
  verdict: EstimatedVerdict = match assessed.verdict {
    :meets => :likely
    :short => :short
    :held => :held
    :rejected => :rejected
  }

  Estimate { flower_grams: assessed.flower_grams, verdict }
}

fn flower_grams(honey: Blend, flower: Text) -> Int {
  // Unknown honey never passes for a flower's.
  claim result <= honey.total - honey.amount_of(:unknown)
  claim result == grams_of(honey, flower)

  honey.shares.sum(share => if share.source is :site(_, bloomed) and bloomed == flower {
    share.amount
  } else {
    0
  })
}

// Only claims use this. It's kept apart from `flower_grams`, so that a slip can't change both.
spec fn grams_of(honey: Blend, flower: Text) -> Int {
  honey.shares
    .filter(share => share.source is :site(_, some(name)) and name == flower)
    .sum(share => share.amount)
}
