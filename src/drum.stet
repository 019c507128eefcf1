// A drum with all that was poured into it, and whether it may be sold.
import json { Json }
import sql { Row }
import ./blend { Blend, Source }
import ./tank { Hold, Pour }

pub type Drum {
  pub id: Int,
  pub tag: Text,
  pub readonly pours: List<Pour> = [],
  pub last_review: Review? = none,
}
  // No two holds have the same fingerprint, so a review has to name each of them.
  claim every at, pour in @pours {
    if pour.hold is some(hold) {
      every earlier in 0..at { @pours[earlier].hold?.fingerprint != hold.fingerprint }
    }
  }

pub fn Drum.new(id: Int, tag: Str) -> Drum { Drum { id, tag } }

pub type Decision = release | reject
pub Decision is Json
pub Decision is Row

// `fingerprints` and `extraction_ids` are those of the holds that the owner saw.
pub data Review is Row {
  decision: Decision,
  fingerprints: List<Text>,
  extraction_ids: List<Int> = [],
  note: Text,
  reviewed_by: Int,
  at: Moment,
}

pub Review is Json { skip extraction_ids }

// A top-up takes over an earlier pour's fingerprint if that pour is erased or cleared, so the
// fingerprint alone doesn't show that the owner saw this honey.
fn Review.covers(self, hold: Hold) -> Bool {
  @fingerprints.has(hold.fingerprint) and @extraction_ids.has(hold.extraction_id)
}

pub table Status | may_be_sold: Bool {
  clear          | true
  held           | false
  released       | true
  rejected       | false
}

pub Status is Json

// Carried syrup can give a top-up the same evidence as an earlier pour. Its hold then gets a
// fingerprint of its own, so that a release of the earlier pour doesn't cover both.
pub fn Drum.add(edit self, take pour: Pour) {
  // The pour keeps its time and its honey, and has a hold just if it came with one.
  claim @pours.size == (old @pours).size + 1 and @pours[..@pours.size - 1] == old @pours
  claim @pours.last() is some(added)
    and added.at == (old pour).at
    and added.honey == (old pour).honey
    and (added.hold is none) == ((old pour).hold is none)

  // The hold still names its extraction and its evidence.
  claim if (old pour).hold is some(given) {
    @pours.last()?.hold is some(kept)
      and kept.extraction_id == given.extraction_id
      and kept.fingerprint.starts_with(given.fingerprint)
  }

  if edit pour.hold is some(hold) {
    while @pours.any(earlier => earlier.hold?.fingerprint == hold.fingerprint) {
      hold.fingerprint += "-{hold.extraction_id}"
    }
  }

  @pours.push(pour)
}

pub fn Drum.honey(self) -> Blend {
  claim result.total == @pours.sum(pour => pour.honey.total)
  claim every source: Source {
    if result.has(source) {
      any pour in @pours { pour.honey.has(source) }
    }
  }

  claim every source: Source { result.amount_of(source) == tank.grams_from(@pours, source) }

  var honey = Blend()
  for pour in @pours { honey.mix_in(pour.honey) }
  honey
}

pub fn Drum.holds(self) -> List<Hold> { @pours.filter_map(pour => pour.hold) }

pub fn Drum.status(self) -> Status {
  claim result.may_be_sold == @is_fit_to_sell()
  claim (result == :rejected) == @is_rejected()
  claim (result == :clear) == (not @is_rejected() and every pour in @pours { pour.hold is none })

  holds = @holds()
  if @last_review?.decision == :reject { return :rejected }
  if holds.is_empty() { return :clear }
  review = @last_review else return :held
  if holds.all(hold => review.covers(hold)) { :released } else { :held }
}

// The owner hasn't rejected the drum, and has seen every hold on its honey.
pub spec fn Drum.is_fit_to_sell(self) -> Bool {
  review = @last_review else return every pour in @pours { pour.hold is none }
  review.decision == :release and every pour in @pours {
    if pour.hold is some(hold) {
      review.fingerprints.has(hold.fingerprint) and review.extraction_ids.has(hold.extraction_id)
    }
  }
}

pub spec fn Drum.is_rejected(self) -> Bool {
  @last_review is some(review) and review.decision == :reject
}

pub spec fn Drum.awaits_review(self) -> Bool { not @is_fit_to_sell() and not @is_rejected() }
