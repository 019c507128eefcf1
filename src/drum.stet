// A drum with all that was poured into it, and whether it may be sold.
import json { Json }
import sql { Row }
import ./blend { Blend, Source }
import ./tank { Hold, Pour }

pub data Drum { id: Int, tag: Text, pours: List<Pour> = [], last_review: Review? = none }

pub type Decision = release | reject
pub Decision is Json
pub Decision is Row

// `fingerprints` are those of the holds that the owner saw.
pub data Review is Json, Row {
  decision: Decision,
  fingerprints: List<Text>,
  note: Text,
  reviewed_by: Int,
  at: Moment,
}

pub table Status | may_be_sold: Bool {
  clear          | true
  held           | false
  released       | true
  rejected       | false
}

pub Status is Json

pub fn Drum.honey(self) -> Blend {
  claim result.total == @pours.sum(pour => pour.honey.total)
  claim every source: Source {
    if result.has(source) {
      any pour in @pours { pour.honey.has(source) }
    }
  }

  claim every source: Source { result.amount_of(source) == tank.grams_from(@pours, source) }

  var honey = Blend()
  for pour in @pours { honey.mix_in(pour.honey) }
  honey
}

// The drum with its estimates in place of its measured honey, or none if it was traced without
// them.
pub fn Drum.as_estimated(self) -> Drum? {
  claim (result is not none) == every pour in @pours { pour.estimate is not none }
  claim if result is some(same) {
    same.pours.size == @pours.size and every at, pour in @pours {
      pour.estimate == same.pours[at].honey
        and same.pours[at].at == pour.at
        and same.pours[at].hold == pour.hold
    }
  }

  // An estimate never makes a drum saleable.
  claim if result is some(same) {
    same.is_fit_to_sell() == @is_fit_to_sell() and same.is_rejected() == @is_rejected()
  }

  var pours = List<Pour>()
  for pour in @pours {
    pours.push(Pour { ..pour, honey: try pour.estimate, estimate: none })
  }

  Drum { id: @id, tag: @tag, pours, last_review: @last_review }
}

pub fn Drum.holds(self) -> List<Hold> { @pours.filter_map(pour => pour.hold) }

pub fn Drum.status(self) -> Status {
  claim result.may_be_sold == @is_fit_to_sell()
  claim (result == :rejected) == @is_rejected()
  claim (result == :clear) == (not @is_rejected() and every pour in @pours { pour.hold is none })

  @status_given(@holds())
}

// Every status is decided here. `holds` are those on all of the drum's pours, which needn't have
// been traced.
pub fn Drum.status_given(self, holds: [Hold]) -> Status {
  if @last_review?.decision == :reject { return :rejected }
  if holds.is_empty() { return :clear }
  review = @last_review else return :held
  if holds.all(hold => review.fingerprints.has(hold.fingerprint)) { :released } else { :held }
}

// The owner hasn't rejected the drum, and has seen every hold on its honey.
pub spec fn Drum.is_fit_to_sell(self) -> Bool {
  review = @last_review else return every pour in @pours { pour.hold is none }
  review.decision == :release and every pour in @pours {
    if pour.hold is some(hold) { review.fingerprints.has(hold.fingerprint) }
  }
}

pub spec fn Drum.is_rejected(self) -> Bool {
  @last_review is some(review) and review.decision == :reject
}

pub spec fn Drum.awaits_review(self) -> Bool { not @is_fit_to_sell() and not @is_rejected() }
