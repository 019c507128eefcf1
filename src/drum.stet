// A drum with all that was poured into it, and whether it may be sold.
import json { Json }
import ./blend { Blend, Source }
import ./tank { Hold, Pour }

pub data Drum { id: Int, tag: Text, pours: List<Pour> = [] }

pub type Status = clear | held
pub Status is Json

pub fn Drum.honey(self) -> Blend {
  claim result.total == @pours.sum(pour => pour.honey.total)
  claim every source: Source {
    if result.has(source) {
      any pour in @pours { pour.honey.has(source) }
    }
  }

  var honey = Blend()
  for pour in @pours { honey.mix_in(pour.honey) }
  honey
}

pub fn Drum.holds(self) -> List<Hold> { @pours.filter_map(pour => pour.hold) }

pub fn Drum.status(self) -> Status {
  if @holds().is_empty() { :clear } else { :held }
}
