// A short name for the evidence behind a hold. Reviews store these, so changing how one is made
// would hold every released drum again.
import codec
import json
import sha256
import ./syrup { Exposure }

pub fn of(evidence: [Exposure]) -> Text {
  require not evidence.is_empty()
  claim is_of(result, evidence)

  lines = evidence.map(exposure => json.encode(exposure)).sorted()
  prove every line in lines { not line.has('\n') }
  codec.hex(sha256.sha256(lines.join("\n")))
}

pub spec fn is_of(fingerprint: Text, evidence: [Exposure]) -> Bool {
  any text: Text {
    lists(text, evidence) and codec.hex_decoded(fingerprint) == sha256.sha256_of(text)
  }
}

// The text has a line of JSON for each exposure, and no other lines.
spec fn lists(text: [u8], evidence: [Exposure]) -> Bool {
  lines = text.parts('\n')
  (every line in lines {
    any exposure in evidence { json.spells(line, exposure) }
  })
    and every exposure in evidence {
      any line in lines { json.spells(line, exposure) }
    }
}

// Different exposures never have the same line, so different evidence never has the same text.
pub proof fn a_line_has_one_meaning(line: Str, one: Exposure, other: Exposure) {
  claim if json.spells(line, one) and json.spells(line, other) {
    json.try_decode<Exposure>(line) == one and one == other
  }
}
