// A short name for a hold: the digest of its evidence, a hyphen and its extraction's id. Reviews
// store these, so changing how one is made would hold every released drum again.
import codec
import json
import sha256
import ./syrup { Exposure }

// Carried syrup gives several extractions the same evidence, so the digest alone wouldn't say which
// honey the owner saw.
pub fn of(extraction_id: Int, evidence: [Exposure]) -> Text {
  require not evidence.is_empty()
  claim is_of(result, extraction_id, evidence)

  lines = evidence.map(exposure => json.encode(exposure)).sorted()
  prove every line in lines { not line.has('\n') }
  digest = codec.hex(sha256.sha256(lines.join("\n")))
  "{digest}-{extraction_id}"
}

// Whether this could be a fingerprint of that extraction, for some evidence.
pub fn names(fingerprint: Text, extraction_id: Int) -> Bool {
  claim every evidence: List<Exposure> {
    if is_of(fingerprint, extraction_id, evidence) { result }
  }

  (_, rest) = fingerprint.cut('-')
  rest is some(id) and id.to_int() == extraction_id
}

pub spec fn is_of(fingerprint: Text, extraction_id: Int, evidence: [Exposure]) -> Bool {
  (digest, rest) = fingerprint.cut('-')
  rest is some(id) and id.to_int() == extraction_id and any text: Text {
    lists(text, evidence) and codec.hex_decoded(digest) == sha256.sha256_of(text)
  }
}

// A release of one extraction's honey can never cover another's, whatever their evidence is.
pub proof fn a_fingerprint_has_one_extraction(
  fingerprint: Text,
  one: (Int, List<Exposure>),
  other: (Int, List<Exposure>),
) {
  claim if is_of(fingerprint, one.0, one.1) and is_of(fingerprint, other.0, other.1) {
    one.0 == other.0
  }
}

// The text has a line of JSON for each exposure, and no other lines.
spec fn lists(text: [u8], evidence: [Exposure]) -> Bool {
  lines = text.parts('\n')
  (every line in lines {
    any exposure in evidence { json.spells(line, exposure) }
  })
    and every exposure in evidence {
      any line in lines { json.spells(line, exposure) }
    }
}

// Different exposures never have the same line, so different evidence never has the same text.
pub proof fn a_line_has_one_meaning(line: Str, one: Exposure, other: Exposure) {
  claim if json.spells(line, one) and json.spells(line, other) {
    json.try_decode<Exposure>(line) == one and one == other
  }
}
