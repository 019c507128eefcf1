// The owner releases or rejects a drum that's held for syrup.
import error
import json { Json }
import server/db { Tx }
import server/http { Created }
import server/row
import server/verbs { Verbs }
import ./access { Bearer, Owner }
import ./api { Added, Tag }
import ./drum { Decision }
import ./tracing

pub fn add_routes(edit router: http.Router<Bearer>) {
  router.change("POST /drums/:tag/reviews", add_review)
}

type Reason = Text
  where not it.is_blank() and it.char_count() <= 2_000, "must have 1 to 2000 characters"

data NewReview is Json { decision: Decision, fingerprints: List<Text>, note: Reason }

fn add_review(owner: Owner, edit tx: Tx, tag: Tag, new: NewReview) -> Created<Added> {
  reviewed = tracing.one_drum(edit tx, tag)
  if reviewed.status() == :clear {
    fail error.conflict("that drum has nothing to review", code: "not_held")
  }

  // A crew may have recorded more syrup since the owner looked.
  fingerprints = reviewed.holds().map(hold => hold.fingerprint)
  if Set.of(new.fingerprints) != Set.of(fingerprints) {
    fail error.conflict("those aren't the drum's holds, so look at it again", code: "holds_changed")
  }

  Created(row.required(tx.execute_one<Added>("""
    insert into {access.reviews(owner)} (drum_id, decision, fingerprints, note, reviewed_by)
    values ({reviewed.id}, {new.decision}, {fingerprints}::text[], {new.note}, {owner.account_id})
    returning id
    """)))
}
