// Guards the writes that bear on holds. Those that can change a drum take turns, and only an
// owner's may make a held drum saleable. Holds aren't stored, so a crew's record is tried: the
// drums in its reach are judged before and after it's written, in one transaction.
import error
import server/db { Tx }
import server/http
import ./access { Member }
import ./errors
import ./reach { Record }
import ./statuses
import ./tracing { Label }

// For the routes that use this module. A late record may bear on years of drums, or wait for one
// that does, and a reviewed hold needs all of its evidence at once.
pub const route_options = http.Options { time_limit: 10m, memory: 2 << 30 }

// Permission to change the records that holds depend on.
pub check Guarded {}

// Runs `write`, which saves or erases `record`. Fails with 409 if a crew has thereby lifted a hold.
pub fn guard<R: Owned>(
  edit tx: Tx,
  caller: Member,
  record: Record,
  write: fn(edit Tx, Guarded) -> R fails error.Error,
) -> R {
  is_late =
    tx.one<Int>("select 1 from {access.last_extraction()} where at >= {record.at}") is not none
  if not is_late and record.kind is not :extraction(_) {
    // The day's ordinary work changes no drum, and needs no turn. The lock has it run again if a
    // later extraction has been saved meanwhile.
    written = write(edit tx, Guarded {})
    _ = tx.one<Int>("select 1 from {access.last_extraction()} for share")
    return written
  }

  take_turn(edit tx)
  if caller.may_lift_holds() { return write(edit tx, Guarded {}) }
  in_reach: List<Label> = if is_late { reach.drums_in_reach(edit tx, record) } else { [] }
  held = statuses.drums_that_are(edit tx, in_reach, status => status == :held)
  written = write(edit tx, Guarded {})
  if statuses.drums_that_are(edit tx, held, status => status.may_be_sold).first() is some(lifted) {
    fail errors.conflict_over_drum(
      lifted.tag,
      "lifts_hold",
      `that would lift the hold on drum {tag}, so the owner has to record this`,
    )
  }

  written
}

// Writes that change holds go one at a time. Being serializable isn't enough, since a record could
// then be judged before a drum was held, and commit after the drum had been shown as held.
fn take_turn(edit tx: Tx) {
  tx.execute("update {access.hold_turn()} set taken = taken + 1")
}
